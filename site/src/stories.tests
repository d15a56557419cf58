// Games that several files' tests play.
import json
import ./deal { DealNumber, Shift }
import ./game { Action, Game, Pace }
import ./notation { bookings_of, yard_of }
import ./playthrough { Playthrough }
import ./yard { Move, Track }

// In Branch line deal 29, this leaves a score of 660 and 11 turns, and 711 then wins with 790.
pub const opening = "C C C 253 542 523 184 822 511 411 814 721 641 362 624 423"

// The same cards, with one turn left.
pub const to_the_last_turn: Text = opening + " 721 271".repeat(5)

// In Rush hour deal 462, this leaves one turn, in which every move jams.
pub const to_a_dead_end = "C 133 242 711 212"

// Reads steps such as "C 582", which calls early and then takes two cards from track 5 to track 8.
pub fn steps_of(line: Str) -> List<Action> { line.words().list().map(word => step_of(word)) }

fn step_of(word: Str) -> Action {
  if word == "C" { return :call_early }
  :transfer(Move {
    from: Track(word[0] - '1'),
    to: Track(word[1] - '1'),
    count: Int(word[2] - '0'),
  })
}

pub fn story_of(shift: Shift, number: DealNumber, line: Str) -> Playthrough {
  Playthrough { setup: :shift(shift, number), actions: steps_of(line) }
}

// That game as the page saves it.
pub fn save_of(shift: Shift, number: DealNumber, line: Str) -> Text {
  json.encode(story_of(shift, number, line))
}

pub fn game_of(shift: Shift, number: DealNumber, line: Str) -> Game {
  story_of(shift, number, line).replay() else panic("the rules refuse {line}")
}

// A game that's no deal's, whose tracks and arrivals are written as in notation.stet.
pub fn laid_out(tracks: [Str], expected: Str, pace: Pace) -> Game {
  Game(yard_of(tracks), bookings_of(expected), pace)
}

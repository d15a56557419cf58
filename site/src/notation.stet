// A short way to write cards, for the lessons and the tests.
//
// A card is its livery's letter (r, b, g, or y for gold), then L if it's a locomotive, then its
// number or load. A "<" before it means that it faces out, and a ">" after it that it faces in. A
// track is written from its door to the turntable, so "<rL2 <r1 r2>" is a train that's ready.
import ./card { Card, Livery, Load, Number }
import ./game { Booking }
import ./yard { Track, Yard }

const letters = "rbgy"

pub fn card_of(word: Str) -> Card {
  name = word.replace("<", "").replace(">", "")
  livery = Livery.all[letters.bytes.find(name[0]) else panic("{word} has no livery")]
  digit = Int(name[name.size - 1] - '0')
  Card {
    livery,
    kind: if name.has('L') { :locomotive(Load(digit)) } else { :wagon(Number(digit)) },
    facing: if word.starts_with("<") { :outward } else { :inward },
  }
}

pub fn cards_of(line: Str) -> List<Card> { line.words().list().map(word => card_of(word)) }

// Tracks that are left off the end are empty.
pub fn yard_of(lines: [Str]) -> Yard {
  var made = Yard()
  for track, line in lines {
    for each_card in cards_of(line) { made.receive(Track(track), each_card) }
  }

  made
}

// Reads bookings such as "3:<r1 5:bL2>", whose tracks are numbered from 1, as they are on the page.
pub fn bookings_of(line: Str) -> List<Booking> {
  require line.words().list().all(word => is_booking(word))

  line.words().list().map(word => Booking { track: Track(word[0] - '1'), card: card_of(word[2..]) })
}

fn is_booking(word: Str) -> Bool {
  match word.replace("<", "").replace(">", "").bytes {
    ['1'..='8', ':', letter, '1'..='4'] | ['1'..='8', ':', letter, 'L', '2'..='4'] =>
      word[1] == ':' and letters.bytes.has(letter)
    else => false
  }
}

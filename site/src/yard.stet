// The eight tracks, and the only ways in which cards move onto, between and off them.
import json { Json }
import ./card { Card, end_for_end }
import ./train { Train, is_ready, ready_on }

pub const track_count = 8
pub const track_capacity = 6
pub const table_capacity = 4

pub type Track = Int where 0 <= it < track_count

// Takes the `count` cards that are nearest the turntable from one track to another.
pub data Move { from: Track, to: Track, count: Int }
pub Move is Json

pub type Refusal = same_track | too_few_cards | table_too_short | no_room

// Each track's cards are listed from its door to the turntable.
pub type Yard { pub readonly tracks: List<List<Card>> } where tracks.size == track_count
  claim every cards in @tracks { cards.size <= track_capacity }

pub fn Yard.new() -> Yard { Yard { tracks: List.filled(track_count, List<Card>()) } }

pub fn Yard.room(self, track: Track) -> Int { track_capacity - @tracks[track].size }

pub fn Yard.card_count(self) -> Int { @tracks.sum(cards => cards.size) }

// Says why a move can't be made, or returns none if it can.
pub fn Yard.refusal(self, move: Move) -> Refusal? {
  claim (result is none) == is_allowed(@tracks, move)

  if move.from == move.to { return :same_track }
  if move.count > table_capacity { return :table_too_short }
  if move.count < 1 or move.count > @tracks[move.from].size { return :too_few_cards }
  if move.count > @room(move.to) { return :no_room }
  none
}

// The rule for which moves are allowed. The limits are written out, so that a slip in a constant
// can't change them too.
pub spec fn is_allowed(tracks: [[Card]], move: Move) -> Bool {
  tracks.size == 8
    and move.from != move.to
    and 1 <= move.count <= min(4, tracks[move.from].size)
    and tracks[move.to].size + move.count <= 6
}

// The tracks after a move that's allowed.
pub spec fn shunted(tracks: [[Card]], move: Move) -> [[Card]] {
  require is_allowed(tracks, move)

  range_list(0, 8).map(track => track_after(tracks[track], track, tracks[move.from], move))
}

spec fn track_after(cards: [Card], track: Int, source: [Card], move: Move) -> [Card] {
  require 0 <= move.count <= min(4, source.size)

  staying = source.size - move.count
  if track == move.from { return source[..staying] }
  if track == move.to { cards + end_for_end(source[staying..]) } else { cards }
}

pub fn Yard.transfer(edit self, move: Move) {
  spec source = old @tracks[move.from]
  spec target = old @tracks[move.to]

  claim succeeds == is_allowed(old @tracks, move)
  claim if succeeds { @tracks == shunted(old @tracks, move) }
  claim if fails { identical(self, old self) }

  // The run leaves its track, and lands behind what was on the other.
  claim if succeeds { @tracks[move.from] == source[..source.size - move.count] }
  claim if succeeds { @tracks[move.to].size == target.size + move.count }
  claim if succeeds { @tracks[move.to][..target.size] == target }

  // Its last card is now its first, and each is the same card facing the other way.
  claim if succeeds {
    every i in 0..move.count {
      was = source[source.size - 1 - i]
      now = @tracks[move.to][target.size + i]
      now.livery == was.livery and now.kind == was.kind and now.facing != was.facing
    }
  }

  // Nothing else changes, and no card is lost or made.
  claim every track in 0..track_count {
    track == move.from or track == move.to or @tracks[track] == old @tracks[track]
  }

  claim @card_count() == old @card_count()

  if @refusal(move) is some(refusal) { fail refusal }
  staying = @tracks[move.from].size - move.count
  run = end_for_end(@tracks[move.from][staying..])
  @tracks[move.from].truncate(staying)
  @tracks[move.to].extend(run)
}

// Puts a new card at the turntable's end of a track.
pub fn Yard.receive(edit self, track: Track, card: Card) {
  require @room(track) > 0
  claim @tracks[track] == old @tracks[track] + [card]
  claim every other in 0..track_count { other == track or @tracks[other] == old @tracks[other] }
  claim @card_count() == old @card_count() + 1

  @tracks[track].push(card)
}

// The first track that has a train ready to leave.
pub fn Yard.ready_track(self) -> Track? {
  claim result == @tracks.find_where(cards => is_ready(cards))
  claim if result is some(track) { is_ready(@tracks[track]) }
  claim (result is none) == every cards in @tracks { not is_ready(cards) }

  for track in 0..track_count {
    if ready_on(@tracks[track]) is not none { return track }
  }

  none
}

// Sends a train out by its door. Whatever stood behind it rolls up to the door.
pub fn Yard.dispatch(edit self, track: Track) -> Train {
  proved require is_ready(@tracks[track])
  claim result == ready_on(old @tracks[track])
  claim @tracks[track] == (old @tracks[track])[result.length()..]
  claim every other in 0..track_count { other == track or @tracks[other] == old @tracks[other] }
  claim @card_count() == old @card_count() - result.length()

  leaving = ready_on(@tracks[track]) else panic("no train is ready")
  @tracks[track].remove_range(0, leaving.length())
  leaving
}

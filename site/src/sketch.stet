// A track's cards packed into one number, for a search that looks at millions of them. Which way a
// wagon faces is left out, since that has no bearing on winning.
import ./card { Card, Facing }

// A byte for each card, with the door's lowest. From the top, its bits say whether it's a
// locomotive, and whether it's one that faces out. Two more give its livery, and the last four its
// number or load.
pub type Sketch { pub readonly bits: u64 }

const locomotive: u64 = 0x80
const faces_out: u64 = 0x40
const livery: u64 = 0x30
const digit: u64 = 0x0F

pub fn Sketch.new(cards: [Card]) -> Sketch {
  var bits: u64 = 0
  for next in reverse cards { bits = (bits << 8) | byte_of(next) }
  Sketch { bits }
}

fn byte_of(packed: Card) -> u64 {
  kind = match packed.kind {
    :wagon(number) => u64(number)
    :locomotive(load) if packed.facing == :outward => locomotive | faces_out | u64(load)
    :locomotive(load) => locomotive | u64(load)
  }

  kind | (u64(Int(packed.livery)) << 4)
}

pub fn Sketch.size(self) -> Int { (@bits.bit_width() + 7) / 8 }

fn Sketch.at(self, place: Int) -> u64 { (@bits >> (8 * place)) & 0xFF }

// The cards between a place and the door, and the rest.
pub fn Sketch.cut(self, place: Int) -> (Sketch, Sketch) {
  (Sketch { bits: @bits & ((u64(1) << (8 * place)) - 1) }, Sketch { bits: @bits >> (8 * place) })
}

pub fn Sketch.joined(self, run: Sketch) -> Sketch {
  Sketch { bits: @bits | (run.bits << (8 * @size())) }
}

pub fn Sketch.end_for_end(self) -> Sketch {
  require @size() > 0

  Sketch { bits: turned(@bits.swap_bytes() >> (64 - 8 * @size())) }
}

// The same cards in the same order, with each locomotive facing the other way.
fn turned(cards: u64) -> u64 { cards ^ ((cards & (locomotive * 0x0101_0101_0101)) >> 1) }

// The cards that stay, once each train that's ready has left.
pub fn Sketch.after_departures(self) -> Sketch {
  if (@bits & faces_out) == 0 { return self }
  load = Int(@bits & digit)
  for place in 0..load {
    if not pulls(@at(place), @at(place + 1)) { return self }
  }

  @cut(load + 1).1.after_departures()
}

// Whether the second of two neighbors comes straight after the first, in a train that faces out.
fn pulls(first: u64, second: u64) -> Bool {
  if (first & locomotive) == 0 { return second == first + 1 }
  (first & faces_out) != 0 and second == (first & livery) + 1
}

// How many pieces of trains have still to be moved. A piece is a run of cards that are in a train's
// order, either way round, and one that's led by a locomotive at the door can stay where it is.
pub fn Sketch.loose_pieces(self) -> Int {
  if @size() == 0 { return 0 }
  var pieces = if (@bits & faces_out) == 0 { 1 } else { 0 }
  var heading: Facing? = none
  for place in 1..@size() {
    (outer, inner) = (@at(place - 1), @at(place))
    if heading != :inward and pulls(outer, inner) {
      heading = :outward
    } else if heading != :outward and pulls(turned(inner), outer) {
      heading = :inward
    } else {
      heading = none
      pieces += 1
    }
  }

  pieces
}

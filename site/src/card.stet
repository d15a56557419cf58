// The cards: locomotives and numbered wagons, in four liveries.

// Each livery has a suit too, so that nobody has to tell them apart by color. The mark after it
// stops a phone from drawing it as an emoji.
pub table Livery | suit: Str {
  red            | "♥\u{FE0E}"
  blue           | "♠\u{FE0E}"
  green          | "♣\u{FE0E}"
  gold           | "♦\u{FE0E}"
}

// Out is toward the door at the far end of a track, and in is toward the turntable.
pub type Facing = outward | inward

// A locomotive hauls the wagons of its livery that are numbered from 1 up to its load.
pub type Load = Int where 2 <= it <= 4
pub type Number = Int where 1 <= it <= 4
pub type Kind = locomotive(load: Load) | wagon(number: Number)

pub data Card { livery: Livery, kind: Kind, facing: Facing }

pub fn Card.turned(self) -> Card {
  claim result.livery == @livery and result.kind == @kind and result.facing != @facing

  Card { ..self, facing: if @facing == :outward { :inward } else { :outward } }
}

// A run of cards as it comes off the turntable.
pub fn end_for_end(run: [Card]) -> List<Card> {
  claim result.size == run.size
  claim every i in 0..run.size { result[i] == run[run.size - 1 - i].turned() }

  List.filled_by(run.size, i => run[run.size - 1 - i].turned())
}

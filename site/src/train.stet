// What makes a train, and what one is worth.
import ./card { Card, Livery, Load }

pub const points_per_wagon = 20
pub const points_per_forward_wagon = 10

// A train that has left. `forward` counts the wagons that faced the same way as its locomotive.
pub data Train { livery: Livery, load: Load, forward: Size } where forward <= load

pub fn Train.length(self) -> Int { @load + 1 }

pub fn Train.points(self) -> Int {
  @load * points_per_wagon + @forward * points_per_forward_wagon
}

// The rule for a departure: the card at the door is a locomotive that faces out, and straight
// behind it are all of its wagons, counting up from 1.
pub spec fn is_ready(cards: [Card]) -> Bool {
  front = cards.first() else return false
  :locomotive(load) = front.kind else return false
  front.facing == :outward and cards.size > load and every place in 1..=load {
    cards[place].livery == front.livery and cards[place].kind is :wagon(number) and number == place
  }
}

// The train that these cards make.
pub spec fn train_of(cards: [Card]) -> Train? {
  if not is_ready(cards) { return none }
  :locomotive(load) = cards[0].kind else return none
  forward = cards[1..load + 1].count(wagon => wagon.facing == :outward)
  Train { livery: cards[0].livery, load, forward }
}

// The train that's ready to leave a track which has these cards.
pub fn ready_on(cards: [Card]) -> Train? {
  claim result == train_of(cards)
  claim (result is not none) == is_ready(cards)
  claim if result is some(found) {
    cards[0].livery == found.livery and cards[0].kind == :locomotive(found.load)
  }

  front = try cards.first()
  :locomotive(load) = front.kind else return none
  if front.facing != :outward or cards.size <= load { return none }
  for place in 1..=load {
    if cards[place].livery != front.livery or cards[place].kind != :wagon(place) { return none }
  }

  forward = cards[1..load + 1].count(wagon => wagon.facing == :outward)
  Train { livery: front.livery, load, forward }
}

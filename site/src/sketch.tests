import ./card { end_for_end }
import ./notation { cards_of }

test "a sketch is cut, turned and joined as its cards are" (drawn: List<Card>) {
  cards = drawn[..min(drawn.size, 6)]
  expect Sketch(cards).size() == cards.size
  for place in 0..cards.size {
    (staying, taken) = Sketch(cards).cut(place)
    expect staying == Sketch(cards[..place]) and taken == Sketch(cards[place..])
    expect staying.joined(taken.end_for_end())
      == Sketch(cards[..place] + end_for_end(cards[place..]))
  }
}

fn cards_that_stay(line: Str) -> Int { Sketch(cards_of(line)).after_departures().size() }

test cards_that_stay {
  ""                          => 0
  "<rL2 <r1 r2>"              => 0
  "<rL2 <r1 <r2 <r3"          => 1
  "<yL2 <y1 <y2 <bL2 b1> b2>" => 0
  "<gL4 <g1 <g2 <g3"          => 4
  "rL2> <r1 <r2"              => 3
  "<rL2 <r1 <b2"              => 3
  "<rL2 <r1 <rL2"             => 3
}

fn loose_pieces_in(line: Str) -> Int { Sketch(cards_of(line)).loose_pieces() }

test loose_pieces_in {
  ""                 => 0
  "<rL3 <r1 r2>"     => 0
  "r2> <r1 rL3>"     => 1
  "r2> <r1 <rL3"     => 2
  "<b1 <b2 <b1"      => 2
  "<b2 <b1 <b2"      => 2
  "<gL4 <g1 <y2 <y3" => 1
}

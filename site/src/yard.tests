import ./notation { card_of, yard_of }

expect card_of("<yL3") == Card { livery: :gold, kind: :locomotive(3), facing: :outward }
expect card_of("b4>") == Card { livery: :blue, kind: :wagon(4), facing: :inward }

test "a run lands in reverse order, with each card facing the other way" {
  var shed = yard_of(["<g1 <r1 b2> <yL3", "g4>"])
  shed.transfer(Move { from: 0, to: 1, count: 3 })
  expect shed == yard_of(["<g1", "g4> yL3> <b2 r1>"])
}

test "the table takes four cards, and not five" {
  var shed = yard_of(["<r1 <r2 <r3 <r4 <b1"])
  expect shed.transfer(Move { from: 0, to: 1, count: 5 }) fails :table_too_short
  shed.transfer(Move { from: 0, to: 1, count: 4 })
  expect shed == yard_of(["<r1", "b1> r4> r3> r2>"])
}

test "a track takes six cards, and not seven" {
  var shed = yard_of(["<r1 <r2 <r3", "<b1 <b2 <b3 <b4"])
  expect shed.transfer(Move { from: 0, to: 1, count: 3 }) fails :no_room
  shed.transfer(Move { from: 0, to: 1, count: 2 })
  expect shed.room(1) == 0
}

test "a move needs cards, and somewhere else to take them" {
  var shed = yard_of(["<r1 <r2"])
  expect shed.transfer(Move { from: 0, to: 0, count: 1 }) fails :same_track
  for count in [-1, 0, 3] {
    expect shed.transfer(Move { from: 0, to: 1, count }) fails :too_few_cards
  }
}

test "taking a run back puts it just as it was" {
  count = each(1..=4)
  start = yard_of(["<g1 <r1 b2> <yL3 y1>", "g4>"])
  var shed = copy start
  shed.transfer(Move { from: 0, to: 1, count })
  shed.transfer(Move { from: 1, to: 0, count })
  expect shed == start
}

test "a train leaves, and what stood behind it rolls up to the door" {
  var shed = yard_of(["<gL2 <g1", "", "<rL2 <r1 <r2 <r3 b1>"])
  track = shed.ready_track() else panic("a train should be ready")
  expect track == 2
  expect shed.dispatch(track) == Train { livery: :red, load: 2, forward: 2 }
  expect shed == yard_of(["<gL2 <g1", "", "<r3 b1>"])
  expect shed.ready_track() is none
}

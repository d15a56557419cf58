import ./notation { cards_of }

test "a train is ready whichever way its wagons face, and whatever stands behind it" {
  expect ready_on(cards_of("<rL2 <r1 r2>")) == Train { livery: :red, load: 2, forward: 1 }
  expect ready_on(cards_of("<bL3 b1> b2> b3> <b4 <g1"))
    == Train { livery: :blue, load: 3, forward: 0 }
}

test "nothing else is a train" {
  line = each(
    "",
    "rL2> <r1 <r2",
    "<g1 <rL2 <r1 <r2",
    "<rL3 <r1 <r2",
    "<rL2 <r2 <r1",
    "<rL2 <r1 <b2",
    "<rL2 <r1 <rL2",
    "<r2 <r1 <r2",
  )
  expect ready_on(cards_of(line)) is none
}

expect Train { livery: :red, load: 2, forward: 0 }.points() == 40
expect Train { livery: :red, load: 4, forward: 3 }.points() == 110

import ./game { Pace }
import ./notation { bookings_of, yard_of }

fn is_at(spot: Spot, expected: Spot) -> Bool {
  (a, b) = (spot.point(), expected.point())
  (a.x - b.x).abs() + (a.y - b.y).abs() < 0.01
}

test "a run rolls from where it stood to where the rules put it, and only turns on the bridge" {
  (from, to, count) = (each(0..8), each(0..8), each(1..=4))
  if from == to { return }
  start = Game(
    yard_of(List.filled_by(8, track => if track == from { "<g1 <r1 b2> <yL3 g4>" } else { "<b1" })),
    [],
    Pace { interval: 9, closing: 9 },
  )
  [scene] =
    scenes_of(start, :transfer(Move { from, to, count })) else panic("one scene is expected")

  for i, placed in scene.rolling(0.0) {
    expect placed.card == start.yard.tracks[from][4 - i] and is_at(placed.spot, berth(from, 4 - i))
  }

  for i, placed in scene.rolling(1.0) {
    expect placed.spot.distance < 0.0 and is_at(placed.spot, berth(to, 1 + i))
  }

  for progress in [0.37, 0.5, 0.69] {
    for placed in scene.rolling(progress) {
      expect placed.spot.distance.abs() + card_pitch / 2.0 <= plan.pit_radius
      expect shortest_turn(scene.bridge(33.0, progress) - placed.spot.bearing, 180.0).abs() < 0.01
    }
  }
}

test "the scenes follow the order of events" {
  start = Game(yard_of(["<rL2 <r1", "<r2", "<bL2 <b1"]), bookings_of("3:<b2 4:<g1"), Pace {
    interval: 1,
    closing: 9,
  })

  kinds = scenes_of(start, :transfer(Move { from: 1, to: 0, count: 1 })).map(it => match it.motion {
    :transfer(..) => "transfer"
    :arrival(_) => "arrival"
    :departure(_, leaving) => "{leaving.livery.name} train"
  })

  expect kinds == ["transfer", "red train", "arrival", "blue train", "arrival"]
}

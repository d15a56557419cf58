import random
import ./brute_force { allowed_moves }
import ./deal { DealNumber, Shift }
import ./game { Pace }
import ./hint_search
import ./notation { bookings_of, yard_of }

fn is_at(spot: Spot, expected: Spot) -> Bool {
  (a, b) = (spot.point(), expected.point())
  (a.x - b.x).abs() + (a.y - b.y).abs() < 0.01
}

test "a run rolls from where it stood to where the rules put it, and only turns on the bridge" {
  (from, to, count) = (each(0..8), each(0..8), each(1..=4))
  if from == to { return }
  start = Game(
    yard_of(List.filled_by(8, track => if track == from { "<g1 <r1 b2> <yL3 g4>" } else { "<b1" })),
    [],
    Pace { interval: 9, closing: 9 },
  )
  [scene] =
    scenes_of(start, :transfer(Move { from, to, count })) else panic("one scene is expected")

  for i, placed in scene.rolling(0.0) {
    expect placed.card == start.yard.tracks[from][4 - i] and is_at(placed.spot, berth(from, 4 - i))
  }

  for i, placed in scene.rolling(1.0) {
    expect placed.spot.distance < 0.0 and is_at(placed.spot, berth(to, 1 + i))
  }

  for progress in [0.37, 0.5, 0.69] {
    for placed in scene.rolling(progress) {
      expect placed.spot.distance.abs() + card_pitch / 2.0 <= plan.pit_radius
      expect shortest_turn(scene.bridge(33.0, progress) - placed.spot.bearing, 180.0).abs() < 0.01
    }
  }
}

test "the scenes follow the order of events" {
  start = Game(yard_of(["<rL2 <r1", "<r2", "<bL2 <b1"]), bookings_of("3:<b2 4:<g1"), Pace {
    interval: 1,
    closing: 9,
  })

  kinds = scenes_of(start, :transfer(Move { from: 1, to: 0, count: 1 })).map(it => match it.motion {
    :transfer(..) => "transfer"
    :arrival(_) => "arrival"
    :departure(_, leaving) => "{leaving.livery.name} train"
  })

  expect kinds == ["transfer", "red train", "arrival", "blue train", "arrival"]
}

// The cards that a scene draws on the tracks, read from each door inward. One that has rolled over
// the turntable is drawn from the far side, and so is seen the other way round.
fn drawn_at(scene: Scene, progress: F64) -> List<List<Card>> {
  List.filled_by(8, track => {
    var cards = List<Card>()
    cards.extend(scene.standing(track))
    for place in cards.size..6 {
      for placed in scene.rolling(progress) {
        if not is_at(placed.spot, berth(track, place)) { continue }
        expect place == cards.size
        cards.push(if placed.spot.distance < 0.0 { placed.card.turned() } else { placed.card })
      }
    }

    cards
  })
}

test "each scene of a real game starts with the cards as they stood, and ends with them as they stand" {
  set_time_limit(120s)
  var played = deal.deal(each(Shift.branch, Shift.main, Shift.rush), DealNumber(each(1..=4)))
  var rng = random.new(1)
  while played.ending() is none {
    action: Action = if hint_search.find_hint(played) is some(found) {
      :transfer(found.moves[0])
    } else if played.objection_to_calling() is none {
      :call_early
    } else {
      :transfer(rng.choice(allowed_moves(played.yard)) else panic("there's no move"))
    }

    scenes = scenes_of(played, action)
    played.play(action)
    for i, scene in scenes {
      after = scenes.get(i + 1)?.before else played
      expect drawn_at(scene, 0.0) == scene.before.yard.tracks
      expect drawn_at(scene, 1.0) == after.yard.tracks
    }
  }

  expect not played.departed.is_empty()
}

test "what stood behind a train rolls up to the door" {
  start = Game(yard_of(["<rL2 <r1", "<g4 b1> <b2 r2>"]), [], Pace { interval: 9, closing: 9 })
  [_, leaving] = scenes_of(start, :transfer(Move { from: 1, to: 0, count: 3 }))
    else panic("two scenes are expected")
  expect drawn_at(leaving, 0.0) == yard_of(["<rL2 <r1 <r2 b2> <b1", "<g4"]).tracks
  expect drawn_at(leaving, 1.0) == yard_of(["b2> <b1", "<g4"]).tracks
}

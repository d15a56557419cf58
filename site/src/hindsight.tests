import ./deal { Shift }

// Returns where looking back ends, and the positions that it searched.
fn narrow_down(latest: Size, has_way: fn(Int) -> Bool) -> (Int, List<Int>) {
  var narrowed = Hindsight.before(latest), tried = List<Int>()
  while narrowed.next() is some(position) {
    tried.push(position)
    narrowed.note(has_way(position))
  }

  (narrowed.winnable, tried)
}

// Eight searches that all reach their time limit still end within thirty seconds.
test "the last position that has a way is found in eight searches, however long the game" {
  for shift in Shift.all {
    for latest in 0..=shift.batches * shift.pace.interval + shift.pace.closing {
      for last_good in -1..latest {
        (found, tried) = narrow_down(latest, it => it <= last_good)
        expect found == last_good and tried.size <= 8
      }
    }
  }
}

test "if the search misses some ways, it still ends just before a miss, or has tried the start" (
  ways: List<Bool>,
) {
  (found, tried) = narrow_down(ways.size, it => ways[it])
  expect found == -1 or ways[found]
  expect found + 1 == ways.size or tried.has(found + 1) and not ways[found + 1]
}

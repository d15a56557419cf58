// The ways in which a train might be made up from the cards in a yard, and the fewest moves that
// each could take.
//
// A train is a chain of couplings: a door to the locomotive, the locomotive to wagon 1, wagon 1 to
// wagon 2, and so on. A transfer parts its run from what it stood behind, and couples the open end
// of one track to that of another. All other neighbors stay together. So a train takes a move for
// each coupling that it lacks. It also takes one to open each end that those need, and then at
// least one more to use the last of them.
import ./card { Card, Kind }
import ./yard { Move, Track, Yard, track_count }

// The place on a track that has `behind` cards between it and the door.
data Gap { track: Track, behind: Int }

// Two ends that have to be brought together, by the gaps that they're at now.
data Coupling { front: Gap, back: Gap }

// One choice of a door, a locomotive and its wagons, and of which way round each wagon goes.
pub type Prospect { lacking: List<Coupling> = [], closed: List<Gap> = [] }

// Whether the train could be ready within this many moves, if there's always room for them.
fn Prospect.fits(self, turns: Int) -> Bool {
  @lacking.is_empty() or @lacking.size <= turns and @closed.size < turns
}

// Whether the train could still be ready in time, if this were the first of that many moves.
pub fn Prospect.can_afford(self, shed: Yard, move: Move, turns: Int) -> Bool {
  if not @fits(turns) { return false }
  (from, to) = (open_end(shed, move.from), open_end(shed, move.to))
  couples = @lacking.any(it => it.has(from) and it.has(to))
  if couples and @lacking.size == 1 { return true }
  if not couples and @lacking.size == turns { return false }

  var closed = @closed.size
  if @closed.has(Gap { ..from, behind: from.behind - move.count }) { closed -= 1 }
  if not couples and @lacking.any(it => it.has(from) or it.has(to)) { closed += 1 }
  closed < turns - 1
}

// Whether one of the ends that have to be brought together is on this track.
pub fn Prospect.draws_on(self, track: Track) -> Bool {
  @lacking.any(it => it.front.track == track or it.back.track == track)
}

fn Coupling.has(self, gap: Gap) -> Bool { @front == gap or @back == gap }

fn open_end(shed: Yard, track: Track) -> Gap { Gap { track, behind: shed.tracks[track].size } }

// The same prospect with one coupling more, or none if that would take too many moves.
fn Prospect.coupled(self, shed: Yard, front: Gap, back: Gap, turns: Int) -> Prospect? {
  var longer = copy self
  if front == back { return longer }
  longer.lacking.push(Coupling { front, back })
  for gap in [front, back] {
    if gap != open_end(shed, gap.track) and not longer.closed.has(gap) { longer.closed.push(gap) }
  }

  if longer.fits(turns) { longer } else { none }
}

// Every prospect that might be ready within this many moves.
pub fn prospects(shed: Yard, turns: Int) -> List<Prospect> {
  var found = List<Prospect>()
  for track in 0..track_count {
    for at, engine in shed.tracks[track] {
      if engine.kind is not :locomotive(_) { continue }
      (outer, inner) = (Gap { track, behind: at }, Gap { track, behind: at + 1 })
      (nose, tail) = if engine.facing == :outward { (outer, inner) } else { (inner, outer) }
      for wagons in with_wagons(shed, Prospect {}, engine, 1, tail, turns) {
        for door in 0..track_count {
          found.push(
            wagons.coupled(shed, Gap { track: door, behind: 0 }, nose, turns) else continue
          )
        }
      }
    }
  }

  found
}

// Every way to couple the locomotive's wagons, from `number` on, behind `tail`.
fn with_wagons(
  shed: Yard,
  start: Prospect,
  engine: Card,
  number: Int,
  tail: Gap,
  turns: Int,
) -> List<Prospect> {
  if engine.kind is :locomotive(load) and number > load { return [start] }
  var found = List<Prospect>()
  for track in 0..track_count {
    for at, wagon in shed.tracks[track] {
      if wagon.livery != engine.livery or wagon.kind != Kind.wagon(number) { continue }
      (outer, inner) = (Gap { track, behind: at }, Gap { track, behind: at + 1 })
      for (front, back) in [(outer, inner), (inner, outer)] {
        longer = start.coupled(shed, tail, front, turns) else continue
        found.append(with_wagons(shed, longer, engine, number + 1, back, turns))
      }
    }
  }

  found
}

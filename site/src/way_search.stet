// Looks for a way: steps that clear the shed, knowing all the cards to come. It's a beam search.
// After each step it keeps only the positions with the least work left, so it can miss a way. It
// plays by its own quick copy of the rules, and way.check has the last word on what it finds.
import ./card { Card }
import ./game { Action, Booking, Game, Pace, batch_size }
import ./sketch { Sketch }
import ./yard { Move, Track, table_capacity, track_capacity, track_count }

// The narrow beam is enough for most positions. The wide one sets how long it takes to find none.
const widths = [100, 2500]

// What a turn is worth, where a card in the yard counts for 1.
const turn_cost = 5

type Tracks = [Sketch; track_count]

// `to_come` counts the cards that have yet to arrive, and `turns_given_up` the turns that early
// calls have used beyond the one that any step does.
data Node { tracks: Tracks, turns_left: Int, to_come: Int, turns_given_up: Int = 0 }

// How a position is reached from one in the beam before it.
data Link { parent: Int, step: Action }

data Candidate { node: Node, link: Link, cost: Int }

// What stays the same all through a search.
data Schedule { arrivals: List<(Track, Sketch)>, pace: Pace }

// A game in plain data, which can be copied into Wasm.
pub data Puzzle { tracks: List<List<Card>>, expected: List<Booking>, pace: Pace, turns_left: Int }

pub fn puzzle_of(start: Game) -> Puzzle {
  Puzzle {
    tracks: start.yard.tracks,
    expected: start.expected,
    pace: start.pace,
    turns_left: start.turns_left,
  }
}

// The same position always gives the same answer.
export fn find_steps(start: Puzzle) -> List<Action>? {
  for width in widths {
    if search(start, width) is some(steps) { return steps }
  }

  none
}

fn search(start: Puzzle, width: Int) -> List<Action>? {
  schedule = Schedule {
    arrivals: start.expected.map(it => (it.track, Sketch([it.card]))),
    pace: start.pace,
  }

  var tracks: Tracks = [Sketch([]); track_count]
  for track, cards in start.tracks { tracks[track] = Sketch(cards) }
  var beam: List<Node> = [
    Node { tracks, turns_left: start.turns_left, to_come: start.expected.size },
  ]
  var links = List<List<Link>>()
  while not beam.is_empty() {
    if beam.find_where(it => it.is_cleared()) is some(winner) { return steps_to(winner, links) }
    var shortlist = Shortlist { width }
    for parent, node in beam { schedule.expand(node, parent, edit shortlist) }
    shortlist.trim()
    beam = shortlist.best.map(it => it.node)
    links.push(shortlist.best.map(it => it.link))
  }

  none
}

fn steps_to(winner: Int, links: [List<Link>]) -> List<Action> {
  var steps = List<Action>(), at = winner
  for layer in reverse links {
    steps.push(layer[at].step)
    at = layer[at].parent
  }

  steps.reversed()
}

fn Node.is_cleared(self) -> Bool { @to_come == 0 and @tracks.all(it => it.size() == 0) }

fn Node.cost(self) -> Int { @tracks.sum(work_on) + @turns_given_up * turn_cost }

// Each loose piece will take about a turn, and each card takes up room until then.
fn work_on(track: Sketch) -> Int { track.loose_pieces() * turn_cost + track.size() }

// Offers the shortlist each position that's one step on from this one.
fn Schedule.expand(self, node: Node, parent: Int, edit shortlist: Shortlist) {
  if node.turns_left == 0 { return }
  if node.to_come > 0 {
    called = Node {
      ..node,
      turns_left: 0,
      turns_given_up: node.turns_given_up + node.turns_left - 1,
    }

    if @after_arrivals(called) is some(next) {
      shortlist.offer(next, Link { parent, step: :call_early })
    }
  }

  cost = node.cost()
  var work = [0; track_count]
  for track in 0..track_count { work[track] = work_on(node.tracks[track]) }
  brings_arrivals = node.turns_left == 1 and node.to_come > 0
  for from in 0..track_count {
    size = node.tracks[from].size()
    for count in 1..=min(table_capacity, size) {
      (staying, taken) = node.tracks[from].cut(size - count)
      run = taken.end_for_end()
      cost_without = cost - work[from] + work_on(staying)
      for to in 0..track_count {
        if to == from or node.tracks[to].size() + count > track_capacity { continue }
        target = node.tracks[to].joined(run).after_departures()

        // Most moves can be turned down by the two tracks that they change.
        if not brings_arrivals and cost_without - work[to] + work_on(target) >= shortlist.cutoff {
          continue
        }

        var moved = Node { ..node, turns_left: node.turns_left - 1 }
        moved.tracks[from] = staying
        moved.tracks[to] = target
        next = @after_arrivals(moved) else continue
        shortlist.offer(next, Link { parent, step: :transfer(Move { from, to, count }) })
      }
    }
  }
}

// Brings in the next batch if it's due. Returns none if a card finds its track full.
fn Schedule.after_arrivals(self, take node: Node) -> Node? {
  while node.turns_left == 0 and node.to_come > 0 {
    (track, arriving) = @arrivals[@arrivals.size - node.to_come]
    if node.tracks[track].size() == track_capacity { return none }
    node.tracks[track] = node.tracks[track].joined(arriving).after_departures()
    node.to_come -= 1
    if node.to_come % batch_size == 0 {
      node.turns_left = if node.to_come == 0 { @pace.closing } else { @pace.interval }
    }
  }

  node
}

// The cheapest `width` positions of those that it's offered, each of them once.
type Shortlist {
  width: Int,
  best: List<Candidate> = [],
  seen: Set<u64> = Set(),
  cutoff: Int = Int.max_value(),
}

fn Shortlist.offer(edit self, node: Node, link: Link) {
  cost = node.cost()
  if cost >= @cutoff or not @seen.add(node.fingerprint()) { return }
  @best.push(Candidate { node, link, cost })
  if @best.size >= 2 * @width { @trim() }
}

fn Shortlist.trim(edit self) {
  @best.sort_by(it => it.cost)
  if @best.size < @width { return }
  @best.truncate(@width)
  @cutoff = @best[@width - 1].cost
}

// If two positions ever share one, the search just overlooks the second.
fn Node.fingerprint(self) -> u64 {
  var sum = u64(@to_come * 100 + @turns_left)
  for track in @tracks {
    sum = (sum *% 0x9E37_79B9_7F4A_7C15).rotate_left(29) +% track.bits
  }

  sum
}

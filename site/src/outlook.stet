// Whether the player can still get through the next arrivals.
import ./game { Action, Game }
import ./rulebook { Position, acted, is_blocked, permits, played }
import ./train { is_ready }
import ./yard { Move, Track, table_capacity, track_count }

// Whether some play lets cards in without a jam, until only `later` of them are still to come.
//
// This may try every play, but not after a hint in a real deal. A train has left, so the arrivals
// can't fill the yard, and any move will do that leaves turns enough to clear the blocked tracks.
pub fn gets_through(now: Game, later: Int) -> Bool {
  claim result == rulebook.gets_through(now.position(), later)

  if now.ending() == :jammed { return false }
  if now.expected.size <= later { return true }
  if now.blocked_tracks().size > now.turns_left {
    prove if not now.yard.tracks.any(cards => is_ready(cards)) {
      now.blocked_tracks().size == blocked_count(now.position())
    }

    proof too_few_turns(now.position(), later)
    return false
  }

  if gets_through_after(now, :call_early, later) { return true }
  for from in 0..track_count {
    invariant every move: Move {
      if move.from < from { not leads_through(now.position(), :transfer(move), later) }
    }

    for to in 0..track_count {
      invariant every move: Move {
        if move.from == from and move.to < to {
          not leads_through(now.position(), :transfer(move), later)
        }
      }

      for count in 1..=table_capacity {
        invariant every move: Move {
          if move.from == from and move.to == to and move.count < count {
            not leads_through(now.position(), :transfer(move), later)
          }
        }

        if gets_through_after(now, :transfer(Move { from, to, count }), later) { return true }
      }
    }
  }

  prove every action: Action { not leads_through(now.position(), action, later) }
  false
}

// Whether this action is allowed, and begins some play that gets through.
spec fn leads_through(now: Position, action: Action, later: Int) -> Bool {
  permits(now, action) and rulebook.gets_through(played(now, action), later)
}

fn gets_through_after(now: Game, action: Action, later: Int) -> Bool {
  claim result == leads_through(now.position(), action, later)

  var next = copy now
  next.play(action) catch _ { return false }
  gets_through(next, later)
}

spec fn blocked_count(now: Position) -> Int {
  range_list(0, 8).count(track => is_blocked(now, track))
}

// Each blocked track takes a turn to clear, however many trains leave. A move takes cards off only
// one track, and no train can be made up on a track that has no room.
proof fn too_few_turns(now: Position, later: Int) {
  decreases now.turns_left
  claim if blocked_count(now) > now.turns_left >= 0 and now.expected.size > later {
    not rulebook.gets_through(now, later)
  }

  if not (blocked_count(now) > now.turns_left > 0 and now.expected.size > later) { return }
  prove every track: Track {
    if is_blocked(now, track) { not permits(now, :call_early) }
  } by {
    rulebook.stays_blocked(Position { ..now, turns_left: 0 }, track)
  }

  prove every move: Move {
    if permits(now, :transfer(move)) {
      not rulebook.gets_through(played(now, :transfer(move)), later)
    }
  } by {
    clears_one_at_most(now, move)
    too_few_turns(played(now, :transfer(move)), later)
  }
}

proof fn clears_one_at_most(now: Position, move: Move) {
  require permits(now, :transfer(move)) and blocked_count(now) > now.turns_left

  spec after = played(now, :transfer(move))
  claim blocked_count(after) >= blocked_count(now) - 1 and after.turns_left == now.turns_left - 1
  claim rulebook.is_jammed(after) or after.expected == now.expected

  prove every track: Track {
    if track != move.from and is_blocked(now, track) {
      is_blocked(after, track)
        and after.turns_left == now.turns_left - 1
        and (now.turns_left > 1 or rulebook.is_jammed(after))
    }
  } by {
    rulebook.stays_blocked(acted(now, :transfer(move)), track)
  }

  prove any track in 0..8 { track != move.from and is_blocked(now, track) }
}

// Narrows down where a game lost its way. Positions are numbered by the actions that led to them.

// A way was found at `winnable`, which is -1 until one has been. Only positions before `cutoff` are
// still of interest. It begins at `end`, and moves back to any position whose search gives no way,
// whether that finished or ran out of time. So it isn't known to be lost.
pub type Hindsight { pub readonly winnable: Int, pub readonly cutoff: Int, end: Int }
  claim -1 <= @winnable < @cutoff <= @end

// Searches the positions before this one.
pub fn Hindsight.before(end: Size) -> Hindsight {
  claim result.winnable == -1 and result.cutoff == end

  Hindsight { winnable: -1, cutoff: end, end }
}

// Searches this position too, so `end` is one past it, and may be past the end of the game.
pub fn Hindsight.including(last: Size) -> Hindsight { Hindsight.before(last + 1) }

// The position to search next. The last step is often the one to blame, so that's tried first, and
// then each search halves the gap.
pub fn Hindsight.next(self) -> Int? {
  claim if result is some(position) {
    @winnable < position < @cutoff
  } else {
    @cutoff == @winnable + 1
  }

  if @cutoff == @winnable + 1 { return none }
  if @cutoff == @end { @cutoff - 1 } else { @winnable + (@cutoff - @winnable) / 2 }
}

// Records how the search of that position came out.
pub fn Hindsight.note(edit self, has_way: Bool) {
  claim if old @next() is some(tried) {
    (@winnable, @cutoff) == if has_way { (tried, old @cutoff) } else { (old @winnable, tried) }
  }

  position = @next() else panic("there was nothing to search")
  if has_way { @winnable = position } else { @cutoff = position }
}

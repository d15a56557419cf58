// Narrows down where a game lost its way. Positions are numbered by the actions that led to them.

// A way was found at `winnable`, which is -1 until one has been, and none was found at `stuck`.
pub type Hindsight { pub readonly winnable: Int, pub readonly stuck: Int, latest: Int }
  claim -1 <= @winnable < @stuck <= @latest

// Only the positions before `latest` are searched.
pub fn Hindsight.new(latest: Size) -> Hindsight {
  claim result.winnable == -1 and result.stuck == latest

  Hindsight { winnable: -1, stuck: latest, latest }
}

// The position to search next. The last step is often the one to blame, so that's tried first, and
// then each search halves the gap.
pub fn Hindsight.next(self) -> Int? {
  claim if result is some(position) {
    @winnable < position < @stuck
  } else {
    @stuck == @winnable + 1
  }

  if @stuck == @winnable + 1 { return none }
  if @stuck == @latest { @stuck - 1 } else { @winnable + (@stuck - @winnable) / 2 }
}

// Records how the search of that position came out.
pub fn Hindsight.note(edit self, has_way: Bool) {
  claim if old @next() is some(tried) {
    (@winnable, @stuck) == if has_way { (tried, old @stuck) } else { (old @winnable, tried) }
  }

  position = @next() else panic("there was nothing to search")
  if has_way { @winnable = position } else { @stuck = position }
}

// What the tallies and the sums hold, as a walk goes on.

part of averaging

spec data Sums { tallies: List<Int>, highs: List<Int>, lows: List<Int> }

spec fn Sums.sum(self, t: Int) -> Int { (@highs.get(t) else 0) * radix + (@lows.get(t) else 0) }

spec fn Sums.has_size(self, size: Int) -> Bool {
  @tallies.size == size and @highs.size == size and @lows.size == size
}

// Whether the points are in range, and too few to make a tally or a sum overflow.
spec fn Sums.can_take(self, points: [Point], cells: Int) -> Bool {
  @has_size(@tallies.size)
    and are_in_range(points, cells, @tallies.size)
    and points.size <= max_elements
    and every t in 0..@tallies.size {
      0 <= @tallies[t] <= max_elements - points.size and is_in_reach(@tallies[t], @sum(t))
    }
}

// Whether each tally and each sum has gone up by just its selected inputs among the points.
spec fn Sums.has_gained(self, before: Sums, cells: [Int], points: [Point], hole: Int?) -> Bool {
  opaque

  @has_size(before.tallies.size) and every t in 0..@tallies.size {
    inputs = selected_inputs(cells, points, hole, t)
    @tallies[t] == before.tallies[t] + inputs.size
      and @sum(t) == before.sum(t) + inputs.sum()
      and inputs.size <= points.size
      and is_in_reach(inputs.size, inputs.sum())
  }
}

proof fn Sums.has_room_left(
  self,
  before: Sums,
  cells: [Int],
  done: [Point],
  next: [Point],
  hole: Int?,
) {
  require @has_gained(before, cells, done, hole), before.can_take(done + next, cells.size)
  claim @can_take(next, cells.size), @has_size(before.tallies.size)
}

proof fn Sums.gains_one(self, before: Sums, cells: [Int], visit: Point, hole: Int?) {
  require before.can_take([visit], cells.size), @has_size(before.tallies.size)
  require Int.min_value() <= cells[visit.left] <= Int.max_value()
  require every t in 0..@tallies.size {
    if t == visit.to and cells[visit.mask] != hole {
      @tallies[t] == before.tallies[t] + 1 and @sum(t) == before.sum(t) + cells[visit.left]
    } else {
      @tallies[t] == before.tallies[t] and @sum(t) == before.sum(t)
    }
  }

  claim @has_gained(before, cells, [visit], hole)
}

proof fn Sums.gains_both(
  self,
  before: Sums,
  middle: Sums,
  cells: [Int],
  a: [Point],
  b: [Point],
  hole: Int?,
) {
  require middle.has_gained(before, cells, a, hole), @has_gained(middle, cells, b, hole)
  claim @has_gained(before, cells, a + b, hole)
}

// Plans the loops that walk several views of one shape together.

import ./view { View, max_rank }

// A run across this many rows touches 16 KB of cache lines. Smaller tiles were mostly slower.
const tile_side = 256

// Tiling splits two of a view's axes.
const max_loops = max_rank + 2

// One loop, and how far each of n operands moves on each pass.
pub data Loop<n> { count: Int, strides: [Int; n] }

// Nested loops, outermost first, and each operand's first address. The methods that edit a nest
// may change the order of its visits, but never which cells are visited together.
pub type Nest<n> { pub readonly starts: [Int; n], pub readonly loops: List<Loop<n>> }

// Walks the views in the order of their indexes. They must have one shape, which isn't empty.
fn over<n>(views: [View; n]) -> Nest<n> {
  require views[0].size() > 0

  var loops = List<Loop<n>>()
  for k, axis in views[0].axes() {
    if axis.count == 1 { continue }
    loops.push(Loop {
      count: axis.count,
      strides: per_operand(views, view => view.axes()[k].stride),
    })
  }

  Nest { starts: per_operand(views, view => view.start), loops }
}

// Walks the views in the order that suits the first one's place in memory, with as few loops as
// possible. Each loop takes that view upward, and the one with its smallest stride is innermost.
pub fn in_memory_order<n>(views: [View; n]) -> Nest<n> {
  var nest = over(views)
  for k in 0..nest.loops.size {
    if nest.loops[k].strides[0] < 0 { nest.reverse_loop(k) }
  }

  // Windows make strides tie, and then the longer loop makes the better run.
  nest.loops.sort_by(level => (-level.strides[0], level.count))
  nest.merge()
  nest
}

// Makes the same visits from the last to the first.
pub fn Nest.reverse(edit self) {
  for k in 0..@loops.size { @reverse_loop(k) }
}

fn Nest.reverse_loop(edit self, k: Size) {
  edit level = @loops[k]
  for operand in 0..n {
    @starts[operand] += (level.count - 1) * level.strides[operand]
    level.strides[operand] = -level.strides[operand]
  }
}

// Joins each pair of loops in which, for every operand, the outer picks up where the inner ends.
fn Nest.merge(edit self) {
  for k in reverse 1..@loops.size {
    (outer, inner) = (@loops[k - 1], @loops[k])
    if outer.strides == per_operand(inner.strides, stride => stride * inner.count) {
      @loops[k].count *= outer.count
      _ = @loops.remove(k - 1)
    }
  }
}

// Returns nests that together make the same visits. If the runs cut across a source's rows, as in a
// transpose, they go a square at a time, so that each line of the host's cache is used while it's
// there.
pub fn Nest.tiled(take self, side: Int = tile_side) -> List<Nest<n>> {
  require side >= 1

  across = @loop_along_a_source() else return [self]
  inner = @loops.size - 1
  if @loops[inner].count <= side { return [self] }
  @split(across, side).flat_map(part => part.split(inner, side))
}

// Finds an outer loop that moves some source in smaller steps than the runs do.
fn Nest.loop_along_a_source(self) -> Size? {
  for operand in 1..n {
    var best: Size? = none, finest = @inner().strides[operand].abs()
    for k, level in @loops {
      step = level.strides[operand].abs()
      if 0 < step < finest { (best, finest) = (k, step) }
    }

    if best is not none { return best }
  }

  none
}

// Has a loop take `side` steps at a time, and adds an innermost loop for the steps between. Any
// that are left over get a nest of their own.
fn Nest.split(self, k: Size, side: Int) -> List<Nest<n>> {
  Loop { count, strides } = @loops[k]
  left_over = count % side
  var parts = List<Nest<n>>()
  for (first, groups, group_size) in [(0, count / side, side), (count - left_over, 1, left_over)] {
    if groups == 0 or group_size == 0 { continue }
    var part = self
    for operand in 0..n {
      part.starts[operand] += first * strides[operand]
      part.loops[k].strides[operand] *= side
    }

    part.loops[k].count = groups
    part.loops.push(Loop { count: group_size, strides })
    parts.push(part)
  }

  parts
}

// The same loops for the operands at the given positions, which may be repeated.
pub fn Nest.with_operands<n, m>(self, positions: [Int; m]) -> Nest<m> {
  Nest {
    starts: per_operand(positions, k => @starts[k]),
    loops: @loops.map(level => Loop {
      count: level.count,
      strides: per_operand(positions, k => level.strides[k]),
    }),
  }
}

// The innermost loop. One whole pass through it is called a run.
pub fn Nest.inner(self) -> Loop<n> { @loops.last() else Loop { count: 1, strides: [0; n] } }

// Calls visit with the operands' addresses at the start of each run.
pub inline fn Nest.each_run(self, visit: fn([Int; n])) {
  outer = @loops[..max(@loops.size - 1, 0)]
  var at = @starts, passes = [0; max_loops]
  loop {
    visit(at)

    // As in an odometer, the loops that have finished go back to their starts, and the next moves
    // on.
    var k = outer.size - 1
    while k >= 0 and passes[k] == outer[k].count - 1 {
      for operand in 0..n { at[operand] -= passes[k] * outer[k].strides[operand] }
      passes[k] = 0
      k -= 1
    }

    if k < 0 { break }
    passes[k] += 1
    for operand in 0..n { at[operand] += outer[k].strides[operand] }
  }
}

fn per_operand<T, n>(items: [T; n], number_for: fn(T) -> Int) -> [Int; n] {
  var numbers = [0; n]
  for operand, item in items { numbers[operand] = number_for(item) }
  numbers
}

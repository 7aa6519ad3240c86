// Plans the loops that walk several views of one shape together.

part proofs/nest

import ./route {
  Level, Point, are_distinct, are_realistic, climbs, counts_of, far_end, point, reached, route,
  runs,
}
import ./shape { index_at, is_index, position, product }
import ./view { View, max_address, max_elements, max_rank }

// A run across this many rows touches 16 KB of cache lines. Smaller tiles were mostly slower.
const tile_side = 256

// Tiling splits two of a view's axes.
const max_loops = max_rank + 2

// One loop, and how far each of n operands moves on each pass.
pub data Loop<n> { count: Int, strides: [Int; n] }

// Nested loops, outermost first, and each operand's first address. The methods that edit a nest
// may change the order of its visits, but never which cells are visited together.
pub type Nest<n> { pub readonly starts: [Int; n], pub readonly loops: List<Loop<n>> }
  // A Point has room for four operands.
  claim @starts.size <= 4
  claim every level in @loops { level.count >= 1 }
  claim @loops.size <= max_loops
  claim every level in @loops { level.has_short_strides() }
  claim are_realistic(@visits())

// Walks the views in the order of their indexes. They must have one shape, which isn't empty.
fn over<n>(views: [View; n]) -> Nest<n> {
  require views[0].size() > 0
  proved require n <= 4, have_one_shape(views), are_in_memory(views)
  claim never panics
  claim result.visits() == together(views)
  claim footprints(result.levels()) == own_footprints(views[0])
  claim result.loops.size <= max_rank

  spec start = point(views.map(view => view.start))
  var loops = List<Loop<n>>()
  for k, axis in views[0].axes() {
    invariant loops.size <= k,
      every level in loops { level.count >= 1 and level.has_short_strides() }
    invariant levels_of(loops) == without_single(all_levels(views)[..k])

    prove all_levels(views)[..k + 1] == all_levels(views)[..k] + [all_levels(views)[k]]
    if axis.count == 1 { continue }
    loops.push(Loop {
      count: axis.count,
      strides: per_operand(views, view => view.axes()[k].stride),
    })

    prove loops[loops.size - 1].level() == all_levels(views)[k]
  }

  proof {
    prove without_single(all_levels(views)[views[0].rank..]) == []
    prove all_levels(views)
      == all_levels(views)[..views[0].rank] + all_levels(views)[views[0].rank..]
    single_passes_are_nothing(start, all_levels(views))
    all_levels_visit_together(views)
    footprints_are_own(views)
    together_is_realistic(views)
  }

  Nest { starts: per_operand(views, view => view.start), loops }
}

// Walks the views in the order that suits the first one's place in memory, with as few loops as
// possible. Each loop takes that view upward, and the one with its smallest stride is innermost.
pub fn in_memory_order<n>(views: [View; n]) -> Nest<n> {
  proved require n <= 4, have_one_shape(views), are_in_memory(views), not views[0].is_empty()
  claim never panics
  claim is_permutation(result.visits(), together(views))
  claim climbs(result.visits()) == can_climb(views[0])
  claim result.loops.size <= max_rank

  var nest = over(views)
  spec plain = nest
  for k in 0..nest.loops.size {
    invariant every j in 0..nest.loops.size {
      footprint(nest.levels()[j]) == footprint(plain.levels()[j])
    }

    invariant every j in 0..k { nest.levels()[j].stride.to >= 0 }
    invariant is_permutation(nest.visits(), together(views))

    if nest.loops[k].strides[0] < 0 { nest.reverse_loop(k) }
  }

  // Windows make strides tie, and then the longer loop makes the better run.
  spec unsorted = nest
  nest.loops.sort_by(level => (-level.strides[0], level.count))
  proof {
    route.levels_reordered(point(nest.starts), nest.levels(), unsorted.levels())
    route.realistic_in_any_order(nest.visits(), unsorted.visits())
    prove footprints(unsorted.levels()) == own_footprints(views[0])
    permutation_map(nest.levels(), unsorted.levels(), level => footprint(level))
    prove every level in nest.levels() { level.stride.to >= 0 }
    sorted_levels_climb(point(nest.starts), nest.levels(), views[0])
  }

  nest.merge()
  nest
}

// Makes the same visits from the last to the first.
pub fn Nest.reverse(edit self) {
  claim never panics
  claim @visits() == (old self).visits().reversed()
  claim @loops.size == old @loops.size

  spec before = self
  for k in 0..@loops.size {
    invariant every j in 0..@loops.size {
      @levels()[j] == if j < k { before.levels()[j].backward() } else { before.levels()[j] }
    }

    invariant point(@starts) == far_end(point(before.starts), before.levels()[..k])

    @reverse_loop(k)
  }

  proof {
    prove @levels() == before.levels().map(level => level.backward())
    route.route_backward(point(before.starts), before.levels())
  }
}

fn Nest.reverse_loop(edit self, k: Size) {
  proved require k < @loops.size
  claim never panics
  spec was = (old self).levels()[k]
  claim @levels() == (old self).levels().with_item_at(k, was.backward())
  claim point(@starts) == point(old @starts).moved(was.stride, was.count - 1)
  claim is_permutation(@visits(), (old self).visits())

  proof {
    route.level_reversed(point(@starts), @levels(), k)
    @pass_is_in_memory(k, was.count - 1)
    route.realistic_in_any_order(
      route(
        point(@starts).moved(was.stride, was.count - 1),
        @levels().with_item_at(k, was.backward()),
      ),
      @visits(),
    )
  }

  edit level = @loops[k]
  for operand in 0..n {
    @starts[operand] += (level.count - 1) * level.strides[operand]
    level.strides[operand] = -level.strides[operand]
  }

  prove @levels() == (old self).levels().with_item_at(k, was.backward())
}

// Joins each pair of loops in which, for every operand, the outer picks up where the inner ends.
fn Nest.merge(edit self) {
  claim never panics
  claim @visits() == (old self).visits()
  claim @loops.size <= old @loops.size

  for k in reverse 1..@loops.size {
    invariant @visits() == (old self).visits()
    invariant k <= max(@loops.size, 1), @loops.size <= old @loops.size

    spec before = @levels()
    proof @pass_is_in_memory(k, @loops[k].count - 1)
    (outer, inner) = (@loops[k - 1], @loops[k])
    if outer.strides == per_operand(inner.strides, stride => stride * inner.count) {
      @loops[k].count *= outer.count
      _ = @loops.remove(k - 1)
      proof route.levels_merged(point(@starts), before, k, @levels())
    }
  }
}

// Returns nests that together make the same visits. If the runs cut across a source's rows, as in a
// transpose, they go a square at a time, so that each line of the host's cache is used while it's
// there.
pub fn Nest.tiled(take self, side: Int = tile_side) -> List<Nest<n>> {
  require side >= 1
  proved require @loops.size <= max_rank
  claim never panics
  claim is_permutation(all_visits(result), @visits())

  across = @loop_along_a_source() else return [self]
  inner = @loops.size - 1
  if @loops[inner].count <= side { return [self] }

  bands = @split(across, side)
  var tiles = List<Nest<n>>()
  for k, band in bands {
    invariant is_permutation(all_visits(tiles), all_visits(bands[..k]))

    tiles.append(band.split(inner, side))
  }

  tiles
}

// Finds an outer loop that moves some source in smaller steps than the runs do.
fn Nest.loop_along_a_source(self) -> Size? {
  claim never panics
  claim if result is some(k) { k < @loops.size - 1 }

  for operand in 1..n {
    var best: Size? = none, finest = @inner().strides[operand].abs()
    for k, level in @loops {
      invariant finest <= @inner().strides[operand].abs()

      step = level.strides[operand].abs()
      if 0 < step < finest { (best, finest) = (k, step) }
    }

    if best is not none { return best }
  }

  none
}

// Has a loop take `side` steps at a time, and adds an innermost loop for the steps between. Any
// that are left over get a nest of their own.
fn Nest.split(self, k: Size, side: Int) -> List<Nest<n>> {
  proved require k < @loops.size < max_loops, side >= 1
  claim never panics
  claim is_permutation(all_visits(result), @visits())
  claim every part in result { part.loops.size == @loops.size + 1 }

  count = @loops[k].count
  (groups, left_over) = (count / side, count % side)
  var parts = List<Nest<n>>()
  proof {
    whole = route.grouped(point(@starts), @levels(), k, 0, groups, side)
    rest = route.grouped(point(@starts), @levels(), k, count - left_over, 1, left_over)
    route.level_split(point(@starts), @levels(), k, side)
    route.realistic_in_any_order(whole + rest, @visits())
    route.realistic_parts(whole, rest)
  }

  if groups > 0 { parts.push(@grouped(k, 0, groups, side)) }
  if left_over > 0 { parts.push(@grouped(k, count - left_over, 1, left_over)) }
  parts
}

// Keeps some groups of a loop's passes, one after another from pass `first`.
fn Nest.grouped(self, k: Size, first: Int, groups: Int, group_size: Int) -> Nest<n> {
  proved require k < @loops.size < max_loops, groups >= 1
  proved require 0 <= first < @loops[k].count, 1 <= group_size <= @loops[k].count
  spec kept = route.grouped(point(@starts), @levels(), k, first, groups, group_size)
  proved require are_realistic(kept)
  claim never panics
  claim result.visits() == kept
  claim result.loops.size == @loops.size + 1

  proof {
    @pass_is_in_memory(k, first)
    @pass_is_in_memory(k, group_size - 1)
    if group_size > 1 { @pass_is_in_memory(k, 1) }
    unfold route.grouped(point(@starts), @levels(), k, first, groups, group_size)
  }

  strides = @loops[k].strides
  var part = self
  for operand in 0..n {
    part.starts[operand] += first * strides[operand]
    part.loops[k].strides[operand] *= group_size
  }

  part.loops[k].count = groups
  part.loops.push(Loop { count: group_size, strides })
  spec stride = point(strides)
  prove point(part.starts) == point(@starts).moved(stride, first)
  prove part.levels()
    == @levels().with_item_at(k, Level { count: groups, stride: stride.scaled(group_size) })
      + [Level { count: group_size, stride }]
  part
}

// Plans a reduction's tiled walk, over its totals, its source and any mask. The source is the
// largest, so it's the one that chooses the order.
pub fn in_source_order<n>(take views: [View; n]) -> List<Nest<n>> {
  proved require 2 <= n <= 3, have_one_shape(views), are_in_memory(views), not views[0].is_empty()
  claim never panics
  claim is_permutation(all_visits(result), together(old views))

  spec given = views
  views.swap(0, 1)
  var parts = in_memory_order(views).tiled()
  spec planned = parts
  for k in 0..parts.size {
    invariant parts.size == planned.size
    invariant every j in 0..k {
      parts[j].visits() == planned[j].visits().map(visit => visit.exchanged(n))
    }

    invariant every j in k..parts.size { parts[j] == planned[j] }

    parts[k].exchange()
  }

  proof {
    parts_are_exchanged(parts, planned)
    permutation_map(all_visits(planned), together(views), visit => visit.exchanged(n))
    prove together(views).map(visit => visit.exchanged(n)) == together(given)
  }

  parts
}

// Exchanges the first two operands.
fn Nest.exchange(edit self) {
  proved require 2 <= n <= 3
  claim never panics
  claim @visits() == (old self).visits().map(visit => visit.exchanged(n))

  spec before = self
  @starts.swap(0, 1)
  for edit level in @loops { level.strides.swap(0, 1) }
  proof route.route_exchanged(point(before.starts), before.levels(), @levels(), n)
}

// The innermost loop. One whole pass through it is called a run.
pub fn Nest.inner(self) -> Loop<n> {
  claim never panics
  claim 1 <= result.count <= max_elements, result.has_short_strides()
  claim @visits() == runs(@run_starts(), point(result.strides), result.count)

  proof if @loops.size > 0 { @pass_is_in_memory(@loops.size - 1, 0) }
  @loops.last() else Loop { count: 1, strides: [0; n] }
}

// Calls visit with each run's number, counting from 0, and the operands' addresses at its start.
// This has no claim or invariant, since those would have to be proved for any values that a closure
// could capture. Each caller's proof gets what it needs from the claims of the two helpers.
pub inline fn Nest.each_run(self, visit: fn(Int, [Int; n])) {
  outer = @outer()
  var at = @starts, passes = @first_passes()
  for number in 0..@run_count() {
    visit(number, at)
    advance(outer, edit passes, edit at, proof_only(self), proof_only(number))
  }
}

inline fn Nest.first_passes(self) -> [Int; max_loops] {
  claim @is_at_run(0, result, @starts)

  passes = [0; max_loops]
  proof route.route_begins(point(@starts), @outer_levels(), passes)
  passes
}

fn Nest.run_count(self) -> Int {
  claim never panics
  claim result == @run_starts().size, result <= max_elements

  var count = 1
  for k, level in @outer() {
    invariant count == route(point(@starts), @outer_levels()[..k]).size

    prove @outer_levels()[..k + 1][..k] == @outer_levels()[..k]
    proof @outer_loops_are_realistic(k + 1)
    count *= level.count
  }

  count
}

// Goes on to the next run. As in an odometer, the loops that have finished go back to their starts,
// and the next moves on.
inline fn advance<n>(
  outer: [Loop<n>],
  edit passes: [Int; max_loops],
  edit at: [Int; n],
  nest: ProofOnly<Nest<n>>,
  number: ProofOnly<Int>,
) {
  proved require outer == nest.outer()
  proved require number < nest.run_starts().size, nest.is_at_run(number, passes, at)
  claim never panics
  claim nest.is_at_run(number + 1, passes, at)

  spec (start, levels, before) = (point(nest.starts), nest.outer_levels(), passes)
  proof nest.outer_loops_are_realistic(outer.size)
  var k = outer.size - 1
  while k >= 0 and passes[k] == outer[k].count - 1 {
    invariant -1 <= k < outer.size

    // Every loop inside this one had made its last pass, and is back at its first.
    invariant every j in k + 1..outer.size { passes[j] == 0 and before[j] == outer[j].count - 1 }
    invariant point(at) == reached(start, levels, passes)

    proof {
      route.pass_changes(start, levels, passes, k, 0)
      route.reached_is_realistic(start, levels, passes)
      nest.pass_is_in_memory(k, passes[k])
    }

    for operand in 0..n { at[operand] -= passes[k] * outer[k].strides[operand] }
    passes[k] = 0
    k -= 1
  }

  proof route.route_size(start, levels)
  if k < 0 {
    proof shape.last_position(counts_of(levels), before[..outer.size])
    return
  }

  proof {
    route.pass_changes(start, levels, passes, k, passes[k] + 1)
    route.reached_is_realistic(start, levels, passes)
  }

  passes[k] += 1
  for operand in 0..n { at[operand] += outer[k].strides[operand] }
  proof {
    shape.next_position(counts_of(levels), before[..outer.size], passes[..outer.size], k)
    route.route_at(start, levels, passes)
  }
}

inline fn Nest.outer(self) -> [Loop<n>] { @loops[..max(@loops.size - 1, 0)] }

fn per_operand<T, n>(items: [T; n], number_for: fn(T) -> Int) -> [Int; n] {
  var numbers = [0; n]
  for operand, item in items { numbers[operand] = number_for(item) }
  numbers
}

// The claims above are written in these terms.

pub spec fn have_one_shape(views: [View]) -> Bool {
  views.size >= 1 and every each in views {
    each.rank == views[0].rank and each.counts() == views[0].counts()
  }
}

pub spec fn are_in_memory(views: [View]) -> Bool {
  every each in views { each.is_inside(max_elements) }
}

pub spec fn Loop.has_short_strides(self) -> Bool {
  every k in 0..n { -max_address <= @strides[k] <= max_address }
}

// The operands' addresses for each element, in the order of the elements' indexes.
pub spec fn together(views: [View]) -> [Point] {
  opaque

  require have_one_shape(views)
  claim result.size == views[0].addresses().size
  claim every p in 0..result.size { result[p] == element(views, p) }

  range_list(0, views[0].addresses().size).map(p => element(views, p))
}

pub spec fn element(views: [View], p: Int) -> Point {
  require have_one_shape(views), 0 <= p < views[0].addresses().size

  (left, right, mask) = (nth(views, 1), nth(views, 2), nth(views, 3))
  Point {
    to: views[0].addresses()[p],
    left: left.addresses()[p],
    right: right.addresses()[p],
    mask: mask.addresses()[p],
  }
}

// As in a Point, the last view stands in for any that are missing.
pub spec fn nth(views: [View], k: Int) -> View {
  require views.size >= 1, k >= 0

  views[min(k, views.size - 1)]
}

// The operands' addresses at each visit, in the order that the loops make them.
pub spec fn Nest.visits(self) -> [Point] { route(point(@starts), @levels()) }

// The first visit of each run.
pub spec fn Nest.run_starts(self) -> [Point] { route(point(@starts), @outer_levels()) }

spec fn Nest.outer_levels(self) -> [Level] { levels_of(@outer()) }

spec fn Nest.is_at_run(self, number: Int, passes: [Int; max_loops], at: [Int; n]) -> Bool {
  (counts, index) = (counts_of(@outer_levels()), passes[..@outer().size])
  number == @run_starts().size
    or (is_index(counts, index)
      and position(counts, index) == number
      and point(at) == reached(point(@starts), @outer_levels(), passes)
      and @run_starts().get(number) == point(at))
}

// Whether a walk in this view's memory order only climbs, whichever views go along with it.
pub spec fn can_climb(first: View) -> Bool {
  opaque

  climbs(route(point([0]), in_order(own_footprints(first))))
}

pub spec fn all_visits<n>(nests: [Nest<n>]) -> [Point] { nests.flat_map(each => each.visits()) }

pub spec fn Nest.levels(self) -> [Level] { levels_of(@loops) }

spec fn levels_of<n>(loops: [Loop<n>]) -> [Level] { loops.map(level => level.level()) }

pub spec fn Loop.level(self) -> Level { Level { count: @count, stride: point(@strides) } }

pub spec fn Loop.visits_from(self, starts: [Int; n]) -> [Point] {
  route.run(point(starts), point(@strides), @count)
}

// Lemmas about rearranging loops. Each says that the new loops visit the same points as often.

part of route

spec fn shifted(points: [Point], stride: Point, times: Int) -> [Point] {
  points.map(point => point.moved(stride, times))
}

proof fn runs_join(a: [Point], b: [Point], stride: Point, count: Int) {
  claim runs(a + b, stride, count) == runs(a, stride, count) + runs(b, stride, count)
}

proof fn run_splits(start: Point, stride: Point, a: Int, b: Int) {
  require a >= 0, b >= 0
  claim run(start, stride, a + b) == run(start, stride, a) + run(start.moved(stride, a), stride, b)
}

proof fn runs_split(starts: [Point], stride: Point, a: Int, b: Int) {
  require a >= 0, b >= 0
  claim is_permutation(
    runs(starts, stride, a + b),
    runs(starts, stride, a) + runs(shifted(starts, stride, a), stride, b),
  )

  if starts.size > 0 {
    runs_split(starts[..starts.size - 1], stride, a, b)
    run_splits(starts[starts.size - 1], stride, a, b)
    prove shifted(starts, stride, a)[..starts.size - 1]
      == shifted(starts[..starts.size - 1], stride, a)
  }
}

pub proof fn runs_of_one(starts: [Point], stride: Point) { claim runs(starts, stride, 1) == starts }

proof fn runs_shift(starts: [Point], stride: Point, count: Int, by: Point, times: Int) {
  claim runs(shifted(starts, by, times), stride, count)
    == shifted(runs(starts, stride, count), by, times)

  if starts.size > 0 {
    runs_shift(starts[..starts.size - 1], stride, count, by, times)
    prove shifted(starts, by, times)[..starts.size - 1]
      == shifted(starts[..starts.size - 1], by, times)
    prove run(starts[starts.size - 1].moved(by, times), stride, count)
      == shifted(run(starts[starts.size - 1], stride, count), by, times)
  }
}

proof fn runs_reordered(a: [Point], b: [Point], stride: Point, count: Int) {
  require is_permutation(a, b)
  decreases count
  claim is_permutation(runs(a, stride, count), runs(b, stride, count))

  if count > 0 {
    runs_reordered(a, b, stride, count - 1)
    runs_split(a, stride, count - 1, 1)
    runs_split(b, stride, count - 1, 1)
    runs_of_one(shifted(a, stride, count - 1), stride)
    permutation_map(a, b, point => point.moved(stride, count - 1))
  }
}

proof fn runs_commute(starts: [Point], a: Point, m: Int, b: Point, n: Int) {
  decreases n
  claim is_permutation(runs(runs(starts, a, m), b, n), runs(runs(starts, b, n), a, m))

  if n > 0 {
    runs_commute(starts, a, m, b, n - 1)
    runs_split(runs(starts, a, m), b, n - 1, 1)
    runs_of_one(shifted(runs(starts, a, m), b, n - 1), b)
    runs_shift(starts, a, m, b, n - 1)
    runs_split(starts, b, n - 1, 1)
    runs_join(runs(starts, b, n - 1), shifted(starts, b, n - 1), a, m)
    runs_reordered(runs(starts, b, n), runs(starts, b, n - 1) + shifted(starts, b, n - 1), a, m)
  }
}

pub proof fn route_grows(start: Point, levels: [Level], level: Level) {
  claim route(start, levels + [level]) == runs(route(start, levels), level.stride, level.count)
}

pub proof fn single_pass_is_nothing(start: Point, levels: [Level], stride: Point) {
  claim route(start, levels + [Level { count: 1, stride }]) == route(start, levels)

  runs_of_one(route(start, levels), stride)
}

proof fn route_shifts(start: Point, levels: [Level], by: Point, times: Int) {
  claim route(start.moved(by, times), levels) == shifted(route(start, levels), by, times)

  if levels.size > 0 {
    last = levels.size - 1
    route_shifts(start, levels[..last], by, times)
    runs_shift(route(start, levels[..last]), levels[last].stride, levels[last].count, by, times)
  }
}

// Any loop can be made the innermost.
proof fn level_moves_inward(start: Point, levels: [Level], k: Int) {
  require 0 <= k < levels.size
  claim is_permutation(
    route(start, levels),
    runs(route(start, levels.without(k)), levels[k].stride, levels[k].count),
  )

  last = levels.size - 1
  if k == last {} else {
    (moved, inner) = (levels[k], levels[last])
    others = route(start, levels[..last].without(k))
    level_moves_inward(start, levels[..last], k)
    runs_reordered(
      route(start, levels[..last]),
      runs(others, moved.stride, moved.count),
      inner.stride,
      inner.count,
    )
    runs_commute(others, moved.stride, moved.count, inner.stride, inner.count)
  }
}

pub proof fn levels_reordered(start: Point, a: [Level], b: [Level]) {
  require is_permutation(a, b)
  decreases b.size
  claim is_permutation(route(start, a), route(start, b))

  if b.size > 0 {
    last = b.size - 1
    k = a.find(b[last]) else 0
    levels_reordered(start, a.without(k), b[..last])
    level_moves_inward(start, a, k)
    runs_reordered(
      route(start, a.without(k)),
      route(start, b[..last]),
      b[last].stride,
      b[last].count,
    )
  }
}

proof fn run_backward(start: Point, stride: Point, count: Int) {
  claim run(start.moved(stride, count - 1), stride.scaled(-1), count)
    == run(start, stride, count).reversed()
}

proof fn runs_backward(starts: [Point], stride: Point, count: Int) {
  claim runs(shifted(starts, stride, count - 1).reversed(), stride.scaled(-1), count)
    == runs(starts, stride, count).reversed()

  if starts.size > 0 {
    last = starts.size - 1
    (end, ends) =
      (starts[last].moved(stride, count - 1), shifted(starts[..last], stride, count - 1))
    runs_backward(starts[..last], stride, count)
    run_backward(starts[last], stride, count)
    prove shifted(starts, stride, count - 1).reversed() == [end] + ends.reversed()
    runs_join([end], ends.reversed(), stride.scaled(-1), count)
  }
}

pub proof fn level_reversed(start: Point, levels: [Level], k: Int) {
  require 0 <= k < levels.size
  claim is_permutation(
    route(
      start.moved(levels[k].stride, levels[k].count - 1),
      levels.with_item_at(k, levels[k].backward()),
    ),
    route(start, levels),
  )

  Level { count, stride } = levels[k]
  others = route(start, levels.without(k))
  ends = shifted(others, stride, count - 1)
  level_moves_inward(start, levels, k)
  level_moves_inward(
    start.moved(stride, count - 1),
    levels.with_item_at(k, levels[k].backward()),
    k,
  )
  prove levels.with_item_at(k, levels[k].backward()).without(k) == levels.without(k)
  route_shifts(start, levels.without(k), stride, count - 1)
  runs_backward(others, stride, count)
  runs_reordered(ends.reversed(), ends, stride.scaled(-1), count)
}

pub proof fn route_backward(start: Point, levels: [Level]) {
  claim route(far_end(start, levels), levels.map(level => level.backward()))
    == route(start, levels).reversed()

  if levels.size > 0 {
    last = levels.size - 1
    Level { count, stride } = levels[last]
    outer = levels[..last].map(level => level.backward())
    route_backward(start, levels[..last])
    route_shifts(far_end(start, levels[..last]), outer, stride, count - 1)
    prove shifted(route(start, levels[..last]).reversed(), stride, count - 1)
      == shifted(route(start, levels[..last]), stride, count - 1).reversed()
    runs_backward(route(start, levels[..last]), stride, count)
  }
}

proof fn run_of_runs(start: Point, stride: Point, outer: Int, inner: Int) {
  require outer >= 0, inner >= 0
  decreases outer
  claim runs(run(start, stride.scaled(inner), outer), stride, inner)
    == run(start, stride, outer * inner)

  if outer > 0 {
    run_of_runs(start, stride, outer - 1, inner)
    run_splits(start, stride, (outer - 1) * inner, inner)
  }
}

proof fn runs_merge(starts: [Point], stride: Point, outer: Int, inner: Int) {
  require outer >= 0, inner >= 0
  claim runs(runs(starts, stride.scaled(inner), outer), stride, inner)
    == runs(starts, stride, outer * inner)

  if starts.size > 0 {
    last = starts.size - 1
    runs_merge(starts[..last], stride, outer, inner)
    run_of_runs(starts[last], stride, outer, inner)
    runs_join(
      runs(starts[..last], stride.scaled(inner), outer),
      run(starts[last], stride.scaled(inner), outer),
      stride,
      inner,
    )
  }
}

// Merging keeps the order too.
pub proof fn levels_merged(start: Point, levels: [Level], k: Int, merged: [Level]) {
  require 1 <= k < levels.size, levels[k - 1].count >= 0, levels[k].count >= 0
  require levels[k - 1].stride == levels[k].stride.scaled(levels[k].count)
  require merged
    == levels[..k - 1]
      + [Level { count: levels[k - 1].count * levels[k].count, stride: levels[k].stride }]
      + levels[k + 1..]
  claim route(start, merged) == route(start, levels)

  last = levels.size - 1
  if k == last {
    runs_merge(
      route(start, levels[..k - 1]),
      levels[k].stride,
      levels[k - 1].count,
      levels[k].count,
    )
    unfold route(start, levels) 2
  } else {
    levels_merged(start, levels[..last], k, merged[..last - 1])
  }
}

proof fn groups_are_runs(
  start: Point,
  levels: [Level],
  k: Int,
  first: Int,
  groups: Int,
  group_size: Int,
) {
  require 0 <= k < levels.size, groups >= 0, group_size >= 0
  claim is_permutation(
    grouped(start, levels, k, first, groups, group_size),
    runs(
      shifted(route(start, levels.without(k)), levels[k].stride, first),
      levels[k].stride,
      groups * group_size,
    ),
  )

  stride = levels[k].stride
  outer = levels.with_item_at(k, Level { count: groups, stride: stride.scaled(group_size) })
  starts = shifted(route(start, levels.without(k)), stride, first)
  route_grows(start.moved(stride, first), outer, Level { count: group_size, stride })
  level_moves_inward(start.moved(stride, first), outer, k)
  route_shifts(start, levels.without(k), stride, first)
  runs_reordered(
    route(start.moved(stride, first), outer),
    runs(starts, stride.scaled(group_size), groups),
    stride,
    group_size,
  )
  runs_merge(starts, stride, groups, group_size)
}

pub proof fn level_split(start: Point, levels: [Level], k: Int, side: Int) {
  require 0 <= k < levels.size, levels[k].count >= 1, side >= 1

  spec count = levels[k].count
  spec whole = grouped(start, levels, k, 0, count / side, side)
  spec rest = grouped(start, levels, k, count - count % side, 1, count % side)
  claim is_permutation(whole + rest, route(start, levels))
  claim if count / side == 0 { whole == [] }
  claim if count % side == 0 { rest == [] }

  (others, stride) = (route(start, levels.without(k)), levels[k].stride)
  (in_groups, left_over) = (count - count % side, count % side)
  prove count / side * side == in_groups
  level_moves_inward(start, levels, k)
  groups_are_runs(start, levels, k, 0, count / side, side)
  groups_are_runs(start, levels, k, in_groups, 1, left_over)
  prove shifted(others, stride, 0) == others
  runs_split(others, stride, in_groups, left_over)
  permutation_size(whole, runs(others, stride, in_groups))
  permutation_size(rest, runs(shifted(others, stride, in_groups), stride, left_over))
}

proof fn runs_exchanged(starts: [Point], stride: Point, count: Int, operands: Int) {
  claim runs(starts.map(each => each.exchanged(operands)), stride.exchanged(operands), count)
    == runs(starts, stride, count).map(each => each.exchanged(operands))

  if starts.size > 0 {
    last = starts.size - 1
    runs_exchanged(starts[..last], stride, count, operands)
    prove run(starts[last].exchanged(operands), stride.exchanged(operands), count)
      == run(starts[last], stride, count).map(each => each.exchanged(operands))
  }
}

pub proof fn route_exchanged(start: Point, levels: [Level], others: [Level], operands: Int) {
  require others.size == levels.size
  require every k in 0..levels.size {
    others[k] == Level { count: levels[k].count, stride: levels[k].stride.exchanged(operands) }
  }

  claim route(start.exchanged(operands), others)
    == route(start, levels).map(each => each.exchanged(operands))

  if levels.size > 0 {
    last = levels.size - 1
    route_exchanged(start, levels[..last], others[..last], operands)
    runs_exchanged(route(start, levels[..last]), levels[last].stride, levels[last].count, operands)
  }
}

pub proof fn runs_at(starts: [Point], stride: Point, count: Int, row: Int, column: Int) {
  require 0 <= row < starts.size, 0 <= column < count
  claim runs(starts, stride, count).get(row * count + column) == starts[row].moved(stride, column)

  if row < starts.size - 1 {
    runs_at(starts[..starts.size - 1], stride, count, row, column)
  }
}

pub proof fn part_of_a_run(start: Point, stride: Point, count: Int, first: Int, size: Int) {
  require first >= 0, size >= 0, first + size <= count
  claim run(start, stride, count)[first..first + size]
    == run(start.moved(stride, first), stride, size)
}

pub proof fn run_is_next(starts: [Point], stride: Point, count: Int, number: Int) {
  require 0 <= number < starts.size, count >= 1

  spec (all, first) = (runs(starts, stride, count), number * count)
  claim 0 <= first and first + count <= all.size and (number + 1) * count == first + count
  claim every p in first..first + count { all[p] == starts[number].moved(stride, p - first) }
}

pub proof fn route_size(start: Point, levels: [Level]) {
  require every level in levels { level.count >= 0 }
  claim route(start, levels).size == product(counts_of(levels))

  if levels.size > 0 { route_size(start, levels[..levels.size - 1]) }
}

pub proof fn route_at(start: Point, levels: [Level], index: [Int]) {
  require levels.size <= index.size, is_index(counts_of(levels), index[..levels.size])
  claim route(start, levels).get(position(counts_of(levels), index[..levels.size]))
    == reached(start, levels, index)

  if levels.size > 0 {
    last = levels.size - 1
    prove counts_of(levels)[..last] == counts_of(levels[..last])
    route_at(start, levels[..last], index)
    row = position(counts_of(levels[..last]), index[..last])
    runs_at(route(start, levels[..last]), levels[last].stride, levels[last].count, row, index[last])
  }
}

pub proof fn route_begins(start: Point, levels: [Level], index: [Int]) {
  require levels.size <= index.size,
    every k in 0..levels.size { index[k] == 0 and levels[k].count >= 1 }
  claim position(counts_of(levels), index[..levels.size]) == 0
  claim reached(start, levels, index) == start and route(start, levels).get(0) == start

  route_at(start, levels, index)
  if levels.size > 0 {
    last = levels.size - 1
    route_begins(start, levels[..last], index)
    prove counts_of(levels)[..last] == counts_of(levels[..last])
    prove index[..levels.size][..last] == index[..last]
  }
}

pub proof fn pass_changes(start: Point, levels: [Level], index: [Int], k: Int, passes: Int) {
  require levels.size <= index.size, 0 <= k < index.size
  claim reached(start, levels, index.with_item_at(k, passes))
    == if k < levels.size {
      reached(start, levels, index).moved(levels[k].stride, passes - index[k])
    } else {
      reached(start, levels, index)
    }

  if levels.size > 0 {
    pass_changes(start, levels[..levels.size - 1], index, k, passes)
  }
}

pub proof fn distinct_in_any_order(a: [Point], b: [Point]) {
  require is_permutation(a, b)
  claim are_distinct(a) == are_distinct(b)
}

pub proof fn run_is_distinct(start: Point, stride: Point, count: Int) {
  require stride.to != 0
  claim are_distinct(run(start, stride, count))
}

pub proof fn runs_climb(starts: [Point], stride: Point, count: Int, gap: Int) {
  require count >= 1, 0 <= gap < stride.to, climbs_by(starts, gap + (count - 1) * stride.to)
  claim climbs_by(runs(starts, stride, count), gap)
  claim every each in runs(starts, stride, count) {
    each.to <= starts[starts.size - 1].to + (count - 1) * stride.to
  }

  if starts.size > 0 {
    last = starts.size - 1
    runs_climb(starts[..last], stride, count, gap)
  }
}

// Whether the left operand is always from `least` to `greatest` cells above the destination.
pub spec fn stays_between(points: [Point], least: Int, greatest: Int) -> Bool {
  every each in points { least <= each.left - each.to <= greatest }
}

pub proof fn runs_drift(starts: [Point], stride: Point, count: Int, least: Int, greatest: Int) {
  require count >= 1, stays_between(starts, least, greatest)

  spec drift = (count - 1) * (stride.left - stride.to)
  claim stays_between(runs(starts, stride, count), least + min(drift, 0), greatest + max(drift, 0))

  if starts.size > 0 {
    runs_drift(starts[..starts.size - 1], stride, count, least, greatest)
    run_drifts(starts[starts.size - 1], stride, count, least, greatest)
  }
}

proof fn run_drifts(start: Point, stride: Point, count: Int, least: Int, greatest: Int) {
  require count >= 0, least <= start.left - start.to <= greatest
  decreases count

  spec drift = (count - 1) * (stride.left - stride.to)
  claim stays_between(run(start, stride, count), least + min(drift, 0), greatest + max(drift, 0))

  if count > 0 { run_drifts(start, stride, count - 1, least, greatest) }
}

spec fn are_parallel(a: [Point], b: [Point], distance: Int) -> Bool {
  a.size == b.size and every p in 0..a.size { a[p].to == b[p].to + distance }
}

proof fn parallel_runs(
  a: [Point],
  a_stride: Point,
  b: [Point],
  b_stride: Point,
  count: Int,
  distance: Int,
) {
  require are_parallel(a, b, distance), a_stride.to == b_stride.to
  claim are_parallel(runs(a, a_stride, count), runs(b, b_stride, count), distance)

  if a.size > 0 {
    parallel_runs(a[..a.size - 1], a_stride, b[..b.size - 1], b_stride, count, distance)
  }
}

// Where the destination goes depends only on its own strides.
pub proof fn parallel_routes(a_start: Point, a: [Level], b_start: Point, b: [Level]) {
  require a.size == b.size,
    every k in 0..a.size {
      a[k].count == b[k].count and a[k].stride.to == b[k].stride.to
    }

  claim are_parallel(route(a_start, a), route(b_start, b), a_start.to - b_start.to)
  claim climbs(route(a_start, a)) == climbs(route(b_start, b))

  if a.size > 0 {
    last = a.size - 1
    parallel_routes(a_start, a[..last], b_start, b[..last])
    parallel_runs(
      route(a_start, a[..last]),
      a[last].stride,
      route(b_start, b[..last]),
      b[last].stride,
      a[last].count,
      a_start.to - b_start.to,
    )
  }
}

pub proof fn realistic_in_any_order(a: [Point], b: [Point]) {
  require is_permutation(a, b), are_realistic(b)
  claim are_realistic(a)
}

pub proof fn realistic_parts(a: [Point], b: [Point]) {
  require are_realistic(a + b)
  claim are_realistic(a) and are_realistic(b)
}

proof fn starts_are_realistic(starts: [Point], stride: Point, count: Int) {
  require count >= 1, are_realistic(runs(starts, stride, count))
  claim are_realistic(starts), starts.size * count <= max_elements

  prove every row in 0..starts.size {
    runs(starts, stride, count).get(row * count) == starts[row]
  } by {
    runs_at(starts, stride, count, row, 0)
  }
}

pub proof fn outer_route_is_realistic(start: Point, levels: [Level], k: Int) {
  require 0 <= k <= levels.size, every level in levels { level.count >= 1 }
  require are_realistic(route(start, levels))
  claim are_realistic(route(start, levels[..k])), route(start, levels[..k]).size <= max_elements

  last = levels.size - 1
  if k <= last {
    starts_are_realistic(route(start, levels[..last]), levels[last].stride, levels[last].count)
    outer_route_is_realistic(start, levels[..last], k)
  }
}

proof fn start_comes_first(start: Point, levels: [Level]) {
  require every level in levels { level.count >= 1 }
  claim route(start, levels).get(0) == start

  route_begins(start, levels, levels.map(_ => 0))
}

// A loop's first pass is visited, so each of its passes is in memory.
pub proof fn level_is_realistic(start: Point, levels: [Level], k: Int, passes: Int) {
  require 0 <= k < levels.size,
    0 <= passes < levels[k].count,
    every level in levels { level.count >= 1 }
  require are_realistic(route(start, levels))
  claim are_inside([start, start.moved(levels[k].stride, passes)], max_elements)
  claim levels[k].count <= max_elements,
    k == 0 or levels[k - 1].count * levels[k].count <= max_elements

  (outer, Level { count, stride }) = (route(start, levels[..k]), levels[k])
  outer_route_is_realistic(start, levels, k + 1)
  unfold are_realistic(runs(outer, stride, count))
  start_comes_first(start, levels[..k])
  runs_at(outer, stride, count, 0, passes)
  if k > 0 { mul_monotonic(levels[k - 1].count, outer.size, count) }
}

pub proof fn reached_is_realistic(start: Point, levels: [Level], index: [Int]) {
  require levels.size <= index.size, is_index(counts_of(levels), index[..levels.size])
  require are_realistic(route(start, levels))
  claim are_inside([reached(start, levels, index)], max_elements)

  route_at(start, levels, index)
}

// Lemmas that tie a nest's loops to its views.

part of nest

// A loop for each of the views' slots, in the order of their indexes.
spec fn all_levels(views: [View]) -> [Level] {
  require have_one_shape(views)

  range_list(0, max_rank).map(k => Level {
    count: views[0].counts()[k],
    stride: Point {
      to: views[0].strides()[k],
      left: nth(views, 1).strides()[k],
      right: nth(views, 2).strides()[k],
      mask: nth(views, 3).strides()[k],
    },
  })
}

spec fn without_single(levels: [Level]) -> [Level] { levels.filter(level => level.count != 1) }

proof fn single_passes_are_nothing(start: Point, levels: [Level]) {
  claim route(start, without_single(levels)) == route(start, levels)

  if levels.size > 0 {
    last = levels.size - 1
    single_passes_are_nothing(start, levels[..last])
    route.single_pass_is_nothing(start, levels[..last], levels[last].stride)
  }
}

proof fn index_is_reached(views: [View], index: [Int]) {
  require have_one_shape(views), index.size == max_rank
  claim reached(point(views.map(each => each.start)), all_levels(views), index) == Point {
    to: views[0].address(index),
    left: nth(views, 1).address(index),
    right: nth(views, 2).address(index),
    mask: nth(views, 3).address(index),
  }

  unfold reached(point(views.map(each => each.start)), all_levels(views), index) 9
}

proof fn all_levels_visit_together(views: [View]) {
  require have_one_shape(views)
  claim route(point(views.map(each => each.start)), all_levels(views)) == together(views)

  (start, counts) = (point(views.map(each => each.start)), views[0].counts())
  prove counts_of(all_levels(views)) == counts
  route.route_size(start, all_levels(views))
  prove every p in 0..product(counts) {
    route(start, all_levels(views))[p] == together(views)[p]
  } by {
    shape.position_has_an_index(counts, p)
    prove index_at(counts, p)[..max_rank] == index_at(counts, p)
    route.route_at(start, all_levels(views), index_at(counts, p))
    index_is_reached(views, index_at(counts, p))
  }
}

pub proof fn part_is_among<n>(parts: [Nest<n>], k: Int) {
  require 0 <= k < parts.size
  claim all_visits(parts[..k + 1]) == all_visits(parts[..k]) + parts[k].visits()
  claim all_visits(parts) == all_visits(parts[..k + 1]) + all_visits(parts[k + 1..])
  claim every visit in parts[k].visits() { all_visits(parts).has(visit) }
}

proof fn parts_are_exchanged<n>(parts: [Nest<n>], others: [Nest<n>]) {
  require parts.size == others.size
  require every k in 0..parts.size {
    parts[k].visits() == others[k].visits().map(visit => visit.exchanged(n))
  }

  claim all_visits(parts) == all_visits(others).map(visit => visit.exchanged(n))

  if parts.size > 0 {
    last = parts.size - 1
    parts_are_exchanged(parts[..last], others[..last])
  }
}

pub proof fn destinations_are_the_first_view(views: [View], visits: [Point]) {
  require have_one_shape(views), is_permutation(visits, together(views))
  claim visits.size == views[0].addresses().size
  claim are_distinct(visits) == not views[0].has_repeats()
  claim every visit in visits { views[0].bottom() <= visit.to <= views[0].top() }

  route.distinct_in_any_order(visits, together(views))
  view.addresses_are_between_corners(views[0])
  prove every p in 0..visits.size { together(views)[p].to == views[0].addresses()[p] }
}

proof fn together_is_realistic(views: [View]) {
  require have_one_shape(views), are_in_memory(views)
  claim are_realistic(together(views))

  view.addresses_are_between_corners(views[0])
  view.addresses_are_between_corners(nth(views, 1))
  view.addresses_are_between_corners(nth(views, 2))
  view.addresses_are_between_corners(nth(views, 3))
}

pub proof fn Nest.pass_is_in_memory(self, k: Int, passes: Int) {
  require 0 <= k < @loops.size, 0 <= passes < @loops[k].count
  claim every operand in 0..n {
    0 <= @starts[operand] < max_elements
      and 0 <= @starts[operand] + passes * @loops[k].strides[operand] < max_elements
  }

  claim @loops[k].count <= max_elements,
    k == 0 or @loops[k - 1].count * @loops[k].count <= max_elements

  route.level_is_realistic(point(@starts), @levels(), k, passes)
}

proof fn Nest.outer_loops_are_realistic(self, k: Int) {
  require 0 <= k <= @outer().size

  spec starts = route(point(@starts), @outer_levels()[..k])
  claim are_realistic(starts), starts.size <= max_elements
  claim if k == @outer().size { starts == @run_starts() }

  route.outer_route_is_realistic(point(@starts), @levels(), k)
}

// What a level does to the destination, once it has been turned upward.
spec fn footprint(level: Level) -> Level {
  Level { count: level.count, stride: point([max(level.stride.to, -level.stride.to)]) }
}

spec fn footprints(levels: [Level]) -> [Level] { levels.map(level => footprint(level)) }

spec fn own_footprints(first: View) -> [Level] {
  opaque

  without_single(footprints(all_levels([first])))
}

proof fn footprints_are_own(views: [View]) {
  require have_one_shape(views)
  claim footprints(without_single(all_levels(views))) == own_footprints(views[0])

  prove footprints(all_levels(views)) == footprints(all_levels([views[0]]))

  footprints_keep_counts(all_levels(views))
}

proof fn footprints_keep_counts(levels: [Level]) {
  claim footprints(without_single(levels)) == without_single(footprints(levels))
}

spec fn goes_outside(a: Level, b: Level) -> Bool {
  a.stride.to > b.stride.to or (a.stride.to == b.stride.to and a.count < b.count)
}

spec fn are_in_order(levels: [Level]) -> Bool {
  every q in 0..levels.size {
    every p in 0..q { not goes_outside(levels[q], levels[p]) }
  }
}

// An insertion sort.
spec fn in_order(levels: [Level]) -> [Level] {
  claim is_permutation(result, levels) and are_in_order(result)

  if levels.size == 0 { return [] }
  inserted(in_order(levels[..levels.size - 1]), levels[levels.size - 1])
}

spec fn inserted(levels: [Level], level: Level) -> [Level] {
  claim is_permutation(result, levels + [level])
  claim every each in result { each == level or levels.has(each) }
  claim if are_in_order(levels) { are_in_order(result) }

  last = levels.size - 1
  if last < 0 or not goes_outside(level, levels[last]) { return levels + [level] }
  inserted(levels[..last], level) + [levels[last]]
}

// Footprints that tie are equal, so every sort leaves them in the same order.
proof fn sorted_levels_climb(start: Point, levels: [Level], first: View) {
  require is_permutation(footprints(levels), own_footprints(first)), are_in_order(levels)
  require every level in levels { level.stride.to >= 0 }
  claim climbs(route(start, levels)) == can_climb(first)

  permutation_sorted(
    in_order(own_footprints(first)),
    footprints(levels),
    (a, b) => goes_outside(a, b),
  )
  route.parallel_routes(start, levels, point([0]), footprints(levels))
}

// The run with this number comes straight after those before it.
pub proof fn Nest.run_is_next(self, run: Loop<n>, number: Int, at: [Int; n]) {
  require @visits() == runs(@run_starts(), point(run.strides), run.count), run.count >= 1
  require 0 <= number < @run_starts().size, @run_starts()[number] == point(at)

  spec (visits, done) = (@visits(), number * run.count)
  claim 0 <= done
    and done + run.count <= visits.size
    and (number + 1) * run.count == done + run.count
  claim visits[done..done + run.count] == run.visits_from(at)
  claim visits[..done + run.count] == visits[..done] + run.visits_from(at)

  route.run_is_next(@run_starts(), point(run.strides), run.count, number)
}

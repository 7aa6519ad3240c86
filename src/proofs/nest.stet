// Lemmas that tie a nest's loops to its views.

part of nest

// A loop for each of the views' slots, in the order of their indexes.
spec fn all_levels(views: [View]) -> [Level] {
  require have_one_shape(views)

  range_list(0, max_rank).map(k => Level {
    count: views[0].counts()[k],
    stride: Point {
      to: views[0].strides()[k],
      left: nth(views, 1).strides()[k],
      right: nth(views, 2).strides()[k],
    },
  })
}

spec fn without_single(levels: [Level]) -> [Level] { levels.filter(level => level.count != 1) }

proof fn single_passes_are_nothing(start: Point, levels: [Level]) {
  claim route(start, without_single(levels)) == route(start, levels)

  if levels.size > 0 {
    last = levels.size - 1
    single_passes_are_nothing(start, levels[..last])
    prove levels == levels[..last] + [levels[last]]
    route.single_pass_is_nothing(start, levels[..last], levels[last].stride)
    route.route_grows(start, without_single(levels[..last]), levels[last])
  }
}

proof fn index_is_reached(views: [View], index: [Int]) {
  require have_one_shape(views), index.size == max_rank
  claim reached(point(views.map(each => each.start)), all_levels(views), index) == Point {
    to: views[0].address(index),
    left: nth(views, 1).address(index),
    right: nth(views, 2).address(index),
  }

  unfold reached(point(views.map(each => each.start)), all_levels(views), index) 9
}

proof fn all_levels_visit_together(views: [View]) {
  require have_one_shape(views)
  claim route(point(views.map(each => each.start)), all_levels(views)) == together(views)

  (start, counts) = (point(views.map(each => each.start)), views[0].counts())
  prove counts_of(all_levels(views)) == counts
  route.route_size(start, all_levels(views))
  prove every p in 0..product(counts) {
    route(start, all_levels(views))[p] == together(views)[p]
  } by {
    shape.position_has_an_index(counts, p)
    prove index_at(counts, p)[..max_rank] == index_at(counts, p)
    route.route_at(start, all_levels(views), index_at(counts, p))
    index_is_reached(views, index_at(counts, p))
  }
}

pub proof fn part_is_among<n>(parts: [Nest<n>], k: Int) {
  require 0 <= k < parts.size
  claim all_visits(parts[..k + 1]) == all_visits(parts[..k]) + parts[k].visits()
  claim all_visits(parts) == all_visits(parts[..k + 1]) + all_visits(parts[k + 1..])
  claim every visit in parts[k].visits() { all_visits(parts).has(visit) }
}

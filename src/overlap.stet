// Decides how views that share cells can safely be walked.

import ./formula { are_safe }
import ./nest { Nest, are_in_memory, can_climb, have_one_shape, together }
import ./route { Point, are_distinct, climbs, climbs_by, point, route, stays_between }
import ./view { View, max_elements }

// A view with more cells than this for each element is sparse. It's cheaper to put its addresses in
// a set than to keep a mark for every cell.
const sparse_spacing = 128

// An order in which to write a destination's cells. The last two go by address.
pub type Order = any_order | upward | downward

// Returns an order in which no cell of `from` is overwritten before it's read, or none if the
// source has to be copied first. The views have one shape, which isn't empty, and `to` repeats no
// cell.
pub fn safe_order(to: View, from: View) -> Order? {
  proved require have_one_shape([to, from]), are_in_memory([to, from]), not to.is_empty()
  claim never panics
  claim if result is some(order) { order.suits(to, from) }
  claim if to == from or not to.meets(from) { result == :any_order }

  proof view.addresses_are_between_corners(from)
  if to == from or are_apart(to, from) { return :any_order }

  // How far each element's source lies above its destination is linear in the element's index, so
  // the least and the greatest distances are at corners of the shape.
  walk = nest.in_memory_order([to, from])
  proof route.outer_route_is_realistic(point(walk.starts), walk.levels(), 0)
  prove route.are_inside([point(walk.starts)], max_elements)
  var least = walk.starts[1] - walk.starts[0], greatest = least
  for k, level in walk.loops {
    invariant stays_between(route(point(walk.starts), walk.levels()[..k]), least, greatest)
    invariant -(2 * k + 1) * max_elements <= least <= greatest <= (2 * k + 1) * max_elements

    proof walk.pass_is_in_memory(k, level.count - 1)
    prove walk.levels()[..k + 1][..k] == walk.levels()[..k]
    proof route.runs_drift(
      route(point(walk.starts), walk.levels()[..k]),
      point(level.strides),
      level.count,
      least,
      greatest,
    )
    drift = (level.count - 1) * (level.strides[1] - level.strides[0])
    if drift < 0 { least += drift } else { greatest += drift }
  }

  // The walk visits every element, so the bounds hold for each.
  prove stays_between(together([to, from]), least, greatest)

  if least == 0 and greatest == 0 { return :any_order }
  if not only_climbs(walk) { return none }

  // Going upward, every cell that has been written is below the current one, so it's safe to read
  // at or above that.
  if least >= 0 { :upward } else if greatest <= 0 { :downward } else { none }
}

// Whether one view lies wholly below the other. Neither may be empty.
pub fn are_apart(a: View, b: View) -> Bool {
  claim result == (a.top() < b.bottom() or b.top() < a.bottom())

  a.highest() < b.lowest() or b.highest() < a.lowest()
}

// Whether two elements of a view are in the same cell.
pub fn repeats_a_cell(of: View) -> Bool {
  proved require are_in_memory([of])
  claim never panics
  claim result == of.has_repeats()

  if of.size() == 0 { return false }
  walk = nest.in_memory_order([of])
  spec visits = walk.visits()
  proof nest.destinations_are_the_first_view([of], visits)
  if only_climbs(walk) { return false }
  if of.size() > of.span() {
    proof if are_distinct(visits) {
      pigeonhole_in_range(visits, visit => visit.to, of.bottom(), of.top() + 1)
    }

    return true
  }

  // Axes can weave through each other without meeting, and no quick test tells when they do.
  if of.span() / sparse_spacing > of.size() { return Set.of(destinations(walk)).size < of.size() }

  var seen = List.filled(of.span(), false)
  (lowest, run) = (of.lowest(), walk.inner())
  walk.each_run((number, at) => {
    invariant 0 <= number * run.count <= visits.size, seen.size == of.top() - lowest + 1
    invariant has_marked(seen, lowest, visits[..number * run.count])

    proof route.run_is_next(walk.run_starts(), point(run.strides), run.count, number)
    spec first = number * run.count
    prove point(at) == walk.run_starts()[number]
    prove visits[first] == point(at)
    prove of.bottom() <= at[0] <= of.top()
    for i in 0..run.count {
      invariant seen.size == of.top() - lowest + 1, has_marked(seen, lowest, visits[..first + i])

      prove visits[first + i].to == at[0] + i * run.strides[0]
      proof one_more_is_marked(seen, lowest, visits[..first + i], visits[first + i])
      prove visits[..first + i + 1] == visits[..first + i] + [visits[first + i]]
      seen[at[0] - lowest + i * run.strides[0]] = true
    }
  })

  prove visits[..visits.size] == visits
  seen.count(is_seen => is_seen) < of.size()
}

// The address at each visit.
fn destinations(walk: Nest<1>) -> List<Int> {
  claim never panics
  claim result == walk.visits().map(visit => visit.to)

  var found = List<Int>()
  run = walk.inner()
  spec visits = walk.visits()
  walk.each_run((number, at) => {
    // The list has just the addresses of the runs so far.
    invariant found.size == number * run.count <= visits.size
    invariant every p in 0..found.size { found[p] == visits[p].to }

    proof route.run_is_next(walk.run_starts(), point(run.strides), run.count, number)
    spec first = number * run.count
    prove visits[first] == point(at)
    for i in 0..run.count {
      invariant found.size == first + i, every p in 0..found.size { found[p] == visits[p].to }

      prove visits[first + i].to == at[0] + i * run.strides[0]
      found.push(at[0] + i * run.strides[0])
    }
  })

  found
}

// Whether the first operand's address is higher at each visit than at the one before.
fn only_climbs<n>(walk: Nest<n>) -> Bool {
  claim never panics
  claim if result { climbs(walk.visits()) }

  var reach = 0
  for k, level in reverse walk.loops {
    invariant if climbs_by(route(point(walk.starts), walk.levels()[..k]), reach) {
      climbs(walk.visits())
    }

    if level.strides[0] <= reach { return false }
    proof {
      walk.pass_is_in_memory(k, level.count - 1)
      starts = route(point(walk.starts), walk.levels()[..k])
      if climbs_by(starts, reach + (level.count - 1) * level.strides[0]) {
        route.runs_climb(starts, point(level.strides), level.count, reach)
      }
    }

    reach += (level.count - 1) * level.strides[0]
  }

  true
}

// The claims above are written in these terms.

// Whether a walk in this order can read every element of `from` before it's overwritten.
pub spec fn Order.suits(self, to: View, from: View) -> Bool {
  to.counts() == from.counts()
    and (self is :any_order or can_climb(to))
    and every p in 0..to.addresses().size { @spares(to, to.addresses()[p], from.addresses()[p]) }
}

pub spec fn Order.is_followed_by(self, visits: [Point]) -> Bool {
  match self {
    :any_order => true
    :upward => climbs(visits)
    :downward => climbs(visits.reversed())
  }
}

// Whether the cell `read` is still unwritten, when the walk comes to write the cell `written`.
pub spec fn Order.spares(self, to: View, written: Int, read: Int) -> Bool {
  read < to.bottom() or read > to.top() or match self {
    :any_order => read == written
    :upward => read >= written
    :downward => read <= written
  }
}

// A walk that follows an order which suits every source overwrites no cell that it has yet to read.
pub proof fn Order.is_safe(self, views: [View], visits: [Point]) {
  require have_one_shape(views), not views[0].has_repeats()
  require every k in 1..views.size { @suits(views[0], views[k]) }
  require is_permutation(visits, together(views)), @is_followed_by(visits)
  claim are_safe(visits)

  to = views[0]
  nest.destinations_are_the_first_view(views, visits)
  prove every each in together(views) {
    @spares(to, each.to, each.left)
      and @spares(to, each.to, each.right)
      and @spares(to, each.to, each.mask)
  }
}

pub proof fn Order.suits_what_is_apart(self, to: View, from: View) {
  require to.counts() == from.counts(), self is :any_order or can_climb(to)
  require to.top() < from.bottom() or from.top() < to.bottom()
  claim @suits(to, from)

  view.addresses_are_between_corners(from)
}

// Whether `seen` marks just the points' destinations, and so has a mark for each unless they
// repeat.
spec fn has_marked(seen: [Bool], lowest: Int, points: [Point]) -> Bool {
  opaque

  marks = seen.count(is_seen => is_seen)
  (every k in 0..seen.size { seen[k] == points.any(each => each.to == lowest + k) })
    and marks <= points.size
    and (marks == points.size) == are_distinct(points)
}

proof fn one_more_is_marked(seen: [Bool], lowest: Int, points: [Point], next: Point) {
  require has_marked(seen, lowest, points), 0 <= next.to - lowest < seen.size
  claim has_marked(seen.with_item_at(next.to - lowest, true), lowest, points + [next])
}

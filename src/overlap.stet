// Decides how views that share cells can safely be walked.

import ./nest { Nest }
import ./view { View }

// An order in which to write a destination's cells. The last two go by address.
pub type Order = any_order | upward | downward

// Returns an order in which no cell of `from` is overwritten before it's read, or none if the
// source has to be copied first. The views have one shape, which isn't empty, and `to` repeats no
// cell.
pub fn safe_order(to: View, from: View) -> Order? {
  if are_apart(to, from) { return :any_order }

  // How far each element's source lies above its destination is linear in the element's index, so
  // the least and the greatest distances are at corners of the shape.
  walk = nest.in_memory_order([to, from])
  var least = walk.starts[1] - walk.starts[0], greatest = least
  for level in walk.loops {
    drift = (level.count - 1) * (level.strides[1] - level.strides[0])
    if drift < 0 { least += drift } else { greatest += drift }
  }

  if least == 0 and greatest == 0 { return :any_order }
  if not only_climbs(walk) { return none }

  // Going upward, every cell that has been written is below the current one, so it's safe to read
  // at or above that.
  if least >= 0 { :upward } else if greatest <= 0 { :downward } else { none }
}

// Whether one view lies wholly below the other. Neither may be empty.
pub fn are_apart(a: View, b: View) -> Bool { a.highest() < b.lowest() or b.highest() < a.lowest() }

// Whether two elements of a view are in the same cell.
pub fn repeats_a_cell(of: View) -> Bool {
  if of.size() == 0 { return false }
  walk = nest.in_memory_order([of])
  if only_climbs(walk) { return false }
  if of.size() > of.span() { return true }

  // Axes can weave through each other without meeting, and no quick test tells when they do.
  var seen = List.filled(of.span(), false)
  (lowest, run) = (of.lowest(), walk.inner())
  walk.each_run((_, at) => {
    for i in 0..run.count { seen[at[0] - lowest + i * run.strides[0]] = true }
  })

  seen.count(is_seen => is_seen) < of.size()
}

// Whether the first operand's address is higher at each visit than at the one before.
fn only_climbs<n>(walk: Nest<n>) -> Bool {
  var reach = 0
  for level in reverse walk.loops {
    if level.strides[0] <= reach { return false }
    reach += (level.count - 1) * level.strides[0]
  }

  true
}

// Views for tests to use. Most of them lie in a few cells, so that they often overlap.

import random { Rng }
import ./view { Axis, View }

// A view in a memory that's large enough for it. Each pair is a count and a stride.
pub fn strided(start: Int, axes: [(Int, Int)]) -> View {
  view.describe(start, axes.map(((count, stride)) => Axis { count, stride }), 1 << 48)
}

// Usually up to four axes, of which one is sometimes long enough for vector code, and otherwise up
// to eight short ones.
pub fn random_shape(edit rng: Rng) -> List<Int> {
  if rng.below(4) == 0 {
    return List.filled_by(5 + rng.below(4), _ => 1 + Int(rng.below(4) > 0))
  }

  var shape = List.filled_by(rng.below(5), _ => 1 + rng.below(3))
  if 0 < shape.size < 4 and rng.below(3) == 0 { shape[rng.below(shape.size)] = 4 + rng.below(36) }
  shape
}

// The same, but now and then with an empty axis or two.
pub fn maybe_empty_shape(edit rng: Rng) -> List<Int> {
  var shape = random_shape(edit rng)
  while shape.size > 0 and rng.below(6) == 0 { shape[rng.below(shape.size)] = 0 }
  shape
}

// Two views of one shape, whose walk is tiled. The first runs along an axis that's longer than a
// tile, and the second across it. They may be apart or overlap.
pub fn crossing_views(edit rng: Rng) -> (View, View) {
  long = if rng.below(2) == 0 { [257, 511, 512, 513][rng.below(4)] } else { 258 + rng.below(400) }
  shape = List.filled_by(rng.below(3), _ => 1 + rng.below(2)) + [2 + rng.below(3), long]
  order = List.filled_by(shape.size, k => k)
  along = laid_out(edit rng, shape, order)
  across = laid_out(edit rng, shape, order.reversed())
  (along, if rng.below(2) == 0 { across } else { across.shifted(along.highest() + 1) })
}

// Arbitrary strides, which may repeat cells or weave one axis through another.
pub fn tangled_view(edit rng: Rng, shape: [Int]) -> View {
  placed(edit rng, shape.map(count => (count, rng.below(11) - 5)))
}

// A grid that has been sliced, transposed and reversed, so that it repeats no cell.
pub fn tidy_view(edit rng: Rng, shape: [Int]) -> View {
  var order = List.filled_by(shape.size, k => k)
  if rng.below(2) == 0 { rng.shuffle(edit order) }
  laid_out(edit rng, shape, order)
}

// The last axis in `order` has the smallest stride.
fn laid_out(edit rng: Rng, shape: [Int], order: [Int]) -> View {
  var axes = shape.map(count => (count, 0)), stride = if rng.below(4) == 0 { 2 } else { 1 }
  for k in reverse order {
    axes[k].1 = if rng.below(4) == 0 { -stride } else { stride }
    stride = stride * shape[k] + Int(rng.below(4) == 0)
  }

  placed(edit rng, axes)
}

// Puts a view's lowest cell at or near address 0.
fn placed(edit rng: Rng, axes: [(Int, Int)]) -> View {
  below = axes.sum(((count, stride)) => max(count - 1, 0) * max(-stride, 0))
  strided(below + rng.below(if rng.below(4) == 0 { 40 } else { 3 }), axes)
}

// The address of each element, in the order of their indexes.
pub fn addresses(of: View) -> List<Int> {
  var found: List<Int> = [of.start]
  for axis in of.axes() {
    found = found.flat_map(address => List.filled_by(axis.count, i => address + i * axis.stride))
  }

  found
}

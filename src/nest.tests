import random
import ./samples { addresses, crossing_views, random_shape, strided, tangled_view, tidy_view }

fn visits(nest: Nest<2>) -> List<(Int, Int)> {
  var found = List<(Int, Int)>()
  run = nest.inner()
  nest.each_run((_, at) => {
    for i in 0..run.count {
      found.push((at[0] + i * run.strides[0], at[1] + i * run.strides[1]))
    }
  })

  found
}

fn pairs(a: View, b: View) -> List<(Int, Int)> {
  (first, second) = (addresses(a), addresses(b))
  List.filled_by(first.size, i => (first[i], second[i]))
}

test "whole grids take one loop, even when they're transposed and reversed alike" {
  grid = view.packed(0, [3, 4, 5]).transpose(0, 2).reverse(1)
  nest = in_memory_order([grid, grid.shifted(100)])
  expect nest.starts == [0, 100] and nest.loops == [Loop { count: 60, strides: [1, 1] }]
}

test "a gap in any operand keeps two loops apart" {
  nest = in_memory_order([view.packed(0, [2, 3, 4]), strided(50, [(2, 15), (3, 5), (4, 1)])])
  expect nest.loops == [Loop { count: 6, strides: [4, 5] }, Loop { count: 4, strides: [1, 1] }]
}

test "a single element is one run" {
  expect visits(in_memory_order([view.packed(3, [1, 1]), view.packed(8, [1, 1])])) == [(3, 8)]
}

test "reordering, merging and tiling keep each element with its partner" (seed: u64) {
  var rng = random.new(seed)
  shape = random_shape(edit rng)
  a = if rng.below(2) == 0 { tidy_view(edit rng, shape) } else { tangled_view(edit rng, shape) }
  b = tidy_view(edit rng, shape)
  expect visits(over([a, b])) == pairs(a, b)

  var nest = in_memory_order([a, b])
  forward = visits(nest)
  expect forward.sorted() == pairs(a, b).sorted()
  expect nest.tiled(side: 1 + rng.below(4)).flat_map(visits).sorted() == forward.sorted()
  nest.reverse()
  expect visits(nest) == forward.reversed()
}

test "a reduction's walk follows its source, and still has the total first" {
  (totals, source) = (strided(100, [(2, 0), (3, 1)]), strided(5, [(2, -1), (3, 2)]))
  expect in_source_order([totals, source]).flat_map(part => visits(part))
    == [(100, 4), (100, 5), (101, 6), (101, 7), (102, 8), (102, 9)]
}

test "only a walk that cuts across a source's rows is tiled" {
  grid = view.packed(0, [4, 4])
  straight = in_memory_order([grid, grid.reverse(0)])
  expect straight.tiled(side: 2) == [straight]
  tiles = in_memory_order([grid, grid.transpose(0, 1)]).tiled(side: 2)
  expect tiles.flat_map(visits)[..5] == [(0, 0), (1, 4), (4, 1), (5, 5), (2, 8)]
}

test "a view with all eight axes can be tiled" {
  views = [view.packed(0, [2; 8]), strided(0, List.filled_by(8, k => (2, 1 << k)))]
  tiles = in_memory_order(views).tiled(side: 1)
  expect tiles[0].loops.size == max_loops
  expect tiles.flat_map(visits).sorted() == pairs(views[0], views[1])
}

// tests/agreement.tests relies on this to take whole instructions through the tiles.
test "views that cross are always tiled" (seed: u64) {
  var rng = random.new(seed)
  (along, across) = crossing_views(edit rng)
  nest = in_memory_order([along, across])
  expect nest.tiled().all(part => part.loops.size == nest.loops.size + 2)
}

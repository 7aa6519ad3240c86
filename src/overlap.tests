import random
import ./samples { addresses, random_shape, strided, tangled_view }

test "a shift runs away from its source, as memmove does" {
  grid = strided(10, [(3, 10), (4, 1)])
  expect safe_order(grid, strided(11, [(3, 10), (4, 1)])) == :upward
  expect safe_order(grid, strided(0, [(3, 10), (4, 1)])) == :downward
  expect safe_order(grid, grid) == :any_order
  expect safe_order(grid, strided(34, [(3, 10), (4, 1)])) == :any_order
}

test "thinning or spreading a line in place needs no copy" {
  (dense, sparse) = (strided(0, [(5, 1)]), strided(0, [(5, 2)]))
  expect safe_order(dense, sparse) == :upward and safe_order(sparse, dense) == :downward
}

test "no order is safe for reversing or transposing in place" {
  grid = view.packed(0, [3, 3])
  expect safe_order(grid, grid.reverse(1)) is none
  expect safe_order(grid, grid.transpose(0, 1)) is none
}

test "axes that weave may or may not meet" {
  expect not repeats_a_cell(strided(0, [(3, 2), (3, 3)]))
  expect repeats_a_cell(strided(0, [(4, 2), (3, 3)]))
  expect repeats_a_cell(strided(0, [(1 << 40, 0)]))
}

test "a repeated cell is always found, and never imagined" (seed: u64) {
  var rng = random.new(seed)
  shape = random_shape(edit rng)
  sample = tangled_view(edit rng, shape)
  expect repeats_a_cell(sample) == (Set.of(addresses(sample)).size < sample.size())

  // Spreading it out makes it sparse, and changes nothing.
  axes = sample.axes().map(axis => (axis.count, axis.stride << 30))
  expect repeats_a_cell(strided(sample.start << 30, axes)) == repeats_a_cell(sample)
}

test "in every small case, a safe order reads no cell that it has written" {
  var views = List<View>()
  for start in [9, 10, 15] {
    for outer in -3..=3 {
      for inner in -3..=3 { views.push(strided(start, [(2, outer), (3, inner)])) }
    }
  }

  for to in views.filter(to => not repeats_a_cell(to)) {
    written = addresses(to)
    for from in views {
      order = safe_order(to, from) else continue
      var walk = nest.in_memory_order([to, from])
      if order is :downward { walk.reverse() }

      // If any order will do, then any other element may have been written first.
      var spoiled = if order is :any_order { copy written } else { List<Int>() }
      run = walk.inner()
      walk.each_run((_, at) => {
        for i in 0..run.count {
          (write, read) = (at[0] + i * run.strides[0], at[1] + i * run.strides[1])
          expect read == write or not spoiled.has(read)
          spoiled.push(write)
        }
      })
    }
  }
}

// The loops that read and write cells. In each nest, the first operand is the destination.

import ./instruction { Operator, Reduction }
import ./nest { Nest }
import ./route { Point, are_inside, point, runs }

// The work that instructions did, counted in elements.
pub data Traffic {
  reads: Int = 0,
  writes: Int = 0,
  // How many of the writes went to a temporary array, because operands overlapped.
  temporary_writes: Int = 0,
  // How many times an inner loop was started. Merging axes makes this smaller.
  inner_loops: Int = 0,
}

pub fn Traffic.add(edit self, more: Traffic) {
  @reads += more.reads
  @writes += more.writes
  @temporary_writes += more.temporary_writes
  @inner_loops += more.inner_loops
}

const lanes = 8

// Some elements of a run, which the host keeps in vector registers.
type Block = [Int; lanes]

pub simd fn fill(edit cells: [Int], walk: Nest<1>, value: Int) -> Traffic {
  elementwise(edit cells, walk, _ => value)
}

pub simd fn move(edit cells: [Int], walk: Nest<2>) -> Traffic {
  elementwise(edit cells, walk, inputs => inputs[0])
}

pub simd fn combine(edit cells: [Int], walk: Nest<3>, operator: Operator) -> Traffic {
  arithmetic(edit cells, walk, operator, inputs => inputs[1])
}

pub simd fn combine_value(
  edit cells: [Int],
  walk: Nest<2>,
  operator: Operator,
  value: Int,
) -> Traffic {
  arithmetic(edit cells, walk, operator, _ => value)
}

// Chooses the operator outside the loops, so that each gets loops of its own.
inline fn arithmetic<n>(
  edit cells: [Int],
  walk: Nest<n>,
  operator: Operator,
  right: fn([Int; n - 1]) -> Int,
) -> Traffic {
  match operator {
    :add => elementwise(edit cells, walk, x => x[0] +% right(x))
    :subtract => elementwise(edit cells, walk, x => x[0] -% right(x))
    :multiply => elementwise(edit cells, walk, x => x[0] *% right(x))
    :divide => elementwise(edit cells, walk, x => wrapping_divide(x[0], right(x)))
    :min => elementwise(edit cells, walk, x => min(x[0], right(x)))
    :max => elementwise(edit cells, walk, x => max(x[0], right(x)))
    :less => elementwise(edit cells, walk, x => Int(x[0] < right(x)))
    :equal => elementwise(edit cells, walk, x => Int(x[0] == right(x)))
  }
}

// The only quotient that overflows is the least Int over -1.
inline fn wrapping_divide(dividend: Int, divisor: Int) -> Int {
  if divisor == -1 { 0 -% dividend } else { dividend / divisor }
}

// Folds each element of the second operand into the first, which repeats along the reduced axes.
pub simd fn accumulate(edit cells: [Int], walk: Nest<2>, reduction: Reduction) -> Traffic {
  match reduction {
    :sum => fold(edit cells, walk, (a, b) => a +% b)
    :min => fold(edit cells, walk, (a, b) => min(a, b))
    :max => fold(edit cells, walk, (a, b) => max(a, b))
  }
}

inline fn fold(edit cells: [Int], walk: Nest<2>, join: fn(Int, Int) -> Int) -> Traffic {
  run = walk.inner()
  if run.strides[0] != 0 {
    return elementwise(edit cells, walk.with_operands([0, 0, 1]), x => join(x[0], x[1]))
  }

  // A whole run goes into one cell, so its total stays in the host's registers.
  var traffic = Traffic {}
  walk.each_run((_, at) => {
    var total = cells[at[0]]
    if run.strides[1] == 1 {
      for value in cells[at[1]..at[1] + run.count] { total = join(total, value) }
    } else {
      for i in 0..run.count { total = join(total, cells[at[1] + i * run.strides[1]]) }
    }

    cells[at[0]] = total
    traffic.add(Traffic { reads: run.count + 1, writes: 1, inner_loops: 1 })
  })

  traffic
}

// Returns the traffic of reading every element, or none if one of them is zero.
pub fn check_nonzero(cells: [Int], walk: Nest<1>) -> Traffic? {
  proved require are_inside(walk.visits(), cells.size)
  claim (result is none) == walk.visits().any(visit => cells[visit.to] == 0)
  claim if result is some(traffic) {
    traffic.reads == walk.visits().size and traffic.writes == 0 and traffic.temporary_writes == 0
  }

  run = walk.inner()
  spec visits = walk.visits()
  var traffic = Traffic {}, has_zero = false
  walk.each_run((number, at) => {
    invariant 0 <= number * run.count <= visits.size
    invariant has_zero == any p in 0..number * run.count { cells[visits[p].to] == 0 }
    invariant traffic.reads == number * run.count
      and traffic.writes == 0
      and traffic.temporary_writes == 0

    proof route.run_is_next(walk.run_starts(), point(run.strides), run.count, number)
    spec first = number * run.count
    for i in 0..run.count {
      invariant has_zero == any p in 0..first + i { cells[visits[p].to] == 0 }

      prove visits[first + i].to == at[0] + i * run.strides[0]
      if cells[at[0] + i * run.strides[0]] == 0 { has_zero = true }
    }

    traffic.add(Traffic { reads: run.count, inner_loops: 1 })
  })

  if has_zero { none } else { traffic }
}

// Computes each element of the destination from the other operands' elements, in the nest's order.
// A whole block is read before any of it is written. That keeps a safe order safe, since it only
// makes reads earlier.
inline fn elementwise<n>(
  edit cells: [Int],
  walk: Nest<n>,
  compute: fn([Int; n - 1]) -> Int,
) -> Traffic {
  run = walk.inner()
  var traffic = Traffic {}
  walk.each_run((_, starts) => {
    var at = starts
    for _ in 0..run.count / lanes {
      var blocks = [[0; lanes]; n - 1], outputs = [0; lanes]
      for k in 1..n { blocks[k - 1] = load(cells, at[k], run.strides[k]) }
      for lane in 0..lanes {
        var inputs = [0; n - 1]
        for k in 0..n - 1 { inputs[k] = blocks[k][lane] }
        outputs[lane] = compute(inputs)
      }

      store(edit cells, at[0], run.strides[0], outputs)
      for k in 0..n { at[k] += lanes * run.strides[k] }
    }

    for _ in 0..run.count % lanes {
      var inputs = [0; n - 1]
      for k in 1..n { inputs[k - 1] = cells[at[k]] }
      cells[at[0]] = compute(inputs)
      for k in 0..n { at[k] += run.strides[k] }
    }

    traffic.add(Traffic { reads: run.count * (n - 1), writes: run.count, inner_loops: 1 })
  })

  traffic
}

// The first three cases do what the last would, but compile to vector instructions.
inline fn load(cells: [Int], at: Int, stride: Int) -> Block {
  var block = [0; lanes]
  match stride {
    1 => block.copy_from(cells[at..at + lanes])
    0 => block = [cells[at]; lanes]
    -1 => {
      backward = cells[at + 1 - lanes..at + 1]
      for lane in 0..lanes { block[lane] = backward[lanes - 1 - lane] }
    }
    else => for lane in 0..lanes { block[lane] = cells[at + lane * stride] }
  }

  block
}

inline fn store(edit cells: [Int], at: Int, stride: Int, block: Block) {
  match stride {
    1 => cells[at..at + lanes].copy_from(block)
    -1 => {
      edit backward = cells[at + 1 - lanes..at + 1]
      for lane in 0..lanes { backward[lane] = block[lanes - 1 - lane] }
    }
    else => for lane in 0..lanes { cells[at + lane * stride] = block[lane] }
  }
}

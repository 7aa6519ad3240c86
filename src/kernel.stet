// The loops that read and write cells. In each nest, the first operand is the destination.

import ./folding {
  Fold, Operands, Pass, brings_huge, can_fold, folded, has_folded, operator_of, threshold_of,
}
import ./formula {
  Formula, Operation, apply, count_selected, masks_at, one_more_mask, selected_in_both, selects,
}
import ./instruction { Operator }
import ./nest { Loop, Nest }
import ./route { are_inside, point }
import ./traffic { Traffic }

const lanes = 8

// Some elements of a run, which the host keeps in vector registers.
type Block = [Int; lanes]

// Works out a formula at each of the nest's visits.
pub simd fn write<n>(edit cells: [Int], walk: Nest<n>, formula: Formula) -> Traffic {
  proved require formula.operands() == n, formula.can_write(cells, walk.visits())
  claim never panics except [Traffic.add]
  claim formula.has_written(old cells, cells, walk.visits())
  claim result.counts_writing(n, formula.hole, masks_at(old cells, walk.visits()), copies: 0)

  match formula.hole {
    none => choose_loops(edit cells, walk, formula.operation, none, sources: n - 1)
    some(hole) => choose_loops(edit cells, walk, formula.operation, hole, sources: n - 2)
  }
}

// Testing `sources` leaves out the loops that would never run.
inline fn choose_loops<n>(
  edit cells: [Int],
  walk: Nest<n>,
  operation: Operation,
  hole: Int?,
  sources: Int,
) -> Traffic {
  match operation {
    :constant(value) if sources == 0 =>
      elementwise(edit cells, walk, Formula(:constant(value), hole))
    :same if sources == 1 => elementwise(edit cells, walk, Formula(:same, hole))
    :combined(operator, some(value)) if sources == 1 =>
      arithmetic(edit cells, walk, operator, value, hole)
    :combined(operator, none) if sources == 2 => arithmetic(edit cells, walk, operator, none, hole)
    else => never
  }
}

// Chooses the operator outside the loops, so that each gets loops of its own.
inline fn arithmetic<n>(
  edit cells: [Int],
  walk: Nest<n>,
  operator: Operator,
  value: Int?,
  hole: Int?,
) -> Traffic {
  match operator {
    :add => elementwise(edit cells, walk, Formula(:combined(:add, value), hole))
    :subtract => elementwise(edit cells, walk, Formula(:combined(:subtract, value), hole))
    :multiply => elementwise(edit cells, walk, Formula(:combined(:multiply, value), hole))
    :divide => elementwise(edit cells, walk, Formula(:combined(:divide, value), hole))
    :min => elementwise(edit cells, walk, Formula(:combined(:min, value), hole))
    :max => elementwise(edit cells, walk, Formula(:combined(:max, value), hole))
    :less => elementwise(edit cells, walk, Formula(:combined(:less, value), hole))
    :equal => elementwise(edit cells, walk, Formula(:combined(:equal, value), hole))
  }
}

// Folds each element of the second operand into the first, which repeats along the reduced axes.
pub simd fn accumulate(edit cells: [Int], walk: Nest<2>, fold: Fold) -> Pass {
  proved require can_fold(walk.visits(), cells.size)
  claim never panics except [Traffic.add]
  claim has_folded(operator_of(fold), old cells, cells, walk.visits())
  claim result.traffic.counts_folding(walk.visits().size)
  claim result.met_huge == brings_huge(old cells, walk.visits(), threshold_of(fold))

  // Choosing the fold outside the loops gives each one loops of its own.
  match fold {
    :sum => fold_walk(edit cells, walk, :sum)
    :min => fold_walk(edit cells, walk, :min)
    :max => fold_walk(edit cells, walk, :max)
    :watched_sum(threshold) => fold_walk(edit cells, walk, :watched_sum(threshold))
  }
}

// Looks at the runs outside the loops too, since they may be very short.
inline fn fold_walk(edit cells: [Int], walk: Nest<2>, fold: Fold) -> Pass {
  if Operands(walk.inner().strides).total == 0 {
    fold_runs(edit cells, walk, fold, has_one_total: true)
  } else {
    fold_runs(edit cells, walk, fold, has_one_total: false)
  }
}

inline fn fold_runs(edit cells: [Int], walk: Nest<2>, fold: Fold, has_one_total: Bool) -> Pass {
  proved require can_fold(walk.visits(), cells.size)
  proved require has_one_total == (Operands(walk.inner().strides).total == 0)
  claim never panics except [Traffic.add]
  claim has_folded(operator_of(fold), old cells, cells, walk.visits())
  claim result.traffic.counts_folding(walk.visits().size)
  claim result.met_huge == brings_huge(old cells, walk.visits(), threshold_of(fold))

  run = walk.inner()
  spec (before, visits) = (cells, walk.visits())
  var traffic = Traffic {}, met_huge = false
  walk.each_run((number, at) => {
    // The totals hold just what the runs so far have brought them.
    invariant has_folded(operator_of(fold), before, cells, visits[..number * run.count])

    // No huge input in those runs has been missed.
    invariant met_huge == brings_huge(before, visits[..number * run.count], threshold_of(fold))

    // The counts are those of the same runs.
    invariant 0 <= number * run.count <= visits.size, traffic.counts_folding(number * run.count)

    spec (middle, done) = (cells, number * run.count)
    proof walk.run_is_next(run, number, at)
    proof folding.brings_huge_on(fold, before, middle, visits, done, done + run.count)
    if has_one_total {
      if fold_into_one(edit cells, at, run, fold) { met_huge = true }
    } else {
      if fold is :watched_sum(_) and has_huge_input(cells, at, run, fold) { met_huge = true }
      fold_into_each(edit cells, at, run, fold)
    }

    proof folding.has_folded_on(
      operator_of(fold),
      before,
      middle,
      cells,
      visits,
      done,
      done + run.count,
    )
    updates = if has_one_total { 1 } else { run.count }
    traffic.add(Traffic { reads: run.count + updates, writes: updates, inner_loops: 1 })
  })

  Pass { traffic, met_huge }
}

// The processor looks at each input as it adds it, so this isn't counted. The host does it just
// before, since the loops that write work a block at a time and return nothing.
inline fn has_huge_input(cells: [Int], at: [Int; 2], run: Loop<2>, fold: Fold) -> Bool {
  spec visits = run.visits_from(at)
  proved require run.count >= 1, are_inside(visits, cells.size)
  claim never panics
  claim result == brings_huge(cells, visits, threshold_of(fold))

  (start, step) = (Operands(at), Operands(run.strides))
  prove are_inside([visits[0], visits[run.count - 1]], cells.size)
  var met_huge = false
  if step.input == 1 {
    for i, value in cells[start.input..start.input + run.count] {
      invariant met_huge == brings_huge(cells, visits[..i], threshold_of(fold))

      if fold.is_huge(value) { met_huge = true }
    }
  } else {
    for i in 0..run.count {
      invariant met_huge == brings_huge(cells, visits[..i], threshold_of(fold))

      prove visits[..i + 1] == visits[..i] + [visits[i]]
        and visits[i].left == start.input + i * step.input
      if fold.is_huge(cells[start.input + i * step.input]) { met_huge = true }
    }
  }

  met_huge
}

// Each element of the run has a total of its own, which is read as a left operand.
inline fn fold_into_each(edit cells: [Int], at: [Int; 2], run: Loop<2>, fold: Fold) {
  spec visits = run.visits_from(at)
  proved require run.count >= 1, Operands(run.strides).total != 0, run.has_short_strides()
  proved require can_fold(visits, cells.size)
  claim never panics
  claim has_folded(operator_of(fold), old cells, cells, visits)

  (start, step) = (Operands(at), Operands(run.strides))
  starts = [start.total, start.total, start.input]
  update = Loop { count: run.count, strides: [step.total, step.total, step.input] }
  spec (before, updates) = (cells, update.visits_from(starts))
  proof {
    route.run_is_distinct(point(at), point(run.strides), run.count)
  }

  write_run(edit cells, starts, update, Formula(:combined(fold.operator(), none)))
  proof folding.separate_totals(operator_of(fold), before, cells, visits, updates)
}

// A whole run goes into one cell, so its total stays in the host's registers. Returns whether it
// has a huge input.
inline fn fold_into_one(edit cells: [Int], at: [Int; 2], run: Loop<2>, fold: Fold) -> Bool {
  spec visits = run.visits_from(at)
  proved require run.count >= 1, Operands(run.strides).total == 0, can_fold(visits, cells.size)
  claim never panics
  claim has_folded(operator_of(fold), old cells, cells, visits)
  claim result == brings_huge(old cells, visits, threshold_of(fold))

  (start, step) = (Operands(at), Operands(run.strides))
  spec values = visits.map(visit => cells.get(visit.left) else 0)
  prove are_inside([visits[0], visits[run.count - 1]], cells.size)
  var total = cells[start.total], met_huge = false
  if step.input == 1 {
    for i, value in cells[start.input..start.input + run.count] {
      invariant total == folded(operator_of(fold), cells[start.total], values[..i])
      invariant met_huge == brings_huge(cells, visits[..i], threshold_of(fold))

      prove visits[..i + 1] == visits[..i] + [visits[i]]
      prove values[..i + 1][..i] == values[..i] and values[i] == value
      total = apply(fold.operator(), total, value)
      if fold.is_huge(value) { met_huge = true }
    }
  } else {
    for i in 0..run.count {
      invariant total == folded(operator_of(fold), cells[start.total], values[..i])
      invariant met_huge == brings_huge(cells, visits[..i], threshold_of(fold))

      prove visits[..i + 1] == visits[..i] + [visits[i]]
      prove values[..i + 1][..i] == values[..i] and visits[i].left == start.input + i * step.input
      value = cells[start.input + i * step.input]
      total = apply(fold.operator(), total, value)
      if fold.is_huge(value) { met_huge = true }
    }
  }

  prove values[..run.count] == values
  proof folding.one_total(operator_of(fold), cells, visits, start.total, total)
  cells[start.total] = total
  met_huge
}

// Returns the traffic of reading every selected element, or none if one of them is zero. If there's
// a hole, the second operand is the mask.
pub fn check_nonzero<n>(cells: [Int], walk: Nest<n>, hole: Int?) -> Traffic? {
  proved require are_inside(walk.visits(), cells.size), n == 1 + Int(hole is not none)
  claim never panics except [Traffic.add]
  claim (result is none)
    == walk.visits().any(visit => selects(hole, cells[visit.mask]) and cells[visit.to] == 0)
  claim if result is some(traffic) {
    traffic.counts_checking(hole, masks_at(cells, walk.visits()))
  }

  run = walk.inner()
  spec visits = walk.visits()
  var traffic = Traffic {}, has_zero = false
  walk.each_run((number, at) => {
    invariant has_zero == any p in 0..number * run.count {
      selects(hole, cells[visits[p].mask]) and cells[visits[p].to] == 0
    }

    // The counts are those of the runs so far.
    invariant 0 <= number * run.count <= visits.size
    invariant traffic.counts_checking(hole, masks_at(cells, visits[..number * run.count]))

    proof route.run_is_next(walk.run_starts(), point(run.strides), run.count, number)
    spec first = number * run.count
    prove visits[first] == point(at)
    var checked = 0
    for i in 0..run.count {
      invariant checked
        == count_selected(hole, masks_at(cells, visits[..first + i]))
          - count_selected(hole, masks_at(cells, visits[..first]))
      invariant has_zero == any p in 0..first + i {
        selects(hole, cells[visits[p].mask]) and cells[visits[p].to] == 0
      }

      prove visits[first + i] == point(at).moved(point(run.strides), i)
      proof one_more_mask(hole, cells, visits, first + i)
      if n > 1 and cells[at[n - 1] + i * run.strides[n - 1]] == hole { continue }
      if cells[at[0] + i * run.strides[0]] == 0 { has_zero = true }
      checked += 1
    }

    traffic.add(Traffic { reads: run.count * (n - 1) + checked, inner_loops: 1 })
  })

  if has_zero { none } else { traffic }
}

// Computes each element of the destination from the other operands' elements, in the nest's order.
inline fn elementwise<n>(edit cells: [Int], walk: Nest<n>, formula: Formula) -> Traffic {
  proved require formula.can_write(cells, walk.visits())
  claim never panics except [Traffic.add]
  claim formula.has_written(old cells, cells, walk.visits())
  claim result.counts_writing(n, formula.hole, masks_at(old cells, walk.visits()), copies: 0)

  run = walk.inner()
  spec (before, visits) = (cells, walk.visits())
  var traffic = Traffic {}
  proof formula.nothing_is_written(before)
  walk.each_run((number, starts) => {
    invariant 0 <= number * run.count <= visits.size
    invariant formula.has_written(before, cells, visits[..number * run.count])
    invariant traffic.counts_writing(
      n,
      formula.hole,
      masks_at(before, visits[..number * run.count]),
      copies: 0,
    )

    spec (middle, done) = (cells, number * run.count)
    proof {
      walk.run_is_next(run, number, starts)
      selected_in_both(formula.hole, before, visits[..done], run.visits_from(starts))
      formula.can_go_on(before, middle, visits, done, done + run.count)
    }

    if formula.hole is none {
      write_run(edit cells, starts, run, formula)
      traffic.add(Traffic { reads: run.count * (n - 1), writes: run.count, inner_loops: 1 })
    } else {
      written = write_selected(edit cells, starts, run, formula)
      traffic.add(Traffic { reads: run.count + written * (n - 2), writes: written, inner_loops: 1 })
    }

    proof formula.has_gone_on(before, middle, cells, visits, done, done + run.count)
  })

  prove visits[..visits.size] == visits
  traffic
}

// Returns how many elements it wrote. It goes one at a time, since a block would read and write the
// skipped ones too.
inline fn write_selected<n>(
  edit cells: [Int],
  starts: [Int; n],
  run: Loop<n>,
  formula: Formula,
) -> Int {
  spec visits = run.visits_from(starts)
  proved require run.count >= 1, run.has_short_strides(), formula.can_write(cells, visits)
  claim never panics
  claim formula.has_written(old cells, cells, visits)
  claim result == count_selected(formula.hole, masks_at(old cells, visits))

  spec before = cells
  var at = starts, written = 0
  for i in 0..run.count {
    invariant point(at) == point(starts).moved(point(run.strides), i)
    invariant formula.has_written(before, cells, visits[..i])
    invariant written == count_selected(formula.hole, masks_at(before, visits[..i]))

    spec middle = cells
    prove visits[i..i + 1] == [point(at)]
    proof formula.can_go_on(before, middle, visits, i, i + 1)
    if cells[at[n - 1]] != formula.hole {
      write_one(edit cells, at, formula)
      written += 1
    }

    proof formula.has_gone_on(before, middle, cells, visits, i, i + 1)
    for k in 0..n { at[k] += run.strides[k] }
  }

  written
}

inline fn write_run<n>(edit cells: [Int], starts: [Int; n], run: Loop<n>, formula: Formula) {
  spec visits = run.visits_from(starts)
  proved require formula.hole is none
  proved require run.count >= 1, run.has_short_strides(), formula.can_write(cells, visits)
  claim never panics
  claim formula.has_written(old cells, cells, visits)

  spec (before, stride, in_blocks) = (cells, point(run.strides), run.count / lanes * lanes)
  var at = starts
  for block in 0..run.count / lanes {
    invariant point(at) == point(starts).moved(stride, block * lanes)

    // The blocks so far have their results, and every other cell is as it was.
    invariant formula.has_written(before, cells, visits[..block * lanes])

    spec (middle, done) = (cells, block * lanes)
    proof {
      route.part_of_a_run(point(starts), stride, run.count, done, lanes)
      formula.can_go_on(before, middle, visits, done, done + lanes)
    }

    proof formula.point_is_inside(before, visits, done)
    write_block(edit cells, at, run.strides, formula)
    proof formula.has_gone_on(before, middle, cells, visits, done, done + lanes)
    for k in 0..n { at[k] += lanes * run.strides[k] }
  }

  for extra in 0..run.count % lanes {
    invariant point(at) == point(starts).moved(stride, in_blocks + extra)
    invariant formula.has_written(before, cells, visits[..in_blocks + extra])

    spec (middle, done) = (cells, in_blocks + extra)
    prove visits[done..done + 1] == [point(at)]
    proof formula.can_go_on(before, middle, visits, done, done + 1)
    write_one(edit cells, at, formula)
    proof formula.has_gone_on(before, middle, cells, visits, done, done + 1)
    for k in 0..n { at[k] += run.strides[k] }
  }
}

// As in a Point, the last operand stands in for any that are missing. The formula ignores those, so
// they're never really read.
inline fn write_one<n>(edit cells: [Int], at: [Int; n], formula: Formula) {
  proved require formula.can_write(cells, [point(at)]),
    selects(formula.hole, cells.get(point(at).mask) else 0)
  claim never panics
  claim formula.has_written(old cells, cells, [point(at)])

  cells[at[0]] = formula.operation.compute(cells[at[min(1, n - 1)]], cells[at[min(2, n - 1)]])
}

// A whole block is read before any of it is written. That keeps a safe order safe, since it only
// makes reads earlier.
inline fn write_block<n>(edit cells: [Int], at: [Int; n], strides: [Int; n], formula: Formula) {
  spec visits = route.run(point(at), point(strides), lanes)
  proved require formula.hole is none, formula.can_write(cells, visits)
  claim never panics
  claim formula.has_written(old cells, cells, visits)

  spec before = cells
  proof unfold formula.can_write(before, visits)
  prove visits[0].to != visits[1].to
  prove are_inside([visits[0], visits[lanes - 1]], cells.size)
  left = load(cells, at[min(1, n - 1)], strides[min(1, n - 1)])
  right = if n > 2 { load(cells, at[min(2, n - 1)], strides[min(2, n - 1)]) } else { left }
  var outputs = [0; lanes]
  for lane in 0..lanes {
    invariant every i in 0..lane {
      outputs[i] == formula.operation.of(before[visits[i].left], before[visits[i].right])
    }

    outputs[lane] = formula.operation.compute(left[lane], right[lane])
  }

  store(edit cells, at[0], strides[0], outputs)
}

// The first three cases do what the last would, but compile to vector instructions.
inline fn load(cells: [Int], at: Int, stride: Int) -> Block {
  proved require 0 <= at < cells.size, 0 <= at + (lanes - 1) * stride < cells.size
  claim never panics
  claim every lane in 0..lanes { result[lane] == cells[at + lane * stride] }

  var block = [0; lanes]
  match stride {
    1 => block.copy_from(cells[at..at + lanes])
    0 => block = [cells[at]; lanes]
    -1 => {
      backward = cells[at + 1 - lanes..at + 1]
      for lane in 0..lanes { block[lane] = backward[lanes - 1 - lane] }
    }
    else => for lane in 0..lanes { block[lane] = cells[at + lane * stride] }
  }

  block
}

inline fn store(edit cells: [Int], at: Int, stride: Int, block: Block) {
  proved require stride != 0, 0 <= at < cells.size, 0 <= at + (lanes - 1) * stride < cells.size
  claim never panics
  claim every lane in 0..lanes { cells[at + lane * stride] == block[lane] }
  claim every address in 0..cells.size {
    cells[address] == (old cells)[address] or any lane in 0..lanes { address == at + lane * stride }
  }

  match stride {
    1 => cells[at..at + lanes].copy_from(block)
    -1 => {
      edit backward = cells[at + 1 - lanes..at + 1]
      for lane in 0..lanes { backward[lane] = block[lanes - 1 - lane] }
    }
    else => for lane in 0..lanes { cells[at + lane * stride] = block[lane] }
  }
}

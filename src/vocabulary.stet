// The terms in which the claims in fathom.stet say what a machine does. None of this is ever run.

part of fathom

// The elements of a register's view, in the order of their indexes.
pub spec fn Machine.values(self, register: Register) -> [Int] {
  if @registers[register] is some(held) { held.values_in(@cells()) } else { [] }
}

// Whether an array has gone on the end of memory, and into one register.
pub spec fn Machine.has_added(
  self,
  to: Register,
  counts: [Int],
  values: [Int],
  before: Machine,
) -> Bool {
  @registers[to] is some(held)
    and held.counts()[..held.rank] == counts
    and @values(to) == values
    and @cells() == before.cells() + values
    and @keeps_other_registers(to, before)
    and @traffic == before.traffic
}

pub spec fn Machine.keeps_other_registers(self, to: Register, before: Machine) -> Bool {
  every other in 0..register_count { other == to or @registers[other] == before.registers[other] }
}

pub spec fn only_reshapes(instruction: Instruction) -> Bool {
  instruction is :describe(..)
    | :slice(..)
    | :transpose(..)
    | :reverse(..)
    | :pick(..)
    | :broadcast(..)
    | :window(..)
    | :regroup(..)
}

// Whether the shapes of an instruction's views don't fit each other.
pub spec fn Machine.has_mismatch(self, instruction: Instruction) -> Bool {
  match instruction {
    :regroup(_, from, counts) =>
      @registers[from] is some(source) and product(counts) != product(source.counts())
    :move(to, from) | :combine_value(_, to, from, _) => @shapes_differ(to, from)
    :combine(_, to, left, right) => @shapes_differ(to, left) or @shapes_differ(to, right)
    :reduce(_, to, from, axes) => @totals_differ(to, from, axes)
    :masked_fill(to, _, mask, _) => @shapes_differ(to, mask)
    :masked_move(to, from, mask, _) | :masked_combine_value(_, to, from, _, mask, _) =>
      @shapes_differ(to, from) or @shapes_differ(to, mask)
    :masked_combine(_, to, left, right, mask, _) =>
      @shapes_differ(to, left) or @shapes_differ(to, right) or @shapes_differ(to, mask)
    :masked_reduce(_, to, from, axes, mask, _, _) =>
      @totals_differ(to, from, axes) or @shapes_differ(from, mask)
    else => false
  }
}

// Every reason for an instruction to trap.
pub spec fn Machine.must_refuse(self, instruction: Instruction) -> Bool {
  @has_mismatch(instruction) or match instruction {
    :describe(_, start, axes) => not view.is_describable(start, axes, @cells().size)
    :slice(_, from, axis, first, count, step) => not (@registers[from] is some(source)
      and axis < source.rank
      and view.is_in_range(first, count, step, source.counts()[axis]))
    :transpose(_, from, axis, other) =>
      not (@registers[from] is some(source) and max(axis, other) < source.rank)
    :reverse(_, from, axis) => not (@registers[from] is some(source) and axis < source.rank)
    :pick(_, from, axis, position) => not (@registers[from] is some(source)
      and axis < source.rank
      and 0 <= position < source.counts()[axis])
    :broadcast(_, from, axis, count) =>
      not (@registers[from] is some(source) and source.can_broadcast(axis, count))
    :window(_, from, axis, width) =>
      not (@registers[from] is some(source) and source.has_windows(axis, width))
    :regroup(_, from, counts) =>
      not (@registers[from] is some(source) and source.can_regroup(counts))
    :fill(to, _) => not @is_writable(to)
    :move(to, from) => not @is_writable(to) or @registers[from] is none
    :combine(operator, to, left, right) => not @is_writable(to)
      or @registers[left] is none
      or @registers[right] is none
      or (operator is :divide and @values(right).has(0))
    :combine_value(operator, to, left, value) =>
      not @is_writable(to) or @registers[left] is none or (operator is :divide and value == 0)
    :reduce(reduction, to, from, _) => not @is_writable(to)
      or @registers[from] is none
      or (reduction is :min | :max | :mean and @values(from).size == 0 and @values(to).size > 0)
    :masked_fill(to, _, mask, _) => not @is_writable(to) or @registers[mask] is none
    :masked_move(to, from, mask, _) | :masked_reduce(_, to, from, _, mask, _, _) =>
      not @is_writable(to) or @registers[from] is none or @registers[mask] is none
    :masked_combine(operator, to, left, right, mask, hole) => not @is_writable(to)
      or @registers[left] is none
      or @registers[right] is none
      or @registers[mask] is none
      or (operator is :divide and @selects_a_zero(right, mask, hole))
    :masked_combine_value(operator, to, left, value, mask, _) => not @is_writable(to)
      or @registers[left] is none
      or @registers[mask] is none
      or (operator is :divide and value == 0)
  }
}

spec fn Machine.selects_a_zero(self, from: Register, mask: Register, hole: Int) -> Bool {
  (values, masks) = (@values(from), @values(mask))
  masks.size == values.size and any p in 0..values.size { masks[p] != hole and values[p] == 0 }
}

spec fn Machine.is_writable(self, register: Register) -> Bool {
  @registers[register] is some(held) and not held.has_repeats()
}

spec fn Machine.shapes_differ(self, a: Register, b: Register) -> Bool {
  @registers[a] is some(first) and @registers[b] is some(second) and first.shape() != second.shape()
}

spec fn Machine.totals_differ(self, to: Register, from: Register, axes: [u8]) -> Bool {
  @registers[to] is some(totals)
    and @registers[from] is some(source)
    and not reduces_to(source.shape(), axes, totals.shape())
}

// Ties each reshaping instruction to the method of View whose claims say where its elements are.
pub spec fn Machine.holds_result_of(self, instruction: Instruction, before: Machine) -> Bool {
  (match instruction {
    :describe(to, start, axes) => @view(to).is_described_by(start, axes)
    :slice(to, from, axis, first, count, step) =>
      @view(to) == before.view(from).slice(axis, first, count, step)
    :transpose(to, from, axis, other) => @view(to) == before.view(from).transpose(axis, other)
    :reverse(to, from, axis) => @view(to) == before.view(from).reverse(axis)
    :pick(to, from, axis, position) => @view(to) == before.view(from).pick(axis, position)
    :broadcast(to, from, axis, count) => @view(to) == before.view(from).broadcast(axis, count)
    :window(to, from, axis, width) => @view(to) == before.view(from).window(axis, width)
    :regroup(to, from, counts) => @view(to) == before.view(from).regroup(counts)
    else => true
  }) catch _ {
    false
  }
}

// The register that an instruction sets, or whose view it writes.
pub spec fn target(instruction: Instruction) -> Register {
  match instruction {
    :describe(to, ..) | :slice(to, ..) | :transpose(to, ..) | :reverse(to, ..) | :pick(to, ..) => to
    :broadcast(to, ..) | :window(to, ..) | :regroup(to, ..) | :fill(to, ..) | :move(to, ..) => to
    :combine(_, to, ..) | :combine_value(_, to, ..) | :reduce(_, to, ..) => to
    :masked_fill(to, ..) | :masked_move(to, ..) => to
    :masked_combine(_, to, ..) | :masked_combine_value(_, to, ..) | :masked_reduce(_, to, ..) => to
  }
}

// Whether the destination holds an instruction's results, for the elements that its sources had
// before it began.
pub spec fn Machine.has_computed(self, instruction: Instruction, before: Machine) -> Bool {
  results = @values(target(instruction))
  match instruction {
    :fill(_, value) => every each in results { each == value }
    :move(_, from) => results == before.values(from)
    :combine(operator, _, left, right) => {
      (a, b) = (before.values(left), before.values(right))
      a.size == results.size
        and b.size == results.size
        and every p in 0..results.size { results[p] == operator.applied(a[p], b[p]) }
    }
    :combine_value(operator, _, left, value) => {
      a = before.values(left)
      a.size == results.size
        and every p in 0..results.size { results[p] == operator.applied(a[p], value) }
    }
    :reduce(reduction, _, from, axes) => before.registers[from] is some(source)
      and reduction.gives_each(
        before.values(from),
        shape.positions_without(source.counts(), axes),
        results,
      )
    :masked_fill(_, value, mask, hole) => {
      masks = before.values(mask)
      masks.size == results.size
        and every p in 0..results.size { masks[p] == hole or results[p] == value }
    }
    :masked_move(_, from, mask, hole) => {
      (a, masks) = (before.values(from), before.values(mask))
      a.size == results.size
        and masks.size == results.size
        and every p in 0..results.size { masks[p] == hole or results[p] == a[p] }
    }
    :masked_combine(operator, _, left, right, mask, hole) => {
      (a, b, masks) = (before.values(left), before.values(right), before.values(mask))
      a.size == results.size
        and b.size == results.size
        and masks.size == results.size
        and every p in 0..results.size {
          masks[p] == hole or results[p] == operator.applied(a[p], b[p])
        }
    }
    :masked_combine_value(operator, _, left, value, mask, hole) => {
      (a, masks) = (before.values(left), before.values(mask))
      a.size == results.size and masks.size == results.size and every p in 0..results.size {
        masks[p] == hole or results[p] == operator.applied(a[p], value)
      }
    }
    :masked_reduce(reduction, _, from, axes, mask, hole, empty) => reduction.gives_each_or(
      empty,
      before.values(from),
      before.owners(from, axes, mask, hole),
      results,
    )
    else => true
  }
}

// What `execute` claims of a reduction that succeeds.
spec fn Machine.has_reduced(self, instruction: Instruction, before: Machine) -> Bool {
  @registers == before.registers
    and @registers[target(instruction)] is some(destination)
    and destination.has_every_change(before.cells(), @cells())
    and @has_computed(instruction, before)
    and @has_counted(instruction, before)
}

// Which total each of a masked reduction's inputs belongs to.
spec fn Machine.owners(self, from: Register, axes: [u8], mask: Register, hole: Int) -> [Int] {
  source = @registers[from] else return []
  shape.without_holes(shape.positions_without(source.counts(), axes), @values(mask), hole)
}

// Whether each of the destination's skipped elements is as it was.
pub spec fn Machine.keeps_skipped(self, instruction: Instruction, before: Machine) -> Bool {
  match instruction {
    :masked_fill(to, _, mask, hole)
        | :masked_move(to, _, mask, hole)
        | :masked_combine(_, to, _, _, mask, hole)
        | :masked_combine_value(_, to, _, _, mask, hole) => {
      (now, was, masks) = (@values(to), before.values(to), before.values(mask))
      was.size == now.size and masks.size == now.size and every p in 0..now.size {
        if masks[p] == hole { now[p] == was[p] }
      }
    }
    else => true
  }
}

// Whether the counts have gone up by an instruction's inputs and results, and by its temporary
// arrays. It has those only if it's a masked reduction, if it's a mean with a huge input, or if its
// destination's range of addresses meets an input's.
pub spec fn Machine.has_counted(self, instruction: Instruction, before: Machine) -> Bool {
  spent = @traffic.since(before.traffic) else return false
  size = @values(target(instruction)).size
  match instruction {
    :fill(..) => spent.counts(size, sources: 0)
    :move(to, from) | :combine_value(_, to, from, _) =>
      spent.counts_elementwise(size, size, @may_copy(to, [from]))
    :combine(operator, to, left, right) => {
      inputs = if operator is :divide { 3 * size } else { 2 * size }
      spent.counts_elementwise(inputs, size, @may_copy(to, [left, right]))
    }
    :reduce(reduction, to, from, _) if before.restarts(reduction, from, from, none, size) =>
      spent.counts_restarting(@values(from).size, size, @ranges_meet(to, from))
    :reduce(reduction, to, from, _) =>
      spent.counts_reducing(reduction, @values(from).size, size, @ranges_meet(to, from))
    :masked_fill(to, _, mask, hole) =>
      spent.counts_elementwise(size, before.selected(mask, hole), @may_copy(to, [mask]))
    :masked_move(to, from, mask, hole) | :masked_combine_value(_, to, from, _, mask, hole) => {
      selected = before.selected(mask, hole)
      spent.counts_elementwise(size + selected, selected, @may_copy(to, [from, mask]))
    }
    :masked_combine(operator, to, left, right, mask, hole) => {
      selected = before.selected(mask, hole)
      inputs = if operator is :divide { 2 * size + 3 * selected } else { size + 2 * selected }
      spent.counts_elementwise(inputs, selected, @may_copy(to, [left, right, mask]))
    }
    :masked_reduce(reduction, _, from, _, mask, hole, _)
      if before.restarts(reduction, from, mask, hole, size) =>
        spent.counts_masked_restarting(before.values(from).size, before.selected(mask, hole), size)
    :masked_reduce(reduction, _, from, axes, mask, hole, _) => {
      (inputs, owners) = (before.values(from), before.owners(from, axes, mask, hole))
      owners.size == inputs.size
        and spent.counts_masked_reducing(
          reduction,
          inputs.size,
          before.selected(mask, hole),
          size,
          shape.count_groups(inputs, owners, size),
        )
    }
    else => true
  }
}

// Whether it's a mean with a selected input that's huge, as the README defines that.
spec fn Machine.restarts(
  self,
  reduction: Reduction,
  from: Register,
  mask: Register,
  hole: Int?,
  totals: Int,
) -> Bool {
  folding.restarts(reduction, @values(from), @values(mask), hole, totals)
}

spec fn Machine.ranges_meet(self, a: Register, b: Register) -> Bool {
  @registers[a] is some(first) and @registers[b] is some(second) and first.meets(second)
}

// The most that the copies of an instruction's inputs can take. An empty register has none.
spec fn Machine.may_copy(self, to: Register, inputs: [Register]) -> Int {
  destination = @registers[to] else return 0
  views = [destination] + inputs.map(input => @registers[input] else destination)
  traffic.most_copied(views, views.size)
}

// How many elements a mask selects.
spec fn Machine.selected(self, mask: Register, hole: Int) -> Int {
  opaque

  claim result == formula.count_selected(hole, @values(mask))

  @values(mask).count(each => each != hole)
}

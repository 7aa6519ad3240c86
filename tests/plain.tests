// A plain version of the processor, which calls none of the real one's code. A register lists the
// address of every element, and an instruction works out all of its results before it writes any.

import fathom { Instruction, Operator, Reduction, Trap }

pub data Listed { shape: List<Int>, addresses: List<Int> }

pub data PlainMachine { cells: List<Int>, registers: Map<u8, Listed> = Map() }

// Every index of a shape, with the last number changing fastest.
fn indexes(shape: [Int]) -> List<List<Int>> {
  var found: List<List<Int>> = [[]]
  for count in shape {
    found = found.flat_map(index => List.filled_by(count, i => index + [i]))
  }

  found
}

fn position(shape: [Int], index: [Int]) -> Int {
  var at = 0
  for k, count in shape { at = at * count + index[k] }
  at
}

fn replaced(items: [Int], at: Int, by: [Int]) -> List<Int> { items[..at] + by + items[at + 1..] }

fn inserted(items: [Int], at: Int, item: Int) -> List<Int> { items[..at] + [item] + items[at..] }

fn exchanged(items: [Int], a: Int, b: Int) -> List<Int> {
  replaced(replaced(items, a, [items[b]]), b, [items[a]])
}

fn Listed.count(self, axis: u8) -> Int fails Trap { @shape.get(axis) else fail :no_such_axis }

// A view of the given shape, where `origin` says which of this one's elements is at each index.
fn Listed.reshaped(self, shape: [Int], origin: fn([Int]) -> List<Int>) -> Listed fails Trap {
  if shape.size > 8 { fail :too_many_axes }
  if shape.any(count => count < 0) { fail :negative_count }
  Listed { shape, addresses: indexes(shape).map(i => @addresses[position(@shape, origin(i))]) }
}

// Whether a descriptor could hold this view. Every step along an axis has to go as far as the
// first.
fn Listed.has_strides(self) -> Bool {
  var strides = Map<Int, Int>()
  for at, index in indexes(@shape) {
    for k, i in index {
      if i == 0 { continue }
      step = @addresses[at] - @addresses[position(@shape, replaced(index, k, [i - 1]))]
      if strides.get_or_insert(k, step) != step { return false }
    }
  }

  true
}

// The number of elements in a shape that's within the limits.
fn size_of(shape: [Int]) -> Int fails Trap {
  if shape.size > 8 { fail :too_many_axes }
  if shape.any(count => count < 0) { fail :negative_count }
  var size = 1
  for count in shape {
    size = size.checked_mul(max(count, 1)) else fail :too_many_elements
  }

  if size > 1 << 48 { fail :too_many_elements }
  if shape.has(0) { 0 } else { size }
}

fn apply(operator: Operator, a: i128, b: i128) -> Int {
  Int.wrap(match operator {
    :add => a + b
    :subtract => a - b
    :multiply => a * b
    :divide => a / b
    :min => if a < b { a } else { b }
    :max => if a > b { a } else { b }
    :less => if a < b { 1 } else { 0 }
    :equal => if a == b { 1 } else { 0 }
  })
}

fn total(reduction: Reduction, values: [Int]) -> Int fails Trap {
  var sum = i128(0)
  for value in values { sum += value }
  match reduction {
    :sum => Int.wrap(sum)
    :min => values.min() else fail :nothing_to_reduce
    :max => values.max() else fail :nothing_to_reduce
    :count => values.size
    :mean => if values.is_empty() { fail :nothing_to_reduce } else { Int(sum / values.size) }
  }
}

pub fn PlainMachine.view(self, register: u8) -> read Listed fails Trap {
  @registers.get(register) else fail :empty_register
}

fn PlainMachine.target(self, register: u8) -> Listed fails Trap {
  target = @view(register)
  if Set.of(target.addresses).size < target.addresses.size { fail :repeated_destination }
  target
}

fn PlainMachine.inputs(self, register: u8, shape: [Int]) -> List<Int> fails Trap {
  if @view(register).shape != shape { fail :shape_mismatch }
  @view(register).addresses.map(address => @cells[address])
}

fn PlainMachine.store(edit self, target: Listed, value_at: fn(Int) -> Int) {
  for i, address in target.addresses { @cells[address] = value_at(i) }
}

// Whether a mask selects each element.
fn PlainMachine.selection(self, mask: u8, hole: Int, shape: [Int]) -> List<Bool> fails Trap {
  @inputs(mask, shape).map(value => value != hole)
}

fn PlainMachine.store_where(edit self, selected: [Bool], target: Listed, value_at: fn(Int) -> Int) {
  for i, address in target.addresses {
    if selected[i] { @cells[address] = value_at(i) }
  }
}

// The elements that go to each of a reduction's totals, as positions in its source.
pub fn groups(target: Listed, source: Listed, axes: [u8]) -> List<List<Int>> fails Trap {
  if axes.any(axis => axis >= source.shape.size) { fail :no_such_axis }
  if Set.of(axes).size < axes.size { fail :repeated_axis }
  kept = List.filled_by(source.shape.size, k => u8(k)).filter(k => not axes.has(k))
  if kept.map(k => source.shape[k]) != target.shape { fail :shape_mismatch }

  var found = target.addresses.map(_ => List<Int>())
  for at, index in indexes(source.shape) {
    found[position(target.shape, kept.map(k => index[k]))].push(at)
  }

  found
}

pub fn PlainMachine.execute(edit self, instruction: Instruction) fails Trap {
  match instruction {
    :describe(to, start, axes) => {
      shape = axes.map(axis => axis.count)
      addresses =
        indexes(shape).map(i => start + List.filled_by(i.size, k => i[k] * axes[k].stride).sum())
      if addresses.any(address => @cells.get(address) is none) { fail :outside_memory }
      @registers[to] = Listed { shape, addresses }
    }
    :slice(to, from, axis, first, count, step) => {
      source = @view(from)
      available = source.count(axis)
      if count < 0 or step < 1 or not (0 <= first <= available) { fail :out_of_range }
      if count.any_below(i => first + i * step >= available) { fail :out_of_range }
      shape = replaced(source.shape, axis, [count])
      @registers[to] = source.reshaped(shape, i => replaced(i, axis, [first + i[axis] * step]))
    }
    :transpose(to, from, a, b) => {
      source = @view(from)
      if max(a, b) >= source.shape.size { fail :no_such_axis }
      @registers[to] = source.reshaped(exchanged(source.shape, a, b), i => exchanged(i, a, b))
    }
    :reverse(to, from, axis) => {
      source = @view(from)
      last = source.count(axis) - 1
      @registers[to] = source.reshaped(source.shape, i => replaced(i, axis, [last - i[axis]]))
    }
    :pick(to, from, axis, at) => {
      source = @view(from)
      if at >= source.count(axis) or at < 0 { fail :out_of_range }
      @registers[to] = source.reshaped(replaced(source.shape, axis, []), i => inserted(i, axis, at))
    }
    :broadcast(to, from, axis, count) => {
      source = @view(from)
      if axis > source.shape.size { fail :no_such_axis }
      shape = inserted(source.shape, axis, count)
      @registers[to] = source.reshaped(shape, i => replaced(i, axis, []))
    }
    :window(to, from, axis, width) => {
      source = @view(from)
      if width > source.count(axis) or width < 1 { fail :out_of_range }
      rank = source.shape.size
      shape = replaced(source.shape, axis, [source.count(axis) - width + 1]) + [width]
      @registers[to] = source.reshaped(shape, i => replaced(i[..rank], axis, [i[axis] + i[rank]]))
    }
    :regroup(to, from, counts) => {
      regrouped = Listed { shape: counts, addresses: @view(from).addresses }
      if size_of(counts) != regrouped.addresses.size { fail :shape_mismatch }
      if not regrouped.has_strides() { fail :needs_copy }
      @registers[to] = regrouped
    }
    :fill(to, value) => @store(@target(to), _ => value)
    :move(to, from) => {
      target = @target(to)
      values = @inputs(from, target.shape)
      @store(target, i => values[i])
    }
    :combine(operator, to, left, right) => {
      target = @target(to)
      (a, b) = (@inputs(left, target.shape), @inputs(right, target.shape))
      if operator is :divide and b.has(0) { fail :division_by_zero }
      @store(target, i => apply(operator, a[i], b[i]))
    }
    :combine_value(operator, to, left, value) => {
      target = @target(to)
      a = @inputs(left, target.shape)
      if operator is :divide and value == 0 { fail :division_by_zero }
      @store(target, i => apply(operator, a[i], value))
    }
    :reduce(reduction, to, from, axes) => {
      (target, source) = (@target(to), copy @view(from))
      (members, values) = (groups(target, source, axes), @inputs(from, source.shape))
      totals = members.map(group => total(reduction, group.map(at => values[at])))
      @store(target, i => totals[i])
    }
    :masked_fill(to, value, mask, hole) => {
      target = @target(to)
      @store_where(@selection(mask, hole, target.shape), target, _ => value)
    }
    :masked_move(to, from, mask, hole) => {
      target = @target(to)
      values = @inputs(from, target.shape)
      @store_where(@selection(mask, hole, target.shape), target, i => values[i])
    }
    :masked_combine(operator, to, left, right, mask, hole) => {
      target = @target(to)
      (a, b) = (@inputs(left, target.shape), @inputs(right, target.shape))
      selected = @selection(mask, hole, target.shape)
      if operator is :divide and b.size.any_below(i => selected[i] and b[i] == 0) {
        fail :division_by_zero
      }

      @store_where(selected, target, i => apply(operator, a[i], b[i]))
    }
    :masked_combine_value(operator, to, left, value, mask, hole) => {
      target = @target(to)
      a = @inputs(left, target.shape)
      selected = @selection(mask, hole, target.shape)
      if operator is :divide and value == 0 { fail :division_by_zero }
      @store_where(selected, target, i => apply(operator, a[i], value))
    }
    :masked_reduce(reduction, to, from, axes, mask, hole, empty) => {
      (target, source) = (@target(to), copy @view(from))
      (members, values) = (groups(target, source, axes), @inputs(from, source.shape))
      selected = @selection(mask, hole, source.shape)
      totals = members
        .map(group => group.filter(at => selected[at]).map(at => values[at]))
        .map(inputs => if inputs.is_empty() { empty } else { total(reduction, inputs) })
      @store(target, i => totals[i])
    }
  }
}

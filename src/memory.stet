// The cells, and the operations on them. Nothing here can trap, so the machine checks first.

import ./nest
import ./view { View }

pub type Memory { cells: List<Int> }

pub fn Memory.new(take cells: List<Int>) -> Memory { Memory { cells } }

pub fn Memory.contents(self) -> [Int] { @cells }

pub fn Memory.append(edit self, values: [Int]) { @cells.extend(values) }

pub fn Memory.append_zeros(edit self, count: Size) { @cells.grow_by(count, 0) }

// Returns a view's elements in the order of their indexes.
pub fn Memory.gather(self, from: View) -> List<Int> {
  var values = List.filled(from.size(), 0)
  if values.is_empty() { return values }

  loops = nest.in_memory_order([from.packed_at(0), from])
  run = loops.inner()
  loops.each_run(at => {
    for i in 0..run.count { values[at[0] + i] = @cells[at[1] + i * run.strides[1]] }
  })

  values
}

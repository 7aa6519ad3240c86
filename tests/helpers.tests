// What the tests share for setting a machine up, and for seeing how an instruction ends.

import fathom { Array, Machine, Trap }

// Marks a place where the sounder got no echo.
pub const hole = -9999

pub fn cell(value: Int) -> Array { Array { shape: [], values: [value] } }

pub fn line(values: [Int]) -> Array { Array { shape: [values.size], values } }

pub fn grid(rows: [List<Int>]) -> Array {
  Array { shape: [rows.size, rows[0].size], values: rows.flat_map(row => copy row) }
}

// A machine with the arrays in its first registers, and one after another in memory.
pub fn holding(arrays: [Array]) -> Machine {
  var machine = Machine.new()
  for register, array in arrays { machine.load(u8(register), array) }
  machine
}

// The reads, the writes and the temporary writes since the last call.
pub fn take_counts(edit machine: Machine) -> (Int, Int, Int) {
  traffic = machine.take_traffic()
  (traffic.reads, traffic.writes, traffic.temporary_writes)
}

pub fn trap_of(action: fn() fails Trap) -> Trap? {
  action() catch trap { return trap }
  none
}

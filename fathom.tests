// Register 0 holds 1 2 3
//                  4 5 6
fn with_grid() -> Machine {
  var machine = Machine.new()
  machine.load(0, Array { shape: [2, 3], values: [1, 2, 3, 4, 5, 6] })
  machine
}

test "each way to reshape a grid shows the right readings, and moves none" {
  cases: List<(Instruction, List<Int>, List<Int>)> = [
    (:describe(1, 5, [Axis { count: 3, stride: -2 }]), [3], [6, 4, 2]),
    (:slice(1, 0, axis: 1, first: 0, count: 2, step: 2), [2, 2], [1, 3, 4, 6]),
    (:slice(1, 0, axis: 0, first: 2, count: 0, step: 1), [0, 3], []),
    (:transpose(1, 0, axis: 0, other: 1), [3, 2], [1, 4, 2, 5, 3, 6]),
    (:reverse(1, 0, axis: 1), [2, 3], [3, 2, 1, 6, 5, 4]),
    (:pick(1, 0, axis: 1, position: 2), [2], [3, 6]),
    (:broadcast(1, 0, axis: 1, count: 2), [2, 2, 3], [1, 2, 3, 1, 2, 3, 4, 5, 6, 4, 5, 6]),
    (:window(1, 0, axis: 1, width: 2), [2, 2, 2], [1, 2, 2, 3, 4, 5, 5, 6]),
  ]

  for (reshape, shape, values) in cases {
    var machine = with_grid()
    machine.execute(reshape)
    expect machine.read(1) == Array { shape, values }
    expect machine.cells() == [1, 2, 3, 4, 5, 6]
  }
}

test "a slice that traps leaves its register as it was" {
  var machine = with_grid()
  expect machine.execute(:slice(0, 0, axis: 1, first: 1, count: 3, step: 1)) fails :out_of_range
  expect machine.execute(:reverse(0, 255, axis: 0)) fails :empty_register
  expect machine == with_grid()
}

test "arrays are loaded one after another, if their values fill their shapes" {
  var machine = with_grid()
  expect machine.load(1, Array { shape: [2, 2], values: [1, 2, 3] }) fails :shape_mismatch
  machine.allocate(1, [2])
  machine.load(255, Array { shape: [], values: [9] })
  expect machine.cells() == [1, 2, 3, 4, 5, 6, 0, 0, 9]
  expect machine.read(1).values == [0, 0] and machine.read(255).values == [9]
}

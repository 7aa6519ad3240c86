test "each instruction has the bytes that were worked by hand" {
  cases: List<(Instruction, List<u8>)> = [
    (:describe(9, 300, [Axis { count: 64, stride: -1 }]), [1, 9, 0xac, 2, 1, 0xc0, 0, 0x7f]),
    (:slice(9, 8, 7, 6, 5, 4), [2, 9, 8, 7, 6, 5, 4]),
    (:transpose(9, 8, 7, 6), [3, 9, 8, 7, 6]),
    (:reverse(9, 8, 7), [4, 9, 8, 7]),
    (:pick(9, 8, 7, 6), [5, 9, 8, 7, 6]),
    (:broadcast(9, 8, 7, 6), [6, 9, 8, 7, 6]),
    (:window(9, 8, 7, 6), [7, 9, 8, 7, 6]),
    (:regroup(1, 0, [250, 4, 250, 4]), [8, 1, 0, 4, 0xfa, 1, 4, 0xfa, 1, 4]),
    (:regroup(9, 8, [64, -1]), [8, 9, 8, 2, 0xc0, 0, 0x7f]),
    (:regroup(9, 8, []), [8, 9, 8, 0]),
    (:fill(9, -2), [0x10, 9, 0x7e]),
    (:move(9, 8), [0x11, 9, 8]),
    (:combine(:subtract, 9, 8, 7), [0x12, 1, 9, 8, 7]),
    (:combine_value(:equal, 9, 8, 6), [0x13, 7, 9, 8, 6]),
    (:reduce(:max, 9, 8, [1, 0]), [0x14, 2, 9, 8, 2, 1, 0]),
    (:masked_fill(9, -2, 8, 64), [0x20, 9, 0x7e, 8, 0xc0, 0]),
    (:masked_move(9, 8, 7, -1), [0x21, 9, 8, 7, 0x7f]),
    (:masked_combine(:divide, 9, 8, 7, 6, 5), [0x22, 3, 9, 8, 7, 6, 5]),
    (:masked_combine_value(:less, 9, 8, -2, 7, -1), [0x23, 6, 9, 8, 0x7e, 7, 0x7f]),
    (
      :masked_reduce(:mean, 1, 0, [0], 2, -9999, -1),
      [0x24, 4, 1, 0, 1, 0, 2, 0xf1, 0xb1, 0x7f, 0x7f],
    ),
  ]

  for (instruction, code) in cases {
    expect encode([instruction]) == code and decode(code) == [instruction]
    for size in 1..code.size { expect decode(code[..size]) fails :truncated(0) }
  }
}

test "the operators and reductions keep their numbers" {
  expect Operator.all == [:add, :subtract, :multiply, :divide, :min, :max, :less, :equal]
  expect Reduction.all == [:sum, :min, :max, :count, :mean]
}

test "decoding undoes encoding" (program: List<Instruction>) {
  expect decode(encode(program)) == program
}

test "a failure says which instruction is damaged" {
  expect decode([0x11, 0, 1, 0]) fails :unknown_code(3)
  expect decode([0x12, 8, 0, 0, 0]) fails :unknown_code(0)
  expect decode([0x14, 5, 0, 0, 0]) fails :unknown_code(0)
  expect decode(concat([[0x10, 0], [0xff; 10], [1]])) fails :number_too_large(0)
  expect decode([each(1, 8), 0, 0, 0xff, 0xff, 0xff, 0xff, 0xff, 0x7f]) fails :truncated(0)
}

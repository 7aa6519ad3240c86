# fathom
fathom turns a harbor survey's depth readings into charts. It's a Stet package that emulates an invented processor, which was designed around grids of those readings.

You load your grids into a `Machine`, run a short program on them, and read the results. One instruction can take the tide off a whole grid, or find the least depth in each of its squares, and it can skip the *holes* where the sounder got no echo. Slicing or transposing a grid never moves a reading. The machine also counts its memory traffic, so that you can see what a program would cost.

## From soundings to a chart
Make a program and add this package to it. DIR is the folder that this README is in.

```sh
stet new survey tool empty
cd survey
stet add DIR harbor/fathom
```

Put this in src/main.stet, and run it with `stet run`.

```stet
import harbor/fathom { Array, Machine }

// Marks a place where the sounder got no echo.
const hole = -9999

// The registers that the program uses.
const depths: u8 = 0
const squares: u8 = 1
const chart: u8 = 2

fn main() {
  // These are four lines of six soundings, in centimetres.
  soundings: List<List<Int>> = [
    [520, 710, 930, 950, hole, hole],
    [530, 700, 940, 960, hole, hole],
    [hole, 730, 950, 600, 780, 570],
    [560, 750, 960, hole, 800, 630],
  ]

  var machine = Machine.new()
  machine.load(depths, Array { shape: [4, 6], values: soundings.flat_map(line => copy line) })
  machine.allocate(chart, [2, 3])
  machine.run(fathom.encode([
    // Take 20 cm of tide off each sounding. The grid is its own mask, so the holes stay holes.
    :masked_combine_value(:subtract, to: depths, left: depths, value: 20, mask: depths, hole: hole),
    // See the grid as 2 rows of 3 squares. Axes 1 and 3 run down and across each square.
    :regroup(to: squares, from: depths, counts: [2, 2, 3, 2]),
    // Chart the least depth in each square, or a hole if it has no soundings.
    :masked_reduce(:min, chart, squares, axes: [1, 3], mask: squares, hole: hole, empty: hole),
  ]))

  for row in machine.read(chart).values.chunks(3) {
    Console.print(row.map(depth => if depth == hole { "---" } else { "{depth}" }).join(" "))
  }
}
```

It prints this chart of the least depths.

```text
500 910 ---
540 580 550
```

demo/main.stet is a longer example, with a tide for each line, mean depths and a count of the shoals. Run it in this folder with `stet run demo/main.stet`.

## What's proved
The compiler proves these for every instruction that's given to `Machine.execute`, whatever its shapes and however its operands overlap. That `run` turns binary code into the right instructions, and executes them in order, is only tested.

**The answers are right.**
- An instruction gives exactly the result of reading all its inputs, and any mask, before it writes anything.
- A mean is the true mean, rounded toward zero, however large the readings are. Other results are exact too, except that they wrap at 64 bits.
- What a source holds at a skipped element never changes a result or causes a trap. A masked fill, move or combination leaves that element as it was.
- A view that you describe or reshape has the shape and the readings that you asked for.
- `load` and `allocate` add just their array to memory, and `read` returns just what a register shows.

**Nothing else is touched.**
- Reshaping a view changes no cell, and causes no traffic.
- No view reaches outside memory.
- An instruction changes no cell outside its destination, and no register but the one that it sets.

**Mistakes are refused, and do no harm.**
- An instruction traps in each case that's listed under [Traps](#traps), and in no other.
- `allocate` fails only for a bad shape or for its limit, and `read` only for an empty register or for its limit. Each always fails in those cases.
- An instruction that traps changes nothing. Nor does malformed code, or a `load` or an `allocate` that fails.
- `decode`, `execute` and `run` always end. They, `load`, `allocate` and `read` never panic, unless a traffic count passes 2^63.

**The traffic counts follow the table.**
- The reads, writes and temporary writes are those under [Traffic](#traffic). For a reduction's updates and the size of a copy, only the bounds that are given there are proved.
- An instruction makes no temporary writes unless it's a masked reduction, it's a mean whose readings are so large that their sum might not fit in a cell, or an input's range of addresses meets the destination's.

**The proofs have limits.** They assume that the host has enough [memory](#memory) and [time](#untrusted-code), and they take the standard library's claims as given. The traffic proofs are about what the counters say, which needn't equal the host's own loads and stores.

## What's only tested
The tests run random instructions on this processor and on a plain one, which reads all its inputs first, and compare the two. There are also cases that were worked by hand. Nothing but tests checks these:
- The right trap is reported, when an instruction or `allocate` fails.
- `run` carries out its instructions in order, and stops at the first trap with its position.
- The binary code is as described below, and decoding undoes encoding.
- A reduction makes exactly the updates that are described below.
- A shift needs no copy, a broadcast is copied without its repeats, and inputs share even such a small copy.
- Axes are merged and transposes are tiled where they should be, which decides `inner_loops`.
- What an instruction allocates depends on its number of elements, and not on how far apart they are.
- `run` takes little memory, and a very long list traps there just as it does in `execute`.
- A masked mean of a grid of ordinary readings takes at most 1.6 times as long as a masked sum, even if the grid or its mask is thinned, mirrored, transposed or broadcast.
- The examples here print what they say, and a limit on `cpu` stops slow code.
- `Machine.new` starts with the given cells, and `take_traffic` resets the counts.

## Reference
### The machine
Memory is a row of cells, each of which holds a signed 64-bit integer. Each of the 256 registers can hold a *view*, which is a start address, and a count and a stride for each of up to 8 axes. Slicing, transposing and reversing change only those few words. Arithmetic walks whole views.

`load` and `allocate` add an array to the end of memory, and put a view of it in a register. `run` takes binary code, and `execute` takes one instruction. `read` copies out a register's array, `view` returns its descriptor, and `cells` shows all of memory.

```stet
import harbor/fathom { Array, Machine }

fn main() {
  var machine = Machine.new()
  machine.load(0, Array { shape: [2, 3], values: [510, 730, 640, 580, 690, 720] })
  machine.allocate(1, [3])
  machine.run(fathom.encode([
    :reverse(to: 2, from: 0, axis: 1),
    :reduce(:min, to: 1, from: 2, axes: [0]),
  ]))

  Console.print("{machine.read(1).values}")  // [640, 690, 510]
  Console.print("{machine.traffic.reads} reads, {machine.traffic.writes} writes")  // 12 reads, 9 writes
}
```

### Instructions
| Opcode | Instruction | What it does |
|-|-|-|
| 0x01 | `describe(to, start, axes)` | Makes a view from a count and a stride for each axis. |
| 0x02 | `slice(to, from, axis, first, count, step)` | Keeps `count` elements of an axis, `step` apart. |
| 0x03 | `transpose(to, from, axis, other)` | Exchanges two axes. |
| 0x04 | `reverse(to, from, axis)` | Runs an axis backward. |
| 0x05 | `pick(to, from, axis, position)` | Keeps one position, such as a row, and drops the axis. |
| 0x06 | `broadcast(to, from, axis, count)` | Inserts an axis along which the view repeats. |
| 0x07 | `window(to, from, axis, width)` | Makes sliding windows, with a new last axis across each. |
| 0x08 | `regroup(to, from, counts)` | Shows the same elements, in the same order, in another shape. |
| 0x10 | `fill(to, value)` | Sets every element. |
| 0x11 | `move(to, from)` | Copies every element. |
| 0x12 | `combine(operator, to, left, right)` | Applies an operator to each pair of elements. |
| 0x13 | `combine_value(operator, to, left, value)` | The same, with a number on the right. |
| 0x14 | `reduce(reduction, to, from, axes)` | Folds the listed axes away. `to` has the shape of the rest. |
| 0x20 | `masked_fill(to, value, mask, hole)` | Sets the selected elements. |
| 0x21 | `masked_move(to, from, mask, hole)` | Copies the selected elements. |
| 0x22 | `masked_combine(operator, to, left, right, mask, hole)` | Applies an operator to the selected pairs. |
| 0x23 | `masked_combine_value(operator, to, left, value, mask, hole)` | The same, with a number on the right. |
| 0x24 | `masked_reduce(reduction, to, from, axes, mask, hole, empty)` | Folds the selected inputs. A total that has none becomes `empty`, even a sum or a count. |

The first eight set the register `to`. The others write the cells that it describes.

The operators, numbered from 0, are `add`, `subtract`, `multiply`, `divide`, `min`, `max`, `less` and `equal`, and the reductions are `sum`, `min`, `max`, `count` and `mean`. **Arithmetic and sums wrap at 64 bits.** Division rounds toward zero, and a comparison gives 1 or 0. A `count` is how many inputs a total has. A `mean` is their exact sum divided by that, rounded toward zero, so it never wraps.

In binary, an instruction is its opcode and then its fields. A register, an axis's number, an operator or a reduction takes a byte. Other numbers are in signed LEB128, and a list begins with its length in unsigned LEB128.

### Traps
An instruction traps in these cases:
- Its shapes don't match, even in a reduction, a mask or a `regroup`.
- Its slice, pick or window is out of range.
- It uses an empty register or an axis that isn't there, or lists an axis twice in a reduction.
- The view that it makes would reach outside memory, or have a negative count, or too many axes or elements.
- It's a `regroup`, and no start and strides could show the same cells, in the same order, in the new shape.
- Two elements of its destination are in the same cell, even if they're skipped.
- It divides by the number 0, or by an element that's 0 and isn't skipped.
- It asks for the minimum, maximum or mean of no elements, without a mask.

A trap, such as `:shape_mismatch` or `:out_of_range`, ends `run` with a `Trapped` that names the instruction. The ones before it stay done. src/trap.stet has the name of each trap.

### Regrouping
`regroup` splits axes, joins them, and adds or drops axes of 1. Its counts have the same limits as in `describe`, and their product has to be the source's number of elements. The result is a view of the same cells, so writing to it changes the source.

```stet
import harbor/fathom { Array, Machine }

fn main() {
  var machine = Machine.new()
  machine.load(0, Array { shape: [8], values: [500, 690, 910, 930, 510, 680, 920, 580] })
  machine.allocate(1, [1, 2])
  machine.run(fathom.encode([
    // The line is a grid of 2 by 4, which has 1 by 2 squares of 2 by 2.
    :regroup(to: 2, from: 0, counts: [1, 2, 2, 2]),
    :reduce(:min, to: 1, from: 2, axes: [1, 3]),
  ]))

  Console.print("{machine.read(1).values}")  // [500, 580]
}
```

**Not every view can take every shape.** A view has one stride for each axis, and `regroup` never moves an element. So it traps with `:needs_copy` if the elements wouldn't be evenly spaced along each new axis, as when a transposed grid, or the left half of a grid, becomes one line. To get that shape, `move` the view to an array that you've allocated, and regroup that. Splitting axes always works, and so does any regrouping of a whole array as it was loaded or allocated.

### Holes
A masked instruction skips an element if the view in `mask` equals `hole` at the same index, and otherwise selects it. So a grid can be its own mask, and a comparison's result works with a `hole` of 0. The mask has the destination's shape, or in a reduction the source's, and may overlap anything. A skipped element's cell is left as it was, and a zero among the divisors only traps if it's selected.

```stet
import harbor/fathom { Array, Machine }

const hole = -9999

fn main() {
  var machine = Machine.new()
  machine.load(0, Array { shape: [2, 3], values: [510, hole, 640, 585, hole, hole] })
  machine.allocate(1, [3])
  machine.run(fathom.encode([
    :masked_combine_value(:subtract, to: 0, left: 0, value: 20, mask: 0, hole: hole),
    :masked_reduce(:mean, to: 1, from: 0, axes: [0], mask: 0, hole: hole, empty: hole),
  ]))

  Console.print("{machine.read(1).values}")  // [527, -9999, 620]
}
```

### The core
The core sorts the axes by their place in memory, and merges those that continue each other, so a whole grid is one long inner loop. If a source overlaps the destination, the core walks upward or downward so as to read each cell before it's overwritten. If it can't show that either way is safe, it first copies that source aside. Inputs that show the same cells in the same order share one copy, whichever registers they're in. A large transpose goes in tiles, unless it has to be walked in one direction.

### Traffic
`machine.traffic` counts `reads` and `writes` in elements, the `temporary_writes` among those, and the `inner_loops` that were started. `take_traffic()` returns the counts and resets them.

In this table, N is the number of elements in the source or the mask, or for a fill in the destination, and S of them are selected. A reduction has T totals, F of which have a selected input, and it makes U updates. That's one for each selected input, or if whole inner loops go to one total, one for each loop, whatever it selects. So U is at most N, and at least 1 if any input is selected.

| Instruction | Reads | Writes | Temporary writes |
|-|-|-|-|
| `fill` | 0 | N | |
| `move`, `combine_value` | N | N | |
| `combine` | 2N, or to divide 3N | N | |
| `masked_fill` | N | S | |
| `masked_move`, `masked_combine_value` | N + S | S | |
| `masked_combine` | N + 2S, or to divide 2N + 3S | S | |
| `sum`, `min`, `max` | N + U | T + U | |
| `mean` | N + U + T | 2T + U | |
| `mean` with a huge input | 5N + U + 4T | 3N + U + 6T | 3N + 4T |
| `count` | 0 | T | |
| Masked `sum`, `min`, `max` | N + S + 2U + T + F | 3T + 2U + F | 2T + 2U |
| Masked `mean` | N + S + 2U + T + 2F | 3T + 2U + F | 2T + 2U |
| Masked `mean` with a huge input | 2N + 5S + 2U + 4T | 3S + 2U + 7T | 3S + 2U + 6T |
| Masked `count` | N + U + T + F | 2T + U + F | T + U |

- If a source or a mask is copied aside, each element of the copy adds a read and a temporary write, even a skipped one. A shared copy counts once. The copies take at most N elements for each different view that overlaps the destination, and an input that's the very same view as the destination is never copied.
- To find a zero before it writes anything, a division reads its divisors twice.
- If the range of addresses of a plain reduction's destination meets its source's, the T + U writes are temporary, and copying the totals out adds T reads and T writes. A `count` never needs that. A `mean` with a huge input has the temporary writes, but doesn't copy those totals out.
- A selected input is *huge* if it's further from 0 than (2^63 - 1) / (N / T), so that a sum of N / T like it might not fit in a cell. For the mean of a whole grid of 4000 × 4000, that's about 5.8 × 10^11. A mean that has met one starts again, with a tally and a sum of two cells for each total, in three temporary arrays. For that grid, it takes up to about ten times as long.
- A masked reduction always works in temporary arrays, so overlap costs it nothing more. It keeps a tally of each total's inputs, fills the destination with `empty`, and then writes the totals whose tally isn't 0. If N is 0, it only makes the T writes of that fill.

### Speed
These times are from bench/main.stet, for grids of 4000 × 4000 on one core of an AMD EPYC. They vary by about a fifth from run to run.

| Job | ms |
|-|-:|
| Sum a grid | 3 |
| Shift a grid in place | 6 |
| Add two grids | 10 |
| Copy a transpose | 16 |
| Mirror a grid in place | 18 |
| Least depth in each 3 × 3 window | 56 |

With a mask, adding two grids or finding the least depth in each 4 × 4 square takes up to about twice as long. Masked loops go an element at a time, so as not to touch the skipped ones.

### Memory
A broadcast or a window can have far more elements than memory has cells. So `read` fails with `:too_large_to_read` if a view has more than 2^24 elements and is also larger than memory. To choose another limit, write `read(register, limit: elements)`.

Likewise, `allocate` fails with `:too_large_to_allocate`, and changes nothing, if an array would have more than 2^28 elements, which take 2 GiB. For a higher or a lower limit, write `allocate(register, shape, limit: elements)`. The limit is for each call, and a host may still run out of memory below it. `load` has no limit.

If the host asks for more than it can hold, by `load`, `allocate` or `read`, its process stops. An instruction's temporary arrays can stop it too, since they may take three times as much room as the machine's memory, and that room is kept for later instructions. To check a destination whose axes weave through each other, an instruction briefly takes one more, of marks for up to about an eighth of memory's size.

`run` checks all of its code before any of it runs, and then decodes one instruction at a time. So beyond the machine's memory and its temporary arrays, it takes only a few kilobytes, however long or damaged the code is. `decode` returns a list, which may take about 24 times the code's size, even if the code is then refused.

### Untrusted code
The processor has no limit on time. 16 bytes of code can spend days reducing a huge broadcast, and enough of any instruction that writes can take as long. So if you don't trust the code, run it on a copy of the machine in `tasks.isolated`, with a limit on `cpu`.

```stet
import harbor/fathom { Array, Machine }
import tasks

// If the code is stopped, is malformed or traps, this fails and the machine is as it was.
fn run_untrusted(edit machine: Machine, code: [u8]) {
  machine = tasks.isolated(limits: tasks.Limits { cpu: :total(1s) }, () => {
    var draft = copy machine
    draft.run(code)
    draft
  })
}

fn main() {
  var machine = Machine.new()
  machine.load(0, Array { shape: [], values: [5] })
  run_untrusted(edit machine, fathom.encode([:fill(to: 0, value: 9)]))

  endless = fathom.encode([
    :fill(to: 0, value: 7),
    :broadcast(to: 1, from: 0, axis: 0, count: 1 << 48),
    :reduce(:min, to: 0, from: 1, axes: [0]),
  ])
  run_untrusted(edit machine, endless) catch tasks.StopReport(_) {
    Console.print("stopped")  // stopped
  }

  Console.print("{machine.read(0).values}")  // [9]
}
```

That copies the machine twice, so allow time and memory for it. Only a native build enforces the limit.

## Working on the package
Check a change with `stet prove --thorough`, and then `stet test --thorough --scripts`.

| Where | What's there |
|-|-|
| fathom.stet | The public functions, and the claims that callers can rely on. src/vocabulary.stet and src/traffic.stet define the terms of those claims. |
| src/view.stet | Views, and the claims about each way to reshape one. |
| src/instruction.stet, src/encoding.stet | The instructions, and their binary code. |
| src/memory.stet, src/reducing.stet | The steps of each elementwise instruction, and of each reduction. |
| src/nest.stet, src/overlap.stet | The planning of loops, and the choice of a direction or a copy. |
| src/kernel.stet, src/tallying.stet, src/averaging.stet | The loops, which count the traffic as they go. They keep some guards on indexes and overflow, though those are proved never to fail. |
| src/proofs/, proofs/ | Lemmas, and the proofs that `stet prove` has saved. |
| fathom.tests, src/*.tests | Tests that can see the private names of the module beside them. |
| tests/ | Tests that use the package as a caller does, with their helpers, the plain processor and the traffic formulas. The last two must never share code with what they check. |
| test/ | Scripts that build and run whole programs, outside the tests' sandbox. They have a folder of their own because `stet test --scripts` only looks in one that's named test/. |
| bench/ | main.stet times typical jobs, and masked_means.stet is what test/speed.sh runs. Time any change to a loop, since its speed can depend on where its code lands, even if its instructions are the same. |

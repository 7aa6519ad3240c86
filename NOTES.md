# Notes

## Open questions about the spec
- **What is a reading?** The spec gives no element type. A cell is a signed 64-bit integer, such as a depth in millimetres, so a sum is the same in whatever order the core walks a view. There are no floats.
- **Should overflow trap?** Arithmetic wraps in two's complement, as on most processors. To trap before any write, the core would have to read every operand twice.
- **What does "binary instructions" mean?** Both readings are met: instructions have a binary encoding, and `combine` takes two operands.
- **How small is a "small record"?** A descriptor has up to 8 axes.
- **How large a result may a program leave?** By default, `read` refuses a view that has over 2^24 elements and is also larger than memory, since a few bytes of code could otherwise fill the host's. So to read out all the 3 × 3 windows of a grid of over 1367 × 1367, a host has to pass a `limit`.
- **May a program use unlimited time?** There's no work budget, so a short program can spend days reducing a broadcast. The alternative is a limit on the elements that one `run` may read, with a trap for passing it. A program that ran for decades without `take_traffic` could take a count past 2^63, which panics.
- **Should memory have a largest size?** `allocate` takes any shape of up to 2^48 elements, and stops the host's process if that doesn't fit. No instruction can allocate, so only the host can cause this. The alternative is a capacity for each machine.

## Rules that must always hold
1. Slicing, transposing or otherwise reshaping a view never moves an element.
2. A reshaped view shows exactly the readings that I asked for.
3. An operation whose operands overlap gives exactly the result of reading all its inputs first.
4. Mismatched shapes or an out-of-range slice trap, and an instruction that traps has written nothing.
5. No view reaches outside memory, and no instruction writes outside its destination.
6. No program, however damaged, crashes the program that runs it.
7. The traffic counts are the elements that were really read and written, temporary copies included.

## Other rules
- A register starts empty, and using an empty one traps.
- Shapes have to match axis for axis. Nothing is broadcast unless the program says so.
- A slice's step is at least 1, and no position counts from the end. An empty slice may start just past the last element.
- A window's width is from 1 to the length of its axis.
- A view with no axes has one element. An empty view touches no memory, so it may start anywhere.
- `describe` stores 0 for a stride that's never followed, and for the start of an empty view.
- A view has at most 2^48 elements, with its empty axes counted as 1.
- A destination in which two elements share a cell traps, since one result would be lost.
- Division by zero traps. To find that out before writing, `combine` reads its divisors twice, and counts both.
- The sum of no elements is 0, and their minimum or maximum traps. So does an axis that's listed twice.
- A reduction keeps its running totals in memory, so clearing and updating them is traffic. They're in a temporary array if the destination's range of addresses meets the source's.
- A reduction updates a total once for each input, or once for a whole inner loop if all of that goes to one total.
- A cell that a source repeats counts as a read each time. `load`, `allocate`, `read` and an instruction that traps count for nothing.
- Temporary arrays can't be addressed, and their room is kept for later instructions. An instruction needs at most two, and neither is larger than memory.

# Notes

## Open questions about the spec
- Do the marks for a woven destination count among the temporary arrays of rule 14? To see whether axes that weave through each other repeat a cell, an instruction marks the cells that they reach. That takes up to about an eighth of the size of memory, whatever the code's length. It's freed at once, and isn't traffic. They're taken to count, since marking a fixed range at a time would make those instructions many times slower in a large memory, against rule 10.
- Is rule 10 meant to give way to rule 13? A plain `combine` of one overlapping view with itself now has less traffic than it had before there were masks. The ticket gives those lower counts as a case, so rule 10 has that one exception.

## Rules that must always hold
1. Slicing, transposing or otherwise reshaping a view never moves an element.
2. A reshaped view shows exactly the readings that I asked for.
3. An operation whose operands overlap gives exactly the result of reading all its inputs first.
4. Mismatched shapes or an out-of-range slice trap, and an instruction that traps has written nothing.
5. No view reaches outside memory, and no instruction writes outside its destination.
6. No program, however damaged, crashes the program that runs it.
7. The traffic counts are the elements that the emulated processor read and wrote, temporary copies included. They needn't equal the host's loads and stores.
8. What a source holds at a skipped element never changes a result or causes a trap, and a masked fill, move or combination leaves a skipped element's cell as it was.
9. The mask is an input like any other. However it overlaps the other operands, the result is that of reading them all first, and a trap leaves nothing written.
10. A program that ran before there were masks keeps its binary code, results, traffic and speed, and all that was proved of it stays proved. Its traffic is lower only where rule 13 saves a copy.
11. A regrouped view has exactly the shape that I gave, and reads out exactly its source's readings, in the same order.
12. A mean is the true mean of its selected inputs, rounded toward zero, whatever they hold and however the operands overlap.
13. No instruction copies the same view aside twice.
14. Beyond the machine's memory and its temporary arrays, running code takes at most the code's size again, plus a small fixed amount, however long or damaged it is.

## Other rules
- A cell is a signed 64-bit integer, and there are no floats. Arithmetic other than a mean wraps in two's complement, and never traps for overflow.
- Instructions are "binary" in both senses: they have a binary encoding, and `combine` takes two operands.
- A descriptor has up to 8 axes.
- By default, `read` refuses a view that has over 2^24 elements and is also larger than memory. A host can pass another `limit`.
- The processor has no budget of work, so only the host can limit its time. A traffic count that passes 2^63 panics, which would take decades.
- Memory has no capacity. `allocate` checks its shape as `describe` does, and only then its limit. An empty array has no elements, whatever its other counts, so only a negative limit refuses it.
- A register starts empty, and using an empty one traps.
- Shapes have to match axis for axis. Nothing is broadcast unless the program says so.
- A slice's step is at least 1, and no position counts from the end. An empty slice may start just past the last element.
- A window's width is from 1 to the length of its axis.
- `regroup` checks its source's register, then its counts as `describe` does, then that their product is the source's number of elements, and last that it needs no copy.
- `regroup` never copies. Whether it traps for needing a copy depends on where the elements are, and never on what they hold. A view with no elements never does.
- A view with no axes has one element. An empty view touches no memory, so it may start anywhere.
- `describe` stores 0 for a stride that's never followed, and for the start of an empty view.
- A view has at most 2^48 elements, with its empty axes counted as 1.
- A destination in which two elements share a cell traps, since one result would be lost.
- Division by zero traps. To find that out before writing, `combine` reads its divisors twice, and counts both.
- Without a mask, the sum or the count of no elements is 0, and their minimum, maximum or mean traps.
- A reduction traps if an axis is listed twice.
- A mask skips the elements at which it equals `hole`. It has the destination's shape, or in a reduction the source's, and may be any view.
- With a mask, a zero in a grid of divisors traps only if it's selected. Dividing by the number 0 always traps, and so does a destination that repeats a cell.
- A masked total that has no selected input becomes `empty`, even a sum or a count.
- A mask is checked after the other operands, and before any divisor. That decides which trap is reported if there are two.
- A reduction keeps its running totals in memory, so clearing and updating them is traffic. They're in a temporary array if it's masked, if the destination's range of addresses meets the source's, or if it's a mean that starts again for a huge input.
- A reduction updates a total once for each selected input, or once for a whole inner loop if all of that goes to one total.
- Two inputs are the same view if they show the same cells in the same order, even if they differ in a stride that's never followed.
- An operand that's the very same view as the destination of a fill, move or combination is never copied. A source that is copied is copied whole, with its skipped elements.
- A cell that a source repeats counts as a read each time. `load`, `allocate`, `read` and an instruction that traps count for nothing.
- Temporary arrays can't be addressed, and their room is kept for later instructions. An instruction needs at most three, and none is larger than memory.

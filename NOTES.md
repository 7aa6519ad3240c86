# Notes

## Rules that must always hold
1. Slicing, transposing or otherwise reshaping a view never moves an element.
2. A reshaped view shows exactly the readings that were asked for. A regrouped one has exactly the shape that was given, and its source's readings in the same order.
3. An operation whose operands overlap gives exactly the result of reading all its inputs first. A mask is an input like any other.
4. Mismatched shapes or an out-of-range slice trap, and an instruction that traps has written nothing, masked or not.
5. No view reaches outside memory, and no instruction writes outside its destination.
6. No program, however damaged, crashes the program that runs it.
7. The traffic counts are the elements that the emulated processor read and wrote, temporary copies included. They needn't equal the host's loads and stores.
8. What a source holds at a skipped element never changes a result or causes a trap, and a masked fill, move or combination leaves a skipped element's cell as it was.
9. A mean is the true mean of its selected inputs, rounded toward zero, whatever they hold.
10. No instruction copies the same view aside twice.
11. Beyond the machine's memory and its temporary arrays, running code takes at most the code's size again, plus a small fixed amount, however long or damaged it is. The marks that check a woven destination count among the temporary arrays.

## Other rules
**Views**
- A register starts empty.
- A view has at most 2^48 elements, with its empty axes counted as 1.
- A view with no axes has one element. An empty view touches no memory, so it may start anywhere.
- `describe` stores 0 for a stride that's never followed, and for the start of an empty view.
- A slice's step is at least 1, and no position counts from the end. An empty slice may start just past the last element.
- A window's width is from 1 to the length of its axis.
- Regrouping a view that has no elements never needs a copy.

**Arithmetic**
- Shapes have to match axis for axis. Nothing is broadcast unless the program says so.
- Without a mask, the sum or the count of no elements is 0.

**Which trap is reported, if there are two**
- `allocate` checks its shape as `describe` does, and only then its limit.
- `regroup` checks its source's register, then its counts as `describe` does, then that their product is the source's number of elements, and last that it needs no copy.
- A mask is checked after the other operands, and before any divisor.

**Memory and traffic**
- Memory has no fixed capacity. An empty array has no elements, whatever its other counts, so only a negative limit keeps it from being allocated.
- A cell that a source repeats counts as a read each time. `load`, `allocate` and `read` count for nothing, and nor do the marks that check a woven destination.
- Temporary arrays can't be addressed. Apart from those marks, an instruction needs at most three, and none is larger than memory.

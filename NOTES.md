# Notes

## Open questions about the spec
- **What is a reading?** The spec gives no element type. A cell is a signed 64-bit integer, such as a depth in millimetres, so a sum is the same in whatever order the core walks a view. There are no floats.
- **Should overflow trap?** Arithmetic wraps in two's complement, as on most processors. To trap before any write, the core would have to read every operand twice.
- **What does "binary instructions" mean?** Both readings are met: instructions have a binary encoding, and `combine` takes two operands.
- **How small is a "small record"?** A descriptor has up to 8 axes.

## Rules that must always hold
1. Slicing, transposing or otherwise reshaping a view never moves an element.
2. A reshaped view shows exactly the readings that I asked for.
3. An operation whose operands overlap gives exactly the result of reading all its inputs first.
4. Mismatched shapes or an out-of-range slice trap, and an instruction that traps has written nothing.
5. No view reaches outside memory, and no instruction writes outside its destination.
6. No program, however damaged, crashes the program that runs it.
7. The traffic counts are the elements that were really read and written, temporary copies included.

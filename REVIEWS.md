# Reviews

## 2027-01-09, after `regroup` was added
**No bug found.**

### What I tried
All of it went through a built program that added the package with `stet add`.
- 4.5 million random instructions of all 18 kinds, against a separate model with its own encoder. They had overlapping, reversed, woven and empty views, up to 8 axes, many ties and extreme numbers. Another 8,000 ran on grids large enough for tiles. Memory, the views that were read, the kind of trap and the elementwise traffic (less its copies) always agreed.
- 284,000 instructions, of which two in five had a byte changed or added, or were cut short. Also overlong numbers and false list lengths. None crashed.
- The limits: views of 2^48 elements, empty views with huge strides, and `read` at 2^24 elements and one more.
- Times for about 16 million elements in nine shapes: transposing, dividing in place with a mask, reducing and reading. The slowest took under a second. Sparse woven destinations, 600,000 loads and allocations, and a program of 300,000 instructions were quick too.
- Every kind of reduction, plain and masked, of a broadcast of 2^48 elements in `tasks.isolated`. A `cpu` limit of 200 ms stopped each on time, as the README advises, apart from the plain `count`, which ends at once.
- The README's three examples print what it says, and the demo and the benchmark run.

### For the owner to decide
README.md or NOTES.md already gives each of these, so none counts as a bug.
1. **A mean can be wrong with no warning, though the true mean fits in a cell.** It divides the wrapped sum. Six readings of 1799000000000000000, which is about today in nanoseconds, have a mean of -1275457345618258602. Depths are far too small for this, but a logger's timestamps aren't. Should a mean be exact, or trap?
2. **`regroup` refuses some views that its ticket doesn't exempt.** Take a grid with rows [1, 2, 3] and [4, 5, 6]. Its transpose, the grid upside down, and its first two columns each trap with `:needs_copy` on becoming one line. So a flipped or cropped chart can't go straight to the plotter, and only the host can allocate room for the copy. This is the open question in NOTES.md.
3. **One instruction can make the host hold four times the machine's memory, and the room is kept.** On a grid of 4000 x 4000, a `masked_combine` into the grid, with its transpose as both sources and the mask, copied that one view three times. The process grew from 123 MiB to 490 MiB. The library has no limit on that room, and no call that releases it.
4. **Too large an `allocate` stops the host's process, and can't be caught as a trap.** The shape [2^48] ended it with "The program ran out of memory". That matters if a host takes a shape from a file's header.
5. **A few bytes of code can run for days.** Summing a broadcast of 2^30 elements took 0.3 s, and finding its least took 0.8 s, so 2^48 would take one to three days. The README's advice on untrusted code works, but `run` has no limit of its own.

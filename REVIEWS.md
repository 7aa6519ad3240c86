# Reviews

## 2027-01-09, after `regroup` was added
**No bug found.**

### What I tried
All of it went through a built program that added the package with `stet add`.
- 4.5 million random instructions of all 18 kinds, against a separate model with its own encoder. They had overlapping, reversed, woven and empty views, up to 8 axes, many ties and extreme numbers. Another 8,000 ran on grids large enough for tiles. Memory, the views that were read, the kind of trap and the elementwise traffic (less its copies) always agreed.
- 284,000 instructions, of which two in five had a byte changed or added, or were cut short. Also overlong numbers and false list lengths. None crashed.
- The limits: views of 2^48 elements, empty views with huge strides, and `read` at 2^24 elements and one more.
- Times for about 16 million elements in nine shapes: transposing, dividing in place with a mask, reducing and reading. The slowest took under a second. Sparse woven destinations, 600,000 loads and allocations, and a program of 300,000 instructions were quick too.
- Every kind of reduction, plain and masked, of a broadcast of 2^48 elements in `tasks.isolated`. A `cpu` limit of 200 ms stopped each on time, as the README advises, apart from the plain `count`, which ends at once.
- The README's three examples print what it says, and the demo and the benchmark run.

### For the owner to decide
README.md or NOTES.md already gives each of these, so none counts as a bug.
1. **A mean can be wrong with no warning, though the true mean fits in a cell.** It divides the wrapped sum. Six readings of 1799000000000000000, which is about today in nanoseconds, have a mean of -1275457345618258602. Depths are far too small for this, but a logger's timestamps aren't. Should a mean be exact, or trap?
2. **`regroup` refuses some views that its ticket doesn't exempt.** Take a grid with rows [1, 2, 3] and [4, 5, 6]. Its transpose, the grid upside down, and its first two columns each trap with `:needs_copy` on becoming one line. So a flipped or cropped chart can't go straight to the plotter, and only the host can allocate room for the copy. This is the open question in NOTES.md.
3. **One instruction can make the host hold four times the machine's memory, and the room is kept.** On a grid of 4000 x 4000, a `masked_combine` into the grid, with its transpose as both sources and the mask, copied that one view three times. The process grew from 123 MiB to 490 MiB. The library has no limit on that room, and no call that releases it.
4. **Too large an `allocate` stops the host's process, and can't be caught as a trap.** The shape [2^48] ended it with "The program ran out of memory". That matters if a host takes a shape from a file's header.
5. **A few bytes of code can run for days.** Summing a broadcast of 2^30 elements took 0.3 s, and finding its least took 0.8 s, so 2^48 would take one to three days. The README's advice on untrusted code works, but `run` has no limit of its own.

## 2027-01-09, a second look at the same code
**No bug found.**

### What I tried
I looked where the review above didn't, again through a program that added the package with `stet add`.
- The traffic counts against real memory accesses, which README.md says that nothing checks. I traced every load and store of 4,000 random instructions under valgrind. None wrote a cell outside its destination, wrote a skipped element's cell, or wrote anything before a trap. Unless it copied an operand aside, no masked instruction read a skipped source. The counts are in item 3 below.
- 320,000 random instructions against a new model, with loads, allocations, and copies of the machine saved and swapped back between them, so that old temporary arrays were lying about. Memory, the position of a trap, and the README's traffic table, now with reductions and temporary writes, always agreed. Nothing ran after a trap, or in a program whose last byte was bad. They were shared among a plain build, a `--dev` build and valgrind's processor.
- 20,000 shifts in place, plain and masked, on transposed, reversed and stepped views of up to 5 axes. None made a copy, and each whole array took one inner loop.
- 160,000 instructions in chains on empty views with huge counts, with each view read and measured. None panicked.
- Small instructions in a memory of 100 cells and of 50 million, also between loads and allocations. The size of memory made no real difference. Reversing all the axes of 16 million elements, with up to 8 axes, took at most 1.2 s in any instruction that I tried.
- `stet release` passes for the package, and for the program that imports it. I checked the demo's charts by hand.

I didn't try a JavaScript or Wasm build, or another kind of processor.

### For the owner to decide
The five above still stand. These three add to gaps that README.md names, so none counts as a bug.
1. **The README's first advice on untrusted code doesn't limit time.** It says to look at the size of each reduction. On a grid of 4000 x 4000 in register 0, take `transpose(1, 0, 0, 1)` and then 146 of `masked_combine(:min, 0, 1, 1, 1, 0)`. That's 1,027 bytes with no reduction, and it ran for 30 s, so a megabyte would take about eight hours. Should the advice limit the code's length too? Its other way, a `cpu` limit, doesn't have this gap.
2. **Decoding takes up to about 24 times the code's size in memory, even if the code is then refused.** Ten million `move`s and a last byte of 0xff, 30 MB in all, raised the process's peak by about 490 MiB before they were called malformed. One `regroup` with 30 million counts of 1 raised it by about 720 MiB before it trapped. So a gigabyte of bad code could exhaust a host. README.md doesn't list this among the things that can, and its advice on untrusted code begins with `decode`.
3. **The traffic counts are the emulated processor's, and aren't always the host's loads and stores.** Of the 3,871 traced instructions that didn't trap, 2,990 matched exactly, once the temporary room had been made. Of the rest, `min`, `max` and a few divisions loaded up to twice as much as they counted, as when a `combine_value` with `min` on 3 elements counted 3 reads and made 6. Some broadcasts loaded less, and some masked reductions stored more to their temporary arrays. That only matters if "really read and written", in rule 7 of NOTES.md, is meant of the host.

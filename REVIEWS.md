# Reviews

## 2027-01-07, at a556c46
**No bug found.** I tried these, from programs that import the package:
- 4.2 million random calls of every kind on 1,409 arenas of 0 to 8,300 pages, against a separate model written from README.md and NOTES.md. They had sizes at each edge and up to 2^56, hints at both ends of Int, and 9,500 gathers that ran out of space. Every address, failure, total and meter count agreed, and so did each arena's final bytes.
- Large jobs: one block resized to fill a 16 GB arena, up to 1,000 arrays growing side by side, a gather of 1.4 million mixed blocks, 3 million metered pages at five strides, and 20 million resets. Each took under 2 s.
- The real addresses of 80 arenas of 1 to 16,384 pages, half of them copies. All began on a line boundary.
- README.md's two whole programs, the demo and bench/main.stet, which give about what it says. `claim never panics` on a caller, `stet prove deps` and a release all pass in an importing program.

### For the owner to decide
These are as documented, but could hurt a user. Arenas have 32 spare lines unless it says otherwise.
1. **A stale address can free someone else's block.** In one page, request 16, and 16 near 0. Resize 0 to 24, which moves it to 32. A request of 16 near 16 now gets 0, and freeing the first block by its old address frees that one, with no failure. One link that's missed after a resize, a move or a gather is enough.
2. **A resize can be out of space though the bytes after the block are free.** In one page with no spare lines, request 48, 16 near 0, 8, 56 near 64, and 3968. Free 64. Resizing 48 to 24 fails, since it would straddle two lines. The ticket's wording would let it grow, and SPEC.md wouldn't. This is the open question in NOTES.md.
3. **A resize can't slide back over its own place.** In four pages, request 4096 and 12,288, and free 0. Resizing 4096 to 16,384 is out of space, though it's the only block. Gathering it first would move it to 0.
4. **A gather copies even the blocks that stay.** Gathering one 2 GB block that had never been written, with `eager_limit: 0`, returned the same address after 3 s, and took 4.1 GB of memory. Running out of memory stops the program, with no failure to catch. The copy was allowed, but half of that is the arena's own pages, which it writes for the first time.
5. **Growing shows another block's old bytes.** Request 16, and 16 near 0. Fill and free the second, and resize 0 to 32. Its new half has the freed block's bytes.

Already settled, and still so: a 1 MB arena refuses a page after 8,161 unhinted blocks of 8 bytes, a gather of mixed sizes can run out of space, and an arena's pages are rarely the processor's (4 of the 80 were).

## 2027-01-07, again, at 7966a75
**No bug found.** I looked where the first review didn't:
- Larger arenas: 746,000 random calls on 56 arenas of up to 4.2 million pages (16 GB), against a new model that keeps only a list of blocks. Blocks ended on and beside the edges of both trees' groups, and wrong addresses included live ones plus 2^32, 2^38 and 2^53. Every address, failure message and total agreed, and each block kept its first and last words.
- Other builds: those calls give the same answers with `--dev`, `--min` and `--no-avx512`, and as JavaScript in the arenas of up to 16,385 pages. The package's tests pass as JavaScript and as Wasm. I couldn't run an ARM build.
- Callers: four cores making 3 million calls on one arena behind a lock, a queue that 20 million nodes pass through, editing a copy of an arena, and allocating after overwriting all of `memory()`. The compiler refuses to keep `bytes` or `memory()` across a call that changes the arena.
- The tickets' "existing calls keep their speed": bench/load.stet takes 7,293 million instructions now, as it did before moving and before resizing were added.
- Memory, which no test checks: a new arena on both sides of `eager_limit`, its records (3.4%), and ten gathers of 4 million blocks all take what README.md says.
- The meter: touches at and across 2^56, and one of 128 GB followed by a million resets.

### For the owner to decide
These follow the documented rules, but could hurt a user. They add to the five above.

6. **A gather can scatter a structure that was already packed.** It takes the first gaps, though its own old place is better, and gathering again doesn't help. In 65 pages with no spare lines, request 64, and 4032 near it, 64 times. Build a list of 256 nodes of 16 bytes, each hinted at the one before, and free the 64-byte blocks. The list is in 1 page, and after a gather it's in 64. With 32 spare lines it's milder. In 256 pages, request 1984, and 2112 near it, 100 times. Build such a list of 2,000 nodes, and free the 2112-byte blocks. A gather takes it from 8 pages to 16.
7. **An address from one arena can free a block in another.** Request 16 in one new arena and 100 in a second. Both get 0, so giving the first block to the second arena's `free` frees the other, with no failure.
8. **Some sizes use only half of an arena.** Requests of 33, 65, 2049 or 4097 bytes, each hinted at the one before, fill 256 pages when they total 50 to 52% of it. So README.md's "about twice what it will hold" leaves no room for hints at those sizes.
9. **`eager_limit: 0` doesn't allow an arena larger than the machine's memory.** With 24 GB and Linux's default settings, an unwritten arena of 16 GB takes 557 MB, but making one of 32 GB stops the program, with no failure to catch. The system refuses a plain mapping of that size too.
10. **A wrong number for the meter stops the program.** `touch(-1, 16)` panics, though -1 is README.md's end of a list, and the arena's calls accept it as an address. `touch(0, 1 << 56)` is in range, but keeps a record of each page. Allowed 6 GB, it ran out of memory after 20 s.

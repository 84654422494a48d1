# Reviews

## 2027-01-07, at a556c46
**No bug found.** I tried these, from programs that import the package:
- 4.2 million random calls of every kind on 1,409 arenas of 0 to 8,300 pages, against a separate model written from README.md and NOTES.md. They had sizes at each edge and up to 2^56, hints at both ends of Int, and 9,500 gathers that ran out of space. Every address, failure, total and meter count agreed, and so did each arena's final bytes.
- Large jobs: one block resized to fill a 16 GB arena, up to 1,000 arrays growing side by side, a gather of 1.4 million mixed blocks, 3 million metered pages at five strides, and 20 million resets. Each took under 2 s.
- The real addresses of 80 arenas of 1 to 16,384 pages, half of them copies. All began on a line boundary.
- README.md's two whole programs, the demo and bench/main.stet, which give about what it says. `claim never panics` on a caller, `stet prove deps` and a release all pass in an importing program.

### For the owner to decide
These are as documented, but could hurt a user. Arenas have 32 spare lines unless it says otherwise.
1. **A stale address can free someone else's block.** In one page, request 16, and 16 near 0. Resize 0 to 24, which moves it to 32. A request of 16 near 16 now gets 0, and freeing the first block by its old address frees that one, with no failure. One link that's missed after a resize, a move or a gather is enough.
2. **A resize can be out of space though the bytes after the block are free.** In one page with no spare lines, request 48, 16 near 0, 8, 56 near 64, and 3968. Free 64. Resizing 48 to 24 fails, since it would straddle two lines. The ticket's wording would let it grow, and SPEC.md wouldn't. This is the open question in NOTES.md.
3. **A resize can't slide back over its own place.** In four pages, request 4096 and 12,288, and free 0. Resizing 4096 to 16,384 is out of space, though it's the only block. Gathering it first would move it to 0.
4. **A gather copies even the blocks that stay.** Gathering one 2 GB block that had never been written, with `eager_limit: 0`, returned the same address after 3 s, and took 4.1 GB of memory. Running out of memory stops the program, with no failure to catch. The copy was allowed, but half of that is the arena's own pages, which it writes for the first time.
5. **Growing shows another block's old bytes.** Request 16, and 16 near 0. Fill and free the second, and resize 0 to 32. Its new half has the freed block's bytes.

Already settled, and still so: a 1 MB arena refuses a page after 8,161 unhinted blocks of 8 bytes, a gather of mixed sizes can run out of space, and an arena's pages are rarely the processor's (4 of the 80 were).

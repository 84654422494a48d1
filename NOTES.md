# Notes

## Open questions about the spec
None.

## Rules that must always hold
1. No two live blocks share a byte. Each is inside the arena and as large as I asked, and one that's no larger than a line never straddles two, even after it has been moved, gathered or resized.
2. If my hint's line has a fitting spot, my new block goes in that line. If not, and my hint's page has one, it goes in that page.
3. A new block of up to a page that has no hint is placed with room for its relatives, if the arena has room to leave.
4. My request is out of space only if there's no fitting spot anywhere, whatever hint I gave. So is my resize, with the block's own place counted as free. A gather of blocks that all have one rounded size never is.
5. A call that fails changes nothing that I can observe, then or later. Nor does a gather that leaves its blocks alone because their spread would be larger.
6. Shrinking a live block never fails and never moves it.
7. A gather never leaves my blocks in more lines and pages, added together, than it found them in.
8. A move, a gather or a resize changes only the blocks that I named. They keep their bytes, even where old and new places overlap, and only a resize changes a size. It keeps the bytes up to the smaller of the two rounded sizes.
9. A move, a gather or a resize writes nothing but the copies of the blocks that move. A block that keeps its address is neither copied nor written.
10. Placing, moving or resizing a block takes bounded work, apart from copying it, and so does each block of a gather, whether it moves, stays or runs out of space. The bound is on the worst case, and grows only with the logarithm of the page count: not with how full or fragmented the arena is, the size of the request, or the number, pages and order of my blocks. A meter that I call myself isn't under it.
11. Neither a move nor a resize uses my program's heap. A gather may borrow a copy of the blocks that move, and otherwise only memory in proportion to the number of blocks.
12. The meter counts each line and each page that I touched exactly once.

## Other rules
- Up to 32 small unhinted blocks share a page's 32 spare lines, and one's relatives can take them all. A block that's larger than a page leaves none.
- A request for 0 bytes gets a block of 8, so that it has an address of its own.
- A negative or odd number is never a block's address, so one can stand for "no link".
- A block's place isn't cleared when it's freed, left or reused.
- When two lines are equally near the hint, the later one is used.
- Touching 0 bytes counts nothing on the meter.

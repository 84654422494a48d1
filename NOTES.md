# Notes

## Open questions about the spec
None.

## Rules that must always hold
1. No two live blocks share a byte, and each is inside the arena and as large as I asked, even after it has been moved or resized.
2. If my hint's line has a fitting spot, my new block goes in that line. If not, and my hint's page has one, it goes in that page.
3. A block no larger than a line never straddles two, even after it has been moved or resized.
4. My request for a new block fails only if there's no fitting spot anywhere, whatever hint I gave, and then nothing changes.
5. A new block of up to a page that has no hint is placed with room for its relatives, if the arena has room to leave.
6. Placing or moving a block takes bounded work, however full or fragmented the arena is. So does a resize, apart from copying a block that moves.
7. The meter counts each line and each page that I touched exactly once.
8. After a move or a gather, each of my blocks, named or not, has its size and all of its bytes as before, and only the named ones have new addresses. That holds even where old and new places overlap.
9. A move or a gather that fails changes nothing that I can observe, then or later. Nor does a gather that leaves its blocks alone because their spread would be larger.
10. Neither a move nor a gather writes outside the blocks' new places, and a block that keeps its address is neither copied nor written.
11. A gather of blocks that all have one rounded size never runs out of space.
12. Neither a move nor a resize uses my program's heap. A gather may borrow a copy of the blocks that move, and otherwise only memory in proportion to the number of blocks.
13. A resized block keeps its bytes, up to the smaller of its old and new rounded sizes, even where its old and new places overlap, and no other block changes.
14. Shrinking a live block never fails and never moves it.
15. A resize that fails changes nothing.
16. A resize writes nothing but the copy of a block that moves.
17. A gather never leaves my blocks in more lines and pages, added together, than it found them in.
18. A resize is out of space only if the new size would fit nowhere, even with the block's own place free.
19. Each block of a gather takes bounded work, apart from copying it, whichever pages my blocks are in and however I order them. That holds whether they move, stay or run out of space.

## Other rules
- A *fitting spot* for a block of up to a line is enough free 8-byte words in a row inside one line. A larger block takes whole lines inside one page, and one that's larger than a page takes whole pages. So a 72-byte block needs two empty lines in a row.
- A *bad hint* is any number that isn't the address of a live block: a freed block, the middle of a block, or a place outside the arena.
- *Bounded work* may read a few pages' masks, and walk trees whose height is the logarithm of the page count. It's a limit on the worst case, and doesn't grow with the number of blocks or the size of the request. A meter that I call myself isn't under it.
- Spare lines aren't reserved: up to 32 small unhinted blocks share a page's last 32 lines, and one's relatives can take them all. A block that's larger than a page leaves none.
- A request for 0 bytes gets a block of 8, so that it has an address of its own.
- Address 0 is a real block. A negative or odd number never is, so one can stand for "no link".
- A new arena is all zeros, but a block's place isn't cleared when it's freed, left or reused.
- An address doesn't remember its block. Once another block starts at an address that was freed or left, the address names that one, in every call.
- When two lines are equally near the hint, the later one is used.
- Touching 0 bytes counts nothing on the meter.

# Notes

## Open questions about the spec
- **How large are a line and a page?** The spec doesn't say. They're fixed at 64 and 4,096 bytes.
- **Does a page have to be one of the processor's?** Pages are counted from the start of the arena, which Stet can't align, so one may lie across two real pages. The demo's hinted search touches 3.7 pages by the meter, but 5.6 real ones if the arena starts in the middle of a page. The alternative is to get the memory from foreign code.
- **What is a "fitting spot"?** For a block of up to a line, it's enough free 8-byte words in a row inside one line. A larger block takes whole lines inside one page, and one that's larger than a page takes whole pages. So a 72-byte block needs two empty lines in a row.
- **What is a "bad hint"?** It's taken to be any number that isn't the address of a live block: a freed block, the middle of a block, or a place outside the arena. It counts as no hint.
- **How bounded is "bounded work"?** Placing a block beside its hint looks at one page's masks. Finding another page, and recording what room is left, walk trees whose height is the logarithm of the page count. Nothing grows with the number of blocks or the size of the request.
- **How much room should an unhinted block leave?** The rest of its line, and 32 empty lines after it in its page. The caller can choose another number of lines. They aren't reserved: up to 32 small unhinted blocks share a page's last 32 lines, and one's relatives can take them all. The alternative is to keep lines for each block, as `spare_lines: 63` does with a page each. A block that's larger than a page fills its own pages, so it leaves none.
- **May leaving room cost a later request its spot?** It does now. After 16,384 unhinted blocks of 8 bytes, a 1 MB arena is an eighth full and refuses 64 bytes. It refuses a whole page from a sixteenth full. The alternative is to pack unhinted blocks together once empty pages run low, which leaves their relatives less room.

## Rules that must always hold
1. No two live blocks share a byte, and each is inside the arena and as large as I asked.
2. If my hint's line has a fitting spot, my block goes in that line. If not, and my hint's page has one, it goes in that page.
3. A block no larger than a line never straddles two.
4. My request fails only if there's no fitting spot anywhere, whatever hint I gave, and then nothing changes.
5. A block of up to a page that has no hint is placed with room for its relatives, if the arena has room to leave.
6. Placing a block takes bounded work, however full or fragmented the arena is.
7. The meter counts each line and each page that I touched exactly once.

## Other rules
- A request for 0 bytes gets a block of 8, so that it has an address of its own.
- Address 0 is a real block. A negative or odd number never is, so one can stand for "no link".
- A new arena is all zeros, but a block isn't cleared when it's freed or reused.
- An address doesn't remember its block. Once a new block starts at a freed address, the address names that one, as a hint and to `free`.
- When two lines are equally near the hint, the later one is used.
- Touching 0 bytes counts nothing on the meter.

# nearby
An allocator that places a block in the same cache line as a related block, or else in the same page.

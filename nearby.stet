// An allocator that keeps linked structures close together.

pub module

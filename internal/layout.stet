// The units that memory is handed out in, and how a request is rounded up to them.

pub const word_size = 8
pub const line_size = 64
pub const page_size = 4096

pub const words_per_line = line_size / word_size
pub const lines_per_page = page_size / line_size
pub const words_per_page = page_size / word_size

// How many words a block of `size` bytes takes. Even an empty block takes one, so that it has an
// address of its own.
pub inline fn footprint(size: Size) -> Int {
  if size <= line_size {
    (max(size, 1) + word_size - 1) / word_size
  } else if size <= page_size {
    size.ceil_div(line_size) * words_per_line
  } else {
    size.ceil_div(page_size) * words_per_page
  }
}

expect [0, 1, 8, 9, 64].map(size => footprint(size)) == [1, 1, 1, 2, 8]
expect [65, 128, 129, 4096].map(size => footprint(size)) == [16, 16, 24, 512]
expect [4097, 8192, 8193].map(size => footprint(size)) == [1024, 1024, 1536]

// The first word, from this one on, at which a block with this footprint may start.
pub inline fn next_start(word: Size, words: Size) -> Int {
  claim if may_lie_at(0, words) { is_next_start(result, word, words) }

  if word % words_per_line + words <= words_per_line { return word }
  next_line = word.round_up(words_per_line)
  if next_line % words_per_page + words <= words_per_page { return next_line }
  word.round_up(words_per_page)
}

expect [2, 3, 8, 504, 512, 1024].map(words => next_start(6, words)) == [6, 8, 8, 8, 512, 512]
expect [1, 8, 512, 1024].all(words => next_start(512, words) == 512)

// What the records say about a word. A block is a `first` word, and all the `later` ones after it.
pub type Mark = free | first | later

// The mark of the word that's this far into a block.
pub spec fn block_mark(offset: Int) -> Mark {
  if offset == 0 { :first } else { :later }
}

// Whether a block of up to a page may start at this word. One that's shorter than a line stays
// inside a line, and any other takes whole lines of one page.
pub spec fn may_start_at(word: Int, words: Int) -> Bool {
  if words < 8 {
    words >= 1 and word % 8 + words <= 8
  } else {
    word % 8 == 0 and words % 8 == 0 and word % 512 + words <= 512
  }
}

// The same, for a block of any size. One that's larger than a page takes whole pages.
pub spec fn may_lie_at(word: Int, words: Int) -> Bool {
  if words <= 512 { may_start_at(word, words) } else { word % 512 == 0 and words % 512 == 0 }
}

// Whether `start` is the first word, from this one on, at which a block may lie.
pub spec fn is_next_start(start: Int, word: Int, words: Int) -> Bool {
  word <= start < word + 512
    and may_lie_at(start, words)
    and every earlier in word..start { not may_lie_at(earlier, words) }
}

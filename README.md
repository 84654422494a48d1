# nearby
An allocator that keeps linked structures close together. A request may name a block that will be visited along with the new one, and the new block goes in the same cache line (64 bytes), or else in the same page (4,096 bytes). A block without a hint leaves room for its future relatives, and a meter counts the lines and pages that a traversal touches. Blocks can be resized, and those that have drifted apart can be moved or gathered together again.

Add it to your program with `stet add PATH/TO/THIS/FOLDER local/nearby`.

```stet
import local/nearby { Arena, Meter }

fn main() {
  var arena = Arena.new(256)  // 256 pages, which is 1 MB
  parent = arena.allocate(24)
  stranger = arena.allocate(24)
  child = arena.allocate(24, near: parent)
  Console.print("{parent} {stranger} {child}")  // 0 64 24

  // An address is a position in the arena's memory, so a block can store a link to another.
  arena.memory().store_le64(parent, u64(child))

  var meter = Meter.new()
  for node in [parent, child] { meter.touch(node, 24) }
  Console.print("{meter.lines} line, {meter.pages()} page")  // 1 line, 1 page

  arena.free(child)
}
```

| Call | What it does |
|-|-|
| `Arena.new(page_count, spare_lines = 32, eager_limit = 1 << 30)` | Makes an arena, which never grows. `spare_lines` is from 0 to 63. Its records take under 4% more memory. |
| `allocate(size, near = none)` | Returns a block's address, or fails with `OutOfSpace` if it fits nowhere. |
| `free(address)` | Gives a block back, or fails with `NotABlock` if no live block starts there. |
| `resize(address, size)` | Gives a block a new size, in place if it can, and returns its address afterward. It can fail with `NotABlock` or `OutOfSpace`. |
| `move(address, near)` | Moves a block to its hint's line or page if it can, and returns its address afterward. It fails as `free` does. |
| `gather(addresses)` | Places the listed blocks one after another, unless that would spread them out, and returns their addresses afterward. It can fail with `NotABlock`, `RepeatedBlock` or `OutOfSpace`. |
| `bytes(address)`, `size_of(address)` | A live block's bytes, to read or write, and its rounded size. They're none for any other address. |
| `memory()` | All of the arena's bytes. It doesn't check that a block is live, so it's the fast way to traverse. |
| `bytes_in_use`, `largest_fit()` | The total size of the live blocks, and the largest request that would succeed. |
| `Meter.new()`, `touch(address, size)`, `reset()` | Records a traversal's reads and writes. |
| `lines`, `pages()` | How many different lines and pages the meter has seen. |

A meter keeps its pages in a hash table. A touch is fast on average, but pages that were chosen to collide can make each one take time in proportion to the pages that it has seen. None of the arena's calls uses a meter.

## Where a block goes
A size is rounded up to a multiple of 8 bytes. Above a line it's rounded to whole lines, and above a page to whole pages. The block then takes the first of these that it fits:
1. The line in which the hinted block starts.
2. That block's page: the nearest empty line, or if there's none, the nearest line with room.
3. The first empty line that has `spare_lines` more empty ones after the block, or else an empty page. Blocks with no hint or a bad one start here.
4. The largest gap in the arena.

A block that's larger than a page takes the first run of empty pages that's long enough.

Hints can only help while there's room, so give an arena about twice what its blocks really take. That's more than you ask for, since a size is rounded, and the end of a line or page may be too short for another block like it:

| Request | Round it up to | The block really takes | For example |
|-|-|-|-|
| Up to 64 bytes | A multiple of 8 | 64 bytes, divided by how many fit whole in a line | 24 takes 32, and 33 takes 64 |
| Up to 4,096 | A multiple of 64 | 4,096 bytes, divided by how many fit whole in a page | 65 takes 128, and 2,049 takes 4,096 |
| More | A multiple of 4,096 | That rounded size | 4,097 takes 8,192 |

So for 10,000 blocks of 33 bytes, count 640,000 bytes, and make about 313 pages. `bytes_in_use` counts the rounding but not those ends, which only smaller blocks can use.

Many small blocks without hints spread over the whole arena before they share lines, which can leave no room for a large block. Small unrelated blocks pack tightly if each is hinted at the one before.

Lines and pages are counted from the start of the arena's memory, and Stet has no way to ask for its alignment. Measured on Linux, lists of a page or more started on a line boundary but not on a page boundary. So an arena's line is a real cache line, while its page may lie across two of the processor's.

## Resizing
`resize` rounds the new size as `allocate` does.
- A block whose rounded size is the same or smaller stays where it is, and the bytes that it gives up become free.
- One that's larger grows where it is if the bytes after it are free, and a block of the new size may lie there. A size of up to a line has to stay inside one line, and a larger one needs whole lines inside one page, or whole pages. So a small block never grows across the end of its line, even if those bytes are free.
- Otherwise it goes where a new request, hinted at the block itself, would go while the block is still there. Its bytes are copied, its old place is freed, and you rewrite your links.
- If that request would fail, the block's own place counts as free. If there's then a spot that fits, the block goes to the lowest one with its bytes, though that overlaps its old place, and the rest of its old place becomes free.
- If there's still none, the resize fails with that request's `OutOfSpace`, whose largest fit doesn't count the block's own place. It changes nothing.

Added bytes aren't cleared.

```stet
var arena = Arena.new(1)
var array = arena.allocate(16)  // 0
array = arena.resize(array, 40)  // It's still 0.
_ = arena.allocate(8, near: array)  // 40
array = arena.resize(array, 48)  // That block is in the way, so it moves to 64.
```

## Moving and gathering
Both calls keep every block's size and bytes, and write only in the blocks' new places. A block that keeps its address is neither copied nor written. A call that fails changes nothing. Neither call knows where your links are, so rewrite them from the addresses that it returns.

`move` is for a node that has just been linked to a new neighbor. A block from outside the hint's line goes to that line if it fits there. Failing that, one from outside the hint's page goes to that page if it fits there. It gets the spot that a new request with that hint would. In any other case it stays, as it does if the hint is bad or is the block itself.

`gather` is for a whole structure, listed in the order in which it's visited. All of the old places count as free first. The first block goes where a request with no hint would. Each later one takes the lowest address, from the end of the one before, that its size allows. If that's taken or runs outside the arena, it too goes where a request with no hint would.

The blocks' *spread* is the number of lines plus the number of pages that a new meter would count after touching all of each block, to its rounded size. If those places would make the spread larger, the gather succeeds, returns the addresses that you gave it, and changes nothing. If it would be the same or smaller, the blocks go there. A gather doesn't look for the best place: it tries just that one, so blocks can stay scattered though there's room to pack them elsewhere.

Apart from copying the blocks that move, a gather's work is at most its number of blocks times a bound, which grows only with the logarithm of the arena's size. That holds for every choice of pages and every order of the list, whether the blocks move, stay or run out of space.

```stet
import local/nearby { Address, Arena, Meter }

// A node is two numbers of eight bytes: the address of the next node, and a value.
const node_size = 16
const end_of_list = -1

fn set_next(edit arena: Arena, node: Address, next: Address) {
  arena.memory().store_le64(node, u64.wrap(next))
}

fn nodes_from(arena: Arena, head: Address) -> List<Address> {
  var nodes = List<Address>(), node = head
  while node != end_of_list {
    nodes.push(node)
    node = Int.wrap(arena.memory().load_le64(node))
  }

  nodes
}

fn report(label: Str, arena: Arena, head: Address) {
  var meter = Meter.new(), total: u64 = 0
  for node in nodes_from(arena, head) {
    meter.touch(node, node_size)
    total += arena.memory().load_le64(node + 8)
  }

  pages = meter.pages().with_noun("page", "pages")
  Console.print("{label} the sum is {total}, from {meter.lines} lines in {pages}")
}

fn main() {
  var arena = Arena.new(16), head = end_of_list
  for value in 1..=200 {
    node = arena.allocate(node_size)
    set_next(edit arena, node, head)
    arena.memory().store_le64(node + 8, u64(value))
    head = node
  }

  report("Before,", arena, head)

  // The nodes keep their bytes, so their links are stale until they're rewritten. So is the head.
  nodes = arena.gather(nodes_from(arena, head))
  for index, node in nodes {
    set_next(edit arena, node, nodes.get(index + 1) else end_of_list)
  }

  head = nodes.first() else end_of_list

  report("After, ", arena, head)
}
```

That's demo/list.stet, which prints:

    Before, the sum is 20100, from 200 lines in 7 pages
    After,  the sum is 20100, from 50 lines in 1 page

The first wrong entry in the list fails, with `NotABlock` if no live block starts there, or with `RepeatedBlock` if it was listed earlier. Otherwise a block that fits nowhere at its turn fails with `OutOfSpace`, which has its rounded size and the largest fit at that turn. That can't happen if the blocks all have one rounded size.

## When memory is taken
An arena from 4 MB up to `eager_limit` bytes (1 GB unless you say otherwise) takes all of its memory from the system when it's made. On Linux that gets it huge pages, which made the load below about 1.4 times faster. Any other arena takes only its records at first, and each page when it's first written. So pass `eager_limit: 0` for an arena that will stay mostly empty, and a higher limit for a very large one that won't.

A gather borrows a copy of the blocks that move, and up to 24 more bytes for each block, besides the list that it returns. To count their spread it borrows 1 KB, or up to about 100 bytes for each page that has one of its blocks of under a page, before or after. The arena's size doesn't matter.

## Demo and benchmarks
demo/ builds one search tree of 50,000 keys with and without hints, and demo/tree.stet is a good place to start your own structure.

    $ stet build demo/main.stet -o tmp/demo && tmp/demo
    Without hints, a search touches 19.4 lines in 13.0 pages
    With hints,    a search touches 9.4 lines in 3.7 pages

`stet build bench/main.stet -o tmp/bench && tmp/bench 16384` times a 64 MB arena. These are from a virtual Xeon server:

| Job | Time |
|-|-:|
| Allocate near the last block | 6 ns |
| Allocate with no hint | 25 ns |
| Free in order | 6 ns |
| Free and allocate at random, which mostly waits for memory | 150 to 250 ns |
| Grow a block in place by a page | 210 ns |
| Move a 16-byte block toward a random one | 100 ns |
| Gather 3 million of those from all over the arena, for each block | 40 ns |
| Visit a node of 1,024 lists that grew side by side, packed as they came | 165 ns |
| The same, with each node allocated near the one before | 50 ns |

bench/load.stet is a whole program on a 256 MB arena. It builds a tree and 10,000 lists, with 4 million nodes in all, replaces 4 million nodes at random, reads and meters them, and frees everything. `stet build bench/load.stet -o tmp/load && tmp/load 1` runs one round, which takes 4 to 5.5 s and about 300 MB. Most of that time is the program waiting for its own nodes to arrive from memory.

## What's proved
These hold for an arena of any size, after any calls. A *fitting spot* is a free place for a block of the rounded size: inside one line if it's no larger than a line, or else whole lines inside one page, or else whole pages.

**Allocating and freeing**
- No two live blocks share a byte, and each is inside the arena.
- A new block goes where no block was, and has the size that was asked for, rounded up. `allocate` and `free` change no other block and no byte of memory.
- A block no larger than a line never straddles two, whether it was allocated, resized, moved or gathered.
- If the hinted line has a fitting spot, the request succeeds and goes in that line. The same is true of the hinted page.
- Any other new block of up to a page is followed by `spare_lines` empty lines in its page, or gets an empty page if a page can't hold that many. If no gap is that large, it gets the largest. Later blocks may use the spare lines.
- A request fails exactly when there's no fitting spot anywhere. That's when it's larger than `largest_fit()`, or the arena is full. A failure changes nothing.
- A hint that names no live block gets the same answer as no hint, and leaves the same arena.
- `free` succeeds exactly when a live block starts at the address, and that block is then gone. A refusal changes nothing.

**Resizing**
- A resized block has the size that was asked for, rounded up, and keeps its bytes up to the smaller of its two sizes. That holds even if its old and new places overlap. No other block changes, and nor does any byte outside the copy of a block that moves.
- Shrinking a live block never fails and never moves it. A block that grows stays exactly when its address would be a fitting spot for the new size, with its own bytes counted as free. Otherwise it gets the address that `allocate` would give with the block as its hint. If that request would fail, it gets the lowest fitting spot, with its own bytes counted as free.
- `resize` fails with `NotABlock` exactly when `free` would, and with `OutOfSpace` exactly when a live block's new size has no fitting spot, even with its own bytes counted as free. It then reports the same numbers as `allocate`. A failure changes nothing.

**Moving and gathering**
- After a move or a gather, every block has its size and its bytes, and only the named ones have new addresses. No byte outside their new places changes.
- `move` fails exactly when `free` would. A block from outside the hinted line goes there if that line has a fitting spot, and the same is true of the hinted page. It gets the address that `allocate` would give. In any other case nothing changes.
- A gather never leaves its blocks in more lines and pages, added together, than it found them in.
- It tries one place for each block. Each block after the first gets the lowest allowed address after the one before it, if that's a fitting spot at its turn. If they all find a place the gather succeeds, and they go there unless that would make their spread larger. In that case it returns the addresses that it was given.
- A gather with a wrong entry fails with the first one, as `NotABlock` or `RepeatedBlock`. Any other gather succeeds if its blocks all have one size.
- A gather that fails, or that would have made the spread larger, leaves every block, every byte, `bytes_in_use` and `largest_fit()` as they were.

**Sizes, the meter and safety**
- A new arena is all zeros and has no blocks. `size_of` gives a live block's size, `bytes` gives just that block's bytes, and `bytes_in_use` is the total of the sizes.
- A meter's `lines` and `pages()` are the numbers of different lines and pages that have had a byte touched since it was made or reset.
- `Arena.new`, `allocate`, `free`, `resize`, `move`, `gather`, `size_of`, `bytes`, `largest_fit`, `Meter.new`, `touch` and `reset` never panic.
- `allocate`, `free`, `resize`, `move` and `gather` always end, and all but `gather` leave the program's own heap alone.

The claims to read are in nearby.stet (with their terms in terms.stet), at the top of internal/meter.stet, and in proved.stet, which has the laws about several calls. They rest on claims that the masks, the count of further pages and both trees agree, stale entries included. The lemmas are in proofs/ and internal/proofs/.

The proofs stop here:
- An argument that's out of range panics in the caller. A size, `eager_limit` and an address for `touch` have to be from 0 to 2^56, `page_count` from 0 to 2^44, and `spare_lines` from 0 to 63. A hint, or an address for `free`, `resize`, `move`, `gather`, `size_of` or `bytes`, can be any Int.
- A block is known only by its address. If you keep an address after its block is freed or moved, and another block starts there, every call takes it for that one. So a second `free` can succeed, and free the wrong block.
- Nor does an address know its arena. Each arena counts from 0, so the first blocks of two new arenas both get 0. If you give one arena an address from another, and one of its own blocks starts there, every call takes it for that block. So `free` can succeed, and free the wrong one. Keep each address with its arena.
- No proof covers running out of memory, which stops the program. `Arena.new` and `gather` can run out, and so can `touch`, since a meter keeps a record of each page that it has seen.
- The lines and pages in these rules are the arena's. That its lines are the processor's is only measured, and its pages usually aren't.
- `memory()` lends every byte, so a caller can still write outside its own block. That can't damage the allocator's records.

`stet prove` in your own program proves the conditions of this package's inner calls again, which can take two or three minutes the first time on four cores. `sh slow/import.sh` checks that it passes. The gate leaves that out, so run it after you change a proof. To prove that your own calls never panic, put `claim never panics` on your function. The line `must not panic` doesn't use a package's claims, so it refuses this one's calls.

## What's only tested
**Which spot a block gets,** among those that the rules above allow: the nearest line, the first gap or the first run of pages. tests/against_model.tests compares every address with a plain model of "Where a block goes", and checks the other rules of placing blocks again. test/load.sh checks a digest of every answer in the load against the one that the untuned arena gave.

**Where a gathered block goes if it's the first or can't follow,** and so whether a gather of mixed sizes runs out of space, and the exact numbers that it then reports. The same model checks those.

**That later calls get the same addresses after a gather that failed, or would have made the spread larger.** The model's runs go on after both, and tests/gather.tests compares a larger arena with a twin that had no failures.

**That a gather neither copies nor writes a block that keeps its address.** tests/gather.tests limits a gather's memory to little more than a copy of the blocks that move, and test/work.sh counts the instructions of one that leaves half the arena in place.

**That work is bounded.** By design, `allocate` and `free` read one or two pages' masks, and walk each of two trees over the pages at most twice. A move does about the work of both. So does each block of a gather, or up to twice that if the gather is undone. Counting the spread adds a few steps for each block, in an arena of any size. A resize does as much as a move, and at most three more walks. test/work.sh counts the instructions of 21 hard jobs, which include five resizes, three moves, four gathers and four requests that are refused. In a 1 GB arena such a refusal may take 150, and any other job at most twice what it takes in 16 MB. It holds 385 more requests to that limit one by one: every rounded size up to a page and six larger ones, with five kinds of hint.

test/gather.sh counts gathers of up to 131,059 blocks, in pages that were chosen to collide in a meter. A block of a long list may take twice what one of a short list does, or one from ordinary pages. test/search.sh looks for other slow pages, by growing a list of about 500 from those that take the most instructions, and holds it to the same limit. All three scripts need valgrind, and are skipped without it. test/large.sh compares times instead, with a wide margin.

No test checks **when the system supplies memory,** or how much a gather borrows for each block. Those were measured by hand, or worked out from the code.

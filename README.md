# nearby
Trees and linked lists get slow when their nodes are scattered across memory. This package is an allocator that keeps them close together. When you ask for a block, you can give a *hint*, which is another block that will be visited along with it. The new block goes in the hint's cache *line* (64 bytes) if there's room, or else in its *page* (4,096 bytes).

Add the package to your program with `stet add PATH/TO/THIS/FOLDER local/nearby`, and then run this:

```stet
import local/nearby { Arena, Meter }

fn main() {
  var arena = Arena.new(256)  // 256 pages, which is 1 MB
  parent = arena.allocate(24)
  stranger = arena.allocate(24)
  child = arena.allocate(24, near: parent)
  Console.print("{parent} {stranger} {child}")  // 0 64 24

  // An address is a position in the arena's memory, so a block can store a link to another.
  arena.memory().store_le64(parent, u64(child))

  var meter = Meter.new()
  for node in [parent, child] { meter.touch(node, 24) }
  Console.print("{meter.lines} line, {meter.pages()} page")  // 1 line, 1 page

  arena.free(child)
}
```

The stranger had no hint, so it got a line of its own, which left room for the child beside its parent. The meter then counted the lines and pages that a visit to both of them touches.

## Using it
Make one arena for your structure, about twice as large as [what its blocks really take](#how-large-an-arena-to-make), since hints can only help while there's room. Allocate each node near the one that will link to it. demo/tree.stet does that for a search tree, and is a good place to start your own. The demo builds one of 50,000 keys:

    $ stet build demo/main.stet -o tmp/demo && tmp/demo
    Without hints, a search touches 19.4 lines in 13.0 pages
    With hints,    a search touches 9.4 lines in 3.7 pages

| Call | What it does |
|-|-|
| `Arena.new(page_count, spare_lines = 32, eager_limit = 1 << 30)` | Makes an arena that's all zeros. It never grows. |
| `allocate(size, near = none)` | Returns a new block's address, or fails with `OutOfSpace` if it fits nowhere. |
| `free(address)` | Gives a block back, or fails with `NotABlock` if no live block starts there. |
| `resize(address, size)` | Gives a block a new size, in place if it can. It can fail with `NotABlock` or `OutOfSpace`. |
| `move(address, near)` | Moves a block to its hint's line or page if it can. It fails as `free` does. |
| `gather(addresses)` | Places the listed blocks one after another, unless that would spread them out. It can fail with `NotABlock`, `RepeatedBlock` or `OutOfSpace`. |
| `bytes(address)`, `size_of(address)` | Give a live block's bytes, to read or write, and its rounded size. They give none for any other address. |
| `memory()` | Gives all of the arena's bytes. It checks nothing about blocks, so it's the fast way to traverse. |
| `bytes_in_use`, `largest_fit()` | Give the total size of the live blocks, and the largest request that would succeed. |
| `Meter.new()`, `touch(address, size)`, `reset()` | Make a meter, record a read or a write, and start again. |
| `lines`, `pages()` | Give the numbers of different lines and pages that the meter has seen. |

A call that fails changes nothing. `resize`, `move` and `gather` return the addresses that the blocks have afterward. They don't know where your links are, so you have to rewrite those.

## What to watch for
- **A block is known only by its address.** If you keep an address after its block is freed or moved, and another block starts there, every call takes it for that one. So a second `free` can succeed, and free the wrong block.
- **An address doesn't know its arena.** Each arena counts from 0, so an address from one can name, and free, a block in another. Keep each address with its arena.
- **`memory()` lets you write outside your own block.** That can damage other blocks, though not the allocator's records.
- **Many small blocks without hints can leave no room for a large one,** because they spread over the whole arena before they share lines. They pack tightly if you hint each at the one before.
- **Running out of the machine's memory stops the program,** with no failure to catch. `Arena.new`, `gather` and `touch` can all run out. Even with `eager_limit: 0`, making an arena that's larger than the machine's memory can stop the program.
- **An argument that's out of range panics.** A size, `eager_limit` and an address for `touch` have to be from 0 to 2^56, `page_count` from 0 to 2^44, and `spare_lines` from 0 to 63. A hint, or any other address, can be any Int.
- **A meter can be made slow.** It keeps each page that it has seen in a hash table. A touch is fast on average, but pages that were chosen to collide can make it take time in proportion to their number. None of the arena's calls uses a meter.
- **An arena's pages usually aren't the processor's.** Lines and pages are counted from the start of the arena's memory, and Stet has no way to ask for its alignment. Measured on Linux, that memory started on a line boundary but not on a page boundary. So a line is a real cache line, while a page may lie across two real ones.

## What's proved
The compiler proves these for an arena of any size, after any calls. The terms are explained under [Details](#details).

**Blocks stay apart.** No two live blocks share a byte, and each is inside the arena. A block no larger than a line never straddles two. A new or resized block has the size that you asked for, rounded up.

**Hints are followed.** If the hint's line has a fitting spot, the new block goes in that line. The same is true of the hint's page. A bad hint gets the same answer as no hint. Any other new block of up to a page gets its spare lines, or else the largest gap.

**Your bytes are kept.** No call changes a block that you didn't name, and `allocate` and `free` change no byte at all. A block that's moved, gathered or resized keeps its bytes, up to its new size, even if its old and new places overlap. No byte outside its new place changes, and nor do the bytes that a resize adds.

**Calls fail only when they should.** `free`, `resize` and `move` fail with `NotABlock` exactly when no live block starts at the address, and a gather reports the first wrong entry in its list. A request is out of space exactly when there's no fitting spot anywhere. So is a resize, with the block's own place counted as free. A gather of blocks that all have one size never is. A failure leaves every block, every byte, `bytes_in_use` and `largest_fit()` as they were.

**A resize and a move do just what's described below.** That includes which of a resize's four outcomes you get. Where one of them places a block as `allocate` would, it's proved to give the same address.

**A gather never makes its blocks' spread larger.** Each block after the first is given the lowest allowed address after the one before it, if that's a fitting spot at its turn. If they all find a place, they go there, unless their spread would be larger. In that case the arena is left as a failure would leave it.

**What you read is right.** A new arena has no blocks and is all zeros, and a freed block is gone. `size_of`, `bytes`, `bytes_in_use`, `largest_fit` and a meter's two counts give just what the table above says.

**The calls don't crash or hang.** With arguments in range, and enough memory, `Arena.new`, `allocate`, `free`, `resize`, `move`, `gather`, `size_of`, `bytes`, `largest_fit`, `Meter.new`, `touch` and `reset` never panic. `allocate`, `free`, `resize`, `move` and `gather` always end, and all of those but `gather` leave your program's heap alone.

To prove that your own calls never panic, put `claim never panics` on your function. The line `must not panic` doesn't use a package's claims, so it refuses this one's calls. Your first `stet prove` can take two or three minutes on four cores, since it proves the conditions of this package's inner calls again.

## What's only tested
**A block gets the nearest line, the first gap or the first run of pages,** where the proved rules allow several spots. Long runs of calls compare every address with a plain model.

**A gathered block goes where a request with no hint would,** if it's the first or can't follow the one before. That decides whether a gather of mixed sizes runs out of space, and the numbers that it then reports. The same model checks those.

**A gather leaves no trace when it fails or its blocks stay.** The tests check that later calls get the addresses that they would have got without it.

**A gather neither copies nor writes a block that keeps its address.** The tests limit such a gather's memory and its instructions.

**Work is bounded.** Apart from copying, the arena's work for each block grows only with the logarithm of the arena's size. For a gather, that holds whichever pages the blocks are in, in any order, and whether they move, stay or run out of space. Scripts count the instructions of hard requests, which may take at most twice as many in a 1 GB arena as in one of 16 MB. They also compare long gathers with short ones, and search for pages that make a gather slow. These scripts need valgrind, and are skipped without it.

No test checks when the system supplies memory, or how much a gather borrows for each block. Those were measured by hand, or worked out from the code.

## Details
### Where a block goes
A size is rounded up to a multiple of 8 bytes. Above a line it's rounded to whole lines, and above a page to whole pages. A *fitting spot* is a free place for the rounded size. It has to be inside one line if the block is no larger than a line, or else be whole lines inside one page, or else whole pages. A *bad hint* is any number that isn't the address of a live block.

A block of up to a page takes the first of these that has a fitting spot:
1. It tries the line in which the hinted block starts.
2. It tries that block's page, taking the nearest empty line, or if there's none, the nearest line with room.
3. It tries the first empty line that has `spare_lines` more empty ones after the block, or an empty page if a page can't hold that many. Blocks with no hint or a bad one start here. The spare lines are for its relatives, but they aren't reserved, so later blocks may use them.
4. It tries the largest gap in the arena.

A block that's larger than a page takes the first run of empty pages that's long enough.

### How large an arena to make
A block takes more than you ask for, since its size is rounded, and the end of a line or page may be too short for another block like it:

| Request | Round it up to | The block really takes | For example |
|-|-|-|-|
| Up to 64 bytes | A multiple of 8 | 64 bytes, divided by how many fit whole in a line | 24 takes 32, and 33 takes 64 |
| Up to 4,096 | A multiple of 64 | 4,096 bytes, divided by how many fit whole in a page | 65 takes 128, and 2,049 takes 4,096 |
| More | A multiple of 4,096 | That rounded size | 4,097 takes 8,192 |

So 10,000 blocks of 33 bytes take 640,000 bytes, and twice that is about 313 pages. `bytes_in_use` counts the rounding but not those ends, which only smaller blocks can use.

### Resizing
A resize has the first of these outcomes that's possible. Any bytes that the block gives up become free, and those that it gains aren't cleared.
1. **The block stays** if its address is a fitting spot for the new size, counting its own bytes as free. So one that shrinks always stays. But a small block never grows across the end of its line, even if those bytes are free.
2. **It moves** to where `allocate` would put a request that's hinted at the block itself, while the block is still there.
3. **It slides** to the lowest spot that fits once its own place counts as free. That spot overlaps its old place.
4. **It's out of space.** The failure has the same numbers as that request's would, so its largest fit doesn't count the block's own place.

```stet
var arena = Arena.new(1)
var array = arena.allocate(16)  // 0
array = arena.resize(array, 40)  // It's still 0.
_ = arena.allocate(8, near: array)  // 40
array = arena.resize(array, 48)  // That block is in the way, so it moves to 64.
```

### Moving
`move` is for a node that has just been linked to a new neighbor. A block from outside the hint's line goes to that line if it fits there. Failing that, one from outside the hint's page goes to that page if it fits there. It gets the spot that `allocate` would give with that hint. In any other case it stays, as it does if the hint is bad or is the block itself.

### Gathering
`gather` is for a whole structure that has drifted apart. List its blocks in the order in which they're visited.

All of their old places count as free first. The first block goes where a request with no hint would. Each later one takes the lowest address, from the end of the one before, that its size allows. If that's taken or runs outside the arena, it too goes where a request with no hint would.

The blocks' *spread* is the number of lines plus the number of pages that a new meter would count after touching all of each block, to its rounded size. A gather has the first of these outcomes that applies:
1. **The list has a wrong entry.** The first one fails, with `NotABlock` if no live block starts there, or with `RepeatedBlock` if it was listed earlier.
2. **A block fits nowhere at its turn.** The gather fails with `OutOfSpace`, which has that block's rounded size and the largest fit at that turn.
3. **The new places would make the spread larger.** The blocks stay, and you get back the addresses that you gave.
4. **The blocks go to their new places.**

A gather tries just that one arrangement, so blocks can stay scattered though there's room to pack them elsewhere.

demo/list.stet gathers a linked list of 200 nodes, and shows how to rewrite its links:

    $ stet build demo/list.stet -o tmp/list && tmp/list
    Before, the sum is 20100, from 200 lines in 7 pages
    After,  the sum is 20100, from 50 lines in 1 page

### When memory is taken
An arena's records take under 4% more memory than its pages. An arena from 4 MB up to `eager_limit` bytes takes all of its memory from the system when it's made. On Linux that gets it huge pages, which made the load below about 1.4 times faster. Any other arena takes only its records at first, and each page when it's first written. So pass `eager_limit: 0` for an arena that will stay mostly empty, and a limit above the usual 1 GB for a very large one that won't.

A gather borrows a copy of the blocks that move, and up to 24 more bytes for each block, besides the list that it returns. To count their spread it borrows 1 KB, or up to about 100 bytes for each page that has one of its blocks of under a page, before or after. The arena's size doesn't matter.

### Speed
`stet build bench/main.stet -o tmp/bench && tmp/bench 16384` times a 64 MB arena. These are the medians of seven runs on a virtual Xeon server:

| Job | Time |
|-|-:|
| Allocate near the last block | 10 ns |
| Allocate with no hint | 32 ns |
| Free in order | 9 ns |
| Free and allocate at random, which mostly waits for memory | 220 ns |
| Grow a block in place by a page | 270 ns |
| Move a 16-byte block toward a random one | 110 ns |
| Gather 3 million of those from all over the arena, for each block | 45 ns |
| Visit a node of 1,024 lists that grew side by side, packed as they came | 140 ns |
| The same, with each node allocated near the one before | 49 ns |

bench/load.stet is a whole program on a 256 MB arena. It builds a tree and 10,000 lists, with 4 million nodes in all, replaces 4 million nodes at random, reads and meters them, and frees everything. `stet build bench/load.stet -o tmp/load && tmp/load 1` runs one round, which takes about 5 s and 300 MB. Most of that time is the program waiting for its own nodes to arrive from memory.

## Working on the package
| Where | What's there |
|-|-|
| nearby.stet, terms.stet | The arena's calls with their claims, and the terms that the claims use |
| proved.stet | Claims about several calls in a row |
| internal/ | The steps of a resize and a gather, the arena's records, and the meter with its claims |
| proofs/, internal/proofs/ | The lemmas |
| tests/ | Tests of the calls. against_model.tests compares an arena with model.tests |
| test/ | Scripts that count instructions, compare times, and check a digest of every answer in the load |
| tests/counted/ | The programs whose instructions are counted |

A change has to pass `stet prove --thorough` and `stet test --thorough --scripts`. After you change a proof, also run `sh slow/import.sh`, which proves a program that imports the package.

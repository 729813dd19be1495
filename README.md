# rangetree
This package finds the records that fall between two values of one key, and between two values of
another. A map can use it to count the landmarks in a viewport, and an archive can use it to find
letters by date and surname. You build a tree once, from records of your own type. It then counts
the matches of any query, lists them, or gives you a sorted page of them, without scanning the rest.
A tree never changes, so to change the records, you build another.

It stays quick however the keys cluster. For n records, a count takes O(log n) time, a listing of k
records takes O(log n + k), and a sorted page of k takes O(log² n + k log k). Building takes
O(n log n) time and space.

## Building a tree and querying it
Add the package to your program with `stet add PATH/TO/THIS/FOLDER geo/rangetree`.

To build a tree, give `RangeTree.new` your records, and a function for each of the two keys, which
are called x and y. To query it, give an `Interval` for each key. Those two intervals make a
rectangle, and a record matches if both of its keys are inside. This is a whole program, and its
comments show what it prints.

```stet
import geo/rangetree { Interval, RangeTree }

data Letter { year: Int, surname: Text }

fn main() {
  letters: List<Letter> = [
    Letter { year: 1847, surname: "Bronte" },
    Letter { year: 1859, surname: "Darwin" },
    Letter { year: 1853, surname: "Gaskell" },
  ]

  archive = RangeTree.new(letters, x: letter => letter.year, y: letter => letter.surname)

  fifties = Interval.between(1850, 1859)
  Console.print("{archive.count(fifties, Interval.all())}")  // 2
  for letter in archive.list(fifties, Interval.half_open("A", "G")) {
    Console.print(letter.surname)  // Darwin
  }

  // The first page of 20, with the latest year first.
  for letter in archive.page(fifties, Interval.all(), :x, :descending, skip: 0, limit: 20) {
    Console.print("{letter.year} {letter.surname}")  // 1859 Darwin, and then 1853 Gaskell
  }

  middle = archive.count(Interval.all(), Interval.all()) / 2
  if archive.record_at(Interval.all(), Interval.all(), :x, :ascending, middle) is some(median) {
    Console.print("{median.year}")  // 1853
  }
}
```

### Calls
| Call | What it does |
|-|-|
| `RangeTree.new(records, x, y)` | Builds a tree. `x` and `y` extract the keys, which are compared by `<`. |
| `RangeTree.with_order(records, x, x_before, y, y_before)` | Builds a tree with your own named functions to say whether one key comes strictly before another. Pass `ascending` for a key that needs only `<`. |
| `count(x, y)` | Counts the records whose keys are inside both intervals. |
| `list(x, y)` | Returns those records, borrowed from the tree. They aren't sorted. |
| `each(x, y, visit)` | Visits them without making a list, and stops if `visit` fails. The visitor may make any query, of this tree or another. |
| `page(x, y, key, direction, skip, limit)` | Sorts them, leaves out the first `skip`, and returns at most `limit`, borrowed from the tree. |
| `record_at(x, y, key, direction, position)` | Returns the record that would begin a page with that skip, or none. |
| `size()` | Counts all the records. |

Records may have any type that can be dropped. The compiler refuses a record or a key whose type
says `must finish`, or that holds such a value. Keep those records in a list of your own, and build
the tree from their indexes. The two keys may have different types, which must own their data, so
use a Text and not a Str.

A page's `key` is `:x` or `:y`, and its `direction` is `:ascending` or `:descending`. Ascending goes
by that key, then by the other key, and then in the order that the records were given to the build.
Keys are compared by the tree's own orders, and are equal if neither comes first. Descending is the
exact reverse, ties included. A page that runs past the last match is short, and one that starts
past it is empty. A skip, a limit or a position may be any Int that isn't negative, and a huge limit
costs nothing by itself.

### Intervals
| Interval | Its keys |
|-|-|
| `Interval.all()` | Any |
| `Interval.between(a, b)` | a ≤ key ≤ b |
| `Interval.half_open(a, b)` | a ≤ key < b |
| `Interval.exactly(a)` | key = a |
| `Interval.at_least(a)`, `Interval.greater_than(a)` | a ≤ key, a < key |
| `Interval.at_most(b)`, `Interval.less_than(b)` | key ≤ b, key < b |
| `Interval { low: :exclusive(a), high: :inclusive(b) }` | Any mix of `:inclusive`, `:exclusive` and `:unbounded` |
| `Interval.wrapping(a, b)` | a ≤ key, or key ≤ b |
| `Interval { low: :inclusive(a), high: :exclusive(b), wraps: true }` | a ≤ key, or key < b, and likewise for other edges |

An ordinary interval whose edges are the wrong way round is empty. An interval with a NaN anywhere
in an edge is empty too, in every query. That holds even if it wraps round and its other edge is
good, and even though a scan would find the key (2, 0.0) to be at least (1, NaN).

An edge has the key's type, so it has to be inside that type's range. With a key of
`type Month = Int where 1 <= it <= 12`, `Interval.half_open(month, month + 1)` stops your program in
December, with "not a valid Month". To reach the last value, use an edge that includes it, or none:

```stet
in_month = tree.count(Interval.exactly(month), Interval.all())
from_month_on = tree.count(Interval.at_least(month), Interval.all())  // Or between(month, 12)
```

An interval that wraps round has the keys from its start (`low`) upward, and the keys up to its end
(`high`), in the tree's own order. So `Interval.wrapping(170.0, -170.0)` is a viewport over the
180th meridian, and `Interval.wrapping(11, 2)` is November to February. Use it for either key or
both, in any query. No key is adjusted, so 180 and -180 are different keys, and a page that ascends
by longitude still puts -175 before 175. If its start comes before its end, or an edge is
`:unbounded`, it has every key. So for a viewport that may or may not cross the meridian, write:

```stet
longitudes = if west <= east { Interval.between(west, east) } else { Interval.wrapping(west, east) }
```

Code that takes an interval apart has to allow for `wraps`, as in `Interval { low, high, wraps }`.

### Errors, and orders of your own
Building fails with a `BuildError` if a key has a NaN, if your order says that a key comes before
itself (as `<=` would), or if there are more than 2^32 records. Beyond that, an order of your own is
trusted to be consistent. NaN is noticed only by `new` and `ascending`, so compare floats with
those, as in `ascending(b, a)` for a descending order. With a plain `a > b`, one NaN key can make
queries miss other records, and a NaN edge can select them all.

## Speed
Each key is replaced by its rank, so ties and clusters don't affect the tree's shape. A query
searches each key's B-tree once, and fractional cascading then takes it down each layer in constant
time. A node has 256 children, so up to 16 million records take three layers.

If a key has, on average, at least four records for each of its distinct values, the tree keeps each
value once. That holds for each key by itself, for any number of records, and whatever order they
come in. Values are the same if neither comes first in the tree's order. A key that repeats less may
be kept once for each value, or once for each record. The rule is about the built tree, and a build
may hold every record's key while it sorts them.

Ties are broken as the tree is built, so the ranks are already in a page's order. Two binary
searches by counting find where a page starts and ends, and only its own records are listed and
sorted. Finding a position takes O(log² n) time.

An interval that wraps round takes one search too, for the ranks that it leaves out. The query then
covers two rectangles, or four if both keys wrap, so its bounds are the same. On five million
records, a count or a page that wraps both keys takes about half as long again as an ordinary one.

These are rough times from bench/load.stet, for five million records on one core of a shared
machine. A listing there has about 100 records, and a page has 50 from the middle of the matches.
A field of each is read.

| Keys | Build | Count | Listing | Page by x | Page by y | Position by x | Position by y |
|-|-:|-:|-:|-:|-:|-:|-:|
| Clustered longitudes and latitudes | 1.2 s | 1.1 µs | 2.5 µs | 6 µs | 7 µs | 4 µs | 5 µs |
| Dates, and 50,000 surnames | 2.1 s | 1.4 µs | 3.4 µs | 7 µs | 10 µs | 5 µs | 7 µs |
| The same, with surnames compared by `lower_ascii` | 6.5 s | 3.3 µs | 5.9 µs | 10 µs | 13 µs | 7 µs | 10 µs |

Most of the last row is spent in the caller's order, which is called about 16 times for each record
and 30 for each query. It's quicker to have `y` return the lowercase surname, and lower the edges.

With 2.5 million matches, a page of 50 takes about 9 µs wherever it starts, and a page of all of
them about 110 ms.

The index takes about 14 bytes for each record, or 21 beyond 16 million, and 4 of those are for
pages. That's on top of the records, which are rearranged in place, and the keys. A value that's
kept once takes 4 bytes more than its key. So a million records with 50,000 short names take about
16 bytes each, for the index and its keys. For a key of one byte or none, keeping each value once
can take up to 256 bytes more than a key for each record would.

## What's proved and what's tested
Counts and pages are proved to be right, and a listing is proved to find the right records. Handing
you those records is only tested. So are speed, memory, and that no call panics.

### What's proved
Each of these holds for any records and any rectangle. Intervals may wrap round, and one with a NaN
in an edge selects nothing.
- A tree holds the records that it was given, each once.
- A count is what a full scan of those records would give.
- `list` and `each` find every record that a scan would select, once, and no others. For `each`,
  that's about the visit itself, and leaves out any queries that its visitor makes.
- A page is what you'd get by sorting the matches and cutting out that stretch. That holds for both
  keys and both directions, with ties, and for any skip and limit.
- `record_at` returns the match at that position in the sorted order, or none if there are too few.
- If a key has at least four records for each distinct value, the tree keeps just as many keys as
  there are values.
- A build fails only for the reason that its error gives.

The proofs have three limits.
- They say that an answer is right, and don't rule out a panic in its place.
- They cover the key types and orders that this project's code uses.
- They assume that each order is consistent, and that the orders and the functions that extract
  keys have no effects and can't panic. A plain `<` or `>` on floats isn't consistent, because of
  NaN, so use `ascending`.

Some promises depend on the keys, orders and visitors that a program passes. Those are proved just
for the sample map and archive in test/caller_claims.stet.
- Both count what a scan with plain comparisons would, and a page of the archive is what sorting
  with plain comparisons would give.
- They're refused just when there are too many records, or a key is NaN.
- A viewport over the 180th meridian counts what a scan would, or nothing if its east or west is
  NaN.
- The counts for a range of years, and for the wrapping interval that has all the other years, add
  up to the number of records.
- Each named interval has the keys that the table above says, and `size` counts every record.
- Every query ends, and so does a build, even in an order that goes round in circles. A panic counts
  as an end.
- Counting and visiting allocate nothing, where the order and the visitor don't.

### What's only tested
- **`list` and `each` hand you the records that they found, and in the same order.** The tests
  compare listings, counts and pages with a scan. They try every rectangle of small trees, sizes
  around powers of two, every kind of edge, intervals that wrap round, tied and skewed keys, small
  maps and archives, and trees of one million and 17 million records.
- **No build or query panics.** The same tests would notice if one did.
- **Time stays within its bounds.** The tests count the comparisons of a search and of a build, and
  the entries that a listing reads. They rank up to 200,000 keys by an order that answers so as to
  do the most harm. They also put a time limit on queries of a million records, including those that
  wrap round, and pages that start far in, share one key or cross a long gap. A page relies on the
  standard library's sort for its k log k, and so does a build for its n log n, where its own sort
  makes little progress.
- **Memory stays within its bounds.** The tests count the entries that a tree stores, and the bytes
  that it takes when its keys are kept once.
- **A visitor can make any query,** and that doesn't disturb the visit.
- **An error names the first bad key,** and a NaN inside a longer key is noticed.

### What's checked as the program runs
Any index or arithmetic that the compiler couldn't prove safe is checked each time, so a mistake
would panic, and not give a wrong answer. The only counters that may wrap are those that break ties,
and they're proved never to be read once they have.

Ranks, places and links are stored in 32 bits, and are checked in that way. That they all fit for
2^32 records is neither proved nor tested. They should, since a rank or a place is less than the
number of records. A link is at most twice the number of keys that are searched, and those come from
the first quarter of the records.

A tree can't change after it's built, since its fields are private and no method edits it.

## Working on the package
Run these from the package's folder.

| Command | What it does |
|-|-|
| `stet run demo/main.stet` | Runs the demo. It counts landmarks in two viewports, one of them over the 180th meridian, and shows a page of letters whose surnames are compared in any case. |
| `stet test` | Runs every .tests file. |
| `stet test --scripts` | Runs the programs in test/ too. |
| `stet prove --thorough` | Proves the claims. The first run takes about ten minutes. |
| `stet build bench/load.stet -o tmp/load`, and then `tmp/load map 5000000` | Times the first row of the table under Speed. For the other two, pass `archive` or `any_case` in place of `map`. |
| `stet build bench/main.stet -o tmp/bench`, and then `tmp/bench 1000000` | Times that many records with Int keys, both evenly spread and skewed. |

A change has to pass .ci/run, and keep the rules in NOTES.md.

### Where the tests are
- tests/ has ordinary tests, which use the package as a caller would and check its answers.
- test/ has whole programs, for what an ordinary test can't do. They check very large trees, real
  time limits, visitors that make queries, and what a caller can prove.
- A .tests file beside a module checks what's private to it. So rangetree.tests checks what a built
  tree keeps.

### Where to start reading
rangetree.stet is the interface, and claims.stet says what its claims mean. The work is done in
core/, where the comment at the top of layers.stet is the best place to start. It describes the tree
itself, which knows only ranks. A record's rank is where it comes when they're sorted by one key.

To follow a build, begin at `RangeTree.new`.
1. ranking.stet sorts each key, by samplesort.stet or groups.stet. The result is kept as
   sorted_keys.stet describes.
2. ties.stet gives each record an x rank and a y rank of its own.
3. layers.stet builds the tree over those ranks, and arrange.stet moves each record to its place,
   which is its position in the tree's leaves.

To follow a query, begin at `RangeTree.count`.
1. axis.stet turns the two intervals into a region of ranks, by searching the B-trees of
   levels.stet. An interval that wraps round leaves a gap in its ranks.
2. gaps.stet takes that region one rectangle at a time.
3. layers.stet counts the points in a rectangle, and listing.stet lists them. paging.stet uses both
   to find a page.

The lemmas are in core/proofs/, and you can skip them until a proof fails. The proofs/ folder at the
top holds searches that `stet prove` has saved.

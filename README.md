# rangetree
A frozen index over records with two ordered keys. It counts the records inside a rectangle in
O(log n) time, lists k of them in O(log n + k), and gives a sorted page of k in O(log² n + k log k),
however the keys cluster. Building takes O(n log n) time and space. To change the records, build
another tree.

Add it to your program with `stet add PATH/TO/THIS/FOLDER geo/rangetree`.

```stet
import geo/rangetree { Interval, RangeTree }

data Letter { year: Int, surname: Text }

fn main() {
  letters: List<Letter> = [
    Letter { year: 1847, surname: "Bronte" },
    Letter { year: 1859, surname: "Darwin" },
    Letter { year: 1853, surname: "Gaskell" },
  ]

  archive = RangeTree.new(letters, x: letter => letter.year, y: letter => letter.surname)

  fifties = Interval.between(1850, 1859)
  Console.print("{archive.count(fifties, Interval.all())}")  // 2
  for letter in archive.list(fifties, Interval.half_open("A", "G")) {
    Console.print(letter.surname)  // Darwin
  }

  // The first page of 20, with the latest year first.
  for letter in archive.page(fifties, Interval.all(), :x, :descending, skip: 0, limit: 20) {
    Console.print("{letter.year} {letter.surname}")  // 1859 Darwin, and then 1853 Gaskell
  }

  middle = archive.count(Interval.all(), Interval.all()) / 2
  if archive.record_at(Interval.all(), Interval.all(), :x, :ascending, middle) is some(median) {
    Console.print("{median.year}")  // 1853
  }
}
```

demo/main.stet also counts landmarks in two viewports, one of them over the 180th meridian, and
compares surnames in any case.

## Calls
| Call | What it does |
|-|-|
| `RangeTree.new(records, x, y)` | Builds a tree. `x` and `y` extract the keys, which are compared by `<`. |
| `RangeTree.with_order(records, x, x_before, y, y_before)` | The same, with your own named functions to say whether one key comes strictly before another. Pass `ascending` for a key that needs only `<`. |
| `count(x, y)` | Counts the records whose keys are inside both intervals. |
| `list(x, y)` | Returns those records, borrowed from the tree. They aren't sorted. |
| `each(x, y, visit)` | Visits them without making a list, and stops if `visit` fails. The visitor may make any query, of this tree or another. |
| `page(x, y, key, direction, skip, limit)` | Sorts them, leaves out the first `skip`, and returns at most `limit`, borrowed from the tree. |
| `record_at(x, y, key, direction, position)` | Returns the record that would begin a page with that skip, or none. |
| `size()` | Counts all the records. |

Records may have any type that can be dropped. The compiler refuses a record or a key whose type
says `must finish`, or that holds such a value. Keep those records in a list of your own, and build
the tree from their indexes. The two keys may have different types, which must own their data, so
use a Text and not a Str.

A page's `key` is `:x` or `:y`, and its `direction` is `:ascending` or `:descending`. Ascending goes
by that key, then by the other key, and then in the order that the records were given to the build.
Keys are compared by the tree's own orders, and are equal if neither comes first. Descending is the
exact reverse, ties included. A page that runs past the last match is short, and one that starts
past it is empty. A skip, a limit or a position may be any Int that isn't negative, and a huge limit
costs nothing by itself.

| Interval | Its keys |
|-|-|
| `Interval.all()` | Any |
| `Interval.between(a, b)` | a ≤ key ≤ b |
| `Interval.half_open(a, b)` | a ≤ key < b |
| `Interval.exactly(a)` | key = a |
| `Interval.at_least(a)`, `Interval.greater_than(a)` | a ≤ key, a < key |
| `Interval.at_most(b)`, `Interval.less_than(b)` | key ≤ b, key < b |
| `Interval { low: :exclusive(a), high: :inclusive(b) }` | Any mix of `:inclusive`, `:exclusive` and `:unbounded` |
| `Interval.wrapping(a, b)` | a ≤ key, or key ≤ b |
| `Interval { low: :inclusive(a), high: :exclusive(b), wraps: true }` | a ≤ key, or key < b, and likewise for other edges |

An ordinary interval whose edges are the wrong way round is empty. An interval with a NaN anywhere
in an edge is empty too, in every query. That holds even if it wraps round and its other edge is
good, and even though a scan would find the key (2, 0.0) to be at least (1, NaN).

An edge has the key's type, so it has to be inside that type's range. With a key of
`type Month = Int where 1 <= it <= 12`, `Interval.half_open(month, month + 1)` stops your program in
December, with "not a valid Month". To reach the last value, use an edge that includes it, or none:

```stet
in_month = tree.count(Interval.exactly(month), Interval.all())
from_month_on = tree.count(Interval.at_least(month), Interval.all())  // Or between(month, 12)
```

An interval that wraps round has the keys from its start (`low`) upward, and the keys up to its end
(`high`), in the tree's own order. So `Interval.wrapping(170.0, -170.0)` is a viewport over the
180th meridian, and `Interval.wrapping(11, 2)` is November to February. Use it for either key or
both, in any query. No key is adjusted, so 180 and -180 are different keys, and a page that ascends
by longitude still puts -175 before 175. If its start comes before its end, or an edge is
`:unbounded`, it has every key. So for a viewport that may or may not cross the meridian, write:

```stet
longitudes = if west <= east { Interval.between(west, east) } else { Interval.wrapping(west, east) }
```

Code that takes an interval apart has to allow for `wraps`, as in `Interval { low, high, wraps }`.

Building fails with a `BuildError` if a key has a NaN, if your order says that a key comes before
itself (as `<=` would), or if there are more than 2^32 records. Beyond that, an order of your own is
trusted to be consistent. NaN is noticed only by `new` and `ascending`, so compare floats with those,
as in `ascending(b, a)` for a descending order. With a plain `a > b`, one NaN key can make queries
miss other records, and a NaN edge can select them all.

## Speed
Each key is replaced by its rank, so ties and clusters don't affect the tree's shape. A query
searches each key's B-tree once, and fractional cascading then takes it down each layer in constant
time. A node has 256 children, so up to 16 million records take three layers. core/layers.stet
describes the layout.

If a key has, on average, at least four records for each of its distinct values, the tree keeps each
value once. That holds for each key by itself, for any number of records, and whatever order they
come in. Values are the same if neither comes first in the tree's order. A key that repeats less may
be kept once for each value, or once for each record. The rule is about the built tree, and a build
may hold every record's key while it sorts them.

Ties are broken as the tree is built, so the ranks are already in a page's order. Two binary
searches by counting find where a page starts and ends, and only its own records are listed and
sorted. Finding a position takes O(log² n) time.

An interval that wraps round takes one search too, for the ranks that it leaves out. The query then
covers two rectangles, or four if both keys wrap, so its bounds are the same. On five million
records, a count or a page that wraps both keys takes about half as long again as an ordinary one.

These are rough times from bench/load.stet, for five million records on one core of a shared
machine. A listing there has about 100 records, and a page has 50 from the middle of the matches.
A field of each is read.

| Keys | Build | Count | Listing | Page by x | Page by y | Position by x | Position by y |
|-|-:|-:|-:|-:|-:|-:|-:|
| Clustered longitudes and latitudes | 1.2 s | 1.1 µs | 2.5 µs | 6 µs | 7 µs | 4 µs | 5 µs |
| Dates, and 50,000 surnames | 2.1 s | 1.4 µs | 3.4 µs | 7 µs | 10 µs | 5 µs | 7 µs |
| The same, with surnames compared by `lower_ascii` | 6.5 s | 3.3 µs | 5.9 µs | 10 µs | 13 µs | 7 µs | 10 µs |

Most of the last row is spent in the caller's order, which is called about 16 times for each record
and 30 for each query. It's quicker to have `y` return the lowercase surname, and lower the edges.

With 2.5 million matches, a page of 50 takes about 9 µs wherever it starts, and a page of all of
them about 110 ms.

Breaking ties adds up to about a tenth to the builds above. It adds 20 to 45% where the keys are
plain Ints that have ties, since the rest of that build is so quick. The most that it can add to the
calls of your order is half, for records that come already sorted.

The index takes about 14 bytes for each record, or 21 beyond 16 million, and 4 of those are for
pages. That's on top of the records, which are rearranged in place, and the keys. A value that's
kept once takes 4 bytes more than its key. So a million records with 50,000 short names take about
16 bytes each, for the index and its keys. bench/main.stet times other shapes and sizes.

## What's proved and what's tested
The proofs say that an answer is right. They don't rule out a panic in its place. They cover the key
types and orders that this project's code uses, and assume that:
- Each order is consistent. A plain `<` or `>` on floats isn't, because of NaN, so use `ascending`.
- The orders and the extractors have no effects, and can't panic.

**Proved:**
- A tree holds the records that it was given, each once.
- A count is what a full scan of those records gives, for any rectangle. Here and below, intervals
  may wrap round, and one with a NaN in an edge selects nothing.
- `list` and `each` find every record that a scan would select, once, and no others. **Handing you
  the records that they found is only tested.** What's proved of a visit is about the records
  that it finds itself, and leaves out any queries that its visitor makes.
- A page is what you'd get by sorting the records that a scan selects, and cutting out that stretch.
  That holds for both keys and both directions, with ties, and for any skip and limit.
- `record_at` returns the match at that position in the sorted order, or none if there are too few.
- If a key has at least four records for each distinct value, the tree keeps just as many keys as
  there are values. The bytes that they take are only tested.
- A build fails only for the reason that its error gives.

**Proved of some sample callers,** in test/caller_claims.stet:
- An archive by year and surname, and a map by longitude and latitude, count what a scan with plain
  comparisons does. They're refused just when there are too many records, or a key is NaN.
- A viewport over the 180th meridian counts what a scan does too, or nothing if its east or west
  is NaN. The archive's counts for a range of years, and for the wrapping interval that has all the
  other years, add up to its number of records.
- A page of that archive is what sorting with plain comparisons gives.
- Each named interval has the keys that the table above says, and `size` counts every record.
- Building ends, even in an order that goes round in circles. Every query ends. A panic counts as
  an end.
- Counting and visiting allocate nothing, where the order and the visitor don't.

**Only tested:**
- That `list` and `each` hand over the records that were found, in the same order. So the tests
  compare whole listings and counts with a scan. They try every rectangle of small trees, sizes
  around powers of two, every kind of edge, intervals that wrap round, tied and skewed keys, small
  maps and archives, and trees of one million and 17 million records.
- The bounds on time and space. The tests count the comparisons of a search and of a build, the
  entries that a listing reads and those that a tree stores, and put a time limit on queries of a
  million records, including pages that start far in, share one key or cross a long gap, and queries
  that wrap round. Up to 200,000 keys are also ranked by an order that answers so as to do the most
  harm. Where its own sort makes little progress, a build relies on the standard library's for its
  n log n, and so does a page for its k log k. What breaking ties adds to a build's time was
  measured by hand, and so was that wrapping hasn't slowed ordinary intervals.
- That no build or query panics. The tests that compare listings with a scan compare pages too.
- That a visitor can make any query, and that this doesn't disturb the visit.
- That an error names the first bad key, and that a NaN inside a longer key is noticed.

**Checked at run time:** the indexes and arithmetic that the compiler couldn't prove safe. That
includes each rank, place and link that's stored in 32 bits, so one that didn't fit would panic, and
not give a wrong answer. That they all fit for 2^32 records is neither proved nor tested. A rank or
a place is less than the number of records. A link is at most twice the number of keys that are
searched, and those come from the first quarter of the records. The counters that break ties may
wrap, but are proved never to be read once they have.

A tree can't change after it's built, since its fields are private and no method edits it.

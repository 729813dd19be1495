# rangetree
A frozen index over records with two ordered keys. It counts the records inside a rectangle in
O(log n) time, and lists k of them in O(log n + k), however the keys cluster. Building takes
O(n log n) time and space. To change the records, build another tree.

Add it to your program with `stet add PATH/TO/THIS/FOLDER geo/rangetree`.

```stet
import geo/rangetree { Interval, RangeTree }

data Letter { year: Int, surname: Text }

fn main() {
  letters: List<Letter> = [
    Letter { year: 1847, surname: "Bronte" },
    Letter { year: 1859, surname: "Darwin" },
    Letter { year: 1853, surname: "Gaskell" },
  ]

  archive = RangeTree.new(letters, x: letter => letter.year, y: letter => letter.surname)

  fifties = Interval.between(1850, 1859)
  Console.print("{archive.count(fifties, Interval.all())}")  // 2
  for letter in archive.list(fifties, Interval.half_open("A", "G")) {
    Console.print(letter.surname)  // Darwin
  }
}
```

demo/main.stet also counts landmarks in a viewport, and compares surnames in any case.

## Calls
| Call | What it does |
|-|-|
| `RangeTree.new(records, x, y)` | Builds a tree. `x` and `y` extract the keys, which are compared by `<`. |
| `RangeTree.with_order(records, x, x_before, y, y_before)` | The same, with your own named functions to say whether one key comes strictly before another. Pass `ascending` for a key that needs only `<`. |
| `count(x, y)` | Counts the records whose keys are inside both intervals. |
| `list(x, y)` | Returns those records, borrowed from the tree. They aren't sorted. |
| `each(x, y, visit)` | Visits them without making a list, and stops if `visit` fails. |
| `size()` | Counts all the records. |

Records may have any type. The two keys may have different types, which must own their data, so use
a Text and not a Str.

| Interval | Its keys |
|-|-|
| `Interval.all()` | Any |
| `Interval.between(a, b)` | a ≤ key ≤ b |
| `Interval.half_open(a, b)` | a ≤ key < b |
| `Interval.exactly(a)` | key = a |
| `Interval.at_least(a)`, `Interval.greater_than(a)` | a ≤ key, a < key |
| `Interval.at_most(b)`, `Interval.less_than(b)` | key ≤ b, key < b |
| `Interval { low: :exclusive(a), high: :inclusive(b) }` | Any mix of `:inclusive`, `:exclusive` and `:unbounded` |

An interval whose edges are the wrong way round is empty, so a viewport that crosses the 180th
meridian takes two queries. One with a NaN edge is empty too.

Building fails with a `BuildError` if a key has a NaN, if your order says that a key comes before
itself (as `<=` would), or if there are more than 2^32 records. Beyond that, an order of your own is
trusted to be consistent. NaN is noticed only by `new` and `ascending`, so compare floats with those.

## Speed
Each key is replaced by its rank, so ties and clusters don't affect the tree's shape. A query
searches each key's sorted list once, and fractional cascading then takes it down each layer in
constant time. core/layers.stet describes the layout.

These are rough times from bench/main.stet, for random rectangles over scattered Int keys. The
index's size is on top of the records and a copy of their keys.

| Records | Build | Count | List, for each record found | Index, for each record |
|-:|-:|-:|-:|-:|
| 1,000,000 | 0.2 s | 2 µs | 6 ns | 56 bytes |
| 30,000,000 | 7 s | 5 µs | 13 ns | 77 bytes |

## What's proved and what's tested
**Proved,** for the key types and orders that this project's code uses:
- Given keys that are in order, the binary search for an interval's edges splits them at exactly the
  right places, if it returns. That the keys are in order, and which side of an edge a key is on,
  are only tested.
- Once the edges are found, a count always ends and allocates nothing.

**Only tested:**
- A listing has exactly the records that a full scan selects, and the count equals its length. The
  tests try every rectangle of small trees, sizes around powers of two, every kind of edge, tied and
  skewed keys, and a million records.
- The bounds on time and space. The tests count a search's comparisons, the entries that a listing
  reads and those that a tree stores, and put a time limit on queries of a million records. Building
  relies on the standard library's sort for its n log n, and is only measured.
- NaN keys are refused, and NaN edges select nothing. No test reaches the limit of 2^32 records.

**Checked at run time:** the indexes and arithmetic that the compiler couldn't prove safe.

A tree can't change after it's built, since its fields are private and no method edits it.

# Reviews

## 2027-01-07, at a9b9474
No wrong answer, panic or slow query was found with a consistent order. There's one small bug.

### Bug
1. **In this package's own folder, a visitor can't call `list` or `each`.** Save this as
   demo/pairs.stet, and run it:

   ```stet
   import rangetree { Interval, RangeTree }

   fn main() {
     tree = RangeTree.new([1, 2, 3], x: n => n, y: n => n)
     all = Interval<Int>.all()
     var pairs = 0
     tree.each(all, all, n => pairs += tree.list(Interval.at_least(n), all).size)
     Console.print("{pairs}")
   }
   ```

   It should print 6. Finding each record's neighbors is an ordinary use, a tree never changes, and
   README.md puts no limit on a visitor. But `stet check`, `build` and `run` refuse it, with
   `rangetree.stet:286:7: error: other-route: This breaks a claim about Layers.each_in`. So does an
   inner `each`, or a listing of another tree. An inner `count`, `page` or `record_at` is fine. It's
   older than intervals that wrap round. A project that gets the package by `stet add` isn't
   affected: there it builds, passes a release and prints 6.

### For the owner to decide
README.md or NOTES.md names each of these gaps, and each could hurt a user.
1. **With a plain `<` on floats as the caller's order, one NaN spoils other records' answers, with
   no error.** `with_order` accepts the keys 5, 1, NaN, 4, 2, 3. Then `between(2.0, 4.0)` lists
   nothing, and `between(1.0, 2.0)` lists 1, 5, NaN and 2. Without the NaN key, `exactly(NaN)` counts
   all five. `new` refuses those keys. Is README.md's warning enough?
2. **The ticket's "need no change" isn't met** (NOTES.md, question 1).
   `Interval { low, high } = Interval.between(1, 2)` ran before the ticket, and is now a compile
   error. Also, an older helper that rebuilds `Interval { low: i.low, high: i.high }` still compiles,
   and drops the wrap. On the months 1, 6 and 12, it takes the count of `wrapping(11, 2)` from 2 to 0.
3. **An interval that wraps round selects everything if its start is before its end** (NOTES.md,
   question 2). On the longitudes -175, 0 and 175, both `wrapping(-10.0, 10.0)` and
   `wrapping(170.0, 190.0)` count all three. That follows the ticket's words, but a map that's panned
   off the meridian shows the whole world, unless it chooses as README.md says.

### Tried
- All five queries against a scan and a sort, on about 8,500 trees: every size below 1,100, sizes
  around powers of two up to 2^24, and 34 million. They had 15 shapes of ties and skew for each key,
  every kind of edge, either or both keys wrapping, a caller's order that makes ties, and skips and
  limits up to the largest Int. 80 more trees ran under valgrind, which has no AVX-512.
- Odd keys: both zeros, infinities, the extremes of Int and u64, i128, decimals, empty and non-ASCII
  text, lists, `()` and 8 KB arrays. A NaN inside a list, array, tuple, record, Box or Frozen is
  refused.
- Times for 12 shapes of key, some chosen to mislead the build's samples, at 262,144 and 4 million
  records. At 4 million, the worst were 1.5 s for a build, 3 µs for a count and 25 µs for a page.
- Not tried: a tree near the limit of 2^32 records, which needs more memory than there was.

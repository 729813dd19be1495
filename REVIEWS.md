# Reviews

## 2027-01-07, at a9b9474
No wrong answer, panic or slow query was found with a consistent order. There's one small bug.

### Bug
1. **In this package's own folder, a visitor can't call `list` or `each`.** Save this as
   demo/pairs.stet, and run it:

   ```stet
   import rangetree { Interval, RangeTree }

   fn main() {
     tree = RangeTree.new([1, 2, 3], x: n => n, y: n => n)
     all = Interval<Int>.all()
     var pairs = 0
     tree.each(all, all, n => pairs += tree.list(Interval.at_least(n), all).size)
     Console.print("{pairs}")
   }
   ```

   It should print 6. Finding each record's neighbors is an ordinary use, a tree never changes, and
   README.md puts no limit on a visitor. But `stet check`, `build` and `run` refuse it, with
   `rangetree.stet:286:7: error: other-route: This breaks a claim about Layers.each_in`. So does an
   inner `each`, or a listing of another tree. An inner `count`, `page` or `record_at` is fine. It's
   older than intervals that wrap round. A project that gets the package by `stet add` isn't
   affected: there it builds, passes a release and prints 6.

### For the owner to decide
README.md or NOTES.md names each of these gaps, and each could hurt a user.
1. **With a plain `<` on floats as the caller's order, one NaN spoils other records' answers, with
   no error.** `with_order` accepts the keys 5, 1, NaN, 4, 2, 3. Then `between(2.0, 4.0)` lists
   nothing, and `between(1.0, 2.0)` lists 1, 5, NaN and 2. Without the NaN key, `exactly(NaN)` counts
   all five. `new` refuses those keys. Is README.md's warning enough?
2. **The ticket's "need no change" isn't met** (NOTES.md, question 1).
   `Interval { low, high } = Interval.between(1, 2)` ran before the ticket, and is now a compile
   error. Also, an older helper that rebuilds `Interval { low: i.low, high: i.high }` still compiles,
   and drops the wrap. On the months 1, 6 and 12, it takes the count of `wrapping(11, 2)` from 2 to 0.
3. **An interval that wraps round selects everything if its start is before its end** (NOTES.md,
   question 2). On the longitudes -175, 0 and 175, both `wrapping(-10.0, 10.0)` and
   `wrapping(170.0, 190.0)` count all three. That follows the ticket's words, but a map that's panned
   off the meridian shows the whole world, unless it chooses as README.md says.

### Tried
- All five queries against a scan and a sort, on about 8,500 trees: every size below 1,100, sizes
  around powers of two up to 2^24, and 34 million. They had 15 shapes of ties and skew for each key,
  every kind of edge, either or both keys wrapping, a caller's order that makes ties, and skips and
  limits up to the largest Int. 80 more trees ran under valgrind, which has no AVX-512.
- Odd keys: both zeros, infinities, the extremes of Int and u64, i128, decimals, empty and non-ASCII
  text, lists, `()` and 8 KB arrays. A NaN inside a list, array, tuple, record, Box or Frozen is
  refused.
- Times for 12 shapes of key, some chosen to mislead the build's samples, at 262,144 and 4 million
  records. At 4 million, the worst were 1.5 s for a build, 3 µs for a count and 25 µs for a page.
- Not tried: a tree near the limit of 2^32 records, which needs more memory than there was.

## 2027-01-07, second review, at 158a91a
No wrong answer, slow query or panic in the package was found. The bug above is still open. There's
one new small one, which only costs memory.

### Bug
1. **A key that repeats a lot isn't always kept once.** Take a million Int records, with an x of 0,
   and a y drawn at random from the 50,000 Texts "name0" to "name49999". Each name comes about 20
   times, and README.md says "If a key repeats a lot, as a date or a surname does, each value is kept
   once". So the index and its keys should take about 16 bytes for each record, as they do if the
   same names come sorted. They take 55. (That's resident memory over 40 trees, less the records.)
   Likewise, 60,000 records whose two Int keys each cycle through 1,000 values take 31 bytes each,
   where 100,000 take 14, and a heap profile puts the difference in the stored keys. Five million
   records with the 50,000 names, which is the size that README.md times, take 15.

### For the owner to decide
1. **Where a key's type has a range, an edge has to be inside it too.** With
   `type Month = Int where 1 <= it <= 12` as x, `Interval.half_open(month, month + 1)` counts
   January, and for December it stops the caller with "not a valid Month". The compiler refuses it
   only if it can see the 12. That's Stet's own rule, and `Interval.exactly(month)` avoids it, but
   README.md doesn't mention it. Should it?

### Tried
All of this was from other projects that got the package by `stet add`.
- Other targets. 864 rectangles, on trees of up to 140,000 records, agreed with a scan and a sort in
  all five queries, natively, in a release, in JavaScript and in Wasm, and all four listed in the
  same order. So did counts and pages for 12 types of key, natively, in JavaScript and in Wasm,
  including text beyond U+FFFF, Ints around 2^53, F32s, times, and lists of signed bytes. All three
  refused a NaN in eight kinds of key.
- 400 million records, with both keys tied and wrapping: 300 counts and 600 pages, and a visit of
  each rectangle with under 20 million matches, agreed with answers found by arithmetic. The build
  took 72 s, and the slowest page 0.1 ms.
- Records that are Strs or optionals, hold functions, Maps or paths, or take 1 MB each. Keys that
  are optional, unique, Sets or 1 MB arrays. An order that holds a Map of a million entries. A
  `must finish` record is refused by the compiler, though README.md says "any type".
- A tree as a `const`, copied, in a Frozen, and read by four tasks whose visitors sleep. Extractors
  that print and sleep. A visitor that calls `each` 30,000 deep (100,000 runs out of stack).
- Times at 4 million records on diagonals and stripes, for a short listing, a last page with the
  largest limit, and a visit that stops at once. The worst of 80,000 rectangles took 5 µs.
- README.md's example, which also passes a release under `must only panic explicitly`, and
  `stet prove deps`. A copy of test/caller_claims.stet is proved there too, though its page's claim
  needs `--thorough`.
- Only built, not run: aarch64, riscv64 and a Python wheel. Not tried: Mac and Windows, whose
  runtimes weren't installed, and a tree near 2^32 records, for lack of memory.

# Notes

## Rules that always hold
1. A listing has every record that a full scan would select, once each, and no other, and a count
   equals its length. Records with equal keys, and records on an edge, are no exception.
2. A page is what you'd get by scanning the records, sorting the matches and cutting out that
   stretch. They're sorted by the chosen key, then by the other key, and then in the order that they
   were given to the build. Descending is the exact reverse, ties included. So consecutive pages, of
   any sizes, show each match once, and together have as many as the count says.
3. A count takes logarithmic time, and a listing adds only time in proportion to its length. A page
   of k records takes at most (log n)² + k log n time, and a position at most (log n)². That holds
   however the keys cluster, and however many records match, are skipped or share a key.
4. Building takes n log n time and space, whatever the keys are.
5. A tree never changes once it's built, so the same query always gets the same answer.
6. Nothing more than an order is asked of a key, whether to notice a NaN or for speed. So a build
   neither hashes keys nor compares them on several cores, and a caller's own order can hide a NaN.
   That order is trusted, and README.md's warning about floats and NaN is enough.
7. An interval wraps round only if the caller asks for that, which its third field, `wraps`,
   records. It then selects the keys from its start upward, and the keys up to its end, in the
   tree's own order. An unbounded edge lets every key past. So if it has one, or its start comes
   before its end, it selects every key, and a record that's in both parts is still selected once.
   It can be used wherever an ordinary interval can, and every other rule holds for it too.
8. If a key has, on average, at least four records for each of its distinct values, the built tree
   keeps each value once. That holds for each key by itself, for any number of records, in any
   order. Values are the same if neither comes first in the tree's order. There's no exception, even
   for a key of one byte or none, where this can take 256 bytes more than a key for each record.
9. A visitor can make any query, of the same tree or another, wherever its program is.

## Other rules
- Each key is extracted once for each record, while the tree is built. A build that fails stops
  extracting at the bad key.
- If several records have unordered keys, the error names the first with a bad x, or else the first
  with a bad y.
- `list` and `each` give the same order. Callers may rely on it repeating, but not on what it is.
- A negative skip, limit or position is the caller's mistake, so it panics if the compiler hasn't
  refused it already.

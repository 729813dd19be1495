# Notes

## Open questions
1. May a tree grow by up to 256 bytes for a key that takes one byte or none, such as a u8 or a Bool?
   The ticket asks both that repeated values are kept once and that no tree is larger. A value
   that's kept once needs a 4-byte rank beside it, so with four or more records for each value, but
   under five, that takes more than a byte for each record did. Rule 11 wins, so that it has no
   exception. The worst case is 1,024 records with 256 values, which grows by 1%.

## Rules that always hold
1. A listing has every record that a full scan would select, once each, and no other. Records with
   equal keys, and records on an edge, are no exception.
2. A count equals the length of the listing for the same rectangle.
3. A count takes logarithmic time, however the keys cluster and however many records match. A
   listing adds only time in proportion to its length.
4. Building takes n log n time and space, whatever the keys are.
5. A tree never changes once it's built, so the same query always gets the same answer.
6. A page is what you'd get by scanning the records, sorting the matches and cutting out that
   stretch. They're sorted by the chosen key, then by the other key, and then in the order that they
   were given to the build. Descending is the exact reverse, ties included. So consecutive pages, of
   any sizes, show each match once, and together have as many as the count says.
7. A page of k records takes at most (log n)² + k log n time, and a position at most (log n)²,
   however many records match, are skipped or share a key.
8. Nothing more than an order is asked of a key, whether to notice a NaN or for speed. So a build
   neither hashes keys nor compares them on several cores, and a caller's own order can hide a NaN.
   That order is trusted, and README.md's warning about floats and NaN is enough.
9. An interval that wraps round selects the keys from its start upward, and the keys up to its end,
   in the tree's own order. So if its start comes before its end, it selects every key, and a record
   that's in both parts is still selected once. It can be used wherever an ordinary interval can,
   and rules 1 to 8 hold for it too.
10. An interval wraps round only if the caller asks for that. Programs that use only ordinary
    intervals keep their answers and their speed. `Interval` keeps its third field, `wraps`,
    although a pattern that names every field has to allow for it.
11. If a key has, on average, at least four records for each of its distinct values, the built tree
    keeps each value once. That holds for each key by itself, for any number of records, in any
    order. Values are the same if neither comes first in the tree's order.
12. A visitor can make any query, of the same tree or another, wherever its program is.

## Other rules
- An edge with a NaN anywhere in it selects nothing, in every query, even though a scan would find
  the key (2, 0.0) to be at least (1, NaN). If the interval wraps round, its other edge then selects
  nothing either.
- An unbounded edge lets every key past, so an interval that has one and wraps round selects them
  all.
- Each key is extracted once for each record, while the tree is built. A build that fails stops
  extracting at the bad key.
- `list` and `each` give the same order. Callers may rely on it repeating, but not on what it is.
- If several records have unordered keys, the error names the first with a bad x, or else the first
  with a bad y.
- A negative skip, limit or position is the caller's mistake, so it panics if the compiler hasn't
  refused it already. Any other is fine, up to the largest Int.
- On five million records, sorted pages may make a build take up to half as long again as it would
  without them, and may add up to 8 bytes to the index for each record.

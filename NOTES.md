# Notes

## Open questions
- SPEC.md asks for totally ordered keys, but a map's keys are floats, and NaN has no place in their
  order. We refuse to build over a NaN key, so one bad landmark stops the whole build. Should such
  records be kept instead, and found only where that key is unbounded?
- A caller's own order can hide a NaN, and then other records go missing with no warning. Over the
  keys 5, 1, NaN, 4, 2 and 3 in the order `a > b`, the interval from 4 to 2 finds nothing. Noticing
  it would need `==` on the keys, which `with_order` doesn't ask for. Should it?
- An edge with a NaN anywhere in it selects nothing. A scan agrees for a plain float, but would find
  the key (2, 0.0) to be at least (1, NaN). Is an empty answer right there?
- May the package ask more of a key than an order, for speed? Most of a build is spent comparing
  keys. Doing that on several cores would refuse keys that hold a `shared` or foreign value, and
  hashing them would need a trait that generic callers don't name. Either would stop some callers
  from compiling, so we do neither.

## Rules that always hold
1. A listing has every record that a full scan would select, once each, and no other. Records with
   equal keys, and records on an edge, are no exception.
2. A count equals the length of the listing for the same rectangle.
3. A count takes logarithmic time, however the keys cluster and however many records match. A
   listing adds only time in proportion to its length.
4. Building takes n log n time and space, whatever the keys are.
5. A tree never changes once it's built, so the same query always gets the same answer.

## Other rules
- Each key is extracted once for each record, while the tree is built. A build that fails stops
  extracting at the bad key.
- `list` and `each` give the same order. Callers may rely on it repeating, but not on what it is.
- If several records have unordered keys, the error names the first with a bad x, or else the first
  with a bad y.

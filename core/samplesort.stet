// Sorts in place, by comparisons alone. A sample gives up to 255 splitters, and each item is dealt
// to the part between two of them. That reads a long list two or three times where a merge sort
// would read it twenty times, and needs only a byte of extra memory for each item.
part proofs/samplesort

import ./arrange { bounds_fit, deal, is_dealt }
import ./counting { under }
import ./order { is_order }
import ./shuffle { come_from }

// A key, and a number that stays with it.
pub data Entry<K> { key: K, id: u32 }

const short = 128
const samples_for_each_part = 4

// The order is consistent, and each key has a place in it.
pub spec fn can_sort<K>(entries: [Entry<K>], before: fn(K, K) -> Bool) -> Bool {
  is_order(before) and every entry in entries { not before(entry.key, entry.key) }
}

pub spec fn is_sorted<K>(entries: [Entry<K>], before: fn(K, K) -> Bool) -> Bool {
  every i in 0..entries.size {
    every j in 0..i { not before(entries[i].key, entries[j].key) }
  }
}

// Equal keys may change places, though in the same way each time.
pub fn sort<K>(edit entries: [Entry<K>], before: fn(K, K) -> Bool) {
  decreases (entries.size, 1)
  claim is_permutation(entries, old entries)
  claim if can_sort(old entries, before) { is_sorted(entries, before) }

  if entries.size <= short {
    merge_sort(edit entries, before)
    return
  }

  if is_in_order(entries, before) { return }

  if entries.size < 4096 {
    // allow(deep-input): only a part with less than half of the entries is sorted this way again.
    sort_by_parts<K, 4>(edit entries, before)
  } else {
    sort_by_parts<K, 8>(edit entries, before)
  }
}

fn sort_by_parts<K, bits>(edit entries: [Entry<K>], before: fn(K, K) -> Bool) {
  decreases (entries.size, 0)

  spec is_valid = can_sort(old entries, before)
  claim is_permutation(entries, old entries)
  claim if is_valid { is_sorted(entries, before) }

  var parts = choose_parts<K, bits>(entries, before)
  spec chosen = parts
  bounds = bounds_of<bits>(parts)
  sources = deal(edit entries, edit parts, bounds, part => part, proof_only(chosen))
  proof if is_valid {
    dealing_divides(old entries, entries, chosen, sources, bounds, before)
  }

  half = entries.size / 2
  for part in 1..bounds.size {
    // The earlier parts are sorted, and no key belongs on the other side of a later bound.
    invariant if is_valid { is_sorted_up_to(entries, bounds, part - 1, before) }

    spec earlier = entries
    (start, end) = (bounds[part - 1], bounds[part])
    if end - start < half {
      sort(edit entries[start..end], before)
    } else {
      // Ties or an unlucky sample left most of the keys together. This keeps the time to n log n.
      merge_sort(edit entries[start..end], before)
    }

    proof if is_valid {
      part_is_sorted(earlier, entries, chosen, bounds, part - 1, before)
    }
  }
}

inline fn merge_sort<K>(edit entries: [Entry<K>], before: fn(K, K) -> Bool) {
  claim is_permutation(entries, old entries)
  claim if can_sort(old entries, before) { is_sorted(entries, before) }

  entries.sort_with((a, b) => before(a.key, b.key))
}

fn is_in_order<K>(entries: [Entry<K>], before: fn(K, K) -> Bool) -> Bool {
  claim if result and can_sort(entries, before) { is_sorted(entries, before) }

  for at in 1..entries.size {
    if before(entries[at].key, entries[at - 1].key) { return false }
  }

  proof if can_sort(entries, before) { neighbors_are_enough(entries, before) }
  true
}

// Returns where each part starts, and where the last one ends.
inline fn bounds_of<bits>(parts: [u8]) -> [Int; (1 << bits) + 1] {
  claim bounds_fit(result, parts)

  var bounds = [0; (1 << bits) + 1]
  for part in parts { bounds[Int(part) + 1] += 1 }

  for part in 1..bounds.size {
    invariant every k, count in bounds {
      count
        == under(parts, parts.size, k) - if k < part { 0 } else { under(parts, parts.size, k - 1) }
    }

    bounds[part] += bounds[part - 1]
  }

  proof arrange.counted_bounds_fit(bounds, parts)
  bounds
}

// Returns each entry's part, which is the number of splitters that come before its key.
fn choose_parts<K, bits>(entries: [Entry<K>], before: fn(K, K) -> Bool) -> List<u8> {
  claim result.size == entries.size
  claim if can_sort(entries, before) { parts_are_in_order(entries, result, before) }

  sample_size = samples_for_each_part << bits
  var sample = List<read K>()
  for n in 0..sample_size {
    invariant if can_sort(entries, before) {
      every key in sample { not before(key, key) }
    }

    sample.push(entries[n * entries.size / sample_size].key)
  }

  sample.sort_with((a, b) => before(a, b))

  // The splitters make a binary tree, in which node n has the children 2n and 2n + 1.
  var splitters: List<read K> = [sample[0]]
  for depth in 0..bits {
    invariant if can_sort(entries, before) {
      every key in splitters { not before(key, key) }
    }

    gap = sample_size >> depth
    for n in 0..1 << depth { splitters.push(sample[n * gap + gap / 2]) }
  }

  tree = splitters[..1 << bits]
  var parts = List.filled(entries.size, u8(0))
  for at, entry in entries {
    invariant every done in 0..at {
      reaches(tree, entries[done].key, parts[done] + (1 << bits), bits, before)
    }

    var node = 1
    for depth in 0..bits {
      invariant reaches(tree, entry.key, node, depth, before)

      node = 2 * node + Int(before(tree[node], entry.key))
    }

    parts[at] = u8(node - (1 << bits))
  }

  proof if can_sort(entries, before) { leaves_are_in_order(tree, entries, parts, bits, before) }
  parts
}

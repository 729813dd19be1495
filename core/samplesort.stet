// Sorts in place, by comparisons alone. A sample gives up to 255 splitters, and each item is dealt
// to the part between two of them. That reads a long list two or three times where a merge sort
// would read it twenty times, and needs only a byte of extra memory for each item.
import ./arrange { deal }

// A key, and a number that stays with it.
pub data Entry<K> { key: K, id: u32 }

const short = 128
const samples_for_each_part = 4

// Equal keys may change places, though in the same way each time.
pub fn sort<K>(edit entries: [Entry<K>], before: fn(K, K) -> Bool) {
  decreases (entries.size, 1)

  if entries.size <= short {
    entries.sort_with((a, b) => before(a.key, b.key))
    return
  }

  if is_in_order(entries, before) { return }

  if entries.size < 4096 {
    // allow(deep-input): only a part with less than half of the entries is sorted this way again.
    sort_by_parts<K, 4>(edit entries, before)
  } else {
    sort_by_parts<K, 8>(edit entries, before)
  }
}

fn sort_by_parts<K, bits>(edit entries: [Entry<K>], before: fn(K, K) -> Bool) {
  decreases (entries.size, 0)

  var parts = choose_parts<K, bits>(entries, before)
  var bounds = [0; (1 << bits) + 1]
  for part in parts { bounds[Int(part) + 1] += 1 }
  for part in 1..bounds.size { bounds[part] += bounds[part - 1] }
  spec chosen = parts
  _ = deal(edit entries, edit parts, bounds, part => part, proof_only(chosen))

  half = entries.size / 2
  for part in 1..bounds.size {
    edit run = entries[bounds[part - 1]..bounds[part]]
    if run.size < half {
      sort(edit run, before)
    } else {
      // Ties or an unlucky sample left most of the keys together. This keeps the time to n log n.
      run.sort_with((a, b) => before(a.key, b.key))
    }
  }
}

fn is_in_order<K>(entries: [Entry<K>], before: fn(K, K) -> Bool) -> Bool {
  for at in 1..entries.size {
    if before(entries[at].key, entries[at - 1].key) { return false }
  }

  true
}

// Returns each entry's part, which is the number of splitters that come before its key.
fn choose_parts<K, bits>(entries: [Entry<K>], before: fn(K, K) -> Bool) -> List<u8> {
  sample_size = samples_for_each_part << bits
  var sample = List<read K>()
  for n in 0..sample_size { sample.push(entries[n * entries.size / sample_size].key) }
  sample.sort_with((a, b) => before(a, b))

  // The splitters make a binary tree, in which node n has the children 2n and 2n + 1.
  var splitters: List<read K> = [sample[0]]
  for depth in 0..bits {
    gap = sample_size >> depth
    for n in 0..1 << depth { splitters.push(sample[n * gap + gap / 2]) }
  }

  tree = splitters[..1 << bits]
  entries.map(entry => {
    var node = 1
    for _ in 0..bits { node = 2 * node + Int(before(tree[node], entry.key)) }
    u8(node - (1 << bits))
  })
}

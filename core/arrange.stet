// Puts long lists into a new order, without waiting for memory at each item.

// A loop that jumps around a list asks for what it'll need this many steps early.
pub const lookahead = 32

// A list of this many records is still in the cache by the time that all of them have been moved.
const nearby_bits = 12

// Returns a list that has each number at its place. `places` must have each index once.
pub fn scattered(numbers: [u32], take places: List<u32>) -> List<u32> {
  var moved = List.filled(numbers.size, u32(0))
  for at, place in places {
    if places.get(at + lookahead) is some(later) { moved.prefetch(later) }
    moved[place] = numbers[at]
  }

  moved
}

// Replaces each index with the number that's there.
pub fn gathered(numbers: [u32], take indexes: List<u32>) -> List<u32> {
  var found = take indexes
  for at in 0..found.size {
    if found.get(at + lookahead) is some(later) { numbers.prefetch(later) }
    found[at] = numbers[found[at]]
  }

  found
}

// Moves each item to its place. `places` must have each index of `items` once. It swaps the items,
// since they may be costly or impossible to copy, and a second list would double their memory.
pub fn move_to_places<T>(edit items: [T], take places: List<u32>) {
  require places.size == items.size

  var tags = take places
  move_within(edit items, edit tags, 0, max(items.size - 1, 0).bit_width())
}

// The places are those from `first` on, and there are at most 2^`bits`. A long list is dealt into
// 64 parts first, because following its cycles would wait for memory at every step.
fn move_within<T>(edit items: [T], edit places: [u32], first: Size, bits: Int) {
  require places.size == items.size
  decreases bits

  if bits <= nearby_bits {
    for at in 0..items.size { items.prefetch(at) }
    for at in 0..items.size {
      // Each swap settles one item of a cycle, which has only items from here on.
      for _ in at..items.size {
        to = places[at] - first
        if to == at { break }
        items.swap(at, to)
        places.swap(at, to)
      }
    }

    return
  }

  shift = max(bits - 6, nearby_bits)
  bounds =
    List.filled_by(items.size.ceil_div(1 << shift) + 1, part => min(part << shift, items.size))
  deal(edit items, edit places, bounds, place => (place - first) >> shift)
  for part in 1..bounds.size {
    (start, end) = (bounds[part - 1], bounds[part])
    move_within(edit items[start..end], edit places[start..end], first + start, shift)
  }
}

// Moves each item, with its tag, to the part that the tag names. Part k goes from `bounds[k]` up to
// `bounds[k + 1]`, which must be just enough for its items.
pub inline fn deal<T, Tag: Plain>(
  edit items: [T],
  edit tags: [Tag],
  bounds: [Int],
  part_of: fn(Tag) -> Int,
) {
  require tags.size == items.size

  // Each swap settles one item. The item that it displaces is left for a later sweep, so that no
  // swap has to wait for the one before it.
  var next = copy bounds[..bounds.size - 1], unsettled = items.size
  while unsettled > 0 {
    decreases unsettled

    var settled = 0
    for part in 0..next.size {
      (start, end) = (next[part], bounds[part + 1])
      for at in start..end {
        items.prefetch(at + lookahead)
        edit to = next[part_of(tags[at])]
        items.swap(at, to)
        tags.swap(at, to)
        items.prefetch(to + 4)
        tags.prefetch(to + lookahead)
        to += 1
      }

      settled += end - start
    }

    if settled <= 0 { panic("the parts are too small for the items") }
    unsettled -= settled
  }
}

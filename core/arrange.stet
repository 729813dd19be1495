// Puts long lists into a new order, without waiting for memory at each item.
part proofs/arrange

import ./counting { under }
import ./prefetching { lookahead }
import ./shuffle { come_from, index_of, is_shuffle }

// A list of this many records is still in the cache by the time that all of them have been moved.
const nearby_bits = 12

// Returns a list that has each number at its place. `places` must have each index once.
pub fn scattered(numbers: [u32], places: [u32]) -> List<u32> {
  claim result.size == numbers.size
  claim if is_shuffle(places) {
    every at, place in places { result.get(place) == numbers.get(at) }
  }

  claim if is_shuffle(places) and is_shuffle(numbers) and places.size == numbers.size {
    is_shuffle(result)
  }

  var moved = List.filled(numbers.size, u32(0))
  for at, place in places {
    if places.get(at + lookahead) is some(later) { moved.prefetch(later) }
    moved[place] = numbers[at]
  }

  proof if is_shuffle(places) and is_shuffle(numbers) and places.size == numbers.size {
    scattering_shuffles(numbers, places, moved)
  }

  moved
}

// Returns the index of each number. `numbers` must have each index once.
pub fn inverted(numbers: [u32]) -> List<u32> {
  claim result.size == numbers.size
  claim if is_shuffle(numbers) {
    is_shuffle(result) and every at, number in numbers { result[number] == at }
  }

  var indexes = List.filled(numbers.size, u32(0))
  for at, number in numbers {
    if numbers.get(at + lookahead) is some(later) { indexes.prefetch(later) }
    indexes[number] = u32(at)
  }

  proof if is_shuffle(numbers) { shuffle.inverse_is_a_shuffle(numbers, indexes) }
  indexes
}

// Replaces each index with the number that's there.
pub fn gathered(numbers: [u32], take indexes: List<u32>) -> List<u32> {
  claim result.size == indexes.size
  claim every at, index in indexes { numbers.get(index) == result[at] }
  claim if is_shuffle(indexes) and is_shuffle(numbers) and indexes.size == numbers.size {
    is_shuffle(result)
  }

  var found = take indexes
  for at in 0..found.size {
    if found.get(at + lookahead) is some(later) { numbers.prefetch(later) }
    found[at] = numbers[found[at]]
  }

  found
}

// Moves each item to its place. `places` must have each index of `items` once. It swaps the items,
// since they may be costly or impossible to copy, and a second list would double their memory.
pub fn move_to_places<T>(edit items: [T], take places: List<u32>) {
  require places.size == items.size
  claim is_permutation(items, old items)
  claim if is_shuffle(places) {
    every at, place in places { identical(items[place], (old items)[at]) }
  }

  spec goal = in_places(items, places)
  proof if is_shuffle(places) { places_lead_to_goal(items, places) }
  var tags = take places
  move_within(edit items, edit tags, 0, max(items.size - 1, 0).bit_width(), proof_only(goal))
}

// The places are those from `first` on, and there are at most 2^`bits`. A long list is dealt into
// 64 parts first, because following its cycles would wait for memory at every step.
fn move_within<T>(
  edit items: [T],
  edit places: [u32],
  first: Size,
  bits: Int,
  goal: ProofOnly<List<T>>,
) {
  require places.size == items.size
  decreases bits

  spec is_valid = leads_to(old items, old places, first, goal)
  claim is_permutation(items, old items)
  claim if is_valid {
    every at, item in items { identical(item, goal[first + at]) }
  }

  if bits <= nearby_bits {
    follow_cycles(edit items, edit places, first, goal)
    return
  }

  shift = max(bits - 6, nearby_bits)
  bounds = even_bounds(items.size, shift)
  spec parts = parts_of(places, first, shift)
  proof if is_valid { even_bounds_fit(places, first, shift, bounds) }
  sources =
    deal(edit items, edit places, bounds, place => (place - first) >> shift, proof_only(parts))
  spec (dealt_items, dealt_places) = (items, places)
  for part in 1..bounds.size {
    spec done = bounds[part - 1]

    invariant is_permutation(items, old items)
    invariant if is_valid {
      every at, item in items {
        if at < done {
          identical(item, goal[first + at])
        } else {
          identical(item, dealt_items[at]) and places[at] == dealt_places[at]
        }
      }
    }

    (start, end) = (bounds[part - 1], bounds[part])
    proof if is_valid {
      part_leads_to_goal(
        old items,
        old places,
        first,
        shift,
        sources,
        bounds,
        part - 1,
        items[start..end],
        places[start..end],
        goal,
      )
    }

    move_within(edit items[start..end], edit places[start..end], first + start, shift, goal)
  }
}

// Divides a list into parts of 2^`shift` items.
fn even_bounds(size: Size, shift: Int) -> List<Int> {
  require 0 <= shift < 62
  claim are_even_bounds(result, size, shift)

  List.filled_by(size.ceil_div(1 << shift) + 1, part => min(part << shift, size))
}

inline fn follow_cycles<T>(
  edit items: [T],
  edit places: [u32],
  first: Size,
  goal: ProofOnly<List<T>>,
) {
  require places.size == items.size

  spec is_valid = leads_to(old items, old places, first, goal)
  claim is_permutation(items, old items)
  claim if is_valid {
    every at, item in items { identical(item, goal[first + at]) }
  }

  for at in 0..items.size { items.prefetch(at) }
  for at in 0..items.size {
    // Each item is still beside its own place's number, and those before `at` have arrived.
    invariant if is_valid {
      leads_to(items, places, first, goal) and every done in 0..at { places[done] == first + done }
    }

    // Each swap settles one item of a cycle, which has only items from here on.
    proof if is_valid { few_are_misplaced(places, first, at, places.size) }
    for step in at..items.size {
      invariant if is_valid {
        leads_to(items, places, first, goal)
          and every done in 0..at { places[done] == first + done }
      }

      invariant if is_valid { misplaced(places, first, places.size) <= items.size - step }

      to = places[at] - first
      if to == at { break }
      spec (earlier_items, earlier) = (items, places)
      items.swap(at, to)
      places.swap(at, to)
      proof if is_valid {
        swap_settles_one(earlier, places, first, at, places.size)
        swap_keeps_goal(earlier_items, earlier, items, places, first, goal, at, to)
      }
    }
  }
}

// Moves each item, with its tag, to the part that the tag names. Part k goes from `bounds[k]` up to
// `bounds[k + 1]`, which must be just enough for its items. For proofs, `parts` has each item's
// part, and the result says where each came from.
pub inline fn deal<T, Tag: Plain>(
  edit items: [T],
  edit tags: [Tag],
  bounds: [Int],
  part_of: fn(Tag) -> Int,
  parts: ProofOnly<List<Int>>,
) -> ProofOnly<List<Int>> {
  require tags.size == items.size

  spec is_valid = parts.size == (old tags).size
    and bounds_fit(bounds, parts)
    and every at, tag in old tags { part_of(tag) == parts[at] }
  claim is_permutation(items, old items)
  claim is_shuffle(result)
    and come_from(items, old items, result)
    and come_from(tags, old tags, result)
  claim if is_valid { is_dealt(parts, result, bounds) }

  // Each swap settles one item. The item that it displaces is left for a later sweep, so that no
  // swap has to wait for the one before it.
  var next = copy bounds[..bounds.size - 1], unsettled = items.size
  spec var sources = range_list(0, items.size)
  proof dealing_starts(parts, items.size, bounds, next)
  while unsettled > 0 {
    decreases unsettled
    invariant is_shuffle(sources)
      and come_from(items, old items, sources)
      and come_from(tags, old tags, sources)
    invariant if is_valid { is_dealing(parts, sources, bounds, next, unsettled) }

    var settled = 0
    for part in 0..next.size {
      invariant is_shuffle(sources)
        and come_from(items, old items, sources)
        and come_from(tags, old tags, sources)
      invariant if is_valid {
        is_dealing(parts, sources, bounds, next, unsettled - settled)
      }

      (start, end) = (next[part], bounds[part + 1])
      for at in start..end {
        invariant is_shuffle(sources)
          and come_from(items, old items, sources)
          and come_from(tags, old tags, sources)
        invariant if is_valid {
          is_dealing(parts, sources, bounds, next, unsettled - settled - (at - start))
            and next[part] <= at
        }

        items.prefetch(at + lookahead)
        home = part_of(tags[at])
        to = next[home]
        proof if is_valid {
          dealing_goes_on(
            parts,
            sources,
            bounds,
            next,
            unsettled - settled - (at - start),
            part,
            at,
            home,
          )
        }

        items.swap(at, to)
        tags.swap(at, to)
        proof shuffle.swap_keeps_shuffle(sources, at, to)
        spec sources = sources.swapped(at, to)
        items.prefetch(to + 4)
        tags.prefetch(to + lookahead)
        next[home] = to + 1
      }

      settled += end - start
    }

    if settled <= 0 { panic("the parts are too small for the items") }
    unsettled -= settled
  }

  proof if is_valid { dealing_ends(parts, sources, bounds, next, unsettled) }
  proof shuffle.keeps_every_item(items, old items, sources)
  proof_only(sources)
}

// Each part has room for exactly the items that go to it.
pub spec fn bounds_fit(bounds: [Int], parts: [Int]) -> Bool {
  opaque

  claim if result {
    bounds.size > 0 and bounds[0] == 0 and bounds[bounds.size - 1] == parts.size
  }

  claim if result {
    every part in 1..bounds.size { 0 <= bounds[part - 1] <= bounds[part] <= parts.size }
  }

  bounds.size > 0
    and bounds[0] == 0
    and bounds[bounds.size - 1] == parts.size
    and (every part in parts { 0 <= part < bounds.size - 1 })
    and (every part, bound in bounds {
      every earlier in 0..part { bounds[earlier] <= bound }
    })
    and every part, bound in bounds { bound == under(parts, parts.size, part) }
}

// The items from these sources are each in their part.
pub spec fn is_dealt(parts: [Int], sources: [Int], bounds: [Int]) -> Bool {
  every at, source in sources {
    part = parts.get(source) else -1
    0 <= part < bounds.size - 1 and bounds[part] <= at < bounds[part + 1]
  }
}

part of arrange

// How many items the first `count` parts still have room for.
spec fn room(bounds: [Int], next: [Int], count: Int) -> Int {
  if not (0 < count <= next.size < bounds.size) { return 0 }
  room(bounds, next, count - 1) + bounds[count] - next[count - 1]
}

// Each part has its own items up to its `next`, and `left` items are beyond those.
spec fn is_dealing(parts: [Int], sources: [Int], bounds: [Int], next: [Int], left: Int) -> Bool {
  opaque

  claim if result {
    next.size == bounds.size - 1
      and every part, end in next { bounds[part] <= end <= bounds[part + 1] }
  }

  next.size == bounds.size - 1
    and sources.size == parts.size
    and room(bounds, next, next.size) == left
    and (every part, end in next { bounds[part] <= end <= bounds[part + 1] })
    and every part, end in next {
      every at, source in sources { not (bounds[part] <= at < end) or parts.get(source) == part }
    }
}

proof fn dealing_starts(parts: [Int], size: Int, bounds: [Int], next: [Int]) {
  require bounds.size > 0, next == bounds[..bounds.size - 1]
  claim is_shuffle(range_list(0, size))
  claim if bounds_fit(bounds, parts) and parts.size == size {
    is_dealing(parts, range_list(0, size), bounds, next, size)
  }

  prove every count in 0..bounds.size { room(bounds, next, count) == bounds[count] - bounds[0] }
}

proof fn dealing_goes_on(
  parts: [Int],
  sources: [Int],
  bounds: [Int],
  next: [Int],
  left: Int,
  part: Int,
  at: Int,
  home: Int,
) {
  require bounds_fit(bounds, parts),
    is_shuffle(sources),
    is_dealing(parts, sources, bounds, next, left)
  require 0 <= part < next.size, next[part] <= at < bounds[part + 1]
  require 0 <= at < sources.size, parts.get(sources[at]) == home, 0 <= home < next.size

  spec to = next[home]
  claim 0 <= to < sources.size
    and is_dealing(
      parts,
      sources.swapped(at, to),
      bounds,
      next.with_item_at(home, to + 1),
      left - 1,
    )

  prove to < bounds[home + 1] by { part_has_room(parts, sources, bounds, home, to, at) }
  room_shrinks(bounds, next, home, next.size)
}

proof fn room_shrinks(bounds: [Int], next: [Int], part: Int, count: Int) {
  require 0 <= part < next.size < bounds.size, 0 <= count <= next.size
  claim room(bounds, next.with_item_at(part, next[part] + 1), count)
    == room(bounds, next, count) - Int(part < count)

  if count > 0 { room_shrinks(bounds, next, part, count - 1) }
}

// A part can't be full while one of its items is elsewhere.
proof fn part_has_room(
  parts: [Int],
  sources: [Int],
  bounds: [Int],
  part: Int,
  end: Int,
  stray: Int,
) {
  require bounds_fit(bounds, parts), is_shuffle(sources), sources.size == parts.size
  require 0 <= part < bounds.size - 1, 0 <= bounds[part] <= end <= parts.size
  require 0 <= stray < sources.size,
    not (bounds[part] <= stray < end),
    parts[sources[stray]] == part
  require every at in bounds[part]..end { parts[sources[at]] == part }
  claim end < bounds[part + 1]

  now = sources.map(source => parts.get(source) else 0)
  shuffle.keeps_every_item(now, parts, sources)
  counting.count_of_is_a_step(now, now.size, part)
  counts_run_and_stray(now, part, bounds[part], end, stray, now.size)
}

proof fn counts_run_and_stray(
  parts: [Int],
  part: Int,
  start: Int,
  end: Int,
  stray: Int,
  count: Int,
) {
  require 0 <= start <= end <= parts.size, every at in start..end { parts[at] == part }
  require 0 <= stray < parts.size,
    not (start <= stray < end),
    parts[stray] == part,
    0 <= count <= parts.size
  claim under(parts, count, part + 1) - under(parts, count, part)
    >= max(min(count, end) - start, 0) + Int(stray < count)

  if count > 0 {
    counts_run_and_stray(parts, part, start, end, stray, count - 1)
  }
}

proof fn no_room_is_hidden(bounds: [Int], next: [Int], count: Int) {
  require 0 <= count <= next.size < bounds.size, every part, end in next { end <= bounds[part + 1] }
  claim room(bounds, next, count) >= 0
  claim every part in 0..count { bounds[part + 1] - next[part] <= room(bounds, next, count) }

  if count > 0 { no_room_is_hidden(bounds, next, count - 1) }
}

proof fn dealing_ends(parts: [Int], sources: [Int], bounds: [Int], next: [Int], left: Int) {
  require bounds_fit(bounds, parts), is_dealing(parts, sources, bounds, next, left), left <= 0
  claim is_dealt(parts, sources, bounds)

  unfold is_dealing(parts, sources, bounds, next, left)
  no_room_is_hidden(bounds, next, next.size)
  prove every at, source in sources {
    part = parts.get(source) else -1
    0 <= part < bounds.size - 1 and bounds[part] <= at < bounds[part + 1]
  } by {
    after = bounds.find_where(bound => bound > at) else 0
    prove after > 0 and bounds[after - 1] <= at < next[after - 1]
  }
}

// These are the places from `first` on, once each.
spec fn are_places(places: [u32], first: Int) -> Bool {
  opaque

  claim if result {
    every place in places { first <= place < first + places.size }
  }

  every at, place in places {
    first <= place < first + places.size
      and every other in 0..places.size { other == at or places[other] != place }
  }
}

// Moving each item to its place would give this part of `goal`.
spec fn leads_to<T: Exact>(items: [T], places: [u32], first: Int, goal: [T]) -> Bool {
  places.size == items.size
    and 0 <= first <= goal.size - items.size
    and are_places(places, first)
    and every at, place in places { identical(items[at], goal[place]) }
}

spec fn in_places<T: Exact>(items: [T], places: [u32]) -> List<T> {
  opaque

  if places.size != items.size { return items }
  range_list(0, items.size).map(place => items[index_of(places, place)])
}

proof fn places_lead_to_goal<T: Exact>(items: [T], places: [u32]) {
  require places.size == items.size, is_shuffle(places)
  claim leads_to(items, places, 0, in_places(items, places))
}

// How many of the items before the index `end` aren't in their places.
spec fn misplaced(places: [u32], first: Int, end: Int) -> Int {
  claim result >= 0
  claim if result == 0 and end <= places.size {
    every at in 0..end { places[at] == first + at }
  }

  if not (0 < end <= places.size) { return 0 }
  misplaced(places, first, end - 1) + Int(places[end - 1] != first + end - 1)
}

proof fn few_are_misplaced(places: [u32], first: Int, done: Int, end: Int) {
  require 0 <= done <= places.size, every at in 0..done { places[at] == first + at }
  claim misplaced(places, first, end) <= max(end - done, 0)

  if end > 0 { few_are_misplaced(places, first, done, end - 1) }
}

proof fn swap_settles_one(earlier: [u32], places: [u32], first: Int, at: Int, end: Int) {
  require are_places(earlier, first), 0 <= at < earlier.size, 0 <= end <= earlier.size

  spec to = earlier[at] - first

  require to != at, places == earlier.swapped(at, to)

  claim earlier[to] != first + to
  claim misplaced(places, first, end) <= misplaced(earlier, first, end) - Int(to < end)

  if end > 0 { swap_settles_one(earlier, places, first, at, end - 1) }
}

proof fn swap_keeps_goal<T: Exact>(
  earlier_items: [T],
  earlier: [u32],
  items: [T],
  places: [u32],
  first: Size,
  goal: [T],
  a: Int,
  b: Int,
) {
  require leads_to(earlier_items, earlier, first, goal),
    0 <= a < earlier.size,
    0 <= b < earlier.size
  require identical(items, earlier_items.swapped(a, b)), places == earlier.swapped(a, b)
  claim leads_to(items, places, first, goal)
}

spec fn are_even_bounds(bounds: [Int], size: Int, shift: Int) -> Bool {
  0 <= shift < 62
    and bounds.size > 0
    and size <= (bounds.size - 1) << shift
    and every part, bound in bounds { bound == min(part << shift, size) }
}

spec fn parts_of(places: [u32], first: Size, shift: Int) -> List<Int> {
  opaque

  claim result.size == places.size and every part in result { 0 <= part < 1 << 32 }
  claim if shift >= 0 {
    every at, place in places { place < first or result[at] == (place - first) >> shift }
  }

  places.map(place => max(place - first, 0) >> max(shift, 0))
}

proof fn even_bounds_fit(places: [u32], first: Size, shift: Int, bounds: [Int]) {
  require are_places(places, first), are_even_bounds(bounds, places.size, shift)
  claim bounds_fit(bounds, parts_of(places, first, shift))

  (offsets, parts) = (places.map(place => place - first), parts_of(places, first, shift))

  prove every part, bound in bounds { bound == under(parts, parts.size, part) } by {
    shuffle.all_under(offsets, part << shift)
  }
}

pub proof fn counted_bounds_fit(bounds: [Int], parts: [Int]) {
  require bounds.size > 0, every part in parts { 0 <= part < bounds.size - 1 }
  require every part, bound in bounds { bound == under(parts, parts.size, part) }
  claim bounds_fit(bounds, parts)
}

proof fn part_leads_to_goal<T: Exact>(
  all_items: [T],
  all_places: [u32],
  first: Size,
  shift: Int,
  sources: [Int],
  bounds: [Int],
  part: Int,
  items: [T],
  places: [u32],
  goal: [T],
) {
  require leads_to(all_items, all_places, first, goal),
    are_even_bounds(bounds, all_items.size, shift)

  spec parts = parts_of(all_places, first, shift)

  require bounds_fit(bounds, parts), is_dealt(parts, sources, bounds), 0 <= part < bounds.size - 1
  require is_shuffle(sources), sources.size == all_items.size

  spec start = bounds[part]

  require items.size == bounds[part + 1] - start, places.size == items.size
  require 0 <= start, start + items.size <= sources.size
  require every at, place in places { place == all_places[sources[start + at]] }
  require every at, item in items { identical(item, all_items[sources[start + at]]) }

  claim leads_to(items, places, first + start, goal)
}

proof fn scattering_shuffles(numbers: [Int], places: [Int], moved: [Int]) {
  require is_shuffle(numbers), is_shuffle(places), numbers.size == places.size == moved.size
  require every at, place in places { moved[place] == numbers[at] }
  claim is_shuffle(moved)

  prove every place, number in moved {
    at = index_of(places, place)
    at < places.size and places[at] == place and numbers[at] == number
  } by {
    shuffle.has_number(places, place)
  }
}

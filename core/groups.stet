// Groups the records that have equal keys, and keeps one key for each group.
//
// When keys repeat a lot, as dates and names do, looking each one up among those already seen takes
// fewer comparisons than sorting them all, and most can be dropped as soon as they're extracted.
import ./samplesort { Entry, sort }

// The number of keys that are looked up side by side.
const batch_size = 64

// The distinct keys in order, the first rank of each, and the rank of each record.
pub data Grouped<K: Owned> { keys: List<K>, starts: List<u32>, ranks: List<u32> }

// `sample` has the keys of the first records, with their indexes as ids. This calls `key_at` for
// each of the other indexes below `size`, in order.
pub fn group<K: Owned, E>(
  take sample: List<Entry<K>>,
  size: Size,
  key_at: fn(Size) -> K fails E,
  before: fn(K, K) -> Bool,
) -> Grouped<K> fails E {
  var of_record = List.filled_by(sample.size, index => u32(index))
  of_record.reserve_exact(size - sample.size)
  var groups = Groups { of_record, strangers: sample }

  // Each round reads four times as far as the last, and learns new keys for the next.
  for shift in [4, 2, 0] {
    groups.settle(before)
    count = max((size >> shift) - groups.of_record.size, 0)

    // Searching is wasted if it finds few keys, as when the records are already in order.
    if groups.add_by_search(count, key_at, before) < count / 4 { break }
  }

  for index in groups.of_record.size..size { groups.add_stranger(key_at(index)) }
  groups.settle(before)
  groups.ranked()
}

type Groups<K: Owned> {
  // The keys that have been settled, in order. No two are equal.
  keys: List<K> = [],

  // For each settled key, and for the end, the number of records with an earlier key.
  starts: List<Size> = [0],

  // For each record, the index of its key. The strangers are numbered after the settled keys.
  of_record: List<u32>,

  // The keys that were added since the last `settle` and weren't found.
  strangers: List<Entry<K>>,
}

// Adds the next record's key without looking it up.
fn Groups.add_stranger(edit self, take key: K) {
  id = u32(@keys.size + @strangers.size)
  @of_record.push(id)
  @strangers.push(Entry { key, id })
}

// Merges the strangers with the settled keys.
fn Groups.settle(edit self, before: fn(K, K) -> Bool) {
  var entries = @strangers.take()
  settled = @keys.take()
  for id, key in take settled { entries.push(Entry { key, id: u32(id) }) }
  sort(edit entries, before)

  var new_ids = List.filled(entries.size, u32(0))
  for entry in take entries {
    if @keys.is_empty() or before(@keys[@keys.size - 1], entry.key) { @keys.push(entry.key) }
    new_ids[entry.id] = u32(@keys.size - 1)
  }

  var starts = List<Size>.filled(@keys.size + 1, 0)
  for edit id in @of_record {
    id = new_ids[id]
    starts[Int(id) + 1] += 1
  }

  for id in 1..starts.size { starts[id] += starts[id - 1] }
  @starts = starts
}

// Adds the keys of the next `count` records. Returns how many were equal to a settled key.
fn Groups.add_by_search<K: Owned, E>(
  edit self,
  count: Size,
  key_at: fn(Size) -> K fails E,
  before: fn(K, K) -> Bool,
) -> Size fails E {
  finder = Finder.new(@starts)
  end = @of_record.size + count
  var found = 0
  for start in @of_record.size..end by batch_size {
    batch = List.filled_by(min(batch_size, end - start), lane => key_at(start + lane))
    not_after = finder.count_not_after(@keys, batch, before)
    for lane, key in take batch {
      id = Int(not_after[lane]) - 1
      if id >= 0 and not before(@keys[id], key) {
        @of_record.push(u32(id))
        found += 1
      } else {
        @add_stranger(key)
      }
    }
  }

  found
}

// Gives the records of each group neighboring ranks. There must be no strangers.
fn Groups.ranked(take self) -> Grouped<K> {
  starts = @starts[..@keys.size].map(start => u32(start))
  var next = take @starts, ranks = take @of_record
  for edit id in ranks {
    edit rank = next[id]
    id = u32(rank)
    rank += 1
  }

  Grouped { keys: take @keys, starts, ranks }
}

// A binary search tree in which the commoner keys take fewer comparisons to reach. A link below the
// number of keys leads to a comparison with that key. Any other is that number plus the answer.
type Finder { root: u32, links: List<[u32; 2]> }

fn Finder.new(starts: [Size]) -> Finder {
  var links = List.filled(starts.size - 1, [u32(0); 2])
  root = link_answers(starts, 0, links.size, edit links)
  Finder { root, links }
}

// Builds the subtree for the answers from `low` to `high`, and returns the link to it. Each
// comparison splits the records that are left as evenly as it can.
fn link_answers(starts: [Size], low: Size, high: Size, edit links: [[u32; 2]]) -> u32 {
  require low <= high
  decreases high - low

  if low == high { return u32(links.size + low) }

  middle = (starts[max(low - 1, 0)] + starts[high]) / 2
  var split = low + starts[low..high - 1].partition_point(start => start < middle)
  if split > low and middle - starts[split - 1] < starts[split] - middle { split -= 1 }

  // allow(deep-input): the records that are left halve at least once in two levels.
  left = link_answers(starts, low, split, edit links)
  right = link_answers(starts, split + 1, high, edit links)
  links[split] = [left, right]
  u32(split)
}

// For each key of a batch, counts the sorted keys that don't come after it. All the searches take
// one step at a time together, so that none waits for a comparison or for memory.
fn Finder.count_not_after<K>(
  self,
  sorted: [K],
  batch: [K],
  before: fn(K, K) -> Bool,
) -> [u32; batch_size] {
  require batch.size <= batch_size, sorted.size == @links.size

  var at = [@root; batch_size], lanes = [u8(0); batch_size]
  for lane in 0..batch.size { lanes[lane] = u8(lane) }

  // No search meets a key twice, and most end far sooner.
  var searching = batch.size, next = [u32(0); batch_size]
  for _ in 0..sorted.size {
    if searching == 0 { break }

    for n, lane in lanes[..searching] {
      link = @links[at[lane]][Int(not before(batch[lane], sorted[at[lane]]))]
      sorted.prefetch(link)
      @links.prefetch(link)
      next[n] = link
    }

    // This is a loop of its own, since a store that waits for a comparison holds up later loads.
    var kept = 0
    for n in 0..searching {
      lane = lanes[n]
      at[lane] = next[n]
      lanes[kept] = lane
      kept += Int(next[n] < sorted.size)
    }

    searching = kept
  }

  for edit link in at[..batch.size] { link = u32(link - sorted.size) }
  at
}

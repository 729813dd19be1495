// Groups the records that have equal keys, and keeps one key for each group.
//
// When keys repeat a lot, as dates and names do, looking each one up among those already seen takes
// fewer comparisons than sorting them all, and most can be dropped as soon as they're extracted.
part proofs/groups

import ./counting { under }
import ./extraction { UnorderedKey, checked_key, has_unordered_key }
import ./order { is_tie }
import ./samplesort { Entry, can_sort, is_sorted, sort }
import ./ties { Ties }

// The number of keys that are looked up side by side.
const batch_size = 64

// Keys are looked up in rounds. Each reads four times as far as the one before, and the last reads
// to the end. So the sample that comes before them all is the first 64th of the records.
const round_count = 3
const round_shift = 2
pub const sample_shift = round_count * round_shift

// The distinct keys in order, and which of them each record has.
pub data Grouped<K: Owned> { keys: List<K>, ties: Ties }

// The keys are in order with no two equal, and each record has the id of its own.
pub spec fn Grouped.is_for<K: Owned, Record>(
  self,
  records: [Record],
  key_of: fn(Record) -> K,
  before: fn(K, K) -> Bool,
) -> Bool {
  @ties.ids.size == records.size
    and @ties.is_counted()
    and @ties.starts.size == @keys.size
    and is_rising(@keys, before)
    and every index, id in @ties.ids { is_tie(key_of(records[index]), @keys[id], before) }
}

pub spec fn is_rising<K>(keys: [K], before: fn(K, K) -> Bool) -> Bool {
  every i in 0..keys.size {
    every j in 0..keys.size { before(keys[i], keys[j]) == (i < j) }
  }
}

// There's an entry for each of the first records, or for all of them. It has the record's key, and
// its index as an id.
pub spec fn are_entries_of<K: Owned, Record>(
  entries: [Entry<K>],
  records: [Record],
  key_of: fn(Record) -> K,
  before: fn(K, K) -> Bool,
) -> Bool {
  entries.size <= records.size
    and has_each_id(entries)
    and can_sort(entries, before)
    and every entry in entries { is_tie(key_of(records[entry.id]), entry.key, before) }
}

pub spec fn has_each_id<K>(entries: [Entry<K>]) -> Bool {
  entries.all_distinct(entry => entry.id) and every entry in entries { entry.id < entries.size }
}

// `sample` has the keys of the first records, with their indexes as ids. This calls `key_of` for
// each of the other records, in order.
pub fn group<K: Owned, Record>(
  take sample: List<Entry<K>>,
  records: [Record],
  key_of: fn(Record) -> K,
  before: fn(K, K) -> Bool,
) -> Grouped<K> fails UnorderedKey {
  require sample.size <= records.size >> 2

  spec is_valid = are_entries_of(old sample, records, key_of, before)
  claim if succeeds and is_valid { result.is_for(records, key_of, before) }
  claim if fails UnorderedKey { index } { has_unordered_key(index, records, key_of, before) }

  size = records.size
  var of_record = List.filled_by(sample.size, index => u32(index))
  of_record.reserve_exact(size - sample.size)
  var groups = Groups { of_record, strangers: sample }

  // Each round learns new keys for the next.
  for rounds_left in reverse 0..round_count {
    invariant if is_valid { groups.tracks(records, key_of, before) }

    spec earlier = groups
    groups.settle(before)
    proof if is_valid {
      groups.settling_keeps_track(earlier, records, key_of, before)
    }

    count = max((size >> (rounds_left * round_shift)) - groups.of_record.size, 0)

    // Searching is wasted if it finds few keys, as when the records are already in order.
    if groups.add_by_search(count, records, key_of, before) < count / 4 { break }
  }

  for index in groups.of_record.size..size {
    invariant groups.of_record.size == index
    invariant if is_valid { groups.tracks(records, key_of, before) }

    spec earlier = groups
    groups.add_stranger(checked_key(index, records, key_of, before))
    proof if is_valid { groups.stranger_is_tracked(earlier, records, key_of, before) }
  }

  spec earlier = groups
  groups.settle(before)
  proof if is_valid {
    groups.settling_keeps_track(earlier, records, key_of, before)
  }

  starts = groups.starts[..groups.keys.size].map(start => u32(start))
  Grouped { keys: take groups.keys, ties: Ties { ids: take groups.of_record, starts } }
}

type Groups<K: Owned> {
  // The keys that have been settled, in order. No two are equal.
  keys: List<K> = [],

  // For each settled key, and for the end, the number of records with an earlier key.
  starts: List<Size> = [0],

  // For each record, the index of its key. The strangers are numbered after the settled keys.
  of_record: List<u32>,

  // The keys that were added since the last `settle` and weren't found.
  strangers: List<Entry<K>>,
}

// Adds the next record's key without looking it up.
fn Groups.add_stranger(edit self, take key: K) {
  claim @has_one_more_stranger(old self) and identical(@strangers[@strangers.size - 1].key, key)

  id = u32(@keys.size + @strangers.size)
  @of_record.push(id)
  @strangers.push(Entry { key, id })
}

// Merges the strangers with the settled keys.
fn Groups.settle(edit self, before: fn(K, K) -> Bool) {
  spec is_valid = (old self).is_sound(before)
  claim @of_record.size == old @of_record.size
  claim if is_valid { @is_settled(before) and @has_same_keys(old self, before) }

  var entries = @strangers.take()
  settled = @keys.take()
  for id, key in take settled {
    invariant (old self).is_listed(entries, id)

    entries.push(Entry { key, id: u32(id) })
  }

  spec unsorted = entries
  sort(edit entries, before)
  proof if is_valid { (old self).entries_have_keys(unsorted, entries, before) }

  spec sorted = entries
  (keys, new_ids) = distinct_keys(entries, before)
  @starts = renumber(edit @of_record, new_ids, keys.size)
  @keys = keys
  proof if is_valid { @settling_ends(old self, sorted, new_ids, before) }
}

// Keeps the first of each run of equal keys. Also returns which of those each entry's id now means.
inline fn distinct_keys<K: Owned>(
  take entries: List<Entry<K>>,
  before: fn(K, K) -> Bool,
) -> (List<K>, List<u32>) {
  spec is_valid =
    can_sort(old entries, before) and is_sorted(old entries, before) and has_each_id(old entries)
  claim result.1.size == entries.size
  claim if is_valid {
    are_merged(entries, entries.size, result.0, result.1, before)
  }

  var keys = List<K>(), new_ids = List.filled(entries.size, u32(0))
  for at, entry in take entries {
    invariant if is_valid { are_merged(old entries, at, keys, new_ids, before) }

    if keys.is_empty() or before(keys[keys.size - 1], entry.key) { keys.push(entry.key) }
    new_ids[entry.id] = u32(keys.size - 1)
  }

  (keys, new_ids)
}

// Gives each record its key's new id, and returns how many records come before each key.
fn renumber(edit ids: [u32], new_ids: [u32], key_count: Size) -> List<Size> {
  claim every at, id in old ids { new_ids.get(id) == ids[at] }
  claim are_starts(result, ids, key_count)

  spec goal = ids.map(id => new_ids.get(id) else 0)
  var starts = List<Size>.filled(key_count + 1, 0)
  for at, edit id in ids {
    invariant every i, was in old ids {
      if i < at { new_ids.get(was) == ids[i] and ids[i] < key_count } else { ids[i] == was }
    }

    id = new_ids[id]
    starts[Int(id) + 1] += 1
  }

  for id in 1..starts.size {
    invariant every k, count in starts {
      count == under(goal, goal.size, k) - if k < id { 0 } else { under(goal, goal.size, k - 1) }
    }

    starts[id] += starts[id - 1]
  }

  starts
}

// Adds the keys of the next `count` records. Returns how many were equal to a settled key.
fn Groups.add_by_search<K: Owned, Record>(
  edit self,
  count: Size,
  records: [Record],
  key_of: fn(Record) -> K,
  before: fn(K, K) -> Bool,
) -> Size fails UnorderedKey {
  spec is_valid = (old self).tracks(records, key_of, before)
  claim if succeeds { @of_record.size == old @of_record.size + count }
  claim if succeeds and is_valid { @tracks(records, key_of, before) }
  claim if fails UnorderedKey { index } { has_unordered_key(index, records, key_of, before) }

  finder = Finder.new(@starts)
  end = @of_record.size + count
  var found = 0
  while @of_record.size < end {
    decreases end - @of_record.size

    start = @of_record.size
    batch = extraction.checked_keys(start, min(batch_size, end - start), records, key_of, before)
    not_after = finder.count_not_after(@keys, batch, before)
    spec keys = @keys
    for lane, key in take batch {
      invariant @of_record.size == start + lane and identical(@keys, keys)
      invariant if is_valid { @tracks(records, key_of, before) }

      found += Int(@add(key, not_after[lane], records, key_of, before))
    }
  }

  found
}

// Adds the next record's key, given how many of the settled keys don't come after it. Returns
// whether it's equal to one of them. Only the claims use the records.
inline fn Groups.add<K: Owned, Record>(
  edit self,
  take key: K,
  not_after: u32,
  _records: [Record],
  _key_of: fn(Record) -> K,
  before: fn(K, K) -> Bool,
) -> Bool {
  spec is_valid = (old self).tracks(_records, _key_of, before)
    and old @of_record.size < _records.size
    and identical(old key, _key_of(_records[old @of_record.size]))
    and not before(old key, old key)
    and is_not_before(old key, old @keys, not_after, before)
  claim @of_record.size == old @of_record.size + 1 and identical(@keys, old @keys)
  claim if is_valid { @tracks(_records, _key_of, before) }

  if not_after > 0 and not before(@keys[not_after - 1], key) {
    @of_record.push(not_after - 1)

    return true
  }

  @add_stranger(key)
  false
}

// A binary search tree in which the commoner keys take fewer comparisons to reach. A link below the
// number of keys leads to a comparison with that key. Any other is that number plus the answer.
type Finder { root: u32, links: List<[u32; 2]>, lows: Lows }

// For each key, the least answer of a search that meets it.
type Lows = ProofOnly<List<Size>>

fn Finder.new(starts: [Size]) -> Finder {
  claim result.is_linked()

  var links = List.filled(starts.size - 1, [u32(0); 2])
  var lows: Lows = proof_only(links.map(_ => Size(0)))
  root = link_answers(starts, 0, links.size, edit links, edit lows)
  Finder { root, links, lows }
}

// Builds the subtree for the answers from `low` to `high`, and returns the link to it. Each
// comparison splits the records that are left as evenly as it can.
fn link_answers(
  starts: [Size],
  low: Size,
  high: Size,
  edit links: [[u32; 2]],
  edit lows: Lows,
) -> u32 {
  require low <= high <= links.size
  proved require lows.size == links.size
  decreases high - low
  claim lows.size == links.size and is_subtree(links, lows, low, high)
  claim leads_from(result, lows, low, low, high)
  claim every key in 0..links.size {
    low <= key < high or (links[key] == (old links)[key] and lows[key] == (old lows)[key])
  }

  if low == high { return u32(links.size + low) }

  middle = (starts[max(low - 1, 0)] + starts[high]) / 2
  var split = low + starts[low..high - 1].partition_point(start => start < middle)
  if split > low and middle - starts[split - 1] < starts[split] - middle { split -= 1 }

  // allow(deep-input): the records that are left halve at least once in two levels.
  left = link_answers(starts, low, split, edit links, edit lows)
  right = link_answers(starts, split + 1, high, edit links, edit lows)
  links[split] = [left, right]
  lows = proof_only(lows.with_item_at(split, low))
  u32(split)
}

// For each key of a batch, counts the sorted keys that don't come after it. All the searches take
// one step at a time together, so that none waits for a comparison or for memory.
fn Finder.count_not_after<K>(
  self,
  sorted: [K],
  batch: [K],
  before: fn(K, K) -> Bool,
) -> [u32; batch_size] {
  require batch.size <= batch_size, sorted.size == @links.size
  claim if @is_linked() {
    every lane, key in batch { is_not_before(key, sorted, result[lane], before) }
  }

  var at = [@root; batch_size], lanes = [u8(0); batch_size]
  for lane in 0..batch.size { lanes[lane] = u8(lane) }

  // No search meets a key twice, and most end far sooner.
  var searching = batch.size, next = [u32(0); batch_size]
  for _ in 0..sorted.size {
    invariant if @is_linked() {
      every i, key in batch { @may_reach(key, at[i], sorted, before) }
    }

    if searching == 0 { break }

    for n, lane in lanes[..searching] {
      invariant if @is_linked() {
        every i in 0..n {
          lanes[i] < batch.size and @may_reach(batch[lanes[i]], next[i], sorted, before)
        }
      }

      link = @links[at[lane]][Int(not before(batch[lane], sorted[at[lane]]))]
      sorted.prefetch(link)
      @links.prefetch(link)
      next[n] = link
    }

    // This is a loop of its own, since a store that waits for a comparison holds up later loads.
    var kept = 0
    for n in 0..searching {
      invariant if @is_linked() {
        every i in n..searching {
          lanes[i] < batch.size and @may_reach(batch[lanes[i]], next[i], sorted, before)
        }
      }

      lane = lanes[n]
      at[lane] = next[n]
      lanes[kept] = lane
      kept += Int(next[n] < sorted.size)
    }

    searching = kept
  }

  for edit link in at[..batch.size] { link = u32(link - sorted.size) }
  at
}

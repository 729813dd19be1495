part of groups

// Each id belongs to one key, settled or not, and to at least one record.
spec fn Groups.is_sound(self, before: fn(K, K) -> Bool) -> Bool {
  opaque

  id_count = @keys.size + @strangers.size
  can_sort(@strangers, before)
    and (every key in @keys { not before(key, key) })
    and @strangers.all_distinct(entry => entry.id)
    and (every entry in @strangers { @keys.size <= entry.id < id_count })
    and uses_ids(@of_record, id_count)
}

spec fn uses_ids(ids: [u32], count: Int) -> Bool {
  opaque

  claim if result {
    count <= ids.size and every id in ids { id < count }
  }

  count <= ids.size and (every id in ids { id < count }) and every id in 0..count {
    any each in ids { each == id }
  }
}

// This key is equal to the one that has this id.
spec fn Groups.means(self, id: u32, key: K, before: fn(K, K) -> Bool) -> Bool {
  (id >= @keys.size or is_tie(key, @keys[id], before))
    and every entry in @strangers { entry.id != id or is_tie(key, entry.key, before) }
}

// Each record so far has the id of its key.
spec fn Groups.tracks<K: Owned, Record>(
  self,
  records: [Record],
  key_of: fn(Record) -> K,
  before: fn(K, K) -> Bool,
) -> Bool {
  opaque

  claim if result { @is_sound(before) }

  @is_sound(before)
    and @of_record.size <= records.size
    and every index, id in @of_record { @means(id, key_of(records[index]), before) }
}

spec fn Groups.is_settled(self, before: fn(K, K) -> Bool) -> Bool {
  @is_sound(before)
    and @strangers.is_empty()
    and is_rising(@keys, before)
    and uses_ids(@of_record, @keys.size)
    and are_starts(@starts, @of_record, @keys.size)
}

spec fn Groups.has_same_keys(self, earlier: Groups<K>, before: fn(K, K) -> Bool) -> Bool {
  @of_record.size == earlier.of_record.size and every index, id in @of_record {
    id < @keys.size and earlier.means(earlier.of_record[index], @keys[id], before)
  }
}

spec fn Groups.has_one_more_stranger(self, earlier: Groups<K>) -> Bool {
  count = earlier.strangers.size
  identical(@keys, earlier.keys)
    and @strangers.size == count + 1
    and identical(@strangers, earlier.strangers + [@strangers[count]])
    and @strangers[count].id == @keys.size + count
    and @of_record == earlier.of_record + [@strangers[count].id]
}

proof fn Groups.stranger_is_tracked<K: Owned, Record>(
  self,
  earlier: Groups<K>,
  records: [Record],
  key_of: fn(Record) -> K,
  before: fn(K, K) -> Bool,
) {
  require earlier.tracks(records, key_of, before), @has_one_more_stranger(earlier)
  require earlier.of_record.size < records.size
  require is_tie(
    key_of(records[earlier.of_record.size]),
    @strangers[earlier.strangers.size].key,
    before,
  )
  claim @tracks(records, key_of, before)
}

proof fn Groups.settling_keeps_track<K: Owned, Record>(
  self,
  earlier: Groups<K>,
  records: [Record],
  key_of: fn(Record) -> K,
  before: fn(K, K) -> Bool,
) {
  require earlier.tracks(records, key_of, before),
    @is_settled(before),
    @has_same_keys(earlier, before)
  claim @tracks(records, key_of, before)

  (keys, strangers) = (earlier.keys, earlier.strangers)
  prove every index, id in @of_record { is_tie(key_of(records[index]), @keys[id], before) } by {
    was = earlier.of_record[index]
    if was >= keys.size {
      pigeonhole_in_range(strangers, entry => entry.id, keys.size, keys.size + strangers.size)
    }
  }
}

// The entries are the strangers, and then the first `count` settled keys.
spec fn Groups.is_listed(self, entries: [Entry<K>], count: Int) -> Bool {
  count <= @keys.size and entries.size == @strangers.size + count and every at, entry in entries {
    id = at - @strangers.size
    if id < 0 {
      identical(entry, @strangers[at])
    } else {
      entry.id == id and identical(entry.key, @keys[id])
    }
  }
}

proof fn Groups.entries_have_keys(
  self,
  unsorted: [Entry<K>],
  entries: [Entry<K>],
  before: fn(K, K) -> Bool,
) {
  require @is_sound(before), @is_listed(unsorted, @keys.size), is_permutation(entries, unsorted)
  claim can_sort(unsorted, before) and can_sort(entries, before) and has_each_id(entries)
  claim every entry in entries { @means(entry.id, entry.key, before) }
}

// The keys are those of the first `count` entries, whose ids lead to them.
spec fn are_merged<K>(
  entries: [Entry<K>],
  count: Int,
  keys: [K],
  new_ids: [u32],
  before: fn(K, K) -> Bool,
) -> Bool {
  opaque

  keys.size <= count <= entries.size
    and is_rising(keys, before)
    and (every at in 0..count {
      new_ids.get(entries[at].id) is some(id)
        and id < keys.size
        and is_tie(entries[at].key, keys[id], before)
    })
    and (every at in count..entries.size {
      every key in keys { not before(entries[at].key, key) }
    })
    and every id in 0..keys.size {
      any at in 0..count { new_ids.get(entries[at].id) == id }
    }
}

proof fn Groups.settling_ends(
  self,
  earlier: Groups<K>,
  entries: [Entry<K>],
  new_ids: [u32],
  before: fn(K, K) -> Bool,
) {
  require earlier.is_sound(before), entries.size == earlier.keys.size + earlier.strangers.size
  require has_each_id(entries),
    every entry in entries { earlier.means(entry.id, entry.key, before) }
  require are_merged(entries, entries.size, @keys, new_ids, before), new_ids.size == entries.size
  require @strangers.is_empty(),
    are_starts(@starts, @of_record, @keys.size),
    @of_record.size == earlier.of_record.size
  require every at, id in earlier.of_record { new_ids.get(id) == @of_record[at] }
  claim @is_settled(before) and @has_same_keys(earlier, before)

  new_ids_are_used(earlier.of_record, new_ids, @of_record, @keys.size)
  prove every index, id in @of_record {
    earlier.means(earlier.of_record[index], @keys[id], before)
  } by {
    was = earlier.of_record[index]
    has_entry(entries, was)
  }
}

pub spec fn entry_with<K>(entries: [Entry<K>], id: Int) -> Int {
  opaque

  entries.find_where(entry => entry.id == id) else 0
}

pub proof fn has_entry<K>(entries: [Entry<K>], id: Int) {
  require has_each_id(entries), 0 <= id < entries.size
  claim 0 <= entry_with(entries, id) < entries.size and entries[entry_with(entries, id)].id == id

  pigeonhole_in_range(entries, entry => entry.id, 0, entries.size)
}

proof fn new_ids_are_used(earlier: [u32], new_ids: [u32], ids: [u32], count: Int) {
  require uses_ids(earlier, new_ids.size), uses_ids(new_ids, count), ids.size == earlier.size
  require every at, id in earlier { new_ids.get(id) == ids[at] }
  claim uses_ids(ids, count)
}

spec fn are_starts(starts: [Size], ids: [u32], key_count: Int) -> Bool {
  starts.size == key_count + 1
    and (every id in ids { id < key_count })
    and every key, start in starts { start == under(ids, ids.size, key) }
}

// The least answer of a search that follows this link.
spec fn least_answer(link: u32, lows: [Size]) -> Int {
  if link < lows.size { lows[link] } else { link - lows.size }
}

// The link has this least answer, and is either an answer or one of the keys from `low` to `high`.
spec fn leads_from(link: u32, lows: [Size], least: Int, low: Int, high: Int) -> Bool {
  least_answer(link, lows) == least and (link >= lows.size or low <= link < high)
}

spec fn is_subtree(links: [[u32; 2]], lows: [Size], low: Int, high: Int) -> Bool {
  0 <= low and high <= links.size == lows.size and every key in low..high {
    leads_from(links[key][0], lows, lows[key], low, high)
      and leads_from(links[key][1], lows, key + 1, low, high)
  }
}

spec fn Finder.is_linked(self) -> Bool {
  is_subtree(@links, @lows, 0, @links.size) and least_answer(@root, @lows) == 0
}

// The key doesn't come before the last of the first `count` sorted keys.
spec fn is_not_before<K>(key: K, sorted: [K], count: Int, before: fn(K, K) -> Bool) -> Bool {
  count == 0 or (0 < count <= sorted.size and not before(key, sorted[count - 1]))
}

spec fn Finder.may_reach<K>(
  self,
  key: K,
  link: u32,
  sorted: [K],
  before: fn(K, K) -> Bool,
) -> Bool {
  is_not_before(key, sorted, least_answer(link, @lows), before)
}

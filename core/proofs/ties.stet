part of ties

// The rank that's next for a key, when the records before `at` have theirs.
spec fn next_rank(ids: [u32], at: Int, key: Int) -> Int {
  under(ids, ids.size, key) + under(ids, at, key + 1) - under(ids, at, key)
}

spec fn Ties.is_ranked(self, ranks: [u32]) -> Bool {
  opaque

  claim if result { @allows(ranks) }

  @allows(ranks) and every a in 0..ranks.size {
    every b in 0..ranks.size { (ranks[a] < ranks[b]) == ((@ids[a], a) < (@ids[b], b)) }
  }
}

// The ranks go by this key, and then by the `other` ranks.
spec fn Ties.is_ranked_by(self, other: [u32], ranks: [u32]) -> Bool {
  opaque

  @allows(ranks) and other.size == ranks.size and every a in 0..ranks.size {
    every b in 0..ranks.size {
      (ranks[a] < ranks[b]) == ((@ids[a], other[a]) < (@ids[b], other[b]))
    }
  }
}

spec fn Ties.is_reordering(self, earlier: Ties, ranks: [u32]) -> Bool {
  @starts == earlier.starts
    and @ids.size == earlier.ids.size == ranks.size
    and is_shuffle(ranks)
    and every at, rank in ranks { @ids[rank] == earlier.ids[at] }
}

proof fn Ties.next_is_allowed(self, at: Int) {
  require 0 <= at < @ids.size

  spec id = Int(@ids[at])
  claim @has_rank(id, next_rank(@ids, at, id)) and 0 <= next_rank(@ids, at, id) < @ids.size
}

proof fn Ties.earlier_ranks_first(self, a: Int, b: Int) {
  require 0 <= a < @ids.size, 0 <= b < @ids.size, (@ids[a], a) < (@ids[b], b)
  claim next_rank(@ids, a, @ids[a]) < next_rank(@ids, b, @ids[b])
}

proof fn Ties.ranking_ends(self, ranks: [u32]) {
  require ranks.size == @ids.size, every at, id in @ids { ranks[at] == next_rank(@ids, at, id) }
  claim @is_ranked(ranks)

  prove every at, rank in ranks { rank < ranks.size and @has_rank(@ids[at], rank) }

  prove every a in 0..ranks.size {
    every b in 0..ranks.size { (ranks[a] < ranks[b]) == ((@ids[a], a) < (@ids[b], b)) }
  } by {
    if (@ids[a], a) < (@ids[b], b) { @earlier_ranks_first(a, b) }
  }
}

proof fn Ties.each_key_has_a_rank(self, low: Int, high: Int) {
  require @is_counted(), 0 <= low <= high <= @starts.size
  claim @below(high) - @below(low) >= high - low

  if low < high { @each_key_has_a_rank(low, high - 1) }
}

proof fn Ties.ids_are_ranks(self) {
  require @is_counted(), @starts.size == @ids.size
  claim @is_ranked(@ids)

  prove every at, id in @ids { id == next_rank(@ids, at, id) } by {
    @each_key_has_a_rank(0, id)
    @each_key_has_a_rank(id + 1, @starts.size)
    @next_is_allowed(at)
  }

  @ranking_ends(@ids)
}

proof fn Ties.reordering_keeps_counts(self, earlier: Ties, ranks: [u32]) {
  require earlier.is_counted(), @is_reordering(earlier, ranks)
  claim @is_counted()

  prove every at, id in @ids { id < @starts.size } by { shuffle.has_number(ranks, at) }
  prove every id, start in @starts { start == @below(id) < @below(id + 1) } by {
    shuffle.moving_keeps_under(earlier.ids, ranks, @ids, id)
    shuffle.moving_keeps_under(earlier.ids, ranks, @ids, id + 1)
  }
}

proof fn Ties.ranks_follow_order(self, reordered: Ties, other: [u32], ranks: [u32]) {
  require reordered.is_reordering(self, other), reordered.is_ranked(ranks)
  claim @is_ranked_by(other, by_record(ranks, other))

  found = by_record(ranks, other)
  prove every at, rank in found { @has_rank(@ids[at], rank) } by {
    shuffle.moving_keeps_under(@ids, other, reordered.ids, @ids[at])
    shuffle.moving_keeps_under(@ids, other, reordered.ids, @ids[at] + 1)
  }
}

// Sorting gave the record at `indexes[rank]` this rank, and `numbers` has the id that's at each
// rank.
pub proof fn Ties.follow_sorting(self, indexes: [Int], numbers: [Int]) {
  require is_shuffle(indexes), indexes.size == numbers.size == @ids.size
  require every rank, number in numbers {
    @ids[indexes[rank]] == number
      and number < @starts.size
      and every earlier in 0..rank { numbers[earlier] <= number }
  }

  require every id, start in @starts {
    start < numbers.size and numbers[start] == id and (start == 0 or numbers[start - 1] < id)
  }

  claim @is_counted()
  claim every id in @ids {
    every rank in @below(id)..@below(id + 1) { 0 <= rank < numbers.size and numbers[rank] == id }
  }

  prove every at, id in @ids { id < @starts.size } by { shuffle.has_number(indexes, at) }
  prove every id, start in @starts { start == @below(id) < @below(id + 1) } by {
    shuffle.moving_keeps_under(numbers, indexes, @ids, id)
    counting.under_comes_first(numbers, numbers.size, id)
  }
}

// `starts` can stand for the ranks of keys that are each stored once.
pub proof fn Ties.starts_cover_ranks(self) {
  require @is_counted()
  claim covers_ranks(@starts, @ids.size)
  claim every id in @ids {
    every rank in @below(id)..@below(id + 1) { last_start(@starts, rank) == id }
  } by {
    order.last_start_is_between(@starts, @ids.size, rank)
  }

  // No id is below 0, so the first key starts at rank 0.
  counting.none_under(@ids, @ids.size, 0)
}

// One of the first `end` records has this id.
spec fn Ties.has_met(self, id: Int, end: Int) -> Bool {
  any at in 0..min(end, @ids.size) { @ids[at] == id }
}

// How many of the ids below `limit` the first `end` records have.
spec fn Ties.met_count(self, limit: Int, end: Int) -> Int {
  if limit <= 0 { 0 } else { @met_count(limit - 1, end) + Int(@has_met(limit - 1, end)) }
}

proof fn Ties.meets_none_then_all(self, limit: Int) {
  require @is_counted(), 0 <= limit <= @starts.size
  claim @met_count(limit, 0) == 0 and @met_count(limit, @ids.size) == limit

  if limit == 0 { return }
  @meets_none_then_all(limit - 1)
  counting.count_of_is_a_step(@ids, @ids.size, limit - 1)
}

proof fn Ties.meets_one_more(self, limit: Int, at: Int) {
  require 0 <= at < @ids.size, limit >= 0
  claim @met_count(limit, at + 1)
    == @met_count(limit, at) + Int(@ids[at] < limit and not @has_met(@ids[at], at))

  if limit > 0 { @meets_one_more(limit - 1, at) }
}

proof fn Ties.meets_new_values<K: Owned, Record>(
  self,
  end: Int,
  records: [Record],
  key_of: fn(Record) -> K,
  before: fn(K, K) -> Bool,
) {
  require @is_for(records, key_of, before), 0 <= end <= records.size
  claim @met_count(@starts.size, end)
    == range_list(0, end).count(index => has_new_value(index, records, key_of, before))

  if end == 0 { return }

  @meets_new_values(end - 1, records, key_of, before)
  @meets_one_more(@starts.size, end - 1)
}

pub proof fn Ties.has_a_start_for_each_value<K: Owned, Record>(
  self,
  records: [Record],
  key_of: fn(Record) -> K,
  before: fn(K, K) -> Bool,
) {
  require @is_for(records, key_of, before)
  claim @starts.size == value_count(records, key_of, before)

  @meets_none_then_all(@starts.size)
  @meets_new_values(records.size, records, key_of, before)
}

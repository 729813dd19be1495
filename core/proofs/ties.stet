part of ties

// The rank that's next for a key, when the records before `at` have theirs.
spec fn next_rank(ids: [u32], at: Int, key: Int) -> Int {
  under(ids, ids.size, key) + under(ids, at, key + 1) - under(ids, at, key)
}

spec fn Ties.is_ranked(self, ranks: [u32]) -> Bool {
  @allows(ranks) and every a in 0..ranks.size {
    every b in 0..ranks.size { (ranks[a] < ranks[b]) == ((@ids[a], a) < (@ids[b], b)) }
  }
}

proof fn Ties.ranking_ends(self, ranks: [u32]) {
  require @is_counted(), ranks.size == @ids.size
  require every at, id in @ids { ranks[at] == next_rank(@ids, at, id) }
  claim @is_ranked(ranks)

  size = @ids.size
  prove every at, rank in ranks { rank < size and @has_rank(@ids[at], rank) } by {
    id = Int(@ids[at])
    counting.between_grows(@ids, 0, at, id, id + 1)
    counting.between_grows(@ids, at + 1, size, id, id + 1)
  }

  prove every at, rank in ranks {
    every earlier in 0..at {
      (ranks[earlier] < rank) == (@ids[earlier] <= @ids[at]) and ranks[earlier] != rank
    }
  } by {
    counting.between_grows(@ids, earlier + 1, at, @ids[at], @ids[at] + 1)
  }
}

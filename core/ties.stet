// Gives each record a rank of its own for each key, by breaking the ties among equal keys. It sorts
// by counting, so it takes linear time and compares no keys.
part proofs/ties

import ./arrange { gathered, lookahead, scattered }
import ./counting { under }
import ./shuffle { is_shuffle }

// Says which records have equal keys. The distinct keys are numbered in order, and `ids` has each
// record's number. For each of them, and for the end, `starts` counts the records with an earlier
// key.
pub data Ties { ids: List<u32>, starts: List<Size> }

pub spec fn are_starts(starts: [Size], ids: [u32], key_count: Int) -> Bool {
  starts.size == key_count + 1
    and (every id in ids { id < key_count })
    and every key, start in starts { start == under(ids, ids.size, key) }
}

pub spec fn Ties.is_counted(self) -> Bool { are_starts(@starts, @ids, @starts.size - 1) }

// Comparing two records' ids is the same as comparing their keys.
pub spec fn Ties.is_for<K: Owned, Record>(
  self,
  records: [Record],
  key_of: fn(Record) -> K,
  before: fn(K, K) -> Bool,
) -> Bool {
  @is_counted() and @ids.size == records.size and every a, first in records {
    every b, second in records { (@ids[a] < @ids[b]) == before(key_of(first), key_of(second)) }
  }
}

// This is one of the ranks that go to the records with this id.
pub spec fn Ties.has_rank(self, id: Int, rank: Int) -> Bool {
  0 <= id < @starts.size - 1 and @starts[id] <= rank < @starts[id + 1]
}

// Each record has a rank of its own, among those for its key.
pub spec fn Ties.allows(self, ranks: [u32]) -> Bool {
  ranks.size == @ids.size
    and is_shuffle(ranks)
    and every index, rank in ranks { @has_rank(@ids[index], rank) }
}

// The ranks go by this key, then by the other, and then by the records' indexes.
pub spec fn Ties.is_broken_by(self, other: Ties, ranks: [u32]) -> Bool {
  @allows(ranks) and other.ids.size == ranks.size and every a in 0..ranks.size {
    every b in 0..ranks.size {
      (ranks[a] < ranks[b]) == ((@ids[a], other.ids[a], a) < (@ids[b], other.ids[b], b))
    }
  }
}

// Returns each record's x rank and y rank.
pub fn break_ties(take x: Ties, take y: Ties) -> (List<u32>, List<u32>) {
  claim if x.is_counted() and y.is_counted() and x.ids.size == y.ids.size {
    x.is_broken_by(y, result.0) and y.is_broken_by(x, result.1)
  }

  x_ranks = x.ranks_by(y.ranks())
  y_ranks = y.ranks_by(x_ranks)
  (x_ranks, y_ranks)
}

// Ranks the records by their keys, and those with equal keys by their other ranks.
fn Ties.ranks_by(take self, other: [u32]) -> List<u32> {
  claim if @is_counted() and is_shuffle(other) and other.size == @ids.size {
    @allows(result) and every a in 0..result.size {
      every b in 0..result.size {
        (result[a] < result[b]) == ((@ids[a], other[a]) < (@ids[b], other[b]))
      }
    }
  }

  reordered = Ties { ids: scattered(@ids, other), starts: take @starts }
  gathered(reordered.ranks(), copy other)
}

// Ranks the records by their keys, and those with equal keys by their indexes.
pub fn Ties.ranks(take self) -> List<u32> {
  spec is_valid = (old self).is_counted()
  claim if is_valid { @is_ranked(result) }

  var next = take @starts, ranks = take @ids
  for at in 0..ranks.size {
    invariant if is_valid {
      every key, rank in next { rank == next_rank(old @ids, at, key) }
    }

    if ranks.get(at + lookahead) is some(later) { next.prefetch(later) }
    id = ranks[at]
    ranks[at] = u32(next[id])
    next[id] += 1
  }

  proof if is_valid { (old self).ranking_ends(ranks) }
  ranks
}

import random
import ./adversary { Adversary, Tactic }

type Pattern = distinct | few | skewed | in_runs | few_then_distinct | distinct_then_few

fn Pattern.key(self, at: Size, edit rng: random.Rng) -> Int {
  match self {
    :distinct => rng.below(1 << 40)
    :few => rng.below(40)
    :skewed => rng.below(2 << rng.below(9))
    :in_runs => at / 10
    :few_then_distinct => if at < 2000 { rng.below(4) } else { rng.below(1 << 40) }
    :distinct_then_few => if at < 500 { rng.below(1 << 40) } else { rng.below(4) }
  }
}

// Also returns the number of comparisons.
fn ranking_of(keys: [Int]) -> (Ranking<Int>, Int) {
  var extracted = List<Int>(), comparisons = 0
  ranking = Ranking.new(
    List.filled_by(keys.size, index => index),
    index => {
      extracted.push(index)
      keys[index]
    },
    (a, b) => {
      comparisons += 1
      a < b
    },
  )

  expect extracted == List.filled_by(keys.size, index => index)
  (ranking, comparisons)
}

test "the ranks sort the keys in n log n comparisons, and each is extracted once, in order" {
  (pattern, size) = (each(Pattern.all), each(0, 1, 127, 128, 1000, 20_000))
  var rng = random.new(size)
  keys = List.filled_by(size, at => pattern.key(at, edit rng))
  (ranking, comparisons) = ranking_of(keys)

  sorted = keys.sorted()
  expect ranking.ties.ranks().sorted() == List.filled_by(size, rank => u32(rank))
  expect ranking.ties.ranks().map(rank => sorted[rank]) == keys
  expect comparisons <= 3 * size * size.bit_width()
  if size == 20_000 {
    expect (ranking.sorted.layout is :each_rank) == (pattern is :distinct)
  }

  firsts = List.filled_by(size, rank => u32(rank))
  expect ranking.ties.starts == firsts.filter(rank => rank == 0 or sorted[rank - 1] < sorted[rank])
  if ranking.sorted.layout is :each_value(starts) { expect starts == ranking.ties.starts }
}

test "a common key takes few comparisons, however many others there are" {
  var rng = random.new(1)
  keys = List.filled_by(20_000, _ => if rng.below(10) == 0 { rng.below(200) } else { 100 })

  // Each key is also compared with itself once, to see that it has a place in the order.
  expect ranking_of(keys).1 - keys.size <= 5 * keys.size
}

// The worst case is a list that each pass of the sample sort only halves, for eight comparisons a
// key. A list of these sizes has at most six such passes.
test "an order that answers so as to do the most harm gets no more than n log n comparisons" {
  set_time_limit(120s)
  (tactic, has_ties, size) = (each(Tactic.all), each(false, true), each(3000, 30_000, 200_000))
  limit = 4 * size * size.bit_width()

  var adversary = Adversary.new(size, tactic, has_ties)
  ranking = Ranking.new(
    List.filled_by(size, index => Size(index)),
    index => index,
    (a, b) => {
      if adversary.comparisons > limit { panic("too many comparisons") }
      adversary.before(a, b)
    },
  )

  // Real keys cost just as much, and are ranked the same.
  keys = adversary.values()
  (replayed, comparisons) = ranking_of(keys)
  expect comparisons == adversary.comparisons and replayed.ties == ranking.ties
  expect (ranking.sorted.layout is :each_rank) == not has_ties

  // This fails if the sort has changed, and the adversary no longer knows how to hurt it.
  if tactic is :both_sides and not has_ties { expect comparisons > limit / 2 }

  sorted = keys.sorted()
  expect ranking.ties.ranks().map(rank => sorted[rank]) == keys
}

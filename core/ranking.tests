import random

type Pattern = distinct | few | skewed | in_runs | few_then_distinct

fn Pattern.key(self, at: Size, edit rng: random.Rng) -> Int {
  match self {
    :distinct => rng.below(1 << 40)
    :few => rng.below(40)
    :skewed => rng.below(2 << rng.below(9))
    :in_runs => at / 10
    :few_then_distinct => if at < 2000 { rng.below(4) } else { rng.below(1 << 40) }
  }
}

// Also returns the number of comparisons.
fn ranking_of(keys: [Int]) -> (Ranking<Int>, Int) {
  var extracted = List<Int>(), comparisons = 0
  ranking = Ranking.new(
    keys.size,
    index => {
      extracted.push(index)
      keys[index]
    },
    (a, b) => {
      comparisons += 1
      a < b
    },
  )

  expect extracted == List.filled_by(keys.size, index => index)
  (ranking, comparisons)
}

test "the ranks sort the keys in n log n comparisons, and each is extracted once, in order" {
  (pattern, size) = (each(Pattern.all), each(0, 1, 127, 128, 1000, 20_000))
  var rng = random.new(size)
  keys = List.filled_by(size, at => pattern.key(at, edit rng))
  (ranking, comparisons) = ranking_of(keys)

  sorted = keys.sorted()
  expect ranking.ranks.sorted() == List.filled_by(size, rank => u32(rank))
  expect ranking.ranks.map(rank => sorted[rank]) == keys
  expect comparisons <= 3 * size * size.bit_width()
  if size == 20_000 { expect ranking.starts.is_empty() == (pattern is :distinct) }
  if not ranking.starts.is_empty() {
    firsts = List.filled_by(size, rank => u32(rank))
    expect ranking.starts == firsts.filter(rank => rank == 0 or sorted[rank - 1] < sorted[rank])
  }
}

test "a common key takes few comparisons, however many others there are" {
  var rng = random.new(1)
  keys = List.filled_by(20_000, _ => if rng.below(10) == 0 { rng.below(200) } else { 100 })
  expect ranking_of(keys).1 <= 5 * keys.size
}

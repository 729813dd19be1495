import random

type Pattern = scattered | few_keys | mostly_one_key | rising | falling | saw | hidden_from_sample

fn Pattern.key(self, at: Size, size: Size, edit rng: random.Rng) -> Int {
  match self {
    :scattered => rng.below(1 << 40)
    :few_keys => rng.below(5)
    :mostly_one_key => if rng.below(10) == 0 { rng.below(1000) } else { 500 }
    :rising => at
    :falling => -at
    :saw => at % 64
    :hidden_from_sample => if at % max(size / 1024, 1) == 0 { 0 } else { rng.below(1 << 40) }
  }
}

test "it sorts as the standard library does, in n log n comparisons" {
  (pattern, size) = (each(Pattern.all), each(0, 1, 128, 129, 1000, 4095, 4096, 40_960))
  var rng = random.new(size)
  keys = List.filled_by(size, at => pattern.key(at, size, edit rng))

  var entries = List.filled_by(size, id => Entry { key: keys[id], id: u32(id) }), calls = 0
  sort(edit entries, (a, b) => {
    calls += 1
    a < b
  })

  expect entries.map(entry => entry.key) == keys.sorted()
  expect entries.map(entry => Int(entry.id)).sorted() == List.filled_by(size, id => id)
  expect entries.all(entry => entry.key == keys[entry.id])
  expect calls <= 2 * size * size.bit_width()
}

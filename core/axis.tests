import ./interval { Interval }

// With so few keys, ties are common and so are edges that fall on a key.
type SmallKey = Int where 0 <= it < 6

fn rising(a: Int, b: Int) -> Bool { a < b }

fn keys_in(interval: Interval<Int>) -> List<Int> {
  (axis, _) = Axis.new([30, 20, 10, 20, 40], rising)
  span = axis.ranks(interval)
  copy axis.sorted_keys[span.start..span.end]
}

test keys_in {
  Interval.all()             => [10, 20, 20, 30, 40]
  Interval.between(20, 30)   => [20, 20, 30]
  Interval.between(11, 39)   => [20, 20, 30]
  Interval.between(30, 20)   => []
  Interval.between(40, 10)   => []
  Interval.half_open(20, 40) => [20, 20, 30]
  Interval.half_open(20, 20) => []
  Interval.exactly(20)       => [20, 20]
  Interval.exactly(25)       => []
  Interval.at_least(20)      => [20, 20, 30, 40]
  Interval.greater_than(20)  => [30, 40]
  Interval.at_most(20)       => [10, 20, 20]
  Interval.less_than(20)     => [10]
}

test "equal keys are ranked in the order that they were given" {
  (_, indexes) = Axis.new([30, 20, 10, 20, 40], rising)
  expect indexes == [2, 1, 3, 0, 4]
}

test "a span has the ranks of just the keys inside its interval" (
  keys: List<SmallKey>,
  low: SmallKey,
  high: SmallKey,
) {
  (axis, indexes) = Axis.new(keys.map(key => Int(key)), rising)
  closed = axis.ranks(Interval.between(Int(low), Int(high)))
  open = axis.ranks(Interval { low: :exclusive(Int(low)), high: :exclusive(Int(high)) })
  for rank, index in indexes {
    expect closed.has(rank) == (low <= keys[index] <= high)
    expect open.has(rank) == (low < keys[index] < high)
  }
}

test "the two searches find any pair of points, each in a logarithmic number of comparisons" {
  size = each(0..=20)
  keys = List.filled_by(size, key => key)
  for first in 0..=size {
    for second in 0..=size {
      var first_calls = 0, second_calls = 0
      found = two_partition_points(
        keys,
        key => {
          first_calls += 1
          key < first
        },
        key => {
          second_calls += 1
          key < second
        },
      )

      expect found == (first, second)
      expect max(first_calls, second_calls) <= size.bit_width() + 1
    }
  }
}

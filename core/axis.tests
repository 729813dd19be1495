import ./interval { Interval }
import ./ranking { Ranking }

// With so few keys, ties are common and so are edges that fall on a key.
type SmallKey = Int where 0 <= it < 6

fn rising(a: Int, b: Int) -> Bool { a < b }

fn axis_of(keys: [Int]) -> (Axis<Int>, Ties) {
  Ranking { sorted, ties } = Ranking.new(keys, key => key, rising)
  (Axis.new(sorted, rising, is_natural: false), ties)
}

fn Axis.ranks(self, interval: Interval<K>) -> Ranks {
  region(self, interval, self, interval, (_, _) => {}).x
}

fn keys_in(interval: Interval<Int>) -> List<Int> {
  keys: List<Int> = [30, 20, 10, 20, 40]
  (axis, _) = axis_of(keys)
  axis.ranks(interval).pieces().flat_map(span => copy keys.sorted()[span.start..span.end])
}

test keys_in {
  Interval.all()             => [10, 20, 20, 30, 40]
  Interval.between(20, 30)   => [20, 20, 30]
  Interval.between(11, 39)   => [20, 20, 30]
  Interval.between(30, 20)   => []
  Interval.between(40, 10)   => []
  Interval.half_open(20, 40) => [20, 20, 30]
  Interval.half_open(20, 20) => []
  Interval.exactly(20)       => [20, 20]
  Interval.exactly(25)       => []
  Interval.at_least(20)      => [20, 20, 30, 40]
  Interval.greater_than(20)  => [30, 40]
  Interval.at_most(20)       => [10, 20, 20]
  Interval.less_than(20)     => [10]
  Interval.wrapping(40, 20)  => [10, 20, 20, 40]
  Interval.wrapping(39, 11)  => [10, 40]
  Interval.wrapping(41, 9)   => []
  Interval.wrapping(20, 20)  => [10, 20, 20, 30, 40]
  Interval.wrapping(20, 30)  => [10, 20, 20, 30, 40]
}

test "equal keys get neighboring ranks" {
  (_, ties) = axis_of([30, 20, 10, 20, 40])
  expect ties.ranks() == [3, 1, 0, 2, 4]
}

test "a span has the ranks of just the keys inside its interval" (
  keys: List<SmallKey>,
  low: SmallKey,
  high: SmallKey,
) {
  (axis, ties) = axis_of(keys.map(key => Int(key)))
  closed = axis.ranks(Interval.between(Int(low), Int(high))).span
  open = axis.ranks(Interval { low: :exclusive(Int(low)), high: :exclusive(Int(high)) }).span
  for index, rank in ties.ranks() {
    expect closed.has(rank) == (low <= keys[index] <= high)
    expect open.has(rank) == (low < keys[index] < high)
  }
}

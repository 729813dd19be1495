// Times the package on evenly spread and skewed keys. Its argument is the number of records.
import random
import rangetree { Interval, RangeTree }

const query_count = 200_000

data Point { x: Int, y: Int }
data Rectangle { x: Interval<Int>, y: Interval<Int> }

type Shape = scattered | diagonal | clusters | one_spot

fn Shape.point(self, edit rng: random.Rng) -> Point {
  (a, b) = (rng.below(1 << 30), rng.below(1 << 30))
  match self {
    :scattered => Point { x: a, y: b }
    :diagonal => Point { x: a, y: a }
    :clusters => Point { x: a >> rng.below(30), y: b >> rng.below(30) }
    :one_spot => Point { x: 7, y: 7 }
  }
}

// Its corners are two of the points, so that queries go where the records are.
fn random_rectangle(points: [Point], edit rng: random.Rng) -> Rectangle {
  (a, b) = (points[rng.below(points.size)], points[rng.below(points.size)])
  Rectangle {
    x: Interval.between(min(a.x, b.x), max(a.x, b.x)),
    y: Interval.between(min(a.y, b.y), max(a.y, b.y)),
  }
}

fn nanos_each(elapsed: Duration, count: Int) -> Text {
  "{(elapsed.float_seconds() * 1e9 / F64(count)).to_fixed(1)} ns"
}

fn measure(shape: Shape, size: Size) {
  var rng = random.new(1)
  points = List.filled_by(size, _ => shape.point(edit rng))
  rectangles = List.filled_by(query_count, _ => random_rectangle(points, edit rng))

  build_start = Clock.monotonic()
  tree = RangeTree.new(points, x: point => point.x, y: point => point.y)
  build_time = Clock.monotonic() - build_start

  count_start = Clock.monotonic()
  counted = rectangles.sum(rectangle => tree.count(rectangle.x, rectangle.y))
  count_time = Clock.monotonic() - count_start

  list_start = Clock.monotonic()
  listed = rectangles[..200].sum(rectangle => tree.list(rectangle.x, rectangle.y).size)
  list_time = Clock.monotonic() - list_start

  Console.print("{shape.name}, where a query finds {counted / query_count} records on average")
  Console.print("  build  {build_time.ms()} ms")
  Console.print("  count  {nanos_each(count_time, query_count)}")
  Console.print("  list   {nanos_each(list_time, listed)} a record")
}

fn main() -> u8 {
  if Env.args() is [argument] and argument.to_int() is some(size) and size > 0 {
    for shape in Shape.all { measure(shape, size) }
    return 0
  }

  Log.line("usage: bench NUMBER_OF_RECORDS")
  2
}

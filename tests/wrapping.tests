// Examples of intervals that wrap round. tests/scan.tests compares many more with a scan.
import rangetree { Direction, Edge, Interval, RangeTree, SortKey }
import ./orders { before_in_any_case, later }

data Named<X, Y> { name: Text, x: X, y: Y }
type Tree<X: Owned, Y: Owned> = RangeTree<Named<X, Y>, X, Y>

fn named<X, Y>(name: Str, take x: X, take y: Y) -> Named<X, Y> { Named { name, x, y } }

// Returns the names that are listed, once it has checked that a visit and a count agree with them.
fn selected<X: Owned, Y: Owned>(tree: Tree<X, Y>, x: Interval<X>, y: Interval<Y>) -> Text {
  listed = tree.list(x, y).map(record => copy record.name)
  var visited = List<Text>()
  tree.each(x, y, record => visited.push(record.name))
  expect visited == listed and tree.count(x, y) == listed.size
  listed.sorted().join(" ")
}

fn landmarks() -> Tree<F64, F64> {
  places: List<Named<F64, F64>> = [
    named("A", 178.4, -18.1),
    named("B", -171.8, -13.8),
    named("C", 174.8, -36.8),
    named("D", -175.2, -21.1),
    named("E", 151.2, -33.9),
    named("F", -157.9, 21.3),
    named("G", 180.0, -16.8),
    named("H", -180.0, -16.8),
  ]

  RangeTree.new(places, x: place => place.x, y: place => place.y)
}

fn pacific() -> Interval<F64> { Interval.wrapping(170.0, -170.0) }

test "a viewport may cross the 180th meridian" {
  expect selected(landmarks(), pacific(), Interval.all()) == "A B C D G H"
  expect selected(landmarks(), pacific(), Interval.between(-20.0, 0.0)) == "A B G H"
}

fn wrapped(start: Edge<F64>, end: Edge<F64>) -> Text {
  selected(landmarks(), Interval { low: start, high: end, wraps: true }, Interval.all())
}

test wrapped {
  :inclusive(174.8), :inclusive(-171.8) => "A B C D G H"
  :exclusive(174.8), :inclusive(-171.8) => "A B D G H"
  :inclusive(174.8), :exclusive(-171.8) => "A C D G H"
  :exclusive(174.8), :exclusive(-171.8) => "A D G H"
  :inclusive(180.0), :exclusive(-180.0) => "G"
  :exclusive(180.0), :inclusive(-180.0) => "H"
  :exclusive(180.0), :exclusive(-180.0) => ""
}

test "if the two parts meet or overlap, each record is still selected once" {
  everything = "A B C D E F G H"
  expect wrapped(:inclusive(-170.0), :inclusive(170.0)) == everything
  expect wrapped(:inclusive(151.2), :inclusive(151.2)) == everything
  expect wrapped(:inclusive(151.2), :exclusive(151.2)) == everything
  expect wrapped(:exclusive(151.2), :exclusive(151.2)) == "A B C D F G H"
  expect wrapped(:unbounded, :inclusive(-170.0)) == everything
  expect wrapped(:inclusive(170.0), :unbounded) == everything
}

fn pacific_page(key: SortKey, direction: Direction, skip: Int, limit: Int) -> Text {
  map = landmarks()
  map.page(pacific(), Interval.all(), key, direction, skip, limit)
    .map(place => place.name)
    .join(" ")
}

test pacific_page {
  :x, :ascending, 0, 10 => "H D B C A G"
  :y, :ascending, 0, 10 => "C D A H G B"
  :y, :descending, 1, 3 => "G H A"
}

test "a position counts the matches on both sides of the meridian" {
  map = landmarks()
  expect map.record_at(pacific(), Interval.all(), :y, :ascending, 3)?.name == "H"
  expect map.record_at(pacific(), Interval.all(), :y, :ascending, 6) is none
}

test "an ordinary interval doesn't wrap round" {
  expect selected(landmarks(), Interval.between(170.0, -170.0), Interval.all()) == ""
}

test "an empty tree has nothing to wrap round" {
  empty = RangeTree.new(List<F64>(), x: key => key, y: key => key)
  expect empty.count(pacific(), Interval.all()) == 0
  expect empty.page(pacific(), Interval.all(), each(SortKey.all), :ascending, 0, 10).is_empty()
}

fn longitudes(west: F64, east: F64) -> Interval<F64> {
  if west <= east { Interval.between(west, east) } else { Interval.wrapping(west, east) }
}

test "a caller's own functions and lists take either kind of interval" {
  views: List<Interval<F64>> = [longitudes(150.0, 175.0), longitudes(175.0, -175.0)]
  expect views.map(view => selected(landmarks(), view, Interval.all())) == ["C E", "A D G H"]
}

test "both keys may wrap round at once" {
  events: List<Named<Int, Int>> = [
    named("A", 12, 23),
    named("B", 1, 0),
    named("C", 2, 2),
    named("D", 6, 23),
    named("E", 11, 22),
    named("F", 12, 12),
    named("G", 1, 1),
    named("H", 3, 1),
  ]

  log = RangeTree.new(events, x: event => event.x, y: event => event.y)
  winter = Interval.wrapping(11, 2)
  night = Interval { low: :inclusive(22), high: :exclusive(2), wraps: true }
  expect log.count(winter, night) == 4
  expect log.page(winter, night, :y, :ascending, 0, 10).map(event => event.name).join(" ")
    == "B G E A"
  expect selected(log, Interval.all(), night) == "A B D E G H"
}

test "an interval wraps round in the caller's own order" {
  letters: List<Named<Int, Text>> = [
    named("A", 1851, "young"),
    named("B", 1859, "Darwin"),
    named("C", 1847, "Bronte"),
    named("D", 1853, "WALLACE"),
    named("E", 1871, "arnold"),
  ]

  archive =
    RangeTree.with_order(letters, letter => letter.x, later, letter => letter.y, before_in_any_case)
  surnames = Interval<Text> { low: :inclusive("W"), high: :exclusive("c"), wraps: true }
  page = archive.page(Interval.all(), surnames, :y, :ascending, skip: 0, limit: 10)
  expect page.map(letter => letter.name).join(" ") == "E C D A"
  expect selected(archive, Interval.wrapping(1851, 1859), Interval.all()) == "A B C E"
}

data Enough {}

test "a visit that fails isn't taken up again in the next part" {
  (map, wanted) = (landmarks(), each(1..=6))
  var visits = 0
  stopped = map.each(pacific(), Interval.wrapping(-17.0, -18.0), _ => {
    visits += 1
    if visits == wanted { fail Enough {} }
  }) fails Enough {}

  expect stopped and visits == wanted
}

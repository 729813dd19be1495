// Examples of sorted pages. tests/scan.tests compares many more with a scan.
import rangetree { Direction, Interval, RangeTree, SortKey, ascending }
import sim
import tasks
import ./orders { before_in_any_case, later }

const largest = Int.max_value()

data Letter { name: Text, year: Int, surname: Text }
type Archive = RangeTree<Letter, Int, Text>

fn letter(name: Str, year: Int, surname: Str) -> Letter { Letter { name, year, surname } }

fn archive() -> Archive {
  letters: List<Letter> = [
    letter("A", 1853, "Gaskell"),
    letter("B", 1847, "Bronte"),
    letter("C", 1859, "Darwin"),
    letter("D", 1853, "Darwin"),
    letter("E", 1853, "Gaskell"),
    letter("F", 1871, "Eliot"),
    letter("G", 1851, "Darwin"),
    letter("H", 1853, "Bronte"),
  ]

  RangeTree.new(letters, x: found => found.year, y: found => found.surname)
}

fn all_names(tree: Archive, key: SortKey, direction: Direction) -> Text {
  page = tree.page(Interval.all(), Interval.all(), key, direction, skip: 0, limit: 8)
  page.map(found => found.name).join(" ")
}

test "ties go by the other key and then as given, and descending is the exact reverse" {
  expect all_names(archive(), :x, :ascending) == "B G H D A E C F"
  expect all_names(archive(), :x, :descending) == "F C E A D H G B"
  expect all_names(archive(), :y, :ascending) == "B H G D C F A E"
  expect all_names(archive(), :y, :descending) == "E A F C D G H B"
}

fn fifties() -> Interval<Int> { Interval.half_open(1850, 1860) }

fn after_bronte() -> Interval<Text> { Interval.greater_than("Bronte") }

expect archive().count(fifties(), after_bronte()) == 5

fn page_names(key: SortKey, direction: Direction, skip: Int, limit: Int) -> Text {
  tree = archive()
  page = tree.page(fifties(), after_bronte(), key, direction, skip, limit)
  page.map(found => found.name).join(" ")
}

test page_names {
  :x, :ascending, 0, 2              => "G D"
  :x, :ascending, 2, 2              => "A E"
  :x, :ascending, 4, 2              => "C"
  :x, :ascending, 5, 2              => ""
  :y, :descending, 1, 3             => "A C D"
  :x, :ascending, 3, largest        => "E C"
  :x, :ascending, largest, largest  => ""
  :x, :ascending, 0, 0              => ""
  :x, :descending, 3, largest       => "D G"
  :y, :descending, largest, largest => ""
}

fn name_at(direction: Direction, position: Int) -> Text? {
  tree = archive()
  (try tree.record_at(fifties(), after_bronte(), :x, direction, position)).name
}

test name_at {
  :ascending, 2       => "A"
  :ascending, 5       => none
  :ascending, largest => none
  :descending, 0      => "C"
}

test "an empty rectangle or an empty tree has no page and no position" {
  empty = RangeTree.new(List<Letter>(), x: found => found.year, y: found => found.surname)
  (tree, years) = each((archive(), Interval.between(1860, 1850)), (empty, Interval<Int>.all()))
  (key, direction) = (each(SortKey.all), each(Direction.all))
  expect tree.page(years, Interval.all(), key, direction, skip: 0, limit: 8).is_empty()
  expect tree.record_at(years, Interval.all(), key, direction, 0) is none
}

test "a negative skip, limit or position is refused" {
  sim.allow_panics(2)
  (skip, limit) = each((-1, 2), (0, -1))
  expect tasks.isolated(() => page_names(:x, :ascending, skip, limit)) fails tasks.StopReport { .. }
  expect tasks.isolated(() => name_at(:ascending, min(skip, limit))) fails tasks.StopReport { .. }
}

test "a page is sorted, and its ties are found, by the caller's own orders" {
  letters: List<Letter> = [
    letter("A", 1851, "de Morgan"),
    letter("B", 1859, "Darwin"),
    letter("C", 1860, "DE MORGAN"),
    letter("D", 1851, "De Morgan"),
    letter("E", 1847, "eliot"),
  ]

  tree = RangeTree.with_order(
    letters,
    found => found.year,
    later,
    found => found.surname,
    before_in_any_case,
  )
  expect all_names(tree, :y, :ascending) == "B C A D E"
  expect all_names(tree, :x, :ascending) == "C B A D E"
}

test "the two zeros tie, and a NaN edge gives an empty page" {
  points: List<(Text, F64, F64)> = [
    ("A", 0.0, 5.0),
    ("B", -0.0, 7.0),
    ("C", -F64.infinity(), 9.0),
    ("D", -0.0, 3.0),
    ("E", 0.0, 3.0),
  ]
  tree = RangeTree.new(points, x: point => point.1, y: point => point.2)
  page = tree.page(Interval.all(), Interval.all(), :x, :ascending, skip: 0, limit: 5)
  expect page.map(point => point.0).join(" ") == "C D E A B"
  expect tree.page(Interval.at_least(0.0 / 0.0), Interval.all(), :x, :ascending, 0, 5).is_empty()
}

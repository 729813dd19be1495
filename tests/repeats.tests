// The answers of trees whose keys repeat. rangetree.tests checks what the same trees keep.
import random
import rangetree { Interval, RangeTree, SortKey, ascending }
import ./orders { before_in_any_case }

pub fn numbers(size: Size) -> List<Int> { List.filled_by(size, n => Int(n)) }

fn name_of(record: Int, name_count: Int) -> Text { "name{record % name_count}" }

pub fn names_as_x(take records: List<Int>, name_count: Int) -> RangeTree<Int, Text, Int> {
  RangeTree.new(records, x: n => name_of(n, name_count), y: _ => 0)
}

pub fn names_as_y(take records: List<Int>, name_count: Int) -> RangeTree<Int, Int, Text> {
  RangeTree.new(records, x: _ => 0, y: n => name_of(n, name_count))
}

pub type Arrival = in_turn | sorted | shuffled

// A million records with 50,000 names.
pub fn million_arriving(arrival: Arrival) -> RangeTree<Int, Int, Text> {
  var records = numbers(1_000_000), rng = random.new(1)
  match arrival {
    :in_turn => {}
    :sorted => records = records.sorted_by(n => name_of(n, 50_000))
    :shuffled => rng.shuffle(edit records)
  }

  names_as_y(records, 50_000)
}

test "a name's records are all counted, whatever order they come in" {
  set_time_limit(120s)
  expect million_arriving(each(Arrival.all)).count(Interval.all(), Interval.exactly("name7")) == 20
}

test "names that come in turn are counted as either key, in a small tree or a large one" {
  set_time_limit(300s)
  (size, name_count, repeats) = each((60_000, 1000, 60), (5_000_000, 100_000, 50))
  count = if each(SortKey.all) is :x {
    names_as_x(numbers(size), name_count).count(Interval.exactly("name7"), Interval.all())
  } else {
    names_as_y(numbers(size), name_count).count(Interval.all(), Interval.exactly("name7"))
  }

  expect count == repeats
}

test "names that have exactly four records each are counted" {
  set_time_limit(120s)
  tree = names_as_y(numbers(1_000_000), 250_000)
  expect tree.count(Interval.all(), Interval.exactly("name7")) == 4
}

pub fn weekdays_and_names() -> RangeTree<Int, Int, Text> {
  RangeTree.new(numbers(1_000_000), x: n => n % 7, y: n => name_of(n, 50_000))
}

test "names that are kept once are counted and paged as any others are" {
  set_time_limit(120s)
  tree = weekdays_and_names()
  (x, y) = (Interval.between(2, 5), Interval<Text>.half_open("name100", "name101"))
  expect tree.count(x, y) == 1269
  expect tree.page(x, y, :y, :ascending, skip: 10, limit: 3).map(n => Int(n))
    == [900_100, 201_000, 551_000]

  ends = Interval<Text>.wrapping("name9999", "name0")
  expect tree.count(Interval.all(), ends) == 40
  expect tree.page(Interval.all(), ends, :y, :descending, skip: 0, limit: 3).map(n => Int(n))
    == [909_999, 559_999, 209_999]
}

const spellings: List<Text> = [
  "Smith", "jones", "SMITH", "Jones", "smith", "JONES", "sMith", "joNes",
]

pub fn two_names_in_any_case() -> RangeTree<Text, Int, Text> {
  RangeTree.with_order(copy spellings, _ => 0, ascending, name => name, before_in_any_case)
}

test "records keep their own spelling of a name that's kept once" {
  tree = two_names_in_any_case()
  expect tree.count(Interval.all(), Interval.exactly("smITH")) == 4
  expect tree.page(Interval.all(), Interval.all(), :y, :ascending, 0, 8).map(name => copy name)
    == [1, 3, 5, 7, 0, 2, 4, 6].map(index => spellings[index])
}

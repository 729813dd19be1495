// Uses the package as a caller would.
import rangetree { BuildError, Interval, RangeTree, ascending, max_records }
import ./orders { before_in_any_case, later }

data Letter { year: Int, surname: Text }

fn letters() -> List<Letter> {
  [
    Letter { year: 1851, surname: "Gaskell" },
    Letter { year: 1847, surname: "Bronte" },
    Letter { year: 1859, surname: "Darwin" },
    Letter { year: 1847, surname: "Bronte" },
    Letter { year: 1871, surname: "Eliot" },
  ]
}

fn archive() -> RangeTree<Letter, Int, Text> {
  RangeTree.new(letters(), x: letter => letter.year, y: letter => letter.surname)
}

test "the keys may have different types, and identical records are all kept" {
  tree = archive()
  found = tree.list(Interval.between(1847, 1859), Interval.half_open("B", "F"))
  expect found.map(letter => letter.surname).sorted() == ["Bronte", "Bronte", "Darwin"]
  expect tree.count(Interval.exactly(1847), Interval.exactly("Bronte")) == 2
  expect tree.size() == 5
}

test "an empty tree has nothing anywhere" {
  tree = RangeTree.new(List<Int>(), x: n => n, y: n => n)
  expect tree.count(Interval.all(), Interval.all()) == 0
  expect tree.list(Interval.all(), Interval.at_least(0)).is_empty()
}

test "changing the caller's records doesn't change the tree" {
  var records = letters()
  tree = RangeTree.new(records, x: letter => letter.year, y: letter => letter.surname)
  for edit letter in records { letter.year = 2000 }
  expect records.all(letter => letter.year == 2000)
  expect tree.list(Interval.at_least(1860), Interval.all()).map(letter => letter.year) == [1871]
}

test "a copy of a tree still answers once the original has been replaced" {
  var tree = RangeTree.new(List.filled_by(1000, n => Int(n)), x: n => n % 10, y: n => n / 10)
  (x, y) = (Interval.wrapping(9, 0), Interval.between(40, 41))
  listed = tree.list(x, y).map(n => Int(n))

  kept = copy tree
  tree = RangeTree.new(List<Int>(), x: n => n % 10, y: n => n / 10)
  expect tree.size() == 0 and kept.size() == 1000
  expect kept.count(x, y) == 4
  expect kept.list(x, y).map(n => Int(n)) == listed
  expect kept.page(x, y, :x, :ascending, 0, 9).map(n => Int(n)) == [400, 410, 409, 419]
}

test "each key is extracted once" {
  var calls = 0
  tree = RangeTree.new(letters(), x: letter => letter.year, y: _ => {
    calls += 1
    calls
  })

  expect tree.count(Interval.all(), Interval.between(1, 5)) == 5 and calls == 5
  expect tree.page(Interval.all(), Interval.all(), :y, :ascending, 0, 9).size == 5 and calls == 5
}

unique type Ticket { row: Int, seat: Int }

test "records needn't be copyable" {
  tickets: List<Ticket> = [Ticket { row: 2, seat: 5 }, Ticket { row: 1, seat: 9 }]
  tree = RangeTree.new(tickets, x: ticket => ticket.row, y: ticket => ticket.seat)
  expect tree.list(Interval.exactly(1), Interval.all()).map(ticket => ticket.seat) == [9]

  all = Interval<Int>.all()
  expect tree.page(all, all, :x, :ascending, 0, 2).map(ticket => ticket.seat) == [9, 5]
  expect tree.record_at(all, all, :y, :ascending, 0)?.row == 2
}

test "records may be borrowed, so that two trees can share them" {
  owned = letters()
  var borrowed = List<read Letter>()
  for letter in owned { borrowed.push(letter) }
  tree = RangeTree.new(borrowed, x: letter => letter.year, y: letter => letter.surname.size)
  expect tree.list(Interval.all(), Interval.at_most(5)).map(letter => letter.year) == [1871]
}

data Enough {}

test "a visit that fails ends the listing" {
  var visits = 0
  stopped = archive().each(Interval.all(), Interval.all(), _ => {
    visits += 1
    if visits == 2 { fail Enough {} }
  }) fails Enough {}

  expect stopped and visits == 2
}

test "wherever a visit fails in a large tree, it has seen just the start of the listing" {
  tree = RangeTree.new(List.filled_by(70_000, n => n), x: n => n, y: n => n * 7919 % 70_000)
  x = Interval.between(100, each(300, 69_000))
  y = Interval.between(100, each(900, 69_000))
  listed = tree.list(x, y).map(n => Int(n))
  wanted = each(1, listed.size.ceil_div(3), listed.size - 1, listed.size)

  var visited = List<Int>()
  stopped = tree.each(x, y, n => {
    visited.push(n)
    if visited.size == wanted { fail Enough {} }
  }) fails Enough {}

  expect stopped and visited == listed[..wanted]
}

test "keys that the caller's order doesn't tell apart are equal" {
  names: List<Text> = ["de Morgan", "Darwin", "DE MORGAN", "Eliot", "bronte"]
  tree = RangeTree.with_order(names, name => name, before_in_any_case, name => name.size, ascending)
  expect tree.count(Interval.exactly("De Morgan"), Interval.all()) == 2
  expect tree.count(Interval.greater_than("De Morgan"), Interval.all()) == 1
  expect tree.list(Interval.half_open("B", "e"), Interval.at_most(6))
      .map(name => copy name)
      .sorted()
    == ["Darwin", "bronte"]
}

// This has no `<`.
type Medal = gold | silver | bronze

fn placed_before(a: Medal, b: Medal, ranking: [Medal]) -> Bool {
  (ranking.find(a) else panic("unranked")) < (ranking.find(b) else panic("unranked"))
}

test "an interval runs from low to high in the caller's order" {
  wins: List<(Int, Medal)> = [(2012, :gold), (2016, :bronze), (2020, :silver), (2024, :gold)]
  worst_first: List<Medal> = [:bronze, :silver, :gold]
  tree = RangeTree.with_order(
    wins,
    x: win => win.0,
    x_before: later,
    y: win => win.1,
    y_before: placed_before(_, _, worst_first),
  )

  found = tree.list(Interval.between(2020, 2012), Interval.at_least(:silver))
  expect found.map(win => win.0).sorted() == [2012, 2020]
  expect tree.count(Interval.between(2012, 2020), Interval.all()) == 0
}

type Month = Int where 1 <= it <= 12

test "the last value of a key's type can be asked for, with no edge outside its range" {
  months: List<Month> = [1, 6, 12]
  tree = RangeTree<Month, Month, Int>.new(copy months, x: month => month, y: _ => 0)
  for at, month in months {
    expect tree.count(Interval.exactly(month), Interval.all()) == 1
    expect tree.count(Interval.between(month, 12), Interval.all()) == months.size - at
    expect tree.count(Interval.at_least(month), Interval.all()) == months.size - at
  }
}

// This wouldn't compile if the package asked more of a key, such as a trait that gave its hash.
fn diagonal_of<K: Ordered + Owned + Copy>(keys: [K]) -> RangeTree<K, K, K> {
  RangeTree.new(copy keys, x: key => key, y: key => key)
}

// Nor would this, if records or keys were passed to other threads.
shared type Desk { number: Int }

Desk is Ordered

test "a key needs nothing but an order, even in generic code or if it's tied to its thread" {
  tree = diagonal_of([Desk { number: 2 }, Desk { number: 1 }])
  expect tree.count(Interval.at_least(Desk { number: 2 }), Interval.all()) == 1
}

// Records that hold nothing take no memory, so a list of them can be this long.
test "one record too many is refused, before any key is extracted" {
  records = List.filled(max_records + 1, ())
  expect RangeTree.new(records, x: _ => no_key(), y: _ => no_key()) fails :too_many_records
  expect RangeTree.with_order(
    records,
    _ => no_key(),
    ascending,
    _ => no_key(),
    ascending,
  ) fails :too_many_records

  expect "{BuildError.too_many_records}" == "a range tree holds at most 4294967296 records"
}

fn no_key() -> Int { panic("a key was extracted") }

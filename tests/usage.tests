// Uses the package as a caller would.
import rangetree { Interval, RangeTree }

data Letter { year: Int, surname: Text }

fn letters() -> List<Letter> {
  [
    Letter { year: 1851, surname: "Gaskell" },
    Letter { year: 1847, surname: "Bronte" },
    Letter { year: 1859, surname: "Darwin" },
    Letter { year: 1847, surname: "Bronte" },
    Letter { year: 1871, surname: "Eliot" },
  ]
}

fn archive() -> RangeTree<Letter, Int, Text> {
  RangeTree.new(letters(), x: letter => letter.year, y: letter => letter.surname)
}

test "the keys may have different types, and identical records are all kept" {
  tree = archive()
  found = tree.list(Interval.between(1847, 1859), Interval.half_open("B", "F"))
  expect found.map(letter => letter.surname).sorted() == ["Bronte", "Bronte", "Darwin"]
  expect tree.count(Interval.exactly(1847), Interval.exactly("Bronte")) == 2
  expect tree.size() == 5
}

test "an empty tree has nothing anywhere" {
  tree = RangeTree.new(List<Int>(), x: n => n, y: n => n)
  expect tree.count(Interval.all(), Interval.all()) == 0
  expect tree.list(Interval.all(), Interval.at_least(0)).is_empty()
}

test "changing the caller's records doesn't change the tree" {
  var records = letters()
  tree = RangeTree.new(records, x: letter => letter.year, y: letter => letter.surname)
  for edit letter in records { letter.year = 2000 }
  expect records.all(letter => letter.year == 2000)
  expect tree.list(Interval.at_least(1860), Interval.all()).map(letter => letter.year) == [1871]
}

test "each key is extracted once" {
  var calls = 0
  tree = RangeTree.new(letters(), x: letter => letter.year, y: _ => {
    calls += 1
    calls
  })

  expect tree.count(Interval.all(), Interval.between(1, 5)) == 5 and calls == 5
}

unique type Ticket { row: Int, seat: Int }

test "records needn't be copyable" {
  tickets: List<Ticket> = [Ticket { row: 2, seat: 5 }, Ticket { row: 1, seat: 9 }]
  tree = RangeTree.new(tickets, x: ticket => ticket.row, y: ticket => ticket.seat)
  expect tree.list(Interval.exactly(1), Interval.all()).map(ticket => ticket.seat) == [9]
}

test "records may be borrowed, so that two trees can share them" {
  owned = letters()
  var borrowed = List<read Letter>()
  for letter in owned { borrowed.push(letter) }
  tree = RangeTree.new(borrowed, x: letter => letter.year, y: letter => letter.surname.size)
  expect tree.list(Interval.all(), Interval.at_most(5)).map(letter => letter.year) == [1871]
}

data Enough {}

test "a visit that fails ends the listing" {
  var visits = 0
  stopped = archive().each(Interval.all(), Interval.all(), _ => {
    visits += 1
    if visits == 2 { fail Enough {} }
  }) fails Enough {}

  expect stopped and visits == 2
}

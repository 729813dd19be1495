// What a caller can prove of its own calls. These claims depend on the keys, the order and the
// visitor that it passes, so they need a whole program, and can't go on the package's functions.
import rangetree { BuildError, Interval, RangeTree, ascending }

data Letter { year: Int, surname: Text }
type Archive = RangeTree<Letter, Int, Text>

fn build(take letters: List<Letter>) -> Archive fails BuildError {
  claim terminates

  RangeTree.new(letters, x: letter => letter.year, y: letter => letter.surname)
}

// This is no order at all, as it goes round in circles.
fn beats(a: Int, b: Int) -> Bool { b.floor_mod(3) == (a.floor_mod(3) + 1) % 3 }

fn build_in_a_bad_order(take letters: List<Letter>) -> Archive fails BuildError {
  claim terminates

  RangeTree.with_order(letters, letter => letter.year, beats, letter => letter.surname, ascending)
}

fn count(archive: Archive, years: Interval<Int>, surnames: Interval<Text>) -> Size {
  claim terminates
  claim never allocates

  archive.count(years, surnames)
}

fn latest_year(archive: Archive, years: Interval<Int>, surnames: Interval<Text>) -> Int {
  claim terminates
  claim never allocates

  var latest = Int.min_value()
  archive.each(years, surnames, letter => latest = max(latest, letter.year))
  latest
}

fn listed_count(archive: Archive, years: Interval<Int>, surnames: Interval<Text>) -> Size {
  claim terminates

  archive.list(years, surnames).size
}

data WrongAnswer {}

fn main() {
  letters: List<Letter> = [
    Letter { year: 1847, surname: "Bronte" },
    Letter { year: 1859, surname: "Darwin" },
    Letter { year: 1853, surname: "Gaskell" },
  ]

  (years, surnames) = (Interval<Int>.all(), Interval<Text>.less_than("G"))
  for archive in [build(letters), build_in_a_bad_order(letters)] {
    if count(archive, years, surnames) != 2
        or listed_count(archive, years, surnames) != 2
        or latest_year(archive, years, surnames) != 1859 {
      fail WrongAnswer {}
    }
  }
}

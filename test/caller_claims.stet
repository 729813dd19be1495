// What a caller can prove of its own calls. These claims depend on the keys, the order and the
// visitor that it passes, so they need a whole program, and can't go on the package's functions.
import rangetree {
  BuildError, Direction, Interval, RangeTree, SortKey, Whole, ascending, max_records,
}

data Letter { year: Int, surname: Text }
type Archive = RangeTree<Letter, Int, Text>

fn build(take letters: List<Letter>) -> Archive fails BuildError {
  claim terminates

  RangeTree.new(letters, x: letter => letter.year, y: letter => letter.surname)
}

// This is no order at all, as it goes round in circles.
fn beats(a: Int, b: Int) -> Bool { b.floor_mod(3) == (a.floor_mod(3) + 1) % 3 }

fn build_in_a_bad_order(take letters: List<Letter>) -> Archive fails BuildError {
  claim terminates

  RangeTree.with_order(letters, letter => letter.year, beats, letter => letter.surname, ascending)
}

fn count(archive: Archive, years: Interval<Int>, surnames: Interval<Text>) -> Size {
  claim terminates
  claim never allocates

  archive.count(years, surnames)
}

fn latest_year(archive: Archive, years: Interval<Int>, surnames: Interval<Text>) -> Int {
  claim terminates
  claim never allocates

  var latest = Int.min_value()
  archive.each(years, surnames, letter => latest = max(latest, letter.year))
  latest
}

fn listed_count(archive: Archive, years: Interval<Int>, surnames: Interval<Text>) -> Size {
  claim terminates

  archive.list(years, surnames).size
}

fn page_and_position(
  archive: Archive,
  years: Interval<Int>,
  surnames: Interval<Text>,
) -> (Size, Bool) {
  claim terminates

  page = archive.page(years, surnames, :y, :descending, skip: 1, limit: 20)
  (page.size, archive.record_at(years, surnames, :x, :ascending, 0) is not none)
}

// These scans use plain comparisons, so they share nothing with the package, and assume nothing
// about its orders or its intervals.
fn count_letters(letters: [Letter], from: Int, until: Int, first: Text, last: Text) -> Size
    fails BuildError {
  claim fails == (letters.size > max_records)
  claim if succeeds {
    result
      == letters.count(letter => from <= letter.year < until and first <= letter.surname <= last)
  }

  archive = RangeTree.new(copy letters, x: letter => letter.year, y: letter => letter.surname)
  archive.count(Interval.half_open(from, until), Interval.between(first, last))
}

data Search { from: Int, until: Int, first: Text, last: Text, key: SortKey, direction: Direction }

spec fn Search.has(self, letter: Letter) -> Bool {
  @from <= letter.year < @until and @first <= letter.surname <= @last
}

spec fn Search.shows_first(self, letters: [Letter], a: Int, b: Int) -> Bool {
  (i, j) = if @direction is :ascending { (a, b) } else { (b, a) }
  if not (0 <= i < letters.size and 0 <= j < letters.size) { return false }

  (one, other) = (letters[i], letters[j])
  match @key {
    :x => (one.year, one.surname, i) < (other.year, other.surname, j)
    :y => (one.surname, one.year, i) < (other.surname, other.year, j)
  }
}

// The letter is a match, and just `position` of the matches sort before it.
spec fn Search.is_at(self, letters: [Letter], letter: Letter, position: Int) -> Bool {
  @has(letter) and any index, given in letters {
    identical(given, letter)
      and position == range_list(0, letters.size).count(
        other => 0 <= other < letters.size
          and @has(letters[other])
          and @shows_first(letters, other, index)
      )
  }
}

fn page_of_letters(letters: [Letter], search: Search, skip: Whole, limit: Whole) -> List<Letter>
    fails BuildError {
  claim fails == (letters.size > max_records)
  claim if succeeds {
    result.size == max(min(limit, letters.count(letter => search.has(letter)) - skip), 0)
  }

  claim if succeeds {
    every at, letter in result { search.is_at(letters, letter, skip + at) }
  }

  archive = RangeTree.new(copy letters, x: letter => letter.year, y: letter => letter.surname)
  years = Interval.half_open(search.from, search.until)
  surnames = Interval.between(search.first, search.last)
  archive.page(years, surnames, search.key, search.direction, skip, limit)
    .map(letter => copy letter)
}

type When = any_time | during | since | later | until | earlier

table When.years(self, year: Int) -> Interval<Int> {
  :any_time | _ => Interval.all()
  :during   | _ => Interval.exactly(year)
  :since    | _ => Interval.at_least(year)
  :later    | _ => Interval.greater_than(year)
  :until    | _ => Interval.at_most(year)
  :earlier  | _ => Interval.less_than(year)
}

// Returns how many of the letters were sent then, and how many there are in all.
fn share_of_letters(letters: [Letter], when: When, year: Int) -> (Size, Size) fails BuildError {
  claim fails == (letters.size > max_records)
  claim if succeeds { result.1 == letters.size }
  claim if succeeds {
    result.0 == letters.count(letter => match when {
      :any_time => true
      :during => letter.year == year
      :since => letter.year >= year
      :later => letter.year > year
      :until => letter.year <= year
      :earlier => letter.year < year
    })
  }

  archive = RangeTree.new(copy letters, x: letter => letter.year, y: letter => letter.surname)
  (archive.count(when.years(year), Interval.all()), archive.size())
}

data Landmark { longitude: F64, latitude: F64 }

fn count_landmarks(landmarks: [Landmark], west: F64, east: F64, south: F64, north: F64) -> Size
    fails BuildError {
  spec has_nan = landmarks.any(place => place.longitude.is_nan() or place.latitude.is_nan())
  claim fails == (has_nan or landmarks.size > max_records)
  claim if succeeds {
    result == landmarks.count(
      place => west <= place.longitude <= east and south <= place.latitude <= north
    )
  }

  map = RangeTree.new(copy landmarks, x: place => place.longitude, y: place => place.latitude)
  map.count(Interval.between(west, east), Interval.between(south, north))
}

// The viewport goes east from `west`, over the 180th meridian, to `east`.
fn count_over_meridian(landmarks: [Landmark], west: F64, east: F64, south: F64, north: F64) -> Size
    fails BuildError {
  spec has_nan = landmarks.any(place => place.longitude.is_nan() or place.latitude.is_nan())
  claim fails == (has_nan or landmarks.size > max_records)
  claim if succeeds and not west.is_nan() and not east.is_nan() {
    result == landmarks.count(
      place => (place.longitude >= west or place.longitude <= east)
        and south <= place.latitude <= north
    )
  }

  claim if succeeds and (west.is_nan() or east.is_nan()) { result == 0 }

  map = RangeTree.new(copy landmarks, x: place => place.longitude, y: place => place.latitude)
  map.count(Interval.wrapping(west, east), Interval.between(south, north))
}

// Returns how many letters are between two years, and how many are in the rest of the way round.
fn split_letters(letters: [Letter], from: Int, until: Int) -> (Size, Size) fails BuildError {
  claim fails == (letters.size > max_records)

  // No letter is lost or counted twice, whichever year comes first.
  claim if succeeds { result.0 + result.1 == letters.size }

  archive = RangeTree.new(copy letters, x: letter => letter.year, y: letter => letter.surname)
  rest = Interval { low: :inclusive(until), high: :exclusive(from), wraps: true }
  (
    archive.count(Interval.half_open(from, until), Interval.all()),
    archive.count(rest, Interval.all()),
  )
}

data WrongAnswer {}

fn main() {
  letters: List<Letter> = [
    Letter { year: 1847, surname: "Bronte" },
    Letter { year: 1859, surname: "Darwin" },
    Letter { year: 1853, surname: "Gaskell" },
  ]

  landmarks: List<Landmark> = [
    Landmark { longitude: -0.12, latitude: 51.50 },
    Landmark { longitude: 78.04, latitude: 27.18 },
  ]

  if count_letters(letters, 1850, 1860, "A", "F") != 1
      or share_of_letters(letters, :since, 1853) != (2, 3)
      or count_landmarks(landmarks, -10.0, 20.0, 45.0, 60.0) != 1
      or count_over_meridian(landmarks, 70.0, -170.0, 0.0, 60.0) != 1
      or split_letters(letters, 1847, 1859) != (2, 1) {
    fail WrongAnswer {}
  }

  search = Search {
    from: 1850,
    until: 1860,
    first: "A",
    last: "Z",
    key: :y,
    direction: :descending,
  }

  if page_of_letters(letters, search, 1, 5) != [letters[1]] { fail WrongAnswer {} }

  (years, surnames) = (Interval<Int>.all(), Interval<Text>.less_than("G"))
  for archive in [build(letters), build_in_a_bad_order(letters)] {
    if count(archive, years, surnames) != 2
        or listed_count(archive, years, surnames) != 2
        or latest_year(archive, years, surnames) != 1859
        or page_and_position(archive, years, surnames) != (1, true) {
      fail WrongAnswer {}
    }
  }
}

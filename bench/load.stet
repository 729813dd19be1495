// Times two typical callers: a map of landmarks, and an archive of letters, which is built in the
// keys' natural order or in one that ignores case. Each prints sums of its answers on standard
// output, so that two builds can be compared, and its times on standard error.
import random { Rng }
import rangetree { Interval, RangeTree, SortKey, ascending }
import time { Date }

const count_queries = 1_000_000
const list_queries = 300_000
const longest_listing = 600
const page_queries = 100_000
const page_size = 50

data Rectangle<X, Y> { x: Interval<X>, y: Interval<Y> }

// Each power of ten in the range is as likely as any other.
fn any_scale(edit rng: Rng, least: F64, most: F64) -> F64 {
  least * (most / least).pow(rng.float())
}

fn any_whole_scale(edit rng: Rng, most: Int) -> Int {
  any_scale(edit rng, 1.0, F64(most + 1)).to_int_clamped(1, most)
}

// The number k comes up in proportion to 1 / (k + 10), as towns' sizes and surnames roughly do.
fn skewed_below(edit rng: Rng, limit: Int) -> Int {
  (any_scale(edit rng, 10.0, F64(limit + 10)) - 10.0).to_int_clamped(0, limit - 1)
}

fn any_name(edit rng: Rng) -> Text {
  consonants = "bcdfghjklmnprstvwz"
  vowels = "aeiou"
  var name = ""
  for at in 0..rng.between(4, 11) {
    letters = if at % 2 == 0 { consonants } else { vowels }
    letter = letters[rng.below(letters.size)]
    name.push_char(Char(if at == 0 { letter.upper_ascii() } else { letter }))
  }

  name
}

fn log_time(what: Str, start: MonotonicTime) {
  Log.line("{what} {(Clock.monotonic() - start).ms()} ms")
}

fn time_queries<Record, X: Owned, Y: Owned>(
  tree: RangeTree<Record, X, Y>,
  rectangles: [Rectangle<X, Y>],
  field: fn(Record) -> Int,
) {
  count_start = Clock.monotonic()
  counts = rectangles.map(rectangle => tree.count(rectangle.x, rectangle.y))
  log_time("count", count_start)

  var short = List<Int>()
  for index, count in counts {
    if 0 < count <= longest_listing { short.push(index) }
  }

  var listed = 0, total = 0
  list_start = Clock.monotonic()
  for n in 0..list_queries {
    rectangle = rectangles[short[n % short.size]]
    for record in tree.list(rectangle.x, rectangle.y) {
      listed += 1
      total += field(record)
    }
  }

  log_time("list", list_start)
  Console.print("counted {counts.sum()}, listed {listed}, and their fields add up to {total}")

  for key in SortKey.all { time_pages(tree, rectangles, counts, key, field) }
}

// Asks for the middle page and the median of the rectangles that have a full page.
fn time_pages<Record, X: Owned, Y: Owned>(
  tree: RangeTree<Record, X, Y>,
  rectangles: [Rectangle<X, Y>],
  counts: [Size],
  key: SortKey,
  field: fn(Record) -> Int,
) {
  long = List.filled_by(counts.size, index => index).filter(index => counts[index] >= page_size)
  if long.is_empty() { return }

  var total = 0
  page_start = Clock.monotonic()
  for n in 0..page_queries {
    index = long[n % long.size]
    (rectangle, skip) = (rectangles[index], (counts[index] - page_size) / 2)
    for record in tree.page(rectangle.x, rectangle.y, key, :ascending, skip, page_size) {
      total += field(record)
    }
  }

  log_time("page by {key.name}", page_start)

  median_start = Clock.monotonic()
  for n in 0..page_queries {
    index = long[n % long.size]
    (rectangle, middle) = (rectangles[index], counts[index] / 2)
    median = tree.record_at(rectangle.x, rectangle.y, key, :ascending, middle)
    total += field(median else panic("no median"))
  }

  log_time("median by {key.name}", median_start)
  Console.print("the fields of the pages and medians by {key.name} add up to {total}")
}

data Landmark { name: Text, longitude: F64, latitude: F64 }
data Town { longitude: F64, latitude: F64, radius: F64 }

fn time_map(size: Size) {
  var rng = random.new(1)
  towns = List.filled_by(3000, _ => Town {
    longitude: 350.0 * rng.float() - 175.0,
    latitude: 130.0 * rng.float() - 60.0,
    radius: any_scale(edit rng, 0.01, 0.2),
  })

  landmarks = List.filled_by(size, _ => {
    town = towns[skewed_below(edit rng, towns.size)]
    Landmark {
      name: any_name(edit rng),
      longitude: town.longitude + town.radius * rng.normal(),
      latitude: town.latitude + town.radius * rng.normal(),
    }
  })

  viewports = List.filled_by(count_queries, _ => {
    center = landmarks[rng.below(size)]
    reach = any_scale(edit rng, 0.001, 360.0)
    Rectangle {
      x: Interval.between(center.longitude - reach, center.longitude + reach),
      y: Interval.between(center.latitude - reach / 2.0, center.latitude + reach / 2.0),
    }
  })

  start = Clock.monotonic()
  map = RangeTree.new(landmarks, x: place => place.longitude, y: place => place.latitude)
  log_time("build", start)
  time_queries(map, viewports, place => place.name.size)
}

data Letter { sent: Date, surname: Text }

const surname_count = 50_000
const day_count = 73_000

fn day(number: Int) -> Date {
  Date { year: 1750, month: 1, day: 1 }.plus_days(number) else panic("no such date")
}

fn before_in_any_case(a: Text, b: Text) -> Bool { a.lower_ascii() < b.lower_ascii() }

fn time_archive(size: Size, ignores_case: Bool) {
  var rng = random.new(2), distinct = Set<Text>()

  // allow(may-not-terminate): there are far more possible names than this.
  while distinct.size < surname_count { distinct.add(any_name(edit rng)) }
  surnames = distinct.keys()
  alphabet = surnames.sorted()

  letters = List.filled_by(size, _ => Letter {
    sent: day(rng.below(day_count)),
    surname: surnames[skewed_below(edit rng, surname_count)],
  })

  searches = List.filled_by(count_queries, _ => {
    days = any_whole_scale(edit rng, 30 * 365)
    names = any_whole_scale(edit rng, surname_count / 3)
    (first_day, first_name) = (rng.below(day_count - days), rng.below(surname_count - names))
    Rectangle {
      x: Interval.half_open(day(first_day), day(first_day + days)),
      y: Interval<Text>.between(alphabet[first_name], alphabet[first_name + names - 1]),
    }
  })

  start = Clock.monotonic()
  archive = if ignores_case {
    RangeTree.with_order(
      letters,
      x: letter => letter.sent,
      x_before: ascending,
      y: letter => letter.surname,
      y_before: before_in_any_case,
    )
  } else {
    RangeTree.new(letters, x: letter => letter.sent, y: letter => letter.surname)
  }

  log_time("build", start)
  time_queries(archive, searches, letter => letter.surname.size)
}

type Caller = map | archive | any_case

fn main() -> u8 {
  if Env.args() is [name, number]
      and Caller.from_name(name) is some(caller)
      and number.to_int() is some(size)
      and size > 0 {
    match caller {
      :map => time_map(size)
      :archive => time_archive(size, ignores_case: false)
      :any_case => time_archive(size, ignores_case: true)
    }

    return 0
  }

  Log.line("usage: load map|archive|any_case NUMBER_OF_RECORDS")
  2
}

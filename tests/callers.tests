// Compares a small map and a small archive with a full scan, which calls none of the package's
// code.
import random { Rng }
import rangetree { Interval, RangeTree, ascending }
import time { Date }
import ./orders { before_in_any_case }

data Landmark { id: Int, longitude: F64, latitude: F64 }

test "viewports of every size over clustered landmarks agree with a scan" (seed: u32) {
  var rng = random.new(seed)
  towns = List.filled_by(8, _ => (360.0 * rng.float() - 180.0, 120.0 * rng.float() - 60.0))
  landmarks = List.filled_by(2000, id => {
    (longitude, latitude) = towns[rng.below(rng.between(1, towns.size))]
    Landmark { id, longitude: longitude + rng.normal(), latitude: latitude + rng.normal() }
  })

  map = RangeTree.new(copy landmarks, x: place => place.longitude, y: place => place.latitude)
  for reach in [0.0, 0.01, 0.3, 2.0, 50.0, 360.0] {
    center = landmarks[rng.below(landmarks.size)]
    (west, east) = (center.longitude - reach, center.longitude + reach)
    (south, north) = (center.latitude - reach, center.latitude + reach)
    scanned = landmarks.filter(
      place => west <= place.longitude <= east and south <= place.latitude <= north
    )

    (x, y) = (Interval.between(west, east), Interval.between(south, north))
    expect map.list(x, y).map(place => place.id).sorted() == scanned.map(place => place.id)
    expect map.count(x, y) == scanned.size
  }
}

data Letter { id: Int, sent: Date, surname: Text }

fn any_date(edit rng: Rng) -> Date {
  Date.of(rng.between(1850, 1852), rng.between(1, 3), rng.between(1, 4)) else panic("no such date")
}

// Short names are far commoner than long ones, and many differ only in case.
fn any_surname(edit rng: Rng) -> Text {
  var surname = ""
  for _ in 0..=rng.below(rng.between(1, 5)) { surname.add(["a", "A", "b", "B"][rng.below(4)]) }
  surname
}

test "an archive agrees with a scan, whether or not it ignores case" (
  seed: u32,
  ignores_case: Bool,
) {
  var rng = random.new(seed)
  letters = List.filled_by(3000, id => Letter {
    id,
    sent: any_date(edit rng),
    surname: any_surname(edit rng),
  })

  archive = if ignores_case {
    RangeTree.with_order(
      copy letters,
      letter => letter.sent,
      ascending,
      letter => letter.surname,
      before_in_any_case,
    )
  } else {
    RangeTree.new(copy letters, x: letter => letter.sent, y: letter => letter.surname)
  }

  for _ in 0..6 {
    (from, until) = (any_date(edit rng), any_date(edit rng))
    (first, last) = (any_surname(edit rng), any_surname(edit rng))
    scanned = letters.filter(letter => {
      has_surname = if ignores_case {
        first.lower_ascii() <= letter.surname.lower_ascii() <= last.lower_ascii()
      } else {
        first <= letter.surname <= last
      }

      has_surname and from <= letter.sent < until
    })

    (x, y) = (Interval.half_open(from, until), Interval.between(first, last))
    expect archive.list(x, y).map(letter => letter.id).sorted() == scanned.map(letter => letter.id)
    expect archive.count(x, y) == scanned.size
  }
}

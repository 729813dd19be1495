// Counts the landmarks in two viewports of a map, and shows a page of an archive's letters by date.
import rangetree { Interval, RangeTree, ascending }
import time { Date }

data Landmark { name: Text, longitude: F64, latitude: F64 }

fn show_map() {
  landmarks: List<Landmark> = [
    Landmark { name: "Big Ben", longitude: -0.12, latitude: 51.50 },
    Landmark { name: "Eiffel Tower", longitude: 2.29, latitude: 48.86 },
    Landmark { name: "Colosseum", longitude: 12.49, latitude: 41.89 },
    Landmark { name: "Taj Mahal", longitude: 78.04, latitude: 27.18 },
    Landmark { name: "Sky Tower", longitude: 174.76, latitude: -36.85 },
    Landmark { name: "Mount Vaea", longitude: -171.77, latitude: -13.86 },
  ]

  map = RangeTree.new(landmarks, x: place => place.longitude, y: place => place.latitude)
  in_view = map.count(Interval.between(-10.0, 20.0), Interval.between(45.0, 60.0))
  Console.print("{in_view} of {map.size()} landmarks are in view.")

  // This viewport goes east from 170, over the 180th meridian, to -170.
  in_pacific = map.count(Interval.wrapping(170.0, -170.0), Interval.between(-45.0, 0.0))
  Console.print("{in_pacific} are in view over the 180th meridian.")
}

data Letter { sent: Date, surname: Text }

fn before_in_any_case(a: Text, b: Text) -> Bool { a.lower_ascii() < b.lower_ascii() }

fn new_year(year: time.Year) -> Date { Date { year, month: 1, day: 1 } }

fn show_archive() {
  letters: List<Letter> = [
    Letter { sent: Date { year: 1847, month: 10, day: 19 }, surname: "Bronte" },
    Letter { sent: Date { year: 1859, month: 11, day: 24 }, surname: "Darwin" },
    Letter { sent: Date { year: 1851, month: 3, day: 2 }, surname: "de Morgan" },
    Letter { sent: Date { year: 1853, month: 6, day: 11 }, surname: "Gaskell" },
    Letter { sent: Date { year: 1871, month: 12, day: 1 }, surname: "Eliot" },
  ]

  archive = RangeTree.with_order(
    letters,
    x: letter => letter.sent,
    x_before: ascending,
    y: letter => letter.surname,
    y_before: before_in_any_case,
  )

  Console.print("Letters of the 1850s, from A to F:")
  fifties = Interval.half_open(new_year(1850), new_year(1860))
  found = archive.page(fifties, Interval.less_than("G"), :x, :ascending, skip: 0, limit: 20)
  for letter in found { Console.print("  {letter.sent} {letter.surname}") }
}

fn main() {
  show_map()
  show_archive()
}

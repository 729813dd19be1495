// Lists that have each of their own indexes once, as ranks and places do. None of this is ever run.
import ./counting { under }

pub spec fn is_shuffle(numbers: [Int]) -> Bool {
  opaque

  claim if result {
    every number in numbers { 0 <= number < numbers.size }
  }

  every at, number in numbers {
    0 <= number < numbers.size and every earlier in 0..at { numbers[earlier] != number }
  }
}

pub spec fn index_of(numbers: [Int], number: Int) -> Int {
  opaque

  claim 0 <= result < max(numbers.size, 1)

  numbers.find_where(each => each == number) else 0
}

pub proof fn has_number(numbers: [Int], number: Int) {
  require is_shuffle(numbers), 0 <= number < numbers.size
  claim 0 <= index_of(numbers, number) < numbers.size
    and numbers[index_of(numbers, number)] == number
  claim every at, each in numbers { each != number or at == index_of(numbers, number) }

  pigeonhole_in_range(numbers, each => each, 0, numbers.size)
}

pub proof fn occurs_once(numbers: [Int], end: Int, number: Int) {
  require is_shuffle(numbers), 0 <= end <= numbers.size
  claim under(numbers, end, number + 1) - under(numbers, end, number)
    == Int(0 <= number < numbers.size and index_of(numbers, number) < end)

  if 0 <= number < numbers.size { has_number(numbers, number) }
  if end > 0 { occurs_once(numbers, end - 1, number) }
}

pub proof fn all_under(numbers: [Int], limit: Int) {
  require is_shuffle(numbers), limit >= 0
  claim under(numbers, numbers.size, limit) == min(limit, numbers.size)

  if limit > 0 {
    all_under(numbers, limit - 1)
    occurs_once(numbers, numbers.size, limit - 1)
  }
}

pub proof fn swap_keeps_shuffle(numbers: [Int], a: Int, b: Int) {
  require is_shuffle(numbers), 0 <= a < numbers.size, 0 <= b < numbers.size
  claim is_shuffle(numbers.swapped(a, b))
}

// Each item was at the index that `sources` gives for it.
pub spec fn come_from<T: Exact>(items: [T], earlier: [T], sources: [Int]) -> Bool {
  items.size == earlier.size and sources.size == items.size and every at, source in sources {
    0 <= source < earlier.size and identical(items[at], earlier[source])
  }
}

pub proof fn has_each_once(numbers: [Int], number: Int) {
  require is_shuffle(numbers)
  claim numbers.count_of(number) == Int(0 <= number < numbers.size)

  occurs_once(numbers, numbers.size, number)
}

pub proof fn has_every_index(numbers: [Int]) {
  require is_shuffle(numbers)
  claim is_permutation(numbers, range_list(0, numbers.size))

  indexes = range_list(0, numbers.size)
  prove every number in numbers + indexes {
    numbers.count_of(number) == indexes.count_of(number)
  } by {
    has_each_once(numbers, number)
  }
}

pub proof fn keeps_every_item<T: Exact>(items: [T], earlier: [T], sources: [Int]) {
  require is_shuffle(sources), come_from(items, earlier, sources)
  claim is_permutation(items, earlier)

  if items.size == 0 { return }
  indexes = range_list(0, items.size)
  has_every_index(sources)
  permutation_map(sources, indexes, at => earlier[max(0, min(at, earlier.size - 1))])
  prove identical(items, sources.map(at => earlier[max(0, min(at, earlier.size - 1))]))
  prove identical(earlier, indexes.map(at => earlier[max(0, min(at, earlier.size - 1))]))
}

pub proof fn counts_each_index(numbers: [Int], f: fn(Int) -> Bool) {
  require is_shuffle(numbers)
  claim numbers.count(f) == range_list(0, numbers.size).count(f)

  has_every_index(numbers)
}

pub proof fn counts_alike(numbers: [Int], of_index: fn(Int) -> Bool, of_number: fn(Int) -> Bool) {
  require is_shuffle(numbers), every at, number in numbers { of_index(at) == of_number(number) }
  claim range_list(0, numbers.size).count(of_index) == range_list(0, numbers.size).count(of_number)

  counts_each_index(numbers, of_number)
  counting.same_answers(range_list(0, numbers.size), of_index, numbers, of_number)
}

pub proof fn inverse_is_a_shuffle(numbers: [Int], inverse: [Int]) {
  require is_shuffle(numbers), inverse.size == numbers.size
  require every at, number in numbers { inverse[number] == at }
  claim is_shuffle(inverse)

  prove every number, at in inverse { 0 <= at < numbers.size and numbers[at] == number } by {
    has_number(numbers, number)
  }
}

pub proof fn moving_keeps_under(numbers: [Int], places: [Int], moved: [Int], limit: Int) {
  require is_shuffle(places), numbers.size == places.size == moved.size
  require every at, place in places { moved[place] == numbers[at] }
  claim under(moved, moved.size, limit) == under(numbers, numbers.size, limit)

  counting.under_is_a_count(moved, moved.size, limit)
  keeps_every_item(numbers, moved, places)
}

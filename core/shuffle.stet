// Lists that have each of their own indexes once, as ranks and places do. None of this is ever run.
import ./counting { under }

pub spec fn is_shuffle(numbers: [Int]) -> Bool {
  opaque

  claim if result {
    every number in numbers { 0 <= number < numbers.size }
  }

  every at, number in numbers {
    0 <= number < numbers.size and every earlier in 0..at { numbers[earlier] != number }
  }
}

pub spec fn index_of(numbers: [Int], number: Int) -> Int {
  opaque

  numbers.find_where(each => each == number) else 0
}

pub proof fn has_number(numbers: [Int], number: Int) {
  require is_shuffle(numbers), 0 <= number < numbers.size
  claim 0 <= index_of(numbers, number) < numbers.size
    and numbers[index_of(numbers, number)] == number
  claim every at, each in numbers { each != number or at == index_of(numbers, number) }

  unfold is_shuffle(numbers)
  unfold index_of(numbers, number)
  pigeonhole_in_range(numbers, each => each, 0, numbers.size)
}

pub proof fn occurs_once(numbers: [Int], end: Int, number: Int) {
  require is_shuffle(numbers), 0 <= end <= numbers.size
  claim under(numbers, end, number + 1) - under(numbers, end, number)
    == Int(0 <= number < numbers.size and index_of(numbers, number) < end)

  if 0 <= number < numbers.size { has_number(numbers, number) }
  if end > 0 { occurs_once(numbers, end - 1, number) }
}

pub proof fn all_under(numbers: [Int], limit: Int) {
  require is_shuffle(numbers), limit >= 0
  claim under(numbers, numbers.size, limit) == min(limit, numbers.size)

  if limit == 0 {
    counting.none_under(numbers, numbers.size, 0)
  } else {
    all_under(numbers, limit - 1)
    occurs_once(numbers, numbers.size, limit - 1)
  }
}

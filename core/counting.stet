// What the claims count, in lists and in masks. None of this is ever run.
import masks

// How many of the numbers before the index `end` are less than `limit`.
pub spec fn under(numbers: [Int], end: Int, limit: Int) -> Int {
  claim 0 <= result <= max(end, 0)

  if end <= 0 { return 0 }
  under(numbers, end - 1, limit) + Int(end <= numbers.size and numbers[end - 1] < limit)
}

pub proof fn between_grows(numbers: [Int], start: Int, end: Int, low: Int, high: Int) {
  require 0 <= start <= end, low <= high
  claim under(numbers, start, high) - under(numbers, start, low)
    <= under(numbers, end, high) - under(numbers, end, low)

  if start < end { between_grows(numbers, start, end - 1, low, high) }
}

pub proof fn none_under(numbers: [Int], end: Int, limit: Int) {
  require every number in numbers { number >= limit }
  claim under(numbers, end, limit) == 0

  if end > 0 { none_under(numbers, end - 1, limit) }
}

// How many of the bits before `end` are set.
pub spec fn ones_before(mask: u64, end: Int) -> Int {
  claim 0 <= result <= max(end, 0)

  if end <= 0 { 0 } else { ones_before(mask, end - 1) + Int(has_bit(mask, end - 1)) }
}

pub proof fn ones_are_counted(mask: u64) { claim mask.count_ones() == ones_before(mask, 64) }

pub proof fn clears_one(mask: u64) {
  require mask != 0
  claim masks.clear_first_set_bit(mask).count_ones() == mask.count_ones() - 1
}

pub proof fn count_of_is_a_step(numbers: [Int], end: Int, number: Int) {
  require 0 <= end <= numbers.size
  claim numbers[..end].count_of(number)
    == under(numbers, end, number + 1) - under(numbers, end, number)

  if end > 0 { count_of_is_a_step(numbers, end - 1, number) }
}

pub proof fn same_answers<A: Exact, B: Exact>(a: [A], f: fn(A) -> Bool, b: [B], g: fn(B) -> Bool) {
  require a.size == b.size, every at, item in a { f(item) == g(b[at]) }
  claim a.count(f) == b.count(g)

  if a.size > 0 { same_answers(a[..a.size - 1], f, b[..b.size - 1], g) }
}

pub proof fn under_is_a_count(numbers: [Int], end: Int, limit: Int) {
  require 0 <= end <= numbers.size
  claim under(numbers, end, limit) == numbers[..end].count(number => number < limit)

  if end > 0 { under_is_a_count(numbers, end - 1, limit) }
}

// In a sorted list, the numbers under a limit come first.
pub proof fn under_comes_first(numbers: [Int], end: Int, limit: Int) {
  require 0 <= end <= numbers.size
  require every at, number in numbers {
    every earlier in 0..at { numbers[earlier] <= number }
  }

  claim every at in 0..end { (numbers[at] < limit) == (at < under(numbers, end, limit)) }

  if end > 0 { under_comes_first(numbers, end - 1, limit) }
}

pub proof fn repeat_counts_twice(items: [Int], a: Int, b: Int) {
  require 0 <= a < b < items.size
  claim items[a] != items[b] or items.count_of(items[a]) >= 2
}

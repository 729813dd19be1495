part of bridges

spec fn section_count(digits: [u8], section: Int, limit: Int) -> Int {
  under(digits, section * section_size, limit)
}

spec fn block_count_of(digits: [u8], block: Int, limit: Int) -> Int {
  under(digits, block * block_size, limit) - section_count(digits, block / blocks_in_section, limit)
}

// The counts before the index `done` are right, and the others are still zero.
spec fn has_section_counts(rows: [Size], digits: [u8], row_size: Int, done: Int) -> Bool {
  every at, count in rows {
    count == if at < done { section_entry(digits, row_size, at) } else { 0 }
  }
}

spec fn has_block_counts(rows: [u16], digits: [u8], row_size: Int, done: Int) -> Bool {
  every at, count in rows {
    count == if at < done { block_entry(digits, row_size, at) } else { 0 }
  }
}

spec fn section_entry(digits: [u8], row_size: Int, at: Int) -> Int {
  opaque

  if row_size <= 0 { 0 } else { section_count(digits, at / row_size, at % row_size) }
}

spec fn block_entry(digits: [u8], row_size: Int, at: Int) -> Int {
  opaque

  if row_size <= 0 { 0 } else { block_count_of(digits, at / row_size, at % row_size) }
}

// A block's count and its section's add up to the count from the start of the layer.
proof fn entries_add_up(digits: [u8], row_size: Int, block: Int, limit: Int) {
  require block >= 0, 0 <= limit < row_size

  spec in_block = block_entry(digits, row_size, block * row_size + limit)
  spec in_section = section_entry(digits, row_size, block / blocks_in_section * row_size + limit)
  claim in_block + in_section == under(digits, block * block_size, limit)
  claim 0 <= in_block <= block % blocks_in_section * block_size
  claim if limit == 0 { in_block == 0 and in_section == 0 }
}

// Counts a mask of the entries from `first` up to `last` of a line, with digits from `low` to
// `high`.
pub proof fn mask_counts(
  digits: [u8],
  start: Int,
  mask: u64,
  first: Int,
  last: Int,
  low: Int,
  high: Int,
  end: Int,
) {
  require 0 <= start <= digits.size - line_size,
    0 <= first <= last <= line_size,
    0 <= end <= line_size
  require low <= high
  require every k in 0..line_size {
    has_bit(mask, k) == (first <= k < last and low <= digits[start + k] < high)
  }

  spec stop = start + max(first, min(end, last))
  claim counting.ones_before(mask, end)
    == under(digits, stop, high)
      - under(digits, stop, low)
      - (under(digits, start + first, high) - under(digits, start + first, low))

  if end > 0 {
    mask_counts(digits, start, mask, first, last, low, high, end - 1)
  }
}

// It says how often each digit comes before the index `end`.
spec fn is_tally(tally: [Int; 256], digits: [u8], end: Int) -> Bool {
  every digit, count in tally {
    count == under(digits, end, digit + 1) - under(digits, end, digit)
  }
}

// The bridges of fractional cascading, which lead from a position in one layer to the next layer.
//
// A textbook's tree stores a pointer to every child with each entry. They all follow from how many
// of the earlier entries go to each child. This stores those numbers only once in 128 entries, and
// counts the rest in one cache line, so a node can have 256 children for four bytes an entry.
part proofs/bridges

import masks
import ./counting { under }

// The number of digits in a cache line, and of bits in a mask.
pub const line_size = 64

const block_size = 2 * line_size

// The counts within a section fit in 16 bits.
const section_size = 1 << 16
const blocks_in_section = section_size / block_size

// A row has a count for each digit from 0 to the number of children: how many of the earlier
// entries have a smaller one. A section's row counts from the start of the layer, and a block's
// from the start of its section.
pub type Bridges {
  row_size: Int where 1 <= it <= 257 = 1,
  section_rows: List<Size> = [],
  block_rows: List<u16> = [],
}

// Every stored count is right for these digits, and there's one for each child.
pub spec fn Bridges.is_for(self, digits: [u8], child_count: Int) -> Bool {
  blocks = digits.size / block_size
  @row_size == child_count + 1
    and @section_rows.size == (blocks / blocks_in_section + 1) * @row_size
    and @block_rows.size == (blocks + 1) * @row_size
    and has_section_counts(@section_rows, digits, @row_size, @section_rows.size)
    and has_block_counts(@block_rows, digits, @row_size, @block_rows.size)
}

pub spec fn Bridges.child_count(self) -> Int { @row_size - 1 }

// Returns an entry's digit for each item, and then enough zeros for a search to read whole blocks.
pub inline fn padded_digits(size: Size, digit_at: fn(Size) -> u8) -> List<u8> {
  var digits = List.filled((size + 1).round_up(block_size), u8(0))
  for at, edit digit in digits[..size] { digit = digit_at(at) }
  digits
}

// An entry's digit says which child it goes to. They must come from `padded_digits`.
pub simd fn Bridges.new(digits: [u8], child_count: Size) -> Bridges {
  require digits.size % block_size == 0, child_count <= 256
  claim result.is_for(digits, child_count)

  (row_size, block_count) = (child_count + 1, digits.size / block_size)
  var section_rows = List<Size>.filled((block_count / blocks_in_section + 1) * row_size, 0)
  var block_rows = List.filled((block_count + 1) * row_size, u16(0))
  var tally = [0; 256]
  for block in 0..block_count + 1 {
    spec sections = (block + blocks_in_section - 1) / blocks_in_section
    spec end = block * block_size

    invariant has_section_counts(section_rows, digits, row_size, sections * row_size)
    invariant has_block_counts(block_rows, digits, row_size, block * row_size)
    invariant block > block_count or is_tally(tally, digits, end)

    edit section_row = section_rows.chunk(block / blocks_in_section, row_size)
    edit block_row = block_rows.chunk(block, row_size)
    var smaller = 0
    for digit in 0..child_count {
      spec filled = if block % blocks_in_section == 0 { digit + 1 } else { row_size }

      invariant has_section_counts(
        section_rows,
        digits,
        row_size,
        block / blocks_in_section * row_size + filled,
      )
      invariant has_block_counts(block_rows, digits, row_size, block * row_size + digit + 1)
      invariant smaller == under(digits, end, digit)

      proof entries_add_up(digits, row_size, block, digit + 1)
      smaller += tally[digit]
      if block % blocks_in_section == 0 { section_row[digit + 1] = smaller }
      block_row[digit + 1] = u16(smaller - section_row[digit + 1])
    }

    for at, digit in digits[block * block_size..].first_items(block_size) {
      invariant is_tally(tally, digits, end + at)

      tally[Int(digit)] += 1
    }
  }

  Bridges { row_size, section_rows, block_rows }
}

// A leaf has no children to lead to.
pub fn Bridges.for_leaves() -> Bridges { Bridges {} }

// Counts the entries before a position whose digit is less than `digit`, and those whose digit is
// equal to it.
pub inline fn Bridges.count_before(self, digits: [u8], position: Size, digit: u8) -> (Int, Int) {
  claim if @is_for(digits, @child_count()) and digit < @child_count() {
    result.0 == under(digits, position, digit)
      and result.0 + result.1 == under(digits, position, digit + 1)
  }

  block = nearest_block(position)
  section_row = @section_rows[block / blocks_in_section * @row_size + digit..][..2]
  block_row = @block_rows[block * @row_size + digit..][..2]
  stored_less = section_row[0] + block_row[0]
  stored_equal = section_row[1] + block_row[1] - stored_less
  proof if digit < @child_count() {
    entries_add_up(digits, @row_size, block, digit)
    entries_add_up(digits, @row_size, block, digit + 1)
  }

  (less, equal) = count_from_row(digits, position, digit)
  (stored_less + less, stored_equal + equal)
}

// The nearest row is at one end of the position's line. If that's the far end, it has counted the
// entries from the position on, so the results are negative.
inline fn count_from_row(digits: [u8], position: Size, digit: u8) -> (Int, Int) {
  spec row = nearest_block(position) * block_size
  claim result.0 == under(digits, position, digit) - under(digits, row, digit)
  claim result.0 + result.1 == under(digits, position, digit + 1) - under(digits, row, digit + 1)

  line = digits.chunk(position / line_size, line_size)
  row_is_after = position / line_size % 2
  between = ((u64(1) << (position % line_size)) - 1) ^ (0 -% u64(row_is_after))
  less = masks.bitmask_x64(k => line[k] < digit) & between
  equal = masks.bitmask_x64(k => line[k] == digit) & between
  proof {
    (start, at) = (position / line_size * line_size, position % line_size)
    (first, last) = if row_is_after == 1 { (at, line_size) } else { (0, at) }

    mask_counts(digits, start, less, first, last, 0, digit, line_size)
    mask_counts(digits, start, equal, first, last, digit, digit + 1, line_size)
    counting.ones_are_counted(less)
    counting.none_under(digits, start + first, 0)
    counting.none_under(digits, start + last, 0)
  }

  sign = 1 - 2 * row_is_after
  (sign * less.count_ones(), sign * equal.count_ones())
}

// Asks for the memory that `count_before` will read. The position may be out of range.
pub inline fn Bridges.prefetch(self, digits: [u8], position: Size, digit: u8) {
  block = nearest_block(position)
  @block_rows.prefetch(block * @row_size + digit)
  @section_rows.prefetch(block / blocks_in_section * @row_size + digit)
  digits.prefetch(position)
}

// Guesses the second result of `count_before` from the sections' rows, which are few enough to be
// in the cache. It's close if the digit is spread evenly through the position's section. There's no
// guess in the last section, or beyond the layer's positions and digits.
pub inline fn Bridges.guess_equal_before(self, position: Size, digit: u8) -> Size? {
  if digit >= @row_size - 1 { return none }

  at = position / section_size * @row_size + digit
  rows = try @section_rows.slice(at, at + @row_size + 2)
  (earlier, later) = (rows[1] - rows[0], rows[@row_size + 1] - rows[@row_size])
  earlier + (later - earlier) * (position % section_size) / section_size
}

inline fn nearest_block(position: Size) -> Size { (position + line_size) / block_size }

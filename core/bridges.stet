// The bridges of fractional cascading, which lead from a position in one layer to the next layer.
//
// A textbook's tree stores a pointer to every child with each entry. They all follow from how many
// of the earlier entries go to each child. This stores those numbers only once in 128 entries, and
// counts the rest in one cache line, so a node can have 256 children for four bytes an entry.
import masks

// The number of digits in a cache line, and of bits in a mask.
pub const line_size = 64

const block_size = 2 * line_size

// The counts within a section fit in 16 bits.
const section_size = 1 << 16
const blocks_in_section = section_size / block_size

// A row has a count for each digit from 0 to the number of children: how many of the earlier
// entries have a smaller one. A section's row counts from the start of the layer, and a block's
// from the start of its section.
pub type Bridges {
  row_size: Int where 1 <= it <= 257 = 1,
  section_rows: List<Size> = [],
  block_rows: List<u16> = [],
}

// Returns an entry's digit for each item, and then enough zeros for a search to read whole blocks.
pub inline fn padded_digits(size: Size, digit_at: fn(Size) -> u8) -> List<u8> {
  var digits = List.filled((size + 1).round_up(block_size), u8(0))
  for at, edit digit in digits[..size] { digit = digit_at(at) }
  digits
}

// An entry's digit says which child it goes to. They must come from `padded_digits`.
pub simd fn Bridges.new(digits: [u8], child_count: Size) -> Bridges {
  require digits.size % block_size == 0, child_count <= 256

  (row_size, block_count) = (child_count + 1, digits.size / block_size)
  var section_rows = List<Size>.filled((block_count / blocks_in_section + 1) * row_size, 0)
  var block_rows = List.filled((block_count + 1) * row_size, u16(0))
  var tally = [0; 256]
  for block in 0..=block_count {
    edit section_row = section_rows.chunk(block / blocks_in_section, row_size)
    edit block_row = block_rows.chunk(block, row_size)
    var smaller = 0
    for digit in 0..child_count {
      smaller += tally[digit]
      if block % blocks_in_section == 0 { section_row[digit + 1] = smaller }
      block_row[digit + 1] = u16(smaller - section_row[digit + 1])
    }

    for digit in digits[block * block_size..].first_items(block_size) { tally[Int(digit)] += 1 }
  }

  Bridges { row_size, section_rows, block_rows }
}

// A leaf has no children to lead to.
pub fn Bridges.for_leaves() -> Bridges { Bridges {} }

// Counts the entries before a position whose digit is less than `digit`, and those whose digit is
// equal to it.
pub inline fn Bridges.count_before(self, digits: [u8], position: Size, digit: u8) -> (Int, Int) {
  block = nearest_block(position)
  section_row = @section_rows[block / blocks_in_section * @row_size + digit..][..2]
  block_row = @block_rows[block * @row_size + digit..][..2]
  stored_less = section_row[0] + block_row[0]
  stored_equal = section_row[1] + block_row[1] - stored_less

  // The row is at one end of the position's line. If that's the far end, it has counted the entries
  // from the position on, so those are taken off.
  line = digits.chunk(position / line_size, line_size)
  row_is_after = position / line_size % 2
  between = ((u64(1) << (position % line_size)) - 1) ^ (0 -% u64(row_is_after))
  less = (masks.bitmask_x64(k => line[k] < digit) & between).count_ones()
  equal = (masks.bitmask_x64(k => line[k] == digit) & between).count_ones()
  sign = 1 - 2 * row_is_after
  (stored_less + sign * less, stored_equal + sign * equal)
}

// Asks for the memory that `count_before` will read. The position may be out of range.
pub inline fn Bridges.prefetch(self, digits: [u8], position: Size, digit: u8) {
  block = nearest_block(position)
  @block_rows.prefetch(block * @row_size + digit)
  @section_rows.prefetch(block / blocks_in_section * @row_size + digit)
  digits.prefetch(position)
}

// Guesses the second result of `count_before` from the sections' rows, which are few enough to be
// in the cache. It's close if the digit is spread evenly through the position's section. There's no
// guess in the last section, or beyond the layer's positions and digits.
pub inline fn Bridges.guess_equal_before(self, position: Size, digit: u8) -> Size? {
  if digit >= @row_size - 1 { return none }

  at = position / section_size * @row_size + digit
  rows = try @section_rows.slice(at, at + @row_size + 2)
  (earlier, later) = (rows[1] - rows[0], rows[@row_size + 1] - rows[@row_size])
  earlier + (later - earlier) * (position % section_size) / section_size
}

inline fn nearest_block(position: Size) -> Size { (position + line_size) / block_size }

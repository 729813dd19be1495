// The bridges of fractional cascading, which lead from a position in one layer to the next layer.
//
// A textbook's tree stores a pointer to every child with each entry. They all follow from how many
// of the earlier entries go to each child. This stores those numbers only once in 256 entries, and
// counts the rest with a few vector instructions, so a node can have 256 children for three bytes
// an entry.
import masks

const block_size = 256
const half_block = block_size / 2

// The counts within a section fit in 16 bits.
const blocks_in_section = 256

// A row has a count for each digit from 0 to the number of children: how many of the earlier
// entries have a smaller one. A section's row counts from the start of the layer, and a block's
// from the start of its section.
pub type Bridges { row_size: Size, section_rows: List<Int>, block_rows: List<u16> }

// Returns an entry's digit for each item, and then enough zeros for a search to read whole blocks.
pub inline fn padded_digits(size: Size, digit_at: fn(Size) -> u8) -> List<u8> {
  var digits = List.filled((size + 1).round_up(block_size), u8(0))
  for at, edit digit in digits[..size] { digit = digit_at(at) }
  digits
}

// An entry's digit says which child it goes to. They must come from `padded_digits`.
pub simd fn Bridges.new(digits: [u8], child_count: Size) -> Bridges {
  require digits.size % block_size == 0, child_count <= 256

  (row_size, block_count) = (child_count + 1, digits.size / block_size)
  var section_rows = List.filled((block_count / blocks_in_section + 1) * row_size, 0)
  var block_rows = List.filled((block_count + 1) * row_size, u16(0))
  var tally = [0; 256]
  for block in 0..=block_count {
    edit section_row = section_rows.chunk(block / blocks_in_section, row_size)
    edit block_row = block_rows.chunk(block, row_size)
    var smaller = 0
    for digit in 0..child_count {
      smaller += tally[digit]
      if block % blocks_in_section == 0 { section_row[digit + 1] = smaller }
      block_row[digit + 1] = u16(smaller - section_row[digit + 1])
    }

    for digit in digits[block * block_size..].first_items(block_size) { tally[Int(digit)] += 1 }
  }

  Bridges { row_size, section_rows, block_rows }
}

// Counts the entries before a position whose digit is less than `digit`, and those whose digit is
// equal to it.
pub inline fn Bridges.count_before(self, digits: [u8], position: Size, digit: u8) -> (Int, Int) {
  block = nearest_block(position)
  section_row = @section_rows[block / blocks_in_section * @row_size + digit..][..2]
  block_row = @block_rows[block * @row_size + digit..][..2]
  stored_less = section_row[0] + block_row[0]
  stored_equal = section_row[1] + block_row[1] - stored_less

  // The row is at one end of this half of a block. If that's the far end, it counts the whole half.
  half = digits.chunk(position / half_block, half_block)
  row_is_after = position / half_block % 2
  var less = 0, equal = 0
  for start in 0..half_block by 64 {
    earlier = first_bits((position % half_block - start).clamp(0, 64))
    between = earlier ^ (0 -% u64(row_is_after))
    less += (masks.bitmask_x64(k => half[start + k] < digit) & between).count_ones()
    equal += (masks.bitmask_x64(k => half[start + k] == digit) & between).count_ones()
  }

  sign = 1 - 2 * row_is_after
  (stored_less + sign * less, stored_equal + sign * equal)
}

inline fn nearest_block(position: Size) -> Size { (position + half_block) / block_size }

// Returns a mask with its lowest bits set.
pub inline fn first_bits(count: Int) -> u64 {
  require 0 <= count <= 64

  ((u64(1) << (count % 64)) - 1) | (0 -% u64(count / 64))
}

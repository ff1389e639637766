// Writes numbers in decimal, eight digits at a time.

// The most digits that an Int has.
pub const max_size = 19

const group = 100_000_000

// Writes a number at `at`, and returns its end. Up to seven bytes after that are overwritten too.
pub inline fn put(number: Int, edit out: [u8], at: Size) -> Size {
  require number >= 0

  if number < group { return put_short(number, edit out, at) }
  high = number / group
  middle = if high < group {
    put_short(high, edit out, at)
  } else {
    put_eight(high % group, edit out, put_short(high / group, edit out, at))
  }

  put_eight(number % group, edit out, middle)
}

type Group = Int where 0 <= it < group

const zeros: u64 = 0x3030_3030_3030_3030

inline fn put_short(number: Group, edit out: [u8], at: Size) -> Size {
  digits = digits_of(number)
  leading_zeros = min(digits.trailing_zeros() / 8, 7)
  out.store_le64(at, (digits | zeros) >> (8 * leading_zeros))
  at + 8 - leading_zeros
}

inline fn put_eight(number: Group, edit out: [u8], at: Size) -> Size {
  out.store_le64(at, digits_of(number) | zeros)
  at + 8
}

// Returns a digit in each byte, with the first in the lowest. Each step halves all the numbers in
// the word at once, and divides by multiplying.
inline fn digits_of(number: Group) -> u64 {
  fours = u64(number / 10_000) | (u64(number % 10_000) << 32)
  hundreds = ((fours * 10_486) >> 20) & 0x0000_007f_0000_007f
  pairs = hundreds | ((fours - hundreds * 100) << 16)
  tens = ((pairs * 103) >> 10) & 0x000f_000f_000f_000f
  tens | ((pairs - tens * 10) << 8)
}

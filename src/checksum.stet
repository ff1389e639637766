// Joins the CRC-32Cs of pieces, so that the cores can each check a piece of one file.
//
// A CRC is a polynomial over the bits, with x^0 at the top of its word. Adding a byte after the
// data multiplies the data's share of the CRC by x^8.

part proofs/checksum

import crc { Crc }

const modulus: u32 = 0x82f6_3b78
const one: u32 = 1 << 31

// The nth square is x^(8 * 2^n).
type Powers { squares: List<u32> }
  claim @squares.size == 64 and every n in 0..64 { @squares[n] == shifted_by(one, 8 * (1 << n)) }

const powers: Powers = Powers()

// Returns the CRC-32C of two pieces, end to end, given that of each.
pub fn join(first: u32, second: u32, second_size: Size) -> u32 {
  claim every data: List<u8> {
    if data.size == second_size and second == crc.crc32c_of(0, data) {
      result == crc.crc32c_of(first, data)
    }
  } by {
    start_shifts(first, data)
  }

  var shifted = first
  for bit in 0..u64(second_size).bit_width() {
    invariant shifted == shifted_by(first, 8 * (second_size & ((1 << bit) - 1)))

    spec done = second_size & ((1 << bit) - 1)
    prove second_size & ((1 << (bit + 1)) - 1)
      == done + if (second_size >> bit) & 1 == 1 { 1 << bit } else { 0 } by bits
    proof crc.shift_bits_add(first, modulus, 8 * done, 8 * (1 << bit))
    if (second_size >> bit) & 1 == 1 { shifted = powers.multiply(shifted, bit) }
  }

  shifted ^ second
}

fn Powers.multiply(self, value: u32, n: Size) -> u32 {
  claim result == shifted_by(value, 8 * (1 << n))

  proof product_with_power(value, 8 * (1 << n))
  multiply(value, @squares[n])
}

fn multiply(a: u32, b: u32) -> u32 {
  claim result == product_of(a, b, 32)

  var product = u32(0), term = b
  for bit in reverse 0..32 {
    invariant product == product_of(a, b, 32 - bit) and term == shifted_by(b, 32 - bit)

    product ^= term * ((a >> bit) & 1)
    term = (term >> 1) ^ (modulus * (term & 1))
  }

  product
}

fn Powers.new() -> Powers {
  proof power_is_bit(8)
  var squares: List<u32> = [one >> 8]
  for n in 0..63 {
    proof product_with_power(squares[n], 8 * (1 << n))
    proof crc.shift_bits_add(one, modulus, 8 * (1 << n), 8 * (1 << n))
    squares.push(multiply(squares[n], squares[n]))
  }

  Powers { squares }
}

// A checksum can be carried on from one piece to the next.
pub proof fn carries_on(data: [u8], start: Int, middle: Int, end: Int) {
  require 0 <= start <= middle <= end <= data.size
  claim crc.crc32c_of(crc.crc32c_of(0, data[start..middle]), data[middle..end])
    == crc.crc32c_of(0, data[start..end])
}

// Joins the CRC-32Cs of pieces, so that the cores can each check a piece of one file.
//
// A CRC is a polynomial over the bits, with x^0 at the top of its word. Adding a byte after the
// data multiplies the data's share of the CRC by x^8.

const modulus: u32 = 0x82f6_3b78

// The nth is x^(8 * 2^n).
const powers: List<u32> = squares_of(u32(1) << (31 - 8))

// Returns the CRC-32C of two pieces, end to end, given that of each.
pub fn join(first: u32, second: u32, second_size: Size) -> u32 {
  var shifted = first
  for bit in 0..u64(second_size).bit_width() {
    if (second_size >> bit) & 1 == 1 { shifted = multiply(shifted, powers[bit]) }
  }

  shifted ^ second
}

fn multiply(a: u32, b: u32) -> u32 {
  var product = u32(0), term = b
  for bit in reverse 0..32 {
    product ^= term * ((a >> bit) & 1)
    term = (term >> 1) ^ (modulus * (term & 1))
  }

  product
}

fn squares_of(first: u32) -> List<u32> {
  var squares: List<u32> = [first]
  for n in 0..63 { squares.push(multiply(squares[n], squares[n])) }
  squares
}

// Why `join` is right. A CRC's register is linear in its start, and n steps with no input multiply
// it by x^n.

part of checksum

// Multiplies by x^n.
spec fn shifted_by(value: u32, n: Int) -> u32 { Crc.shift_bits(value, modulus, n) }

// Multiplies `b` by the lowest `terms` terms of `a`.
spec fn product_of(a: u32, b: u32, terms: Int) -> u32 {
  require terms <= 32
  decreases terms

  if terms <= 0 { return 0 }
  earlier = product_of(a, b, terms - 1)
  if (a >> (32 - terms)) & 1 == 1 { earlier ^ shifted_by(b, terms - 1) } else { earlier }
}

proof fn product_shifts(a: u32, b: u32, terms: Int, n: Int) {
  require 0 <= terms <= 32, n >= 0
  claim product_of(a, shifted_by(b, n), terms) == shifted_by(product_of(a, b, terms), n)
  decreases terms

  crc.shift_bits_zero(modulus, n)
  if terms > 0 {
    product_shifts(a, b, terms - 1, n)
    crc.shift_bits_xor(product_of(a, b, terms - 1), shifted_by(b, terms - 1), modulus, n)
    crc.shift_bits_add(b, modulus, n, terms - 1)
    crc.shift_bits_add(b, modulus, terms - 1, n)
  }
}

proof fn power_is_bit(n: Int) {
  require 0 <= n < 32
  claim shifted_by(one, n) == one >> n
  decreases n

  if n > 0 { power_is_bit(n - 1) }
}

spec fn lowest_terms(a: u32, terms: Int) -> u32 {
  require 0 <= terms <= 32

  a & ~u32.wrap(u64(0xffff_ffff) >> terms)
}

proof fn product_with_one(a: u32, terms: Int) {
  require 0 <= terms <= 32
  claim product_of(a, one, terms) == lowest_terms(a, terms)
  decreases terms

  if terms > 0 {
    product_with_one(a, terms - 1)
    power_is_bit(terms - 1)
  }
}

proof fn product_with_power(a: u32, n: Int) {
  require n >= 0
  claim product_of(a, shifted_by(one, n), 32) == shifted_by(a, n)

  product_shifts(a, one, 32, n)
  product_with_one(a, 32)
}

proof fn registers_differ(a: u32, b: u32, data: [u8], n: Int) {
  require 0 <= n <= data.size
  claim Crc.register_after(a, modulus, data, n) ^ Crc.register_after(b, modulus, data, n)
    == shifted_by(a ^ b, 8 * n)
  decreases n

  if n > 0 {
    registers_differ(a, b, data, n - 1)
    x = Crc.register_after(a, modulus, data, n - 1)
    y = Crc.register_after(b, modulus, data, n - 1)
    byte = u32(data[n - 1])
    crc.shift_bits_xor(x ^ byte, y ^ byte, modulus, 8)
    crc.shift_bits_add(a ^ b, modulus, 8 * (n - 1), 8)
  }
}

proof fn start_shifts(first: u32, data: [u8]) {
  claim crc.crc32c_of(first, data) == shifted_by(first, 8 * data.size) ^ crc.crc32c_of(0, data)

  registers_differ(~first, ~u32(0), data, data.size)
  prove ~first ^ ~u32(0) == first by bits
}

// Why an amount that's read in one word is the one that `parse` reads.

part of money

spec fn is_guess(cell: [u8], cents: Int) -> Bool { cents == unusual or is_read_as(cell, cents) }

spec fn are_digits(word: u64) -> Bool {
  every k in 0..8 { byte_of(word, k) < 10 }
}

spec fn value_of_bytes(word: u64, count: Int) -> Int {
  require count <= 8
  decreases count

  if count <= 0 {
    0
  } else {
    10 * value_of_bytes(word, count - 1) + byte_of(word, count - 1)
  }
}

proof fn digits_are_few(digits: [u8]) {
  require digits.size <= 8, every digit in digits { digit is '0'..='9' }
  claim value_of_digits(digits, 10) < match digits.size {
    0 => 1
    1 => 10
    2 => 100
    3 => 1000
    4 => 10_000
    5 => 100_000
    6 => 1_000_000
    7 => 10_000_000
    else => 100_000_000
  }

  decreases digits.size

  if digits.size > 0 { digits_are_few(digits[..digits.size - 1]) }
}

// Whether a word has these characters as digits, after enough zeros to fill it.
spec fn ends_with_digits(word: u64, text: [u8]) -> Bool {
  zeros = 8 - text.size
  zeros >= 0 and every k in 0..8 {
    byte_of(word, k) == if k < zeros { 0 } else { text[k - zeros] ^ '0' }
  }
}

proof fn word_has_value(word: u64, text: [u8], count: Int) {
  require ends_with_digits(word, text), 0 <= count <= 8
  require every digit in text { digit is '0'..='9' }
  claim value_of_bytes(word, count) == value_of_digits(text[..max(count - (8 - text.size), 0)], 10)
  decreases count

  if count > 0 {
    word_has_value(word, text, count - 1)
    at = count - 1 - (8 - text.size)
    if at >= 0 { digit_is_low_half(text[at]) }
  }
}

proof fn digit_is_low_half(byte: u8) {
  claim (byte ^ '0' < 10) == (byte is '0'..='9') by bits
  claim if byte is '0'..='9' { byte ^ '0' == byte - '0' } by bits
}

spec fn digits_in(eight: u64, count: Int) -> u64 {
  (eight ^ 0x3030_3030_3030_3030) <<% ((8 * (8 - count)) & 63)
}

proof fn shift_moves_byte(eight: u64, count: Int, k: Int) {
  require 1 <= count <= 8, 0 <= k < 8
  claim byte_of(digits_in(eight, count), k)
    == if k < 8 - count { 0 } else { byte_of(eight, k - (8 - count)) ^ '0' } by bits
}

proof fn dollars_are_right(text: [u8], first: Int, count: Int) {
  require 0 <= first, first + 8 <= text.size, 1 <= count <= 8

  spec word = digits_in(text.load_le64(first), count)

  require are_digits(word)

  claim every at in first..first + count { text[at] is '0'..='9' }
  claim value_of_bytes(word, 8) == value_of_digits(text[first..first + count], 10)

  loaded_word_has_bytes(text, first)
  prove every k in 0..8 {
    byte_of(word, k) == if k < 8 - count { 0 } else { text[first + k - (8 - count)] ^ '0' }
  } by {
    shift_moves_byte(text.load_le64(first), count, k)
  }

  prove every at in first..first + count { text[at] is '0'..='9' } by {
    digit_is_low_half(text[at])
  }

  word_has_value(word, text[first..first + count], 8)
}

// Whether `pick_bytes` gives these words for an amount.
spec fn is_picked(text: [u8], size: Int, eight: u64, form: u64) -> Bool {
  first = Int(text.get(0) == '-')
  first + 8 <= text.size
    and eight == text.load_le64(first)
    and form >> 32 == size
    and (form >> 24) & 1 == first
    and if 3 <= size <= text.size {
      byte_of(form, 0) == text[size - 3]
        and byte_of(form, 1) == text[size - 2]
        and byte_of(form, 2) == text[size - 1]
    }
}

spec fn is_usual_in(eight: u64, form: u64, cents: Int) -> Bool {
  first = Int((form >> 24) & 1)
  count = Int(form >> 32) - first - 3
  word = digits_in(eight, count)
  size = 100 * value_of_bytes(word, 8)
    + 10 * (Int(byte_of(form, 1)) - '0')
    + (Int(byte_of(form, 2)) - '0')
  1 <= count <= 8
    and are_digits(word)
    and byte_of(form, 0) == '.'
    and byte_of(form, 1) is '0'..='9'
    and byte_of(form, 2) is '0'..='9'
    and cents == if first == 1 { -size } else { size }
}

proof fn usual_is_right(text: [u8], size: Int, eight: u64, form: u64, cents: Int) {
  require 0 <= size <= text.size,
    is_picked(text, size, eight, form),
    is_usual_in(eight, form, cents)
  claim is_read_as(text[..size], cents)

  first = Int(text[0] == '-')
  dollars_are_right(text, first, size - first - 3)
}

proof fn digits_are_read(number: Str, point: Int) {
  require point == number.size - 3, 1 <= point <= 8, number[point] == '.'
  require every at in 0..number.size { at == point or number[at] is '0'..='9' }
  claim Money.read(number) is some(amount)
    and amount.units
      == 100 * value_of_digits(number.bytes[..point], 10)
        + 10 * digit_of(number[point + 1])
        + digit_of(number[point + 2])

  prove number.bytes.find('.') == point
  prove value_of_digits(number.bytes[..point], 10) < 100_000_000 by {
    digits_are_few(number.bytes[..point])
  }
}

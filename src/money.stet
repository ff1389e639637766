part proofs/money

import cpu/simd512
import ./digits
import ./rows { Cell }

pub type Money = Decimal(2)

// Reads an amount as budgets write it: 1234.5, -1,234.50, $1,234.50, or (1,234.50) for a negative
// one. Returns none for anything else, and for a fraction of a cent.
pub fn parse(text: Str) -> Money? {
  claim if is_usual(text.bytes) {
    result is some(amount) and amount.units == cents_of(text.bytes)
  }

  (is_negative, unsigned) = cut_sign(text.trim())
  number = unsigned.trim_prefix("$")
  prove if is_usual(text.bytes) { text.trim() == text }
  prove if is_usual(text.bytes) {
    not number.has(',') and Money.read(number)?.units == cents_of(text.bytes).abs()
  } by {
    digits_are_read(number, number.size - 3)
  }

  // This also refuses an exponent, which shows that a spreadsheet has already rounded the amount.
  if not number.bytes.all(byte => byte is '0'..='9' | '.' | ',') { return none }
  amount = try if number.has(',') { read_grouped(number) } else { Money.read(number) }
  if is_negative { -amount } else { amount }
}

// The usual form is any minus sign, one to eight digits, a point and two more digits.
spec fn is_usual(text: [u8]) -> Bool {
  (first, point) = (Int(text.get(0) == '-'), text.size - 3)
  1 <= point - first <= 8
    and text[point] == '.'
    and every at in first..text.size { at == point or text[at] is '0'..='9' }
}

spec fn cents_of(text: [u8]) -> Int {
  require is_usual(text)

  (first, point) = (Int(text[0] == '-'), text.size - 3)
  size = 100 * value_of_digits(text[first..point], 10)
    + 10 * (Int(text[point + 1]) - '0')
    + (Int(text[point + 2]) - '0')
  if first == 1 { -size } else { size }
}

fn cut_sign(text: Str) -> (Bool, Str) {
  if text.strip_prefix("(")?.strip_suffix(")") is some(inside) { return (true, inside) }
  if text.strip_prefix("-") is some(rest) { return (true, rest) }
  (false, text.trim_prefix("+"))
}

// Commas have to mark thousands, so that a decimal comma, as in 12,50, isn't read as 1,250.
fn read_grouped(number: Str) -> Money? {
  digits = number.replace(",", "")
  if number.starts_with("0") or digits.with_commas() != number { none } else { Money.read(digits) }
}

// Whether `parse` gives these cents for a cell.
pub spec fn is_read_as(cell: [u8], cents: Int) -> Bool {
  every text: Text {
    if text.bytes == rows.unquoted(cell) and parse(text) returns amount { amount?.units == cents }
  }
}

// Reads some cells of a stretch as cents. Returns none if `parse` would refuse one.
pub simd fn parse_all(window: [u8], cells: [Cell]) -> List<Int>? {
  require window.size == rows.window_size

  claim if result is some(amounts) {
    amounts.size == cells.size
      and every row, cell in cells { is_read_as(cell.within(window), amounts[row]) }
  }

  simd512.enable()

  // One loop picks out each amount's bytes, so that the next can work on several amounts at once.
  var eights = List.filled(cells.size, u64(0)), forms = List.filled(cells.size, u64(0))
  for row, cell in cells {
    invariant every done in 0..row {
      is_picked(window[cells[done].start..], cells[done].size, eights[done], forms[done])
    }

    (eights[row], forms[row]) = pick_bytes(window[cell.start..], cell.size)
  }

  var amounts = List.filled(cells.size, 0), least = 0
  for row in 0..cells.size {
    invariant every done in 0..row {
      amounts[done] >= least and is_guess(cells[done].within(window), amounts[done])
    }

    amounts[row] = usual_cents(eights[row], forms[row])
    prove is_guess(cells[row].within(window), amounts[row]) by {
      if amounts[row] != unusual {
        usual_is_right(
          window[cells[row].start..],
          cells[row].size,
          eights[row],
          forms[row],
          amounts[row],
        )
      }
    }

    least = min(least, amounts[row])
  }

  if least == unusual {
    for row, cell in cells {
      invariant every done in 0..row { is_read_as(cells[done].within(window), amounts[done]) }

      if amounts[row] == unusual {
        amounts[row] = (try parse(rows.cell_text(window[cell.start..][..cell.size]))).units
      }
    }
  }

  amounts
}

// Returns the eight bytes after any minus sign, and a word whose bytes are the amount's last three,
// whether it has that sign, and its size.
inline fn pick_bytes(text: [u8], size: u16) -> (u64, u64) {
  claim is_picked(text, size, result.0, result.1)

  sign_size = u64(Int(text[0] == '-'))
  last_three = u64(text.load_le32(max(Int(size) - 3, 0))) & 0xff_ffff
  (text.load_le64(Int(sign_size)), last_three | (sign_size << 24) | (u64(size) << 32))
}

const unusual = Int.min_value()

// Reads the usual form: any minus sign, one to eight digits, a point and two more digits. The
// digits before the point are checked and added up in one word.
inline fn usual_cents(first_eight: u64, form: u64) -> Int {
  claim result == unusual or is_usual_in(first_eight, form, result)

  sign_size = Int((form >> 24) & 1)
  digit_count = Int(form >> 32) - sign_size - 3
  dollar_digits = (first_eight ^ 0x3030_3030_3030_3030) <<% ((8 * (8 - digit_count)) & 63)
  point_and_cents = (form ^ 0x30_302e) & 0xff_ffff
  is_right = (1 <= digit_count)
    & (digit_count <= 8)
    & (point_and_cents & 0xff == 0)
    & (non_digits(dollar_digits) | non_digits(point_and_cents) == 0)

  prove if is_right {
    byte_of(form, 0) == '.' and byte_of(form, 1) is '0'..='9' and byte_of(form, 2) is '0'..='9'
  } by bits

  prove if is_right {
    (point_and_cents >> 8) & 0xff == byte_of(form, 1) - '0'
      and point_and_cents >> 16 == byte_of(form, 2) - '0'
  } by bits

  dollars = value_of_eight(dollar_digits)
  cents = dollars * 100 + Int((point_and_cents >> 8) & 0xff) * 10 + Int(point_and_cents >> 16)
  if not is_right { unusual } else if sign_size == 1 { -cents } else { cents }
}

// Takes a digit in each byte, with the first in the lowest.
inline fn value_of_eight(digits: u64) -> Int {
  claim if are_digits(digits) { result == value_of_bytes(digits, 8) }

  pairs = (digits *% 10 +% (digits >> 8)) & 0x00ff_00ff_00ff_00ff

  // Each 16 bits now hold the value of two digits, and the next line does the same for four.
  prove if are_digits(digits) {
    every k in 0..4 {
      (pairs >> (16 * k)) & 0xffff == 10 * Int(byte_of(digits, 2 * k)) + byte_of(digits, 2 * k + 1)
    }
  } by bits

  fours = (pairs * 100 + (pairs >> 16)) & 0x0000_ffff_0000_ffff
  Int((fours & 0xffff) * 10_000 + (fours >> 32))
}

inline fn non_digits(word: u64) -> u64 {
  claim (result == 0) == are_digits(word) by bits

  (word | (word +% 0x0606_0606_0606_0606)) & 0xf0f0_f0f0_f0f0_f0f0
}

// Writes an amount as its `text` has it, in the way of `digits.put`.
pub inline fn put_cents(cents: Int, edit out: [u8], at: Size) -> Size {
  out[at] = '-'
  size = cents.abs()
  point = digits.put(size / 100, edit out, at + Int(cents < 0))
  edit fraction = out[point..point + 3]
  (fraction[0], fraction[1], fraction[2]) = ('.', '0' + u8(size / 10 % 10), '0' + u8(size % 10))
  point + 3
}

import cpu/simd512
import ./digits
import ./rows { Cell }

pub type Money = Decimal(2)

// Reads an amount as budgets write it: 1234.5, -1,234.50, $1,234.50, or (1,234.50) for a negative
// one. Returns none for anything else, and for a fraction of a cent.
pub fn parse(text: Str) -> Money? {
  (is_negative, unsigned) = cut_sign(text.trim())
  number = unsigned.trim_prefix("$")

  // This also refuses an exponent, which shows that a spreadsheet has already rounded the amount.
  if not number.bytes.all(byte => byte is '0'..='9' | '.' | ',') { return none }
  amount = try if number.has(',') { read_grouped(number) } else { Money.read(number) }
  if is_negative { -amount } else { amount }
}

fn cut_sign(text: Str) -> (Bool, Str) {
  if text.strip_prefix("(")?.strip_suffix(")") is some(inside) { return (true, inside) }
  if text.strip_prefix("-") is some(rest) { return (true, rest) }
  (false, text.trim_prefix("+"))
}

// Commas have to mark thousands, so that a decimal comma, as in 12,50, isn't read as 1,250.
fn read_grouped(number: Str) -> Money? {
  digits = number.replace(",", "")
  if number.starts_with("0") or digits.with_commas() != number { none } else { Money.read(digits) }
}

// Reads some cells of a stretch as cents. Returns none if `parse` would refuse one.
pub simd fn parse_all(window: [u8], cells: [Cell]) -> List<Int>? {
  require window.size == rows.window_size

  simd512.enable()

  // One loop picks out each amount's bytes, so that the next can work on several amounts at once.
  var eights = List.filled(cells.size, u64(0)), forms = List.filled(cells.size, u64(0))
  for row, cell in cells {
    (eights[row], forms[row]) = pick_bytes(window[cell.start..], cell.size)
  }

  var amounts = List.filled(cells.size, 0), least = 0
  for row in 0..cells.size {
    amounts[row] = usual_cents(eights[row], forms[row])
    least = min(least, amounts[row])
  }

  if least == unusual {
    for row, cell in cells {
      if amounts[row] == unusual {
        amounts[row] = (try parse(rows.cell_text(window[cell.start..][..cell.size]))).units
      }
    }
  }

  amounts
}

// Returns the eight bytes after any minus sign, and a word whose bytes are the amount's last three,
// whether it has that sign, and its size.
inline fn pick_bytes(text: [u8], size: u16) -> (u64, u64) {
  sign_size = u64(Int(text[0] == '-'))
  last_three = u64(text.load_le32(max(Int(size) - 3, 0))) & 0xff_ffff
  (text.load_le64(Int(sign_size)), last_three | (sign_size << 24) | (u64(size) << 32))
}

const unusual = Int.min_value()

// Reads the usual form: any minus sign, one to eight digits, a point and two more digits. The
// digits before the point are checked and added up in one word.
inline fn usual_cents(first_eight: u64, form: u64) -> Int {
  sign_size = Int((form >> 24) & 1)
  digit_count = Int(form >> 32) - sign_size - 3
  dollar_digits = (first_eight ^ 0x3030_3030_3030_3030) <<% ((8 * (8 - digit_count)) & 63)
  point_and_cents = (form ^ 0x30_302e) & 0xff_ffff
  is_usual = (1 <= digit_count)
    & (digit_count <= 8)
    & (point_and_cents & 0xff == 0)
    & (non_digits(dollar_digits) | non_digits(point_and_cents) == 0)

  pairs = (dollar_digits *% 10 +% (dollar_digits >> 8)) & 0x00ff_00ff_00ff_00ff
  fours = (pairs * 100 + (pairs >> 16)) & 0x0000_ffff_0000_ffff
  dollars = Int((fours & 0xffff) * 10_000 + (fours >> 32))
  cents = dollars * 100 + Int((point_and_cents >> 8) & 0xff) * 10 + Int(point_and_cents >> 16)
  if not is_usual { unusual } else if sign_size == 1 { -cents } else { cents }
}

// This is 0 just if every byte is less than 10.
inline fn non_digits(word: u64) -> u64 {
  (word | (word +% 0x0606_0606_0606_0606)) & 0xf0f0_f0f0_f0f0_f0f0
}

// Writes an amount as its `text` has it, in the way of `digits.put`.
pub inline fn put_cents(cents: Int, edit out: [u8], at: Size) -> Size {
  out[at] = '-'
  size = cents.abs()
  point = digits.put(size / 100, edit out, at + Int(cents < 0))
  edit fraction = out[point..point + 3]
  (fraction[0], fraction[1], fraction[2]) = ('.', '0' + u8(size / 10 % 10), '0' + u8(size % 10))
  point + 3
}

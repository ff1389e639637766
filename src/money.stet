pub type Money = Decimal(2)

// Reads an amount as budgets write it: 1234.5, -1,234.50, $1,234.50, or (1,234.50) for a negative
// one. Returns none for anything else, and for a fraction of a cent.
pub fn parse(text: Str) -> Money? {
  (is_negative, unsigned) = cut_sign(text.trim())
  number = unsigned.trim_prefix("$")

  // This also refuses an exponent, which shows that a spreadsheet has already rounded the amount.
  if not number.bytes.all(byte => byte is '0'..='9' | '.' | ',') { return none }
  amount = try if number.has(',') { read_grouped(number) } else { Money.read(number) }
  if is_negative { -amount } else { amount }
}

fn cut_sign(text: Str) -> (Bool, Str) {
  if text.strip_prefix("(")?.strip_suffix(")") is some(inside) { return (true, inside) }
  if text.strip_prefix("-") is some(rest) { return (true, rest) }
  (false, text.trim_prefix("+"))
}

// Commas have to mark thousands, so that a decimal comma, as in 12,50, isn't read as 1,250.
fn read_grouped(number: Str) -> Money? {
  digits = number.replace(",", "")
  if number.starts_with("0") or digits.with_commas() != number { none } else { Money.read(digits) }
}

// `parse_usual` may read this many bytes from an amount's start.
pub const usual_reach = 12

// Reads text[..size] as cents, if it has the usual form: any minus sign, up to eight digits, a
// point and two more digits. The digits before the point are checked and added up in one word.
pub inline fn parse_usual(text: [u8], size: Size) -> Int? {
  require text.size >= usual_reach

  sign_size = Int(text[0] == '-')
  digit_count = size - sign_size - 3
  if not (1 <= digit_count <= 8) or text[size - 3] != '.' { return none }

  each_byte = u64(0x0101_0101_0101_0101)
  digits = (text.load_le64(sign_size) ^ (each_byte * '0')) <<% (8 * (8 - digit_count))
  (tens, units) = (text[size - 2] ^ '0', text[size - 1] ^ '0')
  has_other = (digits | (digits +% each_byte * 6)) & (each_byte * 0xf0) != 0
  if has_other | (tens > 9) | (units > 9) { return none }

  pairs = (digits *% (10 << 8 | 1)) >> 8 & 0x00ff_00ff_00ff_00ff
  fours = (pairs *% (100 << 16 | 1)) >> 16 & 0x0000_ffff_0000_ffff
  dollars = Int((fours *% (10_000 << 32 | 1)) >> 32)
  (dollars * 100 + Int(tens) * 10 + units) * (1 - 2 * sign_size)
}

// Appends an amount as its `text` has it.
pub inline fn write_cents(edit out: List<u8>, cents: Int) {
  if cents < 0 { out.push('-') }
  size = cents.abs()
  out.extend_number(size / 100, 10)
  out.extend(['.', '0' + u8(size / 10 % 10), '0' + u8(size % 10)])
}

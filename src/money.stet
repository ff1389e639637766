pub type Money = Decimal(2)

// Reads an amount as budgets write it: 1234.5, -1,234.50, $1,234.50, or (1,234.50) for a negative
// one. Returns none for anything else, and for a fraction of a cent.
pub fn parse(text: Str) -> Money? {
  (is_negative, unsigned) = cut_sign(text.trim())
  number = unsigned.trim_prefix("$")

  // This also refuses an exponent, which shows that a spreadsheet has already rounded the amount.
  if not number.bytes.all(byte => byte is '0'..='9' | '.' | ',') { return none }
  amount = try if number.has(',') { read_grouped(number) } else { Money.read(number) }
  if is_negative { -amount } else { amount }
}

fn cut_sign(text: Str) -> (Bool, Str) {
  if text.strip_prefix("(")?.strip_suffix(")") is some(inside) { return (true, inside) }
  if text.strip_prefix("-") is some(rest) { return (true, rest) }
  (false, text.trim_prefix("+"))
}

// Commas have to mark thousands, so that a decimal comma, as in 12,50, isn't read as 1,250.
fn read_grouped(number: Str) -> Money? {
  digits = number.replace(",", "")
  if number.starts_with("0") or digits.with_commas() != number { none } else { Money.read(digits) }
}

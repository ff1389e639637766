test "an amount reads back however it's written" (cents: Int) {
  if cents == Int.min_value() { return }  // It has no positive twin, and is refused below.
  amount = Money.units(cents)
  expect parse(amount.text()) == amount
  expect parse(amount.text().with_commas()) == amount
  expect parse("(${amount.abs().text().with_commas()})") == -amount.abs()
}

test "an amount may have a sign, a dollar sign, commas or parentheses" {
  expect parse(each("1234.5", " +1234.50 ", "1234.500", "$1,234.50"))?.units == 123_450
  expect parse(each("-0.07", "-.07", "(0.07)", "-$0.07", "($0.07)"))?.units == -7
  expect parse("92233720368547758.07")?.units == Int.max_value()
}

test "what can't be read exactly is refused" {
  expect parse(each("", " ", "-", ".", "$", "()", "n/a", "1 000", "1.2.3", "5-")) is none
  expect parse(each("--5", "(-5)", "-(5)", "+-5", "(5", "5)", "$$5", "++5")) is none
}

test "nothing is rounded, and a decimal comma isn't taken for thousands" {
  expect parse(each("0.001", "1.23457E+11", "92233720368547758.08", "-92233720368547758.08"))
    is none
  expect parse(each("12,50", "1.234,50", "0,125", ",125", "1,", "1234,567", "1,,000", "1.000,000"))
    is none
}

fn usual(text: [u8]) -> Int? {
  (eight, form) = pick_bytes(concat([text, "9".repeat(9)]), u16(text.size))
  if usual_cents(eight, form) == unusual { none } else { usual_cents(eight, form) }
}

test "an amount of the usual form is read by the quick way" (cents: i32, shift: u8) {
  amount = Money.units(Int(cents) >> (shift % 32))
  expect usual(amount.text()) == amount.units
}

test "the quick way never disagrees, whichever byte is changed" {
  written =
    each("0.00", "-0.07", "007.500", "1234.56", "99999999.99", "-99999999.99", "123456789.00")
  for at in 0..written.size {
    for byte in 0..256 {
      var text = copy written.bytes
      text[at] = u8(byte)
      if usual(text) is some(cents) { expect parse(text.utf8_lossy())?.units == cents }
    }

    if usual(written[..at]) is some(cents) { expect parse(written[..at])?.units == cents }
  }
}

test "cents are written as an amount's text is" (cents: Int) {
  if cents == Int.min_value() { return }  // No budget that's accepted has this total.
  var out = [u8(0); 32]
  end = put_cents(cents, edit out, 1)
  expect out[1..end] == Money.units(cents).text().bytes
}

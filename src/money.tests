test "an amount reads back however it's written" (cents: Int) {
  if cents == Int.min_value() { return }  // It has no positive twin, and is refused below.
  amount = Money.units(cents)
  expect parse(amount.text()) == amount
  expect parse(amount.text().with_commas()) == amount
  expect parse("(${amount.abs().text().with_commas()})") == -amount.abs()
}

test "the usual spellings" {
  expect parse(each("1234.5", " +1234.50 ", "1234.500", "$1,234.50"))?.units == 123_450
  expect parse(each("-0.07", "-.07", "(0.07)", "-$0.07", "($0.07)"))?.units == -7
  expect parse("92233720368547758.07")?.units == Int.max_value()
}

test "what can't be read exactly is refused" {
  expect parse(each("", " ", "-", ".", "$", "()", "n/a", "1 000", "1.2.3", "5-")) is none
  expect parse(each("--5", "(-5)", "-(5)", "+-5", "(5", "5)", "$$5", "++5")) is none
}

test "nothing is rounded, and a decimal comma isn't taken for thousands" {
  expect parse(each("0.001", "1.23457E+11", "92233720368547758.08", "-92233720368547758.08"))
    is none
  expect parse(each("12,50", "1.234,50", "0,125", ",125", "1,", "1234,567", "1,,000", "1.000,000"))
    is none
}

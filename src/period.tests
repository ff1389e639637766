fn month_read(cell: Str) -> Text? { month_of(cell).map(month => month_text(month)) }

// Returns a period's first month and its last.
fn ends(typed: Str) -> Text? {
  months = (try Period.read(typed)).months
  "{month_text(Month(months.start))} {month_text(Month(months.end - 1))}"
}

test "a date is a day or a month, in the years 0001 to 9999" {
  expect month_read(each("2025-07-14", "2025-07", " 2025-07-31\t", "\u{a0}2025-07 ")) == "2025-07"
  expect month_read("0001-01-01") == "0001-01" and month_read("9999-12-31") == "9999-12"
}

test "any other cell isn't a date" {
  for cell in [
    "", " ", "2025", "2025-7", "2025-07-1", "25-07-14", "2025-00", "2025-13", "2025-07-00",
    "2025-07-", "0000-12", "0000-12-31", "10000-01", "+025-07", "-025-07", "2025-+7", "2025/07/14",
    "20250714", "2025 -07", "2025-07-14 09:30", "2025-07-14T00:00:00Z", "２０２５-07",
  ] {
    expect month_of(cell) is none
  }
}

test "a day has to exist" {
  (year, february) = each((2025, 28), (2024, 29), (2000, 29), (1900, 28))
  for before, days in [31, february, 31, 30, 31, 30, 31, 31, 30, 31, 30, 31] {
    month = "{year}-{(before + 1).zero_pad(2)}"
    expect month_read("{month}-{days}") == month and month_read("{month}-{days + 1}") is none
  }
}

test "a month reads back as it's printed" (month: Month) {
  expect month_of(month_text(month)) == month
}

test "a period runs from the start of A to the end of B" {
  expect ends("2025") == "2025-01 2025-12" and ends("2025-07") == "2025-07 2025-07"
  expect ends("2024-07..2025-06") == "2024-07 2025-06"
  expect ends("2025..2025-03") == "2025-01 2025-03" and ends("2025-12..2025") == "2025-12 2025-12"
  expect ends("0001..9999") == "0001-01 9999-12"
}

test "a malformed or backward period is refused" {
  for typed in [
    "", "25", "0000", "02025", "+2025", " 2025", "2025-7", "2025-13", "2025-07-14", "..", "2025..",
    "..2025", "2024...2025", "2024 .. 2025", "2023..2024..2025", "2025..2024", "2025-07..2025-06",
    "2025..2024-12",
  ] {
    expect Period.read(typed) is none
  }
}

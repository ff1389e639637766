test "a share is rounded to a tenth of a percent, whatever the signs" {
  expect share(2, 3) == "66.7%" and share(-2, -3) == "66.7%"
  expect share(-1, 200) == "-0.5%" and share(1, -200) == "-0.5%"
  expect share(-0.01, 1000) == "0.0%"
}

test "a total of zero has no shares, and a tiny one has huge ones" {
  expect share(5, 0) == "-"
  expect share(Money.units(1 << 62), 0.01) == "461168601842738790400.0%"
}

test "only the digits right after the point are decimal places" {
  expect not has_extra_places(each("1000", "1.", ".50", "1.00 ", "1.50e100", "1000e-3"))
  expect has_extra_places(each(".000", "1.005", " 1.000 ", "1.000e3"))
}

test "an amount reads back as it's printed" (cents: Int) {
  amount = Amount { money: Money.units(cents) }
  expect Amount.read("{amount}") == amount
}

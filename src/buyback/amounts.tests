data Options { amount: Amount<Money> }
Options is cli.Cli

data AskRow { ask: Ask }
AskRow is csv.Csv

test "only the digits right after the point are decimal places" {
  expect not has_extra_places(each("1000", "1.", ".50", "1.00 ", "1.50e100", "1000e-3"))
  expect has_extra_places(each(".000", "1.005", " 1.000 ", "1.000e3"))
}

test "an amount reads back as it's printed" (cents: Int) {
  money = Money.units(cents)
  expect cli.parse<Options>("test", ["--amount={money}"]).amount.value == money
}

test "an ask reads back as it's written" (price: Price?) {
  row = AskRow { ask: Ask { price } }
  var writer = csv.Writer.for_programs(',')
  writer.write_header<AskRow>()
  writer.write_record(row)
  expect csv.decode<AskRow>(writer.take_text(), ',') == [row]
}

test "ids sort as text, with their numbers by value" {
  ids = [
    "-", "0", "2", "9", "10", "10a", "A12", "B7", "a", "a9", "a10", "a10-2", "a10-11", "ab", "b",
  ]
  for i in 1..ids.size {
    expect (ids[i], natural_key(ids[i - 1]) < natural_key(ids[i])) == (ids[i], true)
  }
}

test "a number can be of any length, and its leading zeros don't count" {
  for digits in 1..600 {
    expect natural_key("9".repeat(digits)) < natural_key("1" + "0".repeat(digits))
  }

  expect natural_key("f007") == natural_key("f7")
}

test "ids that differ only in leading zeros go by their text" {
  expect sort_key("07") < sort_key("7") and sort_key("7") < sort_key("08")
}

test "numbered ids sort as their numbers do" (a: Size, b: Size) {
  expect (natural_key("f{a}") < natural_key("f{b}")) == (a < b)
}

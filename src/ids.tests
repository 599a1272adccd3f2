test "ids sort as text, with their numbers by value" {
  ids = [
    "-", "0", "2", "9", "10", "10a", "A12", "B7", "a", "a9", "a10", "a10-2", "a10-11", "ab", "b",
  ]
  for i in 1..ids.size {
    expect (ids[i], numbering(ids[i - 1]) < numbering(ids[i])) == (ids[i], true)
  }
}

test "a number can be of any length, and its leading zeros don't count" {
  for digits in 1..600 {
    expect numbering("9".repeat(digits)) < numbering("1" + "0".repeat(digits))
  }

  expect numbering("f007") == numbering("f7")
}

test "numbered ids sort as their numbers do" (a: Size, b: Size) {
  expect (numbering("f{a}") < numbering("f{b}")) == (a < b)
}

expect prorate([100, 300], 200) == [50, 150]
expect prorate([100, 300], 500) == [100, 300]
expect prorate([100, 0, 300], 0) == [0, 0, 0]
expect prorate([1, 1, 1], 2) == [0, 1, 1]
expect prorate([], 5) == []

expect share_of(100, 300, 200) == 66
expect share_of(100, 300, 400) == 100

test "products that don't fit in an Int are exact" {
  half = Int.max_value() / 2
  expect prorate([half, half], half - 1) == [half / 2, half / 2]
  expect share_of(half, 2 * half, half - 1) == half / 2
}

test "splitting a request changes nobody's total" (
  before: List<u8>,
  pieces: List<u8>,
  after: List<u8>,
  room: u8,
) {
  (first, last) = (before.size, before.size + pieces.size)
  split = prorate((before + pieces + after).map(n => Shares(n)), room)
  var joined: List<Shares> = before.map(n => Shares(n))
  joined.push(pieces.sum())
  joined.append(after.map(n => Shares(n)))
  expect prorate(joined, room) == split[..first] + [split[first..last].sum()] + split[last..]
}

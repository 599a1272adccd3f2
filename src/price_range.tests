import ./fixtures { range_of }

test "the highest price has to be the lowest plus zero or more whole steps" {
  expect PriceRange.of(9, 11, 0.25) is not none
  expect PriceRange.of(10, 10, 0.30) is not none
  expect PriceRange.of(9, 11, 0.30) is none
  expect PriceRange.of(9, 11, 4) is none
  expect PriceRange.of(11, 9) is none
  expect PriceRange.of(9, 9.07)?.step == 0.01
}

test "the steps are counted from the lowest price" {
  range = range_of(9.10, 10.10, 0.25)
  asks: [Price] = [0.01, 9.10, 9.11, 9.25, 9.35, 10.09, 10.10, 10.11]
  expect asks.map(ask => range.round_up(ask)) == [9.10, 9.10, 9.35, 9.35, 9.35, 10.10, 10.10, none]
}

type Cents = Int where 1 <= it <= 40
type Steps = Int where 0 <= it <= 6

test "agrees with listing every announced price" (lowest: Cents, step: Cents, steps: Steps) {
  prices = List.filled_by(steps + 1, i => lowest + i * step)
  range = range_of(Money.units(lowest), Money.units(prices[steps]), Money.units(step))
  for ask in 1..300 {
    entered = range.round_up(Money.units(ask)).map(price => Int(price.units))
    expect entered == prices.first_where(price => price >= ask)
  }
}

test "the widest range doesn't overflow" {
  most = Money.units(Int.max_value())
  step = each(1, 2, Int.max_value() - 1)
  expect range_of(0.01, most, Money.units(step)).round_up(most) == most
}

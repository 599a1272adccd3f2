fn offer(shares: Shares, ask: Price, minimum: Shares = 0) -> Form {
  Form { id: "form", holder: "holder", shares, ask, minimum }
}

test "the price rises until the offers use up the budget" {
  expect find_price([offer(50, 12), offer(50, 10), offer(50, 11)], 1100) == 11
}

test "if the budget covers every offer, the price is the highest ask" {
  expect find_price([offer(10, 10), offer(10, 12)], 1000) == 12
}

test "a higher price has to buy more shares" {
  expect find_price([offer(99, 10), offer(50, 11)], 1000) == 10
  expect find_price([offer(90, 10), offer(50, 11)], 1000) == 10
  expect find_price([offer(89, 10), offer(50, 11)], 1000) == 11
  expect find_price([offer(90, 10), offer(1, 1000)], 1000) == 10
}

test "a minimum that the budget can't pay for doesn't move the price" {
  expect find_price([offer(1000, 5, minimum: 201), offer(50, 10)], 1000) == 10
  expect find_price([offer(1000, 5, minimum: 200), offer(50, 10)], 1000) == 5
  expect find_price([offer(10, 10), offer(1000, 20, minimum: 51)], 1000) == 10
}

test "there's no price if nothing can be bought" {
  expect find_price([], 1000) is none
  expect find_price([offer(5, 10)], 9.99) is none
  expect find_price([offer(5, 0.01)], 0) is none
}

test "the largest budget and offer don't overflow" {
  expect find_price([offer(Int.max_value(), 0.01)], Money.units(Int.max_value())) == 0.01
}

type Few = Int where 1 <= it <= 12
type Cents = Int where 0 <= it <= 200
data Bid { optional: Few, cents: Few, minimum: Few? }

test "agrees with trying every price" (bids: List<Bid>, budget: Cents) {
  var best: Int? = none, most = 0
  for cents in 1..=budget {
    supply = bids
      .filter(bid => bid.cents <= cents and (bid.minimum else 0) * cents <= budget)
      .sum(bid => (bid.minimum else 0) + bid.optional)
    if min(supply, budget / cents) > most {
      best = cents
      most = min(supply, budget / cents)
    }
  }

  forms = bids.map(bid => {
    minimum = bid.minimum else 0
    offer(minimum + bid.optional, Money.units(bid.cents), minimum)
  })

  expect find_price(forms, Money.units(budget)).map(price => Int(price.units)) == best
}

import ./allocation { allocate }
import ./book { Money }
import ./lottery { with_positions }

fn offer(shares: Shares, ask: Price, minimum: Shares = 0) -> Form {
  Form { id: "form", holder: "holder", shares, ask, minimum }
}

// The forms are drawn in the order given, and nobody has priority.
fn price_of(forms: [Form], budget: Budget) -> Price? {
  find_price(with_positions(forms), none, budget, Priority { prices: Map() })
}

test "the price rises until the offers use up the budget" {
  expect price_of([offer(50, 12), offer(50, 10), offer(50, 11)], 1100) == 11
}

test "if the budget covers every offer, the price is the highest ask" {
  expect price_of([offer(10, 10), offer(10, 12)], 1000) == 12
}

test "a higher price has to buy more shares" {
  expect price_of([offer(99, 10), offer(50, 11)], 1000) == 10
  expect price_of([offer(90, 10), offer(50, 11)], 1000) == 10
  expect price_of([offer(89, 10), offer(50, 11)], 1000) == 11
  expect price_of([offer(90, 10), offer(1, 1000)], 1000) == 10
}

test "a minimum that the budget can't pay for doesn't move the price" {
  expect price_of([offer(1000, 5, minimum: 201), offer(50, 10)], 1000) == 10
  expect price_of([offer(1000, 5, minimum: 200), offer(50, 10)], 1000) == 5
  expect price_of([offer(10, 10), offer(1000, 20, minimum: 51)], 1000) == 10
}

test "there's no price if nothing can be bought" {
  expect price_of([], 1000) is none
  expect price_of([offer(5, 10)], 9.99) is none
  expect price_of([offer(5, 0.01)], 0) is none
}

test "the largest budget and offer don't overflow" {
  expect price_of([offer(Int.max_value(), 0.01)], Money.units(Int.max_value())) == 0.01
}

type Few = Int where 1 <= it <= 12
type Cents = Int where 0 <= it <= 200
data Bid { optional: Few, cents: Few, minimum: Few? }

test "agrees with allocating at every candidate" (bids: List<Bid>, budget: Cents) {
  forms = bids.map(bid => {
    minimum = bid.minimum else 0
    offer(minimum + bid.optional, Money.units(bid.cents), minimum)
  })

  var best: Price? = none, most = 0
  for ask in forms.map(form => form.floor()).sorted() {
    room = budget / ask.units
    inside = forms.filter(form => form.floor() <= ask and form.minimum <= room)
    bought = allocate(inside, room).sum(award => award.sold)
    if bought > most {
      best = ask
      most = bought
    }
  }

  expect price_of(forms, Money.units(budget)) == best
}

test "with no minimums, agrees with trying every price" (bids: List<Bid>, budget: Cents) {
  var best: Int? = none, most = 0
  for cents in 1..=budget {
    supply = bids.filter(bid => bid.cents <= cents).sum(bid => bid.optional)
    if min(supply, budget / cents) > most {
      best = cents
      most = min(supply, budget / cents)
    }
  }

  forms = bids.map(bid => offer(bid.optional, Money.units(bid.cents)))
  expect price_of(forms, Money.units(budget)).map(price => Int(price.units)) == best
}

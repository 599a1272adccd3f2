part of pricing

spec fn open_at(offers: [Offer], price: Price) -> [Request] {
  offers.filter(offer => offer.is_open(price)).map(offer => offer.request)
}

spec fn supply_at(offers: [Offer], price: Price) -> Int {
  claim result == open_at(offers, price).sum(request => request.shares)

  offers.sum(offer => if offer.is_open(price) { offer.request.shares } else { 0 })
}

spec fn withdrawn_at(conditional: [Offer], price: Price, supply: Int, room: Int) -> [Request] {
  open_at(conditional, price).filter(request => falls_short(request, supply, room))
}

spec fn sold_at(conditional: [Offer], price: Price, supply: Int, room: Int) -> Int {
  opaque

  if supply <= room { return supply }
  bought_after_draw(withdrawn_at(conditional, price, supply, room), supply, room)
}

spec fn standing_at(conditional: [Offer], price: Price, supply: Int, room: Int) -> Int {
  opaque

  if supply <= room { return supply }
  supply - withdrawn_at(conditional, price, supply, room).sum(request => request.shares)
}

// An offer with no minimum never falls short, so it only counts through the supply.
proof fn plain_offers_stand(offers: [Offer], price: Price, supply: Int, room: Int) {
  require room >= 0
  claim open_at(offers.filter(offer => offer.request.minimum > 0), price)
      .filter(request => falls_short(request, supply, room))
    == open_at(offers, price).filter(request => falls_short(request, supply, room))
  decreases offers.size

  if offers.last() is some(last) {
    before = offers[..offers.size - 1]
    plain_offers_stand(before, price, supply, room)
    prove if last.request.minimum == 0 { not falls_short(last.request, supply, room) }
  }
}

spec fn level_at(steps: [Step], price: Int) -> Int {
  steps.sum(step => if step.above < price { step.shares } else { 0 })
}

// The level at a price is the running total of the steps below it.
proof fn level_is_prefix(steps: [Step], count: Int, price: Int) {
  require 0 <= count <= steps.size
  require every i, step in steps { (i < count) == (step.above < price) }
  claim level_at(steps, price) == steps[..count].sum(step => step.shares)
}

pub proof fn has_one_price(
  forms: [Form],
  range: PriceRange?,
  budget: Budget,
  a: Priority,
  b: Priority,
  x: Price?,
  y: Price?,
) {
  require priorities_agree_in_range(a, b, range)
  require is_best_price(x, forms, range, budget, a), is_best_price(y, forms, range, budget, b)
  claim x == y

  prove every price: Price {
    if is_under_ceiling(price, range) {
      bought_at(forms, budget, a, price) == bought_at(forms, budget, b, price)
    }
  } by {
    if is_under_ceiling(price, range) { has_same_requests(forms, budget, a, b, price) }
  }
}

pub proof fn has_same_requests(
  forms: [Form],
  budget: Budget,
  a: Priority,
  b: Priority,
  price: Price,
) {
  require every holder: Text { a.covers(holder, price) == b.covers(holder, price) }
  claim requests_at(forms, budget, a, price, true) == requests_at(forms, budget, b, price, true)
  claim requests_at(forms, budget, a, price, false) == requests_at(forms, budget, b, price, false)
  claim bought_at(forms, budget, a, price) == bought_at(forms, budget, b, price)
}

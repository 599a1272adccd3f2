// The terms in which `find_price` states its claims. None of this is run.
part of pricing

// This takes its amounts in cents.
pub spec fn is_on_offer(form: Form, budget: Int, price: Int) -> Bool {
  (if form.ask is some(ask) { ask.units <= price }) and max(form.minimum, 1) * price <= budget
}

// What the forms with priority ask of the first round at this price, or the others of the second.
pub spec fn requests_at(
  forms: [Form],
  budget: Budget,
  priority: Priority,
  price: Price,
  has_priority: Bool,
) -> [Request] {
  forms
    .filter(
      form => is_on_offer(form, budget.units, price.units)
        and priority.covers(form.holder, price) == has_priority
    )
    .map(request_of)
}

// How many shares this price ends up buying, from forms in the order of the draw.
pub spec fn bought_at(forms: [Form], budget: Budget, priority: Priority, price: Price) -> Int {
  opaque

  claim result <= budget.units / price.units

  room = budget.units / price.units
  first = round_buys(requests_at(forms, budget, priority, price, true), room)
  first + round_buys(requests_at(forms, budget, priority, price, false), room - first)
}

pub spec fn is_tally(
  tally: Tally,
  forms: [Form],
  budget: Budget,
  priority: Priority,
  price: Price,
) -> Bool {
  room = budget.units / price.units
  tally.bought == bought_at(forms, budget, priority, price)
    and tally.left == room - round_buys(requests_at(forms, budget, priority, price, true), room)
    and tally.standing
      == round_stands(requests_at(forms, budget, priority, price, false), tally.left)
}

pub spec fn offered_at(forms: [Form], price: Price) -> Int {
  forms.sum(form => if accepts(form, price) { form.shares } else { 0 })
}

// Whether `other` buys fewer shares than the chosen price does, or as many for no less money.
pub spec fn is_no_better(
  other: Price,
  chosen: Price?,
  forms: [Form],
  budget: Budget,
  priority: Priority,
) -> Bool {
  shares = bought_at(forms, budget, priority, other)
  price = chosen else return shares <= 0
  most = bought_at(forms, budget, priority, price)
  shares < most or (shares == most and other >= price)
}

pub spec fn is_candidate(price: Price, forms: [Form], range: PriceRange?) -> Bool {
  forms.any(form => form.entered_at(range) == price)
}

pub spec fn is_best_price(
  chosen: Price?,
  forms: [Form],
  range: PriceRange?,
  budget: Budget,
  priority: Priority,
) -> Bool {
  opaque

  (every form in forms {
    if form.entered_at(range) is some(other) {
      is_no_better(other, chosen, forms, budget, priority)
    }
  })
    and if chosen is some(price) {
      is_candidate(price, forms, range) and bought_at(forms, budget, priority, price) > 0
    }
}

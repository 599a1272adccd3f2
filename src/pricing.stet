// Finds the purchase price.
part proofs/pricing

import ./book { Form, Money, Price, Shares }

pub type Budget = Money where it >= 0, "can't be negative"

// Returns how many whole shares the budget pays for.
pub fn capacity(budget: Budget, price: Price) -> Shares {
  claim result * price.units <= budget.units < (result + 1) * price.units

  budget.units / price.units
}

// Whether a form could sell anything at this price, if it were the only one.
pub fn can_sell(form: Form, budget: Budget, price: Price) -> Bool {
  claim result == is_on_offer(form, budget.units, price.units)

  form.ask <= price and max(form.minimum, 1) <= capacity(budget, price)
}

// These three take their amounts in cents.
pub spec fn is_on_offer(form: Form, budget: Int, price: Int) -> Bool {
  form.ask.units <= price and max(form.minimum, 1) * price <= budget
}

pub spec fn supply_at(forms: [Form], budget: Int, price: Int) -> Int {
  forms.sum(form => if is_on_offer(form, budget, price) { form.shares } else { 0 })
}

pub spec fn buyable_at(forms: [Form], budget: Int, price: Int) -> Int {
  if price <= 0 { 0 } else { min(supply_at(forms, budget, price), budget / price) }
}

// The shares on offer change by `shares` at every price above `above`, which is in cents.
data Step { above: Int, shares: Int }

spec fn level_at(steps: [Step], price: Int) -> Int {
  steps.sum(step => if step.above < price { step.shares } else { 0 })
}

// A form joins the supply at its ask, and leaves it once the budget can't pay for its minimum.
fn supply_steps(forms: [Form], budget: Budget) -> List<Step> {
  claim every price: Int {
    level_at(result, price) == supply_at(forms, budget.units, price)
  }

  claim result.sorted((a, b) => a.above < b.above)

  var steps = List<Step>()
  for at, form in forms {
    invariant every price: Int {
      level_at(steps, price) == supply_at(forms[..at], budget.units, price)
    }

    if not can_sell(form, budget, form.ask) { continue }
    steps.push(Step { above: form.ask.units - 1, shares: form.shares })
    steps.push(Step { above: budget.units / max(form.minimum, 1), shares: -form.shares })
  }

  steps.sort_by_int(step => step.above)
  steps
}

// Whether `other` buys fewer shares than the chosen price does, or as many for no less money.
pub spec fn is_no_better(forms: [Form], budget: Int, other: Int, chosen: Price?) -> Bool {
  shares = buyable_at(forms, budget, other)
  price = chosen else return shares == 0
  most = buyable_at(forms, budget, price.units)
  shares < most or (shares == most and other >= price.units)
}

// Returns the lowest price at which the budget buys the most shares, or none if it can't buy any.
// That's always one of the asks, since a price between two asks brings in no more shares.
pub fn find_price(forms: [Form], budget: Budget) -> Price? {
  claim if result is some(price) { buyable_at(forms, budget.units, price.units) > 0 }
  claim every other: Int { is_no_better(forms, budget.units, other, result) }

  steps = supply_steps(forms, budget)
  asks = forms.map(form => form.ask).sorted()
  var best: Price? = none, most = 0, supply = 0, next = 0
  for at, ask in asks {
    invariant 0 <= next <= steps.size and supply == steps[..next].sum(step => step.shares)
    invariant every step in steps[..next] { at > 0 and step.above < asks[at - 1].units }
    invariant if best is some(price) {
      most > 0
        and most == buyable_at(forms, budget.units, price.units)
        and at > 0
        and price <= asks[at - 1]
    } else {
      most == 0
    }

    invariant every done in asks[..at] { is_no_better(forms, budget.units, done.units, best) }

    while next < steps.size and steps[next].above < ask.units {
      invariant 0 <= next <= steps.size and supply == steps[..next].sum(step => step.shares)

      supply += steps[next].shares
      next += 1
    }

    proof level_is_prefix(steps, next, ask.units)
    buyable = min(supply, capacity(budget, ask))
    if buyable > most {
      best = ask
      most = buyable
    }
  }

  prove every other: Int { is_no_better(forms, budget.units, other, best) } by {
    asks_are_enough(forms, budget.units, other, best)
  }

  best
}

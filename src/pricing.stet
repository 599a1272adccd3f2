// Finds the purchase price.
import ./book { Form, Money, Price, Shares }

pub type Budget = Money where it >= 0, "can't be negative"

// Returns how many whole shares the budget pays for.
pub fn capacity(budget: Budget, price: Price) -> Shares { budget.units / price.units }

// Whether a form could sell anything at this price, if it were the only one.
pub fn can_sell(form: Form, budget: Budget, price: Price) -> Bool {
  form.ask <= price and max(form.minimum, 1) <= capacity(budget, price)
}

// The shares on offer change by `shares` at every price above `above`, which is in cents.
data Step { above: Int, shares: Int }

// A form joins the supply at its ask, and leaves it once the budget can't pay for its minimum.
fn supply_steps(forms: [Form], budget: Budget) -> List<Step> {
  var steps = List<Step>()
  for form in forms {
    if not can_sell(form, budget, form.ask) { continue }
    steps.push(Step { above: form.ask.units - 1, shares: form.shares })
    steps.push(Step { above: budget.units / max(form.minimum, 1), shares: -form.shares })
  }

  steps.sort_by_int(step => step.above)
  steps
}

// Returns the lowest price at which the budget buys the most shares, or none if it can't buy any.
// That's always one of the asks, since a price between two asks brings in no more shares.
pub fn find_price(forms: [Form], budget: Budget) -> Price? {
  steps = supply_steps(forms, budget)
  var best: Price? = none, most = 0, supply = 0, next = 0
  for ask in forms.map(form => form.ask).sorted() {
    while next < steps.size and steps[next].above < ask.units {
      supply += steps[next].shares
      next += 1
    }

    buyable = min(supply, capacity(budget, ask))
    if buyable > most {
      best = ask
      most = buyable
    }
  }

  best
}

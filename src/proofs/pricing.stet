part of pricing

// A price that nobody asked buys no more than one that's a cent lower.
proof fn asks_are_enough(forms: [Form], budget: Int, other: Int, chosen: Price?) {
  require budget >= 0, if chosen is some(price) { buyable_at(forms, budget, price.units) > 0 }
  require every form in forms { is_no_better(forms, budget, form.ask.units, chosen) }
  claim is_no_better(forms, budget, other, chosen)
  decreases other

  if other > 0 and every form in forms { form.ask.units != other } {
    asks_are_enough(forms, budget, other - 1, chosen)
  }
}

// The level at a price is the running total of the steps below it.
proof fn level_is_prefix(steps: [Step], count: Int, price: Int) {
  require 0 <= count <= steps.size
  require every i, step in steps { (i < count) == (step.above < price) }
  claim level_at(steps, price) == steps[..count].sum(step => step.shares)
}

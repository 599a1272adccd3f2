// The prices that a company announces beforehand, and the one at which each ask is entered.
import ./book { Money, Price }

// The prices from `lowest` to `highest`, a `step` apart. Only `PriceRange.of` makes one.
pub type PriceRange {
  pub readonly lowest: Price,
  pub readonly highest: Price,
  pub readonly step: Price,
}
  claim @lowest <= @highest and (@highest.units - @lowest.units) % @step.units == 0

pub const default_step: Price = 0.01

// Returns none unless `highest` is `lowest` plus zero or more whole steps.
pub fn PriceRange.of(lowest: Price, highest: Price, step: Price = default_step) -> PriceRange? {
  claim (result is none) == (highest < lowest or (highest.units - lowest.units) % step.units != 0)
  claim if result is some(range) {
    range.lowest == lowest and range.highest == highest and range.step == step
  }

  if highest < lowest or (highest - lowest).units % step.units != 0 { return none }
  PriceRange { lowest, highest, step }
}

pub spec fn is_announced(price: Price, range: PriceRange) -> Bool {
  range.lowest <= price <= range.highest
    and (price.units - range.lowest.units) % range.step.units == 0
}

pub spec fn is_under_ceiling(price: Price, range: PriceRange?) -> Bool {
  if range is some(announced) { price <= announced.highest }
}

// Returns the lowest announced price that's at or above `ask`, or none if they're all below it.
pub fn PriceRange.round_up(self, ask: Price) -> Price? {
  claim (result is none) == (ask > @highest)
  claim if result is some(entered) { is_announced(entered, self) and entered >= ask }
  claim every price: Price {
    if is_announced(price, self) and price >= ask { result is some(entered) and entered <= price }
  }

  if ask > @highest { return none }
  if ask <= @lowest { return @lowest }
  @lowest + Money.units((ask - @lowest).units.round_up(@step.units))
}

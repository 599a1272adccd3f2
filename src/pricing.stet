// Finds the purchase price, by counting the shares that each ask would end up buying.
part rules/pricing, proofs/pricing

import ./allocation {
  Count, Request, bought_after_draw, count_sold, falls_short, request_of, round_buys, round_stands,
}
import ./book { Budget, Form, Price, Shares, accepts }
import ./lottery { Entry }
import ./price_range { PriceRange }
import ./priority as priorities { Priority }

// Returns how many whole shares the budget pays for.
pub fn capacity(budget: Budget, price: Price) -> Shares {
  claim result * price.units <= budget.units < (result + 1) * price.units

  budget.units / price.units
}

// Whether a form could sell anything at this price, if it were the only one.
pub fn can_sell(form: Form, budget: Budget, price: Price) -> Bool {
  claim result == is_on_offer(form, budget.units, price.units)

  form.floor() <= price and max(form.minimum, 1) <= capacity(budget, price)
}

// Returns the prices at which these forms are entered, lowest first.
pub fn candidates(entries: [Entry], range: PriceRange?) -> List<Price> {
  spec forms = entries.map(entry => entry.form)

  claim result.strictly_sorted((a, b) => a < b)
  claim result.sorted((a, b) => a < b)
  claim every price in result { is_candidate(price, forms, range) }
  claim every form in forms {
    if form.entered_at(range) is some(price) { result.has(price) }
  }

  var prices = entries.filter_map(entry => entry.form.entered_at(range)).sorted()
  prices.dedup()
  prices
}

// Returns the lowest of the candidates that end up buying the most shares, or none if none buys
// any. The entries have to be in the order of the draw.
pub fn find_price(
  entries: [Entry],
  range: PriceRange?,
  budget: Budget,
  priority: Priority,
) -> Price? {
  spec forms = entries.map(entry => entry.form)

  claim is_best_price(result, forms, range, budget, priority)

  asks = candidates(entries, range)
  (favored, others) = offers_by_round(entries, budget, priority)
  first = round_of(favored, asks)
  second = round_of(others, asks)

  var best: Price? = none, most = 0
  for at, ask in asks {
    invariant if best is some(price) {
      most > 0 and most == bought_at(forms, budget, priority, price) and asks[..at].has(price)
    } else {
      most == 0
    }

    invariant every done in asks[..at] { is_no_better(done, best, forms, budget, priority) }

    // Counting takes a pass over the conditional offers, so skip the asks that can't win.
    room = capacity(budget, ask)
    if room <= most { continue }

    bought = tally_at(first, second, at, ask, room).bought
    prove bought == bought_at(forms, budget, priority, ask)
    if bought > most {
      best = ask
      most = bought
    }
  }

  best
}

// What settling at one price would come to.
pub data Tally {
  bought: Shares,
  standing: Shares,  // The shares on the forms without priority that wouldn't be withdrawn.
  left: Shares,      // The room that the forms with priority would leave for those.
}

// Returns a tally for each of the asks, which have to be rising. Unlike `find_price`, it can't skip
// any. The entries have to be in the order of the draw.
pub fn tally_each(
  entries: [Entry],
  asks: [Price],
  budget: Budget,
  priority: Priority,
) -> List<Tally> {
  spec forms = entries.map(entry => entry.form)

  proved require asks.sorted((a, b) => a < b)
  claim result.size == asks.size
  claim every at, tally in result { is_tally(tally, forms, budget, priority, asks[at]) }

  (favored, others) = offers_by_round(entries, budget, priority)
  first = round_of(favored, asks)
  second = round_of(others, asks)
  List.filled_by(asks.size, at => tally_at(first, second, at, asks[at], capacity(budget, asks[at])))
}

// Returns the shares on all the forms that would take each of the asks, which have to be rising.
pub fn offered_at_each(entries: [Entry], asks: [Price]) -> List<Shares> {
  spec forms = entries.map(entry => entry.form)

  proved require asks.sorted((a, b) => a < b)
  claim result.size == asks.size
  claim every at, offered in result { offered == offered_at(forms, asks[at]) }

  offers = entries.map(entry => Offer {
    request: Request { shares: entry.form.shares, minimum: entry.form.minimum },
    lowest: entry.form.floor().units,
    highest: Int.max_value(),
  })

  supply_at_each(offers, asks)
}

// A form's part in one round, which it's in at the prices from `lowest` to `highest`, in cents.
data Offer { request: Request, lowest: Int, highest: Int }

fn Offer.is_open(self, price: Price) -> Bool { @lowest <= price.units <= @highest }

// A form joins at its ask, and leaves once the budget can't pay for its minimum. In between, it
// moves up to the first round at the price that gives its holder priority.
fn offers_by_round(
  entries: [Entry],
  budget: Budget,
  priority: Priority,
) -> (List<Offer>, List<Offer>) {
  spec forms = entries.map(entry => entry.form)

  claim every price: Price {
    open_at(result.0, price) == requests_at(forms, budget, priority, price, true)
      and open_at(result.1, price) == requests_at(forms, budget, priority, price, false)
  }

  var first = List<Offer>(), second = List<Offer>()
  for at, entry in entries {
    invariant every price: Price {
      open_at(first, price) == requests_at(forms[..at], budget, priority, price, true)
    }

    invariant every price: Price {
      open_at(second, price) == requests_at(forms[..at], budget, priority, price, false)
    }

    form = entry.form
    offer = Offer {
      request: Request { shares: form.shares, minimum: form.minimum },
      lowest: form.floor().units,
      highest: budget.units / max(form.minimum, 1),
    }

    if priority.prices.get(form.holder) is some(from) {
      first.push(Offer { ..offer, lowest: max(offer.lowest, from.units) })
      second.push(Offer { ..offer, highest: min(offer.highest, from.units - 1) })
    } else {
      second.push(offer)
    }
  }

  (first, second)
}

// All that's needed to count what a round buys at any of the asks.
data Round {
  supply: List<Shares>,      // The shares on offer at each ask.
  conditional: List<Offer>,  // The offers that have a minimum, in the order of the draw.
}

fn round_of(offers: [Offer], asks: [Price]) -> Round {
  proved require asks.sorted((a, b) => a < b)
  claim result.supply.size == asks.size
  claim every at, ask in asks {
    every room: Shares {
      sold_at(result.conditional, ask, result.supply[at], room)
          == round_buys(open_at(offers, ask), room)
        and standing_at(result.conditional, ask, result.supply[at], room)
          == round_stands(open_at(offers, ask), room)
    }
  } by {
    plain_offers_stand(offers, ask, result.supply[at], room)
  }

  Round {
    supply: supply_at_each(offers, asks),
    conditional: offers.filter(offer => offer.request.minimum > 0),
  }
}

// `at` is the position of `ask` among those that the rounds were made for.
fn tally_at(first: Round, second: Round, at: Int, ask: Price, room: Shares) -> Tally {
  favored = count_at(first.conditional, ask, first.supply[at], room)
  left = room - favored.sold
  others = count_at(second.conditional, ask, second.supply[at], left)
  Tally { bought: favored.sold + others.sold, standing: others.standing, left }
}

// Counts what a round buys at this price, where `supply` are on offer.
fn count_at(conditional: [Offer], price: Price, supply: Shares, room: Shares) -> Count {
  claim result.sold == sold_at(conditional, price, supply, room)
  claim result.standing == standing_at(conditional, price, supply, room)

  if supply <= room { return Count { standing: supply, sold: supply } }

  open = conditional.filter(offer => offer.is_open(price)).map(offer => offer.request)
  count_sold(open, supply, room)
}

// The shares on offer change by `shares` at every price above `above`, which is in cents.
data Step { above: Int, shares: Int }

fn supply_steps(offers: [Offer]) -> List<Step> {
  claim every price: Price { level_at(result, price.units) == supply_at(offers, price) }
  claim result.sorted((a, b) => a.above < b.above)

  var steps = List<Step>()
  for offer in offers {
    if offer.lowest > offer.highest { continue }
    steps.push(Step { above: offer.lowest - 1, shares: offer.request.shares })
    steps.push(Step { above: offer.highest, shares: -offer.request.shares })
  }

  steps.sort_by_int(step => step.above)
  steps
}

fn supply_at_each(offers: [Offer], asks: [Price]) -> List<Shares> {
  proved require asks.sorted((a, b) => a < b)
  claim result.size == asks.size
  claim every i, supply in result { supply == supply_at(offers, asks[i]) }

  steps = supply_steps(offers)
  var supplies = List<Shares>(), supply = 0, next = 0
  for at, ask in asks {
    invariant 0 <= next <= steps.size and supply == steps[..next].sum(step => step.shares)
    invariant every step in steps[..next] { at > 0 and step.above < asks[at - 1].units }
    invariant supplies.size == at

    while next < steps.size and steps[next].above < ask.units {
      invariant 0 <= next <= steps.size and supply == steps[..next].sum(step => step.shares)

      supply += steps[next].shares
      next += 1
    }

    proof level_is_prefix(steps, next, ask.units)
    supplies.push(supply)
  }

  supplies
}

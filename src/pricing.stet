// Finds the purchase price, by counting the shares that each candidate would end up buying.
part rules/pricing, proofs/pricing

import ./allocation {
  Count, Request, bought_after_draw, count_sold, falls_short, request_of, round_buys, round_stands,
}
import ./book { Budget, Form, Price, Shares, accepts }
import ./lottery { Entry }
import ./price_range { PriceRange, is_under_ceiling }
import ./priority as priorities { Priority, priorities_agree_in_range }

// Returns how many whole shares the budget pays for.
pub fn capacity(budget: Budget, price: Price) -> Shares {
  claim result * price.units <= budget.units < (result + 1) * price.units

  budget.units / price.units
}

// Whether a form could sell anything at this price, if it were the only one.
pub fn can_sell(form: Form, budget: Budget, price: Price) -> Bool {
  claim result == is_on_offer(form, budget.units, price.units)

  form.floor() <= price and max(form.minimum, 1) <= capacity(budget, price)
}

// Returns the prices at which these forms are entered, lowest first.
pub fn candidates(entries: [Entry], range: PriceRange?) -> List<Price> {
  spec forms = entries.map(entry => entry.form)

  claim result.strictly_sorted((a, b) => a < b)
  claim result.sorted((a, b) => a < b)
  claim every price in result { is_candidate(price, forms, range) }
  claim every form in forms {
    if form.entered_at(range) is some(price) { result.has(price) }
  }

  var prices = entries.filter_map(entry => entry.form.entered_at(range)).sorted()
  prices.dedup()
  prices
}

// Returns the lowest of the candidates that end up buying the most shares, or none if none buys
// any. The entries have to be in the order of the draw.
pub fn find_price(
  entries: [Entry],
  range: PriceRange?,
  budget: Budget,
  priority: Priority,
) -> Price? {
  spec forms = entries.map(entry => entry.form)

  claim is_best_price(result, forms, range, budget, priority)

  prices = candidates(entries, range)
  rounds = Rounds.of(entries, prices, budget, priority)

  var best: Price? = none, most = 0
  for at, price in prices {
    invariant if best is some(leader) {
      most > 0 and most == bought_at(forms, budget, priority, leader) and prices[..at].has(leader)
    } else {
      most == 0
    }

    invariant every done in prices[..at] { is_no_better(done, best, forms, budget, priority) }

    // A tally takes a pass over the conditional offers, so skip the prices that can't win.
    room = capacity(budget, price)
    if room <= most { continue }

    bought = rounds.tally_at(at, price, room).bought
    prove bought == bought_at(forms, budget, priority, price)
    if bought > most {
      best = price
      most = bought
    }
  }

  best
}

// What settling at one price would come to.
pub data Tally {
  bought: Shares,
  standing: Shares,  // The shares on the forms without priority that wouldn't be withdrawn.
  left: Shares,      // The room that the forms with priority would leave for those.
}

// Returns a tally for each of the prices, which have to be rising. Unlike `find_price`, it can't
// skip any. The entries have to be in the order of the draw.
pub fn tally_each(
  entries: [Entry],
  prices: [Price],
  budget: Budget,
  priority: Priority,
) -> List<Tally> {
  spec forms = entries.map(entry => entry.form)

  proved require prices.sorted((a, b) => a < b)
  claim result.size == prices.size
  claim every at, tally in result { is_tally(tally, forms, budget, priority, prices[at]) }

  rounds = Rounds.of(entries, prices, budget, priority)
  List.filled_by(prices.size, at => rounds.tally_at(at, prices[at], capacity(budget, prices[at])))
}

// Returns the shares on all the forms that would take each of the prices, which have to be rising.
pub fn offered_at_each(entries: [Entry], prices: [Price]) -> List<Shares> {
  spec forms = entries.map(entry => entry.form)

  proved require prices.sorted((a, b) => a < b)
  claim result.size == prices.size
  claim every at, offered in result { offered == offered_at(forms, prices[at]) }

  supply_at_each(entries.map(entry => Offer.of(entry.form, highest: Int.max_value())), prices)
}

// A form's part in one round, which it's in at the prices from `lowest` to `highest`, in cents.
data Offer { request: Request, lowest: Int, highest: Int }

fn Offer.of(form: Form, highest: Int) -> Offer {
  request = Request { shares: form.shares, minimum: form.minimum }
  Offer { request, lowest: form.floor().units, highest }
}

fn Offer.is_open(self, price: Price) -> Bool { @lowest <= price.units <= @highest }

// A form joins at its ask, and leaves once the budget can't pay for its minimum. In between, it
// moves up to the first round at the price that gives its holder priority.
fn offers_by_round(
  entries: [Entry],
  budget: Budget,
  priority: Priority,
) -> (List<Offer>, List<Offer>) {
  spec forms = entries.map(entry => entry.form)

  claim every price: Price {
    open_at(result.0, price) == requests_at(forms, budget, priority, price, true)
      and open_at(result.1, price) == requests_at(forms, budget, priority, price, false)
  }

  var first = List<Offer>(), second = List<Offer>()
  for at, entry in entries {
    invariant every price: Price {
      open_at(first, price) == requests_at(forms[..at], budget, priority, price, true)
    }

    invariant every price: Price {
      open_at(second, price) == requests_at(forms[..at], budget, priority, price, false)
    }

    offer = Offer.of(entry.form, highest: budget.units / max(entry.form.minimum, 1))
    if priority.prices.get(entry.form.holder) is some(from) {
      first.push(Offer { ..offer, lowest: max(offer.lowest, from.units) })
      second.push(Offer { ..offer, highest: min(offer.highest, from.units - 1) })
    } else {
      second.push(offer)
    }
  }

  (first, second)
}

// All that's needed to count what a round buys at any of the prices.
data Round {
  supply: List<Shares>,      // The shares on offer at each price.
  conditional: List<Offer>,  // The offers that have a minimum, in the order of the draw.
}

fn round_of(offers: [Offer], prices: [Price]) -> Round {
  proved require prices.sorted((a, b) => a < b)
  claim result.supply.size == prices.size
  claim every at, price in prices {
    every room: Shares {
      sold_at(result.conditional, price, result.supply[at], room)
          == round_buys(open_at(offers, price), room)
        and standing_at(result.conditional, price, result.supply[at], room)
          == round_stands(open_at(offers, price), room)
    }
  } by {
    plain_offers_stand(offers, price, result.supply[at], room)
  }

  Round {
    supply: supply_at_each(offers, prices),
    conditional: offers.filter(offer => offer.request.minimum > 0),
  }
}

// The forms with priority are in the first round, and the others in the second.
data Rounds { first: Round, second: Round }

fn Rounds.of(entries: [Entry], prices: [Price], budget: Budget, priority: Priority) -> Rounds {
  proved require prices.sorted((a, b) => a < b)

  (favored, others) = offers_by_round(entries, budget, priority)
  Rounds { first: round_of(favored, prices), second: round_of(others, prices) }
}

// `at` is the position of `price` among those that the rounds were made for.
fn Rounds.tally_at(self, at: Int, price: Price, room: Shares) -> Tally {
  favored = count_at(@first.conditional, price, @first.supply[at], room)
  left = room - favored.sold
  others = count_at(@second.conditional, price, @second.supply[at], left)
  Tally { bought: favored.sold + others.sold, standing: others.standing, left }
}

// Counts what a round buys at this price, where `supply` are on offer.
fn count_at(conditional: [Offer], price: Price, supply: Shares, room: Shares) -> Count {
  claim result.sold == sold_at(conditional, price, supply, room)
  claim result.standing == standing_at(conditional, price, supply, room)

  if supply <= room { return Count { standing: supply, sold: supply } }

  open = conditional.filter(offer => offer.is_open(price)).map(offer => offer.request)
  count_sold(open, supply, room)
}

// The shares on offer change by `shares` at every price above `above`, which is in cents.
data Step { above: Int, shares: Int }

fn supply_steps(offers: [Offer]) -> List<Step> {
  claim every price: Price { level_at(result, price.units) == supply_at(offers, price) }
  claim result.sorted((a, b) => a.above < b.above)

  var steps = List<Step>()
  for offer in offers {
    if offer.lowest > offer.highest { continue }
    steps.push(Step { above: offer.lowest - 1, shares: offer.request.shares })
    steps.push(Step { above: offer.highest, shares: -offer.request.shares })
  }

  steps.sort_by_int(step => step.above)
  steps
}

fn supply_at_each(offers: [Offer], prices: [Price]) -> List<Shares> {
  proved require prices.sorted((a, b) => a < b)
  claim result.size == prices.size
  claim every i, supply in result { supply == supply_at(offers, prices[i]) }

  steps = supply_steps(offers)
  var supplies = List<Shares>(), supply = 0, next = 0
  for at, price in prices {
    invariant 0 <= next <= steps.size and supply == steps[..next].sum(step => step.shares)
    invariant every step in steps[..next] { at > 0 and step.above < prices[at - 1].units }
    invariant supplies.size == at

    while next < steps.size and steps[next].above < price.units {
      invariant 0 <= next <= steps.size and supply == steps[..next].sum(step => step.shares)

      supply += steps[next].shares
      next += 1
    }

    proof level_is_prefix(steps, next, price.units)
    supplies.push(supply)
  }

  supplies
}

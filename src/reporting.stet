// Works out what each candidate price would buy, without deciding who would sell.
part rules/reporting, proofs/reporting

import ../buyback { Candidate, Percent, Terms, is_best_row, is_factor }
import ./allocation {
  allocation_matches_tally, request_of, round_buys, round_stands, standing_sales, standing_shares,
}
import ./book { Budget, Form, Money, Price, Shares }
import ./buying {
  Answer, are_answers_to, award_of, buy_at, cost_is_price_times_shares, entry_of, has_two_rounds,
  is_fair_round, is_first, is_honored, is_second, keeps_order, requests_of, round_has_same_requests,
  shares_bought, stands, sum_of_run,
}
import ./lottery { Entry }
import ./price_range { PriceRange, is_under_ceiling }
import ./pricing {
  bought_at, can_sell, candidates, capacity, has_same_requests, is_best_price, is_candidate,
  offered_at, offered_at_each, requests_at, tally_each,
}
import ./priority as priorities {
  Priority, find_priority, has_one_priority_table, priorities_agree_in_range,
}
import ./proration { share_of }
import ./settling { only_range_has_candidates, settle_tender }
import ./tender as tenders { Tender, entered_forms, has_one_draw_order, tenders_agree_in_range }

const in_full: Percent = 100

pub fn report_on(tender: Tender, terms: Terms) -> List<Candidate> {
  spec order = tender.draw_order(terms.seed)
  spec favored = find_priority(tender, terms.small_below)

  claim result.strictly_sorted((a, b) => a.price < b.price)
  claim every row in result { is_candidate(row.price, tender.forms(), tender.range) }
  claim every form in tender.forms() {
    if form.entered_at(tender.range) is some(price) { result.any(row => row.price == price) }
  }

  claim every row in result { row.offered == offered_at(tender.forms(), row.price) }
  claim every row in result { row.is_chosen == is_best_row(row, result) }

  // Each row is what settling at its price would really come to.
  claim every row in result {
    describes(row, buy_at(row.price, order, terms.budget, favored))
  } by {
    row_is_true(row, buy_at(row.price, order, terms.budget, favored), order, terms.budget, favored)
  }

  // The same, by the counts alone. The proofs that compare two calls need this one.
  claim every row in result {
    matches_tally(row, order.map(entry => entry.form), terms.budget, favored)
  }

  entries = tender.draw_order(terms.seed)
  prices = candidates(entries, tender.range)
  offered = offered_at_each(entries, prices)
  priority = find_priority(tender, terms.small_below)
  tallies = tally_each(entries, prices, terms.budget, priority)
  best = tallies.find_max_by(tally => tally.bought)

  proof only_range_has_candidates(tender, entries)
  prove every price in prices {
    offered_at(entries.map(entry => entry.form), price) == offered_at(tender.forms(), price)
  } by {
    aside_offers_nothing(tender, entries.map(entry => entry.form), price)
  }

  rows = List.filled_by(prices.size, at => Candidate {
    price: prices[at],
    offered: offered[at],
    bought: tallies[at].bought,
    cost: Money.units(tallies[at].bought * prices[at].units),
    factor: proration_factor(tallies[at].standing, tallies[at].left),
    is_chosen: best == at and tallies[at].bought > 0,
  })

  prove every price in prices { rows.any(row => row.price == price) }

  rows
}

fn proration_factor(standing: Shares, room: Shares) -> Percent? {
  claim is_factor(result, min(standing, room), standing)

  if standing == 0 { return none }
  Percent.units(share_of(in_full.units, standing, room))
}

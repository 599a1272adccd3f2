part of reporting

// The answers that `buy_at` makes add up to the row that was counted without them.
proof fn row_is_true(
  row: Candidate,
  answers: [Answer],
  entries: [Entry],
  budget: Budget,
  priority: Priority,
) {
  spec forms = entries.map(entry => entry.form)
  spec inside = entries.filter(entry => can_sell(entry.form, budget, row.price))

  require matches_tally(row, forms, budget, priority)
  require are_answers_to(answers, entries),
    every entry in entries { entry.form.minimum <= entry.form.shares }
  require every answer in answers { is_honored(answer, row.price) }
  require has_two_rounds(answers, capacity(budget, row.price)),
    keeps_order(answers, inside, priority, row.price)
  require shares_bought(answers) == bought_at(forms, budget, priority, row.price)

  claim describes(row, answers)

  prove every answer in answers { entries.has(entry_of(answer)) }
  room = capacity(budget, row.price)
  first = answers.filter(is_first)
  second = answers.filter(is_second)
  round_has_same_requests(entries, budget, priority, row.price, true)
  round_has_same_requests(entries, budget, priority, row.price, false)
  prove requests_of(first.map(entry_of)) == requests_at(forms, budget, priority, row.price, true)
  prove requests_of(second.map(entry_of)) == requests_at(forms, budget, priority, row.price, false)
  answers_match_tally(first, room)
  answers_match_tally(second, room - shares_bought(first))
  cost_is_price_times_shares(answers, row.price)
}

proof fn answers_match_tally(answers: [Answer], room: Int) {
  spec requests = requests_of(answers.map(entry_of))

  require room >= 0, is_fair_round(answers, room)
  require every answer in answers { answer.form.minimum <= answer.form.shares }

  claim shares_bought(answers) == round_buys(requests, room)
  claim answers.sum(answer => if stands(answer) { answer.form.shares } else { 0 })
    == round_stands(requests, room)
  claim answers.sum(answer => if stands(answer) { answer.sold } else { 0 })
    == min(round_stands(requests, room), room)

  forms = answers.map(answer => answer.form)
  awards = answers.map(award_of)
  prove requests == forms.map(request_of)
  allocation_matches_tally(forms, awards, room)
  sum_of_run(answers, standing_sales(awards), 0, answers.size, answer => if stands(answer) {
    answer.sold
  } else {
    0
  })

  sum_of_run(answers, standing_shares(forms, awards), 0, answers.size, answer => if stands(answer) {
    answer.form.shares
  } else {
    0
  })
}

proof fn aside_offers_nothing(tender: Tender, forms: [Form], price: Price) {
  require is_permutation(forms, entered_forms(tender)), is_under_ceiling(price, tender.range)
  claim offered_at(forms, price) == offered_at(tender.forms(), price)
}

pub proof fn chosen_row_is_settled(tender: Tender, terms: Terms) {
  require settle_tender(tender, terms) returns _, report_on(tender, terms) returns _
  claim every row in report_on(tender, terms) {
    row.is_chosen == (settle_tender(tender, terms).price == row.price)
  }

  claim if settle_tender(tender, terms).price is some(price) {
    report_on(tender, terms).any(row => row.price == price)
  }

  claim every row in report_on(tender, terms) {
    if row.is_chosen {
      row.bought == shares_bought(settle_tender(tender, terms).answers)
        and row.cost.units == settle_tender(tender, terms).answers.sum(answer => answer.paid.units)
    }
  }

  purchase = settle_tender(tender, terms)
  order = tender.draw_order(terms.seed)
  only_range_has_candidates(tender, order)
  best_row_has_best_price(
    report_on(tender, terms),
    purchase.price,
    order.map(entry => entry.form),
    tender.range,
    terms.budget,
    find_priority(tender, terms.small_below),
  )
  if purchase.price is some(price) { cost_is_price_times_shares(purchase.answers, price) }
}

proof fn best_row_has_best_price(
  rows: [Candidate],
  chosen: Price?,
  forms: [Form],
  range: PriceRange?,
  budget: Budget,
  priority: Priority,
) {
  require is_best_price(chosen, forms, range, budget, priority),
    lists_candidates(rows, forms, range)
  require every row in rows { row.bought == bought_at(forms, budget, priority, row.price) }
  claim every row in rows { is_best_row(row, rows) == (chosen == row.price) }
}

pub proof fn reports_agree(a: Tender, b: Tender, terms: Terms) {
  require tenders_agree_in_range(a, b)
  require report_on(a, terms) returns _, report_on(b, terms) returns _
  claim report_on(a, terms) == report_on(b, terms)

  x = report_on(a, terms)
  y = report_on(b, terms)
  a_order = a.draw_order(terms.seed)
  has_one_draw_order(a, b, terms.seed)
  has_one_priority_table(a, b, terms.small_below)
  only_range_has_candidates(a, a_order)
  only_range_has_candidates(b, b.draw_order(terms.seed))
  has_one_report(
    x,
    y,
    a_order.map(entry => entry.form),
    a.range,
    terms.budget,
    find_priority(a, terms.small_below),
    find_priority(b, terms.small_below),
  )
}

proof fn has_one_report(
  x: [Candidate],
  y: [Candidate],
  forms: [Form],
  range: PriceRange?,
  budget: Budget,
  a: Priority,
  b: Priority,
) {
  require priorities_agree_in_range(a, b, range),
    lists_candidates(x, forms, range),
    lists_candidates(y, forms, range)
  require x.strictly_sorted((p, q) => p.price < q.price),
    y.strictly_sorted((p, q) => p.price < q.price)
  require every row in x {
    matches_tally(row, forms, budget, a) and row.is_chosen == is_best_row(row, x)
  }

  require every row in y {
    matches_tally(row, forms, budget, b) and row.is_chosen == is_best_row(row, y)
  }

  claim x == y

  same_members_sorted(x.map(row => row.price), y.map(row => row.price), (p, q) => p < q)
  prove every i in 0..x.size { Candidate { ..x[i], is_chosen: y[i].is_chosen } == y[i] } by {
    has_one_row(x[i], y[i], forms, budget, a, b)
  }
}

proof fn has_one_row(
  x: Candidate,
  y: Candidate,
  forms: [Form],
  budget: Budget,
  a: Priority,
  b: Priority,
) {
  require x.price == y.price, matches_tally(x, forms, budget, a), matches_tally(y, forms, budget, b)
  require every holder: Text { a.covers(holder, x.price) == b.covers(holder, x.price) }
  claim Candidate { ..x, is_chosen: y.is_chosen } == y

  has_same_requests(forms, budget, a, b, x.price)
}

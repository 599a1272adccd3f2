// The claims of `settle` leave it no choice, and none of them depends on how the book is listed.
part of buyback

// Two books with the same forms and holdings get the same price, and the same answer to each form.
pub proof fn listing_is_ignored(a: Book, b: Book, terms: Terms) {
  require a.range == b.range, is_permutation(a.forms, b.forms)
  require every holder: Text { a.holding(holder) == b.holding(holder) }
  require settle(a, terms) returns _, settle(b, terms) returns _
  claim settle(a, terms).price == settle(b, terms).price
  claim every line in settle(a, terms).lines {
    every other in settle(b, terms).lines {
      if line.form.id == other.form.id { is_same_answer(line, other) }
    }
  }

  out_of_range_is_ignored(a, b, terms)

  // What a form keeps depends on a sum over the others, which their order doesn't change.
  prove every form in a.forms { shares_kept(form, a) == shares_kept(form, b) } by {
    is_trimmed_alike(form, a, b, _ => true)
  }

  prove every form in a.forms {
    every other in b.forms {
      if form.id == other.id { form == other }
    }
  }
}

// Whether two books differ only in their order, and in forms that are out of range.
pub spec fn books_agree_in_range(a: Book, b: Book) -> Bool {
  a.range == b.range
    and is_permutation(forms_in_range(a), forms_in_range(b))
    and every holder: Text { a.holding(holder) == b.holding(holder) }
}

// The name that callers' own claims may still use.
pub spec fn is_same_tender(a: Book, b: Book) -> Bool { books_agree_in_range(a, b) }

// Such books get the same price, and the same answer to each form that's in both. But a form that's
// out of range counts towards a holding, so it can change what's trimmed from another such form.
pub proof fn out_of_range_is_ignored(a: Book, b: Book, terms: Terms) {
  require books_agree_in_range(a, b)
  require settle(a, terms) returns _, settle(b, terms) returns _
  claim settle(a, terms).price == settle(b, terms).price
  claim every line in settle(a, terms).lines {
    every other in settle(b, terms).lines {
      if line.form == other.form
          and (not is_above_range(line.form, a.range) or line.trimmed == other.trimmed) {
        is_same_answer(line, other)
      }
    }
  }

  range_is_trimmed_alike(a, b)
  trimming_keeps_agreement(a, b)
  has_one_settlement(Tender.of(a), Tender.of(b), terms)
  x = settle_tender(Tender.of(a), terms).answers
  y = settle_tender(Tender.of(b), terms).answers
  answers_carry_over(a, b, settle(a, terms).lines, settle(b, terms).lines, x, y)
}

// Removing a void form changes no other line, nor the price, nor the report.
pub proof fn void_form_is_ignored(a: Book, b: Book, at: Int, terms: Terms) {
  require a.range == b.range, 0 <= at < a.forms.size, b.forms == a.forms.without(at)
  require every holder: Text { a.holding(holder) == b.holding(holder) }
  require settle(a, terms) returns _, settle(b, terms) returns _
  require report(a, terms) returns _, report(b, terms) returns _
  require settle(a, terms).lines[at].outcome is :void
  claim settle(a, terms).price == settle(b, terms).price and report(a, terms) == report(b, terms)
  claim every line in settle(a, terms).lines {
    every other in settle(b, terms).lines {
      if line.form == other.form { is_same_answer(line, other) }
    }
  }

  // Both books keep the same forms, for the same shares.
  void_form_takes_nothing(a, b, at)
  has_one_settlement(Tender.of(a), Tender.of(b), terms)
  reports_agree(Tender.of(a), Tender.of(b), terms)
  x = settle_tender(Tender.of(a), terms).answers
  y = settle_tender(Tender.of(b), terms).answers
  answers_carry_over(a, b, settle(a, terms).lines, settle(b, terms).lines, x, y)
}

// Whether a book trims makes no difference, if both kinds of book would take its forms.
pub proof fn needless_trimming_is_ignored(a: Book, b: Book, terms: Terms) {
  require a.range == b.range, a.forms == b.forms
  require every holder: Text { a.holding(holder) == b.holding(holder) }
  require settle(a, terms) returns _, settle(b, terms) returns _
  require report(a, terms) returns _, report(b, terms) returns _
  claim settle(a, terms) == settle(b, terms) and report(a, terms) == report(b, terms)

  listing_is_ignored(a, b, terms)
  report_ignores_out_of_range(a, b, terms)
}

// The same as `books_agree_in_range`, for the forms that trimming keeps.
spec fn tenders_agree_in_range(a: Tender, b: Tender) -> Bool {
  a.range == b.range
    and is_permutation(entered_forms(a), entered_forms(b))
    and every holder: Text { a.holding(holder) == b.holding(holder) }
}

proof fn has_one_settlement(a: Tender, b: Tender, terms: Terms) {
  require tenders_agree_in_range(a, b)
  require settle_tender(a, terms) returns _, settle_tender(b, terms) returns _
  claim settle_tender(a, terms).price == settle_tender(b, terms).price
  claim every answer in settle_tender(a, terms).answers {
    every other in settle_tender(b, terms).answers {
      if answer.form == other.form { differ_only_in_position(answer, other) }
    }
  }

  // The tenders have one price and one order of the draw, and in that order their answers match.
  x = settle_tender(a, terms)
  y = settle_tender(b, terms)
  a_order = a.draw_order(terms.seed)
  b_order = b.draw_order(terms.seed)
  has_one_draw_order(a, b, terms.seed)
  has_one_priority_table(a, b, terms.small_below)  // They differ only above the highest price.
  has_one_price(
    a_order.map(entry => entry.form),
    a.range,
    terms.budget,
    find_priority(a, terms.small_below),
    find_priority(b, terms.small_below),
    x.price,
    y.price,
  )
  order_covers_range(a, a_order, x.answers)
  order_covers_range(b, b_order, y.answers)
  xs = arranged(x.answers, a_order)
  ys = arranged(y.answers, b_order)
  prove xs.size == ys.size
  prove every i in 0..xs.size { xs[i].form == ys[i].form }
  if x.price is some(price) {
    prove every i in 0..xs.size { xs[i].has_priority == ys[i].has_priority } by {
      has_one_priority(a, b, xs[i].form.holder, terms.small_below, price)
    }
  }

  has_one_answer(xs, ys, terms.budget, x.price)
  answers_match_by_id(x.answers, y.answers, a_order, b_order, a.range)
}

spec fn is_under_ceiling(price: Price, range: PriceRange?) -> Bool {
  if range is some(announced) { price <= announced.highest }
}

// Above the highest price, a form that's out of range could complete a small holding.
spec fn priorities_agree_in_range(a: Priority, b: Priority, range: PriceRange?) -> Bool {
  every holder: Text {
    every price: Price {
      if is_under_ceiling(price, range) { a.covers(holder, price) == b.covers(holder, price) }
    }
  }
}

proof fn has_one_priority_table(a: Tender, b: Tender, small_below: Shares) {
  require tenders_agree_in_range(a, b)
  require find_priority(a, small_below) returns _, find_priority(b, small_below) returns _
  claim priorities_agree_in_range(
    find_priority(a, small_below),
    find_priority(b, small_below),
    a.range,
  )

  prove every holder: Text {
    every price: Price {
      if is_under_ceiling(price, a.range) {
        qualifies(a, holder, small_below, price) == qualifies(b, holder, small_below, price)
      }
    }
  } by {
    if is_under_ceiling(price, a.range) { has_one_priority(a, b, holder, small_below, price) }
  }
}

proof fn has_one_draw_order(a: Tender, b: Tender, seed: Int) {
  require tenders_agree_in_range(a, b)
  claim a.draw_order(seed).map(entry => entry.form) == b.draw_order(seed).map(entry => entry.form)

  prove entered_forms(a).all_distinct(form => form.id)

  draw_ignores_listing(entries_in_range(a), entries_in_range(b), seed)
}

// The order of the draw leads to each answer that's in range, and to no other.
proof fn order_covers_range(tender: Tender, order: [Entry], answers: [Answer]) {
  require is_permutation(
    order,
    with_positions(tender.forms()).filter(entry => entry.form.is_in_range(tender.range)),
  )
  require answers.size == tender.forms().size
  require every i, answer in answers { answer.position == i and answer.form == tender.forms()[i] }
  claim every entry in order {
    0 <= entry.position < answers.size
      and answers[entry.position].form == entry.form
      and not is_above_range(entry.form, tender.range)
  }

  claim every answer in answers {
    is_above_range(answer.form, tender.range) or order.has(entry_of(answer))
  }

  prove answers.map(entry_of) == with_positions(tender.forms())
}

pub spec fn is_same_answer(a: Line, b: Line) -> Bool { Line { ..a, position: b.position } == b }

proof fn has_one_price(
  forms: [Form],
  range: PriceRange?,
  budget: Budget,
  a: Priority,
  b: Priority,
  x: Price?,
  y: Price?,
) {
  require priorities_agree_in_range(a, b, range)
  require is_best_price(x, forms, range, budget, a), is_best_price(y, forms, range, budget, b)
  claim x == y

  prove every price: Price {
    if is_under_ceiling(price, range) {
      bought_at(forms, budget, a, price) == bought_at(forms, budget, b, price)
    }
  } by {
    if is_under_ceiling(price, range) { has_same_requests(forms, budget, a, b, price) }
  }
}

proof fn has_same_requests(forms: [Form], budget: Budget, a: Priority, b: Priority, price: Price) {
  require every holder: Text { a.covers(holder, price) == b.covers(holder, price) }
  claim requests_at(forms, budget, a, price, true) == requests_at(forms, budget, b, price, true)
  claim requests_at(forms, budget, a, price, false) == requests_at(forms, budget, b, price, false)
  claim bought_at(forms, budget, a, price) == bought_at(forms, budget, b, price)
}

proof fn has_one_priority(a: Tender, b: Tender, holder: Str, small_below: Int, price: Price) {
  require tenders_agree_in_range(a, b), is_under_ceiling(price, a.range)
  claim qualifies(a, holder, small_below, price) == qualifies(b, holder, small_below, price)

  // In either book, a form that's out of range wouldn't take this price.
  only_range_accepts(a.forms(), a.range, price)
  only_range_accepts(b.forms(), b.range, price)
  permutation_filter(entered_forms(a), entered_forms(b), form => accepts(form, price))
}

proof fn only_range_accepts(forms: [Form], range: PriceRange?, price: Price) {
  require is_under_ceiling(price, range)
  claim forms.filter(form => accepts(form, price))
    == forms.filter(form => not is_above_range(form, range)).filter(form => accepts(form, price))
  decreases forms.size

  if forms.size > 0 { only_range_accepts(forms[..forms.size - 1], range, price) }
}

proof fn answers_match_by_id(
  a: [Answer],
  b: [Answer],
  a_order: [Entry],
  b_order: [Entry],
  range: PriceRange?,
) {
  require every i, answer in a { answer.position == i }
  require every i, answer in b { answer.position == i }
  require every answer in a {
    is_above_range(answer.form, range) or a_order.has(entry_of(answer))
  }

  require a_order.size == b_order.size
  require every entry in a_order { 0 <= entry.position < a.size }
  require every entry in b_order { 0 <= entry.position < b.size }
  require b.all_distinct(answer => answer.form.id)
  require every i in 0..a_order.size {
    differ_only_in_position(a[a_order[i].position], b[b_order[i].position])
  }

  claim every answer in a {
    every other in b {
      if answer.form.id == other.form.id and not is_above_range(answer.form, range) {
        differ_only_in_position(answer, other)
      }
    }
  }
}

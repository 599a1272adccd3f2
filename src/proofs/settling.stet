part of settling

// The answers that were made and those that were set aside sort back into the book's order.
proof fn every_form_is_answered(
  tender: Tender,
  entries: [Entry],
  made: [Answer],
  aside: [Answer],
  sorted: [Answer],
) {
  spec all = with_positions(tender.forms())

  require is_permutation(entries, all.filter(entry => entry.form.is_in_range(tender.range)))
  require are_answers_to(made, entries)
  require aside.map(entry_of) == all.filter(entry => not entry.form.is_in_range(tender.range))
  require is_permutation(sorted, made + aside), sorted.sorted((a, b) => a.position < b.position)

  claim sorted.size == tender.forms().size
  claim every i, answer in sorted { answer.position == i and answer.form == tender.forms()[i] }
  claim every answer in made {
    sorted.get(answer.position) == answer and not is_above_range(answer.form, tender.range)
  }

  claim every entry in entries { 0 <= entry.position < sorted.size }
  claim arranged(sorted, entries).map(answer => answer.form) == entries.map(entry => entry.form)

  both_parts_answer(all, entry => entry.form.is_in_range(tender.range), made, aside)
  permutation_map(sorted, made + aside, entry_of)
  sorting_restores_order(sorted, all)
}

proof fn sorting_restores_order(answers: [Answer], entries: [Entry]) {
  require are_answers_to(answers, entries), answers.sorted((a, b) => a.position < b.position)
  require every i, entry in entries { entry.position == i }
  claim answers.size == entries.size
  claim every i, answer in answers { answer.position == i and answer.form == entries[i].form }

  permutation_sorted(answers.map(entry_of), entries, (a, b) => a.position < b.position)
}

proof fn totals_ignore_aside(made: [Answer], aside: [Answer], sorted: [Answer]) {
  require is_permutation(sorted, made + aside), aside.all(is_set_aside)
  claim every answer in sorted { made.has(answer) or aside.has(answer) }
  claim shares_bought(sorted) == shares_bought(made)
  claim sorted.sum(answer => answer.paid.units) == made.sum(answer => answer.paid.units)
  claim if serves_priority_first(made) { serves_priority_first(sorted) }

  permutation_sum(sorted, made + aside, answer => if answer.has_priority { 0 } else { answer.sold })
}

proof fn priority_ignores_aside(made: [Answer], aside: [Answer], sorted: [Answer], room: Int) {
  require is_permutation(sorted, made + aside), aside.all(is_set_aside), spares_priority(made, room)
  claim spares_priority(sorted, room)
}

// The forms that are set aside aren't entered at any price.
pub proof fn only_range_has_candidates(tender: Tender, entries: [Entry]) {
  spec forms = entries.map(entry => entry.form)

  require is_permutation(forms, entered_forms(tender))

  claim every form in tender.forms() {
    if form.entered_at(tender.range) is not none { forms.has(form) }
  }

  claim every price: Price {
    is_candidate(price, forms, tender.range) == is_candidate(price, tender.forms(), tender.range)
  }
}

proof fn rounds_are_arranged(
  made: [Answer],
  sorted: [Answer],
  entries: [Entry],
  is_inside: fn(Entry) -> Bool,
  priority: Priority,
  price: Price,
  room: Int,
) {
  require are_answers_to(made, entries),
    every answer in made { sorted.get(answer.position) == answer }
  require every entry in entries { 0 <= entry.position < sorted.size }
  require every answer in made {
    takes_part(answer) == is_inside(entry_of(answer))
      and answer.has_priority == (takes_part(answer) and priority.covers(answer.form.holder, price))
  }

  require has_two_rounds(made, room), keeps_order(made, entries.filter(is_inside), priority, price)
  claim has_two_rounds(arranged(sorted, entries), room)

  round_keeps_order(
    made,
    sorted,
    entries,
    is_first,
    is_inside,
    entry => priority.covers(entry.form.holder, price),
  )
  round_keeps_order(
    made,
    sorted,
    entries,
    is_second,
    is_inside,
    entry => not priority.covers(entry.form.holder, price),
  )
}

// A round was made in the order of the entries, so arranging the sorted answers brings it back.
proof fn round_keeps_order(
  made: [Answer],
  sorted: [Answer],
  entries: [Entry],
  is_in_round: fn(Answer) -> Bool,
  is_inside: fn(Entry) -> Bool,
  has_rank: fn(Entry) -> Bool,
) {
  require are_answers_to(made, entries),
    every answer in made { sorted.get(answer.position) == answer }
  require every entry in entries { 0 <= entry.position < sorted.size }
  require every answer in made {
    is_in_round(answer) == (is_inside(entry_of(answer)) and has_rank(entry_of(answer)))
  }

  require made.filter(is_in_round).map(entry_of) == entries.filter(is_inside).filter(has_rank)
  claim arranged(sorted, entries).filter(is_in_round) == made.filter(is_in_round)

  filter_arranged(sorted, entries, is_in_round, is_inside, has_rank)
}

proof fn filter_arranged(
  answers: [Answer],
  entries: [Entry],
  is_in_round: fn(Answer) -> Bool,
  is_inside: fn(Entry) -> Bool,
  has_rank: fn(Entry) -> Bool,
) {
  require every entry in entries {
    0 <= entry.position < answers.size
      and is_in_round(answers[entry.position]) == (is_inside(entry) and has_rank(entry))
  }

  claim arranged(answers, entries).filter(is_in_round)
    == arranged(answers, entries.filter(is_inside).filter(has_rank))
}

pub proof fn has_one_settlement(a: Tender, b: Tender, terms: Terms) {
  require tenders_agree_in_range(a, b)
  require settle_tender(a, terms) returns _, settle_tender(b, terms) returns _
  claim settle_tender(a, terms).price == settle_tender(b, terms).price
  claim every answer in settle_tender(a, terms).answers {
    every other in settle_tender(b, terms).answers {
      if answer.form == other.form { differ_only_in_position(answer, other) }
    }
  }

  // The tenders have one price and one order of the draw, and in that order their answers match.
  x = settle_tender(a, terms)
  y = settle_tender(b, terms)
  a_order = a.draw_order(terms.seed)
  b_order = b.draw_order(terms.seed)
  has_one_draw_order(a, b, terms.seed)
  has_one_priority_table(a, b, terms.small_below)  // They differ only above the highest price.
  has_one_price(
    a_order.map(entry => entry.form),
    a.range,
    terms.budget,
    find_priority(a, terms.small_below),
    find_priority(b, terms.small_below),
    x.price,
    y.price,
  )
  order_covers_range(a, a_order, x.answers)
  order_covers_range(b, b_order, y.answers)
  xs = arranged(x.answers, a_order)
  ys = arranged(y.answers, b_order)
  prove xs.size == ys.size
  prove every i in 0..xs.size { xs[i].form == ys[i].form }
  if x.price is some(price) {
    prove every i in 0..xs.size { xs[i].has_priority == ys[i].has_priority } by {
      has_one_priority(a, b, xs[i].form.holder, terms.small_below, price)
    }
  }

  has_one_answer(xs, ys, terms.budget, x.price)
  answers_match_by_id(x.answers, y.answers, a_order, b_order, a.range)
}

// The order of the draw leads to each answer that's in range, and to no other.
proof fn order_covers_range(tender: Tender, order: [Entry], answers: [Answer]) {
  require is_permutation(
    order,
    with_positions(tender.forms()).filter(entry => entry.form.is_in_range(tender.range)),
  )
  require answers.size == tender.forms().size
  require every i, answer in answers { answer.position == i and answer.form == tender.forms()[i] }
  claim every entry in order {
    0 <= entry.position < answers.size
      and answers[entry.position].form == entry.form
      and not is_above_range(entry.form, tender.range)
  }

  claim every answer in answers {
    is_above_range(answer.form, tender.range) or order.has(entry_of(answer))
  }

  prove answers.map(entry_of) == with_positions(tender.forms())
}

proof fn answers_match_by_id(
  a: [Answer],
  b: [Answer],
  a_order: [Entry],
  b_order: [Entry],
  range: PriceRange?,
) {
  require every i, answer in a { answer.position == i }
  require every i, answer in b { answer.position == i }
  require every answer in a {
    is_above_range(answer.form, range) or a_order.has(entry_of(answer))
  }

  require a_order.size == b_order.size
  require every entry in a_order { 0 <= entry.position < a.size }
  require every entry in b_order { 0 <= entry.position < b.size }
  require b.all_distinct(answer => answer.form.id)
  require every i in 0..a_order.size {
    differ_only_in_position(a[a_order[i].position], b[b_order[i].position])
  }

  claim every answer in a {
    every other in b {
      if answer.form.id == other.form.id and not is_above_range(answer.form, range) {
        differ_only_in_position(answer, other)
      }
    }
  }
}

part of buyback

spec fn entry_of(answer: Answer) -> Entry { Entry { position: answer.position, form: answer.form } }

// Whether the answers are for exactly these entries, in any order.
spec fn are_answers_to(answers: [Answer], entries: [Entry]) -> Bool {
  is_permutation(answers.map(entry_of), entries)
}

// Answering the entries that pass a test, and then those that don't, answers them all.
proof fn both_parts_answer(entries: [Entry], passes: fn(Entry) -> Bool, a: [Answer], b: [Answer]) {
  require are_answers_to(a, entries.filter(entry => passes(entry)))
  require are_answers_to(b, entries.filter(entry => not passes(entry)))
  claim are_answers_to(a + b, entries)

  prove (a + b).map(entry_of) == a.map(entry_of) + b.map(entry_of)
}

proof fn sorting_restores_order(answers: [Answer], entries: [Entry]) {
  require are_answers_to(answers, entries), answers.sorted((a, b) => a.position < b.position)
  require every i, entry in entries { entry.position == i }
  claim answers.size == entries.size
  claim every i, answer in answers { answer.position == i and answer.form == entries[i].form }

  permutation_sorted(answers.map(entry_of), entries, (a, b) => a.position < b.position)
}

// Whether each round's answers are in the order of these entries.
spec fn keeps_order(answers: [Answer], entries: [Entry], priority: Priority, price: Price) -> Bool {
  opaque
  answers.filter(is_first).map(entry_of)
      == entries.filter(entry => priority.covers(entry.form.holder, price))
    and answers.filter(is_second).map(entry_of)
      == entries.filter(entry => not priority.covers(entry.form.holder, price))
}

proof fn rounds_keep_order(
  first: [Answer],
  second: [Answer],
  entries: [Entry],
  priority: Priority,
  price: Price,
) {
  require (first + second).filter(is_first) == first, (first + second).filter(is_second) == second
  require first.map(entry_of) == entries.filter(entry => priority.covers(entry.form.holder, price))
  require second.map(entry_of)
    == entries.filter(entry => not priority.covers(entry.form.holder, price))
  claim keeps_order(first + second, entries, priority, price)
}

proof fn rounds_join(first: [Answer], second: [Answer], room: Int) {
  require first.all(is_first), second.all(is_second)
  require is_fair_round(first, room), is_fair_round(second, room - shares_bought(first))
  claim (first + second).filter(is_first) == first
  claim (first + second).filter(is_second) == second
  claim has_two_rounds(first + second, room)

  filter_join(first, second, is_first)
  filter_all(first, is_first)
  filter_join(first, second, is_second)
  filter_none(first, is_second)
}

// The second round only has what the first had no use for.
proof fn first_round_is_served(first: [Answer], second: [Answer], room: Int) {
  require first.all(is_first), second.all(is_second)
  require shares_bought(first) + shares_bought(second) <= room
  require every answer in first { has_no_more_to_sell(answer, room - shares_bought(first)) }
  require every answer in second {
    has_no_more_to_sell(answer, room - shares_bought(first) - shares_bought(second))
  }

  claim serves_priority_first(first + second)
  claim every answer in first + second {
    has_no_more_to_sell(answer, room - shares_bought(first + second))
  }
}

proof fn rounds_ignore_others(answers: [Answer], others: [Answer], room: Int) {
  require has_two_rounds(answers, room)
  require every answer in others { not is_first(answer) and not is_second(answer) }
  claim (answers + others).filter(is_first) == answers.filter(is_first)
  claim (answers + others).filter(is_second) == answers.filter(is_second)
  claim has_two_rounds(answers + others, room)
}

proof fn rounds_are_arranged(
  made: [Answer],
  sorted: [Answer],
  entries: [Entry],
  is_inside: fn(Entry) -> Bool,
  priority: Priority,
  price: Price,
  room: Int,
) {
  require are_answers_to(made, entries),
    every answer in made { sorted.get(answer.position) == answer }
  require every entry in entries { 0 <= entry.position < sorted.size }
  require every answer in made {
    takes_part(answer) == is_inside(entry_of(answer))
      and answer.has_priority == (takes_part(answer) and priority.covers(answer.form.holder, price))
  }

  require has_two_rounds(made, room), keeps_order(made, entries.filter(is_inside), priority, price)
  claim has_two_rounds(arranged(sorted, entries), room)

  round_keeps_order(
    made,
    sorted,
    entries,
    is_first,
    is_inside,
    entry => priority.covers(entry.form.holder, price),
  )
  round_keeps_order(
    made,
    sorted,
    entries,
    is_second,
    is_inside,
    entry => not priority.covers(entry.form.holder, price),
  )
}

// A round was made in the order of the entries, so arranging the sorted answers brings it back.
proof fn round_keeps_order(
  made: [Answer],
  sorted: [Answer],
  entries: [Entry],
  is_in_round: fn(Answer) -> Bool,
  is_inside: fn(Entry) -> Bool,
  has_rank: fn(Entry) -> Bool,
) {
  require are_answers_to(made, entries),
    every answer in made { sorted.get(answer.position) == answer }
  require every entry in entries { 0 <= entry.position < sorted.size }
  require every answer in made {
    is_in_round(answer) == (is_inside(entry_of(answer)) and has_rank(entry_of(answer)))
  }

  require made.filter(is_in_round).map(entry_of) == entries.filter(is_inside).filter(has_rank)
  claim arranged(sorted, entries).filter(is_in_round) == made.filter(is_in_round)

  filter_arranged(sorted, entries, is_in_round, is_inside, has_rank)
}

proof fn filter_arranged(
  answers: [Answer],
  entries: [Entry],
  is_in_round: fn(Answer) -> Bool,
  is_inside: fn(Entry) -> Bool,
  has_rank: fn(Entry) -> Bool,
) {
  require every entry in entries {
    0 <= entry.position < answers.size
      and is_in_round(answers[entry.position]) == (is_inside(entry) and has_rank(entry))
  }

  claim arranged(answers, entries).filter(is_in_round)
    == arranged(answers, entries.filter(is_inside).filter(has_rank))
}

spec fn requests_of(entries: [Entry]) -> [Request] {
  entries.map(entry => entry.form).map(request_of)
}

spec fn both_rounds_buy(entries: [Entry], room: Int, priority: Priority, price: Price) -> Int {
  opaque

  favored = entries.filter(entry => priority.covers(entry.form.holder, price))
  others = entries.filter(entry => not priority.covers(entry.form.holder, price))
  first = round_buys(requests_of(favored), room)
  first + round_buys(requests_of(others), room - first)
}

// The rounds that `buy_at` makes are those that the search for the price counts.
proof fn rounds_match_tally(entries: [Entry], budget: Budget, priority: Priority, price: Price) {
  spec inside = entries.filter(entry => can_sell(entry.form, budget, price))
  spec forms = entries.map(entry => entry.form)

  claim both_rounds_buy(inside, capacity(budget, price), priority, price)
    == bought_at(forms, budget, priority, price)

  round_has_same_requests(entries, budget, priority, price, true)
  round_has_same_requests(entries, budget, priority, price, false)
}

proof fn round_has_same_requests(
  entries: [Entry],
  budget: Budget,
  priority: Priority,
  price: Price,
  has_priority: Bool,
) {
  claim requests_of(
    entries
      .filter(entry => can_sell(entry.form, budget, price))
      .filter(entry => priority.covers(entry.form.holder, price) == has_priority)
  ) == requests_at(entries.map(entry => entry.form), budget, priority, price, has_priority)
}

// Whether this is the answer to a form that's out of range.
spec fn is_set_aside(answer: Answer) -> Bool {
  answer.outcome is :out_of_range
    and not answer.has_priority
    and answer.pro_rata == 0
    and answer.sold == 0
    and answer.returned == answer.form.shares
    and answer.paid == 0
}

// The answers that were made and those that were set aside sort back into the book's order.
proof fn every_form_is_answered(
  tender: Tender,
  entries: [Entry],
  made: [Answer],
  aside: [Answer],
  sorted: [Answer],
) {
  spec all = with_positions(tender.forms())

  require is_permutation(entries, all.filter(entry => entry.form.is_in_range(tender.range)))
  require are_answers_to(made, entries)
  require aside.map(entry_of) == all.filter(entry => not entry.form.is_in_range(tender.range))
  require is_permutation(sorted, made + aside), sorted.sorted((a, b) => a.position < b.position)

  claim sorted.size == tender.forms().size
  claim every i, answer in sorted { answer.position == i and answer.form == tender.forms()[i] }
  claim every answer in made {
    sorted.get(answer.position) == answer and not is_above_range(answer.form, tender.range)
  }

  claim every entry in entries { 0 <= entry.position < sorted.size }
  claim arranged(sorted, entries).map(answer => answer.form) == entries.map(entry => entry.form)

  both_parts_answer(all, entry => entry.form.is_in_range(tender.range), made, aside)
  permutation_map(sorted, made + aside, entry_of)
  sorting_restores_order(sorted, all)
}

proof fn totals_ignore_aside(made: [Answer], aside: [Answer], sorted: [Answer]) {
  require is_permutation(sorted, made + aside), aside.all(is_set_aside)
  claim every answer in sorted { made.has(answer) or aside.has(answer) }
  claim shares_bought(sorted) == shares_bought(made)
  claim sorted.sum(answer => answer.paid.units) == made.sum(answer => answer.paid.units)
  claim if serves_priority_first(made) { serves_priority_first(sorted) }

  permutation_sum(sorted, made + aside, answer => if answer.has_priority { 0 } else { answer.sold })
}

proof fn priority_ignores_aside(made: [Answer], aside: [Answer], sorted: [Answer], room: Int) {
  require is_permutation(sorted, made + aside), aside.all(is_set_aside), spares_priority(made, room)
  claim spares_priority(sorted, room)
}

// The forms that are set aside aren't entered at any price.
proof fn only_range_has_candidates(tender: Tender, entries: [Entry]) {
  spec forms = entries.map(entry => entry.form)

  require is_permutation(forms, entered_forms(tender))

  claim every form in tender.forms() {
    if form.entered_at(tender.range) is not none { forms.has(form) }
  }

  claim every price: Price {
    is_candidate(price, forms, tender.range) == is_candidate(price, tender.forms(), tender.range)
  }
}

part of buying

// Answering the entries that pass a test, and then those that don't, answers them all.
pub proof fn both_parts_answer(
  entries: [Entry],
  passes: fn(Entry) -> Bool,
  a: [Answer],
  b: [Answer],
) {
  require are_answers_to(a, entries.filter(entry => passes(entry)))
  require are_answers_to(b, entries.filter(entry => not passes(entry)))
  claim are_answers_to(a + b, entries)

  prove (a + b).map(entry_of) == a.map(entry_of) + b.map(entry_of)
}

proof fn rounds_keep_order(
  first: [Answer],
  second: [Answer],
  entries: [Entry],
  priority: Priority,
  price: Price,
) {
  require (first + second).filter(is_first) == first, (first + second).filter(is_second) == second
  require first.map(entry_of) == entries.filter(entry => priority.covers(entry.form.holder, price))
  require second.map(entry_of)
    == entries.filter(entry => not priority.covers(entry.form.holder, price))
  claim keeps_order(first + second, entries, priority, price)
}

proof fn rounds_join(first: [Answer], second: [Answer], room: Int) {
  require first.all(is_first), second.all(is_second)
  require is_fair_round(first, room), is_fair_round(second, room - shares_bought(first))
  claim (first + second).filter(is_first) == first
  claim (first + second).filter(is_second) == second
  claim has_two_rounds(first + second, room)

  filter_join(first, second, is_second)
  filter_none(first, is_second)
}

// The second round only has what the first had no use for.
proof fn first_round_is_served(first: [Answer], second: [Answer], room: Int) {
  require first.all(is_first), second.all(is_second)
  require shares_bought(first) + shares_bought(second) <= room
  require every answer in first { has_no_more_to_sell(answer, room - shares_bought(first)) }
  require every answer in second {
    has_no_more_to_sell(answer, room - shares_bought(first) - shares_bought(second))
  }

  claim serves_priority_first(first + second)
  claim every answer in first + second {
    has_no_more_to_sell(answer, room - shares_bought(first + second))
  }
}

proof fn rounds_ignore_others(answers: [Answer], others: [Answer], room: Int) {
  require has_two_rounds(answers, room)
  require every answer in others { not is_first(answer) and not is_second(answer) }
  claim (answers + others).filter(is_first) == answers.filter(is_first)
  claim (answers + others).filter(is_second) == answers.filter(is_second)
  claim has_two_rounds(answers + others, room)
}

// The rounds that `buy_at` makes are those that the search for the price counts.
proof fn rounds_match_tally(entries: [Entry], budget: Budget, priority: Priority, price: Price) {
  spec inside = entries.filter(entry => can_sell(entry.form, budget, price))
  spec forms = entries.map(entry => entry.form)

  claim both_rounds_buy(inside, capacity(budget, price), priority, price)
    == bought_at(forms, budget, priority, price)

  round_has_same_requests(entries, budget, priority, price, true)
  round_has_same_requests(entries, budget, priority, price, false)
}

pub proof fn round_has_same_requests(
  entries: [Entry],
  budget: Budget,
  priority: Priority,
  price: Price,
  has_priority: Bool,
) {
  claim requests_of(
    entries
      .filter(entry => can_sell(entry.form, budget, price))
      .filter(entry => priority.covers(entry.form.holder, price) == has_priority)
  ) == requests_at(entries.map(entry => entry.form), budget, priority, price, has_priority)
}

pub proof fn cost_is_price_times_shares(answers: [Answer], price: Price) {
  require every answer in answers { is_honored(answer, price) }
  claim answers.sum(answer => answer.paid.units) == shares_bought(answers) * price.units
}

pub proof fn has_one_answer(a: [Answer], b: [Answer], budget: Budget, price: Price?) {
  require a.size == b.size
  require every i in 0..a.size {
    a[i].form == b[i].form and a[i].has_priority == b[i].has_priority
  }

  require every answer in a {
    is_honored(answer, price) and fits_outcome(answer) and explains_exclusion(answer, budget, price)
  }

  require every answer in b {
    is_honored(answer, price) and fits_outcome(answer) and explains_exclusion(answer, budget, price)
  }

  require if price is some(each) {
    has_two_rounds(a, capacity(budget, each)) and has_two_rounds(b, capacity(budget, each))
  }

  claim every i in 0..a.size { differ_only_in_position(a[i], b[i]) }

  if price is some(each) {
    room = capacity(budget, each)
    has_one_round(a, b, is_first, room)
    has_one_round(a, b, is_second, room - shares_bought(a.filter(is_first)))
  }
}

proof fn has_one_round(a: [Answer], b: [Answer], is_in_round: fn(Answer) -> Bool, room: Int) {
  require a.size == b.size
  require every i in 0..a.size {
    a[i].form == b[i].form and is_in_round(a[i]) == is_in_round(b[i])
  }

  require is_fair_round(a.filter(is_in_round), room), is_fair_round(b.filter(is_in_round), room)
  claim every i in 0..a.size {
    if is_in_round(a[i]) { award_of(a[i]) == award_of(b[i]) }
  }

  claim shares_bought(a.filter(is_in_round)) == shares_bought(b.filter(is_in_round))

  filtered_forms_agree(a, b, is_in_round)
  has_one_allocation(
    a.filter(is_in_round).map(answer => answer.form),
    a.filter(is_in_round).map(award_of),
    b.filter(is_in_round).map(award_of),
    room,
  )
  filtered_awards_agree(a, b, is_in_round)
}

// These two are about lists in which a test keeps the same places.
proof fn filtered_forms_agree(a: [Answer], b: [Answer], keeps: fn(Answer) -> Bool) {
  require a.size == b.size
  require every i in 0..a.size { keeps(a[i]) == keeps(b[i]) and a[i].form == b[i].form }
  claim a.filter(keeps).map(answer => answer.form) == b.filter(keeps).map(answer => answer.form)
  decreases a.size

  if a.size > 0 {
    filtered_forms_agree(a[..a.size - 1], b[..a.size - 1], keeps)
  }
}

proof fn filtered_awards_agree(a: [Answer], b: [Answer], keeps: fn(Answer) -> Bool) {
  require a.size == b.size, every i in 0..a.size { keeps(a[i]) == keeps(b[i]) }
  require a.filter(keeps).map(award_of) == b.filter(keeps).map(award_of)
  claim every i in 0..a.size {
    if keeps(a[i]) { award_of(a[i]) == award_of(b[i]) }
  }

  decreases a.size

  if a.size > 0 {
    last = a.size - 1
    prove every i in 0..a.filter(keeps).size {
      award_of(a.filter(keeps)[i]) == award_of(b.filter(keeps)[i])
    }

    filtered_awards_agree(a[..last], b[..last], keeps)
  }
}

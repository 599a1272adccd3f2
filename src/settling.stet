// Finds a tender's price, and answers each of its forms at that price.
part rules/settling, proofs/settling

import ../buyback { Terms, is_above_range }
import ./book { Price }
import ./buying {
  Answer, are_answers_to, both_parts_answer, buy_at, differ_only_in_position, entry_of,
  explains_exclusion, fits_outcome, has_no_more_to_sell, has_one_answer, has_two_rounds,
  holders_are_rounded_once, is_first, is_honored, is_second, keeps_order, returned_answer,
  rounds_holders_once, serves_priority_first, shares_bought, spares_priority, takes_part,
}
import ./lottery { Entry, with_positions }
import ./price_range { PriceRange, is_announced }
import ./pricing {
  bought_at, can_sell, capacity, find_price, has_one_price, is_best_price, is_candidate,
}
import ./priority as priorities {
  Priority, find_priority, has_one_priority, has_one_priority_table, qualifies,
}
import ./tender as tenders { Tender, entered_forms, has_one_draw_order, tenders_agree_in_range }

pub data Purchase {
  price: Price?,          // It's none if nothing could be bought.
  answers: List<Answer>,  // There's one for each of the tender's forms, in its order.
}

pub fn settle_tender(tender: Tender, terms: Terms) -> Purchase {
  spec order = tender.draw_order(terms.seed)
  spec favored = find_priority(tender, terms.small_below)

  // Every form is answered once, in the book's order.
  claim result.answers.size == tender.forms().size
  claim every i, answer in result.answers {
    answer.position == i and answer.form == tender.forms()[i]
  }

  claim every answer in result.answers { is_honored(answer, result.price) }
  claim result.answers.sum(answer => answer.paid.units) <= terms.budget.units
  claim every answer in result.answers {
    fits_outcome(answer)
      and if is_above_range(answer.form, tender.range) {
        answer.outcome is :out_of_range
      } else {
        explains_exclusion(answer, terms.budget, result.price)
      }
  }

  claim if result.price is some(price) and tender.range is some(range) {
    is_announced(price, range)
  }

  // The price is a candidate. Settling at any other would buy fewer shares, or as many for more.
  claim if result.price is some(price) { is_candidate(price, tender.forms(), tender.range) }
  claim (result.price is none) == (shares_bought(result.answers) == 0)
  claim every form in tender.forms() {
    if form.entered_at(tender.range) is some(ask) {
      other = buy_at(ask, order, terms.budget, favored)
      is_no_worse(result, ask, shares_bought(other))
    }
  }

  // The same, by the count that `buy_at` is proved to match. The proofs that compare two calls need
  // these two.
  claim if result.price is some(price) {
    shares_bought(result.answers)
      == bought_at(order.map(entry => entry.form), terms.budget, favored, price)
  }

  claim is_best_price(
    result.price,
    order.map(entry => entry.form),
    tender.range,
    terms.budget,
    favored,
  )

  // Only a small holding qualifies, however a large one is split.
  claim every answer in result.answers {
    answer.has_priority
      == (result.price is some(price)
        and can_sell(answer.form, terms.budget, price)
        and qualifies(tender, answer.form.holder, terms.small_below, price))
  }

  claim serves_priority_first(result.answers)

  // The withdrawals, the cut and the draw are those of steps 2 to 5, down to the last share.
  claim if result.price is some(price) {
    has_two_rounds(arranged(result.answers, order), capacity(terms.budget, price))
  }

  claim if result.price is some(price) {
    spares_priority(result.answers, capacity(terms.budget, price))
  }

  // However many forms a holder sends, rounding moves their total by less than one share.
  claim if result.price is some(price) {
    rounds_holders_once(arranged(result.answers, order), capacity(terms.budget, price))
  }

  // The money that's left couldn't buy anything more at this price.
  claim if result.price is some(price) {
    every answer in result.answers {
      if can_sell(answer.form, terms.budget, price) {
        has_no_more_to_sell(answer, capacity(terms.budget, price) - shares_bought(result.answers))
      }
    }
  }

  entries = tender.draw_order(terms.seed)
  priority = find_priority(tender, terms.small_below)
  price = find_price(entries, tender.range, terms.budget, priority)
  var answers = if price is some(found) {
    buy_at(found, entries, terms.budget, priority)
  } else {
    entries.map(entry => returned_answer(entry, :unaffordable))
  }

  prove are_answers_to(answers, entries)

  spec made = answers
  answers.append(answers_out_of_range(tender))
  spec aside = answers[made.size..]
  prove answers == made + aside
  answers.sort_by_int(answer => answer.position)
  proof every_form_is_answered(tender, entries, made, aside, answers)
  proof totals_ignore_aside(made, aside, answers)
  proof only_range_has_candidates(tender, entries)
  proof if price is some(found) {
    rounds_are_arranged(
      made,
      answers,
      entries,
      entry => can_sell(entry.form, terms.budget, found),
      priority,
      found,
      capacity(terms.budget, found),
    )
    priority_ignores_aside(made, aside, answers, capacity(terms.budget, found))
    holders_are_rounded_once(arranged(answers, entries), capacity(terms.budget, found))
  }

  Purchase { price, answers }
}

fn answers_out_of_range(tender: Tender) -> List<Answer> {
  claim result.map(entry_of)
    == with_positions(tender.forms()).filter(entry => not entry.form.is_in_range(tender.range))
  claim every answer in result {
    is_set_aside(answer) and is_above_range(answer.form, tender.range)
  }

  var answers = List<Answer>()
  for position, form in tender.forms() {
    if not form.is_in_range(tender.range) {
      answers.push(returned_answer(Entry { position, form }, :out_of_range))
    }
  }

  answers
}

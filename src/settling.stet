// Finds a tender's price, and answers each of its forms at that price.
part rules/settling, proofs/settling

import ../buyback { Terms, is_above_range }
import ./book { Budget, Price }
import ./buying {
  Answer, are_answers_to, both_parts_answer, buy_at, differ_only_in_position, entry_of,
  explains_exclusion, fits_outcome, has_no_more_to_sell, has_one_answer, has_two_rounds,
  holders_are_rounded_once, is_first, is_honored, is_second, keeps_order, returned_answer,
  rounds_holders_once, serves_priority_first, shares_bought, spares_priority, takes_part,
}
import ./lottery { Entry, with_positions }
import ./price_range { PriceRange, is_announced }
import ./pricing {
  bought_at, can_sell, capacity, find_price, has_one_price, is_best_price, is_candidate,
  is_no_better,
}
import ./priority as priorities {
  Priority, find_priority, has_one_priority, has_one_priority_table, qualifies,
}
import ./tender as tenders { Tender, entered_forms, has_one_draw_order, tenders_agree_in_range }

pub data Purchase {
  price: Price?,          // It's none if nothing could be bought.
  answers: List<Answer>,  // There's one for each of the tender's forms, in its order.
}

// Settles the forms that trimming kept. src/rules/settling.stet spells out the claims.
pub fn settle_tender(tender: Tender, terms: Terms) -> Purchase {
  spec order = tender.draw_order(terms.seed)
  spec favored = find_priority(tender, terms.small_below)

  claim answers_each_form(result, tender) and keeps_to_terms(result, tender, terms.budget)
  claim gives_priority(result, tender, terms)
  claim follows_procedure(result, order, terms.budget)
  claim has_best_price(result, tender, order, terms.budget, favored)

  // Really buying at any other candidate would get fewer shares, or as many for more.
  claim every form in tender.forms() {
    if form.entered_at(tender.range) is some(other) {
      is_no_worse(result, other, shares_bought(buy_at(other, order, terms.budget, favored)))
    }
  } by {
    if form.entered_at(tender.range) is some(other) {
      prove is_no_better(other, result.price, order.map(entry => entry.form), terms.budget, favored)
    }
  }

  entries = tender.draw_order(terms.seed)
  priority = find_priority(tender, terms.small_below)
  price = find_price(entries, tender.range, terms.budget, priority)
  var answers = if price is some(found) {
    buy_at(found, entries, terms.budget, priority)
  } else {
    entries.map(entry => returned_answer(entry, :unaffordable))
  }

  prove are_answers_to(answers, entries)

  spec made = answers
  answers.append(answers_out_of_range(tender))
  spec aside = answers[made.size..]
  prove answers == made + aside
  answers.sort_by_int(answer => answer.position)
  proof every_form_is_answered(tender, entries, made, aside, answers)
  proof totals_ignore_aside(made, aside, answers)
  proof only_range_has_candidates(tender, entries)
  proof if price is some(found) {
    rounds_are_arranged(
      made,
      answers,
      entries,
      entry => can_sell(entry.form, terms.budget, found),
      priority,
      found,
      capacity(terms.budget, found),
    )
    priority_ignores_aside(made, aside, answers, capacity(terms.budget, found))
    holders_are_rounded_once(arranged(answers, entries), capacity(terms.budget, found))
  }

  Purchase { price, answers }
}

fn answers_out_of_range(tender: Tender) -> List<Answer> {
  claim result.map(entry_of)
    == with_positions(tender.forms()).filter(entry => not entry.form.is_in_range(tender.range))
  claim every answer in result {
    is_set_aside(answer) and is_above_range(answer.form, tender.range)
  }

  var answers = List<Answer>()
  for position, form in tender.forms() {
    if not form.is_in_range(tender.range) {
      answers.push(returned_answer(Entry { position, form }, :out_of_range))
    }
  }

  answers
}

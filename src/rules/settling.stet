// The terms in which `settle_tender` states its claims. None of this is run.
part of settling

// Every form is answered once, in the tender's order.
spec fn answers_each_form(purchase: Purchase, tender: Tender) -> Bool {
  purchase.answers.size == tender.forms().size and every i, answer in purchase.answers {
    answer.position == i and answer.form == tender.forms()[i]
  }
}

// The budget and each form's conditions are kept, and each outcome is true of its form.
spec fn keeps_to_terms(purchase: Purchase, tender: Tender, budget: Budget) -> Bool {
  purchase.answers.sum(answer => answer.paid.units) <= budget.units
    and every answer in purchase.answers {
      is_honored(answer, purchase.price)
        and fits_outcome(answer)
        and if is_above_range(answer.form, tender.range) {
          answer.outcome is :out_of_range
        } else {
          explains_exclusion(answer, budget, purchase.price)
        }
    }
}

// Just the forms of step 2 have priority, so none of a large holding's, however it's split.
spec fn gives_priority(purchase: Purchase, tender: Tender, terms: Terms) -> Bool {
  serves_priority_first(purchase.answers) and every answer in purchase.answers {
    answer.has_priority
      == (purchase.price is some(price)
        and can_sell(answer.form, terms.budget, price)
        and qualifies(tender, answer.form.holder, terms.small_below, price))
  }
}

// The withdrawals, the cut and the draw are those of steps 2 to 5, down to the last share. Rounding
// moves a holder's total by less than one share, and what's left couldn't buy anything more.
spec fn follows_procedure(purchase: Purchase, order: [Entry], budget: Budget) -> Bool {
  require every entry in order { 0 <= entry.position < purchase.answers.size }

  price = purchase.price else return true
  room = capacity(budget, price)
  has_two_rounds(arranged(purchase.answers, order), room)
    and spares_priority(purchase.answers, room)
    and rounds_holders_once(arranged(purchase.answers, order), room)
    and every answer in purchase.answers {
      if can_sell(answer.form, budget, price) {
        has_no_more_to_sell(answer, room - shares_bought(purchase.answers))
      }
    }
}

// The price is the best candidate by the tallies, and buys what its tally says. There's a price
// just if something is bought.
spec fn has_best_price(
  purchase: Purchase,
  tender: Tender,
  order: [Entry],
  budget: Budget,
  priority: Priority,
) -> Bool {
  forms = order.map(entry => entry.form)
  is_best_price(purchase.price, forms, tender.range, budget, priority)
    and (purchase.price is none) == (shares_bought(purchase.answers) == 0)
    and if purchase.price is some(price) {
      is_candidate(price, tender.forms(), tender.range)
        and shares_bought(purchase.answers) == bought_at(forms, budget, priority, price)
        and if tender.range is some(range) { is_announced(price, range) }
    }
}

// Whether the purchase buys more than `shares`, or as many for no more than `other` each.
pub spec fn is_no_worse(purchase: Purchase, other: Price, shares: Int) -> Bool {
  price = purchase.price else return shares == 0
  bought = shares_bought(purchase.answers)
  bought > shares or (bought == shares and price <= other)
}

// The answers of a purchase, taken in the order of these entries.
spec fn arranged(answers: [Answer], entries: [Entry]) -> [Answer] {
  require every entry in entries { 0 <= entry.position < answers.size }

  entries.map(entry => answers[entry.position])
}

// Whether this is the answer to a form that's out of range.
spec fn is_set_aside(answer: Answer) -> Bool {
  answer.outcome is :out_of_range
    and not answer.has_priority
    and answer.pro_rata == 0
    and answer.sold == 0
    and answer.returned == answer.form.shares
    and answer.paid == 0
}

// The terms in which `buy_at` states its claims. None of this is run.
part of buying

pub spec fn entry_of(answer: Answer) -> Entry {
  Entry { position: answer.position, form: answer.form }
}

// Whether the answers are for exactly these entries, in any order.
pub spec fn are_answers_to(answers: [Answer], entries: [Entry]) -> Bool {
  is_permutation(answers.map(entry_of), entries)
}

pub spec fn differ_only_in_position(a: Answer, b: Answer) -> Bool {
  Answer { ..a, position: b.position } == b
}

pub spec fn shares_bought(answers: [Answer]) -> Int { answers.sum(answer => answer.sold) }

// Whether the form sold at least its minimum or nothing, and was paid a price that it accepts.
pub spec fn keeps_to_form(answer: Answer, price: Price?) -> Bool {
  (answer.sold == 0 or answer.sold >= answer.form.minimum)
    and if answer.sold == 0 {
      answer.paid == 0
    } else {
      price is some(each)
        and accepts(answer.form, each)
        and answer.paid.units == answer.sold * each.units
    }
}

pub spec fn is_honored(answer: Answer, price: Price?) -> Bool {
  answer.sold + answer.returned == answer.form.shares and keeps_to_form(answer, price)
}

// Whether the form went on past step 1, to be cut or withdrawn.
pub spec fn takes_part(answer: Answer) -> Bool {
  answer.outcome is not :above_price | :unaffordable | :out_of_range | :void
}

// Whether the outcome is true of the form's minimum, its proportional share and what it sold.
pub spec fn fits_outcome(answer: Answer) -> Bool {
  minimum = answer.form.minimum
  match answer.outcome {
    :above_price | :unaffordable | :out_of_range | :void =>
      answer.pro_rata == 0 and answer.sold == 0
    :accepted => minimum == 0 and answer.pro_rata <= answer.sold
    :minimum_met => 0 < minimum <= answer.pro_rata <= answer.sold
    :drawn => answer.pro_rata < minimum <= answer.sold
    :withdrawn => answer.pro_rata < minimum and answer.sold == 0
  }
}

// Whether a form that's in range was left out only if step 1 leaves it out, and for the reason that
// it gives.
pub spec fn explains_exclusion(answer: Answer, budget: Budget, price: Price?) -> Bool {
  each = price else return answer.outcome is :unaffordable
  takes_part(answer) == is_on_offer(answer.form, budget.units, each.units)
    and (answer.outcome is :above_price) == not accepts(answer.form, each)
    and answer.outcome is not :out_of_range | :void
}

// Whether room for `left` more shares would be of no use to this form.
pub spec fn has_no_more_to_sell(answer: Answer, left: Int) -> Bool {
  left == 0 or answer.returned == 0 or (answer.sold == 0 and answer.form.minimum > left)
}

pub spec fn is_first(answer: Answer) -> Bool { answer.has_priority }

pub spec fn is_second(answer: Answer) -> Bool { takes_part(answer) and not answer.has_priority }

// Nothing is bought from the others that could have been bought from a form with priority. So if
// they sell, each such form sold in full, or has a minimum that's more than they sold together.
pub spec fn serves_priority_first(answers: [Answer]) -> Bool {
  others_sold = answers.sum(answer => if answer.has_priority { 0 } else { answer.sold })
  every answer in answers {
    if answer.has_priority { has_no_more_to_sell(answer, others_sold) }
  }
}

// If there's room for all the forms with priority, none is cut or withdrawn.
pub spec fn spares_priority(answers: [Answer], room: Int) -> Bool {
  first = answers.filter(is_first)
  if first.sum(answer => answer.form.shares) <= room {
    every answer in first { answer.returned == 0 }
  }
}

// The forms with priority share all the room, and then the others share what those didn't sell.
pub spec fn has_two_rounds(answers: [Answer], room: Int) -> Bool {
  opaque
  first = answers.filter(is_first)
  second = answers.filter(is_second)
  is_fair_round(first, room) and is_fair_round(second, room - shares_bought(first))
}

// Whether these forms, which are of equal rank, shared `room` by steps 3 to 5.
pub spec fn is_fair_round(answers: [Answer], room: Int) -> Bool {
  is_allocation(answers.map(answer => answer.form), answers.map(award_of), room)
}

pub spec fn award_of(answer: Answer) -> Award {
  status: Status = match answer.outcome {
    :accepted | :minimum_met => :standing
    :drawn => :drawn
    :withdrawn | :above_price | :unaffordable | :out_of_range | :void => :withdrawn
  }

  Award { status, pro_rata: answer.pro_rata, sold: answer.sold }
}

// Whether each round's answers are in the order of these entries.
pub spec fn keeps_order(
  answers: [Answer],
  entries: [Entry],
  priority: Priority,
  price: Price,
) -> Bool {
  opaque
  answers.filter(is_first).map(entry_of)
      == entries.filter(entry => priority.covers(entry.form.holder, price))
    and answers.filter(is_second).map(entry_of)
      == entries.filter(entry => not priority.covers(entry.form.holder, price))
}

pub spec fn stands(answer: Answer) -> Bool { answer.outcome is :accepted | :minimum_met }

// Whether a holder's standing forms in one round together sold their exact proportion, to within
// one share. Rounding each form by itself would let many forms gain nearly a share each.
pub spec fn rounds_holder_once(answers: [Answer], holder: Str, room: Int) -> Bool {
  opaque

  is_within_one(
    answers.sum(answer => if answer.form.holder == holder and stands(answer) {
      answer.sold
    } else {
      0
    }),
    answers.sum(answer => if answer.form.holder == holder and stands(answer) {
      answer.form.shares
    } else {
      0
    }),
    answers.sum(answer => if stands(answer) { answer.form.shares } else { 0 }),
    room,
  )
}

pub spec fn rounds_holders_once(answers: [Answer], room: Int) -> Bool {
  opaque

  first = answers.filter(is_first)
  every holder: Text {
    rounds_holder_once(first, holder, room)
      and rounds_holder_once(answers.filter(is_second), holder, room - shares_bought(first))
  }
}

pub spec fn requests_of(entries: [Entry]) -> [Request] {
  entries.map(entry => entry.form).map(request_of)
}

spec fn both_rounds_buy(entries: [Entry], room: Int, priority: Priority, price: Price) -> Int {
  opaque

  favored = entries.filter(entry => priority.covers(entry.form.holder, price))
  others = entries.filter(entry => not priority.covers(entry.form.holder, price))
  first = round_buys(requests_of(favored), room)
  first + round_buys(requests_of(others), room - first)
}

// The terms in which `settle` and `report` state their claims. None of this is run.
part of buyback

// What each holder is promised about their own form.
pub spec fn keeps_promises(line: Line, price: Price?) -> Bool {
  line.sold + line.returned + line.trimmed == line.form.shares
    and keeps_to_form(answer_of(line), price)
}

pub spec fn explains_sale(line: Line) -> Bool { fits_outcome(answer_of(line)) }

pub spec fn shares_sold(lines: [Line]) -> Int { lines.sum(line => line.sold) }

// Whether the form sold at least its minimum or nothing, and was paid a price that it accepts.
spec fn keeps_to_form(answer: Answer, price: Price?) -> Bool {
  (answer.sold == 0 or answer.sold >= answer.form.minimum)
    and if answer.sold == 0 {
      answer.paid == 0
    } else {
      price is some(each)
        and accepts(answer.form, each)
        and answer.paid.units == answer.sold * each.units
    }
}

spec fn is_honored(answer: Answer, price: Price?) -> Bool {
  answer.sold + answer.returned == answer.form.shares and keeps_to_form(answer, price)
}

// Whether the form lost what src/rules/trimming.stet says, and is void just if that was all of it.
pub spec fn is_trimmed(line: Line, book: Book) -> Bool {
  line.trimmed == line.form.shares - shares_kept(line.form, book)
    and (line.outcome is :void) == (line.trimmed == line.form.shares)
    and if line.outcome is :void {
      not line.has_priority
        and line.pro_rata == 0
        and line.sold == 0
        and line.returned == 0
        and line.paid == 0
    }
}

pub spec fn shares_trimmed(lines: [Line], holder: Str) -> Int {
  lines.sum(line => if line.form.holder == holder { line.trimmed } else { 0 })
}

pub spec fn shares_sold_by(lines: [Line], holder: Str) -> Int {
  lines.sum(line => if line.form.holder == holder { line.sold } else { 0 })
}

// Whether the lines that aren't void give these answers, in the same order.
pub spec fn restates(lines: [Line], answers: [Answer]) -> Bool {
  lines.filter(line => line.outcome is not :void).map(answer_of) == answers.map(gist)
}

// An answer without its position or its form's shares, which are what trimming can change.
spec fn gist(answer: Answer) -> Answer {
  Answer { ..answer, position: 0, form: Form { ..answer.form, shares: 0 } }
}

// The gist of the answer that a line gives.
spec fn answer_of(line: Line) -> Answer {
  Answer {
    position: 0,
    form: Form { ..line.form, shares: 0 },
    outcome: line.outcome,
    has_priority: line.has_priority,
    pro_rata: line.pro_rata,
    sold: line.sold,
    returned: line.returned,
    paid: line.paid,
  }
}

// Nothing is bought from the others that could have been bought from a form with priority. So if
// they sell, each such form sold in full, or has a minimum that's more than they sold together.
pub spec fn serves_priority_first(answers: [Answer]) -> Bool {
  others_sold = answers.sum(answer => if answer.has_priority { 0 } else { answer.sold })
  every answer in answers {
    if answer.has_priority { has_no_more_to_sell(answer, others_sold) }
  }
}

// If there's room for all the forms with priority, none is cut or withdrawn.
pub spec fn spares_priority(answers: [Answer], room: Int) -> Bool {
  first = answers.filter(is_first)
  if first.sum(answer => answer.form.shares) <= room {
    every answer in first { answer.returned == 0 }
  }
}

pub spec fn shares_bought(answers: [Answer]) -> Int { answers.sum(answer => answer.sold) }

// Whether the purchase buys more than `shares`, or as many for no more than `ask` each.
pub spec fn is_no_worse(purchase: Purchase, ask: Price, shares: Int) -> Bool {
  price = purchase.price else return shares == 0
  bought = shares_bought(purchase.answers)
  bought > shares or (bought == shares and price <= ask)
}

// Whether room for `left` more shares would be of no use to this form.
pub spec fn has_no_more_to_sell(answer: Answer, left: Int) -> Bool {
  left == 0 or answer.returned == 0 or (answer.sold == 0 and answer.form.minimum > left)
}

// Whether the form went on past step 1, to be cut or withdrawn.
pub spec fn takes_part(answer: Answer) -> Bool {
  answer.outcome is not :above_price | :unaffordable | :out_of_range | :void
}

// Whether the outcome is true of the form's minimum, its proportional share and what it sold.
pub spec fn fits_outcome(answer: Answer) -> Bool {
  minimum = answer.form.minimum
  match answer.outcome {
    :above_price | :unaffordable | :out_of_range | :void =>
      answer.pro_rata == 0 and answer.sold == 0
    :accepted => minimum == 0 and answer.pro_rata <= answer.sold
    :minimum_met => 0 < minimum <= answer.pro_rata <= answer.sold
    :drawn => answer.pro_rata < minimum <= answer.sold
    :withdrawn => answer.pro_rata < minimum and answer.sold == 0
  }
}

pub spec fn is_above_range(form: Form, range: PriceRange?) -> Bool {
  range is some(announced) and form.ask is some(ask) and ask > announced.highest
}

pub spec fn forms_in_range(book: Book) -> [Form] {
  book.forms.filter(form => not is_above_range(form, book.range))
}

// Whether a form that's in range was left out only if step 1 leaves it out, and for the reason that
// it gives.
pub spec fn explains_exclusion(answer: Answer, budget: Budget, price: Price?) -> Bool {
  each = price else return answer.outcome is :unaffordable
  takes_part(answer) == is_on_offer(answer.form, budget.units, each.units)
    and (answer.outcome is :above_price) == not accepts(answer.form, each)
    and answer.outcome is not :out_of_range | :void
}

// The answers of a purchase, taken in the order of these entries.
internal spec fn arranged(answers: [Answer], entries: [Entry]) -> [Answer] {
  require every entry in entries { 0 <= entry.position < answers.size }

  entries.map(entry => answers[entry.position])
}

pub spec fn is_first(answer: Answer) -> Bool { answer.has_priority }
pub spec fn is_second(answer: Answer) -> Bool { takes_part(answer) and not answer.has_priority }

// The forms with priority share all the room, and then the others share what those didn't sell.
pub spec fn has_two_rounds(answers: [Answer], room: Int) -> Bool {
  opaque
  first = answers.filter(is_first)
  second = answers.filter(is_second)
  is_fair_round(first, room) and is_fair_round(second, room - shares_bought(first))
}

// Whether these forms, which are of equal rank, shared `room` by steps 3 to 5.
pub spec fn is_fair_round(answers: [Answer], room: Int) -> Bool {
  is_allocation(answers.map(answer => answer.form), answers.map(award_of), room)
}

internal spec fn award_of(answer: Answer) -> Award {
  status: Status = match answer.outcome {
    :accepted | :minimum_met => :standing
    :drawn => :drawn
    :withdrawn | :above_price | :unaffordable | :out_of_range | :void => :withdrawn
  }

  Award { status, pro_rata: answer.pro_rata, sold: answer.sold }
}

// Whether a holder's standing forms in one round together sold their exact proportion, to within
// one share. Rounding each form by itself would let many forms gain nearly a share each.
pub spec fn rounds_holder_once(answers: [Answer], holder: Str, room: Int) -> Bool {
  opaque

  is_within_one(
    answers.sum(answer => if answer.form.holder == holder and stands(answer) {
      answer.sold
    } else {
      0
    }),
    answers.sum(answer => if answer.form.holder == holder and stands(answer) {
      answer.form.shares
    } else {
      0
    }),
    answers.sum(answer => if stands(answer) { answer.form.shares } else { 0 }),
    room,
  )
}

pub spec fn stands(answer: Answer) -> Bool { answer.outcome is :accepted | :minimum_met }

pub spec fn rounds_holders_once(answers: [Answer], room: Int) -> Bool {
  opaque

  first = answers.filter(is_first)
  every holder: Text {
    rounds_holder_once(first, holder, room)
      and rounds_holder_once(answers.filter(is_second), holder, room - shares_bought(first))
  }
}

// Whether the row buys something, no row buys more, and no lower one as many.
pub spec fn is_best_row(row: Candidate, rows: [Candidate]) -> Bool {
  row.bought > 0 and every other in rows {
    other.bought < row.bought or (other.bought == row.bought and other.price >= row.price)
  }
}

// Whether the row has the totals of these answers.
pub spec fn describes(row: Candidate, answers: [Answer]) -> Bool {
  opaque

  cut = answers.filter(is_second)
  row.bought == shares_bought(answers)
    and row.cost.units == answers.sum(answer => answer.paid.units)
    and is_factor(
      row.factor,
      cut.sum(answer => if stands(answer) { answer.sold } else { 0 }),
      cut.sum(answer => if stands(answer) { answer.form.shares } else { 0 }),
    )
}

// Whether it's `sold` as a percentage of `shares`, rounded down to four places.
pub spec fn is_factor(factor: Percent?, sold: Int, shares: Int) -> Bool {
  percent = factor else return shares == 0
  shares > 0 and percent.units * shares <= sold * 1_000_000 < (percent.units + 1) * shares
}

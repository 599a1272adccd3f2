// The terms in which `settle` and `report` state their claims. None of this is run.
part of buyback

// What each holder is promised about their own form.
pub spec fn keeps_promises(line: Line, price: Price?) -> Bool {
  line.sold + line.returned + line.trimmed == line.form.shares
    and (line.sold == 0 or line.sold >= line.form.minimum)
    and if line.sold == 0 {
      line.paid == 0
    } else {
      price is some(each) and accepts(line.form, each) and line.paid.units == line.sold * each.units
    }
}

// Whether the form lost what src/rules/trimming.stet says, and is void just if that was all of it.
pub spec fn is_trimmed(line: Line, book: Book) -> Bool {
  line.trimmed == line.form.shares - shares_kept(line.form, book)
    and (line.outcome is :void) == (line.trimmed == line.form.shares)
    and if line.outcome is :void {
      not line.has_priority
        and line.pro_rata == 0
        and line.sold == 0
        and line.returned == 0
        and line.paid == 0
    }
}

pub spec fn shares_trimmed(lines: [Line], holder: Str) -> Int {
  lines.sum(line => if line.form.holder == holder { line.trimmed } else { 0 })
}

pub spec fn shares_sold_by(lines: [Line], holder: Str) -> Int {
  lines.sum(line => if line.form.holder == holder { line.sold } else { 0 })
}

// Whether the lines that aren't void are the counted ones, in the same order.
pub spec fn restates(lines: [Line], counted: [Line]) -> Bool {
  lines.filter(line => line.outcome is not :void).map(answer_of) == counted.map(answer_of)
}

// A line without its position, and without the shares that its form had or lost.
spec fn answer_of(line: Line) -> Line {
  Line { ..line, position: 0, form: Form { ..line.form, shares: 0 }, trimmed: 0 }
}

// Nothing is bought from the others that could have been bought from a form with priority. So if
// they sell, each such form sold in full, or has a minimum that's more than they sold together.
pub spec fn serves_priority_first(lines: [Line]) -> Bool {
  others_sold = lines.sum(line => if line.has_priority { 0 } else { line.sold })
  every line in lines {
    if line.has_priority { has_no_more_to_sell(line, others_sold) }
  }
}

// If there's room for all the forms with priority, none is cut or withdrawn.
pub spec fn spares_priority(lines: [Line], room: Int) -> Bool {
  first = lines.filter(is_first)
  if first.sum(line => line.form.shares) <= room {
    every line in first { line.returned == 0 }
  }
}

pub spec fn shares_sold(lines: [Line]) -> Int { lines.sum(line => line.sold) }

// Whether the settlement buys more than `shares`, or as many for no more than `ask` each.
pub spec fn is_no_worse(settlement: Settlement, ask: Price, shares: Int) -> Bool {
  price = settlement.price else return shares == 0
  bought = shares_sold(settlement.lines)
  bought > shares or (bought == shares and price <= ask)
}

// Whether room for `left` more shares would be of no use to this form.
pub spec fn has_no_more_to_sell(line: Line, left: Int) -> Bool {
  left == 0 or line.returned == 0 or (line.sold == 0 and line.form.minimum > left)
}

// Whether the form went on past step 1, to be cut or withdrawn.
pub spec fn takes_part(line: Line) -> Bool {
  line.outcome is not :above_price | :unaffordable | :out_of_range | :void
}

// Whether the outcome is true of the form's minimum, its proportional share and what it sold.
pub spec fn explains_sale(line: Line) -> Bool {
  minimum = line.form.minimum
  match line.outcome {
    :above_price | :unaffordable | :out_of_range | :void => line.pro_rata == 0 and line.sold == 0
    :accepted => minimum == 0 and line.pro_rata <= line.sold
    :minimum_met => 0 < minimum <= line.pro_rata <= line.sold
    :drawn => line.pro_rata < minimum <= line.sold
    :withdrawn => line.pro_rata < minimum and line.sold == 0
  }
}

pub spec fn is_above_range(form: Form, range: PriceRange?) -> Bool {
  range is some(announced) and form.ask is some(ask) and ask > announced.highest
}

pub spec fn forms_in_range(book: Book) -> [Form] {
  book.forms.filter(form => not is_above_range(form, book.range))
}

// Whether a form that's in range was left out only if step 1 leaves it out, and for the reason that
// it gives.
pub spec fn explains_exclusion(line: Line, budget: Budget, price: Price?) -> Bool {
  each = price else return line.outcome is :unaffordable
  takes_part(line) == is_on_offer(line.form, budget.units, each.units)
    and (line.outcome is :above_price) == not accepts(line.form, each)
    and line.outcome is not :out_of_range | :void
}

// The lines of a settlement, taken in the order of these entries.
internal spec fn arranged(lines: [Line], entries: [Entry]) -> [Line] {
  require every entry in entries { 0 <= entry.position < lines.size }

  entries.map(entry => lines[entry.position])
}

pub spec fn is_first(line: Line) -> Bool { line.has_priority }
pub spec fn is_second(line: Line) -> Bool { takes_part(line) and not line.has_priority }

// The forms with priority share all the room, and then the others share what those didn't sell.
pub spec fn has_two_rounds(lines: [Line], room: Int) -> Bool {
  opaque
  first = lines.filter(is_first)
  second = lines.filter(is_second)
  is_fair_round(first, room) and is_fair_round(second, room - shares_sold(first))
}

// Whether these forms, which are of equal rank, shared `room` by steps 3 to 5.
pub spec fn is_fair_round(lines: [Line], room: Int) -> Bool {
  is_allocation(lines.map(line => line.form), lines.map(award_of), room)
}

internal spec fn award_of(line: Line) -> Award {
  status: Status = match line.outcome {
    :accepted | :minimum_met => :standing
    :drawn => :drawn
    :withdrawn | :above_price | :unaffordable | :out_of_range | :void => :withdrawn
  }

  Award { status, pro_rata: line.pro_rata, sold: line.sold }
}

// Whether a holder's standing forms in one round together sold their exact proportion, to within
// one share. Rounding each form by itself would let many forms gain nearly a share each.
pub spec fn rounds_holder_once(lines: [Line], holder: Str, room: Int) -> Bool {
  opaque

  is_within_one(
    lines.sum(line => if line.form.holder == holder and stands(line) { line.sold } else { 0 }),
    lines.sum(line => if line.form.holder == holder and stands(line) {
      line.form.shares
    } else {
      0
    }),
    lines.sum(line => if stands(line) { line.form.shares } else { 0 }),
    room,
  )
}

pub spec fn stands(line: Line) -> Bool { line.outcome is :accepted | :minimum_met }

pub spec fn rounds_holders_once(lines: [Line], room: Int) -> Bool {
  opaque

  first = lines.filter(is_first)
  every holder: Text {
    rounds_holder_once(first, holder, room)
      and rounds_holder_once(lines.filter(is_second), holder, room - shares_sold(first))
  }
}

// Whether the row buys something, no row buys more, and no lower one as many.
pub spec fn is_best_row(row: Candidate, rows: [Candidate]) -> Bool {
  row.bought > 0 and every other in rows {
    other.bought < row.bought or (other.bought == row.bought and other.price >= row.price)
  }
}

// Whether the row has the totals of these lines.
pub spec fn describes(row: Candidate, lines: [Line]) -> Bool {
  opaque

  cut = lines.filter(is_second)
  row.bought == shares_sold(lines)
    and row.cost.units == lines.sum(line => line.paid.units)
    and is_factor(
      row.factor,
      cut.sum(line => if stands(line) { line.sold } else { 0 }),
      cut.sum(line => if stands(line) { line.form.shares } else { 0 }),
    )
}

// Whether it's `sold` as a percentage of `shares`, rounded down to four places.
pub spec fn is_factor(factor: Percent?, sold: Int, shares: Int) -> Bool {
  percent = factor else return shares == 0
  shares > 0 and percent.units * shares <= sold * 1_000_000 < (percent.units + 1) * shares
}

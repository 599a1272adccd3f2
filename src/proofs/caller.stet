// Claims that a caller has to be able to prove. Importing the library by name hides all that's
// private, such as the `Answer` on which its terms are defined.
import buyback {
  Book, Candidate, Line, Settlement, Terms, describes, has_two_rounds, is_factor, is_fair_round,
  is_first, is_second, rounds_holder_once, rounds_holders_once, serves_priority_first, settle,
  shares_sold, spares_priority, stands, takes_part,
}

pub fn settle_with_claims(book: Book, terms: Terms) -> Settlement {
  claim every line in result.lines {
    if not takes_part(line) { line.sold == 0 }
  }

  claim every line in result.lines {
    if stands(line) { line.sold >= line.pro_rata }
  }

  settle(book, terms)
}

pub fn settle_with_priority(book: Book, terms: Terms) -> Settlement {
  claim if not book.trims { serves_priority_first(result.lines) }
  claim if not book.trims and result.price is some(price) {
    spares_priority(result.lines, terms.budget.units / price.units)
  }

  settle(book, terms)
}

pub fn settle_with_small_in_full(book: Book, terms: Terms) -> Settlement {
  claim if not book.trims and has_room_for_priority(result, terms) {
    every line in result.lines {
      if is_first(line) { line.sold == line.form.shares }
    }
  }

  settlement = settle(book, terms)

  // Forms with priority are spared, so they have nothing returned, and here nothing is trimmed.
  proof if not book.trims
      and has_room_for_priority(settlement, terms)
      and settlement.price is some(price) {
    prove spares_priority(settlement.lines, terms.budget.units / price.units)
    prove every line in settlement.lines {
      if line.has_priority { line.returned == 0 }
    }

    prove every line in settlement.lines { line.trimmed == 0 }
  }

  settlement
}

spec fn has_room_for_priority(settlement: Settlement, terms: Terms) -> Bool {
  price = settlement.price else return false
  settlement.lines.filter(is_first).sum(line => line.form.shares)
    <= terms.budget.units / price.units
}

pub proof fn takes_the_rounds_apart(lines: [Line], holder: Text, room: Int) {
  spec first = lines.filter(is_first)
  spec second = lines.filter(is_second)

  require has_two_rounds(lines, room), rounds_holders_once(lines, room)

  claim is_fair_round(first, room) and is_fair_round(second, room - shares_sold(first))
  claim rounds_holder_once(first, holder, room)
  claim rounds_holder_once(second, holder, room - shares_sold(first))
}

pub proof fn takes_a_row_apart(row: Candidate, lines: [Line]) {
  spec second = lines.filter(is_second)

  require describes(row, lines)

  claim row.bought == shares_sold(lines)
  claim is_factor(
    row.factor,
    second.sum(line => if stands(line) { line.sold } else { 0 }),
    second.sum(line => if stands(line) { line.form.shares } else { 0 }),
  )
}

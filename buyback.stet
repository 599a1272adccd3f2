// The library's entry point. Fill a `Book` with holdings and forms, and pass it to `settle`.
pub module

part src/rules/buyback
part src/proofs/order
part src/proofs/report
part src/proofs/written

import ./src/allocation {
  allocation_matches_tally, request_of, round_buys, round_stands, standing_sales, standing_shares,
}
import ./src/book as books { shares_offered }
import ./src/buying {
  Answer, are_answers_to, award_of, buy_at, cost_is_price_times_shares, differ_only_in_position,
  entry_of, fits_outcome, has_two_rounds, is_fair_round, is_first, is_honored, is_second,
  keeps_order, keeps_to_form, requests_of, round_has_same_requests, shares_bought, stands,
  sum_of_run,
}
import ./src/lottery { Entry }
import ./src/price_range { is_announced, is_under_ceiling }
import ./src/pricing {
  bought_at, can_sell, candidates, capacity, has_same_requests, is_best_price, is_candidate,
  offered_at, offered_at_each, requests_at, tally_each,
}
import ./src/priority as priorities {
  Priority, find_priority, has_one_priority_table, priorities_agree_in_range,
}
import ./src/proration { share_of }
import ./src/settling { has_one_settlement, only_range_has_candidates, settle_tender }
import ./src/tender as tenders { Tender, entered_forms, has_one_draw_order, tenders_agree_in_range }
import ./src/trimming {
  as_kept, is_trimmed_alike, kept_forms, shares_kept, total_kept, viable_shares,
}

// A caller needs these too.
pub type Book = books.Book
pub type Form = books.Form
pub type Refusal = books.Refusal
pub type Id = books.Id
pub type Money = books.Money
pub type Price = books.Price
pub type Budget = books.Budget
pub type Shares = books.Shares
pub type PriceRange = price_range.PriceRange

pub const default_small_below = 100  // The usual size of a round lot.
pub const default_step: Price = price_range.default_step

pub data Terms {
  budget: Budget,
  seed: Int,
  // A holding is small if it has fewer shares than this.
  small_below: Shares = default_small_below,
}

pub type Outcome =
  | above_price   // It asked more than the purchase price.
  | unaffordable  // The whole budget couldn't pay for its minimum, or for even one share.
  | accepted      // It has no minimum, and sold at least `pro_rata`, which may be 0.
  | minimum_met   // Its proportional share met its minimum.
  | drawn         // It was withdrawn, and the draw brought it back.
  | withdrawn     // Its proportional share fell below its minimum, and the draw didn't take it.
  | out_of_range  // It asked more than the highest announced price.
  | void          // Trimming would have left it no shares, or fewer than its minimum.

// What became of one form.
pub data Line {
  position: Int,  // The form's position in the book.
  form: Form,     // It's as it was written, before any trimming.
  outcome: Outcome,
  has_priority: Bool,
  // Its proportional share before any withdrawals, which its minimum had to meet.
  pro_rata: Shares,
  sold: Shares,
  returned: Shares,
  paid: Money,
  trimmed: Shares = 0,  // These count as never offered, so they aren't in `returned`.
}

pub data Settlement {
  price: Price?,      // It's none if nothing could be bought.
  lines: List<Line>,  // There's one for each form, in the book's order.
}

pub fn Settlement.bought(self) -> Int { @lines.sum(line => line.sold) }
pub fn Settlement.spent(self) -> Money { @lines.sum(line => line.paid) }

// Decides what the company buys from each form. README.md gives the procedure, and
// `listing_is_ignored` in src/proofs/order.stet shows that the book's order makes no difference.
pub fn settle(book: Book, terms: Terms) -> Settlement {
  // Every form is answered once, in the book's order.
  claim result.lines.size == book.forms.size
  claim every i, line in result.lines { line.position == i and line.form == book.forms[i] }
  claim every line in result.lines {
    keeps_promises(line, result.price) and is_trimmed(line, book)
  }

  claim result.lines.sum(line => line.paid.units) <= terms.budget.units
  claim every line in result.lines { explains_sale(line) }
  claim (result.price is none) == (shares_sold(result.lines) == 0)
  claim if result.price is some(price) and book.range is some(range) { is_announced(price, range) }

  // However a large holding is split or trimmed, none of it has priority.
  claim every line in result.lines {
    if line.has_priority { book.holding(line.form.holder) < terms.small_below }
  }

  // A form that isn't void has enough shares left to sell.
  claim every line in result.lines {
    if line.outcome is not :void { max(line.form.minimum, 1) <= line.form.shares - line.trimmed }
  }

  // Leaving aside the forms that can't keep their minimums, a holder loses to trimming just what
  // they offered beyond their holding. Nobody sells more than they hold.
  claim every holder: Text {
    shares_offered(book.forms, holder) - shares_trimmed(result.lines, holder)
      == min(viable_shares(book.forms, holder, book), book.holding(holder))
  }

  claim every holder: Text { shares_sold_by(result.lines, holder) <= book.holding(holder) }

  // The forms that aren't void are answered as forms for the shares that they have left, as if no
  // others had been sent. So all that `settle_tender` claims is true of them.
  spec kept = settle_tender(Tender.of(book), terms)
  claim result.price == kept.price and restates(result.lines, kept.answers)
  claim shares_sold(result.lines) == shares_bought(kept.answers)
  claim result.lines.sum(line => line.paid.units) == kept.answers.sum(answer => answer.paid.units)

  purchase = settle_tender(Tender.of(book), terms)
  lines = lines_as_written(book, purchase.answers)
  proof each_line_has_an_answer(book, lines, purchase.answers)
  proof promises_carry_over(book, lines, purchase.answers, purchase.price)
  Settlement { price: purchase.price, lines }
}

// Returns a line for each form as it was written, given the answers to those that trimming kept.
fn lines_as_written(book: Book, answers: [Answer]) -> List<Line> {
  proved require answers.map(answer => answer.form) == kept_forms(book.forms, book)
  proved require every answer in answers {
    answer.outcome is not :void and answer.sold + answer.returned == answer.form.shares
  }

  claim result.size == book.forms.size
  claim every i, line in result {
    line.position == i and line.form == book.forms[i] and is_trimmed(line, book)
  }

  claim restates(result, answers)

  var lines = List<Line>(), next = 0
  lines.reserve(book.forms.size)
  for position, form in book.forms {
    invariant lines.size == position
      and next <= answers.size
      and next == kept_forms(book.forms[..position], book).size
    invariant every i, line in lines {
      line.position == i and line.form == book.forms[i] and is_trimmed(line, book)
    }

    invariant restates(lines, answers[..next])

    proof next_form_is_found(book, position)
    if answers.get(next) is some(answer) and answer.form.id == form.id {
      lines.push(kept_line(position, form, answer))
      next += 1
    } else {
      lines.push(void_line(position, form))
    }
  }

  lines
}

fn kept_line(position: Int, form: Form, answer: Answer) -> Line {
  Line {
    position,
    form,
    outcome: answer.outcome,
    has_priority: answer.has_priority,
    pro_rata: answer.pro_rata,
    sold: answer.sold,
    returned: answer.returned,
    paid: answer.paid,
    trimmed: form.shares - answer.form.shares,
  }
}

fn void_line(position: Int, form: Form) -> Line {
  Line {
    position,
    form,
    outcome: :void,
    has_priority: false,
    pro_rata: 0,
    sold: 0,
    returned: 0,
    paid: 0,
    trimmed: form.shares,
  }
}

pub type Percent = Decimal(4)

const in_full: Percent = 100

// A row of the report: what settling at one price would come to.
pub data Candidate {
  price: Price,
  offered: Shares,  // The shares entered at or below the price, whether or not they could sell.
  bought: Shares,
  cost: Money,
  // How much of their shares the forms without priority would sell, rounded down. Only those that
  // are `accepted` or `minimum_met` count, and it's none if there aren't any.
  factor: Percent?,
  is_chosen: Bool,  // Whether this is the purchase price.
}

// Returns a row for each price at which a form is entered, lowest first.
// `report_matches_settlement` in src/proofs/report.stet shows that the chosen row is what `settle`
// buys.
pub fn report(book: Book, terms: Terms) -> List<Candidate> {
  claim result == report_on(Tender.of(book), terms)

  report_on(Tender.of(book), terms)
}

fn report_on(tender: Tender, terms: Terms) -> List<Candidate> {
  spec order = tender.draw_order(terms.seed)
  spec favored = find_priority(tender, terms.small_below)

  claim result.strictly_sorted((a, b) => a.price < b.price)
  claim every row in result { is_candidate(row.price, tender.forms(), tender.range) }
  claim every form in tender.forms() {
    if form.entered_at(tender.range) is some(price) { result.any(row => row.price == price) }
  }

  claim every row in result { row.offered == offered_at(tender.forms(), row.price) }
  claim every row in result { row.is_chosen == is_best_row(row, result) }

  // Each row is what settling at its price would really come to.
  claim every row in result {
    describes(row, buy_at(row.price, order, terms.budget, favored))
  } by {
    row_is_true(row, buy_at(row.price, order, terms.budget, favored), order, terms.budget, favored)
  }

  // The same, by the counts alone. The proofs that compare two calls need this one.
  claim every row in result {
    matches_tally(row, order.map(entry => entry.form), terms.budget, favored)
  }

  entries = tender.draw_order(terms.seed)
  prices = candidates(entries, tender.range)
  offered = offered_at_each(entries, prices)
  priority = find_priority(tender, terms.small_below)
  tallies = tally_each(entries, prices, terms.budget, priority)
  best = tallies.find_max_by(tally => tally.bought)

  proof only_range_has_candidates(tender, entries)
  prove every price in prices {
    offered_at(entries.map(entry => entry.form), price) == offered_at(tender.forms(), price)
  } by {
    aside_offers_nothing(tender, entries.map(entry => entry.form), price)
  }

  rows = List.filled_by(prices.size, at => Candidate {
    price: prices[at],
    offered: offered[at],
    bought: tallies[at].bought,
    cost: Money.units(tallies[at].bought * prices[at].units),
    factor: proration_factor(tallies[at].standing, tallies[at].left),
    is_chosen: best == at and tallies[at].bought > 0,
  })

  prove every price in prices { rows.any(row => row.price == price) }

  rows
}

fn proration_factor(standing: Shares, room: Shares) -> Percent? {
  claim is_factor(result, min(standing, room), standing)

  if standing == 0 { return none }
  Percent.units(share_of(in_full.units, standing, room))
}

// The library's entry point. Fill a `Book` with holdings and forms, and pass it to `settle`.
pub module

part src/rules/buyback
part src/rules/lines
part src/proofs/order
part src/proofs/out_of_range
part src/proofs/void
part src/proofs/report

import ./src/book as books { shares_offered }
import ./src/buying { Answer, fits_outcome, keeps_to_form, shares_bought }
import ./src/price_range { is_announced }
import ./src/reporting { chosen_row_is_settled, report_on, reports_agree }
import ./src/settling { Purchase, has_one_settlement, settle_tender }
import ./src/tender { Tender, tenders_agree_in_range }
import ./src/trimming { as_kept, is_trimmed_alike, kept_forms, shares_kept, viable_shares }
import ./src/written {
  answers_carry_over, each_line_has_an_answer, lines_as_written, promises_carry_over,
}

// A caller needs these too.
pub type Book = books.Book
pub type Form = books.Form
pub type Refusal = books.Refusal
pub type Id = books.Id
pub type Money = books.Money
pub type Price = books.Price
pub type Budget = books.Budget
pub type Shares = books.Shares
pub type PriceRange = price_range.PriceRange

pub const default_small_below = 100  // The usual size of a round lot.
pub const default_step: Price = price_range.default_step

pub data Terms {
  budget: Budget,
  seed: Int,
  // A holding is small if it has fewer shares than this.
  small_below: Shares = default_small_below,
}

pub type Outcome =
  | above_price   // It asked more than the purchase price.
  | unaffordable  // The whole budget couldn't pay for its minimum, or for even one share.
  | accepted      // It has no minimum, and sold at least `pro_rata`, which may be 0.
  | minimum_met   // Its proportional share met its minimum.
  | drawn         // It was withdrawn, and the draw brought it back.
  | withdrawn     // Its proportional share fell below its minimum, and the draw didn't take it.
  | out_of_range  // It asked more than the highest announced price.
  | void          // Trimming would have left it no shares, or fewer than its minimum.

// What became of one form.
pub data Line {
  position: Int,  // The form's position in the book.
  form: Form,     // It's as it was written, before any trimming.
  outcome: Outcome,
  has_priority: Bool,
  // Its proportional share before any withdrawals, which its minimum had to meet.
  pro_rata: Shares,
  sold: Shares,
  returned: Shares,
  paid: Money,
  trimmed: Shares = 0,  // These count as never offered, so they aren't in `returned`.
}

pub data Settlement {
  price: Price?,      // It's none if nothing could be bought.
  lines: List<Line>,  // There's one for each form, in the book's order.
}

pub fn Settlement.bought(self) -> Int { @lines.sum(line => line.sold) }
pub fn Settlement.spent(self) -> Money { @lines.sum(line => line.paid) }

pub type Percent = Decimal(4)

// A row of the report: what settling at one price would come to.
pub data Candidate {
  price: Price,
  offered: Shares,  // The shares entered at or below the price, whether or not they could sell.
  bought: Shares,
  cost: Money,
  // How much of their shares the forms without priority would sell, rounded down. Only those that
  // are `accepted` or `minimum_met` count, and it's none if there aren't any.
  factor: Percent?,
  is_chosen: Bool,  // Whether this is the purchase price.
}

// Decides what the company buys from each form. README.md gives the procedure, and
// `listing_is_ignored` in src/proofs/order.stet shows that the book's order makes no difference.
pub fn settle(book: Book, terms: Terms) -> Settlement {
  // Every form is answered once, in the book's order.
  claim result.lines.size == book.forms.size
  claim every i, line in result.lines { line.position == i and line.form == book.forms[i] }
  claim every line in result.lines {
    keeps_promises(line, result.price) and is_trimmed(line, book)
  }

  claim result.lines.sum(line => line.paid.units) <= terms.budget.units
  claim every line in result.lines { explains_sale(line) }
  claim (result.price is none) == (shares_sold(result.lines) == 0)
  claim if result.price is some(price) and book.range is some(range) { is_announced(price, range) }

  // However a large holding is split or trimmed, none of it has priority.
  claim every line in result.lines {
    if line.has_priority { book.holding(line.form.holder) < terms.small_below }
  }

  // A form that isn't void has enough shares left to sell.
  claim every line in result.lines {
    if line.outcome is not :void { max(line.form.minimum, 1) <= line.form.shares - line.trimmed }
  }

  // Leaving aside the forms that can't keep their minimums, a holder loses to trimming just what
  // they offered beyond their holding. Nobody sells more than they hold.
  claim every holder: Text {
    shares_offered(book.forms, holder) - shares_trimmed(result.lines, holder)
      == min(viable_shares(book.forms, holder, book), book.holding(holder))
  }

  claim every holder: Text { shares_sold_by(result.lines, holder) <= book.holding(holder) }

  // The forms that aren't void are answered as forms for the shares that they have left, as if no
  // others had been sent. So all that `settle_tender` claims is true of them.
  spec kept = settle_tender(Tender.of(book), terms)
  claim result.price == kept.price and gives_answers(result.lines, kept.answers)
  claim if not book.trims { answers_of(result.lines) == kept.answers }
  claim shares_sold(result.lines) == shares_bought(kept.answers)
  claim result.lines.sum(line => line.paid.units) == kept.answers.sum(answer => answer.paid.units)

  Purchase { price, answers } = settle_tender(Tender.of(book), terms)
  lines = lines_as_written(book, answers)
  proof each_line_has_an_answer(book, lines, kept.answers)
  proof promises_carry_over(book, lines, kept.answers, price)
  Settlement { price, lines }
}

// Returns a row for each price at which a form is entered, lowest first.
// `report_matches_settlement` in src/proofs/report.stet shows that the chosen row is what `settle`
// buys.
pub fn report(book: Book, terms: Terms) -> List<Candidate> {
  claim result == report_on(Tender.of(book), terms)

  report_on(Tender.of(book), terms)
}

// The library's entry point. Fill a `Book` with holdings and forms, and pass it to `settle`.
pub module

part src/rules/buyback
part src/proofs/buyback
part src/proofs/order
part src/proofs/report
part src/proofs/written

import ./src/allocation {
  allocation_matches_tally, request_of, round_buys, round_stands, standing_sales, standing_shares,
}
import ./src/book as books { accepts, shares_offered }
import ./src/buying {
  Answer, are_answers_to, award_of, both_parts_answer, buy_at, cost_is_price_times_shares,
  differ_only_in_position, entry_of, explains_exclusion, fits_outcome, has_no_more_to_sell,
  has_one_answer, has_two_rounds, holders_are_rounded_once, is_fair_round, is_first, is_honored,
  is_second, keeps_order, keeps_to_form, requests_of, returned_answer, round_has_same_requests,
  rounds_holders_once, serves_priority_first, shares_bought, spares_priority, stands, sum_of_run,
  takes_part,
}
import ./src/lottery { Entry, draw_ignores_listing, with_positions }
import ./src/price_range { is_announced }
import ./src/pricing {
  bought_at, can_sell, candidates, capacity, find_price, is_best_price, is_candidate, offered_at,
  offered_at_each, requests_at, tally_each,
}
import ./src/priority as priorities { Priority, find_priority, qualifies }
import ./src/proration { share_of }
import ./src/tender as tenders { Tender, entered_forms, entries_in_range }
import ./src/trimming {
  as_kept, is_trimmed_alike, kept_forms, shares_kept, total_kept, viable_shares,
}

// A caller needs these too.
pub type Book = books.Book
pub type Form = books.Form
pub type Refusal = books.Refusal
pub type Id = books.Id
pub type Money = books.Money
pub type Price = books.Price
pub type Budget = books.Budget
pub type Shares = books.Shares
pub type PriceRange = price_range.PriceRange

pub const default_small_below = 100  // The usual size of a round lot.
pub const default_step: Price = price_range.default_step

pub data Terms {
  budget: Budget,
  seed: Int,
  // A holding is small if it has fewer shares than this.
  small_below: Shares = default_small_below,
}

pub type Outcome =
  | above_price   // It asked more than the purchase price.
  | unaffordable  // The whole budget couldn't pay for its minimum, or for even one share.
  | accepted      // It has no minimum, and sold at least `pro_rata`, which may be 0.
  | minimum_met   // Its proportional share met its minimum.
  | drawn         // It was withdrawn, and the draw brought it back.
  | withdrawn     // Its proportional share fell below its minimum, and the draw didn't take it.
  | out_of_range  // It asked more than the highest announced price.
  | void          // Trimming would have left it no shares, or fewer than its minimum.

// What became of one form.
pub data Line {
  position: Int,  // The form's position in the book.
  form: Form,     // It's as it was written, before any trimming.
  outcome: Outcome,
  has_priority: Bool,
  // Its proportional share before any withdrawals, which its minimum had to meet.
  pro_rata: Shares,
  sold: Shares,
  returned: Shares,
  paid: Money,
  trimmed: Shares = 0,  // These count as never offered, so they aren't in `returned`.
}

pub data Settlement {
  price: Price?,      // It's none if nothing could be bought.
  lines: List<Line>,  // There's one for each form, in the book's order.
}

pub fn Settlement.bought(self) -> Int { @lines.sum(line => line.sold) }
pub fn Settlement.spent(self) -> Money { @lines.sum(line => line.paid) }

// Decides what the company buys from each form. README.md gives the procedure, and
// `listing_is_ignored` in src/proofs/order.stet shows that the book's order makes no difference.
pub fn settle(book: Book, terms: Terms) -> Settlement {
  // Every form is answered once, in the book's order.
  claim result.lines.size == book.forms.size
  claim every i, line in result.lines { line.position == i and line.form == book.forms[i] }
  claim every line in result.lines {
    keeps_promises(line, result.price) and is_trimmed(line, book)
  }

  claim result.lines.sum(line => line.paid.units) <= terms.budget.units
  claim every line in result.lines { explains_sale(line) }
  claim (result.price is none) == (shares_sold(result.lines) == 0)
  claim if result.price is some(price) and book.range is some(range) { is_announced(price, range) }

  // However a large holding is split or trimmed, none of it has priority.
  claim every line in result.lines {
    if line.has_priority { book.holding(line.form.holder) < terms.small_below }
  }

  // A form that isn't void has enough shares left to sell.
  claim every line in result.lines {
    if line.outcome is not :void { max(line.form.minimum, 1) <= line.form.shares - line.trimmed }
  }

  // Leaving aside the forms that can't keep their minimums, a holder loses to trimming just what
  // they offered beyond their holding. Nobody sells more than they hold.
  claim every holder: Text {
    shares_offered(book.forms, holder) - shares_trimmed(result.lines, holder)
      == min(viable_shares(book.forms, holder, book), book.holding(holder))
  }

  claim every holder: Text { shares_sold_by(result.lines, holder) <= book.holding(holder) }

  // The forms that aren't void are answered as forms for the shares that they have left, as if no
  // others had been sent. So all that `settle_tender` claims is true of them.
  spec kept = settle_tender(Tender.of(book), terms)
  claim result.price == kept.price and restates(result.lines, kept.answers)
  claim shares_sold(result.lines) == shares_bought(kept.answers)
  claim result.lines.sum(line => line.paid.units) == kept.answers.sum(answer => answer.paid.units)

  purchase = settle_tender(Tender.of(book), terms)
  lines = lines_as_written(book, purchase.answers)
  proof each_line_has_an_answer(book, lines, purchase.answers)
  proof promises_carry_over(book, lines, purchase.answers, purchase.price)
  Settlement { price: purchase.price, lines }
}

// Returns a line for each form as it was written, given the answers to those that trimming kept.
fn lines_as_written(book: Book, answers: [Answer]) -> List<Line> {
  proved require answers.map(answer => answer.form) == kept_forms(book.forms, book)
  proved require every answer in answers {
    answer.outcome is not :void and answer.sold + answer.returned == answer.form.shares
  }

  claim result.size == book.forms.size
  claim every i, line in result {
    line.position == i and line.form == book.forms[i] and is_trimmed(line, book)
  }

  claim restates(result, answers)

  var lines = List<Line>(), next = 0
  lines.reserve(book.forms.size)
  for position, form in book.forms {
    invariant lines.size == position
      and next <= answers.size
      and next == kept_forms(book.forms[..position], book).size
    invariant every i, line in lines {
      line.position == i and line.form == book.forms[i] and is_trimmed(line, book)
    }

    invariant restates(lines, answers[..next])

    proof next_form_is_found(book, position)
    if answers.get(next) is some(answer) and answer.form.id == form.id {
      lines.push(kept_line(position, form, answer))
      next += 1
    } else {
      lines.push(void_line(position, form))
    }
  }

  lines
}

fn kept_line(position: Int, form: Form, answer: Answer) -> Line {
  Line {
    position,
    form,
    outcome: answer.outcome,
    has_priority: answer.has_priority,
    pro_rata: answer.pro_rata,
    sold: answer.sold,
    returned: answer.returned,
    paid: answer.paid,
    trimmed: form.shares - answer.form.shares,
  }
}

fn void_line(position: Int, form: Form) -> Line {
  Line {
    position,
    form,
    outcome: :void,
    has_priority: false,
    pro_rata: 0,
    sold: 0,
    returned: 0,
    paid: 0,
    trimmed: form.shares,
  }
}

data Purchase {
  price: Price?,          // It's none if nothing could be bought.
  answers: List<Answer>,  // There's one for each of the tender's forms, in its order.
}

fn settle_tender(tender: Tender, terms: Terms) -> Purchase {
  spec order = tender.draw_order(terms.seed)
  spec favored = find_priority(tender, terms.small_below)

  // Every form is answered once, in the book's order.
  claim result.answers.size == tender.forms().size
  claim every i, answer in result.answers {
    answer.position == i and answer.form == tender.forms()[i]
  }

  claim every answer in result.answers { is_honored(answer, result.price) }
  claim result.answers.sum(answer => answer.paid.units) <= terms.budget.units
  claim every answer in result.answers {
    fits_outcome(answer)
      and if is_above_range(answer.form, tender.range) {
        answer.outcome is :out_of_range
      } else {
        explains_exclusion(answer, terms.budget, result.price)
      }
  }

  claim if result.price is some(price) and tender.range is some(range) {
    is_announced(price, range)
  }

  // The price is a candidate. Settling at any other would buy fewer shares, or as many for more.
  claim if result.price is some(price) { is_candidate(price, tender.forms(), tender.range) }
  claim (result.price is none) == (shares_bought(result.answers) == 0)
  claim every form in tender.forms() {
    if form.entered_at(tender.range) is some(ask) {
      other = buy_at(ask, order, terms.budget, favored)
      is_no_worse(result, ask, shares_bought(other))
    }
  }

  // The same, by the count that `buy_at` is proved to match. The proofs that compare two calls need
  // these two.
  claim if result.price is some(price) {
    shares_bought(result.answers)
      == bought_at(order.map(entry => entry.form), terms.budget, favored, price)
  }

  claim is_best_price(
    result.price,
    order.map(entry => entry.form),
    tender.range,
    terms.budget,
    favored,
  )

  // Only a small holding qualifies, however a large one is split.
  claim every answer in result.answers {
    answer.has_priority
      == (result.price is some(price)
        and can_sell(answer.form, terms.budget, price)
        and qualifies(tender, answer.form.holder, terms.small_below, price))
  }

  claim serves_priority_first(result.answers)

  // The withdrawals, the cut and the draw are those of steps 2 to 5, down to the last share.
  claim if result.price is some(price) {
    has_two_rounds(arranged(result.answers, order), capacity(terms.budget, price))
  }

  claim if result.price is some(price) {
    spares_priority(result.answers, capacity(terms.budget, price))
  }

  // However many forms a holder sends, rounding moves their total by less than one share.
  claim if result.price is some(price) {
    rounds_holders_once(arranged(result.answers, order), capacity(terms.budget, price))
  }

  // The money that's left couldn't buy anything more at this price.
  claim if result.price is some(price) {
    every answer in result.answers {
      if can_sell(answer.form, terms.budget, price) {
        has_no_more_to_sell(answer, capacity(terms.budget, price) - shares_bought(result.answers))
      }
    }
  }

  entries = tender.draw_order(terms.seed)
  priority = find_priority(tender, terms.small_below)
  price = find_price(entries, tender.range, terms.budget, priority)
  var answers = if price is some(found) {
    buy_at(found, entries, terms.budget, priority)
  } else {
    entries.map(entry => returned_answer(entry, :unaffordable))
  }

  prove are_answers_to(answers, entries)

  spec made = answers
  answers.append(answers_out_of_range(tender))
  spec aside = answers[made.size..]
  prove answers == made + aside
  answers.sort_by_int(answer => answer.position)
  proof every_form_is_answered(tender, entries, made, aside, answers)
  proof totals_ignore_aside(made, aside, answers)
  proof only_range_has_candidates(tender, entries)
  proof if price is some(found) {
    rounds_are_arranged(
      made,
      answers,
      entries,
      entry => can_sell(entry.form, terms.budget, found),
      priority,
      found,
      capacity(terms.budget, found),
    )
    priority_ignores_aside(made, aside, answers, capacity(terms.budget, found))
    holders_are_rounded_once(arranged(answers, entries), capacity(terms.budget, found))
  }

  Purchase { price, answers }
}

pub type Percent = Decimal(4)

const in_full: Percent = 100

// A row of the report: what settling at one price would come to.
pub data Candidate {
  price: Price,
  offered: Shares,  // The shares entered at or below the price, whether or not they could sell.
  bought: Shares,
  cost: Money,
  // How much of their shares the forms without priority would sell, rounded down. Only those that
  // are `accepted` or `minimum_met` count, and it's none if there aren't any.
  factor: Percent?,
  is_chosen: Bool,  // Whether this is the purchase price.
}

// Returns a row for each price at which a form is entered, lowest first.
// `report_matches_settlement` in src/proofs/report.stet shows that the chosen row is what `settle`
// buys.
pub fn report(book: Book, terms: Terms) -> List<Candidate> {
  claim result == report_on(Tender.of(book), terms)

  report_on(Tender.of(book), terms)
}

fn report_on(tender: Tender, terms: Terms) -> List<Candidate> {
  spec order = tender.draw_order(terms.seed)
  spec favored = find_priority(tender, terms.small_below)

  claim result.strictly_sorted((a, b) => a.price < b.price)
  claim every row in result { is_candidate(row.price, tender.forms(), tender.range) }
  claim every form in tender.forms() {
    if form.entered_at(tender.range) is some(price) { result.any(row => row.price == price) }
  }

  claim every row in result { row.offered == offered_at(tender.forms(), row.price) }
  claim every row in result { row.is_chosen == is_best_row(row, result) }

  // Each row is what settling at its price would really come to.
  claim every row in result {
    describes(row, buy_at(row.price, order, terms.budget, favored))
  } by {
    row_is_true(row, buy_at(row.price, order, terms.budget, favored), order, terms.budget, favored)
  }

  // The same, by the counts alone. The proofs that compare two calls need this one.
  claim every row in result {
    matches_tally(row, order.map(entry => entry.form), terms.budget, favored)
  }

  entries = tender.draw_order(terms.seed)
  prices = candidates(entries, tender.range)
  offered = offered_at_each(entries, prices)
  priority = find_priority(tender, terms.small_below)
  tallies = tally_each(entries, prices, terms.budget, priority)
  best = tallies.find_max_by(tally => tally.bought)

  proof only_range_has_candidates(tender, entries)
  prove every price in prices {
    offered_at(entries.map(entry => entry.form), price) == offered_at(tender.forms(), price)
  } by {
    aside_offers_nothing(tender, entries.map(entry => entry.form), price)
  }

  rows = List.filled_by(prices.size, at => Candidate {
    price: prices[at],
    offered: offered[at],
    bought: tallies[at].bought,
    cost: Money.units(tallies[at].bought * prices[at].units),
    factor: proration_factor(tallies[at].standing, tallies[at].left),
    is_chosen: best == at and tallies[at].bought > 0,
  })

  prove every price in prices { rows.any(row => row.price == price) }

  rows
}

fn proration_factor(standing: Shares, room: Shares) -> Percent? {
  claim is_factor(result, min(standing, room), standing)

  if standing == 0 { return none }
  Percent.units(share_of(in_full.units, standing, room))
}

fn answers_out_of_range(tender: Tender) -> List<Answer> {
  claim result.map(entry_of)
    == with_positions(tender.forms()).filter(entry => not entry.form.is_in_range(tender.range))
  claim every answer in result {
    is_set_aside(answer) and is_above_range(answer.form, tender.range)
  }

  var answers = List<Answer>()
  for position, form in tender.forms() {
    if not form.is_in_range(tender.range) {
      answers.push(returned_answer(Entry { position, form }, :out_of_range))
    }
  }

  answers
}

#!/bin/sh
# Uses every public name from a new project, so that none can go missing or change its arguments.
# The caller is written out here, where `stet rename` can't change it along with the library.
set -eu
library="$PWD"
scratch="$(mktemp -d)"
trap 'rm -rf "$scratch"' EXIT

stet new "$scratch/caller" tool empty
cd "$scratch/caller"
stet add "$library" registrar/buyback

# Callers may pass any argument by its label, so the labels are used too.
cat > src/main.stet <<'END'
import registrar/buyback {
  Book, Budget, Candidate, Form, Id, Line, Money, Outcome, Percent, Price, PriceRange, Refusal,
  Settlement, Shares, Terms, books_agree_in_range, default_small_below, default_step, describes,
  explains_exclusion, explains_sale, forms_in_range, has_no_more_to_sell, has_two_rounds,
  is_above_range, is_best_row, is_factor, is_fair_round, is_first, is_no_worse, is_same_answer,
  is_same_tender, is_second, is_trimmed, keeps_promises, listing_is_ignored,
  needless_trimming_is_ignored, out_of_range_is_ignored, report, report_ignores_out_of_range,
  report_matches_settlement, restates, rounds_holder_once, rounds_holders_once,
  serves_priority_first, settle, shares_sold, shares_sold_by, shares_trimmed, spares_priority,
  stands, takes_part, void_form_is_ignored,
}

fn main() {}

pub fn fills_a_book(id: Id, shares: Shares, price: Price) -> Book fails Refusal {
  range = PriceRange.of(lowest: price, highest: price, step: default_step) else {
    return Book.new(trims: false)
  }

  var book = Book.with_range(range: range, trims: true)
  book.add_holding(holder: id, shares: shares)
  book.add_form(form: Form { id, holder: id, shares, ask: price, minimum: 0 })
  book
}

pub fn reads_a_book(book: Book, form: Form, range: PriceRange, refusal: Refusal) {
  _ = (book.range, book.trims, book.forms.size, book.holding(holder: form.holder))
  _ = (form.floor(), form.entered_at(range: range), form.is_in_range(range: range))
  _ = (range.lowest, range.highest, range.step, range.round_up(ask: 10), refusal.message)
}

pub const refusals: List<Refusal> = [
  :too_many_shares, :lookalike_holder, :no_shares, :minimum_too_big, :needs_range, :repeated_form,
  :unknown_holder, :more_than_held,
]

pub const outcomes: List<Outcome> = [
  :above_price, :unaffordable, :accepted, :minimum_met, :drawn, :withdrawn, :out_of_range, :void,
]

pub fn reads_the_results(book: Book, budget: Budget) {
  terms = Terms { budget, seed: 1, small_below: default_small_below }
  settlement: Settlement = settle(book: book, terms: terms)
  spent: Money = settlement.spent()
  _ = (settlement.price, settlement.bought(), spent)
  for line in settlement.lines {
    _ = (line.position, line.form, line.outcome, line.has_priority, line.pro_rata)
    _ = (line.sold, line.returned, line.paid, line.trimmed)
  }

  for row in report(book: book, terms: terms) {
    factor: Percent? = row.factor
    _ = (row.price, row.offered, row.bought, row.cost, factor, row.is_chosen)
  }
}

pub spec fn speaks_of_a_line(line: Line, book: Book, budget: Budget, price: Price?) -> Bool {
  keeps_promises(line: line, price: price)
    and explains_sale(line: line)
    and explains_exclusion(line: line, budget: budget, price: price)
    and has_no_more_to_sell(line: line, left: 0)
    and is_trimmed(line: line, book: book)
    and takes_part(line: line)
    and stands(line: line)
    and is_first(line: line)
    and is_second(line: line)
    and is_same_answer(a: line, b: line)
}

pub spec fn speaks_of_lines(lines: [Line], holder: Str, room: Int) -> Bool {
  shares_sold(lines: lines) == shares_sold_by(lines: lines, holder: holder)
    and shares_trimmed(lines: lines, holder: holder) == 0
    and restates(lines: lines, counted: lines)
    and serves_priority_first(lines: lines)
    and spares_priority(lines: lines, room: room)
    and has_two_rounds(lines: lines, room: room)
    and is_fair_round(lines: lines, room: room)
    and rounds_holder_once(lines: lines, holder: holder, room: room)
    and rounds_holders_once(lines: lines, room: room)
}

pub spec fn speaks_of_prices(settlement: Settlement, row: Candidate, rows: [Candidate]) -> Bool {
  is_no_worse(settlement: settlement, ask: row.price, shares: row.bought)
    and describes(row: row, lines: settlement.lines)
    and is_best_row(row: row, rows: rows)
    and is_factor(factor: row.factor, sold: row.bought, shares: row.offered)
}

pub spec fn speaks_of_books(a: Book, b: Book) -> Bool {
  books_agree_in_range(a: a, b: b)
    and is_same_tender(a: a, b: b)
    and forms_in_range(book: a).any(form => is_above_range(form: form, range: b.range))
}

// This is only checked, and not proved, so the books needn't meet the lemmas' conditions.
pub proof fn cites_each_lemma(a: Book, b: Book, terms: Terms) {
  claim a.trims == b.trims

  listing_is_ignored(a: a, b: b, terms: terms)
  out_of_range_is_ignored(a: a, b: b, terms: terms)
  void_form_is_ignored(a: a, b: b, at: 0, terms: terms)
  needless_trimming_is_ignored(a: a, b: b, terms: terms)
  report_matches_settlement(book: a, terms: terms)
  report_ignores_out_of_range(a: a, b: b, terms: terms)
}
END

stet check

# A name that's made public later has to join the caller, or it could go missing unnoticed.
cd "$library"
declared='^pub ([a-z]+ )*(fn|type|data|table|const) ([A-Za-z]+\.)?([A-Za-z0-9_]+).*'
names="$(sed -En "s/$declared/\4/p" buyback.stet $(sed -n 's/^part \(.*\)/\1.stet/p' buyback.stet))"
[ -n "$names" ]
for name in $names; do
  grep -qw "$name" "$scratch/caller/src/main.stet" || {
    echo "\`$name\` is public, so use it in test/names.sh"
    exit 1
  }
done

#!/bin/sh
# Uses the library's terms in the claims and tests of a new project, as a registrar would.
# Proving the claims would be slow here, so src/proofs/caller.stet does that.
set -eu
library="$PWD"
scratch="$(mktemp -d)"
trap 'rm -rf "$scratch"' EXIT

stet new "$scratch/caller" tool empty
cd "$scratch/caller"
stet add "$library" registrar/buyback

cat > src/main.stet <<'END'
import registrar/buyback { Book, Form, Settlement, Terms, settle, stands, takes_part }

fn settle_with_claims(book: Book, terms: Terms) -> Settlement {
  claim every line in result.lines { if not takes_part(line) { line.sold == 0 } }
  claim every line in result.lines { if stands(line) { line.sold >= line.pro_rata } }

  settle(book, terms)
}

const usual_terms = Terms { budget: 2000, seed: 1 }

fn three_holders() -> Book {
  var book = Book()
  book.add_holding("ann", 60)
  book.add_holding("bob", 500)
  book.add_holding("cy", 300)
  book.add_form(Form { id: "1", holder: "ann", shares: 60, ask: 10 })
  book.add_form(Form { id: "2", holder: "bob", shares: 500, ask: 10 })
  book.add_form(Form { id: "3", holder: "cy", shares: 300, ask: 11 })
  book
}

fn main() {
  for line in settle_with_claims(three_holders(), usual_terms).lines {
    Console.print("{line.form.holder} sells {line.sold} for {line.paid}")
  }
}
END

cat > src/main.tests <<'END'
import registrar/buyback {
  Candidate, Line, Outcome, describes, explains_exclusion, has_no_more_to_sell, has_two_rounds,
  is_fair_round, is_first, is_no_worse, is_second, report, restates, rounds_holder_once,
  rounds_holders_once, serves_priority_first, spares_priority,
}

fn three_lines() -> List<Line> { settle(three_holders(), usual_terms).lines }

test "who takes part, who stands, and in which round" {
  [ann, bob, cy] = three_lines() else panic("there are three forms")
  claim takes_part(ann) and takes_part(bob) and not takes_part(cy)
  claim stands(ann) and stands(bob) and not stands(cy)
  claim is_first(ann) and not is_first(bob) and not is_first(cy)
  claim not is_second(ann) and is_second(bob) and not is_second(cy)
}

test "why a form sold no more" {
  [_, bob, cy] = three_lines() else panic("there are three forms")
  claim explains_exclusion(cy, 2000, 10) and not explains_exclusion(cy, 2000, 11)
  claim has_no_more_to_sell(bob, 0) and not has_no_more_to_sell(bob, 1)
}

test "both rounds share the room" {
  lines = three_lines()
  claim has_two_rounds(lines, 200) and not has_two_rounds(lines, 201)
  claim rounds_holders_once(lines, 200) and not rounds_holders_once(lines, 300)
}

test "one round shares the room" {
  bob = three_lines()[1]
  claim is_fair_round([bob], 140) and not is_fair_round([bob], 150)
  claim rounds_holder_once([bob], "bob", 140) and not rounds_holder_once([bob], "bob", 150)
}

test "cutting a form with priority is noticed" {
  lines = three_lines()
  cut = [Line { ..lines[0], sold: 50, returned: 10 }, lines[1], lines[2]]
  claim serves_priority_first(lines) and not serves_priority_first(cut)
  claim spares_priority(lines, 200) and not spares_priority(cut, 200)
  claim restates(lines, lines) and not restates(lines, cut)
}

test "a settlement is compared with another price, and with the report" {
  settlement = settle(three_holders(), usual_terms)
  claim is_no_worse(settlement, 11, 200) and not is_no_worse(settlement, 9, 200)

  [at_ten, at_eleven] = report(three_holders(), usual_terms) else panic("there are two prices")
  expect at_ten.price == 10 and at_eleven.price == 11
  claim describes(at_ten, settlement.lines) and not describes(at_eleven, settlement.lines)
}

test "a line's outcome and priority decide its round, and whether it stands" (line: Line) {
  is_cut = [Outcome.accepted, Outcome.minimum_met].has(line.outcome)
  fell_short = [Outcome.drawn, Outcome.withdrawn].has(line.outcome)
  claim stands(line) == is_cut and takes_part(line) == (is_cut or fell_short)
  claim is_first(line) == line.has_priority
  claim is_second(line) == (takes_part(line) and not line.has_priority)
}

test "if nothing could be bought, each form is unaffordable, and any sale would be better" {
  settlement = settle(three_holders(), Terms { budget: 9, seed: 1 })
  claim explains_exclusion(settlement.lines[2], 9, none)
  claim not explains_exclusion(three_lines()[2], 9, none)
  claim is_no_worse(settlement, 10, 0) and not is_no_worse(settlement, 10, 1)
}

test "a withdrawn form has no more to sell until there's room for its minimum" {
  bob = three_lines()[1]
  form = Form { ..bob.form, minimum: 150 }
  line = Line { ..bob, form, outcome: :withdrawn, sold: 0, returned: 500, paid: 0 }
  claim has_no_more_to_sell(line, 149) and not has_no_more_to_sell(line, 150)
  claim is_fair_round([line], 140) and not is_fair_round([line], 150)
}

// Ann holds 60, so her first form is void and her second loses 20. Bob's loses 500.
fn trimmed_book() -> Book {
  var book = Book(trims: true)
  book.add_holding("ann", 60)
  book.add_holding("bob", 500)
  book.add_form(Form { id: "0", holder: "ann", shares: 10, ask: 11 })
  book.add_form(Form { id: "1", holder: "ann", shares: 80, ask: 10 })
  book.add_form(Form { id: "2", holder: "bob", shares: 1000, ask: 10 })
  book
}

test "trimmed lines restate those of the forms that were kept" {
  lines = settle(trimmed_book(), usual_terms).lines
  [ann, bob, _] = three_lines() else panic("there are three forms")
  claim restates(lines, [ann, bob]) and restates(lines, lines[1..])
  claim not restates(lines, [bob, ann]) and not restates(lines, lines)
}

test "the other terms go by a form's shares as they were written" {
  [_, ann, bob] = settle(trimmed_book(), usual_terms).lines else panic("there are three forms")
  expect (ann.sold, ann.trimmed, bob.sold, bob.trimmed) == (60, 20, 140, 500)
  claim is_fair_round([ann], 60) and not is_fair_round([ann], 61)
  claim rounds_holder_once([ann], "ann", 60) and not rounds_holder_once([ann], "ann", 61)
  claim not has_two_rounds([ann, bob], 200) and not rounds_holders_once([ann, bob], 200)

  cut = [Line { ..ann, sold: 50, returned: 10 }]
  claim spares_priority(cut, 79) and not spares_priority(cut, 80)

  row = report(trimmed_book(), usual_terms)[0]
  expect row.factor == 28
  claim describes(Candidate { ..row, factor: 14 }, [ann, bob]) and not describes(row, [ann, bob])
}
END

stet build --dev -o ../settle
../settle > ../out
diff - ../out <<'END'
ann sells 60 for 600.00
bob sells 140 for 1400.00
cy sells 0 for 0.00
END

stet test src

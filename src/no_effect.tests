// What takes no part in a buyback makes no difference to it.
import ./book { Book }
import ../buyback { Settlement, settle }
import ./cases { Bid, Case, by_id, id_of, large_case, random_case, ranged_case }

// The other forms get the same price, answers and report if these are never sent. The seed is only
// there to name the case if they don't.
fn expect_no_effect(dropped: [Bid], case: Case, seed: Int) {
  unsent = Case { ..case, bids: case.bids.filter(bid => not dropped.has(bid)) }
  settlement = case.settled()
  others = Settlement { ..settlement, lines: unsent.bids.map(bid => settlement.lines[bid.id]) }
  expect (seed, by_id(others)) == (seed, by_id(unsent.settled()))
  expect (seed, case.reported()) == (seed, unsent.reported())
}

fn Case.bids_above_range(self) -> List<Bid> {
  range = @range else panic("the case has a range")
  @bids.filter(bid => bid.ask is some(ask) and ask > range.highest)
}

test "holders who send no forms change nothing, wherever the register lists them" (seed: Int) {
  case = large_case(seed)
  var book = Book()
  for holder, shares in case.holdings {
    book.add_holding("{id_of(holder)} junior", 1 + holder)
    if case.bids.any(bid => bid.holder == holder) { book.add_holding(id_of(holder), shares) }
  }

  for bid in case.bids { book.add_form(bid.form()) }
  expect settle(book, case.terms()) == case.settled()
}

test "forms that are out of range change nothing for the others, or in the report" (seed: Int) {
  for case in [ranged_case(seed), ranged_case(seed, holders: 50, bids_below: 100)] {
    lines = case.settled().lines
    expect case.bids.filter(bid => lines[bid.id].outcome == :out_of_range)
      == case.bids_above_range()
    expect_no_effect(case.bids_above_range(), case, seed)
  }
}

test "forms that are void or out of range change nothing for the others when they're trimmed" (
  seed: Int,
) {
  case = ranged_case(seed).overoffered()
  lines = case.settled().lines
  expect_no_effect(case.bids.filter(bid => lines[bid.id].outcome == :void), case, seed)
  expect_no_effect(case.bids_above_range(), case, seed)
}

// With no range and money for everything, a form that sells nothing could never have sold.
test "a form that can't sell at any budget changes nothing for the others, or in the report" {
  var conditional = 0
  for seed in 0..1000 {
    case = random_case(seed).overoffered()
    unlimited = Case { ..case, budget: 1_000_000 }.settled()
    for useless in case.bids.filter(bid => unlimited.lines[bid.id].sold == 0) {
      expect_no_effect([useless], case, seed)
      if useless.minimum > 0 { conditional += 1 }
    }
  }

  expect conditional > 300
}

test "trimming changes nothing if nobody offers too much" (seed: Int) {
  for case in [random_case(seed), large_case(seed), ranged_case(seed)] {
    trimming = Case { ..case, trims: true }
    expect trimming.settled() == case.settled() and trimming.reported() == case.reported()
  }
}

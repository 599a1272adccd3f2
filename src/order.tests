// The order in which the register and the forms are listed makes no difference.
import random
import ./book { Book }
import ../buyback { Line, Settlement, report, settle }
import ./cases { Case, id_of, large_case, random_case, ranged_case }

// Shuffles the forms, and the register after breaking each holding into several rows. A row may
// even be added after its holder's forms, if they didn't need it.
fn scrambled_book(case: Case, seed: Int) -> Book {
  var rng = random.new(seed), rows = List<(Int, Int)>(), bids = copy case.bids
  for holder, shares in case.holdings {
    first = rng.between(0, shares)
    second = rng.between(0, shares - first)
    rows.extend([(holder, first), (holder, second), (holder, shares - first - second)])
  }

  rng.shuffle(edit rows)
  rng.shuffle(edit bids)

  var book = case.empty_book(), offered = List.filled(case.holdings.size, 0)
  for bid in bids {
    offered[bid.holder] += bid.shares
    while book.holding(id_of(bid.holder)) < offered[bid.holder] {
      (holder, shares) = rows.pop() else panic("a holding covers its forms")
      book.add_holding(id_of(holder), shares)
    }

    book.add_form(bid.form())
  }

  for (holder, shares) in rows { book.add_holding(id_of(holder), shares) }
  book
}

fn by_id(settlement: Settlement) -> Settlement {
  lines = settlement.lines.map(line => Line { ..line, position: 0 })
  Settlement { ..settlement, lines: lines.sorted_by(line => line.form.id[..]) }
}

test "shuffling the register and the forms changes nothing" (seed: Int, order: Int) {
  for case in [random_case(seed), large_case(seed), ranged_case(seed)] {
    expect by_id(settle(scrambled_book(case, order), case.terms())) == by_id(case.settled())
    expect report(scrambled_book(case, order), case.terms()) == case.reported()
  }
}

test "holders who send no forms change nothing, wherever the register lists them" (seed: Int) {
  case = large_case(seed)
  var book = Book()
  for holder, shares in case.holdings {
    book.add_holding("{id_of(holder)} junior", 1 + holder)
    if case.bids.any(bid => bid.holder == holder) { book.add_holding(id_of(holder), shares) }
  }

  for bid in case.bids { book.add_form(bid.form()) }
  expect settle(book, case.terms()) == case.settled()
}

test "forms that are out of range change nothing for the others, or in the report" (seed: Int) {
  for case in [ranged_case(seed), ranged_case(seed, holders: 50, bids_below: 100)] {
    range = case.range else panic("the case has a range")
    unsent = Case {
      ..case,
      bids: case.bids.filter(bid => (bid.ask else range.lowest) <= range.highest),
    }

    var others = case.settled()
    others.lines.retain(line => line.outcome != :out_of_range)
    expect by_id(others) == by_id(unsent.settled())
    expect case.reported() == unsent.reported()
  }
}

test "shuffling the forms changes nothing when they're trimmed" (seed: Int, order: Int) {
  for case in [random_case(seed), large_case(seed), ranged_case(seed)].map(
    case => case.overoffered()
  ) {
    var shuffled = copy case, rng = random.new(order)
    rng.shuffle(edit shuffled.bids)
    expect by_id(shuffled.settled()) == by_id(case.settled())
    expect shuffled.reported() == case.reported()
  }
}

test "forms that are void or out of range change nothing for the others when they're trimmed" (
  seed: Int,
) {
  case = ranged_case(seed).overoffered()
  range = case.range else panic("the case has a range")
  settlement = case.settled()
  for kept in [
    case.bids.filter(bid => settlement.lines[bid.id].outcome != :void),
    case.bids.filter(bid => (bid.ask else range.lowest) <= range.highest),
  ] {
    unsent = Case { ..case, bids: kept }
    others = Settlement { ..settlement, lines: kept.map(bid => settlement.lines[bid.id]) }
    expect by_id(others) == by_id(unsent.settled())
    expect case.reported() == unsent.reported()
  }
}

// With no range and money for everything, a form that sells nothing could never have sold.
test "a form that can't sell at any budget changes nothing for the others, or in the report" {
  var conditional = 0
  for seed in 0..1000 {
    case = random_case(seed).overoffered()
    settlement = case.settled()
    unlimited = Case { ..case, budget: 1_000_000 }.settled()
    for useless in case.bids.filter(bid => unlimited.lines[bid.id].sold == 0) {
      unsent = Case { ..case, bids: case.bids.filter(bid => bid != useless) }
      others = Settlement { ..settlement, lines: unsent.bids.map(bid => settlement.lines[bid.id]) }
      expect (seed, by_id(others)) == (seed, by_id(unsent.settled()))
      expect (seed, case.reported()) == (seed, unsent.reported())
      if useless.minimum > 0 { conditional += 1 }
    }
  }

  expect conditional > 300
}

test "trimming changes nothing if nobody offers too much" (seed: Int) {
  for case in [random_case(seed), large_case(seed), ranged_case(seed)] {
    trimming = Case { ..case, trims: true }
    expect trimming.settled() == case.settled() and trimming.reported() == case.reported()
  }
}

// The order in which the register and the forms are listed makes no difference.
import random
import ./book { Book }
import ../buyback { report, settle }
import ./cases { Case, by_id, id_of, large_case, random_case, ranged_case }

// Shuffles the forms, and the register after breaking each holding into several rows. A row may
// even be added after its holder's forms, if they didn't need it.
fn scrambled_book(case: Case, seed: Int) -> Book {
  var rng = random.new(seed), rows = List<(Int, Int)>(), bids = copy case.bids
  for holder, shares in case.holdings {
    first = rng.between(0, shares)
    second = rng.between(0, shares - first)
    rows.extend([(holder, first), (holder, second), (holder, shares - first - second)])
  }

  rng.shuffle(edit rows)
  rng.shuffle(edit bids)

  var book = case.empty_book(), offered = List.filled(case.holdings.size, 0)
  for bid in bids {
    offered[bid.holder] += bid.shares
    while book.holding(id_of(bid.holder)) < offered[bid.holder] {
      (holder, shares) = rows.pop() else panic("a holding covers its forms")
      book.add_holding(id_of(holder), shares)
    }

    book.add_form(bid.form())
  }

  for (holder, shares) in rows { book.add_holding(id_of(holder), shares) }
  book
}

test "shuffling the register and the forms changes nothing" (seed: Int, order: Int) {
  for case in [random_case(seed), large_case(seed), ranged_case(seed)] {
    expect by_id(settle(scrambled_book(case, order), case.terms())) == by_id(case.settled())
    expect report(scrambled_book(case, order), case.terms()) == case.reported()
  }
}

test "shuffling the forms changes nothing when they're trimmed" (seed: Int, order: Int) {
  for case in [random_case(seed), large_case(seed), ranged_case(seed)].map(
    case => case.overoffered()
  ) {
    var shuffled = copy case, rng = random.new(order)
    rng.shuffle(edit shuffled.bids)
    expect by_id(shuffled.settled()) == by_id(case.settled())
    expect shuffled.reported() == case.reported()
  }
}

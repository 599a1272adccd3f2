// The claims only cover calls that return, so these tests look for an overflow on the way. Every
// amount is of a random magnitude, up to the most that the book and the budget allow.
import random
import ../buyback { Candidate, Form, Id, Money, Outcome, Settlement, Shares, Terms, report, settle }
import ./fixtures { book_of, offer, range_of }

fn any_size(edit rng: random.Rng, most: Int) -> Int {
  match rng.below(4) {
    0 => most
    1 => rng.between(1, most)
    else => rng.between(1, max(most >> rng.below(63), 1))
  }
}

// The chosen row is what's bought and spent. No row buys more, and no lower one as many.
fn expect_report_of(settlement: Settlement, rows: [Candidate]) {
  for row in rows {
    expect row.is_chosen == (settlement.price == row.price) and row.bought <= settlement.bought()
    if row.is_chosen {
      expect (row.bought, row.cost) == (settlement.bought(), settlement.spent())
    }

    if settlement.price is some(price) and row.price < price {
      expect row.bought < settlement.bought()
    }
  }

  expect rows.any(row => row.is_chosen) == (settlement.price is not none)
}

test "amounts of any size are settled without overflow" {
  var rng = random.new(1), cut_outcomes = Set<Outcome>()
  for seed in 0..10_000 {
    var forms = List<Form>(), unissued = Int.max_value()
    while forms.size < 6 and unissued > 0 {
      shares = any_size(edit rng, unissued)
      ask = Money.units(any_size(edit rng, if rng.chance(0.7) { 3 } else { Int.max_value() }))
      minimum = if rng.chance(0.7) { any_size(edit rng, shares) } else { 0 }
      forms.push(offer("{rng.below(4)}", shares, ask, minimum))
      unissued -= shares
    }

    budget = Money.units(any_size(edit rng, Int.max_value()))
    small_below = any_size(edit rng, Int.max_value())
    settlement = settle(book_of(forms), Terms { budget, seed, small_below })
    expect settlement.spent() <= budget
    expect (settlement.price is none) == (settlement.bought() == 0)
    expect_report_of(settlement, report(book_of(forms), Terms { budget, seed, small_below }))
    for line in settlement.lines {
      if line.sold > 1 << 32 and line.returned > 1 << 32 { cut_outcomes.add(line.outcome) }
    }
  }

  // Each kind of cut was made with products that don't fit in 64 bits.
  expect cut_outcomes == Set.of([Outcome.accepted, :minimum_met, :drawn])
}

test "ranges of any size are settled and reported without overflow" {
  var rng = random.new(2)
  for seed in 0..3000 {
    lowest = any_size(edit rng, Int.max_value() - 1)
    step = any_size(edit rng, Int.max_value() - lowest)
    highest = lowest + step * any_size(edit rng, (Int.max_value() - lowest) / step)
    range = range_of(Money.units(lowest), Money.units(highest), Money.units(step))
    forms = List.filled_by(4, holder => {
      ask = Money.units(any_size(edit rng, if rng.chance(0.7) { highest } else { Int.max_value() }))
      offer(
        "{holder}",
        any_size(edit rng, Int.max_value() / 4),
        if rng.chance(0.2) { none } else { ask },
      )
    })

    book = book_of(forms, range: range)
    terms = Terms { budget: Money.units(any_size(edit rng, Int.max_value())), seed }
    settlement = settle(book, terms)
    expect_report_of(settlement, report(book, terms))
    if settlement.price is some(price) {
      expect lowest <= price.units <= highest and (price.units - lowest) % step == 0
      expect settlement.lines.all(line => line.sold == 0 or (line.form.ask else price) <= price)
    }
  }
}

test "forms of any size are trimmed and settled without overflow" {
  var rng = random.new(3)
  for seed in 0..3000 {
    holdings: List<(Id, Shares)> =
      List.filled_by(3, holder => { ("{holder}", any_size(edit rng, Int.max_value() / 3)) })

    forms = List.filled_by(6, _ => {
      shares = any_size(edit rng, Int.max_value())
      minimum = if rng.chance(0.5) { any_size(edit rng, shares) } else { 0 }
      offer("{rng.below(3)}", shares, Money.units(any_size(edit rng, 3)), minimum)
    })

    book = book_of(forms, holdings, trims: true)
    terms = Terms { budget: Money.units(any_size(edit rng, Int.max_value())), seed }
    settlement = settle(book, terms)
    expect_report_of(settlement, report(book, terms))
    for (holder, held) in holdings {
      own = settlement.lines.filter(line => line.form.holder == holder)
      kept = own.sum(line => line.sold + line.returned)
      expect kept == held
        or (kept < held and own.all(line => {
          line.trimmed == 0 or (line.outcome == :void and line.form.minimum > held - kept)
        }))
    }
  }
}

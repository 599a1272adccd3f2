import random

fn offer(holder: Id, shares: Shares, ask: Price? = 10, minimum: Shares = 0) -> Form {
  Form { id: holder, holder, shares, ask, minimum }
}

// Each holder holds what they offer, and whatever `kept` lists for them.
fn book_of(forms: [Form], kept: [(Id, Shares)] = [], range: PriceRange? = none) -> Book {
  var book = if range is some(announced) { Book.with_range(announced) } else { Book() }
  for (holder, shares) in kept { book.add_holding(holder, shares) }
  for position, form in forms {
    book.add_holding(form.holder, form.shares)
    book.add_form(Form { ..form, id: "{position}" })
  }

  book
}

fn sales(book: Book, budget: Budget, seed: Int = 1) -> List<(Outcome, Int)> {
  settle(book, Terms { budget, seed }).lines.map(line => (line.outcome, line.sold))
}

test "everyone who sells is paid one price, and the rest is returned" {
  book = book_of([offer("ann", 100, 9), offer("bob", 500, 11), offer("cy", 300, 10.50)])
  settlement = settle(book, Terms { budget: 2110, seed: 1 })
  expect settlement.price == 10.50
  expect settlement.lines.map(line => (line.sold, line.returned, line.paid))
    == [(50, 50, 525), (0, 500, 0), (150, 150, 1575)]
  expect settlement.bought() == 200 and settlement.spent() == 2100
}

test "each condition's effect is reported" {
  book = book_of([
    offer("ann", 100),
    offer("bob", 100, minimum: 50),
    offer("cy", 300, minimum: 300),
    offer("dee", 500, minimum: 451),
    offer("eve", 100, ask: 11, minimum: 1),
    offer("flo", 400, minimum: 240),
  ])
  expect sales(book, 4500) == [
    (:accepted, 100),
    (:minimum_met, 100),
    (:withdrawn, 0),
    (:unaffordable, 0),
    (:above_price, 0),
    (:drawn, 250),
  ]
  expect settle(book, Terms { budget: 4500, seed: 1 }).lines.map(line => line.pro_rata)
    == [50, 50, 150, 0, 0, 200]
}

test "the seed picks between two offers that can't both fit" {
  book = book_of([offer("ann", 100, minimum: 100), offer("bob", 100, minimum: 100)])
  results = Set.of(List.filled_by(20, seed => sales(book, 1500, seed).map(sale => sale.1)))
  expect results.keys().sorted() == [[0, 100], [100, 0]]
}

test "everything is returned if nothing can be bought" {
  book = book_of([offer("ann", 100)])
  expect settle(book, Terms { budget: 9.99, seed: 1 }).price is none
  expect sales(book, 9.99) == [(:unaffordable, 0)]
  expect settle(Book(), Terms { budget: 10, seed: 1 }) == Settlement { price: none, lines: [] }
}

// Returns the price, the money that's left, and each form's outcome, `pro_rata` and shares sold.
fn result_of(
  forms: [Form],
  budget: Budget,
  seed: Int = 1,
) -> (Price?, Money, List<(Outcome, Shares, Shares)>) {
  settlement = settle(book_of(forms), Terms { budget, seed })
  lines = settlement.lines.map(line => (line.outcome, line.pro_rata, line.sold))
  (settlement.price, budget - settlement.spent(), lines)
}

test "an offer that would be withdrawn doesn't raise the price of the same shares" {
  forms = [offer("ann", 1000), offer("bob", 1001, ask: 999, minimum: 1001)]
  expect result_of(forms, 1_000_000)
    == (10, 990_000, [(:accepted, 1000, 1000), (:above_price, 0, 0)])
}

test "an offer that would be withdrawn doesn't hold the price down" {
  forms = [offer("ann", 1), offer("bob", 1000, minimum: 1000), offer("cy", 5000, 10.01)]
  expect result_of(forms, 10_000)
    == (10.01, 0.01, [(:accepted, 1, 1), (:unaffordable, 0, 0), (:accepted, 998, 998)])
  expect settle(book_of(forms), Terms { budget: 10_000, seed: 1 }).lines[0].has_priority
}

test "the price passes over an ask that buys no more, to one that does" {
  forms = [offer("ann", 500), offer("bob", 900, 10.50, minimum: 900), offer("cy", 100, 11)]
  expect result_of(forms, 10_000)
    == (11, 3400, [(:accepted, 303, 500), (:withdrawn, 545, 0), (:accepted, 60, 100)])
}

test "the seed can move the price" {
  forms = [
    offer("ann", 600, minimum: 600),
    offer("bob", 990, minimum: 990),
    offer("cy", 5000, 10.50),
  ]
  expect result_of(forms, 10_000, seed: 1)
    == (10.50, 4, [(:withdrawn, 102, 0), (:unaffordable, 0, 0), (:accepted, 850, 952)])
  expect result_of(forms, 10_000, seed: 2)
    == (10, 100, [(:withdrawn, 377, 0), (:drawn, 622, 990), (:above_price, 0, 0)])
}

test "a conditional offer raises the price if its minimum is met, and not if it's a share short" {
  expect result_of([offer("ann", 300), offer("bob", 900, 11, minimum: 750)], 11_000)
    == (11, 0, [(:accepted, 250, 250), (:minimum_met, 750, 750)])
  expect result_of([offer("ann", 300), offer("bob", 900, 11, minimum: 751)], 11_000)
    == (10, 8000, [(:accepted, 300, 300), (:above_price, 0, 0)])
}

// At 10.00 Ann stands, and leaves no room for Bob. At Cy's ask she's withdrawn, and Bob is drawn.
test "the ask of a form that sells nothing is still the price, if it buys the most" {
  forms = [offer("ann", 100, minimum: 91), offer("bob", 950, minimum: 950)]
  expect result_of(forms + [offer("cy", 5000, 10.50, minimum: 5000)], 10_000, seed: 2)
    == (10.50, 25, [(:withdrawn, 90, 0), (:drawn, 861, 950), (:unaffordable, 0, 0)])
}

test "the largest budget and holdings don't overflow" {
  half = Int.max_value() / 2
  book = book_of([offer("ann", half, 0.02), offer("bob", half, 0.02)])
  expect sales(book, Money.units(2 * (half - 1))) == [(:accepted, half / 2), (:accepted, half / 2)]
}

fn priorities(book: Book, small_below: Shares = 100) -> List<Bool> {
  settle(book, Terms { budget: 2000, seed: 1, small_below }).lines.map(line => line.has_priority)
}

test "a small holding is bought in full before the others are cut" {
  book = book_of([offer("ann", 100), offer("bob", 99), offer("cy", 300)])
  expect sales(book, 1990) == [(:accepted, 25), (:accepted, 99), (:accepted, 75)]
  expect priorities(book) == [false, true, false]
  expect priorities(book, small_below: 101) == [true, true, false]
  expect priorities(book, small_below: 0) == [false, false, false]
}

test "splitting a large holding doesn't earn priority, and splitting a small one doesn't lose it" {
  book = book_of([offer("ann", 50), offer("ann", 50), offer("bob", 40), offer("bob", 40)])
  expect priorities(book) == [false, false, true, true]
}

test "only a whole holding, offered at or below the price, has priority" {
  forms = [
    offer("ann", 50),
    offer("bob", 50),
    offer("cy", 50),
    offer("cy", 1, ask: 99),
    offer("dee", 900),
  ]
  expect priorities(book_of(forms, kept: [("ann", 1), ("bob", 5000)])).all(has => not has)
}

test "a holding split into single shares sells what it would on one form" (seed: Int) {
  whole = sales(book_of([offer("bob", 333), offer("ann", 100)]), 2600, seed)
  split = sales(book_of([offer("bob", 333)] + List.filled(100, offer("ann", 1))), 2600, seed)
  expect split[1..].sum(sale => sale.1) == whole[1].1
}

test "small holdings that cost more than the budget are cut among themselves" {
  book = book_of([offer("ann", 90), offer("bob", 30), offer("cy", 500)])
  expect sales(book, 400) == [(:accepted, 30), (:accepted, 10), (:accepted, 0)]
}

test "what small holders can't use goes to the others" {
  book = book_of([offer("ann", 90, minimum: 90), offer("bob", 30), offer("cy", 500)])
  expect sales(book, 1000) == [(:withdrawn, 0), (:accepted, 30), (:accepted, 70)]
}

fn announced(lowest: Price = 9, highest: Price = 11, step: Price = 0.25) -> PriceRange {
  PriceRange.of(lowest, highest, step) else panic("the test's range is valid")
}

test "one share that asks more than the highest price can't raise the price" {
  forms = [offer("ann", 1000), offer("bob", 1, 900)]
  book = book_of(forms, range: announced())
  settlement = settle(book, Terms { budget: 1_000_000, seed: 1 })
  expect settlement.price == 10 and settlement.spent() == 10_000
  expect settlement.lines[1] == Line {
    position: 1,
    form: book.forms[1],
    outcome: :out_of_range,
    has_priority: false,
    pro_rata: 0,
    sold: 0,
    returned: 1,
    paid: 0,
  }

  expect result_of(forms, 1_000_000).0 == 900
}

test "a form is entered at the next announced price, and still shows what it asked" {
  book = book_of([offer("ann", 100, 8), offer("bob", 100, 9.30)], range: announced())
  settlement = settle(book, Terms { budget: 2000, seed: 1 })
  expect settlement.price == 9.50
  expect settlement.lines.map(line => (line.form.ask, line.paid)) == [(8, 950), (9.30, 950)]
}

test "an ask of any is entered at the lowest announced price" {
  book = book_of([offer("ann", 100, none), offer("bob", 100, 11)], range: announced())
  settlement = settle(book, Terms { budget: 1000, seed: 1 })
  expect settlement.price == 9
  expect settlement.lines.map(line => (line.form.ask, line.sold)) == [(none, 100), (11, 0)]
}

fn with_second_ask(ask: Price) -> (Price?, List<(Bool, Shares)>) {
  forms = [offer("ann", 50, none), offer("ann", 40, ask), offer("bob", 950, 9.25)]
  settlement = settle(book_of(forms, range: announced()), Terms { budget: 4625, seed: 1 })
  (settlement.price, settlement.lines.map(line => (line.has_priority, line.sold)))
}

test "a small holding has priority from its highest entered price, unless that's out of range" {
  expect with_second_ask(9.10) == (9.25, [(true, 50), (true, 40), (false, 410)])
  expect with_second_ask(12) == (9.25, [(false, 25), (false, 0), (false, 475)])
}

test "a form that's out of range has no place in the draw" {
  pair = [offer("ann", 600, minimum: 600), offer("bob", 990, minimum: 990)]
  forms = pair[..] + [offer("cy", 100, 90_000)]
  expect sales(book_of(pair), 10_000, seed: 7) == [(:drawn, 600), (:withdrawn, 0)]
  expect sales(book_of(forms, range: announced()), 10_000, seed: 7)
    == [(:drawn, 600), (:withdrawn, 0), (:out_of_range, 0)]
  expect sales(book_of(forms), 10_000, seed: 7)
    == [(:withdrawn, 0), (:drawn, 990), (:above_price, 0)]
}

test "a form is out of range even if nothing is bought" {
  book = book_of([offer("ann", 300, none), offer("bob", 100, 12)], range: announced())
  expect sales(book, 8) == [(:unaffordable, 0), (:out_of_range, 0)]
}

test "the report has a row for each price at which a form is entered, even if it buys nothing" {
  book = book_of(
    [offer("ann", 300, none), offer("bob", 100, 9.60), offer("cy", 5, 9.70)],
    range: announced(),
  )
  expect report(book, Terms { budget: 9, seed: 1, small_below: 0 }) == [
    Candidate { price: 9, offered: 300, bought: 1, cost: 9, factor: 0.3333, is_chosen: true },
    Candidate { price: 9.75, offered: 405, bought: 0, cost: 0, factor: none, is_chosen: false },
  ]
}

test "the factor is 0 if the small holders leave the others nothing" {
  book = book_of([offer("ann", 90), offer("bob", 500)])
  expect report(book, Terms { budget: 400, seed: 1 }).map(row => row.factor) == [0]
}

// The chosen row is what's bought and spent. No row buys more, and no lower one as many.
fn expect_report_of(settlement: Settlement, rows: [Candidate]) {
  for row in rows {
    expect row.is_chosen == (settlement.price == row.price) and row.bought <= settlement.bought()
    if row.is_chosen {
      expect (row.bought, row.cost) == (settlement.bought(), settlement.spent())
    }

    if settlement.price is some(price) and row.price < price {
      expect row.bought < settlement.bought()
    }
  }

  expect rows.any(row => row.is_chosen) == (settlement.price is not none)
}

// The claims only cover calls that return, so this looks for an overflow on the way. Every amount
// is of a random magnitude, up to the most that the book and the budget allow.
test "amounts of any size are settled without overflow" {
  var rng = random.new(1), cut_outcomes = Set<Outcome>()
  for seed in 0..10_000 {
    var forms = List<Form>(), unissued = Int.max_value()
    while forms.size < 6 and unissued > 0 {
      shares = any_size(edit rng, unissued)
      ask = Money.units(any_size(edit rng, if rng.chance(0.7) { 3 } else { Int.max_value() }))
      minimum = if rng.chance(0.7) { any_size(edit rng, shares) } else { 0 }
      forms.push(offer("{rng.below(4)}", shares, ask, minimum))
      unissued -= shares
    }

    budget = Money.units(any_size(edit rng, Int.max_value()))
    small_below = any_size(edit rng, Int.max_value())
    settlement = settle(book_of(forms), Terms { budget, seed, small_below })
    expect settlement.spent() <= budget
    expect (settlement.price is none) == (settlement.bought() == 0)
    expect_report_of(settlement, report(book_of(forms), Terms { budget, seed, small_below }))
    for line in settlement.lines {
      if line.sold > 1 << 32 and line.returned > 1 << 32 { cut_outcomes.add(line.outcome) }
    }
  }

  // Each kind of cut was made with products that don't fit in 64 bits.
  expect cut_outcomes == Set.of([Outcome.accepted, :minimum_met, :drawn])
}

test "ranges of any size are settled and reported without overflow" {
  var rng = random.new(2)
  for seed in 0..3000 {
    lowest = any_size(edit rng, Int.max_value() - 1)
    step = any_size(edit rng, Int.max_value() - lowest)
    highest = lowest + step * any_size(edit rng, (Int.max_value() - lowest) / step)
    range = announced(Money.units(lowest), Money.units(highest), Money.units(step))
    forms = List.filled_by(4, holder => {
      ask = Money.units(any_size(edit rng, if rng.chance(0.7) { highest } else { Int.max_value() }))
      offer(
        "{holder}",
        any_size(edit rng, Int.max_value() / 4),
        if rng.chance(0.2) { none } else { ask },
      )
    })

    book = book_of(forms, range: range)
    terms = Terms { budget: Money.units(any_size(edit rng, Int.max_value())), seed }
    settlement = settle(book, terms)
    expect_report_of(settlement, report(book, terms))
    if settlement.price is some(price) {
      expect lowest <= price.units <= highest and (price.units - lowest) % step == 0
      expect settlement.lines.all(line => line.sold == 0 or (line.form.ask else price) <= price)
    }
  }
}

fn any_size(edit rng: random.Rng, most: Int) -> Int {
  match rng.below(4) {
    0 => most
    1 => rng.between(1, most)
    else => rng.between(1, max(most >> rng.below(63), 1))
  }
}

// The forms are numbered from 1.
fn trimming_book(holdings: [(Id, Shares)], forms: [Form]) -> Book {
  var book = Book(trims: true)
  for (holder, shares) in holdings { book.add_holding(holder, shares) }
  for position, form in forms { book.add_form(Form { ..form, id: "{position + 1}" }) }
  book
}

// Returns each form's outcome, and its shares sold, returned and trimmed.
fn fates(book: Book, budget: Budget, seed: Int = 1) -> List<(Outcome, Shares, Shares, Shares)> {
  settle(book, Terms { budget, seed }).lines
    .map(line => { (line.outcome, line.sold, line.returned, line.trimmed) })
}

test "a trimmed form counts for the shares that it has left, and its line has it as written" {
  forms = [offer("ann", 50, 11), offer("ann", 4000), offer("bob", 600)]
  book = trimming_book([("ann", 400), ("bob", 600)], forms)
  expect fates(book, 5000)
    == [(:void, 0, 0, 50), (:accepted, 200, 200, 3600), (:accepted, 300, 300, 0)]
  for position, line in settle(book, Terms { budget: 5000, seed: 1 }).lines {
    expect line.position == position and line.form == book.forms[position]
  }
}

test "trimming goes by the whole holding, even if some of it is added after the forms" {
  var book = trimming_book([("ann", 100)], [offer("ann", 600)])
  book.add_holding("ann", 400)
  expect fates(book, 10_000) == [(:accepted, 500, 0, 100)]
}

test "a form that's trimmed below its minimum is void, and one that's trimmed to it sells" {
  forms = [offer("ann", 900, minimum: 400), offer("bob", 400)]
  expect fates(trimming_book([("ann", 399), ("bob", 400)], forms), 100_000)
    == [(:void, 0, 0, 900), (:accepted, 400, 0, 0)]
  expect fates(trimming_book([("ann", 400), ("bob", 400)], forms), 100_000)
    == [(:minimum_met, 400, 0, 500), (:accepted, 400, 0, 0)]
}

test "a void form neither delays its holder's priority nor has a place in the draw" {
  forms = [offer("ann", 60), offer("ann", 10, 12), offer("bob", 500)]
  expect priorities(trimming_book([("ann", 60), ("bob", 500)], forms)) == [true, false, false]

  rivals = [
    offer("ann", 600, minimum: 600),
    offer("bob", 990, minimum: 990),
    offer("cy", 100, 90_000),
  ]
  expect sales(trimming_book([("ann", 600), ("bob", 990), ("cy", 0)], rivals), 10_000, seed: 7)
    == [(:drawn, 600), (:withdrawn, 0), (:void, 0)]
}

test "forms of any size are trimmed and settled without overflow" {
  var rng = random.new(3)
  for seed in 0..3000 {
    holdings: List<(Id, Shares)> =
      List.filled_by(3, holder => { ("{holder}", any_size(edit rng, Int.max_value() / 3)) })

    forms = List.filled_by(6, _ => {
      shares = any_size(edit rng, Int.max_value())
      minimum = if rng.chance(0.5) { any_size(edit rng, shares) } else { 0 }
      offer("{rng.below(3)}", shares, Money.units(any_size(edit rng, 3)), minimum)
    })

    book = trimming_book(holdings, forms)
    terms = Terms { budget: Money.units(any_size(edit rng, Int.max_value())), seed }
    settlement = settle(book, terms)
    expect_report_of(settlement, report(book, terms))
    for (holder, held) in holdings {
      own = settlement.lines.filter(line => line.form.holder == holder)
      kept = own.sum(line => line.sold + line.returned)
      expect kept == held
        or (kept < held and own.all(line => {
          line.trimmed == 0 or (line.outcome == :void and line.form.minimum > held - kept)
        }))
    }
  }
}

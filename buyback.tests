import ./src/fixtures { book_of, offer, range_of }

fn settled(book: Book, budget: Budget, seed: Int = 1, small_below: Shares = 100) -> Settlement {
  settle(book, Terms { budget, seed, small_below })
}

// Returns each form's outcome, its proportional share and the shares that it sold.
fn Settlement.sales(self) -> List<(Outcome, Shares, Shares)> {
  @lines.map(line => (line.outcome, line.pro_rata, line.sold))
}

fn Settlement.priorities(self) -> List<Bool> { @lines.map(line => line.has_priority) }

fn Settlement.returned_and_trimmed(self) -> List<(Shares, Shares)> {
  @lines.map(line => (line.returned, line.trimmed))
}

// The price, the cut and the draw.

test "everyone who sells is paid one price, and the rest is returned" {
  book = book_of([offer("ann", 100, 9), offer("bob", 500, 11), offer("cy", 300, 10.50)])
  settlement = settled(book, 2110)
  expect settlement.price == 10.50
  expect settlement.lines.map(line => (line.sold, line.returned, line.paid))
    == [(50, 50, 525), (0, 500, 0), (150, 150, 1575)]
  expect settlement.bought() == 200 and settlement.spent() == 2100
}

test "each condition's effect is reported" {
  book = book_of([
    offer("ann", 100),
    offer("bob", 100, minimum: 50),
    offer("cy", 300, minimum: 300),
    offer("dee", 500, minimum: 451),
    offer("eve", 100, ask: 11, minimum: 1),
    offer("flo", 400, minimum: 240),
  ])
  expect settled(book, 4500).sales() == [
    (:accepted, 50, 100),
    (:minimum_met, 50, 100),
    (:withdrawn, 150, 0),
    (:unaffordable, 0, 0),
    (:above_price, 0, 0),
    (:drawn, 200, 250),
  ]
}

test "the seed picks between two offers that can't both fit" {
  book = book_of([offer("ann", 100, minimum: 100), offer("bob", 100, minimum: 100)])
  results = List.filled_by(20, seed => settled(book, 1500, seed).lines.map(line => line.sold))
  expect Set.of(results).keys().sorted() == [[0, 100], [100, 0]]
}

test "everything is returned if nothing can be bought" {
  settlement = settled(book_of([offer("ann", 100)]), 9.99)
  expect settlement.price is none and settlement.sales() == [(:unaffordable, 0, 0)]
  expect settled(Book(), 10) == Settlement { price: none, lines: [] }
}

test "an offer that would be withdrawn doesn't raise the price of the same shares" {
  forms = [offer("ann", 1000), offer("bob", 1001, ask: 999, minimum: 1001)]
  settlement = settled(book_of(forms), 1_000_000)
  expect settlement.price == 10 and settlement.spent() == 10_000
  expect settlement.sales() == [(:accepted, 1000, 1000), (:above_price, 0, 0)]
}

test "an offer that would be withdrawn doesn't hold the price down" {
  forms = [offer("ann", 1), offer("bob", 1000, minimum: 1000), offer("cy", 5000, 10.01)]
  settlement = settled(book_of(forms), 10_000)
  expect settlement.price == 10.01 and settlement.spent() == 9999.99
  expect settlement.sales() == [(:accepted, 1, 1), (:unaffordable, 0, 0), (:accepted, 998, 998)]
  expect settlement.lines[0].has_priority
}

test "the price passes over an ask that buys no more, to one that does" {
  forms = [offer("ann", 500), offer("bob", 900, 10.50, minimum: 900), offer("cy", 100, 11)]
  settlement = settled(book_of(forms), 10_000)
  expect settlement.price == 11 and settlement.spent() == 6600
  expect settlement.sales() == [(:accepted, 303, 500), (:withdrawn, 545, 0), (:accepted, 60, 100)]
}

test "the seed can move the price" {
  forms = [
    offer("ann", 600, minimum: 600),
    offer("bob", 990, minimum: 990),
    offer("cy", 5000, 10.50),
  ]
  first = settled(book_of(forms), 10_000, seed: 1)
  expect first.price == 10.50 and first.spent() == 9996
  expect first.sales() == [(:withdrawn, 102, 0), (:unaffordable, 0, 0), (:accepted, 850, 952)]

  second = settled(book_of(forms), 10_000, seed: 2)
  expect second.price == 10 and second.spent() == 9900
  expect second.sales() == [(:withdrawn, 377, 0), (:drawn, 622, 990), (:above_price, 0, 0)]
}

test "a conditional offer raises the price if its minimum is met, and not if it's a share short" {
  met = settled(book_of([offer("ann", 300), offer("bob", 900, 11, minimum: 750)]), 11_000)
  expect met.price == 11 and met.spent() == 11_000
  expect met.sales() == [(:accepted, 250, 250), (:minimum_met, 750, 750)]

  short = settled(book_of([offer("ann", 300), offer("bob", 900, 11, minimum: 751)]), 11_000)
  expect short.price == 10 and short.spent() == 3000
  expect short.sales() == [(:accepted, 300, 300), (:above_price, 0, 0)]
}

// At 10.00 Ann stands, and leaves no room for Bob. At Cy's ask she's withdrawn, and Bob is drawn.
test "the ask of a form that sells nothing is still the price, if it buys the most" {
  book = book_of([
    offer("ann", 100, minimum: 91),
    offer("bob", 950, minimum: 950),
    offer("cy", 5000, 10.50, minimum: 5000),
  ])
  settlement = settled(book, 10_000, seed: 2)
  expect settlement.price == 10.50 and settlement.spent() == 9975
  expect settlement.sales() == [(:withdrawn, 90, 0), (:drawn, 861, 950), (:unaffordable, 0, 0)]
}

test "the largest budget and holdings don't overflow" {
  half = Int.max_value() / 2
  book = book_of([offer("ann", half, 0.02), offer("bob", half, 0.02)])
  expect settled(book, Money.units(2 * (half - 1))).sales()
    == [(:accepted, half / 2, half / 2), (:accepted, half / 2, half / 2)]
}

// Priority.

test "a small holding is bought in full before the others are cut" {
  book = book_of([offer("ann", 100), offer("bob", 99), offer("cy", 300)])
  expect settled(book, 1990).sales()
    == [(:accepted, 25, 25), (:accepted, 99, 99), (:accepted, 75, 75)]
  expect settled(book, 2000).priorities() == [false, true, false]
  expect settled(book, 2000, small_below: 101).priorities() == [true, true, false]
  expect settled(book, 2000, small_below: 0).priorities() == [false, false, false]
}

test "splitting a large holding doesn't earn priority, and splitting a small one doesn't lose it" {
  book = book_of([offer("ann", 50), offer("ann", 50), offer("bob", 40), offer("bob", 40)])
  expect settled(book, 2000).priorities() == [false, false, true, true]
}

test "only a whole holding, offered at or below the price, has priority" {
  forms = [
    offer("ann", 50),
    offer("bob", 50),
    offer("cy", 50),
    offer("cy", 1, ask: 99),
    offer("dee", 900),
  ]
  book = book_of(forms, holdings: [("ann", 51), ("bob", 5050)])
  expect settled(book, 2000).priorities().all(has => not has)
}

test "a holding split into single shares sells what it would on one form" (seed: Int) {
  whole = settled(book_of([offer("bob", 333), offer("ann", 100)]), 2600, seed)
  split = settled(book_of([offer("bob", 333)] + List.filled(100, offer("ann", 1))), 2600, seed)
  expect split.lines[1..].sum(line => line.sold) == whole.lines[1].sold
}

test "small holdings that cost more than the budget are cut among themselves" {
  book = book_of([offer("ann", 90), offer("bob", 30), offer("cy", 500)])
  expect settled(book, 400).sales() == [(:accepted, 30, 30), (:accepted, 10, 10), (:accepted, 0, 0)]
}

test "what small holders can't use goes to the others" {
  book = book_of([offer("ann", 90, minimum: 90), offer("bob", 30), offer("cy", 500)])
  expect settled(book, 1000).sales()
    == [(:withdrawn, 75, 0), (:accepted, 25, 30), (:accepted, 70, 70)]
}

// A price range.

test "one share that asks more than the highest price can't raise the price" {
  forms = [offer("ann", 1000), offer("bob", 1, 900)]
  book = book_of(forms, range: range_of())
  settlement = settled(book, 1_000_000)
  expect settlement.price == 10 and settlement.spent() == 10_000
  expect settlement.lines[1] == Line {
    position: 1,
    form: book.forms[1],
    outcome: :out_of_range,
    has_priority: false,
    pro_rata: 0,
    sold: 0,
    returned: 1,
    paid: 0,
  }

  expect settled(book_of(forms), 1_000_000).price == 900
}

test "a form is entered at the next announced price, and still shows what it asked" {
  book = book_of([offer("ann", 100, 8), offer("bob", 100, 9.30)], range: range_of())
  settlement = settled(book, 2000)
  expect settlement.price == 9.50
  expect settlement.lines.map(line => (line.form.ask, line.paid)) == [(8, 950), (9.30, 950)]
}

test "an ask of any is entered at the lowest announced price" {
  book = book_of([offer("ann", 100, none), offer("bob", 100, 11)], range: range_of())
  settlement = settled(book, 1000)
  expect settlement.price == 9
  expect settlement.lines.map(line => (line.form.ask, line.sold)) == [(none, 100), (11, 0)]
}

test "a small holding has priority from its highest entered price, unless that's out of range" {
  (ask, expected) = each(
    (Price(9.10), [(true, 50), (true, 40), (false, 410)]),
    (Price(12), [(false, 25), (false, 0), (false, 475)]),
  )
  forms = [offer("ann", 50, none), offer("ann", 40, ask), offer("bob", 950, 9.25)]
  settlement = settled(book_of(forms, range: range_of()), 4625)
  expect settlement.price == 9.25
  expect settlement.lines.map(line => (line.has_priority, Int(line.sold))) == expected
}

test "a form that's out of range has no place in the draw" {
  pair = [offer("ann", 600, minimum: 600), offer("bob", 990, minimum: 990)]
  forms = pair[..] + [offer("cy", 100, 90_000)]
  expect settled(book_of(pair), 10_000, seed: 7).sales()
    == [(:drawn, 377, 600), (:withdrawn, 622, 0)]
  expect settled(book_of(forms, range: range_of()), 10_000, seed: 7).sales()
    == [(:drawn, 377, 600), (:withdrawn, 622, 0), (:out_of_range, 0, 0)]
  expect settled(book_of(forms), 10_000, seed: 7).sales()
    == [(:withdrawn, 377, 0), (:drawn, 622, 990), (:above_price, 0, 0)]
}

test "a form is out of range even if nothing is bought" {
  book = book_of([offer("ann", 300, none), offer("bob", 100, 12)], range: range_of())
  expect settled(book, 8).sales() == [(:unaffordable, 0, 0), (:out_of_range, 0, 0)]
}

// The report.

test "the report has a row for each price at which a form is entered, even if it buys nothing" {
  book = book_of(
    [offer("ann", 300, none), offer("bob", 100, 9.60), offer("cy", 5, 9.70)],
    range: range_of(),
  )
  expect report(book, Terms { budget: 9, seed: 1, small_below: 0 }) == [
    Candidate { price: 9, offered: 300, bought: 1, cost: 9, factor: 0.3333, is_chosen: true },
    Candidate { price: 9.75, offered: 405, bought: 0, cost: 0, factor: none, is_chosen: false },
  ]
}

test "the factor is 0 if the small holders leave the others nothing" {
  book = book_of([offer("ann", 90), offer("bob", 500)])
  expect report(book, Terms { budget: 400, seed: 1 }).map(row => row.factor) == [0]
}

// Trimming.

test "a trimmed form counts for the shares that it has left, and its line has it as written" {
  forms = [offer("ann", 50, 11), offer("ann", 4000), offer("bob", 600)]
  book = book_of(forms, holdings: [("ann", 400)], trims: true)
  settlement = settled(book, 5000)
  expect settlement.sales() == [(:void, 0, 0), (:accepted, 200, 200), (:accepted, 300, 300)]
  expect settlement.returned_and_trimmed() == [(0, 50), (200, 3600), (300, 0)]
  for position, line in settlement.lines {
    expect line.position == position and line.form == book.forms[position]
  }
}

test "trimming goes by the whole holding, even if some of it is added after the forms" {
  var book = book_of([offer("ann", 600)], holdings: [("ann", 100)], trims: true)
  book.add_holding("ann", 400)
  settlement = settled(book, 10_000)
  expect settlement.sales() == [(:accepted, 500, 500)]
  expect settlement.returned_and_trimmed() == [(0, 100)]
}

test "a form that's trimmed below its minimum is void, and one that's trimmed to it sells" {
  forms = [offer("ann", 900, minimum: 400), offer("bob", 400)]
  below = settled(book_of(forms, holdings: [("ann", 399)], trims: true), 100_000)
  expect below.sales() == [(:void, 0, 0), (:accepted, 400, 400)]
  expect below.returned_and_trimmed() == [(0, 900), (0, 0)]

  met = settled(book_of(forms, holdings: [("ann", 400)], trims: true), 100_000)
  expect met.sales() == [(:minimum_met, 400, 400), (:accepted, 400, 400)]
  expect met.returned_and_trimmed() == [(0, 500), (0, 0)]
}

test "a void form neither delays its holder's priority nor has a place in the draw" {
  forms = [offer("ann", 60), offer("ann", 10, 12), offer("bob", 500)]
  book = book_of(forms, holdings: [("ann", 60)], trims: true)
  expect settled(book, 2000).priorities() == [true, false, false]

  rivals = [
    offer("ann", 600, minimum: 600),
    offer("bob", 990, minimum: 990),
    offer("cy", 100, 90_000),
  ]
  expect settled(book_of(rivals, holdings: [("cy", 0)], trims: true), 10_000, seed: 7).sales()
    == [(:drawn, 377, 600), (:withdrawn, 622, 0), (:void, 0, 0)]
}

// Random buybacks for the other tests. Amounts are in cents, and holders and forms are numbers.
import random
import ./book { Book, Form, Id, Money }
import ../buyback { Candidate, Line, Settlement, Terms, report, settle }
import ./fixtures { range_of }

pub data Bid { id: Int, holder: Int, shares: Int, ask: Int?, minimum: Int }
pub data Announced { lowest: Int, highest: Int, step: Int }

pub data Case {
  holdings: List<Int>,
  bids: List<Bid>,
  budget: Int,
  small_below: Int,
  seed: Int,
  range: Announced? = none,
  trims: Bool = false,
}

pub fn random_case(seed: Int, holders: Int = 6, bids_below: Int = 10) -> Case {
  var rng = random.new(seed), bids = List<Bid>()
  var holdings = List.filled_by(holders, _ => if rng.chance(0.2) { rng.between(1, 9) } else { 0 })
  for id in 0..rng.below(bids_below) {
    holder = rng.below(holders)
    shares = rng.between(1, 12)
    minimum = if rng.chance(0.5) { rng.between(1, shares) } else { 0 }
    bids.push(Bid { id, holder, shares, ask: rng.between(2, 5), minimum })
    holdings[holder] += shares
  }

  budget = rng.below(15 * bids_below)
  Case { holdings, bids, budget, small_below: rng.below(15), seed: rng.below(1000) }
}

// Sorts work differently on lists this long.
pub fn large_case(seed: Int) -> Case { random_case(seed, holders: 50, bids_below: 100) }

// The asks fall below, on, between and above the announced prices, and some are `any`.
pub fn ranged_case(seed: Int, holders: Int = 8, bids_below: Int = 16) -> Case {
  var case = random_case(seed, holders, bids_below), rng = random.new(~seed)
  lowest = rng.between(2, 5)
  step = rng.between(1, 3)
  highest = lowest + step * rng.below(4)
  case.range = Announced { lowest, highest, step }
  case.budget *= 2
  for edit bid in case.bids {
    bid.ask = if rng.chance(0.2) { none } else { rng.between(1, highest + 2) }
  }

  case
}

// The same buyback with trimming, where about half the holders hold less than they did.
pub fn Case.overoffered(self) -> Case {
  var rng = random.new(@seed)
  holdings = @holdings.map(held => if rng.chance(0.5) { rng.between(0, held) } else { held })
  Case { ..self, holdings, trims: true }
}

// Holders' ids sort the same as text and as numbers. Forms' ids are plain numbers, which don't.
pub fn id_of(number: Int) -> Id { number.zero_pad(5) }

pub fn Bid.form(self) -> Form {
  Form {
    id: "{@id}",
    holder: id_of(@holder),
    shares: @shares,
    ask: if @ask is some(cents) { Money.units(cents) } else { none },
    minimum: @minimum,
  }
}

pub fn Case.terms(self) -> Terms {
  Terms { budget: Money.units(@budget), seed: @seed, small_below: @small_below }
}

pub fn Case.empty_book(self) -> Book {
  range = @range else return Book(trims: @trims)
  prices = range_of(Money.units(range.lowest), Money.units(range.highest), Money.units(range.step))
  Book.with_range(prices, trims: @trims)
}

pub fn Case.book(self) -> Book {
  var book = @empty_book()
  for holder, shares in @holdings { book.add_holding(id_of(holder), shares) }
  for bid in @bids { book.add_form(bid.form()) }
  book
}

pub fn Case.settled(self) -> Settlement { settle(@book(), @terms()) }
pub fn Case.reported(self) -> List<Candidate> { report(@book(), @terms()) }

// Puts a settlement in a shape that doesn't depend on where each form was listed.
pub fn by_id(settlement: Settlement) -> Settlement {
  lines = settlement.lines.map(line => Line { ..line, position: 0 })
  Settlement { ..settlement, lines: lines.sorted_by(line => line.form.id[..]) }
}

// Compares `settle` with a slow model of the procedure in README.md, on small random buybacks. The
// model works in cents, and calls none of the program's code.
import random
import ./book { Book, Form, Money }
import ./buyback { Outcome, Settlement, Terms, settle }

data Bid { id: Int, holder: Int, shares: Int, ask: Int, minimum: Int }
data Case { holdings: List<Int>, bids: List<Bid>, budget: Int, small_below: Int, seed: Int }
data Answer { outcome: Outcome, has_priority: Bool = false, pro_rata: Int = 0, sold: Int = 0 }

// There are fewer than ten holders and bids, so their ids sort the same as text and as numbers.
fn random_case(seed: Int) -> Case {
  var rng = random.new(seed), bids = List<Bid>()
  var holdings = List.filled_by(6, _ => if rng.chance(0.2) { rng.between(1, 9) } else { 0 })
  for id in 0..rng.below(10) {
    holder = rng.below(6)
    shares = rng.between(1, 12)
    minimum = if rng.chance(0.5) { rng.between(1, shares) } else { 0 }
    bids.push(Bid { id, holder, shares, ask: rng.between(2, 5), minimum })
    holdings[holder] += shares
  }

  Case { holdings, bids, budget: rng.below(150), small_below: rng.below(15), seed: rng.below(1000) }
}

fn Bid.can_sell(self, price: Int, budget: Int) -> Bool {
  @ask <= price and price <= budget and @minimum * price <= budget
}

fn Case.buyable(self, price: Int) -> Int {
  min(@bids.filter(bid => bid.can_sell(price, @budget)).sum(bid => bid.shares), @budget / price)
}

fn Case.price(self) -> Int? {
  prices = List.filled_by(@budget, below => below + 1).filter(price => @buyable(price) > 0)
  prices.min_by(price => (-@buyable(price), price))
}

fn Case.is_small(self, holder: Int, price: Int) -> Bool {
  offered = @bids.filter(bid => bid.holder == holder and bid.ask <= price).sum(bid => bid.shares)
  @holdings[holder] < @small_below and offered == @holdings[holder]
}

fn Case.bids_by_lot(self) -> List<Bid> {
  var holders = Set.of(@bids.map(bid => bid.holder)).keys().sorted(), rng = random.new(@seed)
  rng.shuffle(edit holders)
  holders.flat_map(holder => @bids.filter(bid => bid.holder == holder))
}

// The first n requests together get their exact proportion, rounded down.
fn spread(requests: [Int], room: Int) -> List<Int> {
  total = requests.sum()
  if total <= room { return copy requests }
  List.filled_by(requests.size, i => {
    requests[..=i].sum() * room / total - requests[..i].sum() * room / total
  })
}

fn serve(bids: [Bid], room: Int, has_priority: Bool, edit answers: List<Answer>) {
  total = bids.sum(bid => bid.shares)
  for bid in bids {
    pro_rata = min(bid.shares, bid.shares * room / total)
    outcome: Outcome = if bid.minimum == 0 {
      :accepted
    } else if pro_rata >= bid.minimum {
      :minimum_met
    } else {
      :withdrawn
    }

    answers[bid.id] = Answer { outcome, has_priority, pro_rata }
  }

  standing = bids.filter(bid => answers[bid.id].outcome != :withdrawn)
  for i, sold in spread(standing.map(bid => bid.shares), room) {
    answers[standing[i].id].sold = sold
  }

  var left = room - standing.sum(bid => answers[bid.id].sold), winners = List<Bid>()
  for bid in bids {
    if answers[bid.id].outcome == :withdrawn and bid.minimum <= left {
      winners.push(bid)
      left -= bid.minimum
    }
  }

  for i, extra in spread(winners.map(bid => bid.shares - bid.minimum), left) {
    answers[winners[i].id].outcome = :drawn
    answers[winners[i].id].sold = winners[i].minimum + extra
  }
}

fn Case.answers(self) -> List<Answer> {
  price = @price() else return @bids.map(_ => Answer { outcome: :unaffordable })
  var answers = @bids.map(bid => {
    Answer { outcome: if bid.ask > price { :above_price } else { :unaffordable } }
  })

  for is_small in [true, false] {
    bids = @bids_by_lot().filter(bid => {
      bid.can_sell(price, @budget) and @is_small(bid.holder, price) == is_small
    })

    serve(bids, @budget / price - answers.sum(answer => answer.sold), is_small, edit answers)
  }

  answers
}

fn Case.settled(self) -> Settlement {
  var book = Book()
  for holder, shares in @holdings { book.add_holding("{holder}", shares) }
  for bid in @bids {
    book.add_form(Form {
      id: "{bid.id}",
      holder: "{bid.holder}",
      shares: bid.shares,
      ask: Money.units(bid.ask),
      minimum: bid.minimum,
    })
  }

  settle(book, Terms { budget: Money.units(@budget), seed: @seed, small_below: @small_below })
}

fn answers_in(settlement: Settlement) -> List<Answer> {
  settlement.lines.map(line => Answer {
    outcome: line.outcome,
    has_priority: line.has_priority,
    pro_rata: line.pro_rata,
    sold: line.sold,
  })
}

test "agrees with the model" {
  var seen = Set<(Outcome, Bool)>()
  for seed in 0..3000 {
    case = random_case(seed)
    settlement = case.settled()
    expect (seed, settlement.price.map(price => Int(price.units))) == (seed, case.price())
    expect (seed, answers_in(settlement)) == (seed, case.answers())
    seen.extend(settlement.lines.map(line => (line.outcome, line.has_priority)))
  }

  // The cases reach all six outcomes, and the four that a small holder can have with priority.
  expect seen.size == 10
}

test "listing the forms in another order changes nothing" (seed: Int) {
  case = random_case(seed)
  backward = Case { ..case, bids: case.bids.reversed() }
  expect answers_in(backward.settled()).reversed() == answers_in(case.settled())
}

test "if there's a price, something is bought" (seed: Int) {
  settlement = random_case(seed).settled()
  expect (settlement.price is none) == (settlement.bought() == 0)
}

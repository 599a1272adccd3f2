// Compares `settle` and `report` with a slow model of the procedure in README.md, on random
// buybacks. The model works in cents, and calls none of the program's code.
import random
import ../buyback { Line, Outcome, Settlement }
import ./cases { Bid, Case, large_case, random_case, ranged_case }

data Answer {
  outcome: Outcome,
  has_priority: Bool = false,
  pro_rata: Int = 0,
  sold: Int = 0,
  trimmed: Int = 0,
}

// Each holder's forms take their shares in turn, lowest ask first and then earlier id. A form with
// no shares left stays in the list, and is entered at no price.
fn Case.after_trimming(self) -> Case {
  if not @trims { return self }
  var bids = @bids.map(bid => Bid { ..bid, shares: 0 })
  for bid in @bids.sorted_by(bid => (bid.ask is not none, bid.ask else 0, bid.id)) {
    while bids[bid.id].shares < bid.shares
        and bids.filter(own => own.holder == bid.holder).sum(own => own.shares)
          < @holdings[bid.holder] {
      bids[bid.id].shares += 1
    }

    if bids[bid.id].shares < bid.minimum { bids[bid.id].shares = 0 }
  }

  Case { ..self, bids }
}

fn Case.entered_at(self, bid: Bid) -> Int? {
  if bid.shares == 0 { return none }
  range = @range else return bid.ask
  ask = bid.ask else return range.lowest
  for price in range.lowest..=range.highest by range.step {
    if price >= ask { return price }
  }

  none
}

fn Case.is_entered_by(self, bid: Bid, price: Int) -> Bool {
  @entered_at(bid) is some(entered) and entered <= price
}

fn Case.can_sell(self, bid: Bid, price: Int) -> Bool {
  @is_entered_by(bid, price) and price <= @budget and bid.minimum * price <= @budget
}

fn Case.candidates(self) -> List<Int> {
  Set.of(@bids.filter_map(bid => @entered_at(bid))).keys().sorted()
}

fn Case.bought_at(self, price: Int) -> Int { @answers_at(price).sum(answer => answer.sold) }

fn Case.price(self) -> Int? {
  asks = @candidates().filter(ask => @bought_at(ask) > 0)
  asks.min_by(ask => (-@bought_at(ask), ask))
}

fn Case.is_small(self, holder: Int, price: Int) -> Bool {
  offered =
    @bids.filter(bid => bid.holder == holder and @is_entered_by(bid, price)).sum(bid => bid.shares)
  @holdings[holder] < @small_below and offered == @holdings[holder]
}

fn Case.bids_by_lot(self) -> List<Bid> {
  bids = @bids.filter(bid => @entered_at(bid) is not none)
  var holders = Set.of(bids.map(bid => bid.holder)).keys().sorted(), rng = random.new(@seed)
  rng.shuffle(edit holders)
  holders.flat_map(holder => bids.filter(bid => bid.holder == holder))
}

// The first n requests together get their exact proportion, rounded down.
fn spread(requests: [Int], room: Int) -> List<Int> {
  total = requests.sum()
  if total <= room { return copy requests }
  List.filled_by(requests.size, i => {
    requests[..=i].sum() * room / total - requests[..i].sum() * room / total
  })
}

fn serve(bids: [Bid], room: Int, has_priority: Bool, edit answers: List<Answer>) {
  total = bids.sum(bid => bid.shares)
  for bid in bids {
    pro_rata = min(bid.shares, bid.shares * room / total)
    outcome: Outcome = if bid.minimum == 0 {
      :accepted
    } else if pro_rata >= bid.minimum {
      :minimum_met
    } else {
      :withdrawn
    }

    answers[bid.id] = Answer { outcome, has_priority, pro_rata }
  }

  standing = bids.filter(bid => answers[bid.id].outcome != :withdrawn)
  for i, sold in spread(standing.map(bid => bid.shares), room) {
    answers[standing[i].id].sold = sold
  }

  var left = room - standing.sum(bid => answers[bid.id].sold), winners = List<Bid>()
  for bid in bids {
    if answers[bid.id].outcome == :withdrawn and bid.minimum <= left {
      winners.push(bid)
      left -= bid.minimum
    }
  }

  for i, extra in spread(winners.map(bid => bid.shares - bid.minimum), left) {
    answers[winners[i].id].outcome = :drawn
    answers[winners[i].id].sold = winners[i].minimum + extra
  }
}

fn Case.answers(self) -> List<Answer> {
  case = @after_trimming()
  var answers = if case.price() is some(price) {
    case.answers_at(price)
  } else {
    @bids.map(_ => Answer { outcome: :unaffordable })
  }

  for bid in case.bids {
    if case.entered_at(bid) is none {
      answers[bid.id] = Answer { outcome: if bid.shares == 0 { :void } else { :out_of_range } }
    }

    answers[bid.id].trimmed = @bids[bid.id].shares - bid.shares
  }

  answers
}

fn Case.answers_at(self, price: Int) -> List<Answer> {
  var answers = @bids.map(bid => {
    Answer { outcome: if @is_entered_by(bid, price) { :unaffordable } else { :above_price } }
  })

  for is_small in [true, false] {
    bids = @bids_by_lot().filter(bid => {
      @can_sell(bid, price) and @is_small(bid.holder, price) == is_small
    })

    serve(bids, @budget / price - answers.sum(answer => answer.sold), is_small, edit answers)
  }

  answers
}

// The factor is in millionths.
data Row { price: Int, offered: Int, bought: Int, cost: Int, factor: Int?, is_chosen: Bool }

fn Case.rows(self) -> List<Row> {
  chosen = @price()
  @candidates().map(price => {
    answers = @answers_at(price)
    bought = answers.sum(answer => answer.sold)
    cut = @bids.filter(bid => {
      not answers[bid.id].has_priority and answers[bid.id].outcome is :accepted | :minimum_met
    })

    sold = cut.sum(bid => answers[bid.id].sold)
    Row {
      price,
      offered: @bids.filter(bid => @is_entered_by(bid, price)).sum(bid => bid.shares),
      bought,
      cost: bought * price,
      factor: if cut.is_empty() { none } else { 1_000_000 * sold / cut.sum(bid => bid.shares) },
      is_chosen: chosen == price,
    }
  })
}

// Returns the library's settlement, having compared it with the model's. The seed is only there to
// name the case if they differ.
fn checked_settlement(case: Case, seed: Int) -> Settlement {
  settlement = case.settled()
  price = settlement.price.map(price => Int(price.units))
  answers = settlement.lines.map(line => Answer {
    outcome: line.outcome,
    has_priority: line.has_priority,
    pro_rata: line.pro_rata,
    sold: line.sold,
    trimmed: line.trimmed,
  })

  expect (seed, price) == (seed, case.after_trimming().price())
  expect (seed, answers) == (seed, case.answers())
  settlement
}

// The same, for the report.
fn checked_report(case: Case, seed: Int) -> List<Row> {
  rows = case.reported().map(row => Row {
    price: row.price.units,
    offered: row.offered,
    bought: row.bought,
    cost: row.cost.units,
    factor: row.factor?.units,
    is_chosen: row.is_chosen,
  })

  expect (seed, rows) == (seed, case.after_trimming().rows())
  rows
}

// Whether the lines have every outcome but the missing ones, and also each of the four that a form
// can have with priority.
fn reach_every_outcome(lines: [Line], missing: [Outcome] = []) -> Bool {
  with_priority = [Outcome.accepted, :minimum_met, :drawn, :withdrawn]
  Set.of(lines.filter(line => line.has_priority).map(line => line.outcome)) == Set.of(with_priority)
    and Set.of(lines.filter(line => not line.has_priority).map(line => line.outcome))
      == Set.of(Outcome.all.filter(outcome => not missing.has(outcome)))
}

test "agrees with the model" {
  var lines = List<Line>()
  for seed in 0..3000 {
    lines.extend(checked_settlement(random_case(seed), seed).lines)
  }

  expect reach_every_outcome(lines, missing: [:out_of_range, :void])
}

test "agrees with the model within a range" {
  var lines = List<Line>()
  for seed in 0..3000 {
    lines.extend(checked_settlement(ranged_case(seed), seed).lines)
  }

  expect reach_every_outcome(lines, missing: [:void])
}

test "agrees with the model on larger books" (seed: Int) {
  _ = checked_settlement(large_case(seed), seed)
}

// With asks this close, a share or two that the draw leaves unbought can move the price.
test "agrees with the model when there are many asks, close together" {
  var rng = random.new(1)
  for seed in 0..3000 {
    var case = random_case(seed, holders: 8, bids_below: 16)
    case.budget = rng.below(5000)
    for edit bid in case.bids {
      bid.ask = rng.between(100, 115)
      if rng.chance(0.5) { bid.minimum = bid.shares }
    }

    _ = checked_settlement(case, seed)
  }
}

test "the report agrees with the model" {
  var factors = Set<Int?>()
  for seed in 0..2000 {
    for case in [random_case(seed), ranged_case(seed)] {
      factors.extend(checked_report(case, seed).map(row => row.factor))
    }
  }

  expect factors.has(none) and factors.has(0) and factors.has(1_000_000) and factors.size > 100
}

test "the report agrees with the model on larger books" (seed: Int) {
  for case in [large_case(seed), ranged_case(seed, holders: 50, bids_below: 100)] {
    _ = checked_report(case, seed)
  }
}

test "the settlement and the report agree with the model when forms are trimmed" {
  var trimmed_lines = List<Line>(), passed_over = 0
  for seed in 0..2000 {
    for case in [random_case(seed).overoffered(), ranged_case(seed).overoffered()] {
      _ = checked_report(case, seed)
      for line in checked_settlement(case, seed).lines {
        expect line.sold + line.returned + line.trimmed == line.form.shares
        if line.trimmed > 0 { trimmed_lines.push(line) }
      }

      // These forms are void though some of the holding is left, so it was for their minimums.
      left = case.after_trimming().bids
      passed_over += left.count(bid => {
        kept = left.filter(own => own.holder == bid.holder).sum(own => own.shares)
        bid.shares == 0 and kept < case.holdings[bid.holder]
      })
    }
  }

  expect reach_every_outcome(trimmed_lines) and passed_over > 500
}

test "agrees with the model when larger books are trimmed" (seed: Int) {
  case = large_case(seed).overoffered()
  _ = checked_settlement(case, seed)
  _ = checked_report(case, seed)
}

// Settles a random book twice, with one form whole and then in pieces.
import random
import ../buyback { Line, Outcome, Settlement }
import ./cases { Bid, Case, id_of, random_case }

const max_pieces = 12

// The ids are spread out, to leave room for the pieces' ids.
fn spaced_case(seed: Int) -> Case {
  case = random_case(seed, holders: 8, bids_below: 16)
  Case { ..case, bids: case.bids.map(bid => Bid { ..bid, id: bid.id * max_pieces }) }
}

// The pieces' shares add up to the bid's, and so do their minimums. If there's a minimum, each
// piece has one.
fn pieces_of(bid: Bid, edit rng: random.Rng) -> List<Bid> {
  count = rng.between(1, if bid.minimum > 0 { bid.minimum } else { bid.shares })
  var pieces = List.filled_by(count, i => {
    Bid { ..bid, id: bid.id + i, shares: 1, minimum: min(bid.minimum, 1) }
  })

  for share in count..bid.shares {
    edit piece = pieces[rng.below(count)]
    piece.shares += 1
    if share < bid.minimum { piece.minimum += 1 }
  }

  pieces
}

fn with_pieces(case: Case, whole: Bid, pieces: [Bid]) -> Case {
  Case { ..case, bids: case.bids.filter(bid => bid != whole) + pieces }
}

fn lines_for(settlement: Settlement, bids: [Bid]) -> List<Line> {
  settlement.lines.filter(line => bids.any(bid => bid.form().id == line.form.id))
}

// What a split by this holder mustn't change: the price, their total, and all the others' lines.
fn stakes(settlement: Settlement, holder: Int) -> (Text, Int, List<Line>) {
  own = settlement.lines.filter(line => line.form.holder == id_of(holder))
  others = settlement.lines.filter(line => line.form.holder != id_of(holder))
  (
    "{settlement.price else 0}",
    own.sum(line => line.sold),
    others.map(line => Line { ..line, position: 0 }),
  )
}

test "splitting a form with no minimum changes nothing, whatever the other forms' minimums" {
  var rng = random.new(1), cuts = 0
  for seed in 0..1000 {
    case = spaced_case(seed)
    whole = rng.choice(case.bids.filter(bid => bid.minimum == 0)) else continue

    // Some of the pieces get ids that sort after the holder's other forms.
    var pieces = pieces_of(whole, edit rng)
    for edit piece in pieces {
      if rng.chance(0.5) { piece.id += 1000 }
    }

    before = case.settled()
    after = with_pieces(case, whole, pieces).settled()
    expect (seed, stakes(after, whole.holder)) == (seed, stakes(before, whole.holder))

    line = lines_for(before, [whole])[0]
    expect lines_for(after, pieces).all(piece => piece.has_priority == line.has_priority)
    if pieces.size > 1 and 0 < line.sold < whole.shares { cuts += 1 }
  }

  expect cuts >= 100
}

// Pieces that each have their own minimum are a different offer, since some can sell without the
// rest. But they gain nothing from rounding or from the order of the draw.
test "splitting a minimum changes nothing, if each piece has the whole form's outcome" {
  var rng = random.new(2), compared = Map<Outcome, Int>()
  for seed in 0..6000 {
    case = spaced_case(seed)
    whole = rng.choice(case.bids.filter(bid => bid.minimum > 1)) else continue
    pieces = pieces_of(whole, edit rng)
    before = case.settled()
    after = with_pieces(case, whole, pieces).settled()
    if pieces.size == 1 or after.price != before.price { continue }

    outcome = lines_for(before, [whole])[0].outcome
    if lines_for(after, pieces).all(piece => piece.outcome == outcome) {
      expect (seed, stakes(after, whole.holder)) == (seed, stakes(before, whole.holder))
      compared.increment(outcome)
    }
  }

  for outcome in [Outcome.minimum_met, :drawn, :withdrawn] {
    expect (compared.get(outcome) else 0) >= 20
  }
}

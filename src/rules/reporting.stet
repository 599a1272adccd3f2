// The terms in which `report_on` states its claims. None of this is run.
part of reporting

// Whether the row has the totals of these answers.
pub spec fn describes(row: Candidate, answers: [Answer]) -> Bool {
  opaque

  cut = answers.filter(is_second)
  row.bought == shares_bought(answers)
    and row.cost.units == answers.sum(answer => answer.paid.units)
    and is_factor(
      row.factor,
      cut.sum(answer => if stands(answer) { answer.sold } else { 0 }),
      cut.sum(answer => if stands(answer) { answer.form.shares } else { 0 }),
    )
}

// Whether the row has the counts for its price, from forms in the order of the draw.
spec fn matches_tally(row: Candidate, forms: [Form], budget: Budget, priority: Priority) -> Bool {
  room = budget.units / row.price.units
  left = room - round_buys(requests_at(forms, budget, priority, row.price, true), room)
  standing = round_stands(requests_at(forms, budget, priority, row.price, false), left)
  row.offered == offered_at(forms, row.price)
    and row.bought == bought_at(forms, budget, priority, row.price)
    and row.cost.units == row.bought * row.price.units
    and is_factor(row.factor, min(standing, left), standing)
}

// Whether there's a row for each candidate, and no other.
spec fn lists_candidates(rows: [Candidate], forms: [Form], range: PriceRange?) -> Bool {
  (every row in rows { is_candidate(row.price, forms, range) }) and every form in forms {
    if form.entered_at(range) is some(price) { rows.any(row => row.price == price) }
  }
}

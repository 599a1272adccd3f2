// The terms of the procedure's steps, for a caller's own claims and tests about lines. Each is
// defined and explained in the rules of the module that it names. None of this is run.
part of buyback

pub spec fn takes_part(line: Line) -> Bool { buying.takes_part(answer_of(line)) }
pub spec fn stands(line: Line) -> Bool { buying.stands(answer_of(line)) }
pub spec fn is_first(line: Line) -> Bool { buying.is_first(answer_of(line)) }
pub spec fn is_second(line: Line) -> Bool { buying.is_second(answer_of(line)) }

pub spec fn explains_exclusion(line: Line, budget: Budget, price: Price?) -> Bool {
  buying.explains_exclusion(answer_of(line), budget, price)
}

pub spec fn has_no_more_to_sell(line: Line, left: Int) -> Bool {
  buying.has_no_more_to_sell(answer_of(line), left)
}

pub spec fn serves_priority_first(lines: [Line]) -> Bool {
  buying.serves_priority_first(answers_of(lines))
}

pub spec fn spares_priority(lines: [Line], room: Int) -> Bool {
  buying.spares_priority(answers_of(lines), room)
}

pub spec fn has_two_rounds(lines: [Line], room: Int) -> Bool {
  buying.has_two_rounds(answers_of(lines), room)
}

pub spec fn is_fair_round(lines: [Line], room: Int) -> Bool {
  buying.is_fair_round(answers_of(lines), room)
}

pub spec fn rounds_holder_once(lines: [Line], holder: Str, room: Int) -> Bool {
  buying.rounds_holder_once(answers_of(lines), holder, room)
}

pub spec fn rounds_holders_once(lines: [Line], room: Int) -> Bool {
  buying.rounds_holders_once(answers_of(lines), room)
}

pub spec fn is_no_worse(settlement: Settlement, ask: Price, shares: Int) -> Bool {
  purchase = Purchase { price: settlement.price, answers: answers_of(settlement.lines) }
  settling.is_no_worse(purchase, ask, shares)
}

pub spec fn describes(row: Candidate, lines: [Line]) -> Bool {
  reporting.describes(row, answers_of(lines))
}

// Whether the lines that aren't void give the same answers as `counted`, in the same order.
pub spec fn restates(lines: [Line], counted: [Line]) -> Bool {
  gives_answers(lines, answers_of(counted))
}

// A caller can't name an `Answer`, so these claims carry what the steps' terms say of each round
// back to the lines. The proofs in src/proofs/caller.stet need them.
spec fn answers_of(lines: [Line]) -> [Answer] {
  spec first = lines.filter(is_first)
  spec second = lines.filter(is_second)

  claim result.filter(buying.is_first) == first.map(answer_of)
  claim result.filter(buying.is_second) == second.map(answer_of)
  claim shares_bought(first.map(answer_of)) == shares_sold(first)
  claim first.map(answer_of).sum(answer => answer.form.shares)
    == first.sum(line => line.form.shares)
  claim second.map(answer_of).sum(answer => if buying.stands(answer) { answer.sold } else { 0 })
    == second.sum(line => if stands(line) { line.sold } else { 0 })
  claim second.map(answer_of)
      .sum(answer => if buying.stands(answer) { answer.form.shares } else { 0 })
    == second.sum(line => if stands(line) { line.form.shares } else { 0 })

  lines.map(answer_of)
}

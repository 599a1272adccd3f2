// A holder's forms are neighbors in a cut, so the fractions that are carried between them cancel.
part of buying

pub proof fn holders_are_rounded_once(answers: [Answer], room: Int) {
  require has_two_rounds(answers, room), keeps_holders_together(answers.map(answer => answer.form))
  claim rounds_holders_once(answers, room)

  left = room - shares_bought(answers.filter(is_first))
  prove every holder: Text {
    rounds_holder_once(answers.filter(is_first), holder, room)
      and rounds_holder_once(answers.filter(is_second), holder, left)
  } by {
    holder_is_rounded_once(answers, is_first, holder, room)
    holder_is_rounded_once(answers, is_second, holder, left)
  }
}

proof fn holder_is_rounded_once(
  answers: [Answer],
  is_in_round: fn(Answer) -> Bool,
  holder: Str,
  room: Int,
) {
  require keeps_holders_together(answers.map(answer => answer.form))
  require is_fair_round(answers.filter(is_in_round), room)
  claim rounds_holder_once(answers.filter(is_in_round), holder, room)

  // The holder's answers are one run, and still are once the other round's are left out.
  from = answers.find_where(answer => answer.form.holder == holder) else 0
  to = (answers.find_last_where(answer => answer.form.holder == holder) else -1) + 1
  before = answers[..from].filter(is_in_round)
  own = answers[from..to].filter(is_in_round)
  after = answers[to..].filter(is_in_round)
  prove answers == answers[..from] + answers[from..to] + answers[to..]
  prove every answer in before { answer.form.holder != holder }
  prove every answer in own { answer.form.holder == holder }
  prove every answer in after { answer.form.holder != holder }
  neighbors_are_rounded_once(
    answers.filter(is_in_round),
    before.size,
    before.size + own.size,
    holder,
    room,
  )
}

proof fn neighbors_are_rounded_once(answers: [Answer], from: Int, to: Int, holder: Str, room: Int) {
  require is_fair_round(answers, room), 0 <= from <= to <= answers.size
  require every i, answer in answers { (answer.form.holder == holder) == (from <= i < to) }
  claim rounds_holder_once(answers, holder, room)

  sales = standing_sales(answers.map(award_of))
  shares = standing_shares(answers.map(answer => answer.form), answers.map(award_of))
  fractions_cancel(sales, shares, from, to, room)
  sum_of_run(
    answers,
    sales,
    from,
    to,
    answer => if answer.form.holder == holder and stands(answer) { answer.sold } else { 0 },
  )

  sum_of_run(
    answers,
    shares,
    from,
    to,
    answer => if answer.form.holder == holder and stands(answer) { answer.form.shares } else { 0 },
  )
}

proof fn fractions_cancel(grants: [Int], requests: [Int], from: Int, to: Int, room: Int) {
  require grants.size == requests.size, 0 <= from <= to <= grants.size
  require carries_fractions(grants, requests, room)
  claim is_within_one(grants[from..to].sum(), requests[from..to].sum(), requests.sum(), room)
}

pub proof fn sum_of_run(
  answers: [Answer],
  amounts: [Int],
  from: Int,
  to: Int,
  amount: fn(Answer) -> Int,
) {
  require amounts.size == answers.size, 0 <= from <= to <= answers.size
  require every i, answer in answers {
    amount(answer) == if from <= i < to { amounts[i] } else { 0 }
  }

  claim answers.sum(amount) == amounts[from..to].sum()
}

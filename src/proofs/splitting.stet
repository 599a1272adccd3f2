// A holder's forms are neighbors in a cut, so the fractions that are carried between them cancel.
part of buyback

proof fn holders_are_rounded_once(lines: [Line], room: Int) {
  require has_two_rounds(lines, room), keeps_holders_together(lines.map(line => line.form))
  claim rounds_holders_once(lines, room)

  left = room - shares_sold(lines.filter(is_first))
  prove every holder: Text {
    rounds_holder_once(lines.filter(is_first), holder, room)
      and rounds_holder_once(lines.filter(is_second), holder, left)
  } by {
    holder_is_rounded_once(lines, is_first, holder, room)
    holder_is_rounded_once(lines, is_second, holder, left)
  }
}

proof fn holder_is_rounded_once(
  lines: [Line],
  is_in_round: fn(Line) -> Bool,
  holder: Str,
  room: Int,
) {
  require keeps_holders_together(lines.map(line => line.form))
  require is_fair_round(lines.filter(is_in_round), room)
  claim rounds_holder_once(lines.filter(is_in_round), holder, room)

  // The holder's lines are one run, and still are once the other round's are left out.
  from = lines.find_where(line => line.form.holder == holder) else 0
  to = (lines.find_last_where(line => line.form.holder == holder) else -1) + 1
  before = lines[..from].filter(is_in_round)
  own = lines[from..to].filter(is_in_round)
  after = lines[to..].filter(is_in_round)
  prove lines == lines[..from] + lines[from..to] + lines[to..]
  prove every line in before { line.form.holder != holder }
  prove every line in own { line.form.holder == holder }
  prove every line in after { line.form.holder != holder }
  neighbors_are_rounded_once(
    lines.filter(is_in_round),
    before.size,
    before.size + own.size,
    holder,
    room,
  )
}

proof fn neighbors_are_rounded_once(lines: [Line], from: Int, to: Int, holder: Str, room: Int) {
  require is_fair_round(lines, room), 0 <= from <= to <= lines.size
  require every i, line in lines { (line.form.holder == holder) == (from <= i < to) }
  claim rounds_holder_once(lines, holder, room)

  sales = standing_sales(lines.map(award_of))
  shares = standing_shares(lines.map(line => line.form), lines.map(award_of))
  fractions_cancel(sales, shares, from, to, room)
  sum_of_run(lines, sales, from, to, line => if line.form.holder == holder and stands(line) {
    line.sold
  } else {
    0
  })

  sum_of_run(lines, shares, from, to, line => if line.form.holder == holder and stands(line) {
    line.form.shares
  } else {
    0
  })
}

proof fn fractions_cancel(grants: [Int], requests: [Int], from: Int, to: Int, room: Int) {
  require grants.size == requests.size, 0 <= from <= to <= grants.size
  require carries_fractions(grants, requests, room)
  claim is_within_one(grants[from..to].sum(), requests[from..to].sum(), requests.sum(), room)
}

proof fn sum_of_run(lines: [Line], amounts: [Int], from: Int, to: Int, amount: fn(Line) -> Int) {
  require amounts.size == lines.size, 0 <= from <= to <= lines.size
  require every i, line in lines {
    amount(line) == if from <= i < to { amounts[i] } else { 0 }
  }

  claim lines.sum(amount) == amounts[from..to].sum()
}

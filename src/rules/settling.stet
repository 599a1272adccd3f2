// The terms in which `settle_tender` states its claims. None of this is run.
part of settling

// Whether the purchase buys more than `shares`, or as many for no more than `ask` each.
spec fn is_no_worse(purchase: Purchase, ask: Price, shares: Int) -> Bool {
  price = purchase.price else return shares == 0
  bought = shares_bought(purchase.answers)
  bought > shares or (bought == shares and price <= ask)
}

// The answers of a purchase, taken in the order of these entries.
spec fn arranged(answers: [Answer], entries: [Entry]) -> [Answer] {
  require every entry in entries { 0 <= entry.position < answers.size }

  entries.map(entry => answers[entry.position])
}

// Whether this is the answer to a form that's out of range.
spec fn is_set_aside(answer: Answer) -> Bool {
  answer.outcome is :out_of_range
    and not answer.has_priority
    and answer.pro_rata == 0
    and answer.sold == 0
    and answer.returned == answer.form.shares
    and answer.paid == 0
}

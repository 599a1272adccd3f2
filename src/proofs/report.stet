// The report agrees with the settlement.
part of buyback

// The chosen row is the one for the purchase price, and is exactly what's bought and spent.
pub proof fn report_matches_settlement(book: Book, terms: Terms) {
  require settle(book, terms) returns _, report(book, terms) returns _
  claim every row in report(book, terms) {
    row.is_chosen == (settle(book, terms).price == row.price)
  }

  claim if settle(book, terms).price is some(price) {
    report(book, terms).any(row => row.price == price)
  }

  claim every row in report(book, terms) {
    if row.is_chosen {
      row.bought == shares_sold(settle(book, terms).lines)
        and row.cost.units == settle(book, terms).lines.sum(line => line.paid.units)
    }
  }

  chosen_row_is_settled(Tender.of(book), terms)
}

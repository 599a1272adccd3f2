fn book_of_ann(shares: Shares) -> Book {
  var book = Book()
  book.add_holding("ann", shares)
  book
}

fn anns_form(id: Id, shares: Shares) -> Form { Form { id, holder: "ann", shares, ask: 10 } }

test "a holder's lines in the register add up" {
  var book = book_of_ann(60)
  book.add_holding("bob", 5)
  book.add_holding("ann", 70)
  expect book.holding("ann") == 130
  expect book.holding("Ann") == 0
}

test "a holder's forms can offer the whole holding, and no more" {
  var book = book_of_ann(100)
  book.add_form(anns_form("a", 60))
  expect book.add_form(anns_form("b", 41)) fails :more_than_held
  book.add_form(anns_form("b", 40))
  expect book.add_form(anns_form("c", Int.max_value())) fails :more_than_held
  expect book.forms == [anns_form("a", 60), anns_form("b", 40)]
}

test "a form that makes no sense is refused" {
  var book = book_of_ann(100)
  book.add_form(Form { ..anns_form("a", 10), minimum: 10 })
  expect book.add_form(anns_form("a", 10)) fails :repeated_form
  expect book.add_form(anns_form("b", 0)) fails :no_shares
  expect book.add_form(Form { ..anns_form("b", 10), minimum: 11 }) fails :minimum_too_big
  expect book.add_form(Form { ..anns_form("b", 10), holder: "bob" }) fails :unknown_holder
}

test "a register too large to count is refused" {
  var book = book_of_ann(Int.max_value())
  expect book.add_holding("bob", 1) fails :too_many_shares
}

import ./book { Id, Price }
import ./fixtures { range_of }

// Ann's forms are each an id, shares and an ask. Returns the id and shares of those that are left.
fn left_of(held: Shares, forms: [(Id, Shares, Price?)]) -> List<(Text, Shares)> {
  var book = Book.with_range(range_of(step: 1), trims: true)
  book.add_holding("ann", held)
  for (id, shares, ask) in forms { book.add_form(Form { id, holder: "ann", shares, ask }) }
  trim(book).map(form => (form.id, form.shares))
}

test "the excess comes off the highest ask, and then the next" {
  expect left_of(500, [("1", 300, 10.50), ("2", 300, 9), ("3", 200, 11)])
    == [("1", 200), ("2", 300)]
}

test "asks that are entered at one price go by what they really asked, with any lowest" {
  expect left_of(15, [("1", 10, 9.90), ("2", 10, 9.10)]) == [("1", 5), ("2", 10)]
  expect left_of(15, [("1", 10, 0.01), ("2", 10, none)]) == [("1", 5), ("2", 10)]
}

test "among equal asks it comes off the later id, however the forms are listed" {
  (early, late) = each(("1", "2"), ("9", "10"), ("f9", "f10"), ("a", "b"), ("07", "7"))
  expect left_of(15, [(early, 10, 10), (late, 10, 10)]) == [(early, 10), (late, 5)]
  expect left_of(15, [(late, 10, 10), (early, 10, 10)]) == [(late, 5), (early, 10)]
}

test "forms may add up to more than fits in an Int" {
  most = Int.max_value()
  expect left_of(most, [("1", most, 11), ("2", most - 1, 9), ("3", most, 10)])
    == [("2", most - 1), ("3", 1)]
}

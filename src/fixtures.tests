// Ranges and small books for the tests that are written out by hand.
import ../buyback { Book, Form, Id, Price, PriceRange, Shares }

pub fn range_of(lowest: Price = 9, highest: Price = 11, step: Price = 0.25) -> PriceRange {
  PriceRange.of(lowest, highest, step) else panic("the test's range is valid")
}

// `book_of` gives the form its id.
pub fn offer(holder: Id, shares: Shares, ask: Price? = 10, minimum: Shares = 0) -> Form {
  Form { id: holder, holder, shares, ask, minimum }
}

// The forms are numbered from 1. A holder who isn't in `holdings` holds just what they offer.
pub fn book_of(
  forms: [Form],
  holdings: [(Id, Shares)] = [],
  range: PriceRange? = none,
  trims: Bool = false,
) -> Book {
  var book = if range is some(announced) { Book.with_range(announced, trims) } else { Book(trims) }
  for (holder, shares) in holdings { book.add_holding(holder, shares) }
  for position, form in forms {
    if not holdings.any(((holder, _)) => holder == form.holder) {
      book.add_holding(form.holder, form.shares)
    }

    book.add_form(Form { ..form, id: "{position + 1}" })
  }

  book
}

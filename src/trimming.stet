// Takes what a holder offers beyond their holding off their forms.
import ./book as books { Book, Form, Shares }
import ./ids { numbering }

// Returns the forms that have shares left, each for just those shares, in the book's order. A
// minimum is never lowered, so it may now be more than the form's shares.
pub fn trim(book: Book) -> List<Form> {
  left = shares_left(book)
  var forms = List<Form>()
  for position, form in book.forms {
    if left[position] > 0 { forms.push(Form { ..form, shares: left[position] }) }
  }

  forms
}

// Each holding is dealt out to the forms that keep their shares longest. That comes to the same as
// taking the excess off the others, but never adds up the forms, whose total could overflow.
fn shares_left(book: Book) -> List<Shares> {
  var order = List.filled_by(book.forms.size, position => position)
  order.sort_by(position => rank(book.forms[position]))

  var left: List<Shares> = List.filled(book.forms.size, 0), undealt = Map<Text, Shares>()
  for position in order {
    form = book.forms[position]
    edit rest = undealt.get_or_insert(form.holder, book.holding(form.holder))
    left[position] = min(form.shares, rest)
    rest -= left[position]
  }

  left
}

// The excess comes off the highest rank first. `any` is below every price. The later of two equal
// asks goes by id and not by position, since the book's order mustn't change a result.
fn rank(form: Form) -> (Int, List<Int>, Text) {
  (form.ask?.units else 0, numbering(form.id), form.id)
}

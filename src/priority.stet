// Decides which holders are bought from first.
import ./book { Book, Price, Shares, shares_offered }

// Only the register says whether a holding is small, so the sizes of the forms make no difference.
pub spec fn qualifies(book: Book, holder: Str, small_below: Int, price: Price) -> Bool {
  0 < book.holding(holder) < small_below
    and shares_offered(book.forms.filter(form => form.ask <= price), holder) == book.holding(holder)
}

// Returns those who hold fewer than `small_below` shares, and offer them all at this price.
pub fn small_holders(book: Book, small_below: Shares, price: Price) -> Set<Text> {
  claim every holder: Text {
    result.has(holder) == qualifies(book, holder, small_below, price)
  }

  var offered = Map<Text, Int>()
  forms = book.forms.filter(form => form.ask <= price)
  for at, form in forms {
    invariant every holder: Text {
      (offered.get(holder) else 0) == shares_offered(forms[..at], holder)
    }

    offered.get_or_insert(form.holder, 0) += form.shares
  }

  var holders = Set<Text>()
  for holder, shares in offered {
    if 0 < shares < small_below and shares == book.holding(holder) { holders.add(holder) }
  }

  holders
}

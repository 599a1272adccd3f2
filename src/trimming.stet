// Takes what a holder offers beyond their holding off their forms.
part rules/trimming, proofs/trimming

import ./book as books { Book, Form, Shares, shares_offered }
import ./ids { is_later, sort_key }

// Returns the forms that have shares left, each for just those shares, in the book's order.
pub fn trim(book: Book) -> List<Form> {
  claim result == kept_forms(book.forms, book)
  claim every holder: Text {
    shares_offered(result, holder)
      == min(viable_shares(book.forms, holder, book), book.holding(holder))
  }

  left = shares_left(book)
  var forms = List<Form>()
  for position, form in book.forms {
    invariant forms == kept_forms(book.forms[..position], book)
    invariant every holder: Text {
      shares_offered(forms, holder) == total_kept(book.forms[..position], holder, book)
    }

    if left[position] > 0 { forms.push(Form { ..form, shares: left[position] }) }
  }

  forms
}

// Each holding is dealt out to the forms that keep their shares longest, passing over any whose
// minimum it no longer covers. The forms are never added up, since their total could overflow.
fn shares_left(book: Book) -> List<Shares> {
  claim result.size == book.forms.size
  claim every i, form in book.forms { result[i] == shares_kept(form, book) }
  claim every holder: Text {
    total_kept(book.forms, holder, book)
      == min(viable_shares(book.forms, holder, book), book.holding(holder))
  }

  order = dealing_order(book.forms)
  spec sorted = order.map(position => book.forms[position])
  prove sorted.all_distinct(form => form.id)
  proof ranks_are_strict(sorted)

  var left: List<Shares> = List.filled(book.forms.size, 0), undealt = Map<Text, Shares>()
  for at, position in order {
    invariant left.size == book.forms.size
    invariant every done in order[..at] { left[done] == shares_kept(book.forms[done], book) }
    invariant every holder: Text {
      (undealt.get(holder) else book.holding(holder))
        == book.holding(holder) - total_kept(sorted[..at], holder, book)
    }

    invariant every holder: Text {
      total_kept(sorted[..at], holder, book)
        == min(viable_shares(sorted[..at], holder, book), book.holding(holder))
    }

    proof earlier_forms_outlast(book, sorted, at)
    form = book.forms[position]
    edit rest = undealt.get_or_insert(form.holder, book.holding(form.holder))
    left[position] = if rest < form.minimum { 0 } else { min(form.shares, rest) }
    rest -= left[position]
  }

  left
}

fn dealing_order(forms: [Form]) -> List<Int> {
  claim is_permutation(result, range_list(0, forms.size))
  claim is_permutation(result.map(position => forms[position]), forms)
  claim result.map(position => forms[position]).sorted((a, b) => outlasts(a, b))

  var order = List.filled_by(forms.size, position => position)
  prove order == range_list(0, forms.size)
  order.sort_by(position => rank(forms[position]))
  prove order.sorted((a, b) => rank(forms[a]) < rank(forms[b]))
  prove order.sorted((a, b) => outlasts(forms[a], forms[b]))
  order
}

// The excess comes off the highest rank first. `any` is below every price. The later of two equal
// asks goes by id and not by position, since the book's order mustn't change a result.
fn rank(form: Form) -> (Int, (List<u8>, Str)) { (form.ask?.units else 0, sort_key(form.id)) }

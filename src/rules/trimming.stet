// The terms in which `trim` states its claims. None of this is run.
part of trimming

// Whether an excess comes off `b` before it comes off `a`, if they have one holder.
pub spec fn outlasts(a: Form, b: Form) -> Bool {
  if a.ask == b.ask { return is_later(b.id, a.id) }
  higher = b.ask else return false
  if a.ask is some(ask) { ask < higher }
}

pub spec fn is_later(a: Str, b: Str) -> Bool {
  numbering(b) < numbering(a) or (numbering(b) == numbering(a) and b < a)
}

// The shares on the holder's forms that outlast this one.
pub spec fn shares_ahead(form: Form, forms: [Form]) -> Int {
  forms.sum(other => if other.holder == form.holder and outlasts(other, form) {
    other.shares
  } else {
    0
  })
}

// A form keeps as many of its shares as the holding covers, after the forms that outlast it.
pub spec fn shares_kept(form: Form, book: Book) -> Int {
  claim 0 <= result <= form.shares

  max(0, min(form.shares, book.holding(form.holder) - shares_ahead(form, book.forms)))
}

pub spec fn as_counted(form: Form, book: Book) -> Form {
  Form { ..form, shares: shares_kept(form, book) }
}

// The forms that have shares left, each as a form for just those shares.
pub spec fn counted_forms(forms: [Form], book: Book) -> [Form] {
  forms.filter(form => shares_kept(form, book) > 0).map(form => as_counted(form, book))
}

pub spec fn total_kept(forms: [Form], holder: Str, book: Book) -> Int {
  forms.sum(form => if form.holder == holder { shares_kept(form, book) } else { 0 })
}

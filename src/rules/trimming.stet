// The terms in which `trim` states its claims. None of this is run.
part of trimming

// Whether an excess comes off `b` before it comes off `a`, if they have one holder.
pub spec fn outlasts(a: Form, b: Form) -> Bool {
  if a.ask == b.ask { return is_later(b.id, a.id) }
  higher = b.ask else return false
  if a.ask is some(ask) { ask < higher }
}

pub spec fn is_ahead(other: Form, form: Form) -> Bool {
  other.holder == form.holder and outlasts(other, form)
}

// A form keeps as many of its shares as the holding covers, after what the forms ahead of it keep.
// If that's fewer than its minimum, it keeps none.
pub spec fn shares_kept(form: Form, book: Book) -> Int {
  claim result == 0 or form.minimum <= result <= form.shares
  decreases book.forms.count(other => is_ahead(other, form))

  taken = book.forms.sum(other => if is_ahead(other, form) { shares_kept(other, book) } else { 0 })
  covered = min(form.shares, book.holding(form.holder) - taken)
  if covered < form.minimum { 0 } else { covered }
}

pub spec fn misses_minimum(form: Form, book: Book) -> Bool {
  shares_kept(form, book) < form.minimum
}

// What the holder offered, leaving aside the forms that can't keep their minimums.
pub spec fn viable_shares(forms: [Form], holder: Str, book: Book) -> Int {
  forms.sum(form => {
    if form.holder == holder and not misses_minimum(form, book) { form.shares } else { 0 }
  })
}

pub spec fn as_counted(form: Form, book: Book) -> Form {
  Form { ..form, shares: shares_kept(form, book) }
}

// The forms that have shares left, each as a form for just those shares.
pub spec fn counted_forms(forms: [Form], book: Book) -> [Form] {
  forms.filter(form => shares_kept(form, book) > 0).map(form => as_counted(form, book))
}

pub spec fn total_kept(forms: [Form], holder: Str, book: Book) -> Int {
  forms.sum(form => if form.holder == holder { shares_kept(form, book) } else { 0 })
}

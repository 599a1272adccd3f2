// The terms in which `trim` states its claims. None of this is run.
part of trimming

// Whether an excess comes off `b` before it comes off `a`, if they have one holder.
pub spec fn outlasts(a: Form, b: Form) -> Bool {
  if a.ask == b.ask { return is_later(b.id, a.id) }
  higher = b.ask else return false
  if a.ask is some(ask) { ask < higher }
}

pub spec fn is_ahead(other: Form, form: Form) -> Bool {
  other.holder == form.holder and outlasts(other, form)
}

// A form keeps as many of its shares as the holding covers, after what the forms ahead of it keep.
// If that's fewer than its minimum, it keeps none.
pub spec fn shares_kept(form: Form, book: Book) -> Int {
  claim result == 0 or form.minimum <= result <= form.shares

  part_kept(form, book.holding(form.holder) - kept_ahead(form, book, book.forms.size))
}

spec fn part_kept(form: Form, rest: Int) -> Int {
  if min(form.shares, rest) < form.minimum { 0 } else { min(form.shares, rest) }
}

// The sum of `shares_kept` over those of the book's first `count` forms that are ahead of this one.
spec fn kept_ahead(form: Form, book: Book, count: Int) -> Int {
  opaque

  decreases (book.forms.count(other => is_ahead(other, form)), count)

  other = book.forms.get(count - 1) else return 0
  before = kept_ahead(form, book, count - 1)
  if not is_ahead(other, form) { return before }
  proof fewer_are_ahead(other, form, book.forms)
  before + part_kept(other, book.holding(other.holder) - kept_ahead(other, book, book.forms.size))
}

pub spec fn misses_minimum(form: Form, book: Book) -> Bool {
  shares_kept(form, book) < form.minimum
}

// What the holder offered, leaving aside the forms that can't keep their minimums.
pub spec fn viable_shares(forms: [Form], holder: Str, book: Book) -> Int {
  forms.sum(form => {
    if form.holder == holder and not misses_minimum(form, book) { form.shares } else { 0 }
  })
}

pub spec fn as_kept(form: Form, book: Book) -> Form {
  Form { ..form, shares: shares_kept(form, book) }
}

// The forms that have shares left, each as a form for just those shares.
pub spec fn kept_forms(forms: [Form], book: Book) -> [Form] {
  forms.filter(form => shares_kept(form, book) > 0).map(form => as_kept(form, book))
}

pub spec fn total_kept(forms: [Form], holder: Str, book: Book) -> Int {
  forms.sum(form => if form.holder == holder { shares_kept(form, book) } else { 0 })
}

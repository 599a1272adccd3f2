part of trimming

// In the order of the deal, the forms that outlast one are just those before it.
proof fn earlier_forms_outlast(book: Book, sorted: [Form], at: Int) {
  require is_permutation(sorted, book.forms), 0 <= at < sorted.size
  require every i, form in sorted { outlasts(form, sorted[at]) == (i < at) }
  claim kept_ahead(sorted[at], book.forms, book)
    == total_kept(sorted[..at], sorted[at].holder, book)

  form = sorted[at]
  permutation_sum(sorted, book.forms, other => if is_ahead(other, form) {
    shares_kept(other, book)
  } else {
    0
  })

  prove sorted == sorted[..at] + sorted[at..]
  prove kept_ahead(form, sorted[at..], book) == 0
  prove kept_ahead(form, sorted[..at], book) == total_kept(sorted[..at], form.holder, book)
}

spec fn kept_ahead(form: Form, forms: [Form], book: Book) -> Int {
  forms.sum(other => if is_ahead(other, form) { shares_kept(other, book) } else { 0 })
}

// A holder who offers no more than they hold keeps it all.
pub proof fn no_excess_is_kept(form: Form, book: Book) {
  require book.forms.has(form), shares_offered(book.forms, form.holder) <= book.holding(form.holder)
  claim shares_kept(form, book) == form.shares

  // No form outlasts itself, so it isn't counted twice.
  prove kept_ahead(form, book.forms, book) + form.shares <= shares_offered(book.forms, form.holder)
}

// Forms with different ids never tie.
proof fn ranks_are_strict(sorted: [Form]) {
  require sorted.all_distinct(form => form.id), sorted.sorted((a, b) => outlasts(a, b))
  claim every i in 0..sorted.size {
    every j in 0..sorted.size { outlasts(sorted[i], sorted[j]) == (i < j) }
  }
}

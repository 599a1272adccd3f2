part of trimming

// In the order of the deal, the forms that outlast one are just those before it.
proof fn earlier_forms_outlast(forms: [Form], sorted: [Form], at: Int) {
  require is_permutation(sorted, forms), 0 <= at < sorted.size
  require every i, form in sorted { outlasts(form, sorted[at]) == (i < at) }
  claim shares_ahead(sorted[at], forms) == shares_offered(sorted[..at], sorted[at].holder)

  form = sorted[at]
  permutation_sum(sorted, forms, other => if other.holder == form.holder and outlasts(other, form) {
    other.shares
  } else {
    0
  })

  prove sorted == sorted[..at] + sorted[at..]
  prove shares_ahead(form, sorted[at..]) == 0
  prove shares_ahead(form, sorted[..at]) == shares_offered(sorted[..at], form.holder)
}

// A holder who offers no more than they hold keeps it all.
pub proof fn no_excess_is_kept(form: Form, book: Book) {
  require book.forms.has(form), shares_offered(book.forms, form.holder) <= book.holding(form.holder)
  claim shares_kept(form, book) == form.shares

  // No form outlasts itself, so it isn't counted twice.
  prove shares_ahead(form, book.forms) + form.shares <= shares_offered(book.forms, form.holder)
}

// Forms with different ids never tie.
proof fn ranks_are_strict(sorted: [Form]) {
  require sorted.all_distinct(form => form.id), sorted.sorted((a, b) => outlasts(a, b))
  claim every i in 0..sorted.size {
    every j in 0..sorted.size { outlasts(sorted[i], sorted[j]) == (i < j) }
  }
}

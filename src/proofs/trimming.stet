part of trimming

spec fn sum_ahead(form: Form, forms: [Form], book: Book) -> Int {
  forms.sum(other => if is_ahead(other, form) { shares_kept(other, book) } else { 0 })
}

proof fn kept_ahead_is_a_sum(form: Form, book: Book, count: Int) {
  require 0 <= count <= book.forms.size
  claim kept_ahead(form, book, count) == sum_ahead(form, book.forms[..count], book)
  decreases count

  if count > 0 { kept_ahead_is_a_sum(form, book, count - 1) }
}

// This is why a recursion on the forms ahead comes to an end.
proof fn fewer_are_ahead(first: Form, second: Form, forms: [Form]) {
  require forms.has(first), is_ahead(first, second)
  claim forms.count(other => is_ahead(other, first)) < forms.count(other => is_ahead(other, second))

  // Whatever the first count includes, the second does too.
  prove every other in forms {
    if is_ahead(other, first) { is_ahead(other, second) }
  }

  prove not is_ahead(first, first)  // So only the second count includes `first`.
}

// In the order of the deal, the forms that outlast one are just those before it.
proof fn earlier_forms_outlast(book: Book, sorted: [Form], at: Int) {
  require is_permutation(sorted, book.forms), 0 <= at < sorted.size
  require every i, form in sorted { outlasts(form, sorted[at]) == (i < at) }
  claim kept_ahead(sorted[at], book, book.forms.size)
    == total_kept(sorted[..at], sorted[at].holder, book)

  form = sorted[at]
  kept_ahead_is_a_sum(form, book, book.forms.size)
  permutation_sum(sorted, book.forms, other => if is_ahead(other, form) {
    shares_kept(other, book)
  } else {
    0
  })

  prove sorted == sorted[..at] + sorted[at..]
  prove sum_ahead(form, sorted[at..], book) == 0
  prove sum_ahead(form, sorted[..at], book) == total_kept(sorted[..at], form.holder, book)
}

// A holder who offers no more than they hold keeps it all.
pub proof fn no_excess_is_kept(form: Form, book: Book) {
  require book.forms.has(form), shares_offered(book.forms, form.holder) <= book.holding(form.holder)
  claim shares_kept(form, book) == form.shares

  kept_ahead_is_a_sum(form, book, book.forms.size)

  // No form outlasts itself, so it isn't counted twice.
  prove sum_ahead(form, book.forms, book) + form.shares <= shares_offered(book.forms, form.holder)
}

// A form keeps as much in one book as in another, if each form ahead of it is in both or is void.
pub proof fn is_trimmed_alike(form: Form, a: Book, b: Book, is_shared: fn(Form) -> Bool) {
  require a.holding(form.holder) == b.holding(form.holder)
  require is_permutation(a.forms.filter(is_shared), b.forms.filter(is_shared))
  require every other in a.forms {
    if is_ahead(other, form) { is_shared(other) or shares_kept(other, a) == 0 }
  }

  require every other in b.forms {
    if is_ahead(other, form) { is_shared(other) or shares_kept(other, b) == 0 }
  }

  claim shares_kept(form, a) == shares_kept(form, b)
  decreases a.forms.count(other => is_ahead(other, form))

  x = a.forms.filter(is_shared)
  y = b.forms.filter(is_shared)
  prove every other in x {
    if is_ahead(other, form) { shares_kept(other, a) == shares_kept(other, b) }
  } by {
    if is_ahead(other, form) {
      fewer_are_ahead(other, form, a.forms)
      is_trimmed_alike(other, a, b, is_shared)
    }
  }

  kept_ahead_is_a_sum(form, a, a.forms.size)
  kept_ahead_is_a_sum(form, b, b.forms.size)
  prove sum_ahead(form, a.forms, a) == sum_ahead(form, x, a)
  prove sum_ahead(form, x, a) == sum_ahead(form, x, b)
  prove sum_ahead(form, x, b) == sum_ahead(form, y, b)
  prove sum_ahead(form, y, b) == sum_ahead(form, b.forms, b)
}

// Forms with different ids never tie.
proof fn ranks_are_strict(sorted: [Form]) {
  require sorted.all_distinct(form => form.id), sorted.sorted((a, b) => outlasts(a, b))
  claim every i in 0..sorted.size {
    every j in 0..sorted.size { outlasts(sorted[i], sorted[j]) == (i < j) }
  }
}

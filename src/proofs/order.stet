// The claims of `settle` leave it no choice, and none of them depends on how the book is listed.
part of buyback

// Two books with the same forms and holdings get the same price, and the same answer to each form.
pub proof fn listing_is_ignored(a: Book, b: Book, terms: Terms) {
  require a.range == b.range, is_permutation(a.forms, b.forms)
  require every holder: Text { a.holding(holder) == b.holding(holder) }
  require settle(a, terms) returns _, settle(b, terms) returns _
  claim settle(a, terms).price == settle(b, terms).price
  claim every line in settle(a, terms).lines {
    every other in settle(b, terms).lines {
      if line.form.id == other.form.id { is_same_answer(line, other) }
    }
  }

  out_of_range_is_ignored(a, b, terms)

  // What a form keeps depends on a sum over the others, which their order doesn't change.
  prove every form in a.forms { shares_kept(form, a) == shares_kept(form, b) } by {
    is_trimmed_alike(form, a, b, _ => true)
  }

  prove every form in a.forms {
    every other in b.forms {
      if form.id == other.id { form == other }
    }
  }
}

// The claims of `settle` leave it no choice, and none of them depends on how the book is listed.
part of buyback

// Two books with the same forms and holdings get the same price, and the same answer to each form.
pub proof fn listing_is_ignored(a: Book, b: Book, terms: Terms) {
  require a.range == b.range, is_permutation(a.forms, b.forms)
  require every holder: Text { a.holding(holder) == b.holding(holder) }
  require settle(a, terms) returns _, settle(b, terms) returns _
  claim settle(a, terms).price == settle(b, terms).price
  claim every line in settle(a, terms).lines {
    every other in settle(b, terms).lines {
      if line.form.id == other.form.id { is_same_answer(line, other) }
    }
  }

  out_of_range_is_ignored(a, b, terms)

  // What a form keeps depends on a sum over the others, which their order doesn't change.
  prove every form in a.forms { shares_kept(form, a) == shares_kept(form, b) } by {
    is_trimmed_alike(form, a, b, _ => true)
  }

  prove every form in a.forms {
    every other in b.forms {
      if form.id == other.id { form == other }
    }
  }
}

// Whether two books differ only in their order, and in forms that are out of range.
pub spec fn books_agree_in_range(a: Book, b: Book) -> Bool {
  a.range == b.range
    and is_permutation(forms_in_range(a), forms_in_range(b))
    and every holder: Text { a.holding(holder) == b.holding(holder) }
}

// The name that callers' own claims may still use.
pub spec fn is_same_tender(a: Book, b: Book) -> Bool { books_agree_in_range(a, b) }

// Such books get the same price, and the same answer to each form that's in both. But a form that's
// out of range counts towards a holding, so it can change what's trimmed from another such form.
pub proof fn out_of_range_is_ignored(a: Book, b: Book, terms: Terms) {
  require books_agree_in_range(a, b)
  require settle(a, terms) returns _, settle(b, terms) returns _
  claim settle(a, terms).price == settle(b, terms).price
  claim every line in settle(a, terms).lines {
    every other in settle(b, terms).lines {
      if line.form == other.form
          and (not is_above_range(line.form, a.range) or line.trimmed == other.trimmed) {
        is_same_answer(line, other)
      }
    }
  }

  range_is_trimmed_alike(a, b)
  trimming_keeps_agreement(a, b)
  has_one_settlement(Tender.of(a), Tender.of(b), terms)
  x = settle_tender(Tender.of(a), terms).answers
  y = settle_tender(Tender.of(b), terms).answers
  answers_carry_over(a, b, settle(a, terms).lines, settle(b, terms).lines, x, y)
}

// Removing a void form changes no other line, nor the price, nor the report.
pub proof fn void_form_is_ignored(a: Book, b: Book, at: Int, terms: Terms) {
  require a.range == b.range, 0 <= at < a.forms.size, b.forms == a.forms.without(at)
  require every holder: Text { a.holding(holder) == b.holding(holder) }
  require settle(a, terms) returns _, settle(b, terms) returns _
  require report(a, terms) returns _, report(b, terms) returns _
  require settle(a, terms).lines[at].outcome is :void
  claim settle(a, terms).price == settle(b, terms).price and report(a, terms) == report(b, terms)
  claim every line in settle(a, terms).lines {
    every other in settle(b, terms).lines {
      if line.form == other.form { is_same_answer(line, other) }
    }
  }

  // Both books keep the same forms, for the same shares.
  void_form_takes_nothing(a, b, at)
  has_one_settlement(Tender.of(a), Tender.of(b), terms)
  reports_agree(Tender.of(a), Tender.of(b), terms)
  x = settle_tender(Tender.of(a), terms).answers
  y = settle_tender(Tender.of(b), terms).answers
  answers_carry_over(a, b, settle(a, terms).lines, settle(b, terms).lines, x, y)
}

// Whether a book trims makes no difference, if both kinds of book would take its forms.
pub proof fn needless_trimming_is_ignored(a: Book, b: Book, terms: Terms) {
  require a.range == b.range, a.forms == b.forms
  require every holder: Text { a.holding(holder) == b.holding(holder) }
  require settle(a, terms) returns _, settle(b, terms) returns _
  require report(a, terms) returns _, report(b, terms) returns _
  claim settle(a, terms) == settle(b, terms) and report(a, terms) == report(b, terms)

  listing_is_ignored(a, b, terms)
  report_ignores_out_of_range(a, b, terms)
}

pub spec fn is_same_answer(a: Line, b: Line) -> Bool { Line { ..a, position: b.position } == b }

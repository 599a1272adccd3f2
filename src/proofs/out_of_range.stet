// Forms that are out of range make no difference to the others, or to the report.
part of buyback

// Two books that agree in range get the same price, and the same answer to each form that's in
// both. But a form that's out of range counts towards a holding, so it can change what's trimmed
// from another such form.
pub proof fn out_of_range_is_ignored(a: Book, b: Book, terms: Terms) {
  require books_agree_in_range(a, b)
  require settle(a, terms) returns _, settle(b, terms) returns _
  claim settle(a, terms).price == settle(b, terms).price
  claim every line in settle(a, terms).lines {
    every other in settle(b, terms).lines {
      if line.form == other.form
          and (not is_above_range(line.form, a.range) or line.trimmed == other.trimmed) {
        is_same_answer(line, other)
      }
    }
  }

  range_is_trimmed_alike(a, b)
  trimming_keeps_agreement(a, b)
  has_one_settlement(Tender.of(a), Tender.of(b), terms)
  x = settle_tender(Tender.of(a), terms).answers
  y = settle_tender(Tender.of(b), terms).answers
  answers_carry_over(a, b, settle(a, terms).lines, settle(b, terms).lines, x, y)
}

// Neither the order of a book nor its forms that are out of range make a difference to the report.
pub proof fn report_ignores_out_of_range(a: Book, b: Book, terms: Terms) {
  require books_agree_in_range(a, b)
  require report(a, terms) returns _, report(b, terms) returns _
  claim report(a, terms) == report(b, terms)

  trimming_keeps_agreement(a, b)
  reports_agree(Tender.of(a), Tender.of(b), terms)
}

// Only forms that are in range can outlast one that is.
proof fn range_is_trimmed_alike(a: Book, b: Book) {
  require books_agree_in_range(a, b)
  claim every form in forms_in_range(a) { shares_kept(form, a) == shares_kept(form, b) } by {
    is_trimmed_alike(form, a, b, other => not is_above_range(other, a.range))
  }
}

proof fn trimming_keeps_agreement(a: Book, b: Book) {
  require books_agree_in_range(a, b), Tender.of(a) returns _, Tender.of(b) returns _
  claim tenders_agree_in_range(Tender.of(a), Tender.of(b))

  range_is_trimmed_alike(a, b)
  trimming_keeps_range(a.forms, a)
  trimming_keeps_range(b.forms, b)
  x = forms_in_range(a)
  y = forms_in_range(b)
  prove kept_forms(x, a) == kept_forms(x, b)
  permutation_map(
    x.filter(form => shares_kept(form, b) > 0),
    y.filter(form => shares_kept(form, b) > 0),
    form => as_kept(form, b),
  )
}

proof fn trimming_keeps_range(forms: [Form], book: Book) {
  claim kept_forms(forms, book).filter(form => not is_above_range(form, book.range))
    == kept_forms(forms.filter(form => not is_above_range(form, book.range)), book)
  decreases forms.size

  if forms.size > 0 { trimming_keeps_range(forms[..forms.size - 1], book) }
}

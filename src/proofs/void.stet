// Void forms make no difference to the others, and nor does trimming that takes nothing off.
part of buyback

// Removing a void form changes no other line, nor the price, nor the report.
pub proof fn void_form_is_ignored(a: Book, b: Book, at: Int, terms: Terms) {
  require a.range == b.range, 0 <= at < a.forms.size, b.forms == a.forms.without(at)
  require every holder: Text { a.holding(holder) == b.holding(holder) }
  require settle(a, terms) returns _, settle(b, terms) returns _
  require report(a, terms) returns _, report(b, terms) returns _
  require settle(a, terms).lines[at].outcome is :void
  claim settle(a, terms).price == settle(b, terms).price and report(a, terms) == report(b, terms)
  claim every line in settle(a, terms).lines {
    every other in settle(b, terms).lines {
      if line.form == other.form { is_same_answer(line, other) }
    }
  }

  // Both books keep the same forms, for the same shares.
  void_form_takes_nothing(a, b, at)
  has_one_settlement(Tender.of(a), Tender.of(b), terms)
  reports_agree(Tender.of(a), Tender.of(b), terms)
  x = settle_tender(Tender.of(a), terms).answers
  y = settle_tender(Tender.of(b), terms).answers
  answers_carry_over(a, b, settle(a, terms).lines, settle(b, terms).lines, x, y)
}

// Whether a book trims makes no difference, if both kinds of book would take its forms.
pub proof fn needless_trimming_is_ignored(a: Book, b: Book, terms: Terms) {
  require a.range == b.range, a.forms == b.forms
  require every holder: Text { a.holding(holder) == b.holding(holder) }
  require settle(a, terms) returns _, settle(b, terms) returns _
  require report(a, terms) returns _, report(b, terms) returns _
  claim settle(a, terms) == settle(b, terms) and report(a, terms) == report(b, terms)

  listing_is_ignored(a, b, terms)
  report_ignores_out_of_range(a, b, terms)
}

proof fn void_form_takes_nothing(a: Book, b: Book, at: Int) {
  require 0 <= at < a.forms.size, b.forms == a.forms.without(at), shares_kept(a.forms[at], a) == 0
  require every holder: Text { a.holding(holder) == b.holding(holder) }
  claim every form in b.forms { shares_kept(form, a) == shares_kept(form, b) }
  claim kept_forms(a.forms, a) == kept_forms(b.forms, b)

  gone = a.forms[at]
  prove a.forms == a.forms[..at] + [gone] + a.forms[at + 1..]
  prove b.forms == a.forms[..at] + a.forms[at + 1..]
  prove a.forms.filter(other => other != gone) == b.forms.filter(other => other != gone)
  prove every form in b.forms { shares_kept(form, a) == shares_kept(form, b) } by {
    is_trimmed_alike(form, a, b, other => other != gone)
  }

  prove kept_forms(a.forms, a) == kept_forms(b.forms, a)
}

// The terms in which claims speak of a tender. None of this is run.
part of tender

pub spec fn entered_forms(tender: Tender) -> [Form] {
  tender.forms().filter(form => not is_above_range(form, tender.range))
}

// Whether two tenders differ only in their order, and in forms that are out of range.
pub spec fn tenders_agree_in_range(a: Tender, b: Tender) -> Bool {
  a.range == b.range
    and is_permutation(entered_forms(a), entered_forms(b))
    and every holder: Text { a.holding(holder) == b.holding(holder) }
}

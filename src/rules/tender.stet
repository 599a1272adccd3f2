// The terms in which claims speak of a tender. None of this is run.
part of tender

pub spec fn entered_forms(tender: Tender) -> [Form] {
  tender.forms().filter(form => not is_above_range(form, tender.range))
}

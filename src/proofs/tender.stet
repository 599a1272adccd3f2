part of tender

proof fn filtering_entries_filters_forms(entries: [Entry], forms: [Form], range: PriceRange?) {
  require entries.size == forms.size
  require every i, entry in entries {
    entry.form == forms[i] and entry.form.is_in_range(range) == not is_above_range(forms[i], range)
  }

  claim entries.filter(entry => entry.form.is_in_range(range)).map(entry => entry.form)
    == forms.filter(form => not is_above_range(form, range))
  decreases forms.size

  if forms.size > 0 {
    filtering_entries_filters_forms(entries[..forms.size - 1], forms[..forms.size - 1], range)
  }
}

pub proof fn has_one_draw_order(a: Tender, b: Tender, seed: Int) {
  require tenders_agree_in_range(a, b)
  claim a.draw_order(seed).map(entry => entry.form) == b.draw_order(seed).map(entry => entry.form)

  prove entered_forms(a).all_distinct(form => form.id)

  draw_ignores_listing(entries_in_range(a), entries_in_range(b), seed)
}

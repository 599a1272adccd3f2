part of priority

// Whether `offered` has the total and the highest ask of the holder's forms.
spec fn adds_up(offered: Offered?, forms: [Form], holder: Str) -> Bool {
  all = offered else return every form in forms { form.holder != holder }
  0 < all.shares == shares_offered(forms, holder)
    and (every form in forms {
      if form.holder == holder { form.floor() <= all.highest_ask }
    })
    and any form in forms { form.holder == holder and form.floor() == all.highest_ask }
}

// A holder offers everything at a price just if none of their forms asks more.
proof fn is_all_offered(forms: [Form], holder: Str, price: Price) {
  require every form in forms { form.shares > 0 }
  claim shares_offered(forms.filter(form => accepts(form, price)), holder)
    <= shares_offered(forms, holder)
  claim (shares_offered(forms.filter(form => accepts(form, price)), holder)
      == shares_offered(forms, holder))
    == every form in forms {
      if form.holder == holder { accepts(form, price) }
    }
}

// Above the highest price, a form that's out of range could complete a small holding.
pub spec fn priorities_agree_in_range(a: Priority, b: Priority, range: PriceRange?) -> Bool {
  every holder: Text {
    every price: Price {
      if is_under_ceiling(price, range) { a.covers(holder, price) == b.covers(holder, price) }
    }
  }
}

pub proof fn has_one_priority_table(a: Tender, b: Tender, small_below: Shares) {
  require tenders_agree_in_range(a, b)
  require find_priority(a, small_below) returns _, find_priority(b, small_below) returns _
  claim priorities_agree_in_range(
    find_priority(a, small_below),
    find_priority(b, small_below),
    a.range,
  )

  prove every holder: Text {
    every price: Price {
      if is_under_ceiling(price, a.range) {
        qualifies(a, holder, small_below, price) == qualifies(b, holder, small_below, price)
      }
    }
  } by {
    if is_under_ceiling(price, a.range) { has_one_priority(a, b, holder, small_below, price) }
  }
}

pub proof fn has_one_priority(a: Tender, b: Tender, holder: Str, small_below: Int, price: Price) {
  require tenders_agree_in_range(a, b), is_under_ceiling(price, a.range)
  claim qualifies(a, holder, small_below, price) == qualifies(b, holder, small_below, price)

  // In either book, a form that's out of range wouldn't take this price.
  only_range_accepts(a.forms(), a.range, price)
  only_range_accepts(b.forms(), b.range, price)
  permutation_filter(entered_forms(a), entered_forms(b), form => accepts(form, price))
}

proof fn only_range_accepts(forms: [Form], range: PriceRange?, price: Price) {
  require is_under_ceiling(price, range)
  claim forms.filter(form => accepts(form, price))
    == forms.filter(form => not is_above_range(form, range)).filter(form => accepts(form, price))
  decreases forms.size

  if forms.size > 0 { only_range_accepts(forms[..forms.size - 1], range, price) }
}

part of priority

// Whether `offered` has the total and the highest ask of the holder's forms.
spec fn adds_up(offered: Offered?, forms: [Form], holder: Str) -> Bool {
  all = offered else return every form in forms { form.holder != holder }
  0 < all.shares == shares_offered(forms, holder)
    and (every form in forms {
      if form.holder == holder { form.floor() <= all.highest_ask }
    })
    and any form in forms { form.holder == holder and form.floor() == all.highest_ask }
}

// A holder offers everything at a price just if none of their forms asks more.
proof fn is_all_offered(forms: [Form], holder: Str, price: Price) {
  require every form in forms { form.shares > 0 }
  claim shares_offered(forms.filter(form => accepts(form, price)), holder)
    <= shares_offered(forms, holder)
  claim (shares_offered(forms.filter(form => accepts(form, price)), holder)
      == shares_offered(forms, holder))
    == every form in forms {
      if form.holder == holder { accepts(form, price) }
    }
}

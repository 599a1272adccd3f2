// The claims of `allocate` leave it no choice.
part of allocation

pub proof fn has_one_allocation(forms: [Form], a: [Award], b: [Award], room: Int) {
  require is_allocation(forms, a, room), is_allocation(forms, b, room)
  claim a == b

  unfold is_allocation(forms, a, room)
  unfold is_allocation(forms, b, room)
  prove every i in 0..forms.size { a[i].pro_rata == b[i].pro_rata } by {
    has_one_rounding(
      a[i].pro_rata,
      b[i].pro_rata,
      forms[i].shares,
      forms.sum(form => form.shares),
      room,
    )
  }

  prove every i in 0..forms.size { (a[i].status is :standing) == (b[i].status is :standing) }
  prove standing_shares(forms, a) == standing_shares(forms, b)
  has_one_proration(standing_sales(a), standing_sales(b), standing_shares(forms, a), room)

  spare = room - standing_sales(a).sum()
  has_one_draw(forms, a, b, spare, forms.size)
  prove drawn_minimums(forms, a) == drawn_minimums(forms, b)
  prove drawn_optional(forms, a) == drawn_optional(forms, b)
  has_one_proration(
    drawn_extras(forms, a),
    drawn_extras(forms, b),
    drawn_optional(forms, a),
    spare - drawn_minimums(forms, a).sum(),
  )
  prove every i in 0..forms.size { a[i] == b[i] } by {
    prove standing_sales(a)[i] == standing_sales(b)[i]
    prove drawn_extras(forms, a)[i] == drawn_extras(forms, b)[i]
  }
}

proof fn has_one_draw(forms: [Form], a: [Award], b: [Award], spare: Int, count: Int) {
  require a.size == forms.size, b.size == forms.size, 0 <= count <= forms.size
  require every i in 0..forms.size { (a[i].status is :standing) == (b[i].status is :standing) }
  require is_draw(forms, a, spare), is_draw(forms, b, spare)
  claim every i in 0..count { a[i].status == b[i].status }
  decreases count

  if count > 0 {
    has_one_draw(forms, a, b, spare, count - 1)
    prove drawn_minimums(forms, a)[..count - 1] == drawn_minimums(forms, b)[..count - 1]
    prove a[count - 1].status == b[count - 1].status
  }
}

proof fn has_one_proration(a: [Int], b: [Int], requests: [Int], room: Int) {
  require is_prorated(a, requests, room), is_prorated(b, requests, room)
  claim a == b

  prove every n in 0..=a.size { a[..n].sum() == b[..n].sum() } by {
    has_one_rounding(a[..n].sum(), b[..n].sum(), requests[..n].sum(), requests.sum(), room)
  }

  prove every i in 0..a.size { a[i] == b[i] } by {
    prove a[..i].sum() == b[..i].sum()
    prove a[..i + 1].sum() == b[..i + 1].sum()
  }
}

proof fn has_one_rounding(a: Int, b: Int, request: Int, total: Int, room: Int) {
  require is_rounded_down(a, request, total, room), is_rounded_down(b, request, total, room)
  claim a == b
}

// The claims of `allocate` leave it no choice.
part of allocation

pub proof fn has_one_allocation(forms: [Form], a: [Award], b: [Award], room: Int) {
  require is_allocation(forms, a, room), is_allocation(forms, b, room)
  claim a == b

  unfold is_allocation(forms, b, room)

  // The proportional shares decide who stands, that decides the cut, and the cut decides the draw.
  prove every i in 0..forms.size { a[i].pro_rata == b[i].pro_rata }

  prove standing_shares(forms, a) == standing_shares(forms, b)
  has_one_proration(standing_sales(a), standing_sales(b), standing_shares(forms, a), room)

  spare = room - standing_sales(a).sum()
  has_one_draw(forms, a, b, spare, forms.size)
  prove drawn_optional(forms, a) == drawn_optional(forms, b)
  has_one_proration(
    drawn_extras(forms, a),
    drawn_extras(forms, b),
    drawn_optional(forms, a),
    spare - drawn_minimums(forms, a).sum(),
  )
}

proof fn has_one_draw(forms: [Form], a: [Award], b: [Award], spare: Int, count: Int) {
  require a.size == forms.size, b.size == forms.size, 0 <= count <= forms.size
  require every i in 0..forms.size { (a[i].status is :standing) == (b[i].status is :standing) }
  require is_draw(forms, a, spare), is_draw(forms, b, spare)
  claim every i in 0..count { a[i].status == b[i].status }
  decreases count

  if count > 0 { has_one_draw(forms, a, b, spare, count - 1) }
}

proof fn has_one_proration(a: [Int], b: [Int], requests: [Int], room: Int) {
  require is_prorated(a, requests, room), is_prorated(b, requests, room)
  claim a == b

  prove every i in 0..a.size { a[i] == b[i] } by { prove a[..i + 1].sum() == b[..i + 1].sum() }
}

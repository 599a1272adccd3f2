// The claims of `allocate` leave it no choice.
part of allocation

pub proof fn has_one_allocation(forms: [Form], a: [Award], b: [Award], room: Int) {
  require is_allocation(forms, a, room), is_allocation(forms, b, room)
  claim a == b

  unfold is_allocation(forms, b, room)

  // The proportional shares decide who stands, that decides the cut, and the cut decides the draw.
  prove every i in 0..forms.size { a[i].pro_rata == b[i].pro_rata }

  prove standing_shares(forms, a) == standing_shares(forms, b)
  has_one_proration(standing_sales(a), standing_sales(b), standing_shares(forms, a), room)

  spare = room - standing_sales(a).sum()
  has_one_draw(forms, a, b, spare, forms.size)
  prove drawn_optional(forms, a) == drawn_optional(forms, b)
  has_one_proration(
    drawn_extras(forms, a),
    drawn_extras(forms, b),
    drawn_optional(forms, a),
    spare - drawn_minimums(forms, a).sum(),
  )
}

proof fn has_one_draw(forms: [Form], a: [Award], b: [Award], spare: Int, count: Int) {
  require a.size == forms.size, b.size == forms.size, 0 <= count <= forms.size
  require every i in 0..forms.size { (a[i].status is :standing) == (b[i].status is :standing) }
  require is_draw(forms, a, spare), is_draw(forms, b, spare)
  claim every i in 0..count { a[i].status == b[i].status }
  decreases count

  if count > 0 { has_one_draw(forms, a, b, spare, count - 1) }
}

proof fn has_one_proration(a: [Int], b: [Int], requests: [Int], room: Int) {
  require is_prorated(a, requests, room), is_prorated(b, requests, room)
  claim a == b

  prove every i in 0..a.size { a[i] == b[i] } by { prove a[..i + 1].sum() == b[..i + 1].sum() }
}

// The awards add up to what `round_buys` counts without making them.
pub proof fn allocation_matches_tally(forms: [Form], awards: [Award], room: Int) {
  require room >= 0, is_allocation(forms, awards, room)
  require every form in forms { form.minimum <= form.shares }
  claim total_sold(awards) == round_buys(forms.map(request_of), room)
  claim standing_shares(forms, awards).sum() == round_stands(forms.map(request_of), room)
  claim standing_sales(awards).sum() == min(room, round_stands(forms.map(request_of), room))

  unfold is_allocation(forms, awards, room)
  requests = forms.map(request_of)
  total = forms.sum(form => form.shares)
  prove requests.sum(request => request.shares) == total
  if total <= room {
    prove every i in 0..forms.size { awards[i].sold == forms[i].shares }
    prove total_sold(awards) == total
  } else {
    prove every i in 0..forms.size {
      (awards[i].status is :standing) == not falls_short(requests[i], total, room)
    }

    standing = standing_shares(forms, awards).sum()
    spare = room - standing_sales(awards).sum()
    withdrawn = requests.filter(request => falls_short(request, total, room))
    draw_matches_tally(forms, awards, total, room, spare, 0)
    prove standing == total - withdrawn.sum(request => request.shares)
    prove standing_sales(awards).sum() == min(room, standing)
    prove total_sold(awards)
      == standing_sales(awards).sum()
        + drawn_minimums(forms, awards).sum()
        + drawn_extras(forms, awards).sum()
    prove drawn_extras(forms, awards).sum()
      == min(spare - drawn_minimums(forms, awards).sum(), drawn_optional(forms, awards).sum())
    prove drawn_shares(withdrawn, spare)
      == drawn_minimums(forms, awards).sum() + drawn_optional(forms, awards).sum()
    prove total_sold(awards) == bought_after_draw(withdrawn, total, room)
  }
}

proof fn draw_matches_tally(
  forms: [Form],
  awards: [Award],
  total: Int,
  room: Int,
  spare: Int,
  from: Int,
) {
  require awards.size == forms.size, 0 <= from <= forms.size, is_draw(forms, awards, spare)
  require every i in 0..forms.size {
    (awards[i].status is :standing) == not falls_short(request_of(forms[i]), total, room)
  }

  claim drawn_shares(
    forms.map(request_of)[from..].filter(request => falls_short(request, total, room)),
    spare - drawn_minimums(forms, awards)[..from].sum(),
  ) == drawn_minimums(forms, awards)[from..].sum() + drawn_optional(forms, awards)[from..].sum()
  decreases forms.size - from

  if from < forms.size {
    draw_matches_tally(forms, awards, total, room, spare, from + 1)
    requests = forms.map(request_of)
    prove requests[from..] == [requests[from]] + requests[from + 1..]
    filter_join(
      [requests[from]],
      requests[from + 1..],
      request => falls_short(request, total, room),
    )
  }
}

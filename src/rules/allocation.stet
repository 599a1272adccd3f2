// The terms in which `allocate` states its claims. None of this is run.
part of allocation

pub spec fn total_sold(awards: [Award]) -> Int { awards.sum(award => award.sold) }

// Whether an award is one that the form's holder agreed to, and its status is true of it.
pub spec fn honors(award: Award, form: Form) -> Bool {
  match award.status {
    :standing => form.minimum <= award.pro_rata <= award.sold <= form.shares
    :withdrawn => award.pro_rata < form.minimum and award.sold == 0
    :drawn => award.pro_rata < form.minimum <= award.sold <= form.shares
  }
}

// Whether `left` more shares couldn't buy anything else from this form.
pub spec fn is_exhausted(award: Award, form: Form, left: Int) -> Bool {
  left == 0
    or if award.status is :withdrawn { form.minimum > left } else { award.sold == form.shares }
}

// Whether these are the awards that steps 3 to 5 of README.md's procedure give.
pub spec fn is_allocation(forms: [Form], awards: [Award], room: Int) -> Bool {
  opaque
  awards.size == forms.size
    and every i, award in awards {
      honors(award, forms[i])
        and is_rounded_down(award.pro_rata, forms[i].shares, forms.sum(form => form.shares), room)
        and is_exhausted(award, forms[i], room - total_sold(awards))
    }
    and is_cut(forms, awards, room)
    and is_draw(forms, awards, room - standing_sales(awards).sum())
    and is_top_up(forms, awards, room - standing_sales(awards).sum())
}

// Whether the forms that stand share all of `room`, in proportion to their shares.
pub spec fn is_cut(forms: [Form], awards: [Award], room: Int) -> Bool {
  opaque

  require awards.size == forms.size

  is_prorated(standing_sales(awards), standing_shares(forms, awards), room)
}

// Whether each form that fell short is drawn just if its minimum fits in what the winners before it
// leave of `spare`.
pub spec fn is_draw(forms: [Form], awards: [Award], spare: Int) -> Bool {
  opaque

  require awards.size == forms.size

  minimums = drawn_minimums(forms, awards)
  every i, award in awards {
    if award.status is not :standing {
      (award.status is :drawn) == (minimums[..i].sum() + forms[i].minimum <= spare)
    }
  }
}

// Whether the winners share what their minimums leave of `spare`, in proportion to the rest of
// their shares.
pub spec fn is_top_up(forms: [Form], awards: [Award], spare: Int) -> Bool {
  opaque

  require awards.size == forms.size

  is_prorated(
    drawn_extras(forms, awards),
    drawn_optional(forms, awards),
    spare - drawn_minimums(forms, awards).sum(),
  )
}

// These lists have a number for each form, which is 0 if the form has another status.
pub spec fn standing_sales(awards: [Award]) -> [Int] {
  awards.map(award => if award.status is :standing { award.sold } else { 0 })
}

pub spec fn standing_shares(forms: [Form], awards: [Award]) -> [Int] {
  require awards.size == forms.size

  range_list(0, forms.size)
    .map(i => if awards[i].status is :standing { forms[i].shares } else { 0 })
}

pub spec fn drawn_minimums(forms: [Form], awards: [Award]) -> [Int] {
  require awards.size == forms.size

  range_list(0, forms.size).map(i => if awards[i].status is :drawn { forms[i].minimum } else { 0 })
}

pub spec fn drawn_optional(forms: [Form], awards: [Award]) -> [Int] {
  require awards.size == forms.size

  range_list(0, forms.size)
    .map(i => if awards[i].status is :drawn { forms[i].shares - forms[i].minimum } else { 0 })
}

pub spec fn drawn_extras(forms: [Form], awards: [Award]) -> [Int] {
  require awards.size == forms.size

  range_list(0, forms.size)
    .map(i => if awards[i].status is :drawn { awards[i].sold - forms[i].minimum } else { 0 })
}

pub spec fn request_of(form: Form) -> Request {
  Request { shares: form.shares, minimum: form.minimum }
}

// How many shares a round buys in all, from these requests in the order of the draw.
pub spec fn round_buys(requests: [Request], room: Int) -> Int {
  opaque

  claim result <= room

  total = requests.sum(request => request.shares)
  if total <= room { return total }
  bought_after_draw(requests.filter(request => falls_short(request, total, room)), total, room)
}

// How many shares are on the requests that a round doesn't withdraw.
pub spec fn round_stands(requests: [Request], room: Int) -> Int {
  opaque

  total = requests.sum(request => request.shares)
  if total <= room { return total }
  total
    - requests.filter(request => falls_short(request, total, room)).sum(request => request.shares)
}

pub spec fn falls_short(request: Request, total: Int, room: Int) -> Bool {
  request.shares * room < request.minimum * total
}

// The forms that stand and the draw's winners sell all their shares, or else fill the room.
pub spec fn bought_after_draw(withdrawn: [Request], total: Int, room: Int) -> Int {
  standing = total - withdrawn.sum(request => request.shares)
  min(standing + drawn_shares(withdrawn, room - standing), room)
}

// The shares that the winners offer, if the draw has room for `left`.
pub spec fn drawn_shares(withdrawn: [Request], left: Int) -> Int {
  claim result >= 0

  next = withdrawn.first() else return 0
  if next.minimum > left { return drawn_shares(withdrawn[1..], left) }
  next.shares + drawn_shares(withdrawn[1..], left - next.minimum)
}

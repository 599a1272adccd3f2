// Shares out a number of shares among forms of equal rank, keeping to their minimums.
import ./book { Form, Shares }
import ./proration { is_prorated, is_rounded_down, prorate, share_of }

pub type Status =
  | standing   // Its proportional share met its minimum, if it has one.
  | withdrawn  // Its proportional share fell below its minimum.
  | drawn      // It was withdrawn, and the draw brought it back.

pub data Award {
  status: Status,
  pro_rata: Shares,  // Its proportional share before any withdrawals, rounded down.
  sold: Shares,
}

pub spec fn total_sold(awards: [Award]) -> Int { awards.sum(award => award.sold) }

// Whether an award is one that the form's holder agreed to, and its status is true of it.
pub spec fn honors(award: Award, form: Form) -> Bool {
  match award.status {
    :standing => form.minimum <= award.pro_rata <= award.sold <= form.shares
    :withdrawn => award.pro_rata < form.minimum and award.sold == 0
    :drawn => award.pro_rata < form.minimum <= award.sold <= form.shares
  }
}

// Whether `left` more shares couldn't buy anything else from this form.
pub spec fn is_exhausted(award: Award, form: Form, left: Int) -> Bool {
  left == 0
    or if award.status is :withdrawn { form.minimum > left } else { award.sold == form.shares }
}

// Whether these are the awards that steps 3 to 5 of README.md's procedure give.
pub spec fn is_allocation(forms: [Form], awards: [Award], room: Int) -> Bool {
  opaque
  awards.size == forms.size
    and every i, award in awards {
      honors(award, forms[i])
        and is_rounded_down(award.pro_rata, forms[i].shares, forms.sum(form => form.shares), room)
        and is_exhausted(award, forms[i], room - total_sold(awards))
    }
    and is_cut(forms, awards, room)
}

// Whether the forms that stand share all of `room`, in proportion to their shares.
pub spec fn is_cut(forms: [Form], awards: [Award], room: Int) -> Bool {
  opaque

  require awards.size == forms.size

  is_prorated(standing_sales(awards), standing_shares(forms, awards), room)
}

pub spec fn standing_sales(awards: [Award]) -> [Int] {
  awards.map(award => if award.status is :standing { award.sold } else { 0 })
}

pub spec fn standing_shares(forms: [Form], awards: [Award]) -> [Int] {
  require awards.size == forms.size

  range_list(0, forms.size)
    .map(i => if awards[i].status is :standing { forms[i].shares } else { 0 })
}

// Returns an award for each form. The forms have to be in the order of the draw.
pub fn allocate(forms: [Form], room: Shares) -> List<Award> {
  proved require every form in forms { form.minimum <= form.shares }
  claim result.size == forms.size
  claim every i, award in result { honors(award, forms[i]) }
  claim total_sold(result) <= room
  claim every i, award in result { is_exhausted(award, forms[i], room - total_sold(result)) }
  claim every i, award in result {
    is_rounded_down(award.pro_rata, forms[i].shares, forms.sum(form => form.shares), room)
  }

  claim is_allocation(forms, result, room)

  var awards = cut(forms, room)
  spec after_cut = awards
  draw(forms, edit awards, room)
  top_up(forms, edit awards, room)
  prove is_cut(forms, awards, room) by {
    prove standing_sales(awards) == standing_sales(after_cut)
    prove standing_shares(forms, awards) == standing_shares(forms, after_cut)
  }

  awards
}

// The forms whose proportional share is below their minimum are
// withdrawn, and all of `room` is shared among the others. That can only raise their shares, so no
// more have to be withdrawn.
fn cut(forms: [Form], room: Shares) -> List<Award> {
  claim result.size == forms.size
  claim every i, award in result { honors(award, forms[i]) }
  claim total_sold(result) <= room
  claim every i, award in result {
    if award.status is :standing and total_sold(result) < room { award.sold == forms[i].shares }
  }

  claim every i, award in result {
    is_rounded_down(award.pro_rata, forms[i].shares, forms.sum(form => form.shares), room)
  }

  claim is_cut(forms, result, room)

  total = forms.sum(form => form.shares)
  pro_rata = forms.map(form => share_of(form.shares, total, room))
  standing: List<Shares> = List.filled_by(forms.size, i => {
    if pro_rata[i] >= forms[i].minimum { forms[i].shares } else { 0 }
  })

  sold = prorate(standing, room)

  // The same room is shared among fewer shares, so a form that met its minimum still does.
  prove standing.sum() <= total

  // Rounding can't undo that, as `pro_rata` was rounded down.
  prove every i in 0..forms.size {
    if pro_rata[i] >= forms[i].minimum { sold[i] >= pro_rata[i] }
  } by {
    if pro_rata[i] >= forms[i].minimum and standing.sum() > room {
      prove pro_rata[i] * total <= forms[i].shares * room
      prove pro_rata[i] * standing.sum() <= pro_rata[i] * total
    }
  }

  awards = List.filled_by(forms.size, i => Award {
    status: if pro_rata[i] >= forms[i].minimum { :standing } else { :withdrawn },
    pro_rata: pro_rata[i],
    sold: sold[i],
  })

  prove standing_sales(awards) == sold
  prove standing_shares(forms, awards) == standing
  awards
}

// Goes through the withdrawn forms in order, and buys the minimum of each one that still fits.
fn draw(forms: [Form], edit awards: List<Award>, room: Shares) {
  proved require awards.size == forms.size and total_sold(awards) <= room
  proved require every i, award in awards { honors(award, forms[i]) }
  proved require every form in forms { form.minimum <= form.shares }
  claim awards.size == forms.size and total_sold(old awards) <= total_sold(awards) <= room
  claim every i, award in awards {
    honors(award, forms[i])
      and award.pro_rata == (old awards)[i].pro_rata
      and if award.status is :standing or (old awards)[i].status is :standing {
        award == (old awards)[i]
      }
  }

  claim every i, award in awards {
    if award.status is :withdrawn { forms[i].minimum > room - total_sold(awards) }
  }

  var left = room - awards.sum(award => award.sold)
  for i, form in forms {
    invariant awards.size == forms.size and left == room - total_sold(awards)

    if awards[i].status is :withdrawn and form.minimum <= left {
      awards[i] = Award { ..awards[i], status: :drawn, sold: form.minimum }
      left -= form.minimum
    }
  }
}

// Shares what's left after the draw among its winners, in proportion to what they haven't sold.
fn top_up(forms: [Form], edit awards: List<Award>, room: Shares) {
  proved require awards.size == forms.size and total_sold(awards) <= room
  proved require every i, award in awards { honors(award, forms[i]) }
  claim awards.size == forms.size and total_sold(old awards) <= total_sold(awards) <= room
  claim every i, award in awards {
    honors(award, forms[i])
      and award.status == (old awards)[i].status
      and award.pro_rata == (old awards)[i].pro_rata
      and award.sold >= (old awards)[i].sold
      and if award.status is not :drawn { award.sold == (old awards)[i].sold }
  }

  claim every i, award in awards {
    if award.status is :drawn and total_sold(awards) < room { award.sold == forms[i].shares }
  }

  unsold: List<Shares> = List.filled_by(forms.size, i => {
    if awards[i].status is :drawn { forms[i].shares - awards[i].sold } else { 0 }
  })

  extra = prorate(unsold, room - awards.sum(award => award.sold))
  for i, edit award in awards { award.sold += extra[i] }
}

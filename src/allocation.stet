// Shares out a number of shares among forms of equal rank, keeping to their minimums.
part rules/allocation, proofs/allocation

import ./book { Form, Shares }
import ./proration { is_prorated, is_rounded_down, prorate, share_of }

pub type Status =
  | standing   // Its proportional share met its minimum, if it has one.
  | withdrawn  // Its proportional share fell below its minimum.
  | drawn      // It was withdrawn, and the draw brought it back.

pub data Award {
  status: Status,
  pro_rata: Shares,  // Its proportional share before any withdrawals, rounded down.
  sold: Shares,
}

// Returns an award for each form. The forms have to be in the order of the draw.
pub fn allocate(forms: [Form], room: Shares) -> List<Award> {
  proved require every form in forms { form.minimum <= form.shares }
  claim result.size == forms.size
  claim every i, award in result { honors(award, forms[i]) }
  claim total_sold(result) <= room
  claim every i, award in result { is_exhausted(award, forms[i], room - total_sold(result)) }
  claim every i, award in result {
    is_rounded_down(award.pro_rata, forms[i].shares, forms.sum(form => form.shares), room)
  }

  claim is_allocation(forms, result, room)
  claim total_sold(result) == round_buys(forms.map(request_of), room)

  var awards = cut(forms, room)
  spec after_cut = awards
  draw(forms, edit awards, room)
  top_up(forms, edit awards, room)
  prove standing_sales(awards) == standing_sales(after_cut)
  prove standing_sales(after_cut).sum() == total_sold(after_cut)
  prove is_cut(forms, awards, room) by {
    prove standing_shares(forms, awards) == standing_shares(forms, after_cut)
  }

  proof allocation_matches_tally(forms, awards, room)
  awards
}

// The forms whose proportional share is below their minimum are
// withdrawn, and all of `room` is shared among the others. That can only raise their shares, so no
// more have to be withdrawn.
fn cut(forms: [Form], room: Shares) -> List<Award> {
  claim result.size == forms.size
  claim every i, award in result { honors(award, forms[i]) }
  claim total_sold(result) <= room
  claim every i, award in result {
    if award.status is :standing and total_sold(result) < room { award.sold == forms[i].shares }
  }

  claim every i, award in result {
    is_rounded_down(award.pro_rata, forms[i].shares, forms.sum(form => form.shares), room)
  }

  claim is_cut(forms, result, room)
  claim every award in result { award.status is not :drawn }

  total = forms.sum(form => form.shares)
  pro_rata = forms.map(form => share_of(form.shares, total, room))
  standing: List<Shares> = List.filled_by(forms.size, i => {
    if pro_rata[i] >= forms[i].minimum { forms[i].shares } else { 0 }
  })

  sold = prorate(standing, room)

  // The same room is shared among fewer shares, so a form that met its minimum still does.
  prove standing.sum() <= total

  // Rounding can't undo that, as `pro_rata` was rounded down.
  prove every i in 0..forms.size {
    if pro_rata[i] >= forms[i].minimum { sold[i] >= pro_rata[i] }
  }

  List.filled_by(forms.size, i => Award {
    status: if pro_rata[i] >= forms[i].minimum { :standing } else { :withdrawn },
    pro_rata: pro_rata[i],
    sold: sold[i],
  })
}

// Goes through the withdrawn forms in order, and buys the minimum of each one that still fits.
fn draw(forms: [Form], edit awards: List<Award>, room: Shares) {
  proved require awards.size == forms.size and total_sold(awards) <= room
  proved require every i, award in awards { honors(award, forms[i]) }
  proved require every form in forms { form.minimum <= form.shares }
  proved require every award in awards { award.status is not :drawn }
  claim awards.size == forms.size and total_sold(old awards) <= total_sold(awards) <= room
  claim every i, award in awards {
    honors(award, forms[i])
      and award.pro_rata == (old awards)[i].pro_rata
      and if award.status is :standing or (old awards)[i].status is :standing {
        award == (old awards)[i]
      }
  }

  claim every i, award in awards {
    if award.status is :withdrawn { forms[i].minimum > room - total_sold(awards) }
  }

  claim is_draw(forms, awards, room - total_sold(old awards))
  claim every i, award in awards {
    if award.status is :drawn { award.sold == forms[i].minimum }
  }

  claim total_sold(awards) == total_sold(old awards) + drawn_minimums(forms, awards).sum()

  var left = room - awards.sum(award => award.sold)
  for i, form in forms {
    invariant awards.size == forms.size and left == room - total_sold(awards)
    invariant every j in i..forms.size { awards[j] == (old awards)[j] }
    invariant left == room - total_sold(old awards) - drawn_minimums(forms, awards)[..i].sum()

    // A form's luck depends only on the winners before it, and this pass doesn't change those.
    spec before = drawn_minimums(forms, awards)

    if awards[i].status is :withdrawn and form.minimum <= left {
      awards[i] = Award { ..awards[i], status: :drawn, sold: form.minimum }
      left -= form.minimum
    }

    prove every j in 0..=i { drawn_minimums(forms, awards)[..j] == before[..j] }
  }
}

// Shares what's left after the draw among its winners, in proportion to what they haven't sold.
fn top_up(forms: [Form], edit awards: List<Award>, room: Shares) {
  proved require awards.size == forms.size and total_sold(awards) <= room
  proved require every i, award in awards { honors(award, forms[i]) }
  proved require every i, award in awards {
    if award.status is :drawn { award.sold == forms[i].minimum }
  }

  claim awards.size == forms.size and total_sold(old awards) <= total_sold(awards) <= room
  claim every i, award in awards {
    honors(award, forms[i])
      and award.status == (old awards)[i].status
      and award.pro_rata == (old awards)[i].pro_rata
      and award.sold >= (old awards)[i].sold
      and if award.status is not :drawn { award.sold == (old awards)[i].sold }
  }

  claim every i, award in awards {
    if award.status is :drawn and total_sold(awards) < room { award.sold == forms[i].shares }
  }

  claim is_prorated(
    drawn_extras(forms, awards),
    drawn_optional(forms, awards),
    room - total_sold(old awards),
  )

  unsold: List<Shares> = List.filled_by(forms.size, i => {
    if awards[i].status is :drawn { forms[i].shares - awards[i].sold } else { 0 }
  })

  extra = prorate(unsold, room - awards.sum(award => award.sold))
  for i, edit award in awards { award.sold += extra[i] }
  prove drawn_extras(forms, awards) == extra
  prove drawn_optional(forms, awards) == unsold
}

// What a form asks of a round.
pub data Request { shares: Shares, minimum: Shares }

pub data Count {
  standing: Shares,  // The shares on the forms that aren't withdrawn.
  sold: Shares,
}

// Returns how many shares `allocate` would award in all, without working out who sells them. It
// only needs the forms that have a minimum, in the order of the draw, and every form's `total`.
pub fn count_sold(conditional: [Request], total: Shares, room: Shares) -> Count {
  spec short = conditional.filter(request => falls_short(request, total, room))

  claim result.standing == total - short.sum(request => request.shares)
  claim result.sold == bought_after_draw(short, total, room)

  withdrawn =
    conditional.filter(request => i128(request.shares) * room < i128(request.minimum) * total)

  // Those that stand and those that are drawn sell all their shares, unless the room runs out.
  standing = total - withdrawn.sum(request => request.shares)
  var supply = standing, left = room - standing
  for at, request in withdrawn {
    invariant supply + drawn_shares(withdrawn[at..], left)
      == standing + drawn_shares(withdrawn, room - standing)

    if request.minimum <= left {
      supply += request.shares
      left -= request.minimum
    }
  }

  Count { standing, sold: min(supply, room) }
}

// Shares out a number of shares among forms of equal rank, keeping to their minimums.
import ./book { Form, Shares }
import ./proration { prorate, share_of }

pub type Status =
  | standing   // Its proportional share met its minimum, if it has one.
  | withdrawn  // Its proportional share fell below its minimum.

pub data Award {
  status: Status,
  pro_rata: Shares,  // Its proportional share before any withdrawals, rounded down.
  sold: Shares,
}

// Whether an award is one that the form's holder agreed to.
pub spec fn honors(award: Award, form: Form) -> Bool {
  if award.status is :withdrawn {
    award.sold == 0
  } else {
    form.minimum <= award.sold <= form.shares
  }
}

// Returns an award for each form. The forms whose proportional share is below their minimum are
// withdrawn, and all of `room` is shared among the others. That can only raise their shares, so no
// more have to be withdrawn.
pub fn cut(forms: [Form], room: Shares) -> List<Award> {
  claim result.size == forms.size
  claim every i, award in result { honors(award, forms[i]) }
  claim result.sum(award => award.sold) <= room

  total = forms.sum(form => form.shares)
  pro_rata = forms.map(form => share_of(form.shares, total, room))
  standing: List<Shares> = List.filled_by(forms.size, i => {
    if pro_rata[i] >= forms[i].minimum { forms[i].shares } else { 0 }
  })

  sold = prorate(standing, room)
  prove standing.sum() <= total
  prove every i in 0..forms.size {
    if pro_rata[i] >= forms[i].minimum { sold[i] >= pro_rata[i] }
  } by {
    if pro_rata[i] >= forms[i].minimum and standing.sum() > room {
      prove pro_rata[i] * total <= forms[i].shares * room
      prove pro_rata[i] * standing.sum() <= pro_rata[i] * total
    }
  }

  List.filled_by(forms.size, i => Award {
    status: if pro_rata[i] >= forms[i].minimum { :standing } else { :withdrawn },
    pro_rata: pro_rata[i],
    sold: sold[i],
  })
}

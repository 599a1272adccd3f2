// The terms in which `settle` states its claims. None of this is run.
part of buyback

// What each holder is promised about their own form.
pub spec fn keeps_promises(line: Line, price: Price?) -> Bool {
  line.sold + line.returned == line.form.shares
    and (line.sold == 0 or line.sold >= line.form.minimum)
    and if line.sold == 0 {
      line.paid == 0
    } else {
      price is some(each) and each >= line.form.ask and line.paid.units == line.sold * each.units
    }
}

// If anyone without priority sells, each form with priority sold in full or missed its minimum.
pub spec fn serves_priority_first(lines: [Line]) -> Bool {
  (every line in lines { line.has_priority or line.sold == 0 }) or every line in lines {
    if line.has_priority { line.returned == 0 or line.outcome is :withdrawn }
  }
}

pub spec fn shares_sold(lines: [Line]) -> Int { lines.sum(line => line.sold) }

// Whether room for `left` more shares would be of no use to this form.
pub spec fn has_no_more_to_sell(line: Line, left: Int) -> Bool {
  left == 0 or line.returned == 0 or (line.sold == 0 and line.form.minimum > left)
}

// Whether the form went on past step 1, to be cut or withdrawn.
pub spec fn takes_part(line: Line) -> Bool { line.outcome is not :above_price | :unaffordable }

// Whether the outcome is true of the form's minimum, its proportional share and what it sold.
pub spec fn explains_sale(line: Line) -> Bool {
  minimum = line.form.minimum
  match line.outcome {
    :above_price | :unaffordable => line.pro_rata == 0 and line.sold == 0
    :accepted => minimum == 0 and line.pro_rata <= line.sold
    :minimum_met => 0 < minimum <= line.pro_rata <= line.sold
    :drawn => line.pro_rata < minimum <= line.sold
    :withdrawn => line.pro_rata < minimum and line.sold == 0
  }
}

// Whether the form was left out only if step 1 leaves it out, and for the reason that it gives.
pub spec fn explains_exclusion(line: Line, budget: Budget, price: Price?) -> Bool {
  each = price else return line.outcome is :unaffordable
  takes_part(line) == is_on_offer(line.form, budget.units, each.units)
    and (line.outcome is :above_price) == (line.form.ask > each)
}

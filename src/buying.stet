// Decides what each form sells at a given price, by steps 2 to 5 of README.md's procedure.
part rules/buying, proofs/buying, proofs/splitting

import ../buyback { Outcome }
import ./allocation {
  Award, Request, Status, allocate, has_one_allocation, is_allocation, request_of, round_buys,
  standing_sales, standing_shares,
}
import ./book { Budget, Form, Money, Price, Shares, accepts }
import ./lottery { Entry, keeps_holders_together }
import ./pricing { bought_at, can_sell, capacity, is_on_offer, requests_at }
import ./priority as priorities { Priority }
import ./proration { carries_fractions, is_within_one }

// What became of a form that trimming kept. `settle` makes a `Line` from it.
pub data Answer {
  position: Int,  // The form's position among those that were kept.
  form: Form,     // It has just the shares that it kept.
  outcome: Outcome,
  has_priority: Bool,
  pro_rata: Shares,
  sold: Shares,
  returned: Shares,
  paid: Money,
}

// An announced price is at or above a form's ask just if it's at or above the price at which the
// form is entered. So from here on, the real ask gives the same answers as that price would.
pub fn buy_at(price: Price, entries: [Entry], budget: Budget, priority: Priority) -> List<Answer> {
  proved require every entry in entries { entry.form.minimum <= entry.form.shares }
  claim are_answers_to(result, entries) and serves_priority_first(result)
  claim has_two_rounds(result, capacity(budget, price))
    and spares_priority(result, capacity(budget, price))
  claim keeps_order(
    result,
    entries.filter(entry => can_sell(entry.form, budget, price)),
    priority,
    price,
  )
  claim result.sum(answer => answer.paid.units) <= budget.units
  claim shares_bought(result)
    == bought_at(entries.map(entry => entry.form), budget, priority, price)
  claim every answer in result {
    if can_sell(answer.form, budget, price) {
      has_no_more_to_sell(answer, capacity(budget, price) - shares_bought(result))
    }
  }

  claim every answer in result {
    is_honored(answer, price)
      and answer.has_priority
        == (can_sell(answer.form, budget, price) and priority.covers(answer.form.holder, price))
  }

  claim every answer in result {
    fits_outcome(answer) and explains_exclusion(answer, budget, price)
  }

  inside = entries.filter(entry => can_sell(entry.form, budget, price))
  outside = entries.filter(entry => not can_sell(entry.form, budget, price))
  considered = buy_small_first(inside, capacity(budget, price), price, priority)
  returned = outside.map(entry => {
    returned_answer(entry, if entry.form.floor() > price { :above_price } else { :unaffordable })
  })

  prove returned.map(entry_of) == outside
  proof both_parts_answer(
    entries,
    entry => can_sell(entry.form, budget, price),
    considered,
    returned,
  )
  proof rounds_ignore_others(considered, returned, capacity(budget, price))
  proof rounds_match_tally(entries, budget, priority, price)
  prove shares_bought(considered + returned) == shares_bought(considered)
  considered + returned
}

fn buy_small_first(
  take entries: List<Entry>,
  room: Shares,
  price: Price,
  priority: Priority,
) -> List<Answer> {
  proved require every entry in entries {
    entry.form.minimum <= entry.form.shares and accepts(entry.form, price)
  }

  claim are_answers_to(result, old entries) and serves_priority_first(result)
  claim has_two_rounds(result, room) and spares_priority(result, room)
  claim keeps_order(result, old entries, priority, price)
  claim result.sum(answer => answer.paid.units) <= room * price.units
  claim shares_bought(result) == both_rounds_buy(old entries, room, priority, price)
  claim every answer in result { has_no_more_to_sell(answer, room - shares_bought(result)) }
  claim every answer in result {
    is_honored(answer, price) and answer.has_priority == priority.covers(answer.form.holder, price)
  }

  claim every answer in result { takes_part(answer) and fits_outcome(answer) }

  favored = entries.filter(entry => priority.covers(entry.form.holder, price))
  var others = entries  // They're usually most of the forms, so they aren't copied.
  others.retain(entry => not priority.covers(entry.form.holder, price))
  first = buy_from(favored, room, price, has_priority: true)
  rest = buy_from(others, room - first.sum(answer => answer.sold), price, has_priority: false)
  proof both_parts_answer(
    old entries,
    entry => priority.covers(entry.form.holder, price),
    first,
    rest,
  )
  proof rounds_join(first, rest, room)
  proof first_round_is_served(first, rest, room)
  proof rounds_keep_order(first, rest, old entries, priority, price)
  first + rest
}

// Buys up to `room` shares from forms of equal rank.
fn buy_from(entries: [Entry], room: Shares, price: Price, has_priority: Bool) -> List<Answer> {
  proved require every entry in entries {
    entry.form.minimum <= entry.form.shares and accepts(entry.form, price)
  }

  claim result.map(entry_of) == entries
  claim every answer in result {
    is_honored(answer, price) and answer.has_priority == has_priority
  }

  claim every answer in result { takes_part(answer) and fits_outcome(answer) }
  claim is_fair_round(result, room)
  claim if result.sum(answer => answer.form.shares) <= room {
    every answer in result { answer.returned == 0 }
  }

  claim shares_bought(result) <= room
  claim shares_bought(result) == round_buys(requests_of(entries), room)
  claim every answer in result { has_no_more_to_sell(answer, room - shares_bought(result)) }
  claim result.sum(answer => answer.paid.units) == shares_bought(result) * price.units

  awards = allocate(entries.map(entry => entry.form), room)
  List.filled_by(entries.size, i => awarded_answer(entries[i], awards[i], price, has_priority))
}

fn awarded_answer(entry: Entry, award: Award, price: Price, has_priority: Bool) -> Answer {
  Answer {
    position: entry.position,
    form: entry.form,
    outcome: match award.status {
      :standing => if entry.form.minimum == 0 { :accepted } else { :minimum_met }
      :drawn => :drawn
      :withdrawn => :withdrawn
    },
    has_priority,
    pro_rata: award.pro_rata,
    sold: award.sold,
    returned: entry.form.shares - award.sold,
    paid: Money.units(award.sold * price.units),
  }
}

pub fn returned_answer(entry: Entry, outcome: Outcome) -> Answer {
  Answer {
    position: entry.position,
    form: entry.form,
    outcome,
    has_priority: false,
    pro_rata: 0,
    sold: 0,
    returned: entry.form.shares,
    paid: 0,
  }
}

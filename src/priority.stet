// Decides which holders are bought from first.
part proofs/priority

import ../buyback { is_above_range }
import ./book { Form, Price, Shares, accepts, shares_offered }
import ./price_range { PriceRange, is_under_ceiling }
import ./tender as tenders { Tender, entered_forms, tenders_agree_in_range }

// Only the register says whether a holding is small, so the sizes of the forms make no difference.
pub spec fn qualifies(tender: Tender, holder: Str, small_below: Int, price: Price) -> Bool {
  0 < tender.holding(holder) < small_below
    and shares_offered(tender.forms().filter(form => accepts(form, price)), holder)
      == tender.holding(holder)
}

// Those who can have priority, each with the lowest price at which they do.
pub data Priority { prices: Map<Text, Price> }

pub fn Priority.covers(self, holder: Str, price: Price) -> Bool {
  @prices.get(holder) is some(from) and from <= price
}

// What a holder's small forms add up to.
data Offered { shares: Int, highest_ask: Price }

// Those who hold fewer than `small_below` shares and offer them all have priority from their
// highest ask.
pub fn find_priority(tender: Tender, small_below: Shares) -> Priority {
  claim every holder: Text {
    every price: Price {
      result.covers(holder, price) == qualifies(tender, holder, small_below, price)
    }
  }

  var offered = Map<Text, Offered>()
  for at, form in tender.forms() {
    invariant every holder: Text {
      if tender.holding(holder) < small_below {
        adds_up(offered.get(holder), tender.forms()[..at], holder)
      }
    }

    if form.shares >= small_below { continue }  // Most forms are too big for a small holding.
    edit all = offered.get_or_insert(form.holder, Offered { shares: 0, highest_ask: form.floor() })
    all.shares += form.shares
    all.highest_ask = max(all.highest_ask, form.floor())
  }

  var prices = Map<Text, Price>()
  for holder, all in offered {
    if all.shares < small_below and all.shares == tender.holding(holder) {
      prices[holder] = all.highest_ask
    }
  }

  prove every holder: Text {
    prices.get(holder)
      == if offered.get(holder) is some(all)
          and all.shares < small_below
          and all.shares == tender.holding(holder) {
            all.highest_ask
          } else {
            none
          }
  }

  prove every holder: Text {
    every price: Price {
      Priority { prices }.covers(holder, price) == qualifies(tender, holder, small_below, price)
    }
  } by {
    is_all_offered(tender.forms(), holder, price)
  }

  Priority { prices }
}

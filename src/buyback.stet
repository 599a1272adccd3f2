// The library's entry point. Fill a `book.Book` with holdings and forms, and pass it to `settle`.
import ./allocation { Award, allocate }
import ./book { Book, Form, Money, Price, Shares }
import ./lottery { Entry, draw_order }
import ./pricing { Budget, can_sell, capacity, find_price }
import ./priority { small_holders }

pub const default_small_below = 100  // The usual size of a round lot.

pub data Terms {
  budget: Budget,
  seed: Int,
  // A holding is small if it has fewer shares than this.
  small_below: Shares = default_small_below,
}

pub type Outcome =
  | above_price   // It asked more than the purchase price.
  | unaffordable  // The whole budget couldn't pay for its minimum, or for even one share.
  | accepted      // It has no minimum, and sold its proportional share, which may round to 0.
  | minimum_met   // Its proportional share met its minimum.
  | drawn         // It was withdrawn, and the draw brought it back.
  | withdrawn     // Its proportional share fell below its minimum, and the draw didn't take it.

// What became of one form.
pub data Line {
  position: Int,  // The form's position in the book.
  form: Form,
  outcome: Outcome,
  has_priority: Bool,
  // Its proportional share before any withdrawals, which its minimum had to meet.
  pro_rata: Shares,
  sold: Shares,
  returned: Shares,
  paid: Money,
}

pub data Settlement {
  price: Price?,      // It's none if nothing could be bought.
  lines: List<Line>,  // There's one for each form, in the book's order.
}

pub fn Settlement.bought(self) -> Int { @lines.sum(line => line.sold) }
pub fn Settlement.spent(self) -> Money { @lines.sum(line => line.paid) }

pub fn settle(book: Book, terms: Terms) -> Settlement {
  // Every form is answered once.
  claim is_permutation(result.lines.map(line => line.form), book.forms)
  claim every line in result.lines { keeps_promises(line, result.price) }
  claim result.lines.sum(line => line.paid.units) <= terms.budget.units

  entries = draw_order(book.forms, terms.seed)
  price = find_price(book.forms, terms.budget)
  var lines = if price is some(found) {
    buy_at(found, entries, terms.budget, small_holders(book, terms.small_below, found))
  } else {
    entries.map(entry => returned_line(entry, :unaffordable))
  }

  lines.sort_by_int(line => line.position)
  Settlement { price, lines }
}

// What each holder is promised about their own form.
pub spec fn keeps_promises(line: Line, price: Price?) -> Bool {
  line.sold + line.returned == line.form.shares
    and (line.sold == 0 or line.sold >= line.form.minimum)
    and if line.sold == 0 {
      line.paid == 0
    } else {
      price is some(each) and each >= line.form.ask and line.paid.units == line.sold * each.units
    }
}

fn buy_at(price: Price, entries: [Entry], budget: Budget, small: Set<Text>) -> List<Line> {
  inside = entries.filter(entry => can_sell(entry.form, budget, price))
  outside = entries.filter(entry => not can_sell(entry.form, budget, price))
  buy_small_first(inside, capacity(budget, price), price, small) + outside.map(entry => {
    returned_line(entry, if entry.form.ask > price { :above_price } else { :unaffordable })
  })
}

fn buy_small_first(entries: [Entry], room: Shares, price: Price, small: Set<Text>) -> List<Line> {
  favored = entries.filter(entry => small.has(entry.form.holder))
  others = entries.filter(entry => not small.has(entry.form.holder))
  first = buy_from(favored, room, price, has_priority: true)
  first + buy_from(others, room - first.sum(line => line.sold), price, has_priority: false)
}

// Buys up to `room` shares from forms of equal rank.
fn buy_from(entries: [Entry], room: Shares, price: Price, has_priority: Bool) -> List<Line> {
  awards = allocate(entries.map(entry => entry.form), room)
  List.filled_by(entries.size, i => awarded_line(entries[i], awards[i], price, has_priority))
}

fn awarded_line(entry: Entry, award: Award, price: Price, has_priority: Bool) -> Line {
  Line {
    position: entry.position,
    form: entry.form,
    outcome: match award.status {
      :standing => if entry.form.minimum == 0 { :accepted } else { :minimum_met }
      :drawn => :drawn
      :withdrawn => :withdrawn
    },
    has_priority,
    pro_rata: award.pro_rata,
    sold: award.sold,
    returned: entry.form.shares - award.sold,
    paid: Money.units(award.sold * price.units),
  }
}

fn returned_line(entry: Entry, outcome: Outcome) -> Line {
  Line {
    position: entry.position,
    form: entry.form,
    outcome,
    has_priority: false,
    pro_rata: 0,
    sold: 0,
    returned: entry.form.shares,
    paid: 0,
  }
}

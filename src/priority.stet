// Decides which holders are bought from first.
import ./book { Book, Price, Shares, shares_offered }

// Only the register says whether a holding is small, so the sizes of the forms make no difference.
pub spec fn qualifies(book: Book, holder: Str, small_below: Int, price: Price) -> Bool {
  0 < book.holding(holder) < small_below
    and shares_offered(book.forms.filter(form => form.ask <= price), holder) == book.holding(holder)
}

// What a holder's small forms add up to.
data Offered { shares: Int, highest_ask: Price }

// Returns those who hold fewer than `small_below` shares and offer them all, each with the lowest
// price at which they do.
pub fn priority_prices(book: Book, small_below: Shares) -> Map<Text, Price> {
  var offered = Map<Text, Offered>()
  for form in book.forms {
    if form.shares >= small_below { continue }  // Most forms are too big for a small holding.
    edit all = offered.get_or_insert(form.holder, Offered { shares: 0, highest_ask: form.ask })
    all.shares += form.shares
    all.highest_ask = max(all.highest_ask, form.ask)
  }

  var prices = Map<Text, Price>()
  for holder, all in offered {
    if all.shares < small_below and all.shares == book.holding(holder) {
      prices[holder] = all.highest_ask
    }
  }

  prices
}

// Returns those who have priority at this price.
pub fn small_holders(priority: Map<Text, Price>, price: Price) -> Set<Text> {
  var holders = Set<Text>()
  for holder, from in priority {
    if from <= price { holders.add(holder) }
  }

  holders
}

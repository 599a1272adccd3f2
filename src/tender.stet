// What a settlement or a report works from: the forms that a book keeps after any trimming.
part rules/tender, proofs/tender

import ../buyback { is_above_range }
import ./book as books { Book, Form, Shares, shares_offered }
import ./lottery { Entry, draw_ignores_listing, draw_order, with_positions }
import ./price_range { PriceRange }
import ./trimming { as_kept, kept_forms, no_excess_is_kept, shares_kept, trim, viable_shares }

pub type Tender {
  pub readonly range: PriceRange?,
  book: read Book,
  kept: List<Form>?,  // It's none if the book doesn't trim, which saves copying its forms.
}
  // A form is only kept if it could sell.
  claim every form in @forms() { max(form.minimum, 1) <= form.shares }
  claim every form in @forms() { form.ask is not none or @range is not none }
  claim @forms().all_distinct(form => form.id)
  // Nobody offers more than they hold, however many forms they use.
  claim every holder: Text { shares_offered(@forms(), holder) <= @holding(holder) }

pub fn Tender.of(book: Book) -> Tender {
  claim result.range == book.range and result.forms() == kept_forms(book.forms, book)
  claim every holder: Text { result.holding(holder) == book.holding(holder) }
  claim if not book.trims { result.forms() == book.forms }
  claim every holder: Text {
    shares_offered(result.forms(), holder)
      == min(viable_shares(book.forms, holder, book), book.holding(holder))
  }

  prove every form in book.forms {
    if not book.trims { as_kept(form, book) == form and shares_kept(form, book) > 0 }
  } by {
    if not book.trims { no_excess_is_kept(form, book) }
  }

  Tender { range: book.range, book, kept: if book.trims { trim(book) } else { none } }
}

pub fn Tender.forms(self) -> [Form] {
  if @kept is some(forms) { forms } else { @book.forms }
}

pub fn Tender.holding(self, holder: Str) -> Shares { @book.holding(holder) }

// Returns the forms that are in range, in the order of the draw. The others are set aside first, so
// they can't change that order.
pub fn Tender.draw_order(self, seed: Int) -> List<Entry> {
  draw_order(entries_in_range(self), seed)
}

fn entries_in_range(tender: Tender) -> List<Entry> {
  claim result
    == with_positions(tender.forms()).filter(entry => entry.form.is_in_range(tender.range))
  claim result.map(entry => entry.form) == entered_forms(tender)
  claim every entry in result { tender.forms().get(entry.position) == entry.form }

  proof filtering_entries_filters_forms(
    with_positions(tender.forms()),
    tender.forms(),
    tender.range,
  )
  var entries = List<Entry>()
  for position, form in tender.forms() {
    if form.is_in_range(tender.range) { entries.push(Entry { position, form }) }
  }

  entries
}

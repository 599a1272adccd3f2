// What a settlement or a report works from: a book's forms as they count, after any trimming.
import ./book as books { Book, Form, Shares }
import ./price_range { PriceRange }
import ./trimming { trim }

pub type Tender {
  pub readonly range: PriceRange?,
  book: read Book,
  trimmed: List<Form>?,  // It's none if the book doesn't trim, which saves copying its forms.
}

pub fn Tender.of(book: Book) -> Tender {
  Tender { range: book.range, book, trimmed: if book.trims { trim(book) } else { none } }
}

pub fn Tender.forms(self) -> [Form] {
  if @trimmed is some(forms) { forms } else { @book.forms }
}

pub fn Tender.holding(self, holder: Str) -> Shares { @book.holding(holder) }

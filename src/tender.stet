// What a settlement or a report works from: a book's forms as they count.
import ./book as books { Book, Form, Shares, shares_offered }
import ./price_range { PriceRange }

pub type Tender { pub readonly range: PriceRange?, book: read Book }

pub fn Tender.of(book: Book) -> Tender { Tender { range: book.range, book } }

pub fn Tender.forms(self) -> [Form] { @book.forms }
pub fn Tender.holding(self, holder: Str) -> Shares { @book.holding(holder) }

// The register of who holds what, and the forms that holders have sent in.
import unicode
import ./ids { appearance }
import ./price_range { PriceRange, is_announced }

pub type Money = Decimal(2)
pub type Price = Money where it > 0, "must be more than 0"
pub type Budget = Money where it >= 0, "can't be negative"
pub type Shares = Int where it >= 0, "can't be negative"

// A stray space would make one holding look like two smaller ones. That includes the no-break
// space that often comes with pasted text, which `Str.trim` would miss.
pub type Id = Text
  where not it.is_empty() and it == unicode.trim(it), "can't be empty, or begin or end with a space"

// One offer to sell.
pub data Form {
  id: Id,
  holder: Id,
  shares: Shares,
  ask: Price?,          // The lowest price that the holder will accept. With none, it's `any`.
  minimum: Shares = 0,  // If it isn't 0, the form sells at least this many shares, or none.
}

pub spec fn accepts(form: Form, price: Price) -> Bool {
  if form.ask is some(ask) { ask <= price }
}

// Returns the least that the holder would take, for comparing with a price. It isn't a candidate.
pub fn Form.floor(self) -> Price {
  claim every price: Price { (result <= price) == accepts(self, price) }

  @ask else 0.01  // No price is lower.
}

// Returns the price that stands for the form's ask, or none if the form is out of range.
pub fn Form.entered_at(self, range: PriceRange?) -> Price? {
  claim if range is none { result == @ask }
  claim if range is some(announced) and result is some(entered) { is_announced(entered, announced) }

  // At an announced price, it makes no difference whether a rule reads this or the real ask.
  claim every price: Price {
    if range is some(announced) and is_announced(price, announced) {
      (result is some(entered) and entered <= price) == accepts(self, price)
    }
  }

  announced = range else return @ask
  announced.round_up(@floor())
}

pub fn Form.is_in_range(self, range: PriceRange?) -> Bool { @entered_at(range) is not none }

pub table Refusal  | message: LogLine {
  too_many_shares  | "the register has more shares than can be counted in 63 bits"
  lookalike_holder | "an earlier holder's id differs only in spacing, hidden characters or how an accent is typed"
  no_shares        | "the form offers no shares"
  minimum_too_big  | "the minimum is more than the shares offered"
  needs_range      | "an ask of `any` needs a price range"
  repeated_form    | "an earlier form has the same id"
  unknown_holder   | "the holder isn't in the register"
  more_than_held   | "the holder's forms offer more shares than they hold"
}

// A book that trims doesn't add up what's offered, which could be more than fits in an Int.
type Account { held: Shares = 0, offered: Shares = 0 }

pub type Book {
  pub readonly range: PriceRange? = none,
  // Whether a holder may offer more than they hold, and have the excess taken off their forms.
  pub readonly trims: Bool = false,
  pub readonly forms: List<Form> = [],  // These are always as they were written.
  accounts: Map<Text, Account> = Map(),
  holder_looks: Set<Text> = Set(),  // These two have the `appearance` of each id.
  form_looks: Set<Text> = Set(),
  // Since this fits in an Int, so does any total of the shares that are kept.
  total_held: Shares = 0,
}
  claim every form in @forms { max(form.minimum, 1) <= form.shares }
  claim every form in @forms { form.ask is not none or @range is not none }
  claim @forms.all_distinct(form => form.id)
  // Ids that look the same never count as two forms, or as two holders.
  claim @forms.all_distinct(form => appearance(form.id))
  claim @accounts.keys().all_distinct(holder => appearance(holder))
  claim every look: Text {
    @form_looks.has(look) == @forms.any(form => appearance(form.id) == look)
  }
  claim every look: Text {
    @holder_looks.has(look) == @accounts.keys().any(holder => appearance(holder) == look)
  }
  claim @total_held == @accounts.values().sum(account => account.held)
  // Unless the book trims, nobody offers more than they hold, however many forms they use.
  claim every holder: Text {
    if not @trims {
      shares_offered(@forms, holder) == account_of(@accounts, holder).offered
        and shares_offered(@forms, holder) <= account_of(@accounts, holder).held
    }
  }

pub spec fn shares_offered(forms: [Form], holder: Str) -> Int {
  forms.sum(form => if form.holder == holder { form.shares } else { 0 })
}

// Whether the book has to accept this form.
pub spec fn fits(form: Form, book: Book) -> Bool {
  max(form.minimum, 1) <= form.shares
    and (form.ask is not none or book.range is not none)
    and book.accounts.has(form.holder)
    and (book.trims
      or shares_offered(book.forms, form.holder) + form.shares <= book.holding(form.holder))
    and every other in book.forms { appearance(other.id) != appearance(form.id) }
}

// Whether the register has a different id that looks like this one.
pub spec fn has_lookalike(book: Book, holder: Str) -> Bool {
  book.accounts.keys().any(other => other != holder and appearance(other) == appearance(holder))
}

fn account_of(accounts: Map<Text, Account>, holder: Str) -> Account {
  accounts.get(holder) else Account {}
}

pub fn Book.new(trims: Bool = false) -> Book {
  claim result.forms.is_empty() and every holder: Text { result.holding(holder) == 0 }
  claim result.range is none and result.trims == trims

  Book { trims }
}

// The range isn't optional here, so one that `PriceRange.of` refused can't pass for no range.
pub fn Book.with_range(range: PriceRange, trims: Bool = false) -> Book {
  claim result.forms.is_empty() and every holder: Text { result.holding(holder) == 0 }
  claim result.range == range and result.trims == trims

  Book { range, trims }
}

// Returns all the shares that the register lists for this holder.
pub fn Book.holding(self, holder: Str) -> Shares { account_of(@accounts, holder).held }

// Adds a line of the register. A holder's lines add up to one holding. An id that only looks like
// an earlier one is refused, since it could be part of that holding or belong to someone else.
pub fn Book.add_holding(edit self, holder: Id, shares: Shares) fails Refusal {
  claim fails == (old @total_held + shares > Int.max_value() or has_lookalike(old self, holder))
  claim @forms == old @forms and @range == old @range and @trims == old @trims
  claim if succeeds { @holding(holder) == (old self).holding(holder) + shares }
  claim every other: Text {
    other == holder or @holding(other) == (old self).holding(other)
  }

  claim if fails { identical(self, old self) }

  look = appearance(holder)
  if @holder_looks.has(look) and not @accounts.has(holder) { fail Refusal.lookalike_holder }

  @total_held = @total_held.checked_add(shares) else fail Refusal.too_many_shares
  @holder_looks.add(look)
  @accounts.get_or_insert(holder, Account {}).held += shares
}

// Adds a form, whose holder has to be in the register already. A refusal changes nothing.
pub fn Book.add_form(edit self, take form: Form) fails Refusal {
  claim succeeds == fits(old form, old self)
  claim if succeeds { @forms == old @forms + [old form] } else { identical(self, old self) }
  claim every holder: Text { @holding(holder) == (old self).holding(holder) }
  claim @range == old @range and @trims == old @trims

  if form.shares == 0 { fail Refusal.no_shares }
  if form.minimum > form.shares { fail Refusal.minimum_too_big }
  if form.ask is none and @range is none { fail Refusal.needs_range }
  look = appearance(form.id)
  if @form_looks.has(look) { fail Refusal.repeated_form }
  edit account = @accounts.get(form.holder) else fail Refusal.unknown_holder
  if not @trims {
    if form.shares > account.held - account.offered { fail Refusal.more_than_held }
    account.offered += form.shares
  }

  @form_looks.add(look)
  @forms.push(form)
}

import unicode
import ./fixtures { range_of }

fn book_of_ann(shares: Shares) -> Book {
  var book = Book()
  book.add_holding("ann", shares)
  book
}

fn anns_form(id: Id, shares: Shares) -> Form { Form { id, holder: "ann", shares, ask: 10 } }

test "a holder's lines in the register add up" {
  var book = book_of_ann(60)
  book.add_holding("bob", 5)
  book.add_holding("ann", 70)
  expect book.holding("ann") == 130
  expect book.holding("Ann") == 0
}

test "a holder's forms can offer the whole holding, and no more" {
  var book = book_of_ann(100)
  book.add_form(anns_form("a", 60))
  expect book.add_form(anns_form("b", 41)) fails :more_than_held
  book.add_form(anns_form("b", 40))
  expect book.add_form(anns_form("c", Int.max_value())) fails :more_than_held
  expect book.forms == [anns_form("a", 60), anns_form("b", 40)]
}

test "a form that makes no sense is refused" {
  var book = book_of_ann(100)
  book.add_form(Form { ..anns_form("a", 10), minimum: 10 })
  expect book.add_form(anns_form("a", 10)) fails :repeated_form
  expect book.add_form(anns_form("b", 0)) fails :no_shares
  expect book.add_form(Form { ..anns_form("b", 10), minimum: 11 }) fails :minimum_too_big
  expect book.add_form(Form { ..anns_form("b", 10), holder: "bob" }) fails :unknown_holder
}

test "an ask of any is refused unless the book has a range" {
  form = Form { ..anns_form("a", 10), ask: none }
  var book = book_of_ann(10)
  expect book.add_form(form) fails :needs_range

  book = Book.with_range(range_of())
  book.add_holding("ann", 10)
  book.add_form(form)
  expect book.forms == [form]
}

test "a form that's out of range is still checked, and counts towards the holding" {
  var book = Book.with_range(range_of(8, 9))
  book.add_holding("ann", 100)
  book.add_form(anns_form("a", 60))
  expect book.add_form(anns_form("a", 1)) fails :repeated_form
  expect book.add_form(Form { ..anns_form("b", 10), minimum: 11 }) fails :minimum_too_big
  expect book.add_form(Form { ..anns_form("b", 41), ask: 9 }) fails :more_than_held
}

test "a register too large to count is refused" {
  var book = book_of_ann(Int.max_value())
  expect book.add_holding("bob", 1) fails :too_many_shares
}

// Whether the book takes the second id after the first, as a holder and as a form.
fn takes_both(first: Id, second: Id) -> (Bool, Bool) {
  var book = book_of_ann(2), as_holder = true, as_form = true
  book.add_holding(first, 1)
  book.add_form(anns_form(first, 1))
  book.add_holding(second, 1) catch _ { as_holder = false }
  book.add_form(anns_form(second, 1)) catch _ { as_form = false }
  (as_holder, as_form)
}

// Other ways to write an id, with this character in them, that look the same as the usual way.
fn disguises(char: Char) -> List<(Text, Text)> {
  text = "{char}"
  if char.is_space() { return [("a b", "a{char}b"), ("a b", "a {char}b")] }
  if unicode.is_default_ignorable(char) or Int(char) is 0..=0x1f | 0x7f..=0x9f {
    return [
      ("ab", "{char}ab"),
      ("ab", "a{char}b"),
      ("ab", "ab{char}"),
      ("ab", "ab {char}"),
      ("\u{e9}", "e{char}\u{301}"),
    ]
  }

  [(unicode.nfd(text), text)]
}

test "no character can disguise an id as a new one" {
  var pairs = 0
  for code in 0..0x110000 {
    char = Char.of(u32(code)) else continue
    for (usual, twin) in disguises(char) {
      if usual == twin { continue }
      expect (code, takes_both(usual, twin)) == (code, (false, false))
      expect (code, takes_both(twin, usual)) == (code, (false, false))
      pairs += 1
    }
  }

  expect pairs > 30_000
}

test "ids that differ in something that can be seen are different" {
  (first, second) = each(
    ("Bob", "bob"),
    ("Ann Lee", "AnnLee"),
    ("Ann\tLee", "AnnLee"),
    ("Jos\u{e9}", "Jose"),
    ("Jose\u{301}", "Jose\u{300}"),
    ("007", "7"),
    ("a\u{b2}", "a2"),
  )
  expect takes_both(first, second) == (true, true)
}

// Persian names are written with a zero-width non-joiner.
test "an id may have hidden characters, if it's always written the same way" {
  holder = each("علی\u{200c}رضا", "Jose\u{301}", "Ann\u{a0}Lee")
  var book = Book()
  book.add_holding(holder, 60)
  book.add_holding(holder, 70)
  book.add_form(Form { id: holder, holder, shares: 130, ask: 10 })
  expect book.holding(holder) == 130
}

test "a book that trims takes forms for more than the holding, and refuses every other bad one" {
  var book = Book(trims: true)
  book.add_holding("ann", 0)
  forms = [anns_form("a", Int.max_value()), anns_form("b", Int.max_value())]
  for form in forms { book.add_form(form) }
  expect book.add_form(anns_form("a", 10)) fails :repeated_form
  expect book.add_form(anns_form("c", 0)) fails :no_shares
  expect book.add_form(Form { ..anns_form("c", 10), minimum: 11 }) fails :minimum_too_big
  expect book.add_form(Form { ..anns_form("c", 10), ask: none }) fails :needs_range
  expect book.add_form(Form { ..anns_form("c", 10), holder: "bob" }) fails :unknown_holder
  expect book.forms == forms
}

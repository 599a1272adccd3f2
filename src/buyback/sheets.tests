import buyback { Terms, settle }
import random

fn book_with(forms: Str) -> Book {
  var book = Book()
  read_register("holder,name,shares\r\nann,\"Lee, Ann\",60\r\nann,Ann Lee,70\r\n", edit book)
  read_forms(forms, edit book)
  book
}

fn complaint(forms: Str) -> Text {
  _ = book_with(forms) catch e { return e.message }
  "nothing"
}

const header = "form,holder,shares,ask,minimum\n"

test "columns are found by name, and a blank minimum is none" {
  book = book_with("minimum,ask,shares,holder,form\n,9.5,100,ann,a\n20,10,30,ann,b\n")
  expect book.holding("ann") == 130
  expect book.forms == [
    Form { id: "a", holder: "ann", shares: 100, ask: 9.50 },
    Form { id: "b", holder: "ann", shares: 30, ask: 10, minimum: 20 },
  ]
}

test "an ask may have spaces around it" {
  expect book_with("{header}a,ann,100, 9.50 ,\n").forms[0].ask == 9.50
}

test "a missing column is refused, even if there are no rows" {
  expect complaint("form,holder,shares,ask,minimun\na,ann,1,1,1\n")
    == "there's no column called minimum"
  expect complaint("") == "there's no column called form"
  expect complaint(header) == "nothing"
}

test "a bad row is refused, with its line" {
  (row, reason) = each(
    ("b,ann,31,1,", "the holder's forms offer more shares than they hold"),
    ("b,ann,1,1.005,", "ask: must be a number with at most 2 decimal places"),
    ("b,ann,1,0,", "ask: must be more than 0"),
    ("b,ann,1,,", "ask: is empty, but must be a number with at most 2 decimal places"),
    ("b,ann,1,0.000,", "ask: must be more than 0"),
    ("b,ann,1,1.000,x", "minimum: must be a whole number"),
    ("b,ann,1,any,", "an ask of `any` needs a price range"),
    ("b,ann,-1,1,", "shares: can't be negative"),
    ("b,ann ,1,1,", "holder: can't be empty, or begin or end with a space"),
    ("b,ann,1,1", "a row has a different number of cells than the header"),
  )
  expect complaint("{header}a,ann,100,1,\n{row}\n") == "{reason}, on line 3"
}

test "an id can't run as a formula in a spreadsheet" {
  settlement = settle(book_with("{header}=1+1,ann,5,2,\n"), Terms { budget: 10, seed: 1 })
  expect write_settlement(settlement).lines()[1].starts_with(`"'=1+1",`)
}

test "a stray space of any kind can't turn one holding into two" {
  space = each(" ", "\t", "\u{a0}", "\u{2009}", "\u{3000}")
  holder = each("ann{space}", "{space}ann")
  var book = Book()
  expect read_register("holder,shares\nann,60\n{holder},60\n", edit book) fails SheetError {
    message: "holder: can't be empty, or begin or end with a space, on line 3",
  }
}

test "an id may have spaces inside it, and any letters" {
  var book = Book()
  read_register("holder,shares\nÅsa\u{a0}Lindå,60\n", edit book)
  expect book.holding("Åsa\u{a0}Lindå") == 60
}

test "a difference that nobody can see can't turn one holding into two" {
  (holder, twin) = each(
    ("ann", "ann\u{200b}"),
    ("\u{feff}ann", "ann"),
    ("Jos\u{e9}", "Jose\u{301}"),
    ("Ann Lee", "Ann\u{a0}Lee"),
  )
  var book = Book()
  expect read_register("holder,shares\n{holder},60\n{twin},6000\n", edit book) fails SheetError {
    message: "an earlier holder's id differs only in spacing, hidden characters or how an accent is typed, on line 3",
  }
}

test "a difference that nobody can see can't get one form counted twice" {
  expect complaint("{header}7,ann,50,1,\n7\u{200b},ann,50,1,\n")
    == "an earlier form has the same id, on line 3"
}

fn is_accepted(read_sheet: fn() fails SheetError) -> Bool {
  read_sheet() catch _ { return false }
  true
}

// Each column is there or not, in any order. The row is valid whichever way it's read.
test "a file with holders and shares is the register or the forms, and never both" (seed: Int) {
  names = ["form", "holder", "shares", "ask", "minimum", "name", "asked", "minimums"]
  var rng = random.new(seed), book = Book()
  var columns = names.filter(_ => rng.chance(0.8))
  rng.shuffle(edit columns)
  text = "{columns.join(",")}\n{columns.map(_ => "1").join(",")}\n"

  book.add_holding("1", 1)
  is_forms = is_accepted(() => read_forms(text, edit book))
  is_register = is_accepted(() => read_register(text, edit book))
  expect is_register == (columns.has("holder") and columns.has("shares") and not is_forms)
}

// Every text of up to four of these characters that's an id, and numbers of up to 20 digits.
fn many_ids() -> List<Text> {
  var texts: List<Text> = [""]
  for _ in 0..4 {
    texts = [""] + texts.flat_map(text => "07.-+Ef'".char_list().map(char => "{text}{char}"))
  }

  texts[1..] + List.filled_by(20, zeros => "9" + "0".repeat(zeros)) + ["ann", "True", "e10"]
}

// Returns the cells that are printed for these ids, as forms or as holders.
fn printed_ids(ids: [Text], column: Int) -> List<Text> {
  var book = Book()
  for i, id in ids {
    (form, holder) = if column == 0 { (id, "h{i}") } else { ("f{i}", id) }
    book.add_holding(holder, 1)
    book.add_form(Form { id: form, holder, shares: 1, ask: 1 })
  }

  rows = csv.rows(write_settlement(settle(book, Terms { budget: 1, seed: 1 })), ',')
  rows[1..].map(row => row[column])
}

test "a bare id is never a number that a spreadsheet would change, and every mark can be undone" {
  ids = many_ids()
  for i, cell in printed_ids(ids, column: each(0, 1)) {
    id = ids[i]
    is_shown_as_written = id.to_u64() is some(number) and "{number}" == id and id.size < 12
    if is_shown_as_written or id[0].is_letter() {
      expect cell == id
    } else if id.to_float() is not none {
      expect cell == "'{id}"
    }

    expect csv.unescape_formula(cell) == id
  }
}

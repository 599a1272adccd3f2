# Oversubscribed share buyback

A company offers to spend a fixed sum on its own shares, and holders send in forms that name the
lowest price that they will accept. Often more shares are offered than the sum can buy. This program
finds one purchase price and decides whose shares are bought. It buys small holdings first, cuts the
other offers in proportion, and respects a holder's condition to sell a minimum or nothing.

It's a library written in Stet, with a small command that reads and writes CSV. Read
[Limits](#limits) before you rely on a result.

## Settling a buyback

Run these two commands in this folder. They build the program, and settle an example with a budget
of 10,600. The seed decides a draw, so that anyone can repeat the result.

    stet build src/buyback/main.stet -o tmp/buyback
    tmp/buyback example/register.csv example/forms.csv --budget 10600 --seed 1

The first file is the register, which says who holds what in the columns `holder,shares`. The second
has the forms. A form's `ask` is the lowest price that its holder accepts, and a blank `minimum`
means that it has no condition.

    form,holder,shares,ask,minimum
    1,ann,60,9.50,
    2,bob,75,9.50,
    3,bob,75,10.00,
    4,cy,250,9.75,100
    5,dee,600,10.00,500
    6,eve,400,10.00,400
    7,flo,300,10.50,
    8,gus,200,9.00,

The command prints a row for each form, in the same order, and then the totals on standard error:

    form,holder,priority,minimum,pro_rata,outcome,sold,returned,price,paid
    1,ann,true,,60,accepted,60,0,10.00,600.00
    2,bob,false,,46,accepted,75,0,10.00,750.00
    3,bob,false,,46,accepted,75,0,10.00,750.00
    4,cy,false,100,156,minimum_met,250,0,10.00,2500.00
    5,dee,false,500,375,withdrawn,0,600,,0.00
    6,eve,false,400,250,drawn,400,0,10.00,4000.00
    7,flo,false,,0,above_price,0,300,,0.00
    8,gus,false,,125,accepted,200,0,10.00,2000.00
    bought 1,060 shares at 10.00 for 10600.00, leaving 0.00

Ann's 60 shares go first. Bob holds 150, so his two forms of 75 have no priority. `pro_rata` is a
form's proportional share before any withdrawals. Dee's and Eve's are below their minimums, so both
are withdrawn. That lets the others sell in full, and what remains pays for Eve's minimum.

## The procedure

The prices that the forms ask are the *candidates* for the purchase price, and each form is
*entered* at its ask. A holding is *small* if the register lists fewer than 100 shares for it, and
`--small-below N` changes that number.

1. **Price.** The price is the candidate at which steps 2 to 5 end up buying the most shares, and
   the lowest if several tie. If none buys a share, nothing is bought. A form goes on to those steps
   if it's entered at or below the price, and the budget could pay for its minimum.
2. **Priority.** Holders who offer the whole of a small holding at or below the price go through
   steps 3 to 5 first. Everyone else then goes through them with the money that's left.
3. **Withdrawal.** A form whose proportional share is below its minimum is withdrawn.
4. **Cut.** The money is shared among the other forms, in proportion to their shares.
5. **Draw.** If money remains, the withdrawn forms are taken in the order of the draw, and each
   sells its minimum if that still fits. Those that do then share the rest, in proportion to their
   unsold shares.

The seed shuffles the holders who sent forms that aren't out of range or void. A holder's forms go
together, earlier id first, and numbers in an id go by their value, so `f9` is before `f10`. That is
the order of the draw, and it's the same at every price. A cut follows it too, carrying each
fraction of a share to the next form, so a holder gains nothing from rounding by sending more forms.

Each form ends with one of these outcomes. The last two only occur with the options below.

| Outcome | The form |
|-|-|
| `accepted` | has no minimum, and sold at least its proportional share, which may round to 0 |
| `minimum_met` | had a proportional share that met its minimum |
| `withdrawn` | had a proportional share below its minimum, and sold nothing |
| `drawn` | was withdrawn, and the draw brought it back |
| `above_price` | asked more than the purchase price |
| `unaffordable` | has a minimum that the whole budget couldn't pay for, or nothing could be bought at all |
| `out_of_range` | asked more than the highest announced price, whether or not anything was bought |
| `void` | would have no shares left after `--trim`, or fewer than its minimum, whatever it asked |

NOTES.md lists the rules that must always hold, and a few finer points.

## The command's options

### A price range

A company may announce its prices beforehand. Adding `--lowest 9.00 --highest 11.00 --step 0.25` to
the command announces 9.00, 9.25 and so on up to 11.00. The step is 0.01 unless it's given, and
equal ends make a fixed-price tender. All three are amounts above 0. It's a bad command line to give
one end alone, a step without the ends, or a highest that isn't the lowest plus zero or more whole
steps.

- A form is entered at the lowest announced price that's at or above its ask. That price then stands
  for its ask in every rule, priority included.
- The ask may be `any`, in lower case, which is entered at the lowest announced price. With no range
  it's bad input, as a blank ask always is.
- A form that asks more than the highest price is `out_of_range`, and all its shares are returned.
  It's still checked, and counts towards what its holder may offer. Otherwise the other forms are
  answered as if it had never been sent.

### Trimming

If a holder's forms add up to more than they hold, the run normally stops. With `--trim`, the excess
is taken off those forms before the procedure starts, and the rows gain a last column, `trimmed`. In
this example Ann holds 500, and offers 300 at 10.50, 300 at 9.00 and 200 at 11.00:

    tmp/buyback example/trim/register.csv example/trim/forms.csv --budget 10000 --seed 1 --trim

It prints:

    form,holder,priority,minimum,pro_rata,outcome,sold,returned,price,paid,trimmed
    1,ann,false,,200,accepted,200,0,10.50,2100.00,100
    2,ann,false,,300,accepted,300,0,10.50,3150.00,0
    3,ann,false,,0,void,0,0,,0.00,200
    bought 500 shares at 10.50 for 5250.00, leaving 4750.00

- A holder's forms keep their shares lowest ask first, going by what each form really asked, with
  `any` lowest. So the excess comes off the highest ask.
- Among equal asks the earlier id goes first, as in the draw, so the file's order never matters.
- A trimmed form counts as a form for the shares that it has left, here and in the report. Trimmed
  shares were never offered, so they aren't in `returned`.
- **A minimum isn't lowered.** A form that would keep fewer shares than its minimum keeps none, and
  those shares pass to its holder's next forms.
- A form with no shares left is `void`, with all its shares in `trimmed`. The other rows and the
  report are as if it had never been sent.
- A form is checked as it was written, so any other bad input still stops the run, even on a form
  that would be void.

### The report

With `--report`, the command prints what each candidate would buy, in place of the forms' rows. The
totals on standard error stay the same.

    tmp/buyback example/register.csv example/forms.csv --budget 10600 --seed 1 --report

It prints a row for each price at which some form is entered, lowest first:

    price,offered,bought,cost,factor,chosen
    9.00,200,200,1800.00,100.0000,false
    9.50,335,335,3182.50,100.0000,false
    9.75,585,585,5703.75,100.0000,false
    10.00,1660,1060,10600.00,100.0000,true
    10.50,1960,960,10080.00,100.0000,false

| Column | What it has |
|-|-|
| `offered` | The shares on all forms entered at or below the price, whether or not they could sell |
| `bought`, `cost` | The shares and money that settling at that price would come to, with the same seed |
| `factor` | The percentage of their shares that the `accepted` and `minimum_met` forms without priority would sell, rounded down. It's blank if there are no such forms |
| `chosen` | Whether it's the purchase price |

## The command's input and output

Columns are found by name. A holder's rows in the register add up. The register may have other
columns, but is refused if it has all five of a forms file's. A file may begin with a byte-order
mark and end its lines with CRLF. The output has no byte-order mark, and its lines end with LF.

An amount of money has up to two decimal places, in a file or in an option. More are refused even if
they're zeros, since `1.000` may have meant a thousand.

One bad row stops the run, and the message names its line. A form is bad if it offers no shares, or
fewer than its minimum, or if its holder isn't in the register or its id is already used. An id
can't be empty, or look the same as a different one, which it does if they differ only in hidden
characters, in spacing or in how an accent is typed.

The exit code is 1 for bad input, 2 for a bad command line, and 3 if output was lost. An option that
takes a value and is given twice is a bad command line, even if the values agree.

### Ids in a spreadsheet

A form's or a holder's id is printed with a `'` before it if a spreadsheet would change it as a
number, or run it as a formula. The library's ids stay as they were written.

- An id is marked if it has a digit, doesn't start with a letter, and is made only of digits,
  spaces, `E`, `e` and the signs `+ - . , / : % $ ( )`. The exception is a whole number of up to 11
  digits with no leading zero. So `123456789012`, `007`, `1E5` and `3-4` are marked, and `12`,
  `ann`, `f10` and `E5` aren't.
- An id that could run as a formula, such as `=1+1`, `@ann` or `-ann`, is marked too. A formula that
  follows a comma or a semicolon inside an id gets a `'` there.
- An id that already looks marked, such as `'007`, gets a second `'`. One such as `'tis` doesn't.
- A number in another column is marked if it has more than 15 significant digits.

**A program that reads the rows** has to parse them as CSV, since a row with a mark has all its
cells in quotes, and then remove the mark. If none of your ids starts with `'` or has a comma, a
semicolon, a tab or a line break, just drop a leading `'`. Otherwise go by position, since the rows
are in the order of the forms, or in Stet call `csv.unescape_formula`. The command doesn't remove
marks from its own input, so there `'007` and `007` are different ids.

## The library

Add it to a project with `stet add DIR registrar/buyback`, where DIR is this folder and `registrar`
is any scope that you like. Fill a `Book` (src/book.stet), and pass it to `settle` (buyback.stet).
The book refuses a bad form with a `Refusal` and stays as it was, so a caller can set that form
aside and go on. But putting a value in a field whose type rules it out, such as an ask of 0 or an
empty id, is a panic. So convert outside data with `Price.of`, `Id.of`, `Shares.of` and `Budget.of`,
which return none for such a value.

```stet
import registrar/buyback { Book, Form, Terms, settle }

fn main() {
  var book = Book()
  book.add_holding("ann", 60)
  book.add_holding("bob", 500)
  book.add_form(Form { id: "1", holder: "ann", shares: 60, ask: 9.50 })
  book.add_form(Form { id: "2", holder: "bob", shares: 400, ask: 10, minimum: 100 })

  // Ann sells 60 shares for 600.00, and Bob 140 for 1400.00.
  for line in settle(book, Terms { budget: 2000, seed: 1 }).lines {
    Console.print("{line.form.holder} sells {line.sold} for {line.paid}")
  }
}
```

For a range, start the book with `Book.with_range`. `PriceRange.of` is the only way to make one, and
returns none if the ends and the step don't agree. A form's `ask` is optional, and none means `any`,
which a book with no range refuses. Each line of a settlement still has what its form really asked.
`report` takes the same arguments as `settle`, and returns the report's rows.

```stet
import registrar/buyback { Book, Form, PriceRange, Terms, report }

fn main() {
  range = PriceRange.of(9, 11, step: 0.25) else panic("11 is eight steps above 9")
  var book = Book.with_range(range)
  book.add_holding("ann", 400)
  book.add_form(Form { id: "1", holder: "ann", shares: 400, ask: none })

  // This prints "9.00 buys 100 of 400".
  for row in report(book, Terms { budget: 900, seed: 1 }) {
    Console.print("{row.price} buys {row.bought} of {row.offered}")
  }
}
```

To trim, start the book with `Book(trims: true)` or `Book.with_range(range, trims: true)`. It then
takes forms for more than is held, and `settle` and `report` trim them against the whole holding.
Each line has its `form` as it was written, and the number of shares `trimmed`.

You can state your own claims in the library's terms, which src/rules/buyback.stet and
src/rules/lines.stet list. A test can use them too, if it says `claim` in place of `expect`.

```stet
import registrar/buyback { Book, Settlement, Terms, settle, stands, takes_part }

pub fn settle_with_claims(book: Book, terms: Terms) -> Settlement {
  claim every line in result.lines { if not takes_part(line) { line.sold == 0 } }
  claim every line in result.lines { if stands(line) { line.sold >= line.pro_rata } }

  settle(book, terms)
}
```

## Limits

### Mistakes in the files that aren't caught

- Register rows that are pasted twice add up, so those holdings are doubled.
- Ids are compared exactly. `Ann` and `ann` are different holders, and so are ids that differ in
  punctuation, such as `O'Neil` and `O’Neil`, or in look-alike letters from different alphabets. A
  holding of 120 that's listed as 60 under each gets priority twice. Linking them is the register's
  job.
- Ids that a spreadsheet has already changed may merge or split holders. Two accounts that were both
  saved as `1.20816E+11` are one holder, while `00123` and `123` are two.
- A file needn't end with a line break, so one that was cut short may go unnoticed. If it ends
  inside its last number, a minimum of 400 can become 4.
- With `--trim`, a corrected form doesn't replace the first. If Ann offers all her shares at 9.00,
  and then again at 11.00, the second form is void and the first still stands. Remove the old form.
- With `--trim`, a register that's wrong doesn't stop the run. If it lists 50 shares in place of
  500, the form is trimmed to 50 and may get priority. Only the `trimmed` column shows it.

### Results that may surprise you

- The order of the draw decides which minimums fit, so the seed can move the price, and one seed may
  spend much less than another. Choose it after the forms are in, since someone who knows it can
  work out the order.
- Adding or removing a holder's form can make a new draw, even if that form is above the price.
- With no range the price has no ceiling, so a much higher ask wins if it buys even one more share.
- The price can come from a form that sells nothing, if the others end up selling more at that
  price.

### What the marks for spreadsheets miss

An id with other letters or signs isn't marked, though a spreadsheet may read `MAR12` as a date,
`£5` as money and `true` as `TRUE`. A few harmless ids are marked, such as `12E`. Excel, LibreOffice
and Numbers show the mark as part of the cell.

### Size and speed

The register's total of shares has to fit in 63 bits, and so does each amount of money in cents.

A million forms usually take about 4 seconds and up to 800 MB. With no minimums, that's so however
many different asks they have. A range adds nothing to that, however wide it is. Trimming adds up to
about 2 seconds and 150 MB.

A book is much slower if it has many forms with a minimum, and also many asks at which it's
oversubscribed and yet withdrawals leave money unspent. Very large all-or-nothing offers can cause
that. Each such ask takes about 10 nanoseconds for each form with a minimum. These times were
measured on a million forms, with such an offer at every ask:

| Different asks | Forms with a minimum | Seconds |
|-:|-:|-:|
| 300 | one in ten | 4 |
| 300 | all | 6 |
| 10,000 | one in ten | 9 |
| 10,000 | all | 110 |
| 100,000 | one in five | 93 |

A report counts every candidate, including those that the search for the price can skip. So it pays
that cost at each oversubscribed one, whether or not money is left unspent. With one form in ten
conditional, a million forms and their report took 6 seconds at 300 prices, and 12 at 10,000. At
about 600,000 prices it was stopped after five minutes.

## What's proved, and what's tested

`stet prove --thorough` checks the proofs, and `stet test --thorough --scripts` runs the tests.

### Proved

These hold for every book and terms for which `settle` and `report` return. In a book that trims,
the points from Price on are about the forms that aren't void, and the shares that those have left.

- **Forms.** Each is answered once, in the book's order, and its shares sold, returned and trimmed
  add up to those written on it. A conditional offer sells at least its written minimum, or nothing.
  Nobody sells more than they hold.
- **Trimming.** A holder's forms keep their shares lowest ask first, and then earlier id. A form is
  void exactly when what's left of the holding is nothing, or less than its minimum. Every other
  form keeps at least its minimum. Leaving aside void forms that have a minimum, a holder loses
  exactly what they offered beyond their holding. The forms that aren't void and the report come out
  as they would from only the shares that are left. If nobody offers too much, choosing to trim
  changes neither the settlement nor the report.
- **Void.** Removing a void form changes no other form's answer, nor the price, nor the report.
- **Money.** Every seller is paid the same price for each share, at or above what they really
  asked, and the total is within the budget. The money that's left couldn't buy anything more at
  that price without breaking a minimum, though a different draw might have spent more.
- **Price.** It's one of the candidates. With the same seed, no other candidate would have bought
  more shares, and no lower one as many. There's a price exactly when some candidate buys a share.
- **Range.** A form is entered at the lowest announced price that it would accept, and the price
  paid is always an announced one.
- **Priority.** It goes to exactly the forms that step 2 describes, so a large holding never has it,
  however it's split among forms. A holding is what the register lists under one id. If the budget
  covers all the forms with priority, each one is bought in full. The other forms only get money
  that those with priority couldn't use.
- **Withdrawal.** `pro_rata` is the form's exact proportional share, rounded down. It's worked out
  separately for the forms with priority and for the others, as are the cut and the draw. A form is
  withdrawn exactly when that's below its minimum, so never if it has no minimum.
- **Cut.** The forms that aren't withdrawn share the money in proportion, each to within one share,
  and none sells less than its `pro_rata`. A holder's total on those forms is also within one share
  of its proportion, however many forms there are.
- **Draw.** A withdrawn form comes back exactly when its minimum fits in what the cut and the
  earlier winners left. The winners share the rest in proportion, each to within one share. A
  holder's forms are together in the order of the draw, earlier id first.
- **Outcomes.** Each form's outcome means what the table above says.
- **Order.** Two books with the same range, holdings and forms get the same price, the same answer
  to each form and the same report, in whatever order they were filled.
- **Out of range.** Adding or removing a form that's out of range changes neither the price, nor the
  report, nor another form's answer. The one exception is that it can change what's trimmed from
  another form that's out of range.
- **Report.** It has one row for each candidate, lowest first. `offered` is as the table above says,
  and `bought`, `cost` and `factor` are those of really settling at that price. The chosen row is
  the purchase price's, and is exactly what's bought and spent. No row buys more, and no lower one
  as many.

These are proved of filling a book (src/book.stet and src/price_range.stet):

- A holder's rows add up. Unless the book trims, their forms never add up to more than they hold.
- No two holders, and no two forms, have ids that look the same.
- A form is refused exactly when it offers nothing, offers less than its minimum, asks `any` with no
  range, is from someone who isn't in the register, would exceed the holding in a book that doesn't
  trim, or has an id that looks like an earlier form's.
- A holding is refused exactly when its id looks like another holder's, or the register's total
  wouldn't fit in 63 bits.
- A refusal changes nothing.
- A range is refused exactly when its highest price isn't its lowest plus zero or more whole steps.

### Only tested

- **The shuffle.** The proofs take the order of the holders as the seed gives it. That each holder
  has the same chance, however many forms they send, and that a seed keeps its order from one
  version to the next, are tested.
- **A book before and after a split.** The proof above limits a holder's rounding to less than one
  share. Tests on thousands of random books that don't trim show more: splitting a form with no
  minimum changes neither the price nor any holder's total. Nor does splitting a minimum among the
  pieces, as long as the price stays and each piece has the whole form's outcome. Otherwise the
  pieces are a different offer, since some can sell without the rest, and they may sell more or
  less. With trimming, a split can change which forms lose shares, and so what sells.
- **Ids that look the same.** The proofs take it as given which ids those are. That's tried with
  every Unicode character.
- **The order of ids.** The proofs take it as given which of two ids is later, for trimming, the
  draw and the cut. That's tried on examples and on random numbers.
- **The command.** What it prints is compared with the library on random books, and it's run on a
  million forms in two orders. That a forms file is refused as the register is tried on random
  headings. Reading `any` and the range's options, and printing the report, are tried on examples.
  So is `--trim`, which is also compared with a corrected file of a million forms. Extra decimal
  places and repeated options are tried wherever they can occur. The marks on ids are tried on
  thousands of ids, but not in a real spreadsheet.
- **Refusals and totals.** Examples check which `Refusal` the book gives, and what `bought` and
  `spent` add up to.
- **What a caller can import.** Another project uses every public name (test/names.sh), and tries
  the terms of src/rules/lines.stet on examples (test/terms.sh). src/proofs/caller.stet proves a few
  claims with them, and slow/caller.sh, which is run by hand, does that from another project.

Whole settlements and reports are also compared with a slow model, which shares no code with the
claims.

### Checked as the program runs

The program checks that ids have no stray spaces, that prices and steps are above 0, and that shares
and budgets aren't negative. It checks for overflow too, so it isn't proved that `settle` and
`report` always return. The tests try budgets, asks, ranges, holdings and minimums of every
magnitude up to 63 bits.

## Finding your way in the code

Start with buyback.stet. A caller can use whatever is `pub` there or in the parts that it lists.
`settle` trims the book into a *tender* (src/tender.stet), finds the price and answers each form
that was kept (src/settling.stet and src/buying.stet), and makes a line for each form as it was
written (src/written.stet). The report comes from src/reporting.stet, and the command is in
src/buyback/.

A claim about one call is at the top of its function. The lemmas are in src/proofs/, and so are the
claims that compare two settlements or reports. A module with many terms for its claims defines them
in src/rules/, and the other terms are beside the code or the proofs that use them. The slow model
is in src/model.tests.

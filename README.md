# Oversubscribed share buyback

A company offers to spend a fixed sum on its own shares, and holders name the lowest price that they
will accept. This library finds one purchase price and decides whose shares are bought, with
priority for small holders and offers conditional on a minimum. The company may announce a range of
prices beforehand, and get a report of what each price would buy. Forms that offer more than is held
can be trimmed. A small command drives it.

## The command

    stet build src/buyback/main.stet -o tmp/buyback
    tmp/buyback example/register.csv example/forms.csv --budget 10600 --seed 1

The register has the columns `holder,shares`, and a holder's rows add up. It may have others, but is
refused if it has all five of a forms file's. The forms look like this, where a blank minimum means
no condition. Amounts of money have up to two decimal places, here and in the options. More are
refused even if they're zeros, since `1.000` may have meant a thousand.

    form,holder,shares,ask,minimum
    1,ann,60,9.50,
    2,bob,75,9.50,
    3,bob,75,10.00,
    4,cy,250,9.75,100
    5,dee,600,10.00,500
    6,eve,400,10.00,400
    7,flo,300,10.50,
    8,gus,200,9.00,

It prints a row for each form, in the same order, and then the totals on standard error:

    form,holder,priority,minimum,pro_rata,outcome,sold,returned,price,paid
    1,ann,true,,60,accepted,60,0,10.00,600.00
    2,bob,false,,46,accepted,75,0,10.00,750.00
    3,bob,false,,46,accepted,75,0,10.00,750.00
    4,cy,false,100,156,minimum_met,250,0,10.00,2500.00
    5,dee,false,500,375,withdrawn,0,600,,0.00
    6,eve,false,400,250,drawn,400,0,10.00,4000.00
    7,flo,false,,0,above_price,0,300,,0.00
    8,gus,false,,125,accepted,200,0,10.00,2000.00
    bought 1,060 shares at 10.00 for 10600.00, leaving 0.00

Ann's 60 shares go first. Bob holds 150, so his two forms of 75 have no priority. `pro_rata` is a
form's proportional share before any withdrawals. Dee's and Eve's are below their minimums, so both
are withdrawn. That lets the others sell in full, and what remains pays for Eve's minimum.

| Outcome | The form |
|-|-|
| `accepted` | has no minimum, and sold at least its proportional share, which may round to 0 |
| `minimum_met` | had a proportional share that met its minimum |
| `withdrawn` | had a proportional share below its minimum, and sold nothing |
| `drawn` | was withdrawn, and the draw brought it back |
| `above_price` | asked more than the purchase price |
| `unaffordable` | has a minimum that the whole budget couldn't pay for, or nothing could be bought at all |
| `out_of_range` | asked more than the highest announced price, whether or not anything was bought |
| `void` | would have no shares left after `--trim`, or fewer than its minimum, whatever it asked |

A holding is small if it has fewer than 100 shares, which `--small-below N` changes. One bad row,
such as a form for more than its holder has (without `--trim`), stops the run and names the line.
The exit code is 1 for bad input, 2 for a bad command line, and 3 if output was lost. An option that
takes a value and is given twice is a bad command line, even if the values agree.

Two mistakes in the files aren't caught:

- `Ann` and `ann` are different holders, and so are names with look-alike letters from different
  alphabets. A holding of 120 that's listed as 60 under each gets priority twice. Linking them is
  the register's job.
- A file needn't end with a line break, so one that was cut short may go unnoticed. If it ends
  inside its last number, a minimum of 400 can become 4.

### Ids in a spreadsheet

A form's or a holder's id is printed with a `'` before it if a spreadsheet would change it as a
number, or run it as a formula. The library's ids stay as they were written.

- **Numbers.** An id is marked if it has a digit, doesn't start with a letter, and is made only of
  digits, spaces, `E`, `e` and the signs `+ - . , / : % $ ( )`. The exception is a whole number of
  up to 11 digits with no leading zero. So `123456789012`, `007`, `1E5` and `3-4` are marked, and
  `12`, `ann`, `f10` and `E5` aren't.
- **Formulas.** So is an id such as `=1+1`, `@ann` or `-ann`. A formula that follows a comma or a
  semicolon inside an id gets a `'` there.
- An id that already looks marked, such as `'007`, gets a second `'`. One such as `'tis` doesn't.
- A number in another column is marked if it has more than 15 significant digits.

The rule has limits. An id with other letters or signs isn't marked, though a spreadsheet may read
`MAR12` as a date, `£5` as money and `true` as `TRUE`. A few harmless ids are, such as `12E`. Excel,
LibreOffice and Numbers show the mark as part of the cell. Nothing can restore an id that a
spreadsheet changed before the files were read.

**A program that reads the rows** has to parse them as CSV, since a row with a mark has all its
cells in quotes, and then remove the mark. If none of your ids starts with `'` or has a comma, a
semicolon, a tab or a line break, just drop a leading `'`. Otherwise go by position, since the rows
are in the order of the forms, or in Stet call `csv.unescape_formula`. The command doesn't remove
marks from its own input, so there `'007` and `007` are different ids.

### A price range

`--lowest 9.00 --highest 11.00 --step 0.25` announces the prices 9.00, 9.25 and so on up to 11.00.
The step is 0.01 unless it's given, and equal ends make a fixed-price tender. All three are amounts
above 0. It's a bad command line to give one end alone, a step without the ends, or a highest that
isn't the lowest plus zero or more whole steps.

- A form is entered at the lowest announced price that's at or above its ask. That price then stands
  for its ask in every rule, priority included.
- The ask may be `any`, in lower case, which is entered at the lowest announced price. With no range
  it's bad input, as a blank ask always is.
- A form that asks more than the highest price is `out_of_range`, and all its shares are returned.
  It's still checked, and counts towards what its holder may offer. Otherwise the other forms are
  answered as if it had never been sent.

### Trimming

With `--trim`, if a holder's forms add up to more than they hold, the excess is taken off those
forms. The rows gain a last column, `trimmed`. Here Ann holds 500, and offers 300 at 10.50, 300 at
9.00 and 200 at 11.00:

    form,holder,priority,minimum,pro_rata,outcome,sold,returned,price,paid,trimmed
    1,ann,false,,200,accepted,200,0,10.50,2100.00,100
    2,ann,false,,300,accepted,300,0,10.50,3150.00,0
    3,ann,false,,0,void,0,0,,0.00,200

- A holder's forms keep their shares lowest ask first, going by what each form really asked, with
  `any` lowest. So the excess comes off the highest ask.
- Among equal asks the earlier form goes first. **That goes by the form's id,** so that the file's
  order never matters. Numbers in an id go by their value, so `f9` is earlier than `f10`.
- A trimmed form counts as a form for the shares that it has left, here and in the report. Trimmed
  shares were never offered, so they aren't in `returned`.
- **A minimum isn't lowered.** A form that would keep fewer shares than its minimum keeps none, and
  those shares pass to its holder's next forms.
- A form with no shares left is `void`, with all its shares in `trimmed`. The other rows and the
  report are as if it had never been sent.
- Any other bad input still stops the run, even on a form that would be void.

### The report

`--report` prints this in place of the forms' rows, with or without a range. The totals on standard
error stay the same. For the example above, it's:

    price,offered,bought,cost,factor,chosen
    9.00,200,200,1800.00,100.0000,false
    9.50,335,335,3182.50,100.0000,false
    9.75,585,585,5703.75,100.0000,false
    10.00,1660,1060,10600.00,100.0000,true
    10.50,1960,960,10080.00,100.0000,false

There's a row for each candidate, which is a price at which some form is entered. With no range, a
form is entered at its ask.

| Column | What it has |
|-|-|
| `offered` | The shares on all forms entered at or below the price, whether or not they could sell |
| `bought`, `cost` | The shares and money that settling at that price would come to, with the same seed |
| `factor` | The percentage of their shares that the `accepted` and `minimum_met` forms without priority would sell, rounded down. It's blank if there are no such forms |
| `chosen` | Whether it's the purchase price |

## The library

Add it to a project with `stet add DIR registrar/buyback`, where DIR is this folder and `registrar`
is any scope that you like. Fill a `Book` (src/book.stet), and pass it to `settle` (buyback.stet).
The book refuses a bad form with a `Refusal` and stays as it was, so a caller can set that form
aside and go on. But putting a value in a field whose type rules it out, such as an ask of 0 or an
empty id, is a panic. So convert outside data with `Price.of`, `Id.of`, `Shares.of` and `Budget.of`,
which return none for such a value.

```stet
import registrar/buyback { Book, Form, Terms, settle }

fn main() {
  var book = Book()
  book.add_holding("ann", 60)
  book.add_holding("bob", 500)
  book.add_form(Form { id: "1", holder: "ann", shares: 60, ask: 9.50 })
  book.add_form(Form { id: "2", holder: "bob", shares: 400, ask: 10, minimum: 100 })

  // Ann sells 60 shares for 600.00, and Bob 140 for 1400.00.
  for line in settle(book, Terms { budget: 2000, seed: 1 }).lines {
    Console.print("{line.form.holder} sells {line.sold} for {line.paid}")
  }
}
```

For a range, start the book with `Book.with_range`. `PriceRange.of` is the only way to make one, and
returns none if the ends and the step don't agree. A form's `ask` is optional, and none means `any`,
which a book with no range refuses. Each line of a settlement still has what its form really asked.
`report` takes the same arguments as `settle`, and returns the report's rows.

```stet
range = PriceRange.of(9, 11, step: 0.25) else panic("11 is eight steps above 9")
var book = Book.with_range(range)
book.add_holding("ann", 400)
book.add_form(Form { id: "1", holder: "ann", shares: 400, ask: none })

// 9.00 buys 100 of 400.
for row in report(book, Terms { budget: 900, seed: 1 }) {
  Console.print("{row.price} buys {row.bought} of {row.offered}")
}
```

To trim, start the book with `Book(trims: true)` or `Book.with_range(range, trims: true)`. It then
takes forms for more than is held, and `settle` and `report` trim them against the whole holding.
Each line has its `form` as it was written, and the number of shares `trimmed`.

## The procedure

Any trimming comes first, and the steps only see the shares that are left.

1. **Price.** It's the candidate at which steps 2 to 5 end up buying the most shares, and the lowest
   if several tie. If none buys a share, nothing is bought. A form goes on to those steps if it's
   entered at or below the price, and the budget could pay for its minimum.
2. **Priority.** Holders who offer the whole of a small holding at or below the price go through
   steps 3 to 5 first. Everyone else then goes through them with the money that's left.
3. **Withdrawal.** A form whose proportional share is below its minimum is withdrawn.
4. **Cut.** The money is shared among the other forms, in proportion to their shares.
5. **Draw.** If money remains, the withdrawn forms are taken in the order of the draw, and each
   sells its minimum if that still fits. Those that do then share the rest, in proportion to their
   unsold shares.

The seed shuffles the holders who sent forms that aren't out of range or void, and a holder's forms
go together, earlier id first as in trimming, so 9 is before 10. That is the order of the draw. A
cut follows it too, carrying each fraction of a share to the next form, so a holder gains nothing
from rounding by sending more forms.

The order is the same at every price. It decides which minimums fit, and so **the seed can move the
price.** Choose the seed after the forms are in, since someone who knows it can work out the order.

With no range the price has no ceiling, so a much higher ask wins if it buys even one more share.
With or without one, the price can come from a form that sells nothing, if the others end up selling
more at that price. NOTES.md has the choices that the spec left open.

## Speed

A million forms usually take about 4 seconds and up to 800 MB. With no minimums, that's so however
many different asks they have. A range adds nothing to that, however wide it is. Trimming adds up to
about 2 seconds and 150 MB.

A book is much slower if it has many forms with a minimum, and also many asks at which it's
oversubscribed and yet withdrawals leave money unspent. Very large all-or-nothing offers can cause
that. Each such ask takes about 10 nanoseconds for each form with a minimum. These times were
measured on a million forms, with such an offer at every ask:

| Different asks | Forms with a minimum | Seconds |
|-:|-:|-:|
| 300 | one in ten | 4 |
| 300 | all | 6 |
| 10,000 | one in ten | 9 |
| 10,000 | all | 110 |
| 100,000 | one in five | 93 |

A report counts every candidate, including those that the search for the price can skip. So it pays
that cost at each oversubscribed one, whether or not money is left unspent. With one form in ten
conditional, a million forms and their report took 6 seconds at 300 prices, and 12 at 10,000. At
about 600,000 prices it was stopped after five minutes.

## What's proved, and what's tested

These are proved for every book and terms for which `settle` and `report` return. The claims are in
buyback.stet and src/proofs/, and the terms that they use are defined in src/rules/.

In a book that trims, the points from Price on are about the forms that aren't void, and the shares
that those have left.

- **Forms.** Each is answered once, in the book's order, and its shares sold, returned and trimmed
  add up to those written on it. A conditional offer sells at least its written minimum, or nothing.
  Nobody sells more than they hold.
- **Trimming.** A holder's forms keep their shares lowest ask first, and then earlier id. A form is
  void exactly when what's left of the holding is nothing, or less than its minimum. Every other
  form keeps at least its minimum. Leaving aside void forms that have a minimum, a holder loses
  exactly what they offered beyond their holding. The forms that aren't void and the report come out
  as they would from only the shares that are left. If nobody offers too much, choosing to trim
  changes neither the settlement nor the report.
- **Void.** Removing a void form changes no other form's answer, nor the price, nor the report.
- **Money.** Every seller is paid the same price for each share, at or above what they really
  asked, and the total is within the budget. The money that's left couldn't buy anything more at
  that price without breaking a minimum, though a different draw might have spent more.
- **Price.** It's one of the candidates. With the same seed, no other candidate would have bought
  more shares, and no lower one as many. There's a price exactly when some candidate buys a share.
- **Range.** A form is entered at the lowest announced price that it would accept, and the price
  paid is always an announced one.
- **Priority.** It goes to exactly the forms that step 2 describes, so a large holding never has it,
  however it's split among forms. A holding is what the register lists under one id. If the budget
  covers all the forms with priority, each one is bought in full. The other forms only get money
  that those with priority couldn't use.
- **Withdrawal.** `pro_rata` is the form's exact proportional share, rounded down. It's worked out
  separately for the forms with priority and for the others, as are the cut and the draw. A form is
  withdrawn exactly when that's below its minimum, so never if it has no minimum.
- **Cut.** The forms that aren't withdrawn share the money in proportion, each to within one share,
  and none sells less than its `pro_rata`. A holder's total on those forms is also within one share
  of its proportion, however many forms there are.
- **Draw.** A withdrawn form comes back exactly when its minimum fits in what the cut and the
  earlier winners left. The winners share the rest in proportion, each to within one share. A
  holder's forms are together in the order of the draw, earlier id first.
- **Outcomes.** Each form's outcome means what the table above says.
- **Order.** Two books with the same range, holdings and forms get the same price, the same answer
  to each form and the same report, in whatever order they were filled.
- **Out of range.** Adding or removing a form that's out of range changes neither the price, nor the
  report, nor another form's answer. The one exception is that it can change what's trimmed from
  another form that's out of range.
- **Report.** It has one row for each candidate, lowest first. `offered` is as the table above says,
  and `bought`, `cost` and `factor` are those of really settling at that price. The chosen row is
  the purchase price's, and is exactly what's bought and spent. No row buys more, and no lower one
  as many.

These are proved of filling a book (src/book.stet and src/price_range.stet):

- A holder's rows add up. Unless the book trims, their forms never add up to more than they hold.
- No two holders, and no two forms, have ids that look the same.
- A form is refused exactly when it offers nothing, offers less than its minimum, asks `any` with no
  range, is from someone who isn't in the register, would exceed the holding in a book that doesn't
  trim, or has an id that looks like an earlier form's.
- A holding is refused exactly when its id looks like another holder's, or the register's total
  wouldn't fit in 63 bits.
- A refusal changes nothing.
- A range is refused exactly when its highest price isn't its lowest plus zero or more whole steps.

Only tested:

- **The shuffle.** The proofs take the order of the holders as the seed gives it. That each holder
  has the same chance, however many forms they send, and that a seed keeps its order from one
  version to the next, are tested.
- **A book before and after a split.** The proof above limits a holder's rounding to less than one
  share. Tests on thousands of random books that don't trim show more: splitting a form with no
  minimum changes neither the price nor any holder's total. Nor does splitting a minimum among the
  pieces, as long as the price stays and each piece has the whole form's outcome. Otherwise the
  pieces are a different offer, since some can sell without the rest, and they may sell more or
  less. With trimming, a split can change which forms lose shares, and so what sells.
- **Which ids look the same:** those that differ only in hidden characters, spacing or how an accent
  is typed. That's tried with every Unicode character.
- **Which of two ids is later,** for trimming, the draw and the cut. The proofs take that order as
  given.
- **The command,** including the CSV, against the library on random books, and on a million forms in
  two orders. That a forms file is refused as the register is tried on random headings. Reading
  `any` and the range's options, and printing the report, are tried on examples. So is `--trim`,
  which is also compared with a corrected file of a million forms. Extra decimal places and repeated
  options are tried wherever they can occur. The marks on ids are tried on thousands of ids, but not
  in a real spreadsheet.
- Which `Refusal` the book gives, and the totals from `bought` and `spent`.

Whole settlements and reports are also compared with a slow model, which shares no code with the
claims.

Checked at run time: that ids have no stray spaces, prices and steps are above 0, and shares and
budgets aren't negative. Overflow is too, so it isn't proved that `settle` and `report` always
return. The tests try budgets, asks, ranges, holdings and minimums of every magnitude up to 63 bits.

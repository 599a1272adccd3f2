#!/bin/sh
# Adds the library to a new project, as README.md tells a user to, and settles a buyback there.
set -eu
library="$PWD"
scratch="$(mktemp -d)"
trap 'rm -rf "$scratch"' EXIT

stet new "$scratch/caller" tool empty
cd "$scratch/caller"
stet add "$library" registrar/buyback

cat > src/main.stet <<'END'
import registrar/buyback { Book, Form, Price, PriceRange, Terms, report, settle }

fn main() {
  var book = Book()
  book.add_holding("ann", 60)
  book.add_holding("bob", 500)
  book.add_form(Form { id: "1", holder: "ann", shares: 60, ask: 9.50 })
  book.add_form(Form { id: "2", holder: "bob", shares: 400, ask: 10, minimum: 100 })
  book.add_form(Form { id: "3", holder: "bob", shares: 101, ask: 10 }) catch refusal {
    Console.print("refused: {refusal.message}")
  }

  if Price.of(0) is none { Console.print("0 is no price") }
  for line in settle(book, Terms { budget: 2000, seed: 1 }).lines {
    Console.print("{line.form.holder} sells {line.sold} for {line.paid}: {line.outcome}")
  }

  if PriceRange.of(9, 11, step: 0.30) is none { Console.print("0.30 is no step from 9 to 11") }
  range = PriceRange.of(9, 11, step: 0.25) else panic("11 is eight steps above 9")
  book = Book.with_range(range)
  book.add_holding("ann", 400)
  book.add_form(Form { id: "1", holder: "ann", shares: 400, ask: none })
  for row in report(book, Terms { budget: 900, seed: 1 }) {
    Console.print("{row.price} buys {row.bought} of {row.offered}")
  }

  book = Book(trims: true)
  book.add_holding("ann", 500)
  book.add_form(Form { id: "1", holder: "ann", shares: 600, ask: 10 })
  for line in settle(book, Terms { budget: 10_000, seed: 1 }).lines {
    Console.print("{line.sold} of {line.form.shares} are sold, and {line.trimmed} trimmed")
  }
}
END

stet build --dev -o ../settle
../settle > ../out
diff - ../out <<'END'
refused: the holder's forms offer more shares than they hold
0 is no price
ann sells 60 for 600.00: accepted
bob sells 140 for 1400.00: minimum_met
0.30 is no step from 9 to 11
9.00 buys 100 of 400
500 of 600 are sold, and 100 trimmed
END

// How an amount of money may be written, on the command line or as an ask. The limits on its value,
// and their messages, come from the library's types.
import buyback { Money, Price }
import cli
import csv
import format { Levels, Reader, Rule }
import json { Json }

const digits = ascii_set("0123456789")

// A Decimal's own readers allow extra zeros. But whoever writes 1.000 may well mean a thousand.
fn has_extra_places(written: Str) -> Bool {
  (_, fraction) = written.cut('.')
  (fraction else "").skip(0, digits) > Money.places
}

// An option that's a `Budget` or a `Price`, and is refused if it has extra places.
pub data Amount<T: Owned> { value: T }

pub Amount<T: cli.Cli + Json + Owned> is cli.Cli {
  name_in_shapes = "amount"  // With a name, it's read from one argument.

  fn put_to(self, edit out: cli.Format.Out, depth: Levels) {
    cli.Cli.put_to(@value, edit out, depth)
  }

  fn get_from<I: Reader of cli.In>(edit input: I, _: Levels) -> Amount<T>? {
    written = try input.text_to_read()
    money = try input.read_or_unfit(
      if has_extra_places(written) { none } else { Money.read(written) },
      "has to be a number with at most 2 decimal places",
    )

    // `T.of` would test the type's limit too, but only a decoder gives its message.
    value = json.decode<T>(money.text()) catch e {
      input.unfit(:against(Rule { message: "{e.reason}", is_own: true }))
      return none
    }

    Amount { value }
  }
}

// A cell that's `any` or a price. It isn't a plain `Price?`, which would take a blank to mean
// `any`. Its row refuses extra places, so that any other fault in the row is named first.
pub data Ask { price: Price?, has_extra_places: Bool = false }

pub Ask is csv.Csv {
  fn put_to(self, edit out: csv.Out, _: Levels) {
    out.put_text(if @price is some(price) { price.text() } else { "any" })
  }

  fn get_from<I: Reader of csv.In>(edit input: I, depth: Levels) -> Ask? {
    written = try input.text_to_read()
    if written == "any" { return Ask { price: none } }
    price = try read_cell<Price, I>(edit input, depth)
    Ask { price, has_extra_places: has_extra_places(written) }
  }
}

// Only generic code can call a refined type's reader, which also tests its limit.
fn read_cell<T: csv.Csv + Owned, I: Reader of csv.In>(edit input: I, depth: Levels) -> T? {
  T.get_from(edit input, depth)
}

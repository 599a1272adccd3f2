// How an amount of money may be written, in a file or on the command line.
import buyback { Money }

pub const expected = "a number with at most 2 decimal places"

const digits = ascii_set("0123456789")

// A Decimal's own readers allow extra zeros. But whoever writes 1.000 may well mean a thousand.
pub fn has_extra_places(written: Str) -> Bool {
  (_, fraction) = written.cut('.')
  (fraction else "").skip(0, digits) > Money.places
}

// An option's value, which unlike plain Money is refused if it has extra places.
pub data Amount { money: Money }

pub Amount is Shown {
  fn text(self) -> Text { @money.text() }
}

pub Amount is FromText {
  misfit = "has to be {expected}"

  fn read(text: Str) -> Amount? {
    if has_extra_places(text) { return none }
    Amount { money: try Money.read(text) }
  }
}

// buyback REGISTER FORMS --budget AMOUNT --seed N [--lowest AMOUNT --highest AMOUNT] [--report]
//   [--trim]
//
// Prints a row for each form, or for each candidate price, on standard output, and the totals on
// standard error.
import buyback {
  Book, Budget, Price, PriceRange, Settlement, Shares, Terms, default_small_below, default_step,
  report, settle,
}
import cli
import io
import system
import ./amounts { Amount }
import ./sheets

// Decides whose shares a company buys when too many are offered.
data Options {
  register: cli.File,  // a CSV file with the columns holder and shares
  forms: cli.File,  // a CSV file with the columns form, holder, shares, ask and minimum
  budget: Amount<Budget>,  // the most that the company will spend
  seed: Int,  // decides the draw, and who gets odd shares
  small_below: Shares = default_small_below,  // a holding is small if it's below N shares
  lowest: Amount<Price>?,  // the lowest announced price
  highest: Amount<Price>?,  // the highest announced price
  step: Amount<Price>?,  // the gap between announced prices (0.01 by default)
  report: Bool,  // print a row for each candidate price, in place of the forms' rows
  trim: Bool,  // take what a holder offers beyond their holding off their forms
}

Options is cli.Cli {
  register as "REGISTER",
  forms as "FORMS",
  budget as "--budget AMOUNT",
  lowest as "--lowest AMOUNT",
  highest as "--highest AMOUNT",
  step as "--step AMOUNT"
}

fn announced_range(options: Options) -> PriceRange? {
  match (options.lowest, options.highest, options.step) {
    (none, none, none) => none
    (some(lowest), some(highest), step) => {
      PriceRange.of(lowest.value, highest.value, step?.value else default_step)
        else fail cli.invalid("buyback", "--highest must be --lowest plus zero or more whole steps")
    }
    else => fail cli.invalid("buyback", "a price range needs both --lowest and --highest")
  }
}

data InputError { message: Text }

fn read_sheet(file: cli.File, parse: fn(Str) fails sheets.SheetError) {
  text = io.read_text(file.path()) catch e { fail InputError { message: e.unquoted() } }
  parse(text) catch e { fail InputError { message: "{file.text()}: {e.message}" } }
}

fn read_book(options: Options, range: PriceRange?) -> Book {
  var book = if range is some(announced) {
    Book.with_range(announced, trims: options.trim)
  } else {
    Book(trims: options.trim)
  }

  read_sheet(options.register, text => sheets.read_register(text, edit book))
  read_sheet(options.forms, text => sheets.read_forms(text, edit book))
  book
}

fn summary(settlement: Settlement, terms: Terms) -> Text {
  price = settlement.price else return "bought nothing, leaving {terms.budget}"
  spent = settlement.spent()
  "bought {settlement.bought().with_noun("share", "shares")} at {price} for {spent}, leaving {terms.budget - spent}"
}

fn main() -> u8 {
  options = cli.read<Options>("buyback", reject_repeats: true) catch e { return cli.report(e) }
  range = announced_range(options) catch e { return cli.report(e) }
  book = read_book(options, range) catch e {
    return io.report(1, "buyback: {system.unquoted_line(e.message)}")
  }

  terms = Terms {
    budget: options.budget.value,
    seed: options.seed,
    small_below: options.small_below,
  }

  settlement = settle(book, terms)
  rows = if options.report {
    sheets.write_report(report(book, terms))
  } else {
    sheets.write_settlement(settlement, shows_trimmed: options.trim)
  }

  io.write_stdout(rows) catch e {
    return io.report(3, "buyback: the output is incomplete: {e}")
  }

  io.print_error(summary(settlement, terms))
  0
}

// Compares what the command prints with what the library decides, on random books.
import server/scenarios { CommandResult, run_command }
import ../cases { Case, id_of, random_case, ranged_case }
import ./harness { result_header, with_command, write_book }

fn amount(cents: Int) -> Text { "{cents / 100}.{(cents % 100).zero_pad(2)}" }

fn register_rows(case: Case) -> List<Text> {
  List.filled_by(case.holdings.size, holder => "{id_of(holder)},{case.holdings[holder]}")
}

fn form_rows(case: Case) -> List<Text> {
  case.bids.map(bid => {
    ask = if bid.ask is some(cents) { amount(cents) } else { "any" }
    "{bid.id},{id_of(bid.holder)},{bid.shares},{ask},{bid.minimum}"
  })
}

fn command_for(case: Case) -> Text {
  terms = "--budget {amount(case.budget)} --seed {case.seed} --small-below {case.small_below}"
  range = case.range else return "register forms {terms}"
  ends = "--lowest {amount(range.lowest)} --highest {amount(range.highest)}"
  "register forms {terms} {ends} --step {amount(range.step)}"
}

// This is written out by hand, so that it shares no mistakes with sheets.stet. The holders' ids
// have leading zeros, so they're marked, and then each cell of the row is quoted.
fn expected_result(case: Case) -> CommandResult {
  settlement = case.settled()
  price = settlement.price?.units else 0
  var stdout: Text = result_header, bought = 0
  for i, bid in case.bids {
    line = settlement.lines[i]
    cells = [
      "{bid.id},'{id_of(bid.holder)},{line.has_priority}",
      if bid.minimum > 0 { "{bid.minimum}" } else { "" },
      "{line.pro_rata},{line.outcome.name},{line.sold},{bid.shares - line.sold}",
      if line.sold > 0 { amount(price) } else { "" },
      amount(line.sold * price),
    ]
    quoted = cells.join(",").replace(",", `","`)
    stdout.add("\"{quoted}\"\n")
    bought += line.sold
  }

  purchase = match bought {
    0 => "nothing"
    1 => "1 share at {amount(price)} for {amount(price)}"
    else => "{bought} shares at {amount(price)} for {amount(bought * price)}"
  }

  CommandResult {
    stdout,
    stderr: "bought {purchase}, leaving {amount(case.budget - bought * price)}\n",
  }
}

test "prints just what the library decides, for the seed and terms that it's given" with scenarios {
  with_command(() => {
    for seed in 0..60 {
      for case in [random_case(seed, holders: 8, bids_below: 16), ranged_case(seed)] {
        write_book(form_rows(case), register: register_rows(case))
        expect (seed, run_command(command_for(case))) == (seed, expected_result(case))
      }
    }
  })
}

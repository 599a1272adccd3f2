// These tests run the real main on a simulated machine.
import csv
import server/scenarios { CommandResult, run_command, start_command, write_file }
import ../cases { Case, id_of, random_case, ranged_case }

const header = "form,holder,priority,minimum,pro_rata,outcome,sold,returned,price,paid\n"

fn with_tool(scene: fn()) {
  files = [
    ("register", "holder,shares\nann,60\nbob,140\n"),
    ("forms", "form,holder,shares,ask,minimum\n1,ann,60,9,\n2,bob,140,10,50\n"),
    ("stranger", "form,holder,shares,ask,minimum\n1,ann,60,9,\n2,cy,140,10,\n"),
  ]
  scenarios.run(main, autostart: false, files: files.map(x => (x.0, x.1.bytes)), scene)
}

test "prints a row for each form, and the totals" with scenarios {
  with_tool(() => {
    expect run_command("register forms --budget 1005 --seed 1") == CommandResult {
      stdout: "{header}1,ann,true,,60,accepted,60,0,9.00,540.00\n2,bob,false,50,0,above_price,0,140,,0.00\n",
      stderr: "bought 60 shares at 9.00 for 540.00, leaving 465.00\n",
    }

    expect run_command("register forms --budget 1005 --seed 1 --small-below 60") == CommandResult {
      stdout: "{header}1,ann,false,,30,accepted,30,30,10.00,300.00\n2,bob,false,50,70,minimum_met,70,70,10.00,700.00\n",
      stderr: "bought 100 shares at 10.00 for 1000.00, leaving 5.00\n",
    }

    expect run_command("register forms --budget 8.99 --seed 1").stderr
      == "bought nothing, leaving 8.99\n"
  })
}

test "bad input is refused before anything is printed" with scenarios {
  with_tool(() => {
    expect run_command("register stranger --budget 1 --seed 1") == CommandResult {
      exit_code: 1,
      stderr: "buyback: stranger: the holder isn't in the register, on line 3\n",
    }

    expect run_command("x forms --budget 1 --seed 1")
      == CommandResult { exit_code: 1, stderr: "buyback: x: no such file or folder\n" }
    expect run_command("register forms --budget -1 --seed 1").exit_code == 2
    expect run_command("register forms --budget 1").exit_code == 2
  })
}

test "lost output is reported" with scenarios {
  with_tool(() => {
    for flag in ["", " --report"] {
      process = start_command("register forms --budget 1005 --seed 1{flag}")
      process.close_output()
      expect process.wait_for_exit(1m) == 3
    }
  })
}

fn amount(cents: Int) -> Text { "{cents / 100}.{(cents % 100).zero_pad(2)}" }

fn write_case(case: Case) {
  var register = "holder,shares\n", forms = "form,holder,shares,ask,minimum\n"
  for holder, shares in case.holdings { register.add("{id_of(holder)},{shares}\n") }
  for bid in case.bids {
    ask = if bid.ask is some(cents) { amount(cents) } else { "any" }
    forms.add("{bid.id},{id_of(bid.holder)},{bid.shares},{ask},{bid.minimum}\n")
  }

  write_file("register", register)
  write_file("forms", forms)
}

fn command_for(case: Case) -> Text {
  terms = "--budget {amount(case.budget)} --seed {case.seed} --small-below {case.small_below}"
  range = case.range else return "register forms {terms}"
  ends = "--lowest {amount(range.lowest)} --highest {amount(range.highest)}"
  "register forms {terms} {ends} --step {amount(range.step)}"
}

// This is written out by hand, so that it shares no mistakes with sheets.stet. The holders' ids
// have leading zeros, so they're marked, and then each cell of the row is quoted.
fn expected_result(case: Case) -> CommandResult {
  settlement = case.settled()
  price = settlement.price?.units else 0
  var stdout: Text = header, bought = 0
  for i, bid in case.bids {
    line = settlement.lines[i]
    cells = [
      "{bid.id},'{id_of(bid.holder)},{line.has_priority}",
      if bid.minimum > 0 { "{bid.minimum}" } else { "" },
      "{line.pro_rata},{line.outcome.name},{line.sold},{bid.shares - line.sold}",
      if line.sold > 0 { amount(price) } else { "" },
      amount(line.sold * price),
    ]
    quoted = cells.join(",").replace(",", `","`)
    stdout.add("\"{quoted}\"\n")
    bought += line.sold
  }

  purchase = match bought {
    0 => "nothing"
    1 => "1 share at {amount(price)} for {amount(price)}"
    else => "{bought} shares at {amount(price)} for {amount(bought * price)}"
  }

  CommandResult {
    stdout,
    stderr: "bought {purchase}, leaving {amount(case.budget - bought * price)}\n",
  }
}

test "prints just what the library decides, for the seed and terms that it's given" with scenarios {
  with_tool(() => {
    for seed in 0..60 {
      for case in [random_case(seed, holders: 8, bids_below: 16), ranged_case(seed)] {
        write_case(case)
        expect (seed, run_command(command_for(case))) == (seed, expected_result(case))
      }
    }
  })
}

test "a holding is small below 100 shares, unless the command line says otherwise" with scenarios {
  with_tool(() => {
    write_file("register", "holder,shares\nann,99\nbob,100\n")
    write_file("forms", "form,holder,shares,ask,minimum\n1,ann,99,1,\n2,bob,100,1,\n")
    expect run_command("register forms --budget 100 --seed 1").stdout
      == "{header}1,ann,true,,99,accepted,99,0,1.00,99.00\n2,bob,false,,1,accepted,1,99,1.00,1.00\n"
  })
}

const sixty_of_6000 = "form,holder,shares,ask,minimum\n1,ann,60,10.00,\n2,bob,500,10.00,\n"

test "the forms are refused as the register, under any name" with scenarios {
  with_tool(() => {
    write_file("forms", sixty_of_6000)
    write_file("holdings", sixty_of_6000)
    for register in ["forms", "holdings"] {
      expect run_command("{register} forms --budget 2800 --seed 1") == CommandResult {
        exit_code: 1,
        stderr: "buyback: {register}: this looks like a forms file, and not a register\n",
      }
    }
  })
}

test "a register may have other columns, even one called form" with scenarios {
  with_tool(() => {
    write_file("forms", sixty_of_6000)
    write_file(
      "register",
      "holder,shares,name,form\nann,6000,Ann A,paper\nbob,500,Bob B,electronic\n",
    )
    expect run_command("register forms --budget 2800 --seed 1") == CommandResult {
      stdout: "{header}1,ann,false,,30,accepted,30,30,10.00,300.00\n2,bob,false,,250,accepted,250,250,10.00,2500.00\n",
      stderr: "bought 280 shares at 10.00 for 2800.00, leaving 0.00\n",
    }
  })
}

const nine_to_eleven = "--lowest 9.00 --highest 11.00 --step 0.25"

// Each offer is "holder,shares,ask,minimum", and each holder holds just what they offer.
fn write_offers(offers: [Str]) {
  var register = "holder,shares,ask,minimum\n", forms = "form,holder,shares,ask,minimum\n"
  for i, offer in offers {
    register.add("{offer}\n")
    forms.add("{i + 1},{offer}\n")
  }

  write_file("register", register)
  write_file("forms", forms)
}

fn write_five_offers(anns_ask: Str = "any") {
  write_offers([
    "ann,400,{anns_ask},",
    "bob,300,8.00,",
    "cy,550,9.30,",
    "dee,200,11.00,",
    "eve,100,11.01,",
  ])
}

fn rows_for(options: Str) -> List<Text> {
  run = run_command("register forms {options}")
  expect run.exit_code == 0
  run.stdout.lines()[1..].map(row => "{row}")
}

test "a form that's out of range keeps its row" with scenarios {
  with_tool(() => {
    write_offers(["ann,1000,10.00,", "bob,1,900.00,"])
    expect rows_for("--budget 1000000 --seed 1 {nine_to_eleven}") == [
      "1,ann,false,,1000,accepted,1000,0,10.00,10000.00",
      "2,bob,false,,0,out_of_range,0,1,,0.00",
    ]
    expect run_command("register forms --budget 1000000 --seed 1").stderr
      == "bought 1,001 shares at 900.00 for 900900.00, leaving 99100.00\n"
  })
}

test "asks below, between and above the announced prices are settled with any" with scenarios {
  with_tool(() => {
    write_five_offers()
    expect rows_for("--budget 9500 --seed 1 {nine_to_eleven}") == [
      "1,ann,false,,320,accepted,320,80,9.50,3040.00",
      "2,bob,false,,240,accepted,240,60,9.50,2280.00",
      "3,cy,false,,440,accepted,440,110,9.50,4180.00",
      "4,dee,false,,0,above_price,0,200,,0.00",
      "5,eve,false,,0,out_of_range,0,100,,0.00",
    ]
  })
}

test "equal ends fix the price, and the step is a cent unless it's given" with scenarios {
  with_tool(() => {
    write_offers(["ann,300,any,", "bob,900,9.50,600", "cy,100,10.01,"])
    expect rows_for("--budget 8000 --seed 1 --lowest 10 --highest 10") == [
      "1,ann,false,,200,accepted,200,100,10.00,2000.00",
      "2,bob,false,600,600,minimum_met,600,300,10.00,6000.00",
      "3,cy,false,,0,out_of_range,0,100,,0.00",
    ]
    expect run_command("register forms --budget 20000 --seed 1 --lowest 10 --highest 11").stderr
      == "bought 1,300 shares at 10.01 for 13013.00, leaving 6987.00\n"
  })
}

test "any needs a range, and a range lets no other bad form through" with scenarios {
  with_tool(() => {
    write_five_offers()
    expect run_command("register forms --budget 9500 --seed 1") == CommandResult {
      exit_code: 1,
      stderr: "buyback: forms: an ask of `any` needs a price range, on line 2\n",
    }

    command = "register forms --budget 9500 --seed 1 {nine_to_eleven}"
    write_file("register", "holder,shares\nann,400\nbob,300\ncy,550\ndee,200\neve,99\n")
    expect run_command(command) == CommandResult {
      exit_code: 1,
      stderr: "buyback: forms: the holder's forms offer more shares than they hold, on line 6\n",
    }

    for ask in ["", "ANY", "Any", " any", "any "] {
      write_five_offers(anns_ask: ask)
      run = run_command(command)
      expect (ask, run.exit_code, run.stdout) == (ask, 1, "")
      expect run.stderr.starts_with("buyback: forms: ask: ") and run.stderr.ends_with("line 2\n")
    }
  })
}

test "a range that makes no sense is a bad command line" with scenarios {
  with_tool(() => {
    write_five_offers()
    for range in [
      "--lowest 9",
      "--highest 11",
      "--step 0.25",
      "--step 0.01",
      "--lowest 9 --step 0.25",
      "--lowest 11 --highest 9",
      "--lowest 0 --highest 11",
      "--lowest 9 --highest 11 --step 0",
      "--lowest 9 --highest 11 --step -0.25",
      "--lowest 9 --highest 11 --step 0.30",
    ] {
      run = run_command("register forms --budget 9500 --seed 1 {range}")
      expect (range, run.exit_code, run.stdout) == (range, 2, "")
    }
  })
}

// Returns the report's rows, having checked its heading and that the totals are as without it.
fn report_for(options: Str) -> List<Text> {
  run = run_command("register forms {options} --report")
  expect run.exit_code == 0 and run.stdout.starts_with("price,offered,bought,cost,factor,chosen\n")
  expect run.stderr == run_command("register forms {options}").stderr
  run.stdout.lines()[1..].map(row => "{row}")
}

test "the report has a row for each price at which a form is entered" with scenarios {
  with_tool(() => {
    write_five_offers()
    expect report_for("--budget 9500 --seed 1 {nine_to_eleven}") == [
      "9.00,700,700,6300.00,100.0000,false",
      "9.50,1250,1000,9500.00,80.0000,true",
      "11.00,1450,863,9493.00,59.5172,false",
    ]
  })
}

test "the factor is rounded down, and only counts standing forms without priority" with scenarios {
  with_tool(() => {
    write_offers(["ann,50,any,", "ann,40,9.10,", "bob,950,9.25,"])
    expect report_for("--budget 4625 --seed 1 {nine_to_eleven}")
      == ["9.00,50,50,450.00,100.0000,false", "9.25,1040,500,4625.00,43.1578,true"]

    write_offers(["ann,600,10.00,600", "bob,990,10.00,990", "cy,100,90000.00,"])
    expect report_for("--budget 10000 --seed 7 {nine_to_eleven}")
      == ["10.00,1590,600,6000.00,,true"]

    write_offers(["ann,300,any,", "bob,900,9.50,600", "cy,100,10.01,"])
    expect report_for("--budget 8000 --seed 1 --lowest 10 --highest 10")
      == ["10.00,1200,800,8000.00,66.6666,true"]
  })
}

test "the report chooses no row if nothing is bought, and has none with no candidates"
    with scenarios {
  with_tool(() => {
    write_offers(["ann,300,any,", "bob,100,12.00,"])
    expect report_for("--budget 8 --seed 1 {nine_to_eleven}") == ["9.00,300,0,0.00,,false"]

    write_offers(["bob,100,12.00,"])
    expect report_for("--budget 8 --seed 1 {nine_to_eleven}").is_empty()
  })
}

// Each holding is "holder,shares", and each offer is "holder,shares,ask,minimum".
fn write_book(holdings: [Str], offers: [Str]) {
  write_offers(offers)
  write_file("register", "holder,shares\n{holdings.join("\n")}\n")
}

test "a form for more than is held is trimmed with --trim, and refused without it" with scenarios {
  with_tool(() => {
    write_book(["ann,500"], ["ann,600,10.00,"])
    expect run_command("register forms --budget 10000 --seed 1 --trim") == CommandResult {
      stdout: "{header.trim_end()},trimmed\n1,ann,false,,500,accepted,500,0,10.00,5000.00,100\n",
      stderr: "bought 500 shares at 10.00 for 5000.00, leaving 5000.00\n",
    }

    expect run_command("register forms --budget 10000 --seed 1") == CommandResult {
      exit_code: 1,
      stderr: "buyback: forms: the holder's forms offer more shares than they hold, on line 2\n",
    }
  })
}

test "trimmed shares count in neither the cut nor the report" with scenarios {
  with_tool(() => {
    write_book(["ann,400", "bob,600"], ["ann,4000,10.00,", "bob,600,10.00,"])
    expect report_for("--budget 5000 --seed 1 --trim") == ["10.00,1000,500,5000.00,50.0000,true"]
    expect rows_for("--budget 5000 --seed 1 --trim") == [
      "1,ann,false,,200,accepted,200,200,10.00,2000.00,3600",
      "2,bob,false,,300,accepted,300,300,10.00,3000.00,0",
    ]
  })
}

test "a small holding has priority once it's trimmed" with scenarios {
  with_tool(() => {
    write_book(["ann,60", "bob,480"], ["ann,100,10.00,", "bob,480,10.00,"])
    expect rows_for("--budget 3000 --seed 1 --trim") == [
      "1,ann,true,,60,accepted,60,0,10.00,600.00,40",
      "2,bob,false,,240,accepted,240,240,10.00,2400.00,0",
    ]
  })
}

test "the highest ask is trimmed first, and a void form isn't a candidate" with scenarios {
  with_tool(() => {
    write_book(["ann,500"], ["ann,300,10.50,", "ann,300,9.00,", "ann,200,11.00,"])
    expect report_for("--budget 100000 --seed 1 --trim")
      == ["9.00,300,300,2700.00,100.0000,false", "10.50,500,500,5250.00,100.0000,true"]
    expect rows_for("--budget 100000 --seed 1 --trim") == [
      "1,ann,false,,200,accepted,200,0,10.50,2100.00,100",
      "2,ann,false,,300,accepted,300,0,10.50,3150.00,0",
      "3,ann,false,,0,void,0,0,,0.00,200",
    ]
  })
}

test "a form that's out of range is trimmed too, and is void if nothing is left" with scenarios {
  with_tool(() => {
    write_book(
      ["ann,100", "bob,300"],
      ["ann,100,any,", "ann,50,12.00,", "bob,200,12.00,", "bob,200,9.10,"],
    )
    expect rows_for("--budget 100000 --seed 1 --trim {nine_to_eleven}") == [
      "1,ann,false,,100,accepted,100,0,9.25,925.00,0",
      "2,ann,false,,0,void,0,0,,0.00,50",
      "3,bob,false,,0,out_of_range,0,100,,0.00,100",
      "4,bob,false,,200,accepted,200,0,9.25,1850.00,0",
    ]
  })
}

test "a trimmed form keeps its minimum, and is void if it can no longer meet it" with scenarios {
  with_tool(() => {
    offers = ["ann,900,10.00,400", "bob,400,10.00,"]
    write_book(["ann,600", "bob,400"], offers)
    expect rows_for("--budget 8000 --seed 1 --trim") == [
      "1,ann,false,400,480,minimum_met,480,120,10.00,4800.00,300",
      "2,bob,false,,320,accepted,320,80,10.00,3200.00,0",
    ]

    write_book(["ann,300", "bob,400"], offers)
    expect rows_for("--budget 8000 --seed 1 --trim") == [
      "1,ann,false,400,0,void,0,0,,0.00,900",
      "2,bob,false,,400,accepted,400,0,10.00,4000.00,0",
    ]
  })
}

test "a holder of no shares has a void form, but other bad input still stops the run"
    with scenarios {
  with_tool(() => {
    options = "--budget 1000 --seed 1 --trim"
    write_book(["ann,0"], ["ann,50,10.00,"])
    expect rows_for(options) == ["1,ann,false,,0,void,0,0,,0.00,50"]
    expect report_for(options).is_empty()
    expect run_command("register forms {options}").stderr == "bought nothing, leaving 1000.00\n"

    write_book(["bob,50"], ["ann,50,10.00,"])
    expect run_command("register forms {options}") == CommandResult {
      exit_code: 1,
      stderr: "buyback: forms: the holder isn't in the register, on line 2\n",
    }

    write_file("forms", "form,holder,shares,ask,minimum\n1,bob,50,10,\n1,bob,50,10,\n")
    expect run_command("register forms {options}") == CommandResult {
      exit_code: 1,
      stderr: "buyback: forms: an earlier form has the same id, on line 3\n",
    }
  })
}

test "a form that's trimmed below its minimum doesn't earn its holder priority" with scenarios {
  with_tool(() => {
    write_book(["ann,99", "bob,1000"], ["ann,50,10.00,", "bob,1000,10.00,", "ann,50,10.00,50"])
    expect rows_for("--budget 1000 --seed 1 --trim") == [
      "1,ann,false,,4,accepted,4,46,10.00,40.00,0",
      "2,bob,false,,95,accepted,96,904,10.00,960.00,0",
      "3,ann,false,50,0,void,0,0,,0.00,50",
    ]
  })
}

test "a form that's trimmed below its minimum doesn't get another withdrawn" with scenarios {
  with_tool(() => {
    write_book(
      ["ann,500", "bob,400", "cy,400"],
      ["ann,600,10.00,600", "bob,400,10.00,300", "cy,400,10.00,"],
    )
    expect report_for("--budget 6000 --seed 1 --trim") == ["10.00,800,600,6000.00,75.0000,true"]
    expect rows_for("--budget 6000 --seed 1 --trim") == [
      "1,ann,false,600,0,void,0,0,,0.00,600",
      "2,bob,false,300,300,minimum_met,300,100,10.00,3000.00,0",
      "3,cy,false,,300,accepted,300,100,10.00,3000.00,0",
    ]
  })
}

test "a form only uses up the holding if that covers its minimum" with scenarios {
  with_tool(() => {
    write_book(["ann,500"], ["ann,600,10.00,600", "ann,500,10.00,"])
    expect rows_for("--budget 10000 --seed 1 --trim")
      == ["1,ann,false,600,0,void,0,0,,0.00,600", "2,ann,false,,500,accepted,500,0,10.00,5000.00,0"]

    write_book(["ann,500"], ["ann,600,10.00,500", "ann,500,10.00,"])
    expect rows_for("--budget 10000 --seed 1 --trim") == [
      "1,ann,false,500,500,minimum_met,500,0,10.00,5000.00,100",
      "2,ann,false,,0,void,0,0,,0.00,500",
    ]
  })
}

test "shares too few for a form's minimum pass to the next, and its ask isn't a candidate"
    with scenarios {
  with_tool(() => {
    write_book(["ann,500"], ["ann,300,9.00,", "ann,300,9.50,300", "ann,300,10.00,"])
    expect report_for("--budget 100000 --seed 1 --trim")
      == ["9.00,300,300,2700.00,100.0000,false", "10.00,500,500,5000.00,100.0000,true"]
    expect rows_for("--budget 100000 --seed 1 --trim") == [
      "1,ann,false,,300,accepted,300,0,10.00,3000.00,0",
      "2,ann,false,300,0,void,0,0,,0.00,300",
      "3,ann,false,,200,accepted,200,0,10.00,2000.00,100",
    ]
  })
}

test "an ask with more than two decimal places is bad input, even if they're zeros" with scenarios {
  with_tool(() => {
    for ask in ["1.000", "9.5000"] {
      write_offers(["ann,1000,950,", "bob,100,{ask},"])
      expect run_command("register forms --budget 475000 --seed 1") == CommandResult {
        exit_code: 1,
        stderr: "buyback: forms: ask: must be a number with at most 2 decimal places, on line 3\n",
      }
    }

    for ask in ["1000", "1000.00"] {
      write_offers(["ann,1000,950,", "bob,100,{ask},"])
      expect rows_for("--budget 475000 --seed 1") == [
        "1,ann,false,,500,accepted,500,500,950.00,475000.00",
        "2,bob,false,,0,above_price,0,100,,0.00",
      ]
    }
  })
}

test "an option with more than two decimal places is a bad command line" with scenarios {
  with_tool(() => {
    write_offers(["ann,1000,950,", "bob,100,1000,"])
    for (name, options) in [
      ("--budget", "--budget 10.000"),
      ("--step", "--budget 475000 --lowest 9.00 --highest 11.00 --step 0.250"),
    ] {
      expect run_command("register forms --seed 1 {options}") == CommandResult {
        exit_code: 2,
        stderr: "buyback: {name} has to be a number with at most 2 decimal places (see --help)\n",
      }
    }
  })
}

// Each place that takes an amount is given a whole one, with any number of zeros after its point.
test "every amount means the same with up to two decimal places, and is refused with more"
    with scenarios {
  with_tool(() => {
    for (ask, options, refusal) in [
      ("#", "--budget 900", 1),
      ("9", "--budget #", 2),
      ("9", "--budget 900 --lowest # --highest 400", 2),
      ("1", "--budget 900 --lowest 1 --highest #", 2),
      ("9", "--budget 900 --lowest 1 --highest 601 --step #", 2),
    ] {
      for whole in ["1", "20", "+300"] {
        plain = run_with_amount(ask, options, whole)
        expect plain.exit_code == 0
        for places in [0, 1, 2, 3, 4, 6, 20] {
          written = "{whole}.{"0".repeat(places)}"
          run = run_with_amount(ask, options, written)
          expected = if places <= 2 { (0, plain.stdout) } else { (refusal, "") }
          expect (options, written, (run.exit_code, run.stdout)) == (options, written, expected)
        }
      }
    }
  })
}

// The amount takes the place of # in the ask or the options.
fn run_with_amount(ask: Str, options: Str, written: Str) -> CommandResult {
  write_offers(["ann,1000,{ask.replace("#", written)},"])
  run_command("register forms --seed 1 {options.replace("#", written)}")
}

test "an id that a spreadsheet would change as a number is marked" with scenarios {
  with_tool(() => {
    for (ann, bob, printed) in [
      ("1208160000123456", "1208160000123457", ("'1208160000123456", "'1208160000123457")),
      ("12345678901", "123456789012", ("12345678901", "'123456789012")),
      ("1E5", "3-4", ("'1E5", "'3-4")),
      ("12", "bob", ("12", "bob")),
    ] {
      write_file("register", "holder,shares\n{ann},60\n{bob},500\n")
      write_file("forms", "form,holder,shares,ask,minimum\n007,{ann},60,10,\nf10,{bob},500,10,\n")
      rows = csv.rows(run_command("register forms --budget 1000 --seed 1").stdout, ',')
      expect rows[1..].map(row => row.join(",")) == [
        "'007,{printed.0},true,,60,accepted,60,0,10.00,600.00",
        "f10,{printed.1},false,,40,accepted,40,460,10.00,400.00",
      ]
    }
  })
}

test "an option that takes a value can't be given twice, even if the values agree" with scenarios {
  with_tool(() => {
    write_offers(["ann,1000,10.00,"])
    for (name, options) in [
      ("--budget", "--budget 1000 --budget 5000 --seed 1"),
      ("--budget", "--budget=1000 --budget 1000 --seed 1"),
      ("--seed", "--budget 1000 --seed 1 --seed 2"),
      ("--small-below", "--small-below 100 --budget 1000 --seed 1 --small-below 100"),
      ("--lowest", "--budget 1000 --seed 1 {nine_to_eleven} --lowest 10"),
      ("--highest", "--budget 1000 --seed 1 {nine_to_eleven} --highest 10"),
      ("--step", "--budget 1000 --seed 1 {nine_to_eleven} --step 1"),
    ] {
      expect run_command("register forms {options}")
        == CommandResult { exit_code: 2, stderr: "buyback: {name} was given twice (see --help)\n" }
    }

    // A flag has no value to lose.
    for flag in ["--trim", "--report"] {
      once = "--budget 1000 --seed 1 {flag}"
      expect rows_for("{once} {flag}") == rows_for(once)
    }
  })
}

// The forms are each "form,holder,shares,ask,minimum". Returns their rows, which have to be the
// same if they're listed backward.
fn rows_in_either_order(forms: [Str], options: Str) -> List<Text> {
  write_file("forms", "form,holder,shares,ask,minimum\n{forms.reversed().join("\n")}\n")
  backward = rows_for(options)
  write_file("forms", "form,holder,shares,ask,minimum\n{forms.join("\n")}\n")
  expect rows_for(options) == backward.reversed()
  backward.reversed()
}

test "form 9 goes before form 10 in the draw and in the cut" with scenarios {
  with_tool(() => {
    write_file("register", "holder,shares\nann,1100\n")
    expect rows_in_either_order(
      ["9,ann,600,10,600", "10,ann,500,10,500"],
      "--budget 10000 --seed 1",
    )
      == [
        "9,ann,false,600,545,drawn,600,0,10.00,6000.00",
        "10,ann,false,500,454,withdrawn,0,500,,0.00",
      ]
    expect rows_in_either_order(["9,ann,500,10,", "10,ann,500,10,"], "--budget 1010 --seed 1") == [
      "9,ann,false,,50,accepted,50,450,10.00,500.00",
      "10,ann,false,,50,accepted,51,449,10.00,510.00",
    ]
  })
}

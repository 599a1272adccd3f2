// What the command accepts and refuses, in its files and on its command line.
import server/scenarios { CommandResult, run_command, write_file }
import ./harness {
  forms_header, nine_to_eleven, result_header, rows_for, two_forms, with_command, write_book,
}

// The amount takes the place of # in the ask or the options.
fn run_with_amount(ask: Str, options: Str, written: Str) -> CommandResult {
  write_book(["1,ann,1000,{ask.replace("#", written)},"])
  run_command("register forms --seed 1 {options.replace("#", written)}")
}

test "bad input is refused before anything is printed" with scenarios {
  with_command(() => {
    write_book(two_forms, register: ["ann,60", "cy,140"])
    expect run_command("register forms --budget 1 --seed 1") == CommandResult {
      exit_code: 1,
      stderr: "buyback: forms: the holder isn't in the register, on line 3\n",
    }

    expect run_command("x forms --budget 1 --seed 1")
      == CommandResult { exit_code: 1, stderr: "buyback: x: no such file or folder\n" }
    expect run_command("register forms --budget -1 --seed 1").exit_code == 2
    expect run_command("register forms --budget 1").exit_code == 2
  })
}

test "the forms are refused as the register, under any name" with scenarios {
  with_command(() => {
    write_book(two_forms)
    write_file("holdings", "{forms_header}{two_forms.join("\n")}\n")
    for register in ["forms", "holdings"] {
      expect run_command("{register} forms --budget 2800 --seed 1") == CommandResult {
        exit_code: 1,
        stderr: "buyback: {register}: this looks like a forms file, and not a register\n",
      }
    }
  })
}

test "a register may have other columns, even one called form" with scenarios {
  with_command(() => {
    write_book(["1,ann,60,10.00,", "2,bob,500,10.00,"])
    write_file(
      "register",
      "holder,shares,name,form\nann,6000,Ann A,paper\nbob,500,Bob B,electronic\n",
    )
    expect run_command("register forms --budget 2800 --seed 1") == CommandResult {
      stdout: "{result_header}1,ann,false,,30,accepted,30,30,10.00,300.00\n2,bob,false,,250,accepted,250,250,10.00,2500.00\n",
      stderr: "bought 280 shares at 10.00 for 2800.00, leaving 0.00\n",
    }
  })
}

test "a file may have a byte-order mark, CRLF line endings and no last line break" with scenarios {
  with_command(() => {
    write_file("register", "\u{feff}holder,shares\r\nann,60\r\nbob,500")
    write_file(
      "forms",
      "\u{feff}{forms_header.trim_end()}\r\n1,ann,60,10.00,\r\n2,bob,500,10.00,40",
    )
    expect run_command("register forms --budget 1000 --seed 1").stdout
      == "{result_header}1,ann,true,,60,accepted,60,0,10.00,600.00\n2,bob,false,40,40,minimum_met,40,460,10.00,400.00\n"
  })
}

test "ids that differ in punctuation are different holders" with scenarios {
  with_command(() => {
    write_book(["1,O'Neil,60,10.00,", "2,O’Neil,60,10.00,", "3,bob,1000,10.00,"])
    expect rows_for("--budget 1200 --seed 1") == [
      "1,O'Neil,true,,60,accepted,60,0,10.00,600.00",
      "2,O’Neil,true,,60,accepted,60,0,10.00,600.00",
      "3,bob,false,,0,accepted,0,1000,,0.00",
    ]
  })
}

test "an ask with more than two decimal places is bad input, even if they're zeros" with scenarios {
  with_command(() => {
    for ask in ["1.000", "9.5000"] {
      write_book(["1,ann,1000,950,", "2,bob,100,{ask},"])
      expect run_command("register forms --budget 475000 --seed 1") == CommandResult {
        exit_code: 1,
        stderr: "buyback: forms: ask: must be a number with at most 2 decimal places, on line 3\n",
      }
    }

    for ask in ["1000", "1000.00"] {
      write_book(["1,ann,1000,950,", "2,bob,100,{ask},"])
      expect rows_for("--budget 475000 --seed 1") == [
        "1,ann,false,,500,accepted,500,500,950.00,475000.00",
        "2,bob,false,,0,above_price,0,100,,0.00",
      ]
    }
  })
}

test "an option with extra decimal places, or beyond its limit, is a bad command line"
    with scenarios {
  with_command(() => {
    write_book(["1,ann,1000,950,", "2,bob,100,1000,"])
    places = "has to be a number with at most 2 decimal places"
    for (options, complaint) in [
      ("--budget 10.000", "--budget {places}"),
      ("--budget -1.000", "--budget {places}"),
      ("--budget 475000 --lowest 9.00 --highest 11.00 --step 0.250", "--step {places}"),
      ("--budget -0.01", "--budget: can't be negative"),
      ("--budget 0 --lowest 0 --highest 11", "--lowest: must be more than 0"),
      ("--budget 0 --lowest 9 --highest -11", "--highest: must be more than 0"),
      ("--budget 0 --lowest 9 --highest 11 --step 0", "--step: must be more than 0"),
    ] {
      expect run_command("register forms --seed 1 {options}")
        == CommandResult { exit_code: 2, stderr: "buyback: {complaint} (see --help)\n" }
    }
  })
}

// Each place that takes an amount is given a whole one, with any number of zeros after its point.
test "every amount means the same with up to two decimal places, and is refused with more"
    with scenarios {
  with_command(() => {
    for (ask, options, refusal) in [
      ("#", "--budget 900", 1),
      ("9", "--budget #", 2),
      ("9", "--budget 900 --lowest # --highest 400", 2),
      ("1", "--budget 900 --lowest 1 --highest #", 2),
      ("9", "--budget 900 --lowest 1 --highest 601 --step #", 2),
    ] {
      for whole in ["1", "20", "+300"] {
        plain = run_with_amount(ask, options, whole)
        expect plain.exit_code == 0
        for places in [0, 1, 2, 3, 4, 6, 20] {
          written = "{whole}.{"0".repeat(places)}"
          run = run_with_amount(ask, options, written)
          expected = if places <= 2 { (0, plain.stdout) } else { (refusal, "") }
          expect (options, written, (run.exit_code, run.stdout)) == (options, written, expected)
        }
      }
    }
  })
}

test "an option that takes a value can't be given twice, even if the values agree" with scenarios {
  with_command(() => {
    write_book(["1,ann,1000,10.00,"])
    for (name, options) in [
      ("--budget", "--budget 1000 --budget 5000 --seed 1"),
      ("--budget", "--budget=1000 --budget 1000 --seed 1"),
      ("--seed", "--budget 1000 --seed 1 --seed 2"),
      ("--small-below", "--small-below 100 --budget 1000 --seed 1 --small-below 100"),
      ("--lowest", "--budget 1000 --seed 1 {nine_to_eleven} --lowest 10"),
      ("--highest", "--budget 1000 --seed 1 {nine_to_eleven} --highest 10"),
      ("--step", "--budget 1000 --seed 1 {nine_to_eleven} --step 1"),
    ] {
      expect run_command("register forms {options}")
        == CommandResult { exit_code: 2, stderr: "buyback: {name} was given twice (see --help)\n" }
    }

    // A flag has no value to lose.
    for flag in ["--trim", "--report"] {
      once = "--budget 1000 --seed 1 {flag}"
      expect rows_for("{once} {flag}") == rows_for(once)
    }
  })
}

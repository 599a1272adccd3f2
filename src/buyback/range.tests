// The command with a price range.
import server/scenarios { CommandResult, run_command }
import ./harness { five_forms, nine_to_eleven, rows_for, with_command, write_book }

test "a form that's out of range keeps its row" with scenarios {
  with_command(() => {
    write_book(["1,ann,1000,10.00,", "2,bob,1,900.00,"])
    expect rows_for("--budget 1000000 --seed 1 {nine_to_eleven}") == [
      "1,ann,false,,1000,accepted,1000,0,10.00,10000.00",
      "2,bob,false,,0,out_of_range,0,1,,0.00",
    ]
    expect run_command("register forms --budget 1000000 --seed 1").stderr
      == "bought 1,001 shares at 900.00 for 900900.00, leaving 99100.00\n"
  })
}

test "asks below, between and above the announced prices are settled with any" with scenarios {
  with_command(() => {
    write_book(five_forms())
    expect rows_for("--budget 9500 --seed 1 {nine_to_eleven}") == [
      "1,ann,false,,320,accepted,320,80,9.50,3040.00",
      "2,bob,false,,240,accepted,240,60,9.50,2280.00",
      "3,cy,false,,440,accepted,440,110,9.50,4180.00",
      "4,dee,false,,0,above_price,0,200,,0.00",
      "5,eve,false,,0,out_of_range,0,100,,0.00",
    ]
  })
}

test "equal ends fix the price, and the step is a cent unless it's given" with scenarios {
  with_command(() => {
    write_book(["1,ann,300,any,", "2,bob,900,9.50,600", "3,cy,100,10.01,"])
    expect rows_for("--budget 8000 --seed 1 --lowest 10 --highest 10") == [
      "1,ann,false,,200,accepted,200,100,10.00,2000.00",
      "2,bob,false,600,600,minimum_met,600,300,10.00,6000.00",
      "3,cy,false,,0,out_of_range,0,100,,0.00",
    ]
    expect run_command("register forms --budget 20000 --seed 1 --lowest 10 --highest 11").stderr
      == "bought 1,300 shares at 10.01 for 13013.00, leaving 6987.00\n"
  })
}

test "any needs a range, and a range lets no other bad form through" with scenarios {
  with_command(() => {
    write_book(five_forms())
    expect run_command("register forms --budget 9500 --seed 1") == CommandResult {
      exit_code: 1,
      stderr: "buyback: forms: an ask of `any` needs a price range, on line 2\n",
    }

    command = "register forms --budget 9500 --seed 1 {nine_to_eleven}"
    write_book(five_forms(), register: ["ann,400", "bob,300", "cy,550", "dee,200", "eve,99"])
    expect run_command(command) == CommandResult {
      exit_code: 1,
      stderr: "buyback: forms: the holder's forms offer more shares than they hold, on line 6\n",
    }

    for ask in ["", "ANY", "Any", " any", "any "] {
      write_book(five_forms(anns_ask: ask))
      run = run_command(command)
      expect (ask, run.exit_code, run.stdout) == (ask, 1, "")
      expect run.stderr.starts_with("buyback: forms: ask: ") and run.stderr.ends_with("line 2\n")
    }
  })
}

test "a range that makes no sense is a bad command line" with scenarios {
  with_command(() => {
    write_book(five_forms())
    for range in [
      "--lowest 9",
      "--highest 11",
      "--step 0.25",
      "--step 0.01",
      "--lowest 9 --step 0.25",
      "--lowest 11 --highest 9",
      "--lowest 0 --highest 11",
      "--lowest 9 --highest 11 --step 0",
      "--lowest 9 --highest 11 --step -0.25",
      "--lowest 9 --highest 11 --step 0.30",
    ] {
      run = run_command("register forms --budget 9500 --seed 1 {range}")
      expect (range, run.exit_code, run.stdout) == (range, 2, "")
    }
  })
}

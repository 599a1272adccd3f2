// The command with --trim.
import server/scenarios { CommandResult, run_command }
import ./harness { nine_to_eleven, report_for, result_header, rows_for, with_command, write_book }

test "a form for more than is held is trimmed with --trim, and refused without it" with scenarios {
  with_command(() => {
    write_book(["1,ann,600,10.00,"], register: ["ann,500"])
    expect run_command("register forms --budget 10000 --seed 1 --trim") == CommandResult {
      stdout: "{result_header.trim_end()},trimmed\n1,ann,false,,500,accepted,500,0,10.00,5000.00,100\n",
      stderr: "bought 500 shares at 10.00 for 5000.00, leaving 5000.00\n",
    }

    expect run_command("register forms --budget 10000 --seed 1") == CommandResult {
      exit_code: 1,
      stderr: "buyback: forms: the holder's forms offer more shares than they hold, on line 2\n",
    }
  })
}

test "trimmed shares count in neither the cut nor the report" with scenarios {
  with_command(() => {
    write_book(["1,ann,4000,10.00,", "2,bob,600,10.00,"], register: ["ann,400", "bob,600"])
    expect report_for("--budget 5000 --seed 1 --trim") == ["10.00,1000,500,5000.00,50.0000,true"]
    expect rows_for("--budget 5000 --seed 1 --trim") == [
      "1,ann,false,,200,accepted,200,200,10.00,2000.00,3600",
      "2,bob,false,,300,accepted,300,300,10.00,3000.00,0",
    ]
  })
}

test "a small holding has priority once it's trimmed" with scenarios {
  with_command(() => {
    write_book(["1,ann,100,10.00,", "2,bob,480,10.00,"], register: ["ann,60", "bob,480"])
    expect rows_for("--budget 3000 --seed 1 --trim") == [
      "1,ann,true,,60,accepted,60,0,10.00,600.00,40",
      "2,bob,false,,240,accepted,240,240,10.00,2400.00,0",
    ]
  })
}

test "the highest ask is trimmed first, and a void form isn't a candidate" with scenarios {
  with_command(() => {
    write_book(["1,ann,300,10.50,", "2,ann,300,9.00,", "3,ann,200,11.00,"], register: ["ann,500"])
    expect report_for("--budget 100000 --seed 1 --trim")
      == ["9.00,300,300,2700.00,100.0000,false", "10.50,500,500,5250.00,100.0000,true"]
    expect rows_for("--budget 100000 --seed 1 --trim") == [
      "1,ann,false,,200,accepted,200,0,10.50,2100.00,100",
      "2,ann,false,,300,accepted,300,0,10.50,3150.00,0",
      "3,ann,false,,0,void,0,0,,0.00,200",
    ]
  })
}

test "a corrected form doesn't replace the first" with scenarios {
  with_command(() => {
    write_book(["1,ann,500,9.00,", "2,ann,500,11.00,"], register: ["ann,500"])
    expect rows_for("--budget 100000 --seed 1 --trim")
      == ["1,ann,false,,500,accepted,500,0,9.00,4500.00,0", "2,ann,false,,0,void,0,0,,0.00,500"]
  })
}

test "a form that's out of range can change what's trimmed from another such form" with scenarios {
  with_command(() => {
    options = "--budget 1000 --seed 1 --trim --lowest 9 --highest 11"
    write_book(["1,ann,80,12.00,", "2,ann,80,13.00,"], register: ["ann,100"])
    expect rows_for(options)
      == ["1,ann,false,,0,out_of_range,0,80,,0.00,0", "2,ann,false,,0,out_of_range,0,20,,0.00,60"]

    write_book(["2,ann,80,13.00,"], register: ["ann,100"])
    expect rows_for(options) == ["2,ann,false,,0,out_of_range,0,80,,0.00,0"]
  })
}

test "a form that's out of range is trimmed too, and is void if nothing is left" with scenarios {
  with_command(() => {
    write_book(
      ["1,ann,100,any,", "2,ann,50,12.00,", "3,bob,200,12.00,", "4,bob,200,9.10,"],
      register: ["ann,100", "bob,300"],
    )
    expect rows_for("--budget 100000 --seed 1 --trim {nine_to_eleven}") == [
      "1,ann,false,,100,accepted,100,0,9.25,925.00,0",
      "2,ann,false,,0,void,0,0,,0.00,50",
      "3,bob,false,,0,out_of_range,0,100,,0.00,100",
      "4,bob,false,,200,accepted,200,0,9.25,1850.00,0",
    ]
  })
}

test "a holder of no shares has a void form, but other bad input still stops the run"
    with scenarios {
  with_command(() => {
    options = "--budget 1000 --seed 1 --trim"
    write_book(["1,ann,50,10.00,"], register: ["ann,0"])
    expect rows_for(options) == ["1,ann,false,,0,void,0,0,,0.00,50"]
    expect report_for(options).is_empty()
    expect run_command("register forms {options}").stderr == "bought nothing, leaving 1000.00\n"

    write_book(["1,ann,50,10.00,"], register: ["bob,50"])
    expect run_command("register forms {options}") == CommandResult {
      exit_code: 1,
      stderr: "buyback: forms: the holder isn't in the register, on line 2\n",
    }

    write_book(["1,bob,50,10,", "1,bob,50,10,"], register: ["bob,50"])
    expect run_command("register forms {options}") == CommandResult {
      exit_code: 1,
      stderr: "buyback: forms: an earlier form has the same id, on line 3\n",
    }
  })
}

test "a trimmed form keeps its minimum, and is void if it can no longer meet it" with scenarios {
  with_command(() => {
    forms: List<Text> = ["1,ann,900,10.00,400", "2,bob,400,10.00,"]
    write_book(forms, register: ["ann,600", "bob,400"])
    expect rows_for("--budget 8000 --seed 1 --trim") == [
      "1,ann,false,400,480,minimum_met,480,120,10.00,4800.00,300",
      "2,bob,false,,320,accepted,320,80,10.00,3200.00,0",
    ]

    write_book(forms, register: ["ann,300", "bob,400"])
    expect rows_for("--budget 8000 --seed 1 --trim") == [
      "1,ann,false,400,0,void,0,0,,0.00,900",
      "2,bob,false,,400,accepted,400,0,10.00,4000.00,0",
    ]
  })
}

test "a form that's trimmed below its minimum doesn't earn its holder priority" with scenarios {
  with_command(() => {
    write_book(["1,ann,50,10.00,", "2,bob,1000,10.00,", "3,ann,50,10.00,50"], register: [
      "ann,99", "bob,1000",
    ])
    expect rows_for("--budget 1000 --seed 1 --trim") == [
      "1,ann,false,,4,accepted,4,46,10.00,40.00,0",
      "2,bob,false,,95,accepted,96,904,10.00,960.00,0",
      "3,ann,false,50,0,void,0,0,,0.00,50",
    ]
  })
}

test "a form that's trimmed below its minimum doesn't get another withdrawn" with scenarios {
  with_command(() => {
    write_book(["1,ann,600,10.00,600", "2,bob,400,10.00,300", "3,cy,400,10.00,"], register: [
      "ann,500", "bob,400", "cy,400",
    ])
    expect report_for("--budget 6000 --seed 1 --trim") == ["10.00,800,600,6000.00,75.0000,true"]
    expect rows_for("--budget 6000 --seed 1 --trim") == [
      "1,ann,false,600,0,void,0,0,,0.00,600",
      "2,bob,false,300,300,minimum_met,300,100,10.00,3000.00,0",
      "3,cy,false,,300,accepted,300,100,10.00,3000.00,0",
    ]
  })
}

test "a form only uses up the holding if that covers its minimum" with scenarios {
  with_command(() => {
    write_book(["1,ann,600,10.00,600", "2,ann,500,10.00,"], register: ["ann,500"])
    expect rows_for("--budget 10000 --seed 1 --trim")
      == ["1,ann,false,600,0,void,0,0,,0.00,600", "2,ann,false,,500,accepted,500,0,10.00,5000.00,0"]

    write_book(["1,ann,600,10.00,500", "2,ann,500,10.00,"], register: ["ann,500"])
    expect rows_for("--budget 10000 --seed 1 --trim") == [
      "1,ann,false,500,500,minimum_met,500,0,10.00,5000.00,100",
      "2,ann,false,,0,void,0,0,,0.00,500",
    ]
  })
}

test "shares too few for a form's minimum pass to the next, and its ask isn't a candidate"
    with scenarios {
  with_command(() => {
    write_book(["1,ann,300,9.00,", "2,ann,300,9.50,300", "3,ann,300,10.00,"], register: ["ann,500"])
    expect report_for("--budget 100000 --seed 1 --trim")
      == ["9.00,300,300,2700.00,100.0000,false", "10.00,500,500,5000.00,100.0000,true"]
    expect rows_for("--budget 100000 --seed 1 --trim") == [
      "1,ann,false,,300,accepted,300,0,10.00,3000.00,0",
      "2,ann,false,300,0,void,0,0,,0.00,300",
      "3,ann,false,,200,accepted,200,0,10.00,2000.00,100",
    ]
  })
}

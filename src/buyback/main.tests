// What the command prints for a plain buyback. Its other tests are in this folder, by topic.
import csv
import server/scenarios { CommandResult, run_command, start_command }
import ./harness { report_for, result_header, rows_for, two_forms, with_command, write_book }

fn listed(rows: [Text], is_backward: Bool) -> List<Text> {
  if is_backward { rows.reversed() } else { copy rows }
}

test "prints a row for each form, and the totals" with scenarios {
  with_command(() => {
    write_book(two_forms)
    expect run_command("register forms --budget 1005 --seed 1") == CommandResult {
      stdout: "{result_header}1,ann,true,,60,accepted,60,0,9.00,540.00\n2,bob,false,50,0,above_price,0,140,,0.00\n",
      stderr: "bought 60 shares at 9.00 for 540.00, leaving 465.00\n",
    }

    expect run_command("register forms --budget 1005 --seed 1 --small-below 60") == CommandResult {
      stdout: "{result_header}1,ann,false,,30,accepted,30,30,10.00,300.00\n2,bob,false,50,70,minimum_met,70,70,10.00,700.00\n",
      stderr: "bought 100 shares at 10.00 for 1000.00, leaving 5.00\n",
    }

    expect run_command("register forms --budget 8.99 --seed 1").stderr
      == "bought nothing, leaving 8.99\n"
  })
}

test "lost output is reported" with scenarios {
  with_command(() => {
    write_book(two_forms)
    for flag in ["", " --report"] {
      process = start_command("register forms --budget 1005 --seed 1{flag}")
      process.close_output()
      expect process.wait_for_exit(1m) == 3
    }
  })
}

test "a holding is small below 100 shares, unless the command line says otherwise" with scenarios {
  with_command(() => {
    write_book(["1,ann,99,1,", "2,bob,100,1,"])
    expect run_command("register forms --budget 100 --seed 1").stdout
      == "{result_header}1,ann,true,,99,accepted,99,0,1.00,99.00\n2,bob,false,,1,accepted,1,99,1.00,1.00\n"
  })
}

test "a form that the budget can't pay for still completes a small holding" with scenarios {
  with_command(() => {
    write_book(["1,ann,40,10.00,", "2,ann,59,10.00,59", "3,bob,1000,10.00,"])
    expect report_for("--budget 500 --seed 1") == ["10.00,1099,50,500.00,1.0000,true"]
    expect rows_for("--budget 500 --seed 1") == [
      "1,ann,true,,40,accepted,40,0,10.00,400.00",
      "2,ann,false,59,0,unaffordable,0,59,,0.00",
      "3,bob,false,,10,accepted,10,990,10.00,100.00",
    ]
  })
}

test "form 9 goes before form 10 in the draw and in the cut, however they're listed"
    with scenarios {
  is_backward = each(false, true)
  with_command(() => {
    write_book(listed(["9,ann,600,10,600", "10,ann,500,10,500"], is_backward))
    expect listed(rows_for("--budget 10000 --seed 1"), is_backward) == [
      "9,ann,false,600,545,drawn,600,0,10.00,6000.00",
      "10,ann,false,500,454,withdrawn,0,500,,0.00",
    ]

    write_book(listed(["9,ann,500,10,", "10,ann,500,10,"], is_backward), register: ["ann,1100"])
    expect listed(rows_for("--budget 1010 --seed 1"), is_backward) == [
      "9,ann,false,,50,accepted,50,450,10.00,500.00",
      "10,ann,false,,50,accepted,51,449,10.00,510.00",
    ]
  })
}

test "form 07 goes before form 7 in the draw" with scenarios {
  with_command(() => {
    write_book(["7,ann,600,10.00,600", "07,ann,500,10.00,500"])
    expect rows_for("--budget 10000 --seed 1") == [
      "7,ann,false,600,545,withdrawn,0,600,,0.00",
      `"'07","ann","false","500","454","drawn","500","0","10.00","5000.00"`,
    ]
  })
}

test "an id that a spreadsheet would change as a number is marked" with scenarios {
  with_command(() => {
    for (ann, bob, printed) in [
      ("1208160000123456", "1208160000123457", ("'1208160000123456", "'1208160000123457")),
      ("12345678901", "123456789012", ("12345678901", "'123456789012")),
      ("1E5", "3-4", ("'1E5", "'3-4")),
      ("12", "bob", ("12", "bob")),
    ] {
      write_book(["007,{ann},60,10,", "f10,{bob},500,10,"])
      rows = csv.rows(run_command("register forms --budget 1000 --seed 1").stdout, ',')
      expect rows[1..].map(row => row.join(",")) == [
        "'007,{printed.0},true,,60,accepted,60,0,10.00,600.00",
        "f10,{printed.1},false,,40,accepted,40,460,10.00,400.00",
      ]
    }
  })
}

test "a number of more than 15 digits is marked, in a form's row and in the report" with scenarios {
  with_command(() => {
    write_book(["1,ann,1234567890123456,0.01,"])
    expect rows_for("--budget 12345678901234.56 --seed 1") == [
      `"1","ann","false","","'1234567890123456","accepted","'1234567890123456","0","0.01","'12345678901234.56"`,
    ]
    expect report_for("--budget 12345678901234.56 --seed 1")
      == [`"0.01","'1234567890123456","'1234567890123456","'12345678901234.56","100.0000","true"`]
  })
}

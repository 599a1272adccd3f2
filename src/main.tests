// These tests run the real main on a simulated machine.
import server/scenarios { CommandResult, run_command, start_command }

const header = "form,holder,priority,minimum,pro_rata,outcome,sold,returned,price,paid\n"

fn with_tool(scene: fn()) {
  files = [
    ("register", "holder,shares\nann,60\nbob,140\n"),
    ("forms", "form,holder,shares,ask,minimum\n1,ann,60,9,\n2,bob,140,10,50\n"),
    ("stranger", "form,holder,shares,ask,minimum\n1,ann,60,9,\n2,cy,140,10,\n"),
  ]
  scenarios.run(main, autostart: false, files: files.map(x => (x.0, x.1.bytes)), scene)
}

test "prints a row for each form, and the totals" with scenarios {
  with_tool(() => {
    expect run_command("register forms --budget 1005 --seed 1") == CommandResult {
      stdout: "{header}1,ann,true,,60,accepted,60,0,10.00,600.00\n2,bob,false,50,40,withdrawn,0,140,,0.00\n",
      stderr: "bought 60 shares at 10.00 for 600.00, leaving 405.00\n",
    }

    expect run_command("register forms --budget 1005 --seed 1 --small-below 60") == CommandResult {
      stdout: "{header}1,ann,false,,30,accepted,30,30,10.00,300.00\n2,bob,false,50,70,minimum_met,70,70,10.00,700.00\n",
      stderr: "bought 100 shares at 10.00 for 1000.00, leaving 5.00\n",
    }

    expect run_command("register forms --budget 8.99 --seed 1").stderr
      == "bought nothing, leaving 8.99\n"
  })
}

test "bad input is refused before anything is printed" with scenarios {
  with_tool(() => {
    expect run_command("register stranger --budget 1 --seed 1") == CommandResult {
      exit_code: 1,
      stderr: "buyback: stranger: the holder isn't in the register, on line 3\n",
    }

    expect run_command("x forms --budget 1 --seed 1")
      == CommandResult { exit_code: 1, stderr: "buyback: x: no such file or folder\n" }
    expect run_command("register forms --budget -1 --seed 1").exit_code == 2
    expect run_command("register forms --budget 1").exit_code == 2
  })
}

test "lost output is reported" with scenarios {
  with_tool(() => {
    process = start_command("register forms --budget 1005 --seed 1")
    process.close_output()
    expect process.wait_for_exit(1m) == 3
  })
}

// Runs the real command on a simulated machine, for the tests in this folder.
import server/scenarios { run_command, write_file }
import ./main

pub const forms_header = "form,holder,shares,ask,minimum\n"
pub const result_header = "form,holder,priority,minimum,pro_rata,outcome,sold,returned,price,paid\n"
pub const nine_to_eleven = "--lowest 9.00 --highest 11.00 --step 0.25"

pub const two_forms: List<Text> = ["1,ann,60,9,", "2,bob,140,10,50"]

// The asks fall below, between, on and above the prices of `nine_to_eleven`.
pub fn five_forms(anns_ask: Str = "any") -> List<Text> {
  [
    "1,ann,400,{anns_ask},",
    "2,bob,300,8.00,",
    "3,cy,550,9.30,",
    "4,dee,200,11.00,",
    "5,eve,100,11.01,",
  ]
}

pub fn with_command(scene: fn()) { scenarios.run(main.main, autostart: false, scene) }

// Writes the files "register" and "forms" from their rows. If no register is given, each holder
// holds just what they offer.
pub fn write_book(forms: [Text], register: [Text] = []) {
  holdings = if register.is_empty() { forms.map(holder_and_shares) } else { copy register }
  write_file("register", "holder,shares\n{lines_of(holdings)}")
  write_file("forms", "{forms_header}{lines_of(forms)}")
}

fn holder_and_shares(form: Str) -> Text { form.split(',').list()[1..3].join(",") }

fn lines_of(rows: [Text]) -> Text { rows.map(row => "{row}\n").join("") }

// Runs the command on those files, and returns its rows without their heading.
pub fn rows_for(options: Str) -> List<Text> {
  run = run_command("register forms {options}")
  expect run.exit_code == 0
  run.stdout.lines()[1..].map(row => "{row}")
}

// Returns the report's rows, having checked its heading and that the totals are as without it.
pub fn report_for(options: Str) -> List<Text> {
  run = run_command("register forms {options} --report")
  expect run.exit_code == 0 and run.stdout.starts_with("price,offered,bought,cost,factor,chosen\n")
  expect run.stderr == run_command("register forms {options}").stderr
  run.stdout.lines()[1..].map(row => "{row}")
}

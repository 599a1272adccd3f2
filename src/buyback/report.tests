// The command with --report.
import server/scenarios
import ./harness { five_forms, nine_to_eleven, report_for, with_command, write_book }

test "the report has a row for each price at which a form is entered" with scenarios {
  with_command(() => {
    write_book(five_forms())
    expect report_for("--budget 9500 --seed 1 {nine_to_eleven}") == [
      "9.00,700,700,6300.00,100.0000,false",
      "9.50,1250,1000,9500.00,80.0000,true",
      "11.00,1450,863,9493.00,59.5172,false",
    ]
  })
}

test "the factor is rounded down, and only counts standing forms without priority" with scenarios {
  with_command(() => {
    write_book(["1,ann,50,any,", "2,ann,40,9.10,", "3,bob,950,9.25,"])
    expect report_for("--budget 4625 --seed 1 {nine_to_eleven}")
      == ["9.00,50,50,450.00,100.0000,false", "9.25,1040,500,4625.00,43.1578,true"]

    write_book(["1,ann,600,10.00,600", "2,bob,990,10.00,990", "3,cy,100,90000.00,"])
    expect report_for("--budget 10000 --seed 7 {nine_to_eleven}")
      == ["10.00,1590,600,6000.00,,true"]

    write_book(["1,ann,300,any,", "2,bob,900,9.50,600", "3,cy,100,10.01,"])
    expect report_for("--budget 8000 --seed 1 --lowest 10 --highest 10")
      == ["10.00,1200,800,8000.00,66.6666,true"]
  })
}

test "the report chooses no row if nothing is bought, and has none with no candidates"
    with scenarios {
  with_command(() => {
    write_book(["1,ann,300,any,", "2,bob,100,12.00,"])
    expect report_for("--budget 8 --seed 1 {nine_to_eleven}") == ["9.00,300,0,0.00,,false"]

    write_book(["1,bob,100,12.00,"])
    expect report_for("--budget 8 --seed 1 {nine_to_eleven}").is_empty()
  })
}

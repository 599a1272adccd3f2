// Reads the register and the forms from CSV, and writes a settlement or its report as CSV.
import buyback {
  Book, Candidate, Form, Id, Line, Money, Outcome, Percent, Price, Refusal, Settlement, Shares,
}
import csv
import format { Flat }
import ./amounts { Ask }

pub data SheetError { message: Text }

data HoldingRow { holder: Id, shares: Shares }
HoldingRow is csv.Csv

// The minimum's column has to be there, or a misspelled heading would drop every condition.
data FormRow { form: Id, holder: Id, shares: Shares, ask: Ask, minimum: Shares? }
  where not ask.has_extra_places, "ask: must be a number with at most 2 decimal places"

FormRow is csv.Csv

data ResultRow {
  form: Text,
  holder: Text,
  priority: Bool,
  minimum: Shares?,
  pro_rata: Shares,
  outcome: Outcome,
  sold: Shares,
  returned: Shares,
  price: Price?,
  paid: Money,
}

ResultRow is csv.Csv

// With --trim, a row has one more column.
data TrimmedRow { usual: Flat<ResultRow>, trimmed: Shares }
TrimmedRow is csv.Csv

data ReportRow {
  price: Price,
  offered: Shares,
  bought: Shares,
  cost: Money,
  factor: Percent?,
  chosen: Bool,
}

ReportRow is csv.Csv

pub fn read_register(text: Str, edit book: Book) {
  if has_form_columns(text) {
    fail SheetError { message: "this looks like a forms file, and not a register" }
  }

  each_row<HoldingRow>(text, row => book.add_holding(row.holder, row.shares))
}

// The forms have a register's columns too, and would make every offer look like a whole holding.
fn has_form_columns(text: Str) -> Bool {
  reader = csv.named_reader(text, ',') catch e { fail SheetError { message: "{e}" } }
  csv.column_names<FormRow>().all(column => reader.names.has(column))
}

pub fn read_forms(text: Str, edit book: Book) {
  each_row<FormRow>(text, row => book.add_form(Form {
    id: row.form,
    holder: row.holder,
    shares: row.shares,
    ask: row.ask.price,
    minimum: row.minimum else 0,
  }))
}

fn each_row<Row: csv.Csv + Owned>(text: Str, add: fn(take Row) fails Refusal) {
  {
    var reader = csv.named_reader(text, ',')
    for column in csv.column_names<Row>() {
      if not reader.names.has(column) {
        fail SheetError { message: "there's no column called {column}" }
      }
    }

    while reader.next() {
      add(reader.decode<Row>()) catch Refusal(refusal) {
        fail SheetError { message: "{refusal.message}, on line {reader.line}" }
      }
    }
  } catch e {
    fail match e {
      SheetError(error) => error
      csv.ParseError(error) => SheetError { message: "{error}" }
      csv.RecordError(error) => SheetError { message: "{error}" }
    }
  }
}

pub fn write_settlement(settlement: Settlement, shows_trimmed: Bool = false) -> Text {
  if not shows_trimmed {
    return write_lines(settlement.lines, line => result_row(line, settlement.price))
  }

  write_lines(settlement.lines, line => TrimmedRow {
    usual: Flat(result_row(line, settlement.price)),
    trimmed: line.trimmed,
  })
}

fn result_row(line: Line, price: Price?) -> ResultRow {
  ResultRow {
    form: line.form.id,
    holder: line.form.holder,
    priority: line.has_priority,
    minimum: if line.form.minimum > 0 { line.form.minimum } else { none },
    pro_rata: line.pro_rata,
    outcome: line.outcome,
    sold: line.sold,
    returned: line.returned,
    price: if line.sold > 0 { price } else { none },
    paid: line.paid,
  }
}

// The row's first two columns have to be the form's id and its holder's.
fn write_lines<Row: csv.Csv + Owned>(lines: [Line], row_of: fn(Line) -> Row) -> Text {
  columns = csv.column_names<Row>()
  var sheet = "{columns.join(",")}\n"

  // A writer's formats are fixed, so there's one for each pair that the two ids need.
  var writers = Map<(csv.ColumnFormat, csv.ColumnFormat), csv.Writer>()
  for line in lines {
    formats = (id_format(line.form.id), id_format(line.form.holder))
    edit writer =
      writers.get_or_insert_by(formats, () => writer_for(columns, [formats.0, formats.1]))
    writer.write_record(row_of(line)) catch e {
      panic("every field of a result can be written: {e}")
    }

    sheet.add(writer.take_text())
  }

  sheet
}

fn writer_for(columns: [Text], take formats: List<csv.ColumnFormat>) -> csv.Writer {
  var writer = csv.Writer.for_people(',', formats, line_ending: :lf)
  writer.use_header(columns)
  writer
}

// `:words` marks what a spreadsheet would change as a number. But it would also mark ids such as
// E123, and no number starts with a letter.
fn id_format(id: Id) -> csv.ColumnFormat {
  if id[0].is_letter() { :general } else { :words }
}

pub fn write_report(candidates: [Candidate]) -> Text {
  var writer = csv.Writer.for_people(',', line_ending: :lf)
  writer.write_header<ReportRow>()
  for candidate in candidates {
    writer.write_record(ReportRow {
      price: candidate.price,
      offered: candidate.offered,
      bought: candidate.bought,
      cost: candidate.cost,
      factor: candidate.factor,
      chosen: candidate.is_chosen,
    }) catch e {
      panic("every field of a report can be written: {e}")
    }
  }

  writer.take_text()
}

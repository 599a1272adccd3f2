// The terms in which `settle` and `report` state their claims. None of this is run.
part of buyback

// What each holder is promised about their own form.
pub spec fn keeps_promises(line: Line, price: Price?) -> Bool {
  line.sold + line.returned + line.trimmed == line.form.shares
    and keeps_to_form(answer_of(line), price)
}

pub spec fn explains_sale(line: Line) -> Bool { fits_outcome(answer_of(line)) }

pub spec fn shares_sold(lines: [Line]) -> Int { lines.sum(line => line.sold) }

// Whether the form lost what src/rules/trimming.stet says, and is void just if that was all of it.
pub spec fn is_trimmed(line: Line, book: Book) -> Bool {
  line.trimmed == line.form.shares - shares_kept(line.form, book)
    and (line.outcome is :void) == (line.trimmed == line.form.shares)
    and if line.outcome is :void {
      not line.has_priority
        and line.pro_rata == 0
        and line.sold == 0
        and line.returned == 0
        and line.paid == 0
    }
}

pub spec fn shares_trimmed(lines: [Line], holder: Str) -> Int {
  lines.sum(line => if line.form.holder == holder { line.trimmed } else { 0 })
}

pub spec fn shares_sold_by(lines: [Line], holder: Str) -> Int {
  lines.sum(line => if line.form.holder == holder { line.sold } else { 0 })
}

// Whether the lines that aren't void give these answers, in the same order.
internal spec fn gives_answers(lines: [Line], answers: [Answer]) -> Bool {
  lines.filter(line => line.outcome is not :void).map(gist_of) == answers.map(gist)
}

// An answer without its position or its form's shares, which are what trimming can change.
internal spec fn gist(answer: Answer) -> Answer {
  Answer { ..answer, position: 0, form: Form { ..answer.form, shares: 0 } }
}

internal spec fn gist_of(line: Line) -> Answer { gist(answer_of(line)) }

// The answer that a line gives, but with its position and its form as they were before trimming.
spec fn answer_of(line: Line) -> Answer {
  Answer {
    position: line.position,
    form: line.form,
    outcome: line.outcome,
    has_priority: line.has_priority,
    pro_rata: line.pro_rata,
    sold: line.sold,
    returned: line.returned,
    paid: line.paid,
  }
}

pub spec fn is_above_range(form: Form, range: PriceRange?) -> Bool {
  range is some(announced) and form.ask is some(ask) and ask > announced.highest
}

pub spec fn forms_in_range(book: Book) -> [Form] {
  book.forms.filter(form => not is_above_range(form, book.range))
}

// Whether the row buys something, no row buys more, and no lower one as many.
pub spec fn is_best_row(row: Candidate, rows: [Candidate]) -> Bool {
  row.bought > 0 and every other in rows {
    other.bought < row.bought or (other.bought == row.bought and other.price >= row.price)
  }
}

// Whether it's `sold` as a percentage of `shares`, rounded down to four places.
pub spec fn is_factor(factor: Percent?, sold: Int, shares: Int) -> Bool {
  percent = factor else return shares == 0
  shares > 0 and percent.units * shares <= sold * 1_000_000 < (percent.units + 1) * shares
}

// Whether two books differ only in their order, and in forms that are out of range.
pub spec fn books_agree_in_range(a: Book, b: Book) -> Bool {
  a.range == b.range
    and is_permutation(forms_in_range(a), forms_in_range(b))
    and every holder: Text { a.holding(holder) == b.holding(holder) }
}

// The name that callers' own claims may still use.
pub spec fn is_same_tender(a: Book, b: Book) -> Bool { books_agree_in_range(a, b) }

pub spec fn is_same_answer(a: Line, b: Line) -> Bool { Line { ..a, position: b.position } == b }

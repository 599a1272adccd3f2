// What's true of the answers to the kept forms carries over to the forms as they were written.
part of written

// The next kept form has this form's id just if this one has shares left.
proof fn next_form_is_found(book: Book, position: Int) {
  spec kept = kept_forms(book.forms, book)

  require 0 <= position < book.forms.size

  spec form = book.forms[position]
  spec next = kept_forms(book.forms[..position], book).size

  claim if shares_kept(form, book) > 0 {
    next < kept.size and kept[next] == as_kept(form, book)
  } else {
    every other in kept { other.id != form.id }
  }

  prove book.forms == book.forms[..position] + [form] + book.forms[position + 1..]
}

pub proof fn promises_carry_over(book: Book, lines: [Line], answers: [Answer], price: Price?) {
  require lines.map(line => line.form) == book.forms
  require answers.map(answer => answer.form) == kept_forms(book.forms, book)
  require gives_answers(lines, answers), every line in lines { is_trimmed(line, book) }
  require every answer in answers { is_honored(answer, price) }

  claim every line in lines { keeps_promises(line, price) }
  claim shares_sold(lines) == shares_bought(answers)
  claim lines.sum(line => line.paid.units) == answers.sum(answer => answer.paid.units)
  claim every holder: Text {
    shares_trimmed(lines, holder)
      == shares_offered(book.forms, holder) - shares_offered(kept_forms(book.forms, book), holder)
  }

  claim every holder: Text {
    shares_sold_by(lines, holder) <= shares_offered(kept_forms(book.forms, book), holder)
  }

  each_line_has_an_answer(book, lines, answers)
  kept = lines.filter(line => line.outcome is not :void)
  prove shares_bought(kept.map(gist_of)) == shares_sold(lines)
  prove shares_bought(answers.map(gist)) == shares_bought(answers)
  prove kept.map(gist_of).sum(answer => answer.paid.units) == lines.sum(line => line.paid.units)
  prove answers.map(gist).sum(answer => answer.paid.units)
    == answers.sum(answer => answer.paid.units)
  prove every holder: Text {
    shares_offered(kept_forms(book.forms, book), holder) == total_kept(book.forms, holder, book)
  }
}

pub proof fn each_line_has_an_answer(book: Book, lines: [Line], answers: [Answer]) {
  require every line in lines { book.forms.has(line.form) }
  require answers.map(answer => answer.form) == kept_forms(book.forms, book),
    gives_answers(lines, answers)
  claim every line in lines {
    if line.outcome is not :void {
      any other in answers {
        other.form == as_kept(line.form, book) and gist(other) == gist_of(line)
      }
    }
  }
}

// `xs` and `ys` are the books' lines, and `x` and `y` the answers to the forms that they keep.
pub proof fn answers_carry_over(
  a: Book,
  b: Book,
  xs: [Line],
  ys: [Line],
  x: [Answer],
  y: [Answer],
) {
  require every line in xs { a.forms.has(line.form) and is_trimmed(line, a) }
  require every line in ys { b.forms.has(line.form) and is_trimmed(line, b) }
  require x.map(answer => answer.form) == kept_forms(a.forms, a), gives_answers(xs, x)
  require y.map(answer => answer.form) == kept_forms(b.forms, b), gives_answers(ys, y)
  require every answer in x {
    every other in y {
      if answer.form == other.form { differ_only_in_position(answer, other) }
    }
  }

  claim every line in xs {
    every other in ys {
      if line.form == other.form and line.trimmed == other.trimmed { is_same_answer(line, other) }
    }
  }

  each_line_has_an_answer(a, xs, x)
  each_line_has_an_answer(b, ys, y)
}

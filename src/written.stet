// Turns the answers to the kept forms into a line for each form as it was written.
part proofs/written

import ../buyback {
  Line, gist, gist_of, gives_answers, is_same_answer, is_trimmed, keeps_promises, shares_sold,
  shares_sold_by, shares_trimmed,
}
import ./book as books { Book, Form, Price, Shares, shares_offered }
import ./buying { Answer, differ_only_in_position, is_honored, shares_bought }
import ./trimming { as_kept, kept_forms, shares_kept, total_kept }

// Returns a line for each form as it was written, given the answers to those that trimming kept.
pub fn lines_as_written(book: Book, take answers: List<Answer>) -> List<Line> {
  proved require answers.map(answer => answer.form) == kept_forms(book.forms, book)
  proved require every answer in answers {
    answer.outcome is not :void and answer.sold + answer.returned == answer.form.shares
  }

  claim result.size == book.forms.size
  claim every i, line in result {
    line.position == i and line.form == book.forms[i] and is_trimmed(line, book)
  }

  claim gives_answers(result, old answers)

  // The answers are taken from the end of the list, so that their forms needn't be copied.
  answers.reverse()
  var lines = List<Line>()
  lines.reserve(book.forms.size)
  for position, form in book.forms {
    invariant lines.size == position
      and answers.size + kept_forms(book.forms[..position], book).size == (old answers).size
    invariant answers == (old answers).reversed()[..answers.size]
    invariant every i, line in lines {
      line.position == i and line.form == book.forms[i] and is_trimmed(line, book)
    }

    invariant gives_answers(lines, (old answers)[..(old answers).size - answers.size])

    proof next_form_is_found(book, position)
    if answers.last()?.form.id == form.id and answers.pop() is some(answer) {
      lines.push(kept_line(position, form.shares, answer))
    } else {
      lines.push(void_line(position, form))
    }
  }

  lines
}

fn kept_line(position: Int, written: Shares, take answer: Answer) -> Line {
  trimmed = written - answer.form.shares
  Line {
    position,
    form: Form { ..answer.form, shares: written },
    outcome: answer.outcome,
    has_priority: answer.has_priority,
    pro_rata: answer.pro_rata,
    sold: answer.sold,
    returned: answer.returned,
    paid: answer.paid,
    trimmed,
  }
}

fn void_line(position: Int, form: Form) -> Line {
  Line {
    position,
    form,
    outcome: :void,
    has_priority: false,
    pro_rata: 0,
    sold: 0,
    returned: 0,
    paid: 0,
    trimmed: form.shares,
  }
}

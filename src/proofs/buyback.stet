part of buyback

spec fn entry_of(line: Line) -> Entry { Entry { position: line.position, form: line.form } }

// Whether the lines are for exactly these entries, in any order.
spec fn answers(lines: [Line], entries: [Entry]) -> Bool {
  is_permutation(lines.map(entry_of), entries)
}

// Answering the entries that pass a test, and then those that don't, answers them all.
proof fn both_parts_answer(entries: [Entry], passes: fn(Entry) -> Bool, a: [Line], b: [Line]) {
  require answers(a, entries.filter(entry => passes(entry)))
  require answers(b, entries.filter(entry => not passes(entry)))
  claim answers(a + b, entries)

  permutation_partition(entries, entry => passes(entry), entry => not passes(entry))
  prove (a + b).map(entry_of) == a.map(entry_of) + b.map(entry_of)
}

proof fn sorting_restores_order(lines: [Line], entries: [Entry]) {
  require answers(lines, entries), lines.sorted((a, b) => a.position < b.position)
  require every i, entry in entries { entry.position == i }
  claim lines.size == entries.size
  claim every i, line in lines { line.position == i and line.form == entries[i].form }

  permutation_sorted(lines.map(entry_of), entries, (a, b) => a.position < b.position)
}

proof fn rounds_join(first: [Line], second: [Line], room: Int) {
  require every line in first { line.has_priority }
  require every line in second { takes_part(line) and not line.has_priority }
  require is_fair_round(first, room), is_fair_round(second, room - shares_sold(first))
  claim has_two_rounds(first + second, room)

  prove (first + second).filter(line => line.has_priority) == first

  filter_join(first, second, line => takes_part(line) and not line.has_priority)
  filter_none(first, line => takes_part(line) and not line.has_priority)
  filter_all(second, line => takes_part(line) and not line.has_priority)
  prove (first + second).filter(line => takes_part(line) and not line.has_priority) == second
}

proof fn rounds_ignore_others(lines: [Line], others: [Line], room: Int) {
  require has_two_rounds(lines, room)
  require every line in others { not takes_part(line) and not line.has_priority }
  claim has_two_rounds(lines + others, room)

  prove (lines + others).filter(line => line.has_priority)
    == lines.filter(line => line.has_priority)
  prove (lines + others).filter(line => takes_part(line) and not line.has_priority)
    == lines.filter(line => takes_part(line) and not line.has_priority)
}

proof fn rounds_ignore_order(a: [Line], b: [Line], room: Int) {
  require has_two_rounds(a, room), is_permutation(a, b)
  claim has_two_rounds(b, room)

  permutation_filter(a, b, line => line.has_priority)
  permutation_filter(a, b, line => takes_part(line) and not line.has_priority)
  round_ignores_order(
    a.filter(line => line.has_priority),
    b.filter(line => line.has_priority),
    room,
  )
  round_ignores_order(
    a.filter(line => takes_part(line) and not line.has_priority),
    b.filter(line => takes_part(line) and not line.has_priority),
    room - shares_sold(a.filter(line => line.has_priority)),
  )
}

proof fn round_ignores_order(a: [Line], b: [Line], room: Int) {
  require is_fair_round(a, room), is_permutation(a, b)
  claim is_fair_round(b, room) and shares_sold(a) == shares_sold(b)
}

part of buyback

spec fn entry_of(line: Line) -> Entry { Entry { position: line.position, form: line.form } }

// Whether the lines are for exactly these entries, in any order.
spec fn answers(lines: [Line], entries: [Entry]) -> Bool {
  is_permutation(lines.map(entry_of), entries)
}

// Answering the entries that pass a test, and then those that don't, answers them all.
proof fn both_parts_answer(entries: [Entry], passes: fn(Entry) -> Bool, a: [Line], b: [Line]) {
  require answers(a, entries.filter(entry => passes(entry)))
  require answers(b, entries.filter(entry => not passes(entry)))
  claim answers(a + b, entries)

  permutation_partition(entries, entry => passes(entry), entry => not passes(entry))
  prove (a + b).map(entry_of) == a.map(entry_of) + b.map(entry_of)
}

proof fn sorting_restores_order(lines: [Line], entries: [Entry]) {
  require answers(lines, entries), lines.sorted((a, b) => a.position < b.position)
  require every i, entry in entries { entry.position == i }
  claim lines.size == entries.size
  claim every i, line in lines { line.position == i and line.form == entries[i].form }

  permutation_sorted(lines.map(entry_of), entries, (a, b) => a.position < b.position)
}

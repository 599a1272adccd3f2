part of buyback

// Whether the lines are for exactly these entries, in any order.
spec fn answers(lines: [Line], entries: [Entry]) -> Bool {
  is_permutation(lines.map(line => line.form), entries.map(entry => entry.form))
}

// Answering the entries that pass a test, and then those that don't, answers them all.
proof fn both_parts_answer(entries: [Entry], passes: fn(Entry) -> Bool, a: [Line], b: [Line]) {
  require answers(a, entries.filter(entry => passes(entry)))
  require answers(b, entries.filter(entry => not passes(entry)))
  claim answers(a + b, entries)

  parts = entries.filter(entry => passes(entry)) + entries.filter(entry => not passes(entry))
  permutation_partition(entries, entry => passes(entry), entry => not passes(entry))
  prove (a + b).map(line => line.form) == a.map(line => line.form) + b.map(line => line.form)
  prove parts.map(entry => entry.form)
    == entries.filter(entry => passes(entry)).map(entry => entry.form)
      + entries.filter(entry => not passes(entry)).map(entry => entry.form)
}

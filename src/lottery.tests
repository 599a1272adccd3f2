import ./book { Id }

fn form_of(holder: Id, id: Id) -> Form { Form { id, holder, shares: 1, ask: 10 } }

fn some_forms() -> List<Form> {
  [
    form_of("ann", "a3"),
    form_of("bob", "b"),
    form_of("ann", "a1"),
    form_of("cy", "c"),
    form_of("ann", "a2"),
  ]
}

fn drawn_ids(forms: [Form], seed: Int) -> Text {
  draw_order(with_positions(forms), seed).map(entry => entry.form.id).join(" ")
}

// A published result has to be repeatable by later versions.
test "a seed always gives the same order" {
  expect [drawn_ids(some_forms(), 1), drawn_ids(some_forms(), 2)]
    == ["a1 a2 a3 b c", "c b a1 a2 a3"]
}

test "holders' ids are shuffled from their order as text, even if they're numbers" {
  forms = [form_of("9", "a"), form_of("10", "b"), form_of("100", "c")]
  expect [drawn_ids(forms, 1), drawn_ids(forms, 2)] == ["b c a", "a c b"]
}

test "a holder's forms stay together, however the forms are listed" (seed: Int) {
  expect drawn_ids(some_forms(), seed).contains("a1 a2 a3")
  expect drawn_ids(some_forms().reversed(), seed) == drawn_ids(some_forms(), seed)
}

test "a holder with three forms comes first no more often than one with one" {
  var wins = Map<Text, Int>()
  for seed in 0..3000 {
    wins.increment(draw_order(with_positions(some_forms()), seed)[0].form.holder)
  }

  expect wins.size == 3 and wins.all((_, count) => 900 <= count <= 1100)
}

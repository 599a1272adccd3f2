part of lottery

spec fn goes_before(a: Form, b: Form, places: Map<Text, Int>) -> Bool {
  (first, second) = (places.get(a.holder) else 0, places.get(b.holder) else 0)
  first < second or (first == second and is_later(b.id, a.id))
}

spec fn is_in_order(forms: [Form], places: Map<Text, Int>) -> Bool {
  opaque

  forms.sorted((a, b) => goes_before(a, b, places))
}

proof fn shuffle_ignores_listing(a: [Entry], b: [Entry], seed: Int) {
  require is_permutation(a.map(entry => entry.form), b.map(entry => entry.form))
  claim shuffled_holders(a, seed) == shuffled_holders(b, seed)

  permutation_map(a.map(entry => entry.form), b.map(entry => entry.form), form => form.holder[..])
  prove a.map(entry => entry.form).map(form => form.holder[..])
    == a.map(entry => entry.form.holder[..])
  prove b.map(entry => entry.form).map(form => form.holder[..])
    == b.map(entry => entry.form.holder[..])
  has_one_sorting(
    a.map(entry => entry.form.holder[..]),
    b.map(entry => entry.form.holder[..]),
    sorted_holders(a),
    sorted_holders(b),
  )
}

proof fn has_one_order(a: [Form], b: [Form], places: Map<Text, Int>) {
  require is_permutation(a, b), a.all_distinct(form => form.id)
  require is_in_order(a, places), is_in_order(b, places)
  claim a == b
}

proof fn has_one_sorting(a: [Str], b: [Str], sorted_a: [Str], sorted_b: [Str]) {
  require is_permutation(a, b), is_permutation(sorted_a, a), is_permutation(sorted_b, b)
  require sorted_a.sorted((x, y) => x < y), sorted_b.sorted((x, y) => x < y)
  claim identical(sorted_a, sorted_b)
}

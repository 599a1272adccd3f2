// The seeded order that decides the draw, and who gets the odd shares in a cut.
import random
import ./book { Form }

// A form, and its position in the book.
pub data Entry { position: Int, form: Form }

// Each holder has one place in the order, and their forms stay together there, so sending more
// forms gives no more chances. The order depends on the ids, and not on how the forms are listed.
pub fn draw_order(forms: [Form], seed: Int) -> List<Entry> {
  claim is_permutation(result, numbered(forms))
  claim is_permutation(result.map(entry => entry.form), forms)
  claim every entry in result { forms.get(entry.position) == entry.form }

  places = holder_places(forms, seed)
  var entries = numbered(forms)
  entries.sort_by(entry => {
    (places.get(entry.form.holder) else panic("every holder has a place"), entry.form.id[..])
  })

  entries
}

pub fn numbered(forms: [Form]) -> List<Entry> {
  claim result.size == forms.size
  claim every i, entry in result { entry.position == i and entry.form == forms[i] }

  List.filled_by(forms.size, position => Entry { position, form: forms[position] })
}

fn holder_places(forms: [Form], seed: Int) -> Map<Text, Int> {
  var holders: List<Text> = forms.map(form => form.holder).sorted(), rng = random.new(seed)
  holders.dedup()
  rng.shuffle(edit holders)

  var places = Map<Text, Int>()
  for place, holder in holders { places[holder] = place }
  places
}

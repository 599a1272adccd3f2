// The seeded order that decides the draw, and who gets the odd shares in a cut.
part proofs/lottery

import random
import ./book { Form, Id }
import ./ids { is_later, sort_key }

// A form, and its position in the book.
pub data Entry { position: Int, form: Form }

// Whether no other holder's form comes between two of one holder's.
pub spec fn keeps_holders_together(forms: [Form]) -> Bool {
  opaque
  every last in 0..forms.size {
    every first in 0..last {
      if forms[first].holder == forms[last].holder {
        every i in first..last { forms[i].holder == forms[last].holder }
      }
    }
  }
}

pub spec fn puts_earlier_ids_first(forms: [Form]) -> Bool {
  opaque
  every last in 0..forms.size {
    every first in 0..last {
      if forms[first].holder == forms[last].holder { not is_later(forms[first].id, forms[last].id) }
    }
  }
}

// Each holder has one place in the order, and their forms stay together there, so sending more
// forms gives no more chances.
pub fn draw_order(take entries: List<Entry>, seed: Int) -> List<Entry> {
  claim is_permutation(result, old entries)
  claim is_permutation(result.map(entry => entry.form), (old entries).map(entry => entry.form))
  claim keeps_holders_together(result.map(entry => entry.form))
  claim puts_earlier_ids_first(result.map(entry => entry.form))
  claim is_in_order(result.map(entry => entry.form), places_of(shuffled_holders(old entries, seed)))

  places = places_of(shuffled_holders(entries, seed))
  entries.sort_by(entry => {
    place = places.get(entry.form.holder) else panic("every holder has a place")
    (place, sort_key(entry.form.id))
  })

  prove every entry in entries { places.has(entry.form.holder) }
  prove entries.sorted(
    (a, b) => (places.get(a.form.holder) else 0) < (places.get(b.form.holder) else 0)
  )
  entries
}

// The order depends on the ids and the seed, and not on how the forms are listed.
pub proof fn draw_ignores_listing(a: List<Entry>, b: List<Entry>, seed: Int) {
  require is_permutation(a.map(entry => entry.form), b.map(entry => entry.form))
  require a.all_distinct(entry => entry.form.id)
  claim draw_order(a, seed).map(entry => entry.form) == draw_order(b, seed).map(entry => entry.form)

  shuffle_ignores_listing(a, b, seed)
  has_one_order(
    draw_order(a, seed).map(entry => entry.form),
    draw_order(b, seed).map(entry => entry.form),
    places_of(shuffled_holders(a, seed)),
  )
}

pub fn with_positions(forms: [Form]) -> List<Entry> {
  claim result.size == forms.size
  claim every i, entry in result { entry.position == i and entry.form == forms[i] }

  List.filled_by(forms.size, position => Entry { position, form: forms[position] })
}

fn shuffled_holders(entries: [Entry], seed: Int) -> List<Str> {
  claim every entry in entries { result.has(entry.form.holder) }

  var holders = sorted_holders(entries), rng = random.new(seed)
  holders.dedup()
  rng.shuffle(edit holders)
  holders
}

// The ids are borrowed and sorted in place, so that none is copied.
fn sorted_holders(entries: [Entry]) -> List<Str> {
  claim is_permutation(result, entries.map(entry => entry.form.holder[..]))
  claim result.sorted((a, b) => a < b)

  var holders = entries.map(entry => entry.form.holder[..])
  holders.sort()
  holders
}

fn places_of(holders: [Str]) -> Map<Text, Int> {
  claim every holder in holders { result.has(holder) }
  claim every holder, place in result { holders.get(place) == holder }

  var places = Map<Text, Int>()
  for place, holder in holders { places[holder] = place }
  places
}

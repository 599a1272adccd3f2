// Compares ids as whoever checks the register or the forms would.
import unicode

// Returns what a reader sees of an id. Hidden characters are dropped, each run of white space is
// one plain space, and an accented letter is the same however it was typed.
pub fn appearance(id: Str) -> Text {
  var shown = ""
  for char in id.chars {
    if not is_hidden(char) { shown.push_char(char) }
  }

  unicode.nfc(unicode.words(shown).join(" "))
}

fn is_hidden(char: Char) -> Bool {
  unicode.is_default_ignorable(char) or (unicode.category(char) is :control and not char.is_space())
}

// The one order of form ids, for trimming, the draw and the cut.
pub spec fn is_later(a: Str, b: Str) -> Bool {
  natural_key(b) < natural_key(a) or (natural_key(b) == natural_key(a) and b < a)
}

// Returns a key that puts ids in that order.
pub fn sort_key(id: Str) -> (List<u8>, Str) { (natural_key(id), id) }

// Returns a key that sorts ids as text, except that each run of digits goes by its value, so that
// f9 comes before f10. Ids that differ only in leading zeros have the same key.
fn natural_key(id: Str) -> List<u8> {
  var key = List<u8>()
  for run in id.bytes.chunks_by(byte => byte.is_digit()) {
    var significant = run
    if run[0].is_digit() {
      significant = run[run.skip(0, "0")..]

      // A shorter number is smaller, so its length goes first, as bytes that add up to it.
      key.push('0')
      key.grow_by(significant.size / 255, 255)
      key.push(u8(significant.size % 255))
    }

    key.extend(significant)
  }

  key
}

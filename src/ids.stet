// Tells when two ids would look the same to whoever checks the register or the forms.
import unicode

// Returns what a reader sees of an id. Hidden characters are dropped, each run of white space is
// one plain space, and an accented letter is the same however it was typed.
pub fn appearance(id: Str) -> Text {
  var shown = ""
  for char in id.chars {
    if not is_hidden(char) { shown.push_char(char) }
  }

  unicode.nfc(unicode.words(shown).join(" "))
}

fn is_hidden(char: Char) -> Bool {
  unicode.is_default_ignorable(char) or (unicode.category(char) is :control and not char.is_space())
}

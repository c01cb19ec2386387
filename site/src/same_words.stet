// Says what "the same words" are, for a rewording, an amendment and a search alike.
import unicode

// Two texts have the same key if they differ only in capitals and in the space between their words
// or before a comma.
pub fn words_key(text: Str) -> Text { unicode.name_key(tidy(text).replace(" ,", ",")) }

// Puts text on one line, with single spaces between its words.
pub fn tidy(text: Str) -> Text {
  var line = "", follows_space = false
  for letter in unicode.trim(text).chars {
    if not letter.is_space() {
      if follows_space { line.add(" ") }
      line.push_char(letter)
    }

    follows_space = letter.is_space()
  }

  line
}

// Which spellings are the same ink, and how a list of inks is written.
import unicode
import ./mistakes { Mistake }

// Two names are one ink if they have the same key.
pub data InkName { spelling: Str, key: Text }

const empty_station = "-"

// Returns none for the dash that stands for an empty station.
pub fn InkName.read(text: Str) -> InkName? {
  spelling = unicode.trim(text)
  key = unicode.name_key(visible_words(spelling))
  if key.is_empty() { fail Mistake.no_ink_name }
  if key == empty_station { none } else { InkName { spelling, key } }
}

// Passes each item of a list to `add`, which returns false if it already has that ink. The items
// are read one at a time, so the list's first mistake is the one that's reported.
pub fn read_list(list: Str, add: fn(InkName?) -> Bool fails Mistake) {
  for item in list.split(',') {
    if not add(InkName.read(item)) { fail Mistake.repeated_ink(unicode.trim(item)) }
  }
}

pub fn looks_blank(text: Str) -> Bool {
  text.chars.all(char => char.is_space() or is_invisible(char))
}

// What a person sees of the text: its words, one space apart, with no invisible characters.
pub fn visible_words(text: Str) -> Text {
  var visible = ""
  for char in text.chars {
    if char.is_space() or not is_invisible(char) { visible.push_char(char) }
  }

  unicode.words(visible).join(" ")
}

fn is_invisible(char: Char) -> Bool {
  char.is_unsafe_to_print() or unicode.is_default_ignorable(char)
}

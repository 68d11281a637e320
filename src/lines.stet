// Tells the lines of the owner's file apart, and catches those that have been joined together.
import time
import unicode
import ./mistakes { Mistake }
import ./names { looks_blank, visible_words }

// Each kind of line has the text that's still to be read.
pub type Line =
  | skipped
  | station_count(Str)
  | loaded(Str)
  | ink_list(Str)
  | reservation(station: Str, wish: Str)
  | job(Str)

pub fn Line.of(bytes: [u8]) -> Line {
  line = unicode.trim(without_marks(bytes.utf8() else fail Mistake.not_utf8))
  if line.is_empty() { return :skipped }
  if line.starts_with("#") {
    if has_joined_job(line) { fail Mistake.joined_job }
    return :skipped
  }

  // Reservations come before jobs, since a note can have a bar in it.
  (setting, after_colon) = line.cut(':')
  if after_colon is some(wish) and station_in(setting) is some(station) {
    return :reservation(station, wish)
  }

  if line.has('|') { return :job(line) }

  value = after_colon else fail Mistake.unknown_line
  match unicode.name_key(setting)[..] {
    "stations" => :station_count(value)
    "loaded" => :loaded(value)
    "inks" => :ink_list(value)
    else => fail Mistake.unknown_line
  }
}

// CR LF comes before CR, so that it counts as one ending.
const other_line_endings: List<Text> = [
  "\r\n",
  "\r",
  "\u{b}",
  "\u{c}",
  "\u{85}",
  "\u{2028}",
  "\u{2029}",
]

// Turns every line ending into LF. If one were missed, a comment would hide the jobs below it.
pub fn with_line_feeds(take text: List<u8>) -> List<u8> {
  for ending in other_line_endings { text = text.replace(ending, "\n") }
  text
}

const byte_order_mark = "\u{feff}"

// Any line may start a file that was joined on, and each empty file before it leaves a mark too.
fn without_marks(line: Str) -> Str {
  var rest = line
  while rest.strip_prefix(byte_order_mark) is some(after) { rest = after }
  rest
}

// Returns the "2" of "station 2".
fn station_in(setting: Str) -> Str? {
  if setting.has('|') { return none }
  (keyword, station) = cut_keyword(setting)
  if keyword == "station" and not station.is_empty() { station } else { none }
}

// Returns the first word in lower case, and the rest as it's written.
pub fn cut_keyword(text: Str) -> (Text, Str) {
  word = unicode.words(text).first() else return ("", "")
  (unicode.name_key(word), unicode.trim(unicode.trim(text).trim_prefix(word)))
}

// Reads what follows "closed". It's refused if it would hide another line.
pub fn read_note(text: Str) -> Text? {
  if has_joined_job(text) { fail Mistake.joined_job }
  if has_reservation(text) { fail Mistake.joined_reservation }
  if looks_blank(text) { none } else { text }
}

// Whether a day and a bar come straight after other words, as when a file with no last line break
// has another joined on. After a space or a `#`, they're taken to be meant.
fn has_joined_job(remark: Str) -> Bool {
  for bar, byte in remark.bytes {
    if byte != '|' { continue }
    (before, _) = unicode.split_suffix_where(remark[..bar], char => char.is_space())
    day = before.last_bytes("2027-01-31".size)
    if time.Date.parse(day) is none { continue }

    var words = before.trim_suffix(day)
    if words.next_back() is some(last) and not last.is_space() and last != '#' { return true }
  }

  false
}

// Whether the note has "station", a number and a colon, in any case and however they're spaced.
fn has_reservation(note: Str) -> Bool {
  unicode.name_key(visible_words(note)).split_text("station")[1..].any(after => {
    (before_colon, some(_)) = after.cut(':') else return false
    digits = before_colon.trim().trim_prefix("+")
    not digits.is_empty() and digits.bytes.all(byte => byte.is_digit())
  })
}

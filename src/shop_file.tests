import random

fn mistake_in(file: [u8]) -> (Int?, Mistake)? {
  _ = parse(file) catch e { return (e.line, e.mistake) }
  none
}

test "reads the press and the jobs" {
  shop = parse("""
    # This week
    stations: 4
    loaded: white, -, black

    2027-01-11 | Order #12: tees | red, white
    """)
  due = time.Date.of(2027, 1, 11) else panic("that's a date")
  expect shop.stations == 4 and shop.loaded == [0, none, 1] and shop.starting_lineup() == 0b011
  expect shop.ink_names == ["white", "black", "red"]
  expect shop.jobs == [Job { name: "Order #12: tees", due, inks: 0b101, is_rush: false }]
}

test "an ink is the same in any case, and keeps its first spelling" {
  shop = parse("stations: 1\n2027-01-11 | a | Café\n2027-01-11 | b |\tCAFE\u{301} ")
  expect shop.ink_names == ["Café"] and shop.jobs.map(job => job.inks) == [1, 1]
}

const spaces: List<Text> = [" ", "  ", "\t", "\u{a0}", "\u{2009}", "\u{202f}", "\u{3000}"]

const invisibles: List<Text> = [
  "\u{0}",
  "\u{1a}",
  "\u{ad}",
  "\u{200b}",
  "\u{200e}",
  "\u{202c}",
  "\u{2060}",
  "\u{fe0f}",
  "\u{feff}",
]

fn one_of(edit rng: random.Rng, choices: [Text]) -> Text {
  rng.choice(choices) else panic("there's something to choose")
}

fn in_any_case(edit rng: random.Rng, words: Str) -> Text {
  var text = ""
  for char in words.chars {
    text.push_char(if rng.below(2) == 0 { unicode.upper_char(char) } else { char })
  }

  text
}

// Writes the name in another way that a person would read as the same.
fn respell(edit rng: random.Rng, name: Str) -> Text {
  var text = ""
  for char in in_any_case(edit rng, " {name} ").chars {
    if rng.below(4) == 0 { text.add(one_of(edit rng, invisibles)) }
    if char == ' ' { text.add(one_of(edit rng, spaces)) } else { text.push_char(char) }
  }

  text
}

const close_names: List<Text> = [
  "navy", "navy blue", "navy-blue", "cafe", "café", "red 1 2", "red 12", "red 1²", "red #12",
]

test "two names are one ink just if they read the same" (seed: Int) {
  var rng = random.new(seed), file = "stations: 64\n"
  file.add("loaded:{close_names.map(name => respell(edit rng, name)).join(",")}\n")
  for name in close_names { file.add("2027-01-11 | job |{respell(edit rng, name)}\n") }

  shop = parse(file)
  expect shop.ink_names.size == close_names.size
  for ink, job in shop.jobs {
    expect shop.loaded[ink] == ink and job.inks == inks.only(ink)
  }
}

test "what reads as a dash, a blank or a repeat is taken for one" (seed: Int) {
  var rng = random.new(seed)
  blank = respell(edit rng, "")
  expect parse("stations: 1\nloaded:{respell(edit rng, "-")}").loaded == [none]
  expect parse("stations: 1\nloaded:{blank}").loaded.is_empty()
  expect mistake_in("2027-01-11 | a | red,{blank}") == (1, :no_ink_name)
  expect mistake_in("2027-01-11 |{blank}| red") == (1, :no_job_name)
  expect mistake_in("loaded: sky blue,{respell(edit rng, "sky blue")}")
    is some((_, :repeated_ink(_)))
}

// The line and the message.
fn refusal_of(file: [u8]) -> (Int?, Text)? {
  mistake_in(file).map(((line, mistake)) => (line, mistake.message()))
}

fn some_close_names(edit rng: random.Rng, count: Int) -> List<Text> {
  var names = copy close_names
  rng.shuffle(edit names)
  names.first_items(count)
}

test "a list refuses the first name that it lacks, or else changes nothing" (seed: Int) {
  var rng = random.new(seed)
  listed = some_close_names(edit rng, close_names.size - rng.below(3))
  list = "inks:{listed.map(name => respell(edit rng, name)).join(",")}"
  list_at = rng.below(5)
  loaded_at = rng.below(4)

  var lines = List<Text>(), first_slip: (Int?, Text)? = none
  for at in 0..4 {
    var spellings = List<Text>()
    for name in some_close_names(edit rng, 1 + rng.below(3)) {
      spelling = respell(edit rng, name)
      spellings.push(spelling)
      if first_slip is none and not listed.has(name) {
        line = at + 1 + Int(list_at <= at)
        first_slip = (line, "\"{unicode.trim(spelling)}\" isn't in the list of inks")
      }
    }

    start = if at == loaded_at { "loaded: -," } else { "2027-01-11 | job |" }
    lines.push("{start}{spellings.join(",")}")
  }

  lines.push("stations: 4")
  without_list = parse(lines.join("\n"))
  lines.insert(list_at, list)
  expect refusal_of(lines.join("\n")) == first_slip
  if first_slip is none { expect parse(lines.join("\n")) == without_list }
}

test "reads a file from Windows, with the settings last" {
  shop = parse("\u{feff}2027-01-11|a|red\r\nLoaded:\r\nStations: 1\r\n")
  expect shop.stations == 1 and shop.starting_lineup() == 0 and shop.ink_names == ["red"]
}

test "a comment that ends with a lone CR doesn't hide the jobs below it" {
  shop = parse("stations: 1\n# Monday\r2027-01-11 | Tees | red\r2027-01-11 | Caps | navy\r")
  expect shop.jobs.map(job => job.name) == ["Tees", "Caps"]
}

type LineKind = job | comment | blank

// Everything after which Unicode says that a new line has to start.
table Ending          | text: Str {
  lf                  | "\n"
  cr_lf               | "\r\n"
  cr                  | "\r"
  vertical_tab        | "\u{b}"
  form_feed           | "\u{c}"
  next_line           | "\u{85}"
  line_separator      | "\u{2028}"
  paragraph_separator | "\u{2029}"
}

test "each line is read and counted, however it ends" (lines: List<(LineKind, Ending)>) {
  var file = "stations: 1\n", names = List<Text>()
  for at, (kind, ending) in lines {
    line: Text = match kind {
      :job => "2027-01-11 | job {at} | red"
      :comment => "# 2027-01-11 | canceled | blue"
      :blank => " "  // With nothing between them, a CR and an LF would be one ending.
    }

    file.add("{line}{ending.text}")
    if kind is :job { names.push("job {at}") }
  }

  expect parse(file).jobs.map(job => job.name) == names
  expect mistake_in("{file}tees") == (lines.size + 2, :unknown_line)
  expect mistake_in(concat([file, [0xff]])) == (lines.size + 2, :not_utf8)
}

const lines_of_each_kind: List<Text> = [
  "stations: 2",
  "station 2: only blue",
  "inks: red, blue",
  "loaded: red",
  "# 2027-01-11 | canceled | blue",
  " ",
  "2027-01-11 | Tees | red",
  "  2027-01-12 | Caps | blue",
]

// Any line may start a file that was joined on. An empty file leaves just its mark, so there can be
// several in a row.
test "byte-order marks change nothing, whichever lines they start" (seed: Int, ending: Ending) {
  var rng = random.new(seed), lines = copy lines_of_each_kind
  rng.shuffle(edit lines)
  var joined = ""
  for line in lines {
    joined.add("{"\u{feff}".repeat(rng.below(3))}{line}{ending.text}")
  }

  joined.add("\u{feff}".repeat(rng.below(3)))
  expect parse(joined) == parse(lines.join("\n"))
  expect mistake_in("{joined}Monday | Bags | red") == (lines.size + 1, :bad_date("Monday"))
}

// What a comment or a note may be made of.
const scraps: List<Text> = [
  "end",
  "é",
  "7",
  "-",
  ",",
  "|",
  "#",
  " ",
  "\u{a0}",
  "\u{feff}",
  " 2027-01-08 | Old | gold",
]

fn some_scraps(edit rng: random.Rng) -> Text {
  var text = ""
  for _ in 0..rng.below(5) { text.add(one_of(edit rng, scraps)) }
  text
}

fn some_spaces(edit rng: random.Rng) -> Text { one_of(edit rng, spaces).repeat(rng.below(3)) }

const line_starts: List<Text> = [
  "#",
  "station 2: closed",
  "station 2: closed for",
  "station 2: only blue",
  "stations: 2",
  "inks: red, blue",
  "loaded: red",
  "2027-01-11 | Caps | blue",
  "2027-01-11 | Caps | blue | rush",
]

test "a job that's joined straight onto any line is refused, and never lost" (seed: Int) {
  var rng = random.new(seed)
  for start in line_starts {
    line = "{start}{some_scraps(edit rng)}"
    last = line.char_list().last() else panic("no line is empty")
    if last.is_space() or last == '#' { continue }  // The job then looks commented out.

    day = "{rng.below(10_000).zero_pad(4)}-{rng.between(1, 12).zero_pad(2)}-28"
    job = "{day}{some_spaces(edit rng)}|{some_spaces(edit rng)}Tees | red"
    count = if start.starts_with("stations") { "" } else { "stations: 9" }
    expect mistake_in("{count}\n{line}{job}") is some((some(2), _))
  }
}

test "a comment or a note is accepted if each day in it stands apart, or has no bar" (seed: Int) {
  var rng = random.new(seed)
  apart = "{one_of(edit rng, spaces)}2027-01-11{some_spaces(edit rng)}| Old | gold"
  for start in ["#", "station 2: closed "] {
    for end in [apart, "#2027-01-11|Old", "v2027-01-11", "v2027-01-11 a | b", "v2027-13-45 | b"] {
      expect parse("stations: 2\n{start}{some_scraps(edit rng)}{end}").jobs.is_empty()
    }
  }

  expect mistake_in("stations: 2\nstation 2: closed{apart}") is none
}

test "a mistake in the settings is refused" {
  expect mistake_in("") == (none, :no_station_count)
  expect mistake_in("stations: {each("0", "-1", "six", "", "99999999999999999999")}")
    == (1, :bad_station_count)
  expect mistake_in("stations: 2\nstations: 2") == (2, :repeated_setting)
  expect mistake_in("loaded:\nloaded: red") == (2, :repeated_setting)
  expect mistake_in("loaded: red, -, blue\nstations: 2") == (1, :overloaded(2))
  expect mistake_in("loaded: red, Red") == (1, :repeated_ink("Red"))
  expect mistake_in("loaded: red,, blue") == (1, :no_ink_name)
}

test "a mistake in the list of inks is refused" {
  expect mistake_in("inks: red\nstations: 1\nInks: red") == (3, :repeated_setting)
  expect mistake_in("inks:{each("", " \u{200b}", "red,", ",red", "red,,blue", "-", "red, -")}")
    == (1, :no_ink_name)
  expect mistake_in("inks: sky blue, red, Sky  Blue") == (1, :repeated_ink("Sky  Blue"))
}

test "a mistake in a job is refused" {
  expect mistake_in(each("tees", "heads: 6", "2027-01-11 | red")) == (1, :unknown_line)
  expect mistake_in("2027-01-11 | a | b | red") == (1, :bad_mark)
  expect mistake_in("2027-02-29 | a | red") == (1, :bad_date("2027-02-29"))
  expect mistake_in("2027-01-11 | | red") == (1, :no_job_name)
  expect mistake_in("2027-01-11 | a | {each("", "-", "red,")}") == (1, :no_ink_name)
  expect mistake_in("2027-01-11 | a | red, red") == (1, :repeated_ink("red"))
  expect mistake_in("\n2027-01-11 | a | red, blue\nstations: 1") == (2, :job_too_large(2, 1))
  expect mistake_in(['\n', 0xff]) == (2, :not_utf8)
}

test "a fourth field marks a rush, in any case and with any spaces around it" {
  space = each(spaces).repeat(each(0, 1))
  mark = "{space}{each("rush", "RUSH", "rUsh")}{space}"
  shop = parse("stations: 1\n2027-01-11 | a | red|{mark}\n2027-01-11 | b | red")
  expect shop.jobs.map(job => job.is_rush) == [true, false] and shop.ink_names == ["red"]
}

test "a name or a note that says rush marks nothing" {
  shop = parse("""
    stations: 3
    station 3: closed | for | the | rush
    2027-01-11 | rush | red
    2027-01-11 | Mats | rush
    2027-01-11 | RUSH: Tees | red, rush
    """)
  expect shop.jobs.map(job => job.is_rush) == [false, false, false]
}

test "nothing else can follow a job's inks" {
  for field in ["", " ", "-", "rushed", "ru sh", "rush rush", "rush, gold", "rush # today"] {
    expect mistake_in("2027-01-11 | a | red |{field}") == (1, :bad_mark)
  }

  expect mistake_in("Monday | | | red") == (1, :bad_mark)
  expect mistake_in("2027-01-11 | a | red | {each("rush |", "rush | rush", "| rush", "b | c | d")}")
    == (1, :unknown_line)
}

test "a rush job's other mistakes are still refused" {
  expect mistake_in("Monday | a | red | rush") == (1, :bad_date("Monday"))
  expect mistake_in("2027-01-11 | | red | rush") == (1, :no_job_name)
  expect mistake_in("2027-01-11 | a | | rush") == (1, :no_ink_name)
}

test "a file can name 64 inks, and no more" {
  file = "stations: 70\n2027-01-11 | all | {List.filled_by(64, n => "ink {n}").join(", ")}"
  expect parse(file).jobs[0].inks == u64.max_value()
  expect mistake_in("{file}\nloaded: gold") == (3, :too_many_inks("gold"))
}

test "only the listed inks that are used count toward the 64" {
  names = List.filled_by(100, n => "ink {n}")
  file = "inks: {names.join(",")}\nstations: 70\n2027-01-11 | all | {names[36..].join(",")}"
  expect parse(file).jobs[0].inks == u64.max_value()
  expect mistake_in("{file}\nloaded: ink 0") == (4, :too_many_inks("ink 0"))
}

test "reads reserved stations from anywhere, with their keywords in any case" {
  space = each(spaces)
  shop = parse("""
    Station{space}4{space}:{space}ONLY{space}Navy  blue
    stations: 5
    2027-01-11 | station 5: closed | red, navy blue
    STATION 1:Closed
    station 2: closed{space}for the Dryer:  #2 | hot, too
    station 3: closed \u{200b}
    """)
  expect shop.ink_names == ["Navy  blue", "red"] and shop.jobs.size == 1
  expect shop.reserved.inks == 0b01 and shop.reserved.station_of[..2] == [4, none]
  expect shop.reserved.by_station.keys() == [4, 1, 2, 3]
  expect shop.reserved.by_station.values()
    == [:only(0), :closed(none), :closed("for the Dryer:  #2 | hot, too"), :closed(none)]
}

test "a mistake in a station's line is refused" {
  expect mistake_in("station {each("0", "-1", "1.5", "two", "1 2")}: closed") == (1, :bad_station)
  for wish in ["", "open", "white", "closed.", "onlywhite", "only a, b", "only a,", "only a | b"] {
    expect mistake_in("station 1: {wish}") == (1, :bad_reservation)
  }

  expect mistake_in("station 1: only{each("", " -", " \u{200b}")}") == (1, :no_ink_name)
  expect mistake_in("station 1: closed\nstation 01: only red") == (2, :repeated_setting)
  expect mistake_in("station 2: only red\nstation 1: only Red") == (2, :repeated_ink("Red"))
  past_the_last = each("5", "99999999999999999999")
  expect mistake_in("station 4: closed\nstation {past_the_last}: closed\nstations: 4")
    == (2, :overloaded(4))
}

test "of several stations that the press lacks, one line is reported" {
  huge = "station 99999999999999999999: closed"
  expect mistake_in("stations: 1\nstation 3: closed\nstation 2: closed") == (2, :overloaded(1))
  expect mistake_in("stations: 1\nstation 2: closed\n{huge}\n{huge}") == (4, :overloaded(1))
  expect mistake_in("stations: 1\n{huge}\nloaded: red, navy") == (3, :overloaded(1))
}

test "`only for` is read just as `only` is, whatever follows" (seed: Int) {
  var rng = random.new(seed)
  name = one_of(edit rng, ["", "-", "Red", "forest green", "fore", "red for caps", "a, b", "nvay"])
  rest = "{one_of(edit rng, spaces)}{name}{some_scraps(edit rng)}\n2027-01-11 | Tees | red"
  start = "stations: 2\n{one_of(edit rng, ["", "inks: red, forest green"])}\nstation 1: only"
  plain = "{start}{rest}"
  with_for = "{start}{one_of(edit rng, spaces)}{in_any_case(edit rng, "for")}{rest}"
  expect refusal_of(with_for) == refusal_of(plain)
  if refusal_of(plain) is none { expect parse(with_for) == parse(plain) }
}

test "only one whole `for` is dropped" {
  for (wish, name) in [("forest", "forest"), ("for for", "for"), ("for for red", "for red")] {
    expect parse("stations: 1\nstation 1: only {wish}").ink_names == [name]
  }
}

test "a note never swallows a reservation, however it's written" (seed: Int, station: u64) {
  var rng = random.new(seed)
  number = "{one_of(edit rng, ["", "0", "+"])}{station}"
  setting = "{in_any_case(edit rng, "station")}{some_spaces(edit rng)}{number}"
  wish = one_of(edit rng, ["closed", "closed for cooling", "only red", ""])
  second = "{setting}{some_spaces(edit rng)}:{some_spaces(edit rng)}{wish}"
  first = one_of(edit rng, ["", "for the dryer", "after station 3", "note: station", "at 9:30"])
  expect refusal_of("stations: 9\nstation 1: closed {first}{some_scraps(edit rng)}{second}")
    == (2, "each reservation needs its own line")
}

test "a note can name a station, or have a colon" {
  note = each(
    "to cool after station 1",
    "note: see station 1",
    "station: 2",
    "this station: hot",
    "like station 1 until 9:30",
    "like station two: hot",
    "2: hot",
  )
  expect parse("stations: 2\nstation 2: closed {note}").reserved.by_station.values()
    == [:closed(note)]
}

test "a line that only looks like a station's keeps its own message" {
  expect mistake_in(each("station: 4", "station 1 closed", "stations 1: closed"))
    == (1, :unknown_line)
  expect mistake_in("station 1 | Tees: red | red") == (1, :bad_date("station 1"))
}

test "a job's unreserved inks have to fit on the free stations" {
  press = "stations: 2\nstation 1: only white\n2027-01-11 | Tees | white, red\n"
  expect refusal_of(press) is none
  expect refusal_of("{press}2027-01-11 | Caps | red, navy")
    == (4, "the job needs 2 free stations, and the press has 1")
  expect refusal_of("{press}station 2: closed")
    == (3, "the job needs 1 free station, and the press has 0")
}

test "a reserved ink has to be in the list, and counts toward the 64" {
  expect mistake_in("stations: 4\nstation 1: only whtie\n2027-01-11 | a | nvay\ninks: white, navy")
    == (2, :unlisted_ink("whtie"))
  lines = List.filled_by(65, n => "station {n + 1}: only ink {n}")
  expect mistake_in(lines.join("\n")) == (65, :too_many_inks("ink 64"))
}

test "a damaged file is refused, or has jobs that fit" (position: u16, new_byte: u8?) {
  var file = copy "stations: 3\nloaded: a, -, b\n# c\n2027-01-11 | d | a, e, f\n".bytes
  at = Int(position) % file.size
  if new_byte is some(byte) { file[at] = byte } else { file.truncate(at) }
  shop = parse(file) catch _ { return }
  expect shop.loaded.size <= shop.stations
  expect shop.jobs.all(job => 1 <= job.inks.count_ones() <= shop.stations)
}

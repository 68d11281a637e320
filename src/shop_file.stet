// Reads the owner's file, which describes the press and lists the jobs.
//
//     stations: 4
//     station 1: only white
//     station 2: closed for the flash dryer
//     inks: white, black, red, navy
//     loaded: white, -, black
//     2027-01-11 | Bike club tees | white, red
//     2027-01-11 | Team caps | navy | rush
import time
import unicode
import ./inks { Ink, InkSet }
import ./lines { Line, cut_keyword }
import ./mistakes { Mistake, ParseError }
import ./names { InkName, looks_blank }
import ./reservations { Reservation, Reservations }
import ./shop { Job, Shop, StationCount, has_no_repeats }

pub fn parse(file: [u8]) -> Shop {
  var draft = Draft {}, number = 0
  for line in lines.with_line_feeds(file).split('\n') {
    number += 1
    draft.read_line(number, line) catch mistake { fail ParseError { line: number, mistake } }
  }

  draft.finish()
}

// What has been read so far. Lines can come in any order, so some are only checked at the end.
type Draft {
  stations: StationCount? = none,
  reserved: Reservations = Reservations.new(),
  reserved_lines: Map<Int, Int> = Map(),  // By station.
  // Its number doesn't fit in an Int, so it's past any press's last.
  huge_station_line: Int? = none,
  loaded: InkList = InkList {},
  loaded_line: Int? = none,
  jobs: List<Job> = [],
  job_lines: List<Int> = [],
  inks: Map<Text, KnownInk> = Map(),  // By key, in the order that they come up.
  listed_keys: Set<Text>? = none,     // Kept apart from `inks`, since the list only checks.
}

// An ink, and how and where the file first names it.
data KnownInk { ink: Ink, spelling: Text, line: Int }

// Different inks in the order listed, with none for an empty station.
type InkList { items: List<Ink?> = [], set: InkSet = 0 }
  claim has_no_repeats(@items)
  claim every item in @items {
    if item is some(ink) { has_bit(@set, ink) }
  }

// Returns false if the list already has the ink.
fn InkList.add(edit self, item: Ink?) -> Bool {
  if item is some(ink) {
    if @set & inks.only(ink) != 0 { return false }
    @set |= inks.only(ink)
  }

  @items.push(item)
  true
}

fn Draft.read_line(edit self, number: Int, bytes: [u8]) {
  match Line.of(bytes) {
    :skipped => {}
    :station_count(digits) => @read_station_count(digits)
    :loaded(list) => @read_loaded(number, list)
    :ink_list(list) => @read_listed_keys(list)
    :reservation(station, wish) => @read_station(number, station, wish)
    :job(text) => {
      job = @read_job(number, text)
      @jobs.push(job)
      @job_lines.push(number)
    }
  }
}

fn Draft.read_station_count(edit self, digits: Str) {
  if @stations is not none { fail Mistake.repeated_setting }
  count = unicode.trim(digits).to_int() else fail Mistake.bad_station_count
  @stations = StationCount.of(count) else fail Mistake.bad_station_count
}

fn Draft.read_loaded(edit self, number: Int, list: Str) {
  if @loaded_line is not none { fail Mistake.repeated_setting }
  @loaded_line = number
  if not looks_blank(list) { @loaded = @read_inks(number, list) }
}

// Reads the list of the shop's inks, which can be of any length.
fn Draft.read_listed_keys(edit self, list: Str) {
  if @listed_keys is not none { fail Mistake.repeated_setting }
  var keys = Set<Text>()
  names.read_list(list, item => {
    name = item else fail Mistake.no_ink_name
    keys.add(name.key)
  })

  @listed_keys = keys
}

fn Draft.read_station(edit self, number: Int, digits: Str, wish: Str) {
  reservation = @read_reservation(number, wish)
  station = digits.to_int() else {
    if not digits.bytes.all(byte => byte.is_digit()) { fail Mistake.bad_station }
    @huge_station_line = number
    return
  }

  if station < 1 { fail Mistake.bad_station }
  if @reserved.has(station) { fail Mistake.repeated_setting }
  @reserved.add(station, reservation)
  @reserved_lines[station] = number
}

fn Draft.read_reservation(edit self, number: Int, wish: Str) -> Reservation {
  claim if succeeds and result is :only(ink) { @reserved.station_of[ink] is none }

  (keyword, rest) = cut_keyword(wish)
  if keyword == "closed" { return :closed(lines.read_note(rest)) }
  if keyword != "only" or rest.has(',') or rest.has('|') { fail Mistake.bad_reservation }

  (first_word, after_it) = cut_keyword(rest)
  spelling = if first_word == "for" { after_it } else { rest }  // The sheet says "only for red".
  name = InkName.read(spelling) else fail Mistake.no_ink_name
  ink = @ink_named(number, name)
  if @reserved.station_of[ink] is not none { fail Mistake.repeated_ink(name.spelling) }
  :only(ink)
}

fn Draft.read_job(edit self, number: Int, line: Str) -> Job {
  fields = line.split('|').map(field => unicode.trim(field))
  [day, name, ink_list, ..] = fields else fail Mistake.unknown_line
  is_rush = match fields[3..] {
    [] => false
    [mark] if unicode.name_key(mark) == "rush" => true
    [_] => fail Mistake.bad_mark
    else => fail Mistake.unknown_line
  }

  due = time.Date.parse(day) else fail Mistake.bad_date(day)
  if looks_blank(name) { fail Mistake.no_job_name }

  needs = @read_inks(number, ink_list)
  if needs.items.has(none) { fail Mistake.no_ink_name }
  Job { name, due, inks: needs.set, is_rush }
}

fn Draft.read_inks(edit self, number: Int, list: Str) -> InkList {
  var found = InkList {}
  names.read_list(list, item => {
    found.add(if item is some(name) { @ink_named(number, name) } else { none })
  })

  found
}

// A name that hasn't come up before gets the next free bit.
fn Draft.ink_named(edit self, number: Int, name: InkName) -> Ink {
  if @inks.get(name.key) is some(known) { return known.ink }

  ink = Ink.of(@inks.size) else fail Mistake.too_many_inks(name.spelling)
  @inks[name.key] = KnownInk { ink, spelling: name.spelling, line: number }
  ink
}

fn Draft.finish(take self) -> Shop {
  stations = @stations else fail ParseError { line: none, mistake: :no_station_count }
  if @loaded.items.size > stations {
    fail ParseError { line: @loaded_line, mistake: :overloaded(stations) }
  }

  if @huge_station_line is some(line) { fail ParseError { line, mistake: :overloaded(stations) } }
  for station, _ in @reserved.by_station {
    if station > stations {
      fail ParseError { line: @reserved_lines.get(station), mistake: :overloaded(stations) }
    }
  }

  for key, known in @inks {
    if @listed_keys is some(keys) and not keys.has(key) {
      fail ParseError { line: known.line, mistake: :unlisted_ink(known.spelling) }
    }
  }

  shop = Shop.new(stations, @reserved, @loaded.items, @inks.map((_, known) => known.spelling))
  for i, job in @jobs {
    if too_large(shop, job) is some(mistake) { fail ParseError { line: @job_lines[i], mistake } }
  }

  shop.with_jobs(@jobs)
}

// Returns the mistake if the job doesn't fit on the press.
fn too_large(shop: Shop, job: Job) -> Mistake? {
  (needed, free) = (shop.free_inks(job).count_ones(), shop.free_stations())
  if needed <= free { return none }
  if free == shop.stations {
    :job_too_large(needed, free)
  } else {
    :too_few_free_stations(needed, free)
  }
}

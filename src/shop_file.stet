// Reads the owner's file, which describes the press and lists the jobs.
//
//     stations: 4
//     station 1: only white
//     station 2: closed for the flash dryer
//     inks: white, black, red, navy
//     loaded: white, -, black
//     2027-01-11 | Bike club tees | white, red
//     2027-01-11 | Team caps | navy | rush
import time
import unicode
import ./inks { Ink, InkSet }
import ./lines { Line, cut_keyword }
import ./mistakes { Mistake, ParseError }
import ./names { InkName, looks_blank }
import ./reservations { Reservation, Reservations }
import ./shop { Job, Shop, StationCount, has_no_repeats }

pub fn parse(file: [u8]) -> Shop {
  var draft = Draft {}, line = 0
  for bytes in lines.with_line_feeds(file).split('\n') {
    line += 1
    draft.read_line(line, bytes) catch mistake { fail ParseError { line, mistake } }
  }

  draft.finish()
}

// What has been read so far. Lines can come in any order, so some are only checked at the end.
type Draft {
  stations: StationCount? = none,
  reserved: Reservations = Reservations.new(),
  named_stations: List<OnLine<Int?>> = [],  // A number that's too large for an Int is none.
  loaded: OnLine<InkList>? = none,
  jobs: List<OnLine<Job>> = [],
  inks: Map<Text, OnLine<KnownInk>> = Map(),  // By key, in the order that they come up.
  listed_keys: Set<Text>? = none,             // Kept apart from `inks`, since the list only checks.
}
  claim every station, _ in @reserved.by_station {
    any named in @named_stations { named.value == station }
  }

// A value, and the number of the line that it was read from.
data OnLine<T> { line: Int, value: T }

fn OnLine.error(self, take mistake: Mistake) -> ParseError { ParseError { line: @line, mistake } }

// An ink, as the file first spells it.
data KnownInk { ink: Ink, spelling: Text }

// Different inks in the order listed, with none for an empty station.
type InkList { items: List<Ink?> = [], set: InkSet = 0 }
  claim has_no_repeats(@items)
  claim every item in @items {
    if item is some(ink) { has_bit(@set, ink) }
  }

// Returns false if the list already has the ink.
fn InkList.add(edit self, item: Ink?) -> Bool {
  if item is some(ink) {
    if @set & inks.only(ink) != 0 { return false }
    @set |= inks.only(ink)
  }

  @items.push(item)
  true
}

fn Draft.read_line(edit self, line: Int, bytes: [u8]) {
  match Line.of(bytes) {
    :skipped => {}
    :station_count(digits) => @read_station_count(digits)
    :loaded(list) => @read_loaded(line, list)
    :ink_list(list) => @read_listed_keys(list)
    :reservation(station, wish) => @read_station(line, station, wish)
    :job(text) => @read_job(line, text)
  }
}

fn Draft.read_station_count(edit self, digits: Str) {
  if @stations is not none { fail Mistake.repeated_setting }
  count = unicode.trim(digits).to_int() else fail Mistake.bad_station_count
  @stations = StationCount.of(count) else fail Mistake.bad_station_count
}

fn Draft.read_loaded(edit self, line: Int, list: Str) {
  if @loaded is not none { fail Mistake.repeated_setting }
  value = if looks_blank(list) { InkList {} } else { @read_inks(line, list) }
  @loaded = OnLine { line, value }
}

// Reads the list of the shop's inks, which can be of any length.
fn Draft.read_listed_keys(edit self, list: Str) {
  if @listed_keys is not none { fail Mistake.repeated_setting }
  var keys = Set<Text>()
  names.read_list(list, item => {
    name = item else fail Mistake.no_ink_name
    keys.add(name.key)
  })

  @listed_keys = keys
}

fn Draft.read_station(edit self, line: Int, digits: Str, wish: Str) {
  reservation = @read_reservation(line, wish)
  station = digits.to_int() else {
    if not digits.bytes.all(byte => byte.is_digit()) { fail Mistake.bad_station }
    @named_stations.push(OnLine { line, value: none })
    return
  }

  if station < 1 { fail Mistake.bad_station }
  if @reserved.has(station) { fail Mistake.repeated_setting }
  @named_stations.push(OnLine { line, value: station })
  @reserved.add(station, reservation)
}

fn Draft.read_reservation(edit self, line: Int, wish: Str) -> Reservation {
  claim if succeeds and result is :only(ink) { @reserved.station_of[ink] is none }

  (keyword, rest) = cut_keyword(wish)
  if keyword == "closed" { return :closed(lines.read_note(rest)) }
  if keyword != "only" or rest.has(',') or rest.has('|') { fail Mistake.bad_reservation }

  (first_word, after_it) = cut_keyword(rest)
  spelling = if first_word == "for" { after_it } else { rest }  // The sheet says "only for red".
  name = InkName.read(spelling) else fail Mistake.no_ink_name
  ink = @ink_named(line, name)
  if @reserved.station_of[ink] is not none { fail Mistake.repeated_ink(name.spelling) }
  :only(ink)
}

fn Draft.read_job(edit self, line: Int, text: Str) {
  fields = text.split('|').map(field => unicode.trim(field))
  [day, name, ink_list, ..] = fields else fail Mistake.unknown_line
  is_rush = match fields[3..] {
    [] => false
    [mark] if unicode.name_key(mark) == "rush" => true
    [_] => fail Mistake.bad_mark
    else => fail Mistake.unknown_line
  }

  due = time.Date.parse(day) else fail Mistake.bad_date(day)
  if looks_blank(name) { fail Mistake.no_job_name }

  needs = @read_inks(line, ink_list)
  if needs.items.has(none) { fail Mistake.no_ink_name }
  @jobs.push(OnLine { line, value: Job { name, due, inks: needs.set, is_rush } })
}

fn Draft.read_inks(edit self, line: Int, list: Str) -> InkList {
  var found = InkList {}
  names.read_list(list, item => {
    found.add(if item is some(name) { @ink_named(line, name) } else { none })
  })

  found
}

// A name that hasn't come up before gets the next free bit.
fn Draft.ink_named(edit self, line: Int, name: InkName) -> Ink {
  if @inks.get(name.key) is some(known) { return known.value.ink }

  ink = Ink.of(@inks.size) else fail Mistake.too_many_inks(name.spelling)
  @inks[name.key] = OnLine { line, value: KnownInk { ink, spelling: name.spelling } }
  ink
}

// Makes the checks that need the whole file.
fn Draft.finish(take self) -> Shop {
  stations = @stations else fail ParseError { line: none, mistake: :no_station_count }
  if @line_past_last(stations) is some(line) {
    fail ParseError { line, mistake: :overloaded(stations) }
  }

  if @first_unlisted_ink() is some(known) { fail known.error(:unlisted_ink(known.value.spelling)) }

  loaded = @loaded?.value.items else []
  shop = Shop.new(stations, @reserved, loaded, @inks.map((_, known) => known.value.spelling))
  var jobs = List<Job>()
  jobs.reserve(@jobs.size)
  for job in take @jobs {
    if too_large(shop, job.value) is some(mistake) { fail job.error(mistake) }
    jobs.push(take job.value)
  }

  shop.with_jobs(jobs)
}

// Finds a line that loads or reserves a station that the press doesn't have.
fn Draft.line_past_last(self, stations: Int) -> Int? {
  if @loaded is some(loaded) and loaded.value.items.size > stations { return loaded.line }
  if @named_stations.last_where(named => named.value is none) is some(huge) { return huge.line }
  @named_stations.first_where(named => named.value is some(station) and station > stations)?.line
}

fn Draft.first_unlisted_ink(self) -> OnLine<KnownInk>? {
  listed = try @listed_keys
  for key, known in @inks {
    if not listed.has(key) { return known }
  }

  none
}

// Returns the mistake if the job doesn't fit on the press.
fn too_large(shop: Shop, job: Job) -> Mistake? {
  (needed, free) = (shop.free_inks(job).count_ones(), shop.free_stations())
  if needed <= free { return none }
  if free == shop.stations {
    :job_too_large(needed, free)
  } else {
    :too_few_free_stations(needed, free)
  }
}

// What the tests compare the program with. It's written from the spec, and uses none of the code.

// With only five inks, jobs often share some, and every lineup can be tried.
pub const ink_count = 5

pub type FewInks = u8 where it < 1 << ink_count
pub type FewStations = Int where 1 <= it <= ink_count + 1

// Drops a set's highest inks until it fits on the press.
pub fn cut_to_fit(set: u64, stations: Int) -> u64 {
  var rest = set
  while rest.count_ones() > stations { rest ^= u64(1) << (rest.bit_width() - 1) }
  rest
}

// Finds the fewest washes for jobs in this order, by trying every lineup for every job.
pub fn fewest_changes(stations: Int, start: u64, needs: [u64]) -> Int {
  lineups = List.filled_by(1 << ink_count, n => u64(n)).filter(set => set.count_ones() <= stations)
  var reached: List<(u64, Int)> = [(start, 0)]
  for need in needs {
    reached = lineups.filter(lineup => need & ~lineup == 0).map(lineup => {
      ways = reached.map(((before, washes)) => washes + (before & ~lineup).count_ones())
      (lineup, ways.min() else panic("every job fits on the press"))
    })
  }

  reached.map(((_, washes)) => washes).min() else panic("every job fits on the press")
}

const day_count = 3

pub type FewDays = Int where 1 <= it <= day_count
pub data SmallJob { day: FewDays, inks: FewInks, is_urgent: Bool } where inks != 0
pub type SmallInk = Int where 0 <= it < ink_count

// Each station with its only ink, or none if it's closed. There are few, so many shops have none.
pub type Wishes = List<(FewStations, SmallInk?)> where it.size <= 3

pub data SmallShop {
  stations: FewStations,
  wishes: Wishes,
  loaded: List<SmallInk?>,
  jobs: List<SmallJob>,
  takes_rushes: Bool,  // So that many shops have no mark at all.
}

pub fn SmallShop.is_rush(self, job: Int) -> Bool { @takes_rushes and @jobs[job].is_urgent }

// The owner's own order: each day's rush jobs as they're listed, and then its others.
pub fn SmallShop.own_order(self) -> List<Int> {
  var order = List<Int>()
  for day in 1..=day_count {
    due = List.filled_by(@jobs.size, job => job).filter(job => @jobs[job].day == day)
    order += due.filter(job => @is_rush(job)) + due.filter(job => not @is_rush(job))
  }

  order
}

// The wishes that aren't mistakes. Closing every station would make any job one.
pub fn SmallShop.reserved(self) -> Map<Int, Int?> {
  var reserved = Map<Int, Int?>()
  for (station, ink) in @wishes {
    room = if ink is none { @stations - 1 } else { 1 }
    has_room = reserved.count((_, other) => other == ink) < room
    if station <= @stations and not reserved.has(station) and has_room { reserved[station] = ink }
  }

  reserved
}

pub fn SmallShop.reserved_inks(self) -> u64 { set_of(@reserved().values()) }

// Whether the ink may be on the station while a job prints.
pub fn SmallShop.allows(self, station: Int, ink: Int) -> Bool {
  @reserved().all((other, its_ink) => (other == station) == (its_ink == ink))
}

// What the first stations start with. One whose ink has come up before is left empty.
pub fn SmallShop.first_inks(self) -> List<Int?> {
  var first = List<Int?>()
  for ink in @loaded.first_items(@stations) {
    first.push(if first.has(ink) { none } else { ink })
  }

  first
}

pub fn SmallShop.loaded_inks(self) -> u64 { set_of(@first_inks()) }

fn set_of(held: [Int?]) -> u64 {
  u64(held.sum(station => if station is some(ink) { 1 << ink } else { 0 }))
}

// A job is cut to fit the press. If that leaves no ink, it takes the reserved ones.
pub fn SmallShop.needs(self, job: Int) -> u64 {
  (drawn, fixed) = (u64(@jobs[job].inks), @reserved_inks())
  fitting = (drawn & fixed) | cut_to_fit(drawn & ~fixed, @stations - @reserved().size)
  if fitting == 0 { fixed } else { fitting }
}

// The first job in the file with this one's day, inks and mark. If that's another, this is a
// repeat.
pub fn SmallShop.original(self, job: Int) -> Int {
  for other in 0..job {
    if @is_rush(other) != @is_rush(job) { continue }
    if @jobs[other].day == @jobs[job].day and @needs(other) == @needs(job) { return other }
  }

  job
}

pub fn SmallShop.without_repeats(self) -> SmallShop {
  originals = List.filled_by(@jobs.size, job => job).filter(job => @original(job) == job)
  SmallShop { ..self, jobs: originals.map(job => @jobs[job]) }
}

// The job at position 0 is called "job0", and the ink for bit 0 is "ink0".
pub fn SmallShop.file(self) -> Text {
  loaded = @first_inks().map(station => if station is some(ink) { "ink{ink}" } else { "-" })
  var file = "stations: {@stations}\nloaded: {loaded.join(", ")}\n"
  for station, ink in @reserved() {
    wish: Text = if ink is some(number) { "only ink{number}" } else { "closed" }
    file.add("station {station}: {wish}\n")
  }

  for at, job in @jobs {
    mark = if @is_rush(at) { " | rush" } else { "" }
    file.add("2027-01-0{job.day} | job{at} | {ink_list(@needs(at))}{mark}\n")
  }

  file
}

fn ink_list(set: u64) -> Text {
  List.filled_by(ink_count, n => n).filter(n => (set >> n) & 1 == 1).map(n => "ink{n}").join(", ")
}

// An ink in the wrong place has to go. After that, every job has the reserved inks on the press
// too.
pub fn SmallShop.fewest_changes(self, order: [Int]) -> Int {
  if order.is_empty() { return 0 }
  var staying: u64 = 0
  for at, first in @first_inks() {
    if first is some(ink) and @allows(at + 1, ink) { staying |= u64(1) << ink }
  }

  open = @stations - @reserved().count((_, ink) => ink is none)
  (@loaded_inks() & ~staying).count_ones()
    + fewest_changes(open, staying, order.map(job => @needs(job) | @reserved_inks()))
}

// Tries every order that begins with `first` and keeps to the due days and the marks.
pub fn SmallShop.fewest_in_any_order(self, first: [Int]) -> Int {
  rest = List.filled_by(@jobs.size, job => job).filter(job => not first.has(job))
  soonest = rest.map(job => @jobs[job].day).min() else return @fewest_changes(first)
  due = rest.filter(job => @jobs[job].day == soonest)
  has_rush = due.any(job => @is_rush(job))
  due.filter(job => @is_rush(job) == has_rush).map(job => @fewest_in_any_order(first + [job])).min()
    else panic("some job is due soonest")
}

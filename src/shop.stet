// The press and the jobs, as the planner and the proofs see them.
import time
import ./inks { Ink, InkSet }
import ./reservations { Reservations }

pub type StationCount = Int where it >= 1

pub data Job { name: Text, due: time.Date, inks: InkSet, is_rush: Bool }

// Jobs run from the lowest rank up, so only those of one rank can trade places.
pub type Rank = Int

// The due day comes first, so a rush job only passes the ordinary jobs of its own day.
pub fn Job.rank(self) -> Rank {
  // This keeps the days in order, and is much quicker to work out than `day_number`.
  day = (@due.year * 16 + @due.month) * 32 + @due.day
  2 * day + Int(not @is_rush)
}

pub type Shop {
  pub readonly stations: StationCount,
  pub readonly reserved: Reservations,
  pub readonly loaded: List<Ink?>,     // Each station's first ink. Those past the end are empty.
  pub readonly ink_names: List<Text>,  // Each ink's name, as the file first spells it.
  pub readonly jobs: List<Job>,
}
  claim @loaded.size <= @stations and has_no_repeats(@loaded)
  claim every station, _ in @reserved.by_station { station <= @stations }
  claim every job in @jobs {
    (job.inks & ~@reserved.inks).count_ones() <= @stations - @reserved.by_station.size
  }

pub spec fn has_no_repeats(held: [Ink?]) -> Bool {
  every later in 0..held.size {
    every earlier in 0..later { held[later] is none or held[earlier] != held[later] }
  }
}

// A shop with no jobs yet.
pub fn Shop.new(
  stations: StationCount,
  take reserved: Reservations,
  take loaded: List<Ink?>,
  take ink_names: List<Text>,
) -> Shop {
  proved require loaded.size <= stations and has_no_repeats(loaded)
  proved require every station, _ in reserved.by_station { station <= stations }

  Shop { stations, reserved, loaded, ink_names, jobs: [] }
}

// The two shops differ only in their jobs.
pub spec fn Shop.has_press_of(self, other: Shop) -> Bool {
  @stations == other.stations
    and identical(@reserved, other.reserved)
    and @loaded == other.loaded
    and @ink_names == other.ink_names
}

// The same press and inks, with other jobs.
pub fn Shop.with_jobs(self, take jobs: List<Job>) -> Shop {
  proved require every job in jobs { @free_inks(job).count_ones() <= @free_stations() }

  Shop { ..self, jobs }
}

pub fn Shop.free_stations(self) -> Int { @stations - @reserved.by_station.size }

// The inks that the job needs on free stations.
pub fn Shop.free_inks(self, job: Job) -> InkSet { job.inks & ~@reserved.inks }

// Each ink that's on the press before the set-up, after its station.
pub fn Shop.loaded_places(self) -> List<(Int, Ink)> {
  claim every place in result { @loaded.get(place.0 - 1) == some(some(place.1)) }
  claim every at, first in @loaded {
    if first is some(ink) { result.has((at + 1, ink)) }
  }

  var places = List<(Int, Ink)>()
  for at, first in @loaded {
    if first is some(ink) { places.push((at + 1, ink)) }
  }

  places
}

// The inks that are on the free stations after the set-up.
pub fn Shop.starting_lineup(self) -> InkSet {
  claim result == @reserved.free_inks(@loaded)
  claim result.count_ones() <= @free_stations() by {
    @reserved.the_rest_are_free(@loaded.size, @stations)
  }

  var set: InkSet = 0
  for at, first in @loaded {
    invariant set == @reserved.free_inks(@loaded[..at])

    if @reserved.free_ink(at + 1, first) is some(ink) { set |= inks.only(ink) }
  }

  set
}

// With no jobs, there's no set-up.
pub fn Shop.set_up_washes(self) -> Int {
  claim result == if @jobs.is_empty() { 0 } else { @reserved.count_misplaced(@loaded) }
  claim 0 <= result <= @loaded.size

  if @jobs.is_empty() { return 0 }

  var count = 0
  for at, first in @loaded { count += Int(@reserved.is_misplaced(at + 1, first)) }

  count
}

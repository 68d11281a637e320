// The stations that are closed, or only for one ink. All the others are free.
import ./inks { Ink, InkSet, max_inks }

pub type Reservation = only(Ink) | closed(note: Text?)

// What the station holds during every job.
pub fn Reservation.ink(self) -> Ink? {
  if self is :only(ink) { ink } else { none }
}

// A press can have any number of stations, so the free ones aren't stored.
pub type Reservations {
  pub readonly by_station: Map<Int, Reservation>,
  pub readonly inks: InkSet,
  pub readonly station_of: [Int?; max_inks],
}
  claim every station, _ in @by_station { station >= 1 }
  claim every ink: Ink { has_bit(@inks, ink) == (@station_of[ink] is not none) }

  // No ink has two stations.
  claim every ink: Ink {
    every station: Int {
      (@station_of[ink] == station) == (@by_station.get(station) == :only(ink))
    }
  }

pub fn Reservations.new() -> Reservations {
  Reservations { by_station: Map(), inks: 0, station_of: [none; max_inks] }
}

pub fn Reservations.has(self, station: Int) -> Bool { @by_station.has(station) }

pub fn Reservations.add(edit self, station: Int, take reservation: Reservation) {
  proved require station >= 1 and not @has(station)
  proved require if reservation is :only(ink) { @station_of[ink] is none }

  if reservation is :only(ink) {
    @inks |= inks.only(ink)
    @station_of[ink] = station
  }

  @by_station[station] = reservation
}

// The reserved stations, lowest first.
pub fn Reservations.sorted_stations(self) -> List<Int> {
  claim every station: Int { result.has(station) == @by_station.has(station) }
  claim result.all_distinct(station => station)

  @by_station.keys().sorted()
}

// What the set-up leaves on a station that starts with `first`.
pub fn Reservations.after_set_up(self, station: Int, first: Ink?) -> Ink? {
  if @by_station.get(station) is some(reservation) { return reservation.ink() }
  @free_ink(station, first)
}

// The ink that a station holds, unless either of them is reserved.
pub fn Reservations.free_ink(self, station: Int, held: Ink?) -> Ink? {
  ink = try held
  if @has(station) or @station_of[ink] is not none { none } else { ink }
}

// The station holds an ink that can't be there while a job prints.
pub fn Reservations.is_misplaced(self, station: Int, held: Ink?) -> Bool {
  held is not none and held != @after_set_up(station, held)
}

pub spec fn Reservations.are_both_free(self, station: Int, ink: Ink) -> Bool {
  not @by_station.has(station) and not has_bit(@inks, ink)
}

// The station may hold this while a job prints.
pub spec fn Reservations.allows(self, station: Int, held: Ink?) -> Bool {
  ink = held else return true
  @station_of[ink] == station or @are_both_free(station, ink)
}

// The unreserved inks on the free stations. `held` has each station's ink, from station 1 on.
pub spec fn Reservations.free_inks(self, held: [Ink?]) -> InkSet {
  claim result.count_ones() <= @free_up_to(held.size) and result & @inks == 0
  claim every ink: Ink {
    has_bit(result, ink) == any at, other in held { other == ink and @are_both_free(at + 1, ink) }
  }

  last = held.last() else return 0
  lower = @free_inks(held[..held.size - 1])
  if last is some(ink) and @are_both_free(held.size, ink) { lower | inks.only(ink) } else { lower }
}

pub spec fn Reservations.count_misplaced(self, held: [Ink?]) -> Int {
  last = held.last() else return 0
  @count_misplaced(held[..held.size - 1]) + Int(not @allows(held.size, last))
}

// How many of the stations from 1 to `last` are free.
pub spec fn Reservations.free_up_to(self, last: Int) -> Int {
  if last <= 0 { 0 } else { @free_up_to(last - 1) + Int(not @by_station.has(last)) }
}

pub proof fn Reservations.the_rest_are_free(self, last: Int, stations: Int) {
  require 0 <= last <= stations, every station, _ in @by_station { station <= stations }
  claim @free_up_to(last) <= @free_up_to(stations) == stations - @by_station.size

  @count_free(last, stations)
}

proof fn Reservations.count_free(self, near: Int, far: Int) {
  require 0 <= near <= far
  claim @free_up_to(near) <= @free_up_to(far)
  claim @free_up_to(far) == far - @by_station.keys().count(station => station <= far)

  if far > 0 {
    @count_free(min(near, far - 1), far - 1)
    counts_one_further(@by_station.keys(), far)
  }
}

proof fn counts_one_further(numbers: [Int], last: Int) {
  require numbers.all_distinct(station => station)
  claim numbers.count(station => station <= last)
    == numbers.count(station => station <= last - 1) + Int(numbers.has(last))

  if numbers.size > 0 { counts_one_further(numbers[..numbers.size - 1], last) }
}

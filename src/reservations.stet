// The stations that are closed, or only for one ink. All the others are free.
import ./inks { Ink, InkSet, max_inks }

pub type Reservation = only(Ink) | closed(note: Text?)

// What the station holds during every job.
pub fn Reservation.ink(self) -> Ink? {
  if self is :only(ink) { ink } else { none }
}

// A press can have any number of stations, so the free ones aren't stored.
pub type Reservations {
  pub readonly by_station: Map<Int, Reservation>,
  pub readonly inks: InkSet,
  pub readonly station_of: [Int?; max_inks],
}
  claim every station, _ in @by_station { station >= 1 }
  claim every ink: Ink { has_bit(@inks, ink) == (@station_of[ink] is not none) }

  // No ink has two stations.
  claim every ink: Ink {
    every station: Int {
      (@station_of[ink] == station) == (@by_station.get(station) == :only(ink))
    }
  }

pub fn Reservations.new() -> Reservations {
  Reservations { by_station: Map(), inks: 0, station_of: [none; max_inks] }
}

pub fn Reservations.has(self, station: Int) -> Bool { @by_station.has(station) }

pub fn Reservations.add(edit self, station: Int, take reservation: Reservation) {
  proved require station >= 1 and not @has(station)
  proved require if reservation is :only(ink) { @station_of[ink] is none }

  if reservation is :only(ink) {
    @inks |= inks.only(ink)
    @station_of[ink] = station
  }

  @by_station[station] = reservation
}

// The reserved stations, lowest first.
pub fn Reservations.stations(self) -> List<Int> { @by_station.keys().sorted() }

// What the set-up leaves on a station that starts with `first`.
pub fn Reservations.after_set_up(self, station: Int, first: Ink?) -> Ink? {
  if @by_station.get(station) is some(reservation) { return reservation.ink() }
  @free_ink(station, first)
}

// The ink that a station holds, unless either of them is reserved.
pub fn Reservations.free_ink(self, station: Int, held: Ink?) -> Ink? {
  ink = try held
  if @has(station) or @station_of[ink] is not none { none } else { ink }
}

// The station holds an ink that can't be there while a job prints.
pub fn Reservations.is_misplaced(self, station: Int, held: Ink?) -> Bool {
  held is not none and held != @after_set_up(station, held)
}

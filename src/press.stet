// Tracks which station holds which ink, to turn each setup into steps for the printer.
import ./inks { Ink, InkSet, max_inks }
import ./shop { Shop }

// Stations are numbered from 1. `washed` is none if the station was empty.
pub data Step { station: Int, washed: Ink?, loaded: Ink }

pub type Press {
  loaded: InkSet,
  stations: [Int?; max_inks],  // The station of each ink that's loaded.
  empty: List<Int>,            // The next one to use comes last.
}

pub fn Press.new(shop: Shop) -> Press {
  var stations: [Int?; max_inks] = [none; max_inks], empty = List<Int>()
  for at, station in shop.loaded {
    if station is some(ink) { stations[ink] = at + 1 } else { empty.push(at + 1) }
  }

  // However large the press is, there aren't enough inks to fill more stations than this.
  for at in shop.loaded.size..min(shop.stations, max_inks) { empty.push(at + 1) }
  empty.reverse()
  Press { loaded: shop.start(), stations, empty }
}

// Returns the steps in order of station. Inks that stay don't move.
pub fn Press.change_to(edit self, setup: InkSet) -> List<Step> {
  require setup.count_ones() >= @loaded.count_ones()

  var leaving = inks.members(@loaded & ~setup), steps = List<Step>()
  for ink in inks.members(setup & ~@loaded) {
    washed = leaving.pop()
    freed = if washed is some(old_ink) { @stations[old_ink].take() } else { @empty.pop() }
    station = freed else panic("every setup fits on the press")
    @stations[ink] = station
    steps.push(Step { station, washed, loaded: ink })
  }

  @loaded = setup
  steps.sorted_by(step => step.station)
}

// Returns each of these inks after its station, in order of station.
pub fn Press.locate(self, set: InkSet) -> List<(Int, Ink)> {
  inks.members(set).map(ink => (@stations[ink] else panic("the ink is loaded"), ink)).sorted()
}

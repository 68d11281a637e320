// The steps before the first job, which make the press match its reservations.
import ./printer { Step }
import ./shop { Shop }

// One step for each station that's wrong, in order of station.
pub fn steps(shop: Shop) -> List<Step> {
  var found = List<Step>()
  for at, first in shop.loaded {
    wanted = shop.reserved.after_set_up(at + 1, first)
    if wanted != first {
      found.push(Step { station: at + 1, washed: first, loaded: wanted })
    }
  }

  for station in shop.reserved.stations() {
    wanted = shop.reserved.after_set_up(station, none)
    if station > shop.loaded.size and wanted is not none {
      found.push(Step { station, washed: none, loaded: wanted })
    }
  }

  found
}

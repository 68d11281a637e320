// The steps before the first job, which make the press match its reservations.
import ./printer { Step, can_follow, ink_on, washes }
import ./shop { Shop }

// The steps leave each station as the set-up should.
pub spec fn is_set_up(shop: Shop, done: [Step]) -> Bool {
  can_follow(shop, done) and every station: Int {
    ink_on(shop, done, station) == shop.reserved.after_set_up(station, ink_on(shop, [], station))
  }
}

// One step for each station that's wrong, in order of station.
pub fn steps(shop: Shop) -> List<Step> {
  claim is_set_up(shop, result) and washes(result) == shop.reserved.count_misplaced(shop.loaded)

  var found = List<Step>()
  for at, first in shop.loaded {
    invariant can_follow(shop, found)
      and washes(found) == shop.reserved.count_misplaced(shop.loaded[..at])
    invariant every station: Int { is_right(shop, found, station, 1 <= station <= at) }

    wanted = shop.reserved.after_set_up(at + 1, first)
    if wanted != first {
      found.push(Step { station: at + 1, washed: first, loaded: wanted })
    }
  }

  numbers = shop.reserved.sorted_stations()
  for at, station in numbers {
    invariant can_follow(shop, found)
      and washes(found) == shop.reserved.count_misplaced(shop.loaded)
    invariant every other: Int {
      is_right(shop, found, other, 1 <= other <= shop.loaded.size or numbers[..at].has(other))
    }

    wanted = shop.reserved.after_set_up(station, none)
    if station > shop.loaded.size and wanted is not none {
      found.push(Step { station, washed: none, loaded: wanted })
    }
  }

  found
}

// The station has been set up if its turn is over, and is otherwise as it started.
spec fn is_right(shop: Shop, done: [Step], station: Int, had_turn: Bool) -> Bool {
  first = ink_on(shop, [], station)
  ink_on(shop, done, station)
    == if had_turn { shop.reserved.after_set_up(station, first) } else { first }
}

// What happens at the press when a printer follows a sheet's steps. Claims are stated in these
// terms, which don't depend on how the program tracks the stations.
import ./inks { Ink, InkSet }
import ./shop { Shop }

// Stations are numbered from 1. `washed` is none if the station was empty, and `loaded` if it's
// left empty.
pub data Step { station: Int, washed: Ink?, loaded: Ink? }

// What a station holds after the steps.
pub spec fn ink_on(shop: Shop, steps: [Step], station: Int) -> Ink? {
  if steps.last() is some(step) {
    if step.station == station {
      step.loaded
    } else {
      ink_on(shop, steps[..steps.size - 1], station)
    }
  } else if 1 <= station <= shop.loaded.size {
    shop.loaded[station - 1]
  } else {
    none
  }
}

// Each step names a station that the press has, and says to wash out just what's on it.
pub spec fn can_follow(shop: Shop, steps: [Step]) -> Bool {
  every i, step in steps {
    1 <= step.station <= shop.stations and step.washed == ink_on(shop, steps[..i], step.station)
  }
}

// Rule 9 of NOTES.md holds after the steps.
pub spec fn keeps_reservations(shop: Shop, steps: [Step]) -> Bool {
  every station, reservation in shop.reserved.by_station {
    match reservation {
      :closed(_) => ink_on(shop, steps, station) is none
      :only(ink) => every other: Int { (ink_on(shop, steps, other) == ink) == (other == station) }
    }
  }
}

pub spec fn washes(steps: [Step]) -> Int { steps.count(step => step.washed is not none) }

// `places` lists just the inks of the set, each after the station that it's on.
pub spec fn finds(shop: Shop, steps: [Step], set: InkSet, places: [(Int, Ink)]) -> Bool {
  (every place in places {
    has_bit(set, place.1)
      and 1 <= place.0 <= shop.stations
      and ink_on(shop, steps, place.0) == place.1
  })
    and every ink: Ink {
      if has_bit(set, ink) {
        any place in places { place.1 == ink }
      }
    }
}

// Rule 3 of NOTES.md: any steps at all that print the jobs in this order have `count` washes or
// more.
pub spec fn no_way_has_fewer(shop: Shop, order: [Size], count: Int) -> Bool {
  every steps: List<Step> {
    every pauses: List<Int> {
      if can_print(shop, order, steps, pauses) { count <= washes(steps) }
    }
  }
}

// `pauses` has the number of steps that come before each job. Between jobs, any ink may be
// anywhere.
pub spec fn can_print(shop: Shop, order: [Size], steps: [Step], pauses: [Int]) -> Bool {
  can_follow(shop, steps) and pauses.size == order.size and every at, pause in pauses {
    0 <= pause <= steps.size
      and (at == 0 or pauses[at - 1] <= pause)
      and keeps_reservations(shop, steps[..pause])
      and order[at] < shop.jobs.size
      and has_inks(shop, steps[..pause], shop.jobs[order[at]].inks)
  }
}

pub spec fn has_inks(shop: Shop, steps: [Step], set: InkSet) -> Bool {
  every ink: Ink {
    if has_bit(set, ink) {
      any station in 1..=shop.stations { ink_on(shop, steps, station) == ink }
    }
  }
}

pub proof fn one_more_job(
  shop: Shop,
  order: [Size],
  earlier: [Step],
  steps: [Step],
  pauses: [Int],
  places: [(Int, Ink)],
) {
  require order.size > 0, can_print(shop, order[..order.size - 1], earlier, pauses)
  require earlier.size <= steps.size, steps[..earlier.size] == earlier
  require can_follow(shop, steps), keeps_reservations(shop, steps)
  require shop.jobs.get(order[order.size - 1]) is some(job) and finds(shop, steps, job.inks, places)
  claim can_print(shop, order, steps, pauses + [steps.size])

  prove has_inks(shop, steps, shop.jobs[order[order.size - 1]].inks)
}

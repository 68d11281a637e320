// Tracks which station holds which ink, to turn each lineup into steps for the printer.
import ./inks { Ink, InkSet, max_inks }
import ./printer { Step, can_follow, finds, ink_on, keeps_reservations, washes }
import ./set_up { is_set_up }
import ./shop { Shop }

pub type Press {
  pub readonly lineup: InkSet,  // The inks on the free stations.
  station_of: [Int?; max_inks],  // The station of each of those.
  empty: List<Int>,  // The other free stations. The next one to use comes last.
  reserved_station_of: [Int?; max_inks],  // The station of each reserved ink.
  pub readonly shop: ProofOnly<Shop>,
  pub readonly steps: ProofOnly<List<Step>>,  // The set-up, and all that change_to has returned.
}
  claim can_follow(@shop, @steps) and tracks(@shop, @steps, @station_of, @empty)
  claim every ink: Ink { has_bit(@lineup, ink) == (@station_of[ink] is not none) }
  claim @lineup.count_ones() + @empty.size >= min(@shop.free_stations(), max_inks)
  claim @reserved_station_of == @shop.reserved.station_of and @lineup & @shop.reserved.inks == 0

// The inks and the empty stations are where a printer would find them after the steps.
spec fn tracks(shop: Shop, steps: [Step], station_of: [Int?; max_inks], empty: [Int]) -> Bool {
  (every ink: Ink {
    if station_of[ink] is some(station) {
      1 <= station <= shop.stations
        and ink_on(shop, steps, station) == ink
        and not shop.reserved.by_station.has(station)
    }
  })
    and (every station: Int {
      if shop.reserved.by_station.get(station) is some(reservation) {
        ink_on(shop, steps, station) == reservation.ink()
      } else if ink_on(shop, steps, station) is some(ink) {
        station_of[ink] == station
      }
    })
    and (every station in empty {
      1 <= station <= shop.stations and is_spare(shop, steps, station)
    })
    and empty.all_distinct(station => station)
}

spec fn is_spare(shop: Shop, steps: [Step], station: Int) -> Bool {
  ink_on(shop, steps, station) is none and not shop.reserved.by_station.has(station)
}

// The press as the set-up leaves it.
pub fn Press.new(shop: Shop, first_steps: [Step]) -> Press {
  proved require is_set_up(shop, first_steps)
  claim identical(result.shop, shop)
    and result.steps == first_steps
    and result.lineup == shop.starting_lineup()

  var station_of: [Int?; max_inks] = [none; max_inks], empty = List<Int>()
  for at, first in shop.loaded {
    spec seen = shop.reserved.free_inks(shop.loaded[..at])

    invariant every i in 0..at {
      if shop.reserved.free_ink(i + 1, shop.loaded[i]) is some(ink) { station_of[ink] == i + 1 }
    }

    invariant every ink: Ink {
      if station_of[ink] is some(number) {
        1 <= number <= at and shop.reserved.free_ink(number, shop.loaded[number - 1]) == ink
      }
    }

    invariant every ink: Ink { has_bit(seen, ink) == (station_of[ink] is not none) }
    invariant every number in empty { 1 <= number <= at and is_spare(shop, first_steps, number) }
    invariant empty.all_distinct(number => number)
    invariant empty.size + seen.count_ones() == shop.reserved.free_up_to(at)

    if shop.reserved.free_ink(at + 1, first) is some(ink) {
      prove station_of[ink] is none
      prove (seen | inks.only(ink)).count_ones() == seen.count_ones() + 1
      prove shop.reserved.free_inks(shop.loaded[..at + 1]) == seen | inks.only(ink)
      station_of[ink] = at + 1
    } else if not shop.reserved.has(at + 1) {
      empty.push(at + 1)
    }
  }

  // However large the press is, there aren't enough inks to fill more stations than this.
  var last = shop.loaded.size
  while last < shop.stations and empty.size < max_inks {
    invariant 0 <= last <= shop.stations and shop.loaded.size <= last
    invariant every number in empty { 1 <= number <= last and is_spare(shop, first_steps, number) }
    invariant empty.all_distinct(number => number)
    invariant empty.size + shop.starting_lineup().count_ones() == shop.reserved.free_up_to(last)

    last += 1
    if not shop.reserved.has(last) { empty.push(last) }
  }

  proof shop.reserved.the_rest_are_free(last, shop.stations)
  empty.reverse()
  Press {
    lineup: shop.starting_lineup(),
    station_of,
    empty,
    reserved_station_of: shop.reserved.station_of,
    shop: proof_only(shop),
    steps: proof_only(first_steps),
  }
}

// Returns the steps in order of station. Inks that stay don't move.
pub fn Press.change_to(edit self, wanted: InkSet) -> List<Step> {
  proved require @lineup.count_ones() <= wanted.count_ones() <= @shop.free_stations()
  proved require wanted & @shop.reserved.inks == 0
  claim @lineup == wanted and @steps == old @steps + result and identical(@shop, old @shop)
  claim washes(result) == (old @lineup & ~wanted).count_ones()
  claim never panics

  arriving = inks.members(wanted & ~@lineup)
  var leaving = inks.members(@lineup & ~wanted), steps = List<Step>()
  spec to_wash = leaving.size
  prove wanted.count_ones() + to_wash == @lineup.count_ones() + arriving.size
  prove every ink: Ink {
    arriving.has(ink) == (has_bit(wanted, ink) and not has_bit(@lineup, ink))
  }

  prove every ink: Ink {
    leaving.has(ink) == (has_bit(@lineup, ink) and not has_bit(wanted, ink))
  }

  for at, ink in arriving {
    invariant leaving.size == max(to_wash - at, 0) and washes(steps) == to_wash - leaving.size
    invariant @empty.size == old @empty.size - max(at - to_wash, 0) and steps.size == at
    invariant leaving.all_distinct(other => other)
    invariant every other in leaving {
      has_bit(@lineup, other)
        and not has_bit(wanted, other)
        and @station_of[other] == (old @station_of)[other]
    }

    invariant every other: Ink {
      (@station_of[other] is not none)
        == ((has_bit(@lineup, other) and has_bit(wanted, other))
          or leaving.has(other)
          or arriving[..at].has(other))
    }

    invariant tracks(@shop, @steps + steps, @station_of, @empty)
    invariant every step in steps {
      ink_on(@shop, @steps + steps, step.station) == step.loaded
        and step.loaded is some(added)
        and not has_bit(@lineup, added)
    }

    invariant are_independent(@shop, @steps, steps)

    prove @station_of[ink] is none
    washed = leaving.pop()
    freed = if washed is some(old_ink) { @station_of[old_ink].take() } else { @empty.pop() }
    station = freed else panic("every lineup fits on the press")
    prove ink_on(@shop, @steps + steps, station) == washed
    prove every step in steps { step.station != station }
    proof after_independent(@shop, @steps, steps, station)
    @station_of[ink] = station
    spec earlier = @steps + steps
    steps.push(Step { station, washed, loaded: ink })
    prove @steps + steps == earlier + [steps[at]]
    prove every other: Int {
      ink_on(@shop, @steps + steps, other)
        == if other == station { ink } else { ink_on(@shop, earlier, other) }
    }
  }

  prove leaving.is_empty()
  prove every ink: Ink { has_bit(wanted, ink) == (@station_of[ink] is not none) }
  spec unsorted = steps
  sorted = steps.sorted_by(step => step.station)
  proof any_order_will_do(@shop, @steps, unsorted, sorted)
  @lineup = wanted
  @steps = proof_only(@steps + sorted)
  sorted
}

// Returns each of these inks after its station, in order of station.
pub fn Press.locate(self, set: InkSet) -> List<(Int, Ink)> {
  proved require set & ~@shop.reserved.inks & ~@lineup == 0
  claim finds(@shop, @steps, set, result)
  claim never panics

  proof finds_reserved_inks(@shop, @steps, @station_of, @empty)
  inks.members(set)
    .map(
      ink => (@station_of[ink] else @reserved_station_of[ink] else panic("the ink is loaded"), ink)
    )
    .sorted()
}

pub proof fn Press.is_as_reserved(self) { claim keeps_reservations(@shop, @steps) }

proof fn finds_reserved_inks(
  shop: Shop,
  steps: [Step],
  station_of: [Int?; max_inks],
  empty: [Int],
) {
  require tracks(shop, steps, station_of, empty)
  claim every ink: Ink {
    if shop.reserved.station_of[ink] is some(station) {
      1 <= station <= shop.stations and ink_on(shop, steps, station) == ink
    }
  }
}

// The steps are at different stations, and any of them could come first after `done`.
spec fn are_independent(shop: Shop, done: [Step], steps: [Step]) -> Bool {
  steps.all_distinct(step => step.station) and every step in steps {
    1 <= step.station <= shop.stations and step.washed == ink_on(shop, done, step.station)
  }
}

proof fn after_independent(shop: Shop, done: [Step], steps: [Step], station: Int) {
  require steps.all_distinct(step => step.station)
  claim every step in steps {
    if step.station == station { ink_on(shop, done + steps, station) == step.loaded }
  }

  claim if every step in steps { step.station != station } {
    ink_on(shop, done + steps, station) == ink_on(shop, done, station)
  }

  if steps.size > 0 {
    after_independent(shop, done, steps[..steps.size - 1], station)
  }
}

proof fn any_order_will_do(shop: Shop, done: [Step], steps: [Step], reordered: [Step]) {
  require can_follow(shop, done),
    are_independent(shop, done, steps),
    are_independent(shop, done, reordered)
  require is_permutation(steps, reordered)
  claim can_follow(shop, done + reordered)
  claim every station: Int {
    ink_on(shop, done + reordered, station) == ink_on(shop, done + steps, station)
  } by {
    after_independent(shop, done, steps, station)
    after_independent(shop, done, reordered, station)
  }

  all = done + reordered
  prove every i, step in all { step.washed == ink_on(shop, all[..i], step.station) } by {
    if i >= done.size {
      after_independent(shop, done, reordered[..i - done.size], step.station)
    }
  }
}

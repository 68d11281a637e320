// One order *shadows* another if it goes through the same sets of inks, but may skip some and stay
// on others. This is the proof that it takes no more changes, since it can use the same lineups.
import ./inks { InkSet }
import ./press_rules { can_run, changes, lineup_after }
import ./schedule { Schedule, is_valid_order, needs_of }
import ./shop { Shop }

// `places` has the position in `other` for each of `needs`.
pub spec fn shadows(needs: [InkSet], other: [InkSet], places: [Int]) -> Bool {
  places.size == needs.size
    and (every at, place in places { 0 <= place < other.size and needs[at] == other[place] })
    and every at in 1..places.size { places[at - 1] <= places[at] }
}

pub proof fn takes_no_more(
  shop: Shop,
  order: [Size],
  other: Shop,
  other_order: [Size],
  places: [Int],
) {
  require shop.has_press_of(other)
  require is_valid_order(shop.jobs, order), is_valid_order(other.jobs, other_order)
  require shadows(needs_of(shop, order), needs_of(other, other_order), places)
  claim Schedule.of(shop, order).changes <= Schedule.of(other, other_order).changes

  theirs = Schedule.of(other, other_order).lineups
  ours = places.map(place => theirs[place])
  prove can_run(shop.free_stations(), needs_of(shop, order), ours)
  stays_behind(shop.starting_lineup(), ours, theirs, places, order.size, theirs.size)
}

// Our first `done` lineups take no more changes than theirs do to get as far, or further.
proof fn stays_behind(
  start: InkSet,
  ours: [InkSet],
  theirs: [InkSet],
  places: [Int],
  done: Int,
  reached: Int,
) {
  require shadows(ours, theirs, places), 0 <= done <= ours.size, 0 <= reached <= theirs.size
  require done == 0 or places[done - 1] < reached
  claim changes(start, ours, done)
      + (lineup_after(start, ours, done) & ~lineup_after(start, theirs, reached)).count_ones()
    <= changes(start, theirs, reached)
  decreases done + reached

  if done > 0 and places[done - 1] == reached - 1 {
    stays_behind(start, ours, theirs, places, done - 1, reached)
  } else if reached > 0 {
    stays_behind(start, ours, theirs, places, done, reached - 1)
    no_shortcut(
      lineup_after(start, ours, done),
      lineup_after(start, theirs, reached - 1),
      theirs[reached - 1],
    )
  }
}

// Going by way of another lineup never saves a wash.
pub proof fn no_shortcut(from: InkSet, via: InkSet, to: InkSet) {
  claim (from & ~to).count_ones() <= (from & ~via).count_ones() + (via & ~to).count_ones()
}

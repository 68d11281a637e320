// The proof that keeping the inks that are needed soonest takes the fewest changes.
//
// Take any other plan, and any run of jobs that starts now. The other plan may have more of those
// jobs' inks on the press than ours does, but only if it has already loaded that many more.
import ./inks { InkSet }
import ./press_rules { can_run, changes, is_within, lineup_after }

// All the inks of the jobs in from..to.
pub spec fn needed(needs: [InkSet], from: Int, to: Int) -> InkSet {
  if 0 <= from < to <= needs.size { needed(needs, from, to - 1) | needs[to - 1] } else { 0 }
}

// `kept` is as many of the candidates as fit. However far ahead one looks, it either has every
// candidate that's needed by then, or is full of inks that are.
pub spec fn are_soonest(
  stations: Int,
  candidates: InkSet,
  needs: [InkSet],
  from: Int,
  kept: InkSet,
) -> Bool {
  is_within(kept, candidates)
    and (kept == candidates or kept.count_ones() == stations)
    and every to in from..=needs.size {
      is_within(candidates & needed(needs, from, to), kept)
        or (is_within(kept, needed(needs, from, to)) and kept.count_ones() == stations)
    }
}

pub spec fn are_all_soonest(stations: Int, start: InkSet, needs: [InkSet], ours: [InkSet]) -> Bool {
  can_run(stations, needs, ours) and every i in 0..needs.size {
    are_soonest(stations, lineup_after(start, ours, i) | needs[i], needs, i, ours[i])
  }
}

// The inks are the soonest if they have all the candidates for the jobs before `stop`, and fill the
// press without any that are first needed after that job.
pub proof fn stopping_gives_soonest(
  stations: Int,
  candidates: InkSet,
  needs: [InkSet],
  from: Int,
  stop: Int,
  kept: InkSet,
) {
  require 0 <= from <= stop <= needs.size
  require is_within(kept, candidates), kept.count_ones() == stations
  require is_within(candidates & needed(needs, from, stop), kept)
  require stop == needs.size or is_within(kept, needed(needs, from, stop + 1))
  claim are_soonest(stations, candidates, needs, from, kept)

  // A shorter run of jobs needs no more inks, and a longer one needs no fewer.
  prove every to in from..=stop { is_within(candidates & needed(needs, from, to), kept) } by {
    needed_grows(needs, from, to, stop)
  }

  prove every to in stop + 1..=needs.size { is_within(kept, needed(needs, from, to)) }
}

pub proof fn no_plan_does_better(
  stations: Int,
  start: InkSet,
  needs: [InkSet],
  ours: [InkSet],
  other: [InkSet],
) {
  require are_all_soonest(stations, start, needs, ours), can_run(stations, needs, other)
  claim changes(start, ours, needs.size) <= changes(start, other, needs.size)

  stays_ahead(stations, start, needs, ours, other, needs.size, needs.size)
  only_washes_when_full(stations, start, needs, ours, needs.size)
}

// Every ink that has been loaded, counting the starting ones, is either washed out or still there.
pub spec fn loads(start: InkSet, lineups: [InkSet], jobs: Int) -> Int {
  changes(start, lineups, jobs) + lineup_after(start, lineups, jobs).count_ones()
}

// How many of the inks for the jobs in now..to are on the press already.
spec fn ready(start: InkSet, needs: [InkSet], lineups: [InkSet], now: Int, to: Int) -> Int {
  (lineup_after(start, lineups, now) & needed(needs, now, to)).count_ones()
}

proof fn stays_ahead(
  stations: Int,
  start: InkSet,
  needs: [InkSet],
  ours: [InkSet],
  other: [InkSet],
  now: Int,
  to: Int,
) {
  require are_all_soonest(stations, start, needs, ours), can_run(stations, needs, other)
  require 0 <= now <= to <= needs.size
  claim loads(start, ours, now) - ready(start, needs, ours, now, to)
    <= loads(start, other, now) - ready(start, needs, other, now, to)

  if now == 0 { return }
  last = now - 1
  stays_ahead(stations, start, needs, ours, other, last, to)
  stays_ahead(stations, start, needs, ours, other, last, now)
  needed_from_front(needs, last, to)
  prove needed(needs, last, now) == needs[last]
  one_job(
    stations,
    needs[last],
    needed(needs, now, to),
    lineup_after(start, ours, last),
    ours[last],
    lineup_after(start, other, last),
    other[last],
    loads(start, other, last) - loads(start, ours, last),
  )
}

// One step of stays_ahead. Our lineup goes from a0 to a1 and the other from b0 to b1, and before
// that the other plan has loaded `lead` more inks than ours.
proof fn one_job(
  stations: Int,
  need: InkSet,
  later: InkSet,
  a0: InkSet,
  a1: InkSet,
  b0: InkSet,
  b1: InkSet,
  lead: Int,
) {
  require is_within(need, a1), is_within(a1, a0 | need)
  require is_within(need, b1), b1.count_ones() <= stations
  require is_within((a0 | need) & (need | later), a1)
    or (is_within(a1, need | later) and a1.count_ones() == stations)
  require (b0 & need).count_ones() - (a0 & need).count_ones() <= lead
  require (b0 & (need | later)).count_ones() - (a0 & (need | later)).count_ones() <= lead
  claim (b1 & later).count_ones() - (a1 & later).count_ones()
    <= lead + added(b0, b1) - added(a0, a1)

  // Both lineups have this job's inks, so it makes no difference to count them too.
  soon = need | later
  prove (a1 & soon).count_ones() == (a1 & later).count_ones() + (need & ~later).count_ones()
  prove (b1 & soon).count_ones() == (b1 & later).count_ones() + (need & ~later).count_ones()
  if is_within((a0 | need) & soon, a1) {
    // We washed out nothing that's needed soon, so each of our loads made one more ink ready.
    gains_all_it_adds(a0, a1, soon)
    gains_at_most_it_adds(b0, b1, soon)
  } else {
    // Our press is full of inks that are needed soon, and we only loaded what this job lacked.
    prove (b1 & soon).count_ones() <= b1.count_ones()
    prove a1 & soon == a1 and a1 & need == need and b1 & need == need
    gains_all_it_adds(a0, a1, need)
    gains_at_most_it_adds(b0, b1, need)
  }
}

// How much `loads` goes up from one lineup to the next.
pub spec fn added(before: InkSet, after: InkSet) -> Int {
  (before & ~after).count_ones() + after.count_ones() - before.count_ones()
}

proof fn gains_at_most_it_adds(before: InkSet, after: InkSet, set: InkSet) {
  claim (after & set).count_ones() <= (before & set).count_ones() + added(before, after)
}

proof fn gains_all_it_adds(before: InkSet, after: InkSet, set: InkSet) {
  require is_within(after & ~before, set), is_within(before & set, after)
  claim (after & set).count_ones() == (before & set).count_ones() + added(before, after)
}

proof fn only_washes_when_full(
  stations: Int,
  start: InkSet,
  needs: [InkSet],
  ours: [InkSet],
  now: Int,
) {
  require are_all_soonest(stations, start, needs, ours), 0 <= now <= needs.size
  claim changes(start, ours, now) == 0 or lineup_after(start, ours, now).count_ones() == stations

  if now == 0 { return }
  last = now - 1
  only_washes_when_full(stations, start, needs, ours, last)
  before = lineup_after(start, ours, last)
  prove before.count_ones() <= (before | needs[last]).count_ones()
}

// An ink that isn't there at the start, and that no job needs, is never loaded.
pub proof fn adds_no_other_ink(
  stations: Int,
  start: InkSet,
  needs: [InkSet],
  ours: [InkSet],
  others: InkSet,
  now: Int,
) {
  require are_all_soonest(stations, start, needs, ours), 0 <= now <= needs.size
  require start & others == 0, every need in needs { need & others == 0 }
  claim every i in 0..now { ours[i] & others == 0 }

  if now > 0 {
    adds_no_other_ink(stations, start, needs, ours, others, now - 1)
    stays_apart(lineup_after(start, ours, now - 1), needs[now - 1], ours[now - 1], others)
  }
}

proof fn stays_apart(before: InkSet, need: InkSet, after: InkSet, others: InkSet) {
  require is_within(after, before | need), before & others == 0, need & others == 0
  claim after & others == 0
}

pub proof fn needed_from_front(needs: [InkSet], from: Int, to: Int) {
  require 0 <= from < to <= needs.size
  claim needed(needs, from, to) == needs[from] | needed(needs, from + 1, to)

  if to > from + 1 { needed_from_front(needs, from, to - 1) }
}

proof fn needed_grows(needs: [InkSet], from: Int, near: Int, far: Int) {
  require 0 <= from <= near <= far <= needs.size
  claim is_within(needed(needs, from, near), needed(needs, from, far))

  if near < far { needed_grows(needs, from, near, far - 1) }
}

// Why keeping a job's inks one by one comes to the same as keeping them all at once.
part of stack

// Keeping all that it could of `done` kept `count` inks, and turned the masks `first` into `now`.
spec fn has_kept(first: [InkSet], done: InkSet, now: [InkSet], count: Int) -> Bool {
  count == keepable(first, done)
    and now.size == first.size
    and every t in 0..first.size { now[t] == first[source(first, done, t)] }
}

// Mask t after trying to keep one more ink.
spec fn shifted(was: [InkSet], ink: InkSet, t: Int) -> InkSet {
  require 0 <= t < was.size

  next = was[min(t + 1, was.size - 1)]
  if ink & was[0] & ~next != 0 { next } else { was[t] }
}

// An ink that's in every mask, or in none, moves no mask.
proof fn keeping_is_free(first: [InkSet], need: InkSet, done: InkSet) {
  require is_stack(first), done == need & ~(need & first[0] & ~first[first.size - 1])
  claim has_kept(first, done, first, (need & first[first.size - 1]).count_ones())

  last = first[first.size - 1]
  prove every k in 0..first.size { limit(first, done, k) == k + (need & last).count_ones() } by {
    prove is_within(last, first[k]) and is_within(first[k], first[0])
    prove first[k] & done == need & last
  }

  prove keepable(first, done) == limit(first, done, 0)
  prove every t in 0..first.size { source(first, done, t) == t } by {
    prove limit(first, done, t) == keepable(first, done) + t
  }
}

proof fn taking_lowest(need: InkSet, waiting: InkSet, kept: InkSet, mask: InkSet, lowest: InkSet) {
  require waiting != 0,
    is_within(waiting, need),
    kept & waiting == 0,
    lowest == waiting & ~(waiting - 1)
  claim is_one_ink(lowest) and lowest & (need & ~waiting) == 0
  claim need & ~(waiting ^ lowest) == (need & ~waiting) | lowest
  claim is_within(waiting ^ lowest, need) and (kept | (lowest & mask)) & (waiting ^ lowest) == 0
  claim (kept | (lowest & mask)).count_ones() == kept.count_ones() + Int(lowest & mask != 0)
}

spec fn is_one_ink(set: InkSet) -> Bool { set != 0 and set & (set - 1) == 0 }

// The ink raises the limits of the masks that have it, which are the first few.
proof fn keeping_one_more(
  first: [InkSet],
  done: InkSet,
  ink: InkSet,
  was: [InkSet],
  now: [InkSet],
  count: Int,
) {
  require is_stack(first), has_kept(first, done, was, count), is_one_ink(ink), ink & done == 0
  require now.size == was.size, every t in 0..was.size { now[t] == shifted(was, ink, t) }
  claim has_kept(first, done | ink, now, count + Int(ink & was[0] != 0))

  more = done | ink
  prove every k in 0..first.size {
    limit(first, more, k) == limit(first, done, k) + Int(ink & first[k] != 0)
  } by {
    counts_one_more(first[k], done, ink)
  }

  prove every later in 0..first.size {
    every k in 0..=later {
      if ink & first[later] != 0 { ink & first[k] != 0 }
    }
  } by {
    prove is_within(first[later], first[k])
  }

  tight = source(first, done, 0)
  prove limit(first, more, tight) == count + Int(ink & was[0] != 0)
  prove every k in 0..first.size { limit(first, more, k) >= limit(first, more, tight) } by {
    prove limit(first, done, k) >= count + Int(k > tight)
  }

  prove keepable(first, more) == count + Int(ink & was[0] != 0)
  prove every t in 0..first.size { now[t] == first[source(first, more, t)] } by {
    here = source(first, done, t)
    next = source(first, done, t + 1)
    found = source(first, more, t)
    prove tight <= here <= next
    last_mask_stays(first, done, t)
    prove was[min(t + 1, was.size - 1)] == first[next]
    is_outside(ink, was[0], first[next])
    expected = if ink & was[0] != 0 and ink & first[next] == 0 { next } else { here }
    prove limit(first, more, expected) <= keepable(first, more) + t
    prove limit(first, more, found) == limit(first, done, found) + Int(ink & first[found] != 0)
    prove found <= next
    prove found == expected
  }
}

proof fn last_mask_stays(first: [InkSet], set: InkSet, t: Int) {
  require is_stack(first)
  claim if t >= first.size - 1 { source(first, set, t) == first.size - 1 }

  last = first.size - 1
  tight = source(first, set, 0)
  prove is_within(first[last], first[tight])
  prove (first[last] & set).count_ones() <= (first[tight] & set).count_ones()
  prove limit(first, set, last) <= keepable(first, set) + last
}

proof fn counts_one_more(mask: InkSet, done: InkSet, ink: InkSet) {
  require is_one_ink(ink), ink & done == 0
  claim (mask & (done | ink)).count_ones() == (mask & done).count_ones() + Int(ink & mask != 0)
}

proof fn is_outside(ink: InkSet, outer: InkSet, inner: InkSet) {
  require is_one_ink(ink)
  claim (ink & outer & ~inner != 0) == (ink & outer != 0 and ink & inner == 0)
}

// What a stack of masks works out, stated plainly for the proofs. stack.stet and ring.stet have the
// fast ways to get the same answers.
import ./inks { InkSet }
import ./press_rules { is_within }

// Each mask is within those before it, and no more inks can be kept than there are masks.
pub spec fn is_stack(masks: [InkSet]) -> Bool {
  (every later in 0..masks.size {
    every k in 0..=later { is_within(masks[later], masks[k]) }
  })
    and masks.size > 0
    and keepable(masks, u64.max_value()) <= masks.size
}

// At most k of the inks that are kept can be outside mask k. That limits how many of a set can be.
pub spec fn limit(masks: [InkSet], set: InkSet, k: Int) -> Int {
  if 0 <= k < masks.size { k + (masks[k] & set).count_ones() } else { 0 }
}

// How many of a set's inks can be kept, which is the lowest limit.
pub spec fn keepable(masks: [InkSet], set: InkSet) -> Int {
  opaque

  claim every k in 0..masks.size { result <= limit(masks, set, k) }
  claim masks.is_empty() or any k in 0..masks.size { result == limit(masks, set, k) }
  claim 0 <= result <= set.count_ones() by { prove limit(masks, set, 0) <= set.count_ones() }

  limit(masks, set, tightest(masks, set, masks.size))
}

spec fn tightest(masks: [InkSet], set: InkSet, end: Int) -> Int {
  claim 0 <= result < max(end, 1)
  claim every k in 0..end { limit(masks, set, result) <= limit(masks, set, k) }

  if end <= 1 { return 0 }
  earlier = tightest(masks, set, end - 1)
  if limit(masks, set, end - 1) < limit(masks, set, earlier) { end - 1 } else { earlier }
}

// The last mask before `end` whose limit is at most `bound`, or -1.
pub spec fn last_within(masks: [InkSet], set: InkSet, bound: Int, end: Int) -> Int {
  claim -1 <= result < max(end, 0) and (result == -1 or limit(masks, set, result) <= bound)
  claim every k in result + 1..end { limit(masks, set, k) > bound }

  if end <= 0 { return -1 }
  if limit(masks, set, end - 1) <= bound {
    end - 1
  } else {
    last_within(masks, set, bound, end - 1)
  }
}

// The mask that becomes mask t, once as many of the set's inks as can be are kept.
pub spec fn source(masks: [InkSet], set: InkSet, t: Int) -> Int {
  opaque

  claim if t >= 0 and masks.size > 0 {
    0 <= result < masks.size and limit(masks, set, result) <= keepable(masks, set) + t
  }

  claim every k in result + 1..masks.size { limit(masks, set, k) > keepable(masks, set) + t }

  last_within(masks, set, keepable(masks, set) + t, masks.size)
}

// Every mask gets the job's inks. One past the job's free stations has no others.
pub spec fn mask_after(masks: [InkSet], stations: Int, need: InkSet, t: Int) -> InkSet {
  if 0 <= t < min(masks.size, stations - need.count_ones()) {
    need | masks[source(masks, need, t)]
  } else {
    need
  }
}

pub spec fn after_job(masks: [InkSet], stations: Int, need: InkSet) -> [InkSet] {
  opaque

  claim result.size == masks.size
  claim every t in 0..masks.size { result[t] == mask_after(masks, stations, need, t) }

  range_list(0, masks.size).map(t => mask_after(masks, stations, need, t))
}

// How many inks can be kept across the place where two stacks meet. Each pair of masks sets a
// limit.
pub spec fn across(ours: [InkSet], theirs: [InkSet]) -> Int {
  opaque

  claim result >= 0
  claim every k in 0..ours.size {
    every l in 0..theirs.size { result <= pair_limit(ours, theirs, k, l) }
  } by {
    prove keepable(ours, theirs[l]) <= limit(ours, theirs[l], k)
  }

  claim ours.is_empty() or theirs.is_empty() or any k in 0..ours.size {
    any l in 0..theirs.size { result == pair_limit(ours, theirs, k, l) }
  }

  across_first(ours, theirs, theirs.size)
}

pub spec fn pair_limit(ours: [InkSet], theirs: [InkSet], k: Int, l: Int) -> Int {
  if 0 <= l < theirs.size { l + limit(ours, theirs[l], k) } else { 0 }
}

spec fn across_first(ours: [InkSet], theirs: [InkSet], end: Int) -> Int {
  require end <= theirs.size
  claim result >= 0 and every l in 0..end { result <= l + keepable(ours, theirs[l]) }
  claim end <= 0 or any l in 0..end { result == l + keepable(ours, theirs[l]) }

  if end <= 0 { return 0 }
  last = end - 1 + keepable(ours, theirs[end - 1])
  if end == 1 { last } else { min(last, across_first(ours, theirs, end - 1)) }
}

pub proof fn stays_a_stack(masks: [InkSet], stations: Int, need: InkSet) {
  require is_stack(masks), need.count_ones() <= stations <= masks.size
  claim is_stack(after_job(masks, stations, need))

  next = after_job(masks, stations, need)
  prove every later in 0..next.size {
    every k in 0..=later { is_within(next[later], next[k]) }
  } by {
    // A later mask comes from one that's no earlier.
    prove source(masks, need, k) <= source(masks, need, later)
    inner = masks[source(masks, need, later)]
    outer = masks[source(masks, need, k)]
    prove is_within(inner, outer)
    prove is_within(need | inner, need | outer)
      and is_within(need, need | outer)
      and is_within(need, need)
  }

  free = stations - need.count_ones()
  if free < masks.size {
    prove limit(next, u64.max_value(), free) == stations
  } else {
    prove need == 0

    // A job with no inks leaves every mask where it was.
    prove every t in 0..masks.size { next[t] == masks[t] } by {
      prove limit(masks, need, t) == t   // No mask has any of its inks.
      prove source(masks, need, t) == t  // Without these two steps, the proof takes minutes.
    }

    // Without this step, the proof takes minutes.
    prove next == masks
  }
}

// As many inks are kept whichever of two stacks runs the job between them.
pub proof fn either_stack_can_run(ours: [InkSet], theirs: [InkSet], stations: Int, need: InkSet) {
  require is_stack(ours),
    is_stack(theirs),
    need.count_ones() <= stations <= ours.size,
    ours.size == theirs.size
  claim keepable(ours, need) + across(after_job(ours, stations, need), theirs)
    == keepable(theirs, need) + across(ours, after_job(theirs, stations, need))

  keeps_no_fewer(ours, theirs, stations, need)
  keeps_no_fewer(theirs, ours, stations, need)
  across_is_symmetric(after_job(ours, stations, need), theirs)
}

proof fn across_is_symmetric(ours: [InkSet], theirs: [InkSet]) {
  require ours.size > 0, theirs.size > 0
  claim across(ours, theirs) == across(theirs, ours)

  prove every k in 0..ours.size {
    every l in 0..theirs.size {
      pair_limit(ours, theirs, k, l) == pair_limit(theirs, ours, l, k)
    }
  }
}

// For each limit after we run the job, there's one as low after they do.
proof fn keeps_no_fewer(ours: [InkSet], theirs: [InkSet], stations: Int, need: InkSet) {
  require is_stack(ours),
    is_stack(theirs),
    need.count_ones() <= stations <= ours.size,
    ours.size == theirs.size
  claim keepable(ours, need) + across(after_job(ours, stations, need), theirs)
    >= keepable(theirs, need) + across(ours, after_job(theirs, stations, need))

  our_next = after_job(ours, stations, need)
  their_next = after_job(theirs, stations, need)
  free = stations - need.count_ones()
  their_total = keepable(theirs, need) + across(ours, their_next)
  prove every t in 0..ours.size {
    every l in 0..theirs.size {
      keepable(ours, need) + pair_limit(our_next, theirs, t, l) >= their_total
    }
  } by {
    spare = limit(theirs, need, l) - keepable(theirs, need)
    if t >= free {
      k = source(ours, need, 0)
      prove pair_limit(ours, their_next, k, free) == free + limit(ours, need, k)
      prove pair_limit(our_next, theirs, t, l) == t + limit(theirs, need, l)
    } else {
      k = source(ours, need, t)
      others = (ours[k] & theirs[l] & ~need).count_ones()
      shared_with_job(theirs[l], need, ours[k], ours[k])

      // Whichever stack runs the job, the limit counts the same shared inks outside it.
      prove pair_limit(our_next, theirs, t, l) == t + limit(theirs, need, l) + others
      if spare < free {
        m = source(theirs, need, spare)
        shared_with_job(ours[k], need, theirs[m], theirs[l])
        prove pair_limit(ours, their_next, k, spare) <= spare + limit(ours, need, k) + others
      } else {
        prove free < ours.size
        prove pair_limit(ours, their_next, k, free) == free + limit(ours, need, k)
      }
    }
  }
}

proof fn shared_with_job(set: InkSet, need: InkSet, part: InkSet, whole: InkSet) {
  require is_within(part, whole)
  claim (set & (need | part)).count_ones()
    == (set & need).count_ones() + (set & part & ~need).count_ones()
  claim (set & part & ~need).count_ones() <= (set & whole & ~need).count_ones()
}

// A limit goes up by at most 1 from one mask to the next, so no value is skipped.
pub proof fn source_is_exact(masks: [InkSet], set: InkSet, t: Int) {
  require is_stack(masks), 0 <= t < masks.size - set.count_ones()
  claim source(masks, set, t) == last_within(masks, set, keepable(masks, set) + t, masks.size)

  claim limit(masks, set, source(masks, set, t)) == keepable(masks, set) + t

  k = source(masks, set, t)
  if k + 1 < masks.size {
    prove is_within(masks[k + 1], masks[k])
    prove (masks[k + 1] & set).count_ones() <= (masks[k] & set).count_ones()
  }
}

pub proof fn across_is_at_most_size(ours: [InkSet], theirs: [InkSet]) {
  require is_stack(ours), theirs.size > 0
  claim across(ours, theirs) <= ours.size
  claim any k in 0..ours.size { pair_limit(ours, theirs, k, 0) <= ours.size }

  k = source(ours, u64.max_value(), 0)
  prove pair_limit(ours, theirs, k, 0) <= limit(ours, u64.max_value(), k)
}

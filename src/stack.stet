// A stack of masks, which follows the jobs and counts the inks that needn't be loaded again.
//
// The count is the one that loading.plan gets by looking ahead for the inks that are needed
// soonest. But a look ahead can be any length, so here the choice is put off instead. The masks
// record which inks could still have been kept, and the first jobs to ask for them get them. That
// works just as well from the last job backward.
import ./inks { InkSet, max_inks }
import ./masks {
  across, after_job, is_stack, keepable, last_within, limit, pair_limit, source, stays_a_stack,
}
import ./press_rules { is_within }
import ./ring { Ring, zero_lanes }

part proofs/stack

pub type InkCount = Int where 0 <= it <= max_inks

// The two methods of running a job, which give the same answers. The ring is far faster with
// 64-byte vectors, but only takes up to 16 masks, and jobs of up to ring.max_job_size inks.
pub const by_loop = 0
pub const by_ring = 1

// Mask k has the inks for which a station has been free during every job since they were last used,
// with at least k more to spare. So each mask is within the one before it. There have to be as many
// masks as stations, and n is a constant multiple of 8 so that they fit in vector registers.
pub type Stack<n, method> { ring: Ring<n> }

pub inline fn of<n, method>(masks: [InkSet; n]) -> Stack<n, method> {
  claim result.in_order() == masks[..]

  Stack { ring: ring.of(masks) }
}

pub spec fn Stack.in_order(self) -> [InkSet] {
  if method == by_loop { @ring.lanes[..] } else { @ring.in_order() }
}

pub inline fn Stack.masks(self) -> [InkSet; n] {
  claim result[..] == @in_order()

  if method == by_loop { @ring.lanes } else { @ring.masks() }
}

// A stack of `size` masks can run the job by this method.
pub spec fn can_take(size: Int, method: Int, stations: Int, need: InkSet) -> Bool {
  need.count_ones() <= stations <= size
    and (method == by_loop
      or (method == by_ring and size <= 16 and need.count_ones() <= ring.max_job_size))
}

// Moves the masks past one job, and returns how many of its inks were kept for it.
pub inline fn Stack.run_job(edit self, stations: InkCount, need: InkSet) -> InkCount {
  proved require is_stack(@in_order()), can_take(n, method, stations, need)
  claim result == keepable((old self).in_order(), need)
  claim @in_order() == after_job((old self).in_order(), stations, need) and is_stack(@in_order())

  proof stays_a_stack(@in_order(), stations, need)
  if method == by_ring { return @ring.run_job(stations, need) }

  var masks = @masks()
  kept = if n <= 8 {
    keep_one_by_one(edit masks, stations, need)
  } else {
    keep_by_counts(edit masks, stations, need)
  }

  @ring = ring.of(masks)
  kept
}

inline fn keep_one_by_one<n>(
  edit stack: [InkSet; n],
  stations: InkCount,
  need: InkSet,
) -> InkCount {
  proved require is_stack(stack), need.count_ones() <= stations <= n
  claim result == keepable(old stack, need) and stack[..] == after_job(old stack, stations, need)

  // The last mask has the previous job's inks, which stay without taking a free station.
  var kept = need & stack[n - 1], waiting = need & stack[0] & ~stack[n - 1]
  proof keeping_is_free(stack, need, need & ~waiting)
  while waiting != 0 {
    invariant has_kept(old stack, need & ~waiting, stack, kept.count_ones())

    lowest = waiting & ~(waiting - 1)
    spec was = stack
    spec done = need & ~waiting
    spec count = kept.count_ones()
    proof taking_lowest(need, waiting, kept, stack[0], lowest)
    waiting ^= lowest

    // An ink earlier in this loop may have taken the last free station.
    ink = lowest & stack[0]
    kept |= ink

    // Keeping it takes a station from every ink that had at least as many to spare.
    var next = copy stack
    for k in 0..n - 1 { next[k] = stack[k + 1] }
    for k in 0..n {
      stack[k] = if ink & ~next[k] != 0 { next[k] } else { stack[k] }
    }

    proof keeping_one_more(old stack, done, lowest, was, stack, count)
  }

  free = stations - need.count_ones()
  spec all_kept = stack
  for k in 0..n {
    invariant every t in 0..k { stack[t] == after_job(old stack, stations, need)[t] }
    invariant every t in k..n { stack[t] == all_kept[t] }

    stack[k] = need | (if k < free { stack[k] } else { 0 })
  }

  kept.count_ones()
}

// Mask k has some count of the job's inks, and at most k others can be kept. So the number kept is
// the lowest count + k, and keeping them leaves the last mask with each sum from there up.
inline fn keep_by_counts<n>(edit stack: [InkSet; n], stations: InkCount, need: InkSet) -> InkCount {
  proved require is_stack(stack), need.count_ones() <= stations <= n
  claim result == keepable(old stack, need) and stack[..] == after_job(old stack, stations, need)

  var by_sum = [InkSet(0); 2 * n], kept = n
  for k in 0..n {
    invariant keepable(stack, need) <= kept and every j in 0..k { kept <= limit(stack, need, j) }
    invariant every bound in 0..2 * n {
      last = last_within(stack, need, bound, k)
      if last >= 0 and limit(stack, need, last) == bound { by_sum[bound] == stack[last] }
    }

    sum = (stack[k] & need).count_ones() + k
    by_sum[sum] = stack[k]
    kept = min(kept, sum)
  }

  free = stations - need.count_ones()
  prove every t in 0..free { by_sum[kept + t] == stack[source(stack, need, t)] } by {
    masks.source_is_exact(stack, need, t)
  }

  for k in 0..n {
    invariant every t in 0..k { stack[t] == after_job(old stack, stations, need)[t] }

    stack[k] = need | (if k < free { by_sum[kept + k] } else { 0 })
  }

  kept
}

// Returns how many inks can be kept across the place where a stack that ran forward meets one that
// ran backward. At most k of them can be outside mask k of a stack. So every pair of masks sets a
// limit, which is k + l + the inks that they share, and the lowest limit can always be reached.
pub inline fn Stack.kept_across(self, other: Stack<n, method>) -> InkCount {
  proved require is_stack(@in_order())
  claim result == across(@in_order(), other.in_order())

  if method == by_loop {
    least_of_new_masks(@masks(), other.masks())
  } else {
    least_of_all_masks(@masks(), other.masks())
  }
}

// Works out 8 by 8 limits at a time, a byte each. The lowest has k + l below n.
inline fn least_of_all_masks<n>(ours: [InkSet; n], theirs: [InkSet; n]) -> InkCount {
  proved require is_stack(ours)
  claim result == across(ours, theirs)

  proof masks.across_is_at_most_size(ours, theirs)
  var least = [u8(max_inks); 64]
  for our_part in 0..n / 8 {
    for their_part in 0..n / 8 - our_part {
      invariant has_limits(ours, theirs, least, our_part, their_part)

      counts = shared_counts(ours, theirs, our_part, their_part)
      spec was = least
      for at in 0..64 {
        invariant every i in 0..64 {
          least[i]
            == if i < at {
              min(Int(was[i]), block_limit(ours, theirs, our_part, their_part, i))
            } else {
              Int(was[i])
            }
        }

        least[at] = min(least[at], counts[at] + u8(8 * (our_part + their_part) + at / 8 + at % 8))
      }

      proof adding_a_block(ours, theirs, was, least, our_part, their_part)
    }
  }

  var lowest = u8(max_inks)
  for at in 0..64 {
    invariant lowest >= across(ours, theirs) and every i in 0..at { lowest <= least[i] }

    lowest = min(lowest, least[at])
  }

  proof other_blocks_are_no_lower(ours, theirs, least, lowest)
  lowest
}

// Byte 8l + k counts the inks that mask k of our part shares with mask l of theirs.
inline fn shared_counts<n>(
  ours: [InkSet; n],
  theirs: [InkSet; n],
  our_part: Size,
  their_part: Size,
) -> [u8; 64] {
  proved require our_part < n / 8, their_part < n / 8
  claim every at in 0..64 {
    result[at] == (ours[8 * our_part + at % 8] & theirs[8 * their_part + at / 8]).count_ones()
  }

  var shared = [u64(0); 8]
  for k in 0..8 {
    for l in 0..8 {
      invariant every lane in 0..8 {
        has_counts(
          shared[lane],
          ours,
          8 * our_part,
          k + Int(lane < l),
          theirs[8 * their_part + lane],
        )
      }

      count = (ours[8 * our_part + k] & theirs[8 * their_part + l]).count_ones()
      proof shifting_in(shared[l], u64(count))
      shared[l] = (shared[l] >> 8) | (u64(count) << 56)
    }
  }

  ring.bytes_of(shared)
}

// Without vectors that count bits, it's faster to leave out the masks that repeat.
inline fn least_of_new_masks<n>(ours: [InkSet; n], theirs: [InkSet; n]) -> InkCount {
  proved require is_stack(ours)
  claim result == across(ours, theirs)

  proof masks.across_is_at_most_size(ours, theirs)
  var least = max_inks, rows = new_masks(ours)
  columns = new_masks(theirs)
  while rows != 0 {
    invariant least >= across(ours, theirs) and every i in 0..64 {
      if has_bit(rows, i) { is_new(ours, i) }
    }

    invariant every i in 0..n {
      every j in 0..n {
        if is_new(ours, i) and is_new(theirs, j) and not has_bit(rows, i) {
          least <= pair_limit(ours, theirs, i, j)
        }
      }
    }

    proof inks.without_lowest(rows)
    spec earlier = least
    k = rows.trailing_zeros()
    rows &= rows - 1
    var rest = columns
    while rest != 0 {
      invariant across(ours, theirs) <= least <= earlier
      invariant every j in 0..64 {
        if has_bit(rest, j) {
          is_new(theirs, j)
        } else {
          not is_new(theirs, j) or least <= pair_limit(ours, theirs, k, j)
        }
      }

      proof inks.without_lowest(rest)
      l = rest.trailing_zeros()
      rest &= rest - 1
      least = min(least, k + l + (ours[k] & theirs[l]).count_ones())
    }
  }

  prove every k in 0..n {
    every l in 0..n { least <= pair_limit(ours, theirs, k, l) }
  } by {
    repeats_are_no_lower(ours, theirs, least, k, l)
  }

  least
}

// Has a bit for each mask that isn't just the one before it again.
inline fn new_masks<n>(stack: [InkSet; n]) -> u64 {
  claim every k in 0..64 { has_bit(result, k) == is_new(stack, k) }

  var found: u64 = 1
  for k in 1..n {
    invariant every j in 0..64 { has_bit(found, j) == (j < k and is_new(stack, j)) }

    found |= u64(Int(stack[k] != stack[k - 1])) << k
  }

  found
}

pub inline fn differ<n>(a: [InkSet; n], b: [InkSet; n]) -> Bool {
  claim result == (a != b)

  var difference = [InkSet(0); 8]
  for part in 0..n / 8 {
    invariant (every lane in 0..8 { difference[lane] == 0 })
      == every i in 0..8 * part { a[i] == b[i] }

    for k in 0..8 {
      invariant (every lane in 0..8 { difference[lane] == 0 })
        == every i in 0..8 * part + k { a[i] == b[i] }

      difference[k] |= a[8 * part + k] ^ b[8 * part + k]
    }
  }

  zero_lanes(difference) != 0xff
}

// Why the stack's shortcuts give the answers that masks.stet defines.
part of stack

// Keeping all that it could of `done` kept `count` inks, and turned the masks `first` into `now`.
spec fn has_kept(first: [InkSet], done: InkSet, now: [InkSet], count: Int) -> Bool {
  count == keepable(first, done)
    and now.size == first.size
    and every t in 0..first.size { now[t] == first[source(first, done, t)] }
}

// Mask t after trying to keep one more ink.
spec fn shifted(was: [InkSet], ink: InkSet, t: Int) -> InkSet {
  require 0 <= t < was.size

  next = was[min(t + 1, was.size - 1)]
  if ink & was[0] & ~next != 0 { next } else { was[t] }
}

// An ink that's in every mask, or in none, moves no mask.
proof fn keeping_is_free(first: [InkSet], need: InkSet, done: InkSet) {
  require is_stack(first), done == need & ~(need & first[0] & ~first[first.size - 1])
  claim has_kept(first, done, first, (need & first[first.size - 1]).count_ones())

  last = first[first.size - 1]
  prove every k in 0..first.size { limit(first, done, k) == k + (need & last).count_ones() } by {
    prove is_within(last, first[k]) and is_within(first[k], first[0])
  }
}

proof fn taking_lowest(need: InkSet, waiting: InkSet, kept: InkSet, mask: InkSet, lowest: InkSet) {
  require waiting != 0,
    is_within(waiting, need),
    kept & waiting == 0,
    lowest == waiting & ~(waiting - 1)
  claim is_one_ink(lowest) and lowest & (need & ~waiting) == 0
  claim need & ~(waiting ^ lowest) == (need & ~waiting) | lowest
  claim is_within(waiting ^ lowest, need) and (kept | (lowest & mask)) & (waiting ^ lowest) == 0
  claim (kept | (lowest & mask)).count_ones() == kept.count_ones() + Int(lowest & mask != 0)
}

spec fn is_one_ink(set: InkSet) -> Bool { set != 0 and set & (set - 1) == 0 }

// The ink raises the limits of the masks that have it, which are the first few.
proof fn keeping_one_more(
  first: [InkSet],
  done: InkSet,
  ink: InkSet,
  was: [InkSet],
  now: [InkSet],
  count: Int,
) {
  require is_stack(first), has_kept(first, done, was, count), is_one_ink(ink), ink & done == 0
  require now.size == was.size, every t in 0..was.size { now[t] == shifted(was, ink, t) }
  claim has_kept(first, done | ink, now, count + Int(ink & was[0] != 0))

  more = done | ink
  prove every k in 0..first.size {
    limit(first, more, k) == limit(first, done, k) + Int(ink & first[k] != 0)
  } by {
    counts_one_more(first[k], done, ink)
  }

  prove every later in 0..first.size {
    every k in 0..=later {
      if ink & first[later] != 0 { ink & first[k] != 0 }
    }
  } by {
    prove is_within(first[later], first[k])
  }

  tight = source(first, done, 0)
  prove limit(first, more, tight) == count + Int(ink & was[0] != 0)

  prove keepable(first, more) == count + Int(ink & was[0] != 0)
  prove every t in 0..first.size { now[t] == first[source(first, more, t)] } by {
    next = source(first, done, t + 1)
    last_mask_stays(first, done, t)
    is_outside(ink, was[0], first[next])

    // If the ink is kept, each mask that lacks it moves up a place.
    prove source(first, more, t)
      == if ink & was[0] != 0 and ink & first[next] == 0 { next } else { source(first, done, t) }
  }
}

proof fn last_mask_stays(first: [InkSet], set: InkSet, t: Int) {
  require is_stack(first)
  claim if t >= first.size - 1 { source(first, set, t) == first.size - 1 }

  last = first.size - 1
  tight = source(first, set, 0)
  prove is_within(first[last], first[tight])
}

proof fn counts_one_more(mask: InkSet, done: InkSet, ink: InkSet) {
  require is_one_ink(ink), ink & done == 0
  claim (mask & (done | ink)).count_ones() == (mask & done).count_ones() + Int(ink & mask != 0)
}

proof fn is_outside(ink: InkSet, outer: InkSet, inner: InkSet) {
  require is_one_ink(ink)
  claim (ink & outer & ~inner != 0) == (ink & outer != 0 and ink & inner == 0)
}

spec fn block_limit(
  ours: [InkSet],
  theirs: [InkSet],
  our_part: Int,
  their_part: Int,
  at: Int,
) -> Int {
  pair_limit(ours, theirs, 8 * our_part + at % 8, 8 * their_part + at / 8)
}

// `least` has the lowest limits of the 8 by 8 blocks that come before this one.
spec fn has_limits(
  ours: [InkSet],
  theirs: [InkSet],
  least: [u8; 64],
  our_part: Int,
  their_part: Int,
) -> Bool {
  (every at in 0..64 { least[at] >= across(ours, theirs) }) and every k in 0..ours.size {
    every l in 0..theirs.size {
      if (k / 8 < our_part and k / 8 + l / 8 < ours.size / 8)
          or (k / 8 == our_part and l / 8 < their_part) {
        least[l % 8 * 8 + k % 8] <= pair_limit(ours, theirs, k, l)
      }
    }
  }
}

proof fn adding_a_block(
  ours: [InkSet],
  theirs: [InkSet],
  was: [u8; 64],
  least: [u8; 64],
  our_part: Int,
  their_part: Int,
) {
  require 0 <= our_part < ours.size / 8, 0 <= their_part < theirs.size / 8
  require has_limits(ours, theirs, was, our_part, their_part)
  require every at in 0..64 {
    least[at] == min(Int(was[at]), block_limit(ours, theirs, our_part, their_part, at))
  }

  claim has_limits(ours, theirs, least, our_part, their_part + 1)
}

proof fn other_blocks_are_no_lower(ours: [InkSet], theirs: [InkSet], least: [u8; 64], lowest: Int) {
  require is_stack(ours), ours.size == theirs.size, ours.size % 8 == 0
  require has_limits(ours, theirs, least, ours.size / 8, 0),
    every at in 0..64 { lowest <= least[at] }
  claim lowest <= across(ours, theirs)

  masks.across_is_at_most_size(ours, theirs)
  prove lowest <= ours.size
}

// The word's top bytes count what `other` shares with each of the `done` masks from `first` on.
spec fn has_counts(word: u64, ours: [InkSet], first: Int, done: Int, other: InkSet) -> Bool {
  require 0 <= first, 0 <= done <= 8, first + done <= ours.size

  every at in 8 - done..8 {
    byte_of(word, at) == (ours[first + at + done - 8] & other).count_ones()
  }
}

proof fn shifting_in(word: u64, byte: u64) {
  require byte < 256
  claim byte_of((word >> 8) | (byte << 56), 7) == byte
  claim every at in 0..7 {
    byte_of((word >> 8) | (byte << 56), at) == byte_of(word, at + 1)
  }
}

spec fn is_new(stack: [InkSet], k: Int) -> Bool {
  k == 0 or (0 < k < stack.size and stack[k] != stack[k - 1])
}

proof fn repeats_are_no_lower(ours: [InkSet], theirs: [InkSet], least: Int, k: Int, l: Int) {
  require 0 <= k < ours.size, 0 <= l < theirs.size
  require every i in 0..ours.size {
    every j in 0..theirs.size {
      if is_new(ours, i) and is_new(theirs, j) { least <= pair_limit(ours, theirs, i, j) }
    }
  }

  decreases k + l
  claim least <= pair_limit(ours, theirs, k, l)

  if not is_new(ours, k) { repeats_are_no_lower(ours, theirs, least, k - 1, l) }
  if not is_new(theirs, l) { repeats_are_no_lower(ours, theirs, least, k, l - 1) }
}

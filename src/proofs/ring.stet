// Why each lane of the ring ends up with the mask that masks.stet defines.
part of ring

spec fn are_choices(choices: [u8], stack: [InkSet], need: InkSet) -> Bool {
  stack.size >= 8
    and choices.size == 8 * stack.size
    and choices.size <= 128
    and every at in 0..choices.size { choices[at] == (stack[mask_at(at)] & need).count_ones() }
}

// The word has a byte for each of 8 masks from `first` on, which is 0 if its limit is over `bound`.
spec fn marks(word: u64, stack: [InkSet], need: InkSet, first: Int, bound: Int) -> Bool {
  every j in 0..8 {
    (byte_of(word, j) != 0) == (limit(stack, need, first + j) <= bound)
  }
}

// The highest byte that isn't 0, or -1.
spec fn top_byte(word: u64) -> Int {
  opaque

  claim result == 7 - word.leading_zeros() / 8
  claim -1 <= result < 8 and (result == -1) == (word == 0)
  claim every j in 0..8 {
    if j >= result { (byte_of(word, j) != 0) == (j == result) }
  }

  7 - word.leading_zeros() / 8
}

spec fn chosen(lane: Int, fits: u64) -> Int { max(lane - 7, 0) + top_byte(fits) }

spec fn is_chosen(mask: InkSet, stack: [InkSet], lane: Int, fits: u64) -> Bool {
  chosen(lane, fits) < 0 or stack.get(chosen(lane, fits)) == mask
}

spec fn new_lane(lane: Int, fits: u64, beyond: u64, moved: InkSet, need: InkSet) -> InkSet {
  if (lane < 8 and fits == 0) or beyond != 0 { need } else { need | moved }
}

proof fn lane_is_right(
  stack: [InkSet],
  stations: Int,
  need: InkSet,
  lane: Int,
  fits: u64,
  beyond: u64,
  moved: InkSet,
) {
  require need.count_ones() <= min(stations, max_job_size), stack.size >= 8, 0 <= lane < stack.size
  require marks(fits, stack, need, max(lane - 7, 0), lane), is_chosen(moved, stack, lane, fits)
  require marks(beyond, stack, need, 0, lane - (stations - need.count_ones()))
  claim lane >= 8 or (fits == 0) == (lane < keepable(stack, need))
  claim new_lane(lane, fits, beyond, moved, need)
    == mask_after(stack, stations, need, lane - keepable(stack, need))

  // A job has at most 8 inks, so one of the first 8 masks has the lowest limit.
  kept = keepable(stack, need)
  prove every k in 0..stack.size { k <= limit(stack, need, k) <= k + max_job_size }

  tight = if source(stack, need, 0) < 8 { source(stack, need, 0) } else { 0 }
  prove limit(stack, need, tight) == kept
  prove (byte_of(beyond, tight) != 0) == (top_byte(beyond) >= 0)

  // A mask after the lane's choices can't fit, and the one before them always does.
  prove lane < kept or chosen(lane, fits) == source(stack, need, lane - kept)
}

proof fn counting_low_bits(bits: u8, count: Int) {
  require 0 <= count <= 8, every k in 0..8 { has_bit(bits, k) == (k < count) }
  claim bits.count_ones() == count
}

proof fn packing(low: u64, high: u64) {
  require low < 256, high < 256
  claim byte_of(low, 0) == low
    and byte_of(low | (high << 8), 0) == low
    and byte_of(low | (high << 8), 1) == high
}

proof fn lane_table(turn: Turn) {
  claim every k in 0..16 { lane_of_mask[turn][k] == k + turn }
}

proof fn going_back(turn: Turn, lane: Int, fits: u64) {
  require 0 <= lane < 16
  claim chosen(lane, fits) < 0
    or (last_choice[turn][lane] -% u64(fits.leading_zeros())) >> 3 == chosen(lane, fits) + turn
}

proof fn count_tables(turn: Turn, at: Int) {
  require 0 <= at < 128
  claim count_in_8[turn][at] == count_of((mask_at(at) + turn) % 8)
  claim count_in_16[turn][at] == count_of((mask_at(at) + turn) % 16)
}

proof fn limit_tables(free: Int, at: Int) {
  require 0 <= free <= 16, 0 <= at < 128
  claim fit_limits[at] == max(at / 8 - mask_at(at) + 1, 0)
  claim beyond_limits[free][at] == max(at / 8 - free - at % 8 + 1, 0)
}

// Moves a stack of 8 or 16 masks past a whole job, in 64-byte vectors and with no branch.
//
// Say that mask k has c[k] of the job's inks. At most k others can be kept, so the number kept is
// the lowest c[k] + k. Keeping them leaves, as mask t, the last mask whose c[k] + k is at most
// t + kept. That goes in lane t + kept, so that a lane can find its mask without waiting for the
// count. So the masks start at a different lane after each job, and wrap around.
import ./inks { InkSet }
import ./masks { after_job, keepable, limit, mask_after, source }

part proofs/ring

// A lane of 8 bytes can compare 8 masks, which is as far as a job of this size can shift them.
pub const max_job_size = 8

// The lane that has mask 0.
type Turn = Int where 0 <= it <= max_job_size

pub type Ring<n> { pub readonly lanes: [InkSet; n], turn: Turn }

pub inline fn of<n>(masks: [InkSet; n]) -> Ring<n> {
  claim result.lanes == masks and result.in_order() == masks[..]

  Ring { lanes: masks, turn: 0 }
}

pub spec fn Ring.in_order(self) -> [InkSet] {
  opaque

  claim result.size == n and every k in 0..n { result[k] == @lanes[(k + @turn) % n] }

  range_list(0, n).map(k => @lanes[(k + @turn) % n])
}

pub inline fn Ring.masks(self) -> [InkSet; n] {
  claim result[..] == @in_order()

  proof lane_table(@turn)
  var masks = [InkSet(0); n]
  for k in 0..n { masks[k] = @lanes[Int(lane_of_mask[@turn][k] % u64(n))] }
  masks
}

// Returns how many of the job's inks were kept for it.
pub inline fn Ring.run_job(edit self, stations: Int, need: InkSet) -> Turn {
  proved require n == 8 or n == 16, need.count_ones() <= min(stations, max_job_size), stations <= n
  claim result == keepable((old self).in_order(), need)
  claim @in_order() == after_job((old self).in_order(), stations, need)

  spec before = @in_order()
  free = stations - need.count_ones()
  (fits, beyond) = compare<n>(@choices(need), free, proof_only(before), proof_only(need))
  moved = @last_that_fit(fits)
  for lane in 0..n {
    is_spare = (lane < 8 and fits[lane] == 0) | (beyond[lane] != 0)
    @lanes[lane] = (if is_spare { 0 } else { moved[lane] }) | need
  }

  spec kept = keepable(before, need)
  prove every lane in 0..n {
    (lane >= 8 or (fits[lane] == 0) == (lane < kept))
      and @lanes[lane] == mask_after(before, stations, need, lane - kept)
  } by {
    lane_is_right(before, stations, need, lane, fits[lane], beyond[lane], moved[lane])
  }

  // No mask fits the lanes below the number kept.
  unfilled = zero_lanes(fits)
  proof counting_low_bits(unfilled, kept)
  @turn = unfilled.count_ones()

  @turn
}

// Each lane gets a byte for the count of each mask that it could take.
inline fn Ring.choices(self, need: InkSet) -> [u8; 8 * n] {
  proved require n == 8 or n == 16
  claim are_choices(result, @in_order(), need)

  // Lanes k and k + 8 have their counts in bytes 8k and 8k + 1.
  var packed = [u64(0); 8]
  for lane in 0..8 {
    invariant every i in 0..lane {
      byte_of(packed[i], 0) == (@lanes[i] & need).count_ones()
        and (n == 8 or byte_of(packed[i], 1) == (@lanes[n - 8 + i] & need).count_ones())
    }

    proof packing(
      u64((@lanes[lane] & need).count_ones()),
      u64((@lanes[n - 8 + lane] & need).count_ones()),
    )
    packed[lane] = u64((@lanes[lane] & need).count_ones())
    if n > 8 {
      packed[lane] |= u64((@lanes[n - 8 + lane] & need).count_ones()) << 8
    }
  }

  counts = bytes_of(packed)
  prove every lane in 0..n { counts[count_of(lane)] == (@lanes[lane] & need).count_ones() }

  var choices = [u8(0); 8 * n]
  for at in 0..8 * n {
    invariant every i in 0..at { choices[i] == (@in_order()[mask_at(i)] & need).count_ones() }

    proof count_tables(@turn, at)
    choices[at] =
      counts[Int((if n == 8 { count_in_8[@turn][at] } else { count_in_16[@turn][at] }) % 64)]
  }

  choices
}

// A byte of `fits` isn't 0 if that mask fits the lane, and `beyond` isn't 0 for the lanes that are
// past the job's free stations.
inline fn compare<n>(
  choices: [u8; 8 * n],
  free: Int,
  stack: ProofOnly<List<InkSet>>,
  need: ProofOnly<InkSet>,
) -> ([u64; n], [u64; n]) {
  proved require n == 8 or n == 16, 0 <= free <= n, are_choices(choices, stack, need)
  claim every lane in 0..n {
    marks(result.0[lane], stack, need, max(lane - 7, 0), lane)
      and marks(result.1[lane], stack, need, 0, lane - free)
  }

  limits = beyond_limits[free]
  var fit_bytes = [u8(0); 8 * n], beyond_bytes = [u8(0); 8 * n]
  for at in 0..8 * n { fit_bytes[at] = fit_limits[at].saturating_sub(choices[at]) }
  for at in 0..8 * n {
    beyond_bytes[at] = limits[at].saturating_sub(choices[at % 64])
  }

  prove every at in 0..8 * n {
    (fit_bytes[at] != 0) == (limit(stack, need, mask_at(at)) <= at / 8)
      and (beyond_bytes[at] != 0) == (limit(stack, need, at % 8) <= at / 8 - free)
  } by {
    limit_tables(free, at)
  }

  var fits = [u64(0); n], beyond = [u64(0); n]
  for lane in 0..n { fits[lane] = fit_bytes.load_le64(8 * lane) }
  for lane in 0..n { beyond[lane] = beyond_bytes.load_le64(8 * lane) }
  prove every lane in 0..n {
    every j in 0..8 {
      byte_of(fits[lane], j) == fit_bytes[8 * lane + j]
        and byte_of(beyond[lane], j) == beyond_bytes[8 * lane + j]
    }
  } by {
    loaded_word_has_bytes(fit_bytes, 8 * lane)
    loaded_word_has_bytes(beyond_bytes, 8 * lane)
  }

  (fits, beyond)
}

// Each lane takes its last choice that fits, or else the mask before its choices.
inline fn Ring.last_that_fit(self, fits: [u64; n]) -> [InkSet; n] {
  proved require n == 8 or n == 16
  claim every lane in 0..n { is_chosen(result[lane], @in_order(), lane, fits[lane]) }

  var from = [u64(0); n], moved = [InkSet(0); n]
  for lane in 0..n {
    invariant every i in 0..lane {
      chosen(i, fits[i]) < 0 or from[i] == chosen(i, fits[i]) + @turn
    }

    proof going_back(@turn, lane, fits[lane])
    from[lane] = (last_choice[@turn][lane] -% u64(fits[lane].leading_zeros())) >> 3
  }

  for lane in 0..n { moved[lane] = @lanes[Int(from[lane] % u64(n))] }
  moved
}

// The mask that a byte of `choices` stands for. The first 8 lanes choose among the first 8 masks,
// and a later one among the 8 up to its own. If none of those fits, the one before them does.
fn mask_at(at: Int) -> Int { max(at / 8 - 7, 0) + at % 8 }

// Makes a table from each item's row and column.
fn tabulate<T: Plain, rows, columns>(item: fn(Int, Int) -> T) -> [[T; columns]; rows] {
  var items = [[item(0, 0); columns]; rows]
  for row in 0..rows {
    for column in 0..columns { items[row][column] = item(row, column) }
  }

  items
}

const turns = max_job_size + 1
const lane_of_mask: [[u64; 16]; turns] = tabulate((turn, k) => u64(k + turn))

// For each turn, where each byte of `choices` finds its count.
const count_in_8: [[u8; 128]; turns] = tabulate((turn, at) => count_of((mask_at(at) + turn) % 8))
const count_in_16: [[u8; 128]; turns] = tabulate((turn, at) => count_of((mask_at(at) + turn) % 16))

fn count_of(lane: Int) -> u8 { u8(lane % 8 * 8 + lane / 8) }

// Eight times the lane that has each lane's last choice, and 7 to round with. Each choice that
// doesn't fit is 8 leading zeros, which go back a lane around the ring.
const last_choice: [[u64; 16]; turns] =
  tabulate((turn, lane) => u64(8 * (mask_at(8 * lane + 7) + turn) + 7))

// Mask k fits a lane if its count is below this.
const fit_limits: [u8; 128] =
  tabulate<u8, 1, 128>((_, at) => u8(max(at / 8 - mask_at(at) + 1, 0)))[0]

// A lane is beyond the free stations if some mask fits the lane that's that many lower. Only the
// first 8 masks have to be tried. There's a row for each number of free stations.
const beyond_limits: [[u8; 128]; 17] =
  tabulate((free, at) => u8(max(at / 8 - free - at % 8 + 1, 0)))

pub inline fn bytes_of(words: [u64; 8]) -> [u8; 64] {
  claim every at in 0..64 { result[at] == byte_of(words[at / 8], at % 8) }

  var bytes = [u8(0); 64]
  for at in 0..64 { bytes[at] = u8.wrap(words[at / 8] >> (8 * (at % 8))) }
  bytes
}

// Has bit k set if row[k] is 0, for the first eight lanes.
pub inline fn zero_lanes<n>(row: [u64; n]) -> u8 {
  claim every k in 0..8 { has_bit(result, k) == (row[k] == 0) }

  var found: u8 = 0
  for k in 0..8 {
    found |= if row[k] == 0 { u8(1) << k } else { 0 }
  }

  found
}

import random

// Draws from few inks, so that a job often finds all or none of its own still there.
fn inks_from_palette(edit rng: random.Rng, palette: Int, count: Int) -> InkSet {
  var set: InkSet = 0
  while set.count_ones() < count { set |= inks.only(63 - rng.below(palette) * 7 % max_inks) }
  set
}

fn check_same_masks<n>(stations: Int, seed: Int) {
  var rng = random.new(seed)
  palette = rng.between(stations, 3 * stations)
  start = inks_from_palette(edit rng, palette, rng.between(0, stations))
  var plain = of<n, by_loop>([start; n]), fast = of<n, by_ring>([start; n])
  var plain_other = of<n, by_loop>([InkSet(0); n]), fast_other = of<n, by_ring>([InkSet(0); n])
  for _ in 0..20 {
    need = inks_from_palette(edit rng, palette, rng.between(1, min(stations, ring.max_job_size)))
    expect fast.run_job(stations, need) == plain.run_job(stations, need)
    expect fast.masks() == plain.masks()
    expect fast.kept_across(fast_other) == plain.kept_across(plain_other)

    // The two stacks take turns, so that each is met at many different points.
    swap(edit plain, edit plain_other)
    swap(edit fast, edit fast_other)
  }
}

test "the ring has the same masks and counts as the loops" (seed: u32) {
  check_same_masks<8>(1 + Int(seed) % 8, seed)
  check_same_masks<16>(1 + Int(seed) % 16, seed)
}

test "so it is on each size of press" {
  stations = each(1..=16)
  seed = each(0..4)
  if stations <= 8 { check_same_masks<8>(stations, seed) }
  check_same_masks<16>(stations, seed)
}

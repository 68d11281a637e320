// What the tests compare the program with. It's written from the spec, and uses none of the code.

// With only five inks, jobs often share some, and every setup can be tried.
pub const ink_count = 5

pub type FewInks = u8 where it < 1 << ink_count
pub type FewStations = Int where 1 <= it <= ink_count + 1

// Drops a set's highest inks until it fits on the press.
pub fn cut_to_fit(set: u64, stations: Int) -> u64 {
  var rest = set
  while rest.count_ones() > stations { rest ^= u64(1) << (rest.bit_width() - 1) }
  rest
}

// Finds the fewest washes for jobs in this order, by trying every setup for every job.
pub fn fewest_changes(stations: Int, start: u64, needs: [u64]) -> Int {
  setups = List.filled_by(1 << ink_count, n => u64(n)).filter(set => set.count_ones() <= stations)
  var reached: List<(u64, Int)> = [(start, 0)]
  for need in needs {
    reached = setups.filter(setup => need & ~setup == 0).map(setup => {
      ways = reached.map(((before, washes)) => washes + (before & ~setup).count_ones())
      (setup, ways.min() else panic("every job fits on the press"))
    })
  }

  reached.map(((_, washes)) => washes).min() else panic("every job fits on the press")
}

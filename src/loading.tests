import ./model { FewInks, FewStations }

test "the ink that's needed soonest stays" {
  expect plan(2, 0b011, [0b100, 0b001, 0b010]) == [0b101, 0b101, 0b110]
  expect plan(2, 0b011, [0b100, 0b010, 0b001]) == [0b110, 0b110, 0b101]
}

test "an empty station is used before anything is washed" {
  expect plan(3, 0b001, [0b010, 0b100]) == [0b011, 0b111]
  expect count_changes(0b001, [0b011, 0b111]) == 0
}

test "no jobs need no lineups" { expect plan(1, 0b1, []).is_empty() }

test "all 64 inks can be used" {
  all = u64.max_value()
  expect plan(64, 0, [all]) == [all]
  expect count_changes(0, plan(63, 0, [all >> 1, all - 1, all >> 1])) == 2
}

test "every job can run, with the fewest changes of any plan" (
  stations: FewStations,
  loaded: FewInks,
  jobs: List<FewInks>,
) {
  start = model.cut_to_fit(loaded, stations)
  needs = jobs.map(job => model.cut_to_fit(job, stations))
  lineups = plan(stations, start, needs)
  expect lineups.size == needs.size
  for at, lineup in lineups {
    expect needs[at] & ~lineup == 0 and lineup.count_ones() <= stations
  }

  expect count_changes(start, lineups) == model.fewest_changes(stations, start, needs)
}

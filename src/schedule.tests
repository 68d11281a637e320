import ./shop_file

const file = """
  stations: 2
  loaded: white
  2027-02-01 | a | red, blue
  2027-01-31 | b | white
  9999-01-01 | c | white
  2027-01-31 | d | red
  """

test "the listed order goes by due day, and then as the file does" {
  expect listed_order(shop_file.parse(file).jobs) == [1, 3, 0, 2]
}

test "the check refuses a late job, and one that's missing, repeated or unknown" {
  jobs = shop_file.parse(file).jobs
  expect check_order(jobs, [1, 3, 0, 2]) and check_order(jobs, [3, 1, 0, 2])
  expect not check_order(jobs, [1, 0, 3, 2])
  expect not check_order(jobs, [1, 3, 0])
  expect not check_order(jobs, [1, 1, 0, 2])
  expect not check_order(jobs, [1, 3, 0, 4])
}

test "a schedule has a lineup for each job" {
  schedule = Schedule.of(shop_file.parse(file), [1, 3, 0, 2])
  expect schedule.lineups == [0b001, 0b011, 0b110, 0b101] and schedule.changes == 2
}

test "a shop may have no jobs" {
  expect Schedule.of(shop_file.parse("stations: 1"), []).changes == 0
}

test "a proposed order is only taken if it has fewer changes" {
  shop = shop_file.parse("stations: 1\n2027-01-11|a|red\n2027-01-11|b|blue\n2027-01-11|c|red")
  apart = Schedule.of(shop, [0, 1, 2])
  together = Schedule.of(shop, [0, 2, 1])
  expect apart.changes == 2 and together.changes == 1
  expect apart.or_better(shop, together.order) == together
  expect together.or_better(shop, apart.order) == together
  expect together.or_better(shop, [1, 2, 0]) == together
}

const with_rushes = """
  stations: 1
  2027-02-01 | a | red
  9999-01-01 | b | red | rush
  2027-01-31 | c | red
  2027-02-01 | d | red | rush
  2027-02-01 | e | red
  2027-02-01 | f | red | rush
  """

test "the listed order moves each rush job to the top of its own day" {
  expect listed_order(shop_file.parse(with_rushes).jobs) == [2, 3, 5, 0, 4, 1]
}

test "the check refuses a rush job that waits, and one that passes an earlier day" {
  jobs = shop_file.parse(with_rushes).jobs
  expect check_order(jobs, [2, 5, 3, 4, 0, 1])
  expect not check_order(jobs, [2, 3, 0, 5, 4, 1])
  expect not check_order(jobs, [3, 2, 5, 0, 4, 1])
}

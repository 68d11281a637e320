import ./model { SmallShop }
import ./plain_search
import ./shop_file

fn improve_listed(shop: Shop, budget: Budget, seed: Int) -> Found {
  improve(shop, schedule.listed_order(shop.jobs), budget, seed, :wide)
}

test "it finds the best of all orders for a few jobs" (drawn: SmallShop, seed: Int) {
  small = SmallShop { ..drawn, jobs: drawn.jobs.first_items(4) }
  expect improve_listed(shop_file.parse(small.file()), 1600, seed).changes
    == small.fewest_in_any_order([])
}

test "the order keeps to the days, has the changes that it was scored at, and is no worse" (
  small: SmallShop,
  budget: u8,
  seed: Int,
) {
  shop = shop_file.parse(small.file())
  listed = Schedule.of(shop, schedule.listed_order(shop.jobs))
  found = improve_listed(shop, budget, seed)
  expect Schedule.of(shop, found.order).changes == found.changes
  expect found.changes < listed.changes or found.order == listed.order
  expect found.orders_scored <= budget
}

// Each job has all but one of the inks of the job before it, so the best order takes one change for
// each job after the first. They're listed out of order.
fn shuffled_chain(stations: Int, jobs: Int) -> Shop {
  var lines = List.filled_by(jobs, first => {
    "2027-01-11 | job | {List.filled_by(stations, i => "ink {first + i}").join(", ")}"
  })

  var rng = random.new(7)
  rng.shuffle(edit lines)
  shop_file.parse("stations: {stations}\n{lines.join("\n")}")
}

test "it puts a shuffled chain of jobs back together, on each size of press" {
  shop = shuffled_chain(each(8, 9, 16, 17, 32, 33), 8)
  found = improve_listed(shop, 8003, 1)
  expect found.changes == 7 and Schedule.of(shop, found.order).changes == 7
  expect found.orders_scored == 8003
}

test "it doesn't search when there's no choice, or nothing to wash" {
  one_a_day = "stations: 1\n2027-01-11 | a | red\n2027-01-12 | b | blue"
  all_fit = "stations: 1000\n2027-01-11 | a | red\n2027-01-11 | b | blue"
  found = improve_listed(shop_file.parse(each(one_a_day, all_fit)), Int.max_value(), 1)
  expect found.order == [0, 1] and found.orders_scored == 0
}

test "nor when only the set-up needs washing" {
  press = "stations: 3\nloaded: gold\nstation 1: closed"
  found = improve_listed(
    shop_file.parse("{press}\n2027-01-11|a|red\n2027-01-11|b|blue"),
    Int.max_value(),
    1,
  )
  expect found == Found { order: [0, 1], changes: 1, orders_scored: 0 }
}

test "a seed always gives the same order, and another seed searches differently" {
  shop = shuffled_chain(4, 20)
  expect improve_listed(shop, 200, 1) == improve_listed(shop, 200, 1)
  expect improve_listed(shop, 200, 1).order != improve_listed(shop, 200, 2).order
}

fn expect_same_as_plain(shop: Shop, budget: Budget, seed: Int) {
  listed = schedule.listed_order(shop.jobs)
  expected = plain_search.improve(shop, listed, budget, seed)
  for vectors in Vectors.all {
    expect improve(shop, listed, budget, seed, vectors) == expected
  }
}

test "it finds what the plain search does" (small: SmallShop, budget: u8, seed: Int) {
  expect_same_as_plain(shop_file.parse(small.file()), budget, seed)
}

// A list of that many inks, for a file. A few inks are in many jobs, and most are rare.
fn skewed_ink_names(edit rng: random.Rng, count: Int) -> Text {
  var picked = List<Int>()
  while picked.size < count { picked.push_unique(rng.below(1 + rng.below(max_inks))) }
  picked.map(ink => "ink {ink}").join(", ")
}

test "so it does for a busy shop, with small and large jobs on each size of press" {
  set_time_limit(120s)
  stations = each(2, 6, 8, 9, 12, 16, 17, 33)
  most_inks = each(min(stations, 8), stations)
  days = each(1, 4)
  var rng = random.new(100 * stations + 10 * most_inks + days)
  var file = "stations: {stations}\nloaded: {skewed_ink_names(edit rng, stations / 2)}\n"
  for _ in 0..rng.between(60, 70) {
    day = 1 + rng.below(days)
    count = 1 + rng.below(most_inks)
    file.add("2027-01-0{day} | job | {skewed_ink_names(edit rng, count)}\n")
  }

  expect_same_as_plain(shop_file.parse(file), 400, stations)
}

test "and for two full days, on which a few jobs or most are a rush" {
  rushes_in_ten = each(1, 8)
  var rng = random.new(rushes_in_ten), file = "stations: 6\n"
  for _ in 0..130 {
    mark = if rng.below(10) < rushes_in_ten { "| rush" } else { "" }
    day = 1 + rng.below(2)
    file.add("2027-01-0{day} | job | {skewed_ink_names(edit rng, 3)} {mark}\n")
  }

  expect_same_as_plain(shop_file.parse(file), 400, 1)
}

import ./model { SmallShop }
import ./shop_file

// The jobs' names in the greedy order.
fn names(file: Str, reach: Int = 100) -> Text {
  shop = shop_file.parse(file)
  reorder(shop, schedule.listed_order(shop.jobs), reach).map(job => shop.jobs[job].name).join("")
}

const two_palettes = """
  stations: 3
  loaded: red, gold
  2027-01-11 | a | navy
  2027-01-11 | b | navy, teal, sky
  2027-01-11 | c | red, pink, rose
  2027-01-11 | d | pink
  2027-01-11 | e | gold
  """

test "the job with the smallest share of its inks missing goes next" {
  expect names(two_palettes) == "ecdba"
}

test "only the jobs within reach are looked at" {
  expect names(two_palettes, reach: 1) == "abcde"
  expect names(two_palettes, reach: 3) == "cdabe"
}

test "inks that the next day needs are left for last" {
  expect names("stations: 1\n2027-01-11|a|red\n2027-01-11|b|navy\n2027-01-12|c|red") == "bac"
}

test "the inks that were used last are taken to stay" {
  expect keep_latest(2, 0b111, [0b010, 0b001, 0b100]) == 0b101
  expect keep_latest(2, 0b111, [0b001]) == 0b101
  expect keep_latest(3, 0b111, []) == 0b111
}

test "every job is there once, and keeps to its day and its mark" (small: SmallShop, reach: u8) {
  shop = shop_file.parse(small.file())
  listed = schedule.listed_order(shop.jobs)
  order = reorder(shop, listed, 1 + Int(reach))
  expect order.sorted() == listed.sorted()
  expect order.map(job => shop.jobs[job].rank()) == listed.map(job => shop.jobs[job].rank())
}

import ./shop_file

const file = """
  stations: 2
  2027-01-12 | a | red, white
  2027-01-11 | b | red, white
  2027-01-11 | c | red
  2027-01-12 | d | White, Red
  2027-01-11 | e | red
  2027-01-11 | f | white, red
  """

test "a repeat has the same day and just the same inks as a job above it" {
  expect Designs.of(shop_file.parse(file)).shop.jobs.map(job => job.name) == ["a", "b", "c"]
}

test "repeats follow their first job, in any order of the designs" {
  designs = Designs.of(shop_file.parse(file))
  expect designs.with_repeats([1, 2, 0]) == [1, 5, 2, 4, 0, 3]
  expect designs.with_repeats([2, 1, 0]) == [2, 4, 1, 5, 0, 3]
}

test "a reserved ink still tells two designs apart" {
  shop = shop_file.parse("{file}\nstation 1: only white")
  expect Designs.of(shop).shop.jobs.map(job => job.name) == ["a", "b", "c"]
}

test "a rush job only repeats another rush job" {
  designs = Designs.of(shop_file.parse("{file}\n2027-01-11|g|red|rush\n2027-01-11|h|red|rush"))
  expect designs.shop.jobs.map(job => job.name) == ["a", "b", "c", "g"]
  expect designs.with_repeats([3, 1, 2, 0]) == [6, 7, 1, 5, 2, 4, 0, 3]
}

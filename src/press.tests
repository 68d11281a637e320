import ./shop_file

test "empty stations are filled from the first, and then inks are replaced in place" {
  var press = Press.new(shop_file.parse("stations: 3\nloaded: -, white"), [])
  expect press.change_to(0b00111)
    == [Step { station: 1, washed: none, loaded: 1 }, Step { station: 3, washed: none, loaded: 2 }]
  expect press.change_to(0b00111).is_empty()
  expect press.change_to(0b10110) == [Step { station: 2, washed: 0, loaded: 4 }]
  expect press.locate(0b10110) == [(1, 1), (2, 4), (3, 2)]
}

test "a press with more stations than there are inks can hold them all" {
  var press = Press.new(
    shop_file.parse("stations: {Int.max_value()}\nloaded: {"-, ".repeat(each(0, 70))}a"),
    [],
  )
  expect press.change_to(u64.max_value()).size == 63
}

test "so it can if many of them are closed" {
  closed = List.filled_by(70, n => "station {2 * n + 1}: closed").join("\n")
  var press = Press.new(shop_file.parse("stations: {Int.max_value()}\n{closed}"), [])
  expect press.change_to(u64.max_value()).map(step => step.station)
    == List.filled_by(64, n => 2 * n + 2)
}

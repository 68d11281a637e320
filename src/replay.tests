// Follows a printed sheet as a printer would, and checks the shop's rules at each line. It reads
// only the text, and uses none of the program's code.
import ./model { SmallShop }

pub fn follow(shop: SmallShop, sheet: Str) {
  var press = shop.first_inks(), order = List<Int>(), washes = 0, prints = 0, day = ""
  press.grow_to(shop.stations, none)
  expect_reservations_and_set_up(shop, press, sheet)
  for line in sheet.lines() {
    match line.words().list() {
      ["Due", _, date] => day = date
      [number, name] | [number, "RUSH:", name] if name.starts_with("job") => {
        job = number_in(name)
        expect line.contains(". RUSH: ") == shop.is_rush(job)
        expect number == "{order.size + 1}." and day == "2027-01-0{shop.jobs[job].day}"
        expect order.all(earlier => earlier != job and shop.jobs[earlier].day <= shop.jobs[job].day)
        if shop.is_rush(job) {
          ordinary = order.filter(earlier => not shop.is_rush(earlier))
          expect ordinary.all(earlier => shop.jobs[earlier].day < shop.jobs[job].day)
        }

        order.push(job)
      }
      ["Station", station, "load", ink] => {
        expect press[number_in(station) - 1] is none
        press[number_in(station) - 1] = number_in(ink)
      }
      ["Station", station, "wash", "out", washed, "load", ink] => {
        expect press[number_in(station) - 1] == number_in(washed)
        press[number_in(station) - 1] = number_in(ink)
        washes += 1
      }
      ["Station", station, "wash", "out", washed] if order.is_empty() => {
        expect press[number_in(station) - 1].take() == number_in(washed)
        washes += 1
      }
      ["Start", "with", "an", "empty", "press"] => expect shop.loaded_inks() == 0
      ["Start", "with", ..] => expect inks_at(press, line) == shop.loaded_inks()
      ["Print", "with", ..] => {
        expect inks_at(press, line) == shop.needs(order[prints])
        expect shop.reserved().all((station, ink) => press[station - 1] == ink)
        for at, held in press {
          if held is some(ink) { expect shop.allows(at + 1, ink) }
        }

        prints += 1
      }
      [count, "ink", "change" | "changes"] => expect number_in(count) == washes
      ["The", "order", "as", "listed", "takes", count, ..] => {
        listed = shop.own_order()
        expect number_in(count) == shop.fewest_changes(listed) and washes <= number_in(count)
        expect order == listed or (washes < number_in(count) and has_repeats_together(shop, order))
      }
      ["Run", "sheet:", ..] | [] => {}
      ["Station", _, "is", ..] | ["Set", "up"] if day.is_empty() => {}
      else => panic("the sheet has an unknown line: {line}")
    }
  }

  expect order.size == shop.jobs.size and prints == order.size
  expect washes == shop.fewest_changes(order)
}

// Checks the lines above the first day, apart from the title and "Start with".
fn expect_reservations_and_set_up(shop: SmallShop, first_inks: [Int?], sheet: Str) {
  reserved = shop.reserved()
  var expected = List<Text>(), steps = List<Text>()
  for at, first in first_inks {
    station = at + 1
    var work = List<Text>()
    if first is some(ink) and not shop.allows(station, ink) { work.push("wash out ink{ink}") }
    match reserved.get(station) {
      some(some(ink)) => {
        expected.push("Station {station} is only for ink{ink}")
        if first != ink { work.push("load ink{ink}") }
      }
      some(none) => expected.push("Station {station} is closed")
      none => {}
    }

    if not work.is_empty() { steps.push("  Station {station}: {work.join(", ")}") }
  }

  if not steps.is_empty() and not shop.jobs.is_empty() { expected += ["", "Set up"] + steps }

  lines = sheet.lines()
  end = lines.find_where(line => line.starts_with("Due") or line.contains("ink change"))
    else panic("the sheet is cut short")
  start_at = 1 + reserved.size
  expect lines[start_at].starts_with("Start with")
  expect (lines[1..start_at] + lines[start_at + 1..end - 1]).join("\n") == expected.join("\n")
}

// Each job's repeats run straight after it, in the order listed.
fn has_repeats_together(shop: SmallShop, order: [Int]) -> Bool {
  jobs = List.filled_by(shop.jobs.size, job => job)
  originals = order.filter(job => shop.original(job) == job)
  order == originals.flat_map(first => jobs.filter(job => shop.original(job) == first))
}

// Reads a line such as "Print with ink3 (1), ink0 (2)", and checks that each ink is where it says.
fn inks_at(press: [Int?], line: Str) -> u64 {
  words = line.words().list()
  var set: u64 = 0
  for at in 2..words.size by 2 {
    expect press[number_in(words[at + 1]) - 1] == number_in(words[at])
    set |= u64(1) << number_in(words[at])
  }

  set
}

fn number_in(word: Str) -> Int {
  word.bytes.filter(byte => byte.is_digit()).to_int() else panic("{word} has no number")
}

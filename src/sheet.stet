// The run sheet, which says what to wash and load before each job.
import printf
import zone
import ./inks { InkSet }
import ./press { Press }
import ./press_rules { is_within, setup_after }
import ./schedule { Schedule, listed_order, takes_at_least }
import ./shop { Shop }

// Passes the sheet to `add` a job at a time, so that it's never all in memory.
pub fn write<E>(shop: Shop, schedule: Schedule, add: fn([u8]) fails E) {
  proved require schedule.keeps_rules(shop)
  proved require takes_at_least(shop, listed_order(shop.jobs), schedule.changes)

  names = shop.ink_names.map(name => printf.replace_control_chars(name))
  var press = Press.new(shop)
  var text =
    "Run sheet: {shop.jobs.size.with_noun("job")} on {shop.stations.with_noun("station")}\n"
  start = if shop.start() == 0 { "an empty press" } else { list_inks(press, names, shop.start()) }
  text.add("Start with {start}\n")

  width = "{shop.jobs.size}".size + 2
  indent = " ".repeat(width + 2)
  for at, index in schedule.order {
    invariant identical(press.shop, shop)
    invariant press.loaded == setup_after(shop.start(), schedule.setups, at)

    job = shop.jobs[index]
    if at == 0 or shop.jobs[schedule.order[at - 1]].due != job.due {
      text.add("\nDue {zone.format("%A", job.due.start_of_day())} {job.due}\n")
    }

    text.add("{"{at + 1}".pad_start(width)}. {printf.replace_control_chars(job.name)}\n")
    for step in press.change_to(schedule.setups[at]) {
      text.add("{indent}Station {step.station}: ")
      if step.washed is some(ink) { text.add("wash out {names[ink]}, ") }
      text.add("load {names[step.loaded]}\n")
    }

    text.add("{indent}Print with {list_inks(press, names, job.inks)}\n")
    add(text)
    text.clear()
  }

  text.add("\n{schedule.changes.with_noun("ink change")}\n")
  add(text)
}

// The last line, which shows what the search was worth.
pub fn comparison(listed_changes: Int, orders_scored: Int) -> Text {
  searched = "The search scored {orders_scored.with_noun("order")}."
  "The order as listed takes {listed_changes.with_commas()}. {searched}\n"
}

fn list_inks(press: Press, names: [Text], set: InkSet) -> Text {
  proved require is_within(set, press.loaded)

  press.locate(set).map(((station, ink)) => "{names[ink]} ({station})").join(", ")
}

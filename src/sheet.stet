// The run sheet, which says what to wash and load before each job.
import ./other_ways
import ./page { Page }
import ./press { Press }
import ./press_rules { changes, lineup_after }
import ./printer { can_print, washes }
import ./schedule { Schedule, listed_order, takes_at_least }
import ./set_up
import ./shop { Shop }

// Passes the sheet to `add` a job at a time, so that it's never all in memory.
pub fn write<E>(shop: Shop, schedule: Schedule, add: fn([u8]) fails E) {
  proved require schedule.keeps_rules(shop)
  proved require takes_at_least(shop, listed_order(shop.jobs), schedule.changes)

  // The total can only be added after every job, so the sheet can't stop short.
  claim if succeeds { Page.add_total(schedule: schedule) called }

  var page = Page.new(shop, shop.loaded_places())
  if not shop.jobs.is_empty() {
    first_steps = set_up.steps(shop)
    page.add_set_up(first_steps)
    var press = Press.new(shop, first_steps)
    for at, index in schedule.order {
      invariant identical(press.shop, shop) and identical(page.so_far.shop, shop)
      invariant press.lineup == lineup_after(shop.starting_lineup(), schedule.lineups, at)
      invariant page.so_far.steps == press.steps and page.so_far.job is none
      invariant washes(press.steps)
        == shop.set_up_washes() + changes(shop.starting_lineup(), schedule.lineups, at)
      invariant at == 0 or page.so_far.day == shop.jobs[schedule.order[at - 1]].due

      // The lines so far are a way to print the jobs so far.
      invariant can_print(shop, schedule.order[..at], press.steps, page.so_far.pauses)

      spec earlier = press.steps
      job = shop.jobs[index]
      if at == 0 or shop.jobs[schedule.order[at - 1]].due != job.due { page.add_day(job.due) }
      page.add_job(at + 1, job)
      page.add_steps(press.change_to(schedule.lineups[at]))
      proof press.is_as_reserved()
      places = press.locate(job.inks)
      proof printer.one_more_job(
        shop,
        schedule.order[..at + 1],
        earlier,
        press.steps,
        page.so_far.pauses,
        places,
      )
      page.add_print(places)
      page.pass_on(add)
    }
  }

  proof other_ways.none_does_better(shop, schedule.order, schedule.changes)
  proof other_ways.none_does_better(shop, listed_order(shop.jobs), schedule.changes)
  page.add_total(schedule)
  page.pass_on(add)
}

// The last line, which shows what the search was worth.
pub fn comparison(listed_changes: Int, orders_scored: Int) -> Text {
  searched = "The search scored {orders_scored.with_noun("order")}."
  "The order as listed takes {listed_changes.with_commas()}. {searched}\n"
}

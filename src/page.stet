// The sheet's wording, with a method for each kind of line. A line can only be added where it's
// proved true for a printer who has followed the lines above it.
import printf
import time
import zone
import ./inks { Ink }
import ./printer {
  Step, can_follow, can_print, finds, ink_on, keeps_reservations, no_way_has_fewer, washes,
}
import ./reservations { Reservations }
import ./schedule { Schedule, listed_order }
import ./shop { Job, Shop }

pub type Page {
  text: Text,  // The lines that haven't been passed on yet.
  ink_names: List<Text>,
  indent: Text,
  pub readonly so_far: ProofOnly<Progress>,
}

// What the lines so far have told the printer to do. `job` is the one that's being set up.
pub spec data Progress {
  shop: Shop,
  steps: List<Step> = [],
  day: time.Date? = none,
  job: Job? = none,
  printed: List<Job> = [],
  pauses: List<Int> = [],  // The number of steps before each of those.
}

pub spec fn Progress.after_printing(self) -> Progress {
  job = @job else return self
  Progress { ..self, job: none, printed: @printed + [job], pauses: @pauses + [@steps.size] }
}

pub spec fn Progress.has_printed(self, order: [Size]) -> Bool {
  @printed.size == order.size and every i, job in @printed { @shop.jobs.get(order[i]) == job }
}

// Rule 10 of NOTES.md: an ordinary job only prints ahead of a rush job if it's due sooner.
pub spec fn Progress.keeps_no_rush_waiting(self) -> Bool {
  every at, job in @printed {
    every ahead in @printed[..at] {
      if job.is_rush and not ahead.is_rush { ahead.due < job.due }
    }
  }
}

pub fn Page.new(shop: Shop, loaded_places: [(Int, Ink)]) -> Page {
  // `loaded_places` lists just the inks in `loaded`, each after its station, as before the set-up.
  proved require every place in loaded_places {
    1 <= place.0 <= shop.stations and ink_on(shop, [], place.0) == place.1
  }

  proved require every at, first in shop.loaded {
    if first is some(ink) { loaded_places.has((at + 1, ink)) }
  }

  claim identical(result.so_far, Progress { shop })

  ink_names = shop.ink_names.map(name => printf.replace_control_chars(name))
  title = "Run sheet: {shop.jobs.size.with_noun("job")} on {shop.stations.with_noun("station")}"
  loaded = if loaded_places.is_empty() {
    "an empty press"
  } else {
    list_inks(ink_names, loaded_places)
  }

  Page {
    text: "{title}\n{list_reserved(ink_names, shop.reserved)}Start with {loaded}\n",
    ink_names,
    indent: " ".repeat("  {shop.jobs.size}. ".size),
    so_far: proof_only(Progress { shop }),
  }
}

pub fn Page.add_set_up(edit self, steps: [Step]) {
  proved require @so_far.steps.is_empty() and can_follow(@so_far.shop, steps)
  claim identical(@so_far, Progress { ..old @so_far, steps })

  if not steps.is_empty() { @text.add("\nSet up\n") }
  for step in steps { add_step(edit @text, "  ", @ink_names, step) }
  @so_far = proof_only(Progress { ..@so_far, steps })
}

pub fn Page.add_day(edit self, due: time.Date) {
  claim identical(@so_far, Progress { ..old @so_far, day: due })

  @text.add("\nDue {zone.format("%A", due.start_of_day())} {due}\n")
  @so_far = proof_only(Progress { ..@so_far, day: due })
}

pub fn Page.add_job(edit self, number: Int, job: Job) {
  proved require @so_far.job is none and number == @so_far.printed.size + 1
  proved require @so_far.day == job.due
  claim identical(@so_far, Progress { ..old @so_far, job })

  // Rule 11 of NOTES.md: a rush job has the mark before its name, and another has nothing there.
  spec numbered = old @text + "{number}. ".pad_start(old @indent.size)
  spec name = printf.replace_control_chars(job.name)
  claim @text
    == if job.is_rush { numbered + "RUSH: " + name + "\n" } else { numbered + name + "\n" }

  @text.add("{number}. ".pad_start(@indent.size))
  if job.is_rush { @text.add("RUSH: ") }
  @text.add("{printf.replace_control_chars(job.name)}\n")
  @so_far = proof_only(Progress { ..@so_far, job })
}

pub fn Page.add_steps(edit self, steps: [Step]) {
  proved require can_follow(@so_far.shop, @so_far.steps + steps)
  claim identical(@so_far, Progress { ..old @so_far, steps: old @so_far.steps + steps })

  for step in steps { add_step(edit @text, @indent, @ink_names, step) }
  @so_far = proof_only(Progress { ..@so_far, steps: @so_far.steps + steps })
}

pub fn Page.add_print(edit self, places: [(Int, Ink)]) {
  proved require @so_far.job is some(job) and finds(@so_far.shop, @so_far.steps, job.inks, places)
  proved require keeps_reservations(@so_far.shop, @so_far.steps)
  claim identical(@so_far, (old @so_far).after_printing())

  @text.add("{@indent}Print with {list_inks(@ink_names, places)}\n")
  @so_far = proof_only(@so_far.after_printing())
}

pub fn Page.add_total(edit self, schedule: Schedule) {
  proved require @so_far.has_printed(schedule.order) and schedule.changes == washes(@so_far.steps)
  proved require @so_far.keeps_no_rush_waiting()

  // The sheet is itself one of the ways that it's compared with.
  proved require can_print(@so_far.shop, schedule.order, @so_far.steps, @so_far.pauses)
  proved require no_way_has_fewer(@so_far.shop, schedule.order, schedule.changes)
  proved require no_way_has_fewer(@so_far.shop, listed_order(@so_far.shop.jobs), schedule.changes)

  @text.add("\n{schedule.changes.with_noun("ink change")}\n")
}

pub fn Page.pass_on<E>(edit self, add: fn([u8]) fails E) {
  claim identical(@so_far, old @so_far)

  add(@text)
  @text.clear()
}

fn add_step(edit text: Text, indent: Str, names: [Text], step: Step) {
  text.add("{indent}Station {step.station}: ")
  if step.washed is some(ink) { text.add("wash out {names[ink]}") }
  if step.washed is not none and step.loaded is not none { text.add(", ") }
  if step.loaded is some(ink) { text.add("load {names[ink]}") }
  text.push('\n')
}

fn list_reserved(names: [Text], reserved: Reservations) -> Text {
  var lines = ""
  for station in reserved.sorted_stations() {
    purpose: Text = match reserved.by_station[station] {
      :only(ink) => "only for {names[ink]}"
      :closed(some(note)) => "closed {printf.replace_control_chars(note)}"
      :closed(none) => "closed"
    }

    lines.add("Station {station} is {purpose}\n")
  }

  lines
}

fn list_inks(names: [Text], places: [(Int, Ink)]) -> Text {
  places.map(((station, ink)) => "{names[ink]} ({station})").join(", ")
}

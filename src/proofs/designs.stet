// Why repeats that run straight after their first job neither add changes nor save any.
part of designs

// Each job has a design with its rank and inks, and the designs are in order of their first jobs.
spec fn are_matched(jobs: [Job], designs: [Job], of_job: [Size], first_jobs: [Size]) -> Bool {
  of_job.size == jobs.size
    and first_jobs.size == designs.size
    and (every job, design in of_job {
      design < designs.size and are_one_design(jobs[job], designs[design])
    })
    and (every design, job in first_jobs { job < jobs.size and of_job[job] == design })
    and every later in 0..designs.size {
      every earlier in 0..later { first_jobs[earlier] < first_jobs[later] }
    }
}

proof fn repeats_add_nothing(designs: Designs, order: [Size], turns: [Size], jobs: [Size]) {
  require is_valid_order(designs.shop.jobs, order), is_valid_order(designs.whole.jobs, jobs)
  require turns.size == order.size
  require every design, turn in turns { turn < order.size and order[turn] == design }
  require jobs.sorted((a, b) => turns[designs.of_job[a]] < turns[designs.of_job[b]])
  claim Schedule.of(designs.whole, jobs).changes <= Schedule.of(designs.shop, order).changes

  places = jobs.map(job => turns[designs.of_job[job]])
  shadowing.takes_no_more(designs.whole, jobs, designs.shop, order, places)
}

spec fn is_ahead(jobs: [Size], one: Size, other: Size) -> Bool {
  every i in 0..jobs.size {
    every j in 0..=i { jobs[i] != one or jobs[j] != other }
  }
}

// It's enough that the designs' first jobs come in the designs' order.
proof fn repeats_save_nothing(designs: Designs, order: [Size], jobs: [Size]) {
  require is_valid_order(designs.shop.jobs, order), is_valid_order(designs.whole.jobs, jobs)
  require every turn in 1..order.size {
    is_ahead(jobs, designs.first_jobs[order[turn - 1]], designs.first_jobs[order[turn]])
  }

  claim Schedule.of(designs.shop, order).changes <= Schedule.of(designs.whole, jobs).changes

  pigeonhole_in_range(jobs, job => job, 0, jobs.size)
  places = order.map(design => jobs.find(designs.first_jobs[design]) else 0)

  // A valid order has every job, so each first job is found.
  prove every turn, place in places {
    place < jobs.size and jobs[place] == designs.first_jobs[order[turn]]
  }

  shadowing.takes_no_more(designs.shop, order, designs.whole, jobs, places)
}

// Leaving the repeats out a second time changes nothing.
pub proof fn no_repeats_are_left(jobs: [Job]) {
  claim without_repeats(without_repeats(jobs)) == without_repeats(jobs)
  claim every job in without_repeats(jobs) { jobs.has(job) }

  if jobs.size > 0 { no_repeats_are_left(jobs[..jobs.size - 1]) }
}

// Jobs with the same due day and the same inks are one design. All but the first are its repeats.
import time
import ./inks { InkSet }
import ./schedule { is_valid_order }
import ./shop { Job, Shop }

pub type Designs {
  pub readonly shop: Shop,  // The shop with its repeats left out, so with one job for each design.
  of_job: List<Size>,  // For each job of the whole shop, its design's position in that one.
  pub readonly jobs: ProofOnly<List<Job>>,  // The whole shop's.
}
  claim @of_job.size == @jobs.size and every job, design in @of_job {
    design < @shop.jobs.size and are_one_design(@jobs[job], @shop.jobs[design])
  }

pub spec fn are_one_design(one: Job, other: Job) -> Bool {
  one.due == other.due and one.inks == other.inks
}

pub fn Designs.of(whole: Shop) -> Designs {
  claim result.jobs == whole.jobs

  var firsts = List<Job>(), of_job = List<Size>(), known = Map<(time.Date, InkSet), Size>()
  known.reserve(whole.jobs.size)
  for at, job in whole.jobs {
    invariant of_job.size == at and every i, design in of_job {
      design < firsts.size and are_one_design(whole.jobs[i], firsts[design])
    }

    invariant every key, design in known {
      design < firsts.size and key == (firsts[design].due, firsts[design].inks)
    }

    invariant every first in firsts { first.inks.count_ones() <= whole.stations }

    design = known.get_or_insert((job.due, job.inks), firsts.size)
    if design == firsts.size { firsts.push(job) }
    of_job.push(design)
  }

  Designs { shop: whole.with_jobs(firsts), of_job, jobs: proof_only(whole.jobs) }
}

// Turns an order of the designs into one of all the jobs. A design's jobs stay as they're listed.
pub fn Designs.with_repeats(self, order: [Size]) -> List<Size> {
  proved require is_valid_order(@shop.jobs, order)
  claim is_valid_order(@jobs, result)

  var turns: List<Size> = List.filled(order.size, 0)
  for turn, design in order {
    invariant every earlier in 0..turn { turns[order[earlier]] == earlier }

    turns[design] = turn
  }

  proof pigeonhole_in_range(order, design => design, 0, order.size)
  prove every design, turn in turns { turn < order.size and order[turn] == design }

  var jobs: List<Size> = List.filled_by(@of_job.size, job => job)
  jobs.sort_by_int(job => turns[@of_job[job]])
  jobs
}

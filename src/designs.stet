// Jobs with the same due day and the same inks are one design. All but the first are its repeats.
import time
import ./inks { InkSet }
import ./schedule { is_valid_order }
import ./shop { Job, Shop }

pub type Designs {
  pub readonly shop: Shop,  // The shop with its repeats left out, so with one job for each design.
  of_job: List<Size>,       // For each job of the whole shop, its design's position in that one.
}

pub fn Designs.of(whole: Shop) -> Designs {
  var firsts = List<Job>(), of_job = List<Size>(), known = Map<(time.Date, InkSet), Size>()
  known.reserve(whole.jobs.size)
  for job in whole.jobs {
    design = known.get_or_insert((job.due, job.inks), firsts.size)
    if design == firsts.size { firsts.push(job) }
    of_job.push(design)
  }

  Designs { shop: whole.with_jobs(firsts), of_job }
}

// Turns an order of the designs into one of all the jobs. A design's jobs stay as they're listed.
pub fn Designs.with_repeats(self, order: [Size]) -> List<Size> {
  proved require is_valid_order(@shop.jobs, order)

  var turns: List<Size> = List.filled(order.size, 0)
  for turn, design in order { turns[design] = turn }

  var jobs: List<Size> = List.filled_by(@of_job.size, job => job)
  jobs.sort_by_int(job => turns[@of_job[job]])
  jobs
}

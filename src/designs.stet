// Jobs with the same due day and the same inks are one design, if all or none of them are rush
// jobs. All but the first are its repeats.
import ./inks { InkSet }
import ./schedule { Schedule, is_valid_order, listed_order }
import ./shadowing
import ./shop { Job, Rank, Shop }

part proofs/designs

pub type Designs {
  pub readonly shop: Shop,  // The shop with its repeats left out, so with one job for each design.
  of_job: List<Size>,       // For each job of the whole shop, its design's position in that one.
  pub readonly whole: ProofOnly<Shop>,
  first_jobs: ProofOnly<List<Size>>,  // Where each design first comes up in the whole shop.
}
  claim @shop.has_press_of(@whole)
  claim are_matched(@whole.jobs, @shop.jobs, @of_job, @first_jobs)

pub spec fn are_one_design(one: Job, other: Job) -> Bool {
  one.due == other.due and one.inks == other.inks and one.is_rush == other.is_rush
}

pub spec fn is_repeat(job: Job, above: [Job]) -> Bool {
  any other in above { are_one_design(other, job) }
}

pub spec fn without_repeats(jobs: [Job]) -> [Job] {
  last = jobs.last() else return []
  above = jobs[..jobs.size - 1]
  if is_repeat(last, above) { without_repeats(above) } else { without_repeats(above) + [last] }
}

pub fn Designs.of(whole: Shop) -> Designs {
  claim identical(result.whole, whole) and result.shop.jobs == without_repeats(whole.jobs)
  claim result.shop.has_press_of(whole)

  var firsts = List<Job>(), of_job = List<Size>(), known = Map<(Rank, InkSet), Size>()
  spec var first_jobs = List<Size>()
  known.reserve(whole.jobs.size)
  for at, job in whole.jobs {
    // The designs so far are the jobs above this one, less their repeats.
    invariant firsts == without_repeats(whole.jobs[..at])
    invariant are_matched(whole.jobs[..at], firsts, of_job, first_jobs)
    invariant every key, design in known {
      design < firsts.size and key == (firsts[design].rank(), firsts[design].inks)
    }

    invariant every first in firsts {
      known.has((first.rank(), first.inks))
        and whole.free_inks(first).count_ones() <= whole.free_stations()
    }

    design = known.get_or_insert((job.rank(), job.inks), firsts.size)
    prove design == firsts.size or are_one_design(whole.jobs[..at][first_jobs[design]], job)
    prove (design < firsts.size) == is_repeat(job, whole.jobs[..at])
    if design == firsts.size {
      firsts.push(job)
      spec first_jobs = first_jobs + [at]
    }

    of_job.push(design)
  }

  Designs {
    shop: whole.with_jobs(firsts),
    of_job,
    whole: proof_only(whole),
    first_jobs: proof_only(first_jobs),
  }
}

// Turns an order of the designs into one of all the jobs. A design's jobs stay as they're listed.
pub fn Designs.with_repeats(self, order: [Size]) -> List<Size> {
  proved require is_valid_order(@shop.jobs, order)
  claim is_valid_order(@whole.jobs, result)
  claim Schedule.of(@whole, result).changes == Schedule.of(@shop, order).changes

  var turns: List<Size> = List.filled(order.size, 0)
  for turn, design in order {
    invariant every earlier in 0..turn { turns[order[earlier]] == earlier }

    turns[design] = turn
  }

  proof pigeonhole_in_range(order, design => design, 0, order.size)
  prove every design, turn in turns { turn < order.size and order[turn] == design }

  var jobs: List<Size> = List.filled_by(@of_job.size, job => job)
  jobs.sort_by_int(job => turns[@of_job[job]])
  proof repeats_add_nothing(self, order, turns, jobs)
  proof repeats_save_nothing(self, order, jobs)
  jobs
}

// Leaving the repeats out of the listed order can only help.
pub proof fn Designs.listed_takes_no_more(self) {
  spec few = listed_order(@shop.jobs)
  spec all = listed_order(@whole.jobs)
  claim Schedule.of(@shop, few).changes <= Schedule.of(@whole, all).changes

  repeats_save_nothing(self, few, all)
}

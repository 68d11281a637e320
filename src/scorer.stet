// Counts the ink changes for an order, and how many more a small edit to it would take.
//
// The count is the one that loading.plan gets by looking ahead for the inks that are needed
// soonest. But a look ahead can be any length, so an edit could alter choices made long before it.
// Here the choice is put off instead. A stack of masks records which inks could still have been
// kept, and the first jobs to ask for them get them. That depends only on the past, so an edit is
// scored from its first job, until the masks are again what they were.
import ./inks { InkSet }

// Mask k has the inks for which a station has been free during every job since they were last used,
// with at least k more to spare. So each mask is within the one before it. There have to be as many
// masks as stations, and n is a constant so that they fit in vector registers.
pub type Scorer<n> {
  stations: Int,
  pub readonly needs: List<InkSet>,
  keepable: List<[InkSet; n]>,  // The masks before each job, and after the last.
  loads: List<Int>,             // How many inks are loaded for each job.
  pub readonly changes: Int,
}

pub fn new<n>(stations: Int, start: InkSet, needs: [InkSet]) -> Scorer<n> {
  require start.count_ones() <= stations <= n
  require every need in needs { need.count_ones() <= stations }

  var masks = [start; n], used = start
  var keepable: List<[InkSet; n]> = [masks], loads = List<Int>()
  for need in needs {
    loads.push(run_job(edit masks, stations, need))
    keepable.push(masks)
    used |= need
  }

  // Every load takes a wash, apart from those into empty stations, whose number no order alters.
  into_empty = min(stations, used.count_ones()) - start.count_ones()
  Scorer { stations, needs, keepable, changes: loads.sum() - into_empty, loads }
}

// Returns how many more changes there would be if the jobs that start at `from` were rearranged as
// `window`. It's negative for a better order.
pub simd fn Scorer.extra_changes(self, from: Size, window: [InkSet]) -> Int {
  require from + window.size <= @needs.size

  var masks = @keepable[from], extra = 0, at = from
  for need in window {
    extra += run_job(edit masks, @stations, need) - @loads[at]
    at += 1
  }

  while at < @needs.size and differ(masks, @keepable[at]) {
    extra += run_job(edit masks, @stations, @needs[at]) - @loads[at]
    at += 1
  }

  extra
}

// Makes the edit that extra_changes scores. The window has to hold the jobs that it replaces.
pub simd fn Scorer.rearrange(edit self, from: Size, window: [InkSet]) {
  require from + window.size <= @needs.size

  end = from + window.size
  @needs[from..end].copy_from(window)
  var masks = @keepable[from]
  for at in from..@needs.size {
    loads = run_job(edit masks, @stations, @needs[at])
    @changes += loads - @loads[at]
    @loads[at] = loads
    if at + 1 >= end and not differ(masks, @keepable[at + 1]) { return }
    @keepable[at + 1] = masks
  }
}

// Moves the masks past one job, and returns how many of its inks have to be loaded.
inline fn run_job<n>(edit masks: [InkSet; n], stations: Int, need: InkSet) -> Int {
  var loads = (need & ~masks[0]).count_ones()

  // The last mask has the previous job's inks, which stay without taking a free station.
  var waiting = need & masks[0] & ~masks[n - 1]
  while waiting != 0 {
    ink = waiting & ~(waiting - 1)
    waiting ^= ink

    // An ink earlier in this loop may have taken the last free station.
    kept = ink & masks[0]
    loads += Int(kept == 0)

    // Keeping it takes a station from every ink that had at least as many to spare.
    var next = copy masks
    for k in 0..n - 1 { next[k] = masks[k + 1] }
    for k in 0..n {
      masks[k] = if kept & ~next[k] != 0 { next[k] } else { masks[k] }
    }
  }

  free = stations - need.count_ones()
  for k in 0..n {
    masks[k] = need | (if k < free { masks[k] } else { 0 })
  }

  loads
}

inline fn differ<n>(a: [InkSet; n], b: [InkSet; n]) -> Bool {
  var difference: InkSet = 0
  for k in 0..n { difference |= a[k] ^ b[k] }
  difference != 0
}

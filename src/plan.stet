// Cuts the work of extending a level into jobs that can run side by side.
//
// Sets that differ only in their last product form a group. Every frequent set of the next size is
// the union of two sets in one group, since leaving out either of its last two products gives a
// frequent set. So it's enough to pair each set with those before it in its group.

import ./level { Level, parent_of }
import ./receipts { Product }

// How many sets are paired with those before them in one pass over the bits. The prices
// depend on this and on `job_pairs`, so changing either moves where the work limit stops a search.
const band_sets = 64

// A job takes no more bands once it has this many pairs, which bounds the memory for its results.
const job_pairs = 1 << 17

// The sets `first..end` of a level, in the group that starts at `group`.
pub data Band { group: Size, first: Size, end: Size } where group <= first, first < end

// Consecutive bands, whose sets have the same rarest product. Single products don't, so there a job
// is just one band.
pub data Job { bands: List<Band> } where bands.size > 0

// Whether the set is the first of its group, and so has none to be paired with.
pub spec fn leads(sets: Level, index: Int) -> Bool {
  0 <= index < sets.counts.size
    and (index == 0 or parent_of(sets.sets()[index - 1]) != parent_of(sets.sets()[index]))
}

// The sets `from..to` need no work.
pub spec fn is_gap(sets: Level, from: Int, to: Int) -> Bool {
  0 <= from <= to <= sets.counts.size and every index in from..to { leads(sets, index) }
}

pub spec fn Band.is_in(self, sets: Level) -> Bool {
  @end <= sets.counts.size and leads(sets, @group) and every index in @group..@end {
    parent_of(sets.sets()[index]) == parent_of(sets.sets()[@group])
  }
}

pub spec fn Job.first(self) -> Int { @bands[0].first }

pub spec fn Job.end(self) -> Int { @bands[@bands.size - 1].end }

pub spec fn Job.is_in(self, sets: Level) -> Bool {
  (every band in @bands { band.is_in(sets) })
    and (every band in @bands { sets.sets()[band.first][0] == sets.sets()[@first()][0] })
    and every at in 1..@bands.size { is_gap(sets, @bands[at - 1].end, @bands[at].first) }
}

// Where the first `count` jobs end.
pub spec fn end_of(jobs: [Job], count: Int) -> Int {
  if jobs.get(count - 1) is some(job) { job.end() } else { 0 }
}

// Each job follows the one before, and any set between them needs no work.
pub spec fn are_in_order(jobs: [Job], sets: Level) -> Bool {
  every at, job in jobs {
    job.is_in(sets) and is_gap(sets, end_of(jobs, at), job.first())
  }
}

// Returns the jobs in the order of the sets that they'll find.
pub fn jobs_for(sets: Level) -> List<Job> {
  // Every set that has another before it in its group is in just one band.
  claim are_in_order(result, sets) and is_gap(sets, end_of(result, result.size), sets.counts.size)

  bands = bands_of(sets)
  var jobs = List<Job>(), pairs = 0
  for at, band in bands {
    invariant are_in_order(jobs, sets) and end_of(jobs, jobs.size) == end_of_bands(bands, at)

    if edit jobs.last() is some(job) and pairs < job_pairs and can_join(sets, job, band) {
      job.bands.push(band)
    } else {
      jobs.push(Job { bands: [band] })
      pairs = 0
    }

    pairs += (band.end - band.first) * (band.end - band.group)
  }

  jobs
}

// Returns the index of the job's first set, and of the one after its last.
pub fn Job.sets(self) -> (Size, Size) { (@bands[0].first, @bands[@bands.size - 1].end) }

// Returns the rarest product in the job's first set.
pub fn Job.anchor(self, sets: Level) -> Product { sets.set(@bands[0].first)[0] }

// Returns the first and the last of the products that are the rarest in one of the job's sets.
pub fn Job.rarest_products(self, sets: Level) -> (Product, Product) {
  (@anchor(sets), sets.set(@sets().1 - 1)[0])
}

fn can_join(sets: Level, job: Job, band: Band) -> Bool {
  job.anchor(sets) == sets.set(band.first)[0]
}

spec fn end_of_bands(bands: [Band], count: Int) -> Int {
  if bands.get(count - 1) is some(band) { band.end } else { 0 }
}

spec fn are_bands(bands: [Band], sets: Level) -> Bool {
  every at, band in bands {
    band.is_in(sets) and is_gap(sets, end_of_bands(bands, at), band.first)
  }
}

fn bands_of(sets: Level) -> List<Band> {
  claim are_bands(result, sets)
    and is_gap(sets, end_of_bands(result, result.size), sets.counts.size)

  var bands = List<Band>(), group: Size = 0
  for end in 1..sets.size() + 1 {
    invariant group < end
      and are_bands(bands, sets)
      and is_gap(sets, end_of_bands(bands, bands.size), group)
    invariant if end <= sets.size() {
      leads(sets, group) and every index in group..end {
        parent_of(sets.sets()[index]) == parent_of(sets.sets()[group])
      }
    } else {
      group == sets.size()
    }

    if end < sets.size() and sets.start_of(end) == sets.start_of(group) { continue }
    if end - group >= 2 {
      for first in group..end by band_sets {
        invariant are_bands(bands, sets)
          and is_gap(sets, end_of_bands(bands, bands.size), min(first, end))

        bands.push(Band { group, first, end: min(first + band_sets, end) })
      }
    }

    group = end
  }

  bands
}

// A job's sets all have its anchor, unless they're single products.
pub proof fn job_has_one_anchor(job: Job, sets: Level) {
  require job.is_in(sets), sets.is_sorted(), sets.set_size >= 2
  claim job.end() <= sets.counts.size
  claim every index in job.first()..job.end() {
    sets.sets()[index][0] == sets.sets()[job.first()][0]
  }

  last = job.bands[job.bands.size - 1]
  prove last.is_in(sets)
    and parent_of(sets.sets()[last.end - 1])[0] == parent_of(sets.sets()[last.first])[0]
}

pub proof fn job_goes_forward(job: Job, sets: Level) {
  require job.is_in(sets)
  claim job.first() < job.end() <= sets.counts.size
}

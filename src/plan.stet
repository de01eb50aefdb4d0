// Cuts the work of extending a level into jobs that can run side by side.
//
// Sets that differ only in their last product form a group. Every frequent set of the next size is
// the union of two sets in one group, since leaving out either of its last two products gives a
// frequent set. So it's enough to pair each set with those before it in its group.
import ./level { Level }
import ./receipts { Product }

// How many sets are paired with those before them in one pass over the bits. The prices
// depend on this and on `job_pairs`, so changing either moves where the work limit stops a search.
const band_sets = 64

// A job takes no more bands once it has this many pairs, which bounds the memory for its results.
const job_pairs = 1 << 17

// The sets `first..end` of a level, in the group that starts at `group`.
pub data Band { group: Size, first: Size, end: Size } where group <= first, first < end

// Consecutive bands, whose sets have the same rarest product. Single products don't, so there a job
// is just one band.
pub data Job { bands: List<Band> } where bands.size > 0

// Returns the jobs in the order of the sets that they'll find.
pub fn jobs_for(sets: Level) -> List<Job> {
  var jobs = List<Job>(), pairs = 0
  for band in bands_of(sets) {
    if edit jobs.last() is some(job) and pairs < job_pairs and can_join(sets, job, band) {
      job.bands.push(band)
    } else {
      jobs.push(Job { bands: [band] })
      pairs = 0
    }

    pairs += (band.end - band.first) * (band.end - band.group)
  }

  jobs
}

// Returns the index of the job's first set, and of the one after its last.
pub fn Job.sets(self) -> (Size, Size) { (@bands[0].first, @bands[@bands.size - 1].end) }

// Returns the rarest product in the job's first set.
pub fn Job.anchor(self, sets: Level) -> Product { sets.set(@bands[0].first)[0] }

// Returns the first and the last of the products that are the rarest in one of the job's sets.
pub fn Job.rarest_products(self, sets: Level) -> (Product, Product) {
  (@anchor(sets), sets.set(@sets().1 - 1)[0])
}

fn can_join(sets: Level, job: Job, band: Band) -> Bool {
  job.anchor(sets) == sets.set(band.first)[0]
}

fn bands_of(sets: Level) -> List<Band> {
  var bands = List<Band>(), group: Size = 0
  for end in 1..=sets.size() {
    if end < sets.size() and sets.start_of(end) == sets.start_of(group) { continue }
    if end - group >= 2 {
      for first in group..end by band_sets {
        bands.push(Band { group, first, end: min(first + band_sets, end) })
      }
    }

    group = end
  }

  bands
}

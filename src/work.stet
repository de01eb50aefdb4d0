// The work limit. Work is counted in steps and not in seconds, so that a search stops at the same
// place on every machine. A step is about the time that it takes to intersect and count one block
// of 512 receipts, and everything else is priced against that.
import ./index { Index }
import ./level { Level }
import ./plan { Band, Job }
import ./tile { block_bits }

pub type Steps = Int where it >= 0

pub type Budget { pub readonly left: Steps, pub readonly has_refused: Bool = false }

pub fn Budget.new(steps: Steps) -> Budget { Budget { left: steps } }

// Pays for as many of `count` items as it can, and returns how many that is.
pub fn Budget.buy(edit self, count: Size, price: Steps) -> Size {
  require price > 0
  claim result <= count and @left == old @left - result * price

  // Work is only refused when it can't be paid for, and a refusal is never forgotten.
  claim result == count or @left < price
  claim @has_refused == (old @has_refused or result < count)

  bought = min(count, @left / price)
  @left -= bought * price
  if bought < count { @has_refused = true }
  bought
}

// Keeping a set is priced far above the time that it takes, so that the limit also bounds the
// memory for sets and rules, and the length of the report.
const steps_per_kept_product = 10_000

const steps_per_band = 1000
const steps_per_pair = 8
const steps_per_bit_set = 8

pub fn price_of_keeping(set_size: Size) -> Steps { steps_per_kept_product * set_size }

// A set that's counted ahead of its turn has no rules or lines of the report yet, so it's cheaper.
pub fn price_of_holding(set_size: Size) -> Steps { price_of_keeping(set_size) / 4 }

// Returns the price of making a job's bit rows and counting all of its pairs, without keeping any.
pub fn price_of_job(job: Job, sets: Level, index: Index) -> Steps {
  (first, last) = job.rarest_products(sets)
  blocks = index.most_receipts(first, last).ceil_div(block_bits)
  rows = Int(last) + steps_per_bit_set * index.most_bits(first, last)
  rows + job.bands.sum(band => price_of_band(band, sets.set_size, blocks))
}

fn price_of_band(band: Band, set_size: Size, blocks: Size) -> Steps {
  members = band.end - band.group
  pairs = (band.end - band.first).round_up(tile.side) * members.round_up(tile.side)
  steps_per_band + (members + set_size) * (blocks + set_size) + pairs * (blocks + steps_per_pair)
}

// Tries many seeds, on all cores, and keeps the best.
import arrays
import parallel
import ./lanes
import ./rows { lane_count }
import ./preferences { Seed }
import ./problem { Packing, Problem }

// There are only 2^32 seeds.
pub type Tries = Int where 1 <= it <= 4_294_967_296

pub data Winner { seed: Seed, packing: Packing }

// The least waste wins, then the least new wood, and then the lowest seed.
data Score { waste: Int, bought: Int, seed: Seed }

Score is Ordered

const parts = 64

// Tries the seeds from 0 to `tries - 1`. Returns none if they all run out of boards.
pub fn best(problem: Problem, tries: Tries) -> Winner? {
  nothing_yet: Score? = none
  score = try parallel.fold(
    tries.ceil_div(lane_count),
    parts,
    nothing_yet,
    (edit leader, index) => {
      first_seed = index * lane_count
      costs = lanes.pack(problem, arrays.filled_by(lane => u32(first_seed + lane))).costs(problem)
      for lane, outcome in costs.first_items(tries - first_seed) {
        cost = outcome else continue
        seed = u32(first_seed + lane)
        keep_better(edit leader, Score { waste: cost.waste, bought: cost.bought, seed })
      }
    },
    (edit leader, take other) => keep_better(edit leader, other),
  )

  // Only scores were kept, so the winner is packed again.
  packing = lanes.pack(problem, [score.seed; lane_count]).packing(problem, 0)
    else panic("a seed has one outcome")
  Winner { seed: score.seed, packing }
}

fn keep_better(edit leader: Score?, challenger: Score?) {
  score = challenger else return
  if leader is some(leading) and leading < score { return }
  leader = score
}

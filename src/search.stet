// Tries many seeds, on all cores, and keeps the best.
import arrays
import parallel
import ./lane_preferences { Seeds }
import ./lanes
import ./likeness
import ./rows { lane_count }
import ./preferences { Seed }
import ./problem { Packing, Problem }

// There are only 2^32 seeds.
pub type Tries = Int where 1 <= it <= 4_294_967_296

pub data Winner { seed: Seed, packing: Packing }

// The least waste wins, then the least new wood, and then the lowest seed.
data Score { waste: Int, bought: Int, seed: Seed }

Score is Ordered

const parts = 64

// Tries the seeds from 0 to `tries - 1`. Returns none if they all run out of boards.
pub fn best(problem: Problem, tries: Tries) -> Winner? {
  var leader: Score? = none, done = 0
  while done < tries {
    count = min(tries - done, likeness.max_seeds)
    leader = best_of_round(problem, u32(done), count, leader)
    done += count
  }

  score = try leader

  // Only scores were kept, so the winner is packed again.
  packing = lanes.pack(problem, [score.seed; lane_count]).packing(problem, 0)
    else panic("a seed has one outcome")
  Winner { seed: score.seed, packing }
}

// Returns the best of `so_far` and the `count` seeds that begin at `first`.
fn best_of_round(problem: Problem, first: Seed, count: Size, so_far: Score?) -> Score? {
  distances = likeness.order(problem, first, count)
  parallel.fold(
    count.ceil_div(lane_count),
    parts,
    so_far,
    (edit leader, index) => {
      // The last batch fills any spare lanes with its last seed.
      seeds: Seeds =
        arrays.filled_by(lane => first + distances[min(index * lane_count + lane, count - 1)])
      for lane, outcome in lanes.pack(problem, seeds, false).costs(problem) {
        cost = outcome else continue
        keep_better(edit leader, Score {
          waste: cost.waste,
          bought: cost.bought,
          seed: seeds[lane],
        })
      }
    },
    (edit leader, take other) => keep_better(edit leader, other),
  )
}

fn keep_better(edit leader: Score?, challenger: Score?) {
  score = challenger else return
  if leader is some(leading) and leading < score { return }
  leader = score
}

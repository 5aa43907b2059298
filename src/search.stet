// Tries many seeds, on all cores, and keeps the best.
import parallel
import ./lane_preferences { Seeds }
import ./lanes { Batch, Cutoff }
import ./likeness
import ./outlook { Outlook }
import ./preferences { Seed }
import ./problem { Packing, Problem }
import ./rows { lane_count }

// There are only 2^32 seeds.
pub type Tries = Int where 1 <= it <= 4_294_967_296

pub data Winner { seed: Seed, packing: Packing }

// The least waste wins, then the least new wood, and then the lowest seed.
data Score { waste: Int, bought: Int, seed: Seed }

Score is Ordered

// Seeds are tried in rounds, each of which has to beat the best of those before it. The rounds
// grow, so that there's soon a plan to beat.
const first_round = 256
const round_growth = 7

// A round is cut into this many parts, which the cores share.
const parts = 96

// A batch is first checked this many steps before it's expected to be hopeless.
const check_lead = 40

// Tries the seeds from 0 to `tries - 1`. Returns none if they all run out of boards.
pub fn best(problem: Problem, tries: Tries) -> Winner? {
  outlook = Outlook.new(problem)
  var leader: Score? = none, done = 0
  while done < tries {
    count = min(tries - done, (done * round_growth).clamp(first_round, likeness.max_seeds))
    leader = best_of_round(problem, outlook, u32(done), count, leader)
    done += count
  }

  score = try leader

  // Only scores were kept, so the winner is packed again.
  packing = lanes.pack(problem, [score.seed; lane_count]).packing(problem, 0)
    else panic("a seed has one outcome")
  Winner { seed: score.seed, packing }
}

// Returns the best of `so_far` and the `count` seeds that begin at `first`.
fn best_of_round(
  problem: Problem,
  outlook: Outlook,
  first: Seed,
  count: Size,
  so_far: Score?,
) -> Score? {
  proved require outlook.is_for(problem)

  distances = likeness.order(problem, first, count)
  shares = distances.chunks(count.ceil_div(parts).round_up(lane_count)).list()
  var leader = so_far
  for score in parallel.map(shares, share => best_of_part(problem, outlook, first, share, so_far)) {
    keep_better(edit leader, score)
  }

  leader
}

fn best_of_part(
  problem: Problem,
  outlook: Outlook,
  first: Seed,
  distances: [u16],
  so_far: Score?,
) -> Score? {
  proved require outlook.is_for(problem)

  var batch = Batch.new(problem), leader = so_far, first_check = problem.runs.size / 2
  for group in distances.chunks(lane_count) {
    invariant batch.suits(problem)

    // The last batch fills any spare lanes with its first seed.
    var seeds: Seeds = [first + group[0]; lane_count]
    for lane, distance in group { seeds[lane] = first + distance }
    batch.race(problem, outlook, seeds, Cutoff { max_waste: leader?.waste, first_check })

    // The next batch has similar seeds, so it will probably be given up at about the same step.
    due = batch.step - check_lead
    first_check = min(due, (first_check + due) / 2)
    if batch.live == 0 { continue }
    for lane, outcome in batch.costs(problem) {
      cost = outcome else continue
      keep_better(edit leader, Score { waste: cost.waste, bought: cost.bought, seed: seeds[lane] })
    }
  }

  leader
}

fn keep_better(edit leader: Score?, challenger: Score?) {
  score = challenger else return
  if leader is some(leading) and leading < score { return }
  leader = score
}

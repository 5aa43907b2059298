// Tries many seeds, on all cores, and keeps the best.
import parallel
import ./lane_preferences { Seeds }
import ./lanes { Batch, Cost, Cutoff, is_plain_cost }
import ./likeness
import ./outlook { Outlook }
import ./preferences { Seed }
import ./problem { Packing, Problem }
import ./proofs/course { plain_packing }
import ./rows { lane_count }
import ./soundness { total_bought }

// There are only 2^32 seeds.
pub type Tries = Int where 1 <= it <= 4_294_967_296

pub data Winner { seed: Seed, packing: Packing }

// The least waste wins, then the least new wood, and then the lowest seed.
data Score { waste: Int, bought: Int, seed: Seed }

Score is Ordered

// Seeds are tried in rounds, each of which has to beat the best of those before it. The rounds
// grow, so that there's soon a plan to beat.
const first_round = 256
const round_growth = 7

// A round is cut into this many parts, which the cores share.
const parts = 96

// A batch is first checked this many steps before it's expected to be hopeless.
const check_lead = 40

// Tries the seeds from 0 to `tries - 1`. Returns none if they all run out of boards.
pub fn best(problem: Problem, tries: Tries) -> Winner? {
  claim never panics
  claim terminates

  // The winner was tried, and the plain packer makes the same packing from its seed.
  claim if result is some(winner) {
    winner.seed < tries and plain_packing(problem, winner.seed) == winner.packing
  }

  // If the plain packer finds a way with any of those seeds, there's a winner that's no worse.
  claim every seed: Seed {
    if seed < tries and plain_packing(problem, seed) is some(other) {
      result is some(winner)
        and standing(problem, winner.packing, winner.seed) <= standing(problem, other, seed)
    }
  }

  outlook = Outlook.new(problem)
  var leader: Score? = none, done = 0
  while done < tries {
    // The leader is one of the seeds that are done, and none of them is better.
    invariant 0 <= done <= tries and is_earned(problem, leader, done)
    invariant every seed: Seed { seed >= done or is_no_worse(problem, leader, seed) }

    count = min(tries - done, (done * round_growth).clamp(first_round, likeness.max_seeds))
    leader = best_of_round(problem, outlook, u32(done), count, leader)
    done += count
  }

  score = try leader

  // Only scores were kept, so the winner is packed again.
  packing = lanes.pack(problem, [score.seed; lane_count]).packing(problem, 0)
    else panic("a seed has one outcome")
  Winner { seed: score.seed, packing }
}

spec fn standing(problem: Problem, packing: Packing, seed: Seed) -> (Int, Int, Int) {
  (packing.waste, total_bought(problem, packing, packing.boards.size), Int(seed))
}

// Whether any leader has the true score of a seed that's below `end`.
spec fn is_earned(problem: Problem, leader: Score?, end: Int) -> Bool {
  score = leader else return true
  score.seed < end
    and is_plain_cost(problem, score.seed, Cost { waste: score.waste, bought: score.bought })
}

spec fn is_no_worse(problem: Problem, leader: Score?, seed: Seed) -> Bool {
  packing = plain_packing(problem, seed) else return true
  leader is some(score)
    and (score.waste, score.bought, Int(score.seed)) <= standing(problem, packing, seed)
}

spec fn keeps_up_with(leader: Score?, rival: Score?) -> Bool {
  other = rival else return true
  leader is some(score) and score <= other
}

// Returns the best of `so_far` and the `count` seeds that begin at `first`.
fn best_of_round(
  problem: Problem,
  outlook: Outlook,
  first: Seed,
  count: Size,
  so_far: Score?,
) -> Score? {
  proved require 0 < count <= likeness.max_seeds, Int(first) + count <= 0x1_0000_0000
  proved require outlook.is_for(problem), is_earned(problem, so_far, first)
  claim never panics
  claim is_earned(problem, result, first + count) and keeps_up_with(result, so_far)
  claim every seed: Seed {
    if first <= seed < first + count { is_no_worse(problem, result, seed) }
  }

  distances = likeness.order(problem, first, count)
  shares = distances.chunks(count.ceil_div(parts).round_up(lane_count)).list()
  var leader = so_far
  scores = parallel.map(shares, share => best_of_part(problem, outlook, first, share, so_far))
  prove every share in shares {
    every distance in share { distance < count }
  }

  prove every distance in distances {
    any share in shares { share.has(distance) }
  }

  for at, score in scores {
    invariant every done in 0..at { keeps_up_with(leader, scores[done]) }

    keep_better(edit leader, score)
  }

  leader
}

fn best_of_part(
  problem: Problem,
  outlook: Outlook,
  first: Seed,
  distances: [u16],
  so_far: Score?,
) -> Score? {
  proved require every distance in distances { Int(first) + distance <= u32.max_value() }
  proved require outlook.is_for(problem)
  claim never panics
  claim comes_from(problem, result, so_far, first, distances)
  claim has_tried(problem, result, first, distances)

  spec var tried = 0
  var batch = Batch.new(problem), leader = so_far, first_check = problem.runs.size / 2
  for group in distances.chunks(lane_count) {
    invariant batch.suits(problem) and comes_from(problem, leader, so_far, first, distances)
    invariant 0 <= tried <= distances.size
      and _rest.remaining() == distances[tried..].chunks(lane_count).remaining()
    invariant has_tried(problem, leader, first, distances[..tried])

    spec tried += group.size
    spec before = leader

    // The last batch fills any spare lanes with its first seed.
    var seeds: Seeds = [first + group[0]; lane_count]
    for lane, distance in group { seeds[lane] = first + distance }
    prove every seed in seeds {
      any distance in distances { seed == first + distance }
    }

    batch.race(problem, outlook, seeds, Cutoff { max_waste: leader?.waste, first_check })

    // The next batch has similar seeds, so it will probably be given up at about the same step.
    due = batch.step - check_lead
    first_check = min(due, (first_check + due) / 2)
    if batch.live == 0 { continue }
    for lane, outcome in batch.costs(problem) {
      invariant comes_from(problem, leader, so_far, first, distances)
        and keeps_up_with(leader, before)
      invariant every done in 0..lane { is_no_worse(problem, leader, seeds[done]) }

      cost = outcome else continue
      keep_better(edit leader, Score { waste: cost.waste, bought: cost.bought, seed: seeds[lane] })
    }
  }

  leader
}

// Whether the leader is `so_far`, or else a better one of these seeds.
spec fn comes_from(
  problem: Problem,
  leader: Score?,
  so_far: Score?,
  first: Seed,
  distances: [u16],
) -> Bool {
  keeps_up_with(leader, so_far)
    and (leader == so_far
      or any distance in distances { is_earned(problem, leader, first + distance + 1) })
}

spec fn has_tried(problem: Problem, leader: Score?, first: Seed, distances: [u16]) -> Bool {
  every distance in distances {
    u32.of(first + Int(distance)) is some(seed) and is_no_worse(problem, leader, seed)
  }
}

fn keep_better(edit leader: Score?, challenger: Score?) {
  score = challenger else return
  if leader is some(leading) and leading < score { return }
  leader = score
}

// Orders seeds so that neighbors have similar preferences. Such seeds fill the same boards at about
// the same time, so a batch of them has few open boards to scan. The order only affects speed.
part proofs/likeness

import ./preferences { Preferences, Seed, Taste }
import ./problem { Problem }

pub const max_seeds = 65_536

// Each kind of preference is cut into a few ranges. These are the ends of the tolerances' ranges.
const tolerance_ends: [u16; 10] = [1, 2, 3, 5, 8, 12, 18, 28, 44, 70]
const tolerance_ranges = tolerance_ends.size + 1
const favorite_ranges = 3
const loyalty_ranges = 8
const roomy_ranges = 8

const kind_count =
  Taste.all.size * tolerance_ranges * favorite_ranges * loyalty_ranges * roomy_ranges

// Returns the `count` seeds that begin at `first`, each as its distance from `first`.
pub fn order(problem: Problem, first: Seed, count: Size) -> List<u16> {
  proved require Int(first) + count <= 0x1_0000_0000
  require count <= max_seeds
  claim never panics
  claim has_each_below(result, count)

  var kinds = zeros(count)
  kinds.parallel_chunks(2048, (start, edit chunk) => {
    for at in 0..chunk.size { chunk[at] = kind_of(problem, u32(Int(first) + start + at)) }
  })

  sort_by_kind(kinds)
}

pub spec fn has_each_below(distances: [u16], count: Int) -> Bool {
  distances.size == count
    and (every distance in distances { distance < count })
    and every wanted in 0..count {
      any distance in distances { distance == wanted }
    }
}

// This is a counting sort.
fn sort_by_kind(kinds: [u16]) -> List<u16> {
  proved require kinds.size <= max_seeds, every kind in kinds { kind < kind_count }
  claim never panics
  claim has_each_below(result, kinds.size)

  var starts = List.filled(kind_count + 1, u32(0))
  for at, kind in kinds {
    invariant starts.size == kind_count + 1
      and every each, start in starts { start == count_equal(kinds[..at], each - 1) }

    starts[Int(kind) + 1] += 1
  }

  for kind in 0..kind_count {
    invariant starts.size == kind_count + 1 and every each, start in starts {
      start == if each <= kind { count_below(kinds, each) } else { count_equal(kinds, each - 1) }
    }

    starts[kind + 1] += starts[kind]
  }

  var distances = zeros(kinds.size)
  for distance, kind in kinds {
    invariant every each, start in starts {
      start == count_below(kinds, each) + count_equal(kinds[..distance], each)
    }

    invariant distances.size == kinds.size and every each in distances { each < kinds.size }
    invariant every done in 0..distance {
      distances.get(position(kinds, done)) is some(found) and found == done
    }

    prove every done in 0..distance { position(kinds, done) != position(kinds, distance) } by {
      positions_differ(kinds, done, distance)
    }

    proof position_is_inside(kinds, distance)
    distances[starts[kind]] = u16(distance)
    starts[kind] += 1
  }

  distances
}

// Every round asks the heap for blocks of the same size, and so gets the last round's.
fn zeros(count: Size) -> List<u16> {
  var list = List<u16>()
  list.reserve(max_seeds)
  list.grow_to(count, 0)
  list
}

// The preference that matters most comes first.
fn kind_of(problem: Problem, seed: Seed) -> u16 {
  likes = Preferences.new(problem, seed)
  has_choice = problem.stock.size > 1
  loyalty = if has_choice { likes.loyalty * loyalty_ranges / 257 } else { 0 }
  favorite = if has_choice { likes.favorite_stock % favorite_ranges } else { 0 }
  is_keep = Int(likes.roomy) == problem.shop.keep + problem.shop.blade
  roomy = if is_keep { 0 } else { 1 + Int(likes.roomy) / 32 % (roomy_ranges - 1) }

  var kind = Int(likes.taste)
  kind = kind * tolerance_ranges + tolerance_ends.count(end => end <= likes.tolerance)
  kind = kind * favorite_ranges + favorite
  kind = kind * loyalty_ranges + loyalty
  u16(kind * roomy_ranges + roomy)
}

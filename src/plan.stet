// Turns a job and a rack into boards to cut, and the rack as it will be afterward.
//
// The program's main claims are here. choice.stet chooses each wood's packing, and layout.stet
// turns that into boards.
part choice, proofs/plan

import ./board { Board }
import ./cut_order
import ./fit
import ./job { Job, Piece, Shop, Wood, wood_key }
import ./job_seed { WoodSeed }
import ./layout
import ./leftover { Leftover }
import ./plain
import ./preferences { Seed }
import ./problem { Packing, Problem, TooLong, is_run, is_valid_input, size_of }
import ./proofs/course { plain_packing }
import ./rack { Rack }
import ./rules {
  avoids_bad_wood, cuts_each_piece_once, differ_only_in_order, has_a_cut, is_board_of, keeps_grain,
  new_length, times_cut, times_kept, times_on, updates_rack, waste_on,
}
import ./search { Tries }
import ./soundness { fits_rack, is_sound, total_bought }
import ./stretch { Stretch }

// Woods don't share boards, so each has a search and a winning seed of its own.
pub type Method = search(Tries) | replay(List<WoodSeed>)

pub type WoodPlan {
  pub readonly wood: Wood,
  pub readonly seed: WoodSeed,
  pub readonly boards: List<Board>,
  pub readonly leftovers: List<Leftover>,  // all of this wood that will be on the rack
}
  claim job.are_numbered(@wood.pieces)
  claim cuts_each_piece_once(@wood.pieces, @boards)
  claim keeps_grain(@wood.pieces, @boards)
  claim every each in @boards { avoids_bad_wood(each) and has_a_cut(each.stretches) }
  claim every each in @boards { is_board_of(each, @wood) }

pub data Plan { shop: Shop, woods: List<WoodPlan>, rack: Rack }

pub type PlanError =
  | too_long(wood: Text, run: TooLong)
  | out_of_boards(wood: Text)
  | no_fit(wood: Text)
  | not_small(wood: Text)
  | wrong_seed_count(expected: Int)

pub fn make(take order: Job, old_rack: Rack, method: Method) -> Plan {
  proved require order.is_valid(), old_rack.is_within_limit()

  claim never panics
  claim terminates

  // Every wood gets a plan, for the job's blade. WoodPlan's own claims say what's in one.
  claim if succeeds {
    result.shop == old order.shop
      and result.woods.size == old order.woods.size
      and every index, part in result.woods {
        part.wood == (old order.woods)[index]
          and every each in part.boards { each.is_cut_with(result.shop.blade) }
      }
  }

  // Each wood takes its own leftovers and puts its own offcuts back, and other woods' stay.
  claim if succeeds {
    leaves_rack(result.woods, result.shop, old_rack, result.rack)
  }

  // Each wood's seed remakes its plan. After a search, no other seed that was tried gives a better
  // one.
  claim if succeeds {
    every index, part in result.woods { is_chosen_by(method, index, part, result.shop, old_rack) }
  }

  // A job gets a plan if there's stock that's long enough, once trimmed, for each piece and group.
  claim if every wood in old order.woods { has_long_stock(wood, old order.shop.blade) } {
    fails == (method is :replay(seeds) and not are_seeds_for(seeds, old order.woods))
  }

  // A search only refuses a job if there's a wood that none of its seeds can cut. If that wood is
  // small, there's no way to cut it at all.
  claim if fails and method is :search(tries) {
    any wood in old order.woods {
      may_be_refused(old order.shop, wood, old_rack.under(wood_key(wood.name)), tries)
    }
  }

  if method is :replay(seeds) { check_seeds(seeds, order.woods) }

  shop = order.shop
  var woods = List<WoodPlan>(), new_rack = old_rack
  for index, wood in take order.woods {
    invariant woods.size == index and leaves_rack(woods, shop, old_rack, new_rack)
    invariant every at, part in woods {
      part.wood == (old order.woods)[at]
        and every each in part.boards { each.is_cut_with(shop.blade) }
        and is_chosen_by(method, at, part, shop, old_rack)
    }

    on_rack = old_rack.leftovers(wood.name)
    planned = match method {
      :search(tries) => search_wood(shop, wood, on_rack, tries)
      :replay(seeds) => replay_wood(shop, wood, on_rack, seeds[index])
    }

    prove planned.is_for(shop, (old order.woods)[index], on_rack)
    prove is_chosen_by(method, index, planned, shop, old_rack)
    prove every part in woods { wood_key(part.wood.name) != wood_key(planned.wood.name) }
    new_rack.set_leftovers(planned.wood.name, planned.leftovers)
    prove updates_rack(planned.boards, shop, on_rack, new_rack.under(wood_key(planned.wood.name)))
    woods.push(planned)
  }

  Plan { shop, woods, rack: new_rack }
}

fn check_seeds(seeds: [WoodSeed], woods: [Wood]) {
  claim fails == not are_seeds_for(seeds, woods)

  if seeds.size != woods.size { fail PlanError.wrong_seed_count(woods.size) }
  for index, wood in woods {
    if seeds[index] is :fit and not wood.is_small() { fail PlanError.not_small(wood.name) }
  }
}

// Changes only the order of the cuts. That comes after the search, so it can't affect what wins.
pub fn Plan.put_shortest_first(edit self) {
  proved require @fits_blade()

  claim never panics
  claim terminates
  claim @fits_blade() and @shop == old @shop and identical(@rack, old @rack)
  claim @woods.size == old @woods.size
    and every index, part in @woods { part.is_reordering_of((old @woods)[index], @shop) }

  @woods = @woods.map(part => part.shortest_first(@shop))
}

fn WoodPlan.shortest_first(self, shop: Shop) -> WoodPlan {
  proved require every each in @boards { each.is_cut_with(shop.blade) }
  claim never panics
  claim result.is_reordering_of(self, shop)
  claim every each in result.boards { each.is_cut_with(shop.blade) }

  boards = @boards.map(each => each.shortest_first(shop.blade))
  proof @allows_reordering(boards, shop)
  WoodPlan { ..self, boards }
}

spec fn Plan.fits_blade(self) -> Bool {
  every part in @woods {
    every each in part.boards { each.is_cut_with(@shop.blade) }
  }
}

spec fn WoodPlan.is_reordering_of(self, other: WoodPlan, shop: Shop) -> Bool {
  @wood == other.wood
    and @seed == other.seed
    and @leftovers == other.leftovers
    and differ_only_in_order(@boards, other.boards, shop)
}

spec fn leaves_rack(woods: [WoodPlan], shop: Shop, before: Rack, after: Rack) -> Bool {
  (every part in woods {
    key = wood_key(part.wood.name)
    updates_rack(part.boards, shop, before.under(key), after.under(key))
  })
    and every key: Text {
      after.under(key) == before.under(key) or any part in woods { wood_key(part.wood.name) == key }
    }
}

spec fn has_long_stock(wood: Wood, blade: Int) -> Bool {
  every end in 0..=wood.pieces.size {
    every first in 0..end {
      if is_run(wood.pieces, first, end) {
        any length in wood.stock {
          size_of(wood.pieces[first..end], blade) - blade <= length - 2 * wood.trim
        }
      }
    }
  }
}

spec fn are_seeds_for(seeds: [WoodSeed], woods: [Wood]) -> Bool {
  seeds.size == woods.size and every index, wood in woods { is_seed_for(seeds[index], wood) }
}

spec fn is_seed_for(seed: WoodSeed, wood: Wood) -> Bool { seed is not :fit or wood.is_small() }

spec fn is_chosen_by(
  method: Method,
  index: Int,
  part: WoodPlan,
  shop: Shop,
  old_rack: Rack,
) -> Bool {
  on_rack = old_rack.under(wood_key(part.wood.name))
  part.is_replayed(shop, on_rack) and match method {
    :search(tries) => part.is_best_of(tries, shop, on_rack)
    :replay(seeds) => seeds.get(index) == part.seed
  }
}

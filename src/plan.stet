// Turns a job and a rack into boards to cut, and the rack as it will be afterward.
import ./board { Board }
import ./job { Job, Length, Piece, Shop, Wood }
import ./plain
import ./preferences { Seed }
import ./problem { Problem, Run }
import ./rack { Rack }
import ./search { Tries, Winner }

// Woods don't share boards, so each has a search and a winning seed of its own.
pub type Method = search(Tries) | replay(List<Seed>)

pub type WoodPlan {
  pub readonly wood: Wood,
  pub readonly seed: Seed,
  pub readonly boards: List<Board>,
  pub readonly leftovers: List<Length>,  // all of this wood that will be on the rack
}
  claim cuts_each_piece_once(@wood.pieces, @boards)
  claim keeps_grain(@boards)

pub data Plan { shop: Shop, woods: List<WoodPlan>, rack: Rack }

pub type PlanError =
  | too_long(wood: Text, run: problem.TooLong)
  | out_of_boards(wood: Text)
  | wrong_seed_count(expected: Int)

pub fn make(take order: Job, old_rack: Rack, method: Method) -> Plan {
  proved require order.is_valid(), old_rack.is_within_limit()

  if method is :replay(seeds) and seeds.size != order.woods.size {
    fail PlanError.wrong_seed_count(order.woods.size)
  }

  var woods = List<WoodPlan>(), new_rack = old_rack
  for index, wood in take order.woods {
    task = Problem.new(order.shop, wood, old_rack.lengths(wood.name)) catch run {
      fail PlanError.too_long(wood.name, run)
    }

    winner = match method {
      :search(tries) => search_and_confirm(task, tries)
      :replay(seeds) => replay(task, seeds[index])
    }

    found = winner else fail PlanError.out_of_boards(wood.name)
    planned = plan_wood(wood, task, found)
    new_rack.set_lengths(planned.wood.name, planned.leftovers)
    woods.push(planned)
  }

  Plan { shop: order.shop, woods, rack: new_rack }
}

fn replay(task: Problem, seed: Seed) -> Winner? {
  Winner { seed, packing: try plain.pack(task, seed) }
}

// One plain run costs little beside a search, so a seed is never printed until it's known to
// replay.
fn search_and_confirm(task: Problem, tries: Tries) -> Winner? {
  winner = try search.best(task, tries)
  if replay(task, winner.seed) != winner { panic("the vector and plain packers disagree") }
  winner
}

fn plan_wood(take wood: Wood, task: Problem, winner: Winner) -> WoodPlan {
  packing = winner.packing
  var runs_by_board = packing.boards.map(_ => List<Run>())
  for step, run in task.runs { runs_by_board[packing.homes[step]].push(run) }

  var boards = List<Board>(), leftovers = List<Length>(), waste = 0
  for place, runs in runs_by_board {
    pieces = runs.flat_map(run => copy wood.pieces[run.first..run.end])
    source: board.Source = if place < task.rack.size { :rack } else { :new }
    length = Int(packing.boards[place]) - task.shop.blade
    if pieces.is_empty() {
      if source is :rack { leftovers.push(length) }
      continue
    }

    laid_out = board.lay_out(source, length, pieces, task.shop.blade) catch _ {
      panic("the packer overfilled a board")
    }

    usage = laid_out.usage(task.shop)
    if usage.leftover > 0 { leftovers.push(usage.leftover) }
    waste += usage.waste()
    boards.push(laid_out)
  }

  if waste != packing.waste { panic("the packer miscounted the waste") }
  if not cuts_each_piece_once(wood.pieces, boards) { panic("a piece was lost or repeated") }
  if not keeps_grain(boards) { panic("a grain group was broken up") }
  WoodPlan { wood, seed: winner.seed, boards, leftovers }
}

fn cuts_each_piece_once(pieces: [Piece], boards: [Board]) -> Bool {
  var is_cut = List.filled(pieces.size, false)
  for each in boards {
    for cut in each.cuts {
      index = cut.piece.index
      if index >= pieces.size or is_cut[index] or cut.piece != pieces[index] { return false }
      is_cut[index] = true
    }
  }

  not is_cut.has(false)
}

fn keeps_grain(boards: [Board]) -> Bool {
  for each in boards {
    for at, cut in each.cuts {
      if not cut.piece.continues_grain() { continue }
      if at == 0 or each.cuts[at - 1].piece.index != cut.piece.index - 1 { return false }
    }
  }

  true
}

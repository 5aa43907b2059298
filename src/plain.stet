// The plain packer, which follows one seed, one board at a time. It defines what that seed's plan
// is.
import ./preferences { Preferences, Seed }
import ./problem { Packing, Problem, Span }

// How good a board is for a run, from best to worst.
type Fit =
  | snug     // It leaves almost nothing.
  | aimed    // It leaves a snug fit for a later run.
  | roomy    // It leaves enough to be of use.
  | awkward  // It leaves what will probably be scrap.

// Returns none if a run finds no room, and there's no stock that's long enough for it.
pub fn pack(problem: Problem, seed: Seed) -> Packing? {
  likes = Preferences.new(problem, seed)
  var boards = copy problem.rack, homes = List<u16>()
  var rooms = problem.rack.map(span => Int(span))
  for step, run in problem.runs {
    if likes.buys_ahead
        and boards.sum(span => Int(span)) < problem.total_size
        and likes.new_board(problem, boards.size, run.size) is some(span) {
      boards.push(span)
      rooms.push(span)
    }

    if not rooms.any(room => room >= run.size) {
      span = try likes.new_board(problem, boards.size, run.size)
      boards.push(span)
      rooms.push(span)
    }

    home = best_board(rooms, run.size, likes, likes.aim(problem, step), likes.mixer(step))
    rooms[home] -= run.size
    homes.push(u16(home))
  }

  Packing { waste: waste(problem, boards, rooms), boards, homes }
}

// The first board wins a tie.
fn best_board(rooms: [Int], size: Span, likes: Preferences, aim: u16, mixer: u16) -> Size {
  var best: Size? = none, best_rank = (0, 0)
  for place, room in rooms {
    if room < size { continue }
    (fit, within_fit) = judge(u16(room - size), likes, aim, mixer)
    rank = (Int(fit), Int(within_fit))
    if best is none or rank < best_rank { (best, best_rank) = (place, rank) }
  }

  best else panic("the caller made sure that a board has room")
}

// Of two fits of one kind, the one with the smaller number is better.
fn judge(rest: u16, likes: Preferences, aim: u16, mixer: u16) -> (Fit, u16) {
  if rest <= likes.tolerance { return (:snug, rest) }
  if rest >= aim and rest - aim <= likes.tolerance { return (:aimed, rest - aim) }
  if rest >= likes.roomy { return (:roomy, (rest *% mixer) / 4) }
  (:awkward, rest)
}

// Waste is all that's taken from the boards, and becomes neither a piece nor a leftover.
fn waste(problem: Problem, boards: [Span], rooms: [Int]) -> Int {
  var taken = 0
  for place, span in boards {
    if rooms[place] == span { continue }
    offcut = rooms[place] - problem.shop.blade
    taken += Int(span) - problem.shop.blade
    if offcut >= problem.shop.keep { taken -= offcut }
  }

  taken - problem.total_length
}

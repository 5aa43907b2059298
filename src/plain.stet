// The plain packer, which follows one seed, one board at a time. It defines what that seed's plan
// is.
import ./preferences { Preferences, Seed }
import ./problem { Packing, Problem, Span, max_room }
import ./proofs/course { Course, Try, Wish, course_of, ranks_per_kind }
import ./soundness { are_available, has_stock_for_all, is_sound, load }
import ./waste { stranded_scrap, waste_from_cuts }

// How good a board is for a run, from best to worst.
type Fit =
  | snug     // It leaves almost nothing.
  | aimed    // It leaves a snug fit for a later run.
  | roomy    // It leaves enough to be of use.
  | awkward  // It leaves what will probably be scrap.

// Returns none if a run finds no room, and there's no stock that's long enough for it.
pub fn pack(problem: Problem, seed: Seed) -> Packing? {
  claim never panics
  claim terminates
  claim if result is some(packing) { is_sound(problem, packing) }
  claim if has_stock_for_all(problem) { result is not none }
  claim course_of(problem, seed).ends_as(result)

  likes = Preferences.new(problem, seed)
  spec course = Course { problem, likes }
  var boards = copy problem.rack, homes = List<u16>()
  var rooms = problem.rack.map(span => Int(span))
  for step, run in problem.runs {
    invariant rooms.size == boards.size <= problem.rack.size + step and homes.size == step
    invariant are_available(problem, boards) and every home in homes { home < boards.size }
    invariant every place, span in boards {
      0 <= rooms[place] == span - load(problem.runs, homes, place)
    }

    invariant course.end()
      == course.end_from(course.after_buying_ahead(try_of(boards, rooms, homes)))

    spec ahead = course.after_buying_ahead(try_of(boards, rooms, homes))
    proof unfold course.offer(boards.size, step)
    if likes.buys_ahead
        and boards.sum(span => Int(span)) < problem.total_size
        and likes.new_board(problem, boards.size, run.size) is some(span) {
      boards.push(span)
      rooms.push(span)
    }

    prove try_of(boards, rooms, homes) == ahead
    if not rooms.any(room => room >= run.size) {
      proof {
        course.buying_keeps_end(ahead)
        unfold course.offer(boards.size, step)
      }

      span = try likes.new_board(problem, boards.size, run.size)
      boards.push(span)
      rooms.push(span)
      prove try_of(boards, rooms, homes) == course.after_buying(ahead)
    }

    spec ready = try_of(boards, rooms, homes)
    home = best_board(rooms, run.size, likes, likes.aim(problem, step), likes.mixer(step))
    proof {
      unfold course.aim(step)
      unfold course.mixer(step)
      course.placing_keeps_end(ready, home)
    }

    rooms[home] -= run.size
    homes.push(u16(home))
    prove try_of(boards, rooms, homes) == ready.with_run(home, run.size)
  }

  proof unfold course.end_from(try_of(boards, rooms, homes))
  scrap = stranded_scrap(problem, rooms, proof_only(homes))
  Packing { waste: waste_from_cuts(problem, boards, rooms) + scrap, boards, homes }
}

spec fn try_of(boards: [Span], rooms: [Int], homes: [u16]) -> Try { Try { boards, rooms, homes } }

// The first board wins a tie.
fn best_board(rooms: [Int], size: Span, likes: Preferences, aim: u16, mixer: u16) -> Size {
  spec wish = Wish { size, tolerance: likes.tolerance, roomy: likes.roomy, aim, mixer }
  proved require any room in rooms { room >= size }
  proved require every room in rooms { room <= max_room }
  claim never panics
  claim result < rooms.size and rooms[result] >= size
  claim wish.prefers(rooms, result)

  var best: Size? = none, best_rank = (0, 0)
  for place, room in rooms {
    invariant if best is none {
      every earlier in 0..place { rooms[earlier] < size }
    }

    invariant if best is some(chosen) {
      wish.prefers(rooms[..place], chosen)
        and 0 <= best_rank.1 < ranks_per_kind
        and wish.rank(rooms[chosen]) == best_rank.0 * ranks_per_kind + best_rank.1
    }

    if room < size { continue }
    (fit, within_fit) = judge(u16(room - size), likes, aim, mixer)
    rank = (Int(fit), Int(within_fit))

    // The model has this pair as one number.
    prove wish.rank(room) == rank.0 * ranks_per_kind + rank.1
    if best is none or rank < best_rank { (best, best_rank) = (place, rank) }
  }

  best else panic("the caller made sure that a board has room")
}

// Of two fits of one kind, the one with the smaller number is better.
fn judge(rest: u16, likes: Preferences, aim: u16, mixer: u16) -> (Fit, u16) {
  if rest <= likes.tolerance { return (:snug, rest) }
  if rest >= aim and rest - aim <= likes.tolerance { return (:aimed, rest - aim) }
  if rest >= likes.roomy { return (:roomy, (rest *% mixer) / 4) }
  (:awkward, rest)
}

// Counts a packing's waste from the room that's left on its boards, for plain.stet and fit.stet.
// The vector packer counts its own.
import ./job { max_count, max_length }
import ./problem { Problem, Span, places_before }
import ./soundness { has_piece, load, short_and_whole, taken_from, total_stranded, trimmed_from }

// Waste is all that's taken from the boards that are cut, and becomes neither a piece nor a
// leftover.
pub fn waste_from_cuts(problem: Problem, boards: [Span], rooms: [Int]) -> Int {
  proved require rooms.size == boards.size <= 2 * max_count
  proved require every place, span in boards { 0 <= rooms[place] <= span }
  claim never panics
  claim result + problem.total_length == range_list(0, boards.size).sum(place => {
    (span, room) = (boards[place], rooms[place])
    taken_from(problem.shop, span, room) + trimmed_from(problem, place, span, room)
  })

  var taken = 0
  for place, span in boards {
    if rooms[place] == span { continue }
    offcut = rooms[place] - problem.shop.blade
    taken += Int(span) - problem.shop.blade
    if place >= problem.rack.size { taken += 2 * problem.trim }
    if offcut >= problem.shop.keep { taken -= offcut }
  }

  taken - problem.total_length
}

// A leftover that gets any piece has all its flaws cut out, so its other stretches are waste too if
// they're too short to keep.
pub fn stranded_scrap(problem: Problem, rooms: [Int], homes: ProofOnly<List<u16>>) -> Int {
  proved require problem.rack.size <= rooms.size
  proved require every place, span in problem.rack {
    rooms[place] == span - load(problem.runs, homes, place)
  }

  claim never panics
  claim result == total_stranded(problem, homes, problem.leftovers.size) <= max_count * max_length

  var total = 0
  for at, clear in problem.leftovers {
    invariant 0 <= total <= places_before(problem.leftovers, at) * max_length

    var is_cut = false, scrap = 0
    for number, part in clear.stretches {
      invariant scrap == short_and_whole(problem, homes, clear, number)
      invariant is_cut == has_piece(problem, homes, clear.first, clear.first + number)

      place = clear.first + number
      if rooms[place] != problem.rack[place] {
        is_cut = true
      } else if part.length() < problem.shop.keep {
        scrap += part.length()
      }
    }

    if is_cut { total += scrap }
  }

  total
}

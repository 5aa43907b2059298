// The order in which --shortest-first cuts the pieces of one clear stretch.
import ./job { Piece }

// A single piece, or a whole grain group.
type Run = List<Piece> where it.size > 0

// A grain group moves whole. It goes by its last piece and not its total length, since that piece
// is cut from the least wood. The first piece settles a tie, so that a group of 200 and 300 comes
// before a piece of 300.
pub fn shortest_first(pieces: [Piece]) -> List<Piece> {
  var runs = split_into_runs(pieces)
  runs.sort_by(run => (run[run.size - 1].length, run[0].length))
  runs.flat_map(run => run)
}

fn split_into_runs(pieces: [Piece]) -> List<Run> {
  var runs = List<Run>(), first: Size = 0
  for end in 1..pieces.size + 1 {
    if pieces.get(end) is some(next) and next.continues_grain() { continue }
    runs.push(pieces[first..end])
    first = end
  }

  runs
}

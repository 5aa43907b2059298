// Every lane's boards, of which those that are open are lent out to be scanned.
//
// Most boards are too full for the runs that come next, or are one of many that are still whole.
// So for a stretch of steps, just the rows that some lane could use are moved to a shorter table.
import ./open_boards { OpenBoards }
import ./problem { Span }
import ./rows {
  Block, Row, any_reaches, block_at, block_size, empty_block, hidden, lane_count, most_of, row_of,
}

// Row b is for board number b. Lanes buy boards at different times, and one that a lane doesn't
// have yet has a span of 0.
pub type BoardsInHand {
  pub readonly spans: List<Row> = [],
  pub readonly counts: Row = [0; lane_count],

  // This has whole blocks. A board's room is out of date here while it's lent out.
  pub readonly rooms: List<Row> = [],

  // The number of each row that's lent out, and then scratch space.
  pub readonly lent: List<u16> = [],
}

pub fn BoardsInHand.new(expected_rows: Size) -> BoardsInHand {
  var boards = BoardsInHand {}
  boards.spans.reserve(expected_rows)
  boards.rooms.reserve(expected_rows)
  boards.lent.reserve(expected_rows)
  boards
}

// Gives every lane just the rack.
pub simd fn BoardsInHand.start_with(edit self, rack: [Span]) {
  @spans.clear()
  @rooms.clear()
  @lent.clear()
  @counts = [0; lane_count]
  for place, span in rack { @add(place, [u16(span); lane_count]) }
}

// Gives each lane whose span isn't 0 a board at `place`.
pub inline fn BoardsInHand.add(edit self, place: Size, spans: Row) {
  if place == @spans.size { @spans.push([0; lane_count]) }
  if place == @rooms.size {
    @rooms.extend(empty_block)
    @lent.grow_by(block_size, 0)
  }

  (old_spans, old_rooms) = (@spans[place], @rooms[place])
  @spans[place] = row_of(lane => old_spans[lane] | spans[lane])
  @rooms[place] = row_of(lane => old_rooms[lane] | spans[lane])
  @counts = row_of(lane => @counts[lane] +% min(spans[lane], 1))
}

// Adds a row of boards after the last, which the caller has as row `slot` of the open boards.
pub inline fn BoardsInHand.add_lent(edit self, spans: Row, slot: Size) {
  place = @spans.size
  @add(place, spans)
  @lent[slot] = u16(place)
}

pub const max_repeated = 8

// Lends out each row where a lane has a board with at least its `least_room`.
//
// The first of several equal boards always wins. So of the boards whose room is one of `repeated`,
// only the first `shown` are sure to be lent, and the stretch has to end once a lane has cut so
// many.
pub simd fn BoardsInHand.lend(
  edit self,
  least_room: Row,
  repeated: [Span],
  shown: u16,
  edit open: OpenBoards,
) {
  require repeated.size <= max_repeated

  open.refill(@rooms.size, (edit rows) => {
    var seen: [Row; max_repeated] = [[0; lane_count]; max_repeated], count: Size = 0
    for number in 0..@rooms.size / block_size {
      var block = block_at(@rooms, number)
      most = most_of(block)
      if not any_reaches(most, least_room) { continue }
      for at, span in repeated {
        if not any_reaches(most, [span; lane_count]) { break }
        hide_repeats(edit block, span, shown, edit seen[at])
      }

      // Every row is written, and the next one overwrites it unless it's wanted.
      for j in 0..block_size {
        rows[count] = block[j]
        @lent[count] = u16(number * block_size + j)
        count += Int(any_reaches(block[j], least_room))
      }
    }

    count
  })
}

inline fn hide_repeats(edit block: Block, span: u16, shown: u16, edit count: Row) {
  var seen = count
  room = row_of(lane => if seen[lane] < shown { span } else { hidden })
  for j in 0..block_size {
    row = block[j]
    seen = row_of(lane => if row[lane] == span { seen[lane] +% 1 } else { seen[lane] })
    block[j] = row_of(lane => if row[lane] == span { room[lane] } else { row[lane] })
  }

  count = seen
}

pub simd fn BoardsInHand.take_back(edit self, open: OpenBoards) {
  for slot, place in @lent[..open.row_count] {
    (kept, returned) = (@rooms[place], open.rooms[slot])

    // Rooms only shrink, and as a u16, `hidden` is more than any.
    @rooms[place] = row_of(lane => min(kept[lane], returned[lane]))
  }
}

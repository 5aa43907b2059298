// Every lane's boards, of which those that are open are lent out to be scanned.
//
// Most boards are too full for the runs that come next, or are one of many that are still whole.
// So for a stint of steps, just the rows that some lane could use are moved to a shorter table.
part proofs/lending

import ./open_boards { OpenBoards, max_rows, too_long }
import ./preferences { Taste }
import ./problem { Span, max_room }
import ./proofs/loan { Loan, count_equal, is_repeat, or_zero, with_any }
import ./rows {
  Block, Lane, Row, any_reaches, block_at, block_size, cell, column, empty_block, hidden,
  lane_count, most_of, row_of,
}

// Row b is for board number b. Lanes buy boards at different times, and one that a lane doesn't
// have yet has a span of 0.
pub type BoardsInHand {
  pub readonly spans: List<Row> = [],
  pub readonly counts: Row = [0; lane_count],

  // This has whole blocks. A board's room is out of date here while it's lent out.
  pub readonly rooms: List<Row> = [],

  // The number of each row that's lent out, and then scratch space.
  pub readonly lent: List<u16> = [],
}

pub fn BoardsInHand.new(expected_rows: Size) -> BoardsInHand {
  var boards = BoardsInHand {}
  boards.spans.reserve(expected_rows)
  boards.rooms.reserve(expected_rows)
  boards.lent.reserve(expected_rows)
  boards
}

// Gives every lane just the rack.
pub simd fn BoardsInHand.start_with(edit self, rack: [Span]) {
  proved require rack.size <= max_rows
  claim never panics
  claim @is_padded() and @spans.size == rack.size
  claim every lane in 0..lane_count {
    @is_tidy(lane) and @spans_of(lane) == @rooms_of(lane) == rack.map(span => Int(span))
  }

  @spans.clear()
  @rooms.clear()
  @lent.clear()
  @counts = [0; lane_count]
  for place, span in rack {
    invariant @is_padded() and @spans.size == place

    @add(place, [u16(span); lane_count])
  }
}

// Gives each lane whose span isn't 0 a board at `place`.
pub inline fn BoardsInHand.add(edit self, place: Size, spans: Row) {
  proved require @is_padded(), place <= @spans.size
  claim never panics
  claim @spans.size == max(old @spans.size, place + 1) and (old @lent).is_prefix_of(@lent)
  claim if (old self).is_padded() { @is_padded() and @rooms[..place] == (old @rooms)[..place] }
  claim every lane in 0..lane_count {
    if (old self).is_padded()
        and place < max_rows
        and (old self).is_tidy(lane)
        and (spans[lane] == 0 or (old @counts)[lane] == place) {
      @has_gained(old self, lane, spans[lane])
    }
  }

  if place == @spans.size { @spans.push([0; lane_count]) }
  if place == @rooms.size {
    @rooms.extend(empty_block)
    @lent.grow_by(block_size, 0)
  }

  (old_spans, old_rooms) = (@spans[place], @rooms[place])
  @spans[place] = row_of(lane => old_spans[lane] | spans[lane])
  @rooms[place] = row_of(lane => old_rooms[lane] | spans[lane])
  @counts = row_of(lane => @counts[lane] +% min(spans[lane], 1))
}

// Adds a row of boards after the last, which the caller has as row `slot` of the open boards.
pub inline fn BoardsInHand.add_lent(edit self, spans: Row, slot: Size) {
  place = @spans.size
  @add(place, spans)
  @lent[slot] = u16(place)
}

pub const max_repeated = 8

// Lends out each row where a lane has a board with at least its `least_room`.
//
// The first of several equal boards always wins. So of the boards whose room is one of `repeated`,
// only the first `shown` are sure to be lent, and the stint has to end once a lane has cut so
// many.
pub simd fn BoardsInHand.lend(
  edit self,
  least_room: Row,
  repeated: [Span],
  shown: u16,
  edit open: OpenBoards,
) {
  proved require @can_lend(least_room)
  require repeated.size <= max_repeated
  claim never panics
  claim open.row_count + block_size <= open.rooms.size
  claim identical(self, BoardsInHand { ..old self, lent: @lent }) and @lent.size == old @lent.size
  claim if @can_lend(least_room) { @has_lent(open.row_count) }
  claim every lane in 0..lane_count {
    if @can_lend(least_room) and @is_tidy(lane) and @rooms_of(lane).all(room => room <= max_room) {
      @has_opened(open, lane, least_room[lane], repeated, shown)
    }
  }

  open.refill(@rooms.size, (edit rows) => {
    var seen: [Row; max_repeated] = [[0; lane_count]; max_repeated], count: Size = 0
    for number in 0..@rooms.size / block_size {
      invariant every at, span in repeated { has_seen(seen[at], @rooms, span, number) }

      prove every at, span in repeated { has_seen(seen[at], @rooms, span, number + 1) } by {
        skipping_a_block_is_safe(seen[at], @rooms, span, number)
      }

      var block = block_at(@rooms, number)
      most = most_of(block)
      if not any_reaches(most, least_room) { continue }
      for at, span in repeated {
        // A board is only hidden if `shown` equal ones come before it.
        invariant is_masked(block, @rooms, number, repeated, shown)

        if not any_reaches(most, [span; lane_count]) { break }
        spec (whole, earlier) = (block, seen[at])
        hide_repeats(edit block, span, shown, edit seen[at])
        proof hiding_is_safe(whole, block, earlier, seen[at], @rooms, number, repeated, span, shown)
      }

      // Every row is written, and the next one overwrites it unless it's wanted.
      for j in 0..block_size {
        invariant are_lent(
          rows,
          @lent,
          count,
          @rooms,
          number * block_size + j,
          least_room,
          repeated,
          shown,
        )

        rows[count] = block[j]
        @lent[count] = u16(number * block_size + j)
        count += Int(any_reaches(block[j], least_room))
      }
    }

    count
  })

  proof if @can_lend(least_room) { @lending_opens(open, least_room, repeated, shown) }
}

inline fn hide_repeats(edit block: Block, span: u16, shown: u16, edit count: Row) {
  claim hides_repeats(old block, block, span, shown, old count, count)

  var seen = count
  room = row_of(lane => if seen[lane] < shown { span } else { hidden })
  for j in 0..block_size {
    row = block[j]
    seen = row_of(lane => if row[lane] == span { seen[lane] +% 1 } else { seen[lane] })
    block[j] = row_of(lane => if row[lane] == span { room[lane] } else { row[lane] })
  }

  count = seen
}

pub simd fn BoardsInHand.take_back(edit self, open: OpenBoards) {
  proved require @is_padded(), @has_lent(open.row_count), open.row_count <= open.rooms.size
  claim never panics
  claim identical(self, BoardsInHand { ..old self, rooms: @rooms })
  claim if (old self).is_padded() { @is_padded() }
  claim every lane in 0..lane_count { @has_taken_back(old self, open, lane) }

  for slot, place in @lent[..open.row_count] {
    (kept, returned) = (@rooms[place], open.rooms[slot])

    // Rooms only shrink, and as a u16, `hidden` is more than any.
    @rooms[place] = row_of(lane => min(kept[lane], returned[lane]))
  }
}

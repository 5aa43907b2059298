// What the boards in hand say about each lane, and how `lend` keeps track.
part of boards_in_hand

pub spec fn BoardsInHand.is_padded(self) -> Bool {
  @lent.size == @rooms.size == @spans.size.round_up(block_size)
    and every place in @spans.size..@rooms.size {
      every lane in 0..lane_count { @rooms[place][lane] == 0 }
    }
}

pub spec fn BoardsInHand.spans_of(self, lane: Lane) -> [Int] { column(@spans, lane, @counts[lane]) }

pub spec fn BoardsInHand.rooms_of(self, lane: Lane) -> [Int] { column(@rooms, lane, @counts[lane]) }

// Whether a lane has nothing after its last board.
pub spec fn BoardsInHand.is_tidy(self, lane: Lane) -> Bool {
  @counts[lane] <= @spans.size and every place in @counts[lane]..@rooms.size {
    cell(@spans, place, lane) == 0 and cell(@rooms, place, lane) == 0
  }
}

// Whether a lane got a board of `span`, or else was left alone if that's 0.
pub spec fn BoardsInHand.has_gained(self, before: BoardsInHand, lane: Lane, span: Int) -> Bool {
  @is_tidy(lane)
    and @spans_of(lane) == with_any(before.spans_of(lane), span)
    and @rooms_of(lane) == with_any(before.rooms_of(lane), span)
}

pub spec fn BoardsInHand.has_lent(self, count: Int) -> Bool {
  0 <= count <= min(@spans.size, @lent.size)
    and every slot in 0..count { @lent[slot] < @spans.size }
}

pub spec fn BoardsInHand.loan(
  self,
  open: OpenBoards,
  lane: Lane,
  least_room: Int,
  repeated: [Span],
  shown: Int,
) -> Loan {
  Loan {
    lane,
    stored: @rooms,
    lent: @lent[..min(open.row_count, @lent.size)],
    open: open.column(lane),
    least_room,
    repeated,
    shown,
  }
}

pub spec fn BoardsInHand.can_lend(self, least_room: Row) -> Bool {
  @is_padded() and @spans.size <= max_rows and every least in least_room { 1 <= least <= too_long }
}

// Whether `room` is a board's own, or else hides a repeat.
spec fn stands_for(
  room: u16,
  rooms: [Row],
  lane: Lane,
  place: Int,
  repeated: [Span],
  shown: Int,
) -> Bool {
  room == cell(rooms, place, lane)
    or (room == hidden and is_repeat(rooms, lane, place, repeated, shown))
}

spec fn is_masked(block: Block, rooms: [Row], number: Int, repeated: [Span], shown: Int) -> Bool {
  every j in 0..block_size {
    every lane in 0..lane_count {
      stands_for(block[j][lane], rooms, lane, number * block_size + j, repeated, shown)
    }
  }
}

// A count may miss some boards, which only hides fewer.
spec fn has_seen(seen: Row, rooms: [Row], span: Span, blocks: Int) -> Bool {
  opaque
  every lane in 0..lane_count {
    seen[lane] <= count_equal(rooms, lane, span, blocks * block_size)
  }
}

proof fn skipping_a_block_is_safe(seen: Row, rooms: [Row], span: Span, blocks: Int) {
  require blocks >= 0
  claim if has_seen(seen, rooms, span, blocks) { has_seen(seen, rooms, span, blocks + 1) }
}

spec fn count_in(block: Block, lane: Lane, span: u16, until: Int) -> Int {
  if 0 < until <= block_size {
    count_in(block, lane, span, until - 1) + Int(block[until - 1][lane] == span)
  } else {
    0
  }
}

spec fn hides_repeats(
  before: Block,
  after: Block,
  span: u16,
  shown: u16,
  seen: Row,
  count: Row,
) -> Bool {
  every lane in 0..lane_count {
    count[lane] <= seen[lane] + count_in(before, lane, span, block_size)
      and every j in 0..block_size {
        after[j][lane]
          == if before[j][lane] == span and seen[lane] >= shown { hidden } else { before[j][lane] }
      }
  }
}

proof fn masked_block_has_fewer(
  block: Block,
  rooms: [Row],
  lane: Lane,
  number: Int,
  span: Span,
  until: Int,
) {
  require number >= 0, 0 <= until <= block_size
  require every j in 0..block_size {
    block[j][lane] == hidden or block[j][lane] == cell(rooms, number * block_size + j, lane)
  }

  claim count_in(block, lane, span, until) >= 0
  claim count_equal(rooms, lane, span, number * block_size) + count_in(block, lane, span, until)
    <= count_equal(rooms, lane, span, number * block_size + until)

  if until > 0 {
    masked_block_has_fewer(block, rooms, lane, number, span, until - 1)
  }
}

proof fn hiding_is_safe(
  before: Block,
  after: Block,
  seen: Row,
  count: Row,
  rooms: [Row],
  number: Int,
  repeated: [Span],
  span: Span,
  shown: u16,
) {
  require number >= 0, repeated.has(span), hides_repeats(before, after, span, shown, seen, count)
  require is_masked(before, rooms, number, repeated, shown), has_seen(seen, rooms, span, number)
  claim is_masked(after, rooms, number, repeated, shown)
    and has_seen(count, rooms, span, number + 1)

  prove every lane in 0..lane_count {
    count[lane] <= count_equal(rooms, lane, span, (number + 1) * block_size)
  } by {
    masked_block_has_fewer(before, rooms, lane, number, span, block_size)
  }

  prove every j in 0..block_size {
    every lane in 0..lane_count {
      stands_for(after[j][lane], rooms, lane, number * block_size + j, repeated, shown)
    }
  } by {
    masked_block_has_fewer(before, rooms, lane, number, span, j)
  }
}

// Whether the first `count` rows are those to lend of the boards before `until`.
spec fn are_lent(
  rows: [Row],
  lent: [u16],
  count: Int,
  rooms: [Row],
  until: Int,
  least_room: Row,
  repeated: [Span],
  shown: Int,
) -> Bool {
  0 <= count <= min(rows.size, lent.size)
    and count <= until
    and (every slot in 0..count {
      slot <= lent[slot] < until
        and (every earlier in 0..slot { lent[earlier] < lent[slot] })
        and any_reaches(rows[slot], least_room)
        and every lane in 0..lane_count {
          stands_for(rows[slot][lane], rooms, lane, lent[slot], repeated, shown)
        }
    })
    and every place in 0..until {
      is_spare(rooms, place, least_room, repeated, shown)
        or any slot in 0..count { lent[slot] == place }
    }
}

spec fn is_spare(rooms: [Row], place: Int, least_room: Row, repeated: [Span], shown: Int) -> Bool {
  every lane in 0..lane_count {
    not rows.reaches(cell(rooms, place, lane), least_room[lane])
      or is_repeat(rooms, lane, place, repeated, shown)
  }
}

// Whether a lane can begin a stint on the open boards.
pub spec fn BoardsInHand.has_opened(
  self,
  open: OpenBoards,
  lane: Lane,
  least_room: Int,
  repeated: [Span],
  shown: Int,
) -> Bool {
  loan = @loan(open, lane, least_room, repeated, shown)
  loan.shows(@rooms_of(lane)) and loan.begun(@rooms_of(lane)) == 0 and every taste: Taste {
    if taste is not :emptiest or repeated.is_empty() { open.is_filled(lane, taste) }
  }
}

proof fn BoardsInHand.lending_opens(
  self,
  open: OpenBoards,
  least_room: Row,
  repeated: [Span],
  shown: Int,
) {
  require @can_lend(least_room),
    are_lent(open.rooms, @lent, open.row_count, @rooms, @rooms.size, least_room, repeated, shown)
  require open.row_count + block_size <= open.rooms.size
  require every slot in open.row_count..open.row_count + block_size {
    every lane in 0..lane_count { open.rooms[slot][lane] == 0 }
  }

  claim @has_lent(open.row_count)
  claim every lane in 0..lane_count {
    if @is_tidy(lane) and @rooms_of(lane).all(room => room <= max_room) {
      @has_opened(open, lane, least_room[lane], repeated, shown)
    }
  }

  prove every slot in 0..open.row_count { slot <= @lent[slot] < @spans.size }
  prove every lane in 0..lane_count {
    if @is_tidy(lane) and @rooms_of(lane).all(room => room <= max_room) {
      @has_opened(open, lane, least_room[lane], repeated, shown)
    }
  } by {
    loan = @loan(open, lane, least_room[lane], repeated, shown)

    prove loan.shows(@rooms_of(lane))
    prove loan.begun(@rooms_of(lane)) == 0
  }
}

// Whether a lane's first `count` open boards have been taken back.
spec fn is_taken_back(
  before: [Row],
  after: [Row],
  lent: [u16],
  open: [Row],
  count: Int,
  lane: Lane,
) -> Bool {
  0 <= count <= lent.size
    and (every slot in 0..count { cell(after, lent[slot], lane) <= cell(open, slot, lane) })
    and every place in 0..before.size {
      room = cell(after, place, lane)
      room == cell(before, place, lane)
        or (room < cell(before, place, lane)
          and any slot in 0..count { lent[slot] == place and room == cell(open, slot, lane) })
    }
}

pub spec fn BoardsInHand.has_taken_back(
  self,
  before: BoardsInHand,
  open: OpenBoards,
  lane: Lane,
) -> Bool {
  @rooms.size == before.rooms.size
    and identical(self, BoardsInHand { ..before, rooms: @rooms })
    and is_taken_back(before.rooms, @rooms, @lent, open.rooms, open.row_count, lane)
}

pub proof fn BoardsInHand.taking_back_ends_loan(
  self,
  before: BoardsInHand,
  open: OpenBoards,
  loan: Loan,
  rooms: [Int],
) {
  require loan == before.loan(open, loan.lane, loan.least_room, loan.repeated, loan.shown),
    loan.shows(rooms)
  require @has_taken_back(before, open, loan.lane),
    before.is_padded(),
    before.is_tidy(loan.lane),
    rooms.size == before.counts[loan.lane]
  claim @is_tidy(loan.lane) and @rooms_of(loan.lane) == rooms
}

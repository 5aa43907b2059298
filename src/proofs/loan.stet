// One lane's boards during a stint, and why the best of those that are lent out is the best of
// all.
import ../problem { Span, max_room }
import ../rows { Lane, Row, cell, hidden }
import ./course { Wish }

// `stored` has the rooms as they were when the stint began, and `open` has the room of each board
// in `lent` now.
pub spec data Loan {
  lane: Lane,
  stored: List<Row>,
  lent: List<u16>,
  open: List<Int>,
  least_room: Int,
  repeated: List<Span>,
  shown: Int,
}

// A board that a lane doesn't have yet has no span and no room.
pub spec fn or_zero(values: [Int], place: Int) -> Int {
  if 0 <= place < values.size { values[place] } else { 0 }
}

pub spec fn count_equal(rooms: [Row], lane: Lane, room: Int, until: Int) -> Int {
  range_list(0, until).count(place => cell(rooms, place, lane) == room)
}

pub spec fn is_among(spans: [Span], room: Int) -> Bool {
  any span in spans { span == room }
}

// Whether at least `shown` earlier boards have the same room, which is one of `repeated`.
pub spec fn is_repeat(rooms: [Row], lane: Lane, place: Int, repeated: [Span], shown: Int) -> Bool {
  opaque

  claim not result or not repeated.is_empty()

  room = cell(rooms, place, lane)
  is_among(repeated, room) and count_equal(rooms, lane, room, place) >= shown
}

spec fn Loan.can_ignore(self, rooms: [Int], place: Int) -> Bool {
  room = cell(@stored, place, @lane)
  room == or_zero(rooms, place)
    and (room < @least_room or is_repeat(@stored, @lane, place, @repeated, @shown))
}

pub spec fn is_rising(places: [u16]) -> Bool {
  every later, place in places {
    every earlier in 0..later { places[earlier] < place }
  }
}

// Whether the open boards are right about these rooms, and leave out none that matters.
pub spec fn Loan.shows(self, rooms: [Int]) -> Bool {
  opaque
  @lent.size == @open.size
    and is_rising(@lent)
    and (every place, room in rooms {
      0 <= room <= cell(@stored, place, @lane) <= max_room
        and (@can_ignore(rooms, place) or any each in @lent { each == place })
    })
    and every slot, room in @open {
      room == or_zero(rooms, @lent[slot]) or (room == hidden and @can_ignore(rooms, @lent[slot]))
    }
}

spec fn Loan.is_begun(self, rooms: [Int], place: Int) -> Bool {
  is_among(@repeated, cell(@stored, place, @lane))
    and or_zero(rooms, place) != cell(@stored, place, @lane)
}

// How many of the repeated boards have been cut in this stint.
pub spec fn Loan.begun(self, rooms: [Int]) -> Int {
  opaque
  range_list(0, rooms.size).count(place => @is_begun(rooms, place))
}

// While few boards are begun, a repeat still has an equal before it.
proof fn Loan.repeat_has_an_equal(self, rooms: [Int], place: Int) {
  spec room = cell(@stored, place, @lane)

  require 0 <= place < rooms.size,
    is_repeat(@stored, @lane, place, @repeated, @shown),
    @begun(rooms) < @shown

  claim any earlier in 0..place { rooms[earlier] == room }

  if every earlier in 0..place { rooms[earlier] != room } {
    prove count_equal(@stored, @lane, room, place)
      <= range_list(0, place).count(earlier => @is_begun(rooms, earlier))
  }
}

pub proof fn Loan.best_is_open(self, rooms: [Int], wish: Wish) {
  require @shows(rooms), @begun(rooms) < @shown, wish.size >= @least_room
  claim if every room in @open { not wish.fits(room) } {
    every room in rooms { room < wish.size }
  }

  claim every slot in 0..@lent.size {
    if wish.prefers(@open, slot) {
      wish.prefers(rooms, @lent[slot]) and rooms[@lent[slot]] == @open[slot]
    }
  }

  unfold @shows(rooms)
  if wish.best_of(rooms) is some(best) {
    if is_repeat(@stored, @lane, best, @repeated, @shown) { @repeat_has_an_equal(rooms, best) }
  }
}

pub proof fn Loan.survives_a_cut(self, rooms: [Int], slot: Int, size: Span) {
  spec rest = @open[slot] - size
  spec next = Loan { ..self, open: @open.with_item_at(slot, rest) }
  spec left = rooms.with_item_at(@lent[slot], rest)

  require @shows(rooms), 0 <= slot < @open.size == @lent.size, @lent[slot] < rooms.size
  require size <= @open[slot] <= max_room

  claim next.shows(left)
  claim next.begun(left) <= @begun(rooms) + Int(is_among(@repeated, @open[slot]))
}

pub spec fn with_any(values: [Int], added: Int) -> [Int] {
  if added == 0 { values } else { values + [added] }
}

// Row `place` is added and lent, with a board of `span` for this lane, or none if that's 0.
pub proof fn Loan.survives_a_new_row(self, rooms: [Int], stored: [Row], place: u16, span: Int) {
  spec next = Loan { ..self, stored, lent: @lent + [place], open: @open + [span] }
  spec grown = with_any(rooms, span)

  require @shows(rooms),
    0 <= span <= max_room,
    rooms.size <= place,
    span == 0 or rooms.size == place
  require every each in @lent { each < place }
  require cell(stored, place, @lane) == span,
    every earlier in 0..place {
      cell(stored, earlier, @lane) == cell(@stored, earlier, @lane)
    }

  claim next.shows(grown) and next.begun(grown) == @begun(rooms)

  prove every earlier in 0..place {
    next.can_ignore(grown, earlier) == @can_ignore(rooms, earlier)
  }

  count_same(
    range_list(0, rooms.size),
    each => next.is_begun(grown, each),
    each => @is_begun(rooms, each),
  )
}

// The room that's left on every lane's boards, and the scans that choose each lane's fit.
//
// Each kind of fit has a scan of its own, which only finds the least rank in each block. That takes
// as little as two instructions a row. A last pass then picks out, by masks, each lane's first
// block that has the winning rank. A scan skips the blocks where no lane could have its kind of
// fit.
import hint
import ./preferences { Taste, tolerance_limit }
import ./problem { Span }
import ./rows { Block, Lane, Mask, Row, block_size, empty_block, lane_count, lanes_where, row_of }

// Every room is less than this, and a difference of two that wraps is at least this.
pub const too_long: u16 = 0x8000

const no_rank: Row = [0xffff; lane_count]

// A block's least rank in each scan, or `no_rank` if the scan skips it.
type Ranks { tightest: Row = no_rank, aimed: Row = no_rank, roomy: Row = no_rank }

// Lanes buy boards at different times. One that a lane doesn't have yet has no room.
pub type OpenBoards {
  pub readonly rooms: List<Row> = [],
  ranks: List<Ranks> = [],

  // The blocks that each scan visits, in order. The first list includes the others.
  open_blocks: List<u16> = [],
  aimed_blocks: List<u16> = [],
  roomy_blocks: List<u16> = [],
}

pub fn OpenBoards.new() -> OpenBoards { OpenBoards {} }

// Gives each lane whose span isn't 0 a board at `place`.
pub inline fn OpenBoards.add(edit self, place: Size, spans: Row) {
  block = place / block_size
  if block == @ranks.size {
    @rooms.extend(empty_block)
    @ranks.push(Ranks {})
  }

  edit row = @rooms[place]
  for lane in 0..lane_count { row[lane] |= spans[lane] }

  include(edit @open_blocks, u16(block))
  include(edit @aimed_blocks, u16(block))
  include(edit @roomy_blocks, u16(block))
}

fn include(edit blocks: List<u16>, block: u16) {
  if blocks.last() == block { return }
  at = blocks.partition_point(other => other < block)
  if blocks.get(at) != block { blocks.insert(at, block) }
}

// The least room that each lane could use for any fit, for an aimed one and for a roomy one.
pub data Needs { open: Row, aimed: Row, roomy: Row }

// Chooses the blocks to scan from now on. Rooms only shrink, so the choice lasts as long as
// `needs`.
//
// The first of several equal boards always wins. So of the boards whose room is one of `repeated`,
// all but the first `kept` are ignored, and the caller has to call again once it has cut that many.
pub inline fn OpenBoards.shortlist(edit self, needs: Needs, repeated: [Span], kept: u16) {
  require repeated.size <= max_repeated

  @open_blocks.clear()
  @aimed_blocks.clear()
  @roomy_blocks.clear()
  var counts: [Row; max_repeated] = [[0; lane_count]; max_repeated]
  for number in 0..@ranks.size {
    block = block_at(@rooms, number)
    var most = most_room(block)
    if repeated.first() is some(shortest) and lanes_where(lane => most[lane] >= shortest) != 0 {
      var visible = copy block
      for at, span in repeated { hide_repeats(edit visible, span, kept, edit counts[at]) }
      most = most_room(visible)
    }

    if lanes_where(lane => most[lane] >= needs.open[lane]) == 0 { continue }
    @ranks[number] = Ranks {}
    @open_blocks.push(u16(number))
    if lanes_where(lane => most[lane] >= needs.aimed[lane]) != 0 { @aimed_blocks.push(u16(number)) }
    if lanes_where(lane => most[lane] >= needs.roomy[lane]) != 0 { @roomy_blocks.push(u16(number)) }
  }
}

pub const max_repeated = 8

inline fn hide_repeats(edit block: Block, span: u16, kept: u16, edit count: Row) {
  var seen = count
  shown = row_of(lane => if seen[lane] < kept { span } else { 0 })
  for j in 0..block_size {
    row = block[j]
    seen = row_of(lane => if row[lane] == span { seen[lane] +% 1 } else { seen[lane] })
    block[j] = row_of(lane => if row[lane] == span { shown[lane] } else { row[lane] })
  }

  count = seen
}

inline fn most_room(block: Block) -> Row {
  var most = block[0]
  for j in 1..block_size { most = row_of(lane => max(most[lane], block[j][lane])) }
  most
}

// What the lanes want at one step.
pub data Wishes { size: Span, tolerance: Row, roomy: Row, aim: Row, mixer: Row }

// Each lane's best board, and its room. The room is 0 if the run fits on no board.
pub data Fits { place: Row, room: Row }

// `taste` is one that all lanes share, or else :scattered, whose scan suits any mixer. The caller
// can often tell that no lane has a snug fit, which saves a scan. Only `live` lanes' fits count.
pub inline fn OpenBoards.choose(
  edit self,
  wishes: Wishes,
  taste: Taste,
  live: Mask,
  may_be_snug: Bool,
) -> Fits {
  size: Row = [wishes.size; lane_count]
  target = row_of(lane => size[lane] +% wishes.aim[lane])
  past_aim = scan(@rooms, @aimed_blocks, (number, block) => {
    @ranks[number].aimed = least_past(block, target)
    @ranks[number].aimed
  })

  roomy = match taste {
    :fullest => @scan_fullest(wishes)
    :emptiest => @scan_emptiest(wishes)
    :scattered => @scan_scattered(wishes)
  }

  // A room that's short of a target wraps to more than this, but maybe not to more than
  // always_snug.
  slack = row_of(lane => min(wishes.tolerance[lane], tolerance_limit))
  lacking = lanes_where(lane => (past_aim[lane] > slack[lane]) & (roomy.limit[lane] == 0))

  // The best snug fit and the best awkward one are both the tightest.
  var rest = no_rank
  if may_be_snug or lacking & live != 0 {
    rest = scan(@rooms, @open_blocks, (number, block) => {
      @ranks[number].tightest = least_past(block, size)
      @ranks[number].tightest
    })
  }

  var limits = Ranks {}, wanted = copy roomy
  for lane in 0..lane_count {
    is_snug = rest[lane] <= wishes.tolerance[lane]
    has_aimed = past_aim[lane] <= slack[lane]
    is_aimed = has_aimed & (not is_snug)
    is_roomy = (roomy.limit[lane] != 0) & (not has_aimed) & (not is_snug)
    is_tightest = (rest[lane] < too_long) & (not is_aimed) & (not is_roomy)
    limits.tightest[lane] = if is_tightest { rest[lane] +% 1 } else { 0 }
    limits.aimed[lane] = if is_aimed { past_aim[lane] +% 1 } else { 0 }
    limits.roomy[lane] = if is_roomy { roomy.limit[lane] } else { 0 }

    from = if is_aimed { target[lane] } else { size[lane] }
    wanted.floor[lane] = if is_roomy { roomy.floor[lane] } else { 0 }
    wanted.mixer[lane] = if is_roomy { roomy.mixer[lane] } else { 1 }
    wanted.base[lane] = if is_roomy { roomy.base[lane] } else { from }
    wanted.limit[lane] = limits.tightest[lane] | limits.aimed[lane] | limits.roomy[lane]
  }

  @first_wanted(limits, wanted, taste)
}

// The rooms that tie for best are those from `floor` up for which `room * mixer - base < limit`,
// modulo 2^16. The blocks that have one are those whose rank is below `limit`. It's 0 if none has.
type Ties { floor: Row = [0; lane_count], mixer: Row = [1; lane_count], base: Row, limit: Row }

// The least room that makes a roomy fit.
inline fn Wishes.floor(self) -> Row { row_of(lane => min(@size +% @roomy[lane], too_long)) }

// In all three tastes, ranks tie if they differ only in their last two bits.
inline fn OpenBoards.scan_fullest(edit self, wishes: Wishes) -> Ties {
  floor = wishes.floor()
  past = scan(@rooms, @roomy_blocks, (number, block) => {
    @ranks[number].roomy = least_past(block, floor)
    @ranks[number].roomy
  })

  limit = row_of(lane => {
    last_tie = (past[lane] +% wishes.roomy[lane]) | 3
    if past[lane] < too_long { last_tie -% wishes.roomy[lane] +% 1 } else { 0 }
  })

  Ties { base: floor, limit }
}

inline fn OpenBoards.scan_emptiest(edit self, wishes: Wishes) -> Ties {
  flipped = scan(@rooms, @roomy_blocks, (number, block) => {
    most = most_room(block)
    @ranks[number].roomy = row_of(lane => ~most[lane])
    @ranks[number].roomy
  })

  floor = wishes.floor()
  size = u16(wishes.size)
  least_tie = row_of(lane => max(size -% ((size -% ~flipped[lane]) | 3), floor[lane]))
  limit = row_of(lane => if ~flipped[lane] >= floor[lane] { ~least_tie[lane] +% 1 } else { 0 })
  Ties { base: least_tie, limit }
}

// A mixed rest is never 0, so 1 is taken off it, which leaves the highest rank free for `no_rank`.
inline fn OpenBoards.scan_scattered(edit self, wishes: Wishes) -> Ties {
  floor = wishes.floor()
  base = row_of(lane => wishes.size *% wishes.mixer[lane] +% 1)
  best = scan(@rooms, @roomy_blocks, (number, block) => {
    @ranks[number].roomy = least_mixed(block, floor, wishes.mixer, base)
    @ranks[number].roomy
  })

  limit = row_of(lane => if best[lane] != no_rank[lane] { (best[lane] +% 1) | 3 } else { 0 })
  Ties { floor, mixer: wishes.mixer, base, limit }
}

inline fn scan(rooms: [Row], numbers: [u16], least_rank: fn(u16, Block) -> Row) -> Row {
  var best = no_rank
  for number in numbers {
    least = least_rank(number, block_at(rooms, number))
    best = row_of(lane => min(best[lane], least[lane]))
  }

  best
}

// Ranks rooms by how far they are past `from`. One that falls short wraps, and so ranks last.
inline fn least_past(block: Block, from: Row) -> Row {
  var least = row_of(lane => block[0][lane] -% from[lane])
  for j in 1..block_size {
    least = row_of(lane => min(least[lane], block[j][lane] -% from[lane]))
  }

  least
}

inline fn least_mixed(block: Block, floor: Row, mixer: Row, base: Row) -> Row {
  var least = no_rank
  for j in 0..block_size {
    least = row_of(lane => {
      room = block[j][lane]
      lower = min(least[lane], room *% mixer[lane] -% base[lane])
      if room >= floor[lane] { lower } else { least[lane] }
    })
  }

  least
}

inline fn OpenBoards.first_wanted(self, limits: Ranks, wanted: Ties, taste: Taste) -> Fits {
  var chosen = empty_block, numbers: Row = [0; lane_count]
  for number in reverse @open_blocks {
    ranks = @ranks[number]
    block = block_at(@rooms, number)
    for lane in 0..lane_count {
      wins = (ranks.tightest[lane] < limits.tightest[lane])
        | (ranks.aimed[lane] < limits.aimed[lane])
        | (ranks.roomy[lane] < limits.roomy[lane])
      numbers[lane] = if wins { number } else { numbers[lane] }
      for j in 0..block_size {
        room = block[j][lane]
        chosen[j][lane] = if wins { room } else { chosen[j][lane] }
      }
    }
  }

  var fits = Fits { place: [0; lane_count], room: [0; lane_count] }
  for back in 0..block_size {
    j = block_size - 1 - back
    for lane in 0..lane_count {
      room = chosen[j][lane]
      is_wanted = if taste is :scattered {
        (room >= wanted.floor[lane])
          & (room *% wanted.mixer[lane] -% wanted.base[lane] < wanted.limit[lane])
      } else {
        room -% wanted.base[lane] < wanted.limit[lane]
      }

      fits.place[lane] = if is_wanted { u16(j) } else { fits.place[lane] }
      fits.room[lane] = if is_wanted { room } else { fits.room[lane] }
    }
  }

  Fits { place: row_of(lane => numbers[lane] *% block_size +% fits.place[lane]), room: fits.room }
}

pub inline fn OpenBoards.set_rooms(edit self, places: Row, rooms: Row) {
  scatter(edit @rooms, places, rooms)
}

// Inlined, this would extract each lane from a vector, which is slower than loading it.
fn scatter(edit rows: [Row], places: Row, values: Row) {
  hint.no_inline()
  for lane in 0..lane_count { rows[places[lane]][lane] = values[lane] }
}

inline fn block_at(rooms: [Row], number: Size) -> Block {
  first = number * block_size
  rows = rooms[first..first + block_size]
  var block = empty_block
  for j in 0..block_size { block[j] = rows[j] }
  block
}

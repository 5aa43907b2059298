// The room that's left on every lane's open boards, and the scans that choose each lane's fit.
//
// Each kind of fit has a scan of its own, which only finds the least rank in each block. That takes
// as little as two instructions a row. A last pass then picks out, by masks, each lane's first
// block that has the winning rank. A scan skips the blocks where no lane could have its kind of
// fit.
import hint
import cpu/simd512
import ./preferences { Taste, tolerance_limit }
import ./problem { Span }
import ./rows {
  Block, Mask, Row, any_lane, block_at, block_size, empty_block, lane_count, lanes_where, most_of,
  row_of,
}

// Every room is less than this, and a difference of two that wraps is at least this.
pub const too_long: u16 = 0x8000

const no_rank: Row = [0xffff; lane_count]

// A block's least rank in each scan, or `no_rank` if the scan skips it.
type Ranks { tightest: Row = no_rank, aimed: Row = no_rank, roomy: Row = no_rank }

pub type OpenBoards {
  // The first `row_count` rows are boards, and the rest of their last block has no room.
  pub readonly rooms: List<Row> = [],
  pub readonly row_count: Size = 0,

  ranks: List<Ranks> = [],  // one for each block
  aimed_blocks: List<u16> = [],
  roomy_blocks: List<u16> = [],
}

pub fn OpenBoards.new() -> OpenBoards { OpenBoards {} }

// Replaces the boards. `fill` writes at most `max_rows` rows, and returns how many of them count.
pub inline fn OpenBoards.refill(edit self, max_rows: Size, fill: fn(edit [Row]) -> Size) {
  @rooms.grow_to(max_rows + block_size, [0; lane_count])
  @row_count = fill(edit @rooms)
  for j in 0..block_size { @rooms[@row_count + j] = [0; lane_count] }
}

// Lists the blocks where a lane has at least the room that an aimed fit takes, or a roomy one.
// Rooms only shrink, so no other block will have such a fit.
pub simd fn OpenBoards.list_blocks(edit self, least_aimed: Row, least_roomy: Row) {
  simd512.enable()
  @ranks.clear()
  @aimed_blocks.clear()
  @roomy_blocks.clear()
  for number in 0..@row_count.ceil_div(block_size) {
    most = most_of(block_at(@rooms, number))
    @ranks.push(Ranks {})
    if any_lane(lane => most[lane] >= least_aimed[lane]) { @aimed_blocks.push(u16(number)) }
    if any_lane(lane => most[lane] >= least_roomy[lane]) { @roomy_blocks.push(u16(number)) }
  }
}

pub inline fn OpenBoards.push(edit self, rooms: Row) {
  number = u16(@row_count / block_size)
  if number == @ranks.size {
    @ranks.push(Ranks {})
    @rooms.grow_to(@row_count + block_size, [0; lane_count])
    for j in 0..block_size { @rooms[@row_count + j] = [0; lane_count] }
  }

  @rooms[@row_count] = rooms
  @row_count += 1
  if @aimed_blocks.last() != number { @aimed_blocks.push(number) }
  if @roomy_blocks.last() != number { @roomy_blocks.push(number) }
}

// What the lanes want at one step.
pub data Wishes { size: Span, tolerance: Row, roomy: Row, aim: Row, mixer: Row }

// The row of each lane's best board, and its room. The room is 0 if the run fits on no board.
pub data Fits { slot: Row, room: Row }

// `taste` is one that all lanes share, or else :scattered, whose scan suits any mixer. The caller
// can often tell that no lane has a snug fit, which saves a scan. Only `live` lanes' fits count.
pub inline fn OpenBoards.choose(
  edit self,
  wishes: Wishes,
  taste: Taste,
  live: Mask,
  may_be_snug: Bool,
) -> Fits {
  size: Row = [wishes.size; lane_count]
  target = row_of(lane => size[lane] +% wishes.aim[lane])
  past_aim = scan(@rooms, @aimed_blocks, (number, block) => {
    @ranks[number].aimed = least_past(block, target)
    @ranks[number].aimed
  })

  roomy = match taste {
    :fullest => @scan_fullest(wishes)
    :emptiest => @scan_emptiest(wishes)
    :scattered => @scan_scattered(wishes)
  }

  // A room that's short of a target wraps to more than this, but maybe not to more than
  // always_snug.
  slack = row_of(lane => min(wishes.tolerance[lane], tolerance_limit))
  lacking = lanes_where(lane => (past_aim[lane] > slack[lane]) & (roomy.limit[lane] == 0))

  // The best snug fit and the best awkward one are both the tightest.
  var rest = no_rank
  if may_be_snug or lacking & live != 0 {
    for number in 0..@ranks.size {
      least = least_past(block_at(@rooms, number), size)
      @ranks[number].tightest = least
      rest = row_of(lane => min(rest[lane], least[lane]))
    }
  }

  var limits = Ranks {}, wanted = copy roomy
  for lane in 0..lane_count {
    is_snug = rest[lane] <= wishes.tolerance[lane]
    has_aimed = past_aim[lane] <= slack[lane]
    is_aimed = has_aimed & (not is_snug)
    is_roomy = (roomy.limit[lane] != 0) & (not has_aimed) & (not is_snug)
    is_tightest = (rest[lane] < too_long) & (not is_aimed) & (not is_roomy)
    limits.tightest[lane] = if is_tightest { rest[lane] +% 1 } else { 0 }
    limits.aimed[lane] = if is_aimed { past_aim[lane] +% 1 } else { 0 }
    limits.roomy[lane] = if is_roomy { roomy.limit[lane] } else { 0 }

    from = if is_aimed { target[lane] } else { size[lane] }
    wanted.floor[lane] = if is_roomy { roomy.floor[lane] } else { 0 }
    wanted.mixer[lane] = if is_roomy { roomy.mixer[lane] } else { 1 }
    wanted.base[lane] = if is_roomy { roomy.base[lane] } else { from }
    wanted.limit[lane] = limits.tightest[lane] | limits.aimed[lane] | limits.roomy[lane]
  }

  @first_wanted(limits, wanted, taste)
}

// The rooms that tie for best are those from `floor` up for which `room * mixer - base < limit`,
// modulo 2^16. The blocks that have one are those whose rank is below `limit`. It's 0 if none has.
type Ties { floor: Row = [0; lane_count], mixer: Row = [1; lane_count], base: Row, limit: Row }

// The least room that makes a roomy fit.
inline fn Wishes.floor(self) -> Row { row_of(lane => min(@size +% @roomy[lane], too_long)) }

// In all three tastes, ranks tie if they differ only in their last two bits.
inline fn OpenBoards.scan_fullest(edit self, wishes: Wishes) -> Ties {
  floor = wishes.floor()
  past = scan(@rooms, @roomy_blocks, (number, block) => {
    @ranks[number].roomy = least_past(block, floor)
    @ranks[number].roomy
  })

  limit = row_of(lane => {
    last_tie = (past[lane] +% wishes.roomy[lane]) | 3
    if past[lane] < too_long { last_tie -% wishes.roomy[lane] +% 1 } else { 0 }
  })

  Ties { base: floor, limit }
}

inline fn OpenBoards.scan_emptiest(edit self, wishes: Wishes) -> Ties {
  flipped = scan(@rooms, @roomy_blocks, (number, block) => {
    most = most_of(block)
    @ranks[number].roomy = row_of(lane => ~most[lane])
    @ranks[number].roomy
  })

  floor = wishes.floor()
  size = u16(wishes.size)
  least_tie = row_of(lane => max(size -% ((size -% ~flipped[lane]) | 3), floor[lane]))
  limit = row_of(lane => if ~flipped[lane] >= floor[lane] { ~least_tie[lane] +% 1 } else { 0 })
  Ties { base: least_tie, limit }
}

// A mixed rest is never 0, so 1 is taken off it, which leaves the highest rank free for `no_rank`.
inline fn OpenBoards.scan_scattered(edit self, wishes: Wishes) -> Ties {
  floor = wishes.floor()
  base = row_of(lane => wishes.size *% wishes.mixer[lane] +% 1)
  best = scan(@rooms, @roomy_blocks, (number, block) => {
    @ranks[number].roomy = least_mixed(block, floor, wishes.mixer, base)
    @ranks[number].roomy
  })

  limit = row_of(lane => if best[lane] != no_rank[lane] { (best[lane] +% 1) | 3 } else { 0 })
  Ties { floor, mixer: wishes.mixer, base, limit }
}

inline fn scan(rooms: [Row], numbers: [u16], least_rank: fn(u16, Block) -> Row) -> Row {
  var best = no_rank
  for number in numbers {
    least = least_rank(number, block_at(rooms, number))
    best = row_of(lane => min(best[lane], least[lane]))
  }

  best
}

// Ranks rooms by how far they are past `from`. One that falls short wraps, and so ranks last.
inline fn least_past(block: Block, from: Row) -> Row {
  var least = row_of(lane => block[0][lane] -% from[lane])
  for j in 1..block_size {
    least = row_of(lane => min(least[lane], block[j][lane] -% from[lane]))
  }

  least
}

inline fn least_mixed(block: Block, floor: Row, mixer: Row, base: Row) -> Row {
  var least = no_rank
  for j in 0..block_size {
    least = row_of(lane => {
      room = block[j][lane]
      lower = min(least[lane], room *% mixer[lane] -% base[lane])
      if room >= floor[lane] { lower } else { least[lane] }
    })
  }

  least
}

inline fn OpenBoards.first_wanted(self, limits: Ranks, wanted: Ties, taste: Taste) -> Fits {
  var chosen = empty_block, first_rows: Row = [0; lane_count]
  for number, ranks in reverse @ranks {
    block = block_at(@rooms, number)
    for lane in 0..lane_count {
      wins = (ranks.tightest[lane] < limits.tightest[lane])
        | (ranks.aimed[lane] < limits.aimed[lane])
        | (ranks.roomy[lane] < limits.roomy[lane])
      first_rows[lane] = if wins { 0 } else { first_rows[lane] +% block_size }
      for j in 0..block_size {
        room = block[j][lane]
        chosen[j][lane] = if wins { room } else { chosen[j][lane] }
      }
    }
  }

  var fits = Fits { slot: [0; lane_count], room: [0; lane_count] }
  for back in 0..block_size {
    j = block_size - 1 - back
    for lane in 0..lane_count {
      room = chosen[j][lane]
      is_wanted = if taste is :scattered {
        (room >= wanted.floor[lane])
          & (room *% wanted.mixer[lane] -% wanted.base[lane] < wanted.limit[lane])
      } else {
        room -% wanted.base[lane] < wanted.limit[lane]
      }

      fits.slot[lane] = if is_wanted { first_rows[lane] +% u16(j) } else { fits.slot[lane] }
      fits.room[lane] = if is_wanted { room } else { fits.room[lane] }
    }
  }

  fits
}

pub inline fn OpenBoards.set_rooms(edit self, places: Row, rooms: Row) {
  scatter(edit @rooms, places, rooms)
}

// Inlined, this would extract each lane from a vector, which is slower than loading it.
fn scatter(edit rows: [Row], places: Row, values: Row) {
  hint.no_inline()
  for lane in 0..lane_count { rows[places[lane]][lane] = values[lane] }
}

// The room that's left on every lane's open boards, and the scan that chooses each lane's fit.
//
// The scan only finds each block's least rank for each kind of fit, which takes as little as two
// instructions a row. A second pass picks out, by masks, each lane's first block with the winning
// rank, and the board is then found among those few rows.
part proofs/blocks, proofs/scan, proofs/ties

import ./job
import ./preferences { Taste, tolerance_limit }
import ./problem { Span, max_room }
import ./proofs/course { Wish }
import ./rows {
  Block, Lane, Mask, Row, any_reaches, block_at, block_size, cell, column, empty_block, has_lane,
  is_block, is_most, lane_count, lanes_where, most_of, reaches, row_of,
}

// Every room is less than this, and a difference of two that wraps is at least this.
pub const too_long: u16 = 0x7fff

// A lane has at most a board for each leftover and each run, and this is a whole number of blocks.
pub const max_rows = 2 * job.max_count + block_size

const no_rank: Row = [0xffff; lane_count]

// The best snug fit and the best awkward one are both the tightest.
type Kind = tightest | aimed | roomy

// The least rank for each kind of fit.
type Ranks { tightest: Row = no_rank, aimed: Row = no_rank, roomy: Row = no_rank }

pub type OpenBoards {
  // The first `row_count` rows are boards, and the rest of their last block has no room.
  pub readonly rooms: List<Row> = [],
  pub readonly row_count: Size = 0,

  ranks: List<Ranks> = [],  // one for each block

  // Each block is in one of these, by whether any lane may have a roomy fit in it.
  roomy_blocks: List<u16> = [],
  tight_blocks: List<u16> = [],

  // For a taste for the emptiest board, roomy ranks don't depend on the run. So they're kept up to
  // date as boards are cut, and this is the least of them.
  emptiest: Row = no_rank,

  // The least room that could be roomy, when the blocks were listed.
  pub readonly floor: ProofOnly<Row> = proof_only([0; lane_count]),
}

pub fn OpenBoards.new(expected_rows: Size) -> OpenBoards {
  var open = OpenBoards {}
  open.rooms.reserve(expected_rows + block_size)
  open.ranks.reserve(expected_rows / block_size)
  open
}

pub fn OpenBoards.clear(edit self) {
  @row_count = 0
  @ranks.clear()
  @tight_blocks.clear()
  @roomy_blocks.clear()
}

// Replaces the boards. `fill` writes at most `row_limit` rows, and returns how many of them count.
pub inline fn OpenBoards.refill(edit self, row_limit: Size, fill: fn(edit [Row]) -> Size) {
  @rooms.grow_to(row_limit + block_size, [0; lane_count])
  @row_count = fill(edit @rooms)
  for j in 0..block_size { @rooms[@row_count + j] = [0; lane_count] }
}

// Rooms only shrink, so a block with none of `floor` or more will never have a roomy fit.
pub simd fn OpenBoards.list_blocks(edit self, floor: Row, taste: Taste) {
  proved require @row_count <= max_rows, @row_count + block_size <= @rooms.size
  claim never panics
  claim @is_listed()
  claim @rooms == old @rooms and @row_count == old @row_count and @floor == floor
  claim every lane in 0..lane_count {
    if @row_count <= max_rows and (old self).is_filled(lane, taste) { @is_ready(lane, taste) }
  }

  @floor = proof_only(floor)
  @emptiest = no_rank
  @ranks.clear()
  @tight_blocks.clear()
  @roomy_blocks.clear()
  for number in 0..@row_count.ceil_div(block_size) {
    invariant @ranks.size == number and @lists_every_block()
    invariant every lane in 0..lane_count {
      if (old self).is_filled(lane, taste) { @knows_roomy(lane, taste) }
    }

    most = most_in(@rooms, number)
    @ranks.push(Ranks {})
    if taste is :emptiest { note(flip(most), edit @ranks[number].roomy, edit @emptiest) }
    if any_reaches(most, floor) {
      @roomy_blocks.push(u16(number))
    } else {
      @tight_blocks.push(u16(number))
    }
  }
}

pub inline fn OpenBoards.push(edit self, rooms: Row, taste: Taste) {
  proved require @is_listed(), @row_count < max_rows
  claim never panics
  claim @is_listed()
  claim @row_count == old @row_count + 1 and @floor == old @floor
  claim every lane in 0..lane_count {
    if (old self).is_ready(lane, taste) and rooms[lane] <= max_room and @row_count <= max_rows {
      @is_ready(lane, taste) and @column(lane) == (old self).column(lane) + [Int(rooms[lane])]
    }
  }

  number = u16(@row_count / block_size)
  if number == @ranks.size {
    @ranks.push(Ranks {})
    @rooms.grow_to(@row_count + block_size, [0; lane_count])
    for j in 0..block_size { @rooms[@row_count + j] = [0; lane_count] }
  }

  @rooms[@row_count] = rooms
  @row_count += 1
  prove every lane in 0..lane_count {
    every slot in 0..old @row_count { cell(@rooms, slot, lane) == cell(old @rooms, slot, lane) }
  }

  prove every lane in 0..lane_count {
    every earlier in 0..number {
      block_least(:flipped, @rooms, lane, earlier)
        == block_least(:flipped, old @rooms, lane, earlier)
    }
  } by {
    block_least_stays(:flipped, old @rooms, @rooms, lane, earlier)
  }

  prove every lane in 0..lane_count {
    if (old self).is_ready(lane, taste) and rooms[lane] <= max_room {
      @is_filled(lane, taste)
        and (old self).is_listed()
        and (old self).knows_roomy(lane, taste)
        and (number == old @ranks.size
          or block_least(:flipped, @rooms, lane, number)
            <= block_least(:flipped, old @rooms, lane, number))
    }
  } by {
    unfold (old self).is_ready(lane, taste)
  }

  if taste is :emptiest {
    note(flip(most_in(@rooms, number)), edit @ranks[number].roomy, edit @emptiest)
  }

  if @tight_blocks.last() == number { _ = @tight_blocks.pop() }
  if @roomy_blocks.last() != number { @roomy_blocks.push(number) }
}

// What the lanes want at one step.
pub data Wishes { size: Span, tolerance: Row, roomy: Row, aim: Row, mixer: Row }

// The row of each lane's best board, and its room. The room is 0 if the run fits on no board.
// `rival` is the most room on the other boards of its block.
pub data Fits { slot: Row, room: Row, rival: Row = [0; lane_count] }

// `taste` is one that all lanes share, or else :scattered, whose scan suits any mixer. The caller
// can often tell that no lane has a snug fit, which saves a scan. Only `live` lanes' fits count.
pub inline fn OpenBoards.choose(
  edit self,
  wishes: Wishes,
  taste: Taste,
  live: Mask,
  may_be_snug: Bool,
) -> Fits {
  proved require @is_listed(), every lane in 0..lane_count { can_serve(taste, wishes.of(lane)) }
  claim never panics
  claim @is_listed() and @has_slots(result.slot)
  claim @rooms == old @rooms and @row_count == old @row_count and @floor == old @floor
  claim every lane in 0..lane_count {
    if (old self).can_choose(wishes, taste, live, may_be_snug, lane) {
      @is_ready(lane, taste) and @is_best(result, wishes.of(lane), lane, taste)
    }
  }

  scales = Scales.new(wishes)
  var best = if may_be_snug { @scan(scales, taste, true) } else { @scan(scales, taste, false) }
  roomy = roomy_ties(best.roomy, scales, taste)

  // A room that's short of a target wraps to more than this, though not to more than always_snug.
  slack = row_of(lane => min(wishes.tolerance[lane], tolerance_limit))
  lacking = lanes_where(lane => (best.aimed[lane] > slack[lane]) & (roomy.limit[lane] == 0))
  prove every lane in 0..lane_count {
    if has_lane(live, lane) and lacking & live == 0 {
      best.aimed[lane] <= slack[lane] or roomy.limit[lane] != 0
    }
  }

  if not may_be_snug and lacking & live != 0 { @scan_tightest(scales, taste, edit best) }

  (limits, wanted) = winning_ties(wishes, scales, slack, best, roomy)
  spec choices = range_list(0, lane_count)
    .map(lane => Choice { lane, wish: wishes.of(lane), taste, scales, best, roomy, limits, wanted })
  prove every lane in 0..lane_count {
    if (old self).can_choose(wishes, taste, live, may_be_snug, lane) {
      @is_ready(lane, taste)
        and @leads_to(choices[lane])
        and @winners_are_wanted(limits, wanted, taste, lane)
    }
  } by {
    @stays_ready(old self, lane, taste)
    prove scales.is_for(lane, wishes.of(lane))
    prove choices[lane].is_made_right()
    @choice_wants_winners(choices[lane])
  }

  prove every lane in 0..lane_count { not wanted.has(lane, 0, taste) } by {
    choices[lane].never_wants_no_room()
  }

  fits = @first_wanted(limits, wanted, taste)
  prove every lane in 0..lane_count {
    if (old self).can_choose(wishes, taste, live, may_be_snug, lane) {
      @is_best(fits, wishes.of(lane), lane, taste)
    }
  } by {
    @first_wanted_is_best(choices[lane], fits)
  }

  fits
}

// Returns the ranks that a winning block is below, and the rooms that tie for best.
inline fn winning_ties(
  wishes: Wishes,
  scales: Scales,
  slack: Row,
  best: Ranks,
  roomy: Ties,
) -> (Ranks, Ties) {
  proved require every lane in 0..lane_count {
    slack[lane] == min(wishes.tolerance[lane], tolerance_limit)
  }

  claim every lane in 0..lane_count {
    follow_winner(result.0, result.1, wishes.tolerance[lane], scales, best, roomy, lane)
  }

  (rest, past_aim) = (best.tightest, best.aimed)
  var limits = Ranks {}, wanted = copy roomy
  for lane in 0..lane_count {
    is_snug = rest[lane] <= wishes.tolerance[lane]
    has_aimed = past_aim[lane] <= slack[lane]
    is_aimed = has_aimed & (not is_snug)
    is_roomy = (roomy.limit[lane] != 0) & (not has_aimed) & (not is_snug)
    is_tightest = (rest[lane] < too_long) & (not is_aimed) & (not is_roomy)
    limits.tightest[lane] = if is_tightest { rest[lane] +% 1 } else { 0 }
    limits.aimed[lane] = if is_aimed { past_aim[lane] +% 1 } else { 0 }
    limits.roomy[lane] = if is_roomy { roomy.limit[lane] } else { 0 }

    from = if is_aimed { scales.target[lane] } else { scales.size[lane] }
    wanted.floor[lane] = if is_roomy { roomy.floor[lane] } else { 0 }
    wanted.mixer[lane] = if is_roomy { roomy.mixer[lane] } else { 1 }
    wanted.base[lane] = if is_roomy { roomy.base[lane] } else { from }
    wanted.limit[lane] = limits.tightest[lane] | limits.aimed[lane] | limits.roomy[lane]
  }

  (limits, wanted)
}

// The rooms that tie for best are those from `floor` up for which `room * mixer - base < limit`,
// modulo 2^16. The blocks that have one are those whose rank is below `limit`. It's 0 if none has.
type Ties { floor: Row = [0; lane_count], mixer: Row = [1; lane_count], base: Row, limit: Row }

// What ranks are measured from. A room of `target` is a perfect aimed fit, and one of `floor` is
// the least that's roomy. A scattered rank is `room * mixer - base`. That's one less than the mixed
// rest, which is never 0, so it's never `no_rank`.
type Scales { size: Row, target: Row, floor: Row, mixer: Row, base: Row }

inline fn Scales.new(wishes: Wishes) -> Scales {
  size = u16(wishes.size)
  Scales {
    size: [size; lane_count],
    target: row_of(lane => size +% wishes.aim[lane]),
    floor: row_of(lane => min(size +% wishes.roomy[lane], too_long)),
    mixer: wishes.mixer,
    base: row_of(lane => size *% wishes.mixer[lane] +% 1),
  }
}

// Notes each block's least ranks, and returns the least of all.
inline fn OpenBoards.scan(edit self, scales: Scales, taste: Taste, with_tightest: Bool) -> Ranks {
  proved require @is_listed()
  claim never panics
  claim @is_rescan_of(old self, taste) and (with_tightest or result.tightest == no_rank)
  claim every lane in 0..lane_count {
    if (old self).can_scan(scales, taste, lane) {
      @has_all_ranks(scales, taste, with_tightest, result, lane)
    }
  }

  var best = Ranks {}
  if taste is :emptiest {
    best.roomy = @emptiest
    for number in 0..@ranks.size {
      block = block_at(@rooms, number)
      @rank_close_fits(block, number, scales, taste, with_tightest, edit best)
    }

    proof @scan_is_complete(old self, scales, taste, with_tightest, best)
    return best
  }

  for at in 0..@tight_blocks.size {
    invariant every done in @tight_blocks[..at] {
      @has_close_fits(scales, taste, with_tightest, best, done)
    }

    number = @tight_blocks[at]
    @rank_close_fits(block_at(@rooms, number), number, scales, taste, with_tightest, edit best)
  }

  for at in 0..@roomy_blocks.size {
    invariant every done in @roomy_blocks[..at] {
      @has_close_fits(scales, taste, with_tightest, best, done)
        and @has_scanned(:roomy, scales, taste, best, done)
    }

    number = @roomy_blocks[at]
    block = block_at(@rooms, number)
    @rank_close_fits(block, number, scales, taste, with_tightest, edit best)
    @rank_block(:roomy, block, number, scales, taste, edit best)
  }

  proof @scan_is_complete(old self, scales, taste, with_tightest, best)
  best
}

inline fn OpenBoards.scan_tightest(edit self, scales: Scales, taste: Taste, edit best: Ranks) {
  proved require @is_listed()
  proved require best.tightest == no_rank
  claim never panics
  claim @is_rescan_of(old self, taste) and @keeps_other_kinds(old self, best, old best)
  claim every lane in 0..lane_count { @is_scanned(:tightest, scales, taste, best, lane) }

  for number in 0..@ranks.size {
    invariant @has_found(:tightest, scales, taste, best)
    invariant every done in 0..number { @has_scanned(:tightest, scales, taste, best, done) }

    @rank_block(:tightest, block_at(@rooms, number), number, scales, taste, edit best)
  }
}

inline fn OpenBoards.rank_close_fits(
  edit self,
  block: Block,
  number: Size,
  scales: Scales,
  taste: Taste,
  with_tightest: Bool,
  edit best: Ranks,
) {
  proved require is_block(block, @rooms, number)

  @rank_block(:aimed, block, number, scales, taste, edit best)
  if with_tightest {
    @rank_block(:tightest, block, number, scales, taste, edit best)
  }
}

inline fn OpenBoards.rank_block(
  edit self,
  kind: Kind,
  block: Block,
  number: Size,
  scales: Scales,
  taste: Taste,
  edit best: Ranks,
) {
  proved require is_block(block, @rooms, number), kind is not :roomy or taste is not :emptiest
  claim @differs_in_one_rank(old self, kind, number) and best.differs_in(old best, kind)
  claim @has_scanned(kind, scales, taste, best, number)
  claim @keeps_progress(old self, scales, taste, best, old best)

  rank = match kind {
    :tightest => least_past(block, scales.size)
    :aimed => least_past(block, scales.target)
    :roomy if taste is :fullest => least_past(block, scales.floor)
    :roomy => least_mixed(block, scales)
  }

  prove every lane in 0..lane_count {
    ranking = scales.ranking(kind, taste, lane)
    ranking.capped(rank[lane]) == block_least(ranking, @rooms, lane, number)
  } by {
    is_block_least(rank[lane], scales.ranking(kind, taste, lane), block, @rooms, lane, number)
  }

  match kind {
    :tightest => note(rank, edit @ranks[number].tightest, edit best.tightest)
    :aimed => note(rank, edit @ranks[number].aimed, edit best.aimed)
    :roomy => note(rank, edit @ranks[number].roomy, edit best.roomy)
  }

  proof @noting_keeps_progress(old self, kind, scales, taste, best, old best, number)
}

inline fn most_in(rooms: [Row], number: Size) -> Row {
  claim every lane in 0..lane_count { is_most_in(result[lane], rooms, lane, number) }

  most_of(block_at(rooms, number))
}

inline fn flip(rooms: Row) -> Row { row_of(lane => ~rooms[lane]) }

inline fn note(rank: Row, edit of_block: Row, edit best: Row) {
  claim of_block == rank
    and every lane in 0..lane_count { best[lane] == min((old best)[lane], rank[lane]) }

  of_block = rank
  for lane in 0..lane_count { best[lane] = min(best[lane], rank[lane]) }
}

// In all three tastes, ranks tie if they differ only in their last two bits.
inline fn roomy_ties(best: Row, scales: Scales, taste: Taste) -> Ties {
  match taste {
    :fullest => fullest_ties(best, scales)
    :emptiest => emptiest_ties(best, scales)
    :scattered => scattered_ties(best, scales)
  }
}

inline fn fullest_ties(past: Row, scales: Scales) -> Ties {
  limit = row_of(lane => {
    rest = past[lane] +% scales.floor[lane] -% scales.size[lane]
    if past[lane] <= max_room { past[lane] +% (~rest & 3) +% 1 } else { 0 }
  })

  Ties { base: scales.floor, limit }
}

inline fn emptiest_ties(flipped: Row, scales: Scales) -> Ties {
  (size, floor) = (scales.size, scales.floor)
  least_tie = row_of(lane => max(size[lane] -% ((size[lane] -% ~flipped[lane]) | 3), floor[lane]))
  limit = row_of(lane => if ~flipped[lane] >= floor[lane] { ~least_tie[lane] +% 1 } else { 0 })
  Ties { base: least_tie, limit }
}

inline fn scattered_ties(best: Row, scales: Scales) -> Ties {
  limit = row_of(lane => if best[lane] != no_rank[lane] { (best[lane] +% 1) | 3 } else { 0 })
  Ties { floor: scales.floor, mixer: scales.mixer, base: scales.base, limit }
}

// Ranks rooms by how far they are past `from`. One that falls short wraps, and so ranks last.
inline fn least_past(block: Block, from: Row) -> Row {
  claim every lane in 0..lane_count { is_least(result[lane], :past(from[lane]), block, lane) }

  var least = row_of(lane => block[0][lane] -% from[lane])
  for j in 1..block_size {
    least = row_of(lane => min(least[lane], block[j][lane] -% from[lane]))
  }

  least
}

inline fn least_mixed(block: Block, scales: Scales) -> Row {
  claim every lane in 0..lane_count {
    is_least(result[lane], scales.ranking(:roomy, :scattered, lane), block, lane)
  }

  var least = no_rank
  for j in 0..block_size {
    least = row_of(lane => {
      room = block[j][lane]
      lower = min(least[lane], room *% scales.mixer[lane] -% scales.base[lane])
      if reaches(room, scales.floor[lane]) { lower } else { least[lane] }
    })
  }

  least
}

inline fn OpenBoards.first_wanted(self, limits: Ranks, wanted: Ties, taste: Taste) -> Fits {
  proved require @is_listed(), every lane in 0..lane_count { not wanted.has(lane, 0, taste) }
  claim never panics
  claim @has_slots(result.slot)
  claim every lane in 0..lane_count {
    if @winners_are_wanted(limits, wanted, taste, lane) {
      @is_first_wanted(result, wanted, taste, lane)
    }
  }

  (chosen, first_rows) = @first_winners(limits)
  var fits = first_in(chosen, first_rows, wanted, taste)
  if taste is :emptiest { fits.rival = rivals(chosen, fits.slot) }
  prove every lane in 0..lane_count {
    if @winners_are_wanted(limits, wanted, taste, lane) {
      @is_first_wanted(fits, wanted, taste, lane)
    }
  } by {
    @first_of_first_is_first(limits, wanted, taste, lane, chosen, first_rows[lane], fits)
  }

  fits
}

// Returns each lane's first block that has a rank below its limit, and that block's first row.
inline fn OpenBoards.first_winners(self, limits: Ranks) -> (Block, Row) {
  claim every lane in 0..lane_count {
    if @ranks.size * block_size <= max_rows {
      @is_first_winner(limits, lane, 0, result.0, result.1[lane])
    }
  }

  var chosen = empty_block, first_rows: Row = [0; lane_count]
  for number, ranks in reverse @ranks {
    invariant every lane in 0..lane_count {
      if @ranks.size * block_size <= max_rows {
        @is_first_winner(limits, lane, number, chosen, first_rows[lane])
      }
    }

    block = block_at(@rooms, number)
    for lane in 0..lane_count {
      wins = (ranks.tightest[lane] < limits.tightest[lane])
        | (ranks.aimed[lane] < limits.aimed[lane])
        | (ranks.roomy[lane] < limits.roomy[lane])
      first_rows[lane] = if wins { 0 } else { first_rows[lane] +% block_size }
      for j in 0..block_size {
        room = block[j][lane]
        chosen[j][lane] = if wins { room } else { chosen[j][lane] }
      }
    }
  }

  (chosen, first_rows)
}

inline fn first_in(chosen: Block, first_rows: Row, wanted: Ties, taste: Taste) -> Fits {
  claim every lane in 0..lane_count {
    wanted.has(lane, 0, taste)
      or is_first_in(chosen, first_rows[lane], wanted, taste, lane, 0, result)
  }

  var fits = Fits { slot: [0; lane_count], room: [0; lane_count] }
  for back in 0..block_size {
    invariant every lane in 0..lane_count {
      wanted.has(lane, 0, taste)
        or is_first_in(chosen, first_rows[lane], wanted, taste, lane, block_size - back, fits)
    }

    j = block_size - 1 - back
    for lane in 0..lane_count {
      room = chosen[j][lane]
      is_wanted = if taste is :scattered {
        reaches(room, wanted.floor[lane])
          & (room *% wanted.mixer[lane] -% wanted.base[lane] < wanted.limit[lane])
      } else {
        room -% wanted.base[lane] < wanted.limit[lane]
      }

      fits.slot[lane] = if is_wanted { first_rows[lane] +% u16(j) } else { fits.slot[lane] }
      fits.room[lane] = if is_wanted { room } else { fits.room[lane] }
    }
  }

  fits
}

inline fn rivals(chosen: Block, slots: Row) -> Row {
  claim every lane in 0..lane_count {
    is_rival_in(chosen, lane, slots[lane] % block_size, result[lane])
  }

  own = row_of(lane => slots[lane] % block_size)
  var others = empty_block
  for j in 0..block_size {
    others[j] = row_of(lane => if own[lane] == u16(j) { 0 } else { chosen[j][lane] })
  }

  most_of(others)
}

// Leaves `rests` of room on the boards that `choose` found.
pub inline fn OpenBoards.cut(edit self, fits: Fits, rests: Row, taste: Taste) {
  proved require @is_listed(), @has_slots(fits.slot), @row_count > 0
  claim never panics
  claim @is_listed()
  claim @row_count == old @row_count and @floor == old @floor
  claim every lane in 0..lane_count {
    if (old self).is_ready(lane, taste)
        and (old self).holds(fits, lane, taste)
        and rests[lane] <= fits.room[lane] <= max_room {
      @is_ready(lane, taste)
        and @column(lane) == (old self).column(lane).with_item_at(fits.slot[lane], Int(rests[lane]))
    }
  }

  scatter(edit @rooms, fits.slot, rests)
  prove every lane in 0..lane_count {
    if (old self).is_ready(lane, taste)
        and (old self).holds(fits, lane, taste)
        and rests[lane] <= max_room {
      @is_listed() and @is_filled(lane, taste) and (old self).knows_roomy(lane, taste)
    }
  }

  if taste is not :emptiest { return }

  changed = flip(row_of(lane => max(fits.rival[lane], rests[lane])))
  prove every lane in 0..lane_count {
    every number in 0..@ranks.size {
      if (old self).holds(fits, lane, taste) {
        block_least(:flipped, @rooms, lane, number)
          == if number == fits.slot[lane] / block_size {
            changed[lane]
          } else {
            block_least(:flipped, old @rooms, lane, number)
          }
      }
    }
  }

  @emptiest = rerank(edit @ranks, row_of(lane => fits.slot[lane] / block_size), changed)
}

// Gives one block in each lane a new roomy rank, and returns the least of them all.
inline fn rerank(edit blocks: [Ranks], numbers: Row, changed: Row) -> Row {
  claim every lane in 0..lane_count {
    if blocks.size <= max_rows {
      is_reranked(old blocks, blocks, blocks.size, lane, numbers[lane], changed[lane], result[lane])
    }
  }

  var blocks_away = numbers, best = no_rank
  for done, edit ranks in blocks {
    invariant every later in done..blocks.size { blocks[later] == (old blocks)[later] }
    invariant every lane in 0..lane_count {
      if blocks.size <= max_rows {
        blocks_away[lane] == numbers[lane] -% u16(done)
          and is_reranked(old blocks, blocks, done, lane, numbers[lane], changed[lane], best[lane])
      }
    }

    had = ranks.roomy
    note(
      row_of(lane => if blocks_away[lane] == 0 { changed[lane] } else { had[lane] }),
      edit ranks.roomy,
      edit best,
    )
    blocks_away = row_of(lane => blocks_away[lane] -% 1)
  }

  best
}

fn scatter(edit rows: [Row], places: Row, values: Row) {
  claim every lane in 0..lane_count { is_cut(old rows, rows, lane, places[lane], values[lane]) }

  for lane in 0..lane_count {
    invariant every later in lane..lane_count {
      every at in 0..rows.size { rows[at][later] == (old rows)[at][later] }
    }

    rows[places[lane]][lane] = values[lane]
  }
}

// What the open boards keep true of their blocks from one step to the next.
part of open_boards

// A lane's rooms.
pub spec fn OpenBoards.column(self, lane: Lane) -> [Int] { column(@rooms, lane, @row_count) }

spec fn least_between(ranking: Ranking, rooms: [Row], lane: Lane, from: Int, until: Int) -> Int {
  opaque

  decreases max(until - from, 0)
  claim 0 <= result <= ranking.capped(0xffff)
  claim every slot in from..until { result <= ranking.of(cell(rooms, slot, lane)) }
  claim from >= until or any slot in from..until { result == ranking.of(cell(rooms, slot, lane)) }

  if from >= until { return ranking.capped(0xffff) }
  min(
    least_between(ranking, rooms, lane, from, until - 1),
    ranking.of(cell(rooms, until - 1, lane)),
  )
}

spec fn block_least(ranking: Ranking, rooms: [Row], lane: Lane, number: Int) -> Int {
  least_between(ranking, rooms, lane, number * block_size, (number + 1) * block_size)
}

// Whether `rank` is the least of a block's.
spec fn is_least(rank: u16, ranking: Ranking, block: Block, lane: Lane) -> Bool {
  (every j in 0..block_size { ranking.capped(rank) <= ranking.of(block[j][lane]) })
    and any j in 0..block_size { ranking.capped(rank) == ranking.of(block[j][lane]) }
}

proof fn is_block_least(
  rank: u16,
  ranking: Ranking,
  block: Block,
  rooms: [Row],
  lane: Lane,
  number: Int,
) {
  require is_least(rank, ranking, block, lane), is_block(block, rooms, number)
  claim ranking.capped(rank) == block_least(ranking, rooms, lane, number)
}

// Whether a block's rank is up to date, and `best` allows for it.
spec fn OpenBoards.has_noted(
  self,
  kind: Kind,
  ranking: Ranking,
  lane: Lane,
  best: u16,
  number: Int,
) -> Bool {
  @ranks.get(number) is some(ranks)
    and ranking.capped(best)
      <= ranking.capped(ranks.of(kind, lane))
      == block_least(ranking, @rooms, lane, number)
}

spec fn is_found(ranking: Ranking, rooms: [Row], lane: Lane, best: u16, block_count: Int) -> Bool {
  best == 0xffff or any number in 0..block_count {
    ranking.capped(best) == block_least(ranking, rooms, lane, number)
  }
}

spec fn OpenBoards.has_ranked(self, kind: Kind, ranking: Ranking, lane: Lane, best: u16) -> Bool {
  is_found(ranking, @rooms, lane, best, @ranks.size)
    and every number in 0..@ranks.size { @has_noted(kind, ranking, lane, best, number) }
}

pub spec fn OpenBoards.is_listed(self) -> Bool {
  @ranks.size == @row_count.ceil_div(block_size)
    and @ranks.size * block_size <= min(@rooms.size, max_rows)
    and @lists_every_block()
}

spec fn OpenBoards.lists_every_block(self) -> Bool {
  (every number in @tight_blocks { number < @ranks.size })
    and (every number in @roomy_blocks { number < @ranks.size })
    and every number in 0..@ranks.size {
      lists(@tight_blocks, number) or lists(@roomy_blocks, number)
    }
}

spec fn lists(numbers: [u16], wanted: Int) -> Bool {
  any number in numbers { number == wanted }
}

// Whether a lane has real rooms, and none in the rest of their last block.
pub spec fn OpenBoards.is_filled(self, lane: Lane, taste: Taste) -> Bool {
  @row_count.round_up(block_size) <= @rooms.size
    and every slot in 0..@row_count.round_up(block_size) {
      if slot < @row_count {
        is_room(cell(@rooms, slot, lane), taste)
      } else {
        cell(@rooms, slot, lane) == 0
      }
    }
}

spec fn OpenBoards.is_tight(self, lane: Lane, number: Int) -> Bool {
  @ranks.get(number) is some(ranks)
    and ranks.roomy[lane] == 0xffff
    and every slot in number * block_size..(number + 1) * block_size {
      not reaches(cell(@rooms, slot, lane), @floor[lane])
    }
}

// Whether a scan can rely on what's known of a lane's roomy fits.
spec fn OpenBoards.knows_roomy(self, lane: Lane, taste: Taste) -> Bool {
  if taste is :emptiest { return @has_ranked(:roomy, :flipped, lane, @emptiest[lane]) }
  every number in 0..@ranks.size { lists(@roomy_blocks, number) or @is_tight(lane, number) }
}

pub spec fn OpenBoards.is_ready(self, lane: Lane, taste: Taste) -> Bool {
  opaque
  @is_listed() and @is_filled(lane, taste) and @knows_roomy(lane, taste)
}

spec fn is_most_in(most: u16, rooms: [Row], lane: Lane, number: Int) -> Bool {
  (every slot in number * block_size..(number + 1) * block_size {
    reaches(most, cell(rooms, slot, lane))
  })
    and if every slot in number * block_size..(number + 1) * block_size {
      cell(rooms, slot, lane) <= max_room
    } {
      block_least(:flipped, rooms, lane, number) == 0xffff - most
    }
}

proof fn flipped_is_distance(ranking: Ranking, room: u16) {
  about ranking.of(room)
  claim if ranking is :flipped { ranking.of(room) == 0xffff - room }
}

proof fn block_least_stays(ranking: Ranking, before: [Row], after: [Row], lane: Lane, number: Int) {
  require every slot in number * block_size..(number + 1) * block_size {
    cell(after, slot, lane) == cell(before, slot, lane)
  }

  claim block_least(ranking, after, lane, number) == block_least(ranking, before, lane, number)
}

// Even a lane that isn't live has a slot in one of the blocks, if there are any.
pub spec fn OpenBoards.has_slots(self, slots: Row) -> Bool {
  every lane in 0..lane_count { slots[lane] < max(@row_count.round_up(block_size), 1) }
}

// Whether a lane's fit is one of its boards.
pub spec fn OpenBoards.holds(self, fits: Fits, lane: Lane, taste: Taste) -> Bool {
  fits.slot[lane] < @row_count
    and fits.room[lane] == cell(@rooms, fits.slot[lane], lane)
    and (taste is not :emptiest or is_rival(fits.rival[lane], @rooms, lane, fits.slot[lane]))
}

spec fn is_rival(rival: u16, rooms: [Row], lane: Lane, own: Int) -> Bool {
  first = own / block_size * block_size
  (every slot in first..first + block_size { slot == own or cell(rooms, slot, lane) <= rival })
    and (rival == 0
      or any slot in first..first + block_size { slot != own and cell(rooms, slot, lane) == rival })
}

// Whether only one of a lane's rooms has changed.
spec fn is_cut(before: [Row], after: [Row], lane: Lane, own: Int, rest: u16) -> Bool {
  after.size == before.size and 0 <= own < before.size and every slot in 0..before.size {
    cell(after, slot, lane) == if slot == own { rest } else { cell(before, slot, lane) }
  }
}

spec fn is_reranked(
  before: [Ranks],
  after: [Ranks],
  count: Int,
  lane: Lane,
  own: Int,
  rank: u16,
  best: u16,
) -> Bool {
  0 <= count <= after.size == before.size
    and (best == 0xffff or any number in 0..count { best == after[number].roomy[lane] })
    and every number in 0..count {
      best
        <= after[number].roomy[lane]
        == if number == own { rank } else { before[number].roomy[lane] }
    }
}

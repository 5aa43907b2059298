// From the blocks' ranks to each lane's best board.
part of open_boards

// Whether `choose` can find this lane's fit.
pub spec fn OpenBoards.can_choose(
  self,
  wishes: Wishes,
  taste: Taste,
  live: Mask,
  may_be_snug: Bool,
  lane: Lane,
) -> Bool {
  has_lane(live, lane)
    and @is_ready(lane, taste)
    and (may_be_snug or not @has_snug_fit(wishes.of(lane), lane))
    and can_serve(taste, wishes.of(lane))
    and @floor[lane] <= min(wishes.size + wishes.roomy[lane], too_long)
}

pub spec fn OpenBoards.has_snug_fit(self, wish: Wish, lane: Lane) -> Bool {
  any room in @column(lane) { wish.is_snug(room) }
}

// Whether the lane's fit is the one that the plain packer would choose from these boards.
pub spec fn OpenBoards.is_best(self, fits: Fits, wish: Wish, lane: Lane, taste: Taste) -> Bool {
  if fits.room[lane] == 0 {
    return every room in @column(lane) { not wish.fits(room) }
  }

  @holds(fits, lane, taste) and wish.prefers(@column(lane), fits.slot[lane])
}

// A scan only changes ranks, and leaves the roomy ranks that are kept between steps.
spec fn OpenBoards.is_rescan_of(self, before: OpenBoards, taste: Taste) -> Bool {
  @rooms == before.rooms
    and @row_count == before.row_count
    and @floor == before.floor
    and @roomy_blocks == before.roomy_blocks
    and @tight_blocks == before.tight_blocks
    and @emptiest == before.emptiest
    and @ranks.size == before.ranks.size
    and every number, ranks in @ranks {
      ranks.roomy == before.ranks[number].roomy
        or (taste is not :emptiest and lists(@roomy_blocks, number))
    }
}

spec fn OpenBoards.keeps_other_kinds(
  self,
  before: OpenBoards,
  best: Ranks,
  best_before: Ranks,
) -> Bool {
  best.differs_in(best_before, :tightest)
    and @ranks.size == before.ranks.size
    and every number, ranks in @ranks { ranks.differs_in(before.ranks[number], :tightest) }
}

spec fn Ranks.differs_in(self, other: Ranks, kind: Kind) -> Bool {
  (kind is :tightest or @tightest == other.tightest)
    and (kind is :aimed or @aimed == other.aimed)
    and (kind is :roomy or @roomy == other.roomy)
}

spec fn OpenBoards.differs_in_one_rank(self, before: OpenBoards, kind: Kind, own: Int) -> Bool {
  identical(self, OpenBoards { ..before, ranks: @ranks })
    and 0 <= own < @ranks.size == before.ranks.size
    and every number, ranks in @ranks {
      if number == own {
        ranks.differs_in(before.ranks[number], kind)
      } else {
        ranks == before.ranks[number]
      }
    }
}

proof fn OpenBoards.stays_ready(self, before: OpenBoards, lane: Lane, taste: Taste) {
  require @is_rescan_of(before, taste), before.is_ready(lane, taste)
  claim @is_ready(lane, taste)
}

// Whether a scan has noted a block's rank of one kind, in every lane.
spec fn OpenBoards.has_scanned(
  self,
  kind: Kind,
  scales: Scales,
  taste: Taste,
  best: Ranks,
  number: Int,
) -> Bool {
  opaque
  every lane in 0..lane_count {
    @has_noted(kind, scales.ranking(kind, taste, lane), lane, best.of(kind, lane), number)
  }
}

spec fn OpenBoards.has_found(self, kind: Kind, scales: Scales, taste: Taste, best: Ranks) -> Bool {
  opaque
  every lane in 0..lane_count {
    is_found(scales.ranking(kind, taste, lane), @rooms, lane, best.of(kind, lane), @ranks.size)
  }
}

spec fn OpenBoards.keeps_progress(
  self,
  before: OpenBoards,
  scales: Scales,
  taste: Taste,
  best: Ranks,
  best_before: Ranks,
) -> Bool {
  (every kind: Kind {
    if before.has_found(kind, scales, taste, best_before) { @has_found(kind, scales, taste, best) }
  })
    and every kind: Kind {
      every number: Int {
        if before.has_scanned(kind, scales, taste, best_before, number) {
          @has_scanned(kind, scales, taste, best, number)
        }
      }
    }
}

proof fn OpenBoards.noting_keeps_progress(
  self,
  before: OpenBoards,
  kind: Kind,
  scales: Scales,
  taste: Taste,
  best: Ranks,
  best_before: Ranks,
  own: Int,
) {
  require @differs_in_one_rank(before, kind, own), best.differs_in(best_before, kind)
  require every lane in 0..lane_count {
    ranking = scales.ranking(kind, taste, lane)
    ranking.capped(@ranks[own].of(kind, lane)) == block_least(ranking, @rooms, lane, own)
      and best.of(kind, lane) == min(best_before.of(kind, lane), @ranks[own].of(kind, lane))
  }

  claim @has_scanned(kind, scales, taste, best, own)
  claim @keeps_progress(before, scales, taste, best, best_before)

  prove every other: Kind {
    if before.has_found(other, scales, taste, best_before) {
      @has_found(other, scales, taste, best)
    }
  } by {
    unfold before.has_found(other, scales, taste, best_before)
    unfold @has_found(other, scales, taste, best)
  }
}

spec fn OpenBoards.has_close_fits(
  self,
  scales: Scales,
  taste: Taste,
  with_tightest: Bool,
  best: Ranks,
  number: Int,
) -> Bool {
  @has_scanned(:aimed, scales, taste, best, number)
    and (not with_tightest or @has_scanned(:tightest, scales, taste, best, number))
}

spec fn OpenBoards.is_mid_scan(
  self,
  before: OpenBoards,
  scales: Scales,
  taste: Taste,
  with_tightest: Bool,
  best: Ranks,
) -> Bool {
  @is_rescan_of(before, taste)
    and @has_found(:aimed, scales, taste, best)
    and (if with_tightest {
      @has_found(:tightest, scales, taste, best)
    } else {
      best.tightest == no_rank
    })
    and if taste is :emptiest {
      best.roomy == @emptiest
    } else {
      @has_found(:roomy, scales, taste, best)
    }
}

spec fn OpenBoards.is_scanned(
  self,
  kind: Kind,
  scales: Scales,
  taste: Taste,
  best: Ranks,
  lane: Lane,
) -> Bool {
  @has_ranked(kind, scales.ranking(kind, taste, lane), lane, best.of(kind, lane))
}

spec fn OpenBoards.can_scan(self, scales: Scales, taste: Taste, lane: Lane) -> Bool {
  @is_ready(lane, taste) and @floor[lane] <= scales.floor[lane] <= too_long
}

spec fn OpenBoards.has_all_ranks(
  self,
  scales: Scales,
  taste: Taste,
  with_tightest: Bool,
  best: Ranks,
  lane: Lane,
) -> Bool {
  @is_scanned(:aimed, scales, taste, best, lane)
    and @is_scanned(:roomy, scales, taste, best, lane)
    and (not with_tightest or @is_scanned(:tightest, scales, taste, best, lane))
}

// The listed blocks are all that a scan has to look at.
proof fn OpenBoards.scan_is_complete(
  self,
  before: OpenBoards,
  scales: Scales,
  taste: Taste,
  with_tightest: Bool,
  best: Ranks,
) {
  require @is_mid_scan(before, scales, taste, with_tightest, best)
  require every number in 0..@ranks.size {
    if taste is :emptiest or lists(@tight_blocks, number) or lists(@roomy_blocks, number) {
      @has_close_fits(scales, taste, with_tightest, best, number)
    }
  }

  require taste is :emptiest
    or every number in @roomy_blocks { @has_scanned(:roomy, scales, taste, best, number) }
  claim every lane in 0..lane_count {
    if before.can_scan(scales, taste, lane) {
      @has_all_ranks(scales, taste, with_tightest, best, lane)
    }
  } by {
    @stays_ready(before, lane, taste)
  }
}

spec fn OpenBoards.wins(self, number: Int, limits: Ranks, lane: Lane) -> Bool {
  @ranks.get(number) is some(ranks)
    and (ranks.tightest[lane] < limits.tightest[lane]
      or ranks.aimed[lane] < limits.aimed[lane]
      or ranks.roomy[lane] < limits.roomy[lane])
}

// Whether `chosen` has a lane's first winning block from `from` on, which is `distance` rows away.
spec fn OpenBoards.is_first_winner(
  self,
  limits: Ranks,
  lane: Lane,
  from: Int,
  chosen: Block,
  distance: Int,
) -> Bool {
  winner = from + distance / block_size
  distance % block_size == 0
    and from <= winner <= @ranks.size
    and (winner == @ranks.size or @wins(winner, limits, lane))
    and (every number in from..winner { not @wins(number, limits, lane) })
    and every j in 0..block_size {
      chosen[j][lane]
        == if winner < @ranks.size { cell(@rooms, winner * block_size + j, lane) } else { 0 }
    }
}

// Whether a lane's fit is its first wanted room in the rows of a block from `from` on.
spec fn is_first_in(
  chosen: Block,
  first_row: u16,
  wanted: Ties,
  taste: Taste,
  lane: Lane,
  from: Int,
  fits: Fits,
) -> Bool {
  own = Int(fits.slot[lane] -% first_row)
  0 <= from
    and if fits.room[lane] == 0 {
      fits.slot[lane] == 0
        and every j in from..block_size { not wanted.has(lane, chosen[j][lane], taste) }
    } else {
      from <= own < block_size
        and chosen[own][lane] == fits.room[lane]
        and wanted.has(lane, fits.room[lane], taste)
        and every j in from..own { not wanted.has(lane, chosen[j][lane], taste) }
    }
}

// The blocks that win are the ones that have a wanted room.
spec fn OpenBoards.winners_are_wanted(
  self,
  limits: Ranks,
  wanted: Ties,
  taste: Taste,
  lane: Lane,
) -> Bool {
  opaque
  @is_listed()
    and @is_filled(lane, taste)
    and not wanted.has(lane, 0, taste)
    and every number in 0..@ranks.size {
      @wins(number, limits, lane) == any slot in number * block_size..(number + 1) * block_size {
        wanted.has(lane, cell(@rooms, slot, lane), taste)
      }
    }
}

spec fn OpenBoards.is_first_wanted(
  self,
  fits: Fits,
  wanted: Ties,
  taste: Taste,
  lane: Lane,
) -> Bool {
  opaque
  end = if fits.room[lane] == 0 { @row_count } else { Int(fits.slot[lane]) }
  (every slot in 0..end { not wanted.has(lane, cell(@rooms, slot, lane), taste) })
    and (fits.room[lane] == 0
      or (@holds(fits, lane, taste) and wanted.has(lane, fits.room[lane], taste)))
}

spec fn is_rival_in(chosen: Block, lane: Lane, own: Int, rival: u16) -> Bool {
  (every j in 0..block_size { j == own or reaches(rival, chosen[j][lane]) })
    and (rival == 0 or any j in 0..block_size { j != own and chosen[j][lane] == rival })
}

proof fn OpenBoards.first_of_first_is_first(
  self,
  limits: Ranks,
  wanted: Ties,
  taste: Taste,
  lane: Lane,
  chosen: Block,
  first_row: u16,
  fits: Fits,
) {
  require @winners_are_wanted(limits, wanted, taste, lane)
  require if @is_listed() { @is_first_winner(limits, lane, 0, chosen, first_row) }
  require wanted.has(lane, 0, taste) or is_first_in(chosen, first_row, wanted, taste, lane, 0, fits)
  require taste is not :emptiest
    or is_rival_in(chosen, lane, fits.slot[lane] % block_size, fits.rival[lane])
  claim @is_first_wanted(fits, wanted, taste, lane)

  prove every slot in 0..first_row { not wanted.has(lane, cell(@rooms, slot, lane), taste) } by {
    prove not @wins(slot / block_size, limits, lane)
  }
}

// Whether a choice was made from a scan of these boards.
spec fn OpenBoards.leads_to(self, choice: Choice) -> Bool {
  Choice { lane, taste, scales, best, wish, .. } = choice
  @is_listed()
    and @is_filled(lane, taste)
    and choice.is_made_right()
    and @is_scanned(:aimed, scales, taste, best, lane)
    and @is_scanned(:roomy, scales, taste, best, lane)
    and (@is_scanned(:tightest, scales, taste, best, lane)
      or (choice.skips_tightest() and not @has_snug_fit(wish, lane)))
}

proof fn OpenBoards.best_is_no_worse(self, kind: Kind, ranking: Ranking, lane: Lane, best: u16) {
  require @has_ranked(kind, ranking, lane, best)
  claim every slot in 0..@ranks.size * block_size {
    ranking.capped(best) <= ranking.of(cell(@rooms, slot, lane))
  } by {
    prove @has_noted(kind, ranking, lane, best, slot / block_size)
  }

  claim best == 0xffff or any slot in 0..@ranks.size * block_size {
    ranking.capped(best) == ranking.of(cell(@rooms, slot, lane))
  }
}

proof fn OpenBoards.choice_covers_all(self, choice: Choice) {
  require @leads_to(choice)
  claim choice.is_possible()
  claim every slot in 0..@ranks.size * block_size { choice.covers(cell(@rooms, slot, choice.lane)) }

  Choice { lane, taste, scales, best, wish, .. } = choice
  @best_is_no_worse(:aimed, choice.ranking(:aimed), lane, best.aimed[lane])
  @best_is_no_worse(:roomy, choice.ranking(:roomy), lane, best.roomy[lane])
  if @is_scanned(:tightest, scales, taste, best, lane) {
    @best_is_no_worse(:tightest, choice.ranking(:tightest), lane, best.tightest[lane])
  }

  prove every slot in 0..@ranks.size * block_size { is_room(cell(@rooms, slot, lane), taste) }
  prove every slot in 0..@ranks.size * block_size {
    choice.is_no_better(:tightest, cell(@rooms, slot, lane))
      or (choice.skips_tightest() and not wish.is_snug(cell(@rooms, slot, lane)))
  } by {
    prove if slot < @row_count { @column(lane)[slot] == cell(@rooms, slot, lane) }
  }
}

proof fn OpenBoards.choice_wants_winners(self, choice: Choice) {
  require @leads_to(choice)
  claim @winners_are_wanted(choice.limits, choice.wanted, choice.taste, choice.lane)

  lane = choice.lane
  kind = winning_kind(choice.wish.tolerance, choice.best, choice.roomy, lane)
  @choice_covers_all(choice)
  choice.limits_are_in_range()
  prove every slot in 0..@ranks.size * block_size {
    choice.wants(cell(@rooms, slot, lane)) == choice.is_below_limit(kind, cell(@rooms, slot, lane))
  } by {
    choice.wants_what_beats_a_limit(cell(@rooms, slot, lane))
  }

  prove @has_ranked(kind, choice.ranking(kind), lane, choice.best.of(kind, lane))
  prove choice.limits.of(kind, lane) <= choice.ranking(kind).capped(0xffff)
  prove every number in 0..@ranks.size {
    @wins(number, choice.limits, lane)
      == (block_least(choice.ranking(kind), @rooms, lane, number) < choice.limits.of(kind, lane))
  } by {
    prove @has_noted(kind, choice.ranking(kind), lane, choice.best.of(kind, lane), number)
  }

  unfold @winners_are_wanted(choice.limits, choice.wanted, choice.taste, lane)
}

proof fn OpenBoards.first_wanted_is_best(self, choice: Choice, fits: Fits) {
  require @leads_to(choice), @is_first_wanted(fits, choice.wanted, choice.taste, choice.lane)
  claim @is_best(fits, choice.wish, choice.lane, choice.taste)

  lane = choice.lane
  kind = winning_kind(choice.wish.tolerance, choice.best, choice.roomy, lane)
  @choice_covers_all(choice)
  choice.limits_are_in_range()
  if fits.room[lane] == 0 {
    prove every slot in 0..@ranks.size * block_size {
      not choice.is_below_limit(kind, cell(@rooms, slot, lane))
        and (choice.limits.of(kind, lane) != 0 or not choice.wish.fits(cell(@rooms, slot, lane)))
    } by {
      choice.wants_what_beats_a_limit(cell(@rooms, slot, lane))
    }
  } else {
    prove every slot in 0..@row_count {
      choice.wish.fits(fits.room[lane])
        and choice.wish.rank(fits.room[lane]) + Int(slot < fits.slot[lane])
          <= choice.wish.rank(cell(@rooms, slot, lane))
    } by {
      choice.wants_the_best(fits.room[lane], cell(@rooms, slot, lane))
    }
  }
}

// Why the least 16-bit rank of each kind is enough to tell which rooms the plain packer likes best.
part of open_boards

spec fn Ranks.of(self, kind: Kind, lane: rows.Lane) -> u16 {
  match kind {
    :tightest => @tightest[lane]
    :aimed => @aimed[lane]
    :roomy => @roomy[lane]
  }
}

// A way to rank rooms.
spec type Ranking = past(from: u16) | flipped | mixed(floor: u16, mixer: u16, base: u16)

// A rank that has wrapped only says that the room falls short, so all of those count as equal.
spec fn Ranking.capped(self, rank: u16) -> Int {
  if self is :past(_) { min(rank, 0x8000) } else { rank }
}

spec fn Ranking.of(self, room: u16) -> Int {
  opaque

  claim 0 <= result <= @capped(0xffff)

  match self {
    :past(from) => min(room -% from, 0x8000)
    :flipped => 0xffff - room
    :mixed(floor, mixer, base) => if reaches(room, floor) { room *% mixer -% base } else { 0xffff }
  }
}

spec fn Scales.ranking(self, kind: Kind, taste: Taste, lane: rows.Lane) -> Ranking {
  match (kind, taste) {
    (:tightest, _) => :past(@size[lane])
    (:aimed, _) => :past(@target[lane])
    (:roomy, :fullest) => :past(@floor[lane])
    (:roomy, :emptiest) => :flipped
    (:roomy, :scattered) => :mixed(@floor[lane], @mixer[lane], @base[lane])
  }
}

pub spec fn Wishes.of(self, lane: rows.Lane) -> Wish {
  Wish {
    size: @size,
    tolerance: @tolerance[lane],
    roomy: @roomy[lane],
    aim: @aim[lane],
    mixer: @mixer[lane],
  }
}

// Whether the scan for `taste` can serve this wish.
pub spec fn can_serve(taste: Taste, wish: Wish) -> Bool {
  (wish.tolerance < tolerance_limit or wish.tolerance == preferences.always_snug)
    and wish.roomy < too_long
    and wish.aim <= max_room
    and match taste {
      :fullest => wish.mixer == 1
      :emptiest => wish.mixer == 0xffff
      :scattered => wish.mixer % 2 == 1
    }
}

pub spec fn is_room(room: Int, taste: Taste) -> Bool {
  0 <= room <= max_room or (room == rows.hidden and taste is not :emptiest)
}

spec fn Scales.is_for(self, lane: rows.Lane, wish: Wish) -> Bool {
  @size[lane] == wish.size
    and @target[lane] == wish.size + wish.aim
    and @floor[lane] == min(wish.size + wish.roomy, too_long)
    and @mixer[lane] == wish.mixer
    and @base[lane] == u16(wish.size) *% wish.mixer +% 1
}

spec fn Ties.has(self, lane: rows.Lane, room: u16, taste: Taste) -> Bool {
  opaque
  if taste is :scattered {
    reaches(room, @floor[lane]) and room *% @mixer[lane] -% @base[lane] < @limit[lane]
  } else {
    room -% @base[lane] < @limit[lane]
  }
}

spec fn is_roomy(wish: Wish, room: u16) -> Bool {
  wish.fits(room) and room - wish.size >= wish.roomy
}

spec fn roomy_rank(wish: Wish, room: u16) -> Int { ((room -% wish.size) *% wish.mixer) / 4 }

// All that `choose` works out for one lane.
spec data Choice {
  lane: rows.Lane,
  wish: Wish,
  taste: Taste,
  scales: Scales,
  best: Ranks,
  roomy: Ties,
  limits: Ranks,
  wanted: Ties,
}

spec fn Choice.ranking(self, kind: Kind) -> Ranking { @scales.ranking(kind, @taste, @lane) }

spec fn Choice.wants(self, room: u16) -> Bool { @wanted.has(@lane, room, @taste) }

spec fn Choice.is_below_limit(self, kind: Kind, room: u16) -> Bool {
  @ranking(kind).of(room) < @limits.of(kind, @lane)
}

spec fn Choice.is_no_better(self, kind: Kind, room: u16) -> Bool {
  @ranking(kind).capped(@best.of(kind, @lane)) <= @ranking(kind).of(room)
}

spec fn winning_kind(tolerance: u16, best: Ranks, roomy: Ties, lane: rows.Lane) -> Kind {
  if best.tightest[lane] <= tolerance { return :tightest }
  if best.aimed[lane] <= min(tolerance, tolerance_limit) { return :aimed }
  if roomy.limit[lane] != 0 { :roomy } else { :tightest }
}

// Only the winning kind of fit has a limit, and the rooms that tie for it are the wanted ones.
spec fn follow_winner(
  limits: Ranks,
  wanted: Ties,
  tolerance: u16,
  scales: Scales,
  best: Ranks,
  roomy: Ties,
  lane: Lane,
) -> Bool {
  kind = winning_kind(tolerance, best, roomy, lane)
  rest = best.tightest[lane]
  limits.tightest[lane] == (if kind is :tightest and rest < too_long { rest + 1 } else { 0 })
    and limits.aimed[lane] == (if kind is :aimed { best.aimed[lane] + 1 } else { 0 })
    and limits.roomy[lane] == (if kind is :roomy { roomy.limit[lane] } else { 0 })
    and wanted.limit[lane] == limits.of(kind, lane)
    and wanted.floor[lane] == (if kind is :roomy { roomy.floor[lane] } else { 0 })
    and wanted.mixer[lane] == (if kind is :roomy { roomy.mixer[lane] } else { 1 })
    and wanted.base[lane] == match kind {
      :tightest => scales.size[lane]
      :aimed => scales.target[lane]
      :roomy => roomy.base[lane]
    }
}

// Whether one of the rooms could have the best roomy rank.
spec fn Choice.is_possible(self) -> Bool {
  rank = @best.roomy[@lane]
  match @taste {
    :fullest => rank <= max_room or rank > too_long
    :emptiest =>
      0xffff - rank <= max_room and (0xffff - rank != @wish.size or @best.tightest[@lane] == 0)
    :scattered => true
  }
}

spec fn Choice.is_made_right(self) -> Bool {
  can_serve(@taste, @wish)
    and @scales.is_for(@lane, @wish)
    and @roomy == roomy_ties(@best.roomy, @scales, @taste)
    and follow_winner(@limits, @wanted, @wish.tolerance, @scales, @best, @roomy, @lane)
}

// The tightest fit needn't be looked for if it's known to lose.
spec fn Choice.skips_tightest(self) -> Bool {
  @best.tightest[@lane] == 0xffff
    and winning_kind(@wish.tolerance, @best, @roomy, @lane) is not :tightest
}

// Whether the room could be one of those that were scanned.
spec fn Choice.covers(self, room: u16) -> Bool {
  is_room(room, @taste)
    and @is_possible()
    and @is_no_better(:aimed, room)
    and @is_no_better(:roomy, room)
    and (@is_no_better(:tightest, room) or (@skips_tightest() and not @wish.is_snug(room)))
}

proof fn odd_times_is_not_zero(rest: Int, mixer: Int, bits: Int) {
  require 0 <= bits <= 16, 0 < rest < 1 << bits, mixer > 0, mixer % 2 == 1
  claim (rest * mixer) % (1 << bits) != 0

  if rest % 2 == 0 { odd_times_is_not_zero(rest / 2, mixer, bits - 1) }
}

proof fn mixed_rank_is_one_less(room: u16, size: u16, mixer: u16) {
  require size < room, mixer % 2 == 1
  claim Int(room *% mixer -% (size *% mixer +% 1)) == (room -% size) *% mixer - 1

  odd_times_is_not_zero(room - size, mixer, 16)
}

// What the roomy ties mean, for two rooms that aren't snug.
spec fn Choice.ties_roomy_fits(self, room: u16, other: u16) -> Bool {
  limit = @roomy.limit[@lane]
  @roomy.has(@lane, room, @taste) == (@ranking(:roomy).of(room) < limit)
    and (not is_roomy(@wish, room) or limit != 0)
    and if @roomy.has(@lane, room, @taste) {
      is_roomy(@wish, room)
        and if is_roomy(@wish, other) {
          roomy_rank(@wish, room) + Int(not @roomy.has(@lane, other, @taste))
            <= roomy_rank(@wish, other)
        }
    }
}

proof fn Choice.roomy_ties_are_right(self, room: u16, other: u16) {
  require @is_made_right(),
    @covers(room),
    @covers(other),
    not @wish.is_snug(room),
    not @wish.is_snug(other)
  claim @ties_roomy_fits(room, other)

  unfold @ranking(:roomy).of(room)
  unfold @ranking(:roomy).of(other)
  unfold @roomy.has(@lane, room, @taste)
  unfold @roomy.has(@lane, other, @taste)
  if @taste is :scattered {
    if is_roomy(@wish, room) { mixed_rank_is_one_less(room, @wish.size, @wish.mixer) }
    if is_roomy(@wish, other) { mixed_rank_is_one_less(other, @wish.size, @wish.mixer) }
    prove @ties_roomy_fits(room, other)
  }

  if @taste is :fullest { prove @ties_roomy_fits(room, other) }
  if @taste is :emptiest { prove @ties_roomy_fits(room, other) }
}

proof fn Choice.limits_are_in_range(self) {
  require @is_made_right(), @is_possible()
  claim every kind: Kind { @limits.of(kind, @lane) <= @ranking(kind).capped(0xffff) }
  claim every kind: Kind {
    @limits.of(kind, @lane) == 0 or @best.of(kind, @lane) < @limits.of(kind, @lane)
  }

  prove @limits.roomy[@lane] == 0 or @best.roomy[@lane] < @roomy.limit[@lane] by { cases @taste }
}

proof fn Choice.never_wants_no_room(self) {
  require @is_made_right()
  claim not @wants(0)

  prove not @roomy.has(@lane, 0, @taste) by { cases @taste }

  unfold @roomy.has(@lane, 0, @taste)
  unfold @wanted.has(@lane, 0, @taste)
}

proof fn Choice.wants_what_beats_a_limit(self, room: u16) {
  spec kind = winning_kind(@wish.tolerance, @best, @roomy, @lane)

  require @is_made_right(), @covers(room)

  claim @wants(room) == @is_below_limit(kind, room)
  claim if @wish.fits(room) { @limits.of(kind, @lane) != 0 }

  if kind is :roomy { @roomy_ties_are_right(room, room) }
}

proof fn Choice.wants_the_best(self, room: u16, other: u16) {
  require @is_made_right(), @covers(room), @covers(other), @wants(room)
  claim @wish.fits(room) and @wish.rank(room) + Int(not @wants(other)) <= @wish.rank(other)

  @wants_what_beats_a_limit(room)
  unfold @ranking(:tightest).of(room)
  unfold @ranking(:tightest).of(other)
  unfold @ranking(:aimed).of(room)
  unfold @ranking(:aimed).of(other)
  unfold @wish.rank(room)
  unfold @wish.rank(other)
  if @best.tightest[@lane] > @wish.tolerance {
    @roomy_ties_are_right(room, other)
    @roomy_ties_are_right(other, room)
  }

  cases winning_kind(@wish.tolerance, @best, @roomy, @lane)
}

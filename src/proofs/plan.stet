// Why a plan keeps its rules when its cuts are reordered.
part of plan

// Boards whose cuts are reordered keep a plan's rules, so long as no grain group is broken up.
proof fn WoodPlan.allows_reordering(self, boards: [Board], shop: Shop) {
  require boards.size == @boards.size
  require every at, each in boards {
    each.is_cut_with(shop.blade)
      and each.is_reordering_of(@boards[at])
      and if @boards[at].follows_grain() { each.follows_grain() }
  }

  claim differ_only_in_order(boards, @boards, shop)
  claim cuts_each_piece_once(@wood.pieces, boards) and keeps_grain(@wood.pieces, boards)
  claim every each in boards { avoids_bad_wood(each) and has_a_cut(each.stretches) }

  prove every each in boards { avoids_bad_wood(each) } by {
    rules.cuts_avoid_bad_wood(each, shop.blade)
  }

  prove every at, each in boards {
    has_a_cut(each.stretches)
      and waste_on(each, shop) == waste_on(@boards[at], shop)
      and (every kind: Leftover {
        times_kept(each, shop, kind) == times_kept(@boards[at], shop, kind)
      })
      and every index: Int {
        times_on(each.stretches, index) == times_on(@boards[at].stretches, index)
      }
  } by {
    rules.reordering_keeps_totals(each, @boards[at], shop)
  }

  prove every index: Int { times_cut(boards, index) == times_cut(@boards, index) }
  prove every each in @boards { each.follows_grain() }
  prove every at, each in boards {
    every number, part in each.stretches { layout.are_in_order(@wood.pieces, part.pieces()) }
  } by {
    stays_in_order(@wood.pieces, part, @boards[at].stretches[number])
  }
}

proof fn stays_in_order(listed: [Piece], after: Stretch, before: Stretch) {
  require job.are_numbered(listed),
    after.is_reordering_of(before),
    cut_order.follow_on(after.pieces())
  require every cut in before.cuts { listed.get(cut.piece.index) == cut.piece }
  claim layout.are_in_order(listed, after.pieces())
}

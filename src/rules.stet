// The rules that one wood's boards have to keep, as the person at the saw would check them. Only
// claims use these.
import ./board { Board }
import ./job { Piece, Shop, Wood }
import ./leftover { Leftover, are_clear_wood, covers, is_flawed }
import ./stretch { Stretch }

pub spec fn cuts_each_piece_once(pieces: [Piece], boards: [Board]) -> Bool {
  (every index in 0..pieces.size { times_cut(boards, index) == 1 }) and every each in boards {
    every part in each.stretches {
      every cut in part.cuts { pieces.get(cut.piece.index) == cut.piece }
    }
  }
}

pub spec fn times_cut(boards: [Board], index: Int) -> Int {
  boards.sum(each => times_on(each.stretches, index))
}

pub spec fn times_on(stretches: [Stretch], index: Int) -> Int {
  stretches.sum(part => part.cuts.count(cut => cut.piece.index == index))
}

// A piece that's matched with the one listed before it is cut directly after that one, from the
// same stretch.
pub spec fn keeps_grain(pieces: [Piece], boards: [Board]) -> Bool {
  every each in boards {
    every part in each.stretches {
      every at, cut in part.cuts {
        index = cut.piece.index
        if 0 < index < pieces.size and job.are_matched(pieces[index - 1], pieces[index]) {
          at > 0 and part.cuts[at - 1].piece.index == index - 1
        }
      }
    }
  }
}

// A board that gets no piece isn't bought, and doesn't have its flaws cut out.
pub spec fn has_a_cut(stretches: [Stretch]) -> Bool {
  any part in stretches { not part.cuts.is_empty() }
}

// A new board is a stock length of its wood, with that wood's trim. A leftover isn't trimmed.
pub spec fn is_board_of(subject: Board, wood: Wood) -> Bool {
  match subject.source {
    :new =>
      wood.stock.has(subject.length) and subject.trim == wood.trim and subject.flaws.is_empty()
    :rack => subject.trim == 0
  }
}

// No piece and no offcut has any end trim in it, or any part of a flaw that the rack listed.
pub spec fn avoids_bad_wood(subject: Board) -> Bool {
  every part in subject.stretches {
    (every cut in part.cuts {
      is_good_wood(subject, cut.start, cut.start + cut.piece.length)
    })
      and (part.offcut == 0
        or is_good_wood(subject, part.extent.end - part.offcut, part.extent.end))
  }
}

spec fn is_good_wood(subject: Board, start: Int, end: Int) -> Bool {
  subject.trim <= start
    and end <= subject.length - subject.trim
    and every flaw in subject.flaws { end <= flaw.start or flaw.end <= start }
}

// No leftover is used twice, or without being there. Afterward the rack has those that weren't
// used, with the same flaws, the offcuts that are worth keeping, and nothing else.
pub spec fn updates_rack(
  boards: [Board],
  shop: Shop,
  before: [Leftover],
  after: [Leftover],
) -> Bool {
  every kind: Leftover {
    had = before.count(each => each == kind)
    used = boards.count(each => is_cut_from(each, kind))
    kept = boards.sum(each => times_kept(each, shop, kind))
    used <= had and after.count(each => each == kind) == had - used + kept
  }
}

pub spec fn is_cut_from(subject: Board, kind: Leftover) -> Bool {
  subject.source is :rack and subject.length == kind.length and subject.flaws == kind.flaws
}

pub spec fn times_kept(subject: Board, shop: Shop, kind: Leftover) -> Int {
  if not kind.flaws.is_empty() or kind.length < shop.keep { return 0 }
  subject.stretches.count(part => part.offcut == kind.length)
}

pub spec fn waste_on(subject: Board, shop: Shop) -> Int {
  subject.stretches.sum(part => waste_in(part, shop)) + 2 * subject.trim
}

pub spec fn waste_in(part: Stretch, shop: Shop) -> Int {
  part.cuts.sum(cut => cut.kerf) + if part.offcut < shop.keep { part.offcut } else { 0 }
}

pub spec fn new_length(boards: [Board]) -> Int {
  boards.sum(each => if each.source is :new { Int(each.length) } else { 0 })
}

// Board for board, there are the same pieces, the same waste and the same leftovers.
pub spec fn differ_only_in_order(after: [Board], before: [Board], shop: Shop) -> Bool {
  after.size == before.size and every at, each in after {
    each.is_reordering_of(before[at])
      and waste_on(each, shop) == waste_on(before[at], shop)
      and every kind: Leftover {
        times_kept(each, shop, kind) == times_kept(before[at], shop, kind)
      }
  }
}

pub proof fn reordering_keeps_totals(after: Board, before: Board, shop: Shop) {
  require after.is_reordering_of(before)
  claim every index: Int {
    times_on(after.stretches, index) == times_on(before.stretches, index)
  }

  claim waste_on(after, shop) == waste_on(before, shop)
  claim every kind: Leftover {
    times_kept(after, shop, kind) == times_kept(before, shop, kind)
  }

  claim has_a_cut(after.stretches) == has_a_cut(before.stretches)

  prove every index: Int {
    every at, part in after.stretches {
      part.cuts.count(cut => cut.piece.index == index)
        == before.stretches[at].cuts.count(cut => cut.piece.index == index)
    }
  } by {
    reordering_keeps_count(part, before.stretches[at], index)
  }
}

proof fn reordering_keeps_count(after: Stretch, before: Stretch, index: Int) {
  require after.is_reordering_of(before)
  claim after.cuts.count(cut => cut.piece.index == index)
    == before.cuts.count(cut => cut.piece.index == index)

  prove after.pieces().count(piece => piece.index == index)
    == before.pieces().count(piece => piece.index == index)
}

// The waste that's reported is the waste that plans are judged by.
pub proof fn usage_has_all_waste(subject: Board, shop: Shop) {
  claim subject.usage(shop).waste() == waste_on(subject, shop)
}

pub proof fn cuts_avoid_bad_wood(subject: Board, blade: Int) {
  spec extents = subject.stretches.map(part => part.extent)

  require subject.is_cut_with(blade)

  claim avoids_bad_wood(subject)

  prove every extent in extents { is_good_wood(subject, extent.start, extent.end) } by {
    prove covers(extents, extent.start) and covers(extents, extent.end - 1)
    prove every flaw in subject.flaws { extent.end <= flaw.start or flaw.end <= extent.start } by {
      at = max(extent.start, flaw.start)
      prove if at < min(extent.end, flaw.end) {
        covers(extents, at) and is_flawed(subject.flaws, blade, at)
      }
    }
  }
}

// The rules that one wood's boards have to keep, as the person at the saw would check them. Only
// claims use these.
import ./board { Board }
import ./job { Length, Piece, Shop }

pub spec fn cuts_each_piece_once(pieces: [Piece], boards: [Board]) -> Bool {
  (every index in 0..pieces.size { times_cut(boards, index) == 1 }) and every each in boards {
    every cut in each.cuts { pieces.get(cut.piece.index) == cut.piece }
  }
}

pub spec fn times_cut(boards: [Board], index: Int) -> Int {
  boards.sum(each => each.cuts.count(cut => cut.piece.index == index))
}

// A piece that's matched with the one listed before it is cut directly after that one.
pub spec fn keeps_grain(pieces: [Piece], boards: [Board]) -> Bool {
  every each in boards {
    every at, cut in each.cuts {
      index = cut.piece.index
      if 0 < index < pieces.size and job.are_matched(pieces[index - 1], pieces[index]) {
        at > 0 and each.cuts[at - 1].piece.index == index - 1
      }
    }
  }
}

// No leftover is used twice, or without being there. Afterward the rack has those that weren't
// used, the offcuts that are worth keeping, and nothing else.
pub spec fn updates_rack(boards: [Board], shop: Shop, before: [Length], after: [Length]) -> Bool {
  every length: Length {
    had = before.count(each => each == length)
    used = boards.count(each => each.source is :rack and each.length == length)
    kept = boards.count(each => each.offcut == length and length >= shop.keep)
    used <= had and after.count(each => each == length) == had - used + kept
  }
}

pub spec fn waste_on(subject: Board, shop: Shop) -> Int {
  subject.cuts.sum(cut => cut.kerf) + if subject.offcut < shop.keep { subject.offcut } else { 0 }
}

pub spec fn new_length(boards: [Board]) -> Int {
  boards.sum(each => if each.source is :new { Int(each.length) } else { 0 })
}

// The waste that's reported is the waste that plans are judged by.
pub proof fn usage_has_all_waste(subject: Board, shop: Shop) {
  claim subject.usage(shop).waste() == waste_on(subject, shop)
}

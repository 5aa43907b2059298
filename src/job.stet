// What the shop wants cut. Every length is in whole millimeters.
import unicode

// The packer keeps lengths and board numbers in 16-bit lanes, which is where these limits come
// from. A length plus a blade has to fit in 15 bits, and a wood's pieces plus its leftovers in 16.
pub const max_length = 30_000
pub const max_blade = 1000
pub const max_count = 30_000

pub type Length = Int where 1 <= it <= max_length
pub type Blade = Int where 0 <= it <= max_blade
pub type Count = Int where 1 <= it <= max_count

// An offcut of at least `keep` goes on the rack, and a shorter one is scrap.
pub data Shop { blade: Blade, keep: Length }

// A piece's place in a grain-matched group. The first has position 1.
pub data Grain { group: Text, position: Int }

// `index` is the piece's place in its wood's list, and tells apart pieces that look alike.
pub data Piece { index: Size, label: Text, length: Length, grain: Grain? = none }

// `stock` has the lengths in which new boards can be bought.
pub data Wood { name: Text, stock: List<Length> = [], pieces: List<Piece> = [] }

pub data Job { shop: Shop, woods: List<Wood> }

// Two names are the same wood if they have the same key. It leaves out case, invisible characters
// and spaces, except for a space between digits, since "1 1/2" isn't "11/2".
pub fn wood_key(name: Str) -> Text {
  var key = "", follows_digit = false, follows_space = false
  for char in name.chars {
    if char.is_space() {
      follows_space = true
    } else if not unicode.is_default_ignorable(char) {
      if follows_digit and follows_space and unicode.is_digit(char) { key.add(" ") }
      key.push_char(char)
      (follows_digit, follows_space) = (unicode.is_digit(char), false)
    }
  }

  unicode.name_key(key)
}

// Whether this piece has to be cut directly after the one that's listed before it.
pub fn Piece.continues_grain(self) -> Bool { @grain is some(grain) and grain.position > 1 }

// Whether `second` is the piece after `first` in a grain group. Claims use this, and not
// `continues_grain`, so that a slip in the code can't change what they mean.
pub spec fn are_matched(first: Piece, second: Piece) -> Bool {
  first.grain is some(left)
    and second.grain is some(right)
    and left.group == right.group
    and left.position + 1 == right.position
}

// Each piece knows its place, and each in a grain group either begins it or follows on.
pub spec fn are_numbered(pieces: [Piece]) -> Bool {
  every at, piece in pieces {
    piece.index == at
      and if piece.grain is some(grain) {
        grain.position == 1
          or (grain.position > 1 and at > 0 and are_matched(pieces[at - 1], piece))
      }
  }
}

pub spec fn Wood.is_valid(self) -> Bool {
  @pieces.size <= max_count and @stock.size <= max_length and are_numbered(@pieces)
}

pub spec fn Job.is_valid(self) -> Bool {
  are_different(@woods) and every wood in @woods { wood.is_valid() }
}

// If a wood were there twice, both would take the same leftovers.
pub spec fn are_different(woods: [Wood]) -> Bool {
  every later, wood in woods {
    every earlier in 0..later { wood_key(woods[earlier].name) != wood_key(wood.name) }
  }
}

// What the shop wants cut. Every length is in whole millimeters.
import unicode

// The packer keeps lengths and board numbers in 16-bit lanes, which is where these limits come
// from. A length plus a blade has to fit in 15 bits, and a wood's pieces plus its leftovers in 16.
pub const max_length = 30_000
pub const max_blade = 1000
pub const max_count = 30_000

pub const max_trim = 1000

// The most pieces that a small wood can have, counting a grain group as one.
pub const max_small_runs = 12

pub type Length = Int where 1 <= it <= max_length
pub type Blade = Int where 0 <= it <= max_blade
pub type Trim = Int where 0 <= it <= max_trim
pub type Count = Int where 1 <= it <= max_count
pub type Position = Int where 0 <= it <= max_length

// A part of a board, measured from its left end.
pub data Extent { start: Position, end: Position } where start < end

pub Extent is Ordered

pub fn Extent.length(self) -> Length { @end - @start }

// An offcut of at least `keep` goes on the rack, and a shorter one is scrap.
pub data Shop { blade: Blade, keep: Length }

// A piece's place in a grain-matched group. The first has position 1.
pub data Grain { group: Text, position: Int }

// Anything after a piece's length is its label, so this keeps "72 cm" from being cut as 72 mm.
pub type Label = Text where not begins_like_size(it)

// `index` is the piece's place in its wood's list, and tells apart pieces that look alike.
pub data Piece { index: Size, label: Label, length: Length, grain: Grain? = none }

// `stock` has the lengths in which new boards can be bought, and `trim` comes off both their ends.
pub data Wood { name: Text, stock: List<Length> = [], trim: Trim = 0, pieces: List<Piece> = [] }

pub data Job { shop: Shop, woods: List<Wood> }

fn begins_like_size(text: Str) -> Bool {
  begins_with_unit(text) or begins_with_fraction(text) or begins_with_dimension(text)
}

// A capital "M" is a fair label, as in L, M and R.
fn begins_with_unit(text: Str) -> Bool {
  (word, _) = text.cut(' ')
  word == "m" or word.lower_ascii() is "cm" | "in" | "inch" | "inches" | "ft" | "feet"
}

fn begins_with_fraction(text: Str) -> Bool {
  (digits, rest) = unicode.split_prefix_where(text, char => char.is_digit())
  not digits.is_empty() and rest.strip_prefix("/") is some(below) and begins_with_digit(below)
}

// As in "x 57".
fn begins_with_dimension(text: Str) -> Bool {
  ["x", "X", "×"].any(
    times => text.strip_prefix(times) is some(rest) and begins_with_digit(rest.trim_start())
  )
}

fn begins_with_digit(text: Str) -> Bool { text.get(0) is some(byte) and byte.is_digit() }

// Two names are the same wood if they have the same key. It leaves out case, invisible characters
// and spaces, except for a space between digits, since "1 1/2" isn't "11/2". It has "x" for "×".
pub fn wood_key(name: Str) -> Text {
  var key = "", follows_digit = false, follows_space = false
  for char in name.chars {
    if char.is_space() {
      follows_space = true
    } else if not unicode.is_default_ignorable(char) {
      if follows_digit and follows_space and unicode.is_digit(char) { key.add(" ") }
      key.push_char(if char == '×' { 'x' } else { char })
      (follows_digit, follows_space) = (unicode.is_digit(char), false)
    }
  }

  unicode.name_key(key)
}

// Whether this piece has to be cut directly after the one that's listed before it.
pub fn Piece.continues_grain(self) -> Bool { @grain is some(grain) and grain.position > 1 }

// A small wood gets a plan if there's any way to cut it, even if every try fails.
pub fn Wood.is_small(self) -> Bool {
  @stock.is_empty() and @pieces.count(piece => not piece.continues_grain()) <= max_small_runs
}

// Whether `second` is the piece after `first` in a grain group. Claims use this, and not
// `continues_grain`, so that a slip in the code can't change what they mean.
pub spec fn are_matched(first: Piece, second: Piece) -> Bool {
  first.grain is some(left)
    and second.grain is some(right)
    and left.group == right.group
    and left.position + 1 == right.position
}

// Each piece knows its place, and each in a grain group either begins it or follows on.
pub spec fn are_numbered(pieces: [Piece]) -> Bool {
  every at, piece in pieces {
    piece.index == at
      and if piece.grain is some(grain) {
        grain.position == 1
          or (grain.position > 1 and at > 0 and are_matched(pieces[at - 1], piece))
      }
  }
}

pub spec fn Wood.is_valid(self) -> Bool {
  @pieces.size <= max_count and @stock.size <= max_length and are_numbered(@pieces)
}

pub spec fn Job.is_valid(self) -> Bool {
  are_different(@woods) and every wood in @woods { wood.is_valid() }
}

// If a wood were there twice, both would take the same leftovers.
pub spec fn are_different(woods: [Wood]) -> Bool {
  every later, wood in woods {
    every earlier in 0..later { wood_key(woods[earlier].name) != wood_key(wood.name) }
  }
}

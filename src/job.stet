// What the shop wants cut. Every length is in whole millimeters.

// The packer keeps lengths and board numbers in 16-bit lanes, which is where these limits come
// from. A length plus a blade has to fit in 15 bits, and a wood's pieces plus its leftovers in 16.
pub const max_length = 30_000
pub const max_blade = 1000
pub const max_count = 30_000

pub type Length = Int where 1 <= it <= max_length
pub type Blade = Int where 0 <= it <= max_blade
pub type Count = Int where 1 <= it <= max_count

// An offcut of at least `keep` goes on the rack, and a shorter one is scrap.
pub data Shop { blade: Blade, keep: Length }

// A piece's place in a grain-matched group. The first has position 1.
pub data Grain { group: Text, position: Int }

// `index` is the piece's place in its wood's list, and tells apart pieces that look alike.
pub data Piece { index: Size, label: Text, length: Length, grain: Grain? = none }

// `stock` has the lengths in which new boards can be bought.
pub data Wood { name: Text, stock: List<Length> = [], pieces: List<Piece> = [] }

pub data Job { shop: Shop, woods: List<Wood> }

// Whether this piece has to be cut directly after the one that's listed before it.
pub fn Piece.continues_grain(self) -> Bool { @grain is some(grain) and grain.position > 1 }

// A row has a 16-bit number for each lane, and is one vector with AVX-512.
import masks

pub const lane_count = 32

pub type Lane = Int where 0 <= it < lane_count
pub type Row = [u16; lane_count]

// A set of lanes, with a bit for each.
pub type Mask = u32

pub const all_lanes: Mask = 0xffff_ffff

pub inline fn row_of(value: fn(Lane) -> u16) -> Row {
  var row: Row = [0; lane_count]
  for lane in 0..lane_count { row[lane] = value(lane) }
  row
}

pub inline fn lanes_where(holds: fn(Lane) -> Bool) -> Mask { masks.bitmask_x32(holds) }

pub inline fn only(lane: Lane) -> Mask { u32(1) << lane }

pub inline fn each_lane(lanes: Mask, visit: fn(Lane)) {
  var left = lanes
  while left != 0 {
    visit(left.trailing_zeros())
    left &= left - 1
  }
}

// Boards are kept in blocks. Row j of block b is for board number `b * block_size + j`.
pub const block_size = 8

pub type Block = [Row; block_size]

pub const empty_block: Block = [[0; lane_count]; block_size]

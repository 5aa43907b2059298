// A row has a 16-bit number for each lane, and is one vector with AVX-512.
import masks

pub const lane_count = 32

pub type Lane = Int where 0 <= it < lane_count
pub type Row = [u16; lane_count]

// A lane's number in one of the rows, or 0 if there's no such row.
pub spec fn cell(rows: [Row], at: Int, lane: Lane) -> u16 {
  if 0 <= at < rows.size { rows[at][lane] } else { 0 }
}

// A lane's numbers in the first `count` rows.
pub spec fn column(rows: [Row], lane: Lane, count: Int) -> [Int] {
  opaque

  claim result.size == max(count, 0) and every at in 0..count { result[at] == cell(rows, at, lane) }

  range_list(0, count).map(at => Int(cell(rows, at, lane)))
}

// A set of lanes, with a bit for each.
pub type Mask = u32

pub const all_lanes: Mask = 0xffff_ffff

pub inline fn row_of(value: fn(Lane) -> u16) -> Row {
  var row: Row = [0; lane_count]
  for lane in 0..lane_count { row[lane] = value(lane) }
  row
}

pub inline fn lanes_where(holds: fn(Lane) -> Bool) -> Mask { masks.bitmask_x32(holds) }

pub inline fn any_lane(holds: fn(Lane) -> Bool) -> Bool { lanes_where(holds) != 0 }

pub inline fn only(lane: Lane) -> Mask { u32(1) << lane }

pub spec fn has_lane(lanes: Mask, lane: Lane) -> Bool { (lanes >> lane) & 1 == 1 }

pub inline fn each_lane(lanes: Mask, visit: fn(Lane)) {
  var left = lanes
  while left != 0 {
    visit(left.trailing_zeros())
    left &= left - 1
  }
}

// Replaces each index in `rows` with its entry.
pub fn look_up(entries: [u16], edit rows: [Row]) {
  proved require every row in rows {
    every lane in 0..lane_count { row[lane] < entries.size }
  }

  claim never panics
  claim every at, row in rows {
    every lane in 0..lane_count { entries.get((old rows)[at][lane]) == row[lane] }
  }

  for edit row in rows {
    for lane in 0..lane_count { row[lane] = entries[row[lane]] }
  }
}

// Rows are scanned a block at a time.
pub const block_size = 8

pub type Block = [Row; block_size]

pub const empty_block: Block = [[0; lane_count]; block_size]

pub spec fn is_block(block: Block, rows: [Row], number: Int) -> Bool {
  0 <= number
    and (number + 1) * block_size <= rows.size
    and every j in 0..block_size { block[j] == rows[number * block_size + j] }
}

pub inline fn block_at(rows: [Row], number: Size) -> Block {
  claim is_block(result, rows, number)

  first = number * block_size
  part = rows[first..first + block_size]
  var block = empty_block
  for j in 0..block_size { block[j] = part[j] }
  block
}

// This stands for the room of a board that a scan is to ignore. Real rooms fit in 15 bits, so
// they're compared as signed numbers, which makes this the least.
pub const hidden: u16 = 0xffff

pub inline fn reaches(room: u16, least: u16) -> Bool { i16.wrap(room) >= i16.wrap(least) }

pub inline fn any_reaches(rooms: Row, least: Row) -> Bool {
  claim result == any lane in 0..lane_count { reaches(rooms[lane], least[lane]) }

  any_lane(lane => reaches(rooms[lane], least[lane]))
}

pub spec fn is_most(most: u16, rooms: Block, lane: Lane) -> Bool {
  (every j in 0..block_size { reaches(most, rooms[j][lane]) })
    and any j in 0..block_size { most == rooms[j][lane] }
}

pub inline fn most_of(rooms: Block) -> Row {
  claim every lane in 0..lane_count { is_most(result[lane], rooms, lane) }

  var most = rooms[0]
  for j in 1..block_size {
    most = row_of(lane => u16.wrap(max(i16.wrap(most[lane]), i16.wrap(rooms[j][lane]))))
  }

  most
}

// The preferences of 32 seeds, with each random number drawn for all of them at once.
import ./preferences { Preferences, Question, Seed, Taste, random_bits }
import ./problem { Problem, Span }
import ./rows { Mask, Row, lane_count, look_up, only, row_of }

pub type Seeds = [Seed; lane_count]

pub type LanePreferences {
  keys: [u32; lane_count] = [0; lane_count],
  tastes: Row = [0; lane_count],
  pub readonly tolerance: Row = [0; lane_count],
  pub readonly roomy: Row = [0; lane_count],
  pub readonly buys_ahead: Mask = 0,
  favorite_stock: Row = [0; lane_count],
  loyalty: Row = [0; lane_count],

  // The taste of every lane, or else :scattered, which covers any mixer.
  pub readonly shared_taste: Taste = :scattered,
}

pub fn LanePreferences.blank() -> LanePreferences { LanePreferences {} }

pub fn LanePreferences.new(problem: Problem, seeds: Seeds) -> LanePreferences {
  var all = LanePreferences {}
  for lane, seed in seeds {
    likes = Preferences.new(problem, seed)
    all.keys[lane] = likes.key
    all.tastes[lane] = u16(Int(likes.taste))
    is_shared = lane == 0 or likes.taste == all.shared_taste
    all.shared_taste = if is_shared { likes.taste } else { :scattered }
    all.tolerance[lane] = likes.tolerance
    all.roomy[lane] = likes.roomy
    if likes.buys_ahead { all.buys_ahead |= only(lane) }
    if not problem.stock.is_empty() { all.favorite_stock[lane] = u16(likes.favorite_stock) }
    all.loyalty[lane] = u16(likes.loyalty)
  }

  all
}

// Fills `aims` for the steps from `first` on.
pub fn LanePreferences.fill_aims(self, problem: Problem, first: Size, edit aims: [Row]) {
  @pick_later_steps(u16(problem.runs.size), first, edit aims)
  look_up(problem.aim_sizes, edit aims)
}

// The last step has none after it, so it picks the one past the end.
simd fn LanePreferences.pick_later_steps(self, step_count: u16, first: Size, edit picks: [Row]) {
  for at in 0..picks.size {
    next = u16(first + at + 1)
    drawn = @draw(:aim, first + at, step_count -% next)
    picks[at] = row_of(lane => next +% drawn[lane])
  }
}

pub inline fn LanePreferences.mixers(self, step: Size) -> Row {
  drawn = @draw(:mixer, step, 0xffff)
  row_of(lane => {
    steady: u16 = if @tastes[lane] == u16(Int(Taste.fullest)) { 1 } else { 0xffff }
    if @tastes[lane] == u16(Int(Taste.scattered)) { drawn[lane] | 1 } else { steady }
  })
}

// Returns the stock that each lane would buy as board number `place`, or none if no stock can hold
// a run of `size`.
pub inline fn LanePreferences.new_boards(self, problem: Problem, place: Size, size: Span) -> Row? {
  shortest = u16(try problem.stock.find_where(stock => stock >= size))
  if shortest == problem.stock.size - 1 { return [u16(problem.stock[shortest]); lane_count] }

  urges = @draw(:loyalty, place, 256)
  others = @draw(:stock, place, u16(problem.stock.size))
  picks = row_of(lane => {
    max(if urges[lane] < @loyalty[lane] { @favorite_stock[lane] } else { others[lane] }, shortest)
  })

  // This takes a pass for each stock length or for each lane's pick, whichever are fewer.
  var spans: Row = [0; lane_count]
  for pass in 0..min(problem.stock.size, lane_count) {
    pick = if problem.stock.size <= lane_count { u16(pass) } else { picks[pass] }
    span = problem.stock[pick]
    spans = row_of(lane => if picks[lane] == pick { span } else { spans[lane] })
  }

  spans
}

inline fn LanePreferences.draw(self, question: Question, index: Size, limit: u16) -> Row {
  salt = preferences.salt(question, index)
  bits = row_of(lane => u16(random_bits(@keys[lane], salt)))
  row_of(lane => u16((u32(bits[lane]) * u32(limit)) >> 16))
}

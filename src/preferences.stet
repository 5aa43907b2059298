// What a seed means. Each random number is a hash of the seed and of the question that it answers,
// so it doesn't depend on the order in which a packer asks. A change here changes every seed's
// plan.
import ./problem { Problem, Span }

pub type Seed = u32

// More than any board's room, so that every fit counts as snug.
pub const always_snug: u16 = 0x7fff

// Apart from `always_snug`, a tolerance is less than this.
pub const tolerance_limit: u16 = 128

// Which board to choose, of those that would still have plenty of room.
pub type Taste = fullest | emptiest | scattered

pub type Preferences {
  pub readonly key: u32,
  pub readonly taste: Taste = :fullest,

  // A fit is snug if it leaves at most this much room.
  pub readonly tolerance: u16 = always_snug,

  // A fit is roomy if it leaves at least this much.
  pub readonly roomy: u16 = 0,

  // Whether to take new boards before they're needed, until there's enough wood for the whole list.
  // That gives each run many more chances of a snug fit.
  pub readonly buys_ahead: Bool = false,

  // The stock length to try first, and how many times in 256 to stay with it.
  pub readonly favorite_stock: Int,
  pub readonly loyalty: Int = 256,
}
  claim @tolerance < tolerance_limit or @tolerance == always_snug
  claim @roomy < always_snug

pub spec fn Preferences.suits(self, problem: Problem) -> Bool {
  problem.stock.is_empty() or 0 <= @favorite_stock < problem.stock.size
}

pub fn Preferences.new(problem: Problem, seed: Seed) -> Preferences {
  claim never panics
  claim result.suits(problem)

  key = mix(seed)

  // Seed 0 is the textbook "best fit decreasing", so a search never does worse than that.
  if seed == 0 {
    return Preferences { key, favorite_stock: problem.stock.size - 1 }
  }

  // Room is worth having if it makes a leftover, or if a short run may still fit in it.
  roomy = if problem.runs.last() is some(shortest) and draw(key, :setup, 0, 2) == 0 {
    Int(shortest.size) + draw(key, :setup, 1, 200)
  } else {
    problem.shop.keep + problem.shop.blade
  }

  Preferences {
    key,
    taste: Taste.all[draw(key, :setup, 2, 3)],
    tolerance: u16(draw(key, :setup, 3, tolerance_limit >> draw(key, :setup, 4, 7))),
    roomy: u16(roomy),
    buys_ahead: true,
    favorite_stock: draw(key, :setup, 5, u16(problem.stock.size)),
    loyalty: draw(key, :setup, 6, 257),
  }
}

// Returns the size of a later run that this step tries to leave just enough room for, or 0 at the
// last step.
pub inline fn Preferences.aim(self, problem: Problem, step: Size) -> u16 {
  proved require step < problem.runs.size
  claim never panics

  later = u16(problem.runs.size - step - 1)
  if later == 0 { 0 } else { problem.runs[step + 1 + draw(@key, :aim, step, later)].size }
}

// Roomy fits are ranked by their room times this number, modulo 2^16.
pub inline fn Preferences.mixer(self, step: Size) -> u16 {
  claim never panics
  claim result % 2 == 1

  match @taste {
    :fullest => 1
    :emptiest => 0xffff
    :scattered => u16(draw(@key, :mixer, step, 0xffff)) | 1
  }
}

// Returns the stock to buy as board number `place`, or none if no stock can hold a run of `size`.
pub fn Preferences.new_board(self, problem: Problem, place: Size, size: Span) -> Span? {
  proved require @suits(problem)
  claim never panics
  claim (result is not none) == any span in problem.stock { span >= size }
  claim if result is some(span) { span >= size and problem.stock.has(span) }

  shortest = try problem.stock.find_where(stock => stock >= size)
  wanted = if draw(@key, :loyalty, place, 256) < @loyalty {
    @favorite_stock
  } else {
    draw(@key, :stock, place, u16(problem.stock.size))
  }

  problem.stock[max(wanted, shortest)]
}

pub type Question = setup | aim | mixer | loyalty | stock

// Returns a random number below `limit`, or 0 if the limit is 0.
inline fn draw(key: u32, question: Question, index: Size, limit: u16) -> Size {
  claim result == drawn_for(key, question, index, limit)

  (random_bits(key, salt(question, index)) * u32(limit)) >> 16
}

pub spec fn drawn_for(key: u32, question: Question, index: Size, limit: u16) -> Int {
  opaque

  claim 0 <= result < max(limit, 1)

  random_bits(key, salt(question, index)) * limit / 0x1_0000
}

pub inline fn salt(question: Question, index: Size) -> u32 {
  u32.wrap(index * Question.all.size + Int(question)) *% 0x9e37_79b9
}

// Returns 16 random bits.
pub inline fn random_bits(key: u32, salted: u32) -> u32 { mix(key +% salted) >> 16 }

// This is the finalizer of MurmurHash3.
inline fn mix(value: u32) -> u32 {
  first = (value ^ (value >> 16)) *% 0x85eb_ca6b
  second = (first ^ (first >> 13)) *% 0xc2b2_ae35
  second ^ (second >> 16)
}

// The preferences of 32 seeds, with each random number drawn for all of them at once.
import ./preferences { Preferences, Question, Seed, Taste, drawn_for, random_bits }
import ./problem { Problem, Span }
import ./proofs/course { Course, course_of }
import ./rows { Lane, Mask, Row, has_lane, lane_count, look_up, only, row_of }

pub type Seeds = [Seed; lane_count]

pub type LanePreferences {
  keys: [u32; lane_count] = [0; lane_count],
  tastes: Row = [0; lane_count],
  pub readonly tolerance: Row = [0; lane_count],
  pub readonly roomy: Row = [0; lane_count],
  pub readonly buys_ahead: Mask = 0,
  favorite_stock: Row = [0; lane_count],
  loyalty: Row = [0; lane_count],

  // The taste of every lane, or else :scattered, which covers any mixer.
  pub readonly shared_taste: Taste = :scattered,

  pub readonly courses: ProofOnly<List<Course>> = proof_only([]),
}

// Whether a lane has the preferences of this course.
pub spec fn LanePreferences.follows(self, lane: Lane, course: Course) -> Bool {
  likes = course.likes
  likes.suits(course.problem)
    and @keys[lane] == likes.key
    and @tastes[lane] == Int(likes.taste)
    and (@shared_taste is :scattered or @shared_taste == likes.taste)
    and @tolerance[lane] == likes.tolerance
    and @roomy[lane] == likes.roomy
    and has_lane(@buys_ahead, lane) == likes.buys_ahead
    and (course.problem.stock.is_empty() or @favorite_stock[lane] == likes.favorite_stock)
    and @loyalty[lane] == likes.loyalty
}

pub spec fn LanePreferences.is_for(self, problem: Problem) -> Bool {
  @courses.size == lane_count and every lane in 0..lane_count {
    @courses[lane].problem == problem and @follows(lane, @courses[lane])
  }
}

pub fn LanePreferences.blank() -> LanePreferences { LanePreferences {} }

pub fn LanePreferences.new(problem: Problem, seeds: Seeds) -> LanePreferences {
  claim never panics
  claim result.is_for(problem)
  claim every lane in 0..lane_count { result.courses.get(lane) == course_of(problem, seeds[lane]) }

  var all = LanePreferences {}
  for lane, seed in seeds {
    invariant all.courses.size == lane
    invariant every done in 0..lane {
      all.courses[done] == course_of(problem, seeds[done]) and all.follows(done, all.courses[done])
    }

    invariant every later in lane..lane_count { not has_lane(all.buys_ahead, later) }

    likes = Preferences.new(problem, seed)
    all.keys[lane] = likes.key
    all.tastes[lane] = u16(Int(likes.taste))
    is_shared = lane == 0 or likes.taste == all.shared_taste
    all.shared_taste = if is_shared { likes.taste } else { :scattered }
    all.tolerance[lane] = likes.tolerance
    all.roomy[lane] = likes.roomy
    if likes.buys_ahead { all.buys_ahead |= only(lane) }
    if not problem.stock.is_empty() { all.favorite_stock[lane] = u16(likes.favorite_stock) }
    all.loyalty[lane] = u16(likes.loyalty)
    all.courses = proof_only(all.courses + [Course { problem, likes }])
  }

  all
}

// Fills `aims` for the steps from `first` on.
pub fn LanePreferences.fill_aims(self, problem: Problem, first: Size, edit aims: [Row]) {
  proved require @is_for(problem), first + aims.size <= problem.runs.size
  claim never panics
  claim if @is_for(problem) and first + aims.size <= problem.runs.size {
    every at, row in aims {
      every lane in 0..lane_count { row[lane] == @courses[lane].aim(first + at) }
    }
  }

  @pick_later_steps(u16(problem.runs.size), first, edit aims)
  look_up(problem.aim_sizes, edit aims)
}

// The last step has none after it, so it picks the one past the end.
simd fn LanePreferences.pick_later_steps(self, step_count: u16, first: Size, edit picks: [Row]) {
  claim every at, row in picks {
    every lane in 0..lane_count {
      if first + at < step_count {
        row[lane]
          == first
            + at
            + 1
            + drawn_for(@keys[lane], :aim, first + at, u16(step_count - first - at - 1))
      }
    }
  }

  for at in 0..picks.size {
    next = u16(first + at + 1)
    drawn = @draw(:aim, first + at, step_count -% next)
    picks[at] = row_of(lane => next +% drawn[lane])
  }
}

pub inline fn LanePreferences.mixers(self, step: Size) -> Row {
  claim every lane in 0..lane_count {
    if @courses.get(lane) is some(course)
        and @follows(lane, course)
        and step < course.problem.runs.size {
      result[lane] == course.mixer(step)
    }
  }

  drawn = @draw(:mixer, step, 0xffff)
  row_of(lane => {
    steady: u16 = if @tastes[lane] == u16(Int(Taste.fullest)) { 1 } else { 0xffff }
    if @tastes[lane] == u16(Int(Taste.scattered)) { drawn[lane] | 1 } else { steady }
  })
}

// Returns the stock that each lane would buy as board number `place`, or none if no stock can hold
// a run of `size`.
pub inline fn LanePreferences.new_boards(self, problem: Problem, place: Size, size: Span) -> Row? {
  proved require @is_for(problem)
  claim never panics
  claim (result is not none) == any span in problem.stock { span >= size }
  claim if @is_for(problem) and result is some(row) {
    every lane in 0..lane_count {
      @courses[lane].likes.new_board(problem, place, size) is some(span) and span == row[lane]
    }
  }

  shortest = u16(try problem.stock.find_where(stock => stock >= size))
  if shortest == problem.stock.size - 1 { return [u16(problem.stock[shortest]); lane_count] }

  urges = @draw(:loyalty, place, 256)
  others = @draw(:stock, place, u16(problem.stock.size))
  picks = row_of(lane => {
    max(if urges[lane] < @loyalty[lane] { @favorite_stock[lane] } else { others[lane] }, shortest)
  })

  // This takes a pass for each stock length or for each lane's pick, whichever are fewer.
  var spans: Row = [0; lane_count]
  for pass in 0..min(problem.stock.size, lane_count) {
    invariant every lane in 0..lane_count {
      turn = if problem.stock.size <= lane_count { Int(picks[lane]) } else { lane }
      if turn < pass {
        problem.stock.get(picks[lane]) is some(picked) and spans[lane] == picked
      }
    }

    pick = if problem.stock.size <= lane_count { u16(pass) } else { picks[pass] }
    span = problem.stock[pick]
    spans = row_of(lane => if picks[lane] == pick { span } else { spans[lane] })
  }

  spans
}

inline fn LanePreferences.draw(self, question: Question, index: Size, limit: u16) -> Row {
  claim every lane in 0..lane_count {
    result[lane] == drawn_for(@keys[lane], question, index, limit)
  }

  salt = preferences.salt(question, index)
  bits = row_of(lane => u16(random_bits(@keys[lane], salt)))
  row_of(lane => u16((u32(bits[lane]) * u32(limit)) >> 16))
}

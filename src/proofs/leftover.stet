// Why one pass over the flaws finds just the clear wood.
part of leftover

// Where the clear wood can begin again after the first `count` flaws.
spec fn Leftover.resumes_at(self, blade: Int, count: Int) -> Int {
  flaw = @flaws.get(count - 1) else return 0
  min(max(flaw.end, flaw.start + blade), @length)
}

// The wood is clear in `from..middle`, and flawed in `middle..until`.
proof fn flawed_length_grows(flaws: [Extent], blade: Int, from: Int, middle: Int, until: Int) {
  require 0 <= from <= middle <= until
  require every at in from..until { is_flawed(flaws, blade, at) == (at >= middle) }
  claim flawed_length(flaws, blade, until) == flawed_length(flaws, blade, from) + until - middle

  if from < until {
    flawed_length_grows(flaws, blade, from, min(middle, until - 1), until - 1)
  }
}

proof fn clear_wood_grows(
  before: [Extent],
  after: [Extent],
  from: Position,
  middle: Position,
  until: Position,
  flaws: [Extent],
  blade: Int,
) {
  require from <= middle <= until, are_clear_wood(before, 0, from, flaws, blade)
  require if before.last() is some(last) { last.end < from }
  require every at in from..until { is_flawed(flaws, blade, at) == (at >= middle) }
  require after
    == if from < middle { before + [Extent { start: from, end: middle }] } else { before }
  claim are_clear_wood(after, 0, until, flaws, blade)

  flawed_length_grows(flaws, blade, from, middle, until)
}

pub proof fn flawless_wood_is_clear(extent: Extent, blade: Int) {
  claim are_clear_wood([extent], extent.start, extent.end, [], blade)
}

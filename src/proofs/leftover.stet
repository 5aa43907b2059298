// Why one pass over the flaws finds just the clear wood.
part of leftover

// Where the clear wood can begin again after the first `count` flaws.
spec fn Leftover.resumes_at(self, blade: Int, count: Int) -> Int {
  flaw = @flaws.get(count - 1) else return 0
  min(max(flaw.end, flaw.start + blade), @length)
}

proof fn Leftover.flaws_rise(self, earlier: Int, later: Int) {
  require 0 <= earlier < later < @flaws.size
  claim @flaws[earlier].end < @flaws[later].start

  if earlier + 1 < later { @flaws_rise(earlier, later - 1) }
}

// The wood is clear from there up to the next flaw, or to the board's end.
proof fn Leftover.is_clear_before(self, blade: Int, next: Int) {
  require 0 <= next <= @flaws.size
  claim every at in @resumes_at(blade, next)..(@flaws.get(next)?.start else @length) {
    not is_flawed(@flaws, blade, at)
  }

  prove every earlier in 0..next - 1 { @flaws[earlier].end < @flaws[next - 1].start } by {
    @flaws_rise(earlier, next - 1)
  }

  prove every later in next + 1..@flaws.size { @flaws[next].end < @flaws[later].start } by {
    @flaws_rise(next, later)
  }
}

// The wood is clear in `from..middle`, and flawed in `middle..until`.
proof fn flawed_length_grows(flaws: [Extent], blade: Int, from: Int, middle: Int, until: Int) {
  require 0 <= from <= middle <= until
  require every at in from..until { is_flawed(flaws, blade, at) == (at >= middle) }
  claim flawed_length(flaws, blade, until) == flawed_length(flaws, blade, from) + until - middle

  if from < until {
    flawed_length_grows(flaws, blade, from, min(middle, until - 1), until - 1)
  }
}

proof fn clear_wood_grows(
  before: [Extent],
  after: [Extent],
  from: Position,
  middle: Position,
  until: Position,
  flaws: [Extent],
  blade: Int,
) {
  require from <= middle <= until, are_clear_wood(before, 0, from, flaws, blade)
  require if before.last() is some(last) { last.end < from }
  require every at in from..until { is_flawed(flaws, blade, at) == (at >= middle) }
  require after
    == if from < middle { before + [Extent { start: from, end: middle }] } else { before }
  claim are_clear_wood(after, 0, until, flaws, blade)

  flawed_length_grows(flaws, blade, from, middle, until)
  unfold are_clear_wood(before, 0, from, flaws, blade)
  prove every at: Int {
    covers(after, at) == (covers(before, at) or from <= at < middle)
  }

  unfold are_clear_wood(after, 0, until, flaws, blade)
}

pub proof fn flawless_wood_is_clear(extent: Extent, blade: Int) {
  claim are_clear_wood([extent], extent.start, extent.end, [], blade)

  flawed_length_grows([], blade, 0, extent.end, extent.end)
  unfold are_clear_wood([extent], extent.start, extent.end, [], blade)
}

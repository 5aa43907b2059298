// A board on the rack, and the clear wood between its flaws.
part proofs/leftover

import ./job { Blade, Extent, Length, Position }

// The flaws are as the rack lists them, and not widened, since the next job may have another blade.
pub data Leftover { length: Length, flaws: List<Extent> = [] }
  where (every flaw in flaws { flaw.end <= length }) and are_apart(flaws)

// Each flaw can add a stretch for the packers to number, so it counts toward a wood's limit.
pub spec fn counted(leftovers: [Leftover]) -> Int { leftovers.sum(each => 1 + each.flaws.size) }

// Whether each starts beyond the end of those before it.
pub fn are_apart(extents: [Extent]) -> Bool {
  every at in 1..extents.size { extents[at - 1].end < extents[at].start }
}

// As in "flaws 0-15 600-640".
pub fn flaws_text(flaws: [Extent]) -> Text {
  "flaws {flaws.map(flaw => "{flaw.start}-{flaw.end}").join(" ")}"
}

// What's left once the flaws are cut out, from left to right.
pub fn Leftover.clear_stretches(self, blade: Blade) -> List<Extent> {
  claim never panics
  claim result.size <= @flaws.size + 1
  claim are_clear_wood(result, 0, @length, @flaws, blade)

  var clear = List<Extent>(), start: Position = 0
  for done, flaw in @flaws {
    invariant clear.size <= done and start == @resumes_at(blade, done)

    // The clear wood before `start` has all been found.
    invariant are_clear_wood(clear, 0, start, @flaws, blade)

    // A flaw follows the last stretch, so the next one can't touch it.
    invariant if clear.last() is some(last) { last.end < start }

    spec (before, from) = (clear, start)
    if start < flaw.start { clear.push(Extent { start, end: flaw.start }) }
    start = min(max(flaw.end, flaw.start + blade), @length)
    proof clear_wood_grows(before, clear, from, max(from, flaw.start), start, @flaws, blade)
  }

  spec before = clear
  if start < @length { clear.push(Extent { start, end: @length }) }
  proof clear_wood_grows(before, clear, start, @length, @length, @flaws, blade)

  clear
}

// Whether the millimeter that begins at `at` is in a flaw, or in the one saw cut that removes a
// narrow flaw.
pub spec fn is_flawed(flaws: [Extent], blade: Int, at: Int) -> Bool {
  any flaw in flaws {
    flaw.start <= at and (at < flaw.end or at < flaw.start + blade)
  }
}

pub spec fn flawed_length(flaws: [Extent], blade: Int, length: Int) -> Int {
  range_list(0, length).count(at => is_flawed(flaws, blade, at))
}

// Whether the stretches have each millimeter of `start..end` that isn't flawed, and no other.
pub spec fn are_clear_wood(
  stretches: [Extent],
  start: Int,
  end: Int,
  flaws: [Extent],
  blade: Int,
) -> Bool {
  opaque

  (every at in 1..stretches.size { stretches[at - 1].end < stretches[at].start })
    and (every at: Int {
      covers(stretches, at) == (start <= at < end and not is_flawed(flaws, blade, at))
    })
    and stretches.sum(part => part.length()) + flawed_length(flaws, blade, end) == end - start
}

pub spec fn covers(extents: [Extent], at: Int) -> Bool {
  any part in extents { part.start <= at < part.end }
}

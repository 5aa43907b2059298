// Why the counting sort loses no seed.
part of likeness

spec fn count_below(kinds: [u16], limit: Int) -> Int { kinds.count(kind => kind < limit) }

spec fn count_equal(kinds: [u16], wanted: Int) -> Int { kinds.count(kind => kind == wanted) }

// Where the seed at this distance goes.
spec fn position(kinds: [u16], distance: Int) -> Int {
  kind = kinds.get(distance) else return -1
  count_below(kinds, kind) + count_equal(kinds[..distance], kind)
}

proof fn positions_differ(kinds: [u16], earlier: Int, later: Int) {
  require 0 <= earlier < later < kinds.size
  claim position(kinds, earlier) != position(kinds, later)

  (one, other) = (kinds[earlier], kinds[later])
  prove if one < other {
    count_below(kinds, one) + count_equal(kinds, one) <= count_below(kinds, other)
  }

  prove if other < one {
    count_below(kinds, other) + count_equal(kinds, other) <= count_below(kinds, one)
  }
}

proof fn position_is_inside(kinds: [u16], distance: Int) {
  require 0 <= distance < kinds.size
  claim position(kinds, distance) < kinds.size
}

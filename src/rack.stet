// The rack of leftover boards, and the file that lists them.
must only panic explicitly

import ./job { Length, max_count, wood_key }
import ./syntax

// One wood's leftovers, longest first.
type Shelf { wood: Text, lengths: List<Length> = [] }

// The keys come from wood_key.
pub type Rack { shelves: Map<Text, Shelf> }

pub fn Rack.new() -> Rack { Rack { shelves: Map() } }

// A rack that a plan has added to may have more leftovers than the next plan can take.
pub spec fn Rack.is_within_limit(self) -> Bool {
  every _, shelf in @shelves { shelf.lengths.size <= max_count }
}

pub fn parse(text: Str) -> Rack {
  claim if succeeds { result.is_within_limit() }

  var shelves = Map<Text, Shelf>(), current_key = ""
  for line in syntax.lines(text) {
    invariant every _, shelf in shelves { shelf.lengths.size <= max_count }

    if line.entry() is some(entry) and entry.label.is_empty() {
      edit shelf = shelves.get(current_key) else fail line.lacks_wood()
      if shelf.lengths.size + entry.count > max_count {
        fail line.mistake("one wood can have at most {max_count} leftovers")
      }

      shelf.lengths.grow_by(entry.count, entry.length)
    } else if line.words is ["wood", ..] {
      wood = line.name()
      current_key = wood_key(wood)
      if not shelves.has(current_key) { shelves[current_key] = Shelf { wood } }
    } else {
      fail line.mistake("expected wood NAME or COUNT x MM")
    }
  }

  var rack = Rack.new()
  for _, shelf in shelves { rack.set_lengths(shelf.wood, shelf.lengths) }
  rack
}

// The leftovers of the wood whose name has this key.
pub spec fn Rack.under(self, key: Text) -> [Length] {
  if @shelves.get(key) is some(shelf) { shelf.lengths } else { [] }
}

// Returns a wood's leftovers, longest first, so a plan doesn't depend on the order of the file.
pub fn Rack.lengths(self, wood: Str) -> List<Length> {
  claim result == @under(wood_key(wood))

  shelf = @shelves.get(wood_key(wood)) else return []
  shelf.lengths
}

pub fn Rack.set_lengths(edit self, wood: Str, lengths: [Length]) {
  claim is_permutation(@under(wood_key(wood)), lengths)
  claim every key: Text {
    key == wood_key(wood) or @under(key) == (old self).under(key)
  }

  edit shelf = @shelves.get_or_insert(wood_key(wood), Shelf { wood })
  shelf.lengths = lengths.sorted_by(length => -length)
}

// Writes the rack in the form that `parse` reads.
pub fn Rack.file_text(self) -> Text {
  var sections = List<Text>()
  for _, shelf in @shelves {
    if shelf.lengths.is_empty() { continue }
    var section = "wood {shelf.wood}\n"
    for alike in shelf.lengths.chunks_by(length => length) {
      section.add("{alike.size} x {alike[0]}\n")
    }

    sections.push(section)
  }

  sections.join("\n")
}

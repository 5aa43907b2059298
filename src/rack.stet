// The rack of leftover boards, and the file that lists them.
must only panic explicitly

import ./job { max_count, wood_key }
import ./leftover { Leftover, counted }
import ./syntax

// One wood's leftovers, longest first, and then in order of their flaws.
type Shelf { wood: Text, leftovers: List<Leftover> = [] }

// The keys come from wood_key.
pub type Rack { shelves: Map<Text, Shelf> }

pub fn Rack.new() -> Rack { Rack { shelves: Map() } }

// A rack that a plan has added to may have more leftovers than the next plan can take.
pub spec fn Rack.is_within_limit(self) -> Bool {
  every _, shelf in @shelves { counted(shelf.leftovers) <= max_count }
}

pub fn parse(text: Str) -> Rack {
  claim if succeeds { result.is_within_limit() }

  var shelves = Map<Text, Shelf>(), current_key = ""
  for line in syntax.lines(text) {
    invariant every _, shelf in shelves { counted(shelf.leftovers) <= max_count }

    if line.entry() is some(entry) and entry.label.is_empty() {
      edit shelf = shelves.get(current_key) else fail line.lacks_wood()
      if shelf.leftovers.size + entry.count > max_count {
        fail line.mistake("one wood can have at most {max_count} leftovers")
      }

      shelf.leftovers.grow_by(entry.count, Leftover { length: entry.length })
    } else if line.words is ["wood", ..] {
      wood = line.name()
      current_key = wood_key(wood)
      if not shelves.has(current_key) { shelves[current_key] = Shelf { wood } }
    } else {
      fail line.mistake("expected wood NAME or COUNT x MM")
    }
  }

  var rack = Rack.new()
  for _, shelf in shelves { rack.set_leftovers(shelf.wood, shelf.leftovers) }
  rack
}

// The leftovers of the wood whose name has this key.
pub spec fn Rack.under(self, key: Text) -> [Leftover] {
  if @shelves.get(key) is some(shelf) { shelf.leftovers } else { [] }
}

// Returns a wood's leftovers in the shelf's order, so a plan doesn't depend on the order of the
// file.
pub fn Rack.leftovers(self, wood: Str) -> List<Leftover> {
  claim result == @under(wood_key(wood))

  shelf = @shelves.get(wood_key(wood)) else return []
  shelf.leftovers
}

pub fn Rack.set_leftovers(edit self, wood: Str, leftovers: [Leftover]) {
  claim is_permutation(@under(wood_key(wood)), leftovers)
  claim every key: Text {
    key == wood_key(wood) or @under(key) == (old self).under(key)
  }

  edit shelf = @shelves.get_or_insert(wood_key(wood), Shelf { wood })
  shelf.leftovers = leftovers.sorted_by(each => (-each.length, each.flaws[..]))
}

// Writes the rack in the form that `parse` reads.
pub fn Rack.file_text(self) -> Text {
  var sections = List<Text>()
  for _, shelf in @shelves {
    if shelf.leftovers.is_empty() { continue }
    var section = "wood {shelf.wood}\n"
    for alike in shelf.leftovers.chunks_by(each => (each.length, each.flaws[..])) {
      section.add("{alike.size} x {alike[0].length}\n")
    }

    sections.push(section)
  }

  sections.join("\n")
}

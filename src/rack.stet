// The rack of leftover boards, and the file that lists them.
must only panic explicitly

import ./job { Count, Extent, Length, Wood, max_count, wood_key }
import ./leftover { Leftover, counted, flaws_text }
import ./syntax { Line }

// One wood's leftovers.
type Shelf { wood: Text, leftovers: List<Leftover> = [] }

// The keys come from wood_key. Each shelf is sorted longest first, and then in order of its flaws.
pub type Rack { shelves: Map<Text, Shelf> }

pub fn Rack.new() -> Rack { Rack { shelves: Map() } }

// A rack that a plan has added to may have more leftovers than the next plan can take.
pub spec fn Rack.is_within_limit(self) -> Bool {
  every _, shelf in @shelves { counted(shelf.leftovers) <= max_count }
}

// A shelf that's being read, and how much of it counts toward the limit. That's kept so that each
// line needn't count the shelf again. A Rack has no use for it, since only reading has the limit.
type Listing { shelf: Shelf, count: Size = 0 }

pub fn parse(text: Str) -> Rack {
  claim if succeeds { result.is_within_limit() }

  var listings = Map<Text, Listing>(), current_key = ""
  for line in syntax.lines(text) {
    invariant every _, listing in listings {
      counted(listing.shelf.leftovers) == listing.count <= max_count
    }

    if line.entry() is some(entry) and (entry.label.is_empty() or line.words.get(3) == "flaws") {
      edit listing = listings.get(current_key) else fail line.lacks_wood()
      flaws = if entry.label.is_empty() { [] } else { parse_flaws(line, entry.length) }
      listing.add(line, entry.count, Leftover { length: entry.length, flaws })
    } else if line.words is ["wood", ..] {
      wood = line.name()
      current_key = wood_key(wood)
      if not listings.has(current_key) { listings[current_key] = Listing { shelf: Shelf { wood } } }
    } else {
      fail line.mistake("expected wood NAME or COUNT x MM")
    }
  }

  var rack = Rack.new()
  for _, listing in listings {
    rack.set_leftovers(listing.shelf.wood, listing.shelf.leftovers)
  }

  rack
}

fn Listing.add(edit self, line: Line, count: Count, each: Leftover) {
  proved require counted(@shelf.leftovers) == @count <= max_count
  claim counted(@shelf.leftovers) == @count <= max_count

  total = @count + count * (1 + each.flaws.size)
  if total > max_count {
    fail line.mistake(
      "one wood can have at most {max_count} leftovers, and each flaw counts as one"
    )
  }

  @count = total
  @shelf.leftovers.grow_by(count, each)
}

// Reads the ranges in a line such as "2 x 3050 flaws 0-15 600-640".
fn parse_flaws(line: Line, length: Length) -> List<Extent> {
  claim if succeeds {
    leftover.are_apart(result) and every flaw in result { flaw.end <= length }
  }

  if line.words.size <= 4 {
    fail line.mistake("expected a range after \"flaws\", such as 600-640")
  }

  var flaws = List<Extent>()
  for word in line.words[4..] {
    (start, end) = parse_range(word)
      else fail line.mistake("expected whole millimeters such as 600-640, but found \"{word}\"")
    if end <= start {
      fail line.mistake("the flaw {word} has to end after it starts")
    }

    if end > length {
      fail line.mistake("the flaw {word} runs past the end of the board")
    }

    if flaws.last() is some(last) and start <= last.end {
      fail line.mistake("the flaw {word} has to start beyond the end of the one before it")
    }

    flaws.push(Extent { start, end })
  }

  flaws
}

fn parse_range(word: Str) -> (Int, Int)? {
  (start, end) = word.cut('-')
  (try start.parse_digits(10), try (try end).parse_digits(10))
}

// The leftovers of the wood whose name has this key.
pub spec fn Rack.under(self, key: Text) -> [Leftover] {
  if @shelves.get(key) is some(shelf) { shelf.leftovers } else { [] }
}

// Returns a wood's leftovers in the shelf's order, so a plan doesn't depend on the order of the
// file.
pub fn Rack.leftovers(self, wood: Str) -> List<Leftover> {
  claim result == @under(wood_key(wood))

  shelf = @shelves.get(wood_key(wood)) else return []
  shelf.leftovers
}

// The whole length of these woods' leftovers, flaws included.
pub fn Rack.total_of(self, woods: [Wood]) -> Int {
  claim result == woods.sum(wood => @under(wood_key(wood.name)).sum(each => each.length))

  total = woods.sum(wood => i128(@leftovers(wood.name).sum(each => each.length)))
  Int.of(total) else panic("a rack that's so long wouldn't fit in memory")
}

pub fn Rack.set_leftovers(edit self, wood: Str, leftovers: [Leftover]) {
  claim is_permutation(@under(wood_key(wood)), leftovers)
  claim every key: Text {
    key == wood_key(wood) or @under(key) == (old self).under(key)
  }

  edit shelf = @shelves.get_or_insert(wood_key(wood), Shelf { wood })
  shelf.leftovers = leftovers.sorted_by(each => (-each.length, each.flaws[..]))
}

// Writes the rack in the form that `parse` reads.
pub fn Rack.file_text(self) -> Text {
  var sections = List<Text>()
  for _, shelf in @shelves {
    if shelf.leftovers.is_empty() { continue }
    var section = "wood {shelf.wood}\n"
    for alike in shelf.leftovers.chunks_by(each => (each.length, each.flaws[..])) {
      section.add("{alike.size} x {alike[0].length}")
      if not alike[0].flaws.is_empty() { section.add(" {flaws_text(alike[0].flaws)}") }
      section.add("\n")
    }

    sections.push(section)
  }

  sections.join("\n")
}

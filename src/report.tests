import ./job { Extent }
import ./job_file
import ./rack
import ./samples { clear_by_hand, flawed, full_text }

test "a whole report" {
  order = job_file.parse("""
    blade 3
    wood Oak
    stock 2440
    2 x 720 Stile
    grain Drawers
      1 x 400 Left
      1 x 600 Right
    end
    wood Ash
    1 x 500
    """)
  leftovers = rack.parse("wood Oak\n1 x 730\nwood Ash\n1 x 700")
  expected = """
    CUTTING DIAGRAMS
    === piece   ~~~ grain-matched   | saw cut   ... leftover   xxx scrap

    Board 1: Oak, 730 mm, from the rack
    [======== 720 ========|x]
      1.1  720 mm  0 to 720  Stile
      pieces 720 + saw cuts 3 + scrap 7 = 730 mm

    Board 2: Oak, 2440 mm, new
    [~~~ 400 ~~~|~~~~~~ 600 ~~~~~~~|======== 720 ========|........ 711 .........]
      2.1  400 mm      0 to 400  Left (grain: Drawers #1)
      2.2  600 mm   403 to 1003  Right (grain: Drawers #2)
      2.3  720 mm  1006 to 1726  Stile
      pieces 1720 + saw cuts 9 + leftover 711 = 2440 mm

    Board 3: Ash, 700 mm, from the rack
    [==== 500 =====|x197x]
      3.1  500 mm  0 to 500
      pieces 500 + saw cuts 3 + scrap 197 = 700 mm

    LABELS
    1.1  720 mm  Oak  Stile
    2.1  400 mm  Oak  Left (grain: Drawers #1)
    2.2  600 mm  Oak  Right (grain: Drawers #2)
    2.3  720 mm  Oak  Stile
    3.1  500 mm  Ash

    UPDATED RACK
    wood Oak
    1 x 711

    SUMMARY
    Wood  Pieces   Waste         To rack  New boards
    Oak        4   19 mm   0.6%   711 mm  1 x 2440
    Ash        1  200 mm  28.6%     0 mm  none

    Waste is the cuts of a 3 mm blade, and offcuts under 300 mm.
    Seed: 0-7

    """
  expect full_text(plan.make(order, leftovers, :replay([:number(0), :number(7)]))) == expected
}

test "end trim and flaws aren't explained if the plan cuts none off" {
  lines = "blade 3\nwood Oak\nstock 2440\n1 x 700"
  leftovers = rack.parse("wood Oak\n1 x 700\n1 x 900 flaws 400-410")
  text = full_text(plan.make(job_file.parse("{lines}\ntrim 10"), leftovers, :replay([:number(0)])))
  expect text == full_text(plan.make(job_file.parse(lines), leftovers, :replay([:number(0)])))
  expect not text.contains("#") and not text.contains("trim")
}

test "the labels line up as they would in one table" {
  order = job_file.parse(
    "blade 3\nwood Oak\nstock 1200\n1 x 1100 Long\n12 x 50\nwood 胡桃木\nstock 900\n9 x 800 Rail"
  )
  planned = plan.make(order, rack.parse(""), :replay([:number(0), :number(0)]))
  var rows = List<List<Text>>()
  each_board(planned, (number, wood, each) => {
    for at, cut in each.cuts() {
      rows.push([mark(number, at), "{cut.piece.length} mm", wood, cut.piece.label])
    }
  })

  expect full_text(planned).contains("LABELS\n{unicode.format_table(rows, [:left, :right])}\n")
}

// The proofs begin after the files are read, and end before the plan is printed. This test goes
// from text to text, and takes what it expects from the generated order alone.
type Species = oak | ash | elm
type Hundreds = Int where 1 <= it <= 6
type Mark = Int where 0 <= it <= 36
type Copies = Int where 1 <= it <= 2

data Entry { copies: Copies, length: Hundreds }
data Section { species: Species, is_matched: Bool, entries: List<Entry> where 1 <= it.size <= 2 }
data Leftover { species: Species, length: Hundreds, marks: List<Mark> where it.size <= 6 }

// As in "oak 300 flaws 50-52". Marks come in pairs that are closer together than the blade is wide.
fn Leftover.listing(self) -> Text {
  flaws = flawed(150 * @length, @marks.map(each => each / 2 * 50 + each % 2 * 2)).flaws
  ranges = flaws.map(flaw => " {flaw.start}-{flaw.end}").join("")
  "{@species.name} {150 * @length}{if flaws.is_empty() { "" } else { " flaws" }}{ranges}"
}

// What a piece's line has to say. `after` is the description of the piece that it has to follow.
data Wanted { wood: Text, length: Int, description: Text, after: Text? }

const stock_lines = """
  wood oak
  stock 2440 3050
  wood ash
  stock 2500 30
  trim 15
  wood elm
  stock 2600
  trim 1

  """

fn trim_of(wood: Str) -> Int {
  lines = lines_under(stock_lines, wood, "wood")
  if lines.get(1) is some(line) { number_in(line.trim_prefix("trim ")) } else { 0 }
}

// Woods are named again in capitals, and every grain group has the same name.
fn job_text(sections: [Section]) -> (Text, List<Wanted>) {
  var text = "blade 4\nkeep 192\n{stock_lines}", wanted = List<Wanted>()
  for number, section in sections {
    text.add("wood {section.species.name.upper_ascii()}\n")
    if section.is_matched { text.add("grain G\n") }
    var position = 0, after: Text? = none
    for entry in section.entries {
      length = 100 * entry.length
      text.add("{entry.copies} x {length} p{number}\n")
      for _ in 0..entry.copies {
        position += 1
        description = if section.is_matched {
          "p{number} (grain: G #{position})"
        } else {
          "p{number}"
        }

        wanted.push(Wanted { wood: section.species.name, length, description, after })
        if section.is_matched { after = description }
      }
    }

    if section.is_matched { text.add("end\n") }
  }

  (text, wanted)
}

fn number_in(word: Str) -> Int { word.to_int() else panic("expected a number") }

// Returns the lines after a heading, up to the next one.
fn lines_under(text: Str, heading: Str, next: Str) -> List<Str> {
  (_, some(rest)) = text.cut_text("{heading}\n") else panic("the heading is missing")
  rest.cut_text(next).0.lines()
}

// Follows one stretch's lines, crosses off its pieces, and returns what's left of it.
fn saw(wood: Str, clear: Extent, lines: [Str], edit wanted: List<Wanted>) -> Int {
  var start: Int = clear.start, previous = ""
  for line in lines {
    words = line.words().list()
    (piece, description) = (number_in(words[1]), words[6..].join(" "))
    at = wanted.find_where(
      each => each.wood == wood and each.length == piece and each.description == description
    ) else panic("the piece wasn't listed, or is cut twice")
    if wanted.remove(at).after is some(neighbor) { expect previous == neighbor }
    expect number_in(words[3]) == start and number_in(words[5]) == start + piece <= clear.end
    (start, previous) = (start + piece + 4, description)
  }

  max(clear.end - start, 0)
}

fn word_in(line: Str, index: Size) -> Int { number_in(line.words().list()[index]) }

fn flaw_in(range: Str) -> Extent {
  ends = range.split('-').map(number_in)
  Extent { start: ends[0], end: ends[1] }
}

fn term(name: Str, length: Int) -> Text {
  if length == 0 { "" } else { " + {name} {length}" }
}

// Follows a board's lines and checks its sum. Returns its leftovers, and its waste.
fn saw_board(lines: [Str], edit wanted: List<Wanted>) -> (List<Int>, Int) {
  heading = lines[0].words().list()
  (wood, length) = (heading[1].trim_suffix(","), number_in(heading[2]))
  trim = if heading[4] == "new" { trim_of(wood) } else { 0 }
  flaws = heading[min(8, heading.size)..].map(flaw_in)
  stretches = if trim > 0 {
    [Extent { start: trim, end: length - trim }]
  } else {
    clear_by_hand(leftover.Leftover { length, flaws }, 4)
  }

  cuts = lines[2..lines.size - 1]
  var offcuts = List<Int>(), sawn = 0
  for clear in stretches {
    count = cuts.count(line => clear.start <= word_in(line, 3) < clear.end)
    offcuts.push(saw(wood, clear, cuts[sawn..sawn + count], edit wanted))
    sawn += count
  }

  expect sawn == cuts.size > 0
  (pieces, clear_length) =
    (cuts.sum(line => word_in(line, 1)), stretches.sum(each => each.length()))
  (kept, sawdust) = (offcuts.filter(each => each >= 192), clear_length - pieces - offcuts.sum())
  scrap = offcuts.sum() - kept.sum()
  terms = [
    term("end trim", 2 * trim),
    term("flaws", length - 2 * trim - clear_length),
    term("scrap", scrap),
  ] + kept.map(each => term("leftover", each))
  expect lines[lines.size - 1]
    == "  pieces {pieces} + saw cuts {sawdust}{terms.join("")} = {length} mm"
  (kept, sawdust + 2 * trim + scrap)
}

fn plan_of(written: Str, on_rack: [Text]) -> Plan {
  rack_text = on_rack.map(each => "wood {each[..3]}\n1 x{each[3..]}\n").join("")
  plan.make(job_file.parse(written), rack.parse(rack_text), :search(40))
}

test "a printed plan cuts the job that was written, and leaves the rack that it lists" (
  first: Section,
  others: List<Section>,
  leftovers: List<Leftover>,
) {
  (written, listed) = job_text([first] + others)
  var wanted = copy listed
  var on_rack = leftovers.map(each => each.listing())
  var planned = plan_of(written, on_rack)
  if each(false, true) { planned.put_shortest_first() }
  text = full_text(planned)

  var bought = Map<Text, Int>(), waste = Map<Text, Int>(), labels = List<Text>()
  for drawing in text.cut_text("\nLABELS").0.split_text("\nBoard ")[1..] {
    lines = drawing.lines()
    heading = lines[0].words().list()
    (wood, length) = (heading[1].trim_suffix(","), number_in(heading[2]))
    if heading[4] == "new" {
      expect lines_under(stock_lines, wood, "wood")[0].words().has(heading[2])
      bought.increment("{wood} {length}")
    } else {
      listing = "{wood} {length}{lines[0].cut_text("rack,").1 else ""}"
      _ = on_rack.remove(on_rack.find(listing) else panic("it isn't on the rack"))
    }

    labels.extend(lines[2..lines.size - 1].map(line => label_for(wood, line)))
    (kept, lost) = saw_board(lines, edit wanted)
    on_rack.extend(kept.map(offcut => "{wood} {offcut}"))
    waste.get_or_insert(wood, 0) += lost
  }

  expect wanted.is_empty()
  expect printed_labels(text) == labels
  expect printed_rack(text).sorted() == on_rack.sorted()
  expect printed_summary(text) == (bought, waste)
}

fn label_for(wood: Str, cut_line: Str) -> Text {
  words = cut_line.words().list()
  "{words[0]} {words[1]} mm {wood} {words[6..].join(" ")}"
}

fn printed_labels(text: Str) -> List<Text> {
  lines_under(text, "LABELS", "\nUPDATED RACK").map(line => line.words().list().join(" "))
}

fn printed_rack(text: Str) -> List<Text> {
  var leftovers = List<Text>(), wood = ""
  for line in lines_under(text, "UPDATED RACK", "SUMMARY") {
    words = line.words().list()
    if words is ["wood", name] { wood = name }
    if words is [count, "x", _, ..] {
      leftovers.grow_by(number_in(count), "{wood} {words[2..].join(" ")}")
    }
  }

  leftovers
}

// Returns how many of each board to buy, and each wood's waste.
fn printed_summary(text: Str) -> (Map<Text, Int>, Map<Text, Int>) {
  var bought = Map<Text, Int>(), waste = Map<Text, Int>()
  for line in lines_under(text, "New boards", "\nWaste is") {
    words = line.words().list()
    waste[words[0]] = number_in(words[2])
    for item in words[7..].chunks(3) {
      if item is [count, "x", length] {
        bought["{words[0]} {length.trim_suffix(",")}"] = number_in(count)
      }
    }
  }

  (bought, waste)
}

// A report without its diagrams, marks, positions and labels, and with each board's lines sorted.
fn without_order(text: Str) -> List<Text> {
  (drawings, some(rest)) = text.cut_text("\nLABELS") else panic("there are no labels")
  boards = drawings.split_text("\n\n").map(drawing => {
    lines = drawing.lines().filter(line => not line.starts_with("[")).map(line => {
      words = line.words().list()
      if words is [_, length, "mm", ..] { "{length} {words[6..].join(" ")}" } else { "{line}" }
    })

    lines.sorted().join("\n")
  })

  boards + ["{rest.cut_text("UPDATED RACK").1 else panic("there's no rack")}"]
}

test "putting the shortest first changes nothing that's printed but the order" (
  first: Section,
  others: List<Section>,
  leftovers: List<Leftover>,
) {
  var planned = plan_of(job_text([first] + others).0, leftovers.map(each => each.listing()))
  usual = full_text(planned)
  planned.put_shortest_first()
  expect without_order(full_text(planned)) == without_order(usual)
}

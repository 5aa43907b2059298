import ./job { Extent }
import ./job_file
import ./leftover { Leftover }
import ./rack
import ./samples { clear_by_hand, flawed, full_text }

test "a whole report" {
  order = job_file.parse("""
    blade 3
    wood Oak
    stock 2440
    2 x 720 Stile
    grain Drawers
      1 x 400 Left
      1 x 600 Right
    end
    wood Ash
    1 x 500
    """)
  leftovers = rack.parse("wood Oak\n1 x 730\nwood Ash\n1 x 700")
  expected = """
    CUTTING DIAGRAMS
    === piece   ~~~ grain-matched   | saw cut   ... leftover   xxx scrap

    Board 1: Oak, 730 mm, from the rack
    [======== 720 ========|x]
      1.1  720 mm  0 to 720  Stile
      pieces 720 + saw cuts 3 + scrap 7 = 730 mm

    Board 2: Oak, 2440 mm, new
    [~~~ 400 ~~~|~~~~~~ 600 ~~~~~~~|======== 720 ========|........ 711 .........]
      2.1  400 mm      0 to 400  Left (grain: Drawers #1)
      2.2  600 mm   403 to 1003  Right (grain: Drawers #2)
      2.3  720 mm  1006 to 1726  Stile
      pieces 1720 + saw cuts 9 + leftover 711 = 2440 mm

    Board 3: Ash, 700 mm, from the rack
    [==== 500 =====|x197x]
      3.1  500 mm  0 to 500
      pieces 500 + saw cuts 3 + scrap 197 = 700 mm

    LABELS
    1.1  720 mm  Oak  Stile
    2.1  400 mm  Oak  Left (grain: Drawers #1)
    2.2  600 mm  Oak  Right (grain: Drawers #2)
    2.3  720 mm  Oak  Stile
    3.1  500 mm  Ash

    UPDATED RACK
    wood Oak
    1 x 711

    SUMMARY
    Wood  Pieces   Waste         To rack  New boards
    Oak        4   19 mm   0.6%   711 mm  1 x 2440
    Ash        1  200 mm  28.6%     0 mm  none

    Waste is the cuts of a 3 mm blade, and offcuts under 300 mm.
    Seed: 0-7

    """
  expect full_text(plan.make(order, leftovers, :replay([:number(0), :number(7)]))) == expected
}

test "end trim and flaws aren't explained if the plan cuts none off" {
  lines = "blade 3\nwood Oak\nstock 2440\n1 x 700"
  leftovers = rack.parse("wood Oak\n1 x 700\n1 x 900 flaws 400-410")
  text = full_text(plan.make(job_file.parse("{lines}\ntrim 10"), leftovers, :replay([:number(0)])))
  expect text == full_text(plan.make(job_file.parse(lines), leftovers, :replay([:number(0)])))
  expect not text.contains("#") and not text.contains("trim")
}

test "the labels line up as they would in one table" {
  order = job_file.parse(
    "blade 3\nwood Oak\nstock 1200\n1 x 1100 Long\n12 x 50\nwood 胡桃木\nstock 900\n9 x 800 Rail"
  )
  planned = plan.make(order, rack.parse(""), :replay([:number(0), :number(0)]))
  var rows = List<List<Text>>()
  each_board(planned, (number, wood, each) => {
    for at, cut in each.cuts() {
      rows.push([mark(number, at), "{cut.piece.length} mm", wood, cut.piece.label])
    }
  })

  expect full_text(planned).contains("LABELS\n{unicode.format_table(rows, [:left, :right])}\n")
}

// The proofs begin after the files are read, and end before the plan is printed. The tests below go
// from text to text, and take what they expect from the generated job and rack alone.
const shop_blade = 4
const shop_keep = 192

table Species | stock: Str  | trim: Int {
  oak         | "2440 3050" | 0
  ash         | "2500 30"   | 15
  elm         | "2600"      | 1
}

type Units = Int where 1 <= it <= 6
type Copies = Int where 1 <= it <= 2
type FlawEdge = Int where 0 <= it <= 36

// What's generated: a job's lines under one "wood" line, and a rack's lines.
data Section { species: Species, is_matched: Bool, lines: List<PieceLine> where 1 <= it.size <= 2 }
data PieceLine { copies: Copies, units: Units }
data RackLine { species: Species, units: Units, edges: List<FlawEdge> where it.size <= 6 }

// A board on the rack or one to buy. Its size is as it's printed, such as "300 flaws 50-52".
data Listed { wood: Text, size: Text }

Listed is Ordered

// Edges come in pairs that are closer together than the blade is wide.
fn RackLine.listed(self) -> Listed {
  length = 150 * @units
  flaws = flawed(length, @edges.map(each => each / 2 * 50 + each % 2 * (shop_blade / 2))).flaws
  ranges = flaws.map(flaw => " {flaw.start}-{flaw.end}").join("")
  size = if flaws.is_empty() { "{length}" } else { "{length} flaws{ranges}" }
  Listed { wood: @species.name, size }
}

// What a piece's line has to say. `after` is the description of the piece that it has to follow.
data Wanted { wood: Text, length: Int, description: Text, after: Text? }

// Woods are named again in capitals, and every grain group has the same name.
fn job_text(sections: [Section]) -> (Text, List<Wanted>) {
  var text = "blade {shop_blade}\nkeep {shop_keep}\n", wanted = List<Wanted>()
  for species in Species.all {
    text.add("wood {species.name}\nstock {species.stock}\n")
    if species.trim > 0 { text.add("trim {species.trim}\n") }
  }

  for number, section in sections {
    text.add("wood {section.species.name.upper_ascii()}\n")
    if section.is_matched { text.add("grain G\n") }
    var position = 0, after: Text? = none
    for line in section.lines {
      length = 100 * line.units
      text.add("{line.copies} x {length} p{number}\n")
      for _ in 0..line.copies {
        position += 1
        description = if section.is_matched {
          "p{number} (grain: G #{position})"
        } else {
          "p{number}"
        }

        wanted.push(Wanted { wood: section.species.name, length, description, after })
        if section.is_matched { after = description }
      }
    }

    if section.is_matched { text.add("end\n") }
  }

  (text, wanted)
}

fn plan_of(written: Str, on_rack: [Listed]) -> Plan {
  rack_text = on_rack.map(each => "wood {each.wood}\n1 x {each.size}\n").join("")
  plan.make(job_file.parse(written), rack.parse(rack_text), :search(40))
}

test "a printed plan cuts the job that was written, and leaves the rack that it lists" (
  first: Section,
  others: List<Section>,
  rack_lines: List<RackLine>,
) {
  (written, listed) = job_text([first] + others)
  var wanted = copy listed
  var on_rack = rack_lines.map(line => line.listed())
  var planned = plan_of(written, on_rack)
  if each(false, true) { planned.put_shortest_first() }
  text = full_text(planned)

  var bought = Map<Listed, Int>(), waste = Map<Text, Int>(), labels = List<Text>()
  for drawing in printed_boards(text) {
    wood = drawing.species.name
    taken = Listed { wood, size: drawing.size }
    if drawing.is_new {
      expect drawing.species.stock.words().has(drawing.size)
      bought.increment(taken)
    } else {
      _ = on_rack.remove(on_rack.find(taken) else panic("it isn't on the rack"))
    }

    labels.extend(drawing.cuts.map(cut => "{cut.mark} {cut.length} mm {wood} {cut.description}"))
    (kept, lost) = saw_board(drawing, edit wanted)
    on_rack.extend(kept.map(offcut => Listed { wood, size: "{offcut}" }))
    waste.get_or_insert(wood, 0) += lost
  }

  expect wanted.is_empty()
  expect printed_labels(text) == labels
  expect printed_rack(text).sorted() == on_rack.sorted()
  expect printed_summary(text) == (bought, waste)
}

// Follows a board's cuts and checks its sum. Returns its leftovers, and its waste.
fn saw_board(drawing: Drawing, edit wanted: List<Wanted>) -> (List<Int>, Int) {
  (length, cuts) = (drawing.length, drawing.cuts)
  trim = if drawing.is_new { drawing.species.trim } else { 0 }
  stretches = if trim > 0 {
    [Extent { start: trim, end: length - trim }]
  } else {
    clear_by_hand(Leftover { length, flaws: drawing.flaws }, shop_blade)
  }

  var offcuts = List<Int>(), sawn = 0
  for clear in stretches {
    count = cuts.count(cut => clear.start <= cut.start < clear.end)
    offcuts.push(saw_stretch(drawing.species.name, clear, cuts[sawn..sawn + count], edit wanted))
    sawn += count
  }

  expect sawn == cuts.size > 0
  (pieces, clear_length) = (cuts.sum(cut => cut.length), stretches.sum(each => each.length()))
  kept = offcuts.filter(each => each >= shop_keep)
  (sawdust, scrap) = (clear_length - pieces - offcuts.sum(), offcuts.sum() - kept.sum())
  terms = [
    term("end trim", 2 * trim),
    term("flaws", length - 2 * trim - clear_length),
    term("scrap", scrap),
  ] + kept.map(each => term("leftover", each))
  expect drawing.sum == "  pieces {pieces} + saw cuts {sawdust}{terms.join("")} = {length} mm"
  (kept, sawdust + 2 * trim + scrap)
}

fn term(name: Str, length: Int) -> Text {
  if length == 0 { "" } else { " + {name} {length}" }
}

// Follows one stretch's cuts, crosses off its pieces, and returns what's left of it.
fn saw_stretch(wood: Str, clear: Extent, cuts: [CutLine], edit wanted: List<Wanted>) -> Int {
  var start: Int = clear.start, previous = ""
  for cut in cuts {
    at = wanted.find_where(
      each => each.wood == wood
        and each.length == cut.length
        and each.description == cut.description
    ) else panic("the piece wasn't listed, or is cut twice")
    if wanted.remove(at).after is some(neighbor) { expect previous == neighbor }
    expect cut.start == start and cut.end == start + cut.length <= clear.end
    (start, previous) = (cut.end + shop_blade, cut.description)
  }

  max(clear.end - start, 0)
}

// A board and a cut, as they're read back from a report.
data Drawing {
  species: Species,
  is_new: Bool,
  size: Text,
  length: Int,
  flaws: List<Extent>,
  cuts: List<CutLine>,
  sum: Text,
}

data CutLine { mark: Text, length: Int, start: Int, end: Int, description: Text }

fn printed_boards(text: Str) -> List<Drawing> {
  text.cut_text("\nLABELS").0
    .split_text("\nBoard ")[1..]
    .map(drawing => drawing_in(drawing.lines()))
}

// The heading is like "1: oak, 300 mm, from the rack, flaws 50-52". Then come the diagram, the cuts
// and the sum.
fn drawing_in(lines: [Str]) -> Drawing {
  [_, wood, length, _, source, ..] = lines[0].words().list() else panic("expected a heading")
  flaws = lines[0].cut_text("rack,").1 else ""
  Drawing {
    species: Species.from_name(wood.trim_suffix(",")) else panic("there's no such wood"),
    is_new: source == "new",
    size: "{length}{flaws}",
    length: number_in(length),
    flaws: flaws.trim_prefix(" flaws").words().map(flaw_in),
    cuts: lines[2..lines.size - 1].map(cut_in),
    sum: lines[lines.size - 1],
  }
}

// As in "1.1  100 mm  0 to 100  p0".
fn cut_in(line: Str) -> CutLine {
  words = line.words().list()
  CutLine {
    mark: words[0],
    length: number_in(words[1]),
    start: number_in(words[3]),
    end: number_in(words[5]),
    description: words[6..].join(" "),
  }
}

fn flaw_in(range: Str) -> Extent {
  ends = range.split('-').map(number_in)
  Extent { start: ends[0], end: ends[1] }
}

fn number_in(word: Str) -> Int { word.to_int() else panic("expected a number") }

// Returns the lines after a heading, up to the next one.
fn lines_under(text: Str, heading: Str, next: Str) -> List<Str> {
  (_, some(rest)) = text.cut_text("{heading}\n") else panic("the heading is missing")
  rest.cut_text(next).0.lines()
}

fn printed_labels(text: Str) -> List<Text> {
  lines_under(text, "LABELS", "\nUPDATED RACK").map(line => line.words().list().join(" "))
}

fn printed_rack(text: Str) -> List<Listed> {
  var leftovers = List<Listed>(), wood = ""
  for line in lines_under(text, "UPDATED RACK", "SUMMARY") {
    words = line.words().list()
    if words is ["wood", name] { wood = name }
    if words is [count, "x", _, ..] {
      leftovers.grow_by(number_in(count), Listed { wood, size: words[2..].join(" ") })
    }
  }

  leftovers
}

// Returns how many of each board to buy, and each wood's waste. A wood's row is like
// "oak  4  19 mm  0.6%  711 mm  1 x 2440, 2 x 3050".
fn printed_summary(text: Str) -> (Map<Listed, Int>, Map<Text, Int>) {
  var bought = Map<Listed, Int>(), waste = Map<Text, Int>()
  for line in lines_under(text, "New boards", "\nWaste is") {
    words = line.words().list()
    waste[words[0]] = number_in(words[2])
    for item in words[7..].chunks(3) {
      if item is [count, "x", length] {
        bought[Listed { wood: words[0], size: length.trim_suffix(",") }] = number_in(count)
      }
    }
  }

  (bought, waste)
}

// A report without its diagrams, marks, positions and labels, and with each board's lines sorted.
fn without_order(text: Str) -> List<Text> {
  (drawings, some(rest)) = text.cut_text("\nLABELS") else panic("there are no labels")
  boards = drawings.split_text("\n\n").map(drawing => {
    lines = drawing.lines().filter(line => not line.starts_with("[")).map(line => {
      words = line.words().list()
      if words is [_, length, "mm", ..] { "{length} {words[6..].join(" ")}" } else { "{line}" }
    })

    lines.sorted().join("\n")
  })

  boards + ["{rest.cut_text("UPDATED RACK").1 else panic("there's no rack")}"]
}

test "putting the shortest first changes nothing that's printed but the order" (
  first: Section,
  others: List<Section>,
  rack_lines: List<RackLine>,
) {
  var planned = plan_of(job_text([first] + others).0, rack_lines.map(line => line.listed()))
  usual = full_text(planned)
  planned.put_shortest_first()
  expect without_order(full_text(planned)) == without_order(usual)
}

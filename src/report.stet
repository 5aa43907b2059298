// Prints a plan: cutting diagrams, labels, the updated rack and a summary.
//
// Boards are numbered through the whole job, and the mark "7.2" is board 7's second piece.
import unicode
import ./board { Board }
import ./diagram
import ./job { Length, Piece, Shop }
import ./job_seed { JobSeed }
import ./leftover { flaws_text }
import ./plan { Plan, WoodPlan }

// Passes the report to `add` a piece at a time. `rack_total` is none if no rack was read.
pub fn write<E>(planned: Plan, rack_total: Int?, add: fn(Str) fails E) fails E {
  write_diagrams(planned, add)
  write_labels(planned, add)
  add("\n{updated_rack(planned)}\n{summary(planned, rack_total)}")
}

fn write_diagrams<E>(planned: Plan, add: fn(Str) fails E) fails E {
  has_bad_wood = any_board(planned, each => each.trim > 0 or not each.flaws.is_empty())
  add("CUTTING DIAGRAMS\n{diagram.legend(has_bad_wood)}\n")
  lengths = planned.woods.flat_map(part => part.boards.map(each => each.length))
  longest = lengths.max() else return
  each_board(planned, (number, wood, each) => {
    source = match each.source {
      :new => "new"
      :rack => "from the rack"
    }

    flaws = if each.flaws.is_empty() { "" } else { ", {flaws_text(each.flaws)}" }
    add("\nBoard {number}: {wood}, {each.length} mm, {source}{flaws}\n")
    add("{diagram.draw(each, planned.shop, longest)}\n")
    add(cut_table(number, each))
    add("  {balance(each, planned.shop)}\n")
  })
}

fn cut_table(number: Int, subject: Board) -> Text {
  var rows = List<List<Text>>()
  for at, cut in subject.cuts() {
    place = "{cut.start} to {cut.start + cut.piece.length}"
    rows.push(["", mark(number, at), "{cut.piece.length} mm", place, description(cut.piece)])
  }

  unicode.format_table(rows, [:left, :left, :right, :right])
}

// Accounts for every millimeter of a board.
fn balance(subject: Board, shop: Shop) -> Text {
  usage = subject.usage(shop)
  var text = "pieces {usage.pieces} + saw cuts {usage.sawdust}"
  if usage.trim > 0 { text.add(" + end trim {usage.trim}") }
  if usage.flaws > 0 { text.add(" + flaws {usage.flaws}") }
  if usage.scrap > 0 { text.add(" + scrap {usage.scrap}") }
  for length in usage.leftovers { text.add(" + leftover {length}") }
  "{text} = {subject.length} mm"
}

// Each board's labels are formatted under the same widest row, so that they all line up.
fn write_labels<E>(planned: Plan, add: fn(Str) fails E) fails E {
  add("\nLABELS\n")
  widest = widest_label(planned)
  each_board(planned, (number, wood, each) => {
    var rows: List<List<Text>> = [widest]
    for at, cut in each.cuts() {
      rows.push([mark(number, at), "{cut.piece.length} mm", wood, description(cut.piece)])
    }

    (_, lines) = unicode.format_table(rows, [:left, :right]).cut('\n')
    add(lines else panic("every row ends in a newline"))
  })
}

// Returns the widest mark, length and wood of any label.
fn widest_label(planned: Plan) -> List<Text> {
  var widest_mark = "", longest = 0
  each_board(planned, (number, _, each) => {
    cuts = each.cuts()
    last_mark = mark(number, cuts.size - 1)
    if last_mark.size > widest_mark.size { widest_mark = last_mark }
    for cut in cuts { longest = max(longest, cut.piece.length) }
  })

  // A table leaves out some invisible characters, so a name is measured as it would be shown.
  names = planned.woods.map(part => part.wood.name)
  wood = names.max_by(name => unicode.display_width(unicode.format_table([[name]], [])))
  [widest_mark, "{longest} mm", wood else ""]
}

fn updated_rack(planned: Plan) -> Text {
  listing = planned.rack.file_text()
  if listing.is_empty() { "UPDATED RACK\nIt's empty.\n" } else { "UPDATED RACK\n{listing}" }
}

fn summary(planned: Plan, rack_total: Int?) -> Text {
  var rows: List<List<Text>> = [["Wood", "Pieces", "Waste", "", "To rack", "New boards"]]
  for part in planned.woods {
    waste = part.boards.sum(each => each.usage(planned.shop).waste())
    percent = 100.0 * F64(waste) / F64(part.boards.sum(each => each.length))
    rows.push([
      part.wood.name,
      "{part.wood.pieces.size}",
      "{waste} mm",
      "{percent.to_fixed(1)}%",
      "{part.boards.sum(each => each.leftovers(planned.shop).sum())} mm",
      shopping_list(part),
    ])
  }

  (blade, keep) = (planned.shop.blade, planned.shop.keep)
  trim = if any_board(planned, each => each.trim > 0) { " end trim," } else { "" }
  seed = JobSeed { woods: planned.woods.map(part => part.seed), rack_total }
  """
    SUMMARY
    {unicode.format_table(rows, [:left, :right, :right, :right, :right])}
    Waste is the cuts of a {blade} mm blade,{trim} and offcuts under {keep} mm.
    Seed: {seed.text()}

    """
}

fn shopping_list(part: WoodPlan) -> Text {
  lengths = part.boards.filter(each => each.source is :new).map(each => each.length).sorted()
  if lengths.is_empty() { return "none" }
  lengths.chunks_by(length => length).map(alike => "{alike.size} x {alike[0]}").join(", ")
}

// Visits each board with its number and its wood's name.
fn each_board<E>(planned: Plan, visit: fn(Int, Str, Board) fails E) fails E {
  var number = 0
  for part in planned.woods {
    for each in part.boards {
      number += 1
      visit(number, part.wood.name, each)
    }
  }
}

fn any_board(planned: Plan, holds: fn(Board) -> Bool) -> Bool {
  planned.woods.any(part => part.boards.any(holds))
}

fn mark(board_number: Int, cut_index: Int) -> Text { "{board_number}.{cut_index + 1}" }

fn description(piece: Piece) -> Text {
  grain = piece.grain else return piece.label
  "{piece.label} (grain: {grain.group} #{grain.position})".trim_start()
}

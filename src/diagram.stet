// Draws a board on one line, such as [===== 720 =====|~~ 350 ~~|~~ 350 ~~|... 411 ...]
import ./board { Board }
import ./job { Length, Shop }

pub const legend = "=== piece   ~~~ grain-matched   | saw cut   ... leftover   xxx scrap"

const full_width = 76

// A board of `full_length` takes the full width, and shorter ones are drawn to the same scale.
pub fn draw(subject: Board, shop: Shop, full_length: Length) -> Text {
  var line = ""
  for cut in subject.cuts {
    fill = if cut.piece.grain is none { "=" } else { "~" }
    end = cut.start + cut.piece.length
    add_part(edit line, fill, cut.piece.length, end * full_width / full_length)
  }

  if subject.offcut > 0 {
    fill = if subject.usage(shop).leftover > 0 { "." } else { "x" }
    add_part(edit line, fill, subject.offcut, subject.length * full_width / full_length)
  }

  line + "]"
}

// Even the thinnest part gets a column. Its length is shown if there's room.
fn add_part(edit line: Text, fill: Str, length: Int, end_column: Int) {
  line.add(if line.is_empty() { "[" } else { "|" })
  width = max(end_column - line.size, 1)
  caption = [" {length} ", "{length}"].first_where(text => text.size + 2 <= width) else ""
  padding = width - caption.size
  line.add("{fill.repeat(padding / 2)}{caption}{fill.repeat(padding - padding / 2)}")
}

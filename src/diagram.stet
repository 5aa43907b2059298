// Draws a board on one line, such as [===== 720 =====|~~ 350 ~~|~~ 350 ~~|... 411 ...]
import ./board { Board }
import ./job { Length, Shop }

const full_width = 76

pub fn legend(shows_bad_wood: Bool) -> Text {
  usual = "=== piece   ~~~ grain-matched   | saw cut   ... leftover   xxx scrap"
  if shows_bad_wood { "{usual}   ### end trim or flaw" } else { usual }
}

// A board of `full_length` takes the full width, and shorter ones are drawn to the same scale.
pub fn draw(subject: Board, shop: Shop, full_length: Length) -> Text {
  var line = "", drawn = 0
  for part in subject.stretches {
    add_part(edit line, "#", drawn, part.extent.start, full_length)
    for cut in part.cuts {
      fill = if cut.piece.grain is none { "=" } else { "~" }
      add_part(edit line, fill, cut.start, cut.start + cut.piece.length, full_length)
    }

    fill = if part.leftover(shop) is none { "x" } else { "." }
    add_part(edit line, fill, part.extent.end - part.offcut, part.extent.end, full_length)
    drawn = part.extent.end
  }

  add_part(edit line, "#", drawn, subject.length, full_length)
  line + "]"
}

// Even the thinnest part gets a column, unless it's empty. Its length is shown if there's room.
fn add_part(edit line: Text, fill: Str, start: Int, end: Int, full_length: Length) {
  length = end - start
  if length == 0 { return }
  line.add(if line.is_empty() { "[" } else { "|" })
  width = max(end * full_width / full_length - line.size, 1)
  caption = [" {length} ", "{length}"].first_where(text => text.size + 2 <= width) else ""
  padding = width - caption.size
  line.add("{fill.repeat(padding / 2)}{caption}{fill.repeat(padding - padding / 2)}")
}

import ./job_file
import ./samples { clear_board }

// At this scale, a column is 10 mm.
fn drawing(length: Length, lines: Str) -> Text {
  order = job_file.parse("blade 3\nkeep 100\nwood Oak\n{lines}")
  draw(clear_board(length, order.woods[0].pieces), order.shop, 760)
}

test "each kind of part is drawn to scale" {
  expect drawing(400, "1 x 200") == "[======= 200 =======|....... 197 .......]"
  expect drawing(300, "grain A\n2 x 100\nend") == "[~~ 100 ~~|~~ 100 ~~|xx 94 xxx]"
  expect drawing(60, "1 x 60") == "[=60==]"
}

test "a part that's thinner than a column is still drawn" {
  expect drawing(13, "3 x 1") == "[=|=|=|x]"
}

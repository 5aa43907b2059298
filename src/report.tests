import ./job_file
import ./rack
import ./samples { full_text }

test "a whole report" {
  order = job_file.parse("""
    blade 3
    wood Oak
    stock 2440
    2 x 720 Stile
    grain Drawers
      1 x 400 Left
      1 x 600 Right
    end
    wood Ash
    1 x 500
    """)
  leftovers = rack.parse("wood Oak\n1 x 730\nwood Ash\n1 x 700")
  expected = """
    CUTTING DIAGRAMS
    === piece   ~~~ grain-matched   | saw cut   ... leftover   xxx scrap

    Board 1: Oak, 730 mm, from the rack
    [======== 720 ========|x]
      1.1  720 mm  0 to 720  Stile
      pieces 720 + saw cuts 3 + scrap 7 = 730 mm

    Board 2: Oak, 2440 mm, new
    [~~~ 400 ~~~|~~~~~~ 600 ~~~~~~~|======== 720 ========|........ 711 .........]
      2.1  400 mm      0 to 400  Left (grain: Drawers #1)
      2.2  600 mm   403 to 1003  Right (grain: Drawers #2)
      2.3  720 mm  1006 to 1726  Stile
      pieces 1720 + saw cuts 9 + leftover 711 = 2440 mm

    Board 3: Ash, 700 mm, from the rack
    [==== 500 =====|x197x]
      3.1  500 mm  0 to 500
      pieces 500 + saw cuts 3 + scrap 197 = 700 mm

    LABELS
    1.1  720 mm  Oak  Stile
    2.1  400 mm  Oak  Left (grain: Drawers #1)
    2.2  600 mm  Oak  Right (grain: Drawers #2)
    2.3  720 mm  Oak  Stile
    3.1  500 mm  Ash

    UPDATED RACK
    wood Oak
    1 x 711

    SUMMARY
    Wood  Pieces   Waste         To rack  New boards
    Oak        4   19 mm   0.6%   711 mm  1 x 2440
    Ash        1  200 mm  28.6%     0 mm  none

    Waste is the cuts of a 3 mm blade, and offcuts under 300 mm.
    Seed: 0-7

    """
  expect full_text(plan.make(order, leftovers, :replay([0, 7]))) == expected
}

test "the labels line up as they would in one table" {
  order = job_file.parse(
    "blade 3\nwood Oak\nstock 1200\n1 x 1100 Long\n12 x 50\nwood 胡桃木\nstock 900\n9 x 800 Rail"
  )
  planned = plan.make(order, rack.parse(""), :replay([0, 0]))
  var rows = List<List<Text>>()
  each_board(planned, (number, wood, each) => {
    for at, cut in each.cuts {
      rows.push([mark(number, at), "{cut.piece.length} mm", wood, cut.piece.label])
    }
  })

  expect full_text(planned).contains("LABELS\n{unicode.format_table(rows, [:left, :right])}\n")
}

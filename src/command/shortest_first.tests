// --shortest-first. test/shortest_first.sh tries it on large jobs.
import server/scenarios { CommandResult, read_file, run_command, write_file }
import ../main { refusal, with_tool }

test "a board's short pieces come first only with --shortest-first" with scenarios {
  job_text = """
    blade 3
    keep 300
    wood Oak
    stock 2440
    1 x 450 Rail
    1 x 900 Stile
    1 x 140 Divider
    """
  shortest_first = """
    CUTTING DIAGRAMS
    === piece   ~~~ grain-matched   | saw cut   ... leftover   xxx scrap

    Board 1: Oak, 2440 mm, new
    [===|==== 450 ====|=========== 900 ===========|............ 941 ............]
      1.1  140 mm     0 to 140  Divider
      1.2  450 mm   143 to 593  Rail
      1.3  900 mm  596 to 1496  Stile
      pieces 1490 + saw cuts 9 + leftover 941 = 2440 mm

    LABELS
    1.1  140 mm  Oak  Divider
    1.2  450 mm  Oak  Rail
    1.3  900 mm  Oak  Stile

    UPDATED RACK
    wood Oak
    1 x 941

    SUMMARY
    Wood  Pieces  Waste        To rack  New boards
    Oak        3   9 mm  0.4%   941 mm  1 x 2440

    Waste is the cuts of a 3 mm blade, and offcuts under 300 mm.
    Seed: 0

    """
  longest_first = """
    CUTTING DIAGRAMS
    === piece   ~~~ grain-matched   | saw cut   ... leftover   xxx scrap

    Board 1: Oak, 2440 mm, new
    [=========== 900 ===========|==== 450 ====|===|............ 941 ............]
      1.1  900 mm      0 to 900  Stile
      1.2  450 mm   903 to 1353  Rail
      1.3  140 mm  1356 to 1496  Divider
      pieces 1490 + saw cuts 9 + leftover 941 = 2440 mm

    LABELS
    1.1  900 mm  Oak  Stile
    1.2  450 mm  Oak  Rail
    1.3  140 mm  Oak  Divider

    UPDATED RACK
    wood Oak
    1 x 941

    SUMMARY
    Wood  Pieces  Waste        To rack  New boards
    Oak        3   9 mm  0.4%   941 mm  1 x 2440

    Waste is the cuts of a 3 mm blade, and offcuts under 300 mm.
    Seed: 0

    """
  with_tool(job_text, () => {
    expect run_command("job --shortest-first")
      == CommandResult { exit_code: 0, stdout: shortest_first }
    expect run_command("job") == CommandResult { exit_code: 0, stdout: longest_first }
  })
}

test "--shortest-first keeps the order of pieces of the same length" with scenarios {
  job_text = """
    blade 3
    keep 300
    wood Oak
    trim 10
    stock 2440
    1 x 350 Top rail
    1 x 715 Right stile
    1 x 350 Bottom rail
    1 x 715 Left stile
    1 x 140 Divider
    """
  stdout = """
    CUTTING DIAGRAMS
    === piece   ~~~ grain-matched   | saw cut   ... leftover   xxx scrap   ### end trim or flaw

    Board 1: Oak, 2440 mm, new
    [#|=|== 350 ===|== 350 ===|======== 715 =========|======== 715 ========|xxx|#]
      1.1  140 mm     10 to 150  Divider
      1.2  350 mm    153 to 503  Top rail
      1.3  350 mm    506 to 856  Bottom rail
      1.4  715 mm   859 to 1574  Right stile
      1.5  715 mm  1577 to 2292  Left stile
      pieces 2270 + saw cuts 15 + end trim 20 + scrap 135 = 2440 mm

    LABELS
    1.1  140 mm  Oak  Divider
    1.2  350 mm  Oak  Top rail
    1.3  350 mm  Oak  Bottom rail
    1.4  715 mm  Oak  Right stile
    1.5  715 mm  Oak  Left stile

    UPDATED RACK
    It's empty.

    SUMMARY
    Wood  Pieces   Waste        To rack  New boards
    Oak        5  170 mm  7.0%     0 mm  1 x 2440

    Waste is the cuts of a 3 mm blade, end trim, and offcuts under 300 mm.
    Seed: 0

    """
  with_tool(job_text, () => {
    expect run_command("job --shortest-first") == CommandResult { exit_code: 0, stdout }
  })
}

test "with --shortest-first, the longest piece may end flush" with scenarios {
  job_text = """
    blade 3
    keep 300
    wood Oak
    1 x 700 Stile
    1 x 200 Rail
    wood Maple
    1 x 700 Stile
    1 x 200 Rail
    """
  stdout = """
    CUTTING DIAGRAMS
    === piece   ~~~ grain-matched   | saw cut   ... leftover   xxx scrap

    Board 1: Oak, 903 mm, from the rack
    [===== 200 =====|========================== 700 ===========================]
      1.1  200 mm    0 to 200  Rail
      1.2  700 mm  203 to 903  Stile
      pieces 900 + saw cuts 3 = 903 mm

    Board 2: Maple, 905 mm, from the rack
    [===== 200 =====|========================== 700 ===========================]
      2.1  200 mm    0 to 200  Rail
      2.2  700 mm  203 to 903  Stile
      pieces 900 + saw cuts 5 = 905 mm

    LABELS
    1.1  200 mm  Oak    Rail
    1.2  700 mm  Oak    Stile
    2.1  200 mm  Maple  Rail
    2.2  700 mm  Maple  Stile

    UPDATED RACK
    It's empty.

    SUMMARY
    Wood   Pieces  Waste        To rack  New boards
    Oak         2   3 mm  0.3%     0 mm  none
    Maple       2   5 mm  0.6%     0 mm  none

    Waste is the cuts of a 3 mm blade, and offcuts under 300 mm.
    Seed: 0-0/1808

    """
  rack_text = "wood Oak\n1 x 903\n\nwood Maple\n1 x 905\n"
  with_tool(job_text, rack_text, () => {
    expect run_command("job --rack rack --shortest-first") == CommandResult { exit_code: 0, stdout }
  })
}

test "--shortest-first orders each clear stretch by itself" with scenarios {
  job_text = """
    blade 3
    keep 300
    wood Oak
    1 x 900 Stile
    1 x 600 Rail
    1 x 380 Muntin
    1 x 140 Divider
    """
  stdout = """
    CUTTING DIAGRAMS
    === piece   ~~~ grain-matched   | saw cut   ... leftover   xxx scrap   ### end trim or flaw

    Board 1: Oak, 2600 mm, from the rack, flaws 990-1030 2090-2150
    [== 380 ===|===== 600 ======|x|#|=|========== 900 ==========|x|#|... 450 ...]
      1.1  380 mm      0 to 380  Muntin
      1.2  600 mm    383 to 983  Rail
      1.3  140 mm  1030 to 1170  Divider
      1.4  900 mm  1173 to 2073  Stile
      pieces 2020 + saw cuts 12 + flaws 100 + scrap 18 + leftover 450 = 2600 mm

    LABELS
    1.1  380 mm  Oak  Muntin
    1.2  600 mm  Oak  Rail
    1.3  140 mm  Oak  Divider
    1.4  900 mm  Oak  Stile

    UPDATED RACK
    wood Oak
    1 x 450
    1 x 120

    SUMMARY
    Wood  Pieces  Waste        To rack  New boards
    Oak        4  30 mm  1.2%   450 mm  none

    Waste is the cuts of a 3 mm blade, and offcuts under 300 mm.
    Seed: 8/2720

    """
  rack_text = "wood Oak\n1 x 2600 flaws 990-1030 2090-2150\n1 x 120\n"
  with_tool(job_text, rack_text, () => {
    expect run_command("job --rack rack --shortest-first --save-rack next")
      == CommandResult { exit_code: 0, stdout }
    expect read_file("next") == "wood Oak\n1 x 450\n1 x 120\n"
  })
}

test "--shortest-first keeps a grain group side by side and in order" with scenarios {
  job_text = """
    blade 3
    wood Oak
    stock 2440
    1 x 500 Rail
    grain Drawers
      1 x 450 Left
      1 x 600 Middle
      1 x 450 Right
    end
    1 x 140 Divider
    """
  cuts = """
      1.1  140 mm      0 to 140  Divider
      1.2  450 mm    143 to 593  Left (grain: Drawers #1)
      1.3  600 mm   596 to 1196  Middle (grain: Drawers #2)
      1.4  450 mm  1199 to 1649  Right (grain: Drawers #3)
      1.5  500 mm  1652 to 2152  Rail
    """
  with_tool(job_text, () => {
    expect run_command("job --shortest-first --tries 1").stdout.contains(cuts)
  })
}

test "with --shortest-first, a tie goes by the first piece, and then by the usual order"
    with scenarios {
  job_text = """
    blade 3
    keep 300
    wood Oak
    stock 2440
    1 x 300 Rail
    grain Doors
    1 x 300 Left
    1 x 300 Right
    end
    grain Drawers
    1 x 200 Top
    1 x 300 Bottom
    end
    1 x 200 Block
    """
  stdout = """
    CUTTING DIAGRAMS
    === piece   ~~~ grain-matched   | saw cut   ... leftover   xxx scrap

    Board 1: Oak, 2440 mm, new
    [=200=|~200~|~ 300 ~~|~~ 300 ~~|~ 300 ~~|== 300 ==|.......... 822 ..........]
      1.1  200 mm      0 to 200  Block
      1.2  200 mm    203 to 403  Top (grain: Drawers #1)
      1.3  300 mm    406 to 706  Bottom (grain: Drawers #2)
      1.4  300 mm   709 to 1009  Left (grain: Doors #1)
      1.5  300 mm  1012 to 1312  Right (grain: Doors #2)
      1.6  300 mm  1315 to 1615  Rail
      pieces 1600 + saw cuts 18 + leftover 822 = 2440 mm

    LABELS
    1.1  200 mm  Oak  Block
    1.2  200 mm  Oak  Top (grain: Drawers #1)
    1.3  300 mm  Oak  Bottom (grain: Drawers #2)
    1.4  300 mm  Oak  Left (grain: Doors #1)
    1.5  300 mm  Oak  Right (grain: Doors #2)
    1.6  300 mm  Oak  Rail

    UPDATED RACK
    wood Oak
    1 x 822

    SUMMARY
    Wood  Pieces  Waste        To rack  New boards
    Oak        6  18 mm  0.7%   822 mm  1 x 2440

    Waste is the cuts of a 3 mm blade, and offcuts under 300 mm.
    Seed: 0

    """
  with_tool(job_text, () => {
    expect run_command("job --shortest-first") == CommandResult { exit_code: 0, stdout }
  })
}

test "--shortest-first works with --tries and --seed" with scenarios {
  job_text = """
    blade 3
    keep 300
    wood Oak
    stock 1500 2000
    2 x 900 Stile
    2 x 400 Rail
    2 x 180 Block
    wood Maple
    stock 1200
    1 x 700 Frame stile
    1 x 224 Frame rail
    """
  one_try = """
    CUTTING DIAGRAMS
    === piece   ~~~ grain-matched   | saw cut   ... leftover   xxx scrap

    Board 1: Oak, 2000 mm, new
    [=180=|============== 900 ===============|============== 900 ==============|x]
      1.1  180 mm      0 to 180  Block
      1.2  900 mm   183 to 1083  Stile
      1.3  900 mm  1086 to 1986  Stile
      pieces 1980 + saw cuts 9 + scrap 11 = 2000 mm

    Board 2: Oak, 2000 mm, new
    [=180=|===== 400 =====|==== 400 =====|................ 1011 ................]
      2.1  180 mm    0 to 180  Block
      2.2  400 mm  183 to 583  Rail
      2.3  400 mm  586 to 986  Rail
      pieces 980 + saw cuts 9 + leftover 1011 = 2000 mm

    Board 3: Maple, 1200 mm, new
    [= 224 =|========== 700 ===========|xx 270 xx]
      3.1  224 mm    0 to 224  Frame rail
      3.2  700 mm  227 to 927  Frame stile
      pieces 924 + saw cuts 6 + scrap 270 = 1200 mm

    LABELS
    1.1  180 mm  Oak    Block
    1.2  900 mm  Oak    Stile
    1.3  900 mm  Oak    Stile
    2.1  180 mm  Oak    Block
    2.2  400 mm  Oak    Rail
    2.3  400 mm  Oak    Rail
    3.1  224 mm  Maple  Frame rail
    3.2  700 mm  Maple  Frame stile

    UPDATED RACK
    wood Oak
    1 x 1011

    SUMMARY
    Wood   Pieces   Waste         To rack  New boards
    Oak         6   29 mm   0.7%  1011 mm  2 x 2000
    Maple       2  276 mm  23.0%     0 mm  1 x 1200

    Waste is the cuts of a 3 mm blade, and offcuts under 300 mm.
    Seed: 0-0

    """
  replayed = """
    CUTTING DIAGRAMS
    === piece   ~~~ grain-matched   | saw cut   ... leftover   xxx scrap

    Board 1: Oak, 2000 mm, new
    [=180=|===== 400 =====|============== 900 ==============|....... 511 .......]
      1.1  180 mm     0 to 180  Block
      1.2  400 mm   183 to 583  Rail
      1.3  900 mm  586 to 1486  Stile
      pieces 1480 + saw cuts 9 + leftover 511 = 2000 mm

    Board 2: Oak, 2000 mm, new
    [=180=|===== 400 =====|============== 900 ==============|....... 511 .......]
      2.1  180 mm     0 to 180  Block
      2.2  400 mm   183 to 583  Rail
      2.3  900 mm  586 to 1486  Stile
      pieces 1480 + saw cuts 9 + leftover 511 = 2000 mm

    Board 3: Maple, 1200 mm, new
    [= 224 =|========== 700 ===========|xx 270 xx]
      3.1  224 mm    0 to 224  Frame rail
      3.2  700 mm  227 to 927  Frame stile
      pieces 924 + saw cuts 6 + scrap 270 = 1200 mm

    LABELS
    1.1  180 mm  Oak    Block
    1.2  400 mm  Oak    Rail
    1.3  900 mm  Oak    Stile
    2.1  180 mm  Oak    Block
    2.2  400 mm  Oak    Rail
    2.3  900 mm  Oak    Stile
    3.1  224 mm  Maple  Frame rail
    3.2  700 mm  Maple  Frame stile

    UPDATED RACK
    wood Oak
    2 x 511

    SUMMARY
    Wood   Pieces   Waste         To rack  New boards
    Oak         6   18 mm   0.5%  1022 mm  2 x 2000
    Maple       2  276 mm  23.0%     0 mm  1 x 1200

    Waste is the cuts of a 3 mm blade, and offcuts under 300 mm.
    Seed: 7-3

    """
  with_tool(job_text, () => {
    expect run_command("job --shortest-first --tries 1")
      == CommandResult { exit_code: 0, stdout: one_try }
    expect run_command("job --seed 7-3 --shortest-first")
      == CommandResult { exit_code: 0, stdout: replayed }
  })
}

test "--shortest-first is in the help, takes no value and changes no message" with scenarios {
  with_tool(() => {
    expect run_command("--help").stdout.contains("--shortest-first")
    expect run_command("job --rack rack --shortest-first=yes").exit_code == 2
    expect run_command("job --tries 1 --shortest-first")
      == refusal(1, "no board of Ash is long enough for the 500 mm piece Trim")

    write_file("rack", "wood Ash\n1 x 900\n")
    outcome = run_command("--shortest-first job --rack rack --tries 1")
    expect outcome.exit_code == 0
    expect outcome.stderr == "cutlist: the rack has no leftovers of Oak\n"
  })
}

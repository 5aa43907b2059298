// End trim on new boards, and flaws in the rack's.
import server/scenarios { CommandResult, read_file, run_command, write_file }
import ../main { refusal, with_tool }

const once_cut_off = "once end trim and flaws are cut off"

test "only a trimmed wood's new boards are trimmed" with scenarios {
  job_text = """
    blade 3
    keep 300
    wood Oak
    trim 10
    stock 2440
    2 x 1000 Stile
    1 x 720 Rail
    wood Maple
    stock 2440
    1 x 2440 Cleat
    """
  stdout = """
    CUTTING DIAGRAMS
    === piece   ~~~ grain-matched   | saw cut   ... leftover   xxx scrap   ### end trim or flaw

    Board 1: Oak, 720 mm, from the rack
    [======== 720 ========]
      1.1  720 mm  0 to 720  Rail
      pieces 720 + saw cuts 0 = 720 mm

    Board 2: Oak, 2440 mm, new
    [#|=========== 1000 ===========|============ 1000 ============|... 414 ....|#]
      2.1  1000 mm    10 to 1010  Stile
      2.2  1000 mm  1013 to 2013  Stile
      pieces 2000 + saw cuts 6 + end trim 20 + leftover 414 = 2440 mm

    Board 3: Maple, 2440 mm, new
    [================================== 2440 ===================================]
      3.1  2440 mm  0 to 2440  Cleat
      pieces 2440 + saw cuts 0 = 2440 mm

    LABELS
    1.1   720 mm  Oak    Rail
    2.1  1000 mm  Oak    Stile
    2.2  1000 mm  Oak    Stile
    3.1  2440 mm  Maple  Cleat

    UPDATED RACK
    wood Oak
    1 x 414

    SUMMARY
    Wood   Pieces  Waste        To rack  New boards
    Oak         3  26 mm  0.8%   414 mm  1 x 2440
    Maple       1   0 mm  0.0%     0 mm  1 x 2440

    Waste is the cuts of a 3 mm blade, end trim, and offcuts under 300 mm.
    Seed: 0-0/720

    """
  stderr = "cutlist: the rack has no leftovers of Maple\n"
  rack_text = "wood Oak\n1 x 720\n"
  with_tool(job_text, rack_text, () => {
    expect run_command("job --rack rack") == CommandResult { exit_code: 0, stdout, stderr }
  })
}

test "stock that's only long enough untrimmed isn't bought" with scenarios {
  job_text = "blade 3\nkeep 300\nwood Oak\ntrim 10\nstock 1220 2430\n2 x 1200 Stile\n"
  stdout = """
    CUTTING DIAGRAMS
    === piece   ~~~ grain-matched   | saw cut   ... leftover   xxx scrap   ### end trim or flaw

    Board 1: Oak, 2430 mm, new
    [#|============== 1200 ==============|=============== 1200 ================|x|#]
      1.1  1200 mm    10 to 1210  Stile
      1.2  1200 mm  1213 to 2413  Stile
      pieces 2400 + saw cuts 6 + end trim 20 + scrap 4 = 2430 mm

    LABELS
    1.1  1200 mm  Oak  Stile
    1.2  1200 mm  Oak  Stile

    UPDATED RACK
    It's empty.

    SUMMARY
    Wood  Pieces  Waste        To rack  New boards
    Oak        2  30 mm  1.2%     0 mm  1 x 2430

    Waste is the cuts of a 3 mm blade, end trim, and offcuts under 300 mm.
    Seed: 0

    """
  with_tool(job_text, () => {
    expect run_command("job") == CommandResult { exit_code: 0, stdout }
  })
}

test "a piece that only fits an untrimmed board is refused, with the reason" with scenarios {
  job_text = "blade 3\nkeep 300\nwood Oak\ntrim 10\nstock 2440\n1 x 2421 Stile\n"
  with_tool(job_text, () => {
    expect run_command("job")
      == refusal(1, "no board of Oak is long enough for the 2421 mm piece Stile {once_cut_off}")
  })
}

test "flawed boards are cut or kept whole, and the next job can use the saved rack" with scenarios {
  job_text = """
    blade 3
    keep 300
    wood Oak
    trim 10
    grain Drawers
    1 x 450 Left
    1 x 550 Right
    end
    1 x 700 Stile
    """
  rack_text = """
    wood Oak
    1 x 400 flaws 100-120
    1 x 3050 flaws 0-15 600-640 1500-1580
    1 x 400
    1 x 400 flaws 100-120
    1 x 400 flaws 50-60

    wood Maple
    1 x 1203 flaws 600-601
    """
  first = """
    CUTTING DIAGRAMS
    === piece   ~~~ grain-matched   | saw cut   ... leftover   xxx scrap   ### end trim or flaw

    Board 1: Oak, 3050 mm, from the rack, flaws 0-15 600-640 1500-1580
    [#|... 585 ...|#|===== 700 ======|xxx|#|~~ 450 ~~~|~~~~ 550 ~~~~|... 464 ...]
      1.1  700 mm   640 to 1340  Stile
      1.2  450 mm  1580 to 2030  Left (grain: Drawers #1)
      1.3  550 mm  2033 to 2583  Right (grain: Drawers #2)
      pieces 1700 + saw cuts 9 + flaws 135 + scrap 157 + leftover 585 + leftover 464 = 3050 mm

    LABELS
    1.1  700 mm  Oak  Stile
    1.2  450 mm  Oak  Left (grain: Drawers #1)
    1.3  550 mm  Oak  Right (grain: Drawers #2)

    UPDATED RACK
    wood Oak
    1 x 585
    1 x 464
    1 x 400
    1 x 400 flaws 50-60
    2 x 400 flaws 100-120

    wood Maple
    1 x 1203 flaws 600-601

    SUMMARY
    Wood  Pieces   Waste        To rack  New boards
    Oak        3  166 mm  5.4%  1049 mm  none

    Waste is the cuts of a 3 mm blade, and offcuts under 300 mm.
    Seed: 0/4650

    """
  second = """
    CUTTING DIAGRAMS
    === piece   ~~~ grain-matched   | saw cut   ... leftover   xxx scrap   ### end trim or flaw

    Board 1: Maple, 1203 mm, from the rack, flaws 600-601
    [=============== 600 ================|#|=============== 600 ================]
      1.1  600 mm     0 to 600  Rail
      1.2  600 mm  603 to 1203  Rail
      pieces 1200 + saw cuts 0 + flaws 3 = 1203 mm

    LABELS
    1.1  600 mm  Maple  Rail
    1.2  600 mm  Maple  Rail

    UPDATED RACK
    wood Oak
    1 x 585
    1 x 464
    1 x 400
    1 x 400 flaws 50-60
    2 x 400 flaws 100-120

    SUMMARY
    Wood   Pieces  Waste        To rack  New boards
    Maple       2   0 mm  0.0%     0 mm  none

    Waste is the cuts of a 3 mm blade, and offcuts under 300 mm.
    Seed: 0/1203

    """
  with_tool(job_text, rack_text, () => {
    expect run_command("job --rack rack --save-rack next")
      == CommandResult { exit_code: 0, stdout: first }
    saved = read_file("next") else panic("the rack wasn't saved")
    expect first.contains("UPDATED RACK\n{saved}\nSUMMARY")

    write_file("job", "blade 3\nkeep 300\nwood Maple\n2 x 600 Rail\n")
    expect run_command("job --rack next") == CommandResult { exit_code: 0, stdout: second }
  })
}

test "narrow flaws are widened and joined, and a board with no clear wood stays" with scenarios {
  job_text = "blade 4\nkeep 300\nwood Oak\n1 x 1500 Stile\n"
  rack_text = "wood Oak\n1 x 2000 flaws 100-101 103-105 1998-1999\n1 x 500 flaws 0-500\n"
  stdout = """
    CUTTING DIAGRAMS
    === piece   ~~~ grain-matched   | saw cut   ... leftover   xxx scrap   ### end trim or flaw

    Board 1: Oak, 2000 mm, from the rack, flaws 100-101 103-105 1998-1999
    [xx|#|======================== 1500 =========================|.... 387 ....|#]
      1.1  1500 mm  107 to 1607  Stile
      pieces 1500 + saw cuts 4 + flaws 9 + scrap 100 + leftover 387 = 2000 mm

    LABELS
    1.1  1500 mm  Oak  Stile

    UPDATED RACK
    wood Oak
    1 x 500 flaws 0-500
    1 x 387

    SUMMARY
    Wood  Pieces   Waste        To rack  New boards
    Oak        1  104 mm  5.2%   387 mm  none

    Waste is the cuts of a 4 mm blade, and offcuts under 300 mm.
    Seed: 0/2500

    """
  with_tool(job_text, rack_text, () => {
    expect run_command("job --rack rack") == CommandResult { exit_code: 0, stdout }
  })
}

test "a flaw isn't waste, so a flawed board can win" with scenarios {
  stdout = """
    CUTTING DIAGRAMS
    === piece   ~~~ grain-matched   | saw cut   ... leftover   xxx scrap   ### end trim or flaw

    Board 1: Oak, 1000 mm, from the rack, flaws 700-990
    [======================= 700 ========================|######## 290 ########|x]
      1.1  700 mm  0 to 700  Stile
      pieces 700 + saw cuts 0 + flaws 290 + scrap 10 = 1000 mm

    LABELS
    1.1  700 mm  Oak  Stile

    UPDATED RACK
    wood Oak
    1 x 720

    SUMMARY
    Wood  Pieces  Waste        To rack  New boards
    Oak        1  10 mm  1.0%     0 mm  none

    Waste is the cuts of a 3 mm blade, and offcuts under 300 mm.
    Seed: 0/1720

    """
  job_text = "blade 3\nkeep 300\nwood Oak\n1 x 700 Stile\n"
  rack_text = "wood Oak\n1 x 1000 flaws 700-990\n1 x 720\n"
  with_tool(job_text, rack_text, () => {
    expect run_command("job --rack rack") == CommandResult { exit_code: 0, stdout }
  })
}

test "a grain group can't span a flaw" with scenarios {
  job_text = "blade 3\nkeep 300\nwood Oak\ngrain Drawers\n1 x 600 Left\n1 x 600 Right\nend\n"
  rack_text = "wood Oak\n1 x 2000 flaws 900-950\n"
  with_tool(job_text, rack_text, () => {
    expect run_command("job --rack rack") == refusal(
      1,
      "no board of Oak is long enough for the 1203 mm grain group Drawers {once_cut_off}",
    )
  })
}

test "a flaw that's off its board is bad input" with scenarios {
  job_text = "blade 3\nkeep 300\nwood Oak\nstock 2440\n1 x 700 Stile\n"
  rack_text = "wood Oak\n1 x 1500 flaws 1400-1500\n1 x 900 flaws 850-901\n"
  with_tool(job_text, rack_text, () => {
    expect run_command("job --rack rack")
      == refusal(2, "rack:3: the flaw 850-901 runs past the end of the board")
  })
}

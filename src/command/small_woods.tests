// Small woods, and the seed `fit`.
import server/scenarios { CommandResult, run_command, write_file }
import ../main { printed_seed, ran_out_of, refusal, with_tool }

const five_pieces =
  "blade 3\nkeep 300\nwood Oak\n1 x 1010 A\n1 x 620 B\n1 x 500 C\n1 x 440 D\n1 x 370 E\n"

test "a small wood that fits the rack gets a plan, though every try fails" with scenarios {
  stdout = """
    CUTTING DIAGRAMS
    === piece   ~~~ grain-matched   | saw cut   ... leftover   xxx scrap

    Board 1: Oak, 1770 mm, from the rack
    [================== 1010 ==================|========== 620 ===========|x134x]
      1.1  1010 mm     0 to 1010  A
      1.2   620 mm  1013 to 1633  B
      pieces 1630 + saw cuts 6 + scrap 134 = 1770 mm

    Board 2: Oak, 1370 mm, from the rack
    [======= 500 ========|====== 440 =======|===== 370 =====|x]
      2.1  500 mm     0 to 500  C
      2.2  440 mm   503 to 943  D
      2.3  370 mm  946 to 1316  E
      pieces 1310 + saw cuts 9 + scrap 51 = 1370 mm

    LABELS
    1.1  1010 mm  Oak  A
    1.2   620 mm  Oak  B
    2.1   500 mm  Oak  C
    2.2   440 mm  Oak  D
    2.3   370 mm  Oak  E

    UPDATED RACK
    It's empty.

    SUMMARY
    Wood  Pieces   Waste        To rack  New boards
    Oak        5  200 mm  6.4%     0 mm  none

    Waste is the cuts of a 3 mm blade, and offcuts under 300 mm.
    Seed: fit/3140

    """
  rack_text = "wood Oak\n1 x 1770\n1 x 1370\n"
  with_tool(five_pieces, rack_text, () => {
    expect run_command("job --rack rack") == CommandResult { exit_code: 0, stdout }
  })
}

test "a small wood that doesn't fit the rack isn't told to try more" with scenarios {
  rack_text = "wood Oak\n1 x 1770\n1 x 1315\n"
  with_tool(five_pieces, rack_text, () => {
    expect run_command("job --rack rack") == refusal(1, "Oak doesn't fit the rack")
  })
}

test "a small wood can have twelve pieces" with scenarios {
  job_text = """
    blade 3
    keep 300
    wood Oak
    1 x 1150 A
    1 x 1070 B
    1 x 960 C
    1 x 850 D
    1 x 760 E
    1 x 660 F
    1 x 650 G
    1 x 630 H
    1 x 470 I
    1 x 430 J
    1 x 380 K
    1 x 200 L
    """
  stdout = """
    CUTTING DIAGRAMS
    === piece   ~~~ grain-matched   | saw cut   ... leftover   xxx scrap

    Board 1: Oak, 2580 mm, from the rack
    [========= 850 ==========|====== 660 =======|====== 630 =======|=== 430 ===]
      1.1  850 mm      0 to 850  D
      1.2  660 mm   853 to 1513  F
      1.3  630 mm  1516 to 2146  H
      1.4  430 mm  2149 to 2579  J
      pieces 2570 + saw cuts 10 = 2580 mm

    Board 2: Oak, 2430 mm, from the rack
    [============= 1150 =============|============ 1070 =============|=200=|x]
      2.1  1150 mm     0 to 1150  A
      2.2  1070 mm  1153 to 2223  B
      2.3   200 mm  2226 to 2426  L
      pieces 2420 + saw cuts 9 + scrap 1 = 2430 mm

    Board 3: Oak, 2270 mm, from the rack
    [======== 760 ========|====== 650 =======|==== 470 ====|== 380 ===]
      3.1  760 mm      0 to 760  E
      3.2  650 mm   763 to 1413  G
      3.3  470 mm  1416 to 1886  I
      3.4  380 mm  1889 to 2269  K
      pieces 2260 + saw cuts 10 = 2270 mm

    Board 4: Oak, 990 mm, from the rack
    [=========== 960 ===========|x]
      4.1  960 mm  0 to 960  C
      pieces 960 + saw cuts 3 + scrap 27 = 990 mm

    LABELS
    1.1   850 mm  Oak  D
    1.2   660 mm  Oak  F
    1.3   630 mm  Oak  H
    1.4   430 mm  Oak  J
    2.1  1150 mm  Oak  A
    2.2  1070 mm  Oak  B
    2.3   200 mm  Oak  L
    3.1   760 mm  Oak  E
    3.2   650 mm  Oak  G
    3.3   470 mm  Oak  I
    3.4   380 mm  Oak  K
    4.1   960 mm  Oak  C

    UPDATED RACK
    It's empty.

    SUMMARY
    Wood  Pieces  Waste        To rack  New boards
    Oak       12  60 mm  0.7%     0 mm  none

    Waste is the cuts of a 3 mm blade, and offcuts under 300 mm.
    Seed: fit/8270

    """
  rack_text = "wood Oak\n1 x 2580\n1 x 2430\n1 x 2270\n1 x 990\n"
  with_tool(job_text, rack_text, () => {
    expect run_command("job --rack rack") == CommandResult { exit_code: 0, stdout }
  })
}

test "a wood is small if it has no stock, and 12 pieces or grain groups at most" with scenarios {
  twelve = five_pieces + "grain G\n2 x 100\nend\n".repeat(7)
  not_small = refusal(2, "--seed can't have fit for Oak, which has stock or over 12 pieces")
  rack_text = "wood Oak\n1 x 1770\n1 x 1370\n7 x 203\n"
  with_tool(twelve, rack_text, () => {
    searched = run_command("job --rack rack --tries 1")
    expect printed_seed(searched) == "fit/4561"
    expect run_command("job --rack rack --seed fit/4561") == searched

    for more in ["1 x 1", "stock 5", "stock 20\ntrim 10"] {
      write_file("job", "{twelve}{more}")
      expect run_command("job --rack rack --tries 1") == ran_out_of("Oak")
      expect run_command("job --rack rack --seed fit") == not_small
    }

    // That's found before any wood is planned.
    write_file("job", "blade 3\nwood Ash\n1 x 500\nwood Oak\n13 x 5000")
    expect run_command("job --rack rack --seed 0-fit") == not_small
  })
}

test "a wood with stock that's long enough, or with 13 pieces, isn't small" with scenarios {
  with_tool("blade 3\nwood Oak\nstock 2440\n1 x 700 Stile\n", "wood Oak\n1 x 1500\n", () => {
    expect run_command("job --rack rack --seed fit/1500")
      == refusal(2, "--seed can't have fit for Oak, which has stock or over 12 pieces")

    write_file("job", "blade 3\nwood Oak\n13 x 450 Rail\n")
    write_file("rack", "wood Oak\n12 x 900\n")
    expect run_command("job --rack rack") == ran_out_of("Oak")
  })
}

test "--seed remakes a plan from the word fit" with scenarios {
  job_text = """
    blade 3
    keep 300
    wood Maple
    stock 2440
    1 x 700 Stile
    wood Walnut
    grain Drawers
    1 x 350 Left
    1 x 500 Right
    end
    1 x 1120 A
    1 x 790 B
    1 x 710 C
    1 x 390 D
    1 x 340 E
    """
  stdout = """
    CUTTING DIAGRAMS
    === piece   ~~~ grain-matched   | saw cut   ... leftover   xxx scrap   ### end trim or flaw

    Board 1: Maple, 2440 mm, new
    [===== 700 ======|................... 1737 ...................]
      1.1  700 mm  0 to 700  Stile
      pieces 700 + saw cuts 3 + leftover 1737 = 2440 mm

    Board 2: Walnut, 2990 mm, from the rack, flaws 2110-2150
    [~ 350 ~|~~~ 500 ~~~~|=========== 1120 ===========|xx|#|====== 790 =======|x]
      2.1   350 mm      0 to 350  Left (grain: Drawers #1)
      2.2   500 mm    353 to 853  Right (grain: Drawers #2)
      2.3  1120 mm   856 to 1976  A
      2.4   790 mm  2150 to 2940  B
      pieces 2760 + saw cuts 12 + flaws 40 + scrap 178 = 2990 mm

    Board 3: Walnut, 1450 mm, from the rack
    [= 340 =|== 390 ==|====== 710 ======|x]
      3.1  340 mm     0 to 340  E
      3.2  390 mm   343 to 733  D
      3.3  710 mm  736 to 1446  C
      pieces 1440 + saw cuts 9 + scrap 1 = 1450 mm

    LABELS
    1.1   700 mm  Maple   Stile
    2.1   350 mm  Walnut  Left (grain: Drawers #1)
    2.2   500 mm  Walnut  Right (grain: Drawers #2)
    2.3  1120 mm  Walnut  A
    2.4   790 mm  Walnut  B
    3.1   340 mm  Walnut  E
    3.2   390 mm  Walnut  D
    3.3   710 mm  Walnut  C

    UPDATED RACK
    wood Maple
    1 x 1737

    SUMMARY
    Wood    Pieces   Waste        To rack  New boards
    Maple        1    3 mm  0.1%  1737 mm  1 x 2440
    Walnut       7  200 mm  4.5%     0 mm  none

    Waste is the cuts of a 3 mm blade, and offcuts under 300 mm.
    Seed: 0-fit/4440

    """
  stderr = "cutlist: the rack has no leftovers of Maple\n"
  rack_text = "wood Walnut\n1 x 2990 flaws 2110-2150\n1 x 1450\n"
  with_tool(job_text, rack_text, () => {
    expect run_command("job --rack rack --seed 0-fit/4440 --shortest-first")
      == CommandResult { exit_code: 0, stdout, stderr }
  })
}

test "--seed uses just the packer that it names" with scenarios {
  rack_text = "wood Oak\n1 x 1770\n1 x 1370\n"
  with_tool(five_pieces, rack_text, () => {
    expect run_command("job --rack rack --seed 0") == ran_out_of("Oak")

    write_file("rack", "wood Oak\n1 x 1770\n1 x 1315\n")
    expect run_command("job --rack rack --seed fit") == refusal(1, "Oak doesn't fit the rack")
    expect run_command("job --seed fit")
      == refusal(1, "no board of Oak is long enough for the 1010 mm piece A")

    write_file("rack", "wood Oak\n1 x 4000\n")
    expect printed_seed(run_command("job --rack rack --tries 40")) == "0/4000"
    expect printed_seed(run_command("job --rack rack --seed fit")) == "fit/4000"
  })
}

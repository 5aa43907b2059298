// Matching a job's woods with the rack's, and the warning for one that the rack lacks.
import server/scenarios { CommandResult, run_command, write_file }
import ../job_file
import ../main { Species, refusal, sample_rack, with_tool }
import ../plan
import ../rack
import ../samples { full_text }

test "a leftover of Oak 19×57 is used for Oak 19x57" with scenarios {
  stdout = """
    CUTTING DIAGRAMS
    === piece   ~~~ grain-matched   | saw cut   ... leftover   xxx scrap

    Board 1: Oak 19x57, 1500 mm, from the rack
    [======================== 1100 ========================|....... 397 ........]
      1.1  1100 mm  0 to 1100  Stile
      pieces 1100 + saw cuts 3 + leftover 397 = 1500 mm

    LABELS
    1.1  1100 mm  Oak 19x57  Stile

    UPDATED RACK
    wood Oak 19×57
    1 x 1037
    1 x 397

    SUMMARY
    Wood       Pieces  Waste        To rack  New boards
    Oak 19x57       1   3 mm  0.2%   397 mm  none

    Waste is the cuts of a 3 mm blade, and offcuts under 300 mm.
    Seed: 0/2537

    """
  job_text = "blade 3\nwood Oak 19x57\nstock 2440\n1 x 1100 Stile\n"
  rack_text = "wood Oak 19×57\n1 x 1500\n\nwood Oak 19x57\n1 x 1037\n"
  with_tool(job_text, rack_text, () => {
    expect run_command("job --rack rack") == CommandResult { exit_code: 0, stdout }
  })
}

test "a wood that's named again is added to, even in a file with CR LF" with scenarios {
  job_text = """
    blade 3
    wood Oak 19 x 57
    stock 1220
    grain Fronts
    2 x 457 Drawer
    end
    # The island
    wood OAK 19x57
    grain Fronts
    1 x 500 Left
    1 x 415 Right
    end
    """
  stdout = """
    CUTTING DIAGRAMS
    === piece   ~~~ grain-matched   | saw cut   ... leftover   xxx scrap

    Board 1: Oak 19 x 57, 1220 mm, new
    [~~~~~~~~~~~~ 500 ~~~~~~~~~~~~~|~~~~~~~~~~ 415 ~~~~~~~~~~|xxxxxx 299 xxxxxxx]
      1.1  500 mm    0 to 500  Left (grain: Fronts #1)
      1.2  415 mm  503 to 918  Right (grain: Fronts #2)
      pieces 915 + saw cuts 6 + scrap 299 = 1220 mm

    Board 2: Oak 19 x 57, 1220 mm, new
    [~~~~~~~~~~~ 457 ~~~~~~~~~~~|~~~~~~~~~~~ 457 ~~~~~~~~~~~~|...... 300 .......]
      2.1  457 mm    0 to 457  Drawer (grain: Fronts #1)
      2.2  457 mm  460 to 917  Drawer (grain: Fronts #2)
      pieces 914 + saw cuts 6 + leftover 300 = 1220 mm

    LABELS
    1.1  500 mm  Oak 19 x 57  Left (grain: Fronts #1)
    1.2  415 mm  Oak 19 x 57  Right (grain: Fronts #2)
    2.1  457 mm  Oak 19 x 57  Drawer (grain: Fronts #1)
    2.2  457 mm  Oak 19 x 57  Drawer (grain: Fronts #2)

    UPDATED RACK
    wood Oak 19 x 57
    1 x 300

    SUMMARY
    Wood         Pieces   Waste         To rack  New boards
    Oak 19 x 57       4  311 mm  12.7%   300 mm  2 x 1220

    Waste is the cuts of a 3 mm blade, and offcuts under 300 mm.
    Seed: 0

    """
  with_tool("{job_text}\n".replace("\n", "\r\n"), () => {
    expect run_command("job") == CommandResult { exit_code: 0, stdout }
  })
}

test "a mistyped wood is reported, and the plan stays the same" with scenarios {
  wood = each("Oka", "Oak # doors")
  pieces = "1 x 600 M\n1 x 500 Inner rail\n1 x 400 X brace\n1 x 300 Rail 1/2\n"
  job_text = "blade 3\nwood {wood}\nstock 2440\n{pieces}"
  with_tool(job_text, () => {
    planned = plan.make(job_file.parse(job_text), rack.parse(sample_rack), :replay([:number(0)]))
    outcome = run_command("job --rack rack")
    expect outcome.exit_code == 0 and outcome.stdout == full_text(planned, 0)
    expect outcome.stderr == "cutlist: the rack has no leftovers of {wood}\n"
  })
}

test "a missing wood is only reported if a rack is given and the run succeeds" with scenarios {
  job_text = "blade 3\nwood Elm\nstock 2440\n1 x 700"
  with_tool(job_text, () => {
    expect run_command("job --rack rack --seed 0 --save-rack next").stderr
      == "cutlist: the rack has no leftovers of Elm\n"
    expect run_command("job --seed 0").stderr == ""
    expect run_command("job --rack rack --seed 0 --save-rack gone/next").stderr
      == "cutlist: the rack wasn't saved: \"gone/next\": no such file or folder\n"

    write_file("job", "blade 3\nwood Elm\n1 x 700")
    expect run_command("job --rack rack")
      == refusal(1, "no board of Elm is long enough for the 700 mm piece")
  })
}

// A "wood" line, which may have a length under it.
data Section { species: Species, has_length: Bool }

// Each piece takes a whole leftover, so a plan often uses up a wood's last one.
fn Section.text_for(self, name: Str) -> Text {
  if @has_length { "wood {name}\n1 x 500\n" } else { "wood {name}\n" }
}

test "just the woods that have pieces and had no leftovers are reported, in the job's order" (
  listed: List<Section>,
  last: Species,
  shelved: List<Section>,
) with scenarios {
  sections = listed + [Section { species: last, has_length: true }]
  var job_text = "blade 3\n", named = List<Species>(), wanted = ""
  for section in sections {
    job_text.add("{section.text_for(section.species.in_job)}stock 2440\n")
    _ = named.push_unique(section.species)
  }

  for species in named {
    filled = Section { species, has_length: true }
    if sections.has(filled) and not shelved.has(filled) {
      wanted.add("cutlist: the rack has no leftovers of {species.in_job}\n")
    }
  }

  rack_text = shelved.map(section => section.text_for(section.species.in_rack)).join("")
  with_tool(job_text, rack_text, () => {
    outcome = run_command("job --rack rack --tries 1")
    expect outcome.exit_code == 0
    expect outcome.stderr == wanted
  })
}

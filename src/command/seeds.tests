// --tries, --seed, and the rack's total that a seed ends with.
import server/scenarios { CommandResult, read_file, run_command, write_file }
import ../main { Species, printed_seed, refusal, with_tool }
import ../samples

fn another_rack(seed_total: Int, rack_total: Int) -> CommandResult {
  totals = "it had {seed_total} mm of this job's woods, and there's now {rack_total} mm"
  refusal(2, "that seed was made with another rack: {totals}")
}

test "the search has 8,192 tries unless it's given another number" with scenarios {
  job_text = "blade 3\nwood Oak\n{samples.late_winners}"
  rack_text = "wood Oak\n1 x 940\n1 x 410"
  with_tool(job_text, rack_text, () => {
    expect run_command("job --rack rack") == run_command("job --rack rack --seed 8112")
    expect run_command("job --rack rack --tries 8113").stdout.ends_with("Seed: 8112/1350\n")
    expect not run_command("job --rack rack --tries 8112").stdout.ends_with("Seed: 8112/1350\n")
  })
}

test "of two plans with the same waste, the one that buys less wins" with scenarios {
  job_text = "blade 3\nkeep 300\nwood Oak\nstock 1000 3000\n1 x 500 Rail\n"
  stdout = """
    CUTTING DIAGRAMS
    === piece   ~~~ grain-matched   | saw cut   ... leftover   xxx scrap

    Board 1: Oak, 1000 mm, new
    [================ 500 ================|................ 497 ................]
      1.1  500 mm  0 to 500  Rail
      pieces 500 + saw cuts 3 + leftover 497 = 1000 mm

    LABELS
    1.1  500 mm  Oak  Rail

    UPDATED RACK
    wood Oak
    1 x 497

    SUMMARY
    Wood  Pieces  Waste        To rack  New boards
    Oak        1   3 mm  0.3%   497 mm  1 x 1000

    Waste is the cuts of a 3 mm blade, and offcuts under 300 mm.
    Seed: 1

    """
  with_tool(job_text, () => {
    expect run_command("job") == CommandResult { exit_code: 0, stdout }
  })
}

test "the printed seed remakes the whole report" with scenarios {
  with_tool(() => {
    searched = run_command("job --rack rack --tries 100")
    seed = printed_seed(searched)
    expect searched.exit_code == 0 and not seed.starts_with("0-0")
    expect run_command("job --rack rack --seed {seed}") == searched
  })
}

test "a seed is refused once its own woods' leftovers have changed" with scenarios {
  stdout = """
    CUTTING DIAGRAMS
    === piece   ~~~ grain-matched   | saw cut   ... leftover   xxx scrap   ### end trim or flaw

    Board 1: Oak, 2000 mm, from the rack, flaws 1353-1450
    [============== 900 ==============|===== 450 ======|###|....... 550 ........]
      1.1  900 mm     0 to 900  Stile
      1.2  450 mm  903 to 1353  Rail
      pieces 1350 + saw cuts 3 + flaws 97 + leftover 550 = 2000 mm

    LABELS
    1.1  900 mm  Oak  Stile
    1.2  450 mm  Oak  Rail

    UPDATED RACK
    wood Oak
    1 x 550
    2 x 350

    wood Cherry
    1 x 1800

    SUMMARY
    Wood  Pieces  Waste        To rack  New boards
    Oak        2   3 mm  0.1%   550 mm  none

    Waste is the cuts of a 3 mm blade, and offcuts under 300 mm.
    Seed: 0/2700

    """
  oak = "wood Oak\n1 x 2000 flaws 1353-1450\n2 x 350\n"
  job_text = "blade 3\nkeep 300\nwood Oak\nstock 2440\n1 x 900 Stile\n1 x 450 Rail\n"
  rack_text = "{oak}\nwood Cherry\n1 x 1800\n"
  with_tool(job_text, rack_text, () => {
    planned = run_command("job --rack rack --save-rack next")
    expect read_file("next") == "wood Oak\n1 x 550\n2 x 350\n\nwood Cherry\n1 x 1800\n"
    expect run_command("job --rack next --seed {printed_seed(planned)}") == another_rack(2700, 1250)
    expect planned == CommandResult { exit_code: 0, stdout }

    write_file("rack", "{oak}\nwood Cherry\n1 x 640\n")
    expect run_command("job --rack rack --seed 0/2700")
      == CommandResult { exit_code: 0, stdout: stdout.replace("1 x 1800", "1 x 640") }
  })
}

test "a seed with a total is refused if there's no rack, and nothing is saved" with scenarios {
  with_tool("blade 3\nwood Oak\nstock 2440\n1 x 700 Stile\n", () => {
    write_file("next", "wood Oak\n1 x 797\n")
    expect run_command("job --seed 0/1500 --save-rack next") == another_rack(1500, 0)
    expect read_file("next") == "wood Oak\n1 x 797\n"
  })
}

// There are few lengths, so that different racks often have the same total.
data Shelving { species: Species, hundreds: Int where 4 <= it <= 6, is_flawed: Bool }

// Writes a rack, if there is one, and returns the option that reads it.
fn rack_option(shelved: List<Shelving>?) -> Text {
  boards = shelved else return ""
  lines = boards.map(each => {
    flaws = if each.is_flawed { " flaws 0-50" } else { "" }
    "wood {each.species.in_rack}\n1 x {100 * each.hundreds}{flaws}\n"
  })

  write_file("rack", lines.join(""))
  " --rack rack"
}

test "a printed seed remakes its plan, and never plans from a rack with another total" (
  before: List<Shelving>,
  after: List<Shelving>?,
) with scenarios {
  // Maple is named, but has no pieces.
  job_text = """
    blade 3
    wood {Species.oak.in_job}
    stock 2440
    3 x 420
    wood {Species.maple.in_job}
    wood {Species.pine.in_job}
    stock 2440
    2 x 380
    """
  totals = [before, after else []].map(
    shelved => shelved.filter(each => each.species is :oak | :pine).sum(each => 100 * each.hundreds)
  )

  with_tool(job_text, () => {
    planned = run_command("job --tries 8{rack_option(before)}")
    seed = printed_seed(planned)
    expect run_command("job --seed {seed} --rack rack") == planned

    (numbers, total) = seed.cut('/')
    unchecked = run_command("job --seed {numbers}{rack_option(after)}")
    expect run_command("job --seed {seed}{rack_option(after)}")
      == if totals[0] == totals[1] { unchecked } else { another_rack(totals[0], totals[1]) }
    expect total == "{totals[0]}"
    expect printed_seed(unchecked) == if after is none { numbers } else { "{numbers}/{totals[1]}" }
  })
}

// --save-rack and --replace. test/save.sh tries links and renames on a real disk.
import sim
import server/scenarios {
  CommandResult, check_all_or_nothing, check_concurrent, read_file, run_command, start_command,
  write_file,
}
import ../main { refusal, sample_job, sample_rack, with_tool }

fn already_there(name: Str) -> CommandResult {
  refusal(2, "{name} is already there, so give --save-rack a new name, or add --replace")
}

test "the saved rack is the printed one, and the next job can use it" with scenarios {
  with_tool(() => {
    printed = run_command("job --rack rack --tries 1 --save-rack next").stdout
    saved = read_file("next") else panic("the rack wasn't saved")
    expect printed.contains("UPDATED RACK\n{saved}\nSUMMARY")
    expect read_file("rack") == sample_rack

    write_file("small", "blade 3\nwood Ash\n1 x 397")
    expect run_command("small --rack next --tries 1").stdout.contains("Ash, 397 mm, from the rack")
  })
}

test "--replace saves over a file, and the next job can use it" with scenarios {
  old_rack = "wood Oak\n1 x 1500\n\nwood Maple\n1 x 800\n"
  new_rack = "wood Oak\n1 x 797\n\nwood Maple\n1 x 800\n"
  job_text = "blade 3\nwood Oak\nstock 2440\n1 x 700 Stile\n"
  with_tool(job_text, old_rack, () => {
    write_file("next", "wood Ash\n1 x 500\n")
    printed = run_command("job --rack rack").stdout
    expect printed.contains("UPDATED RACK\n{new_rack}\nSUMMARY")
    expect printed.ends_with("Seed: 0/1500\n")
    expect run_command("job --rack rack --save-rack next --replace")
      == CommandResult { exit_code: 0, stdout: printed }
    expect read_file("next") == new_rack and read_file("rack") == old_rack

    write_file("job", "blade 3\nwood Oak\nstock 2440\n1 x 797 Rail\n")
    next = run_command("job --rack next").stdout
    expect next.contains("Oak, 797 mm, from the rack") and next.ends_with("Seed: 0/797\n")
  })
}

test "an input is never replaced" with scenarios {
  with_tool(() => {
    for name in ["job", "rack"] {
      for flag in ["", " --replace"] {
        expect run_command("job --rack rack --save-rack ./{name}{flag}")
          == refusal(2, "--save-rack would replace {name}, so give it another name")
      }
    }

    expect read_file("job") == sample_job and read_file("rack") == sample_rack
  })
}

test "the job is never replaced, even if there's no rack" with scenarios {
  job_text = "blade 3\nwood Oak\nstock 2440\n1 x 700 Stile\n"
  with_tool(job_text, () => {
    expect run_command("job --save-rack job --replace")
      == refusal(2, "--save-rack would replace job, so give it another name")
    expect read_file("job") == job_text
  })
}

test "forgetting --rack doesn't lose the rack" with scenarios {
  job_text = "blade 3\nwood Oak\nstock 2440\n1 x 700 Stile\n"
  with_tool(job_text, () => {
    outcome = run_command("job --save-rack rack")
    expect read_file("rack") == sample_rack
    expect outcome == already_there("rack")
  })
}

test "a file that's already there is refused before the planning" with scenarios {
  with_tool(() => {
    expect run_command("job --save-rack next").exit_code == 1
    write_file("next", "")
    expect run_command("job --save-rack next") == already_there("next")
  })
}

test "a second rack is refused, so that the first isn't ignored or replaced" with scenarios {
  with_tool(() => {
    write_file("shed", "wood Ash\n1 x 600\n")
    outcome = run_command("job --rack rack --rack shed --tries 1 --save-rack rack")
    expect read_file("rack") == sample_rack
    expect outcome == refusal(2, "--rack was given twice (see --help)")
  })
}

test "another program's file is left alone, whenever it appears" with scenarios {
  contents = each("", "wood Elm\n1 x 5\n")
  with_tool(() => {
    printed = run_command("job --rack rack --seed 0-0").stdout
    var exit_codes = List<Int>(), operation = 0
    loop {
      operation += 1
      name = "next{operation}"
      (outcome, written) = sim.pause_at_file_operation(
        operation,
        1m,
        () => run_command("job --rack rack --seed 0-0 --save-rack {name}"),
        _ => write_file(name, contents),
      )

      exit_codes.push(outcome.exit_code)
      if written is none { break }
      expect read_file(name) == contents
      if outcome.exit_code == 2 { expect outcome == already_there(name) }
      if outcome.exit_code == 3 {
        expect outcome.stdout == printed
        expect outcome.stderr == "cutlist: the rack wasn't saved: \"{name}\": it already exists\n"
      }
    }

    // The file came before the planning, then during it, and last after the save.
    exit_codes.dedup()
    expect exit_codes == [2, 3, 0]
  })
}

test "a rack that can't be saved exits with 3" with scenarios {
  with_tool(() => {
    outcome = run_command("job --rack rack --tries 1 --save-rack gone/next")
    expect outcome.exit_code == 3
    expect outcome.stderr
      == "cutlist: the rack wasn't saved: \"gone/next\": no such file or folder\n"
  })
}

test "a reader that goes away ends the tool before the rack is saved" with scenarios {
  with_tool(() => {
    process = start_command("job --rack rack --tries 1 --save-rack next")
    process.close_output()
    expect process.wait_for_exit(1m) == 141
    expect read_file("next") is none
  })
}

test "whatever fails, the saved rack is the old one or the new one" with scenarios {
  with_tool(() => {
    write_file("next", "wood Elm\n1 x 5\n")
    check_all_or_nothing("job --rack rack --seed 1-1 --save-rack next --replace")
  })
}

test "whatever fails, a rack with a new name is whole or isn't there" with scenarios {
  with_tool(() => check_all_or_nothing("job --rack rack --seed 1-1 --save-rack next"))
}

test "two runs that save one rack act as if one ran after the other" with scenarios {
  with_tool(
    () => check_concurrent(
      "job --rack rack --seed 0-0 --save-rack next --replace",
      "job --rack rack --seed 1-1 --save-rack next --replace",
    )
  )
}

// A run that loses the name while it's planning is run again, and then has to be refused.
test "of two runs that save to one new name, just one does" with scenarios {
  with_tool(
    () => check_concurrent(
      "job --rack rack --seed 0-0 --save-rack next",
      "job --rack rack --seed 1-1 --save-rack next",
      busy: ["it already exists"],
    )
  )
}

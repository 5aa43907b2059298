// Bad input, and jobs that can't be cut.
import server/scenarios { read_file, run_command, write_file }
import ../job_file
import ../main { ran_out_of, refusal, sample_job, sample_rack, with_tool }
import ../plan
import ../rack
import ../samples { full_text }

test "bad input exits with 2" with scenarios {
  with_tool(() => {
    expect run_command("x") == refusal(2, "\"x\": no such file or folder")
    expect run_command("job --rack job") == refusal(2, "job:1: expected wood NAME or COUNT x MM")
    expect run_command("rack")
      == refusal(2, "rack: the saw blade's width is missing, as in \"blade 3\"")
    expect run_command("job --seed 5")
      == refusal(2, "--seed needs a number for each wood, and this job has 2")
    for seed in ["1-", "1-x", "1-4294967296"] {
      expect run_command("job --seed {seed}")
        == refusal(2, "--seed expects the seed that was printed with a plan, such as 4102-77")
    }

    expect run_command("job --replace") == refusal(2, "--replace needs --save-rack (see --help)")
    expect run_command("job --tries 0").exit_code == 2
    expect run_command("job --tries 5 --seed 1-2").exit_code == 2
  })
}

test "a job that can't be cut exits with 1, and saves nothing" with scenarios {
  with_tool(() => {
    expect run_command("job --tries 1 --save-rack next")
      == refusal(1, "no board of Ash is long enough for the 500 mm piece Trim")
    expect read_file("next") is none

    write_file("job", "blade 3\nwood Ash\ngrain Top\n2 x 450\nend")
    expect run_command("job --rack rack")
      == refusal(1, "no board of Ash is long enough for the 903 mm grain group Top")

    write_file("job", "blade 3\nwood Ash\n2 x 450")
    expect run_command("job --rack rack --tries 40 --save-rack next")
      == refusal(1, "Ash doesn't fit the rack")
    expect read_file("next") is none

    write_file("job", "blade 3\nwood Ash\n13 x 450")
    expect run_command("job --rack rack --tries 40") == ran_out_of("Ash")
  })
}

// Each command has the next one's fault as well as its own.
test "of several faults, the same one is always reported" with scenarios {
  with_tool(() => {
    write_file("bad", "?")
    for (command, message) in [
      ("gone --seed x", "--seed expects"),
      ("gone --save-rack gone", "\"gone\": no such file"),
      ("bad --save-rack bad", "--save-rack would replace bad"),
      ("bad --rack gone", "bad:1: expected COUNT x MM LABEL"),
      ("job --rack gone --save-rack gone", "\"gone\": no such file"),
      ("job --rack bad --save-rack bad", "--save-rack would replace bad"),
      ("job --rack bad --seed 0/1", "bad:1: expected wood NAME"),
      ("job --seed 0/1 --save-rack bad", "that seed was made with another rack"),
      ("job --seed 0 --save-rack bad", "bad is already there"),
      ("job --seed 0", "--seed needs a number for each wood"),
    ] {
      outcome = run_command(command)
      expect outcome.exit_code == 2 and outcome.stderr.starts_with("cutlist: {message}")
    }
  })
}

// Changes one byte of the job, or cuts it short there.
test "a damaged job is planned or refused, without a panic" (position: u16, new_byte: u8?) {
  var input = copy sample_job.bytes
  index = Int(position) % input.size
  if new_byte is some(byte) { input[index] = byte } else { input.truncate(index) }
  order = job_file.parse(input.utf8_lossy()) catch _ { return }
  planned = plan.make(order, rack.parse(sample_rack), :search(2)) catch _ { return }
  expect full_text(planned).contains("Seed: ")
}

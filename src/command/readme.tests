// README.md's first job.
import server/scenarios { run_command }
import ../main { printed_seed, with_tool }

const readme: [u8] = embed "../../README.md"
const door_job: [u8] = embed "../../examples/door.job"
const door_rack: [u8] = embed "../../examples/door-rack.txt"

// Whether README.md has this text as a whole indented block.
fn is_shown(text: Str) -> Bool {
  block = text.lines().map(line => if line.is_empty() { "" } else { "    {line}" }).join("\n")
  readme.contains("\n\n{block}\n\n")
}

test "README.md's first job prints what it shows, each time that it's run" with scenarios {
  (job_text, rack_text) = (door_job.utf8_lossy(), door_rack.utf8_lossy())
  expect is_shown(job_text) and is_shown(rack_text)
  with_tool(job_text, rack_text, () => {
    outcome = run_command("job --rack rack")
    expect outcome.exit_code == 0 and outcome.stderr == "" and is_shown(outcome.stdout)
    expect run_command("job --rack rack") == outcome
    expect readme.contains("--seed {printed_seed(outcome)}\n")
  })
}

// What the tests in command/ share. They run the real main on a simulated machine, and there's a
// file for each subject.
import server/scenarios { CommandResult, run_command }

pub const sample_job = """
  blade 3
  keep 200
  wood Oak
  stock 2440 3050
  5 x 720 Stile
  6 x 353 Rail
  grain Drawers
    1 x 400 Left
    1 x 600 Right
  end
  wood Ash
  1 x 500 Trim
  """

pub const sample_rack = "wood Oak\n1 x 730\n\nwood Ash\n1 x 900\n"

// Runs the scene on a machine that has the files "job" and "rack". The scene calls `run_command`,
// and its command line says whether the rack is read.
pub fn with_tool(job_text: Str = sample_job, rack_text: Str = sample_rack, scene: fn()) {
  scenarios.run(main, autostart: false, files: [("job", job_text), ("rack", rack_text)], scene)
}

pub fn refusal(exit_code: u8, message: Str) -> CommandResult {
  CommandResult { exit_code, stderr: "cutlist: {message}\n" }
}

pub fn ran_out_of(wood: Str) -> CommandResult {
  refusal(1, "every plan ran out of {wood}: list stock that's long enough, or raise --tries")
}

pub fn printed_seed(outcome: CommandResult) -> Text {
  (_, some(seed)) = outcome.stdout.cut_text("Seed: ") else panic("no seed was printed")
  seed.trim()
}

// A job and a rack spell each of these differently.
pub table Species | in_job: Str     | in_rack: Str {
  oak             | "Oak 19 x 57"   | "oak 19x57"
  pine            | "Pine"          | "PINE"
  graded_pine     | "Pine #2"       | "pine#2"
  maple           | "Érable \"AA\"" | "érable \"aa\""
}

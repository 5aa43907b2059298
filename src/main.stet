// cutlist JOB [--rack FILE] [--save-rack FILE [--replace]] [--tries N | --seed SEED]
//   [--shortest-first]
import cli
import io
import system
import ./job
import ./job_file
import ./job_seed { JobSeed }
import ./plan { Method, Plan, PlanError }
import ./rack { Rack }
import ./report
import ./search { Tries }
import ./syntax { Mistake }

const default_tries = 8192

// Plans how to cut a list of pieces from stock boards and leftovers, with the least waste.
data Options {
  job: cli.File,         // the blade, the woods and the pieces
  rack: cli.File?,       // the leftovers that are on hand
  save_rack: cli.File?,  // write the updated rack to this file
  replace: Bool,         // let --save-rack replace a file that's already there
  tries: Tries?,         // how many plans to try for each wood, 8192 by default
  seed: Text?,           // remake a plan from its seed, with the plain packer
  shortest_first: Bool,  // cut each board's short pieces first, with grain groups kept whole
}
  where tries is none or seed is none, "--seed remakes one plan, so it can't have --tries",
    save_rack is not none or not replace, "--replace needs --save-rack"

Options is cli.Cli { job as "JOB", seed as "--seed SEED" }

table Trouble | exit_code: u8 {
  no_plan     | 1
  bad_input   | 2
  lost_output | 3
}

type Failure { trouble: Trouble, message: Text }

// The job or the rack. It's kept open, so that it's still recognized if it's renamed.
type Input { name: cli.File, file: io.File, text: Text }

// Only `io.save` can change a file that's already there.
claim never uses files except [files.read, io.save_new, io.save]

// That takes --replace, and a file that was found to be neither the job nor the rack once the plan
// had been printed.
claim before io.save(target, _, _) {
  any cli.read<Options>(_, _, _, _, _) returned options {
    options.replace and report.write returned _ and after report.write returned _ {
      io.is_same_file(options.job.path(), target) returned false
        and if options.rack is some(file) { io.is_same_file(file.path(), target) returned false }
    }
  }
}

// A seed that has a total never plans from a rack with another.
claim before plan.make(order, old_rack, _) {
  every job_seed.parse(_) returned parsed {
    if parsed?.rack_total is some(total) { total == old_rack.total_of(order.woods) }
  }
}

fn main() -> u8 {
  options = cli.read<Options>("cutlist", reject_repeats: true) catch e { return cli.report(e) }
  run(options) catch failure {
    return io.report(failure.trouble.exit_code, "cutlist: {system.unquoted_line(failure.message)}")
  }

  0
}

fn run(options: Options) {
  seed = options.seed.map(text => parse_seed(text))
  method: Method = if seed is some(given) {
    :replay(given.woods)
  } else {
    :search(options.tries else default_tries)
  }

  job_input = read_input(options.job, options.save_rack)
  order = job_file.parse(job_input.text) catch mistake { fail mistake_in(options.job, mistake) }
  var leftovers = Rack.new(), rack_input: Input? = none
  if options.rack is some(file) {
    input = read_input(file, options.save_rack)
    leftovers = rack.parse(input.text) catch mistake { fail mistake_in(file, mistake) }
    rack_input = input
  }

  total = leftovers.total_of(order.woods)
  if seed?.rack_total is some(expected) and expected != total {
    totals = "it had {expected} mm of this job's woods, and there's now {total} mm"
    fail bad_input("that seed was made with another rack: {totals}")
  }

  if options.save_rack is some(file) and not options.replace { refuse_existing(file) }

  var planned = plan.make(order, leftovers, method) catch e { fail explain(e) }
  if options.shortest_first { planned.put_shortest_first() }

  // The plan is printed first, so that a rack is never saved for a plan that nobody got.
  printed_total = options.rack.map(_ => total)
  io.with_stdout(add => report.write(planned, printed_total, text => add(text))) catch e {
    fail Failure { trouble: :lost_output, message: "the plan wasn't all printed: {e}" }
  }

  if options.save_rack is some(file) {
    save_rack(planned.rack, file.path(), options.replace, job_input, rack_input) catch io.Error(e) {
      fail not_saved("{e}")
    }
  }

  if options.rack is not none { warn_of_missing_woods(planned, leftovers) }
}

// A wood with no leftovers may be mistyped. It may also just be new, so it isn't refused.
fn warn_of_missing_woods(planned: Plan, old_rack: Rack) {
  for part in planned.woods {
    if old_rack.leftovers(part.wood.name).is_empty() {
      io.print_error("cutlist: the rack has no leftovers of {part.wood.name}")
    }
  }
}

fn refuse_existing(file: cli.File) {
  exists = io.exists(file.path()) catch e { fail bad_input("{e}") }
  if exists {
    fail bad_input(
      "{file.text()} is already there, so give --save-rack a new name, or add --replace"
    )
  }
}

// Since the planning began, the name may have been taken, or have come to mean an input.
fn save_rack(updated: Rack, path: Path, may_replace: Bool, job_input: Input, rack_input: Input?) {
  text = updated.file_text()
  refuse_to_replace(job_input, path)
  if rack_input is some(input) { refuse_to_replace(input, path) }
  if may_replace { io.save(path, text) } else { io.save_new(path, text) }
}

fn refuse_to_replace(input: Input, path: Path) {
  if input.is_at(path) {
    fail not_saved("--save-rack would now replace {input.name.text()}")
  }
}

fn not_saved(reason: Str) -> Failure {
  Failure { trouble: :lost_output, message: "the rack wasn't saved: {reason}" }
}

fn parse_seed(text: Str) -> JobSeed {
  job_seed.parse(text)
    else fail bad_input("--seed expects the seed that was printed with a plan, such as 4102-77")
}

// Refuses an input that the output would replace. Nothing has been cut yet, so a second run would
// plan with leftovers that don't exist, and the first plan's seed would no longer remake it.
fn read_input(name: cli.File, output: cli.File?) -> Input {
  input = Input.read(name) catch e { fail bad_input("{e}") }
  target = output else return input
  is_target = input.is_at(target.path()) catch e { fail bad_input("{e}") }
  if is_target {
    fail bad_input("--save-rack would replace {name.text()}, so give it another name")
  }

  input
}

fn Input.read(name: cli.File) -> Input {
  file = io.open(name.path())
  text = file.read_all().into_text() else fail file.error(:not_utf8)
  Input { name, file, text }
}

// Whether the path leads to the file that was read, or to one that has taken its name since.
fn Input.is_at(self, path: Path) -> Bool {
  io.is_same_file(@name.path(), path)
    or (io.stat(path) is some(found) and found.is_same_file(@file.stat()))
}

fn bad_input(message: Str) -> Failure { Failure { trouble: :bad_input, message } }

fn mistake_in(file: cli.File, mistake: Mistake) -> Failure {
  line = if mistake.line is some(number) { ":{number}" } else { "" }
  bad_input("{file.text()}{line}: {mistake.message}")
}

fn explain(error: PlanError) -> Failure {
  match error {
    :too_long(wood, long) => {
      subject = if long.piece.grain is some(grain) {
        "grain group {grain.group}"
      } else {
        "piece {long.piece.label}"
      }

      var message =
        "no board of {wood} is long enough for the {long.needed} mm {subject.trim_end()}"
      if long.fits_whole_board { message.add(" once end trim and flaws are cut off") }
      Failure { trouble: :no_plan, message }
    }
    :out_of_boards(wood) => Failure {
      trouble: :no_plan,
      message: "every plan ran out of {wood}: list stock that's long enough, or raise --tries",
    }
    :no_fit(wood) => Failure { trouble: :no_plan, message: "{wood} doesn't fit the rack" }
    :not_small(wood) => bad_input(
      "--seed can't have fit for {wood}, which has stock or over {job.max_small_runs} pieces"
    )
    :wrong_seed_count(expected) =>
      bad_input("--seed needs a number for each wood, and this job has {expected}")
  }
}

// cutlist JOB [--rack FILE] [--save-rack FILE [--replace]] [--tries N | --seed SEED]
//   [--shortest-first]
import cli
import io
import system
import ./failure { Failure, bad_input, lost_output, no_plan }
import ./job { Job }
import ./job_file
import ./job_seed { JobSeed }
import ./plan { Method, Plan, PlanError }
import ./rack { Rack }
import ./report
import ./saver { Saver }
import ./search { Tries }
import ./syntax { Mistake }

const default_tries = 8192

// Plans how to cut a list of pieces from stock boards and leftovers, with the least waste.
data Options {
  job: cli.File,         // the blade, the woods and the pieces
  rack: cli.File?,       // the leftovers that are on hand
  save_rack: cli.File?,  // write the updated rack to this file
  replace: Bool,         // let --save-rack replace a file that's already there
  tries: Tries?,         // how many plans to try for each wood, 8192 by default
  seed: Text?,           // remake a plan from its seed, with the plain packer
  shortest_first: Bool,  // cut each board's short pieces first, with grain groups kept whole
}
  where tries is none or seed is none, "--seed remakes one plan, so it can't have --tries",
    save_rack is not none or not replace, "--replace needs --save-rack"

Options is cli.Cli { job as "JOB", seed as "--seed SEED" }

// The rack as it was read, and what the run has to say about it. Without --rack it's empty, and has
// no total to print and no woods to warn of.
type OldRack { on_hand: Rack = Rack.new(), total: Int? = none, missing_woods: List<Text> = [] }

// Only `io.save` can change a file that's already there.
claim never uses files except [files.read, io.save_new, io.save]

// That takes --replace, and a file that was found to be neither the job nor the rack once the plan
// had been printed.
claim before io.save(target, _, _) {
  any cli.read<Options>(_, _, _, _, _) returned options {
    options.replace and report.write returned _ and after report.write returned _ {
      io.is_same_file(options.job.path(), target) returned false
        and if options.rack is some(file) { io.is_same_file(file.path(), target) returned false }
    }
  }
}

// A seed that has a total never plans from a rack with another.
claim before plan.make(order, old_rack, _) {
  every job_seed.parse(_) returned parsed {
    if parsed?.rack_total is some(total) { total == old_rack.total_of(order.woods) }
  }
}

fn main() -> u8 {
  options = cli.read<Options>("cutlist", reject_repeats: true) catch e { return cli.report(e) }
  run(options) catch e {
    return io.report(e.trouble.exit_code, "cutlist: {system.unquoted_line(e.message)}")
  }

  0
}

fn run(options: Options) {
  seed = options.seed.map(text => parse_seed(text))
  var saver = Saver.new(options.save_rack, options.replace)
  order = read_job(options.job, edit saver)
  old_rack = read_rack(options.rack, order, edit saver)
  check_total(seed, old_rack)
  saver.check_name()

  method = method_for(seed, options.tries)
  var planned = plan.make(order, old_rack.on_hand, method) catch e { fail explain(e) }
  if options.shortest_first { planned.put_shortest_first() }

  // The plan is printed first, so that a rack is never saved for a plan that nobody got.
  print_plan(planned, old_rack.total)
  saver.save(planned.rack)
  warn_of(old_rack.missing_woods)
}

fn parse_seed(text: Str) -> JobSeed {
  job_seed.parse(text)
    else fail bad_input("--seed expects the seed that was printed with a plan, such as 4102-77")
}

fn read_job(name: cli.File, edit saver: Saver) -> Job {
  (file, text) = open_and_read(name) catch e { fail bad_input("{e}") }
  saver.protect(name, file)
  job_file.parse(text) catch mistake { fail mistake_in(name, mistake) }
}

fn read_rack(given: cli.File?, order: Job, edit saver: Saver) -> OldRack {
  name = given else return OldRack {}
  (file, text) = open_and_read(name) catch e { fail bad_input("{e}") }
  saver.protect(name, file)
  on_hand = rack.parse(text) catch mistake { fail mistake_in(name, mistake) }
  woods = order.woods.map(wood => wood.name)
  missing_woods = woods.filter(wood => on_hand.leftovers(wood).is_empty())
  OldRack { on_hand, total: on_hand.total_of(order.woods), missing_woods }
}

fn open_and_read(name: cli.File) -> (io.File, Text) {
  file = io.open(name.path())
  text = file.read_all().into_text() else fail file.error(:not_utf8)
  (file, text)
}

// Refuses a seed that was made with another rack.
fn check_total(seed: JobSeed?, old_rack: OldRack) {
  total = old_rack.total else 0
  if seed?.rack_total is some(expected) and expected != total {
    totals = "it had {expected} mm of this job's woods, and there's now {total} mm"
    fail bad_input("that seed was made with another rack: {totals}")
  }
}

fn method_for(seed: JobSeed?, tries: Tries?) -> Method {
  if seed is some(given) { :replay(given.woods) } else { :search(tries else default_tries) }
}

fn print_plan(planned: Plan, rack_total: Int?) {
  io.with_stdout(add => report.write(planned, rack_total, text => add(text))) catch e {
    fail lost_output("the plan wasn't all printed: {e}")
  }
}

// A wood with no leftovers may be mistyped. It may also just be new, so it isn't refused.
fn warn_of(missing_woods: [Text]) {
  for wood in missing_woods {
    io.print_error("cutlist: the rack has no leftovers of {wood}")
  }
}

fn mistake_in(file: cli.File, mistake: Mistake) -> Failure {
  line = if mistake.line is some(number) { ":{number}" } else { "" }
  bad_input("{file.text()}{line}: {mistake.message}")
}

fn explain(error: PlanError) -> Failure {
  match error {
    :too_long(wood, long) => {
      subject = if long.piece.grain is some(grain) {
        "grain group {grain.group}"
      } else {
        "piece {long.piece.label}"
      }

      var message =
        "no board of {wood} is long enough for the {long.needed} mm {subject.trim_end()}"
      if long.fits_whole_board { message.add(" once end trim and flaws are cut off") }
      no_plan(message)
    }
    :out_of_boards(wood) =>
      no_plan("every plan ran out of {wood}: list stock that's long enough, or raise --tries")
    :no_fit(wood) => no_plan("{wood} doesn't fit the rack")
    :not_small(wood) => bad_input(
      "--seed can't have fit for {wood}, which has stock or over {job.max_small_runs} pieces"
    )
    :wrong_seed_count(expected) =>
      bad_input("--seed needs a number for each wood, and this job has {expected}")
  }
}

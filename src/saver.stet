// Saves the updated rack, and has every check that keeps it from replacing the wrong file.
//
// A name that's refused before the planning is bad input. Once the plan has been printed, it's lost
// output. The claims about saving are in main.stet, since they cover the whole program.
import cli
import io
import ./failure { Failure, bad_input, lost_output }
import ./rack { Rack }

// With no target, it refuses nothing and saves nothing.
pub type Saver { target: cli.File?, may_replace: Bool, inputs: List<Input> = [] }

// The job or the rack. It's kept open, so that it's still recognized if it's renamed.
type Input { name: cli.File, file: io.File }

pub fn Saver.new(target: cli.File?, may_replace: Bool) -> Saver { Saver { target, may_replace } }

// Keeps a file that was read from being replaced, even with --replace. Nothing has been cut yet, so
// a second run would plan with leftovers that don't exist, and the first plan's seed would no
// longer remake it.
pub fn Saver.protect(edit self, name: cli.File, take file: io.File) {
  input = Input { name, file }
  if @target is some(target) {
    is_target = input.is_at(target.path()) catch e { fail bad_input("{e}") }
    if is_target {
      fail bad_input("--save-rack would replace {name.text()}, so give it another name")
    }
  }

  @inputs.push(input)
}

// Refuses a name that's taken, so that nobody waits for a plan whose rack can't be saved.
pub fn Saver.check_name(self) {
  target = @target else return
  if @may_replace { return }
  exists = io.exists(target.path()) catch e { fail bad_input("{e}") }
  if exists {
    fail bad_input(
      "{target.text()} is already there, so give --save-rack a new name, or add --replace"
    )
  }
}

// Since the planning began, the name may have been taken, or have come to mean an input.
pub fn Saver.save(self, updated: Rack) {
  target = @target else return
  (path, text) = (target.path(), updated.file_text())
  {
    for input in @inputs {
      if input.is_at(path) {
        fail not_saved("--save-rack would now replace {input.name.text()}")
      }
    }

    if @may_replace { io.save(path, text) } else { io.save_new(path, text) }
  } catch io.Error(e) {
    fail not_saved("{e}")
  }
}

fn not_saved(reason: Str) -> Failure { lost_output("the rack wasn't saved: {reason}") }

// Whether the path leads to the file that was read, or to one that has taken its name since.
fn Input.is_at(self, path: Path) -> Bool {
  io.is_same_file(@name.path(), path)
    or (io.stat(path) is some(found) and found.is_same_file(@file.stat()))
}

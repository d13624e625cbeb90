// Reads the results and the grouping, and saves the grouping. No other module touches a file.
import file_details
import io
import settings
import ./adjustments { LeftOut }
import ./opening { Opened, open_plan }
import ./plan { Plan }
import ./problem { Problem }

pub data LoadFailure { message: Text }
pub data WouldErase {}
pub data ChangedOnDisk {}

// What she has agreed that one save may destroy: whatever has no results, and another's change.
pub data Consent { erases: Bool = false, overwrites: Bool = false }

pub type GroupingFile {
  path: Path,
  // What this program last read from the file or wrote to it.
  contents: Frozen<List<u8>>?,
  // What it has failed to save since. A save can fail after it has replaced the file.
  attempts: List<Frozen<List<u8>>> = [],
  // What it has that no plan does, until a save erases that. It may be large, and is copied for
  // each key, so it's frozen.
  pub readonly left_out: Frozen<LeftOut> = Frozen.of(LeftOut {}),
}

pub fn load_problem(path: Path) -> Problem {
  text = io.read_text(path) catch e { fail LoadFailure { message: "{e.unquoted()}" } }
  Problem.parse(text) catch e { fail LoadFailure { message: "{path.display()}: {e}" } }
}

// It's fine for the file to be missing, since the first save creates it.
pub fn GroupingFile.open(take path: Path) -> GroupingFile {
  bytes = io.read(path) catch e {
    if e.reason is :missing { return GroupingFile { path, contents: none } }
    fail LoadFailure { message: "{e.unquoted()}" }
  }

  GroupingFile { path, contents: Frozen.of(bytes) }
}

pub fn GroupingFile.name(self) -> Text { @path.display() }

// Returns the plan, and a notice of each way that it had to be adjusted to the results.
pub fn GroupingFile.plan(edit self, problem: Problem) -> (Plan, List<Text>) {
  bytes = @contents else return (Plan.blank(problem), [])
  Opened { plan, left_out, notices } = open_plan(bytes.value, problem) catch e {
    fail LoadFailure { message: "{@name()}: {e.reason}" }
  }

  @left_out = Frozen.of(left_out)
  (plan, notices)
}

fn GroupingFile.is_known(self, bytes: [u8]) -> Bool {
  (@contents is some(known) and bytes == known.value[..])
    or @attempts.any(attempt => bytes == attempt.value[..])
}

// This fails if it would destroy anything that `consent` doesn't cover.
pub fn GroupingFile.save(edit self, plan: Plan, consent: Consent) {
  claim if succeeds { io.update returned _ }

  // What has no results is only erased if she has agreed, and that's asked until a save succeeds.
  spec must_ask = old @left_out.value != LeftOut {} and not consent.erases
  claim (fails WouldErase) == must_ask
  claim if must_ask { io.update never called }
  claim @left_out.value == if succeeds { LeftOut {} } else { old @left_out.value }

  if @left_out.value != LeftOut {} and not consent.erases { fail WouldErase {} }
  bytes = plan.to_json().into_bytes()
  io.update(@path, wait: 5s, found => {
    if not consent.overwrites and found is some(current) and current != bytes[..] {
      if not @is_known(current) { fail ChangedOnDisk {} }
    }

    copy bytes
  }) catch io.Error(error) {
    @attempts.push(Frozen.of(bytes))
    fail error
  }

  (@contents, @attempts, @left_out) = (Frozen.of(bytes), [], Frozen.of(LeftOut {}))
}

// Keeps a plan that was never saved in a new file, and returns that file's name. Both folders have
// to match the limits in package.stet.
pub fn rescue(plan: Plan) -> Text {
  claim if succeeds { io.save_new returned _ }

  keep_in("unsaved-groupings", plan) catch e {
    at_home = (settings.path("HOME/unsaved-groupings") catch _ { none }) else fail e
    keep_in(at_home, plan)
  }
}

fn keep_in(folder: Path, plan: Plan) -> Text {
  claim if succeeds { io.save_new returned _ }

  // Unlike make_folders, this doesn't make a home folder that's missing.
  file_details.make_folder(folder, 0o777) catch io.Error { reason: :exists, .. } {}
  moment = Clock.now().ms()

  // One signal can stop several copies of the program in the same millisecond.
  var number = 0
  loop {
    number += 1
    path: Path = "{folder}/{moment}-{number}.json"
    io.save_new(path, plan.to_json()) catch io.Error { reason: :exists, .. } { continue }
    return path.display()
  }
}

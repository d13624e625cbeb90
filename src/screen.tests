// Runs the view with no terminal, for the tests that press keys and read the screen.
import system { FakeDisk }
import extra/term_ui as ui
import ./examples { Files, example }
import ./plan { Plan }
import ./problem { Problem }
import ./samples { names }
import ./store { GroupingFile }
import ./view { State, show }

// This stands for a wait between keys. Without one, Esc and the next key would be read as Alt.
const pause = "\u{e000}"

pub const down = "\x1b[B"
pub const escape = "\x1b{pause}"
pub const clear = "\x15"
pub const end = "\x1b[F"

with Fs, Disk, FileInfo, FileControl = FakeDisk.new()

pub data Screen { state: State, session: ui.Session, text: Text = "", selection: Text = "" }

// Saves the grouping in g.json, and opens that.
pub fn Screen.new(files: Files = example, columns: Int = 100, rows: Int = 36) -> Screen {
  Fs.files["g.json"] = copy files.grouping.bytes
  Screen.open(Problem.parse(files.results), "g.json", columns, rows)
}

// The same, for a plan and a problem that were built in code.
pub fn Screen.of(plan: Plan, problem: Problem, columns: Int = 100, rows: Int = 36) -> Screen {
  Fs.files["g.json"] = plan.to_json().into_bytes()
  Screen.open(problem, "g.json", columns, rows)
}

// Opens whatever is at this path, which may be nothing.
pub fn Screen.open(problem: Problem, path: Path, columns: Int = 80, rows: Int = 24) -> Screen {
  state = State.new(problem, GroupingFile.open(path))
  var screen = Screen { state, session: ui.Session.new((columns, rows)) }
  screen.press("")
  screen
}

// Opens g.json as it is now, with the same results.
pub fn Screen.reopened(self) -> Screen { Screen.open(@state.app.problem.value, "g.json", 100, 36) }

// The example, on a screen of 80 columns, after these keys.
pub fn after(keys: Str) -> Screen {
  var screen = Screen(example, 80, 40)
  screen.press(keys)
  screen
}

pub fn Screen.press(edit self, keys: Str) {
  for burst in keys.split_text(pause) { @session.send_keys(burst) }
  edit state = @state
  frame = @session.render((edit provider) => with ui.View = edit provider { show(edit state) })
  @text = frame.text()
  @selection = ui.highlighted_text(frame)
}

// Opens the form from the heading of the group at `at`, and types these keys.
pub fn Screen.edit_group(edit self, at: Size, keys: Str) {
  @state.app.go_to(:heading(:group(at)))
  @press("e{keys}")
}

pub fn Screen.set_limits(edit self, at: Size, limits: Str) {
  @edit_group(at, "\t\t{clear}{limits}\r")
}

pub fn Screen.plan(self) -> Plan { @state.app.plan.value }

// Each group's own tests, and then the unused ones.
pub fn Screen.places(self) -> List<Text> {
  outline = @plan().outline
  outline.groups.map(group => names(group.tests)) + [names(outline.unused)]
}

pub fn Screen.notices(self) -> List<Text> {
  if @state.dialog is some(:adjustments(notices)) { notices.value } else { [] }
}

// The word at this position in each solution's row of the table of scores.
pub fn Screen.table_column(self, at: Size) -> List<Text> {
  rows = @rows_from("   Solution")[1..=@state.app.problem.solutions.size]
  rows.map(row => copy row.words().list()[at])
}

pub fn Screen.scores(self) -> List<Int> {
  @table_column(2).map(score => score.to_int() else panic("{score} isn't a score"))
}

// The rows of the screen, from the last one that starts with these words.
pub fn Screen.rows_from(self, words: Str) -> List<Text> {
  lines = @text.lines()
  first = lines.find_last_where(line => line.starts_with(words)) else panic("not in:\n{@text}")
  lines[first..].map(line => copy line)
}

// Leaves one space between the words.
pub fn squeezed(line: Str) -> Text { line.words().list().join(" ") }

// Returns the first line that has this text, squeezed.
pub fn Screen.line(self, text: Str) -> Text {
  line = @text.lines().first_where(line => line.contains(text)) else return "not in:\n{@text}"
  squeezed(line)
}

// What's in the dialog if one is open, and otherwise the whole screen.
pub fn Screen.front(self) -> Text {
  rows = @text.lines().filter_map(line => line.split_text("│").get(1))
  if rows.is_empty() { @text } else { rows.join("\n") }
}

// Whether the text says this, however it's wrapped. Each * stands for the start of a name.
pub fn says(text: Str, wanted: Str) -> Bool {
  letters = text.replace("┃", "").words().list().join("")
  var rest = letters[..]
  for part in wanted.replace(" ", "").split('*') { rest = rest.cut_text(part).1 else return false }

  true
}

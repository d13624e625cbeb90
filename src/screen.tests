// Runs the view with no terminal, for the tests that press keys and read the screen.
import system { FakeDisk }
import extra/term_ui as ui
import ./plan { Plan }
import ./problem { Problem }
import ./samples { names }
import ./store { GroupingFile }
import ./view { State, show }

pub const results: [u8] = embed "../example/results.csv"
pub const grouping: [u8] = embed "../example/grouping.json"

// This stands for a wait between keys. Without one, Esc and the next key would be read as Alt.
const pause = "\u{e000}"

pub const down = "\x1b[B"
pub const escape = "\x1b{pause}"
pub const clear = "\x15"
pub const end = "\x1b[F"

with Fs, Disk, FileInfo, FileControl = FakeDisk.new()

pub data Screen { state: State, session: ui.Session, text: Text = "", selection: Text = "" }

pub fn Screen.open(problem: Problem, path: Path, columns: Int = 80, rows: Int = 24) -> Screen {
  state = State.new(problem, GroupingFile.open(path))
  var screen = Screen { state, session: ui.Session.new((columns, rows)) }
  screen.press("")
  screen
}

// Opens the example.
pub fn Screen.new(columns: Int = 80, rows: Int = 40, file: [u8] = grouping) -> Screen {
  Fs.files["g.json"] = copy file
  Screen.open(Problem.parse(results.utf8_lossy()), "g.json", columns, rows)
}

pub fn Screen.press(edit self, keys: Str) {
  for burst in keys.split_text(pause) { @session.send_keys(burst) }
  edit state = @state
  frame = @session.render((edit provider) => with ui.View = edit provider { show(edit state) })
  @text = frame.text()
  @selection = ui.highlighted_text(frame)
}

pub fn Screen.plan(self) -> Plan { @state.app.plan.value }

// Each group's own tests, and then the unused ones.
pub fn Screen.places(self) -> List<Text> {
  outline = @plan().outline
  outline.groups.map(group => names(group.tests)) + [names(outline.unused)]
}

// Returns the first line that has this text, with one space between its words.
pub fn Screen.line(self, text: Str) -> Text {
  line = @text.lines().first_where(line => line.contains(text)) else return "not in:\n{@text}"
  line.words().list().join(" ")
}

// What's in the dialog if one is open, and otherwise the whole screen.
pub fn Screen.front(self) -> Text {
  rows = @text.lines().filter_map(line => line.split_text("│").get(1))
  if rows.is_empty() { @text } else { rows.join("\n") }
}

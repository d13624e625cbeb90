// These tests run the real main on a simulated machine.
import extra/tui
import server/scenarios {
  CommandResult, HostProcess, becomes_true, read_file, run_command, start_command, write_file,
  power_loss, remove_file, set_disk_fault, wait,
}
import ./examples { rerun_example }

const results = "test,size:n,model,brute\ntiny,5,OK 10,OK 20\nhuge,1e5,OK 300,TL 2000\n"

const grouping =
  `{"groups": [{"name": "easy", "points": 40, "tests": ["tiny"]}], "unused": ["huge"]}`

fn with_machine(scene: fn()) {
  scenarios.run(main, autostart: false, files: [("r.csv", results), ("g.json", grouping)], scene)
}

fn screen(program: HostProcess) -> Text {
  var pane = tui.Pane.new(80, 24, 0)
  _ = pane.push(program.terminal_output().bytes)
  pane.frame(0).text()
}

// Types the keys, and waits for the screen to show the text.
fn press(program: HostProcess, keys: Str, expected: Str) {
  program.type_text(keys)
  expect becomes_true(5s, () => screen(program).contains(expected))
}

fn open(grouping_name: Str) -> HostProcess {
  program = start_command("r.csv {grouping_name}", has_terminal: true)
  press(program, "", "q quit")
  program
}

fn rescued_file(program: HostProcess) -> Text {
  output = program.terminal_output() + program.stderr()
  (_, name) = output.cut_text("is kept in ")
  (name else panic("it names no file: {output.last_bytes(200)}")).lines()[0]
}

test "a new grouping is saved, and is there the next time" with scenarios {
  with_machine(() => {
    program = open("new.json")
    press(program, "aall\t100\rf", "Added 2 tests to all.")
    program.type_text("qy")
    expect program.wait_for_exit(5s) == 0
    press(open("new.json"), "", "catches B")
    expect read_file("r.csv") == results
  })
}

test "two copies that save at once don't erase each other's work unasked" with scenarios {
  with_machine(() => {
    programs = [open("g.json"), open("g.json")]
    programs[0].type_text("afirst\t1\rs")
    programs[1].type_text("asecond\t1\rs")
    expect becomes_true(5s, () => programs.any(one => screen(one).contains("Overwrite the file?")))
    loser = programs.find_where(one => screen(one).contains("Overwrite")) else panic("one asked")
    press(programs[1 - loser], "", "Saved g.json.")
    expect read_file("g.json")?.contains(["second", "first"][loser]) == true
    press(programs[loser], "o", "Saved g.json.")
    expect read_file("g.json")?.contains(["first", "second"][loser]) == true
  })
}

test "an interruption keeps the unsaved changes in a new file" with scenarios {
  is_signal = each(false, true)
  with_machine(() => {
    program = open("g.json")
    press(program, "f", "Added 1 test")
    if is_signal { program.signal(:term) } else { program.type_text("\x03") }
    expect program.wait_for_exit(10s) == if is_signal { 143 } else { 130 }
    expect read_file("g.json") == grouping
    press(open(rescued_file(program)), "", "catches B")
  })
}

test "copies that are stopped at the same moment each keep their own changes" with scenarios {
  with_machine(() => {
    names = ["first", "second", "third"]
    programs = names.map(_ => open("g.json"))
    for at, name in names { press(programs[at], "a{name}\t1\r", "Added {name}.") }
    for program in programs { program.signal(:term) }
    for at, name in names {
      expect programs[at].wait_for_exit(10s) == 143
      expect read_file(rescued_file(programs[at]))?.contains(name) == true
    }
  })
}

test "an edit that was saved and then undone is kept at Ctrl-C" with scenarios {
  with_machine(() => {
    program = open("g.json")
    press(program, "fs", "Saved g.json.")
    press(program, "u", "Undone.")
    program.type_text("\x03")
    expect program.wait_for_exit(5s) == 130
    press(open(rescued_file(program)), "f", "Added 1 test")
  })
}

test "Ctrl-C keeps the copy that a failed save promises, even with no edits" with scenarios {
  with_machine(() => {
    program = open("g.json")
    remove_file("g.json")
    set_disk_fault(:full)
    press(program, "s", "Ctrl-C quits and keeps a copy.")
    set_disk_fault(:ok)
    program.type_text("\x03")
    expect program.wait_for_exit(5s) == 130
    press(open(rescued_file(program)), "", "1 easy")
  })
}

test "if the working folder can't take the copies, they're each kept in the home folder"
    with scenarios {
  files: List<(Str, [u8])> = [
    ("r.csv", results),
    ("g.json", grouping),
    ("unsaved-groupings", ""),
    ("/home/ann/notes", ""),
  ]
  scenarios.run(main, autostart: false, settings: ["HOME=/home/ann"], files: files, () => {
    names = ["first", "second"]
    programs = names.map(_ => open("g.json"))
    for at, name in names { press(programs[at], "a{name}\t1\r", "Added {name}.") }
    for program in programs { program.type_text("\x03") }
    for at, name in names {
      expect programs[at].wait_for_exit(10s) == 130
      expect rescued_file(programs[at]).starts_with("/home/ann/unsaved-groupings/")
      press(open(rescued_file(programs[at])), "", "2 {name}")
    }

    expect read_file("g.json") == grouping
  })
}

test "unsaved changes that can't be kept in a file are printed" with scenarios {
  with_machine(() => {
    program = open("g.json")
    press(program, "aunkept\t1\r", "Added unkept.")
    set_disk_fault(:full)
    program.type_text("\x03")
    expect program.wait_for_exit(5s) == 1
    expect program.terminal_output().contains(`"name": "unkept"`)
  })
}

test "Ctrl-C with nothing to save leaves nothing behind" with scenarios {
  with_machine(() => {
    program = open("g.json")
    program.type_text("\x03")
    expect program.wait_for_exit(5s) == 130
    expect not (program.terminal_output() + program.stderr()).contains("is kept in")
  })
}

test "a disk that fails during a save leaves the old grouping or the new one" with scenarios {
  operations = each(0..12)
  with_machine(() => {
    program = open("g.json")
    set_disk_fault(:error_after(operations), optional: true)
    program.type_text("fs")
    expect becomes_true(
      10s,
      () => ["Saved g.json", "Not saved"].any(text => screen(program).contains(text)),
    )
    is_saved = screen(program).contains("Saved g.json")
    power_loss()
    set_disk_fault(:ok)

    reopened = screen(open("g.json"))
    expect reopened.contains("catches B") or (not is_saved and read_file("g.json") == grouping)
  })
}

test "Alt-D and Alt-F leave a form open, and Esc alone closes it" with scenarios {
  with_machine(() => {
    program = open("g.json")
    press(program, "e set\x1bd\x1bf", "easy set")
    expect screen(program).contains("Edit the group")
    press(program, "\r", "Changed easy set.")
    press(program, "u", "Undone.")
    expect not screen(program).contains("(unsaved)")

    press(program, "e", "Edit the group")
    program.type_text("\x1b")
    wait(1s)
    press(program, "j", "tiny n=5: model gets OK")
    expect not screen(program).contains("Edit the group")
  })
}

// Presses Alt with each letter, each digit and both codes for Backspace, and checks the screen.
fn after_each_alt_key(program: HostProcess, check: fn(Text)) {
  letters = "abcdefghijklmnopqrstuvwxyzéя"
  for key in "{letters}{letters.upper_ascii()}0123456789\x7f\x08".chars {
    program.type_text("\x1b{key}")
    wait(100ms)
    check(screen(program))
  }
}

// It opens with a notice, its save asks both questions, and every key has something to act on.
fn open_with_every_dialog() -> HostProcess {
  write_file("r.csv", "{results}dull,1,OK 1,OK 1\n")
  write_file(
    "g.json",
    grouping.replace(`["tiny"]}`, `["tiny", "dull", "gone"]}, {"name": "hard", "points": 60}`),
  )
  program = open("g.json")
  write_file("g.json", "theirs")
  program
}

test "outside a form, Alt with a letter, a digit or Backspace does nothing" with scenarios {
  (keys, shown) = each(
    ("", "The results have changed"),
    ("\r", "q quit"),
    ("\rjp", "Pinned tiny"),
    ("\rjpur", "Redone."),
    ("\rjd", "Select a group's heading first."),
    ("\r?", "Keys and marks"),
    ("\rjjji", "Groups that hard includes"),
    ("\rjm", "Move tiny to"),
    ("\rjc", "Groups that have tiny"),
    ("\rx", "Drop 1 test"),
    ("\rq", "Save before quitting?"),
    ("\rs", "Erase what has no results?"),
    ("\rsw", "Overwrite the file?"),
  )

  with_machine(() => {
    program = open_with_every_dialog()
    program.type_text(keys)
    wait(1s)
    before = screen(program)
    expect before.contains(shown)
    after_each_alt_key(program, now => { expect now == before })
    expect program.exit_code() is none and read_file("g.json") == "theirs"
  })
}

test "in a form, Alt with a letter, a digit or Backspace can only edit the text" with scenarios {
  (keys, title) = each(
    ("anew one\t1", "New group"),
    ("e", "Edit the group"),
    ("e\t\tn<=9", "Edit the group"),
    ("jt40", "Intended score for model"),
  )

  with_machine(() => {
    program = open_with_every_dialog()
    press(program, "\r{keys}", title)
    after_each_alt_key(program, now => { expect now.contains(title) })
    program.type_text("\x1b")
    wait(1s)
    press(program, "u", "Nothing to undo.")
  })
}

test "changed results are announced, and the file is left alone until she saves" with scenarios {
  with_machine(() => {
    write_file("r.csv", results.replace("tiny", "wee"))
    program = open("g.json")
    press(program, "", "tiny has no results, so it's left out.")
    press(program, "\rq", "Save before quitting?")
    expect read_file("g.json") == grouping
  })
}

test "after a partial rerun, the copy of unsaved work lacks what had no results" with scenarios {
  with_machine(() => {
    write_file("r.csv", rerun_example.results)
    write_file("g.json", rerun_example.grouping)
    program = open("g.json")
    press(program, "\rs", "Erase what has no results?")
    program.type_text("\x1b")
    wait(1s)
    press(program, "\x1b[Fp", "Pinned solo")
    program.type_text("\x03")
    expect program.wait_for_exit(5s) == 130
    expect read_file("g.json") == rerun_example.grouping
    kept = read_file(rescued_file(program)) else panic("no copy was kept")
    expect kept.words().list().join("").contains(`"pinned":["sample-1","sample-2","solo"]`)
    expect not ["single", "ghost", "greedy.cpp"].any(name => kept.contains(name))
  })
}

test "a size with a line break in its name is refused" with scenarios {
  with_machine(() => {
    write_file("bad.csv", "test,\"size:n\nmax\",model\ntiny,5,OK 10\n")
    expect run_command("bad.csv new.json") == CommandResult {
      exit_code: 1,
      stderr: "contest-groups: bad.csv: line 1: \"size:n\\x0amax\" can't be a column's name\n",
    }
  })
}

test "it says why it can't start" with scenarios {
  with_machine(() => {
    write_file("bad.csv", "test,a\n1,\n")
    expect run_command("no.csv g.json")
      == CommandResult { exit_code: 1, stderr: "contest-groups: no.csv: no such file or folder\n" }
    expect run_command("bad.csv g.json").stderr
      .starts_with("contest-groups: bad.csv: line 2: a needs")
    expect run_command("r.csv r.csv").stderr.starts_with("contest-groups: r.csv: ")

    // A grouping that can't be read isn't taken for one that doesn't exist yet.
    write_file("folder/file", "")
    expect run_command("r.csv folder").stderr.starts_with("contest-groups: folder: ")
    expect run_command("r.csv g.json").stderr.contains("can't use the terminal")
    expect run_command("r.csv").exit_code == 2
  })
}

test "a test that's listed twice in one group, or also as unused, is refused" with scenarios {
  (from, to) = each((`["tiny"]`, `["tiny", "tiny"]`), (`["huge"]`, `["huge", "tiny"]`))
  with_machine(() => {
    write_file("g.json", grouping.replace(from, to))
    expect run_command("r.csv g.json") == CommandResult {
      exit_code: 1,
      stderr: "contest-groups: g.json: the test tiny is listed twice\n",
    }
  })
}

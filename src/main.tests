// These tests run the real main on a simulated machine.
import extra/tui
import server/scenarios { CommandResult, HostProcess, becomes_true, run_command, start_command }

const results = "test,size:n,model,brute\ntiny,5,OK 10,OK 20\nhuge,1e5,OK 300,TL 2000\n"

fn with_machine(scene: fn()) {
  scenarios.run(
    main,
    autostart: false,
    files: [("r.csv", results), ("bad.csv", "test,a\n1,\n")],
    scene,
  )
}

fn screen(program: HostProcess) -> Text {
  var pane = tui.Pane.new(80, 24, 0)
  _ = pane.push(program.terminal_output().bytes)
  pane.frame(0).text()
}

// Types the keys, and waits for the screen to show the text.
fn press(program: HostProcess, keys: Str, expected: Str) {
  program.type_text(keys)
  expect becomes_true(5s, () => screen(program).contains(expected))
}

test "the tests are shown until q is pressed" with scenarios {
  with_machine(() => {
    program = start_command("r.csv", has_terminal: true)
    press(program, "", "huge")
    program.type_text("q")
    expect program.wait_for_exit(5s) == 0
  })
}

test "Ctrl-C isn't a success" with scenarios {
  with_machine(() => {
    program = start_command("r.csv", has_terminal: true)
    press(program, "", "huge")
    program.type_text("\x03")
    expect program.wait_for_exit(5s) == 130
  })
}

test "it says why it can't start" with scenarios {
  with_machine(() => {
    expect run_command("no.csv")
      == CommandResult { exit_code: 1, stderr: "contest-groups: no.csv: no such file or folder\n" }
    expect run_command("bad.csv").stderr.starts_with("contest-groups: bad.csv: line 2: a needs")
    expect run_command("r.csv").stderr.contains("can't use the terminal")
    expect run_command("").exit_code == 2
  })
}

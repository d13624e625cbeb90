// Presses keys on random problems, and compares the plan, the screen and the file with the model's.
import random { Rng }
import system { FakeDisk }
import ./model { ModelGroup }
import ./model_screen { Line, Work, check_screen, letters, outline_lines, work_of }
import ./opening { open_plan }
import ./outline { Place }
import ./problem { Amount }
import ./samples { random_plan, random_problem }
import ./screen { Screen, clear, escape }

with Fs, Disk, FileInfo, FileControl = FakeDisk.new()

type Action =
  | move
  | choose
  | reorder
  | fill
  | fill_from_groups
  | delete
  | pin
  | intend
  | add
  | edit_group
  | include
  | drop

// Does something on this line to the model, whether or not it's allowed, and returns its keys.
fn act(edit work: Work, line: Line, action: Action, new_name: Str, edit rng: Rng) -> Text {
  edit model = work.model
  home = match line {
    :heading(place) | :test(place, _) => place
    :all_of(at, _) => Place.group(at)
  }

  points = u32(10 * rng.below(3))
  limit: Amount = rng.below(4)
  limits: Map<Text, Amount> = Map.of_pairs([("q", limit)])
  match action {
    :move => {
      number = rng.below(min(model.groups.size + 1, 10))
      to = if number == 0 { Place.unused } else { Place.group(number - 1) }
      if line is :test(from, position) and from != to { model.move(from, position, to) }
      "{number}"
    }
    :choose => {
      :test(place, position) = line else return "c"
      if model.groups.is_empty() { return "c" }
      group = rng.below(model.groups.size)
      model.toggle_test(copy model.tests_in(place)[position], group)
      "c{"j".repeat(group)} {if rng.below(2) == 0 { "\r" } else { escape }}"
    }
    :reorder => {
      (key, offset) = if rng.below(2) == 0 { ("K", -1) } else { ("J", 1) }
      if line is :test(place, at) and 0 <= at + offset < model.tests_in(place).size {
        model.tests_in(place).swap(at, at + offset)
      }

      if line is :heading(:group(at)) and 0 <= at + offset < model.groups.size {
        model.groups.swap(at, at + offset)
      }

      key
    }
    :fill => {
      if home is :group(at) { model.fill(at) }
      "f"
    }
    :fill_from_groups => {
      if home is :group(at) { model.fill_from_groups(at) }
      "F"
    }
    :delete => {
      if line is :heading(:group(at)) { model.remove_group(at) }
      "d"
    }
    :pin => {
      if line is :test(place, position) {
        name = copy model.tests_in(place)[position].name
        if work.pinned.has(name) {
          _ = work.pinned.swap_remove(name)
        } else {
          work.pinned.add(name)
        }
      }

      "p"
    }
    :intend => {
      solution = rng.below(letters.size)
      if points == 0 {
        _ = work.intended.swap_remove("s{solution}")
      } else {
        work.intended["s{solution}"] = points
      }

      "{"l".repeat(solution)}t{clear}{if points == 0 { "" } else { "{points}" }}\r{"h".repeat(solution)}"
    }
    :add => {
      model.groups.push(ModelGroup { name: new_name, points, limits, includes: Set(), tests: [] })
      "a{new_name}\t{points}\tq<={limit}\r"
    }
    :edit_group => {
      :group(at) = home else return "e"
      model.groups[at].points = points
      model.set_limits(at, limits)
      "e\t{clear}{points}\t{clear}q<={limit}\r{escape}"
    }
    :include => {
      :group(at) = home else return "i"
      if at == 0 { return "i" }
      up = rng.below(at)
      name = copy model.groups[at - 1 - up].name
      edit includes = model.groups[at].includes
      if includes.has(name) { _ = includes.swap_remove(name) } else { includes.add(name) }
      "i{"k".repeat(up)} \r"
    }
    :drop => {
      model.drop_offered(work.pinned)
      "xy"
    }
  }
}

test "after any keys, the plan, the screen and the file are what the model says" (seed: u64) {
  var rng = random.new(seed)
  problem = random_problem(edit rng, 10)
  start = random_plan(edit rng, problem, 4)
  var screen = Screen.of(start, problem, 100, 70)

  // The work as it was after each change. Undo and redo move `now` through it.
  var history: List<Work> = [work_of(start)], now = 0, saved = work_of(start)
  for step in 0..12 {
    lines = outline_lines(history[now].model)
    cursor = rng.below(lines.size)
    screen.state.app.move_cursor(cursor)
    keys: Text = match rng.below(10) {
      0 | 1 => {
        now = max(now - 1, 0)
        "u"
      }
      2 => {
        now = min(now + 1, history.size - 1)
        "r"
      }
      3 => {
        saved = history[now]
        "s"
      }
      else => {
        var wanted = copy history[now]
        action = rng.choice(Action.all) else panic("there are actions")
        typed = act(edit wanted, lines[cursor], action, "new{step}", edit rng)
        if wanted.model.is_allowed() and wanted != history[now] {
          now += 1
          history.truncate(now)
          history.push(wanted)
        }

        typed
      }
    }

    screen.press(keys)
    expect work_of(screen.plan()) == history[now]
    expect work_of(open_plan(Fs.files["g.json"], problem).plan) == saved
    expect screen.state.app.needs_rescue() == (history[now] != saved)
    check_screen(screen.text, history[now], history[now] != saved)
  }
}

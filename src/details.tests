// The two lines that explain the selected row.
import random
import system { FakeDisk }
import ./dialogs { Offer }
import ./model { model_of }
import ./model_screen { group_details, letters, outline_lines }
import ./samples { random_plan, random_problem }
import ./screen { after, end }

with Fs, Disk, FileInfo, FileControl = FakeDisk.new()

test "a group's details count what it inherits through other groups" {
  screen = after("{"j".repeat(13)}h")
  expect screen.text.contains("full has 12 tests, 8 of them from samples, small, medium.")
  expect screen.text.contains("greedy.cpp fails an inherited test")
}

test "a group that inherits only empty groups is free to anyone, and says so" {
  expect after("aempty\t5\raouter\t5\ri \r").text.contains("Any solution at all would earn it.")
}

test "an unused test says where it would make a difference" {
  expect after(end).text.contains("It would keep sqrt.cpp out of full.")
  expect after("{end}k").text.contains("It would keep greedy.cpp out of small.")
}

test "each row is explained, and the offer is listed, as the model says" (seed: u64) {
  var rng = random.new(seed)
  problem = random_problem(edit rng, rng.below(25))
  plan = random_plan(edit rng, problem, 1 + rng.below(5))
  model = model_of(plan.outline)
  var app = App.new(problem, plan, is_adjusted: false)
  app.step_solution(rng.below(letters.size))
  for at, line in outline_lines(model) {
    app.move_cursor(at)
    (subject, effect) = explain(app, 100)
    if line is :test(:unused, position) {
      expect effect == model_screen.prospects(model, model.unused[position])
    }

    name = match line {
      :heading(:group(group)) => model.groups[group].name
      :all_of(_, included) => included
      else => continue
    }

    [contents, outcome] = group_details(model, name, app.solution)
    expect subject.starts_with(contents)
    if line is :heading(:group(group)) and model.doubt(group, app.solution) is some(test) {
      expect effect
        == if model.all_tests(name).is_empty() {
          "{outcome} s{app.solution} fails {test.name}, which fits."
        } else {
          "s{app.solution} earns {model.groups[group].points} points, but fails {test.name}, which fits."
        }
    } else {
      expect effect.starts_with(outcome)
    }
  }

  var thinned = copy model
  thinned.drop_offered(plan.pinned)
  lines = thinned.unused[model.unused.size..].map(test => {
    first = model.groups.first_where(group => group.tests.has(test)) else panic("it was grouped")
    "{first.name}: {test.name}"
  })

  milliseconds = List.filled_by(letters.size, solution => thinned.judging_time(solution)).sum()
  expect Offer.of(app) == if lines.is_empty() { none } else { Offer { lines, milliseconds } }
}

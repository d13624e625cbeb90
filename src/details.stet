// Explains the selected row in words.
import extra/tui
import ./app { App }
import ./cells { size_suffix }
import ./groups { find_entrant, inherited_groups, own_tests }
import ./judge { catches }
import ./outline { Outline }
import ./phrase { Phrase }
import ./problem { Test }

// Returns what the row is, and then what difference it makes.
pub fn explain(app: App, columns: Size) -> (Text, Text) {
  match app.row() {
    :heading(:group(at)) | :inherited(_, at) => {
      contents = Contents.of(app.plan.outline, at)
      effect = if app.row() is :heading(_) and app.has_doubt(at, app.solution) {
        doubt(app, at, contents).fit(columns)
      } else {
        outcome(app, at, contents)
      }

      (contents.describe(app.place_name(:group(at))), effect)
    }
    :heading(:unused) if app.plan.outline.groups.is_empty() => {
      (
        "There are no groups yet.",
        "Press a to add one, and then f to fill it with the tests that fit.",
      )
    }
    :heading(:unused) => ("Unused tests aren't judged.", "")
    :test(place, position) => {
      test = app.test_at(place, position)
      effect = match place {
        :group(at) => role(app, at, position)
        :unused => prospects(app, test)
      }

      (facts(app, test, columns), effect)
    }
  }
}

// How many tests a group has, counting each once, and the names of the groups that it inherits
// from.
data Contents { total: Int, inherited: Int, sources: List<Text> }

fn Contents.of(outline: Outline, at: Size) -> Contents {
  groups = outline.groups[..]
  var sources = List<Text>(), inherited = Set<Str>()
  for inner in inherited_groups(groups, at) {
    sources.push(groups[inner].name)
    for test in groups[inner].tests { inherited.put(test.name) }
  }

  only_own = groups[at].tests.count(test => not inherited.has(test.name))
  Contents { total: inherited.size + only_own, inherited: inherited.size, sources }
}

fn Contents.describe(self, group_name: Str) -> Text {
  opening = "{group_name} has {@total.with_noun("test", "tests")}"
  if @sources.is_empty() { return "{opening}." }
  "{opening}, {@inherited} of them from {@sources.join(", ")}."
}

fn outcome(app: App, at: Size, contents: Contents) -> Text {
  solution = app.problem.solutions[app.solution]
  group = app.plan.outline.groups[at]
  match app.report.cards[app.solution].outcomes[at] {
    :earned if contents.total == 0 => "Any solution at all would earn it."
    :earned =>
      "{solution} passes every one, and earns {Int(group.points).with_noun("point", "points")}."
    :stopped(position) => "{solution} is stopped by {group.tests[position].name}."
    :skipped => "{solution} fails an inherited test, so this group isn't run for it."
  }
}

// Names the first test from the top that may enter the group, and that the selected solution fails.
fn doubt(app: App, at: Size, contents: Contents) -> Phrase {
  outline = app.plan.outline
  failed = (own_tests(outline.groups) + outline.unused).filter(test => catches(test, app.solution))
  first = find_entrant(outline.groups, failed, at) else panic("the outline has every test")
  solution = app.problem.solutions[app.solution]
  if contents.total == 0 {
    return "Any solution at all would earn it. {solution} fails {failed[first].name}, which fits."
  }

  points = Phrase.words(Int(outline.groups[at].points).with_noun("point", "points"))
  "{solution} earns {points}, but fails {failed[first].name}, which fits."
}

// To keep the verdict and the time on the row, the names give way first, and then the sizes.
fn facts(app: App, test: Test, columns: Size) -> Text {
  run = test.runs[app.solution]
  solution = app.problem.solutions[app.solution]
  result = Phrase.words("{run.verdict.code} in {run.milliseconds} ms")
  ending: Phrase = ": {solution} gets {result}."
  without_sizes: Phrase = "{test.name}{ending}"
  room = max(columns - tui.display_width(without_sizes.fit(0)), 0)
  sizes = tui.truncate(size_suffix(test), room)
  line: Phrase = "{test.name}{Phrase.words(sizes)}{ending}"
  line.fit(columns)
}

fn role(app: App, group: Size, position: Size) -> Text {
  group_name = app.place_name(:group(group))
  match app.role(group, position) {
    :catches(solutions) => {
      var only = List<Text>(), first = List<Text>(), sentences = List<Text>()
      for solution in solutions {
        name = app.problem.solutions[solution]
        if app.report.mark(group, position, solution) is :caught_only_here {
          only.push(name)
        } else {
          first.push(name)
        }
      }

      if not only.is_empty() {
        sentences.push("Only this test keeps {only.join(", ")} out of {group_name}.")
      }

      if not first.is_empty() {
        sentences.push("It's the first to catch {first.join(", ")}.")
      }

      sentences.join(" ")
    }
    :pinned => "It catches nothing new, but it's pinned."
    :last_resort => "It catches nothing new, but {group_name} needs a test of its own."
    :kept_elsewhere => "It catches nothing new here, but it's kept for another group."
    :offered => "It catches nothing new, so it's offered for removal."
  }
}

// Says what an unused test would catch in the first group where it would catch anything new.
fn prospects(app: App, test: Test) -> Text {
  var homes = List<Text>()
  for at, group in app.plan.outline.groups {
    if app.plan.outline.obstacle(test, at) is not none { continue }
    homes.push(group.name)

    var caught = List<Text>()
    for solution, name in app.problem.solutions {
      if app.report.cards[solution].outcomes[at] is :earned and catches(test, solution) {
        caught.push(name)
      }
    }

    if not caught.is_empty() {
      return "It would keep {caught.join(", ")} out of {group.name}."
    }
  }

  if homes.is_empty() { return "There's no group that it fits." }
  "It fits {homes.join(", ")}, but would change no score."
}

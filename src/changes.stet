// The keys that change the plan. Each change can be undone, and reports its effect on the scores.
part of app

pub type Direction = up | down

// Puts this plan on the screen, and says what that did to the scores and the judging time.
fn App.adopt(edit self, take plan: Frozen<Plan>, what_happened: Phrase) {
  report = report_on(plan.value, @problem.value)
  @message = :change(Summary.new(what_happened, @report.value, report.value))
  @is_unsaved = @stored != :exactly(plan)
  (@plan, @report) = (plan, report)
  @list_rows()
}

// As in "3 tests". It's made of words, so it's never shortened as a name would be.
fn test_count(tests: Int) -> Phrase { Phrase.words(tests.with_noun("test", "tests")) }

fn App.version(self) -> Version { Version { plan: @plan, row: @row() } }

// Makes a change that can be undone. If `change` fails, nothing has happened.
fn App.apply<E>(edit self, what_happened: Phrase, change: fn(edit Plan) fails E) {
  var plan = copy @plan.value
  change(edit plan)
  if plan == @plan.value { return }
  @past.push(@version())
  @future.clear()
  @adopt(Frozen.of(plan), what_happened)
}

// Complains, for a method that returns whether it worked.
fn App.refuse(edit self, reason: Phrase) -> Bool {
  @complain(reason)
  false
}

pub fn App.undo(edit self) {
  claim if (old @past).last() is some(latest) { identical(@plan, latest.plan) }

  if @past.is_empty() { return @complain("Nothing to undo.") }
  @future.push(@version())
  version = @past.remove(@past.size - 1)
  @adopt(version.plan, "Undone.")
  @go_to(version.row)
}

pub fn App.redo(edit self) {
  if @future.is_empty() { return @complain("Nothing to redo.") }
  @past.push(@version())
  version = @future.remove(@future.size - 1)
  @adopt(version.plan, "Redone.")
  @go_to(version.row)
}

// Groups are numbered from 1, and 0 stands for the unused tests.
pub fn App.move_to_number(edit self, number: Size) {
  if number > @plan.outline.groups.size { return @complain("There's no group {number}.") }
  _ = @move_to(if number == 0 { :unused } else { :group(number - 1) })
}

// The cursor stays behind, so that a run of tests can be sorted with one key each. Returns
// whether the test moved.
pub fn App.move_to(edit self, to: Place) -> Bool {
  (from, position) = @selected_test() else return false
  name = copy @test_at(from, position).name
  if has_test(@plan.outline.tests_in(to), name) {
    return @refuse("It's already in {@place_name(to)}.")
  }

  @apply("Moved {name} to {@place_name(to)}.", plan => {
    plan.outline.move_test(from, position, to)
  }) catch refusal {
    return @refuse("Can't move it: {refusal}.")
  }

  left = @plan.outline.tests_in(from).size
  @go_to(if left == 0 { :heading(from) } else { :test(from, min(position, left - 1)) })
  true
}

// Puts the selected test in a group, or takes it out. The cursor stays on that test.
pub fn App.toggle_test(edit self, group: Size) {
  (from, position) = @selected_test() else return
  name = copy @test_at(from, position).name
  group_name = @place_name(:group(group))
  what_happened: Phrase = if has_test(@plan.outline.groups[group].tests, name) {
    "Took {name} out of {group_name}."
  } else {
    "Added {name} to {group_name}."
  }

  @apply(what_happened, plan => plan.outline.toggle_test(from, position, group)) catch refusal {
    return @complain("Can't add it: {refusal}.")
  }

  for place in [from] + @places() {
    if @plan.outline.tests_in(place).find_where(test => test.name == name) is some(at) {
      return @go_to(:test(place, at))
    }
  }
}

// Returns the position next to `at`, if a list of this size has one.
fn neighbor(at: Size, direction: Direction, size: Size) -> Size? {
  match direction {
    :up => Size.of(at - 1)
    :down => if at + 1 < size { at + 1 } else { none }
  }
}

// Swaps the selected test or group with its neighbor.
pub fn App.reorder(edit self, direction: Direction) {
  match @row() {
    :test(place, position) => {
      other = neighbor(position, direction, @plan.outline.tests_in(place).size) else return
      @apply("Moved {@test_at(place, position).name} {Phrase.words(direction.name)}.", plan => {
        plan.outline.swap_tests(place, min(position, other))
      }) catch _ {
        panic("the order of tests can't break a rule")
      }

      @go_to(:test(place, other))
    }
    :heading(:group(at)) => {
      other = neighbor(at, direction, @plan.outline.groups.size) else return
      upper = min(at, other)
      swap: Phrase = "{@place_name(:group(upper + 1))} above {@place_name(:group(upper))}"
      @apply("Put {swap}.", plan => plan.outline.swap_groups(upper)) catch refusal {
        return @complain("Can't put {swap}: {refusal}.")
      }

      @go_to(:heading(:group(other)))
    }
    :heading(:unused) | :inherited(_, _) => {}
  }
}

// Returns the group that the cursor is in, or else complains.
pub fn App.selected_group(edit self) -> Size? {
  if @row().place() is :group(at) { return at }
  @complain("Select a group first.")
  none
}

pub fn App.selected_test(edit self) -> (Place, Size)? {
  if @row() is :test(place, position) { return (place, position) }
  @complain("Select a test first.")
  none
}

pub fn App.fill(edit self) {
  group = @selected_group() else return
  name = copy @place_name(:group(group))
  count = @plan.outline.unused.count(test => @plan.outline.obstacle(test, group) is none)
  if count == 0 { return @complain("No unused test fits {name}.") }
  @apply("Added {test_count(count)} to {name}.", plan => plan.outline.fill(group)) catch _ {
    panic("filling takes only the tests that fit")
  }
}

pub fn App.fill_from_groups(edit self) {
  group = @selected_group() else return
  name = copy @place_name(:group(group))
  count = @plan.outline.sharable(group).size
  if count == 0 {
    return @complain("No other group has a new test that fits {name}.")
  }

  @apply(
    "Added {test_count(count)} to {name}.",
    plan => plan.outline.fill_from_groups(group),
  ) catch _ {
    panic("filling takes only new tests that fit")
  }
}

// Changes a group's settings, or adds a group if `group` is none. Returns whether that worked.
pub fn App.submit_group(edit self, group: Size?, form: Form) -> Bool {
  claim if group is some(at) {
    others_have_the_same(old @plan.outline.groups, @plan.outline.groups, at)
  }

  claim result or identical(@plan, old @plan)

  // Any change is one step for undo.
  claim identical(
    @past,
    if @plan == old @plan { old @past } else { old @past + [(old self).version()] },
  )

  settings = form.settings(@problem.size_names) catch e { return @refuse("Not yet: {e.reason}.") }
  @apply(@describe_settings(group, settings), plan => match group {
    some(at) => plan.outline.change_group(at, settings)
    none => plan.outline.add_group(settings)
  }) catch refusal {
    return @refuse("Not allowed: {refusal}.")
  }

  @go_to(:heading(:group(group else (@plan.outline.groups.size - 1))))
  true
}

fn App.describe_settings(self, group: Size?, settings: Settings) -> Phrase {
  at = group else return "Added {settings.name}."
  count = too_large_for(@plan.outline.groups[at].tests, settings.limits).size
  if count == 0 { return "Changed {settings.name}." }
  "Changed {settings.name}, and took out {test_count(count)}."
}

pub fn App.toggle_inclusion(edit self, outer: Size, inner: Size) {
  verb: Phrase = if @plan.outline.groups[outer].includes.has(inner) {
    "no longer includes"
  } else {
    "includes"
  }

  @apply("{@place_name(:group(outer))} {verb} {@place_name(:group(inner))}.", plan => {
    plan.outline.toggle_inclusion(outer, inner)
  }) catch refusal {
    return @complain("Can't include it: {refusal}.")
  }

  @go_to(:heading(:group(outer)))
}

pub fn App.delete_group(edit self) {
  :heading(:group(at)) = @row() else return @complain("Select a group's heading first.")
  name = copy @place_name(:group(at))
  @apply("Deleted {name}.", plan => plan.outline.remove_group(at)) catch refusal {
    return @complain("Can't delete {name}: {refusal}.")
  }

  @go_to(:heading(@places()[at]))
}

// Sets the selected solution's intended score, or clears it if `typed` is blank. Returns whether
// that worked.
pub fn App.submit_intended(edit self, typed: Str) -> Bool {
  claim @plan.outline == old @plan.outline
  claim every other: Text {
    other == @problem.solutions[@solution]
      or @plan.intended.get(other) == (old @plan).intended.get(other)
  }

  name = copy @problem.solutions[@solution]
  if typed.is_blank() {
    @apply(
      "{name} has no intended score.",
      plan => plan.intended.retain((other, _) => other != name),
    )
    return true
  }

  score = parse_points(typed) catch e { return @refuse("Not yet: {e.reason}.") }
  @apply("{name} is meant to score {Int(score)}.", plan => plan.intended[name] = score)
  true
}

pub fn App.toggle_pin(edit self) {
  claim @plan.outline == old @plan.outline

  (place, position) = @selected_test() else return
  name = copy @test_at(place, position).name
  if @plan.pinned.has(name) {
    @apply("Unpinned {name}.", plan => plan.pinned.retain(other => other != name))
  } else {
    @apply("Pinned {name}, so it won't be offered for removal.", plan => plan.pinned.add(name))
  }
}

pub fn App.drop_offered(edit self) {
  claim @plan.outline == (old @report).without_offered()

  // No score changes, and every pinned test stays in its group.
  claim every solution in 0..@report.cards.size {
    @report.cards[solution].score == (old @report).cards[solution].score
  }

  claim every at, group in old @plan.outline.groups {
    every test in group.tests {
      if @plan.pinned.has(test.name) { @plan.outline.groups[at].tests.has(test) }
    }
  }

  thinned = @report.without_offered()
  count = thinned.unused.size - @plan.outline.unused.size
  place = @row().place()
  @apply("Dropped {test_count(count)} to Unused.", plan => plan.outline = thinned)
  @go_to(:heading(place))
}

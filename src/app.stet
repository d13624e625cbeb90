// The state of the interface, and what the setter can do to it. Nothing here knows about the
// screen.
part changes

import ./doubts { is_doubtful, smallest_failures, smallest_suffice, stands_for_failures }
import ./form { Form, parse_points }
import ./groups { find_entrant, has_test, too_large_for }
import ./handover { others_have_the_same }
import ./outline { Place, Refusal, Settings }
import ./phrase { Phrase }
import ./plan { Plan }
import ./problem { Problem, Test }
import ./report { Report }
import ./summary { Summary }

// A line of the outline.
pub type Row =
  | heading(Place)
  // It stands for all the tests that `group` gets by including `included`.
  | inherited(group: Size, included: Size)
  | test(Place, position: Size)

pub fn Row.place(self) -> Place {
  match self {
    :heading(place) | :test(place, _) => place
    :inherited(group, _) => :group(group)
  }
}

pub type Message = news(Text) | change(Summary) | complaint(Phrase)

// A plan that undo or redo can bring back, with the row that was selected in it.
data Version { plan: Frozen<Plan>, row: Row }

// What the grouping's file holds.
type Stored =
  | exactly(Frozen<Plan>)
  // Reading it gives this plan, but only after adjusting it to the results.
  | adjusted_to(Frozen<Plan>)
  // The latest save didn't go through, so it may hold anything, or be gone.
  | unknown

// The whole state is copied for each key, so whatever is large is frozen.
pub type App {
  pub readonly problem: Frozen<Problem>,
  pub readonly plan: Frozen<Plan>,
  pub readonly report: Frozen<Report>,
  // One list for each solution.
  smallest_failures: Frozen<List<List<Test>>>,
  // There's always a row, since the unused tests have a heading even when there are none.
  pub readonly rows: Frozen<List<Row>>,
  pub readonly cursor: Size = 0,
  pub readonly solution: Size = 0,
  // The names of the folded groups, and none for the unused tests.
  folded: Set<Text?> = Set(),
  past: List<Version> = [],
  future: List<Version> = [],
  stored: Stored,
  pub readonly is_unsaved: Bool,
  // What the last key did, or why it did nothing.
  pub message: Message? = none,
}
  claim is_report_on(@report.value, @plan.value, @problem.value)
  claim @smallest_failures.value.size == @problem.solutions.size
  claim every solution, smallest in @smallest_failures.value {
    stands_for_failures(smallest, @problem.tests, solution)
  }
  claim @is_unsaved == (@stored != :exactly(@plan))
  // Only the outcome of a save changes what the file is taken to hold.
  claim every method except [mark_saved, mark_save_failed] { @stored == old @stored }
  // No other change touches the intended scores, or the pins.
  claim every method except [submit_intended, undo, redo, apply, adopt] {
    @plan.intended == old @plan.intended
  }
  claim every method except [toggle_pin, undo, redo, apply, adopt] {
    @plan.pinned == old @plan.pinned
  }

// The report is about the plan as it is now, covers every solution, and offers no pinned test.
spec fn is_report_on(report: Report, plan: Plan, problem: Problem) -> Bool {
  identical(report.outline, plan.outline)
    and report.cards.size == problem.solutions.size
    and every name in plan.pinned { report.keeps(name) }
}

fn report_on(plan: Plan, problem: Problem) -> Frozen<Report> {
  claim is_report_on(result.value, plan, problem)

  Frozen.of(Report.new(plan.outline, problem.solutions.size, plan.pinned))
}

pub fn App.new(take problem: Problem, take plan: Plan, is_adjusted: Bool) -> App {
  report = report_on(plan, problem)
  current = Frozen.of(plan)
  stored: Stored = if is_adjusted { :adjusted_to(current) } else { :exactly(current) }
  var app = App {
    smallest_failures: Frozen.of(smallest_failures(problem)),
    problem: Frozen.of(problem),
    plan: current,
    report,
    rows: Frozen.of([]),
    stored,
    is_unsaved: is_adjusted,
  }

  app.list_rows()
  app
}

pub fn App.mark_saved(edit self) { (@stored, @is_unsaved) = (:exactly(@plan), false) }

pub fn App.mark_save_failed(edit self) { (@stored, @is_unsaved) = (:unknown, true) }

// Whether opening the file again might not give this plan back.
pub fn App.needs_rescue(self) -> Bool {
  claim result == (@is_unsaved and @stored != :adjusted_to(@plan))

  match @stored {
    :exactly(plan) | :adjusted_to(plan) => plan != @plan
    :unknown => true
  }
}

pub fn App.row(self) -> Row { @rows.value[@cursor] }

pub fn App.test_at(self, place: Place, position: Size) -> Test {
  @plan.outline.tests_in(place)[position]
}

// The groups in order, and then the unused tests.
pub fn App.places(self) -> List<Place> {
  List.filled_by(@plan.outline.groups.size, at => Place.group(at)) + [Place.unused]
}

pub fn App.place_name(self, place: Place) -> Str {
  match place {
    :group(at) => @plan.outline.groups[at].name
    :unused => "Unused"
  }
}

fn App.fold_key(self, place: Place) -> Text? {
  if place is :group(at) { @plan.outline.groups[at].name } else { none }
}

pub fn App.is_folded(self, place: Place) -> Bool { @folded.has(@fold_key(place)) }

fn App.list_rows(edit self) {
  var rows = List<Row>()
  for place in @places() {
    rows.push(:heading(place))
    if @is_folded(place) { continue }
    if place is :group(at) {
      for included in @plan.outline.groups[at].includes { rows.push(:inherited(at, included)) }
    }

    for position in 0..@plan.outline.tests_in(place).size { rows.push(:test(place, position)) }
  }

  @cursor = min(@cursor, rows.size - 1)
  @rows = Frozen.of(rows)
}

pub fn App.move_cursor(edit self, to: Int) { @cursor = to.clamp(0, @rows.value.size - 1) }

// Puts the cursor on a row, and unfolds its group if the row is hidden.
pub fn App.go_to(edit self, row: Row) {
  if row is not :heading(_) and @is_folded(row.place()) {
    _ = @folded.swap_remove(@fold_key(row.place()))
    @list_rows()
  }

  @cursor = @rows.value.find(row) else panic("a row that isn't folded away is listed")
}

pub fn App.toggle_fold(edit self) {
  place = @row().place()
  key = @fold_key(place)
  if @folded.has(key) { _ = @folded.swap_remove(key) } else { @folded.add(key) }
  @list_rows()
  @go_to(:heading(place))
}

pub fn App.step_solution(edit self, by: Int) {
  @solution = (@solution + by).floor_mod(@problem.solutions.size)
}

// Why a test is worth its place in a group, if it is.
pub type Role =
  // The judge stops these solutions at it.
  | catches(List<Size>)
  | pinned
  // It catches nothing new, but the group would be empty without it.
  | last_resort
  // It's only kept for the sake of another group that has it.
  | kept_elsewhere
  | offered

pub fn App.role(self, group: Size, position: Size) -> Role {
  test = @test_at(:group(group), position)
  if @report.is_offered(test) { return :offered }

  var caught = List<Size>()
  for solution, card in @report.cards {
    if card.outcomes[group] == :stopped(position) { caught.push(solution) }
  }

  if not caught.is_empty() { return :catches(caught) }
  if @plan.pinned.has(test.name) { return :pinned }
  if position == 0 and @report.last_resorts.has(group) { :last_resort } else { :kept_elsewhere }
}

// Whether the solution earns points from this group, though it fails a test that may enter it.
pub fn App.has_doubt(self, group: Size, solution: Size) -> Bool {
  require solution < @problem.solutions.size
  claim result == is_doubtful(@plan.outline.groups, group, @problem.tests, solution)

  groups = @plan.outline.groups[..]
  proof smallest_suffice(
    groups,
    group,
    @smallest_failures.value[solution],
    @problem.tests,
    solution,
  )
  @report.cards[solution].outcomes[group] is :earned
    and groups[group].points > 0
    and find_entrant(groups, @smallest_failures.value[solution], group) is not none
}

// Returns the group and position of each test at which the judge stops this solution.
pub fn App.stops(self, solution: Size) -> List<(Size, Size)> {
  var stops = List<(Size, Size)>()
  for group, outcome in @report.cards[solution].outcomes {
    if outcome is :stopped(position) { stops.push((group, position)) }
  }

  stops
}

// Goes round the tests that stop the selected solution.
pub fn App.go_to_next_stop(edit self) {
  stops = @stops(@solution).map(((group, position)) => Row.test(:group(group), position))
  if stops.is_empty() {
    return @say("Nothing stops {@problem.solutions[@solution]}.")
  }

  next = if stops.find(@row()) is some(at) { (at + 1) % stops.size } else { 0 }
  @go_to(stops[next])
}

pub fn App.say(edit self, text: Str) { @message = :news(text) }

pub fn App.complain(edit self, reason: Phrase) { @message = :complaint(reason) }

import random
import sim
import system { FakeDisk }
import ./samples { random_plan, random_problem }

with Fs, Disk, FileInfo, FileControl = FakeDisk.new()

// Returns a problem, a plan that's saved in g.json, and another plan that isn't.
fn set_up() -> (Problem, Plan, Plan) {
  var rng = random.new(1), file = GroupingFile.open("g.json")
  problem = random_problem(edit rng, 6)
  earlier = random_plan(edit rng, problem, 2)
  later = random_plan(edit rng, problem, 3)
  file.save(earlier, Consent {})
  (problem, earlier, later)
}

// Returns whether it worked.
fn try_to_save(plan: Plan) -> Bool {
  var file = GroupingFile.open("g.json") catch _ { return false }
  file.save(plan, Consent {}) catch _ { return false }
  true
}

test "crashes and disk faults during a save leave one whole plan" {
  (problem, earlier, later) = set_up()
  is_saved = simulate(() => sim.with_crashes(() => try_to_save(later)))
  Disk.restart(Sim.below(9))
  (plan, _) = GroupingFile.open("g.json").plan(problem)
  expect plan == later or (not is_saved and plan == earlier)
}

test "a power cut at any step of a save leaves one whole plan" {
  (problem, earlier, later) = set_up()
  steps = each(0..=10)
  Fs.power_loss_after = steps
  is_saved = try_to_save(later)

  // The cuts range from before the save to after it.
  if steps is 0 | 10 { expect is_saved == (steps == 10) }

  Disk.restart(each(0..4))
  (plan, _) = GroupingFile.open("g.json").plan(problem)
  expect plan == later or (not is_saved and plan == earlier)
}

test "a file that may not be read isn't taken to be missing" {
  _ = set_up()
  Fs.denied = ["g.json"]
  expect GroupingFile.open("g.json") fails LoadFailure { .. }
}

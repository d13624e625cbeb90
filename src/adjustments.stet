// What opening a grouping had to adjust, and the notices that say so.
import ./groups { Breach, add_names }
import ./plan { SavedPlan }
import ./problem { Test }

// The tests and solutions that a file names but that have no results, and so aren't in its plan.
pub data LeftOut { tests: Set<Text> = Set(), solutions: Set<Text> = Set() }

// What became of the tests that may no longer enter their groups.
pub data Outgrown {
  // One list for each group, with the limit that each of its own tests in the file now breaks.
  breaches: List<List<Breach>>,
  // The names of the groups that each test has joined, if it has joined any.
  joined: Map<Text, List<Text>> = Map(),
  // Those that are left in no group, in the order of their first rows.
  stranded: List<Test> = [],
}

pub fn Outgrown.is_empty(self) -> Bool { @breaches.all(breaches => breaches.is_empty()) }

// The notices follow the file: its groups from the top, its unused tests and the new ones, its pins
// and its intended scores.
pub fn word_notices(
  saved: SavedPlan,
  left_out: LeftOut,
  outgrown: Outgrown,
  new_tests: [Test],
) -> List<Text> {
  proved require outgrown.breaches.size == saved.groups.size

  // Nothing is adjusted in silence.
  claim if result.is_empty() {
    outgrown.is_empty()
      and new_tests.is_empty()
      and left_out.solutions.is_empty()
      and every name in left_out.tests { not saved.mentions(name) }
  }

  var lines = List<Text>(), unannounced = copy left_out.tests
  departures = departure_notices(saved, outgrown)
  for at, group in saved.groups {
    invariant if lines.is_empty() {
      unannounced == left_out.tests and every done in 0..at {
        outgrown.breaches[done].is_empty()
          and every name in saved.groups[done].tests { not left_out.tests.has(name) }
      }
    }

    lines.append(missing_notices(group.tests, edit unannounced))
    lines.extend(departures[at])
  }

  lines.append(missing_notices(saved.unused, edit unannounced))
  lines.append(new_tests.map(test => "{test.name} is new, and starts as unused."))

  // A pinned test that had a place in the file has had its notice already.
  pins = saved.pinned.filter(name => unannounced.has(name))
  lines.append(pins.map(name => "{name} has no results, so its pin is left out."))
  solutions = left_out.solutions.keys()
  lines + solutions.map(name => "{name} has no results, so its intended score is left out.")
}

// A test that has no results gets one notice, however many groups list it.
fn missing_notices(names: [Text], edit unannounced: Set<Text>) -> List<Text> {
  claim if result.is_empty() {
    unannounced == old unannounced and every name in names { not unannounced.has(name) }
  }

  var lines = List<Text>()
  for name in names {
    if unannounced.has(name) {
      _ = unannounced.swap_remove(name)
      lines.push("{name} has no results, so it's left out.")
    }
  }

  lines
}

// For each group, a notice of each test that leaves it. A test's last one says where it ended up.
fn departure_notices(saved: SavedPlan, outgrown: Outgrown) -> List<List<Text>> {
  claim result.size == outgrown.breaches.size
  claim every at in 0..result.size { result[at].size == outgrown.breaches[at].size }

  var last_group = Map<Str, Size>(), stranded = Set<Text>()
  for at, breaches in outgrown.breaches {
    for breach in breaches { last_group[breach.test.name] = at }
  }

  add_names(edit stranded, outgrown.stranded)
  List.filled_by(outgrown.breaches.size, at => outgrown.breaches[at].map(breach => {
    name = breach.test.name
    is_last = last_group[name] == at
    if is_last and stranded.has(name) { return "{breach}, so it's now unused." }
    var line = "{breach}, so it leaves {saved.groups[at].name}."
    if is_last and outgrown.joined.get(name) is some(homes) {
      line.add(" It joins {homes.join(", ")}.")
    }

    line
  }))
}

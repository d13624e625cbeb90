// Helpers that build tests for the other modules' tests.
import ./problem { Amount, Recording, Run, Test }

// `marks` has a character for each solution: x if it fails, and . if it passes.
pub fn sample_test(name: Str, n: Amount, marks: Str = "", milliseconds: u32 = 10) -> Test {
  runs = marks.char_list()
    .map(mark => Run { verdict: if mark == 'x' { :wrong_answer } else { :accepted }, milliseconds })
  Frozen.of(Recording { name, sizes: Map.of_pairs([("n", n)]), runs })
}

pub fn n_at_most(limit: Amount) -> Map<Text, Amount> { Map.of_pairs([("n", limit)]) }

pub fn names(tests: [Test]) -> Text { tests.map(test => test.name).join(" ") }

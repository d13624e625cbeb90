// The problems that the tests of the screen start from, each as its two files.

pub data Files { results: Text, grouping: Text }

// Returns these files with some text replaced in the results.
pub fn Files.change_results(self, from: Str, to: Str) -> Files {
  Files { ..self, results: @results.replace(from, to) }
}

// Returns these files with some text replaced in the grouping.
pub fn Files.change_grouping(self, from: Str, to: Str) -> Files {
  Files { ..self, grouping: @grouping.replace(from, to) }
}

const example_results: [u8] = embed "../example/results.csv"
const example_grouping: [u8] = embed "../example/grouping.json"

pub const example = Files {
  results: example_results.utf8_lossy(),
  grouping: example_grouping.utf8_lossy(),
}

// The example after a rerun that calls for every kind of notice. greedy.cpp's column is the last.
pub const rerun_example = Files {
  results: example.results.lines().map(line => copy line.cut_last(',').0).join("\n"),
  grouping: example.grouping.replace(`"pinned": [`, `"pinned": ["ghost", `),
}
  .change_results("single", "solo")
  .change_results("random-s1,100", "random-s1,300000")
  .change_results("heavy-m,5000", "heavy-m,5001")

// Two subtasks that can't include each other, and a third that includes both.
pub const subtasks = Files {
  results: """
    test,size:n,size:q,model,table,scan,edge
    tiny,1,1,OK 1,OK 2,OK 3,RE 4
    small,900,10,OK 10,OK 20,OK 30,OK 40
    many,1000,2e5,OK 100,OK 200,TL 2000,TL 2000
    long,2e5,10,OK 150,TL 2000,OK 300,OK 400
    huge,2e5,2e5,OK 500,TL 2000,TL 2000,TL 2000
    """,
  grouping: `
    {"groups": [
      {"name": "low-n", "points": 20, "limits": {"n": 1000}, "tests": ["tiny", "small", "many"]},
      {"name": "few-q", "points": 30, "limits": {"q": 10}, "tests": ["long"]},
      {"name": "full", "points": 50, "includes": ["low-n", "few-q"], "tests": ["huge"]}
    ]}
    `,
}

// The same, with tiny and small in both of the first two.
pub const overlapping = subtasks.change_grouping(`["long"]`, `["tiny", "small", "long"]`)

// The same again, but the third includes neither.
pub const overlapping_alone = overlapping.change_grouping(`"includes": ["low-n", "few-q"], `, "")

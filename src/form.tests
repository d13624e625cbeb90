import ./problem { Problem }

fn complaint(form: Form) -> Text {
  _ = form.settings(["n", "q"]) catch e { return e.reason.whole() }
  "accepted"
}

test "spaces around the entries don't matter" {
  form = Form { name: " small ", points: " 20", limits: " n <= 2e5 ,q≤7, " }
  expect form.settings(["n", "q"])
    == Settings { name: "small", points: 20, limits: Map.of_pairs([("n", 200_000), ("q", 7)]) }
}

test "a form that's left alone changes nothing" (points: Points, n: Amount, zeros: u8) {
  limits: Map<Text, Amount> = Map.of_pairs([("n", n), ("q", Amount(3 * 10.pow(zeros % 19)))])
  expect Form.of(Group { name: "a", points, limits }).settings(["n", "q"])
    == Settings { name: "a", points, limits }
}

test "a size with ≤ in its name can be limited" {
  form = Form { name: "a", points: "1", limits: each("pairs a≤b<=5", "pairs a≤b ≤ 5") }
  expect form.settings(["pairs a≤b"]).limits == Map.of_pairs([("pairs a≤b", 5)])
}

const name_pieces: List<Text> = ["", "n", "1", " ", ",", "<", "=", "≤", "é"]

test "any size that the results may have can be limited, and the limit survives an edit" {
  heading = "size:{each(name_pieces)}{each(name_pieces)}{each(name_pieces)}"
  sizes = (Problem.parse("test,\"{heading}\",size:q,model") catch _ { return }).size_names
  limits: Map<Text, Amount> = Map.of_pairs([(copy sizes[0], 5), ("q", 7)])
  wanted = Settings { name: "a", points: 1, limits }
  for relation in ["<=", "≤"] {
    typed = "{sizes[0]}{relation}5, q{relation}7"
    expect Form { name: "a", points: "1", limits: typed }.settings(sizes) == wanted
  }

  expect Form.of(Group { name: "a", points: 1, limits }).settings(sizes) == wanted
}

test "each mistake has its message" {
  valid = Form { name: "a", points: "1" }
  expect complaint(valid) == "accepted"
  expect complaint(Form { ..valid, name: " " }) == "the group needs a name"
  expect complaint(Form { ..valid, points: each("", "-1", "1.5") })
    == "points have to be a whole number"
  expect complaint(Form { ..valid, points: "4294967296" }) == "that's too many points"
  expect complaint(Form { ..valid, limits: each("n", "n<5", "n<=-1", "n<=1 q<=1") })
    == "write limits like n<=5000, q<=2e5"
  expect complaint(Form { ..valid, limits: "k<=1" }) == "the results have no size named k"
  expect complaint(Form { ..valid, limits: "n<=1,n<=2" }) == "n has two limits"
}

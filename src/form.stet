// A group's settings as they're being typed.
import ./cells { amounts }
import ./groups { Group, Points }
import ./outline { Settings }
import ./phrase { Phrase }
import ./problem { Amount, parse_amount }

pub data Form { name: Text = "", points: Text = "", limits: Text = "" }

pub data BadEntry { reason: Phrase }

pub fn Form.of(group: Group) -> Form {
  Form {
    name: group.name,
    points: "{group.points}",
    limits: amounts(group.limits, "<=").join(", "),
  }
}

pub fn Form.settings(self, size_names: [Text]) -> Settings {
  if @name.is_blank() { fail BadEntry { reason: "the group needs a name" } }
  Settings {
    name: @name.trim(),
    points: parse_points(@points),
    limits: parse_limits(@limits, size_names),
  }
}

pub fn parse_points(text: Str) -> Points {
  number = text.trim().parse_digits(10)
    else fail BadEntry { reason: "points have to be a whole number" }
  Points.of(number) else fail BadEntry { reason: "that's too many points" }
}

fn parse_limits(text: Str, size_names: [Text]) -> Map<Text, Amount> {
  var limits = Map<Text, Amount>()
  for entry in text.split(',') {
    if entry.is_blank() { continue }

    // A size's name may have ≤ in it, but not <.
    (before, after) = if entry.has('<') { entry.cut_text("<=") } else { entry.cut_last_text("≤") }
    name = before.trim()
    limit = parse_amount((after else "").trim())
      else fail BadEntry { reason: "write limits like n<=5000, q<=2e5" }
    if not size_names.has(name) {
      fail BadEntry { reason: "the results have no size named {name}" }
    }

    if limits.has(name) { fail BadEntry { reason: "{name} has two limits" } }
    limits[name] = limit
  }

  limits
}

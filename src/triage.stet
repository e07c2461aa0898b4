// Which of a table's abrupt steps are accepted, and which go on the review list. Nothing here
// touches a file.
import ./steps { Step }
import ./values { Value }

// Both parts are in the review list's order.
pub data Triage {
  limit: Value,
  listed: List<Step> = [],
  accepted: Map<Step, Text> = Map(),  // each with the nearest table that accepted it
}

// Divides the steps that are `abrupt` in the table `name`, whose own acceptances are `own`. `above`
// is its parent's result, if it has a parent that can be read. A parent's abrupt steps are all that
// can matter, since nothing flows to a variant with a smaller limit.
pub fn Triage.of(
  name: Str,
  limit: Value,
  abrupt: [Step],
  own: Set<Step>,
  above: Triage?,
) -> Triage {
  var triage = Triage { limit }
  for step in abrupt {
    if acceptor(step, name, limit, own, above) is some(table_name) {
      triage.accepted[step] = table_name
    } else {
      triage.listed.push(step)
    }
  }

  triage
}

fn acceptor(step: Step, name: Str, limit: Value, own: Set<Step>, above: Triage?) -> Text? {
  if step.is_among(own) { return Text(name) }
  parent = try above
  if limit.units < parent.limit.units { return none }
  parent.accepted.get(step) else parent.accepted.get(step.reversed())
}

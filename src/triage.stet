// Which of a table's abrupt steps are accepted, and which go on the review list. Nothing here
// touches a file.
import ./manifest { Table }
import ./steps { Step }

// The abrupt steps that a table leaves off the list, each with the nearest table that accepted it.
pub data Accepted { entry: Table, steps: Map<Step, Text> }

// Divides a table's `abrupt` steps into those to list and those that are accepted, keeping their
// order. `own` is the table's own acceptances, and `above` is its parent's result. The parent's
// abrupt steps are all that can matter, since nothing flows to a variant with a smaller limit.
pub fn divide(
  entry: Table,
  abrupt: [Step],
  own: Set<Step>,
  above: read Accepted?,
) -> (List<Step>, Accepted) {
  var listed = List<Step>(), accepted = Map<Step, Text>()
  for step in abrupt {
    if acceptor(entry, step, own, above) is some(name) {
      accepted[step] = name
    } else {
      listed.push(step)
    }
  }

  (listed, Accepted { entry, steps: accepted })
}

fn acceptor(entry: Table, step: Step, own: Set<Step>, above: read Accepted?) -> Text? {
  if step.is_among(own) { return entry.name }
  parent = try above
  if entry.max_step.units < parent.entry.max_step.units { return none }
  parent.steps.get(step) else parent.steps.get(step.reversed())
}

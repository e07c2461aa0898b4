// Which of a table's abrupt steps are accepted, and which go on the review list. Nothing here
// touches a file.
import ./manifest { Table }
import ./steps { Step }

// The abrupt steps that a table leaves off the list, each with the nearest table that accepted it.
pub data Accepted { entry: Table, steps: Map<Step, Text> }

// Divides a table's `abrupt` steps into those to list and those that are accepted, keeping their
// order. `own` is the table's own acceptances, and `above` is its parent's result. The parent's
// abrupt steps are all that can matter, since nothing flows to a variant with a smaller limit.
pub fn divide(
  entry: Table,
  abrupt: [Step],
  own: Set<Step>,
  above: read Accepted?,
) -> (List<Step>, Accepted) {
  claim every step: Step {
    result.0.has(step) == (abrupt.has(step) and nearest(entry, step, own, above) is none)
  }

  claim every step: Step {
    result.1.steps.get(step)
      == if abrupt.has(step) { nearest(entry, step, own, above) } else { none }
  }

  claim result.1.entry == entry

  // No step goes unseen unless its very cells and values were accepted, here or above.
  claim every step in abrupt {
    result.0.has(step) or any seen: Step {
      is_same(seen, step) and (own.has(seen) or (above is some(parent) and parent.steps.has(seen)))
    }
  }

  var listed = List<Step>(), accepted = Map<Step, Text>()
  for step in abrupt {
    if acceptor(entry, step, own, above) is some(name) {
      accepted[step] = name
    } else {
      listed.push(step)
    }
  }

  (listed, Accepted { entry, steps: accepted })
}

spec fn is_same(a: Step, b: Step) -> Bool {
  (a.from == b.from and a.to == b.to) or (a.from == b.to and a.to == b.from)
}

spec fn nearest(entry: Table, step: Step, own: Set<Step>, above: read Accepted?) -> Text? {
  turned = Step { from: step.to, to: step.from }
  if own.has(step) or own.has(turned) {
    entry.name
  } else if above is some(parent) and parent.entry.max_step.units <= entry.max_step.units {
    parent.steps.get(if parent.steps.has(step) { step } else { turned })
  } else {
    none
  }
}

fn acceptor(entry: Table, step: Step, own: Set<Step>, above: read Accepted?) -> Text? {
  claim result == nearest(entry, step, own, above)

  if step.is_among(own) { return entry.name }
  parent = try above
  if entry.max_step.units < parent.entry.max_step.units { return none }
  parent.steps.get(step) else parent.steps.get(step.reversed())
}

const fact_count = 12
const clues: List<u16> = [0, 1, 2]
const goal: u16 = 11

// Some steps between made-up facts, each with its inputs and then its output.
fn random_steps(edit rng: Rng) -> List<(List<u16>, u16)> {
  facts = List.filled_by(fact_count, at => u16(at))
  List.filled_by(rng.between(10, 50), _ => {
    // Drawing the inputs from near the output makes for long chains, and some loops.
    output = rng.between(1, fact_count - 1)
    nearby = facts[max(output - 5, 0)..min(output + 2, fact_count)]
    (rng.sample(nearby, rng.between(2, 3)), u16(output))
  })
}

fn uses_in(steps: [(List<u16>, u16)]) -> List<List<Use>> {
  var uses = List.filled_by(fact_count, _ => List<Use>())
  for (inputs, output) in steps {
    for input in inputs {
      others = inputs.filter(other => other != input)
      uses[input].push(Use { others: [others[0], others[others.size - 1]], output })
    }
  }

  uses
}

test "the search agrees with a list of all that a reader could know after each step" {
  var rng = random.new(each(0..500))
  steps = random_steps(edit rng)
  var states = Set.of([clues])
  for step_count in 1..fact_count {
    for known in states.keys() {
      for (inputs, output) in steps {
        if not known.has(output) and inputs.all(input => known.has(input)) {
          states.add((known + [output]).sorted())
        }
      }
    }

    expected: Outcome = if states.any(known => known.has(goal)) { :found } else { :ruled_out }
    expect search(uses_in(steps), clues, goal, step_count, none) == expected

    // A search that's cut short may have no answer, but never has a wrong one.
    hurried = search(uses_in(steps), clues, goal, step_count, 1)
    expect hurried == expected or hurried is :gave_up
  }
}

test "a search with no tries left still finds a plain chain" {
  expect search(uses_in([([0, 1], 3), ([2, 3], 4), ([3, 4], goal)]), clues, goal, 3, 0) is :found
}

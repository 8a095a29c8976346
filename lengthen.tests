test "a late arrival moves on someone who had stopped" {
  expect choose_steps([["a", "b"], ["x", "a", "c"], ["x", "y"]]) == [1, 2, 1]
}

test "nobody moves for a form that the other person never needs" {
  expect choose_steps([["a", "b"], ["x", "a"]]) == [0, 0]
}

test "each clash is named by its first member" {
  expect find_clashes(["a", "b", "c", "b", "a", "b"]) == [0, 1, none, 1, 0, 1]
}

// In each round, everyone moves on whose form someone else has or has had.
fn steps_by_rounds(ladders: [Ladder]) -> List<Size> {
  var steps = ladders.map(_ => Size(0))
  loop {
    var next = copy steps
    for who, ladder in ladders {
      for other, others in ladders {
        is_shared = other != who and others[..steps[other] + 1].has(ladder[steps[who]])
        if is_shared { next[who] = min(steps[who] + 1, ladder.size - 1) }
      }
    }

    if next == steps { return steps }
    steps = next
  }
}

type Form = Int where 0 <= it < 12  // With so few, forms often clash.

test "it agrees with lengthening in rounds, in any order" (group: List<(Form, List<Form>)>) {
  ladders = group.map(((first, later)) => Ladder(["{first}"] + later.map(form => "{form}")))
  expect choose_steps(ladders) == steps_by_rounds(ladders)
  expect choose_steps(ladders.reversed()) == choose_steps(ladders).reversed()
}

test "a long chain of moves doesn't take a pass over the group for each" {
  var ladders = List.filled_by(50_000, at => Ladder(["{at}", "{at + 1}"]))
  ladders.push(["0"])
  expect choose_steps(ladders).sum() == 50_000
}

// Decides how far each member of a group has to go through their forms, and who still clashes.
// Forms are compared exactly here, so pass their keys.

// One person's forms, from the shortest to the longest.
pub type Ladder = List<Text> where it.size > 0

// Who has come to a form so far.
type Visitors = only(Size) | several

// Returns the step at which each person stops. They leave a form once someone else has come to it,
// even if that person has since moved on, because it could still mean either of them. Each step is
// taken once, so the time is linear, and the result doesn't depend on the group's order.
pub fn choose_steps(ladders: [Ladder]) -> List<Size> {
  claim result.size == ladders.size
  claim every who, step in result { step < ladders[who].size }

  // Nobody leaves a form that only they have come to.
  claim every who, step in result {
    every passed in 0..step { is_contested(ladders, result, who, ladders[who][passed]) }
  }

  // Nobody stays at a form that someone else has come to, unless it's their last.
  claim every who, step in result {
    step == ladders[who].size - 1 or not is_contested(ladders, result, who, ladders[who][step])
  }

  // There's no other way to settle the group in which anyone stops sooner.
  claim is_settled(ladders, result) and is_least(ladders, result)

  var steps = List.filled(ladders.size, Size(0))
  var visitors = Map<Text, Visitors>()
  var arriving = List.filled_by(ladders.size, who => Size(who))
  while arriving.pop() is some(who) {
    invariant is_consistent(ladders, steps, visitors, arriving)
    invariant is_least(ladders, steps)
    decreases arriving.size + ladders.sum(ladder => ladder.size) - steps.sum()

    form = ladders[who][steps[who]]
    earlier = visitors.put(form, :several) else {
      visitors[form] = :only(who)
      continue
    }

    if earlier is :only(other) { move_on(ladders, other, edit steps, edit arriving) }
    move_on(ladders, who, edit steps, edit arriving)
  }

  steps
}

fn move_on(ladders: [Ladder], who: Size, edit steps: List<Size>, edit arriving: List<Size>) {
  require who < steps.size and who < ladders.size

  if steps[who] + 1 < ladders[who].size {
    steps[who] += 1
    arriving.push(who)
  }
}

// For each form that occurs more than once, returns the position where it first does.
pub fn find_clashes(forms: [Text]) -> List<Size?> {
  claim result.size == forms.size
  claim every at, clash in result {
    if clash is some(first) {
      first <= at and forms[first] == forms[at] and result[first] == first
    }
  }

  claim every at, clash in result {
    (clash is not none) == any other in 0..forms.size { other != at and forms[other] == forms[at] }
  }

  claim every a in 0..forms.size {
    every b in 0..forms.size {
      if forms[a] == forms[b] { result[a] == result[b] }
    }
  }

  var clashes = List<Size?>(), firsts = Map<Text, Size>()
  for at, form in forms {
    invariant clashes.size == at
    invariant every form_seen, first in firsts { first < at and forms[first] == form_seen }
    invariant every done in 0..at {
      firsts.get(forms[done]) is some(first)
        and first <= done
        and if clashes[done] is some(named) {
          named == first and clashes[first] == first
        } else {
          first == done
        }
    }

    invariant every done in 0..at {
      if clashes[done] is not none {
        any other in 0..at { other != done and forms[other] == forms[done] }
      }
    }

    if firsts.get(form) is some(first) {
      clashes[first] = first
      clashes.push(first)
    } else {
      firsts[form] = at
      clashes.push(none)
    }
  }

  clashes
}

// Whether someone other than `who` is at the form, or has been.
pub spec fn is_contested(ladders: [Ladder], steps: [Size], who: Int, form: Str) -> Bool {
  any other in 0..ladders.size {
    other != who and any step in 0..ladders[other].size {
      other < steps.size and step <= steps[other] and ladders[other][step] == form
    }
  }
}

// Whether everyone is at their last form, or at one that nobody else has come to.
pub spec fn is_settled(ladders: [Ladder], steps: [Size]) -> Bool {
  steps.size == ladders.size and every who, step in steps {
    step < ladders[who].size
      and (step == ladders[who].size - 1
        or not is_contested(ladders, steps, who, ladders[who][step]))
  }
}

// Whether everyone has to go at least this far, however the group is settled.
pub spec fn is_least(ladders: [Ladder], steps: [Size]) -> Bool {
  steps.size == ladders.size and every settled: List<Size> {
    if is_settled(ladders, settled) {
      every who, step in steps { step <= settled[who] }
    }
  }
}

spec fn is_consistent(
  ladders: [Ladder],
  steps: [Size],
  visitors: Map<Text, Visitors>,
  arriving: [Size],
) -> Bool {
  steps.size == ladders.size
    and (every who in 0..steps.size { steps[who] < ladders[who].size })
    and (every who in arriving { who < ladders.size })
    and (every a in 0..arriving.size {
      every b in 0..a { arriving[a] != arriving[b] }
    })
    and (every who in 0..steps.size {
      every passed in 0..steps[who] { visitors.get(ladders[who][passed]) == :several }
    })
    and (every who in 0..steps.size {
      arriving.has(who) or match visitors.get(ladders[who][steps[who]]) {
        some(:only(holder)) => holder == who
        some(:several) => steps[who] == ladders[who].size - 1
        none => false
      }
    })
    and every form, seen in visitors {
      match seen {
        :only(who) =>
          who < steps.size and ladders[who][steps[who]] == form and not arriving.has(who)
        :several => every who in 0..steps.size { is_contested(ladders, steps, who, form) }
      }
    }
}

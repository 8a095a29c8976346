// Decides how far each member of a group has to go through their forms, and who still clashes.
// Forms are compared exactly here, so pass their keys.

// One person's forms, from the shortest to the longest.
pub type Ladder = List<Text> where it.size > 0

// Who has come to a form so far.
type Visitors = only(Size) | several

// Returns the step at which each person stops. They leave a form once someone else has come to it,
// even if that person has since moved on, because it could still mean either of them. Each step is
// taken once, so the time is linear, and the result doesn't depend on the group's order.
pub fn choose_steps(ladders: [Ladder]) -> List<Size> {
  var steps = List.filled(ladders.size, Size(0))
  var visitors = Map<Text, Visitors>()
  var arriving = List.filled_by(ladders.size, who => Size(who))
  while arriving.pop() is some(who) {
    form = ladders[who][steps[who]]
    earlier = visitors.put(form, :several) else {
      visitors[form] = :only(who)
      continue
    }

    if earlier is :only(other) { move_on(ladders, other, edit steps, edit arriving) }
    move_on(ladders, who, edit steps, edit arriving)
  }

  steps
}

fn move_on(ladders: [Ladder], who: Size, edit steps: List<Size>, edit arriving: List<Size>) {
  if steps[who] + 1 < ladders[who].size {
    steps[who] += 1
    arriving.push(who)
  }
}

// For each form that occurs more than once, returns the position where it first does.
pub fn find_clashes(forms: [Text]) -> List<Size?> {
  var clashes = List<Size?>(), firsts = Map<Text, Size>()
  for at, form in forms {
    if firsts.get(form) is some(first) {
      clashes[first] = first
      clashes.push(first)
    } else {
      firsts[form] = at
      clashes.push(none)
    }
  }

  clashes
}

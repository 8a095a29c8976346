// Lets members keep the short forms that they had before, by narrowing everyone's forms before the
// group is lengthened.
import ./compare { reading_key }
import ./lengthen { Ladder }
import ./spelling { Spelling }

// Returns the forms at which each member may stop. One who keeps a form starts there, and everyone
// skips the forms that such a member has needed, so nobody who's only passing can move them on.
// Someone who has kept the same form, or has it as their last, still does. Otherwise they'd be
// reported with a form that could grow.
pub fn open_ladders(take ladders: List<Ladder>, earlier: [Text], rules: Spelling) -> List<Ladder> {
  needed = needed_keys(ladders, earlier, rules)
  if needed.is_empty() { return ladders }

  List.filled_by(ladders.size, who => open_forms(ladders[who], earlier.get(who), needed, rules))
}

// Returns the keys of each form that's kept, and of its holder's forms before it. No form is blank,
// so an empty entry is never found.
fn needed_keys(ladders: [Ladder], earlier: [Text], rules: Spelling) -> Set<Text> {
  var needed = Set<Text>()
  for who, entry in earlier.first_items(ladders.size) {
    kept = ladders[who].find(entry) else continue
    for form in ladders[who][..kept + 1] { needed.add(reading_key(form, rules)) }
  }

  needed
}

fn open_forms(ladder: Ladder, entry: Str?, needed: Set<Text>, rules: Spelling) -> Ladder {
  last = ladder[ladder.size - 1]
  if entry == last { return [last] }

  var forms = ladder[..ladder.size - 1].filter(form => not needed.has(reading_key(form, rules)))
  if entry is some(kept) and ladder.has(kept) { forms.insert(0, kept) }
  forms.push(last)
  forms
}

// Lets members keep the short forms that they had before, by narrowing everyone's forms before the
// group is lengthened.
import ./compare { reading_key }
import ./lengthen { Ladder, choose_steps, is_contested, is_settled }
import ./spelling { Spelling }

// Returns the forms at which each member may stop. One who keeps a form starts there, and everyone
// skips the forms that such a member has needed, so nobody who's only passing can move them on.
// Someone who has kept the same form, or has it as their last, still does. Otherwise they'd be
// reported with a form that could grow.
pub fn open_ladders(take ladders: List<Ladder>, earlier: [Text], rules: Spelling) -> List<Ladder> {
  spec all = (old ladders)

  claim result.size == all.size
  claim every who, forms in result { are_open_to(who, forms, all, earlier, rules) }
  claim if every who in 0..all.size { not has_entry(all, earlier, who) } { result == all }

  // What follows from that, in the terms that a group's claims use.
  claim every who, forms in result {
    forms.last() == all[who].last() and every at, form in forms {
      all[who].has(form)
        and (at == forms.size - 1
          or earlier.get(who) == form
          or not is_needed(reading_key(form, rules), all, earlier, rules))
    }
  }

  claim every who, forms in result {
    if has_entry(all, earlier, who) {
      forms[0] == earlier[who] and is_needed(reading_key(earlier[who], rules), all, earlier, rules)
    } else {
      forms[0] == all[who][0] or is_needed(reading_key(all[who][0], rules), all, earlier, rules)
    }
  }

  needed = needed_keys(ladders, earlier, rules)
  prove every ladder in ladders {
    ladder[..ladder.size - 1].filter(form => not needed.has(reading_key(form, rules)))
      == ladder[..ladder.size - 1].filter(
        form => not is_needed(reading_key(form, rules), all, earlier, rules)
      )
  } by {
    filter_same(
      ladder[..ladder.size - 1],
      form => not needed.has(reading_key(form, rules)),
      form => not is_needed(reading_key(form, rules), all, earlier, rules),
    )
  }

  if needed.is_empty() { return ladders }

  List.filled_by(ladders.size, who => open_forms(ladders[who], earlier.get(who), needed, rules))
}

// Returns the keys of each form that's kept, and of its holder's forms before it. No form is blank,
// so an empty entry is never found.
fn needed_keys(ladders: [Ladder], earlier: [Text], rules: Spelling) -> Set<Text> {
  claim every key: Text { result.has(key) == is_needed(key, ladders, earlier, rules) }
  claim every who, entry in earlier {
    if has_entry(ladders, earlier, who) { result.has(reading_key(entry, rules)) }
  }

  var needed = Set<Text>()
  for who, entry in earlier.first_items(ladders.size) {
    invariant every key in needed { is_needed(key, ladders, earlier, rules) }
    invariant every done in 0..who {
      if ladders[done].find(earlier[done]) is some(at) {
        every step in 0..=at { needed.has(reading_key(ladders[done][step], rules)) }
      }
    }

    kept = ladders[who].find(entry) else continue
    needed.extend(ladders[who][..kept + 1].map(form => reading_key(form, rules)))
  }

  needed
}

fn open_forms(ladder: Ladder, entry: Str?, needed: Set<Text>, rules: Spelling) -> Ladder {
  claim every at, form in result {
    ladder.has(form)
      and (at == result.size - 1 or entry == form or not needed.has(reading_key(form, rules)))
  }

  claim result[0] == ladder[0] or entry == result[0] or needed.has(reading_key(ladder[0], rules))

  last = ladder[ladder.size - 1]
  if entry == last { return [last] }

  var forms = ladder[..ladder.size - 1].filter(form => not needed.has(reading_key(form, rules)))
  if entry is some(kept) and ladder.has(kept) { forms.insert(0, kept) }
  forms.push(last)
  forms
}

// Whether the member has an entry that counts.
pub spec fn has_entry(ladders: [Ladder], earlier: [Text], who: Int) -> Bool {
  0 <= who < min(ladders.size, earlier.size) and ladders[who].has(earlier[who])
}

// Whether someone whose entry counts has a form with this key, at or before their entry's first
// step.
pub spec fn is_needed(key: Str, ladders: [Ladder], earlier: [Text], rules: Spelling) -> Bool {
  opaque

  any who in 0..ladders.size {
    has_entry(ladders, earlier, who) and any step, form in ladders[who] {
      reading_key(form, rules) == key
        and every passed in 0..step { ladders[who][passed] != earlier[who] }
    }
  }
}

// Whether the forms are the member's entry if it counts, those that aren't needed, and their last.
spec fn are_open_to(
  who: Int,
  forms: [Text],
  ladders: [Ladder],
  earlier: [Text],
  rules: Spelling,
) -> Bool {
  opaque

  ladder = ladders.get(who) else return false
  last = ladder[ladder.size - 1]
  free = ladder[..ladder.size - 1].filter(
    form => not is_needed(reading_key(form, rules), ladders, earlier, rules)
  )
  if not has_entry(ladders, earlier, who) {
    forms == free + [last]
  } else if earlier[who] == last {
    forms == [last]
  } else {
    forms == [earlier[who]] + free + [last]
  }
}

// Whether someone other than `who` can have a form that reads like this one.
pub spec fn is_anothers(form: Str, who: Int, ladders: [Ladder], rules: Spelling) -> Bool {
  opaque

  any other in 0..ladders.size {
    other != who
      and any theirs in ladders[other] { reading_key(theirs, rules) == reading_key(form, rules) }
  }
}

// Whether everyone has an entry that counts, and only those that are last forms are shared.
pub spec fn can_all_keep(ladders: [Ladder], earlier: [Text], rules: Spelling) -> Bool {
  earlier.size >= ladders.size and every who, ladder in ladders {
    ladder.has(earlier[who])
      and (ladder.last() == earlier[who] or every other in 0..ladders.size {
        other == who or reading_key(earlier[other], rules) != reading_key(earlier[who], rules)
      })
  }
}

// What it means for the members when their open ladders are lengthened.
pub proof fn reasons_to_move(
  all: List<Ladder>,
  earlier: [Text],
  rules: Spelling,
  open: List<Ladder>,
  keys: [Ladder],
  steps: List<Size>,
) {
  require open == open_ladders(all, earlier, rules), steps == choose_steps(keys)
  require keys.size == open.size and every who, own in keys {
    own.size == open[who].size and every at, key in own { key == reading_key(open[who][at], rules) }
  }

  // A newcomer only leaves their first form if it could be someone else's.
  claim every who, step in steps {
    has_entry(all, earlier, who)
      or open[who][step] == all[who][0]
      or is_anothers(all[who][0], who, all, rules)
  } by {
    prove step == 0 or is_contested(keys, steps, who, keys[who][0])
    prove every other in 0..all.size {
      every at, key in keys[other] {
        if other != who and key == keys[who][0] { is_anothers(open[who][0], who, all, rules) }
      }
    } by {
      prove every form in open[other] { all[other].has(form) }
    }

    prove step == 0 or is_anothers(open[who][0], who, all, rules)
    prove if not has_entry(all, earlier, who)
        and is_needed(reading_key(all[who][0], rules), all, earlier, rules) {
      is_anothers(all[who][0], who, all, rules)
    }
  }

  // Whoever has come to a kept form either had it too, or can't leave it.
  claim every who, step in steps {
    if step > 0 and has_entry(all, earlier, who) {
      any other in 0..all.size {
        other != who
          and (keys[other][steps[other]] == keys[who][0]
            or (has_entry(all, earlier, other)
              and reading_key(earlier[other], rules) == keys[who][0]))
      }
    }
  } by {
    prove is_contested(keys, steps, who, keys[who][0])
    prove is_needed(keys[who][0], all, earlier, rules)
    prove every other in 0..all.size {
      every at, key in keys[other] {
        if key == keys[who][0] and at < keys[other].size - 1 {
          has_entry(all, earlier, other) and reading_key(earlier[other], rules) == key
        }
      }
    }
  }

  // If the group is settled where it starts, nobody moves.
  claim if can_all_keep(all, earlier, rules) {
    every who, step in steps { open[who][step] == earlier[who] }
  } by {
    spec starts = steps.map(_ => Size(0))
    prove every who in 0..all.size {
      has_entry(all, earlier, who) and open[who][0] == earlier[who]
    }

    prove is_settled(keys, starts)
  }
}

// One pattern, such as "{family}, {given}", and the choice among several.
part slot

import ./in_turn { joined_has, shows_each, shows_in_turn }
import ./layout { Joint, Layout }
import ./particles { Divided }
import ./person { Name, Order }
import ./preferred { is_family_name }
import ./problem { PatternError }
import ./resolved { Resolved }
import ./spelling { Spelling, has_initial, letter }
import ./tokens { fields_of, read_tokens }

pub type Pattern { slots: List<Slot>, layout: Layout }
  claim @slots.size == @layout.field_count

// Patterns may come from a customer's settings, and what one costs can grow with its size squared.
const max_pattern_size = 1000

pub fn Pattern.parse(source: Str) -> Pattern fails PatternError {
  claim if succeeds { source.size <= max_pattern_size }

  if source.size > max_pattern_size {
    fail PatternError { pattern: source, problem: :too_long(max_pattern_size) }
  }

  tokens = read_tokens(source)
  slots = fields_of(tokens).map(text => parse_slot(source, text))
  if not slots.any(slot => slot.is_name()) {
    fail PatternError { pattern: source, problem: :shows_no_name }
  }

  layout = Layout(tokens, slots.map(slot => slot.is_shortened()))
  Pattern { slots, layout }
}

pub fn Pattern.format(self, name: Resolved, rules: Spelling) -> Text {
  claim @is_shown_by(result, name, rules)

  // A pattern that spells out the preferred name really does.
  claim if name.parts().preferred != ""
      and @extent_of_preferred(name) is :spelled_out
      and @keeps_case() {
    result.contains(name.parts().preferred)
  }

  values = @slots.map(slot => slot.format(name, rules))
  text = @layout.fill(values, @joints(name, values))
  proof shows_each(text, values)
  prove every at, slot in @slots {
    if slot.is_spelled_out() and slot.holds_preferred(name) and slot.casing is none {
      text.contains(name.parts().preferred)
    }
  } by {
    prove values[at] == slot.part(name) and text.contains(values[at])
    if slot.part(name) != name.parts().preferred {
      joined_has(slot.names_kept(name), name.parts().preferred)
    }
  }

  text
}

// Joins each particle to the next field that's shown, as the person wrote it, if that starts from
// its core. A particle that's shortened may have lost its hyphen, so it keeps the pattern's spaces.
fn Pattern.joints(self, name: Resolved, values: [Text]) -> List<Joint> {
  require values.size == @slots.size

  var joints = List<Joint>()
  for before, slot in @slots {
    if slot.portion is not some(:particle) or slot.is_shortened() { continue }

    divided = slot.divided(name) else continue
    after = before + 1 + (values[before + 1..].find_where(value => value != "") else continue)
    next = @slots[after]
    (start, _) = slot.field.family_range(name.parts())
    (next_start, _) = next.field.family_range(name.parts())
    if next.portion is some(:core) and next_start == start {
      joints.push(Joint { before, after, text: divided.space })
    }
  }

  joints
}

// Whether the text has what each of the pattern's fields makes of the name, in the pattern's order.
pub spec fn Pattern.is_shown_by(self, text: Str, name: Resolved, rules: Spelling) -> Bool {
  shows_in_turn(text, @slots.map(slot => slot.format(name, rules)))
}

pub spec fn Pattern.keeps_case(self) -> Bool {
  every slot in @slots { slot.casing is none }
}

pub spec fn Pattern.has_no_modifiers(self) -> Bool {
  every slot in @slots {
    slot.portion is none and slot.shortening is none and slot.casing is none
  }
}

// Returns the names that the pattern shows, without a title, a suffix, a particle that's alone
// or punctuation between them. Family fields in a row make one name, or one person's second family
// name would be compared with another's given name.
pub fn Pattern.names_shown(self, name: Resolved, rules: Spelling) -> List<Text> {
  var names = List<Text>(), family = ""
  for slot in @slots {
    text = slot.format(name, rules)
    match slot.kind() {
      :personal => names.extend([replace(edit family, ""), text])
      :family if text != "" => family = if family == "" { text } else { "{family} {text}" }
      else => {}
    }
  }

  names.push(family)
  names.retain(text => text != "")
  names
}

// Whether the person has every part that the pattern asks for.
pub fn Pattern.is_complete(self, name: Resolved) -> Bool { @slots.all(slot => slot.has_part(name)) }

// Whether the pattern shows enough to name the person, which a title alone doesn't. Nor do
// initials alone, unless they're all that the pattern ever shows.
pub fn Pattern.can_name(self, name: Resolved) -> Bool {
  // A particle is never enough, even beside a title or a suffix.
  claim if result {
    any slot in @slots {
      slot.field is not :title | :suffix
        and slot.portion is not some(:particle)
        and slot.has_part(name)
    }
  }

  is_monogram = not @slots.any(slot => slot.is_spelled_out())
  @slots.any(
    slot => slot.is_name() and slot.has_part(name) and (is_monogram or slot.is_spelled_out())
  )
}

// How much of a name is shown.
pub type Extent = hidden | shortened | spelled_out

// Returns the most that any one field shows of the person's preferred name. A greeting has to spell
// it out, and a short step may shorten it.
pub fn Pattern.extent_of_preferred(self, name: Resolved) -> Extent {
  if @slots.any(slot => slot.is_spelled_out() and slot.holds_preferred(name)) {
    :spelled_out
  } else if @slots.any(
    slot => slot.is_name() and slot.is_shortened() and slot.holds_preferred(name)
  ) {
    :shortened
  } else {
    :hidden
  }
}

// Whether the pattern spells out both pieces of a preferred name that's split. Several family
// fields may share the work.
pub fn Pattern.spells_both_pieces(self, name: Resolved) -> Bool {
  :split(_, words) = name.parts().preference else return false
  spelled_out = @slots.filter(slot => slot.is_spelled_out())
  family = spelled_out.flat_map(slot => slot.names_kept(name)).join(" ")
  spelled_out.any(slot => slot.field is :given) and " {family} ".contains(" {words} ")
}

pub fn Pattern.has_given(self) -> Bool { @slots.any(slot => slot.field is :given) }

// Whether the preferred name alone replaces this formal or sorted pattern. It does if the pattern
// has a place for it, and yet would leave out a family name that the person goes by, or show no
// more of their names than a particle.
pub fn Pattern.is_replaced_for(self, name: Resolved) -> Bool {
  claim if result {
    @has_given() and (name.parts().preference is :family_name(_) or name.is_rest_particle())
  }

  // A pattern that's still used has more of the person's names than a particle.
  claim if not result and name.is_rest_particle() and @can_name(name) {
    any slot in @slots {
      slot.portion is not some(:particle) and slot.field.family_names(name.parts()).size > 0
    }
  }

  match name.parts().preference {
    :absent | :same_as_given | :nickname(_) => false
    :family_name(_) => @has_given() and @omits_preferred_family(name)
    :split(_, _) => name.is_rest_particle() and @has_given() and @omits_all_family(name)
  }
}

// If the person goes by all of their family names together, then each is needed.
fn Pattern.omits_preferred_family(self, name: Resolved) -> Bool {
  claim if not result and name.parts().family.has(name.parts().preferred) and @has_no_modifiers() {
    @extent_of_preferred(name) is :spelled_out
  }

  parts = name.parts()
  shown = @slots.flat_map(slot => slot.positions_shown(name))
  if parts.family.has(parts.preferred) {
    not shown.any(at => parts.family.get(at) == parts.preferred)
  } else {
    Set.of(shown).size != parts.family.size
  }
}

fn Pattern.omits_all_family(self, name: Resolved) -> Bool {
  not @slots.any(slot => slot.kind() is :family and slot.has_part(name))
}

// Whether all the names that `order` puts first come before all those that it puts last.
pub fn Pattern.keeps(self, order: Order) -> Bool {
  claim result == @is_in(order)

  (first, last) = match order {
    :given_first => (Kind.personal, Kind.family)
    :family_first => (Kind.family, Kind.personal)
  }

  start = @slots.find_where(slot => slot.kind() == last) else return true
  not @slots[start..].any(slot => slot.kind() == first)
}

pub spec fn Pattern.is_in(self, order: Order) -> Bool {
  every a, personal in @slots {
    every b, family in @slots {
      if personal.field is :given | :middle
          and family.field is not :title | :given | :middle | :suffix
          and family.portion is not some(:particle) {
        (a < b) == (order == :given_first)
      }
    }
  }
}

// Of the patterns that are allowed and can name the person, returns the position of the first
// that's complete, or else of the last.
pub fn choose(patterns: [Pattern], name: Resolved, is_allowed: fn(Pattern) -> Bool) -> Size? {
  claim (result is none)
    == every pattern in patterns { not (is_allowed(pattern) and pattern.can_name(name)) }
  claim if result is some(at) { is_choice(at, patterns, name, is_allowed) }

  var chosen: Size? = none
  for at, pattern in patterns {
    if not (is_allowed(pattern) and pattern.can_name(name)) { continue }
    if pattern.is_complete(name) { return at }
    chosen = at
  }

  chosen
}

// Whether `choose` is to return this position.
pub spec fn is_choice(
  at: Int,
  patterns: [Pattern],
  name: Resolved,
  is_allowed: fn(Pattern) -> Bool,
) -> Bool {
  0 <= at < patterns.size
    and is_allowed(patterns[at])
    and patterns[at].can_name(name)
    and every other, pattern in patterns {
      if is_allowed(pattern) and pattern.can_name(name) {
        (other >= at or not pattern.is_complete(name))
          and (other <= at or patterns[at].is_complete(name))
      }
    }
}

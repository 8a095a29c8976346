// Matches a preferred name with the person's family names, so that none is shown twice.
import ./compare { neutral_key, split_at_key }
import ./marks { says_nothing }

// What a preferred name is to the person's other names. The kinds that replace their given and
// middle names keep what it was matched against.
pub type Preference =
  | absent
  | same_as_given          // It respells the given name, and the middle one stays.
  | nickname(Recorded)     // All of it is now the given name.
  | family_name(Recorded)  // It's a family name or all of them, and there's no given one.
  | split(Recorded, Text)  // This family name is at one end, and the rest is now the given name.

// The family names before a preferred name respelled any. A Name has no locale, so this is kept to
// match them again once their particles are known.
pub data Recorded { family: List<Text>, can_split: Bool }

// The names that a preferred one leaves someone with. `bare` is the position of a family name that
// matched without its particle.
pub data Matched { preference: Preference, given: Text, family: List<Text>, bare: Size? = none }

pub fn Preference.recorded(self) -> read Recorded? {
  match self {
    :absent | :same_as_given => none
    :nickname(recorded) | :family_name(recorded) | :split(recorded, _) => recorded
  }
}

// Finds the family name that's in a preferred one. `cores` has each family name without its
// particle, or is empty if there are no particles to look for.
pub fn Recorded.match_with(take self, preferred: Str, cores: [Text]) -> Matched {
  spec before = old self

  require cores.is_empty() or cores.size == @family.size

  claim result.preference.recorded() == before
  claim result.preference.describes(preferred, result.given, result.family)
  claim result.given == "" or not is_among(preferred, before.family)

  // Only a name that matched can have changed, and only `bare` can have lost its particle.
  claim match result.preference {
    :family_name(_) => is_matched(before.family, cores, result.bare, result.family, preferred)
    :split(_, words) =>
      before.can_split and is_matched(before.family, cores, result.bare, result.family, words)
    else => result.family == before.family
  }

  // Many people go by a family name, which mustn't then be shown twice.
  if respell_name_or_core(@family, cores, preferred) is some((family, bare)) {
    return Matched { preference: :family_name(self), given: "", family, bare }
  }

  // Many others type their whole name.
  if @can_split
      and split_off_family(preferred, @family, cores) is some((rest, words))
      and not says_nothing(rest)
      and not says_nothing(words)
      and respell_name_or_core(@family, cores, words) is some((family, bare)) {
    return Matched { preference: :split(self, words), given: rest, family, bare }
  }

  family = copy @family
  Matched { preference: :nickname(self), given: preferred, family }
}

// If words at one end of the preferred name read as a family name, returns the rest and then them.
// The longest match wins, so that "Ana de la Cruz" isn't taken for "Ana de la" and "Cruz".
fn split_off_family(preferred: Str, family: [Text], cores: [Text]) -> (Str, Str)? {
  from preferred

  claim if result is some((rest, words)) { has_ends(preferred, rest, words) }

  whole = neutral_key(preferred)
  var all: List<Text> = [neutral_key(family.join(" "))]
  if family.size > 0 and cores.size > 0 {
    all.push(neutral_key(with_core(family, cores, 0).join(" ")))
  }

  for keys in [all, family.map(neutral_key) + cores.map(neutral_key)] {
    if keys.filter(key => whole.ends_with(" {key}")).max_by(key => key.size) is some(key) {
      return split_at_key(preferred, whole.size - key.size - 1)
    }

    if keys.filter(key => whole.starts_with("{key} ")).max_by(key => key.size) is some(key) {
      (words, rest) = try split_at_key(preferred, key.size)
      return (rest, words)
    }
  }

  none
}

// Like respell, but if no name matches as it stands, one may without its particle, or all of them
// without the first one's. The position of the name that lost its particle is returned too.
fn respell_name_or_core(family: [Text], cores: [Text], preferred: Str) -> (List<Text>, Size?)? {
  require cores.is_empty() or cores.size == family.size

  claim match result {
    some((names, bare)) =>
      is_family_name(preferred, names) and is_matched(family, cores, bare, names, preferred)
    none => not is_among(preferred, family)
  }

  if respell(family, preferred) is some(names) { return (names, none) }
  if cores.is_empty() { return none }

  key = neutral_key(preferred)
  at = cores.find(preferred) else cores.find_where(core => neutral_key(core) == key) else 0
  (try respell(with_core(family, cores, at), preferred), at)
}

fn with_core(family: [Text], cores: [Text], at: Size) -> List<Text> {
  require at < family.size and at < cores.size

  var names = copy family
  names[at] = cores[at]
  names
}

// If the preferred name is one of the family names, or all of them together, returns them with its
// spelling.
fn respell(family: [Text], preferred: Str) -> List<Text>? {
  claim match result {
    some(names) => is_family_name(preferred, names) and is_respelled(family, names, preferred)
    none => not is_among(preferred, family)
  }

  all = family.join(" ")
  var names = copy family
  if family.has(preferred) or (family.size > 1 and all == preferred) { return names }

  key = neutral_key(preferred)
  if family.find_where(part => neutral_key(part) == key) is some(at) {
    names[at] = preferred
    return names
  }

  if family.size > 1 and neutral_key(all) == key { [preferred] } else { none }
}

// Whether the preferred name is where this kind says that it is.
pub spec fn Preference.describes(self, preferred: Str, given: Str, family: [Text]) -> Bool {
  match self {
    :absent => preferred == ""
    :same_as_given | :nickname(_) => given == preferred
    :family_name(_) => given == "" and is_family_name(preferred, family)
    :split(_, words) => given != ""
      and words != ""
      and is_family_name(words, family)
      and has_ends(preferred, given, words)
  }
}

// Whether the text begins with one of the pieces and ends with the other, with something between.
pub spec fn has_ends(text: Str, a: Str, b: Str) -> Bool {
  a.size + b.size < text.size
    and ((text.starts_with(a) and text.ends_with(b)) or (text.starts_with(b) and text.ends_with(a)))
}

// Whether the only change is that the preferred name has taken the place of what reads the same.
pub spec fn is_respelled(before: [Text], after: [Text], preferred: Str) -> Bool {
  (before.size > 1 and after == [preferred] and is_same_name(preferred, before.join(" ")))
    or (after.size == before.size and every at, part in after {
      part == before[at] or (part == preferred and is_same_name(preferred, before[at]))
    })
}

// The same, once the name at `bare` has been replaced by its core.
spec fn is_matched(
  before: [Text],
  cores: [Text],
  bare: Size?,
  after: [Text],
  preferred: Str,
) -> Bool {
  at = bare else return is_respelled(before, after, preferred)
  at < before.size
    and at < cores.size
    and is_respelled(with_core(before, cores, at), after, preferred)
}

// Whether the name is one of the family names, or all of them together.
pub spec fn is_family_name(name: Str, family: [Text]) -> Bool {
  family.has(name) or (family.size > 0 and family.join(" ") == name)
}

// Whether it reads the same as one of the family names, or as all of them together.
pub spec fn is_among(name: Str, family: [Text]) -> Bool {
  (any part in family { is_same_name(name, part) })
    or (family.size > 1 and is_same_name(name, family.join(" ")))
}

// Every real text is within this size, but one that's joined in a claim isn't known to be.
pub spec fn is_same_name(a: Str, b: Str) -> Bool {
  a.size <= Size.max_items() and b.size <= Size.max_items() and neutral_key(a) == neutral_key(b)
}

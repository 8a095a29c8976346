// What a caller knows about someone's name, and the name that's shown for them.
import unicode
import ./compare { neutral_key, split_at_key }
import ./marks { is_blank, is_placeholder, says_nothing }
import ./particles { Divided, Particles }

pub type Order = given_first | family_first

// Any part may be left out. Name.new turns this into a Name.
pub data Person {
  title: Text = "",
  given: Text = "",
  middle: Text = "",
  // In the order that they're written, as in ["García", "Márquez"].
  family: List<Text> = [],
  suffix: Text = "",
  // What they'd like to be called, in place of their given and middle names. It may begin or end
  // with their family name.
  preferred: Text = "",
  // The order that they've stated. If it's none, the locale decides.
  order: Order? = none,
  // The particles that they've stated, in place of the locale's. An empty list keeps their family
  // names whole.
  particles: List<Text>? = none,
}

// A person's name as it may be shown. An absent part is empty. A given name that a preferred one
// replaces isn't kept, so no pattern can bring it back.
pub type Name {
  pub readonly title: Text,
  pub readonly given: Text,
  pub readonly middle: Text,
  pub readonly family: List<Text>,
  pub readonly suffix: Text,
  pub readonly preferred: Text,
  // The family name that `preferred` begins or ends with, if it's split. The rest is in `given`.
  internal readonly preferred_family: Text,
  pub readonly order: Order?,
  // Of the particles that they've stated, those that their family or preferred names may have.
  own_particles: Particles?,
  // What `preferred` was matched against, if it replaced their given and middle names.
  recorded: Recorded?,
  // The pieces of each family name that has a particle. It's empty until with_particles is called.
  divided: List<Divided?> = [],
  // Whether splitting `preferred` left just a particle in `given`. with_particles sets this too.
  internal readonly is_rest_particle: Bool = false,
}
  claim @given != "" or @middle != "" or @family.size > 0
  claim every part in @family { part != "" }

  // A preferred name is the given one, or it's a family name and there's no other kind, or else
  // it's one of each.
  claim if @preferred_family == "" {
    @preferred == ""
      or @given == @preferred
      or (@given == "" and @middle == "" and is_family_name(@preferred, @family))
  } else {
    @given != ""
      and @middle == ""
      and is_family_name(@preferred_family, @family)
      and has_ends(@preferred, @given, @preferred_family)
  }

  // A particle and a core, with the space between them, are exactly the family name.
  claim every at, pieces in @divided {
    at < @family.size and if pieces is some(divided) { divided.is_of(@family[at]) }
  }

  claim if @is_rest_particle { @preferred_family != "" }
  claim if @recorded is some(recorded) {
    @preferred != "" and @middle == "" and every part in recorded.family { part != "" }
  }

// The family names before a preferred name respelled any. A Name has no locale, so this is kept to
// match them again once their particles are known.
type Recorded { family: List<Text>, can_split: Bool }

// The names that a preferred one leaves someone with. `bare` is the position of a family name that
// matched without its particle.
type Matched { given: Text, family: List<Text>, preferred_family: Text = "", bare: Size? = none }

// The person has no given, middle, family or preferred name.
pub data NoName {}

NoName is Shown {
  fn text(self) -> Text { "a person needs a given, middle, family or preferred name" }
}

pub fn Name.new(person: Person) -> Name fails NoName {
  spec written = person.family.map(tidy).filter(part => part != "")

  claim terminates
  claim fails
    == (tidy(person.given) == ""
      and tidy(person.middle) == ""
      and tidy(person.preferred) == ""
      and person.family.all(part => tidy(part) == ""))

  claim if succeeds {
    result.order == person.order and result.preferred == tidy(person.preferred)
  }

  // The other parts are only tidied, and no family name is lost or moved.
  claim if succeeds {
    result.title == tidy(person.title) and result.suffix == tidy(person.suffix)
  }

  claim if succeeds {
    result.family == written
      or (result.preferred != ""
        and result.given == ""
        and is_respelled(written, result.family, result.preferred))
      or (result.is_split() and is_respelled(written, result.family, result.preferred_family))
  }

  // The names that a preferred one replaces are gone.
  claim if succeeds {
    if result.preferred == "" {
      result.given == tidy(person.given) and result.middle == tidy(person.middle)
    } else if is_same_name(result.preferred, tidy(person.given)) {
      result.given == result.preferred and result.middle == tidy(person.middle)
    } else {
      result.middle == ""
        and (result.given == result.preferred
          or result.is_split()
          or (result.given == "" and is_family_name(result.preferred, result.family)))
    }
  }

  // A preferred name is never put beside a family name that reads the same, unless it was already
  // there as the given name.
  claim if succeeds and result.preferred != "" and result.given != "" {
    is_same_name(result.preferred, tidy(person.given)) or not is_among(result.preferred, written)
  }

  // It isn't split if it's someone's own given and middle names, as with Mary Lee Lee.
  claim if succeeds and result.is_split() {
    not is_same_name(result.preferred, tidy(person.given))
      and not is_same_name(result.preferred, personal_names(person))
  }

  preferred = tidy(person.preferred)
  var family = person.family.map(tidy).filter(part => part != "")
  var given = tidy(person.given), middle = tidy(person.middle), preferred_family = ""
  var recorded: Recorded? = none
  if preferred != "" {
    key = neutral_key(preferred)
    if key == neutral_key(given) {
      given = preferred
    } else {
      can_split = preferred.chars.any(is_blank) and key != neutral_key(personal_names(person))
      written_names = Recorded { family, can_split }
      matched = written_names.match_with(preferred, [])
      given = matched.given
      middle = ""
      family = matched.family
      preferred_family = matched.preferred_family
      recorded = written_names
    }
  }

  if given == "" and middle == "" and family.is_empty() { fail NoName {} }
  Name {
    title: tidy(person.title),
    given,
    middle,
    family,
    suffix: tidy(person.suffix),
    preferred,
    preferred_family,
    order: person.order,
    own_particles: own_particles(person),
    recorded,
  }
}

// A list may be long, so only what's needed is kept. A preferred name can make the family names
// one.
fn own_particles(person: Person) -> Particles? {
  entries = try person.particles
  family = person.family.map(tidy).filter(part => part != "")
  Particles.for_names(entries, family + [family.join(" ")], tidy(person.preferred))
}

// Returns the name with its particles found, by the person's own list or else by the locale's. It's
// none if there's nothing to look for.
internal fn Name.with_particles(self, listed: Particles) -> Name? {
  claim (result is none) == ((@own_particles else listed).is_empty() or not @has_several())

  // Only a preferred name can lead to a change in the parts, and it never changes itself.
  claim if result is some(name) {
    (name.title, name.middle, name.suffix) == (@title, @middle, @suffix)
      and name.preferred == @preferred
      and name.order == @order
      and if @preferred == "" { name.given == @given and name.family == @family }
  }

  particles = @own_particles else listed
  if particles.is_empty() or @single() is not none { return none }

  recorded = @recorded
    else return Name { ..self, divided: @family.map(part => particles.divide(part)) }

  cores = recorded.family.map(part => particles.divide(part)?.core else part)
  Matched { given, family, preferred_family, bare } = recorded.match_with(@preferred, cores)

  // A name that has lost its particle doesn't get another, even if it now begins with an entry.
  divided =
    List.filled_by(family.size, at => if bare == at { none } else { particles.divide(family[at]) })
  is_rest_particle = preferred_family != "" and particles.has(given)
  Name { ..self, given, family, preferred_family, divided, is_rest_particle }
}

// Returns the pieces of the family name at this position, if it has a particle.
internal fn Name.divided_at(self, at: Int) -> read Divided? { try @divided.get(at) }

fn personal_names(person: Person) -> Text { "{tidy(person.given)} {tidy(person.middle)}" }

// Finds the family name that's in a preferred one. `cores` has each family name without its
// particle, or is empty if there are no particles to look for.
fn Recorded.match_with(self, preferred: Str, cores: [Text]) -> Matched {
  require cores.is_empty() or cores.size == @family.size

  claim if result.preferred_family == "" {
    (result.given == preferred and result.family == @family)
      or (result.given == "" and is_family_name(preferred, result.family))
  } else {
    result.given != ""
      and is_family_name(result.preferred_family, result.family)
      and has_ends(preferred, result.given, result.preferred_family)
      and @can_split
  }

  claim result.given == "" or not is_among(preferred, @family)

  // Only a name that matched can have changed, and only `bare` can have lost its particle.
  claim result.family == @family or {
    words = if result.preferred_family == "" { preferred } else { result.preferred_family[..] }
    (result.given == "" or result.preferred_family != "")
      and is_matched(@family, cores, result.bare, result.family, words)
  }

  // Many people go by a family name, which mustn't then be shown twice.
  if respell_name_or_core(@family, cores, preferred) is some((family, bare)) {
    return Matched { given: "", family, bare }
  }

  // Many others type their whole name.
  if @can_split
      and split_off_family(preferred, @family, cores) is some((rest, words))
      and not says_nothing(rest)
      and not says_nothing(words)
      and respell_name_or_core(@family, cores, words) is some((family, bare)) {
    return Matched { given: rest, family, preferred_family: words, bare }
  }

  Matched { given: preferred, family: @family }
}

// If words at one end of the preferred name read as a family name, returns the rest and then them.
// The longest match wins, so that "Ana de la Cruz" isn't taken for "Ana de la" and "Cruz".
fn split_off_family(preferred: Str, family: [Text], cores: [Text]) -> (Str, Str)? {
  claim if result is some((rest, words)) { has_ends(preferred, rest, words) }

  whole = neutral_key(preferred)
  var all: List<Text> = [neutral_key(family.join(" "))]
  if family.size > 0 and cores.size > 0 {
    all.push(neutral_key(with_core(family, cores, 0).join(" ")))
  }

  for keys in [all, family.map(neutral_key) + cores.map(neutral_key)] {
    if keys.filter(key => whole.ends_with(" {key}")).max_by(key => key.size) is some(key) {
      return split_at_key(preferred, whole.size - key.size - 1)
    }

    if keys.filter(key => whole.starts_with("{key} ")).max_by(key => key.size) is some(key) {
      (words, rest) = try split_at_key(preferred, key.size)
      return (rest, words)
    }
  }

  none
}

// Whether the text begins with one of the pieces and ends with the other, with something between.
pub spec fn has_ends(text: Str, a: Str, b: Str) -> Bool {
  a.size + b.size < text.size
    and ((text.starts_with(a) and text.ends_with(b)) or (text.starts_with(b) and text.ends_with(a)))
}

// Like respell, but if no name matches as it stands, one may without its particle, or all of them
// without the first one's. The position of the name that lost its particle is returned too.
fn respell_name_or_core(family: [Text], cores: [Text], preferred: Str) -> (List<Text>, Size?)? {
  require cores.is_empty() or cores.size == family.size

  claim match result {
    some((names, bare)) =>
      is_family_name(preferred, names) and is_matched(family, cores, bare, names, preferred)
    none => not is_among(preferred, family)
  }

  if respell(family, preferred) is some(names) { return (names, none) }
  if cores.is_empty() { return none }

  key = neutral_key(preferred)
  at = cores.find(preferred) else cores.find_where(core => neutral_key(core) == key) else 0
  (try respell(with_core(family, cores, at), preferred), at)
}

fn with_core(family: [Text], cores: [Text], at: Size) -> List<Text> {
  require at < family.size and at < cores.size

  var names = copy family
  names[at] = cores[at]
  names
}

// If the preferred name is one of the family names, or all of them together, returns them with its
// spelling.
fn respell(family: [Text], preferred: Str) -> List<Text>? {
  claim match result {
    some(names) => is_family_name(preferred, names) and is_respelled(family, names, preferred)
    none => not is_among(preferred, family)
  }

  all = family.join(" ")
  var names = copy family
  if family.has(preferred) or (family.size > 1 and all == preferred) { return names }

  key = neutral_key(preferred)
  if family.find_where(part => neutral_key(part) == key) is some(at) {
    names[at] = preferred
    return names
  }

  if family.size > 1 and neutral_key(all) == key { [preferred] } else { none }
}

// Whether the only change is that the preferred name has taken the place of what reads the same.
spec fn is_respelled(before: [Text], after: [Text], preferred: Str) -> Bool {
  (before.size > 1 and after == [preferred] and is_same_name(preferred, before.join(" ")))
    or (after.size == before.size and every at, part in after {
      part == before[at] or (part == preferred and is_same_name(preferred, before[at]))
    })
}

// The same, once the name at `bare` has been replaced by its core.
spec fn is_matched(
  before: [Text],
  cores: [Text],
  bare: Size?,
  after: [Text],
  preferred: Str,
) -> Bool {
  at = bare else return is_respelled(before, after, preferred)
  at < before.size
    and at < cores.size
    and is_respelled(with_core(before, cores, at), after, preferred)
}

// Whether the preferred name is in two pieces, a given name and a family one.
internal fn Name.is_split(self) -> Bool { @preferred_family != "" }

// Whether the preferred name is one of the family names, or all of them, in place of a given one.
internal fn Name.goes_by_family(self) -> Bool { @preferred != "" and @given == "" }

// Returns the name of someone who has only one. A title or a suffix isn't a name.
pub fn Name.single(self) -> Text? {
  match (@given != "", @middle != "", @family.size) {
    (true, false, 0) => @given
    (false, true, 0) => @middle
    (false, false, 1) => @family[0]
    else => none
  }
}

// The same in other words, for claims: the person has the name `only`, and no other.
pub spec fn Name.is_just(self, only: Str) -> Bool {
  (@given == only and @middle == "" and @family.size == 0)
    or (@given == "" and @middle == only and @family.size == 0)
    or (@given == "" and @middle == "" and @family.size == 1 and @family[0] == only)
}

pub spec fn Name.has_several(self) -> Bool {
  [@given, @middle].count(part => part != "") + @family.size > 1
}

// Whether the name is one of the family names, or all of them together.
pub spec fn is_family_name(name: Str, family: [Text]) -> Bool {
  family.has(name) or (family.size > 0 and family.join(" ") == name)
}

// Whether it reads the same as one of the family names, or as all of them together.
spec fn is_among(name: Str, family: [Text]) -> Bool {
  (any part in family { is_same_name(name, part) })
    or (family.size > 1 and is_same_name(name, family.join(" ")))
}

// Every real text is within this size, but one that's joined in a claim isn't known to be.
spec fn is_same_name(a: Str, b: Str) -> Bool {
  a.size <= Size.max_items() and b.size <= Size.max_items() and neutral_key(a) == neutral_key(b)
}

// Trims a part, and makes it empty if it says nothing. Forms that insist on a family name lead
// people who have none to type ".", "-" or "~".
fn tidy(part: Str) -> Text {
  claim if every c in part.chars { is_placeholder(c) } {
    result == ""
  } else {
    result == unicode.trim(part)
  }

  if says_nothing(part) { "" } else { unicode.trim(part) }
}

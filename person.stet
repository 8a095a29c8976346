// What a caller knows about someone's name, and the name that's shown for them.
import unicode
import ./compare { neutral_key }
import ./marks { is_blank, is_placeholder, says_nothing }
import ./particles { Particles }
import ./preferred {
  Matched, Preference, Recorded, is_among, is_family_name, is_respelled, is_same_name,
}

pub type Order = given_first | family_first

// Any part may be left out. Name.new turns this into a Name.
pub data Person {
  title: Text = "",
  given: Text = "",
  middle: Text = "",
  // In the order that they're written, as in ["García", "Márquez"].
  family: List<Text> = [],
  suffix: Text = "",
  // What they'd like to be called, in place of their given and middle names. It may begin or end
  // with their family name.
  preferred: Text = "",
  // The order that they've stated. If it's none, the locale decides.
  order: Order? = none,
  // The particles that they've stated, in place of the locale's. An empty list keeps their family
  // names whole.
  particles: List<Text>? = none,
}

// A person's name as it may be shown. An absent part is empty. A given name that a preferred one
// replaces isn't kept, so no pattern can bring it back.
pub type Name {
  pub readonly title: Text,
  pub readonly given: Text,
  pub readonly middle: Text,
  pub readonly family: List<Text>,
  pub readonly suffix: Text,
  pub readonly preferred: Text,
  internal readonly preference: Preference,
  pub readonly order: Order?,
  // Of the particles that they've stated, those that their family or preferred names may have.
  internal readonly own_particles: Particles?,
}
  claim @given != "" or @middle != "" or @family.size > 0
  claim every part in @family { part != "" }

  // A preferred name is where its kind says, and one that replaced the given name took the middle
  // one too.
  claim @preference.describes(@preferred, @given, @family)
  claim (@preference is :absent) == (@preferred == "")
  claim if @preference.recorded() is some(recorded) {
    @middle == "" and every part in recorded.family { part != "" }
  }

// The person has no given, middle, family or preferred name.
pub data NoName {}

NoName is Shown {
  fn text(self) -> Text { "a person needs a given, middle, family or preferred name" }
}

pub fn Name.new(person: Person) -> Name fails NoName {
  spec written = person.family.map(tidy).filter(part => part != "")

  claim terminates
  claim fails
    == (tidy(person.given) == ""
      and tidy(person.middle) == ""
      and tidy(person.preferred) == ""
      and person.family.all(part => tidy(part) == ""))

  claim if succeeds {
    result.order == person.order and result.preferred == tidy(person.preferred)
  }

  // The other parts are only tidied, and no family name is lost or moved.
  claim if succeeds {
    result.title == tidy(person.title) and result.suffix == tidy(person.suffix)
  }

  claim if succeeds {
    result.family == written
      or (result.preferred != ""
        and result.given == ""
        and is_respelled(written, result.family, result.preferred))
      or (result.preference is :split(_, words) and is_respelled(written, result.family, words))
  }

  // The names that a preferred one replaces are gone.
  claim if succeeds {
    if result.preferred == "" {
      result.given == tidy(person.given) and result.middle == tidy(person.middle)
    } else if is_same_name(result.preferred, tidy(person.given)) {
      result.given == result.preferred and result.middle == tidy(person.middle)
    } else {
      result.middle == ""
        and (result.given == result.preferred
          or result.is_split()
          or (result.given == "" and is_family_name(result.preferred, result.family)))
    }
  }

  // A preferred name is never put beside a family name that reads the same, unless it was already
  // there as the given name.
  claim if succeeds and result.preferred != "" and result.given != "" {
    is_same_name(result.preferred, tidy(person.given)) or not is_among(result.preferred, written)
  }

  // It isn't split if it's someone's own given and middle names, as with Mary Lee Lee.
  claim if succeeds and result.is_split() {
    not is_same_name(result.preferred, tidy(person.given))
      and not is_same_name(result.preferred, personal_names(person))
  }

  preferred = tidy(person.preferred)
  var family = person.family.map(tidy).filter(part => part != "")
  var given = tidy(person.given), middle = tidy(person.middle)
  if given == "" and middle == "" and preferred == "" and family.is_empty() { fail NoName {} }

  // A list may be long, so only what's needed is kept. A preferred name can make the family names
  // one.
  own_particles: Particles? = if person.particles is some(entries) {
    Particles.for_names(entries, family + [family.join(" ")], preferred)
  } else {
    none
  }

  var preference = Preference.absent
  if preferred != "" {
    key = neutral_key(preferred)
    if key == neutral_key(given) {
      preference = :same_as_given
      given = preferred
    } else {
      can_split = preferred.chars.any(is_blank) and key != neutral_key(personal_names(person))
      matched = Recorded { family, can_split }.match_with(preferred, [])
      preference = matched.preference
      given = matched.given
      middle = ""
      family = matched.family
    }
  }

  Name {
    title: tidy(person.title),
    given,
    middle,
    family,
    suffix: tidy(person.suffix),
    preferred,
    preference,
    order: person.order,
    own_particles,
  }
}

fn personal_names(person: Person) -> Text { "{tidy(person.given)} {tidy(person.middle)}" }

// Matches the preferred name again, now that a family name may match without its particle. The
// position of one that does is returned too. It's none unless a preferred name replaced the others.
internal fn Name.rematch(self, particles: Particles) -> (Name, Size?)? {
  recorded = try @preference.recorded()
  cores = recorded.family.map(part => particles.divide(part)?.core else part)
  Matched { preference, given, family, bare } = recorded.match_with(@preferred, cores)
  (Name { ..self, preference, given, family }, bare)
}

// Whether the preferred name is in two pieces, a given name and a family one.
internal fn Name.is_split(self) -> Bool { @preference is :split(_, _) }

// Returns the name of someone who has only one. A title or a suffix isn't a name.
pub fn Name.single(self) -> Text? {
  match (@given != "", @middle != "", @family.size) {
    (true, false, 0) => @given
    (false, true, 0) => @middle
    (false, false, 1) => @family[0]
    else => none
  }
}

// The same in other words, for claims: the person has the name `only`, and no other.
pub spec fn Name.is_just(self, only: Str) -> Bool {
  (@given == only and @middle == "" and @family.size == 0)
    or (@given == "" and @middle == only and @family.size == 0)
    or (@given == "" and @middle == "" and @family.size == 1 and @family[0] == only)
}

pub spec fn Name.has_several(self) -> Bool {
  [@given, @middle].count(part => part != "") + @family.size > 1
}

// Trims a part, and makes it empty if it says nothing. Forms that insist on a family name lead
// people who have none to type ".", "-" or "~".
fn tidy(part: Str) -> Text {
  claim if every c in part.chars { is_placeholder(c) } {
    result == ""
  } else {
    result == unicode.trim(part)
  }

  if says_nothing(part) { "" } else { unicode.trim(part) }
}

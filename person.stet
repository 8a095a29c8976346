// What a caller knows about someone's name, and the name that's shown for them.
import unicode
import ./compare { own_name_key }
import ./marks { is_filler }

pub type Order = given_first | family_first

// Any part may be left out. Name.new turns this into a Name.
pub data Person {
  title: Text = "",
  given: Text = "",
  middle: Text = "",
  // In the order that they're written, as in ["García", "Márquez"].
  family: List<Text> = [],
  suffix: Text = "",
  // What they'd like to be called, in place of their given and middle names.
  preferred: Text = "",
  // The order that they've stated. If it's none, the locale decides.
  order: Order? = none,
}

// A person's name as it may be shown. An absent part is empty. A given name that a preferred one
// replaces isn't kept, so no pattern can bring it back.
pub type Name {
  pub readonly title: Text,
  pub readonly given: Text,
  pub readonly middle: Text,
  pub readonly family: List<Text>,
  pub readonly suffix: Text,
  pub readonly preferred: Text,
  pub readonly order: Order?,
}
  claim @given != "" or @middle != "" or @family.size > 0
  claim every part in @family { part != "" }

  // A preferred name is the given one, or else it's a family name and there's no other kind.
  claim @preferred == ""
    or @given == @preferred
    or (@given == "" and @middle == "" and is_family_name(@preferred, @family))

// The person has no given, middle, family or preferred name.
pub data NoName {}

NoName is Shown {
  fn text(self) -> Text { "a person needs a given, middle, family or preferred name" }
}

pub fn Name.new(person: Person) -> Name fails NoName {
  claim terminates
  claim fails
    == (tidy(person.given) == ""
      and tidy(person.middle) == ""
      and tidy(person.preferred) == ""
      and person.family.all(part => tidy(part) == ""))

  claim if succeeds {
    result.order == person.order and result.preferred == tidy(person.preferred)
  }

  // The other parts are only tidied, and no family name is lost or moved.
  claim if succeeds {
    result.title == tidy(person.title) and result.suffix == tidy(person.suffix)
  }

  claim if succeeds {
    written = person.family.map(tidy).filter(part => part != "")
    result.family == written
      or (result.preferred != ""
        and result.given == ""
        and is_respelled(written, result.family, result.preferred))
  }

  // The names that a preferred one replaces are gone.
  claim if succeeds {
    if result.preferred == "" {
      result.given == tidy(person.given) and result.middle == tidy(person.middle)
    } else if is_same_name(result.preferred, tidy(person.given)) {
      result.given == result.preferred and result.middle == tidy(person.middle)
    } else {
      result.middle == ""
        and (result.given == result.preferred
          or (result.given == "" and is_family_name(result.preferred, result.family)))
    }
  }

  // A preferred name is never put beside a family name that reads the same, unless it was already
  // there as the given name.
  claim if succeeds and result.preferred != "" and result.given != "" {
    is_same_name(result.given, tidy(person.given)) or not is_among(result.given, result.family)
  }

  preferred = tidy(person.preferred)
  var family = person.family.map(tidy).filter(part => part != "")
  var given = tidy(person.given), middle = tidy(person.middle)
  if preferred != "" {
    if own_name_key(preferred) == own_name_key(given) {
      given = preferred
    } else if respell(family, preferred) is some(respelled) {
      // Many people go by a family name, which mustn't then be shown twice.
      family = respelled
      given = ""
      middle = ""
    } else {
      given = preferred
      middle = ""
    }
  }

  if given == "" and middle == "" and family.is_empty() { fail NoName {} }
  Name {
    title: tidy(person.title),
    given,
    middle,
    family,
    suffix: tidy(person.suffix),
    preferred,
    order: person.order,
  }
}

// If the preferred name is one of the family names, or all of them together, returns them with its
// spelling.
fn respell(family: [Text], preferred: Str) -> List<Text>? {
  claim match result {
    some(names) => is_family_name(preferred, names) and is_respelled(family, names, preferred)
    none => not is_among(preferred, family)
  }

  all = family.join(" ")
  var names = copy family
  if family.has(preferred) or (family.size > 1 and all == preferred) { return names }

  key = own_name_key(preferred)
  if family.find_where(part => own_name_key(part) == key) is some(at) {
    names[at] = preferred
    return names
  }

  if family.size > 1 and own_name_key(all) == key { [preferred] } else { none }
}

// Whether the only change is that the preferred name has taken the place of what reads the same.
spec fn is_respelled(before: [Text], after: [Text], preferred: Str) -> Bool {
  (before.size > 1 and after == [preferred] and is_same_name(preferred, before.join(" ")))
    or (after.size == before.size and every at, part in after {
      part == before[at] or (part == preferred and is_same_name(preferred, before[at]))
    })
}

// Returns the name of someone who has only one. A title or a suffix isn't a name.
pub fn Name.single(self) -> Text? {
  match (@given != "", @middle != "", @family.size) {
    (true, false, 0) => @given
    (false, true, 0) => @middle
    (false, false, 1) => @family[0]
    else => none
  }
}

// The same in other words, for claims: the person has the name `only`, and no other.
pub spec fn Name.is_just(self, only: Str) -> Bool {
  (@given == only and @middle == "" and @family.size == 0)
    or (@given == "" and @middle == only and @family.size == 0)
    or (@given == "" and @middle == "" and @family.size == 1 and @family[0] == only)
}

pub spec fn Name.has_several(self) -> Bool {
  [@given, @middle].count(part => part != "") + @family.size > 1
}

// Whether the name is one of the family names, or all of them together.
pub spec fn is_family_name(name: Str, family: [Text]) -> Bool {
  family.has(name) or (family.size > 0 and family.join(" ") == name)
}

// Whether it reads the same as one of the family names, or as all of them together.
spec fn is_among(name: Str, family: [Text]) -> Bool {
  (any part in family { is_same_name(name, part) })
    or (family.size > 1 and is_same_name(name, family.join(" ")))
}

spec fn is_same_name(a: Str, b: Str) -> Bool { own_name_key(a) == own_name_key(b) }

// Trims a part, and makes it empty if it says nothing. Forms that insist on a family name lead
// people who have none to type "." or "-".
fn tidy(part: Str) -> Text {
  claim if every c in part.chars { is_filler(c) } {
    result == ""
  } else {
    result == unicode.trim(part)
  }

  if part.chars.all(is_filler) { "" } else { unicode.trim(part) }
}

// When a preferred name takes the place of a formal or a sorted pattern.
import names { Locale, Name, Person }
import ./samples { dutch, dutch_with, named }

// The pattern's formal form, which has to be its sorted one too.
fn form(pattern: Str, person: Person) -> Text {
  locale = Locale(dutch_with(pattern))
  formal = locale.format(Name(person), :formal)
  expect locale.format(Name(person), :sorted) == formal
  formal
}

fn pablo(preferred: Str) -> Person {
  Person { title: "Sr.", given: "Pablo", family: ["Ruiz", "Picasso"], preferred }
}

test "someone who goes by a family name isn't shown by the other alone" {
  expect form(`{given} {first_family}`, pablo("Picasso")) == "Picasso"
  expect form(`{title} {given} {first_family}`, pablo("Picasso")) == "Picasso"
  expect form(`{given} {first_family}`, pablo("Ruiz Picasso")) == "Ruiz Picasso"
  expect form(`{given:initials} {first_family:upper}`, pablo("picasso")) == "picasso"

  ana = Person { given: "Ana", family: ["Costa", "Silva"], preferred: "Costa" }
  expect form(`{given} {last_family}`, ana) == "Costa"
}

test "they're filed under the name that they go by" {
  var conventions = dutch()
  conventions.given_first.sorted = [`{first_family}, {given}`]
  locale = Locale(conventions)
  picasso = Name(pablo("Picasso"))
  expect locale.format(picasso, :sorted) == "Picasso"
  expect locale.sort_parts(picasso) == ["Picasso"]
  expect locale.sort_order([named("Ana", "Quiroga"), picasso]) == [1, 0]
}

test "a pattern is still used if it shows that name, or has no given one, or the name is split" {
  expect form(`{title} {given} {family}`, pablo("Picasso")) == "Sr. Ruiz Picasso"
  expect form(`{given} {first_family} {later_family:letter}.`, pablo("Picasso")) == "Ruiz P."
  expect form(`{title} {first_family}`, pablo("Picasso")) == "Sr. Ruiz"
  expect form(`{given} {first_family}`, pablo("Pablo Picasso")) == "Pablo Ruiz"
}

test "a family name that someone has twice is needed as often as they prefer it" {
  pattern = each(`{title} {given} {first_family}`, `{title} {given} {last_family}`)
  ana = Person { title: "Sra.", given: "Ana", family: ["García", "García"] }
  expect form(pattern, Person { ..ana, preferred: "García" }) == "Sra. García"
  expect form(pattern, Person { ..ana, preferred: "García García" }) == "García García"
}

// No other part has a core's first character, so a form shows the name just if it has that one.
table Surname | text: Str      | core: Str {
  ruiz        | "Ruiz"         | "Ruiz"
  berg        | "van der Berg" | "Berg"
  sayed       | "al-Sayed"     | "Sayed"
  star        | "★"            | "★"
  moon        | "de ☾"         | "☾"
}

type FamilyField = family | first_family | later_family | last_family | earlier_family
type Pick = Int where 0 <= it <= 2
data FamilySlot { field: FamilyField, portion: Pick, shortening: Pick }
type FamilySlots = List<FamilySlot> where it.size <= 2

fn source(slots: [FamilySlot]) -> Text {
  (portions, shortenings) = (["", ":core", ":particle"], ["", ":initials", ":letter"])
  slots
    .map(slot => " \{{slot.field.name}{portions[slot.portion]}{shortenings[slot.shortening]}}")
    .join("")
}

test "no pattern with a given name leaves out a family name that someone goes by" (
  drawn: [Surname; 3],
  slots: FamilySlots,
) {
  surnames = Set.of(drawn).keys()
  start = each(0..surnames.size + 1)
  wanted = if start < surnames.size { surnames[start..start + 1] } else { surnames[..] }
  var typed = wanted.map(surname => surname.text)
  if each(false, true) { typed[0] = wanted[0].core }

  family = surnames.map(surname => "{surname.text}")
  name = Name(Person { title: "Dr", given: "Gwen", family, preferred: typed.join(" ") })
  locale = Locale(dutch_with(each(`{title} {given}`, `{given:letter}`) + source(slots)))
  forms = [locale.format(name, :formal), locale.format(name, :sorted)]
  for shown in forms[..] + [locale.sort_parts(name).join(" ")] {
    expect wanted.all(surname => shown.contains(surname.core.first_chars(1)))
  }
}

fn maria(preferred: Str) -> Person {
  Person { title: "Sra.", given: "Maria", family: ["Silva"], preferred }
}

test "a preferred name isn't shown as just the particle that splitting it leaves" {
  expect form(`{title} {given}`, maria("da Silva")) == "da Silva"
  expect Locale(dutch_with(`{title} {given}`)).sort_parts(Name(maria("da Silva"))) == ["da Silva"]

  anna = Person { title: "Mw.", given: "Anna", family: ["van der Berg"], preferred: "van Berg" }
  expect form(`{title} {given}`, anna) == "van Berg"

  van = Person { title: "Mr.", given: "Van", family: ["Nguyen"], preferred: "Van Nguyen" }
  expect form(`{title} {given}`, van) == "Van Nguyen"
}

test "a pattern is still used if it shows another name or initial" {
  expect form(`{title} {family}`, maria("da Silva")) == "Sra. Silva"
  expect form(`{title} {given} {family}`, maria("da Silva")) == "Sra. da Silva"
  expect form(`{title} {given} {family:letter}.`, maria("da Silva")) == "Sra. da S."
}

test "a part that's recorded on its own is a name, even if it's listed as a particle" {
  van = Person { title: "Mr.", given: "Van", family: ["Nguyen"] }
  expect form(`{title} {given}`, van) == "Mr. Van"
  expect form(`{title} {given}`, Person { ..van, given: "Vance", preferred: "Van" }) == "Mr. Van"
}

// What's typed beside a family name, and whether each list of particles has it.
table Rest  | text: Str      | is_dutch: Bool | is_stated: Bool {
  da        | "da"           | true           | false
  van_der   | "VAN\u{a0}der" | true           | true
  al        | "al‑"          | true           | true
  t         | "’t"           | true           | false
  von       | "von"          | false          | true
  two       | "de da"        | false          | false
  with_name | "Mia da"       | false          | false
}

test "a pattern gives way to a split name just when it would show a bare particle" (
  rest: Rest,
  slots: FamilySlots,
  has_own_list: Bool,
) {
  person = Person {
    ..maria(each("{rest.text} Silva", "Silva {rest.text}")),
    family: each(["Silva"], ["d'Silva"], ["van der Berg", "Silva"]),
    particles: if has_own_list { ["von", "van der", "al-", "d'"] } else { none },
  }

  // The pattern shows a family name to this person just if it does to one with an ordinary rest.
  pattern = `{title} {given}` + source(slots)
  mia = form(pattern, Person { ..person, preferred: "Mia Silva" })
  is_particle = if has_own_list { rest.is_stated } else { rest.is_dutch }
  if is_particle and not mia.trim_prefix("Sra.").chars.any(c => c is 'S' | 'B') {
    expect form(pattern, person) == person.preferred
    expect Locale(dutch_with(pattern)).sort_parts(Name(person)) == [person.preferred]
  } else {
    expect form(pattern, person) == mia.replace("Mia", rest.text)
  }
}

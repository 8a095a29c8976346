// Preferred names: those that stay whole, those that are split, and those that take the place of a
// formal or a sorted pattern. groups.tests has their short forms.
import names { Locale, Name, Person }
import ./samples { distinct, dutch, dutch_with, english, forms, japanese, named, readme }

test "a preferred name is used in every style" {
  paul = Person { given: "James", middle: "Paul", family: ["McCartney"], preferred: "Paul" }
  expect forms(english(), paul) == ["Paul McCartney", "Paul", "McCartney, Paul"]
}

test "a preferred name is the greeting even where the locale greets by another" {
  ken = Person { given: "健一", family: ["田中"], preferred: "ケン" }
  expect forms(japanese(), ken) == ["田中 ケン様", "ケン", "田中 ケン"]

  gabo = Person { given: "Gabriel", family: ["García", "Márquez"], preferred: "García" }
  expect forms(english(), gabo) == ["García Márquez", "García", "García Márquez"]
}

test "a pattern spells out a preferred name that's one of several family names" {
  var conventions = english()
  conventions.given_first.informal = [`{family}-san`]
  preferred = each("García", "Márquez")
  gabo = Person { given: "Gabriel", family: ["García", "Márquez"], preferred }
  expect forms(conventions, gabo)[1] == "García Márquez-san"
}

test "a preferred name that's all of the family names isn't doubled" {
  gabo = Person { given: "Gabriel", family: ["García", "Márquez"], preferred: "García Márquez" }
  expect forms(english(), gabo).all(form => form == "García Márquez")
}

test "someone who goes by their only family name has a single name" {
  hall = Person { title: "Dr.", given: "Robert", family: ["Hall"], preferred: "Hall" }
  expect forms(dutch(), hall) == ["Hall", "Hall", "Hall"]
}

test "a single name that's recorded as the family one stays beside another preferred name" {
  expect forms(dutch(), Person { family: ["Sukarno"], preferred: "Karno" })[0] == "Karno Sukarno"
}

test "a single name isn't doubled by preferring it in other capitals or another encoding" {
  (recorded, preferred) =
    each(("SUKARNO", "Sukarno"), ("José", "Jose\u{301}"), ("O'Neil", "O’Neil"), ("IŞIK", "Işık"))

  expect forms(english(), Person { family: [recorded], preferred }).all(form => form == preferred)
}

test "a preferred name respells the name that it reads the same as" {
  gabo = Person { given: "GABRIEL", middle: "José", family: ["GARCÍA", "MÁRQUEZ"] }
  (preferred, formal) = each(
    ("Gabriel", "Gabriel José GARCÍA MÁRQUEZ"),
    ("Márquez", "GARCÍA Márquez"),
    ("García Márquez", "García Márquez"),
    ("Marquez", "Marquez GARCÍA MÁRQUEZ"),
  )

  expect forms(english(), Person { ..gabo, preferred })[0] == formal
}

test "a family name that ends a preferred name is shown once" {
  family = each("Hall", "HALL")
  bob = Person { given: "Robert", middle: "James", family: [family], preferred: "Bob Hall" }
  expect forms(readme(), bob) == ["Bob Hall", "Bob Hall", "Hall, Bob"]
  expect Locale(readme()).sort_parts(Name(bob)) == ["Hall", "Bob"]
  expect forms(readme(), Person { ..bob, title: "Mr." })[0] == "Mr. Hall"
  expect forms(readme(), Person { ..bob, preferred: "Robert Hall" })[0] == "Robert Hall"
}

test "a preferred name can begin with the family name, or have just one of several" {
  wei = Person { given: "Wei", family: ["Li"], order: :family_first, preferred: "Li Wei" }
  expect forms(readme(), wei) == ["Li Wei", "Li Wei", "Li Wei"]

  gabo = Person { given: "Gabriel", family: ["García", "Márquez"], preferred: "Gabo García" }
  expect forms(readme(), gabo) == ["Gabo García Márquez", "Gabo García", "García Márquez, Gabo"]

  ken = Person { given: "健一", family: ["田中"], preferred: "田中\u{3000}ケン" }
  expect forms(japanese(), ken) == ["田中 ケン様", "田中\u{3000}ケン", "田中 ケン"]
}

test "a split name is the greeting as it was written, even against a stated order" {
  wei = Person { given: "Wei", family: ["Li"], order: :family_first, preferred: "David Li" }
  expect forms(dutch(), wei) == ["Li David", "David Li", "Li David"]
  expect Locale(dutch()).short_forms([Name(wei)]) == distinct(["David Li"])
}

test "a title that's typed into a preferred name is taken for a name" {
  hall = Person { given: "Robert", family: ["Hall"], preferred: "Dr. Hall" }
  expect forms(dutch(), hall)[2] == "Hall, Dr."
}

test "all the family names are tried before one, then the end first, and then the longest" {
  (family, preferred, sorted) = each(
    ("García|Márquez", "García Márquez Gabo García", "García Márquez, Gabo García"),
    ("García|Márquez", "García Gabo Márquez", "García Márquez, García Gabo"),
    ("Lee", "Lee Ann Lee", "Lee, Lee Ann"),
    ("Cruz|de la Cruz", "Ana de la Cruz", "Cruz de la Cruz, Ana"),
  )

  person = Person { family: family.split('|').map(part => "{part}"), preferred }
  expect forms(readme(), person)[2] == sorted
}

test "a preferred name is kept whole unless it's a family name and another, with a space between" {
  preferred = each("Bob Marshall", "Bob Hall Jr.", "Bob-Hall", "Hall, Bob", "- Hall", "Hall ?")
  bob = Person { given: "Robert", middle: "James", family: ["Hall"], preferred }
  expect forms(readme(), bob)[..2] == ["{preferred} Hall", preferred]
}

test "a preferred name isn't split into a family name and a placeholder" {
  bob = Person { given: "Robert", family: ["Hall"], preferred: "~ Hall" }
  expect forms(readme(), bob)[0] == "~ Hall Hall"
}

test "a family name that's also a given or a middle name is still shown twice" {
  mary = each(Person { given: "Mary", middle: "Lee" }, Person { given: "Mary Lee" })
  expect forms(readme(), Person { ..mary, family: ["Lee"], preferred: "Mary Lee" })[..2]
    == ["Mary Lee Lee", "Mary Lee"]
}

test "a family name that has other accents in the preferred name is shown twice" {
  jose = Person { given: "José", family: ["García"], preferred: "Pepe Garcia" }
  expect forms(dutch(), jose)[0] == "Pepe Garcia García"
}

// The pattern's formal form, which has to be its sorted one too.
fn form(pattern: Str, person: Person) -> Text {
  locale = Locale(dutch_with(pattern))
  formal = locale.format(Name(person), :formal)
  expect locale.format(Name(person), :sorted) == formal
  formal
}

fn pablo(preferred: Str) -> Person {
  Person { title: "Sr.", given: "Pablo", family: ["Ruiz", "Picasso"], preferred }
}

test "someone who goes by a family name isn't shown by the other alone" {
  expect form(`{given} {first_family}`, pablo("Picasso")) == "Picasso"
  expect form(`{title} {given} {first_family}`, pablo("Picasso")) == "Picasso"
  expect form(`{given} {first_family}`, pablo("Ruiz Picasso")) == "Ruiz Picasso"
  expect form(`{given:initials} {first_family:upper}`, pablo("picasso")) == "picasso"

  ana = Person { given: "Ana", family: ["Costa", "Silva"], preferred: "Costa" }
  expect form(`{given} {last_family}`, ana) == "Costa"
}

test "they're filed under the name that they go by" {
  var conventions = dutch()
  conventions.given_first.sorted = [`{first_family}, {given}`]
  locale = Locale(conventions)
  picasso = Name(pablo("Picasso"))
  expect locale.format(picasso, :sorted) == "Picasso"
  expect locale.sort_parts(picasso) == ["Picasso"]
  expect locale.sort_order([named("Ana", "Quiroga"), picasso]) == [1, 0]
}

test "a pattern is still used if it shows that name, or has no given one, or the name is split" {
  expect form(`{title} {given} {family}`, pablo("Picasso")) == "Sr. Ruiz Picasso"
  expect form(`{given} {first_family} {later_family:letter}.`, pablo("Picasso")) == "Ruiz P."
  expect form(`{title} {first_family}`, pablo("Picasso")) == "Sr. Ruiz"
  expect form(`{given} {first_family}`, pablo("Pablo Picasso")) == "Pablo Ruiz"
}

test "a family name that someone has twice is needed as often as they prefer it" {
  pattern = each(`{title} {given} {first_family}`, `{title} {given} {last_family}`)
  ana = Person { title: "Sra.", given: "Ana", family: ["García", "García"] }
  expect form(pattern, Person { ..ana, preferred: "García" }) == "Sra. García"
  expect form(pattern, Person { ..ana, preferred: "García García" }) == "García García"
}

// No other part has a core's first character, so a form shows the name just if it has that one.
table Surname | text: Str      | core: Str {
  ruiz        | "Ruiz"         | "Ruiz"
  berg        | "van der Berg" | "Berg"
  sayed       | "al-Sayed"     | "Sayed"
  star        | "★"            | "★"
  moon        | "de ☾"         | "☾"
}

type FamilyField = family | first_family | later_family | last_family | earlier_family
type Pick = Int where 0 <= it <= 2
data FamilySlot { field: FamilyField, portion: Pick, shortening: Pick }
type FamilySlots = List<FamilySlot> where it.size <= 2

fn source(slots: [FamilySlot]) -> Text {
  (portions, shortenings) = (["", ":core", ":particle"], ["", ":initials", ":letter"])
  slots
    .map(slot => " \{{slot.field.name}{portions[slot.portion]}{shortenings[slot.shortening]}}")
    .join("")
}

test "no pattern with a given name leaves out a family name that someone goes by" (
  drawn: [Surname; 3],
  slots: FamilySlots,
) {
  surnames = Set.of(drawn).keys()
  start = each(0..surnames.size + 1)
  wanted = if start < surnames.size { surnames[start..start + 1] } else { surnames[..] }
  var typed = wanted.map(surname => surname.text)
  if each(false, true) { typed[0] = wanted[0].core }

  family = surnames.map(surname => "{surname.text}")
  name = Name(Person { title: "Dr", given: "Gwen", family, preferred: typed.join(" ") })
  locale = Locale(dutch_with(each(`{title} {given}`, `{given:letter}`) + source(slots)))
  forms = [locale.format(name, :formal), locale.format(name, :sorted)]
  for shown in forms[..] + [locale.sort_parts(name).join(" ")] {
    expect wanted.all(surname => shown.contains(surname.core.first_chars(1)))
  }
}

fn maria(preferred: Str) -> Person {
  Person { title: "Sra.", given: "Maria", family: ["Silva"], preferred }
}

test "a preferred name isn't shown as just the particle that splitting it leaves" {
  expect form(`{title} {given}`, maria("da Silva")) == "da Silva"
  expect Locale(dutch_with(`{title} {given}`)).sort_parts(Name(maria("da Silva"))) == ["da Silva"]

  anna = Person { title: "Mw.", given: "Anna", family: ["van der Berg"], preferred: "van Berg" }
  expect form(`{title} {given}`, anna) == "van Berg"

  van = Person { title: "Mr.", given: "Van", family: ["Nguyen"], preferred: "Van Nguyen" }
  expect form(`{title} {given}`, van) == "Van Nguyen"
}

test "a pattern is still used if it shows another name or initial" {
  expect form(`{title} {family}`, maria("da Silva")) == "Sra. Silva"
  expect form(`{title} {given} {family}`, maria("da Silva")) == "Sra. da Silva"
  expect form(`{title} {given} {family:letter}.`, maria("da Silva")) == "Sra. da S."
}

test "a part that's recorded on its own is a name, even if it's listed as a particle" {
  van = Person { title: "Mr.", given: "Van", family: ["Nguyen"] }
  expect form(`{title} {given}`, van) == "Mr. Van"
  expect form(`{title} {given}`, Person { ..van, given: "Vance", preferred: "Van" }) == "Mr. Van"
}

// What's typed beside a family name, and whether each list of particles has it.
table Rest  | text: Str      | is_dutch: Bool | is_stated: Bool {
  da        | "da"           | true           | false
  van_der   | "VAN\u{a0}der" | true           | true
  al        | "al‑"          | true           | true
  t         | "’t"           | true           | false
  von       | "von"          | false          | true
  two       | "de da"        | false          | false
  with_name | "Mia da"       | false          | false
}

test "a pattern gives way to a split name just when it would show a bare particle" (
  rest: Rest,
  slots: FamilySlots,
  has_own_list: Bool,
) {
  person = Person {
    ..maria(each("{rest.text} Silva", "Silva {rest.text}")),
    family: each(["Silva"], ["d'Silva"], ["van der Berg", "Silva"]),
    particles: if has_own_list { ["von", "van der", "al-", "d'"] } else { none },
  }

  // The pattern shows a family name to this person just if it does to one with an ordinary rest.
  pattern = `{title} {given}` + source(slots)
  mia = form(pattern, Person { ..person, preferred: "Mia Silva" })
  is_particle = if has_own_list { rest.is_stated } else { rest.is_dutch }
  if is_particle and not mia.trim_prefix("Sra.").chars.any(c => c is 'S' | 'B') {
    expect form(pattern, person) == person.preferred
    expect Locale(dutch_with(pattern)).sort_parts(Name(person)) == [person.preferred]
  } else {
    expect form(pattern, person) == mia.replace("Mia", rest.text)
  }
}

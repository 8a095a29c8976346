import ./particles { Particles }
import ./person { Person }

const no_particles = Particles([])

fn jose() -> Name {
  Name(Person {
    title: "Prof.",
    given: "José",
    middle: "Maria",
    family: ["Dias", "dos Santos", "Silva"],
    suffix: "Filho",
  })
}

fn resolved(name: Name) -> Resolved { Resolved(name, no_particles) }

fn formatted(source: Str, name: Name) -> Text {
  Pattern.parse(source).format(resolved(name), Spelling {})
}

test "each field shows its part" {
  expect formatted(`{title} {given} { middle } {family} {suffix}`, jose())
    == "Prof. José Maria Dias dos Santos Silva Filho"

  expect formatted(`{first_family}/{later_family}`, jose()) == "Dias/dos Santos Silva"
  expect formatted(`{last_family}, {given} {earlier_family}`, jose())
    == "Silva, José Dias dos Santos"
}

test "a lone family name is both the first and the last" {
  ada = Name(Person { given: "Ada", family: ["King"] })
  expect formatted(`{first_family} y {later_family}`, ada) == "King"
  expect formatted(`{last_family}, {given} {earlier_family}`, ada) == "King, Ada"
}

test "modifiers shorten a part and change its case" {
  expect formatted(`{given:initials} {middle:initials}. {family:initials}`, jose())
    == "J. M. D. d. S. S."
  expect formatted(`{given:letter:lower}{last_family:upper}`, jose()) == "jSILVA"
  expect formatted(`{given} {later_family:upper:letter}.`, jose()) == "José D."
  expect formatted(`{given} {middle:letter}. {family:initials}`, Name(Person { given: "Ada" }))
    == "Ada"
}

fn dutch_name(family: [Str]) -> Name {
  Name(Person {
    given: "Anna",
    family: family.map(part => "{part}"),
    particles: ["van", "van der", "de", "al-"],
  })
}

test "each family field has a core and a particle, which are its first name's" {
  name = dutch_name(["de Vries", "van  Gogh", "al-Sayed"])
  (field, expected) = each(
    ("family", "Vries van  Gogh al-Sayed/de"),
    ("first_family", "Vries/de"),
    ("later_family", "Gogh al-Sayed/van"),
    ("last_family", "Sayed/al-"),
    ("earlier_family", "Vries van  Gogh/de"),
  )

  expect formatted("\{{field}:core}/\{{field}:particle}", name) == expected
}

test "a particle is absent if the field's first name has none, or it has no names" {
  expect formatted(`{family:core} ({family:particle})`, dutch_name(["Smit", "de Vries"]))
    == "Smit de Vries"
  expect formatted(`{given}, {earlier_family:particle} {earlier_family:core}`, dutch_name([
    "de Vries",
  ])) == "Anna"
}

test "a core or a particle is taken before the other modifiers" {
  (field, expected) = each(
    ("family:letter", "B"),
    ("family:letter:core", "B"),
    ("family:letter:particle", "v"),
    ("family:initials", "v. d. B."),
    ("family:initials:core", "B."),
    ("family:particle:initials", "v. d."),
    ("family:capital:particle", "Van der"),
    ("family:upper:core", "BERG"),
  )

  expect formatted("\{given} \{{field}}", dutch_name(["van der Berg"])) == "Anna {expected}"
}

test "spaces between a particle and its core give way to the person's own" {
  source = each(
    `{family:particle} {family:core}`,
    "\{family:particle} \u{3000}\{last_family:core}",
    `{first_family:particle} {middle} ({suffix}) y {title} {family:core}`,
  )

  family = each("al-Sayed", "al- Sayed", "van\u{a0}Gogh", "van der  Berg", "King")
  expect formatted(source, dutch_name([family])) == family
}

test "a particle is joined to its core's letter, initials or capitals too" {
  (source, expected) = each(
    (`{family:particle} {family:letter}.`, "al-S."),
    (`{family:particle} {family:core:initials}`, "al-S."),
    (`{given} ({family:particle:capital} {family:core:upper})`, "Anna (Al-SAYED)"),
  )

  expect formatted(source, dutch_name(["al-Sayed"])) == expected
}

test "anything else between a particle and a field stays as the pattern has it" {
  (source, expected) = each(
    (`{family:particle}, {family:core}`, "al-, Sayed van Gogh"),
    (`{family:particle}* {family:core}`, "al-* Sayed van Gogh"),
    (`{family:particle} *{family:core}`, "al- *Sayed van Gogh"),
    (`{family:particle} y {family:core}`, "al- y Sayed van Gogh"),
    (`{family:particle} ({family:core})`, "al- (Sayed van Gogh)"),
    (`({family:particle}) {family:core}`, "(al-) Sayed van Gogh"),
    (`{family:particle} {given} {family:core}`, "al- Anna Sayed van Gogh"),
    (`{family:particle} {last_family:core}`, "al- Gogh"),
    (`{family:particle} {first_family}`, "al- al-Sayed"),
    (`{family:particle:letter} {first_family:core}`, "a Sayed"),
    (`{last_family:particle}{last_family:core}`, "vanGogh"),
  )

  expect formatted(source, dutch_name(["al-Sayed", "van Gogh"])) == expected
}

test "a core or a particle is refused beside another, or on another field" {
  last = each("core", "particle")
  field = each("title", "given", "middle", "suffix", "family:core", "family:letter:particle")
  source = "\{{field}:{last}} \{family}"
  expect Pattern.parse(source) fails PatternError { pattern: source, problem: :bad_modifier(last) }
}

test "a first capital can go on any field, and comes after the other modifiers" {
  bell = Name(Person { title: "dr.", given: "bell jo", family: ["'t Hooft"] })
  expect formatted(`{title:capital} {given:capital} {middle:capital} {family:capital}`, bell)
    == "Dr. Bell jo 't Hooft"
  expect formatted(`{given:capital:initials} {family:capital:letter}`, bell) == "B. j. T"
}

test "a first capital is refused beside another change of case" {
  (first, second) = each(("capital", "upper"), ("lower", "capital"), ("capital", "capital"))
  source = "\{family:{first}:{second}}"
  expect Pattern.parse(source) fails PatternError {
    pattern: source,
    problem: :bad_modifier(second),
  }
}

test "initials alone only name someone in a monogram" {
  siti = Name(Person { given: "Siti", middle: "Aminah" })
  expect not Pattern.parse(`{given:initials} {family}`).can_name(resolved(siti))
  expect Pattern.parse(`{given:letter}{middle:letter}{family:letter}`).can_name(resolved(siti))
}

test "a pattern that can't be meant is refused" {
  expect Pattern.parse(`{given:tiny}`) fails PatternError { problem: :bad_modifier("tiny"), .. }
  expect Pattern.parse(`{given:upper:lower}`) fails PatternError {
    problem: :bad_modifier("lower"),
    ..,
  }

  expect Pattern.parse(`{surname}`) fails PatternError { problem: :unknown_field("surname"), .. }
  expect Pattern.parse(`{}`) fails PatternError { problem: :unknown_field(""), .. }
  expect Pattern.parse(each("", "given", `{title} {suffix}`)) fails PatternError {
    problem: :shows_no_name,
    ..,
  }
}

test "the first complete pattern is chosen, or else the last that can name the person" {
  patterns = [`{title} {family}`, `{given} {family} {suffix}`, `{title} {middle}`].map(
    source => Pattern.parse(source)
  )

  expect choose(patterns, resolved(jose()), _ => true) == 0
  expect choose(patterns, resolved(jose()), pattern => pattern.slots.size == 3) == 1
  expect choose(patterns, resolved(Name(Person { given: "Ada", family: ["King"] })), _ => true) == 1
  expect choose(patterns[..1], resolved(Name(Person { title: "Dr.", given: "Ada" })), _ => true)
    is none
}

test "the punctuation in README.md is dropped as it says" {
  ada = Name(Person { given: "Ada", family: ["King"] })
  expect formatted(`{given} {middle:letter}. {family}`, ada) == "Ada King"
  expect formatted(`{family}, {middle} {given}`, ada) == "King, Ada"
  expect formatted(`{given} ({middle}) {family}`, ada) == "Ada King"
  expect formatted(`{family} {given} {middle}様`, ada) == "King Ada様"
}

test "a period between two fields is only shown between two parts, and is never doubled" {
  (person, expected) = each(
    (Person { given: "Siti", middle: "Aminah" }, "Siti.Aminah"),
    (Person { given: "Ada", family: ["King"] }, "Ada.King"),
    (Person { given: "J.R.", family: ["King"] }, "J.R.King"),
  )

  expect formatted(`{given}.{middle}.{family}`, Name(person)) == expected
}

test "a period after a letter or initials stays with them" {
  siti = Name(Person { given: "Siti", middle: "Aminah" })
  expect formatted(`{given:letter}.{family:letter}`, siti) == "S."
  expect formatted(`{given: upper : letter }.{family}`, siti) == "S."
  expect formatted(`{given:letter}.{title}.{middle}`, siti) == "S.Aminah"
  expect Pattern.parse(`{given:initials}.{family}`)
      .format(resolved(siti), Spelling { initial_mark: "" })
    == "S."
}

// Some fields, and what they show of J.R. King, who has no middle name.
table Sample      | source: Str         | shown: Str | is_short: Bool {
  plain           | `{family}`          | "King"     | false
  capitals        | `{family:upper}`    | "KING"     | false
  with_period     | `{given}`           | "J.R."     | false
  letter          | `{family:letter}`   | "K"        | true
  initials        | `{family:initials}` | "K."       | true
  absent          | `{middle}`          | ""         | false
  absent_initials | `{middle:initials}` | ""         | true
}

type Samples = List<Sample> where it.size <= 54  // With one more, these fit in 1,000 bytes.

test "fields that periods join have one between each two, and after an initial" (
  earlier: Samples,
  last: Sample,
) {
  samples = earlier + [last]
  var expected = ""
  for at, sample in samples {
    later = samples[at + 1..]
    has_period = later.any(next => next.shown != "") or (sample.is_short and later.size > 0)
    expected.add(sample.shown)
    if has_period and sample.shown != "" and not expected.ends_with(".") { expected.add(".") }
  }

  king = Name(Person { given: "J.R.", family: ["King"] })
  expect formatted(samples.map(sample => sample.source).join("."), king) == expected
}

test "angle brackets around fields stay in a pair, and others are plain marks" {
  ada = Name(Person { given: "Ada", family: ["King"] })
  expect formatted(`{given} <{family} {suffix}>`, ada) == "Ada <King>"
  expect formatted(`{given} <{middle} {family}>`, ada) == "Ada <King>"
  expect formatted(`{given} <{middle} {suffix}> {family}`, ada) == "Ada King"
  expect formatted(`{family}<<{given}`, ada) == "King<<Ada"
}

// Particles, through the public calls.
import names { Conventions, Locale, Name, PatternError, Person, ShortForm, Spelling }
import ./samples { dutch, forms, named }

fn sorted(name: Name) -> Text { Locale(dutch()).format(name, :sorted) }

fn short_forms(conventions: Conventions, group: [Name]) -> List<Text> {
  forms = Locale(conventions).short_forms(group)
  expect forms.all(form => form is :distinct(_))
  forms.map(form => copy form.text())
}

fn vincent() -> Person { Person { given: "Vincent", family: ["van Gogh"] } }

test "someone is filed under their core, and a title gives their particle a capital" {
  expect forms(dutch(), vincent()) == ["Vincent van Gogh", "Vincent", "Gogh, Vincent van"]
  expect Locale(dutch()).sort_parts(Name(vincent())) == ["Gogh", "Vincent"]
  expect forms(dutch(), Person { ..vincent(), title: "Dhr." })[0] == "Dhr. Van Gogh"

  gerard = Person { title: "Dhr.", given: "Gerard", family: ["'t Hooft"] }
  expect forms(dutch(), gerard)[0] == "Dhr. 't Hooft"
}

test "a particle is shown as it was written" {
  expect sorted(named("Anna", "van der Berg")) == "Berg, Anna van der"
  expect sorted(named("Omar", "al-Sayed")) == "Sayed, Omar al-"
  expect sorted(named("Jean", "d’Alembert")) == "Alembert, Jean d’"
  expect sorted(named("ELS", "DE VRIES")) == "VRIES, ELS DE"
  expect sorted(named("Ada", "King")) == "King, Ada"
}

test "particles are never guessed" {
  expect forms(Conventions { ..dutch(), particles: [] }, vincent())[2] == "van Gogh, Vincent"
  expect sorted(named("Anna", "Devries")) == "Devries, Anna"
  expect sorted(named("Rahul", "De")) == "De, Rahul"
  expect sorted(named("Els", "Dé Vries")) == "Dé Vries, Els"
  expect sorted(named("Van", "Morrison")) == "Morrison, Van"
  expect sorted(named("Anna", "van der")) == "der, Anna van"
}

test "a single name stays whole" {
  particles: List<Text>? = each(none, ["al-"])
  biruni = Person { family: ["al-Biruni"], preferred: each("", "al-Biruni"), particles }
  expect forms(dutch(), biruni).all(form => form == "al-Biruni")
  expect Locale(dutch()).sort_parts(Name(biruni)) == ["al-Biruni"]
  expect short_forms(dutch(), [Name(biruni)]) == ["al-Biruni"]
}

test "a stated list replaces the locale's" {
  group = [
    Name(vincent()),
    named("Bas", "Berg"),
    named("Anna", "van der Berg"),
    Name(Person { given: "Dick", family: ["Van Dyke"], particles: [] }),
    named("Anna", "Berg"),
    named("Els", "de Vries"),
    Name(Person { given: "Otto", family: ["von Habsburg"], particles: ["von"] }),
  ]

  expect Locale(dutch()).sort_order(group).map(who => sorted(group[who])) == [
    "Berg, Anna",
    "Berg, Anna van der",
    "Berg, Bas",
    "Gogh, Vincent van",
    "Habsburg, Otto von",
    "Van Dyke, Dick",
    "Vries, Els de",
  ]

  expect sorted(named("Dick", "Van Dyke")) == "Dyke, Dick Van"
  expect sorted(Name(Person { ..vincent(), particles: ["von"] })) == "van Gogh, Vincent"
}

test "family names that a preferred one joins have that name's particle, by either list" {
  particles: List<Text>? = each(none, ["van"])
  vince = Person { family: ["VAN", "GOGH"], preferred: "Vince van Gogh", particles }
  expect sorted(Name(vince)) == "Gogh, Vince van"
}

test "a short form has the core's letter" {
  group = ["van Gogh", "van Dijk", "de Vries", "Green"].map(family => named("Vincent", family))
  var conventions = dutch()
  expect short_forms(conventions, group)
    == ["Vincent van Gogh", "Vincent D.", "Vincent V.", "Vincent Green"]

  conventions.given_first.short[1] = `{given} {family:particle} {family:letter}.`
  expect short_forms(conventions, group)
    == ["Vincent van G.", "Vincent van D.", "Vincent de V.", "Vincent G."]
}

test "only the particle of a field's first family name counts" {
  anna = Person { given: "Anna", family: ["de Vries", "van der Berg"] }
  expect sorted(Name(anna)) == "Vries van der Berg, Anna de"

  var conventions = dutch()
  conventions.given_first.sorted = [
    `{last_family:core}, {given} {earlier_family} {last_family:particle}`,
  ]
  expect forms(conventions, anna)[2] == "Berg, Anna de Vries van der"
  expect Locale(conventions).sort_parts(Name(anna)) == ["Berg", "Anna", "de Vries"]
}

test "a particle is joined to its core as it was written, and still isn't a sort part" {
  var conventions = dutch()
  conventions.given_first.short[1] = `{given} {family:particle} {family:letter}.`
  conventions.given_first.sorted = [`{family:particle} {family:core}, {given}`]
  group = [named("Omar", "al-Sayed"), named("Omar", "al-Hakim")]
  expect short_forms(conventions, group) == ["Omar al-S.", "Omar al-H."]
  expect Locale(conventions).format(group[0], :sorted) == "al-Sayed, Omar"
  expect Locale(conventions).sort_parts(group[0]) == ["Sayed", "Omar"]
}

test "a particle counts as a part in choosing a pattern, but doesn't name anyone" {
  var conventions = dutch()
  conventions.given_first.formal = [`{given} ({family:particle})`, `{given}!`]
  expect forms(conventions, vincent())[0] == "Vincent (van)"
  expect forms(conventions, Person { given: "Ada", family: ["King"] })[0] == "Ada!"
  expect forms(conventions, Person { family: ["de Vries", "Smit"] })[0] == "de Vries Smit"
}

test "a greeting by the core never takes the particle from a preferred name" {
  var conventions = dutch()
  conventions.given_first.informal = [`{family:core}`]
  expect forms(conventions, vincent())[1] == "Gogh"

  anna = Person { given: "Anna", family: ["de Vries", "Smit"] }
  (preferred, greeting) =
    each(("de Vries", "de Vries"), ("de Vries Smit", "de Vries Smit"), ("Smit", "Vries Smit"))
  expect forms(conventions, Person { ..anna, preferred })[1] == greeting
}

test "a step that leaves out a preferred name's particle is skipped, unless it's an initial" {
  (preferred, step, longest) = each(
    ("Ans de Vries", `{given} {family:core}`, "Ans de Vries"),
    ("Ans de Vries", `{given} {family}`, "Ans de Vries Smit"),
    ("Ans Smit", `{given} {family:core}`, "Ans Vries Smit"),
    ("de Vries", `{family:core}`, "de Vries"),
    ("de Vries", `{family:letter}`, "V"),
  )

  var conventions = dutch()
  conventions.given_first.short = [`{given}`, step]
  anna = Name(Person { given: "Anna", family: ["de Vries", "Smit"], preferred })
  expect Locale(conventions).short_forms([anna, anna])[0] == ShortForm.ambiguous(longest, 0)
}

test "initials keep the particle unless they're the core's, and a capital can be Turkish" {
  var conventions = Conventions { ..dutch(), spelling: Spelling { has_dotted_i: true } }
  conventions.given_first.formal = [`{family:initials}`]
  conventions.given_first.informal = [`{family:core:initials}`]
  conventions.given_first.sorted = [`{family:capital}`]
  expect forms(conventions, vincent())[..2] == ["v. G.", "G."]
  expect forms(conventions, Person { given: "Ali", family: ["ibn Sina"] })[2] == "İbn Sina"
}

test "a pattern that misuses a core or a particle is refused" {
  var conventions = dutch()
  pattern = each(
    `{given:core}`,
    `{family:core:particle}`,
    `{family:capital:upper}`,
    `{title} {family:particle}`,
    `{family:core} {given} {family:particle}`,
  )

  conventions.given_first.formal = [pattern]
  expect Locale(conventions) fails PatternError { pattern, .. }
}

test "a particle doesn't count for order" {
  var conventions = dutch()
  conventions.family_first.formal = [`{family:core} {given} {family:particle}`]
  expect forms(conventions, Person { ..vincent(), order: :family_first })[0] == "Gogh Vincent van"
}

test "a preferred name matches a family name with or without its particle" {
  maria = Person { given: "Maria", family: ["da Silva"], particles: each(none, ["da"]) }
  (preferred, expected) = each(
    ("Mia Silva", ["Mia Silva", "Mia Silva", "Silva, Mia"]),
    ("Mia da Silva", ["Mia da Silva", "Mia da Silva", "Silva, Mia da"]),
    ("Silva", ["Silva", "Silva", "Silva"]),
    ("SILVA Mia", ["Mia SILVA", "SILVA Mia", "SILVA, Mia"]),
    ("Mia DA SILVA", ["Mia DA SILVA", "Mia DA SILVA", "SILVA, Mia DA"]),
  )

  mia = Person { ..maria, preferred }
  expect forms(dutch(), mia) == expected.map(form => "{form}")
  expect short_forms(dutch(), [Name(mia)]) == [preferred]
  expect Locale(dutch()).sort_parts(Name(mia))[0].lower_ascii() == "silva"
}

test "it only matches without a particle that's listed" {
  mia = Person { given: "Maria", family: ["da Silva"], preferred: "Mia Silva" }
  expect forms(Conventions { ..dutch(), particles: [] }, mia)[0] == "Mia Silva da Silva"
  expect forms(dutch(), Person { ..mia, particles: [] })[0] == "Mia Silva da Silva"
}

test "a preferred name that has a core in it is left whole where any other would be" {
  (given, middle, preferred, formal) = each(
    ("Maria", "Silva", "Maria Silva", "Maria Silva da Silva"),
    ("Maria Silva", "", "Maria Silva", "Maria Silva da Silva"),
    ("Silva", "", "Silva", "Silva da Silva"),
    ("Maria", "", "~ Silva", "~ Silva da Silva"),
    ("Maria", "", "~ da Silva", "~ da Silva da Silva"),
  )

  expect forms(dutch(), Person { given, middle, family: ["da Silva"], preferred })[0] == formal
}

test "cores are tried in the same order as whole names" {
  (family, preferred, expected) = each(
    ("da Silva|Santos", "Silva Santos", "Silva/Santos"),
    ("da Silva|Santos", "Mia Silva Santos", "Mia/Silva/Santos"),
    ("da Silva|Santos", "Mia SILVA SANTOS", "Mia/SILVA SANTOS"),
    ("da Silva|Santos", "Silva Santos Mia Santos", "Mia Santos/Silva/Santos"),
    ("Costa|da Silva", "COSTA Mia Silva", "COSTA Mia/Costa/Silva"),
    ("Costa|da Silva", "Ana Costa Silva", "Ana Costa/Costa/Silva"),
    ("Cruz|de la Cruz", "Ana la Cruz", "Ana/Cruz/la Cruz"),
    ("da Silva|Silva", "Mia Silva", "Mia/da Silva/Silva"),
    ("de SÁ|da Sá", "Mia Sá", "Mia/de SÁ/Sá"),
  )

  var conventions = dutch()
  conventions.given_first.formal = [`{given}/{first_family}/{later_family}`]
  person = Person { given: "Maria", family: family.split('|').map(part => "{part}"), preferred }
  expect forms(conventions, person)[0] == expected
}

test "a name that matched without its particle doesn't get another" {
  ana = Person { given: "Ana María", family: ["de la Cruz"], particles: ["de", "la"] }
  expect sorted(Name(Person { ..ana, preferred: "Ana la Cruz" })) == "la Cruz, Ana"

  anna = Person { given: "Anna", family: ["van de Berg"] }
  expect sorted(Name(anna)) == "de Berg, Anna van"

  an = Name(Person { ..anna, preferred: "An de Berg" })
  expect sorted(an) == "de Berg, An"
  expect Locale(dutch()).sort_parts(an) == ["de Berg", "An"]
}

test "someone with only a family name may prefer its core" {
  biruni = Person { family: ["al-Biruni"], preferred: "Biruni" }
  expect forms(dutch(), biruni).all(form => form == "Biruni")
}

import names { Conventions, Locale, Name, Person }
import ./samples { english, japanese, named }

// The group is listed in the order that's expected, and has to get back to it from the reverse.
fn expect_order(conventions: Conventions, group: [Name]) {
  locale = Locale(conventions)
  backward = group.reversed()
  expect locale.sort_order(backward).map(who => locale.format(backward[who], :sorted))
    == group.map(name => locale.format(name, :sorted))
}

test "case, accents and punctuation don't move a name" {
  families = [
    "Ábel", "adams", "Baker", "Łukasz", "Lund", "Oates", "ʻOhana", "O’Neil", "Østby", "Owen",
  ]
  expect_order(english(), families.map(family => named("Ann", family)))
}

test "another way to type an apostrophe doesn't move a name" {
  families = ["ʿAbbas", "Baker", "Maʾmun", "Mazur", "Oates", "O\u{b4}Neil", "Owen"]
  expect_order(english(), families.map(family => named("Ann", family)))
}

test "a family name is compared before any given name" {
  expect_order(english(), [
    named("Zoe", "García"),
    named("Luz", "García-Lorca"),
    named("Ana", "García Márquez"),
    named("Al", "Garcias"),
  ])
}

test "a second family name doesn't put someone in the middle of another family" {
  var conventions = english()
  conventions.given_first.sorted = [`{first_family} y {later_family}, {given}`]
  expect_order(conventions, [
    named("Ana", "García"),
    named("Zoe", "García"),
    Name(Person { given: "Ana", family: ["García", "Márquez"] }),
  ])
}

test "single and family-first names are filed among the rest" {
  mao = Name(Person { given: "Bo", family: ["Mao"], order: :family_first })
  expect_order(english(), [
    named("Cher", ""),
    named("", "Mao"),
    named("Al", "Mao"),
    mao,
    named("Cy", "Mao"),
  ])
}

test "a title doesn't move a name, and a suffix or an accent only breaks a tie" {
  var conventions = english()
  conventions.given_first.sorted = [`{title} {given} {family} {suffix}`]
  jon = Person { given: "Jon", family: ["Stone"] }
  expect_order(conventions, [
    Name(Person { title: "Sir", given: "Al", family: ["Young"] }),
    Name(jon),
    Name(Person { ..jon, suffix: "Jr." }),
    named("Jón", "Stone"),
    named("Jon", "Tate"),
  ])
}

test "someone whose title picks another pattern is filed as that pattern shows them" {
  var conventions = english()
  conventions.given_first.sorted = [`{title} {given} {family}`, `{family}, {given}`]
  al = Person { given: "Al", family: ["Young"] }
  expect_order(conventions, [Name(Person { ..al, title: "Sir" }), named("Jon", "Stone"), Name(al)])
}

test "equal names keep their order" {
  group = [named("Sam", "Smith"), named("Ada", "King"), named("Sam", "Smith")]
  expect Locale(english()).sort_order(group) == [1, 0, 2]
  expect Locale(english()).sort_order([]) == []
}

test "the parts to sort by are as they're shown" {
  paul = Name(Person { given: "James", family: ["McCartney"], suffix: "CH", preferred: "Paul" })
  expect Locale(english()).sort_parts(paul) == ["McCartney", "Paul"]
  expect Locale(english()).sort_parts(named("Björk", "")) == ["Björk"]
}

test "a stated order picks the patterns that someone is filed by" {
  an = Person { given: "An", middle: "Văn", family: ["Lê"] }
  expect Locale(english()).sort_parts(Name(an)) == ["Lê", "An", "Văn"]
  expect Locale(english()).sort_parts(Name(Person { ..an, order: :family_first }))
    == ["Lê", "Văn", "An"]

  expect Locale(japanese()).sort_parts(Name(an)) == ["Lê", "An"]
  expect Locale(japanese()).sort_parts(Name(Person { ..an, order: :given_first }))
    == ["Lê", "An", "Văn"]

  expect_order(english(), [named("Bo", "Lê"), Name(Person { ..an, order: :family_first })])
}

test "a single name is filed whole, whatever the pattern" {
  var conventions = english()
  conventions.given_first.sorted = [each(`{family:upper} {given:lower}`, `{given:letter}`)]
  name = each(named("Björk", ""), named("", "Björk"))
  expect Locale(conventions).sort_parts(name) == ["Björk"]
}

// Short forms for a group whose members had some before.
import names { Conventions, Locale, Name, Person, ShortForm, Spelling }
import ./samples { distinct, dutch, named, readme }

fn sams(families: [Str]) -> List<Name> { families.map(family => named("Sam", family)) }

fn forms_of(group: [Name], earlier: [Text]) -> List<ShortForm> {
  Locale(readme()).short_forms(group, earlier)
}

test "it's the newcomer who takes a longer form" {
  group = [named("Sam", "Stone"), named("Ada", "King"), named("Sam", "Green")]
  expect forms_of(group, ["Sam", "Ada"]) == distinct(["Sam", "Ada", "Sam G."])
  expect forms_of(group, []) == distinct(["Sam S.", "Ada", "Sam G."])
}

test "a member hasn't needed the forms after the one that they keep" {
  expect forms_of([named("Sam", "Stone"), named("SAM", "SMITH")], ["Sam"])
    == distinct(["Sam", "SAM S."])
  expect forms_of(sams(["Stone", "Smith", "Shaw"]), ["Sam"])
    == distinct(["Sam", "Sam Smith", "Sam Shaw"])
}

test "a longer form is kept, and the ones before it aren't free" {
  expect forms_of(sams(["Stone"]), ["Sam S."]) == distinct(["Sam S."])
  expect forms_of(sams(["Stone", "Green"]), ["Sam S."]) == distinct(["Sam S.", "Sam G."])
  expect forms_of(sams(["Stone", "Smith"]), ["Sam S."]) == distinct(["Sam S.", "Sam Smith"])
}

test "an entry only counts if it's exactly one of today's forms" {
  expect forms_of([named("Sam", "Hill"), named("Ada", "King")], ["Sam S.", "ADA K."])
    == distinct(["Sam", "Ada"])

  bob = Name(Person { given: "Robert", family: ["Hall"], preferred: "Bob" })
  expect forms_of([bob, named("Bob", "King")], ["Robert", "Bob"]) == distinct(["Bob H.", "Bob"])
  expect forms_of([named("José", "Ruiz")], [each("José R. ", "Jose\u{301} R.")])
    == distinct(["José"])
}

test "newcomers who can't be told apart are reported" {
  expect forms_of(sams(["Stone", "Green", "Green"]), ["Sam"])
    == [:distinct("Sam"), :ambiguous("Sam Green", 1), :ambiguous("Sam Green", 1)]
}

test "two people with the same full name aren't reported if one keeps a form" {
  expect Locale(dutch()).short_forms(sams(["Stone", "Stone"]), ["Sam"])
    == distinct(["Sam", "Sam S."])
}

test "forms are kept in a stated order, and with particles" {
  weis = ["Li", "Zhang"].map(family => Name(Person {
    given: "Wei",
    family: [family],
    order: :family_first,
  }))

  expect forms_of(weis, ["Wei"]) == distinct(["Wei", "Zhang Wei"])

  vincents = [named("Vincent", "van Gogh"), named("Vincent", "Green")]
  expect Locale(dutch()).short_forms(vincents, ["Vincent G."])
    == distinct(["Vincent G.", "Vincent Green"])
}

test "a missing or empty entry is a newcomer's, and extra ones are ignored" {
  group = sams(["Stone", "Green"])
  expect forms_of(group, ["Sam"]) == distinct(["Sam", "Sam G."])
  expect forms_of(group, ["", "Sam", "Ada"]) == distinct(["Sam S.", "Sam"])
  expect forms_of([], ["Sam"]) == []
  expect forms_of([], ["", "Sam", "Ada"]) == []
}

test "a form that several steps give is kept at the first of them" {
  var conventions = readme()
  conventions.given_first.short = [`{given}`, `{given} {family:letter}.`, `{given} {middle}`]
  if each(false, true) { conventions.given_first.short.push(`{given} {family}`) }
  expect Locale(conventions).short_forms(sams(["Stone", "Smith"]), ["Sam"])
    == distinct(["Sam", "Sam S."])
}

test "a newcomer passes a kept form by the locale's own capitals" {
  turkish = Locale(Conventions { ..readme(), spelling: Spelling { has_dotted_i: true } })
  expect turkish.short_forms([named("Işık", "Kaya"), named("IŞIK", "DEMİR")], ["Işık"])
    == distinct(["Işık", "IŞIK D."])
}

// In the rest, keeping every form would have someone reported. See rule 7 in NOTES.md.
test "two members who had the same form both grow, around those who keep theirs" {
  expect forms_of(sams(["Stone", "Green"]), ["Sam", "Sam"]) == distinct(["Sam S.", "Sam G."])
  expect forms_of(sams(["Stone", "Green", "Smith"]), ["Sam", "Sam", "Sam S."])
    == distinct(["Sam Stone", "Sam G.", "Sam S."])
}

test "a kept form grows if a newcomer ends there" {
  expect forms_of(sams(["Stone", ""]), ["Sam"]) == distinct(["Sam S.", "Sam"])
  expect forms_of(sams(["Stone", ""]), ["Sam S."]) == distinct(["Sam S.", "Sam"])

  lee = Name(Person { given: "Sam", middle: "Lee", family: ["Stone"] })
  expect forms_of([lee, named("Sam", "Stone")], ["Sam Stone"])
    == distinct(["Sam Lee Stone", "Sam Stone"])
}

test "a kept form that can't grow is reported" {
  expect forms_of(sams(["Stone", "Stone"]), ["Sam Stone", each("", "Sam Stone")])
    == [:ambiguous("Sam Stone", 0), :ambiguous("Sam Stone", 0)]
}

test "a last form that's given back stays, even if an earlier step gives it too" {
  var conventions = readme()
  conventions.given_first.short = [`{given}`, `{family}`, `{given} {middle}`]
  locale = Locale(conventions)
  group = sams(["Stone", ""]) + [named("Ada", "Stone"), named("Ada", "King")]
  forms = locale.short_forms(group)
  expect forms == [:ambiguous("Sam", 0), :ambiguous("Sam", 0), :distinct("Ada"), :distinct("King")]
  expect locale.short_forms(group, ["Sam", "Sam", "Ada", "King"]) == forms
}

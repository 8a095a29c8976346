// Initials and capitals, through the public calls.
import names { Conventions, Locale, Name, Patterns, Person, Spelling }
import ./samples { dutch, dutch_with, english, forms, named, readme }

test "spelling and capitalization are kept" {
  (given, family) = each(("bell", "hooks"), ("Jose\u{301}", "McDONALD-o’Neil"), (`{x}`, "(y),"))
  expect Locale(english()).format(named(given, family), :formal) == "{given} {family}"
}

test "a pattern can ask for initials and capitals, which the locale spells" {
  var conventions = english()
  conventions.spelling = Spelling { initial_separator: "", has_dotted_i: true }
  conventions.given_first.formal = [`{given:initials} {family:upper}`]
  conventions.given_first.informal = [`{given:initials} {family}`]
  ali = Person { given: "Mehmet Ali", family: ["Çelik"] }
  expect forms(conventions, ali)[..2] == ["M.A. ÇELİK", "M.A. Çelik"]
  expect forms(conventions, Person { ..ali, preferred: "Ali" })[..2] == ["A. ÇELİK", "Ali"]
  expect forms(conventions, Person { family: ["Çelik"] })[0] == "Çelik"
}

test "capitals that a pattern asks for are Turkish in a Turkish locale" {
  var conventions = Conventions { ..readme(), spelling: Spelling { has_dotted_i: true } }
  conventions.given_first.informal = [`{given:upper}`]
  expect forms(conventions, Person { given: "Ali", family: ["Can"] })[1] == "ALİ"
}

test "every style, short form and sort part has the locale's spelling" {
  var conventions = english()
  conventions.spelling = Spelling { initial_mark: "·", initial_separator: "", has_dotted_i: true }
  all: List<Text> = [`{given:initials} {family:upper}`]
  conventions.given_first = Patterns { formal: all, informal: all, sorted: all, short: all }
  ali = Person { given: "Mehmet Ali", family: ["Çelik"] }
  expect forms(conventions, ali).all(form => form == "M·A· ÇELİK")
  expect Locale(conventions).short_forms([Name(ali)]) == [:distinct("M·A· ÇELİK")]
  expect Locale(conventions).sort_parts(Name(ali)) == ["M·A·", "ÇELİK"]

  conventions.given_first.informal = [`{given} {family:upper}`]
  expect forms(conventions, Person { ..ali, preferred: "Ali" })[1] == "Ali ÇELİK"
}

test "the raised ending of an abbreviation isn't an initial" {
  (given, formal) =
    each(("M.ª José", "M. J. Ruiz"), ("Mª José", "M. J. Ruiz"), ("Ant.º", "A. Ruiz"))
  ruiz = Person { given, family: ["Ruiz"] }
  expect forms(dutch_with(`{given:initials} {family}`), ruiz)[0] == formal
  expect forms(dutch_with(`{given} {family}`), ruiz)[0] == "{given} Ruiz"

  jose = Person { given: "José", middle: "M.ª", family: ["García"] }
  expect forms(dutch(), jose)[0] == "José M. García"
}

test "a small initial isn't a final sigma, though a whole name may end with one" {
  var conventions = dutch_with(`{given:initials:lower} {family:lower}`)
  conventions.spelling = Spelling { initial_separator: "" }
  kostas = Person { given: "Κώστας Σπύρος", family: ["ΠΑΠΠΑΣ"] }
  expect forms(conventions, kostas)[0] == "κ.σ. παππας"
}

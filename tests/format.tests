import names {
  Conventions, Locale, MissingPatterns, Name, NoName, Order, PatternError, Patterns, Person,
  Spelling, Style,
}
import ./samples { dutch, dutch_with, english, forms, japanese, named, readme }

test "each style has its own patterns" {
  king = Person { given: "Martin", middle: "Luther", family: ["King"], suffix: "Jr." }
  expect forms(english(), king) == ["Martin Luther King, Jr.", "Martin", "King, Martin Luther, Jr."]
  expect forms(english(), Person { ..king, title: "Dr." })[0] == "Dr. King"
  expect forms(english(), Person { given: "Gabriel", family: ["García", "Márquez"] })
    == ["Gabriel García Márquez", "Gabriel", "García Márquez, Gabriel"]
}

test "a stated order overrides the locale's" {
  mao = Person { given: "Zedong", family: ["Mao"], order: :family_first }
  expect forms(english(), mao) == ["Mao Zedong", "Zedong", "Mao Zedong"]

  ada = Person { given: "エイダ", family: ["キング"], order: :given_first }
  expect forms(japanese(), ada) == ["エイダ・キング様", "エイダさん", "キング、エイダ"]
  expect forms(japanese(), Person { given: "健", family: ["田中"] })
    == ["田中 健様", "田中さん", "田中 健"]
}

test "a preferred name is used in every style" {
  paul = Person { given: "James", middle: "Paul", family: ["McCartney"], preferred: "Paul" }
  expect forms(english(), paul) == ["Paul McCartney", "Paul", "McCartney, Paul"]
}

test "a preferred name is the greeting even where the locale greets by another" {
  ken = Person { given: "健一", family: ["田中"], preferred: "ケン" }
  expect forms(japanese(), ken) == ["田中 ケン様", "ケン", "田中 ケン"]

  gabo = Person { given: "Gabriel", family: ["García", "Márquez"], preferred: "García" }
  expect forms(english(), gabo) == ["García Márquez", "García", "García Márquez"]
}

test "a single name is shown alone" {
  person = each(
    Person { given: "Sukarno" },
    Person { family: ["Sukarno"], order: :family_first },
    Person { title: "Ir.", middle: "Sukarno", suffix: "Sr." },
    Person { given: "Kusno", family: ["."], preferred: "Sukarno" },
  )

  expect forms(each(english(), japanese()), person) == ["Sukarno", "Sukarno", "Sukarno"]
}

test "a placeholder for a title or a suffix brings no punctuation" {
  filler = each(" ", ".")
  ada = Person { title: filler, given: "Ada", family: ["King"], suffix: filler }
  expect forms(english(), ada) == ["Ada King", "Ada", "King, Ada"]
}

test "a pattern spells out a preferred name that's one of several family names" {
  var conventions = english()
  conventions.given_first.informal = [`{family}-san`]
  preferred = each("García", "Márquez")
  gabo = Person { given: "Gabriel", family: ["García", "Márquez"], preferred }
  expect forms(conventions, gabo)[1] == "García Márquez-san"
}

test "a preferred name that's all of the family names isn't doubled" {
  gabo = Person { given: "Gabriel", family: ["García", "Márquez"], preferred: "García Márquez" }
  expect forms(english(), gabo).all(form => form == "García Márquez")
}

test "someone whom no pattern can name gets all their names" {
  expect forms(english(), Person { family: ["García", "Márquez"] })[1] == "García Márquez"
  expect forms(japanese(), Person { given: "Siti", middle: "Aminah" })[1] == "Siti Aminah"
}

test "spelling and capitalization are kept" {
  (given, family) = each(("bell", "hooks"), ("Jose\u{301}", "McDONALD-o’Neil"), (`{x}`, "(y),"))
  expect Locale(english()).format(named(given, family), :formal) == "{given} {family}"
}

test "a pattern can ask for initials and capitals, which the locale spells" {
  var conventions = english()
  conventions.spelling = Spelling { initial_separator: "", has_dotted_i: true }
  conventions.given_first.formal = [`{given:initials} {family:upper}`]
  conventions.given_first.informal = [`{given:initials} {family}`]
  ali = Person { given: "Mehmet Ali", family: ["Çelik"] }
  expect forms(conventions, ali)[..2] == ["M.A. ÇELİK", "M.A. Çelik"]
  expect forms(conventions, Person { ..ali, preferred: "Ali" })[..2] == ["A. ÇELİK", "Ali"]
  expect forms(conventions, Person { family: ["Çelik"] })[0] == "Çelik"
}

test "capitals that a pattern asks for are Turkish in a Turkish locale" {
  var conventions = Conventions { ..readme(), spelling: Spelling { has_dotted_i: true } }
  conventions.given_first.informal = [`{given:upper}`]
  expect forms(conventions, Person { given: "Ali", family: ["Can"] })[1] == "ALİ"
}

test "every style, short form and sort part has the locale's spelling" {
  var conventions = english()
  conventions.spelling = Spelling { initial_mark: "·", initial_separator: "", has_dotted_i: true }
  all: List<Text> = [`{given:initials} {family:upper}`]
  conventions.given_first = Patterns { formal: all, informal: all, sorted: all, short: all }
  ali = Person { given: "Mehmet Ali", family: ["Çelik"] }
  expect forms(conventions, ali).all(form => form == "M·A· ÇELİK")
  expect Locale(conventions).short_forms([Name(ali)]) == [:distinct("M·A· ÇELİK")]
  expect Locale(conventions).sort_parts(Name(ali)) == ["M·A·", "ÇELİK"]

  conventions.given_first.informal = [`{given} {family:upper}`]
  expect forms(conventions, Person { ..ali, preferred: "Ali" })[1] == "Ali ÇELİK"
}

test "a locale can't override a stated order" {
  var conventions = english()
  conventions.family_first.informal.push(`{given} {last_family}`)
  expect Locale(conventions) fails PatternError {
    pattern: `{given} {last_family}`,
    problem: :wrong_order,
  }

  conventions = english()
  conventions.given_first.formal = [`{given} {family} ({middle})`]
  expect Locale(conventions) fails PatternError { problem: :wrong_order, .. }
}

test "a locale needs patterns for both orders" {
  var conventions = english()
  conventions.family_first.sorted = []
  expect Locale(conventions) fails MissingPatterns { order: :family_first, list: "sorted" }
}

test "each empty list is named, in words that say what to mend" {
  (order, list) = (each(Order.all), each("formal", "informal", "sorted", "short"))
  var conventions = english()
  edit patterns = if order is :given_first {
    conventions.given_first
  } else {
    conventions.family_first
  }

  match list {
    "formal" => patterns.formal = []
    "informal" => patterns.informal = []
    "sorted" => patterns.sorted = []
    else => patterns.short = []
  }

  expect refusal(conventions) == "{order.name}.{list} needs at least one pattern"
}

test "a refused pattern is quoted, with the reason" {
  (source, reason) = each(
    (`({given}`, "has an unmatched ("),
    (`{surname}`, `has the unknown field "surname"`),
    (`{given:tiny}`, `has the unknown or conflicting modifier "tiny"`),
    (`{title}`, "has no given, middle or family name"),
    (`{family} {given}`, "shows names in the opposite order to the one that it's listed for"),
  )

  var conventions = english()
  conventions.given_first.short.push(source)
  expect refusal(conventions) == "the pattern \"{source}\" {reason}"
}

test "a person with no name is told which parts count" {
  expect "{NoName {}}" == "a person needs a given, middle, family or preferred name"
}

fn refusal(conventions: Conventions) -> Text {
  _ = Locale(conventions) catch e { return "{e}" }
  "accepted"
}

test "a single name isn't doubled by preferring it in other capitals or another encoding" {
  (recorded, preferred) =
    each(("SUKARNO", "Sukarno"), ("José", "Jose\u{301}"), ("O'Neil", "O’Neil"), ("IŞIK", "Işık"))

  expect forms(english(), Person { family: [recorded], preferred }).all(form => form == preferred)
}

test "a preferred name respells the name that it reads the same as" {
  gabo = Person { given: "GABRIEL", middle: "José", family: ["GARCÍA", "MÁRQUEZ"] }
  (preferred, formal) = each(
    ("Gabriel", "Gabriel José GARCÍA MÁRQUEZ"),
    ("Márquez", "GARCÍA Márquez"),
    ("García Márquez", "García Márquez"),
    ("Marquez", "Marquez GARCÍA MÁRQUEZ"),
  )

  expect forms(english(), Person { ..gabo, preferred })[0] == formal
}

test "a family name that ends a preferred name is shown once" {
  family = each("Hall", "HALL")
  bob = Person { given: "Robert", middle: "James", family: [family], preferred: "Bob Hall" }
  expect forms(readme(), bob) == ["Bob Hall", "Bob Hall", "Hall, Bob"]
  expect Locale(readme()).sort_parts(Name(bob)) == ["Hall", "Bob"]
  expect forms(readme(), Person { ..bob, title: "Mr." })[0] == "Mr. Hall"
  expect forms(readme(), Person { ..bob, preferred: "Robert Hall" })[0] == "Robert Hall"
}

test "a preferred name can begin with the family name, or have just one of several" {
  wei = Person { given: "Wei", family: ["Li"], order: :family_first, preferred: "Li Wei" }
  expect forms(readme(), wei) == ["Li Wei", "Li Wei", "Li Wei"]

  gabo = Person { given: "Gabriel", family: ["García", "Márquez"], preferred: "Gabo García" }
  expect forms(readme(), gabo) == ["Gabo García Márquez", "Gabo García", "García Márquez, Gabo"]

  ken = Person { given: "健一", family: ["田中"], preferred: "田中\u{3000}ケン" }
  expect forms(japanese(), ken) == ["田中 ケン様", "田中\u{3000}ケン", "田中 ケン"]
}

test "all the family names are tried before one, then the end first, and then the longest" {
  (family, preferred, sorted) = each(
    ("García|Márquez", "García Márquez Gabo García", "García Márquez, Gabo García"),
    ("García|Márquez", "García Gabo Márquez", "García Márquez, García Gabo"),
    ("Lee", "Lee Ann Lee", "Lee, Lee Ann"),
    ("Cruz|de la Cruz", "Ana de la Cruz", "Cruz de la Cruz, Ana"),
  )

  person = Person { family: family.split('|').map(part => "{part}"), preferred }
  expect forms(readme(), person)[2] == sorted
}

test "a preferred name is kept whole unless it's a family name and another, with a space between" {
  preferred = each("Bob Marshall", "Bob Hall Jr.", "Bob-Hall", "Hall, Bob", "- Hall", "Hall ?")
  bob = Person { given: "Robert", middle: "James", family: ["Hall"], preferred }
  expect forms(readme(), bob)[..2] == ["{preferred} Hall", preferred]
}

test "a family name that's also a given or a middle name is still shown twice" {
  mary = each(Person { given: "Mary", middle: "Lee" }, Person { given: "Mary Lee" })
  expect forms(readme(), Person { ..mary, family: ["Lee"], preferred: "Mary Lee" })[..2]
    == ["Mary Lee Lee", "Mary Lee"]
}

test "a symbol that's typed for a missing family name isn't shown" {
  sukarno = Person { given: "Sukarno", family: [each("~", "～", "+", "ー", "ｰ", "^_^", "<ー>")] }
  expect forms(readme(), sukarno) == ["Sukarno", "Sukarno", "Sukarno"]
}

test "another symbol is a name, and a name keeps the symbols that are in it" {
  expect forms(readme(), Person { given: "Sukarno", family: ["★"] })[2] == "★, Sukarno"
  expect forms(readme(), Person { given: "マリー", family: ["Curie"] })[0] == "マリー Curie"
  expect forms(readme(), Person { given: "Ke$ha", middle: "+★", family: ["一"] })[0] == "Ke$ha + 一"
}

test "a preferred name isn't split into a family name and a placeholder" {
  bob = Person { given: "Robert", family: ["Hall"], preferred: "~ Hall" }
  expect forms(readme(), bob)[0] == "~ Hall Hall"
}

test "a pattern of more than 1,000 bytes is refused, with the limit" {
  var conventions = readme()
  conventions.given_first.formal = [`{given}` + "x".repeat(993)]
  expect refusal(conventions) == "accepted"

  source = `{given}` + each("x".repeat(994), "é".repeat(497), " ".repeat(994), "(".repeat(80_000))
  conventions.given_first.formal = [source]
  expect refusal(conventions) == "the pattern \"{source}\" is over the limit of 1,000 bytes"
}

test "the raised ending of an abbreviation isn't an initial" {
  (given, formal) =
    each(("M.ª José", "M. J. Ruiz"), ("Mª José", "M. J. Ruiz"), ("Ant.º", "A. Ruiz"))
  ruiz = Person { given, family: ["Ruiz"] }
  expect forms(dutch_with(`{given:initials} {family}`), ruiz)[0] == formal
  expect forms(dutch_with(`{given} {family}`), ruiz)[0] == "{given} Ruiz"

  jose = Person { given: "José", middle: "M.ª", family: ["García"] }
  expect forms(dutch(), jose)[0] == "José M. García"
}

test "a small initial isn't a final sigma, though a whole name may end with one" {
  var conventions = dutch_with(`{given:initials:lower} {family:lower}`)
  conventions.spelling = Spelling { initial_separator: "" }
  kostas = Person { given: "Κώστας Σπύρος", family: ["ΠΑΠΠΑΣ"] }
  expect forms(conventions, kostas)[0] == "κ.σ. παππας"
}

test "another script's comma goes with an absent part" {
  comma = each("፣", "､", "՝", "၊", "፤")
  conventions = dutch_with(`{given} {family}` + comma + ` {suffix}`)
  abebe = Person { given: "Abebe", family: ["Bikila"] }
  expect forms(conventions, abebe)[0] == "Abebe Bikila"
  expect forms(conventions, Person { ..abebe, suffix: "PhD" })[0] == "Abebe Bikila{comma} PhD"
}

test "another script's comma beats a space" {
  var conventions = dutch()
  conventions.given_first.sorted = [`{family}､{middle} {given}`]
  expect forms(conventions, Person { given: "Abebe", family: ["Bikila"] })[2] == "Bikila､Abebe"
}

test "a pair of tags stays while it holds something" {
  ada = Person { given: "Ada", family: ["King"] }
  siti = Person { given: "Siti", middle: "Aminah" }
  italic = dutch_with(`{given} <i>{middle}</i> {family}`)
  expect forms(italic, ada)[0] == "Ada King"
  expect forms(italic, siti)[0] == "Siti <i>Aminah</i>"

  span = dutch_with(`{given} {middle} <span class="family">{family}</span>`)
  expect forms(span, ada)[0] == `Ada <span class="family">King</span>`
  expect forms(span, siti)[0] == "Siti Aminah"
}

test "an absent part doesn't cut a tag that's beside it" {
  (pattern, formal) = each(
    (`<b>{title} {given} {family}, {suffix}</b>`, "<b>Ada King</b>"),
    (`<b>{given}</b> {middle} {family}`, "<b>Ada</b> King"),
    (`{given} <{family} {suffix}>`, "Ada <King>"),
  )

  expect forms(dutch_with(pattern), Person { given: "Ada", family: ["King"] })[0] == formal
}

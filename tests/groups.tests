import names { Conventions, Locale, Name, Order, Person, Spelling }
import ./samples { distinct, dutch, english, japanese, named, readme }

test "each form grows only as far as it has to" {
  group = [
    named("Sam", "Smith"),
    named("Ada", "King"),
    named("Sam", "Jones"),
    named("Sam", "Stone"),
  ]
  expect Locale(english()).short_forms(group)
    == distinct(["Sam Smith", "Ada", "Sam J.", "Sam Stone"])
  expect Locale(english()).short_forms([]) == []
}

test "a middle name or a suffix is the last resort" {
  smith = Person { given: "Sam", family: ["Smith"] }
  group = [smith, Person { ..smith, middle: "Lee" }, Person { ..smith, suffix: "Jr." }]
  expect Locale(english()).short_forms(group.map(person => Name(person)))
    == distinct(["Sam Smith", "Sam Lee Smith", "Sam Smith, Jr."])
}

test "the last step in README.md tells people apart by their middle names" {
  (order, expected) = each(
    (Order.given_first, ["Siti Aminah", "Siti Nur"]),
    (Order.family_first, ["Aminah Siti", "Nur Siti"]),
  )

  group = ["Aminah", "Nur"].map(middle => Name(Person { given: "Siti", middle, order }))
  expect Locale(readme()).short_forms(group) == distinct(expected)
}

test "those who can't be told apart are reported, in their own spelling" {
  group = [
    named("José", "O'Neil"),
    named("Cher", ""),
    named("José", "Ortiz"),
    named("jose\u{301}", "O’Neil"),
    named("", "Cher"),
  ]

  expect Locale(english()).short_forms(group) == [
    :ambiguous("José O'Neil", 0),
    :ambiguous("Cher", 1),
    :distinct("José Ortiz"),
    :ambiguous("jose\u{301} O’Neil", 0),
    :ambiguous("Cher", 1),
  ]
}

test "a single name stays as it is while others grow" {
  expect Locale(english()).short_forms([named("Sam", ""), named("Sam", "Smith")])
    == distinct(["Sam", "Sam S."])
}

test "forms grow in each person's stated order" {
  wei = Name(Person { given: "Wei", family: ["Li"], order: :family_first })
  expect Locale(english()).short_forms([wei, named("Wei", "Long")])
    == distinct(["Li Wei", "Wei L."])
}

test "steps that can't name someone are skipped" {
  group = [Name(Person { family: ["García", "Márquez"] })]
  var conventions = english()
  expect Locale(conventions).short_forms(group) == distinct(["García Márquez"])
  conventions.given_first.short = [`{given}`]
  expect Locale(conventions).short_forms(group) == distinct(["García Márquez"])
}

test "monograms grow too" {
  var conventions = english()
  conventions.given_first.short = [`{given:letter}`, `{given:letter}{family:letter}`]
  bob = Name(Person { given: "Robert", family: ["Hall"], preferred: "Bob" })
  expect Locale(conventions).short_forms([bob, named("Bea", "Ross"), named("Ada", "King")])
    == distinct(["BH", "BR", "A"])
}

test "a preferred name is the one that clashes and grows" {
  bob = Name(Person { given: "Robert", family: ["Hall"], preferred: "Bob" })
  expect Locale(english()).short_forms([bob, named("Robert", "Hall"), named("Bob", "Ross")])
    == distinct(["Bob H.", "Robert", "Bob R."])
}

test "a preferred name comes first even where short forms are family names" {
  ken = Person { given: "健一", family: ["田中"], preferred: "ケン" }
  locale = Locale(japanese())
  expect locale.short_forms([Name(ken), named("花", "田中")]) == distinct(["ケン", "田中"])
  expect locale.short_forms([Name(ken), Name(Person { ..ken, family: ["山田"] })])
    == distinct(["田中 ケン", "山田 ケン"])
}

test "only the first step gives way to the preferred name alone" {
  var conventions = english()
  conventions.given_first.short = [`{family}`, `{given} {family}`, `{title} {family}`]
  bob = Name(Person { title: "Dr.", given: "Robert", family: ["Hall"], preferred: "Bob" })
  expect Locale(conventions).short_forms([bob]) == distinct(["Bob"])
  expect Locale(conventions).short_forms([bob, bob])
    == [:ambiguous("Bob Hall", 0), :ambiguous("Bob Hall", 0)]

  conventions.given_first.short = [`{given} {family}`, `{family}`]
  expect Locale(conventions).short_forms([bob, bob])[0] == :ambiguous("Bob Hall", 0)
}

test "a preferred name that's one of several family names grows into them all" {
  family: List<Text> = ["García", "Márquez"]
  gabo = Name(Person { given: "Gabriel", family, preferred: "Márquez" })
  expect Locale(english()).short_forms([gabo, named("", "Márquez")])
    == distinct(["García Márquez", "Márquez"])
}

test "another family name's initial doesn't stand for the preferred one" {
  var conventions = english()
  conventions.given_first.short = [`{family:letter}`]
  gabo = Person { given: "Gabriel", family: ["García", "Márquez"], preferred: "Márquez" }
  expect Locale(conventions).short_forms([Name(gabo), Name(Person { ..gabo, preferred: "García" })])
    == distinct(["Márquez", "G"])
}

test "a step with only some of the family names can use the preferred one" {
  (step, longer) = each((`{later_family}`, "Santos Silva"), (`{earlier_family}`, "Dias Santos"))
  var conventions = english()
  conventions.given_first.short = [`{given}`, step]
  jose = Name(Person { given: "José", family: ["Dias", "Santos", "Silva"], preferred: "Santos" })
  expect Locale(conventions).short_forms([jose, named("", "Santos")])
    == distinct([longer, "Santos"])
}

test "a preferred name with the family name in it grows without repeating it" {
  var conventions = readme()
  conventions.given_first.short = [
    `{given}`,
    `{given} {family:letter}.`,
    `{given} {family}`,
    `{given} {family}, {suffix}`,
  ]

  locale = Locale(conventions)
  bob = Person { given: "Robert", family: ["Hall"], preferred: "Bob Hall" }
  halls = ["Jr.", "III"].map(suffix => Name(Person { ..bob, suffix }))
  expect locale.short_forms(halls + [named("Bob", "Stone")])
    == distinct(["Bob Hall, Jr.", "Bob Hall, III", "Bob"])
  expect locale.short_forms([Name(bob), Name(bob), named("Bob", "Stone")])
    == [:ambiguous("Bob Hall", 0), :ambiguous("Bob Hall", 0), :distinct("Bob")]
}

test "it only grows by a later step that spells out both of its pieces" {
  (preferred, step, longest) = each(
    ("Gabo García", `{given} {first_family:upper}`, "Gabo GARCÍA"),
    ("Gabo García", `{given} {last_family}`, "Gabo García"),
    ("Gabo García", `{given:initials} {family}`, "Gabo García"),
    ("Gabo García", `{given} {family:initials}`, "Gabo García"),
    ("Gabo García Márquez", `{given} {first_family}`, "Gabo García Márquez"),
    ("Gabo García Márquez", `{given} {first_family} y {later_family}`, "Gabo García y Márquez"),
  )

  var conventions = readme()
  conventions.given_first.short = [`{given} {family:upper}`, step]
  gabo = Name(Person { given: "Gabriel", family: ["García", "Márquez"], preferred })
  expect Locale(conventions).short_forms([gabo]) == distinct([preferred])
  expect Locale(conventions).short_forms([gabo, gabo])[0] == :ambiguous(longest, 0)
}

test "a braille blank doesn't tell two people apart" {
  group = [named("Sam", "Smith"), named("Sam\u{2800}", "Jones")]
  expect Locale(english()).short_forms(group) == distinct(["Sam S.", "Sam\u{2800} J."])
}

test "another way to type an apostrophe or a hyphen doesn't tell two people apart" {
  (a, b) = each(("O'Neil", "O\u{b4}Neil"), ("O'Neil", "O`Neil"), ("Lee-Roy", "Lee\u{2212}Roy"))
  expect Locale(english()).short_forms([named("Jo", a), named("Jo", b)])
    == [:ambiguous("Jo {a}", 0), :ambiguous("Jo {b}", 0)]
}

test "a space between initials tells two people apart" {
  expect Locale(dutch()).short_forms([named("J.R.", "King"), named("J. R.", "King")])
    == distinct(["J.R.", "J. R."])
}

test "a Turkish locale compares forms by its own capitals" {
  turkish = Locale(Conventions { ..english(), spelling: Spelling { has_dotted_i: true } })
  expect turkish.short_forms([named("Işık", "Kaya"), named("IŞIK", "DEMİR")])
    == distinct(["Işık K.", "IŞIK D."])
  expect turkish.short_forms([named("Ali", "Çelik"), named("ALİ", "ÇELİK")])
    == [:ambiguous("Ali Çelik", 0), :ambiguous("ALİ ÇELİK", 0)]
}

test "a Turkish locale doesn't tell people apart by another language's capitals" {
  turkish = Locale(Conventions { ..readme(), spelling: Spelling { has_dotted_i: true } })
  group = [
    named("Mike", "Stone"),
    named("MIKE", "Hall"),
    named("Işık", "Kaya"),
    named("IŞIK", "Demir"),
  ]
  expect turkish.short_forms(group) == distinct(["Mike S.", "MIKE H.", "Işık K.", "IŞIK D."])

  (a, b) = each(("WEISS", "Weiß"), ("Sıla", "Sila"), ("Ilgın", "ilgın"))
  expect turkish.short_forms([named(a, ""), named(b, "")]) == [:ambiguous(a, 0), :ambiguous(b, 0)]
}

test "a Turkish locale still counts accents, and only there is ı the same as i" {
  (has_dotted_i, a, b) =
    each((true, "Şen", "Sen"), (true, "Alî", "Ali"), (true, "Żak", "Zak"), (false, "Sıla", "Sila"))

  locale = Locale(Conventions { ..readme(), spelling: Spelling { has_dotted_i } })
  expect locale.short_forms([named(a, ""), named(b, "")]) == distinct([a, b])
}

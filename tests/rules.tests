// Tries the rules in NOTES.md on generated patterns, people and groups.
import names { Conventions, Locale, Name, Order, Patterns, Person, ShortForm, Spelling, Style }
import unicode
import ./samples { dutch, dutch_with, english, japanese, named }

// Each part has its own words, so a test can tell from the output which were shown.
type Given = Int where 0 <= it <= 2

data Sketch {
  has_title: Bool,
  given: Given,
  has_middle: Bool,
  family: [Given; 2],
  has_suffix: Bool,
  has_preferred: Bool,
  order: Order?,
}

fn Sketch.person(self) -> Person {
  Person {
    title: if @has_title { "Dr" } else { "" },
    given: ["", "gIa", "Gwen"][@given],
    middle: if @has_middle { "Mo" } else { "" },
    family: [["", "fOx", "Finn"][@family[0]], ["", "Ford", "FRY"][@family[1]]],
    suffix: if @has_suffix { "Jr" } else { "" },
    preferred: if @has_preferred { "Pip" } else { "" },
    order: @order,
  }
}

// The names that the person goes by.
fn Sketch.names(self) -> List<Text> {
  person = @person()
  personal: List<Text> = if @has_preferred { ["Pip"] } else { [person.given, person.middle] }
  (personal + person.family).filter(name => name != "")
}

// Which fields a pattern has, and how each is dressed.
type Dress = missing | bare | after_comma | in_brackets
data Shape { title: Dress, given: Dress, middle: Dress, family: Dress, suffix: Dress }

fn Shape.pattern(self, order: Order) -> Text {
  var fields = [
    ("title", @title),
    ("given", @given),
    ("middle", @middle),
    ("family", @family),
    ("suffix", @suffix),
  ]
  if order is :family_first { fields.swap(1, 3) }
  if [@given, @middle, @family].all(dress => dress is :missing) { fields[2].1 = :bare }
  var pattern = ""
  for (field, dress) in fields {
    pattern.add(match dress {
      :missing => ""
      :bare => " \{{field}}"
      :after_comma => ", \{{field}}"
      :in_brackets => " (\{{field}})"
    })
  }

  pattern.trim_prefix(",")
}

fn locale_of(shapes: [Shape], default_order: Order) -> Locale {
  Locale(Conventions {
    default_order,
    given_first: patterns_of(shapes, :given_first),
    family_first: patterns_of(shapes, :family_first),
  })
}

fn patterns_of(shapes: [Shape], order: Order) -> Patterns {
  all = shapes.map(shape => shape.pattern(order))
  Patterns { formal: all, informal: all, sorted: all, short: all }
}

test "whatever the patterns, a person is named as they asked" (
  shapes: [Shape; 2],
  default_order: Order,
  sketch: Sketch,
) {
  own = sketch.names()
  if own.is_empty() {
    expect Name(sketch.person()) fails _
    return
  }

  name = Name(sketch.person())
  locale = locale_of(shapes, default_order)
  informal = locale.format(name, :informal)
  if sketch.has_preferred { expect informal.contains("Pip") }

  shortest = locale.short_forms([name]).map(form => copy form.text())
  longest = locale.short_forms([name, name]).map(form => copy form.text())
  for form in Style.all.map(style => locale.format(name, style)) + shortest + longest {
    if own.size == 1 { expect form == own[0] }

    // Every word is theirs and is spelled their way, and at least one is a name.
    words = form.words().map(word => word.trim_chars(ascii_set("(),")))
    expect words.all(word => own.has(word) or word == name.title or word == name.suffix)
    expect words.any(word => own.has(word)) and not words.has("")
    expect form == form.trim() and not form.contains("  ") and not form.ends_with(",")
    expect form.count("(") == form.count(")")

    // Of the names, just the family ones begin with F.
    is_family = words.filter(word => own.has(word)).map(word => word[0].lower_ascii() == 'f')
    is_given_first = (sketch.order else default_order) is :given_first
    expect (if is_given_first { is_family } else { is_family.reversed() }).is_sorted()
  }
}

test "any text at all can be a name, and is never shown as a blank" (person: Person) {
  name = Name(person) catch _ { return }
  locale = Locale(each(english(), japanese()))
  expect Style.all.all(style => unicode.trim(locale.format(name, style)) != "")
  expect locale.short_forms([name, name]).all(form => form is :ambiguous(text, 0) and text != "")
  expect locale.sort_order([name, name]) == [0, 1]
}

fn group_of(sketches: [Sketch]) -> List<Name> {
  sketches.filter(sketch => not sketch.names().is_empty()).map(sketch => Name(sketch.person()))
}

test "a group's forms don't depend on its order, and clashes are reported" (
  sketches: List<Sketch>,
) {
  group = group_of(sketches)
  locale = Locale(each(english(), japanese()))
  forms = locale.short_forms(group)
  texts = forms.map(form => copy form.text())
  expect locale.short_forms(group.reversed()).map(form => copy form.text()) == texts.reversed()
  for who, text in texts {
    first = texts.find(text) else panic("it's in the list")
    is_shared = texts.count(other => other == text) > 1
    expect forms[who] == if is_shared { ShortForm.ambiguous(text, first) } else { :distinct(text) }
  }
}

test "as people join, a form only changes if it would be reported, in any order" (
  sketches: List<Sketch>,
) {
  everyone = group_of(sketches.first_items(12))
  locale = Locale(each(english(), japanese()))
  var earlier = List<Text>()
  for size in 1..=everyone.size {
    group = everyone[..size]
    forms = locale.short_forms(group, earlier)
    texts = forms.map(form => copy form.text())
    expect locale.short_forms(group, texts) == forms

    // If a form was given up, someone else has ended with it.
    expect earlier.all(before => texts.has(before))

    earlier.push("")
    backward = locale.short_forms(group.reversed(), earlier.reversed())
    expect backward.map(form => copy form.text()) == texts.reversed()
    earlier = texts
  }
}

type Letters = List<u8> where 1 <= it.size <= 6

test "a name isn't told apart from the locale's own capitals or small letters" (
  letters: Letters,
  has_dotted_i: Bool,
) {
  // Only a locale that has ı can get it back from its capital.
  alphabet = (if has_dotted_i { "ıiIİîÎşŞkß" } else { "iIİîÎşŞkßςΣ" }).char_list()
  given = letters.map(pick => "{alphabet[Int(pick) % alphabet.size]}").join("")

  var conventions = Conventions { ..english(), spelling: Spelling { has_dotted_i } }
  conventions.given_first.informal = [each(`{given:upper}`, `{given:lower}`)]
  locale = Locale(conventions)
  recased = locale.format(named(given, "Kaya"), :informal)
  expect locale.short_forms([named(given, ""), named(recased, "")])
    == [:ambiguous(given, 0), :ambiguous(recased, 0)]
}

test "a sorted list doesn't depend on the order that it came in" (sketches: List<Sketch>) {
  group = group_of(sketches)
  locale = Locale(english())
  backward = group.reversed()
  expect locale.sort_order(group).map(who => locale.format(group[who], :sorted))
    == locale.sort_order(backward).map(who => locale.format(backward[who], :sorted))
}

// The given names fall on both sides of the family ones in the alphabet.
type Relative = (Given, [Given; 3])

test "a list that's filed by family names keeps each family together" (relatives: List<Relative>) {
  var conventions = english()
  conventions.given_first.sorted = [
    each(
      `{family}, {given}`,
      `{first_family} {later_family}, {given}`,
      `{earlier_family}-{last_family} {title} {given}`,
      `{last_family:upper} ({earlier_family}), {given}`,
    ),
  ]

  group = relatives.map(((given, family)) => Name(Person {
    given: ["Ana", "Mia", "Zoe"][given],
    family: ["Diaz"] + family.map(pick => "{["", "Diaz", "Ruiz"][pick]}"),
  }))

  var families = Locale(conventions).sort_order(group).map(who => group[who].family)
  families.dedup()
  expect families.size == Set.of(families).size
}

// Each family name is written in three ways that read the same.
const spellings: List<List<Text>> = [
  ["Hall", "HALL", "Ｈａｌｌ"],
  ["O'Neil", "o’neil", "O \u{301}Neil"],
  ["Işık", "IŞIK", "Is\u{327}ık"],
  ["de Weiß", "DE  WEISS", "de\u{a0}Wei\u{200b}ß"],
]

type Spelled = Int where 0 <= it <= 2
data Surname { is_held: Bool, is_typed: Bool, recorded: Spelled, typed: Spelled }

table Space | text: Str {
  plain     | " "
  double    | "  "
  wide      | "\u{3000}"
  braille   | "\u{2800}"
  unseen    | " \u{200b} "
}

test "whoever types their family name into their preferred one has each name shown once" (
  surnames: [Surname; 4],
  has_all: Bool,
  space: Space,
  is_at_end: Bool,
) {
  held = [0, 1, 2, 3].filter(at => surnames[at].is_held)
  included = if has_all { held } else { held.filter(at => surnames[at].is_typed).first_items(1) }
  if included.is_empty() { return }

  typed = included.map(at => spellings[at][surnames[at].typed]).join(space.text)
  preferred = if is_at_end {
    "Bo D´Arcy{space.text}{typed}"
  } else {
    "{typed}{space.text}Bo D´Arcy"
  }

  recorded = held.map(at => spellings[at][surnames[at].recorded])
  name = Name(Person { given: "Robert", middle: "James", family: recorded, preferred })

  // What they typed keeps its spelling, and their other family names keep theirs.
  family = if has_all {
    typed
  } else {
    held
      .map(at => if included.has(at) { typed } else { spellings[at][surnames[at].recorded] })
      .join(" ")
  }

  locale = Locale(english())
  expect locale.format(name, :formal) == "Bo D´Arcy {family}"
  expect locale.format(name, :informal) == preferred
  expect locale.format(name, :sorted) == "{family}, Bo D´Arcy"
  expect locale.short_forms([name]) == [:distinct(preferred)]
  expect locale.short_forms([name, name])[0] == :ambiguous("Bo D´Arcy {family}", 0)
}

table Particled | particle: Str  | space: Str | core: Str {
  without       | ""             | ""         | "King"
  one_word      | "DE"           | " "        | "Vries"
  two_words     | "van\u{a0}der" | "  "       | "Berg"
  hyphen        | "al‑"          | ""         | "Sayed"
  spaced_hyphen | "Al-"          | " "        | "Hakim"
  apostrophe    | "d’"           | ""         | "Alembert"
}

fn Particled.text(self) -> Text { "{@particle}{@space}{@core}" }

table Field      | source: Str {
  particle       | `{family:particle}`
  core           | `{family:core}`
  later_particle | `({later_family:particle})`
  later_core     | `{later_family:core}`
  letter         | `{last_family:letter}.`
  last_particle  | `{last_family:particle}`
  title          | `{title}`
}

type Families = List<Particled> where 1 <= it.size <= 2

test "whatever the patterns, particles do nobody any harm" (
  fields: [Field; 3],
  families: Families,
  has_given: Bool,
) {
  source = fields.map(field => field.source).join(" ")
  var conventions = dutch()
  all: List<Text> = [source + each(` {given}`, ` {middle}`, ` {middle:letter}`)]
  conventions.default_order = :family_first
  conventions.family_first = Patterns { formal: all, informal: all, sorted: all, short: all }
  locale = Locale(conventions)

  family = families.map(each => each.text())
  whole = family.join(" ")
  preferred = each("", family[0], whole, families[0].core, "Pip {whole}", "Pip {families[0].core}")
  name = Name(Person { title: "Dr", given: if has_given { "Gwen" } else { "" }, family, preferred })
  expect locale.format(name, :informal).contains(preferred)

  short =
    (locale.short_forms([name]) + locale.short_forms([name, name])).map(form => copy form.text())
  for form in Style.all.map(style => locale.format(name, style)) + short {
    if name.single() is some(only) { expect form == only }

    // Something is left when the title and the particles are taken away.
    var rest = form.replace("Dr", "")
    for each in families.filter(each => each.particle != "") {
      rest = rest.replace(each.particle, "")
    }

    expect rest.chars.any(unicode.is_letter)
    expect form == form.trim() and not form.contains("()")
  }
}

test "a particle and then its core are the family names as they were written" (families: Families) {
  var conventions = dutch()
  conventions.given_first.formal = [`{given} {family:particle} {family:core}`]
  family = families.map(each => each.text())
  name = Name(Person { given: "Gwen", family })
  expect Locale(conventions).format(name, :formal) == "Gwen {family.join(" ")}"
  expect Locale(conventions).sort_parts(name)[0].starts_with(families[0].core)
}

table Stem | text: Str  | capital: Str | small: Str {
  letter   | "M"        | "M"          | "m"
  letters  | "Ant"      | "A"          | "a"
  accented | "A\u{301}" | "A\u{301}"   | "a\u{301}"
  sigma    | "Σπύρος"   | "Σ"          | "σ"
  kappa    | "ΚΩΣΤΑΣ"   | "Κ"          | "κ"
}

type Ending = Int where 0 <= it <= 5
data Word { stem: Stem, ending: Ending, is_hyphenated: Bool }
type Words = List<Word> where 1 <= it.size <= 4

test "each name has one initial, however it's abbreviated and whatever is beside it" (
  words: Words,
) {
  spelling = Spelling { initial_mark: each(".", ""), initial_separator: each(" ", "") }
  var given = "", capitals = "", small = ""
  for at, word in words {
    if at > 0 {
      given.add(if word.is_hyphenated { "-" } else { " " })
      between = if word.is_hyphenated { "-" } else { spelling.initial_separator[..] }
      capitals.add(between)
      small.add(between)
    }

    given.add(word.stem.text + ["", ".", "ª", ".ª", ".º", "．ª"][word.ending])
    capitals.add(word.stem.capital + spelling.initial_mark)
    small.add(word.stem.small + spelling.initial_mark)
  }

  conventions = Conventions { ..dutch_with(`{given:initials}/{given:initials:lower}`), spelling }
  expect Locale(conventions).format(named(given, "Ruiz"), :formal) == "{capitals}/{small}"
}

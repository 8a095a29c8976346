// Prints a team's roster in sorted order, with each member's name in every form.
import names { Conventions, Locale, Name, Patterns, Person }
import unicode

fn english() -> Locale {
  Locale(Conventions {
    default_order: :given_first,
    given_first: Patterns {
      formal: [`{title} {family}`, `{given} {middle:initials} {family}, {suffix}`],
      informal: [`{given}`],
      sorted: [`{family}, {given} {middle}, {suffix}`],
      short: [
        `{given}`,
        `{given} {family:letter}.`,
        `{given} {family}`,
        `{given} {middle} {family}, {suffix}`,
      ],
    },
    family_first: Patterns {
      formal: [`{title} {family}`, `{family} {middle} {given}`],
      informal: [`{given}`],
      sorted: [`{family} {middle} {given}`],
      short: [`{given}`, `{family} {given}`, `{family} {middle} {given}`],
    },
  })
}

fn team() -> List<Person> {
  [
    Person { title: "Dr.", given: "Sam", family: ["Smith"] },
    Person { given: "Samuel", family: ["Jones"], suffix: "Jr.", preferred: "Sam" },
    Person { given: "Sam", middle: "Jean-Paul", family: ["Stone"] },
    Person { given: "Lucía", family: ["Álvarez", "Ruiz"] },
    Person { given: "Sukarno" },
    Person { given: "Wei", family: ["Li"], order: :family_first },
    Person { title: "Prof.", given: "Wei", family: ["Li"], order: :family_first },
  ]
}

fn main() {
  locale = english()
  group = team().map(person => Name(person))
  short_forms = locale.short_forms(group)
  var rows: List<List<Text>> = [["SORTED", "FORMAL", "INFORMAL", "SHORT"]]
  for who in locale.sort_order(group) {
    short = match short_forms[who] {
      :distinct(text) => text
      // Names can't tell these apart, so an app would add something else, such as an email address.
      :ambiguous(text, _) => "{text} (member {who + 1})"
    }

    name = group[who]
    rows.push([
      locale.format(name, :sorted),
      locale.format(name, :formal),
      locale.format(name, :informal),
      short,
    ])
  }

  Console.print(unicode.format_table(rows, []).trim_end())
}

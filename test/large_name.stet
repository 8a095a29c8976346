// Splits and shows a very long preferred name. Work that grew with the square of its size, or with
// its size times the number of family names, wouldn't finish in time.
import names { Conventions, Locale, Name, Patterns, Person }

const word_count = 100_000

fn main() {
  family = List.filled_by(word_count, at => "K{at}")
  rest = "Sam ".repeat(word_count) + "Jo"
  for words in [family.join(" "), family[word_count - 1]] {
    for preferred in ["{rest} {words}", "{words} {rest}"] {
      name = Name(Person { given: "Samuel", family: copy family, preferred })
      if name.given != rest or name.family != family { panic("wrong pieces") }
    }
  }

  patterns = Patterns {
    formal: [`{given}`],
    informal: [`{given}`],
    sorted: [`{earlier_family}, {given}`],
    short: [`{given}`],
  }

  locale = Locale(Conventions {
    default_order: :given_first,
    given_first: Patterns {
      ..patterns,
      formal: [`{given} {first_family} {later_family:initials}`],
    },
    family_first: patterns,
  })

  // The formal pattern shows every family name, and the sorted one leaves out the last.
  for preferred in [family.join(" "), family[word_count - 1]] {
    name = Name(Person { given: "Samuel", family: copy family, preferred })
    if locale.format(name, :formal) != "K0" + " K.".repeat(word_count - 1) { panic("wrong form") }
    if locale.sort_parts(name) != [preferred] { panic("wrong sort parts") }
  }
}

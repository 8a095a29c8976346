// Runs a large group through the public calls. Work that grew with the square of its size wouldn't
// finish in time.
import names { Conventions, Locale, Name, Patterns, Person }

const group_size = 200_000

fn main() {
  patterns = Patterns {
    formal: [`{given}`],
    informal: [`{given}`],
    sorted: [`{family}, {given}`],
    short: [`{given}`, `{given} {family:letter}.`, `{given} {family}`],
  }

  locale = Locale(Conventions {
    default_order: :given_first,
    given_first: patterns,
    family_first: Patterns { ..patterns, short: [`{family} {given}`] },
  })

  // Everyone clashes until their last form, and then with just one other. Pairs are in reverse
  // order.
  group = List.filled_by(group_size, who => Name(Person { given: "Sam", family: [family(who)] }))
  forms = locale.short_forms(group)
  order = locale.sort_order(group)
  for who in 0..group_size {
    first = who - who % 2
    if forms[who] != :ambiguous("Sam {family(who)}", first) { panic("wrong short form") }
    if order[group_size - 2 - first + who % 2] != who { panic("wrong position") }
  }
}

fn family(who: Int) -> Text { "K{(group_size - who / 2).zero_pad(6)}" }

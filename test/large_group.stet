// Runs a large group through the public calls. Work that grew with the square of its size wouldn't
// finish in time.
import names { Conventions, Locale, Name, Patterns, Person }

const group_size = 200_000

fn main() {
  patterns = Patterns {
    formal: [`{given}`],
    informal: [`{given}`],
    sorted: [`{family}, {given}`],
    short: [`{given}`, `{given} {family:letter}.`, `{given} {family}`],
  }

  locale = Locale(Conventions {
    default_order: :given_first,
    given_first: patterns,
    family_first: Patterns { ..patterns, short: [`{family} {given}`] },
  })

  // Everyone clashes until their last form, and then with just one other. Pairs are in reverse
  // order.
  group = List.filled_by(group_size, who => Name(Person { given: "Sam", family: [family(who)] }))
  forms = locale.short_forms(group)
  order = locale.sort_order(group)
  for who in 0..group_size {
    first = who - who % 2
    if forms[who] != :ambiguous("Sam {family(who)}", first) { panic("wrong short form") }
    if order[group_size - 2 - first + who % 2] != who { panic("wrong position") }
  }

  texts = forms.map(form => copy form.text())
  if locale.short_forms(group, texts) != forms { panic("a form that was given back changed") }

  // The first pair had the two shorter forms, and everyone else joins them.
  joined = locale.short_forms(group, ["Sam", "Sam K."])
  if joined[..2] != [:distinct("Sam"), :distinct("Sam K.")] { panic("a form wasn't kept") }
  if joined[2..] != forms[2..] { panic("wrong form for a newcomer") }

  check_chain(Patterns { ..patterns, short: [`{given}`, `{family}`] })
}

// Each member's last form is the one that the next had, so one newcomer moves them all on in turn.
fn check_chain(patterns: Patterns) {
  locale = Locale(Conventions {
    default_order: :given_first,
    given_first: patterns,
    family_first: patterns,
  })

  earlier = List.filled_by(group_size, who => "N{who}")
  var group =
    List.filled_by(group_size, who => Name(Person { given: "N{who}", family: ["N{who + 1}"] }))
  group.push(Name(Person { given: "N0" }))
  for who, form in locale.short_forms(group, earlier) {
    if form != :distinct("N{(who + 1) % group.size}") { panic("wrong form in the chain") }
  }
}

fn family(who: Int) -> Text { "K{(group_size - who / 2).zero_pad(6)}" }

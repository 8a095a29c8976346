// Runs a large group and a very long name against long lists of particles.
import names { Conventions, Locale, Name, Patterns, Person }

const group_size = 200_000
const entry_count = 600
const word_count = 100_000

fn main() {
  patterns = Patterns {
    formal: [`{given}`],
    informal: [`{given}`],
    sorted: [`{family:core}, {given} {family:particle}`],
    short: [`{given}`, `{given} {family:letter}.`, `{given} {family:particle} {family:core}`],
  }

  entries = List.filled_by(entry_count, entry)
  locale = Locale(Conventions {
    default_order: :given_first,
    given_first: patterns,
    family_first: Patterns { ..patterns, short: [`{family} {given}`] },
    particles: entries,
  })

  // Cores are in reverse order. Some people prefer theirs, and some state the list for themselves.
  group = List.filled_by(group_size, who => Name(Person {
    given: "Sam",
    family: [family(who)],
    preferred: if who % 3 == 0 { "Sam {core(who)}" } else { "" },
    particles: if who % 10 == 0 { copy entries } else { none },
  }))

  forms = locale.short_forms(group)
  order = locale.sort_order(group)
  for who in 0..group_size {
    expected = if who % 3 == 0 { "Sam {core(who)}" } else { "Sam {family(who)}" }
    if forms[who] != :distinct(expected) { panic("wrong short form") }
    if order[group_size - 1 - who] != who { panic("wrong position") }
  }

  // A particle of many words, and then many family names that each have one.
  for (particle, count) in [("van ".repeat(word_count) + "al-", 1), ("al-", word_count)] {
    many = List.filled_by(count, at => "{particle}K{at}")
    rest = many.join(" ").trim_prefix(particle)
    person = Person { given: "Sam", family: copy many, particles: copy entries + [particle] }
    if locale.format(Name(person), :sorted) != "{rest}, Sam {particle}" { panic("wrong particle") }

    name = Name(Person { ..person, preferred: "Jo {rest}" })
    if locale.format(name, :sorted) != "{rest}, Jo" { panic("wrong pieces") }
  }
}

fn entry(at: Int) -> Text {
  "{["van d", "dé", "a"][at % 3]}{at}{if at % 2 == 0 { "-" } else { "" }}"
}

fn core(who: Int) -> Text { "K{(group_size - who).zero_pad(6)}" }

fn family(who: Int) -> Text {
  particle = entry(who % entry_count)
  if particle.ends_with("-") { "{particle}{core(who)}" } else { "{particle} {core(who)}" }
}

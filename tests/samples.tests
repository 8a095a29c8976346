// Locales and helpers that several tests share.
import names { Conventions, Locale, Name, Patterns, Person, ShortForm, Style }

pub fn english() -> Conventions {
  Conventions {
    default_order: :given_first,
    given_first: Patterns {
      formal: [`{title} {family}`, `{given} {middle} {family}, {suffix}`],
      informal: [`{given}`],
      sorted: [`{family}, {given} {middle}, {suffix}`],
      short: [
        `{given}`,
        `{given} {first_family:letter}.`,
        `{given} {family}`,
        `{given} {middle} {family}, {suffix}`,
      ],
    },
    family_first: Patterns {
      formal: [`{title} {family} {middle} {given}`],
      informal: [`{given}`],
      sorted: [`{family} {middle} {given}`],
      short: [`{given}`, `{family} {given}`, `{family} {middle} {given}`],
    },
  }
}

// The locale in README.md.
pub fn readme() -> Conventions {
  Conventions {
    default_order: :given_first,
    given_first: Patterns {
      formal: [`{title} {family}`, `{given} {middle:initials} {family}, {suffix}`],
      informal: [`{given}`],
      sorted: [`{family}, {given} {middle}, {suffix}`],
      short: [
        `{given}`,
        `{given} {family:letter}.`,
        `{given} {family}`,
        `{given} {middle} {family}`,
      ],
    },
    family_first: Patterns {
      formal: [`{title} {family}`, `{family} {middle} {given}`],
      informal: [`{given}`],
      sorted: [`{family} {middle} {given}`],
      short: [`{given}`, `{family} {given}`, `{family} {middle} {given}`],
    },
  }
}

// The same, with particles.
pub fn dutch() -> Conventions {
  var conventions = readme()
  conventions.particles = ["van", "van der", "de", "da", "'t", "al-", "d'"]
  conventions.given_first.formal[0] = `{title} {family:capital}`
  conventions.given_first.sorted = [`{family:core}, {given} {middle} {family:particle}, {suffix}`]
  conventions
}

// The Dutch locale, with one given-first pattern for both formal and sorted use.
pub fn dutch_with(pattern: Str) -> Conventions {
  var conventions = dutch()
  conventions.given_first.formal = [pattern]
  conventions.given_first.sorted = [pattern]
  conventions
}

pub fn japanese() -> Conventions {
  Conventions {
    default_order: :family_first,
    given_first: Patterns {
      formal: [`{given}・{middle}・{family}様`],
      informal: [`{given}さん`],
      sorted: [`{family}、{given}・{middle}`],
      short: [`{given}`, `{given}・{family}`],
    },
    family_first: Patterns {
      formal: [`{family} {given}様`],
      informal: [`{family}さん`],
      sorted: [`{family} {given}`],
      short: [`{family}`, `{family} {given}`],
    },
  }
}

pub fn named(given: Str, family: Str) -> Name { Name(Person { given, family: [family] }) }

// The formal, informal and sorted forms.
pub fn forms(conventions: Conventions, person: Person) -> List<Text> {
  locale = Locale(conventions)
  Style.all.map(style => locale.format(Name(person), style))
}

pub fn distinct(texts: [Str]) -> List<ShortForm> { texts.map(text => ShortForm.distinct(text)) }

// Formats people's names for greeting, listing and sorting, by patterns that the caller supplies.

pub module

import ./pattern { Pattern, choose }
import ./person
import ./problem
import ./spelling

pub type Person = person.Person
pub type Order = person.Order
pub type Name = person.Name
pub type NoName = person.NoName
pub type Spelling = spelling.Spelling
pub type PatternError = problem.PatternError
pub type Problem = problem.Problem

pub type Style = formal | informal | sorted

// The patterns for names of one order. Each list has alternatives, with the best first.
pub data Patterns { formal: List<Text>, informal: List<Text>, sorted: List<Text> }

// Both orders need patterns, since anyone may state either.
pub data Conventions {
  default_order: Order,
  given_first: Patterns,
  family_first: Patterns,
  spelling: Spelling = Spelling {},
}

// One of the lists in a Patterns is empty.
pub data MissingPatterns { order: Order, list: Text }

MissingPatterns is Shown {
  fn text(self) -> Text { "{@order.name}.{@list} needs at least one pattern" }
}

// Conventions that have been checked, and are ready to format any name.
pub type Locale {
  default_order: Order,
  given_first: PatternSet,
  family_first: PatternSet,
  spelling: Spelling,
}

// `plain` shows all of a person's names, for when no other pattern can name them.
type PatternSet {
  formal: List<Pattern>,
  informal: List<Pattern>,
  sorted: List<Pattern>,
  plain: Pattern,
}

pub fn Locale.new(conventions: Conventions) -> Locale fails PatternError | MissingPatterns {
  Locale {
    default_order: conventions.default_order,
    given_first: PatternSet.parse(conventions.given_first, :given_first),
    family_first: PatternSet.parse(conventions.family_first, :family_first),
    spelling: conventions.spelling,
  }
}

fn PatternSet.parse(patterns: Patterns, order: Order) -> PatternSet {
  for (list, sources) in [
    ("formal", patterns.formal[..]),
    ("informal", patterns.informal[..]),
    ("sorted", patterns.sorted[..]),
  ] {
    if sources.is_empty() { fail MissingPatterns { order, list } }
  }

  plain = match order {
    :given_first => `{given} {middle} {family}`
    :family_first => `{family} {given} {middle}`
  }

  PatternSet {
    formal: patterns.formal.map(source => parse_in_order(source, order)),
    informal: patterns.informal.map(source => parse_in_order(source, order)),
    // A sorted form may turn a name around, as in "Lovelace, Ada".
    sorted: patterns.sorted.map(source => Pattern.parse(source)),
    plain: parse_in_order(plain, order),
  }
}

// A pattern in the wrong order is refused, since it would override what a person has stated.
fn parse_in_order(source: Str, order: Order) -> Pattern {
  parsed = Pattern.parse(source)
  if not parsed.keeps(order) { fail PatternError { pattern: source, problem: :wrong_order } }
  parsed
}

fn Locale.patterns_for(self, name: Name) -> read PatternSet {
  match name.order else @default_order {
    :given_first => @given_first
    :family_first => @family_first
  }
}

pub fn Locale.format(self, name: Name, style: Style) -> Text {
  if name.single() is some(only) { return only }

  set = @patterns_for(name)
  match style {
    :formal => set.best(set.formal, name).format(name, @spelling)
    :sorted => set.best(set.sorted, name).format(name, @spelling)
    :informal if name.preferred == "" => set.best(set.informal, name).format(name, @spelling)
    :informal => {
      at = choose(set.informal, name, each => each.spells_preferred(name))
        else return name.preferred
      set.informal[at].format(name, @spelling)
    }
  }
}

fn PatternSet.best(self, patterns: [Pattern], name: Name) -> read Pattern {
  if choose(patterns, name, _ => true) is some(at) { patterns[at] } else { @plain }
}

// Formats people's names for greeting, listing and sorting, by patterns that the caller supplies.

pub module

// Names and patterns come from users, so none of them may be able to cause a panic.
must not panic

import ./compare { SortKey, filing_key, filing_order, reading_key }
import ./keep { can_all_keep, has_entry, is_anothers, is_needed, open_ladders, reasons_to_move }
import ./lengthen { Ladder, choose_steps, find_clashes, is_least, is_settled }
import ./particles { Particles }
import ./pattern { Pattern, choose, is_choice }
import ./person
import ./problem
import ./resolved { Resolved }
import ./spelling

pub type Person = person.Person
pub type Order = person.Order
pub type Name = person.Name
pub type NoName = person.NoName
pub type Spelling = spelling.Spelling
pub type PatternError = problem.PatternError
pub type Problem = problem.Problem

pub type Style = formal | informal | sorted

// The patterns for names of one order.
pub data Patterns {
  // Each style has alternatives, with the best first.
  formal: List<Text>,
  informal: List<Text>,
  sorted: List<Text>,
  // The steps by which a short form grows, with the shortest first.
  short: List<Text>,
}

// Both orders need patterns, since anyone may state either.
pub data Conventions {
  default_order: Order,
  given_first: Patterns,
  family_first: Patterns,
  spelling: Spelling = Spelling {},
  // What a family name may begin with, such as "van der" or "al-", unless a person states their
  // own.
  particles: List<Text> = [],
}

// One of the lists in a Patterns is empty.
pub data MissingPatterns { order: Order, list: Text }

MissingPatterns is Shown {
  fn text(self) -> Text { "{@order.name}.{@list} needs at least one pattern" }
}

// Conventions that have been checked, and are ready to format any name.
pub type Locale {
  default_order: Order,
  given_first: PatternSet,
  family_first: PatternSet,
  spelling: Spelling,
  particles: Particles,
}
  claim @given_first.is_in(:given_first) and @family_first.is_in(:family_first)

// `plain` shows all of a person's names, for when no other pattern can name them.
type PatternSet {
  formal: List<Pattern>,
  informal: List<Pattern>,
  sorted: List<Pattern>,
  short: List<Pattern>,
  plain: Pattern,
}
  claim @short.size > 0

// Whether every pattern that addresses someone has their names in this order.
spec fn PatternSet.is_in(self, order: Order) -> Bool {
  @plain.is_in(order)
    and (every pattern in @formal { pattern.is_in(order) })
    and (every pattern in @informal { pattern.is_in(order) })
    and every pattern in @short { pattern.is_in(order) }
}

// Whether each list has the patterns that the caller supplied for it, in the same order.
spec fn PatternSet.is_read_from(self, patterns: Patterns) -> Bool {
  are_read_from(@formal, patterns.formal)
    and are_read_from(@informal, patterns.informal)
    and are_read_from(@sorted, patterns.sorted)
    and are_read_from(@short, patterns.short)
}

spec fn are_read_from(patterns: [Pattern], sources: [Text]) -> Bool {
  patterns.size == sources.size and every at, source in sources {
    if Pattern.parse(source) returns parsed { identical(patterns[at], parsed) }
  }
}

spec fn Patterns.are_small(self) -> Bool {
  (every source in @formal { source.size <= 1000 })
    and (every source in @informal { source.size <= 1000 })
    and (every source in @sorted { source.size <= 1000 })
    and every source in @short { source.size <= 1000 }
}

pub fn Locale.new(conventions: Conventions) -> Locale fails PatternError | MissingPatterns {
  claim terminates
  claim if succeeds {
    result.default_order == conventions.default_order
      and result.spelling == conventions.spelling
      and identical(result.particles, Particles(conventions.particles))
      and result.given_first.is_read_from(conventions.given_first)
      and result.family_first.is_read_from(conventions.family_first)
  }

  // No list lets in a pattern that's large enough to exhaust memory.
  claim if succeeds {
    conventions.given_first.are_small() and conventions.family_first.are_small()
  }

  Locale {
    default_order: conventions.default_order,
    given_first: PatternSet.parse(conventions.given_first, :given_first),
    family_first: PatternSet.parse(conventions.family_first, :family_first),
    spelling: conventions.spelling,
    particles: Particles(conventions.particles),
  }
}

fn PatternSet.parse(patterns: Patterns, order: Order) -> PatternSet {
  claim if succeeds { result.is_in(order) and result.is_read_from(patterns) }
  claim if succeeds { patterns.are_small() }

  for (list, sources) in [
    ("formal", patterns.formal[..]),
    ("informal", patterns.informal[..]),
    ("sorted", patterns.sorted[..]),
    ("short", patterns.short[..]),
  ] {
    if sources.is_empty() { fail MissingPatterns { order, list } }
  }

  plain = match order {
    :given_first => `{given} {middle} {family}`
    :family_first => `{family} {given} {middle}`
  }

  PatternSet {
    formal: patterns.formal.map(source => parse_in_order(source, order)),
    informal: patterns.informal.map(source => parse_in_order(source, order)),
    // A sorted form may turn a name around, as in "Lovelace, Ada".
    sorted: patterns.sorted.map(source => Pattern.parse(source)),
    short: patterns.short.map(source => parse_in_order(source, order)),
    plain: parse_in_order(plain, order),
  }
}

// A pattern in the wrong order is refused, since it would override what a person has stated.
fn parse_in_order(source: Str, order: Order) -> Pattern {
  claim if succeeds { result.is_in(order) }

  parsed = Pattern.parse(source)
  if not parsed.keeps(order) { fail PatternError { pattern: source, problem: :wrong_order } }
  parsed
}

fn Locale.patterns_for(self, name: Name) -> read PatternSet {
  claim result.is_in(name.order else @default_order)
  claim identical(
    result,
    if name.order == :given_first or (name.order is none and @default_order is :given_first) {
      @given_first
    } else {
      @family_first
    },
  )

  match name.order else @default_order {
    :given_first => @given_first
    :family_first => @family_first
  }
}

fn Locale.resolve(self, name: Name) -> Resolved { Resolved(name, @particles) }

pub fn Locale.format(self, name: Name, style: Style) -> Text {
  spec resolved = @resolve(name)

  claim terminates
  claim every only: Text {
    if name.is_just(only) or resolved.parts().is_just(only) { result == only }
  }

  // Anyone else gets the style's best pattern for their order, in the locale's spelling.
  claim if resolved.parts().has_several() {
    own = @patterns_for(name)
    match style {
      :formal => result == @full_form(own.best(own.formal, resolved), resolved)
      :sorted => result == @full_form(own.best(own.sorted, resolved), resolved)
      :informal if resolved.parts().is_split() => result == name.preferred
      :informal if name.preferred == "" =>
        result == own.best(own.informal, resolved).format(resolved, @spelling)
      :informal => match own.find_greeting(resolved) {
        some(at) => result == own.informal[at].format(resolved, @spelling)
        none => result == name.preferred
      }
    }
  }

  // Nobody is addressed with their names the wrong way around.
  claim style is :sorted or @is_in_own_order(result, resolved)

  // Nobody with a preferred name is greeted without it, spelled as they wrote it.
  claim if style is :informal
      and name.preferred != ""
      and every each in @patterns_for(name).informal { each.keeps_case() } {
    result.contains(name.preferred)
  }

  @form(@resolve(name), style)
}

fn Locale.form(self, name: Resolved, style: Style) -> Text {
  parts = name.parts()
  if parts.single() is some(only) { return only }

  set = @patterns_for(parts)
  match style {
    :formal => @full_form(set.best(set.formal, name), name)
    :sorted => @full_form(set.best(set.sorted, name), name)
    :informal => match parts.preference {
      :absent => set.best(set.informal, name).format(name, @spelling)
      :split(_, _) => parts.preferred
      :same_as_given | :nickname(_) | :family_name(_) => {
        at = set.find_greeting(name) else return parts.preferred
        set.informal[at].format(name, @spelling)
      }
    }
  }
}

// Returns a formal or a sorted form, given the pattern that was chosen for it.
fn Locale.full_form(self, chosen: Pattern, name: Resolved) -> Text {
  spec parts = name.parts()
  spec needs_family = parts.family.has(parts.preferred)
    and not parts.is_split()
    and chosen.has_given()
    and chosen.has_no_modifiers()

  claim if chosen.is_replaced_for(name) {
    result == parts.preferred and result != ""
  } else {
    result == chosen.format(name, @spelling)
  }

  // Nobody who goes by one of their family names is shown without it.
  claim if needs_family { result.contains(parts.preferred) }

  if chosen.is_replaced_for(name) { return name.parts().preferred }

  // A pattern that isn't replaced meets the conditions of Pattern.format's claim.
  prove if needs_family { parts.preferred != "" }
  prove if needs_family { chosen.keeps_case() }
  prove if needs_family { chosen.extent_of_preferred(name) is :spelled_out }
  text = chosen.format(name, @spelling)
  prove if parts.preferred != ""
      and chosen.extent_of_preferred(name) is :spelled_out
      and chosen.keeps_case() {
    text.contains(parts.preferred)
  }

  prove if needs_family { text.contains(parts.preferred) }
  text
}

// Whether the text is just one of the person's names, or else one of the locale's patterns shows
// their parts in the order that they've stated, or in the default one if they haven't.
spec fn Locale.is_in_own_order(self, text: Str, name: Resolved) -> Bool {
  own = @patterns_for(name.parts())
  name.parts().is_just(text)
    or (name.parts().preferred != "" and text == name.parts().preferred)
    or @shows_in_order(own.plain, text, name)
    or (any pattern in own.formal { @shows_in_order(pattern, text, name) })
    or (any pattern in own.informal { @shows_in_order(pattern, text, name) })
    or any pattern in own.short { @shows_in_order(pattern, text, name) }
}

spec fn Locale.shows_in_order(self, pattern: Pattern, text: Str, name: Resolved) -> Bool {
  pattern.is_in(name.parts().order else @default_order)
    and text == pattern.format(name, @spelling)
    and pattern.is_shown_by(text, name, @spelling)
}

fn PatternSet.best(self, patterns: [Pattern], name: Resolved) -> read Pattern {
  claim if any pattern in patterns { pattern.can_name(name) } {
    any at, pattern in patterns {
      is_choice(at, patterns, name, _ => true) and identical(result, pattern)
    }
  } else {
    identical(result, @plain)
  }

  if choose(patterns, name, _ => true) is some(at) { patterns[at] } else { @plain }
}

// Returns the position of the best informal pattern that spells out the person's preferred name.
fn PatternSet.find_greeting(self, name: Resolved) -> Size? {
  claim match result {
    some(at) =>
      is_choice(at, @informal, name, each => each.extent_of_preferred(name) is :spelled_out)
    none => every each in @informal {
      not (each.extent_of_preferred(name) is :spelled_out and each.can_name(name))
    }
  }

  choose(@informal, name, each => each.extent_of_preferred(name) is :spelled_out)
}

// Returns the names that a person is filed under, most significant first, as in ["King", "Ada"].
// To sort by one language's alphabet, give these to its collator.
pub fn Locale.sort_parts(self, name: Name) -> List<Text> {
  spec resolved = @resolve(name)

  claim terminates
  claim every only: Text {
    if name.is_just(only) or resolved.parts().is_just(only) { result == [only] }
  }

  // Anyone else is filed by the same pattern, or preferred name, that makes their sorted form.
  claim if resolved.parts().has_several() {
    own = @patterns_for(name)
    best = own.best(own.sorted, resolved)
    if best.is_replaced_for(resolved) {
      result == [name.preferred]
    } else {
      result == best.names_shown(resolved, @spelling)
    }
  }

  @names_filed(@resolve(name))
}

fn Locale.names_filed(self, name: Resolved) -> List<Text> {
  parts = name.parts()
  if parts.single() is some(only) { return [only] }

  set = @patterns_for(parts)
  chosen = set.best(set.sorted, name)
  if chosen.is_replaced_for(name) { [parts.preferred] } else { chosen.names_shown(name, @spelling) }
}

// Returns the positions of the names, in the order of their sorted forms. They're compared part by
// part, ignoring case, accents and punctuation except to break a tie.
pub fn Locale.sort_order(self, group: [Name]) -> List<Size> {
  claim terminates
  claim result.size == group.size and every who in 0..group.size { result.has(who) }

  // Nobody is listed after someone who's filed later, and ties stay in the order given.
  claim every later, b in result {
    every a in result[..later] {
      a < group.size
        and b < group.size
        and (@sort_key(group[a]) < @sort_key(group[b])
          or (@sort_key(group[a]) == @sort_key(group[b]) and a < b))
    }
  }

  filing_order(group.map(name => @sort_key(name)))
}

fn Locale.sort_key(self, name: Name) -> SortKey {
  claim result.0 == @sort_parts(name).map(filing_key) and result.1 == @format(name, :sorted)

  (@sort_parts(name).map(filing_key), @format(name, :sorted))
}

// An ambiguous form is as long as it can get, and still reads the same as someone else's. Its
// number is the position of the first person who has it, so those who clash have the same one.
pub type ShortForm = distinct(Text) | ambiguous(Text, Size)

// Returns the form whether or not it's distinct.
pub fn ShortForm.text(self) -> Str {
  match self {
    :distinct(text) | :ambiguous(text, _) => text
  }
}

// Returns a form for each member of the group, in the same order. `earlier` has the forms that they
// had before, in that order too. A member whose entry is exactly one of their forms keeps it,
// unless they'd be reported with it while it could still grow. Anyone else is a newcomer.
pub fn Locale.short_forms(self, group: [Name], earlier: [Text] = []) -> List<ShortForm> {
  claim terminates
  claim result.size == group.size
  claim every who, form in result { @ladder(group[who]).has(form.text()) }

  // The rules on single names and on order hold in any group.
  claim every who, form in result {
    every only: Text {
      if group[who].is_just(only) or @resolve(group[who]).parts().is_just(only) {
        form.text() == only
      }
    }
  }

  claim every who, form in result { @is_in_own_order(form.text(), @resolve(group[who])) }

  // Exactly those whose forms read the same are reported, and they're reported together.
  claim every who, form in result {
    (form is :ambiguous(_, _))
      == any other in 0..result.size { other != who and @reads_same(form, result[other]) }
  }

  claim every a in result {
    every b in result {
      if a is :ambiguous(_, first) and b is :ambiguous(_, second) {
        (first == second) == @reads_same(a, b)
      }
    }
  }

  // The number is the position of the first member with that form.
  claim every form in result {
    if form is :ambiguous(_, first) {
      first < result.size
        and @reads_same(form, result[first])
        and every other in 0..first { not @reads_same(form, result[other]) }
    }
  }

  // Nobody is reported while their form could still grow.
  claim every who, form in result {
    if form is :ambiguous(text, _) { @ladder(group[who]).last() == text }
  }

  // An entry that counts is kept, unless it can grow and someone else has had it too or ends there.
  claim every who, form in result {
    if has_entry(@ladders(group), earlier, who) and form.text() != earlier[who] {
      @ladder(group[who]).last() != earlier[who] and any other in 0..result.size {
        other != who
          and (@reading_key(result[other].text()) == @reading_key(earlier[who])
            or (has_entry(@ladders(group), earlier, other)
              and @reading_key(earlier[other]) == @reading_key(earlier[who])))
      }
    }
  }

  // If everyone has an entry that counts, and only last forms are shared, they're all kept.
  claim if can_all_keep(@ladders(group), earlier, @spelling) {
    every who, form in result { form.text() == earlier[who] }
  }

  // Nobody is newly given a form that such a member has needed, unless it's their last.
  claim every who, form in result {
    if is_needed(@reading_key(form.text()), @ladders(group), earlier, @spelling) {
      earlier.get(who) == form.text() or @ladder(group[who]).last() == form.text()
    }
  }

  // A newcomer's form only grows if the shortest could be someone else's.
  claim every who, form in result {
    shortest = @ladder(group[who])[0]
    has_entry(@ladders(group), earlier, who)
      or form.text() == shortest
      or is_anothers(shortest, who, @ladders(group), @spelling)
  }

  // Each form has grown until nobody else has needed it, and no further than it had to.
  claim any stops: List<Size> {
    open = open_ladders(@ladders(group), earlier, @spelling)
    all_keys = @reading_keys(open)
    is_settled(all_keys, stops)
      and is_least(all_keys, stops)
      and every who, form in result { open[who].get(stops[who]) == form.text() }
  }

  ladders = open_ladders(@ladders(group), earlier, @spelling)
  keys = @reading_keys(ladders)
  steps = choose_steps(keys)
  proof reasons_to_move(@ladders(group), earlier, @spelling, ladders, keys, steps)

  clashes = find_clashes(List.filled_by(group.size, who => keys[who][steps[who]]))
  List.filled_by(group.size, who => {
    form = ladders[who][steps[who]]
    if clashes[who] is some(first) { :ambiguous(form, first) } else { :distinct(form) }
  })
}

// A group that gives back the forms that it just got has the same answers again.
pub proof fn short_forms_stay(locale: Locale, group: [Name], earlier: [Text], texts: [Text]) {
  require texts.size == group.size
  require every who, form in locale.short_forms(group, earlier) { texts[who] == form.text() }

  claim locale.short_forms(group, texts) == locale.short_forms(group, earlier)

  before = locale.short_forms(group, earlier)
  after = locale.short_forms(group, texts)
  prove can_all_keep(locale.ladders(group), texts, locale.spelling)
  same_reports(locale, before, after)
}

// Who's reported depends on the texts alone.
proof fn same_reports(locale: Locale, a: [ShortForm], b: [ShortForm]) {
  require a.size == b.size and every who, form in a { form.text() == b[who].text() }
  require locale.reports_clashes(a), locale.reports_clashes(b)

  claim a == b
}

spec fn Locale.reports_clashes(self, forms: [ShortForm]) -> Bool {
  every who, form in forms {
    (form is :ambiguous(_, _))
        == (any other in 0..forms.size { other != who and @reads_same(form, forms[other]) })
      and if form is :ambiguous(_, first) {
        first < forms.size
          and @reads_same(form, forms[first])
          and every other in 0..first { not @reads_same(form, forms[other]) }
      }
  }
}

fn Locale.ladders(self, group: [Name]) -> List<Ladder> {
  claim result.size == group.size and every who, forms in result { forms == @ladder(group[who]) }

  group.map(name => @ladder(name))
}

fn Locale.reading_keys(self, ladders: [Ladder]) -> List<Ladder> {
  claim result.size == ladders.size and every who, keys in result {
    keys.size == ladders[who].size
      and every at, key in keys { key == @reading_key(ladders[who][at]) }
  }

  ladders.map(ladder => Ladder(ladder.map(form => @reading_key(form))))
}

// Which letters are each other's capitals depends on the locale.
fn Locale.reading_key(self, form: Str) -> Text { reading_key(form, @spelling) }

pub spec fn Locale.reads_same(self, a: ShortForm, b: ShortForm) -> Bool {
  @reading_key(a.text()) == @reading_key(b.text())
}

fn Locale.ladder(self, name: Name) -> Ladder {
  claim result == @possible_forms(@resolve(name))

  @possible_forms(@resolve(name))
}

// Returns the forms that a person can have, without the steps that don't suit them.
fn Locale.possible_forms(self, name: Resolved) -> Ladder {
  claim every only: Text {
    if name.parts().is_just(only) { result == [only] }
  }

  // Anyone else has a form for each step that suits them, or else just one with all their names.
  claim if name.parts().has_several() {
    own = @patterns_for(name.parts())
    forms = @forms_for(own.short, name)
    if forms.size > 0 { result == forms } else { result == [own.plain.format(name, @spelling)] }
  }

  claim every form in result { @is_in_own_order(form, name) }
  claim if name.parts().is_split() { result[0] == name.parts().preferred }

  if name.parts().single() is some(only) { return [only] }

  set = @patterns_for(name.parts())
  var forms = List<Text>()
  for at, step in set.short {
    invariant forms == @forms_for(set.short[..at], name)
    invariant every form in forms { @is_in_own_order(form, name) }

    is_allowed = match name.parts().preference {
      :absent => true
      :split(_, _) => at > 0 and step.spells_both_pieces(name)
      :same_as_given | :nickname(_) | :family_name(_) =>
        step.extent_of_preferred(name) is not :hidden
    }

    if step.can_name(name) and is_allowed {
      forms.push(step.format(name, @spelling))
    } else if at == 0 and name.parts().preferred != "" {
      forms.push(name.parts().preferred)
    }
  }

  if forms.is_empty() { forms.push(set.plain.format(name, @spelling)) }
  forms
}

// The forms that some steps give. If the first step doesn't suit someone who has a preferred name,
// or theirs is split, that name alone takes its place.
spec fn Locale.forms_for(self, steps: [Pattern], name: Resolved) -> [Text] {
  is_replaced = name.parts().preferred != ""
    and steps.size > 0
    and (name.parts().is_split() or not suits(steps[0], name))
  used = if is_replaced { steps[1..] } else { steps }
  forms = used.filter(step => suits(step, name)).map(step => step.format(name, @spelling))
  if is_replaced { [name.parts().preferred] + forms } else { forms }
}

spec fn suits(step: Pattern, name: Resolved) -> Bool {
  step.can_name(name)
    and if name.parts().is_split() {
      step.spells_both_pieces(name)
    } else {
      name.parts().preferred == "" or step.extent_of_preferred(name) is not :hidden
    }
}

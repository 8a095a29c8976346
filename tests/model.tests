// Compares the public calls with a slow model of README.md and NOTES.md, which shares no code with
// the package. Each list of patterns is drawn separately, so that using the wrong one shows. Fields
// are only divided by spaces here, since layout.tests and rules.tests try the punctuation.
import names { Conventions, Locale, Name, Order, Patterns, Person, ShortForm, Spelling }

type Field =
  | given
  | family
  | middle
  | title
  | first_family
  | later_family
  | last_family
  | earlier_family
  | suffix

type Modifier = plain | initials | letter | upper | lower | upper_letter | capital
type Portion = whole | core | particle
data Slot { field: Field, portion: Portion = :whole, modifier: Modifier }
type Slots = List<Slot> where 1 <= it.size <= 3
type Choices = List<Slots> where 1 <= it.size <= 3
data Lists { formal: Choices, informal: Choices, sorted: Choices, short: Choices }

table Listed | words: Str {
  usual      | "de|de la|d'"
  empty      | ""
  separate   | "la|de"
}

fn Listed.entries(self) -> List<Text> {
  @words.split('|').filter(entry => entry != "").map(entry => "{entry}")
}

data Culture {
  default_order: Order,
  given_first: Lists,
  family_first: Lists,
  is_turkish: Bool,
  particles: Listed,
}

fn Slot.is_name(self) -> Bool { @field is not :title | :suffix and @portion is not :particle }
fn Slot.is_family(self) -> Bool { @is_name() and @field is not :given | :middle }
fn Slot.is_one_letter(self) -> Bool { @modifier is :letter | :upper_letter }

fn Slot.is_core(self) -> Bool {
  @portion is :core or (@portion is :whole and @is_one_letter())
}

fn Slot.is_spelled_out(self) -> Bool {
  @is_name() and @modifier is :plain | :upper | :lower | :capital
}

// Makes drawn slots into patterns that a locale accepts: each has a name, and is in the order.
fn valid(choices: Choices, order: Order?) -> List<List<Slot>> {
  choices.map(drawn => {
    var slots: List<Slot> = drawn
    for edit slot in slots {
      if slot.field is :title | :given | :middle | :suffix { slot.portion = :whole }
    }

    if not slots.any(slot => slot.is_name()) {
      slots.push(Slot { field: :given, modifier: :plain })
    }

    if order is some(first) {
      slots.sort_by(slot => slot.is_family() == (first is :given_first))
    }

    slots
  })
}

fn sources(choices: Choices, order: Order?) -> List<Text> {
  portions = ["", ":core", ":particle"]
  modifiers = ["", ":initials", ":letter", ":upper", ":lower", ":letter:upper", ":capital"]
  valid(choices, order).map(slots => {
    slots
      .map(
        slot => "\{{slot.field.name}{portions[Int(slot.portion)]}{modifiers[Int(slot.modifier)]}}"
      )
      .join(" ")
  })
}

fn Lists.patterns(self, order: Order) -> Patterns {
  Patterns {
    formal: sources(@formal, order),
    informal: sources(@informal, order),
    sorted: sources(@sorted, none),
    short: sources(@short, order),
  }
}

fn Culture.locale(self) -> Locale {
  Locale(Conventions {
    default_order: @default_order,
    given_first: @given_first.patterns(:given_first),
    family_first: @family_first.patterns(:family_first),
    spelling: if @is_turkish {
      Spelling { initial_mark: "·", initial_separator: "", has_dotted_i: true }
    } else {
      Spelling {}
    },
    particles: @particles.entries(),
  })
}

type Pick = Int where 0 <= it <= 2
type FamilyPick = Int where 0 <= it <= 4

type Preference =
  | nothing
  | nickname
  | given
  | middle
  | last_family
  | whole_family
  | before_last_family
  | before_whole_family
  | after_first_family
  | after_whole_family
  | between_family
  | last_core
  | whole_core
  | before_last_core
  | after_whole_core
  | between_cores
  | particle_first
  | particle_last

data Sketch {
  has_title: Bool,
  given: Pick,
  has_middle: Bool,
  family: [FamilyPick; 3],
  has_suffix: Bool,
  preference: Preference,
  order: Order?,
  particles: Listed?,
}

// The person as a form might record them, with stray spaces and placeholders.
fn Sketch.typed(self) -> Person {
  given = ["-", "Gil ", "gia Mei"][@given]
  middle = if @has_middle { " Mia" } else { " " }
  family = @family
    .map(pick => [".", " Finn", "de Vries", "de la Rue", "d'Ors"][pick])
    .map(part => "{part}")
  (first, last) = (cleaned(family[0]), cleaned(family[2]))
  whole = family.map(cleaned).filter(part => part != "").join(" ")
  Person {
    title: if @has_title { "Sir " } else { "." },
    given,
    middle,
    family,
    suffix: if @has_suffix { " ii" } else { " " },
    preferred: match @preference {
      :nothing => "."
      :nickname => "Pip "
      :given => given
      :middle => middle
      :last_family => family[2]
      :whole_family => whole
      :before_last_family => "Pip {last}"
      :before_whole_family => "Gil {whole}"
      :after_first_family => "{first} Pip Jo"
      :after_whole_family => "{whole} Pip"
      :between_family => "{first} Pip {last}"
      :last_core => usual_core(last)
      :whole_core => usual_core(whole)
      :before_last_core => "Pip {usual_core(last)}"
      :after_whole_core => "{usual_core(whole)} Pip"
      :between_cores => "{usual_core(first)} Pip {last.trim_prefix("de ")}"
      :particle_first => "de {usual_core(last)}"
      :particle_last => "{first} la"
    },
    order: @order,
    particles: @particles.map(listed => listed.entries()),
  }
}

fn cleaned(part: Str) -> Text {
  if part.trim() is "." | "-" { "" } else { part.trim() }
}

fn Sketch.tidied(self) -> Person {
  typed = @typed()
  Person {
    title: cleaned(typed.title),
    given: cleaned(typed.given),
    middle: cleaned(typed.middle),
    family: typed.family.map(cleaned).filter(part => part != ""),
    suffix: cleaned(typed.suffix),
    preferred: cleaned(typed.preferred),
    order: typed.order,
  }
}

// The longest entry that a family name begins with, or else nothing.
fn particle_of(name: Str, entries: [Text]) -> Text {
  found = entries.filter(entry => name.starts_with(if entry == "d'" { entry } else { "{entry} " }))
  found.max_by(entry => entry.size) else ""
}

fn core_of(name: Str, entries: [Text]) -> Text {
  name.trim_prefix(particle_of(name, entries)).trim()
}

fn usual_core(name: Str) -> Text { core_of(name, Listed.usual.entries()) }

// Words that a preferred name may match, and the family name that then loses its particle.
data Candidate { words: Text, bare: Int? = none }

// Those for all of the family names together, and then those for each one. Cores come last.
fn candidates(family: [Text], entries: [Text]) -> [List<Candidate>; 2] {
  whole = family.join(" ")
  cores =
    List.filled_by(family.size, at => Candidate { words: core_of(family[at], entries), bare: at })
  [
    [Candidate { words: whole }, Candidate { words: core_of(whole, entries), bare: 0 }],
    family.map(words => Candidate { words }) + cores,
  ]
}

// What the preferred name matches, and the rest of it.
fn find_match(person: Person, entries: [Text]) -> (Candidate, Text)? {
  [all, each_one] = candidates(person.family, entries)
  if (all + each_one).first_where(each => each.words == person.preferred) is some(found) {
    return (found, "")
  }

  for tried in [all, each_one] {
    longest_first = tried.sorted_by(each => -each.words.size)
    for found in longest_first {
      if person.preferred.strip_suffix(" {found.words}") is some(rest) { return (found, rest) }
    }

    for found in longest_first {
      if person.preferred.strip_prefix("{found.words} ") is some(rest) { return (found, rest) }
    }
  }

  none
}

// A person as they're to be shown. `piece` is the family name at one end of their preferred name,
// and `particles` has one for each family name.
data Resolved { person: Person, piece: Text? = none, particles: List<Text> }

fn Sketch.resolved(self, entries: [Text]) -> Resolved {
  var person = @tidied()
  var particles = person.family.map(name => particle_of(name, entries))
  if person.preferred == "" or person.preferred == person.given {
    return Resolved { person, particles }
  }

  person.middle = ""
  (found, rest) = find_match(person, entries)
    else return Resolved { person: Person { ..person, given: person.preferred }, particles }

  person.given = rest
  if found.bare is some(at) {
    person.family[at] = core_of(person.family[at], entries)
    particles[at] = ""
  }

  Resolved { person, piece: if rest == "" { none } else { found.words }, particles }
}

fn Sketch.has_name(self) -> Bool { not names_of(@resolved([]).person).is_empty() }

fn names_of(person: Person) -> List<Text> {
  ([person.given, person.middle].map(part => "{part}") + person.family).filter(part => part != "")
}

// One person in one culture.
data Model {
  person: Person,
  piece: Text?,
  particles: List<Text>,
  entries: List<Text>,
  order: Order,
  lists: Lists,
  is_turkish: Bool,
}

fn Model.new(culture: Culture, sketch: Sketch) -> Model {
  order = sketch.order else culture.default_order
  lists = if order is :given_first { culture.given_first } else { culture.family_first }
  entries = (sketch.particles else culture.particles).entries()
  Resolved { person, piece, particles } = sketch.resolved(entries)
  Model { person, piece, particles, entries, order, lists, is_turkish: culture.is_turkish }
}

// The positions of the family names that a field is for.
fn Model.positions(self, slot: Slot) -> List<Int> {
  List.filled_by(@person.family.size, at => at).filter(at => {
    is_last = at == @person.family.size - 1
    match slot.field {
      :family => true
      :first_family => at == 0
      :later_family => at > 0
      :last_family => is_last
      :earlier_family => not is_last
      else => false
    }
  })
}

fn Model.parts(self, slot: Slot) -> List<Text> {
  positions = @positions(slot)
  var parts = positions.map(at => @person.family[at])
  if positions.first() is some(at) {
    if slot.is_core() { parts[0] = parts[0].trim_prefix(@particles[at]).trim() }
    if slot.portion is :particle { parts = [@particles[at]] }
  }

  if slot.field is :title { parts.push(@person.title) }
  if slot.field is :given { parts.push(@person.given) }
  if slot.field is :middle { parts.push(@person.middle) }
  if slot.field is :suffix { parts.push(@person.suffix) }
  parts.filter(part => part != "")
}

fn Model.has(self, slot: Slot) -> Bool { not @parts(slot).is_empty() }

fn Model.spell(self, slot: Slot) -> Text {
  part = @parts(slot).join(" ")
  (mark, between, capital_i) = if @is_turkish { ("·", "", "İ") } else { (".", " ", "I") }
  match slot.modifier {
    :plain => part
    :initials => part.words().map(word => "{word[..1]}{mark}").join(between)
    :letter => part[..1]
    :upper => part.replace("i", capital_i).upper_ascii()
    :lower => part.lower_ascii()
    :upper_letter => part[..1].replace("i", capital_i).upper_ascii()
    :capital => part[..1].replace("i", capital_i).upper_ascii() + part[1..]
  }
}

fn Model.fill(self, slots: [Slot]) -> Text {
  shown = slots.filter(slot => @has(slot))
  var text = ""
  for at, slot in shown {
    if at > 0 and not @is_joined(shown[at - 1], slot) { text.add(" ") }
    text.add(@spell(slot))
  }

  text
}

// Of the particles here, only d' is written with no space before its core.
fn Model.is_joined(self, before: Slot, after: Slot) -> Bool {
  before.portion is :particle
    and @spell(before).lower_ascii() == "d'"
    and after.is_core()
    and @positions(before).first() == @positions(after).first()
}

fn Model.can_name(self, slots: [Slot]) -> Bool {
  spelled_out = slots.filter(slot => slot.is_spelled_out())
  needed = if spelled_out.is_empty() { slots.filter(slot => slot.is_name()) } else { spelled_out }
  needed.any(slot => @has(slot))
}

fn Model.shows_preferred(self, slot: Slot) -> Bool {
  // A field that's shortened stands for whole names, with their particles.
  parts =
    @parts(if slot.is_spelled_out() { slot } else { Slot { field: slot.field, modifier: :plain } })
  slot.is_name()
    and (parts.join(" ") == @person.preferred
      or parts.first_items(if slot.is_one_letter() { 1 } else { 3 }).has(@person.preferred))
}

fn Model.all_names(self) -> List<Slot> {
  fields: [Field; 3] = if @order is :given_first {
    [:given, :middle, :family]
  } else {
    [:family, :given, :middle]
  }

  fields.map(field => Slot { field, modifier: :plain })
}

fn Model.best(self, patterns: [List<Slot>]) -> List<Slot> {
  usable = patterns.filter(slots => @can_name(slots))
  usable.first_where(slots => slots.all(slot => @has(slot))) else usable.last() else @all_names()
}

// Whether the preferred name alone takes the place of a formal or a sorted pattern.
fn Model.replaces(self, slots: [Slot]) -> Bool {
  if @person.preferred == "" or not slots.any(slot => slot.field is :given) { return false }

  shown = slots
    .filter(slot => slot.is_family())
    .flat_map(slot => copy @positions(slot).first_items(if slot.is_one_letter() { 1 } else { 3 }))

  if @piece is not none { return shown.is_empty() and @entries.has(@person.given) }

  names = Set.of(shown).keys().sorted().map(at => @person.family[at])
  @person.given == "" and not names.has(@person.preferred) and names.join(" ") != @person.preferred
}

fn Model.full_form(self, patterns: [List<Slot>]) -> Text {
  if names_of(@person) is [only] { return only }
  if @replaces(@best(patterns)) { @person.preferred } else { @fill(@best(patterns)) }
}

fn Model.formal(self) -> Text { @full_form(valid(@lists.formal, @order)) }

fn Model.informal(self) -> Text {
  if names_of(@person) is [only] { return only }
  if @piece is not none { return @person.preferred }
  patterns = valid(@lists.informal, @order)
  if @person.preferred == "" { return @fill(@best(patterns)) }

  greetings =
    patterns.filter(slots => slots.any(slot => slot.is_spelled_out() and @shows_preferred(slot)))
  if greetings.is_empty() { @person.preferred } else { @fill(@best(greetings)) }
}

fn Model.sorted(self) -> Text { @full_form(valid(@lists.sorted, none)) }

fn Model.sort_parts(self) -> List<Text> {
  if names_of(@person).size == 1 { return names_of(@person) }
  chosen = @best(valid(@lists.sorted, none))
  if @replaces(chosen) { return [@person.preferred] }

  slots = chosen.filter(slot => slot.is_name())
  var runs = List<List<Slot>>()
  for at, slot in slots {
    if not (at > 0 and slot.is_family() and slots[at - 1].is_family()) { runs.push([]) }
    runs[runs.size - 1].push(slot)
  }

  runs.map(run => @fill(run)).filter(part => part != "")
}

fn Model.ladder(self) -> List<Text> {
  if names_of(@person).size == 1 { return names_of(@person) }
  steps = valid(@lists.short, @order)
  if @piece is some(piece) {
    later = steps[1..].filter(slots => @spells_both(slots, piece))
    return [@person.preferred] + later.map(slots => @fill(slots))
  }

  var forms = steps.filter(slots => @suits(slots)).map(slots => @fill(slots))
  if @person.preferred != "" and not @suits(steps[0]) { forms.insert(0, @person.preferred) }
  if forms.is_empty() { forms.push(@fill(@all_names())) }
  forms
}

fn Model.suits(self, slots: [Slot]) -> Bool {
  @can_name(slots) and (@person.preferred == "" or slots.any(slot => @shows_preferred(slot)))
}

fn Model.spells_both(self, slots: [Slot], piece: Str) -> Bool {
  spelled_out = slots.filter(slot => slot.is_spelled_out())
  family = spelled_out.filter(slot => slot.is_family()).flat_map(slot => @parts(slot))
  spelled_out.any(slot => slot.field is :given)
    and List.filled_by(family.size, at => at).any(at => {
      family[at] == piece or family[at..].first_items(@person.family.size).join(" ") == piece
    })
}

test "one person's forms agree with the model" (culture: Culture, sketches: [Sketch; 4]) {
  locale = culture.locale()

  // Few sketches have no name at all, so one is made that has at most a preferred one.
  bare = Sketch { ..sketches[0], given: 0, has_middle: false, family: [0, 0, 0] }
  for sketch in sketches[..] + [bare] {
    if not sketch.has_name() {
      expect Name(sketch.typed()) fails _
      continue
    }

    name = Name(sketch.typed())
    model = Model(culture, sketch)
    expect locale.format(name, :formal) == model.formal()
    expect locale.format(name, :informal) == model.informal()
    expect locale.format(name, :sorted) == model.sorted()
    expect locale.sort_parts(name) == model.sort_parts()
  }
}

test "any two fields after a particle agree with the model" (
  culture: Culture,
  sketch: Sketch,
  slots: [Slot; 3],
) {
  // Few drawn patterns have a particle before its own core, so this one is made to.
  formal: Slots = [
    Slot { ..slots[0], field: each(:family, :later_family, :last_family), portion: :particle },
    slots[1],
    Slot { ..slots[2], field: each(:family, :later_family, :last_family) },
  ]

  lists = Lists { ..culture.given_first, formal: [formal] }
  joining = Culture { ..culture, given_first: lists, family_first: lists }
  ors = Sketch { ..sketch, family: [sketch.family[0], sketch.family[1], 4] }
  expect joining.locale().format(Name(ors.typed()), :formal) == Model(joining, ors).formal()
}

type Group = List<Sketch> where it.size <= 6

// In each round, every newcomer moves on whose form reads like one that someone else has or has
// had. Once they've all stopped, those who'd be reported with a kept form that isn't their last
// give it up, and the rounds go on.
fn short_forms(ladders: [List<Text>], earlier: [Text] = []) -> List<ShortForm> {
  // İ only comes from a Turkish locale, and I only from another.
  keys = ladders.map(ladder => ladder.map(form => form.replace("İ", "i").lower_ascii()))
  kept = List.filled_by(ladders.size, who => {
    entry = earlier.get(who) else ""
    if entry == "" { none } else { ladders[who].find(entry) }
  })

  var steps = kept.map(step => step else 0), is_keeping = kept.map(step => step is not none)
  loop {
    next = List.filled_by(ladders.size, who => {
      var others = List.filled_by(ladders.size, other => keys[other][..steps[other] + 1])
      others[who] = keys[who][..(kept[who] else 0)]  // Nobody goes back to a form that they passed.
      is_moving = not is_keeping[who] and others.any(had => had.has(keys[who][steps[who]]))
      if is_moving { min(steps[who] + 1, ladders[who].size - 1) } else { steps[who] }
    })

    if next != steps {
      steps = next
      continue
    }

    forms = reported(ladders, keys, steps)
    is_still_keeping = List.filled_by(ladders.size, who => {
      is_keeping[who] and (forms[who] is :distinct(_) or ladders[who].last() == forms[who].text())
    })

    if is_still_keeping == is_keeping { return forms }
    is_keeping = is_still_keeping
  }
}

fn reported(ladders: [List<Text>], keys: [List<Text>], steps: [Int]) -> List<ShortForm> {
  ends = List.filled_by(ladders.size, who => keys[who][steps[who]])
  List.filled_by(ladders.size, who => {
    form = ladders[who][steps[who]]
    first = ends.find(ends[who]) else panic("it's in the list")
    if ends.count(end => end == ends[who]) > 1 { :ambiguous(form, first) } else { :distinct(form) }
  })
}

test "a group's short forms agree with the model" (culture: Culture, drawn: Group) {
  // The first member has a twin, so that someone always goes through all of their forms.
  named = drawn.filter(sketch => sketch.has_name())
  sketches = named + named.first_items(1)
  expect culture.locale().short_forms(sketches.map(sketch => Name(sketch.typed())))
    == short_forms(sketches.map(sketch => Model(culture, sketch).ladder()))
}

// An entry is one of the member's forms, the same in capitals, or empty.
type Entry = own(u8) | recased(u8) | empty

// Extra entries are made from the first members' forms.
fn earlier_forms(ladders: [List<Text>], entries: [Entry]) -> List<Text> {
  List.filled_by(entries.size, who => {
    ladder: List<Text> = if ladders.is_empty() { ["Gil"] } else { ladders[who % ladders.size] }
    match entries[who] {
      :own(pick) => ladder[Int(pick) % ladder.size]
      :recased(pick) => ladder[Int(pick) % ladder.size].upper_ascii()
      :empty => ""
    }
  })
}

test "short forms that start from earlier ones agree with the model" (
  culture: Culture,
  drawn: Group,
  entries: List<Entry>,
) {
  named = drawn.filter(sketch => sketch.has_name())
  sketches = named + named.first_items(1)
  ladders = sketches.map(sketch => Model(culture, sketch).ladder())
  earlier = earlier_forms(ladders, entries)
  expect culture.locale().short_forms(sketches.map(sketch => Name(sketch.typed())), earlier)
    == short_forms(ladders, earlier)
}

type Word = Int where 0 <= it < 10

test "forms that clash at any step agree with the model, and stay once they're given back" (
  members: [([Word; 4], Pick); 5],
  entries: [Entry; 5],
) {
  // Each step shows one part, so a member's forms are just the words that were drawn.
  steps: List<Text> = [`{given}`, `{middle}`, `{first_family}`, `{last_family}`]
  patterns = Patterns { formal: steps, informal: steps, sorted: steps, short: steps }
  locale = Locale(Conventions {
    default_order: :given_first,
    given_first: patterns,
    family_first: patterns,
  })

  words = ["Al", "AL", "Bo", "BO", "Cy", "Ed", "Jo", "Lu", "Mo", "Vy"]
  ladders = members[..each(2, 3, 5)].map(((picks, length)) => {
    picks[..[4, 3, 1][length]].map(pick => "{words[pick]}")
  })

  group = ladders.map(ladder => Name(Person {
    given: ladder[0],
    middle: ladder.get(1) else "",
    family: ladder[min(2, ladder.size)..],
  }))

  earlier = earlier_forms(ladders, entries[..each(0, 2, 5)])
  forms = locale.short_forms(group, earlier)
  expect forms == short_forms(ladders, earlier)
  expect locale.short_forms(group, forms.map(form => copy form.text())) == forms
}

// The words are in ASCII, apart from the capital of i and the marks after initials.
fn filed(part: Str) -> Text {
  part.replace("İ", "i").lower_ascii().replace(".", "").replace("·", "").replace("'", "")
}

test "a group's sorted order agrees with the model" (culture: Culture, drawn: Group) {
  sketches = drawn.filter(sketch => sketch.has_name())
  var rows = List.filled_by(sketches.size, who => {
    model = Model(culture, sketches[who])
    (model.sort_parts().map(filed), model.sorted(), Size(who))
  })

  rows.sort_with((a, b) => a < b)
  expect culture.locale().sort_order(sketches.map(sketch => Name(sketch.typed())))
    == rows.map(row => row.2)
}

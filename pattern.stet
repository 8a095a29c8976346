// One pattern, such as "{family}, {given}", and the choice among several.
import ./layout { Layout }
import ./person { Name, Order }
import ./problem { PatternError }

// A personal name is a given or a middle one. An extra isn't a name at all.
type Kind = personal | family | extra

table Field      | kind: Kind {
  title          | :extra
  given          | :personal
  middle         | :personal
  family         | :family
  first_family   | :family
  later_family   | :family
  last_family    | :family
  earlier_family | :family
  suffix         | :extra
}

type Slot { field: Field }

pub type Pattern { slots: List<Slot>, layout: Layout }

pub fn Pattern.parse(source: Str) -> Pattern fails PatternError {
  layout = Layout.parse(source)
  slots = layout.fields.map(text => parse_slot(source, text))
  if not slots.any(slot => slot.is_name()) {
    fail PatternError { pattern: source, problem: :shows_no_name }
  }

  Pattern { slots, layout }
}

fn parse_slot(source: Str, text: Str) -> Slot fails PatternError {
  field = Field.from_name(text.trim())
    else fail PatternError { pattern: source, problem: :unknown_field(text) }

  Slot { field }
}

fn Slot.is_name(self) -> Bool { @field.kind != :extra }

// Returns the part of the name that the slot is for, which is empty if it's absent.
fn Slot.part(self, name: Name) -> Text {
  others = max(name.family.size - 1, 0)
  match @field {
    :title => name.title
    :given => name.given
    :middle => name.middle
    :family => name.family.join(" ")
    :first_family => name.family.first_items(1).join(" ")
    :later_family => name.family.last_items(others).join(" ")
    :last_family => name.family.last_items(1).join(" ")
    :earlier_family => name.family.first_items(others).join(" ")
    :suffix => name.suffix
  }
}

pub fn Pattern.format(self, name: Name) -> Text {
  @layout.fill(@slots.map(slot => slot.part(name)))
}

// Whether the person has every part that the pattern asks for.
pub fn Pattern.is_complete(self, name: Name) -> Bool { @slots.all(slot => slot.part(name) != "") }

// Whether the pattern shows enough to name the person, which a title alone doesn't.
pub fn Pattern.can_name(self, name: Name) -> Bool {
  @slots.any(slot => slot.is_name() and slot.part(name) != "")
}

// Whether the pattern has a field for the name that the person prefers.
pub fn Pattern.shows_preferred(self, name: Name) -> Bool {
  @slots.any(slot => {
    slot.part(name) == name.preferred or (slot.field is :family and name.family.has(name.preferred))
  })
}

// Whether all the names that `order` puts first come before all those that it puts last.
pub fn Pattern.keeps(self, order: Order) -> Bool {
  (first, last) = match order {
    :given_first => (Kind.personal, Kind.family)
    :family_first => (Kind.family, Kind.personal)
  }

  start = @slots.find_where(slot => slot.field.kind == last) else return true
  not @slots[start..].any(slot => slot.field.kind == first)
}

// Of the patterns that are allowed and can name the person, returns the position of the first
// that's complete, or else of the last.
pub fn choose(patterns: [Pattern], name: Name, is_allowed: fn(Pattern) -> Bool) -> Size? {
  var chosen: Size? = none
  for at, pattern in patterns {
    if not (is_allowed(pattern) and pattern.can_name(name)) { continue }
    if pattern.is_complete(name) { return at }
    chosen = at
  }

  chosen
}

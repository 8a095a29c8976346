// One field of a pattern with its modifiers, such as {family:letter}, and what it shows of a name.
part of pattern

// A personal name is a given or a middle one. An extra isn't a name at all.
type Kind = personal | family | extra

table Field      | kind: Kind {
  title          | :extra
  given          | :personal
  middle         | :personal
  family         | :family
  first_family   | :family
  later_family   | :family
  last_family    | :family
  earlier_family | :family
  suffix         | :extra
}

type Portion = core | particle
type Shortening = initials | letter
type Casing = upper | lower | capital

type Slot {
  field: Field,
  portion: Portion? = none,
  shortening: Shortening? = none,
  casing: Casing? = none,
}
  claim @portion is none or @field.kind is :family

// Reads a field and its modifiers, as in "family:letter:upper".
fn parse_slot(source: Str, text: Str) -> Slot fails PatternError {
  words = text.split(':').map(word => word.trim())
  field = Field.from_name(words[0])
    else fail PatternError { pattern: source, problem: :unknown_field(words[0]) }

  var slot = Slot { field }
  for word in words[1..] {
    if field.kind is :family and slot.portion is none and Portion.from_name(word) is some(portion) {
      slot.portion = portion
    } else if slot.shortening is none and Shortening.from_name(word) is some(shortening) {
      slot.shortening = shortening
    } else if slot.casing is none and Casing.from_name(word) is some(casing) {
      slot.casing = casing
    } else {
      fail PatternError { pattern: source, problem: :bad_modifier(word) }
    }
  }

  // A family name's letter is its core's, unless the pattern asks for its particle's.
  if field.kind is :family and slot.portion is none and slot.shortening is some(:letter) {
    slot.portion = :core
  }

  slot
}

// A particle alone is treated like a suffix.
fn Slot.kind(self) -> Kind {
  if @portion is some(:particle) { :extra } else { @field.kind }
}

fn Slot.is_name(self) -> Bool { @kind() != :extra }

fn Slot.is_shortened(self) -> Bool { @shortening is not none }

fn Slot.is_spelled_out(self) -> Bool { @is_name() and not @is_shortened() }

// Returns the range of the family names that the field is for, as its start and end.
fn Field.family_range(self, name: Name) -> (Size, Size) {
  claim result.0 <= result.1 <= name.family.size

  count = name.family.size
  (second, last) = (min(1, count), max(count - 1, 0))
  match self {
    :title | :given | :middle | :suffix => (0, 0)
    :family => (0, count)
    :first_family => (0, second)
    :later_family => (second, count)
    :last_family => (last, count)
    :earlier_family => (0, last)
  }
}

fn Field.family_names(self, name: Name) -> [Text] {
  spec count = name.family.size

  claim match self {
    :family => result == name.family
    :first_family if count > 0 => result == [name.family[0]]
    :later_family if count > 0 => result == name.family[1..]
    :last_family if count > 0 => result == [name.family[count - 1]]
    :earlier_family if count > 0 => result == name.family[..count - 1]
    else => result.size == 0
  }

  (start, end) = @family_range(name)
  name.family[start..end]
}

// Returns the part that the field is for, before any modifier.
fn Field.part(self, name: Name) -> Text {
  match self {
    :title => name.title
    :given => name.given
    :middle => name.middle
    :suffix => name.suffix
    :family | :first_family | :later_family | :last_family | :earlier_family =>
      @family_names(name).join(" ")
  }
}

// Of several family names, only the first one's particle counts.
fn Slot.divided(self, name: Resolved) -> read Divided? {
  claim if result is some(divided) {
    @field.family_names(name.parts()).first() is some(first) and divided.is_of(first)
  }

  (start, end) = @field.family_range(name.parts())
  if start < end { name.divided_at(start) } else { none }
}

// Returns the slot's family names, without a particle that it leaves out.
fn Slot.names_kept(self, name: Resolved) -> List<Text> {
  var names = copy @field.family_names(name.parts())
  if @portion is some(:core) and @divided(name) is some(divided) { names[0] = divided.core }
  names
}

// Returns the part of the name that the slot is for, which is empty if it's absent.
fn Slot.part(self, name: Resolved) -> Text {
  match @portion {
    some(:particle) => @divided(name)?.particle else ""
    some(:core) if @divided(name) is not none => @names_kept(name).join(" ")
    else => @field.part(name.parts())
  }
}

// Choosing a pattern asks this of every slot, so it doesn't build the part.
fn Slot.has_part(self, name: Resolved) -> Bool {
  claim if @part(name) returns part { result == (part != "") }

  if @portion is some(:particle) { return @part(name) != "" }
  match @field {
    :title => name.parts().title != ""
    :given => name.parts().given != ""
    :middle => name.parts().middle != ""
    :suffix => name.parts().suffix != ""
    :family | :first_family | :later_family | :last_family | :earlier_family =>
      not @field.family_names(name.parts()).is_empty()
  }
}

fn Slot.format(self, name: Resolved, rules: Spelling) -> Text {
  // A part only changes if the pattern asks.
  claim if @shortening is none and @casing is none { result == @part(name) }

  part = @part(name)
  text = match @shortening {
    none => part
    some(:initials) => rules.initials(part)
    some(:letter) => copy letter(part)
  }

  match @casing {
    none => text
    some(:upper) => rules.upper(text)
    some(:lower) if @is_shortened() => rules.lower_initials(text)
    some(:lower) => rules.lower(text)
    some(:capital) => rules.capital(text)
  }
}

// Returns the range of the family names that the slot stands for. One letter only stands for the
// first of several.
fn Slot.range_covered(self, name: Name) -> (Size, Size) {
  (start, end) = @field.family_range(name)
  (start, if @shortening is some(:letter) { min(start + 1, end) } else { end })
}

// Returns the positions of the family names that the slot shows, if only as a core or an initial.
// A name such as "★" only has an initial if it's first, and there's no letter to take.
fn Slot.positions_shown(self, name: Resolved) -> List<Int> {
  claim every at in result {
    name.parts().family.get(at) is some(part) and @field.family_names(name.parts()).has(part)
  }

  (start, end) = @range_covered(name.parts())
  if @kind() is not :family or start == end { return [] }
  if @is_shortened() and not has_initial(@part(name)) { return [start] }

  var shown = List<Int>()
  for at in start..end {
    core = name.divided_at(at)?.core else name.parts().family[at]
    if @shortening is none or has_initial(core) { shown.push(at) }
  }

  shown
}

fn Slot.holds_preferred(self, name: Resolved) -> Bool {
  // It's found wherever a Name keeps it. Pattern.format claims that what's found is really shown.
  claim if @field is :given and name.parts().given == name.parts().preferred { result }
  claim if @field is :family
      and @shortening is none
      and (@portion is not some(:core) or @divided(name) is none)
      and is_family_name(name.parts().preferred, name.parts().family) {
    result
  }

  parts = name.parts()

  // A core's initial stands for the particle too, but a core that's spelled out doesn't.
  if @portion is some(:core) and @shortening is none {
    return @part(name) == parts.preferred or @names_kept(name).has(parts.preferred)
  }

  (start, end) = @range_covered(parts)
  parts.family[start..end].has(parts.preferred) or @field.part(parts) == parts.preferred
}

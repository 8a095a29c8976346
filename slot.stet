// One field of a pattern with its modifiers, such as {family:letter}, and what it shows of a name.
part of pattern

// A personal name is a given or a middle one. An extra isn't a name at all.
type Kind = personal | family | extra

table Field      | kind: Kind {
  title          | :extra
  given          | :personal
  middle         | :personal
  family         | :family
  first_family   | :family
  later_family   | :family
  last_family    | :family
  earlier_family | :family
  suffix         | :extra
}

type Portion = core | particle
type Shortening = initials | letter
type Casing = upper | lower | capital

type Slot {
  field: Field,
  portion: Portion? = none,
  shortening: Shortening? = none,
  casing: Casing? = none,
}
  claim @portion is none or @field.kind is :family

// Reads a field and its modifiers, as in "family:letter:upper".
fn parse_slot(source: Str, text: Str) -> Slot fails PatternError {
  words = text.split(':').map(word => word.trim())
  field = Field.from_name(words[0])
    else fail PatternError { pattern: source, problem: :unknown_field(words[0]) }

  var slot = Slot { field }
  for word in words[1..] {
    if field.kind is :family and slot.portion is none and Portion.from_name(word) is some(portion) {
      slot.portion = portion
    } else if slot.shortening is none and Shortening.from_name(word) is some(shortening) {
      slot.shortening = shortening
    } else if slot.casing is none and Casing.from_name(word) is some(casing) {
      slot.casing = casing
    } else {
      fail PatternError { pattern: source, problem: :bad_modifier(word) }
    }
  }

  // A family name's letter is its core's, unless the pattern asks for its particle's.
  if field.kind is :family and slot.portion is none and slot.shortening is some(:letter) {
    slot.portion = :core
  }

  slot
}

// A particle alone is treated like a suffix.
fn Slot.kind(self) -> Kind {
  if @portion is some(:particle) { :extra } else { @field.kind }
}

fn Slot.is_name(self) -> Bool { @kind() != :extra }

fn Slot.is_whole_name(self) -> Bool { @is_name() and @shortening is none }

// Returns those of the family names that the slot is for.
fn Slot.family_names(self, name: Resolved) -> [Text] {
  spec count = name.parts().family.size

  claim match @field {
    :family => result == name.parts().family
    :first_family if count > 0 => result == [name.parts().family[0]]
    :later_family if count > 0 => result == name.parts().family[1..]
    :last_family if count > 0 => result == [name.parts().family[count - 1]]
    :earlier_family if count > 0 => result == name.parts().family[..count - 1]
    else => result.size == 0
  }

  others = max(name.parts().family.size - 1, 0)
  match @field {
    :title | :given | :middle | :suffix => name.parts().family[..0]
    :family => name.parts().family
    :first_family => name.parts().family.first_items(1)
    :later_family => name.parts().family.last_items(others)
    :last_family => name.parts().family.last_items(1)
    :earlier_family => name.parts().family.first_items(others)
  }
}

// Returns the position of the first family name that the slot is for, if there is one.
fn Slot.first_position(self, name: Resolved) -> Int? {
  if @family_names(name).is_empty() { return none }
  match @field {
    :later_family => 1
    :last_family => name.parts().family.size - 1
    else => 0
  }
}

// Returns the part that the slot's field is for, with both its particle and its core.
fn Slot.whole_part(self, name: Resolved) -> Text {
  match @field {
    :title => name.parts().title
    :given => name.parts().given
    :middle => name.parts().middle
    :suffix => name.parts().suffix
    :family | :first_family | :later_family | :last_family | :earlier_family =>
      @family_names(name).join(" ")
  }
}

// Of several family names, only the first one's particle counts.
fn Slot.divided(self, name: Resolved) -> read Divided? {
  claim if result is some(divided) {
    @family_names(name).first() is some(first) and divided.is_of(first)
  }

  name.divided_at(try @first_position(name))
}

// Returns the slot's family names, without a particle that it leaves out.
fn Slot.names_kept(self, name: Resolved) -> List<Text> {
  var names = copy @family_names(name)
  if @portion is some(:core) and @divided(name) is some(divided) { names[0] = divided.core }
  names
}

// Returns the part of the name that the slot is for, which is empty if it's absent.
fn Slot.part(self, name: Resolved) -> Text {
  match @portion {
    some(:particle) => @divided(name)?.particle else ""
    some(:core) if @divided(name) is not none => @names_kept(name).join(" ")
    else => @whole_part(name)
  }
}

// Choosing a pattern asks this of every slot, so it doesn't build the part.
fn Slot.has_part(self, name: Resolved) -> Bool {
  claim if @part(name) returns part { result == (part != "") }

  if @portion is some(:particle) { return @part(name) != "" }
  match @field {
    :title => name.parts().title != ""
    :given => name.parts().given != ""
    :middle => name.parts().middle != ""
    :suffix => name.parts().suffix != ""
    :family | :first_family | :later_family | :last_family | :earlier_family =>
      not @family_names(name).is_empty()
  }
}

fn Slot.format(self, name: Resolved, rules: Spelling) -> Text {
  // A part only changes if the pattern asks.
  claim if @shortening is none and @casing is none { result == @part(name) }

  part = @part(name)
  text = match @shortening {
    none => part
    some(:initials) => rules.initials(part)
    some(:letter) => copy letter(part)
  }

  match @casing {
    none => text
    some(:upper) => rules.upper(text)
    some(:lower) if @shortening is not none => rules.lower_initials(text)
    some(:lower) => rules.lower(text)
    some(:capital) => rules.capital(text)
  }
}

// Returns the positions of the family names that the slot shows, if only as a core or an initial.
// A name such as "★" only has an initial if it's first, and there's no letter to take.
fn Slot.positions_shown(self, name: Resolved) -> List<Int> {
  claim every at in result {
    name.parts().family.get(at) is some(part) and @family_names(name).has(part)
  }

  if @kind() is not :family { return [] }

  first = @first_position(name) else return []
  names = @family_names(name)
  count = if @shortening is some(:letter) { 1 } else { names.size }
  if @shortening is not none and not has_initial(@part(name)) { return [first] }

  var shown = List<Int>()
  for at, part in names.first_items(count) {
    core = name.divided_at(first + at)?.core else part
    if @shortening is none or has_initial(core) { shown.push(first + at) }
  }

  shown
}

fn Slot.is_preferred(self, name: Resolved) -> Bool {
  // It's found wherever a Name keeps it. Pattern.format claims that what's found is really shown.
  claim if @field is :given and name.parts().given == name.parts().preferred { result }
  claim if @field is :family
      and @shortening is none
      and (@portion is not some(:core) or @divided(name) is none)
      and is_family_name(name.parts().preferred, name.parts().family) {
    result
  }

  // A core's initial stands for its whole name, but a core that's spelled out doesn't.
  if @portion is some(:core) and @shortening is none {
    return @part(name) == name.parts().preferred or @names_kept(name).has(name.parts().preferred)
  }

  family = @family_names(name)

  // One letter only stands for the first of several names.
  shown = if @shortening is some(:letter) { family.first_items(1) } else { family }
  @whole_part(name) == name.parts().preferred or shown.has(name.parts().preferred)
}

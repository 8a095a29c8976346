// Finds the particle that a family name begins with, such as "van der" or "al-".
import unicode
import ./compare { neutral_key, split_after_key, split_at_key }
import ./marks { says_nothing }

// A list of particles, by their keys. `sizes` has each size of key once, with the largest first, so
// that a name takes one lookup for each size and not one for each entry.
pub type Particles { keys: Set<Text> = Set(), sizes: List<Size> = [] }

// A family name that has a particle, as it was written. `space` is empty in "al-Sayed".
pub data Divided { particle: Text, space: Text, core: Text }

// Whether these are the name's pieces, byte for byte, and the core is more than a placeholder.
pub spec fn Divided.is_of(self, name: Str) -> Bool {
  @particle + @space + @core == name and @core != "" and not says_nothing(@core)
}

pub fn Particles.new(entries: [Text]) -> Particles {
  keys = entries.filter(entry => not says_nothing(entry)).map(entry_key)
  var sizes = keys.map(key => Size(key.size))
  sizes.sort_by_int(size => -size)
  sizes.dedup()
  Particles { keys: Set.of(keys), sizes }
}

pub fn Particles.is_empty(self) -> Bool { @sizes.is_empty() }

pub fn Particles.has(self, text: Str) -> Bool { not @is_empty() and @keys.has(entry_key(text)) }

// Keeps just the entries that one of these family names begins with, or that are at either end of
// the preferred name.
pub fn Particles.for_names(entries: [Text], names: [Text], preferred: Str = "") -> Particles {
  keys = names.map(neutral_key).sorted()
  preferred_key = neutral_key(preferred)
  Particles(entries.filter(entry => {
    own = entry_key(entry)
    (preferred != "" and (preferred_key.starts_with(own) or preferred_key.ends_with(own)))
      or (keys.get(keys.partition_point(key => key < own)) is some(key) and key.starts_with(own))
  }))
}

// Divides a family name after the longest entry that it begins with and that leaves a name.
pub fn Particles.divide(self, name: Str) -> Divided? {
  claim if result is some(divided) { divided.is_of(name) }

  key = neutral_key(name)
  for size in @sizes {
    entry = key.slice(0, size) else continue
    if not @keys.has(entry) { continue }

    (particle, core) = split_off(name, key, entry) else continue
    if not says_nothing(core) {
      return Divided { particle, space: name[particle.size..name.size - core.size], core }
    }
  }

  none
}

// Splits a name whose key begins with the entry, if the entry ends where a particle may.
fn split_off(name: Str, key: Str, entry: Str) -> (Str, Str)? {
  from name

  claim if result is some((before, after)) {
    name.starts_with(before) and name.ends_with(after) and before.size + after.size <= name.size
  }

  if key.get(entry.size) == ' ' { return split_at_key(name, entry.size) }
  if entry.ends_with("-") or entry.ends_with("'") { split_after_key(name, entry) } else { none }
}

fn entry_key(entry: Str) -> Text { neutral_key(unicode.trim(entry)) }

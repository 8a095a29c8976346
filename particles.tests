import ./marks { is_placeholder }

// The particle, the space and the core, with a bar between each two.
fn divided(entries: Str, name: Str) -> Text {
  particles = Particles(entries.split('|').map(entry => "{entry}"))
  found = particles.divide(name) else return name
  "{found.particle}|{found.space}|{found.core}"
}

test "the longest single entry that leaves a name is the particle" {
  entries = each("van|van der|de|la", "la|de|van der|van")
  expect divided(entries, "van Gogh") == "van| |Gogh"
  expect divided(entries, "van der Berg") == "van der| |Berg"
  expect divided(entries, "van Derby") == "van| |Derby"
  expect divided(entries, "de la Cruz") == "de| |la Cruz"
  expect divided(entries, "van der") == "van| |der"
  expect divided(entries, "van der ~") == "van| |der ~"
  expect divided(entries, "de ★") == "de| |★"
}

test "a name that isn't an entry and then a name has no particle" {
  name =
    each("Devries", "De", "Dé Vries", "de-Vries", "de .", "al-", "al-?", "al Sayed", "Ten de Wit")
  expect divided("de|al-", name) == name
}

test "no space is needed after a hyphen or an apostrophe" {
  expect divided("al-", "al-Sayed") == "al-||Sayed"
  expect divided("al-", "al- Sayed") == "al-| |Sayed"
  expect divided("abd al-", "Abd al‑Rahman") == "Abd al‑||Rahman"
  expect divided("'t", "’t Hooft") == "’t| |Hooft"
  expect divided("'t", "'tHooft") == "'tHooft"

  mark = each("'", "’", "ʼ", "\u{b4}", " \u{301}", "＇")
  expect divided("d'", "d{mark}Alembert") == "d{mark}||Alembert"
  expect divided("d{mark}", "d'Alembert") == "d'||Alembert"
  expect divided("d", "d{mark}Alembert") == "d{mark}Alembert"
}

test "case, spacing and encoding don't matter, and the name's own are kept" {
  expect divided("van der", "VAN\u{a0}DER  BERG") == "VAN\u{a0}DER|  |BERG"
  expect divided("VAN  der", "ｖａｎ der \u{200b} Berg") == "ｖａｎ der| \u{200b} |Berg"
  expect divided("ní", "Ni\u{301} Bhriain") == "Ni\u{301}| |Bhriain"
  expect divided("ibn", "İBN SİNA") == "İBN| |SİNA"
}

test "a character is never cut in two" { expect divided("d'", "dŉa") == "dŉa" }

test "entries are trimmed, and placeholders are ignored" {
  expect divided(" al-\u{a0}", "al-Sayed") == "al-||Sayed"

  name = each("-Lee", "'t Hooft", "~ Lee", "Lee")
  expect divided("| |-|'|~", name) == name
}

type Picks = List<u8> where it.size <= 6

fn text_of(picks: Picks) -> Text {
  pieces = ["a", "A", "b", " ", "\u{a0}", "-", "’", "\u{b4}", "~", "ß", "SS", "a ", "b-"]
  unicode.trim(picks.map(pick => pieces[Int(pick) % pieces.size]).join(""))
}

test "a name is divided as trying every position would" (
  start: Picks,
  end: Picks,
  lengths: [u8; 3],
  other: Picks,
) {
  picks = start + end
  name = unicode.trim("{text_of(start)}{text_of(end)}")
  entries =
    lengths[..].map(length => text_of(picks.first_items(Int(length) % 7))) + [text_of(other)]
  keys = entries.filter(entry => not entry.chars.all(is_placeholder)).map(neutral_key)

  var expected: Divided? = none
  for at in 1..name.size {
    particle = name.slice(0, at) else continue
    (space, core) = unicode.split_prefix_where(name[at..], c => c.is_space())
    can_end = space != "" or ["-", "’", "\u{b4}"].any(mark => particle.ends_with(mark))
    if can_end
        and particle == unicode.trim(particle)
        and keys.has(neutral_key(particle))
        and not core.chars.all(is_placeholder) {
      expected = Divided { particle, space, core }
    }
  }

  expect Particles(entries).divide(name) == expected
  expect Particles.for_names(entries, [text_of(other), name, text_of(end)]).divide(name) == expected
}

test "any name is exactly its pieces, and its particle reads as an entry" (
  entry: Text,
  rest: Text,
) {
  name = "{entry}{each(" ", "-", "’")}{rest}"
  entries = ["", "-", "'"].map(mark => "{unicode.trim(entry)}{mark}")[..]
  found = Particles(entries).divide(name) else return
  expect "{found.particle}{found.space}{found.core}" == name and found.core != ""
  expect entries.map(neutral_key).has(neutral_key(found.particle))
}

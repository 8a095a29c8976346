// Decides which names a reader would take to be the same, and where they'd look for one in a list.
import text_search
import unicode
import ./marks { is_blank, is_dash, is_invisible }
import ./spelling { Spelling }

// Two forms have the same key if they differ only in case, spacing, invisible characters, the kind
// of hyphen or apostrophe, or how a letter was encoded. Accents count, since a reader sees them.
// Where capitals are Turkish, a name may still have been typed with another language's, so I can be
// the capital of either i or ı.
pub fn reading_key(form: Str, rules: Spelling) -> Text {
  if rules.has_dotted_i { neutral_key(form) } else { unicode.name_key(with_plain_marks(form)) }
}

// The reading key that holds whichever language's capitals were typed, so I, İ, ı and i are one
// letter. Particles and one person's own names are always compared by it, since a Name has no
// locale, and so are different people's forms in a Turkish locale.
pub fn neutral_key(name: Str) -> Text {
  // This is a shortcut, since each person may state a list of hundreds of particles.
  if is_plain_ascii(name) { return name.lower_ascii() }
  with_plain_i(unicode.name_key(with_plain_marks(name)))
}

// Whether the text is in ASCII, and has no spacing or marks that with_plain_marks would change.
fn is_plain_ascii(text: Str) -> Bool {
  var last = u8(' ')
  for byte in text.bytes {
    if byte is not ' '..='~' or byte == '`' or (byte == ' ' and last == ' ') { return false }
    last = byte
  }

  last != ' '
}

// Makes ı an i, and drops the dot that İ leaves in small letters, even from among other accents.
fn with_plain_i(key: Str) -> Text {
  if not (key.contains("ı") or key.contains("\u{307}")) { return key }

  var plain = "", is_on_i = false
  for c in unicode.nfd(key.replace("ı", "i")).chars {
    if unicode.category(c) is not :nonspacing_mark { is_on_i = c == 'i' }
    if not (is_on_i and c == '\u{307}') { plain.push_char(c) }
  }

  unicode.nfc(plain)
}

// Splits a name at the spaces that became byte `at` of its neutral_key, and leaves them out.
pub fn split_at_key(name: Str, at: Int) -> (Str, Str)? {
  claim if result is some((before, after)) {
    name.starts_with(before) and name.ends_with(after) and before.size + after.size < name.size
  }

  var cuts = List<(Str, Str)>(), rest = name
  while rest.next_char() is some(c) {
    invariant name.ends_with(rest)
    invariant every done, cut in cuts {
      name.starts_with(cut.0)
        and name.ends_with(cut.1)
        and cut.0.size < name.size - rest.size
        and every earlier in cuts[..done + 1] { earlier.0.size + cut.1.size < name.size }
    }

    if is_blank(c) {
      cuts.push((name[..name.size - rest.size - c.utf8_size()], rest))
    }
  }

  // Making a key for every cut would take the square of the name's size.
  first = cuts.partition_point(cut => neutral_key(cut.0).size < at)
  end = cuts.partition_point(cut => neutral_key(cut.0).size <= at)
  if first < end { (cuts[first].0, cuts[end - 1].1) } else { none }
}

// Splits a name after its shortest beginning that has this neutral_key, which has to end with a
// hyphen or an apostrophe. There's none if that mark came from part of a character, as in "ŉ".
pub fn split_after_key(name: Str, key: Str) -> (Str, Str)? {
  from name

  claim if result is some((before, after)) {
    name.starts_with(before) and name.ends_with(after) and before.size + after.size == name.size
  }

  var cuts = List<(Str, Str)>(), rest = name
  while rest.next_char() is not none {
    invariant every cut in cuts {
      name.starts_with(cut.0) and name.ends_with(cut.1) and cut.0.size + cut.1.size == name.size
    }

    cuts.push((name[..name.size - rest.size], rest))
  }

  cut = try cuts.get(cuts.partition_point(each => neutral_key(each.0).size < key.size))
  if neutral_key(cut.0) == key { cut } else { none }
}

// Returns the form in one encoding, with one kind of space, hyphen and apostrophe.
fn with_plain_marks(form: Str) -> Text {
  // A lone acute accent stands for an apostrophe, and its normal form is a space with an accent.
  normal = unicode.nfkc(form).replace(" \u{301}", "'")
  var visible = ""
  for c in normal.chars {
    if is_apostrophe(c) {
      visible.push('\'')
    } else if is_dash(c) {
      visible.push('-')
    } else if is_blank(c) {
      visible.push(' ')
    } else if not is_invisible(c) {
      visible.push_char(c)
    }
  }

  visible.words().list().join(" ")
}

// Filing also ignores accents and punctuation, so "O'Neil" is beside "Oneil". A hyphen is a space.
pub fn filing_key(part: Str) -> Text {
  var key = ""
  for c in text_search.fold(unicode.name_key(with_plain_marks(part))).chars {
    if c == '-' {
      key.push(' ')
    } else if not unicode.is_punctuation_or_symbol(c) {
      key.push_char(c)
    }
  }

  key.words().list().join(" ")
}

// People type an apostrophe for any of these, or one of these for an apostrophe.
fn is_apostrophe(c: Char) -> Bool {
  is_quote_or_prime = c is '\'' | '‘' | '’' | '\u{201b}' | '`' | '\u{2032}' | '\u{2b9}'

  // The ʻokina, the rings of romanized Arabic, the saltillo and the geresh.
  is_quote_or_prime or c is '\u{2bb}'..='\u{2bf}' | '\u{a78b}' | '\u{a78c}' | '\u{5f3}'
}

// The filing keys of someone's names, and then their exact sorted form to break a tie.
pub type SortKey = (List<Text>, Text)

// Returns the keys' positions in order. Equal keys stay in the order given.
pub fn filing_order(keys: [SortKey]) -> List<Size> {
  claim result.size == keys.size and every at in 0..keys.size { result.has(at) }
  claim every at in result { at < keys.size }
  claim every later, b in result {
    every a in result[..later] { keys[a] < keys[b] or (keys[a] == keys[b] and a < b) }
  }

  var order = List.filled_by(keys.size, at => Size(at))

  // The sort needs to know that this is a valid order.
  prove every a in order {
    every b in order {
      every c in order {
        not (keys[a] < keys[b] and keys[b] < keys[a])
          and (keys[a] < keys[b] or keys[b] < keys[a] or keys[a] == keys[b])
          and (not keys[a] < keys[c] or keys[a] < keys[b] or keys[b] < keys[c])
      }
    }
  }

  order.sort_with((a, b) => keys[a] < keys[b])
  order
}

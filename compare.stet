// Decides which names a reader would take to be the same, and where they'd look for one in a list.
import text_search
import unicode

// Two forms have the same key if they differ only in case, spacing, invisible characters, the kind
// of hyphen or apostrophe, or how a letter was encoded. Accents count, since a reader sees them.
pub fn reading_key(form: Str) -> Text {
  var visible = ""
  for c in form.chars {
    if is_apostrophe(c) {
      visible.push('\'')
    } else if unicode.category(c) is :dash_punctuation {
      visible.push('-')
    } else if not is_invisible(c) {
      visible.push_char(c)
    }
  }

  unicode.name_key(unicode.words(unicode.nfkc(visible)).join(" "))
}

// Filing also ignores accents and punctuation, so "O'Neil" is beside "Oneil". A hyphen is a space.
pub fn filing_key(part: Str) -> Text {
  var key = ""
  for c in text_search.fold(reading_key(part)).chars {
    if c == '-' {
      key.push(' ')
    } else if not unicode.is_punctuation_or_symbol(c) {
      key.push_char(c)
    }
  }

  key.words().list().join(" ")
}

fn is_apostrophe(c: Char) -> Bool { c is '\'' | '’' | '‘' | 'ʼ' | 'ʻ' }

fn is_invisible(c: Char) -> Bool {
  unicode.is_default_ignorable(c) or (unicode.category(c) is :control and not c.is_space())
}

// Reads a pattern's text, and finds its fields and the brackets, quotes and tags around them.
import unicode
import ./problem { PatternError }
import ./punctuation { is_divider }
import ./tags { FreeTags, Tag, read_tag }

// Each opening has a closing, and the pairs nest. A partition is the part of a tag that follows an
// attribute's value, and comes before another or before the contents.
pub type Token = text(Text) | field(Text) | opening(Text) | partition(Text) | closing(Text)

// What can be told on a first reading. A tag's tokens have to wait until it's known whether a later
// one pairs with it. A quote counts as a bracket.
type Symbol = char(Char) | field(Str) | open_bracket(Char) | close_bracket(Char) | tag(Tag)

type Reader {
  pattern: Str,
  rest: Str,
  symbols: List<Symbol> = [],
  // Those that are open, with the innermost last.
  brackets: List<Bracket> = [],
  // Those of the innermost brackets, since a pair of tags can't cross one.
  free_tags: FreeTags = FreeTags(),
  // Their positions among the symbols.
  paired_tags: Set<Size> = Set(),
}

type Bracket { mark: Char, tags_outside: FreeTags }

pub fn read_tokens(pattern: Str) -> List<Token> fails PatternError {
  var reader = Reader { pattern, rest: unicode.trim(pattern) }
  reader.symbols.reserve(pattern.size)
  reader.read_symbols()

  var tokens = List<Token>()
  tokens.reserve(reader.symbols.size)
  for at, symbol in reader.symbols {
    match symbol {
      :char(c) => tokens.push(:text("{c}"))
      :field(field) => tokens.push(:field(field))
      :open_bracket(mark) => tokens.push(:opening("{mark}"))
      :close_bracket(mark) => tokens.push(:closing("{mark}"))
      :tag(tag) => add_tag(edit tokens, tag, is_paired: reader.paired_tags.has(at))
    }
  }

  pair_angles(edit tokens)
  tokens
}

// Returns the text between each pair of braces.
pub fn fields_of(tokens: [Token]) -> List<Str> {
  tokens.filter_map(token => if token is :field(field) { field } else { none })
}

fn Reader.read_symbols(edit self) fails PatternError {
  loop {
    decreases @rest.size

    if read_tag(@rest) is some((tag, after)) {
      @rest = after
      if @free_tags.pair(tag, @symbols.size) is some(start) {
        @paired_tags.extend([start, @symbols.size])
      }

      @symbols.push(:tag(tag))
    } else if read_field(@rest) is some((field, after)) {
      @rest = after
      @symbols.push(:field(field))
    } else {
      c = @rest.next_char() else break
      symbol = @read_char(c)
      @symbols.push(symbol)
    }
  }

  if @brackets.last() is some(bracket) { fail @unmatched(bracket.mark) }
}

// Decides what a character is, and opens or closes the brackets that it's for.
fn Reader.read_char(edit self, c: Char) -> Symbol fails PatternError {
  if @symbols.last() is some(:char(before)) and is_elision(before, c, @rest) {
    :char(c)
  } else if @brackets.last() is some(bracket) and closes(bracket.mark, c) {
    @free_tags = bracket.tags_outside
    _ = @brackets.pop()
    :close_bracket(c)
  } else if c == '{' or unicode.category(c) is :close_punctuation {
    fail @unmatched(c)
  } else if @opens(c) {
    @brackets.push(Bracket { mark: c, tags_outside: replace(edit @free_tags, FreeTags()) })
    :open_bracket(c)
  } else {
    :char(c)
  }
}

fn Reader.unmatched(self, mark: Char) -> PatternError {
  PatternError { pattern: @pattern, problem: :unmatched(mark) }
}

fn Reader.opens(self, c: Char) -> Bool {
  // These are apostrophes too, unless they start a word or a field and are closed later.
  if c is '\'' | '’' {
    return (@is_at_word_start() or @rest.starts_with(`{`)) and @is_closed_later(c)
  }

  c is '"' | '\u{ff02}' | '“' | '”' | '‘' | '«' | '»' | '‹' | '›'
    or unicode.category(c) is :open_punctuation
}

fn closes(opening: Char, c: Char) -> Bool {
  match opening {
    '"' | '\u{ff02}' | '\'' | '’' => c == opening
    '“' | '„' | '”' => c is '“' | '”'
    '‘' | '‚' => c is '‘' | '’'
    '«' | '»' => c is '«' | '»'
    '‹' | '›' => c is '‹' | '›'
    '(' => c == ')'
    '[' => c == ']'
    else => c != '}' and unicode.category(c) is :close_punctuation
  }
}

fn Reader.is_at_word_start(self) -> Bool {
  last = @symbols.last() else return true
  match last {
    :open_bracket(_) => true
    :char(c) => c == '<' or is_divider(c)
    :tag(tag) => tag.kind is :opening
    :field(_) | :close_bracket(_) => false
  }
}

// Whether the next quote of this kind ends a word, and is inside the same brackets and tags.
fn Reader.is_closed_later(self, quote: Char) -> Bool {
  var rest = @rest, last: Char? = none, depth = 0, opened = List<Text>()
  loop {
    decreases rest.size

    if read_tag(rest) is some((tag, after)) {
      if tag.kind is :opening {
        opened.push(tag.name)
      } else if tag.kind is :closing and opened.find(tag.name) is some(at) {
        _ = opened.remove(at)
      } else if @free_tags.has_opening_for(tag) {
        return false
      }

      rest = after
      continue
    }

    c = rest.next_char() else return false
    if c == quote {
      before = last else return false
      if not is_elision(before, c, rest) { return depth == 0 and not before.is_space() }
    }

    if c == '‘' and quote == '’' { return false }

    // The low quotes count as opening brackets, but no bracket closes them.
    match unicode.category(c) {
      :open_punctuation if c is not '„' | '‚' => depth += 1
      :close_punctuation => depth -= 1
      else => {}
    }

    if depth < 0 { return false }
    last = c
  }
}

// Whether `c` is an apostrophe that ties a word to another or to a field, as in "d'{family}".
// Scripts without capitals have none, and may put a quote between two letters.
fn is_elision(before: Char, c: Char, rest: Str) -> Bool {
  c is '\'' | '’'
    and has_case(before)
    and rest.chars.first() is some(next)
    and (next == '{' or has_case(next))
}

fn has_case(c: Char) -> Bool { unicode.is_lower(c) or unicode.is_upper(c) }

// Returns what's between the braces that the text begins with, and what follows them.
fn read_field(text: Str) -> (Str, Str)? {
  claim if result is some((_, after)) { after.size < text.size }

  (field, after) = (try text.strip_prefix(`{`)).cut('}')
  (field, try after)
}

// A tag with fields in it opens at its start, and closes at its own end unless it's one of a pair.
fn add_tag(edit tokens: List<Token>, tag: Tag, is_paired: Bool) {
  for at, value in tag.values {
    tokens.push(if at == 0 { :opening(value.before) } else { :partition(value.before) })
    add_value(edit tokens, value.text)
  }

  has_fields = not tag.values.is_empty()
  tokens.push(match (has_fields, is_paired) {
    (false, false) => :text(tag.end)
    (false, true) => if tag.kind is :opening { :opening(tag.end) } else { :closing(tag.end) }
    (true, false) => :closing(tag.end)
    (true, true) => :partition(tag.end)
  })
}

// In an attribute's value, only angles can be brackets.
fn add_value(edit tokens: List<Token>, value: Str) {
  var rest = value
  loop {
    decreases rest.size

    if read_field(rest) is some((field, after)) {
      rest = after
      tokens.push(:field(field))
    } else {
      c = rest.next_char() else return
      tokens.push(:text("{c}"))
    }
  }
}

// A > pairs with the nearest free < in the same brackets or quotes, and they're brackets if a field
// is between them.
fn pair_angles(edit tokens: [Token]) {
  var free = List<Size>(), outer = List<List<Size>>(), last_field = -1
  for at in 0..tokens.size {
    match tokens[at] {
      :field(_) => last_field = at
      :opening(_) => outer.push(replace(edit free, []))
      :partition(_) => free.clear()
      :closing(_) => free = outer.pop() else []
      :text("<") => free.push(at)
      :text(">") => if free.pop() is some(start) and start < last_field {
        tokens[start] = :opening("<")
        tokens[at] = :closing(">")
      }
      :text(_) => {}
    }
  }
}

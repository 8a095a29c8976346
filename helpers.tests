// Lays out patterns that have no names in them, for the tests of tokens, tags and punctuation.
import ./layout { Layout }
import ./tokens { Token, fields_of, read_tokens }

pub fn unshortened(tokens: [Token]) -> Layout { Layout(tokens, fields_of(tokens).map(_ => false)) }

// Each field is filled with its own text, unless that's "_", which makes it absent.
pub fn filled(pattern: Str) -> Text {
  tokens = read_tokens(pattern)
  unshortened(tokens)
    .fill(fields_of(tokens).map(field => if field == "_" { "" } else { copy field }))
}

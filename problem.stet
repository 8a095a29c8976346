// Why a pattern was refused.

pub data PatternError { pattern: Text, problem: Problem }

pub type Problem =
  | unmatched(Char)  // A brace, a bracket or a quotation mark.
  | unknown_field(Text)
  | bad_modifier(Text)  // It's unknown or isn't for this field, or the field has one of its kind.
  | shows_no_name
  | wrong_order     // It's listed for one order, and shows names in the other.
  | too_long(Size)  // It has more bytes than this limit.

PatternError is Shown {
  fn text(self) -> Text {
    reason = match @problem {
      :unmatched(mark) => "has an unmatched {mark}"
      :unknown_field(field) => "has the unknown field \"{field}\""
      :bad_modifier(word) => "has the unknown or conflicting modifier \"{word}\""
      :shows_no_name => "has no given, middle or family name"
      :wrong_order => "shows names in the opposite order to the one that it's listed for"
      :too_long(limit) => "is over the limit of {limit.with_commas()} bytes"
    }

    "the pattern \"{@pattern}\" {reason}"
  }
}

// Why a pattern was refused.

pub data PatternError { pattern: Text, problem: Problem }

pub type Problem =
  | unmatched(Char)  // A brace, a bracket or a quotation mark.
  | unknown_field(Text)
  | shows_no_name
  | wrong_order  // It's listed for one order, and shows names in the other.

PatternError is Shown {
  fn text(self) -> Text {
    reason = match @problem {
      :unmatched(mark) => "has an unmatched {mark}"
      :unknown_field(field) => "has the unknown field \"{field}\""
      :shows_no_name => "has no given, middle or family name"
      :wrong_order => "shows names in the opposite order to the one that it's listed for"
    }

    "the pattern \"{@pattern}\" {reason}"
  }
}

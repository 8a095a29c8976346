// Why a pattern was refused.

pub data PatternError { pattern: Text, problem: Problem }

// `unmatched` holds a brace, a bracket or a quotation mark.
pub type Problem = unmatched(Char)

PatternError is Shown {
  fn text(self) -> Text {
    reason = match @problem {
      :unmatched(mark) => "has an unmatched {mark}"
    }

    "the pattern \"{@pattern}\" {reason}"
  }
}

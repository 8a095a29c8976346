// Splits a very long preferred name. Work that grew with the square of its size, or with its size
// times the number of family names, wouldn't finish in time.
import names { Name, Person }

const word_count = 100_000

fn main() {
  family = List.filled_by(word_count, at => "K{at}")
  rest = "Sam ".repeat(word_count) + "Jo"
  for words in [family.join(" "), family[word_count - 1]] {
    for preferred in ["{rest} {words}", "{words} {rest}"] {
      name = Name(Person { given: "Samuel", family: copy family, preferred })
      if name.given != rest or name.family != family { panic("wrong pieces") }
    }
  }
}

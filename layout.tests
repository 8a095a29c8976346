import ./helpers { filled, unshortened }
import ./tokens { read_tokens }

test "a pattern with nothing absent is kept as it is" {
  pattern = each(`{A}, {B} {C}.`, `Dear {A} “{B}” y {C} ({D}, [{E}])!`, `{A}{B}様`, `{A} (guest)`)
  expect filled(pattern) == pattern.replace(`{`, "").replace(`}`, "")
}

test "brackets nest, and take their words with them" {
  expect filled(`{A} (née {_})`) == "A"
  expect filled(`{A} (née {_} {B})`) == "A (née B)"
  expect filled(`{A} ({_} “{B}”)`) == "A (“B”)"
  expect filled(`{A} ({_} “{_}”), {B}`) == "A, B"
  expect filled("(".repeat(1000) + `{_}` + ")".repeat(1000) + ` {A}`) == "A"
}

test "brackets with no field in them are never split" {
  expect filled(`{A}(the elder) {_}`) == "A(the elder)"
  expect filled(`{_}(the elder) {A}`) == "A"
}

test "a value's own punctuation is kept, and its period isn't doubled" {
  expect filled(`{(A,}, {_} {-B}`) == "(A,, -B"
  expect filled(`{Dr.}. {A} {Jr.}.`) == "Dr. A Jr."
}

test "any text is either refused or can be filled" (pattern: Text) {
  layout = unshortened(read_tokens(pattern)) catch _ { return }
  expect layout.fill(List.filled(layout.field_count, "")) == ""
  expect layout.fill(List.filled(layout.field_count, "\u{e123}")).count("\u{e123}")
    >= layout.field_count
}

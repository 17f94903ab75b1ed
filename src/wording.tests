test "a train is shown as it's written, but for what could mislead a terminal" {
  expect escaped("train 1\t05:00 Zürich \\ \u{fffd}") == "train 1\t05:00 Zürich \\ \u{fffd}"
  expect escaped("a\u{1b}[2K\r\u{202e}") == `a\u{1b}[2K\u{d}\u{202e}`
  expect escaped(`a\u{1b}`) == `a\u{5c}u{1b}`
}

// Reads back what `escaped` wrote.
fn unescaped(shown: Str) -> Text {
  (plain, some(rest)) = shown.cut_text(`\u{`) else return shown
  (code, some(after)) = rest.cut('}') else panic("a code is closed")
  char = Char.of(u32(code.parse_digits(16) else panic("it's hex"))) else panic("it's a character")
  "{plain}{char}{unescaped(after)}"
}

table Piece | written: Str {
  backslash | `\`
  letter    | "u"
  opening   | `\u{`
  brace     | `{`
  closing   | "1b}"
  escape    | "\u{1b}"
}

test "every train can be read back from how it's shown" (pieces: List<Piece>, rest: Text) {
  train = pieces.map(piece => piece.written).join("") + rest
  expect unescaped(escaped(train)) == train
  expect escaped(train).chars.all(char => char == '\t' or not char.is_unsafe_to_print())
}

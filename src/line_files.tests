fn file(text: Str) -> List<u8> { copy text.bytes }

fn difference(from: Str, to: Str, gone: [Text] = [], added: [Text] = []) -> Difference {
  Difference { line: "S1", from, to, gone, added }
}

const regular = "# from regular\nline S1\ntrain 1\ntrain 2\n"

test "a file that appears or goes has all of its trains listed" {
  trains: List<Text> = ["train 1", "train 2"]
  expect compare("S1", none, file(regular)) == difference("(none)", "regular", added: trains)
  expect compare("S1", file(regular), none) == difference("regular", "(none)", gone: trains)
  expect compare("S1", file(regular), file(regular)) is none
  expect compare("S1", none, none) is none
}

test "a file can differ though its trains don't" {
  edited = each(
    "# from regular\nline S1\ntrain 2\ntrain 1\n",
    regular.replace("\n", "\r\n"),
    regular.trim(),
    "\u{feff}{regular}",
    "{regular}# train 3\ntrains\n",
  )
  expect compare("S1", file(edited), file(regular)) == difference("regular", "regular")
}

test "a file whose first row names no source is from ?" {
  first_row = each("", "\n", "# from \n", "# by hand\n", "line S1\n# from regular\n")
  expect compare("S1", file("{first_row}train 1\ntrain 2"), file(regular))
    == difference("?", "regular")
  expect source_of(file("")) == "?"
}

test "rows are compared whole, even if they aren't UTF-8" {
  expect trains_of(file("train 1 \n\ttrain\t2")) == ["train 1 ", "\ttrain\t2"]
  latin = concat(["train Z", [0xfc], "rich"])
  expect compare("S1", latin, file("train Z\u{fffd}rich"))?.gone.size == 1
}

test "repeats count, and the later ones are the surplus" {
  expect surplus(["a", "b", "a", "c", "a"], ["c", "a"]) == ["b", "a", "a"]
  expect surplus(["a"], ["a", "a"]) == []
}

type Row = a | b | c

test "a row is surplus once it has come more often than among the others" (
  these: List<Row>,
  those: List<Row>,
) {
  var expected = List<Text>()
  for at, row in these {
    if these[..at + 1].count(other => other == row) > those.count(other => other == row) {
      expected.push(row.name)
    }
  }

  expect surplus(these.map(row => "{row}"), those.map(row => "{row}")) == expected
}

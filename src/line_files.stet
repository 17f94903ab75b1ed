// Compares two versions of a line's file, as daily_sets.extract writes it or as somebody has
// edited it since. It's taken as bytes, since an edit by hand can leave anything there.
import printf
import system

// How a line's file differs. `from` and `to` are the sources, as the report names them.
pub data Difference { line: Text, from: Text, to: Text, gone: List<Text>, added: List<Text> }

fn rows_of(contents: [u8]) -> List<Text> {
  system.decode_file_name(contents).lines().map(row => "{row}")
}

// Control characters are replaced as `daily_sets.extract` does it, so that two sources which would
// be shown alike count as the same.
fn source_of(file: List<u8>?) -> Text {
  contents = file else return "(none)"
  if rows_of(contents).first()?.strip_prefix("# from ") is some(name) and not name.is_empty() {
    printf.replace_control_chars(name)
  } else {
    "?"
  }
}

fn trains_of(file: List<u8>?) -> List<Text> {
  contents = file else return []
  rows_of(contents).filter(row => row.words().first() == "train")
}

spec fn times(rows: [Text], row: Text) -> Int { rows.count(each => each == row) }

// Returns the rows that `others` lacks, in their order. Of a repeated row, those are the later
// ones.
fn surplus(rows: [Text], others: [Text]) -> List<Text> {
  claim every row: Text {
    times(result, row) == max(times(rows, row) - times(others, row), 0)
  }

  var unmatched = Map<Text, Int>(), found = List<Text>()
  for at, row in others {
    invariant every any_row: Text {
      (unmatched.get(any_row) else 0) == times(others[..at], any_row)
    }

    unmatched.increment(row)
  }

  for at, row in rows {
    invariant every any_row: Text {
      (unmatched.get(any_row) else 0) == max(times(others, any_row) - times(rows[..at], any_row), 0)
        and times(found, any_row) == max(times(rows[..at], any_row) - times(others, any_row), 0)
    }

    left = unmatched.get(row) else 0
    if left > 0 { unmatched[row] = left - 1 } else { found.push(row) }
  }

  found
}

// A file is none where the folder lacks the line. Returns none if not a byte differs.
pub fn compare(line: Text, before: List<u8>?, after: List<u8>?) -> Difference? {
  claim (result is none) == (before == after)
  claim if result is some(difference) { difference.line == line }

  // Taking away the rows that go and adding those that come gives just the new trains. No row both
  // goes and comes.
  claim if result is some(difference) {
    every row: Text {
      times(trains_of(before), row) - times(difference.gone, row) + times(difference.added, row)
          == times(trains_of(after), row)
        and (times(difference.gone, row) == 0 or times(difference.added, row) == 0)
    }
  }

  if before == after { return none }
  (old_trains, new_trains) = (trains_of(before), trains_of(after))
  Difference {
    line,
    from: source_of(before),
    to: source_of(after),
    gone: surplus(old_trains, new_trains),
    added: surplus(new_trains, old_trains),
  }
}

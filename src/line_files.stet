// Compares two versions of a line's file, as daily_sets.extract writes it or as somebody has
// edited it since. It's taken as bytes, since an edit by hand can leave anything there.
import printf
import system

// How a line's file differs. `from` and `to` are the sources, as the report names them.
pub data Difference { line: Text, from: Text, to: Text, gone: List<Text>, added: List<Text> }

fn rows_of(contents: [u8]) -> List<Text> {
  system.decode_file_name(contents).lines().map(row => "{row}")
}

fn source_of(file: List<u8>?) -> Text {
  contents = file else return "(none)"
  if rows_of(contents).first()?.strip_prefix("# from ") is some(name) and not name.is_empty() {
    printf.replace_control_chars(name)
  } else {
    "?"
  }
}

fn trains_of(file: List<u8>?) -> List<Text> {
  contents = file else return []
  rows_of(contents).filter(row => row.words().first() == "train")
}

// Returns the rows that `others` lacks, in their order. Of a repeated row, those are the later
// ones.
fn surplus(rows: [Text], others: [Text]) -> List<Text> {
  var unmatched = Map<Text, Int>(), found = List<Text>()
  for row in others { unmatched.increment(row) }
  for row in rows {
    left = unmatched.get(row) else 0
    if left > 0 { unmatched[row] = left - 1 } else { found.push(row) }
  }

  found
}

// A file is none where the folder lacks the line. Returns none if not a byte differs.
pub fn compare(line: Text, before: List<u8>?, after: List<u8>?) -> Difference? {
  if before == after { return none }
  (old_trains, new_trains) = (trains_of(before), trains_of(after))
  Difference {
    line,
    from: source_of(before),
    to: source_of(after),
    gone: surplus(old_trains, new_trains),
    added: surplus(new_trains, old_trains),
  }
}

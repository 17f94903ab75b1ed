const head = "priority 0\nruns 2027-03-01\n"

fn mistake(text: Str) -> Text {
  _ = parse("a", text) catch e { return e.text() }
  "no mistake"
}

test "a file from Windows, with comments and two lines, is read" {
  text = """
    # Track renewal
    priority 20
    runs 2027-03-01..2027-03-31 sat,sun
    except 2027-03-28
    requires bus to Münsingen.txt

    line s1
      train 15199 23:48 00:39 Bern - Thun
      train 15101 5:12 6:03
    line S11
    """
  file = parse("works.txt", "\u{feff}" + text.replace("\n", "\r\n"))
  expect file == Timetable {
    name: "works.txt",
    priority: 20,
    calendar: Calendar {
      runs: [calendar.parse_period("2027-03-01..2027-03-31 sat,sun")],
      exceptions: [calendar.parse_period("2027-03-28")],
    },
    companions: ["bus to Münsingen.txt"],
    services: Map.of_pairs([
      (
        "S1",
        Service {
          trains: "train 15199 23:48 00:39 Bern - Thun\ntrain 15101 5:12 6:03\n",
          arrivals: [24 * 60 + 39, 6 * 60 + 3],
        },
      ),
      ("S11", Service {}),
    ]),
  }
}

// Everything that Unicode says ends a row.
table Ending          | written: Str {
  lf                  | "\n"
  cr_lf               | "\r\n"
  cr                  | "\r"
  vertical_tab        | "\u{b}"
  form_feed           | "\u{c}"
  next_line           | "\u{85}"
  line_separator      | "\u{2028}"
  paragraph_separator | "\u{2029}"
}

test "however a row ends, the file is read as it's shown, or that row is refused" {
  rows = [
    "priority 1",
    "runs 2027-03-01..2027-03-09",
    "# closed",
    "except 2027-03-02",
    "# by bus",
    "requires b",
    "requires c",
    "line S1",
    "train 1 05:00 06:00 Bern",
    "train 2 21:40 09:10 Wien",
    "line S2",
  ]
  (at, ending) = (each(1..rows.size), each(Ending.all))
  text = rows[..at].join("\n") + ending.written + rows[at..].join("\n")
  if ending is :lf | :cr_lf {
    expect parse("a", text) == parse("a", rows.join("\n"))
  } else {
    expect mistake(text) == "a:{at}: a row has to end with LF or CR LF"
  }
}

test "a train after midnight stays with its starting day" {
  expect parse_train("1 23:00 23:59") == 23 * 60 + 59
  expect parse_train("1 23:00 23:00") == 23 * 60
  expect parse_train("1 23:00 00:00") == 24 * 60
  expect parse_train("1 21:40 09:10") == 33 * 60 + 10
  expect parse_train("1 25:10 " + each("26:00", "02:00")) == 26 * 60
}

test "a mistake names its row" {
  expect mistake("priority high") == "a:1: expected a whole number"
  expect mistake(head + "priority 1") == "a:3: the file already has a priority"
  expect mistake(head + "except 2027-03-02..2027-03-01") == "a:3: the range ends before it starts"
  expect mistake(head + "requires") == "a:3: expected a file's name"
  expect mistake(head + "needs b")
    == "a:3: expected priority, runs, except, requires, line or train"
  expect mistake(head + "train 1 05:00 06:00") == "a:3: a train has to come after its line"
  expect mistake(head + "line S1\nline s1") == "a:4: the file already has line S1"
  expect mistake(head + "line " + each("", "S1 S2", "../S1", ".S1", "S/1"))
    == "a:3: expected one line's name, such as S1, IC61 or EV-S1"
}

test "a line can't have a calendar, a priority or a companion of its own" {
  row = each("runs 2027-03-02", "except 2027-03-01", "priority 1", "requires b")
  expect mistake("{head}line S1\n{row}")
    == "a:4: this applies to the whole file, so put it before the first line"
}

test "a train's times are checked" {
  train = head + "line S1\ntrain 1 "
  expect mistake(train + "05:00") == "a:4: expected a train's number, departure and arrival"
  expect mistake(train + "05:00 " + each("48:00", "06:60", "6", "06:0", ":00", "-1:00", "06.00"))
    == "a:4: expected times from 00:00 to 47:59"
  expect mistake(train + "47:00 01:00") == "a:4: the train has to arrive by the end of the next day"
}

test "a file needs a priority, a calendar and a line" {
  expect mistake("") == `a: the file has no "priority" row`
  expect mistake("priority 1\nline S1") == `a: the file has no "runs" row`
  expect mistake(head) == `a: the file has no "line" row`
}

test "no text after a keyword makes the reader panic" (text: Text) {
  for keyword in [
    "", "priority", "runs", "except 2027-03-01", "requires", "line", "train 1 05:00",
  ] {
    _ = mistake("{keyword} {text}")
    _ = mistake("line S1\n{keyword} {text}")
  }
}

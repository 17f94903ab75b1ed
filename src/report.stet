// Words what `apply` would change, as the text that's saved and approved.
import printf
import ./calendar { Day }
import ./day_folders { DayFolders, Differences }
import ./daily_sets { DailySet }
import ./line_files { Difference }
import ./network { Network }
import ./plan { Plan }
import ./preview
import ./timetable { Timetable }

// An approval rests on the text alone, so no two trains may look the same in it. That rules out
// `replace_control_chars`, which has one sign for them all.
fn escaped(train: Str) -> Text {
  var shown = ""
  for char in train.replace(`\u{`, `\u{5c}u{`).chars {
    if char.is_unsafe_to_print() and char != '\t' {
      shown.add("\\u\{{Int(char).hex(1)}}")
    } else {
      shown.push_char(char)
    }
  }

  shown
}

fn line_section(difference: Difference, days: [Day]) -> List<Text> {
  trains = difference.gone.map(train => "  - {escaped(train)}")
    + difference.added.map(train => "  + {escaped(train)}")
  heading = "{difference.line}: {difference.from} -> {difference.to}"
  preview.section(heading, trains, days.sorted())
}

fn sections(
  network: Network,
  plan: Plan,
  differences: Differences,
  withdrawn: [Day],
  shelf: [Timetable],
) -> List<List<Text>> {
  var found = preview.closed_sections(plan), changed = Set.of(withdrawn)
  for difference, days in differences {
    found.push(line_section(difference, days))
    changed.extend(days)
  }

  if not withdrawn.is_empty() {
    found.push(preview.section("Blocked, so withdrawn:", [], withdrawn))
  }

  for decided, days in plan.groups {
    if decided is :blocked(clashes, shortfalls) {
      rows = preview.blocked_section(network, clashes, shortfalls, days)
      found.push(rows.map(row => printf.replace_control_chars(row)))
    }
  }

  found.append(preview.missed_sections(network, plan, shelf))
  found.push(["Days changed: {changed.size}"])
  found
}

// `published` has each day of the plan's span that has a link. The text is safe to print as it is.
pub fn text(
  network: Network,
  plan: Plan,
  sets: [DailySet],
  published: DayFolders,
  shelf: [Timetable],
) -> Text {
  // What's worded is every difference from the published folders, but for those on blocked days.
  claim before sections(_, _, differences, _, _) {
    any day_folders.of_sets(_, shown) returned planned {
      shown == sets and day_folders.are_true(differences, published, planned) and every line: Text {
        every day: Day {
          day_folders.lists(differences, line, day)
            == (not plan.blocked_days().has(day)
              and published.file(line, day) != planned.file(line, day))
        }
      }
    }
  }

  blocked = plan.blocked_days()
  differences = day_folders.compare(published, day_folders.of_sets(network, sets), blocked)
  withdrawn = published.days.keys().filter(day => blocked.has(day)).sorted()
  sections(network, plan, differences, withdrawn, shelf).join([""]).map(row => "{row}\n").join("")
}

// A report has no CR of its own, so any that's left in `saved` makes it differ.
pub fn is_saved_as(report: Str, saved: [u8]) -> Bool { saved.replace("\r\n", "\n") == report.bytes }

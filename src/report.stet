// Words what `apply` would change, as the text that's saved and approved.
import ./calendar { Day }
import ./day_folders { DayFolders, Differences }
import ./daily_sets { DailySet }
import ./line_files { Difference }
import ./network { Network }
import ./notices
import ./plan { Plan }
import ./timetable { Timetable }
import ./wording { Section }

fn line_section(difference: Difference, days: [Day]) -> Section {
  title = "{difference.line}: {difference.from} -> {difference.to}"
  Section.of_trains(title, difference.gone, difference.added, days.sorted())
}

fn sections(
  network: Network,
  plan: Plan,
  differences: Differences,
  withdrawn: [Day],
  shelf: [Timetable],
) -> List<Section> {
  var found = notices.closed_early(plan), changed = Set.of(withdrawn)
  for difference, days in differences {
    found.push(line_section(difference, days))
    changed.extend(days)
  }

  if not withdrawn.is_empty() {
    found.push(Section("Blocked, so withdrawn:", days: withdrawn))
  }

  for decided, days in plan.groups {
    if decided is :blocked(clashes, shortfalls) {
      found.push(notices.blocked(network, clashes, shortfalls, days))
    }
  }

  found.append(notices.would_govern(network, plan, shelf))
  found.push(Section("Days changed: {changed.size}"))
  found
}

// `published` has each day of the plan's span that has a link.
pub fn text(
  network: Network,
  plan: Plan,
  sets: [DailySet],
  published: DayFolders,
  shelf: [Timetable],
) -> Text {
  // What's worded is every difference from the published folders, but for those on blocked days.
  claim before sections(_, _, differences, _, _) {
    any day_folders.of_sets(_, shown) returned planned {
      shown == sets and day_folders.are_true(differences, published, planned) and every line: Text {
        every day: Day {
          day_folders.lists(differences, line, day)
            == (not plan.blocked_days().has(day)
              and published.file(line, day) != planned.file(line, day))
        }
      }
    }
  }

  blocked = plan.blocked_days()
  differences = day_folders.compare(published, day_folders.of_sets(network, sets), blocked)
  withdrawn = published.days.keys().filter(day => blocked.has(day)).sorted()
  wording.join(sections(network, plan, differences, withdrawn, shelf))
}

// A report has no CR of its own, so any that's left in `saved` makes it differ.
pub fn is_saved_as(report: Str, saved: [u8]) -> Bool { saved.replace("\r\n", "\n") == report.bytes }

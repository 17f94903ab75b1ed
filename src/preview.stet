// Words a plan for the scheduler, as the text that `preview` and a plain `apply` print.
import ./calendar
import ./daily_sets { DailySet }
import ./network { Network }
import ./notices
import ./outcome { Assignment }
import ./plan { Plan }
import ./timetable { Timetable }
import ./wording { Section, count_of }

fn line_list(assignments: [Assignment]) -> Text { assignments.map(each => each.line).join(", ") }

// Lists what differs from the usual assignments, with a row for each file.
fn file_rows(network: Network, assignments: [Assignment], usual: [Assignment]) -> List<Text> {
  unchanged = Set.of(usual)
  changes = assignments.filter(each => not unchanged.has(each))
  var rows = List<Text>()
  for file, governed in changes.group_by(each => each.file) {
    rows.push("{network.files[file].name}: {line_list(governed)}")
  }

  running = Set.of(assignments.map(each => each.line))
  stopped = usual.filter(each => not running.has(each.line))
  if not stopped.is_empty() { rows.push("not running: {line_list(stopped)}") }
  rows
}

// A network has hundreds of lines, so only the commonest set is listed in full.
fn set_sections(network: Network, sets: [DailySet]) -> List<Section> {
  usual = sets.max_by(set => set.days.size) else return []
  all_files = file_rows(network, usual.assignments, [])
  var sections: List<Section> = [
    Section("Set {usual.name}, {count_of(usual.days)}:", all_files, usual.days),
  ]
  for set in sets {
    if set.name == usual.name { continue }
    title = "Set {set.name}, {count_of(set.days)}, like the first except:"
    sections.push(Section(title, file_rows(network, set.assignments, usual.assignments), set.days))
  }

  sections
}

pub fn text(network: Network, plan: Plan, sets: [DailySet], shelf: [Timetable]) -> Text {
  set_count = sets.size.with_noun("distinct set", "distinct sets")
  until: Text = if plan.span.until is some(last) { " until {calendar.date(last)}" } else { "" }
  var sections: List<Section> = [
    Section("From operating day {calendar.date(plan.span.first)}{until}: {set_count}"),
  ]
  sections.append(notices.closed_early(plan))
  sections.append(set_sections(network, sets))
  for decided, days in plan.groups {
    match decided {
      :governed(assignments) => if assignments.is_empty() {
        sections.push(Section("No line runs, {count_of(days)}:", days: days))
      }
      :blocked(clashes, shortfalls) => {
        sections.push(notices.blocked(network, clashes, shortfalls, days))
      }
    }
  }

  sections.append(notices.would_govern(network, plan, shelf))
  sections.append(notices.to_shelve(network, plan))
  wording.join(sections)
}

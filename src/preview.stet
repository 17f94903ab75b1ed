// Words a plan for the scheduler, as rows of text.
import printf
import ./calendar { Day }
import ./daily_sets { DailySet }
import ./network { Network }
import ./outcome { Assignment, Clash, Shortfall }
import ./plan { Plan }
import ./shelved
import ./timetable { Timetable }

fn count_of(days: [Day]) -> Text { days.size.with_noun("day", "days") }

fn date_rows(days: [Day]) -> List<Text> { calendar.summarize(days).map(period => "  on {period}") }

// Lists what differs from the usual assignments, with a row for each file.
fn file_rows(network: Network, assignments: [Assignment], usual: [Assignment]) -> List<Text> {
  unchanged = Set.of(usual)
  changes = assignments.filter(each => not unchanged.has(each))
  var rows = List<Text>()
  for file, governed in changes.group_by(each => each.file) {
    rows.push("  {network.files[file].name}: {line_list(governed)}")
  }

  running = Set.of(assignments.map(each => each.line))
  stopped = usual.filter(each => not running.has(each.line))
  if not stopped.is_empty() { rows.push("  not running: {line_list(stopped)}") }
  rows
}

fn line_list(assignments: [Assignment]) -> Text { assignments.map(each => each.line).join(", ") }

// A network has hundreds of lines, so only the commonest set is listed in full.
fn set_sections(network: Network, sets: [DailySet]) -> List<List<Text>> {
  usual = sets.max_by(set => set.days.size) else return []
  var sections: List<List<Text>> = [
    section(
      "Set {usual.name}, {count_of(usual.days)}:",
      file_rows(network, usual.assignments, []),
      usual.days,
    ),
  ]
  for set in sets {
    if set.name == usual.name { continue }
    title = "Set {set.name}, {count_of(set.days)}, like the first except:"
    sections.push(section(title, file_rows(network, set.assignments, usual.assignments), set.days))
  }

  sections
}

pub fn section(title: Str, details: [Text], days: [Day]) -> List<Text> {
  var rows: List<Text> = [title]
  rows.extend(details)
  rows + date_rows(days)
}

fn clash_row(network: Network, clash: Clash) -> Text {
  names = clash.files.map(id => network.files[id].name).join(" and ")
  "  {names} clash on {clash.line} at priority {network.files[clash.files[0]].priority}"
}

fn shortfall_row(network: Network, shortfall: Shortfall) -> Text {
  reason: Text = match shortfall.reason {
    :no_such_file => "isn't among the timetables"
    :not_in_calendar => "doesn't run then"
    :displaced(line) => "doesn't govern {line} then"
  }

  "  {network.files[shortfall.file].name} requires {shortfall.companion}, which {reason}"
}

pub fn closed_sections(plan: Plan) -> List<List<Text>> {
  if plan.closed.is_empty() { return [] }
  title = "Closed by an earlier run, {count_of(plan.closed)}:"
  [section(title, ["  not over yet, but too late for any change"], plan.closed)]
}

pub fn blocked_section(
  network: Network,
  clashes: [Clash],
  shortfalls: [Shortfall],
  days: [Day],
) -> List<Text> {
  reasons = clashes.map(each => clash_row(network, each))
    + shortfalls.map(each => shortfall_row(network, each))
  section("BLOCKED, {count_of(days)}:", reasons, days)
}

pub fn missed_sections(network: Network, plan: Plan, shelf: [Timetable]) -> List<List<Text>> {
  shelf.filter_map(file => {
    days = shelved.days_to_govern(network, file, plan.span)
    if days.is_empty() { return none }
    section("Shelved, but would govern: {printf.replace_control_chars(file.name)}", [], days)
  })
}

pub fn shelf_sections(network: Network, plan: Plan) -> List<List<Text>> {
  if plan.retired.is_empty() { return [] }
  names = plan.retired.map(id => "  {network.files[id].name}")
  [section("To shelve, with no remaining date to govern:", names, [])]
}

pub fn rows(network: Network, plan: Plan, sets: [DailySet], shelf: [Timetable]) -> List<Text> {
  set_count = sets.size.with_noun("distinct set", "distinct sets")
  until: Text = if plan.span.until is some(last) { " until {calendar.date(last)}" } else { "" }
  var sections: List<List<Text>> = [
    ["From operating day {calendar.date(plan.span.first)}{until}: {set_count}"],
  ]
  sections.append(closed_sections(plan))
  sections.append(set_sections(network, sets))
  for decided, days in plan.groups {
    match decided {
      :governed(assignments) => if assignments.is_empty() {
        sections.push(section("No line runs, {count_of(days)}:", [], days))
      }
      :blocked(clashes, shortfalls) => {
        sections.push(blocked_section(network, clashes, shortfalls, days))
      }
    }
  }

  sections.append(missed_sections(network, plan, shelf))
  sections.append(shelf_sections(network, plan))
  sections.join([""])
}

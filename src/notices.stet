// What's said of closed days, blocked days and the shelf, both with a preview and with a report.
import ./calendar { Day }
import ./network { Network }
import ./outcome { Clash, Shortfall }
import ./plan { Plan }
import ./shelved
import ./timetable { Timetable }
import ./wording { Section, count_of }

pub fn closed_early(plan: Plan) -> List<Section> {
  if plan.closed_early.is_empty() { return [] }
  title = "Closed by an earlier run, {count_of(plan.closed_early)}:"
  [Section(title, ["not over yet, but too late for any change"], plan.closed_early)]
}

fn clash_row(network: Network, clash: Clash) -> Text {
  names = clash.files.map(id => network.files[id].name).join(" and ")
  "{names} clash on {clash.line} at priority {network.files[clash.files[0]].priority}"
}

fn shortfall_row(network: Network, shortfall: Shortfall) -> Text {
  reason: Text = match shortfall.reason {
    :no_such_file => "isn't among the timetables"
    :not_in_calendar => "doesn't run then"
    :displaced(line) => "doesn't govern {line} then"
  }

  "{network.files[shortfall.file].name} requires {shortfall.companion}, which {reason}"
}

pub fn blocked(
  network: Network,
  clashes: [Clash],
  shortfalls: [Shortfall],
  days: [Day],
) -> Section {
  reasons = clashes.map(each => clash_row(network, each))
    + shortfalls.map(each => shortfall_row(network, each))
  Section("BLOCKED, {count_of(days)}:", reasons, days)
}

// These files are on the shelf already.
pub fn would_govern(network: Network, plan: Plan, shelf: [Timetable]) -> List<Section> {
  shelf.filter_map(file => {
    days = shelved.days_to_govern(network, file, plan.span)
    if days.is_empty() { return none }
    Section("Shelved, but would govern: {file.name}", days: days)
  })
}

// These files are still in timetables/.
pub fn to_shelve(network: Network, plan: Plan) -> List<Section> {
  if plan.retired.is_empty() { return [] }
  names = plan.retired.map(id => network.files[id].name)
  [Section("To shelve, with no remaining date to govern:", names)]
}

// Finds the days on which a file on the shelf is missed, as when what outranked it was withdrawn.
import ./calendar { Day, Span }
import ./network { Network }
import ./timetable { Timetable }

// Every timetable that covers the line has a lower priority, if there's any.
spec fn would_win(network: Network, priority: Int, line: Text, day: Day) -> Bool {
  every id in 0..network.files.size {
    if network.covers(id, line, day) { network.files[id].priority < priority }
  }
}

spec fn would_govern(network: Network, file: Timetable, day: Day) -> Bool {
  file.calendar.has(day)
    and any line, _ in file.services { would_win(network, file.priority, line, day) }
}

fn wins(network: Network, priority: Int, line: Text, day: Day) -> Bool {
  claim result == would_win(network, priority, line, day)

  ids = network.lines.get(line) else return true
  ids.all(id => network.files[id].priority < priority or not network.files[id].calendar.has(day))
}

// `file` isn't one of the network's. The days are in order.
pub fn days_to_govern(network: Network, file: Timetable, span: Span) -> List<Day> {
  claim every day: Day {
    result.has(day) == (span.has(day) and would_govern(network, file, day))
  }

  first = file.calendar.runs.map(period => period.first).min() else return []
  last = file.calendar.runs.map(period => period.last).max() else return []
  var days = List<Day>()
  for day in max(first, span.first)..=min(last, span.until else last) {
    if file.calendar.has(day)
        and file.services.any((line, _) => wins(network, file.priority, line, day)) {
      days.push(day)
    }
  }

  days
}

// Decides all the remaining days, and groups those that are the same.
import zone
import ./calendar { Day }
import ./network { FileId, Network }
import ./outcome { Outcome }
import ./timetable { Timetable, minutes_per_day }

// A day lasts at least until 05:00 the next morning, which leaves room for delays. Both changes of
// the clocks come before that, so times on the wall clock can be compared as they are.
const earliest_end = minutes_per_day + 5 * 60

// Outranked files count too. Otherwise a closure that's added after midnight would end the day
// before it could take that night's trains out of the day's folder.
fn is_under_way(files: [Timetable], day: Day, minute: Int) -> Bool {
  minute < earliest_end
    or files.any(
      file => file.calendar.has(day)
        and file.services.any((_, service) => minute <= service.last_arrival)
    )
}

pub fn first_remaining_day(files: [Timetable], now: zone.LocalTime) -> Day {
  spec today = now.date.day_number()
  claim result == today or result == today - 1

  // A day isn't over until its last train has arrived.
  claim every day: Day {
    every file in files {
      every _, service in file.services {
        if day < result and file.calendar.has(day) {
          day * 1440 + service.last_arrival < today * 1440 + now.time.hour * 60 + now.time.minute
        }
      }
    }
  }

  day = now.date.day_number()
  yesterday = Day.of(day - 1) else return day
  minute = minutes_per_day + now.time.hour * 60 + now.time.minute
  if is_under_way(files, yesterday, minute) { yesterday } else { day }
}

// Returns the days from `first` to the end of the last calendar.
fn remaining_days(files: [Timetable], first: Day) -> List<Day> {
  claim every day in result { day >= first }
  claim every day: Day {
    every file in files {
      if day >= first and file.calendar.has(day) { result.has(day) }
    }
  }

  last = files.flat_map(file => file.calendar.runs.map(period => period.last)).max() else return []
  var days = List<Day>()
  for day in first..=last { days.push(day) }
  days
}

pub type Groups = Map<Outcome, List<Day>>

// Days that are the same share a group, since a Map has each outcome only once.
pub fn group_days(network: Network, first: Day) -> Groups {
  claim every decided, days in result {
    every day in days { day >= first and decided == outcome.decide(network, day) }
  }

  claim every day: Day {
    every file in network.files {
      if day >= first and file.calendar.has(day) {
        any _, days in result { days.has(day) }
      }
    }
  }

  remaining_days(network.files, first).group_by(day => outcome.decide(network, day))
}

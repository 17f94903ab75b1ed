// When an operating day is over. Until then, it's called a remaining day.
import zone
import ./calendar { Day }
import ./timetable { Timetable, minutes_per_day }

// A day lasts at least until 05:00 the next morning, which leaves room for delays. Both changes of
// the clocks come before that, so times on the wall clock can be compared as they are.
const earliest_end = minutes_per_day + 5 * 60

// Outranked files count too. Otherwise a closure that's added after midnight would end the day
// before it could take that night's trains out of the day's folder.
fn is_under_way(files: [Timetable], day: Day, minute: Int) -> Bool {
  minute < earliest_end
    or files.any(
      file => file.calendar.has(day)
        and file.services.any((_, service) => service.arrivals.any(arrival => minute <= arrival))
    )
}

// Minutes on the wall clock, since the midnight at which the day starts.
spec fn age_of(day: Day, now: zone.LocalTime) -> Int {
  (now.date.day_number() - day) * 1440 + now.time.hour * 60 + now.time.minute
}

pub spec fn is_over(files: [Timetable], day: Day, now: zone.LocalTime) -> Bool {
  age_of(day, now) >= 29 * 60 and every file in files {
    every _, service in file.services {
      every arrival in service.arrivals {
        if file.calendar.has(day) { arrival < age_of(day, now) }
      }
    }
  }
}

pub fn first_remaining_day(files: [Timetable], now: zone.LocalTime) -> Day {
  spec today = now.date.day_number()
  claim result == today or result == today - 1

  // A day isn't over until it's 05:00 the next morning and all of its trains have arrived.
  claim every day: Day { (day < result) == is_over(files, day, now) }

  day = now.date.day_number()
  yesterday = Day.of(day - 1) else return day
  minute = minutes_per_day + now.time.hour * 60 + now.time.minute
  if is_under_way(files, yesterday, minute) { yesterday } else { day }
}

// The record of the days that earlier runs found over. Their files may be on the shelf by now, so
// such a day must never be built again, whatever the clock or a new file says.
import io
import ./calendar { Day }

// It holds one date. Every day before that one is closed.
const record = "first-open-day"

pub data NotADate { path: Text }

pub data ClockIsBehind { path: Text, first_open: Day }

// Returns none if `apply` has never run here.
fn first_open(top: io.Folder) -> Day? {
  text = top.read(record) catch io.Error { reason: :missing, .. } { return none }
  day = calendar.parse_day(text.utf8_lossy().trim())
    else fail NotADate { path: top.name_of(record) }
  day
}

// No run closes its own date, so a later record means that one of the two clocks was wrong. To
// carry on would leave today's link out of date, unnoticed.
pub fn first_open_today(top: io.Folder, today: Day) -> Day? {
  recorded = first_open(top)
  if recorded is some(day) and day > today {
    fail ClockIsBehind { path: top.name_of(record), first_open: day }
  }

  recorded
}

// For a date that the user chose. A later record can't have been there yet, so it's left out.
pub fn first_open_as_of(top: io.Folder, chosen: Day) -> Day? {
  recorded = try first_open(top)
  if recorded > chosen { none } else { recorded }
}

// It saves even if the date is the same, since the run that wrote it may have failed to sync it.
pub fn close_before(top: io.Folder, day: Day) {
  claim before io.Folder.save(_, path, contents, _, durable) {
    path == "first-open-day" and contents == "{calendar.date(day)}\n".bytes and durable
  }

  claim if succeeds { io.Folder.save returned _ }
  claim never uses files except [io.Folder.save]

  top.save(record, "{calendar.date(day)}\n")
}

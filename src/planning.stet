// Makes a run's plan from the clock, the record of the closed days and the options.
import io
import time
import tzdata
import zone
import ./calendar { Day }
import ./closed_days
import ./day_end
import ./network { Network }
import ./plan { Plan }

pub data UntilTooEarly { first_open: Day }

fn swiss_time() -> zone.LocalTime {
  switzerland = tzdata.load("Europe/Zurich") else panic("the time zone is built in")
  switzerland.to_local(Clock.now())
}

// `at` is a time to use in place of now.
pub fn plan_run(top: io.Folder, network: Network, at: zone.LocalTime?, until: time.Date?) -> Plan {
  now = at else swiss_time()
  today = now.date.day_number()
  first_open = if at is none {
    closed_days.first_open_today(top, today)
  } else {
    closed_days.first_open_as_of(top, today)
  }

  planned =
    Plan(network, day_end.first_remaining_day(network.files, now), first_open, until?.day_number())
  span = planned.span
  if span.ends_before(span.first) { fail UntilTooEarly { first_open: span.first } }
  planned
}

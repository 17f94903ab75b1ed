// What a run is to do: the days that it deals with, their outcomes and the files to retire.
import ./calendar { Day, Span }
import ./day_groups { Groups }
import ./network { FileId, Network }
import ./outcome
import ./retirement

pub data Plan {
  span: Span,               // the days whose links may change
  closed_early: List<Day>,  // days before it that an earlier run closed, though they aren't over
  groups: Groups,           // only the days in the span
  retired: List<FileId>,
}

// Every day of the span that's in a calendar is in a group, whose outcome is the right one for it.
pub spec fn Plan.decides_every_day(self, network: Network) -> Bool {
  day_groups.has_every_day(network, @groups, @span)
    and day_groups.is_right(network, @groups, @span)
    and day_groups.shares_identical_days(network, @groups)
}

// A retired file doesn't govern any line on any remaining day, or tie for one. Nor is it for a
// later day, since those aren't released, and whatever outranks it there may yet be dropped.
pub spec fn Plan.retires_safely(self, network: Network) -> Bool {
  every id in @retired {
    id < network.files.size and not retirement.is_for_later(network, id, @span) and every day: Day {
      every line: Text {
        if day >= @span.first or @closed_early.has(day) { not network.leads(id, line, day) }
      }
    }
  }
}

// Unless a day is blocked or closed early, every file that governs no day of the span is retired,
// but for those that are kept for later days.
pub spec fn Plan.retires_fully(self, network: Network) -> Bool {
  if @closed_early.size == 0 and day_groups.is_clear(network, @span) {
    every id in 0..network.files.size {
      @retired.has(id)
        or retirement.governs_in(network, id, @span)
        or retirement.is_for_later(network, id, @span)
    }
  }
}

// `first_open` is the day before which earlier runs have closed all the others.
pub fn Plan.new(
  network: Network,
  first_remaining: Day,
  first_open: Day? = none,
  until: Day? = none,
) -> Plan {
  claim result.decides_every_day(network)
  claim result.span.first == max(first_remaining, first_open else first_remaining)
  claim result.span.until == until
  claim every day: Day {
    result.closed_early.has(day) == (first_remaining <= day < result.span.first)
  }

  claim result.retires_safely(network)
  claim result.retires_fully(network)

  // No day after `until` is decided, since the calendars may go on for thousands of years.
  claim before outcome.decide(_, day) { day <= (until else day) }

  // A blocked day after `until` doesn't count.
  claim result.has_blocked_days() == not day_groups.is_clear(network, result.span)

  first_day = max(first_remaining, first_open else first_remaining)
  var closed_early = List<Day>()
  for day in first_remaining..first_day { closed_early.push(day) }

  span = Span { first: first_day, until }
  groups = day_groups.group_days(network, span)
  retired = retirement.files_to_retire(network, groups, span, closed_early)
  proof day_groups.right_groups_share(network, groups, span)
  proof day_groups.clear_if_all_governed(network, groups, span)
  Plan { span, closed_early, groups, retired }
}

pub fn Plan.has_blocked_days(self) -> Bool {
  @groups.any((decided, _) => decided is :blocked(_, _))
}

pub fn Plan.blocked_days(self) -> Set<Day> {
  claim every day: Day {
    result.has(day) == any decided, days in @groups { decided is :blocked(_, _) and days.has(day) }
  }

  var blocked = Set<Day>()
  for decided, days in @groups {
    if decided is :blocked(_, _) { blocked.extend(days) }
  }

  blocked
}

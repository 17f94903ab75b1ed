// Decides the days of a span, groups those that are the same, and finds the files to retire.
import zone
import ./calendar { Day, Span }
import ./network { FileId, Network }
import ./outcome { Outcome }
import ./timetable { Timetable, minutes_per_day }

// A day lasts at least until 05:00 the next morning, which leaves room for delays. Both changes of
// the clocks come before that, so times on the wall clock can be compared as they are.
const earliest_end = minutes_per_day + 5 * 60

// Outranked files count too. Otherwise a closure that's added after midnight would end the day
// before it could take that night's trains out of the day's folder.
fn is_under_way(files: [Timetable], day: Day, minute: Int) -> Bool {
  minute < earliest_end
    or files.any(
      file => file.calendar.has(day)
        and file.services.any((_, service) => service.arrivals.any(arrival => minute <= arrival))
    )
}

// Minutes on the wall clock, since the midnight at which the day starts.
spec fn age_of(day: Day, now: zone.LocalTime) -> Int {
  (now.date.day_number() - day) * 1440 + now.time.hour * 60 + now.time.minute
}

pub spec fn is_over(files: [Timetable], day: Day, now: zone.LocalTime) -> Bool {
  age_of(day, now) >= 29 * 60 and every file in files {
    every _, service in file.services {
      every arrival in service.arrivals {
        if file.calendar.has(day) { arrival < age_of(day, now) }
      }
    }
  }
}

pub fn first_remaining_day(files: [Timetable], now: zone.LocalTime) -> Day {
  spec today = now.date.day_number()
  claim result == today or result == today - 1

  // A day isn't over until it's 05:00 the next morning and all of its trains have arrived.
  claim every day: Day { (day < result) == is_over(files, day, now) }

  day = now.date.day_number()
  yesterday = Day.of(day - 1) else return day
  minute = minutes_per_day + now.time.hour * 60 + now.time.minute
  if is_under_way(files, yesterday, minute) { yesterday } else { day }
}

// Returns the days of the span, up to the end of the last calendar.
fn remaining_days(files: [Timetable], span: Span) -> List<Day> {
  claim every day in result { span.has(day) }
  claim every day: Day {
    every file in files {
      if span.has(day) and file.calendar.has(day) { result.has(day) }
    }
  }

  last = files.flat_map(file => file.calendar.runs.map(period => period.last)).max() else return []
  var days = List<Day>()
  for day in span.first..=min(last, span.until else last) { days.push(day) }
  days
}

pub type Groups = Map<Outcome, List<Day>>

spec fn has_every_day(network: Network, groups: Groups, span: Span) -> Bool {
  every day: Day {
    every file in network.files {
      if span.has(day) and file.calendar.has(day) {
        any _, days in groups { days.has(day) }
      }
    }
  }
}

spec fn is_right(network: Network, groups: Groups, span: Span) -> Bool {
  every decided, days in groups {
    every day in days { span.has(day) and outcome.is_right(network, decided, day) }
  }
}

// Two days that aren't blocked are in one group exactly if the same files govern them.
spec fn shares_identical_days(network: Network, groups: Groups) -> Bool {
  every a, a_days in groups {
    every b, b_days in groups {
      every a_day in a_days {
        every b_day in b_days {
          if a is :governed(_) and b is :governed(_) {
            (a == b) == outcome.are_identical(network, a_day, b_day)
          }
        }
      }
    }
  }
}

proof fn right_groups_share(network: Network, groups: Groups, span: Span) {
  require is_right(network, groups, span)
  claim shares_identical_days(network, groups)

  prove every a, a_days in groups {
    every b, b_days in groups {
      every a_day in a_days {
        every b_day in b_days {
          if a is :governed(_) and b is :governed(_) {
            (a == b) == outcome.are_identical(network, a_day, b_day)
          }
        }
      }
    }
  } by {
    outcome.equal_if_identical(network, a, a_day, b, b_day)
  }
}

fn group_days(network: Network, span: Span) -> Groups {
  claim has_every_day(network, result, span)
  claim is_right(network, result, span)
  claim every _, days in result { days.size > 0 }

  remaining = remaining_days(network.files, span)
  var groups: Groups = Map()
  for at, day in remaining {
    invariant every done in remaining[..at] {
      any _, days in groups { days.has(done) }
    }

    groups.get_or_insert(outcome.decide(network, day), []).push(day)
  }

  groups
}

spec fn is_or_requires(network: Network, id: Int, other: Int) -> Bool {
  0 <= id < network.files.size
    and (id == other or any name in network.files[id].companions {
      network.find(name) is some(found) and found == other
    })
}

fn with_companions(network: Network, ids: [FileId]) -> List<FileId> {
  proved require every id in ids { id < network.files.size }
  claim every other: FileId {
    result.has(other) == any id in ids { is_or_requires(network, id, other) }
  }

  companions =
    ids.flat_map(id => network.files[id].companions.filter_map(name => network.find(name)))
  ids + companions
}

// Whoever mends a blocked day may need any file that has it in its calendar, or their companions.
fn involved_files(network: Network, days: [Day]) -> List<FileId> {
  claim every id, file in network.files {
    every day in days {
      if file.calendar.has(day) { result.has(id) }
    }
  }

  claim if days.size == 0 { result.size == 0 }

  running = network.ids().filter(id => days.any(day => network.files[id].calendar.has(day)))
  with_companions(network, running)
}

// The file has a day after the span in its calendar, or is required by one that has.
spec fn is_for_later(network: Network, id: Int, span: Span) -> Bool {
  any other, file in network.files {
    is_or_requires(network, other, id)
      and any day: Day { span.ends_before(day) and file.calendar.has(day) }
  }
}

fn later_files(network: Network, span: Span) -> List<FileId> {
  claim every id: FileId { result.has(id) == is_for_later(network, id, span) }

  last = span.until else return []
  with_companions(
    network,
    network.ids().filter(id => network.files[id].calendar.has_day_after(last)),
  )
}

spec fn is_unused(network: Network, id: FileId, decided: Outcome, days: [Day]) -> Bool {
  id < network.files.size and match decided {
    :governed(assignments) => every each in assignments { each.file != id }
    :blocked(_, _) => every day in days { not network.files[id].calendar.has(day) }
  }
}

spec fn may_need(decided: Outcome, id: Int) -> Bool {
  if decided is :governed(assignments) {
    any each in assignments { each.file == id }
  }
}

fn needed_files(network: Network, decided: Outcome, days: [Day]) -> List<FileId> {
  claim every id in 0..network.files.size {
    result.has(id) or is_unused(network, id, decided, days)
  }

  claim every id in result { may_need(decided, id) }

  match decided {
    :governed(assignments) => assignments.map(each => each.file)
    :blocked(_, _) => involved_files(network, days)
  }
}

fn unneeded_files(network: Network, groups: Groups) -> List<FileId> {
  claim every id in result {
    id < network.files.size
      and every decided, days in groups { is_unused(network, id, decided, days) }
  }

  claim every id in 0..network.files.size {
    result.has(id) or any decided, _ in groups { may_need(decided, id) }
  }

  var needed = Set<FileId>()
  for decided, days in groups {
    invariant every id in needed {
      any done, _ in groups { may_need(done, id) }
    }

    needed.extend(needed_files(network, decided, days))
  }

  network.ids().filter(id => not needed.has(id))
}

proof fn unused_never_leads(
  network: Network,
  groups: Groups,
  span: Span,
  id: FileId,
  line: Text,
  day: Day,
) {
  require has_every_day(network, groups, span), is_right(network, groups, span)
  require every decided, days in groups { is_unused(network, id, decided, days) }
  claim not span.has(day) or not network.leads(id, line, day)
}

spec fn governs_in(network: Network, id: Int, span: Span) -> Bool {
  any day: Day {
    any line: Text { span.has(day) and network.governs(id, line, day) }
  }
}

proof fn needed_governs(network: Network, groups: Groups, span: Span, id: Int) {
  require is_right(network, groups, span), every _, days in groups { days.size > 0 }
  claim every decided, _ in groups {
    if decided is :governed(_) and may_need(decided, id) { governs_in(network, id, span) }
  }
}

pub spec fn is_clear(network: Network, span: Span) -> Bool {
  every day: Day {
    if span.has(day) { outcome.is_clear(network, day) }
  }
}

proof fn clear_if_all_governed(network: Network, groups: Groups, span: Span) {
  require has_every_day(network, groups, span), is_right(network, groups, span)
  require every _, days in groups { days.size > 0 }
  claim is_clear(network, span) == every decided, _ in groups { decided is :governed(_) }

  prove every decided, days in groups {
    every day in days { outcome.is_clear(network, day) == (decided is :governed(_)) }
  } by {
    outcome.clear_if_governed(network, decided, day)
  }
}

pub data Plan {
  span: Span,         // the days whose links may change
  closed: List<Day>,  // days before it that an earlier run closed, though they aren't over
  groups: Groups,     // only the days in the span
  retired: List<FileId>,
}

// Every day of the span that's in a calendar is in a group, whose outcome is the right one for it.
pub spec fn Plan.decides_every_day(self, network: Network) -> Bool {
  has_every_day(network, @groups, @span)
    and is_right(network, @groups, @span)
    and shares_identical_days(network, @groups)
}

// A retired file doesn't govern any line on any remaining day, or tie for one. Nor is it for a
// later day, since those aren't released, and whatever outranks it there may yet be dropped.
pub spec fn Plan.retires_safely(self, network: Network) -> Bool {
  every id in @retired {
    id < network.files.size and not is_for_later(network, id, @span) and every day: Day {
      every line: Text {
        if day >= @span.first or @closed.has(day) { not network.leads(id, line, day) }
      }
    }
  }
}

// Unless a day is blocked or closed early, every file that governs no day of the span is retired,
// but for those that are kept for later days.
pub spec fn Plan.retires_fully(self, network: Network) -> Bool {
  if @closed.size == 0 and is_clear(network, @span) {
    every id in 0..network.files.size {
      @retired.has(id) or governs_in(network, id, @span) or is_for_later(network, id, @span)
    }
  }
}

// `first_open` is the day before which earlier runs have closed all the others.
pub fn Plan.new(
  network: Network,
  first_remaining: Day,
  first_open: Day? = none,
  until: Day? = none,
) -> Plan {
  claim result.decides_every_day(network)
  claim result.span.first == max(first_remaining, first_open else first_remaining)
  claim result.span.until == until
  claim every day: Day {
    result.closed.has(day) == (first_remaining <= day < result.span.first)
  }

  claim result.retires_safely(network)
  claim result.retires_fully(network)

  // No day after `until` is decided, since the calendars may go on for thousands of years.
  claim before outcome.decide(_, day) { day <= (until else day) }

  // A blocked day after `until` doesn't count.
  claim result.has_blocked_days() == not is_clear(network, result.span)

  first_day = max(first_remaining, first_open else first_remaining)
  var closed = List<Day>()
  for day in first_remaining..first_day { closed.push(day) }

  span = Span { first: first_day, until }
  groups = group_days(network, span)
  kept = Set.of(involved_files(network, closed) + later_files(network, span))
  retired = unneeded_files(network, groups).filter(id => not kept.has(id))
  prove every id in retired {
    every day: Day {
      every line: Text { not span.has(day) or not network.leads(id, line, day) }
    }
  } by {
    unused_never_leads(network, groups, span, id, line, day)
  }

  prove every id in 0..network.files.size {
    every decided, _ in groups {
      if decided is :governed(_) and may_need(decided, id) { governs_in(network, id, span) }
    }
  } by {
    needed_governs(network, groups, span, id)
  }

  proof right_groups_share(network, groups, span)
  proof clear_if_all_governed(network, groups, span)
  Plan { span, closed, groups, retired }
}

pub fn Plan.has_blocked_days(self) -> Bool {
  @groups.any((decided, _) => decided is :blocked(_, _))
}

pub fn Plan.blocked_days(self) -> Set<Day> {
  claim every day: Day {
    result.has(day) == any decided, days in @groups { decided is :blocked(_, _) and days.has(day) }
  }

  var blocked = Set<Day>()
  for decided, days in @groups {
    if decided is :blocked(_, _) { blocked.extend(days) }
  }

  blocked
}

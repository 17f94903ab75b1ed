// Decides the days of a span, and groups those that have the same outcome.
import ./calendar { Day, Span }
import ./network { Network }
import ./outcome { Outcome }
import ./timetable { Timetable }

pub type Groups = Map<Outcome, List<Day>>

pub spec fn has_every_day(network: Network, groups: Groups, span: Span) -> Bool {
  every day: Day {
    every file in network.files {
      if span.has(day) and file.calendar.has(day) {
        any _, days in groups { days.has(day) }
      }
    }
  }
}

pub spec fn is_right(network: Network, groups: Groups, span: Span) -> Bool {
  every decided, days in groups {
    every day in days { span.has(day) and outcome.is_right(network, decided, day) }
  }
}

// Two days that aren't blocked are in one group exactly if the same files govern them.
pub spec fn shares_identical_days(network: Network, groups: Groups) -> Bool {
  every a, a_days in groups {
    every b, b_days in groups {
      every a_day in a_days {
        every b_day in b_days {
          if a is :governed(_) and b is :governed(_) {
            (a == b) == outcome.are_identical(network, a_day, b_day)
          }
        }
      }
    }
  }
}

pub proof fn right_groups_share(network: Network, groups: Groups, span: Span) {
  require is_right(network, groups, span)
  claim shares_identical_days(network, groups)

  prove every a, a_days in groups {
    every b, b_days in groups {
      every a_day in a_days {
        every b_day in b_days {
          if a is :governed(_) and b is :governed(_) {
            (a == b) == outcome.are_identical(network, a_day, b_day)
          }
        }
      }
    }
  } by {
    outcome.equal_if_identical(network, a, a_day, b, b_day)
  }
}

pub spec fn is_clear(network: Network, span: Span) -> Bool {
  every day: Day {
    if span.has(day) { outcome.is_clear(network, day) }
  }
}

pub proof fn clear_if_all_governed(network: Network, groups: Groups, span: Span) {
  require has_every_day(network, groups, span), is_right(network, groups, span)
  require every _, days in groups { days.size > 0 }
  claim is_clear(network, span) == every decided, _ in groups { decided is :governed(_) }

  prove every decided, days in groups {
    every day in days { outcome.is_clear(network, day) == (decided is :governed(_)) }
  } by {
    outcome.clear_if_governed(network, decided, day)
  }
}

// Returns the days of the span, up to the end of the last calendar.
fn days_to_decide(files: [Timetable], span: Span) -> List<Day> {
  claim every day in result { span.has(day) }
  claim every day: Day {
    every file in files {
      if span.has(day) and file.calendar.has(day) { result.has(day) }
    }
  }

  last = files.flat_map(file => file.calendar.runs.map(period => period.last)).max() else return []
  var days = List<Day>()
  for day in span.first..=min(last, span.until else last) { days.push(day) }
  days
}

pub fn group_days(network: Network, span: Span) -> Groups {
  claim has_every_day(network, result, span)
  claim is_right(network, result, span)
  claim every _, days in result { days.size > 0 }

  dates = days_to_decide(network.files, span)
  var groups: Groups = Map()
  for at, day in dates {
    invariant every done in dates[..at] {
      any _, days in groups { days.has(done) }
    }

    groups.get_or_insert(outcome.decide(network, day), []).push(day)
  }

  groups
}

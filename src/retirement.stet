// Finds the files that no day needs any more, which `apply` moves to the shelf.
import ./calendar { Day, Span }
import ./day_groups { Groups }
import ./network { FileId, Network }
import ./outcome { Outcome }

spec fn is_or_requires(network: Network, id: Int, other: Int) -> Bool {
  0 <= id < network.files.size
    and (id == other or any name in network.files[id].companions {
      network.find(name) is some(found) and found == other
    })
}

fn with_companions(network: Network, ids: [FileId]) -> List<FileId> {
  proved require every id in ids { id < network.files.size }
  claim every other: FileId {
    result.has(other) == any id in ids { is_or_requires(network, id, other) }
  }

  companions =
    ids.flat_map(id => network.files[id].companions.filter_map(name => network.find(name)))
  ids + companions
}

// Whoever mends a blocked day may need any file that has it in its calendar, or their companions.
fn involved_files(network: Network, days: [Day]) -> List<FileId> {
  claim every id, file in network.files {
    every day in days {
      if file.calendar.has(day) { result.has(id) }
    }
  }

  claim if days.size == 0 { result.size == 0 }

  running = network.ids().filter(id => days.any(day => network.files[id].calendar.has(day)))
  with_companions(network, running)
}

// The file has a day after the span in its calendar, or is required by one that has.
pub spec fn is_for_later(network: Network, id: Int, span: Span) -> Bool {
  any other, file in network.files {
    is_or_requires(network, other, id)
      and any day: Day { span.ends_before(day) and file.calendar.has(day) }
  }
}

fn later_files(network: Network, span: Span) -> List<FileId> {
  claim every id: FileId { result.has(id) == is_for_later(network, id, span) }

  last = span.until else return []
  with_companions(
    network,
    network.ids().filter(id => network.files[id].calendar.has_day_after(last)),
  )
}

spec fn is_unused(network: Network, id: FileId, decided: Outcome, days: [Day]) -> Bool {
  id < network.files.size and match decided {
    :governed(assignments) => every each in assignments { each.file != id }
    :blocked(_, _) => every day in days { not network.files[id].calendar.has(day) }
  }
}

spec fn may_need(decided: Outcome, id: Int) -> Bool {
  if decided is :governed(assignments) {
    any each in assignments { each.file == id }
  }
}

fn needed_files(network: Network, decided: Outcome, days: [Day]) -> List<FileId> {
  claim every id in 0..network.files.size {
    result.has(id) or is_unused(network, id, decided, days)
  }

  claim every id in result { may_need(decided, id) }

  match decided {
    :governed(assignments) => assignments.map(each => each.file)
    :blocked(_, _) => involved_files(network, days)
  }
}

fn unneeded_files(network: Network, groups: Groups) -> List<FileId> {
  claim every id in result {
    id < network.files.size
      and every decided, days in groups { is_unused(network, id, decided, days) }
  }

  claim every id in 0..network.files.size {
    result.has(id) or any decided, _ in groups { may_need(decided, id) }
  }

  var needed = Set<FileId>()
  for decided, days in groups {
    invariant every id in needed {
      any done, _ in groups { may_need(done, id) }
    }

    needed.extend(needed_files(network, decided, days))
  }

  network.ids().filter(id => not needed.has(id))
}

proof fn unused_never_leads(
  network: Network,
  groups: Groups,
  span: Span,
  id: FileId,
  line: Text,
  day: Day,
) {
  require day_groups.has_every_day(network, groups, span),
    day_groups.is_right(network, groups, span)
  require every decided, days in groups { is_unused(network, id, decided, days) }
  claim not span.has(day) or not network.leads(id, line, day)
}

pub spec fn governs_in(network: Network, id: Int, span: Span) -> Bool {
  any day: Day {
    any line: Text { span.has(day) and network.governs(id, line, day) }
  }
}

proof fn needed_governs(network: Network, groups: Groups, span: Span, id: Int) {
  require day_groups.is_right(network, groups, span), every _, days in groups { days.size > 0 }
  claim every decided, _ in groups {
    if decided is :governed(_) and may_need(decided, id) { governs_in(network, id, span) }
  }
}

// `closed_early` has the days before the span that aren't over.
pub fn files_to_retire(
  network: Network,
  groups: Groups,
  span: Span,
  closed_early: [Day],
) -> List<FileId> {
  proved require day_groups.has_every_day(network, groups, span)
    and day_groups.is_right(network, groups, span)
  proved require every _, days in groups { days.size > 0 }

  // None of them governs a line in the span, or ties for one.
  claim every id in result {
    every day: Day {
      every line: Text { not span.has(day) or not network.leads(id, line, day) }
    }
  }

  kept = Set.of(involved_files(network, closed_early) + later_files(network, span))
  retired = unneeded_files(network, groups).filter(id => not kept.has(id))
  prove every id in retired {
    every day: Day {
      every line: Text { not span.has(day) or not network.leads(id, line, day) }
    }
  } by {
    unused_never_leads(network, groups, span, id, line, day)
  }

  prove every id in 0..network.files.size {
    every decided, _ in groups {
      if decided is :governed(_) and may_need(decided, id) { governs_in(network, id, span) }
    }
  } by {
    needed_governs(network, groups, span, id)
  }

  retired
}

// The `apply` command, which is the only one that changes the folder.
import io
import time
import ./calendar { Day, Span }
import ./closed_days
import ./daily_sets { DailySet }
import ./day_end
import ./links/day_links { Change }
import ./links/detours { Detour }
import ./links/routes { Linked }
import ./network { Network }
import ./notices
import ./plan { Plan }
import ./planning
import ./preview
import ./published
import ./report
import ./set_folders
import ./sources
import ./timetable { Timetable }
import ./wording

pub data NotApproved {}

// All that a run has read and decided before it prints or changes anything.
data Work {
  network: Network,
  plan: Plan,
  shelf: List<Timetable>,
  sets: List<DailySet>,
  detour: Detour,
  home: Text,                 // the folder's real path
  linked: List<Linked>,       // where the links lead now
  changes: List<Change>,      // to the links that aren't right yet
  final_links: List<Change>,  // those changes, and the ones that end the detour
}

// It only reads, and fails if a past or a later day would change with one of the links.
fn prepare(dir: Path, top: io.Folder, is_approved: Bool, until: time.Date?) -> Work {
  claim if succeeds { result.detour.is_allowed(result.linked, result.plan.span) }

  network = Network(sources.load(top))
  plan = planning.plan_run(top, network, none, until)
  shelf = sources.load_shelf(top)

  home = io.real_path(dir)
  targets = day_links.read_targets(top, plan.span)
  linked = routes.of_days(top, home, targets)

  // An approval doesn't cover the days after `until`, so their sets may not be repaired.
  untouchable = if is_approved { routes.names_after(linked, plan.span) } else { Set<Text>() }
  sets = set_folders.sets_sparing(top, network, plan, untouchable)

  changes = day_links.changes(targets, sets, plan.span)
  relinked = Set.of(changes.map(change => change.day))
  detour = detours.find(top, network, sets, linked, relinked, plan.span)
  final_links = changes + day_links.relink(detour.days, sets)
  prove day_links.make_right(final_links, targets, sets, plan.span)
  routes.refuse_if_followed(linked, plan.span, final_links)
  prove every day in detour.days { not routes.is_followed(linked, plan.span, day) }
  Work { network, plan, shelf, home, linked, sets, changes, detour, final_links }
}

// What's checked and what's published come from one reading of the timetables, under one lock.
fn show_if_approved(dir: Path, top: io.Folder, work: Work, saved: [u8]) {
  folders = published.read(dir, top, work.plan.span)
  text = report.text(work.network, work.plan, work.sets, folders, work.shelf)
  if not report.is_saved_as(text, saved) { fail NotApproved {} }

  io.write_stdout(text)
  to_shelve = notices.to_shelve(work.network, work.plan)
  if not to_shelve.is_empty() { io.write_stdout("\n{wording.join(to_shelve)}") }
}

fn publish(top: io.Folder, work: Work) {
  proved require work.plan.decides_every_day(work.network)
  proved require work.plan.retires_safely(work.network) and work.plan.retires_fully(work.network)
  proved require work.detour.is_allowed(work.linked, work.plan.span)

  // A detour can't undo the final links.
  claim before detours.carry_out(_, _, _, _, _) { day_links.apply never called }

  // No file is shelved until the days are linked.
  claim before sources.shelve(_, _, _) { day_links.apply returned _ }

  // The sets to keep are read from the links after those have changed.
  claim before routes.linked_names(_, _) { day_links.apply returned _ }
  claim before set_folders.remove_unused(_, kept) {
    any routes.linked_names(_, _) returned names { identical(names, kept) }
  }

  // If it succeeds, it has linked and shelved. It changes the disk only by these steps.
  claim if succeeds { day_links.apply returned _ and sources.shelve returned _ }
  claim never uses files except [
    files.read,
    closed_days.close_before,
    set_folders.provide,
    day_links.sync,
    detours.carry_out,
    day_links.apply,
    sources.shelve,
    set_folders.remove_unused,
  ]

  closed_days.close_before(top, work.plan.span.first)
  day_links.sync(top)
  detours.carry_out(top, work.network, work.plan, work.linked, work.detour)
  set_folders.provide(top, work.network, work.sets)
  day_links.apply(top, work.final_links)
  sources.shelve(top, work.network, work.plan)
  set_folders.remove_unused(top, routes.linked_names(top, work.home))
}

fn summary(work: Work) -> Text {
  made = work.changes.count(change => change.target is not none)
  "Linked {made.with_noun("day", "days")}, and unlinked {work.changes.size - made}.\n"
    + "Shelved {work.plan.retired.size.with_noun("file", "files")}.\n"
}

// `approved` is the saved report, if there is one.
pub fn run(dir: Path, approved: List<u8>?, until: time.Date?) -> Plan {
  // -- The order of the steps --

  // A run that's refused for a link has printed nothing.
  claim before io.write_stdout(_) { routes.refuse_if_followed returned _ }

  // Nothing is changed until the sets or the report have been shown, and no print can end the run
  // unannounced.
  claim before closed_days.close_before(_, _) { io.write_stdout returned _ }
  claim never uses Console except [io.write_stdout]

  // A run that succeeds has published once, and there's no other way to the disk.
  claim if succeeds { publish returned _ }
  claim publish.calls.size <= 1
  claim never uses files except [files.read, io.Folder.open_to_edit, io.Folder.lock, publish]

  // -- Closed days --

  // The days that are closed are those that an earlier run closed, and those that are over now.
  claim before closed_days.close_before(_, first_day) {
    any sources.load(_) returned files {
      any closed_days.first_open(_) returned recorded {
        any planning.swiss_time() returned now {
          every day: Day {
            (day < first_day) == (day < (recorded else day) or day_end.is_over(files, day, now))
          }
        }
      }
    }
  }

  // Nothing is changed if `until` is before the first open day.
  claim before closed_days.close_before(_, first_day) {
    if until is some(last) { first_day <= last.day_number() }
  }

  // -- Links --

  // The links are made right for the files that were read, from the day that was put on record up
  // to `until`. So no day is linked before that record is saved, and its set is on the disk.
  claim before day_links.apply(_, pending) {
    any set_folders.provide(_, provided, built) returned _ {
      any closed_days.close_before(_, first_day) returned _ {
        span = Span { first: first_day, until: until?.day_number() }
        daily_sets.are_right(provided, built, span)
          and daily_sets.are_shared(provided, built)
          and any sources.load(_) returned files { identical(provided.files, files) }
          and any day_links.read_targets(_, _) returned current {
            day_links.make_right(pending, current, built, span)
          }
      }
    }
  }

  // No link after `until` is made, changed or removed. This says so without `make_right` or Span,
  // so that a slip in those can't hide it.
  claim before day_links.apply(_, pending) {
    if until is some(last) {
      every change in pending { change.day <= last.day_number() }
    }
  }

  // No link is changed that a past or a later day was found to lead through.
  claim before day_links.apply(_, pending) {
    any closed_days.close_before(_, first_day) returned _ {
      any routes.of_days(_, _, _) returned found {
        span = Span { first: first_day, until: until?.day_number() }
        every change in pending { not routes.is_followed(found, span, change.day) }
      }
    }
  }

  // A detour has the same span and routes, so the same goes for the links that it changes.
  claim before detours.carry_out(_, _, chosen, known, _) {
    any closed_days.close_before(_, first_day) returned _ {
      chosen.span == Span { first: first_day, until: until?.day_number() }
    } and any routes.of_days(_, _, _) returned found { identical(found, known) }
  }

  // -- Approval --

  // A refusal changes nothing, since the record is saved first, and only if the report matches.
  claim before set_folders.provide(_, _, _) { closed_days.close_before returned _ }
  claim before closed_days.close_before(_, first_day) {
    if approved is some(saved) {
      any report.text(_, reported, _, _, _) returned text {
        saved.replace("\r\n", "\n") == text.bytes
          and reported.span == Span { first: first_day, until: until?.day_number() }
      }
    }
  }

  // That report compares the folders, as read under the lock, with the very sets that the days
  // end up with. Any that are built on the way give each day the same files.
  claim report.text.calls.size <= 1
  claim before published.read(_, _, _) { io.Folder.lock returned _ }
  claim before day_links.apply(_, pending) {
    if approved is not none {
      any report.text(_, _, sets, _, _) returned _ {
        last set_folders.provide(_, _, sets) returned _
          and every change in pending { day_links.is_wanted(sets, change.day, change.target) }
      }
    }
  }

  claim before set_folders.provide(_, provided, built) {
    if approved is not none {
      any report.text(source, reported, _, folders, _) returned _ {
        identical(source, provided)
          and daily_sets.are_right(source, built, reported.span)
          and reported.decides_every_day(source)
          and any published.read(_, _, span) returned found {
            span == reported.span and identical(found, folders)
          }
      }
    }
  }

  // -- The shelf --

  // No file is shelved if it governs a day that isn't over.
  claim before sources.shelve(_, shelved_from, chosen) {
    any sources.load(_) returned files {
      identical(shelved_from.files, files) and any planning.swiss_time() returned now {
        every id in chosen.retired {
          every day: Day {
            every line: Text {
              day_end.is_over(files, day, now) or not shelved_from.leads(id, line, day)
            }
          }
        }
      }
    }
  }

  // No file is shelved if it has a day after `until` in its calendar.
  claim before sources.shelve(_, shelved_from, chosen) {
    every id in chosen.retired {
      every day: Day {
        if until is some(last) and day > last.day_number() {
          not shelved_from.files[id].calendar.has(day)
        }
      }
    }
  }

  top = io.Folder.open_to_edit(dir)
  _lock = top.lock()
  work = prepare(dir, top, approved is not none, until)
  if approved is some(saved) {
    show_if_approved(dir, top, work, saved)
  } else {
    io.write_stdout(preview.text(work.network, work.plan, work.sets, work.shelf))
  }

  publish(top, work)

  // This comes last, so that a reader who leaves after the preview can't stop the work halfway.
  io.write_stdout("\n{summary(work)}")
  work.plan
}

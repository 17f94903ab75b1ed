import cli
import io
import system
import time
import zone
import ./apply
import ./calendar
import ./closed_days
import ./daily_sets
import ./links/day_links
import ./links/routes
import ./network { Network }
import ./plan { Plan }
import ./planning
import ./preview
import ./published
import ./report
import ./sources
import ./timetable { Timetable }

// Builds each operating day's folder from the files in DIR/timetables.
type Command =
  | preview(dir: cli.File, PreviewOptions)  // show the daily sets, and change nothing
  | changes(dir: cli.File, PreviewOptions)  // report what apply would change, and change nothing
  | apply(dir: cli.File, ApplyOptions)      // show the sets, link the days and shelve unused files

data PreviewOptions {
  at: zone.LocalTime?,  // a Swiss time to use in place of now, such as 2027-03-06T00:30
  until: time.Date?,    // the last operating day to show, such as 2027-03-31
}

data ApplyOptions {
  approved: cli.File?,  // a saved report; change nothing unless it's what changes would print now
  until: time.Date?,    // the last operating day to publish; later days keep their links
}

Command is cli.Cli
PreviewOptions is cli.Cli { at as "--at TIME", until as "--until DATE" }
ApplyOptions is cli.Cli { approved as "--approved FILE", until as "--until DATE" }

const exit_blocked: u8 = 1
const exit_failed: u8 = 2

// No `apply` can run until this is dropped.
data Reading { top: io.Folder, lock: io.Lock, network: Network, plan: Plan }

fn start_reading(dir: Path, options: PreviewOptions) -> Reading {
  claim if succeeds { result.plan.decides_every_day(result.network) }

  top = io.Folder.open_to_read(dir)
  lock = top.lock(shared: true)
  network = Network(sources.load(top))
  plan = planning.plan_run(top, network, options.at, options.until)
  Reading { top, lock, network, plan }
}

fn read_plan(dir: Path, options: PreviewOptions) -> (Network, Plan, List<Timetable>) {
  claim if succeeds { result.1.decides_every_day(result.0) }

  // It holds the lock, so to wait for a slow reader here would hold up every `apply`.
  claim never uses Console

  Reading { top, lock: _lock, network, plan } = start_reading(dir, options)
  (network, plan, sources.load_shelf(top))
}

fn run_preview(dir: Path, options: PreviewOptions) -> Plan {
  claim never uses files except [files.read, io.Folder.lock]

  (network, plan, shelf) = read_plan(dir, options)
  io.write_stdout(preview.text(network, plan, daily_sets.of_plan(network, plan), shelf))
  plan
}

fn read_report(dir: Path, options: PreviewOptions) -> (Text, Plan) {
  // It holds the lock, as `read_plan` does.
  claim never uses Console

  Reading { top, lock: _lock, network, plan } = start_reading(dir, options)
  sets = daily_sets.of_plan(network, plan)
  folders = published.read(dir, top, plan.span)
  (report.text(network, plan, sets, folders, sources.load_shelf(top)), plan)
}

fn run_changes(dir: Path, options: PreviewOptions) -> Plan {
  claim never uses files except [files.read, io.Folder.lock]

  (text, plan) = read_report(dir, options)
  io.write_stdout(text)
  plan
}

fn run(command: Command) -> Plan {
  match command {
    :preview(dir, options) => run_preview(dir.path(), options)
    :changes(dir, options) => run_changes(dir.path(), options)
    :apply(dir, options) => {
      // It's read before the lock is taken, since it may be a pipe from `changes`.
      approved = options.approved.map(file => io.read(file.path()))
      apply.run(dir.path(), approved, options.until)
    }
  }
}

fn main() -> u8 {
  command = cli.read<Command>("dayfolders") catch e { return cli.report(e) }
  planned = run(command) catch e {
    message: Text = match e {
      io.Error(failure) => failure.unquoted()
      timetable.Mistake(mistake) => mistake.text()
      apply.NotApproved(_) => "the changes aren't the ones approved, so nothing was changed"
      routes.WouldFollow(days) => "{calendar.date(days.follower)} leads through the link of "
        + "{calendar.date(days.followed)} and would change with it, so nothing was changed"
      planning.UntilTooEarly(days) =>
        "--until is before the first open day, {calendar.date(days.first_open)}"
      sources.EditedMeanwhile(_) => "the timetables changed during the run, so run it again"
      day_links.NotALink(entry) => "{entry.path}: isn't a link, so move it away first"
      closed_days.NotADate(record) => "{record.path}: expected a date such as 2027-03-01"
      closed_days.ClockIsBehind(record) => "{record.path}: {calendar.date(record.first_open)} "
        + "is still to come, so correct the clock or this date"
    }

    return io.report(exit_failed, "dayfolders: {system.unquoted_line(message)}")
  }

  if planned.has_blocked_days() { exit_blocked } else { 0 }
}

// Follows the links in days/, to find what they pass and where they end. One that was made by hand
// may be spelled in any way. It may also lead through other days' links, and change when they do.
import file_details
import io
import ../calendar { Day, Span }
import ./day_links { Change }

// Linux gives up on a path after this many links.
const max_links = 40

pub type Ending =
  | seen    // at a folder, a file or nothing
  | unseen  // outside DIR, or in a folder that may not be searched
  | looped

pub data Route {
  target: Text,
  passed: List<Day> = [],    // the days whose links it passes, or would if they had any
  names: Set<Text> = Set(),  // every name in every link on the way, so also those of its sets
  ending: Ending = :seen,
}

// `here` is a real path, and `ahead` has the names that are still to follow, with the next one
// last.
fn Route.enter(edit self, target: Str, edit here: List<Text>, edit ahead: List<Text>) {
  if target.starts_with("/") { here.clear() }
  names = names_in(target)
  @names.extend(names)
  ahead.append(names.reversed())
}

fn names_in(path: Str) -> List<Text> {
  path.split('/').filter(name => name != "" and name != ".").map(name => "{name}")
}

// Goes a name at a time, as a reader's system does.
//
// `target` is the text of a link in days/, and `home` is the real path of `top`. The program may
// read nothing outside `top`, so the only folders that it knows there are those in `home`.
// Along those, a path may go out by `..` and come back, which `destination` doesn't allow.
fn follow(top: io.Folder, home: Str, target: Str) -> Route {
  base = names_in(home)
  var route = Route { target }, here = base + [day_links.folder], ahead = List<Text>(), links = 1
  route.enter(target, edit here, edit ahead)
  while ahead.pop() is some(name) {
    if name == ".." {
      _ = here.pop()
      continue
    }

    here.push(name)
    if base.first_items(here.size) == here { continue }
    if here.first_items(base.size) != base { return Route { ..route, ending: :unseen } }

    path = here[base.size..].join("/")
    if path == "{day_links.folder}/{name}" and calendar.parse_day(name) is some(day) {
      route.passed.push(day)
    }

    stat = top.stat(path) catch e {
      if e.reason is :denied | :invalid { return Route { ..route, ending: :unseen } }
      fail e
    }

    if stat?.kind == :folder { continue }
    if stat?.kind != :link { break }
    links += 1
    if links > max_links { return Route { ..route, ending: :looped } }
    _ = here.pop()
    route.enter(day_links.read_target(top, path), edit here, edit ahead)
  }

  route
}

// Where the day's link ends, as a path below `dir`. Returns none if it leads to nothing, out of
// `dir` or around a loop. Unlike `follow`, it doesn't let a path go out by `..` and come back, so
// the report counts such a day's folder as empty.
pub fn destination(dir: Path, day: Day) -> Text? {
  link = "{day_links.folder}/{calendar.date(day)}"
  file_details.resolve_inside_text(dir, link, :follow) catch e {
    if e.reason is :missing | :not_folder | :denied | :invalid { return none }
    fail e
  }
}

// Days whose links have the same text, and so the same route.
pub data Linked { days: List<Day>, route: Route }

pub fn of_days(top: io.Folder, home: Str, targets: Map<Day, Text>) -> List<Linked> {
  day_links.days_by_target(targets)
    .map((target, days) => Linked { days, route: follow(top, home, target) })
}

pub fn names_of(linked: [Linked]) -> Set<Text> {
  Set.of(linked.flat_map(each => each.route.names.keys()))
}

pub fn names_after(linked: [Linked], span: Span) -> Set<Text> {
  names_of(linked.filter(each => each.days.any(day => span.ends_before(day))))
}

// Returns every name on the way from every link in days/, so a set is also kept for a link that was
// made by hand.
pub fn linked_names(top: io.Folder, home: Str) -> Set<Text> {
  var names = Set<Text>()
  for target in day_links.read_all_targets(top) { names.add_all(follow(top, home, target).names) }
  names
}

pub data WouldFollow { follower: Day, followed: Day }

// A past day, or one after the span, passes this day's link.
pub spec fn is_followed(linked: [Linked], span: Span, followed: Day) -> Bool {
  any each in linked {
    each.route.passed.has(followed) and any day in each.days { not span.has(day) }
  }
}

pub fn refuse_if_followed(linked: [Linked], span: Span, pending: [Change]) {
  claim fails == any change in pending { is_followed(linked, span, change.day) }

  changing = Set.of(pending.map(change => change.day))
  for each in linked {
    follower = each.days.first_where(day => not span.has(day)) else continue
    followed = each.route.passed.first_where(day => changing.has(day)) else continue
    fail WouldFollow { follower, followed }
  }
}

// `apply` repairs sets in place and changes links one by one. A day that leads through either could
// meanwhile show trains that are neither its old nor its new ones, so it's moved out of the way
// first.
import io
import ./calendar { Day, Span }
import ./daily_sets { DailySet }
import ./day_links
import ./network { Network }
import ./routes { Linked, Route }
import ./set_folders

pub data Detour {
  looping: List<Day> = [],  // No order is safe in a loop, so these lose their links first.
  days: List<Day> = [],     // Each comes before the days that it leads through.
}

// A day that keeps its link gets its new folder when its own set is repaired.
fn names_at_risk(route: Route, is_relinked: Bool) -> List<Text> {
  route.names.keys().filter(name => is_relinked or route.target != day_links.target_for(name))
}

fn is_in_the_way(route: Route, day: Day, relinked: Set<Day>, lacking: Set<Text>) -> Bool {
  route.passed.any(other => relinked.has(other))
    or names_at_risk(route, relinked.has(day)).any(name => lacking.has(name))
    or (route.ending is :unseen and relinked.has(day))
}

// `relinked` has the days whose links are to change, and `sets` are the ones to provide.
pub fn find(
  top: io.Folder,
  network: Network,
  sets: [DailySet],
  linked: [Linked],
  relinked: Set<Day>,
  span: Span,
) -> Detour {
  claim if succeeds {
    every day in result.days { span.has(day) }
      and every day in result.looping { result.days.has(day) }
  }

  var names = Set<Text>()
  for each in linked {
    for day in each.days {
      if span.has(day) { names.extend(names_at_risk(each.route, relinked.has(day))) }
    }
  }

  lacking = Set.of(set_folders.needing_repair(top, network, sets, names))

  // A route that's lost from sight may come back through any link.
  by_length = linked.sorted_by(each => (each.route.ending is :unseen, each.route.passed.size))
  var detour = Detour {}
  for each in reverse by_length {
    days =
      each.days.filter(day => span.has(day) and is_in_the_way(each.route, day, relinked, lacking))
    detour.days.extend(days)
    if each.route.ending is :looped { detour.looping.extend(days) }
  }

  detour
}

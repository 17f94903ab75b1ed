// `apply` repairs sets in place and changes links one by one. A day that leads through either could
// meanwhile show trains that are neither its old nor its new ones, so it's moved out of the way
// first.
import io
import ../calendar { Day, Span }
import ../daily_sets { DailySet }
import ../network { Network }
import ../plan { Plan }
import ../set_folders
import ./day_links
import ./routes { Linked, Route }

pub data Detour {
  looping: List<Day> = [],  // No order is safe in a loop, so these lose their links first.
  days: List<Day> = [],     // Each comes before the days that it leads through.
}

// A day that keeps its link gets its new folder when its own set is repaired.
fn names_at_risk(route: Route, is_relinked: Bool) -> List<Text> {
  route.names.keys().filter(name => is_relinked or route.target != day_links.target_for(name))
}

fn is_in_the_way(route: Route, day: Day, relinked: Set<Day>, lacking: Set<Text>) -> Bool {
  route.passed.any(other => relinked.has(other))
    or names_at_risk(route, relinked.has(day)).any(name => lacking.has(name))
    or (route.ending is :unseen and relinked.has(day))
}

// `relinked` has the days whose links are to change, and `sets` are the ones to provide.
pub fn find(
  top: io.Folder,
  network: Network,
  sets: [DailySet],
  linked: [Linked],
  relinked: Set<Day>,
  span: Span,
) -> Detour {
  claim if succeeds {
    every day in result.days { span.has(day) }
      and every day in result.looping { result.days.has(day) }
  }

  var names = Set<Text>()
  for each in linked {
    for day in each.days {
      if span.has(day) { names.extend(names_at_risk(each.route, relinked.has(day))) }
    }
  }

  lacking = Set.of(set_folders.needing_repair(top, network, sets, names))

  // A route that's lost from sight may come back through any link.
  by_length = linked.sorted_by(each => (each.route.ending is :unseen, each.route.passed.size))
  var detour = Detour {}
  for each in reverse by_length {
    days =
      each.days.filter(day => span.has(day) and is_in_the_way(each.route, day, relinked, lacking))
    detour.days.extend(days)
    if each.route.ending is :looped { detour.looping.extend(days) }
  }

  detour
}

// It moves only days of the span, and none that a past or a later day leads through.
pub spec fn Detour.is_allowed(self, linked: [Linked], span: Span) -> Bool {
  every day in @looping { @days.has(day) }
    and every day in @days { span.has(day) and not routes.is_followed(linked, span, day) }
}

// Gives the detour's days their new folders, and repairs no set that any day leads to. A stand-in
// is built for such a set, and is deleted like any other once its days have left it. Days in a
// loop are unlinked first, which costs them nothing, since they lead to no folder.
pub fn carry_out(top: io.Folder, network: Network, plan: Plan, linked: [Linked], detour: Detour) {
  proved require plan.decides_every_day(network)
  proved require detour.is_allowed(linked, plan.span)

  // It changes only those days' links, and only to a set that's on the disk and right for the day.
  claim before day_links.apply_in_turn(_, pending) {
    any set_folders.provide(_, _, built) returned _ {
      daily_sets.are_right(network, built, plan.span) and every change in pending {
        detour.days.has(change.day)
          and (change.target is none or day_links.is_wanted(built, change.day, change.target))
      }
    }
  }

  claim never uses files except [files.read, set_folders.provide, day_links.apply_in_turn]

  if detour.days.is_empty() { return }
  stand_ins = set_folders.sets_sparing(top, network, plan, routes.names_of(linked))
  set_folders.provide(top, network, stand_ins)
  day_links.apply_in_turn(top, day_links.unlink(detour.looping))
  day_links.apply_in_turn(top, day_links.relink(detour.days, stand_ins))
}

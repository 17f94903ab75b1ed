// Runs `apply` on the tangles of links and the damaged sets that tangles.tests models.
import file_details
import io
import system
import server/scenarios { main_host, move_clock, read_file, remove_file, run_command, write_file }
import ../main { with_files }
import ./machine {
  apply_approved, approve, expect_apply, failure, link_by_hand, link_of, s1_on, snapshot,
  would_follow,
}
import ./tangles { Service, Services, Tangle, TangledDay, date_of }

const tangled_days: List<TangledDay> = [1, 2, 3, 4, 5, 6]

fn write_services(services: Services) {
  for service in Service.all {
    path = "net/timetables/{service.name}"
    if tangles.timetable_of(service, services) is some(text) {
      write_file(path, text)
    } else if read_file(path) is not none {
      remove_file(path)
    }
  }
}

// Publishes the old services, makes the links and writes the new services. `scene` gets the path
// of each day's old set.
fn with_tangle(tangle: Tangle, scene: fn([Text])) {
  files = [("net/timetables/.keep", ""), ("net/manual/days/2027-03-03/S1.txt", "by hand")]
  with_files(files.map(x => (x.0, x.1.bytes)), () => {
    write_services(tangle.before)
    expect_apply()
    sets: List<Text> =
      tangled_days.map(day => (link_of(day) else "../sets/none").replace("../", ""))
    for spot, target in tangle.links() { link_by_hand(spot.path(), target.text(spot.path(), sets)) }
    write_services(tangle.after)
    scene(sets)
  })
}

fn s1_by_day() -> List<Text?> { tangled_days.map(day => s1_on(date_of(day))) }

test "past and later days keep their trains, and only a link that they pass stops apply" (
  tangle: Tangle,
  is_approved: Bool,
  has_until: Bool,
) with scenarios {
  set_time_limit(120s)
  (first, last) = (3, if has_until { 4 } else { 6 })
  options = if has_until { " --until 2027-03-04" } else { "" }
  spared = tangled_days.filter(day => day < first or day > last)
  refusals = spared.flat_map(day => {
    tangle.days_passed(day)
      .filter(other => first <= other <= last and tangle.is_relinked(other))
      .map(other => failure(would_follow(date_of(day), date_of(other))))
  })

  with_tangle(tangle, _ => {
    move_clock(48h)
    approve(options)
    (trains, before) = (s1_by_day(), snapshot())
    outcome = run_command("{if is_approved { apply_approved } else { "apply net" }}{options}")
    if refusals.is_empty() {
      expect (outcome.exit_code, outcome.stderr) == (0, "")
    } else {
      expect refusals.has(outcome)
      expect snapshot() == before
    }

    for day in spared { expect s1_on(date_of(day)) == trains[day - 1] }
  })
}

fn damage_sets(sets: [Text], damages: tangles.Damages) {
  for at, set in sets {
    // Days share sets, and each is damaged only once.
    if sets[..at].has(set) { continue }
    damage = damages[at] else continue
    main_host().run_function(() => io.remove_tree(system.any_path("net/{set}")))
    match damage {
      :edited => write_file("net/{set}/S1.txt", "edited on day {at + 1}")
      :deleted => {}
      :replaced(target) => link_by_hand(set, target.text(set, sets))
    }
  }
}

// `by_hand` gets the paths of the old sets, and runs after all else has been synced.
fn expect_old_or_new(tangle: Tangle, damages: tangles.Damages, seed: u8, by_hand: fn([Text])) {
  wanted = tangled_days.map(day => tangles.s1_of(tangle.after[day - 1]))
  var changes = 0, has_finished = false
  while not has_finished {
    with_tangle(tangle, sets => {
      damage_sets(sets, damages)
      main_host().run_function(() => io.sync_tree("net"))
      earlier = s1_by_day()
      by_hand(sets)
      main_host().edit_disk(disk => { disk.power_loss_after = changes })
      has_finished = run_command("apply net").exit_code == 0
      main_host().edit_disk(disk => disk.restart(seed))
      for at, found in s1_by_day() { expect found == earlier[at] or found == wanted[at] }

      if not has_finished { expect_apply() }
      expect s1_by_day() == wanted
    })

    changes += 1
  }
}

test "wherever the power is cut, each open day has its old folder or its new one" (
  tangle: Tangle,
  damages: tangles.Damages,
  seed: u8,
) with scenarios {
  set_time_limit(120s)
  expect_old_or_new(tangle, damages, seed, _ => {})
}

fn aiming(aim: tangles.Aim) -> tangles.Target { tangles.Target { aim, spelling: :short } }

fn to_day(day: TangledDay) -> tangles.Target? { aiming(:spot(:day(day))) }

// March 1 and 2 exchange their sets, and March 3 loses its link.
fn exchange(at_days: [tangles.Target?; 6] = [none; 6]) -> Tangle {
  Tangle {
    before: [:usual, :early, :late, :usual, :early, :late],
    after: [:early, :usual, :no_service, :usual, :early, :late],
    at_days,
    at_alias: aiming(:lookalike(1)),
    beside: aiming(:lookalike(1)),
  }
}

type Knot = damaged_sets | chain | loop_of_links | set_to_set | set_to_day

test "days that depend on each other are old or new wherever the power is cut" with scenarios {
  set_time_limit(120s)
  var tangle = exchange(), damages: tangles.Damages = [none; 6]
  match each(Knot.all) {
    :damaged_sets => damages = [:edited, :edited, :deleted, none, none, none]
    :chain => tangle = exchange([none, none, none, to_day(2), to_day(6), to_day(4)])
    :loop_of_links => tangle = exchange([to_day(2), to_day(1), none, none, none, to_day(1)])
    :set_to_set => damages = [:edited, :replaced(aiming(:set_of(1))), none, none, none, none]
    :set_to_day => damages = [none, none, :replaced(aiming(:spot(:day(1)))), none, none, none]
  }

  expect_old_or_new(tangle, damages, each(0, 1, 2), _ => {})
}

test "a day that an interrupted run had moved doesn't fall back to a repaired set" with scenarios {
  set_time_limit(120s)
  tangle = Tangle { ..exchange(), after: [:early, :early, :late, :usual, :early, :late] }
  expect_old_or_new(tangle, [:edited, none, none, none, none, none], each(0, 1, 2), sets => {
    main_host().run_function(() => {
      top = io.Folder.open_to_edit("net")
      file_details.make_symlink_below(top, "days/.draft", "../{sets[1]}")
      top.rename("days/.draft", "days/2027-03-01", durable: false)
    })
  })
}

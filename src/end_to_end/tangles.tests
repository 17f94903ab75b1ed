// A small world of links that were made by hand, and a model of where they lead. It uses none of
// the program's code. Its days are March 1 to 6, 2027.

pub const day_count = 6

pub type TangledDay = Int where 1 <= it <= day_count

pub fn date_of(day: Int) -> Text { "2027-03-0{day}" }

// Each of these but the last has a file of its own, and so a set.
pub table Service | departure: Str {
  usual           | "05:16"
  early           | "05:00"
  late            | "05:30"
  no_service      | ""
}

pub type Services = [Service; day_count]

// Returns none if no day has this service.
pub fn timetable_of(service: Service, services: Services) -> Text? {
  var runs = ""
  for at, each in services {
    if each == service { runs.add("runs {date_of(at + 1)}\n") }
  }

  if service is :no_service or runs.is_empty() { return none }
  "priority 0\n{runs}line S1\ntrain 1 {service.departure} 06:00\n"
}

// What a day with this service has for S1.
pub fn s1_of(service: Service) -> Text? {
  if service is :no_service { return none }
  "# from {service.name}\nline S1\ntrain 1 {service.departure} 06:00\n"
}

// Where a link may be: at a day, under another name in days/, or beside days/.
pub type Spot = day(TangledDay) | alias | beside

pub fn Spot.path(self) -> Text {
  match self {
    :day(day) => "days/{date_of(day)}"
    :alias => "days/monday"
    :beside => "summer"
  }
}

// A lookalike is a path that has a day's date in it, but isn't that day's link.
pub type Aim = spot(Spot) | set_of(TangledDay) | lookalike(TangledDay)

pub type Spelling = short | absolute | out_and_back | dotted

pub data Target { aim: Aim, spelling: Spelling }

// The text of a link at `from`. `sets` has the path of each day's set. No text is one that `apply`
// would write.
pub fn Target.text(self, from: Str, sets: [Text]) -> Text {
  path: Text = match @aim {
    :spot(spot) => spot.path()
    :set_of(day) => "{sets[day - 1]}/"
    :lookalike(day) => "manual/days/{date_of(day)}"
  }

  up = "../".repeat(from.count("/"))
  match @spelling {
    :short => if from.starts_with("days/") and path.starts_with("days/") {
      path[5..]
    } else {
      up + path
    }
    :absolute => "/here/net/{path}"
    :out_and_back => "{up}../net/{path}"
    :dotted => "{up}./manual/..//{path}/."
  }
}

pub data Tangle {
  before: Services,
  after: Services,
  at_days: [Target?; day_count],
  at_alias: Target,
  beside: Target,
}

pub fn Tangle.links(self) -> Map<Spot, Target> {
  var links = Map.of_pairs([(Spot.alias, @at_alias), (Spot.beside, @beside)])
  for day in 1..=day_count {
    if @at_days[day - 1] is some(target) { links[:day(day)] = target }
  }

  links
}

// If the day is open, `apply` makes, changes or removes its link.
pub fn Tangle.is_relinked(self, day: TangledDay) -> Bool {
  @at_days[day - 1] is not none or @before[day - 1] != @after[day - 1]
}

// The days whose links a reader of this one passes.
pub fn Tangle.days_passed(self, day: TangledDay) -> List<TangledDay> {
  links = @links()
  var spot = Spot.day(day), passed = List<TangledDay>()
  for _ in 0..links.size {
    :spot(next) = (links.get(spot) else break).aim else break
    if next is :day(other) { passed.push(other) }
    spot = next
  }

  passed
}

// What's done by hand to a day's set.
pub type Damage = edited | deleted | replaced(by: Target)

pub type Damages = [Damage?; day_count]

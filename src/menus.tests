// What a generated menu's kitchen and dishes are meant to be. What tests expect comes from these
// values, and not from what the program read, so a misread mark shows up too.

// A mark for one of an earlier step's results. It's written after `place` of its own step's times.
pub data Use { step: Int, part: Int, place: Int }

// A work or a wait. `words` is one of the ways to write a length that's planned as `minutes`.
pub data TimeMark { is_work: Bool, minutes: Int, words: Text }

pub data Keeps { minutes: Int, words: Text }

// One mark for a tool.
pub data Need { tool: Tool, count: Int, name: Text }

pub table Tool | one: Str      | several: Str {
  burner       | "burner"      | "burners"
  knife        | "Bread Knife" | "bread knives"
  dish         | "baking dish" | "Baking Dishes"
}

pub table Heat | words: Str               | printed: Str | fahrenheit: Int {
  hot          | "400F"                   | "400°F"      | 400
  metric       | "200C"                   | "200°C"      | 392
  converted    | "392 degrees Fahrenheit" | "392°F"      | 392
  low          | "200 °F"                 | "200°F"      | 200
}

pub table Opening | words: Str              | overlaps: Bool {
  next            | "Next"                  | false
  still_hot       | "While still hot"       | false
  midway          | "Cut, and meanwhile"    | false
  meanwhile       | "Meanwhile"             | true
  meantime        | "In the meantime"       | true
  same_time       | "At the same time"      | true
  marked          | "[meanwhile: As it is]" | true
}

// A heat mark. It's written after `place` of its step's times.
pub data Turn { heat: Heat, place: Int }

// A step is work and waits in any order. Step i's results are "part i.0" and so on.
pub data Draft {
  opening: Opening,
  times: List<TimeMark>,
  needs: List<Need>,
  heat: Heat?,
  results: Int,
  uses: List<Use>,
  keeps: Keeps?,
  turn: Turn? = none,
}

// An entry on the shifts line, as it's written.
pub data Shift { cook: Int, from: Int?, until: Int? }

// `tools` has a count for each Tool.
pub data Room {
  opens: Int,
  van: Int,
  cooks: Int,
  ovens: Int,
  racks: Int,
  tools: List<Int>,
  preheat: Int,
  shifts: List<Shift> = [],
}

pub data Menu { room: Room, dishes: List<List<Draft>> }

pub fn Room.is_there(self, cook: Int, minute: Int) -> Bool {
  @opens <= minute < @van
    and (@shifts.all(shift => shift.cook != cook) or @shifts.any(shift => {
      shift.cook == cook and (shift.from else @opens) <= minute < (shift.until else @van)
    }))
}

pub fn Room.stays(self, cook: Int, start: Int, end: Int) -> Bool {
  every minute in start..end { @is_there(cook, minute) }
}

pub fn Room.first_empty_minute(self) -> Int? {
  for minute in @opens..@van {
    if not any cook in 0..@cooks { @is_there(cook, minute) } { return minute }
  }

  none
}

// The start and end of each run of minutes that are all true, where the first minute is `start`.
pub fn runs(minutes: [Bool], start: Int) -> List<(Int, Int)> {
  var found = List<(Int, Int)>()
  for index, is_in in minutes {
    if not is_in { continue }
    if minutes.get(index - 1) != true { found.push((start + index, start + index)) }
    found[found.size - 1].1 += 1
  }

  found
}

pub fn Room.shifts_of(self, cook: Int) -> List<(Int, Int)> {
  runs(List.filled_by(@van - @opens, minute => @is_there(cook, @opens + minute)), @opens)
}

pub fn Room.count_of(self, tool: Tool) -> Int { @tools[Int(tool)] }

pub fn Draft.count_of(self, tool: Tool) -> Int {
  @needs.sum(need => if need.tool == tool { need.count } else { 0 })
}

// Whether the cook gets a minute that isn't written, after `place` of the step's times.
fn Draft.has_minute_at(self, place: Int) -> Bool {
  if place == 0 { return not @times[0].is_work }
  if @times[place - 1].is_work { return false }
  if place < @times.size { return not @times[place].is_work }
  not @needs.is_empty() or @heat is not none or @uses.any(use => use.place == place)
}

// Whether the cook is busy, for each minute of the step that comes before a mark at this place.
pub fn Draft.hands_before(self, place: Int) -> List<Bool> {
  var hands = List<Bool>()
  for index, time in @times[..place] {
    if @has_minute_at(index) { hands.push(true) }
    hands.grow_by(time.minutes, time.is_work)
  }

  hands
}

pub fn Draft.hands(self) -> List<Bool> {
  var hands = @hands_before(@times.size)
  if @has_minute_at(@times.size) { hands.push(true) }
  hands
}

pub fn Draft.minutes(self) -> Int { @hands().size }

// How long after the step's start its dial is turned, and to what.
pub fn Draft.turning(self) -> (Int, Heat)? {
  turn = try @turn
  (@hands_before(turn.place).size, turn.heat)
}

pub fn Draft.heat_at(self, elapsed: Int) -> Heat? {
  if @turning() is some((minute, heat)) and elapsed >= minute { heat } else { @heat }
}

// As an explanation gives it.
pub fn Draft.heat_words(self) -> Text {
  [@heat, @turn?.heat].filter_map(heat => heat?.printed).join(" then ")
}

pub fn follows(dish: [Draft], index: Int, later: Int) -> Bool {
  dish[later].uses.any(use => use.step == index)
    or dish[index + 1..later + 1].any(between => not between.opening.overlaps)
}

// The first later step that may not overlap.
pub fn next_ordinary(dish: [Draft], index: Int) -> Int? {
  index + 1 + (try dish[index + 1..].find_where(later => not later.opening.overlaps))
}

// How many of a tool the dish keeps from the end of this step until the next ordinary one starts.
pub fn kept_after(dish: [Draft], index: Int, tool: Tool) -> Int {
  next = next_ordinary(dish, index) else return 0
  for earlier in 0..index {
    if next_ordinary(dish, earlier) == next and dish[earlier].count_of(tool) > 0 { return 0 }
  }

  min(dish[index].count_of(tool), dish[next].count_of(tool))
}

// The least time from opening in which the dish can be made, with hands and tools to spare.
pub fn least_minutes(dish: [Draft], preheat: Int) -> Int {
  var ends = List<Int>()
  for index, step in dish {
    var start = if step.heat is none { 0 } else { preheat }
    for earlier, end in ends {
      if follows(dish, earlier, index) { start = max(start, end) }
    }

    ends.push(start + step.minutes())
  }

  ends.max() else 0
}

// A minute at which some food stops waiting, and the step that it goes into, or none for the van.
pub data Taken { minute: Int, user: Int? }

// Every time that any of this step's food is taken, if the steps start and the van leaves as given.
pub fn takings(dish: [Draft], index: Int, starts: [Int], leaves: Int) -> List<Taken> {
  var found = List<Taken>(), used = Set<Int>()
  for user, step in dish {
    for use in step.uses {
      if use.step != index { continue }
      used.add(use.part)
      found.push(Taken { minute: starts[user] + step.hands_before(use.place).size, user })
    }
  }

  if used.size < max(dish[index].results, 1) { found.push(Taken { minute: leaves, user: none }) }
  found
}

pub fn Taken.name(self) -> Text {
  if @user is some(user) { "step {user + 1}" } else { "the van" }
}

// Generated menus: what a kitchen and its dishes are meant to be, and the files that say so. What
// tests expect comes from these values, and not from what the program read, so a misread mark shows
// up too.
import random
import ./kitchen
import ./recipe
import ./report
import ./schedule { Schedule }

// A mark for one of an earlier step's results. It's written after `place` of its own step's times.
pub data Use { step: Int, part: Int, place: Int }

// A work or a wait. `words` is one of the ways to write a length that's planned as `minutes`.
pub data TimeMark { is_work: Bool, minutes: Int, words: Text }

pub data Keeps { minutes: Int, words: Text }

// One mark for a tool.
pub data Need { tool: Tool, count: Int, name: Text }

pub table Tool | one: Str      | several: Str {
  burner       | "burner"      | "burners"
  knife        | "Bread Knife" | "bread knives"
  dish         | "baking dish" | "Baking Dishes"
}

pub table Heat | words: Str               | printed: Str | fahrenheit: Int {
  hot          | "400F"                   | "400°F"      | 400
  metric       | "200C"                   | "200°C"      | 392
  converted    | "392 degrees Fahrenheit" | "392°F"      | 392
  low          | "200 °F"                 | "200°F"      | 200
}

pub table Opening | words: Str              | overlaps: Bool {
  next            | "Next"                  | false
  still_hot       | "While still hot"       | false
  midway          | "Cut, and meanwhile"    | false
  meanwhile       | "Meanwhile"             | true
  meantime        | "In the meantime"       | true
  same_time       | "At the same time"      | true
  marked          | "[meanwhile: As it is]" | true
}

// A heat mark. It's written after `place` of its step's times.
pub data Turn { heat: Heat, place: Int }

// A step is work and waits in any order. Step i's results are "part i.0" and so on.
pub data Draft {
  opening: Opening,
  times: List<TimeMark>,
  needs: List<Need>,
  heat: Heat?,
  results: Int,
  uses: List<Use>,
  keeps: Keeps?,
  turn: Turn? = none,
}

// An entry on the shifts line, as it's written.
pub data Shift { cook: Int, from: Int?, until: Int? }

// `tools` has a count for each Tool.
pub data Room {
  opens: Int,
  van: Int,
  cooks: Int,
  ovens: Int,
  racks: Int,
  tools: List<Int>,
  preheat: Int,
  shifts: List<Shift> = [],
}

pub data Menu { room: Room, dishes: List<List<Draft>> }

pub fn pick<T: Copy>(edit rng: random.Rng, choices: [T]) -> T {
  rng.choice(choices) else panic("there's a choice")
}

// Work and waits take the top of a range, and round up.
fn draw_time_mark(edit rng: random.Rng) -> TimeMark {
  is_work = rng.chance(0.55)
  longest = if rng.chance(0.6) { 3 } else if is_work { 10 } else { 30 }
  minutes = 1 + rng.below(longest)
  words = match rng.below(5) {
    0 => "{rng.below(minutes)}-{minutes} minutes"
    1 => "{rng.below(minutes)} to {minutes} mins"
    2 => "{minutes * 60 - rng.below(60)} seconds"
    else => "{minutes} min"
  }

  TimeMark { is_work, minutes, words }
}

// A holding time takes the bottom of a range, and rounds down.
fn draw_keeps(edit rng: random.Rng) -> Keeps {
  minutes = rng.below(70)
  words = match rng.below(4) {
    0 => "{minutes}–{minutes + rng.below(30)} minutes"
    1 => "{minutes * 60 + rng.below(60)} secs"
    2 => "{minutes / 60} hours and {minutes % 60} minutes"
    else => "{minutes} min"
  }

  Keeps { minutes, words }
}

fn draw_needs(edit rng: random.Rng) -> List<Need> {
  var needs = List<Need>()
  while rng.chance(0.25) {
    tool = pick(edit rng, Tool.all)
    count = if rng.chance(0.75) { 1 } else { 2 }
    needs.push(Need { tool, count, name: if count == 1 { tool.one } else { tool.several } })
  }

  needs
}

pub fn draw_dish(edit rng: random.Rng) -> List<Draft> {
  var dish = List<Draft>()
  for _ in 0..1 + rng.below(5) {
    overlaps = rng.chance(0.4)
    count = 1 + rng.below(4)
    var step = Draft {
      opening: pick(edit rng, Opening.all.filter(opening => opening.overlaps == overlaps)),
      times: List.filled_by(count, _ => draw_time_mark(edit rng)),
      needs: draw_needs(edit rng),
      heat: if rng.chance(0.3) { pick(edit rng, Heat.all) } else { none },
      results: if rng.chance(0.3) { 0 } else if rng.chance(0.8) { 1 } else { 2 },
      uses: [],
      keeps: if rng.chance(0.3) { draw_keeps(edit rng) } else { none },
    }

    places = step.times.size + 1
    for index, earlier in dish {
      for part in 0..earlier.results {
        while rng.chance(0.5) {
          step.uses.push(Use { step: index, part, place: rng.below(places) })
        }
      }
    }

    dish.push(step)
  }

  dish
}

// This many dishes are enough for some to crowd others out.
pub const crowd = 16

pub fn draw_menu(seed: Int, dishes: Size) -> Menu {
  var rng = random.new(seed)
  opens = rng.below(if rng.chance(0.5) { 60 } else { 21 * 60 })
  room = Room {
    opens,
    van: opens + rng.below(80) + if rng.chance(0.25) { 20 } else { 100 },
    cooks: 1 + rng.below(3),
    ovens: if rng.chance(0.15) { 0 } else { 1 + rng.below(2) },
    racks: 1 + rng.below(2),
    tools: Tool.all.map(_ => if rng.chance(0.15) { 0 } else { 1 + rng.below(3) }),
    preheat: rng.below(16),
  }

  Menu { room, dishes: List.filled_by(dishes, _ => draw_dish(edit rng)) }
}

// Most of its steps name a baking dish, so that its dishes often keep one between their steps.
pub fn draw_menu_with_kept_tools(seed: Int, dishes: Size) -> Menu {
  var menu = draw_menu(seed, dishes), rng = random.new(~seed)
  for edit dish in menu.dishes {
    for edit step in dish {
      if rng.chance(0.6) {
        step.needs.push(Need { tool: :dish, count: 1, name: Tool.dish.one })
      }
    }
  }

  menu
}

// Its cooks come and go. Their shifts may touch, overlap or run past the kitchen's hours. Each
// dish's last step has more waits, so that it often outlasts a shift.
pub fn draw_menu_with_shifts(seed: Int, dishes: Size) -> Menu {
  var menu = draw_menu(seed, dishes), rng = random.new(~seed)
  for edit dish in menu.dishes {
    for _ in 0..rng.below(4) {
      minutes = 1 + rng.below(25)
      dish[dish.size - 1].times.push(TimeMark { is_work: false, minutes, words: "{minutes} min" })
    }
  }

  edit room = menu.room
  room.cooks += 1
  for cook in 0..room.cooks {
    for _ in 0..if rng.chance(0.1) { 0 } else { 1 + rng.below(2) } {
      room.shifts.push(draw_shift(edit rng, cook, room.opens + rng.below(room.van - room.opens)))
    }
  }

  while room.first_empty_minute() is some(minute) {
    cook = rng.below(room.cooks)
    room.shifts.push(draw_shift(edit rng, cook, minute))
  }

  menu
}

// Most of the menu's steps bake, and many of them turn the dial, to any temperature at all. Some
// dishes come twice, so that two cooks may turn one dial in the same minute.
pub fn with_turns(take menu: Menu, seed: Int) -> Menu {
  var rng = random.new(seed ^ 0x5555)
  menu.room.ovens = max(menu.room.ovens, 1)
  menu.room.racks += rng.below(2)
  for edit dish in menu.dishes {
    if rng.chance(0.6) { dish.truncate(1 + rng.below(2)) }
    for edit step in dish {
      if rng.chance(0.5) { step.heat = pick(edit rng, Heat.all) }
      if step.heat is none or step.times.size == 1 or rng.chance(0.3) { continue }
      step.turn = Turn { heat: pick(edit rng, Heat.all), place: 1 + rng.below(step.times.size - 1) }
    }
  }

  for index in 1..menu.dishes.size {
    if rng.chance(0.15) { menu.dishes[index] = copy menu.dishes[index - 1] }
  }

  menu
}

// Each step follows the one before, and has little time to spare before a later step uses its
// result, or the van leaves. So moving one step for a holding time often exceeds another.
pub fn with_chains(take menu: Menu, seed: Int) -> Menu {
  var rng = random.new(seed ^ 0x3333)
  for edit dish in menu.dishes {
    for edit step in dish {
      step = Draft { ..step, opening: :next, results: 1, uses: [] }
    }

    for index in reverse 0..dish.size {
      user = min(index + if rng.chance(0.7) { 1 } else { 2 }, dish.size)
      if user < dish.size { dish[user].uses.push(Use { step: index, part: 0, place: 0 }) }
      spare = rng.below(if user < dish.size { 6 } else { 60 })
      minutes = dish[index + 1..user].sum(step => step.minutes()) + spare
      dish[index].keeps = Keeps { minutes, words: "{minutes} min" }
      if user == dish.size and rng.chance(0.5) { dish[index].keeps = none }
    }
  }

  menu
}

// The shift has this minute in it.
fn draw_shift(edit rng: random.Rng, cook: Int, minute: Int) -> Shift {
  from = max(minute - if rng.chance(0.5) { 0 } else { rng.below(25) }, 0)
  until = min(minute + 1 + rng.below(40), 24 * 60 - 1)
  match rng.below(10) {
    0 => Shift { cook, from, until: none }
    1 => Shift { cook, from: none, until }
    else => Shift { cook, from, until }
  }
}

pub fn Room.is_there(self, cook: Int, minute: Int) -> Bool {
  @opens <= minute < @van
    and (@shifts.all(shift => shift.cook != cook) or @shifts.any(shift => {
      shift.cook == cook and (shift.from else @opens) <= minute < (shift.until else @van)
    }))
}

pub fn Room.stays(self, cook: Int, start: Int, end: Int) -> Bool {
  every minute in start..end { @is_there(cook, minute) }
}

pub fn Room.first_empty_minute(self) -> Int? {
  for minute in @opens..@van {
    if not any cook in 0..@cooks { @is_there(cook, minute) } { return minute }
  }

  none
}

// The start and end of each run of minutes that are all true, where the first minute is `start`.
pub fn runs(minutes: [Bool], start: Int) -> List<(Int, Int)> {
  var found = List<(Int, Int)>()
  for index, is_in in minutes {
    if not is_in { continue }
    if minutes.get(index - 1) != true { found.push((start + index, start + index)) }
    found[found.size - 1].1 += 1
  }

  found
}

pub fn Room.shifts_of(self, cook: Int) -> List<(Int, Int)> {
  runs(List.filled_by(@van - @opens, minute => @is_there(cook, @opens + minute)), @opens)
}

fn Shift.text(self) -> Text {
  from = @from.map(time => " From {twelve_hour_clock(time)}") else ""
  until = @until.map(time => " until {clock(time)}") else ""
  "cook {@cook}{from}{until}"
}

fn Draft.marks_at(self, place: Int) -> Text {
  var marks =
    @uses.filter(use => use.place == place).map(use => " [uses: Part {use.step}.{use.part}]")
  if @turn is some(turn) and turn.place == place {
    marks.insert(marks.size / 2, " [heat: {turn.heat.words}]")
  }

  marks.join("")
}

fn Draft.text(self, index: Int) -> Text {
  var text = "{@opening.words}{@marks_at(0)}"
  for place, time in @times {
    label = if time.is_work { "work" } else { "wait" }
    text.add(" [{label}: {time.words}]{@marks_at(place + 1)}")
  }

  for need in @needs {
    text.add(if need.count == 1 { " [tool: {need.name}]" } else { " [tool: 2 {need.name}]" })
  }

  if @heat is some(heat) { text.add(" [tool: oven at {heat.words}]") }
  for part in 0..@results { text.add(" [makes: part {index}.{part}]") }
  if @keeps is some(keeps) { text.add(" [keeps: {keeps.words}]") }
  text
}

// What a cook should see of the step.
pub fn Draft.wording(self, index: Int) -> Text {
  var wording = @text(index).replace("]", "")
  for label in ["work", "wait", "tool", "makes", "uses", "keeps", "meanwhile", "heat"] {
    wording = wording.replace("[{label}: ", "")
  }

  wording
}

pub fn recipe_text(dish: [Draft], title: Str = "Dish") -> Text {
  var text = "{title}\n"
  for index, step in dish { text.add("\n{step.text(index)}\n") }
  text
}

pub fn clock(minute: Int) -> Text { "{(minute / 60).zero_pad(2)}:{(minute % 60).zero_pad(2)}" }

fn twelve_hour_clock(minute: Int) -> Text {
  hour = minute / 60
  "{(hour + 11) % 12 + 1}:{(minute % 60).zero_pad(2)} {if hour < 12 { "am" } else { "pm" }}"
}

pub fn Room.text(self) -> Text {
  cooks = List.filled_by(@cooks, number => "Cook {number}").join(", ")
  owned = Tool.all.filter(tool => @count_of(tool) > 0)
  tools = owned.map(tool => ", {@count_of(tool)} {tool.several}").join("")
  entries = @shifts.map(shift => shift.text()).join(", ")
  shifts = if entries.is_empty() { "" } else { "\nshifts: {entries}" }
  "opens: {clock(@opens)}\nvan: {twelve_hour_clock(@van)}\ncooks: {cooks}\nracks: {@racks}\n"
    + "preheat: {@preheat} min\ntools: {@ovens} ovens{tools}{shifts}"
}

// Has the program read the menu's files and plan them. The titles are "Dish 0" and so on.
pub fn Menu.schedule(self) -> Schedule {
  recipes =
    List.filled_by(@dishes.size, dish => recipe.parse(recipe_text(@dishes[dish], "Dish {dish}")))
  schedule.make(kitchen.parse(@room.text()), recipes)
}

pub fn Menu.printed(self) -> Text { report.text(@schedule()) }

pub fn Room.count_of(self, tool: Tool) -> Int { @tools[Int(tool)] }

pub fn Draft.count_of(self, tool: Tool) -> Int {
  @needs.sum(need => if need.tool == tool { need.count } else { 0 })
}

// Whether the cook gets a minute that isn't written, after `place` of the step's times.
fn Draft.has_minute_at(self, place: Int) -> Bool {
  if place == 0 { return not @times[0].is_work }
  if @times[place - 1].is_work { return false }
  if place < @times.size { return not @times[place].is_work }
  not @needs.is_empty() or @heat is not none or @uses.any(use => use.place == place)
}

// Whether the cook is busy, for each minute of the step that comes before a mark at this place.
pub fn Draft.hands_before(self, place: Int) -> List<Bool> {
  var hands = List<Bool>()
  for index, time in @times[..place] {
    if @has_minute_at(index) { hands.push(true) }
    hands.grow_by(time.minutes, time.is_work)
  }

  hands
}

pub fn Draft.hands(self) -> List<Bool> {
  var hands = @hands_before(@times.size)
  if @has_minute_at(@times.size) { hands.push(true) }
  hands
}

pub fn Draft.minutes(self) -> Int { @hands().size }

// How long after the step's start its dial is turned, and to what.
pub fn Draft.turning(self) -> (Int, Heat)? {
  turn = try @turn
  (@hands_before(turn.place).size, turn.heat)
}

pub fn Draft.heat_at(self, elapsed: Int) -> Heat? {
  if @turning() is some((minute, heat)) and elapsed >= minute { heat } else { @heat }
}

// As an explanation gives it.
pub fn Draft.heat_words(self) -> Text {
  [@heat, @turn?.heat].filter_map(heat => heat?.printed).join(" then ")
}

pub fn follows(dish: [Draft], index: Int, later: Int) -> Bool {
  dish[later].uses.any(use => use.step == index)
    or dish[index + 1..later + 1].any(between => not between.opening.overlaps)
}

// The first later step that may not overlap.
pub fn next_ordinary(dish: [Draft], index: Int) -> Int? {
  index + 1 + (try dish[index + 1..].find_where(later => not later.opening.overlaps))
}

// How many of a tool the dish keeps from the end of this step until the next ordinary one starts.
pub fn kept_after(dish: [Draft], index: Int, tool: Tool) -> Int {
  next = next_ordinary(dish, index) else return 0
  for earlier in 0..index {
    if next_ordinary(dish, earlier) == next and dish[earlier].count_of(tool) > 0 { return 0 }
  }

  min(dish[index].count_of(tool), dish[next].count_of(tool))
}

// The least time from opening in which the dish can be made, with hands and tools to spare.
pub fn least_minutes(dish: [Draft], preheat: Int) -> Int {
  var ends = List<Int>()
  for index, step in dish {
    var start = if step.heat is none { 0 } else { preheat }
    for earlier, end in ends {
      if follows(dish, earlier, index) { start = max(start, end) }
    }

    ends.push(start + step.minutes())
  }

  ends.max() else 0
}

// A minute at which some food stops waiting, and the step that it goes into, or none for the van.
pub data Taken { minute: Int, user: Int? }

// Every time that any of this step's food is taken, if the steps start and the van leaves as given.
pub fn takings(dish: [Draft], index: Int, starts: [Int], leaves: Int) -> List<Taken> {
  var found = List<Taken>(), used = Set<Int>()
  for user, step in dish {
    for use in step.uses {
      if use.step != index { continue }
      used.add(use.part)
      found.push(Taken { minute: starts[user] + step.hands_before(use.place).size, user })
    }
  }

  if used.size < max(dish[index].results, 1) { found.push(Taken { minute: leaves, user: none }) }
  found
}

pub fn Taken.name(self) -> Text {
  if @user is some(user) { "step {user + 1}" } else { "the van" }
}

pub fn length(minutes: Int) -> Text {
  match (minutes / 60, minutes % 60) {
    (0, rest) => "{rest} min"
    (hours, 0) => "{hours} h"
    (hours, rest) => "{hours} h {rest} min"
  }
}

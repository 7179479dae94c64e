// A slow, plain model of a generated menu before it's planned: who is there when, each step's
// minutes, and how the steps depend on each other. It uses none of the program's code.
import ./menus { Draft, Heat, Room, Tool }

pub fn is_there(room: Room, cook: Int, minute: Int) -> Bool {
  room.opens <= minute < room.van
    and (room.shifts.all(shift => shift.cook != cook) or room.shifts.any(shift => {
      shift.cook == cook and (shift.from else room.opens) <= minute < (shift.until else room.van)
    }))
}

pub fn stays(room: Room, cook: Int, start: Int, end: Int) -> Bool {
  every minute in start..end { is_there(room, cook, minute) }
}

pub fn first_empty_minute(room: Room) -> Int? {
  for minute in room.opens..room.van {
    if not any cook in 0..room.cooks { is_there(room, cook, minute) } { return minute }
  }

  none
}

// The start and end of each run of minutes that are all true, where the first minute is `start`.
pub fn runs(minutes: [Bool], start: Int) -> List<(Int, Int)> {
  var found = List<(Int, Int)>()
  for index, is_in in minutes {
    if not is_in { continue }
    if minutes.get(index - 1) != true { found.push((start + index, start + index)) }
    found[found.size - 1].1 += 1
  }

  found
}

pub fn shifts_of(room: Room, cook: Int) -> List<(Int, Int)> {
  runs(
    List.filled_by(room.van - room.opens, minute => is_there(room, cook, room.opens + minute)),
    room.opens,
  )
}

// Whether the cook gets a minute that isn't written, after `place` of the step's times.
fn has_minute_at(step: Draft, place: Int) -> Bool {
  if place == 0 { return not step.times[0].is_work }
  if step.times[place - 1].is_work { return false }
  if place < step.times.size { return not step.times[place].is_work }
  not step.needs.is_empty() or step.heat is not none or step.uses.any(use => use.place == place)
}

// Whether the cook is busy, for each minute of the step that comes before a mark at this place.
pub fn hands_before(step: Draft, place: Int) -> List<Bool> {
  var hands = List<Bool>()
  for index, time in step.times[..place] {
    if has_minute_at(step, index) { hands.push(true) }
    hands.grow_by(time.minutes, time.is_work)
  }

  hands
}

pub fn hands_of(step: Draft) -> List<Bool> {
  var hands = hands_before(step, step.times.size)
  if has_minute_at(step, step.times.size) { hands.push(true) }
  hands
}

pub fn duration(step: Draft) -> Int { hands_of(step).size }

// How long after the step's start its dial is turned, and to what.
pub fn turning(step: Draft) -> (Int, Heat)? {
  turn = try step.turn
  (hands_before(step, turn.place).size, turn.heat)
}

pub fn heat_at(step: Draft, elapsed: Int) -> Heat? {
  if turning(step) is some((minute, heat)) and elapsed >= minute { heat } else { step.heat }
}

// As an explanation gives it.
pub fn heat_words(step: Draft) -> Text {
  [step.heat, step.turn?.heat].filter_map(heat => heat?.printed).join(" then ")
}

pub fn follows(dish: [Draft], index: Int, later: Int) -> Bool {
  dish[later].uses.any(use => use.step == index)
    or dish[index + 1..later + 1].any(between => not between.opening.overlaps)
}

// The first later step that may not overlap.
pub fn next_ordinary(dish: [Draft], index: Int) -> Int? {
  index + 1 + (try dish[index + 1..].find_where(later => not later.opening.overlaps))
}

// How many of a tool the dish keeps from the end of this step until the next ordinary one starts.
pub fn kept_after(dish: [Draft], index: Int, tool: Tool) -> Int {
  next = next_ordinary(dish, index) else return 0
  for earlier in 0..index {
    if next_ordinary(dish, earlier) == next and dish[earlier].count_of(tool) > 0 { return 0 }
  }

  min(dish[index].count_of(tool), dish[next].count_of(tool))
}

// The least time from opening in which the dish can be made, with hands and tools to spare.
pub fn least_minutes(dish: [Draft], preheat: Int) -> Int {
  var ends = List<Int>()
  for index, step in dish {
    var start = if step.heat is none { 0 } else { preheat }
    for earlier, end in ends {
      if follows(dish, earlier, index) { start = max(start, end) }
    }

    ends.push(start + duration(step))
  }

  ends.max() else 0
}

// A minute at which some food stops waiting, and the step that it goes into, or none for the van.
pub data Taken { minute: Int, user: Int? }

// Every time that any of this step's food is taken, if the steps start and the van leaves as given.
pub fn takings(dish: [Draft], index: Int, starts: [Int], leaves: Int) -> List<Taken> {
  var found = List<Taken>(), used = Set<Int>()
  for user, step in dish {
    for use in step.uses {
      if use.step != index { continue }
      used.add(use.part)
      found.push(Taken { minute: starts[user] + hands_before(step, use.place).size, user })
    }
  }

  if used.size < max(dish[index].results, 1) { found.push(Taken { minute: leaves, user: none }) }
  found
}

pub fn Taken.name(self) -> Text {
  if @user is some(user) { "step {user + 1}" } else { "the van" }
}

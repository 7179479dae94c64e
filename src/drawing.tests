// Draws menus at random, from a seed.
import random
import ./menus { Draft, Heat, Keeps, Menu, Need, Opening, Room, Shift, TimeMark, Tool, Turn, Use }
import ./plain_menu { duration, first_empty_minute }

pub fn pick<T: Copy>(edit rng: random.Rng, choices: [T]) -> T {
  rng.choice(choices) else panic("there's a choice")
}

// Work and waits take the top of a range, and round up.
fn draw_time_mark(edit rng: random.Rng) -> TimeMark {
  is_work = rng.chance(0.55)
  longest = if rng.chance(0.6) { 3 } else if is_work { 10 } else { 30 }
  minutes = 1 + rng.below(longest)
  words = match rng.below(5) {
    0 => "{rng.below(minutes)}-{minutes} minutes"
    1 => "{rng.below(minutes)} to {minutes} mins"
    2 => "{minutes * 60 - rng.below(60)} seconds"
    else => "{minutes} min"
  }

  TimeMark { is_work, minutes, words }
}

// A holding time takes the bottom of a range, and rounds down.
fn draw_keeps(edit rng: random.Rng) -> Keeps {
  minutes = rng.below(70)
  words = match rng.below(4) {
    0 => "{minutes}–{minutes + rng.below(30)} minutes"
    1 => "{minutes * 60 + rng.below(60)} secs"
    2 => "{minutes / 60} hours and {minutes % 60} minutes"
    else => "{minutes} min"
  }

  Keeps { minutes, words }
}

fn draw_needs(edit rng: random.Rng) -> List<Need> {
  var needs = List<Need>()
  while rng.chance(0.25) {
    tool = pick(edit rng, Tool.all)
    count = if rng.chance(0.75) { 1 } else { 2 }
    needs.push(Need { tool, count, name: if count == 1 { tool.one } else { tool.several } })
  }

  needs
}

pub fn draw_dish(edit rng: random.Rng) -> List<Draft> {
  var dish = List<Draft>()
  for _ in 0..1 + rng.below(5) {
    overlaps = rng.chance(0.4)
    count = 1 + rng.below(4)
    var step = Draft {
      opening: pick(edit rng, Opening.all.filter(opening => opening.overlaps == overlaps)),
      times: List.filled_by(count, _ => draw_time_mark(edit rng)),
      needs: draw_needs(edit rng),
      heat: if rng.chance(0.3) { pick(edit rng, Heat.all) } else { none },
      results: if rng.chance(0.3) { 0 } else if rng.chance(0.8) { 1 } else { 2 },
      uses: [],
      keeps: if rng.chance(0.3) { draw_keeps(edit rng) } else { none },
    }

    places = step.times.size + 1
    for index, earlier in dish {
      for part in 0..earlier.results {
        while rng.chance(0.5) {
          step.uses.push(Use { step: index, part, place: rng.below(places) })
        }
      }
    }

    dish.push(step)
  }

  dish
}

// This many dishes are enough for some to crowd others out.
pub const crowd = 16

pub fn draw_menu(seed: Int, dishes: Size) -> Menu {
  var rng = random.new(seed)
  opens = rng.below(if rng.chance(0.5) { 60 } else { 21 * 60 })
  room = Room {
    opens,
    van: opens + rng.below(80) + if rng.chance(0.25) { 20 } else { 100 },
    cooks: 1 + rng.below(3),
    ovens: if rng.chance(0.15) { 0 } else { 1 + rng.below(2) },
    racks: 1 + rng.below(2),
    tools: Tool.all.map(_ => if rng.chance(0.15) { 0 } else { 1 + rng.below(3) }),
    preheat: rng.below(16),
  }

  Menu { room, dishes: List.filled_by(dishes, _ => draw_dish(edit rng)) }
}

// Most of its steps name a baking dish, so that its dishes often keep one between their steps.
pub fn draw_menu_with_kept_tools(seed: Int, dishes: Size) -> Menu {
  var menu = draw_menu(seed, dishes), rng = random.new(~seed)
  for edit dish in menu.dishes {
    for edit step in dish {
      if rng.chance(0.6) {
        step.needs.push(Need { tool: :dish, count: 1, name: Tool.dish.one })
      }
    }
  }

  menu
}

// Its cooks come and go. Their shifts may touch, overlap or run past the kitchen's hours. Each
// dish's last step has more waits, so that it often outlasts a shift.
pub fn draw_menu_with_shifts(seed: Int, dishes: Size) -> Menu {
  var menu = draw_menu(seed, dishes), rng = random.new(~seed)
  for edit dish in menu.dishes {
    for _ in 0..rng.below(4) {
      minutes = 1 + rng.below(25)
      dish[dish.size - 1].times.push(TimeMark { is_work: false, minutes, words: "{minutes} min" })
    }
  }

  edit room = menu.room
  room.cooks += 1
  for cook in 0..room.cooks {
    for _ in 0..if rng.chance(0.1) { 0 } else { 1 + rng.below(2) } {
      room.shifts.push(draw_shift(edit rng, cook, room.opens + rng.below(room.van - room.opens)))
    }
  }

  while first_empty_minute(room) is some(minute) {
    cook = rng.below(room.cooks)
    room.shifts.push(draw_shift(edit rng, cook, minute))
  }

  menu
}

// Most of the menu's steps bake, and many of them turn the dial, to any temperature at all. Some
// dishes come twice, so that two cooks may turn one dial in the same minute.
pub fn with_turns(take menu: Menu, seed: Int) -> Menu {
  var rng = random.new(seed ^ 0x5555)
  menu.room.ovens = max(menu.room.ovens, 1)
  menu.room.racks += rng.below(2)
  for edit dish in menu.dishes {
    if rng.chance(0.6) { dish.truncate(1 + rng.below(2)) }
    for edit step in dish {
      if rng.chance(0.5) { step.heat = pick(edit rng, Heat.all) }
      if step.heat is none or step.times.size == 1 or rng.chance(0.3) { continue }
      step.turn = Turn { heat: pick(edit rng, Heat.all), place: 1 + rng.below(step.times.size - 1) }
    }
  }

  for index in 1..menu.dishes.size {
    if rng.chance(0.15) { menu.dishes[index] = copy menu.dishes[index - 1] }
  }

  menu
}

// Each step follows the one before, and has little time to spare before a later step uses its
// result, or the van leaves. So moving one step for a holding time often exceeds another.
pub fn with_chains(take menu: Menu, seed: Int) -> Menu {
  var rng = random.new(seed ^ 0x3333)
  for edit dish in menu.dishes {
    for edit step in dish {
      step = Draft { ..step, opening: :next, results: 1, uses: [] }
    }

    for index in reverse 0..dish.size {
      user = min(index + if rng.chance(0.7) { 1 } else { 2 }, dish.size)
      if user < dish.size { dish[user].uses.push(Use { step: index, part: 0, place: 0 }) }
      spare = rng.below(if user < dish.size { 6 } else { 60 })
      minutes = dish[index + 1..user].sum(step => duration(step)) + spare
      dish[index].keeps = Keeps { minutes, words: "{minutes} min" }
      if user == dish.size and rng.chance(0.5) { dish[index].keeps = none }
    }
  }

  menu
}

// The shift has this minute in it.
fn draw_shift(edit rng: random.Rng, cook: Int, minute: Int) -> Shift {
  from = max(minute - if rng.chance(0.5) { 0 } else { rng.below(25) }, 0)
  until = min(minute + 1 + rng.below(40), 24 * 60 - 1)
  match rng.below(10) {
    0 => Shift { cook, from, until: none }
    1 => Shift { cook, from: none, until }
    else => Shift { cook, from, until }
  }
}

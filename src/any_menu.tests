// Plans generated menus, and then acts each plan out a minute at a time, from the printed page
// alone.
import random
import ./drawing {
  crowd, draw_dish, draw_menu, draw_menu_with_kept_tools, draw_menu_with_shifts, with_turns,
}
import ./menu_files { page_text, recipe_text, wording_of }
import ./menus { Draft, Heat, Menu, Room, Tool }
import ./pages {
  Entry, Page, Placed, Visit, clock, length, minute_of, minutes_of, number, read_page,
}
import ./plain_menu {
  Taken, duration, follows, hands_before, hands_of, heat_at, is_there, kept_after, next_ordinary,
  shifts_of, stays, takings, turning,
}
import ./plain_rule { best_way, day_before, hand_overs, is_simple }
import ./recipe

fn expect_dish_in_order(dish: [Draft], placed: [Placed], room: Room) {
  expect placed.map(at => at.step) == List.filled_by(dish.size, index => index)
  for index, step in dish {
    end = placed[index].start + duration(step)
    expect room.opens <= placed[index].start and end <= room.van
    for later in index + 1..dish.size {
      if follows(dish, index, later) { expect end <= placed[later].start }
    }
  }
}

// When the step's wait ends, and for what. There's more than one if two steps tie.
fn ends_of_wait(dish: [Draft], index: Int, starts: [Int], van: Int) -> List<Taken> {
  var taken = takings(dish, index, starts, van)
  if taken.any(it => it.user is none) {
    next = if dish[index].keeps is none { next_ordinary(dish, index) } else { none }
    spare = Taken { minute: next.map(step => starts[step]) else van, user: next }
    taken.retain(it => it.user is not none and it.minute > spare.minute)
    if taken.is_empty() { return [spare] }
  }

  taken.filter(last => taken.all(other => other.minute <= last.minute))
}

// No food is taken after it has spoiled, and the dish's summary says how long it waits, and for
// what, wherever that has a limit or is long.
fn expect_true_summary(dish: [Draft], starts: [Int], van: Int, summary: Entry) {
  ends = List.filled_by(dish.size, index => starts[index] + duration(dish[index]))
  expect summary.start == starts.min() and summary.end == ends.max()

  lasts = List.filled_by(dish.size, index => ends_of_wait(dish, index, starts, van))
  for_van = List.filled_by(dish.size, index => index).filter(index => lasts[index][0].user is none)
  has_own_line = for_van.all(index => dish[index].keeps is none)
  var notes = summary.details.split('.').map(note => note.trim())
  for index, step in dish {
    waits = lasts[index][0].minute - ends[index]
    var ending = "with no holding time stated"
    if step.keeps?.minutes is some(keeps) {
      expect takings(dish, index, starts, van).all(taken => taken.minute - ends[index] <= keeps)
      ending = "and keeps {length(keeps)}"
    } else if waits < 15 or (has_own_line and for_van.has(index)) {
      continue
    }

    note = notes.remove(0)
    expect lasts[index].any(last => {
      note == "After step {index + 1} it waits {length(waits)} for {last.name()}, {ending}"
    })
  }

  if has_own_line {
    ready = for_van.map(index => ends[index]).min() else panic("the last step waits for the van")
    expect notes.remove(0)
      == "It waits {length(van - ready)} for the van, with no holding time stated"
  }

  expect notes == [""]
}

// Wherever a dish stands for 15 minutes with nothing being done to it, before another of its steps
// or the van, its summary has a wait that's at least that long.
fn expect_no_hidden_pause(dish: [Draft], starts: [Int], van: Int, summary: Entry) {
  shown = summary.details.split_text(" waits ")
    .list()[1..]
    .map(rest => { minutes_of(rest.cut_text(" for ").0) })

  var pause = 0
  for minute in summary.start..van {
    is_idle = every index, step in dish { not 0 <= minute - starts[index] < duration(step) }
    pause = if is_idle { pause + 1 } else { 0 }
    expect pause < 15 or shown.any(wait => wait >= pause)
  }
}

fn expect_room_for(minute: Int, placed: [Placed], menu: Menu) {
  room = menu.room
  var busy = List.filled(room.cooks, false), tools = Tool.all.map(_ => 0)
  var racks = List.filled(room.ovens, 0), dials = Map<Int, Int>()
  for place, at in placed {
    dish = menu.dishes[at.dish]
    step = dish[at.step]
    elapsed = minute - at.start
    if next_ordinary(dish, at.step) is some(next)
        and minute < placed[place + next - at.step].start
        and elapsed >= duration(step) {
      for tool in Tool.all { tools[Int(tool)] += kept_after(dish, at.step, tool) }
    }

    if elapsed < -room.preheat or elapsed >= duration(step) { continue }
    if heat_at(step, elapsed)?.fahrenheit is some(degrees) {
      oven = at.oven else panic("the step has no oven")
      expect minute >= room.opens and dials.get_or_insert(oven, degrees) == degrees
      if elapsed >= 0 { racks[oven] += 1 }
    }

    if elapsed < 0 { continue }
    for need in step.needs { tools[Int(need.tool)] += need.count }
    if hands_of(step)[elapsed] {
      cook = at.cook_at(minute)
      expect is_there(room, cook, minute) and not busy[cook]
      busy[cook] = true
    }
  }

  expect Tool.all.all(tool => tools[Int(tool)] <= room.count_of(tool))
  expect racks.all(used => used <= room.racks)
}

// The cooks read through the step, and are at it only for the `visits` on their lists. One is there
// for all of its work, to start each wait, and to add each result at the minute that its wait
// counts to.
fn expect_cook_is_there(step: Draft, visits: [Visit]) {
  var left = visits, now = visits[0].entry.start, waits = 0
  for place in 0..=step.times.size {
    if step.uses.any(use => use.place == place) {
      expect left.first()?.entry is some(visit) and visit.start <= now <= visit.end
      expect now == visits[0].entry.start + hands_before(step, place).size
    }

    time = step.times.get(place) else break
    Visit { cook, entry } = left[0]
    expect entry.start <= now
    if time.is_work {
      now += time.minutes
      expect now <= entry.end
    } else {
      now = entry.end + time.minutes
      waits += 1
      if left.get(1) is some(next) {
        expect next.entry.start == now
        if next.cook == cook {
          expect entry.details.ends_with("(Waiting. Come back at {clock(now)}.)")
        } else {
          expect entry.details.ends_with("(Waiting. Cook {next.cook} takes over at {clock(now)}.)")
          expect next.entry.details.contains("(Go on after wait {waits}.)")
        }
      } else {
        expect entry.details.ends_with("(Waiting. It's done at {clock(now)}.)")
      }

      left = left[1..]
    }
  }
}

// A step changes hands only where its cook is leaving. A return refers to the cook's own entry that
// has the wording.
fn expect_true_headings(at: Placed, room: Room) {
  name = "Dish {at.dish}, step {at.step + 1}"
  place = at.oven.map(oven => ", in oven {oven + 1}") else ""
  var holder = at.cook, told_at = at.start
  for visit in at.visits[1..] {
    if visit.cook == holder {
      expect visit.entry.heading == "Back to {name} (see {clock(told_at)})"
    } else {
      expect visit.entry.heading == "Take over {name}{place} (from Cook {holder})"
      expect not stays(room, holder, visit.entry.start, visit.entry.end)
      holder = visit.cook
      told_at = visit.entry.start
    }
  }
}

fn end_of(at: Placed, menu: Menu) -> Int { at.start + duration(menu.dishes[at.dish][at.step]) }

// Whether another dish stays in the oven when this one comes out, or goes in less than a preheat's
// time later.
fn has_company(at: Placed, placed: [Placed], menu: Menu) -> Bool {
  out = end_of(at, menu)
  placed.filter(other => other.oven == at.oven).any(other => {
    other.start < out < end_of(other, menu) or 0 <= other.start - out < menu.room.preheat
  })
}

// The first visit and each take-over have the recipe's words, one visit has any turn of the dial,
// and a return that ends the step clears all that it holds, unless the dish keeps it. The last
// visit says if the oven is to be left on.
fn expect_true_words(at: Placed, placed: [Placed], menu: Menu) {
  dish = menu.dishes[at.dish]
  step = dish[at.step]
  expect (at.oven is none) == (step.heat is none)

  freed = step.needs.filter(need => kept_after(dish, at.step, need.tool) < step.count_of(need.tool))
  var held = freed.map(need => "the {need.name}")
  if at.oven is some(oven) { held.push("oven {oven + 1}") }
  held.dedup()
  var turns = 0
  for index, visit in at.visits.map(visit => visit.entry) {
    var lines = List<Text>()
    if index == 0 { lines.push(wording_of(step, at.step)) }
    if visit.heading.starts_with("Take over ") {
      lines.push("{wording_of(step, at.step)} (Go on after wait {index}.)")
    }

    if turning(step) is some((elapsed, heat)) and visit.start <= at.start + elapsed <= visit.end {
      oven = at.oven else panic("the step has no oven")
      lines.push("(At {clock(at.start + elapsed)}, turn oven {oven + 1} to {heat.printed}.)")
      turns += 1
    }

    if index > 0 and visit.end >= at.start + duration(step) {
      lines.push(
        if held.is_empty() { "Finish it." } else { "Finish it, and clear {held.join(" and ")}." }
      )
    }

    if at.oven is some(oven) and index == at.visits.size - 1 and has_company(at, placed, menu) {
      lines.push("(Leave oven {oven + 1} on.)")
    }

    expect visit.details.cut_text("(Waiting. ").0.trim() == lines.join(" ")
    expect visit.details.contains("(Waiting. ") == (visit.end < at.start + duration(step))
  }

  expect turns == if step.turn is none { 0 } else { 1 }
}

// Each cook's list has one thing at a time, and only while they're there. Together the lists have
// all of the steps' work, and no other.
fn expect_sound_lists(page: Page, placed: [Placed], menu: Menu) {
  room = menu.room
  var work = List.filled(room.cooks, 0)
  for at in placed {
    step = menu.dishes[at.dish][at.step]
    for elapsed, is_busy in hands_of(step) {
      if is_busy { work[at.cook_at(at.start + elapsed)] += 1 }
    }

    expect_true_headings(at, room)
    expect_cook_is_there(step, at.visits)
    expect_true_words(at, placed, menu)
  }

  expect page.cooks.size == if placed.is_empty() { 0 } else { room.cooks }
  for cook, list in page.cooks {
    shifts = shifts_of(room, cook)
    var free_from = room.opens
    for entry in list.entries {
      expect free_from <= entry.start <= entry.end
      expect (entry.start == entry.end) == entry.heading.starts_with("Set oven ")
      expect shifts.any(((from, until)) => from <= entry.start and entry.end <= until)
      free_from = entry.end
    }

    expect list.entries.sum(entry => entry.end - entry.start) == work[cook]
    spans = shifts.map(((from, until)) => "{clock(from)}-{clock(until)}").join(", ")
    hours = if stays(room, cook, room.opens, room.van) { "" } else { " ({spans})" }
    total = if list.entries.is_empty() { "nothing to do" } else { "{length(work[cook])} hands-on" }
    expect list.heading == "FOR Cook {cook}{hours}: {total}"
  }
}

// A "Set oven" line, or else a turn of the dial inside a step. Ovens count from 0.
data Dialing { minute: Int, oven: Int, degrees: Int, is_setting: Bool }

// Reads "1 to 350°F".
fn read_dialing(minute: Int, words: Str, is_setting: Bool) -> Dialing {
  (oven, printed) = words.cut_text(" to ")
  heat = Heat.all.first_where(known => printed == known.printed) else panic("{words} is unknown")
  Dialing { minute, oven: number(oven) - 1, degrees: heat.fahrenheit, is_setting }
}

// They're in order of time.
fn dialings(page: Page) -> List<Dialing> {
  var found = List<Dialing>()
  for entry in page.cooks.flat_map(list => list.entries) {
    if entry.heading.strip_prefix("Set oven ") is some(words) {
      found.push(read_dialing(entry.start, words, is_setting: true))
    } else if entry.details.cut_text("(At ").1 is some(rest) {
      words = rest[5..].trim_prefix(", turn oven ").cut_text(".)").0
      found.push(read_dialing(minute_of(rest[..5]), words, is_setting: false))
    }
  }

  found.sorted_by(dialing => dialing.minute)
}

// Whether a cook takes a dish out of the oven after `since` and by `until`, with no word about
// leaving it on.
fn is_switched_off(placed: [Placed], oven: Int, since: Int, until: Int) -> Bool {
  placed.any(at => {
    last = at.visits[at.visits.size - 1].entry
    at.oven == oven
      and since < last.end <= until
      and not last.details.ends_with("(Leave oven {oven + 1} on.)")
  })
}

// The cooks switch an oven off whenever a dish comes out, unless they're told not to, and otherwise
// touch the dials only when they're told to. Then each dish has its temperature in every minute
// from its preheating to its end. Nobody is told to set an oven for nothing.
fn expect_ovens_are_set(page: Page, placed: [Placed], menu: Menu) {
  all = dialings(page)
  var needed = Set<(Int, Int)>()
  for at in placed {
    step = menu.dishes[at.dish][at.step]
    oven = at.oven else continue
    lit = all.last_where(dialing => {
      dialing.is_setting and dialing.oven == oven and dialing.minute <= at.start - menu.room.preheat
    }) else panic("the oven isn't switched on in time")

    expect not is_switched_off(placed, oven, lit.minute, end_of(at, menu) - 1)

    for minute in at.start - menu.room.preheat..at.start + duration(step) {
      last = all.last_where(dialing => dialing.oven == oven and dialing.minute <= minute)
        else panic("the oven isn't set in time")
      expect last.degrees == heat_at(step, minute - at.start)?.fahrenheit
      if last.is_setting {
        expect last.minute <= at.start - menu.room.preheat
        needed.add((last.minute, oven))
      }
    }
  }

  expect all.count(dialing => dialing.is_setting) == needed.size
  for index, dialing in all {
    before = all[..index].last_where(other => other.oven == dialing.oven) else continue
    if dialing.is_setting and before.degrees == dialing.degrees {
      expect is_switched_off(placed, dialing.oven, before.minute, dialing.minute)
    }
  }
}

fn headline(van: Int, planned: Int, total: Int) -> Text {
  if planned == 0 {
    return "NO PLAN for the van at {clock(van)}: no dish could be fitted."
  }

  if planned == total { return "Plan for the van at {clock(van)}: {total} dishes." }
  "INCOMPLETE plan for the van at {clock(van)}: {planned} of {total} dishes."
}

// Returns how many dishes were planned.
fn act_out(menu: Menu) -> Int {
  room = menu.room
  page = read_page(page_text(menu))
  placed = page.placed()

  var summaries = copy page.dishes, left_out = copy page.left_out
  for index, dish in menu.dishes {
    steps = placed.filter(at => at.dish == index)
    if steps.is_empty() {
      missing = left_out.remove(0)
      expect missing.title == "Dish {index}" and not missing.explanation.is_empty()
    } else {
      summary = summaries.remove(0)
      expect summary.heading == "Dish {index}"
      expect_dish_in_order(dish, steps, room)
      expect_no_hidden_pause(dish, steps.map(at => at.start), room.van, summary)
      expect_true_summary(dish, steps.map(at => at.start), room.van, summary)
    }
  }

  expect summaries.is_empty() and left_out.is_empty()
  expect page.headline == headline(room.van, page.dishes.size, menu.dishes.size)
  for minute in room.opens - room.preheat..room.van { expect_room_for(minute, placed, menu) }
  expect_sound_lists(page, placed, menu)
  expect_ovens_are_set(page, placed, menu)
  page.dishes.size
}

test "any menu's plan can be acted out" (seed: Int) { _ = act_out(draw_menu(seed, each(6, crowd))) }

test "no step gets a tool that a dish is keeping" (seed: Int) {
  _ = act_out(draw_menu_with_kept_tools(seed, each(2, 6)))
}

test "a plan can be acted out by cooks who come and go" (seed: Int) {
  _ = act_out(draw_menu_with_shifts(seed, each(3, crowd)))
}

test "a plan can be acted out by cooks who turn the dials" (seed: Int) {
  _ = act_out(with_turns(each(draw_menu(seed, 8), draw_menu_with_shifts(seed, 8)), seed))
}

test "the generated turns come after hand-overs, in pairs, and before dishes that need no setting" {
  var handed_over = 0, pairs = 0, relied_on = 0
  for seed in 0..300 {
    menu = with_turns(draw_menu_with_shifts(seed, 8), seed)
    page = read_page(page_text(menu))
    all = dialings(page)
    pairs += all.count(dialing => all.count(other => other == dialing) > 1) / 2
    for at in page.placed() {
      if turning(menu.dishes[at.dish][at.step]) is some((elapsed, _))
          and at.cook_at(at.start + elapsed) != at.cook {
        handed_over += 1
      }

      last = all.last_where(dialing => dialing.oven == at.oven and dialing.minute <= at.start)
      if last?.is_setting == false { relied_on += 1 }
    }
  }

  expect handed_over > 10 and pairs > 3 and relied_on > 50
}

test "a simple dish has each step as late as it can go, around the dishes before it" (seed: Int) {
  menu = each(
    draw_menu(seed, crowd),
    draw_menu_with_kept_tools(seed, crowd),
    draw_menu_with_shifts(seed, crowd),
    with_turns(draw_menu(seed, crowd), seed),
  )
  placed = read_page(page_text(menu)).placed()
  for index, dish in menu.dishes {
    if not is_simple(dish) { continue }
    starts = placed.filter(at => at.dish == index).map(at => at.start)
    expect starts == (day_before(menu, placed, index).place(dish).starts else [])
  }
}

// Returns how often each step of the simple dishes changes hands.
fn check_cooks(menu: Menu) -> List<Int> {
  placed = read_page(page_text(menu)).placed()
  var found = List<Int>()
  for index, dish in menu.dishes {
    if not is_simple(dish) { continue }
    day = day_before(menu, placed, index)
    var worked = List.filled_by(menu.room.cooks, cook => day.minutes_worked(cook))
    var usual: Int? = none
    for at in reverse placed.filter(at => at.dish == index) {
      way = at.visits.map(visit => visit.cook)
      expect best_way(day.ways(dish[at.step], at.start), usual, worked) == way
      for visit in at.visits { worked[visit.cook] += visit.entry.end - visit.entry.start }
      usual = at.cook
      found.push(hand_overs(way))
    }
  }

  found
}

test "a simple dish's steps get the cooks that the rules choose, of every way there is" (
  seed: Int,
) {
  _ = check_cooks(each(draw_menu(seed, 6), draw_menu_with_shifts(seed, 6)))
}

test "the generated shifts make some steps change hands, and some more than once" {
  counts = List.filled_by(500, seed => check_cooks(draw_menu_with_shifts(seed, 6))).flat_map(x => x)
  expect counts.count(count => count == 1) > 50 and counts.count(count => count > 1) > 5
}

// This asks nothing of the scheduler, so it also covers the steps of dishes that are left out.
test "any step's cook is busy for its work and its unwritten minutes, and no others" (seed: Int) {
  var rng = random.new(seed)
  dish = draw_dish(edit rng)
  for index, step in recipe.parse(recipe_text(dish)).steps {
    hands =
      List.filled_by(step.minutes, minute => step.work.any(span => span.start <= minute < span.end))
    expect hands == hands_of(dish[index])
  }
}

test "the generated menus are hard enough that some dishes fit and some don't" {
  planned = List.filled_by(200, seed => act_out(draw_menu(seed, 6))).sum()
  expect 400 < planned < 900
}

// Checks what the page says of each dish that's left out of a generated menu.
import random
import ./drawing {
  crowd, draw_dish, draw_menu, draw_menu_with_kept_tools, draw_menu_with_shifts, with_chains,
  with_turns,
}
import ./menu_files { page_text, schedule_of }
import ./menus { Draft, Menu, Room, Shift, Tool }
import ./pages { Placed, clock, length, minute_of, minutes_of, number, read_page }
import ./plain_menu {
  duration, first_empty_minute, follows, hands_of, heat_words, kept_after, least_minutes,
  next_ordinary, runs, shifts_of, stays, takings,
}
import ./plain_rule { Contest, Day, day_before, is_simple }

fn lacking(dish: [Draft], room: Room) -> Text? {
  for index, step in dish {
    if step.heat is not none and room.ovens == 0 {
      return "Step {index + 1} needs an oven, and the kitchen has none."
    }

    for need in step.needs {
      (needed, owned) = (step.count_of(need.tool), room.count_of(need.tool))
      if needed > owned {
        return "Step {index + 1} needs \"{need.name}\": it takes {needed}, and the kitchen has {owned}."
      }
    }
  }

  none
}

// What may be said if this step's food spoils even when all that follows it is done at once.
// There's more than one sentence if two steps tie for taking it last.
fn spoiling(dish: [Draft], index: Int) -> List<Text> {
  keeps = dish[index].keeps?.minutes else return []
  var starts = List.filled(dish.size, 0), ends = Map.of_pairs([(index, 0)])
  for later in index + 1..dish.size {
    before = ends.filter_map((step, end) => if follows(dish, step, later) { end } else { none })
    starts[later] = before.max() else continue
    ends[later] = starts[later] + duration(dish[later])
  }

  taken = takings(dish, index, starts, ends.values().max() else 0)
  taken
    .filter(last => last.minute > keeps and taken.all(other => other.minute <= last.minute))
    .map(last => {
      reason = if last.user is some(user) and starts[user] < last.minute {
        "{last.name()} can't use it until {length(last.minute)} later"
      } else {
        "the steps between that and {last.name()} take {length(last.minute)}"
      }

      "After step {index + 1} it keeps only {length(keeps)}, but {reason}. The recipe has to change."
    })
}

// The true ways to explain a dish that no plan could have, or none if it isn't plainly impossible.
fn impossible(dish: [Draft], room: Room) -> List<Text> {
  if lacking(dish, room) is some(sentence) { return [sentence] }
  for index in 0..dish.size {
    sentences = spoiling(dish, index)
    if not sentences.is_empty() { return sentences }
  }

  (needed, hours) = (least_minutes(dish, room.preheat), room.van - room.opens)
  if needed <= hours { return [] }
  [
    "It takes at least {length(needed)}, and there's only {length(hours)} from opening until the van.",
  ]
}

// Takes the clause that begins with `opening` out of `clauses`. It has to be there if the earlier
// dishes are enough to stop the step. It names all of them that compete, and if they aren't enough,
// the dish's own steps too, of which one has to be able to compete.
fn expect_true_clause(
  edit clauses: List<Text>,
  opening: Str,
  contest: Contest,
  has_own_rival: Bool,
) {
  index = clauses.find_where(clause => clause.starts_with(opening)) else {
    expect not contest.is_lost
    return
  }

  names = clauses.remove(index)
  var expected = copy contest.rivals
  if not contest.is_lost { expected.add("its other steps") }
  expect Set.of(names.trim_prefix(opening).trim_suffix(")").split_text(", ").map(name => copy name))
    == expected
  expect contest.is_lost or has_own_rival
}

// Checks "it can't keep the pot from 10:30 until then (in use for ...)", said of step `index`.
fn expect_true_keeping(why: Str, dish: [Draft], index: Int, start: Int, day: Day) {
  (name, rest) = why.trim_prefix("it can't keep the ").cut_text(" from ")
  since = minute_of((rest else "")[..5])
  tool = Tool.all.first_where(known => name == known.one or name == known.several)
    else panic("{name} isn't a tool")
  steps = List.filled_by(dish.size, other => other)
  [keeper] = steps.filter(
    other => next_ordinary(dish, other) == index and kept_after(dish, other, tool) > 0
  ) else panic("no step keeps the {name}")

  between =
    steps[keeper + 1..index] + steps[index + 1..].filter(other => not follows(dish, index, other))
  var clauses: List<Text> = [why]
  expect_true_clause(
    edit clauses,
    "it can't keep the {name} from {clock(since)} until then (in use for ",
    day.for_tools(kept_after(dish, keeper, tool), tool, since, start),
    between.any(other => dish[other].count_of(tool) > 0),
  )
  expect since < start and clauses == []
}

// A clause about cooks has to end with all who'd be away for some of the work. This takes that part
// out, and returns whether it was the whole clause.
fn expect_true_absences(edit clauses: List<Text>, step: Draft, start: Int, room: Room) -> Bool {
  index = clauses.find_where(clause => clause.starts_with("no cook is free")) else return false
  away = List.filled_by(room.cooks, cook => cook).filter(cook => {
    runs(hands_of(step), start).any(((from, until)) => not stays(room, cook, from, until))
  })

  if away.is_empty() { return false }
  ending = "away: {away.map(cook => "Cook {cook}").join(", ")})"
  clause = clauses.remove(index)
  if clause == "no cook is free ({ending}" { return true }
  expect clause.ends_with("; {ending}")
  clauses.push("{clause.trim_suffix("; {ending}")})")
  false
}

// Checks "Step 2 can't be done at 10:48-11:30, because ...".
fn expect_true_clash(sentence: Str, dish: [Draft], room: Room, day: Day) {
  (what, some(why)) = sentence.cut_text(", because ") else panic("there's no reason in {sentence}")
  index = number(what.words().list()[1]) - 1
  (step, start) = (dish[index], minute_of(what.last_bytes(11)[..5]))
  expect what == "Step {index + 1} can't be done at {clock(start)}-{clock(start + duration(step))}"
  expect room.opens <= start and start + duration(step) <= room.van

  if why.starts_with("it can't keep the ") {
    expect_true_keeping(why, dish, index, start, day)
    return
  }

  others = List.filled_by(dish.size, other => other).filter(other => other != index)
  beside = others.filter(other => not follows(dish, min(index, other), max(index, other)))
  var clauses = why.split_text("; and ").map(clause => copy clause)
  contest = day.for_cooks(step, start)
  if expect_true_absences(edit clauses, step, start, room) {
    expect contest.is_lost and contest.rivals.is_empty()
  } else {
    expect_true_clause(edit clauses, "no cook is free (busy with ", contest, beside.size > 0)
  }

  for name in Set.of(step.needs.map(need => need.name)) {
    tool = step.needs.first_where(need => need.name == name)?.tool else panic("it's there")
    expect_true_clause(
      edit clauses,
      "it can't get the {name} (in use for ",
      day.for_tool(step, start, tool),
      beside.any(other => dish[other].count_of(tool) > 0),
    )
  }

  if step.heat is not none {
    expect_true_clause(
      edit clauses,
      "no oven has a rack free at {heat_words(step)} (in use for ",
      day.for_ovens(step, start),
      others.any(other => dish[other].heat is not none),
    )
  }

  expect clauses == []
}

// Checks the sentence that says what went wrong, or the second, about a step that had to move. How
// long the food would wait depends on where the steps were tried, so here it only has bounds.
fn expect_true_trouble(sentence: Str, is_first: Bool, dish: [Draft], room: Room) {
  index = number(sentence.cut_text("step ").1?.cut(' ').0 else "") - 1
  step = dish[index]
  (_, some(rest)) = sentence.cut_text(" it would wait ") else {
    expect is_first
    expect sentence
      == "There's no time for step {index + 1} after the kitchen opens at {clock(room.opens)}"
    return
  }

  waits = minutes_of(rest.cut_text(" for ").0)
  keeps = step.keeps?.minutes else panic("step {index + 1} has no holding time")
  expect keeps < waits <= room.van - room.opens - duration(step)
  expect takings(dish, index, dish.map(_ => 0), 0).any(taken => {
    ending = if is_first { "" } else { ", so {taken.name()} had to move earlier" }
    (taken.user is none) == is_first
      and sentence
        == "After step {index + 1} it would wait {length(waits)} for {taken.name()}, and it keeps only {length(keeps)}{ending}"
  })
}

fn expect_true_reason(reason: Str, dish: [Draft], room: Room, day: Day) {
  certain = impossible(dish, room)
  if not certain.is_empty() {
    expect certain.has(reason)
    return
  }

  var sentences = reason.trim_suffix(".").split_text(". ").list()
  outcome = day.place(dish)

  // Without this sentence, the page says that there's no room for the dish, so there has to be
  // none.
  if outcome.starts is not none {
    expect not is_simple(dish)
    expect sentences.pop()
      == "That's with its steps placed by the priority rule, which doesn't try every way"
  }

  if sentences.last() is some(last) and last.starts_with("Step ") {
    expect_true_clash(last, dish, room, day)
    _ = sentences.pop()
  }

  expect 1 <= sentences.size <= 2
  for place, sentence in sentences { expect_true_trouble(sentence, place == 0, dish, room) }
  if is_simple(dish) {
    expect outcome.troubles.last() == sentences[0]
    expect sentences.all(sentence => outcome.troubles.has(sentence))
    if outcome.is_knock_on { expect sentences.size == 2 }
  }
}

// The dishes that come back in this room, if none is lost.
fn regained(menu: Menu, missing: [Int], room: Room) -> List<Int> {
  still = schedule_of(Menu { ..menu, room }).left_out.keys()
  if still.all(dish => missing.has(dish)) {
    missing.filter(dish => not still.has(dish))
  } else {
    []
  }
}

// Writes the kitchen file again with each change, and returns those that work for each dish.
fn working_changes(menu: Menu, missing: [Int]) -> Map<Int, Set<Text>> {
  room = menu.room
  steps = missing.flat_map(dish => menu.dishes[dish])
  var rooms: List<(Text, Room)> = [("1 more cook", Room { ..room, cooks: room.cooks + 1 })]
  if steps.any(step => step.heat is not none) {
    rooms.push(("1 more oven", Room { ..room, ovens: room.ovens + 1 }))
  }

  for tool in Tool.all.filter(tool => steps.any(step => step.count_of(tool) > 0)) {
    var bigger = room
    bigger.tools[Int(tool)] += 1
    rooms.push(("1 more {tool.one}", bigger))
  }

  var found = Map.of(missing, dish => (dish, Set<Text>()))
  for (change, bigger) in rooms {
    for dish in regained(menu, missing, bigger) { found[dish].add(change) }
  }

  var opened_for = Set<Int>()
  for minutes in [15, 30, 60, 120, 240, 480] {
    opens = max(room.opens - minutes, 0)
    if first_empty_minute(Room { ..room, opens }) is not none { continue }
    for dish in regained(menu, missing, Room { ..room, opens }) {
      if not opened_for.has(dish) { found[dish].add("the kitchen open from {clock(opens)}") }
      opened_for.add(dish)
    }
  }

  found
}

// Returns the longer shifts that work for each dish, in the order that they're offered.
fn working_shifts(menu: Menu, missing: [Int]) -> Map<Int, List<Text>> {
  room = menu.room
  var found = Map.of(missing, dish => (dish, List<Text>()))
  for cook in 0..room.cooks {
    for (from, until) in shifts_of(room, cook) {
      for is_start in [true, false] {
        var offered = Set<Int>()
        for minutes in [15, 30, 60, 120] {
          time = if is_start {
            max(from - minutes, room.opens)
          } else {
            min(until + minutes, room.van)
          }

          if time == from or time == until { continue }
          longer = Shift { cook, from: min(from, time), until: max(until, time) }
          changed = Room { ..room, shifts: room.shifts + [longer] }
          (start, end) =
            shifts_of(changed, cook).last_where(shift => shift.0 <= from) else panic("it's there")
          change = if shifts_of(room, cook).size > 1 {
            "Cook {cook} here from {clock(start)} until {clock(end)}"
          } else {
            "Cook {cook} here {if is_start { "from" } else { "until" }} {clock(time)}"
          }

          for dish in regained(menu, missing, changed) {
            if offered.add(dish) { found[dish].push_unique(change) }
          }
        }
      }
    }
  }

  found
}

fn offered_changes(offer: Str?) -> List<Text> {
  var changes: Text = (offer else return []).trim_suffix(".")
  for tool in Tool.all { changes = changes.replace("of the {tool.several}", tool.one) }
  changes.split_text(", or with ").map(change => copy change)
}

// Takes up an offer such as "Cook 1 here from 10:00" from its words alone. One that gives only one
// end of a shift can be followed only if the cook has just one.
fn expect_offer_fits(offer: Str, dish: Int, missing: [Int], menu: Menu) {
  (name, some(hours)) = offer.cut_text(" here ") else return
  cook = number(name.trim_prefix("Cook "))
  from = hours.cut_text("from ").1.map(rest => minute_of(rest[..5]))
  until = hours.cut_text("until ").1.map(rest => minute_of(rest))
  had = shifts_of(menu.room, cook)
  expect had.size == 1 or (from is not none and until is not none)

  (start, end) = (from else had[0].0, until else had[0].1)
  room = Room { ..menu.room, shifts: menu.room.shifts + [Shift { cook, from: start, until: end }] }
  expect not stays(menu.room, cook, start, end) and shifts_of(room, cook).has((start, end))
  expect regained(menu, missing, room).has(dish)
}

// Returns the explanations.
fn check_left_out(menu: Menu) -> List<Text> {
  page = read_page(page_text(menu))
  missing = page.left_out.map(entry => number(entry.title.trim_prefix("Dish ")))
  (shifts, changes) = (working_shifts(menu, missing), working_changes(menu, missing))
  for index, dish in missing {
    (reason, offer) = page.left_out[index].explanation.cut_text(" It would fit with ")
    expect_true_reason(reason, menu.dishes[dish], menu.room, day_before(menu, page.placed(), dish))
    offered = offered_changes(offer)
    for change in offered { expect_offer_fits(change, dish, missing, menu) }
    expect Set.of(offered).size == offered.size
    expect offered.first_items(shifts[dish].size) == shifts[dish]
    expect Set.of(offered[shifts[dish].size..]) == changes[dish]
  }

  page.left_out.map(entry => entry.explanation)
}

test "any left-out dish has a true reason, and is offered just the changes that work" (seed: Int) {
  _ = check_left_out(draw_menu(seed, crowd))
}

test "a left-out dish has a true reason and working offers, where dishes keep their tools" (
  seed: Int,
) {
  _ = check_left_out(draw_menu_with_kept_tools(seed, 8))
}

test "a left-out dish has a true reason and working offers, where cooks come and go" (seed: Int) {
  _ = check_left_out(draw_menu_with_shifts(seed, each(1, 6)))
}

test "a left-out dish has a true reason and working offers, where dials are turned" (seed: Int) {
  _ = check_left_out(with_turns(draw_menu(seed, 8), seed))
}

test "a left-out dish has a true reason and working offers, in a chain of holding times" (
  seed: Int,
) {
  _ = check_left_out(
    with_chains(each(draw_menu(seed, crowd), draw_menu_with_kept_tools(seed, 6)), seed)
  )
}

test "the generated menus reach every kind of explanation" {
  // The last seed has a dish that's stopped only by another dish and its own steps together.
  seeds = List.filled_by(100, seed => seed) + [6160]
  menus = seeds.map(seed => draw_menu(seed, crowd))
    + List.filled_by(50, seed => draw_menu_with_kept_tools(seed, 8))
    + List.filled_by(20, seed => with_turns(draw_menu(seed, 8), seed))
    + List.filled_by(20, seed => draw_menu_with_shifts(seed, 6))
    + List.filled_by(1000, seed => draw_menu_with_shifts(seed, 1))
  said = menus.flat_map(menu => check_left_out(menu)).join(" ")
  for words in [
    "needs an oven",
    "it takes 3",
    "can't use it until",
    "between that and step",
    "between that and the van",
    "It takes at least",
    "There's no time for",
    "it would wait",
    "had to move earlier",
    "doesn't try every way",
    "no cook is free",
    "it can't get the",
    "until then (in use for Dish",
    "until then (in use for its other steps)",
    "no oven has a rack free",
    "°F then 200°C (in use for",
    "°F then 200°C)",
    "(busy with its other steps)",
    ", its other steps)",
    "(away: Cook",
    "; away: Cook",
    " here from ",
    " here until ",
    "1 more cook",
    "1 more oven",
    "1 more Bread Knife",
    "1 more of the",
    "the kitchen open from",
  ] {
    expect said.contains(words)
  }
}

const lone_room = Room {
  opens: 59,
  van: 180,
  cooks: 1,
  ovens: 1,
  racks: 2,
  tools: [2, 2, 2],
  preheat: 10,
}

// Tries every start for step `index` and those before it, given where the later ones are.
fn search(menu: Menu, index: Int, later: [Placed]) -> Bool {
  if index < 0 { return true }
  dish = menu.dishes[0]
  step = dish[index]
  var deadline = menu.room.van, starts = dish.map(_ => 0)
  for at in later {
    starts[at.step] = at.start
    if follows(dish, index, at.step) { deadline = min(deadline, at.start) }
  }

  day = Day(menu, later)
  taken = takings(dish, index, starts, menu.room.van)
  for end in reverse menu.room.opens..deadline + 1 {
    if step.keeps?.minutes is some(keeps) and taken.any(it => it.minute - end > keeps) { break }
    at = Placed { dish: 0, step: index, start: end - duration(step), cook: 0, oven: 0 }
    starts[index] = at.start
    fits = day.has_room(step, at.start) and day.can_keep_tools(dish, index, starts)
    if fits and search(menu, index - 1, later + [at]) { return true }
  }

  false
}

// Returns whether a lone dish of up to three steps is left out though a full search finds room. Its
// explanation has to be true all the same, and to say that not every way was tried.
fn is_missed(seed: Int) -> Bool {
  var rng = random.new(seed)
  dish = copy draw_dish(edit rng).first_items(3)
  menu = Menu { room: lone_room, dishes: [dish] }
  has_room = search(menu, dish.size - 1, [])
  [explanation] = check_left_out(menu) else {
    expect has_room
    return false
  }

  expect not has_room or explanation.contains("doesn't try every way")
  has_room
}

test "a lone dish that a full search can fit is planned, or said not to be tried every way" (
  seed: Int,
) {
  _ = is_missed(seed)
}

test "the priority rule does as well as a full search on these 400 lone dishes" {
  for seed in 0..400 { expect not is_missed(seed) }
}

test "the priority rule fits these lone dishes by counting how long their steps take" {
  expect not is_missed(each(4434, 12621, 14019, 26331))
}

// They're all that it misses of the first 60,000.
test "a lone dish that the priority rule misses has a true explanation" {
  expect is_missed(each(7740, 14553, 17084, 19232, 24299, 26657))
}

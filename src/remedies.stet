// Finds single changes to the kitchen that would bring a left-out dish back. Each is tried by
// making the whole plan again, so it's one that a user can count on.
import ./cooks { Cook, Shift, first_empty_minute }
import ./equipment { Tools, count_of }
import ./kitchen { Kitchen }
import ./minutes { Time, time_text }
import ./plan { Plan }
import ./schedule

// How much earlier to try opening, in minutes.
const earlier_openings = [15, 30, 60, 120, 240, 480]

// How much further out to try each end of a shift, in minutes.
const longer_shifts = [15, 30, 60, 120]

// A change, in words that can follow "with", and the kitchen that it makes.
type Change = (Text, Kitchen)

// Returns the changes that work for each dish, in words that can follow "with".
pub fn find(plan: Plan) -> Map<Size, List<Text>> {
  var found = Map<Size, List<Text>>()
  missing =
    List.filled_by(plan.recipes.size, dish => Size(dish)).filter(dish => not plan.has_dish(dish))
  if missing.is_empty() { return found }

  // A longer shift is the easiest thing to ask for, so those come first.
  now = plan.kitchen
  for number, cook in now.cooks {
    for shift in cook.shifts.map(written => written.cut_to(now.opens, now.van)) {
      offer_least(edit found, plan, missing, earlier_starts(now, number, shift))
      offer_least(edit found, plan, missing, later_ends(now, number, shift))
    }
  }

  for change in bigger_kitchens(plan, missing) { offer_least(edit found, plan, missing, [change]) }
  offer_least(edit found, plan, missing, opened_earlier(now))
  found
}

// Each dish gets only the first of these changes that works for it, and no offer twice.
fn offer_least(edit found: Map<Size, List<Text>>, plan: Plan, missing: [Size], changes: [Change]) {
  var waiting = copy missing
  for (change, kitchen) in changes {
    for dish in regained(plan, kitchen, waiting) {
      found.get_or_insert(dish, []).push_unique(change)
      waiting.retain(other => other != dish)
    }

    if waiting.is_empty() { return }
  }
}

// Moves a time by each of these minutes, as far as the limit, and returns the times that are new.
fn moved(time: Time, limit: Time, by: [Int]) -> List<Time> {
  var times = by.map(minutes => Time(time + (limit - time).clamp(-minutes, minutes)))
  times.dedup()
  times.filter(other => other != time)
}

fn earlier_starts(now: Kitchen, cook: Size, shift: Shift) -> List<Change> {
  moved(shift.from, now.opens, longer_shifts)
    .map(from => with_shift(now, cook, Shift { ..shift, from }, "from {time_text(from)}"))
}

fn later_ends(now: Kitchen, cook: Size, shift: Shift) -> List<Change> {
  moved(shift.until, now.van, longer_shifts)
    .map(until => with_shift(now, cook, Shift { ..shift, until }, "until {time_text(until)}"))
}

// The words for the new end are enough only if the cook has one shift. Otherwise they don't say
// which is meant, or that it takes in another.
fn with_shift(now: Kitchen, cook: Size, longer: Shift, new_end: Str) -> Change {
  var kitchen = now
  kitchen.cooks[cook].add_shift(longer)
  name = now.cooks[cook].name
  if now.cooks[cook].shifts.size == 1 { return ("{name} here {new_end}", kitchen) }

  joined = kitchen.cooks[cook].shifts.last_where(shift => shift.from <= longer.from)
    else panic("a shift that was added is part of one")
  whole = joined.cut_to(now.opens, now.van)
  ("{name} here from {time_text(whole.from)} until {time_text(whole.until)}", kitchen)
}

fn opened_earlier(now: Kitchen) -> List<Change> {
  moved(now.opens, 0, earlier_openings)
    .filter(opens => first_empty_minute(now.cooks, opens, now.van) is none)
    .map(opens => ("the kitchen open from {time_text(opens)}", Kitchen { ..now, opens }))
}

// Returns those of `missing` that this kitchen has room for, if it loses no dish that's planned
// now.
fn regained(plan: Plan, kitchen: Kitchen, missing: [Size]) -> List<Size> {
  other = schedule.make(kitchen, plan.recipes, explains: false)
  if plan.tasks.any(task => other.left_out.has(task.dish)) { return [] }
  missing.filter(dish => not other.left_out.has(dish))
}

fn bigger_kitchens(plan: Plan, missing: [Size]) -> List<Change> {
  now = plan.kitchen
  var found: List<Change> = [
    ("1 more cook", Kitchen { ..now, cooks: now.cooks + [Cook { name: "Another" }] }),
  ]
  steps = missing.flat_map(dish => plan.recipes[dish].steps)
  if steps.any(step => step.oven is not none) {
    found.push(("1 more oven", Kitchen { ..now, ovens: now.ovens + 1 }))
  }

  for kind, needed in Map.of(steps.flat_map(step => step.tools), tools => (tools.kind, tools)) {
    count = u32.of(count_of(now.tools, kind) + 1) else continue
    tools = now.tools.filter(owned => owned.kind != kind) + [Tools { ..needed, count }]
    change = if needed.count == 1 { "1 more {needed.name}" } else { "1 more of the {needed.name}" }
    found.push((change, Kitchen { ..now, tools }))
  }

  found
}

// Finds single changes to the kitchen that would bring a left-out dish back. Each is tried by
// making the whole plan again, so it's one that a user can count on.
import ./cooks { Cook }
import ./equipment { Tools }
import ./kitchen { Kitchen }
import ./minutes { time_text }
import ./plan { Plan }
import ./schedule

// How much earlier to try opening, in minutes.
const earlier_openings = [15, 30, 60, 120, 240, 480]

// Returns the changes that work for each dish, in words that can follow "with".
pub fn find(plan: Plan) -> Map<Size, List<Text>> {
  var found = Map<Size, List<Text>>()
  missing =
    List.filled_by(plan.recipes.size, dish => Size(dish)).filter(dish => not plan.has_dish(dish))
  if missing.is_empty() { return found }

  for (change, kitchen) in bigger_kitchens(plan, missing) {
    for dish in regained(plan, kitchen, missing) { found.get_or_insert(dish, []).push(change) }
  }

  // Each dish gets only the latest opening that works for it.
  var waiting = missing, earlier = copy plan.kitchen
  for minutes in earlier_openings {
    earlier.opens = max(plan.kitchen.opens - minutes, 0)
    for dish in regained(plan, earlier, waiting) {
      found.get_or_insert(dish, []).push("the kitchen open from {time_text(earlier.opens)}")
      waiting.retain(other => other != dish)
    }

    if earlier.opens == 0 or waiting.is_empty() { break }
  }

  found
}

// Returns those of `missing` that this kitchen has room for, if it loses no dish that's planned
// now.
fn regained(plan: Plan, kitchen: Kitchen, missing: [Size]) -> List<Size> {
  other = schedule.make(kitchen, plan.recipes, explains: false)
  if plan.tasks.any(task => other.left_out.has(task.dish)) { return [] }
  missing.filter(dish => not other.left_out.has(dish))
}

fn bigger_kitchens(plan: Plan, missing: [Size]) -> List<(Text, Kitchen)> {
  now = plan.kitchen
  var found: List<(Text, Kitchen)> = [
    ("1 more cook", Kitchen { ..now, cooks: now.cooks + [Cook { name: "Another" }] }),
  ]
  steps = missing.flat_map(dish => plan.recipes[dish].steps)
  if steps.any(step => step.oven is not none) {
    found.push(("1 more oven", Kitchen { ..now, ovens: now.ovens + 1 }))
  }

  for kind, needed in Map.of(steps.flat_map(step => step.tools), tools => (tools.kind, tools)) {
    count = u32.of(now.count_of(kind) + 1) else continue
    tools = now.tools.filter(owned => owned.kind != kind) + [Tools { ..needed, count }]
    change = if needed.count == 1 { "1 more {needed.name}" } else { "1 more of the {needed.name}" }
    found.push((change, Kitchen { ..now, tools }))
  }

  found
}

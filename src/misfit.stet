// Why a dish was left out. Steps are named by their index.
import ./board { Obstacle }
import ./dish_rules {
  cannot_keep, has_equipment, starts_are_in_order, is_in_time, must_follow, takes_at_least,
}
import ./equipment { count_of }
import ./flow { Flow }
import ./kitchen { Kitchen }
import ./minutes { Time }
import ./recipe { Recipe }

// The food from `step` would wait too long for `user`, or for the van if that's none.
pub data Overstay { step: Size, user: Size?, waits: Int, keeps: Int }

pub fn Overstay.excess(self) -> Int { @waits - @keeps }

// The time that a step would have had, but for the obstacles.
pub data Clash { step: Size, start: Time, obstacles: List<Obstacle> }

// Why a step was made earlier: a clash, or else `spoiling`, a result that wouldn't have kept until
// that step. Then `clash` is what made that result too early.
pub data Cause { clash: Clash?, spoiling: Overstay? = none }

// Something that made a step earlier by `minutes`.
pub data Holdup { minutes: Int, cause: Cause }

pub type Misfit =
  | lacks_oven(step: Size)
  | lacks_tool(step: Size, name: Text, needed: Int, owned: Int)
  | too_long(minutes: Int)
  | cannot_keep(Overstay)
  | used_too_late(Overstay)  // The same, where some of the wait is inside the step that uses it.
  | no_room(step: Size, worst: Holdup?)
  | overstay(Overstay, worst: Holdup?)

// Returns a reason that no plan at all could have this dish, even with the kitchen to itself.
pub fn of_dish_alone(kitchen: Kitchen, recipe: Recipe, flow: Flow) -> Misfit? {
  proved require flow.is_of(recipe, kitchen.preheat)
  claim match result {
    none => true
    some(:lacks_oven(step) | :lacks_tool(step, _, _, _)) =>
      step < recipe.steps.size and not has_equipment(kitchen, recipe.steps[step])
    some(:cannot_keep(_) | :used_too_late(_)) => cannot_keep(recipe)
    some(:too_long(minutes)) =>
      minutes > kitchen.van - kitchen.opens and takes_at_least(recipe, kitchen.preheat, minutes)
    some(_) => false
  }

  for index, step in recipe.steps {
    if step.oven is not none and kitchen.ovens == 0 { return :lacks_oven(index) }
    for tools in step.tools {
      (needed, owned) = (count_of(step.tools, tools.kind), count_of(kitchen.tools, tools.kind))
      if needed > owned { return :lacks_tool(index, tools.name, needed, owned) }
    }
  }

  for index in 0..recipe.steps.size {
    if built_in_overstay(recipe, flow, index) is some(reason) { return reason }
  }

  if flow.minutes() > kitchen.van - kitchen.opens { :too_long(flow.minutes()) } else { none }
}

spec fn are_least(recipe: Recipe, step: Size, gaps: Map<Size, Int>, van_gap: Int) -> Bool {
  step < recipe.steps.size and every starts: List<Int> {
    every opens: Int {
      every van: Int {
        if starts_are_in_order(recipe, opens, 0, starts) and is_in_time(recipe, van, starts) {
          end = starts[step] + recipe.steps[step].minutes
          van >= end + van_gap
            and every later, gap in gaps { later < starts.size and starts[later] >= end + gap }
        }
      }
    }
  }
}

// Finds whether the recipe by itself keeps this step's food waiting past its holding time.
fn built_in_overstay(recipe: Recipe, flow: Flow, step: Size) -> Misfit? {
  proved require flow.steps.size == recipe.steps.size
    and every index, links in flow.steps { links.are_true(recipe, index) }
  claim if result is some(reason) {
    reason is :cannot_keep(_) | :used_too_late(_) and cannot_keep(recipe)
  }

  keeps = try recipe.steps[step].keeps

  // How soon after this step's end each step that follows it can start, and the van can leave.
  var gaps = Map.of(flow.steps[step].next, later => (later, 0)), van_gap = 0
  for index in step + 1..recipe.steps.size {
    invariant are_least(recipe, step, gaps, van_gap)
    invariant every _, gap in gaps { gap >= 0 }

    end = (gaps.get(index) else continue) + recipe.steps[index].minutes
    van_gap = max(van_gap, end)
    for later in flow.steps[index].next {
      invariant are_least(recipe, step, gaps, van_gap)
      invariant gaps.has(index) and end <= gaps[index] + recipe.steps[index].minutes and end >= 0
      invariant every _, gap in gaps { gap >= 0 }

      prove later < recipe.steps.size and must_follow(recipe.steps[index], recipe.steps[later])
      gaps[later] = max(gaps.get(later) else 0, end)
    }
  }

  (waits, user) = flow.steps[step].end_of_wait(van_gap, later => gaps[later])
  if waits <= keeps { return none }
  overstay = Overstay { step, user, waits, keeps }
  if user is some(later) and waits > gaps[later] { return :used_too_late(overstay) }
  :cannot_keep(overstay)
}

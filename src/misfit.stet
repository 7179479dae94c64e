// Why a dish was left out. Steps are named by their index.
import ./board { Obstacle }
import ./flow { Flow }
import ./kitchen { Kitchen }
import ./minutes { Time }
import ./recipe { Recipe }

// The food from `step` would wait too long for `user`, or for the van if that's none.
pub data Overstay { step: Size, user: Size?, waits: Int, keeps: Int }

// The time that a step would have had, but for the obstacles.
pub data Clash { step: Size, start: Time, obstacles: List<Obstacle> }

// Something that moved a step earlier by `minutes`: a clash, or else `spoiling`, a result that
// wouldn't have kept until that step. Then `clash` is what made that result too early.
pub data Holdup { minutes: Int, clash: Clash?, spoiling: Overstay? = none }

pub type Misfit =
  | lacks_oven(step: Size)
  | lacks_tool(step: Size, name: Text, needed: Int, owned: Int)
  | too_long(minutes: Int)
  | cannot_keep(Overstay)
  | used_too_late(Overstay)  // The same, where some of the wait is inside the step that uses it.
  | no_room(step: Size, worst: Holdup?)
  | overstay(Overstay, worst: Holdup?)

// Returns a reason that no plan at all could have this dish, even with the kitchen to itself.
pub fn of_dish_alone(kitchen: Kitchen, recipe: Recipe, flow: Flow) -> Misfit? {
  for index, step in recipe.steps {
    if step.oven is not none and kitchen.ovens == 0 { return :lacks_oven(index) }
    for tools in step.tools {
      (needed, owned) = (step.count_of(tools.kind), kitchen.count_of(tools.kind))
      if needed > owned { return :lacks_tool(index, tools.name, needed, owned) }
    }
  }

  for index in 0..recipe.steps.size {
    if built_in_overstay(recipe, flow, index) is some(reason) { return reason }
  }

  if flow.minutes() > kitchen.van - kitchen.opens { :too_long(flow.minutes()) } else { none }
}

// Finds whether the recipe by itself keeps this step's food waiting past its holding time.
fn built_in_overstay(recipe: Recipe, flow: Flow, step: Size) -> Misfit? {
  keeps = try recipe.steps[step].keeps

  // How soon after this step's end each step that follows it can start, and the van can leave.
  var gaps = Map.of(flow.steps[step].next, later => (later, 0)), van_gap = 0
  for index in step + 1..recipe.steps.size {
    end = (gaps.get(index) else continue) + recipe.steps[index].minutes
    van_gap = max(van_gap, end)
    for later in flow.steps[index].next { gaps[later] = max(gaps.get(later) else 0, end) }
  }

  (waits, user) = flow.steps[step].end_of_wait(van_gap, later => gaps[later])
  if waits <= keeps { return none }
  overstay = Overstay { step, user, waits, keeps }
  if user is some(later) and waits > gaps[later] { return :used_too_late(overstay) }
  :cannot_keep(overstay)
}

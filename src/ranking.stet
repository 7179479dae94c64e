// The orders in which a dish's steps are placed. Steps are named by their index. A step that's
// placed sooner gets a time nearer the van, so each one is placed after all that follow it.
import ./flow { Flow }
import ./recipe { Recipe }

// Which goes first, of steps that may overlap. They're tried in turn, since each fits some dishes
// that the others don't.
pub type Ranking = longest_chain | keeps_least | least_spare_time | least_head_start

pub fn Ranking.order(self, recipe: Recipe, flow: Flow) -> List<Size> {
  match self {
    :longest_chain => longest_first(flow)
    :keeps_least => perishable_first(flow, index => recipe.steps[index].keeps)
    :least_spare_time => perishable_first(flow, index => spare_time(recipe, flow, index))
    :least_head_start => perishable_first(flow, index => head_start(recipe, flow, index))
  }
}

// The step at the end of the longest chain goes first. That puts each step after all that follow
// it, and places a long bake before the short job that's meant to fit inside it.
fn longest_first(flow: Flow) -> List<Size> {
  var order = List.filled_by(flow.steps.size, index => Size(index))
  order.sort_by(index => (-flow.steps[index].earliest_end, -index))
  order
}

// Of steps that may overlap, the one that keeps least goes first. This overlaps less, but it stops
// a long job from taking the only time when a perishable one could be done.
fn perishable_first(flow: Flow, keeps_of: fn(Size) -> Int?) -> List<Size> {
  var left = longest_first(flow), order = List<Size>()
  var is_placed = List.filled(left.size, false)
  while not left.is_empty() {
    at = left.find_min_by(index => {
      keeps = keeps_of(index)
      is_blocked = flow.steps[index].next.any(later => not is_placed[later])
      (is_blocked, keeps is none, keeps else 0)
    }) else panic("a step is left")

    index = left.remove(at)
    is_placed[index] = true
    order.push(index)
  }

  order
}

// What's left of a step's holding time, after the part that passes inside a step that uses it.
fn spare_time(recipe: Recipe, flow: Flow, index: Size) -> Int? {
  keeps = try recipe.steps[index].keeps
  keeps - (flow.steps[index].users.map(user => user.delay).max() else 0)
}

// How long before the step that uses it, or the van, a step can begin at most. For one cook's
// hands-on jobs that go into the same step, this order keeps every holding time if any order does.
fn head_start(recipe: Recipe, flow: Flow, index: Size) -> Int? {
  (try spare_time(recipe, flow, index)) + recipe.steps[index].minutes
}

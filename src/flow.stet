// How a recipe's steps depend on each other. Steps are named by their index, and a step only ever
// depends on ones that are written before it.
import ./minutes { Minutes }
import ./recipe { Recipe, Step }

pub data Links {
  next: List<Size>,   // The steps that can't start until this one ends.
  users: List<Size>,  // Those of them that use what it makes.
  goes_to_van: Bool,  // Whether it leaves any food that no step uses by name.
  earliest_end: Int,  // Minutes from opening, if there were hands and tools to spare.
}

// `keeps_for_van` is the shortest holding time of any food that waits for the van.
pub data Flow { steps: List<Links>, keeps_for_van: Minutes? }

pub fn Flow.new(recipe: Recipe, preheat: Minutes) -> Flow {
  var steps = List<Links>()
  for index, step in recipe.steps {
    var earliest_start: Int = if step.oven is none { 0 } else { preheat }
    for earlier in 0..index {
      before = recipe.steps[earlier]
      is_user = before.makes.any(name => step.uses.has(name))
      if is_user { steps[earlier].users.push(index) }
      if is_user or before.stage + 1 == step.stage {
        steps[earlier].next.push(index)
        earliest_start = max(earliest_start, steps[earlier].earliest_end)
      }
    }

    steps.push(Links {
      next: [],
      users: [],
      goes_to_van: goes_to_van(step, recipe),
      earliest_end: earliest_start + step.minutes,
    })
  }

  limits = recipe.steps.filter(step => goes_to_van(step, recipe)).filter_map(step => step.keeps)
  Flow { steps, keeps_for_van: limits.min() }
}

fn goes_to_van(step: Step, recipe: Recipe) -> Bool {
  step.makes.is_empty() or step.makes.any(name => not recipe.steps.any(user => user.uses.has(name)))
}

// Returns the step that this one's food waits longest for, or none if that's the van.
pub fn Links.last_user(self, start_of: fn(Size) -> Int) -> Size? {
  if @goes_to_van { none } else { @users.max_by(user => start_of(user)) }
}

// The least time that the dish can take.
pub fn Flow.minutes(self) -> Int {
  @steps.map(links => links.earliest_end).max() else panic("a recipe has a step")
}

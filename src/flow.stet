// How a recipe's steps depend on each other. Steps are named by their index, and a step only ever
// depends on ones that are written before it.
import ./dish_rules { starts_are_in_order, is_used_up, must_follow }
import ./equipment { count_of }
import ./minutes { Minutes }
import ./recipe { Recipe, Step }

// A step that uses another's results. The last of them goes in `delay` minutes after it starts.
pub data User { step: Size, delay: Minutes }

// Tools that the dish keeps from the end of a step until `step`, the next ordinary one, starts.
pub data KeptTools { step: Size, kind: Text, name: Text, count: Int }

pub data Links {
  next: List<Size>,   // The steps that can't start until this one ends.
  users: List<User>,  // Those of them that use what it makes.
  goes_to_van: Bool,  // Whether it leaves any food that no step uses by name.
  kept_tools: List<KeptTools>,
  earliest_end: Int,  // Minutes from opening, if there were hands and tools to spare.
}

// `keeps_for_van` is the shortest holding time of any food that waits for the van.
pub data Flow { steps: List<Links>, keeps_for_van: Minutes? }

// The recipe really has each of step `index`'s links.
pub spec fn Links.are_true(self, recipe: Recipe, index: Int) -> Bool {
  step = recipe.steps.get(index) else return false
  @goes_to_van == not is_used_up(step, recipe)
    and (every later in @next {
      later < recipe.steps.size and must_follow(step, recipe.steps[later])
    })
    and every user in @users {
      user.step < recipe.steps.size
        and any name in step.makes { recipe.steps[user.step].uses.get(name) == user.delay }
    }
}

spec fn ends_no_sooner(recipe: Recipe, preheat: Int, index: Int, minutes: Int) -> Bool {
  0 <= index < recipe.steps.size and every starts: List<Int> {
    every opens: Int {
      if starts_are_in_order(recipe, opens, preheat, starts) {
        starts[index] + recipe.steps[index].minutes >= opens + minutes
      }
    }
  }
}

pub spec fn Flow.is_of(self, recipe: Recipe, preheat: Int) -> Bool {
  @steps.size == recipe.steps.size and every index, links in @steps {
    links.are_true(recipe, index) and ends_no_sooner(recipe, preheat, index, links.earliest_end)
  }
}

pub fn Flow.new(recipe: Recipe, preheat: Minutes) -> Flow {
  claim result.is_of(recipe, preheat)

  var steps = List<Links>()
  for index, step in recipe.steps {
    invariant steps.size == index
    invariant every at, links in steps {
      links.are_true(recipe, at) and ends_no_sooner(recipe, preheat, at, links.earliest_end)
    }

    var earliest_start: Int = if step.oven is none { 0 } else { preheat }
    for earlier in 0..index {
      invariant steps.size == index
      invariant every at, links in steps {
        links.are_true(recipe, at) and ends_no_sooner(recipe, preheat, at, links.earliest_end)
      }

      invariant ends_no_sooner(recipe, preheat, index, earliest_start + step.minutes)

      before = recipe.steps[earlier]
      delay = before.makes.filter_map(name => step.uses.get(name)).max()
      if delay is some(minutes) {
        steps[earlier].users.push(User { step: index, delay: minutes })
      }

      if delay is not none or before.stage + 1 == step.stage {
        steps[earlier].next.push(index)
        earliest_start = max(earliest_start, steps[earlier].earliest_end)
      }
    }

    steps.push(Links {
      next: [],
      users: [],
      goes_to_van: goes_to_van(step, recipe),
      kept_tools: tools_kept_after(recipe, index),
      earliest_end: earliest_start + step.minutes,
    })
  }

  limits = recipe.steps.filter(step => goes_to_van(step, recipe)).filter_map(step => step.keeps)
  Flow { steps, keeps_for_van: limits.min() }
}

fn goes_to_van(step: Step, recipe: Recipe) -> Bool {
  claim result == not is_used_up(step, recipe)

  step.makes.is_empty() or step.makes.any(name => not recipe.steps.any(user => user.uses.has(name)))
}

// Of the steps in a stage that name a tool, only the first keeps it.
fn tools_kept_after(recipe: Recipe, index: Size) -> List<KeptTools> {
  step = recipe.steps[index]
  next = recipe.steps.find_where(later => later.stage > step.stage) else return []
  var found = List<KeptTools>()
  for tools in step.tools {
    first = recipe.steps.find_where(
      other => other.stage == step.stage and count_of(other.tools, tools.kind) > 0
    )
    count = min(count_of(step.tools, tools.kind), count_of(recipe.steps[next].tools, tools.kind))
    if first == index and count > 0 and not found.any(other => other.kind == tools.kind) {
      found.push(KeptTools { step: next, kind: tools.kind, name: tools.name, count })
    }
  }

  found
}

// Returns when the last of this step's food stops waiting, and the step that it goes into then, or
// none if it waits for the van.
pub fn Links.end_of_wait(self, van: Int, start_of: fn(Size) -> Int) -> (Int, Size?) {
  if @goes_to_van { return (van, none) }
  uses = @users.map(user => (start_of(user.step) + user.delay, some(user.step)))
  uses.max_by(use => use.0) else panic("food that doesn't go to the van has a user")
}

// The least time that the dish can take.
pub fn Flow.minutes(self) -> Int {
  @steps.map(links => links.earliest_end).max() else panic("a recipe has a step")
}

// What any plan with a dish in it has to allow for, however many cooks there are and whatever else
// is cooked, stated for the prover. `starts` has a time for each step. None of this runs.
import ./kitchen { Kitchen }
import ./recipe { Recipe, Step }

pub spec fn must_follow(earlier: Step, later: Step) -> Bool {
  earlier.stage < later.stage or any name in earlier.makes { later.uses.has(name) }
}

pub spec fn is_used_up(maker: Step, recipe: Recipe) -> Bool {
  maker.makes.size > 0 and every name in maker.makes {
    any user in recipe.steps { user.uses.has(name) }
  }
}

pub spec fn has_equipment(kitchen: Kitchen, step: Step) -> Bool {
  (step.oven is none or kitchen.ovens > 0) and every needed in step.tools {
    step.tools.sum(tools => if tools.kind == needed.kind { tools.count } else { 0 })
      <= kitchen.tools.sum(tools => if tools.kind == needed.kind { tools.count } else { 0 })
  }
}

// The steps are in order, and none begins before the kitchen opens or its oven can be hot.
pub spec fn starts_are_in_order(recipe: Recipe, opens: Int, preheat: Int, starts: [Int]) -> Bool {
  starts.size == recipe.steps.size and every i, step in recipe.steps {
    starts[i] >= opens + (if step.oven is none { 0 } else { preheat })
      and every j, later in recipe.steps {
        if must_follow(step, later) { starts[i] + step.minutes <= starts[j] }
      }
  }
}

// It's all done when the van leaves, and no holding time runs out.
pub spec fn is_in_time(recipe: Recipe, van: Int, starts: [Int]) -> Bool {
  starts.size == recipe.steps.size and every i, step in recipe.steps {
    end = starts[i] + step.minutes
    end <= van
      and if step.keeps is some(keeps) {
        (is_used_up(step, recipe) or van <= end + keeps) and every j, user in recipe.steps {
          every name in step.makes {
            if user.uses.has(name) { starts[j] + user.uses[name] <= end + keeps }
          }
        }
      } else {
        true
      }
  }
}

// The recipe can't keep its own holding times, in any kitchen and however long the day is.
pub spec fn cannot_keep(recipe: Recipe) -> Bool {
  every starts: List<Int> {
    every opens: Int {
      every van: Int {
        not (starts_are_in_order(recipe, opens, 0, starts) and is_in_time(recipe, van, starts))
      }
    }
  }
}

// The dish can't be done until this long after opening.
pub spec fn takes_at_least(recipe: Recipe, preheat: Int, minutes: Int) -> Bool {
  every starts: List<Int> {
    every opens: Int {
      if starts_are_in_order(recipe, opens, preheat, starts) {
        any i, step in recipe.steps { starts[i] + step.minutes >= opens + minutes }
      }
    }
  }
}

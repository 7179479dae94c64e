// Makes the plan, a dish at a time. Each dish works around those that came before it.
import ./board { Board }
import ./explain { Scene }
import ./fitting
import ./flow { Flow }
import ./kitchen { Kitchen }
import ./plan { Plan, Task }
import ./recipe { Recipe }

// `left_out` explains each dish that isn't in the plan.
pub data Schedule { plan: Plan, left_out: Map<Size, List<Text>> }

// Explaining takes time, which a caller that only asks what fits can save.
pub fn make(kitchen: Kitchen, recipes: [Recipe], explains: Bool = true) -> Schedule {
  claim result.plan.kitchen == kitchen and result.plan.recipes == recipes

  // No dish is lost, and none is both planned and left out.
  claim every dish in 0..recipes.size { result.plan.has_dish(dish) != result.left_out.has(dish) }
  claim every dish, sentences in result.left_out {
    dish < recipes.size and (sentences.size > 0 or not explains)
  }

  flows = recipes.map(recipe => Flow.new(recipe, kitchen.preheat))
  var board = Board.new(kitchen), tasks = List<Task>(), left_out = Map<Size, List<Text>>()
  order = priority_order(flows)
  for done, dish in order {
    invariant every task in tasks { order[..done].has(task.dish) and not left_out.has(task.dish) }
    invariant every other, sentences in left_out {
      order[..done].has(other) and (sentences.size > 0 or not explains)
    }

    invariant every other in order[..done] {
      left_out.has(other) or tasks.any(task => task.dish == other)
    }

    fitted = fitting.fit(edit board, dish, recipes[dish], flows[dish]) catch misfit {
      left_out[dish] = []
      if not explains { continue }
      is_in_own_way = misfit is :no_room(_, _) | :overstay(_, _)
        and fitting.fits_but_for_itself(edit board, dish, recipes[dish], flows[dish])
      left_out[dish] =
        explain.sentences(misfit, Scene { board, recipes, booked: tasks, dish }, is_in_own_way)
      continue
    }

    tasks.append(fitted)
  }

  plan = Plan.of(kitchen, recipes, tasks) catch rule {
    panic("the scheduler broke the rule about {rule.name}, so there's no plan")
  }

  Schedule { plan, left_out }
}

// The priority rule: the dish that can wait least for the van goes first, and so gets the time
// nearest to it. Then the longer dish goes first, and then the one that was named first.
fn priority_order(flows: [Flow]) -> List<Size> {
  claim every dish in 0..flows.size { result.has(dish) }
  claim every i, a in result {
    a < flows.size and every j, b in result { i == j or a != b }
  }

  keys = List.filled_by(flows.size, dish => {
    keeps = flows[dish].keeps_for_van
    (keeps is none, keeps else 0, -flows[dish].minutes(), Size(dish))
  })

  keys.sorted().map(key => key.3)
}

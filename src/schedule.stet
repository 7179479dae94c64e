// Makes the plan, a dish at a time. Each dish works around those that came before it.
import ./board { Board }
import ./explain { Scene }
import ./fitting
import ./flow { Flow }
import ./kitchen { Kitchen }
import ./plan { Plan, Task }
import ./recipe { Recipe }

// `left_out` explains each dish that isn't in the plan.
pub data Schedule { plan: Plan, left_out: Map<Size, List<Text>> }

// Explaining takes time, which a caller that only asks what fits can save.
pub fn make(kitchen: Kitchen, recipes: [Recipe], explains: Bool = true) -> Schedule {
  claim result.plan.kitchen == kitchen and result.plan.recipes == recipes

  flows = recipes.map(recipe => Flow.new(recipe, kitchen.preheat))
  var board = Board.new(kitchen), tasks = List<Task>(), left_out = Map<Size, List<Text>>()
  for dish in priority_order(flows) {
    fitted = fitting.fit(edit board, dish, recipes[dish], flows[dish]) catch misfit {
      left_out[dish] = []
      if not explains { continue }
      is_in_own_way = misfit is :no_room(_, _) | :overstay(_, _)
        and fitting.fits_but_for_itself(edit board, dish, recipes[dish], flows[dish])
      left_out[dish] =
        explain.sentences(misfit, Scene { board, recipes, booked: tasks, dish }, is_in_own_way)
      continue
    }

    tasks.append(fitted)
  }

  plan = Plan.of(kitchen, recipes, tasks) catch rule {
    panic("the scheduler broke the rule about {rule.name}, so there's no plan")
  }

  Schedule { plan, left_out }
}

// The priority rule: the dish that can wait least for the van goes first, and so gets the time
// nearest to it. Then the longer dish goes first, and then the one that was named first.
fn priority_order(flows: [Flow]) -> List<Size> {
  keys = List.filled_by(flows.size, dish => {
    keeps = flows[dish].keeps_for_van
    (keeps is none, keeps else 0, -flows[dish].minutes(), Size(dish))
  })

  keys.sorted().map(key => key.3)
}

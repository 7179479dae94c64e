// Fits one dish onto the board, backward from the van, with each step as late as it can go.
import ./attempt { Attempt, Round }
import ./blame { Blame }
import ./board { Board }
import ./flow { Flow }
import ./misfit { Misfit }
import ./plan { Task }
import ./ranking { Ranking }
import ./recipe { Recipe }

// Books the dish and returns its tasks in the order of its steps, or leaves the board as it was.
pub fn fit(edit board: Board, dish: Size, recipe: Recipe, flow: Flow) -> List<Task> fails Misfit {
  proved require flow.is_of(recipe, board.kitchen.preheat)
  claim if succeeds {
    result.size == recipe.steps.size and result.all(task => task.dish == dish)
  }

  if misfit.of_dish_alone(board.kitchen, recipe, flow) is some(reason) { fail reason }

  var failures = Map<List<Size>, Misfit>()
  for ranking in Ranking.all {
    order = ranking.order(recipe, flow)
    if failures.has(order) { continue }
    return settle(edit board, Attempt(dish, recipe, flow, order)) catch reason {
      failures[order] = reason
      continue
    }
  }

  // The first ranking ignores holding times, so it may spoil food that's easy to keep. The last two
  // go by figures that no recipe states. So this one's failure is the best to show to a reader.
  fail failures[Ranking.keeps_least.order(recipe, flow)]
}

// Whether the dish would fit if none of its steps took anything from the others. If it wouldn't, no
// way of placing them fits around what's booked. This leaves the board as it was.
pub fn fits_but_for_itself(edit board: Board, dish: Size, recipe: Recipe, flow: Flow) -> Bool {
  order = Ranking.longest_chain.order(recipe, flow)
  _ = settle(edit board, Attempt(dish, recipe, flow, order, steps_compete: false)) catch _ {
    return false
  }

  true
}

// Places the steps round after round, until they all fit or a setback can't be mended. Each round
// that doesn't settle it promotes a step, which happens to each at most once, or moves one earlier,
// so at worst that reaches opening time.
fn settle(edit board: Board, take attempt: Attempt) -> List<Task> fails Misfit {
  claim if succeeds {
    result.size == old attempt.recipe.steps.size
      and result.all(task => task.dish == old attempt.dish)
  }

  var blame = Blame(attempt.recipe)
  loop {
    var round = Round(attempt)
    setback = round.place_all(edit board, (search, seen) => blame.note_search(search, seen))
      else return round.tasks.map(task => task else panic("every step was placed"))

    round.release(edit board)
    match setback {
      :no_room(step) => fail Misfit.no_room(step, blame.worst_holdup(step))
      :overstay(overstay) => {
        user = overstay.user
          else fail Misfit.overstay(overstay, blame.retrace_from_van(edit board, round, overstay))
        blame.note_overstay(edit board, round, user, overstay)
        attempt.move_earlier(user, round.move_for_overstay(user, overstay))
      }
      :shortage(shortage) if round.should_promote(shortage) => attempt.promote(shortage.keeper)
      :shortage(shortage) => {
        blame.note_shortage(shortage.kept)
        attempt.move_earlier(shortage.kept.tools.step, round.move_for_shortage(shortage))
      }
    }
  }
}

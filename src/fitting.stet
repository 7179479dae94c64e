// Fits one dish onto the board, backward from the van, with each step as late as it can go.
import ./board { Board }
import ./flow { Flow }
import ./misfit { Clash, Holdup, Misfit, Overstay }
import ./plan { Task }
import ./recipe { Recipe, Step }

// Books the dish and returns its tasks in the order of its steps, or leaves the board as it was.
pub fn fit(edit board: Board, dish: Size, recipe: Recipe, flow: Flow) -> List<Task> fails Misfit {
  proved require flow.is_of(recipe, board.kitchen.preheat)
  claim if succeeds {
    result.size == recipe.steps.size and result.all(task => task.dish == dish)
  }

  if misfit.of_dish_alone(board.kitchen, recipe, flow) is some(reason) { fail reason }
  fit_in_order(edit board, dish, recipe, flow, longest_first(flow)) catch _ {
    by_keeping = perishable_first(flow, index => recipe.steps[index].keeps)
    fit_in_order(edit board, dish, recipe, flow, by_keeping) catch reason {
      // Each of these three orders fits some dishes that the others don't.
      var others = [
        perishable_first(flow, index => spare_time(recipe, flow, index)),
        perishable_first(flow, index => head_start(recipe, flow, index)),
      ].filter(order => order != by_keeping)
      others.dedup()
      for order in others {
        return fit_in_order(edit board, dish, recipe, flow, order) catch _ { continue }
      }

      fail reason
    }
  }
}

// Whether the dish would fit if none of its steps took anything from the others. If it wouldn't, no
// way of placing them fits around what's booked. This leaves the board as it was.
pub fn fits_but_for_itself(edit board: Board, dish: Size, recipe: Recipe, flow: Flow) -> Bool {
  _ = fit_in_order(edit board, dish, recipe, flow, longest_first(flow), is_booking: false) catch _ {
    return false
  }

  true
}

fn fit_in_order(
  edit board: Board,
  dish: Size,
  recipe: Recipe,
  flow: Flow,
  order: [Size],
  is_booking: Bool = true,
) -> List<Task> fails Misfit {
  claim if succeeds {
    result.size == recipe.steps.size and result.all(task => task.dish == dish)
  }

  var attempt = Attempt {
    dish,
    recipe,
    flow,
    is_booking,
    tasks: List.filled(recipe.steps.size, none),
    latest_ends: List.filled(recipe.steps.size, Int(board.kitchen.van)),
    brought_forward: Map(),
    worst: List.filled(recipe.steps.size, none),
  }

  // Each round that doesn't settle it moves a step earlier, so at worst that reaches opening time.
  loop {
    {
      for index in order { attempt.place(edit board, index) }
    } catch reason {
      if reason is not :overstay(overstay, worst) or overstay.user is not some(user) {
        attempt.undo(edit board)
        fail reason
      }

      attempt.bring_forward(user, overstay, worst?.clash)
      attempt.undo(edit board)
      continue
    }

    return attempt.tasks.map(task => task else panic("every step was placed"))
  }
}

// The step at the end of the longest chain goes first. That puts each step after all that follow
// it, and places a long bake before the short job that's meant to fit inside it.
fn longest_first(flow: Flow) -> List<Size> {
  var order = List.filled_by(flow.steps.size, index => Size(index))
  order.sort_by(index => (-flow.steps[index].earliest_end, -index))
  order
}

// Of steps that may overlap, the one that keeps least goes first. This overlaps less, but it stops
// a long job from taking the only time when a perishable one could be done.
fn perishable_first(flow: Flow, keeps_of: fn(Size) -> Int?) -> List<Size> {
  var left = longest_first(flow), order = List<Size>()
  var is_placed = List.filled(left.size, false)
  while not left.is_empty() {
    at = left.find_min_by(index => {
      keeps = keeps_of(index)
      is_blocked = flow.steps[index].next.any(later => not is_placed[later])
      (is_blocked, keeps is none, keeps else 0)
    }) else panic("a step is left")

    index = left.remove(at)
    is_placed[index] = true
    order.push(index)
  }

  order
}

// What's left of a step's holding time, after the part that passes inside a step that uses it.
fn spare_time(recipe: Recipe, flow: Flow, index: Size) -> Int? {
  keeps = try recipe.steps[index].keeps
  keeps - (flow.steps[index].users.map(user => user.delay).max() else 0)
}

// How long before the step that uses it, or the van, a step can begin at most. For one cook's
// hands-on jobs that go into the same step, this order keeps every holding time if any order does.
fn head_start(recipe: Recipe, flow: Flow, index: Size) -> Int? {
  (try spare_time(recipe, flow, index)) + recipe.steps[index].minutes
}

type Attempt {
  dish: Size,
  recipe: read Recipe,
  flow: read Flow,
  is_booking: Bool,
  tasks: List<Task?>,
  latest_ends: List<Int>,

  // These are only for explaining a failure. The first has why each step was first brought forward.
  // The second has the longest holdup of each step, or of those that set its deadline.
  brought_forward: Map<Size, (Overstay, Clash?)>,
  worst: List<Holdup?>,
}
  claim @tasks.size == @recipe.steps.size
  claim every slot in @tasks {
    if slot is some(task) { task.dish == @dish }
  }

fn Attempt.task(self, index: Size) -> read Task {
  @tasks[index] else panic("a step is placed after those that follow it")
}

fn Attempt.place(edit self, edit board: Board, index: Size) fails Misfit {
  next = @flow.steps[index].next.min_by(later => @task(later).start)
  needed_by: Int = next.map(later => @task(later).start) else board.kitchen.van
  deadline = min(needed_by, @latest_ends[index])
  usual_cook = next.map(later => @task(later).cook)
  found = board.latest_task(@dish, @recipe.steps[index], deadline, usual_cook)

  holdups: List<Holdup?> = [
    clash(board, index, @recipe.steps[index], deadline, found?.start),
    @spoiling(index, needed_by - deadline),
    if next is some(later) { @worst[later] } else { none },
  ]
  worst = copy holdups.filter_map(holdup => holdup).max_by(holdup => holdup.minutes)

  task = found else fail Misfit.no_room(index, worst)
  if @overstay(index, task, board.kitchen.van) is some(overstay) {
    fail Misfit.overstay(overstay, worst)
  }

  if @is_booking { board.book(task) }
  @tasks[index] = task
  @worst[index] = worst
}

// Says what kept a step from ending at its deadline. `start` is none if it found no time at all.
fn clash(board: Board, index: Size, step: Step, deadline: Int, start: Int?) -> Holdup? {
  wanted = deadline - step.minutes
  minutes = wanted - (start else (board.earliest_start(step) - 1))
  if minutes <= 0 { return none }
  Holdup {
    minutes,
    clash: Clash { step: index, start: wanted, obstacles: board.obstacles(step, wanted) },
  }
}

fn Attempt.spoiling(self, index: Size, minutes: Int) -> Holdup? {
  (overstay, cause) = try @brought_forward.get(index)
  if minutes > 0 { Holdup { minutes, clash: cause, spoiling: overstay } } else { none }
}

fn Attempt.overstay(self, index: Size, task: Task, van: Int) -> Overstay? {
  keeps = try task.step.keeps
  (until, user) = @flow.steps[index].end_of_wait(van, later => @task(later).start)
  waits = until - task.end()
  if waits > keeps { Overstay { step: index, user, waits, keeps } } else { none }
}

// A result can't be made any later, so the step that uses it has to come sooner.
fn Attempt.bring_forward(edit self, user: Size, overstay: Overstay, cause: Clash?) {
  @latest_ends[user] = @task(user).end() - (overstay.waits - overstay.keeps)
  if not @brought_forward.has(user) { @brought_forward[user] = (overstay, cause) }
}

fn Attempt.undo(edit self, edit board: Board) {
  for edit slot in @tasks {
    if slot.take() is some(task) and @is_booking { board.release(task) }
  }
}

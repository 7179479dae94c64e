// Fits one dish onto the board, backward from the van, with each step as late as it can go.
import ./board { Board, Kept }
import ./flow { Flow }
import ./misfit { Clash, Holdup, Misfit, Overstay }
import ./plan { Task }
import ./ranking { Ranking }
import ./recipe { Recipe, Step }

// Books the dish and returns its tasks in the order of its steps, or leaves the board as it was.
pub fn fit(edit board: Board, dish: Size, recipe: Recipe, flow: Flow) -> List<Task> fails Misfit {
  proved require flow.is_of(recipe, board.kitchen.preheat)
  claim if succeeds {
    result.size == recipe.steps.size and result.all(task => task.dish == dish)
  }

  if misfit.of_dish_alone(board.kitchen, recipe, flow) is some(reason) { fail reason }

  var failures = Map<List<Size>, Misfit>()
  for ranking in Ranking.all {
    order = ranking.order(recipe, flow)
    if failures.has(order) { continue }
    return fit_in_order(edit board, dish, recipe, flow, order) catch reason {
      failures[order] = reason
      continue
    }
  }

  // The first ranking ignores holding times, so it may spoil food that's easy to keep. The last two
  // go by figures that no recipe states. So this one's failure is the best to show to a reader.
  fail failures[Ranking.keeps_least.order(recipe, flow)]
}

// Whether the dish would fit if none of its steps took anything from the others. If it wouldn't, no
// way of placing them fits around what's booked. This leaves the board as it was.
pub fn fits_but_for_itself(edit board: Board, dish: Size, recipe: Recipe, flow: Flow) -> Bool {
  _ = fit_in_order(
    edit board,
    dish,
    recipe,
    flow,
    Ranking.longest_chain.order(recipe, flow),
    is_booking: false,
  ) catch _ {
    return false
  }

  true
}

fn fit_in_order(
  edit board: Board,
  dish: Size,
  recipe: Recipe,
  flow: Flow,
  order: [Size],
  is_booking: Bool = true,
) -> List<Task> fails Misfit {
  claim if succeeds {
    result.size == recipe.steps.size and result.all(task => task.dish == dish)
  }

  var attempt = Attempt {
    dish,
    recipe,
    flow,
    is_booking,
    order,
    promoted: Set(),
    tasks: List.filled(recipe.steps.size, none),
    latest_ends: List.filled(recipe.steps.size, Int(board.kitchen.van)),
    hurried: Map(),
    brought_forward: Map(),
    worst: List.filled(recipe.steps.size, none),
  }

  // Each round that doesn't settle it promotes a step, which happens to each at most once, or moves
  // one earlier, so at worst that reaches opening time.
  loop {
    {
      for index in copy attempt.order { attempt.place(edit board, index) }
    } catch trouble {
      match trouble {
        Shortage(shortage) => attempt.make_way(shortage)
        Misfit(reason) => {
          if reason is not :overstay(overstay, worst) or overstay.user is not some(user) {
            traced = attempt.traced(edit board, reason)
            attempt.undo(edit board)
            fail traced
          }

          attempt.bring_forward(edit board, user, overstay, worst?.clash)
        }
      }

      attempt.undo(edit board)
      continue
    }

    return attempt.tasks.map(task => task else panic("every step was placed"))
  }
}

// The tools of step `keeper` can't be kept, because others have them at this minute.
data Shortage { keeper: Size, kept: Kept, minute: Int }

// A step has to end by `latest_end`, so that what it uses will keep. `overstay` is the first in the
// chain of holding times that first moved it, and `cause` is what made that result too early.
data Hurry { latest_end: Int, overstay: Overstay, cause: Clash? }

type Attempt {
  dish: Size,
  recipe: read Recipe,
  flow: read Flow,
  is_booking: Bool,
  order: List<Size>,
  promoted: Set<Size>,
  tasks: List<Task?>,
  latest_ends: List<Int>,  // By the van, and by the tools that are kept for each step.
  hurried: Map<Size, Hurry>,

  // These are only for explaining a failure. The first has why each step was first brought forward.
  // The second has the longest holdup of each step, or of those that set its deadline.
  brought_forward: Map<Size, (Overstay?, Clash?)>,
  worst: List<Holdup?>,
}
  claim @tasks.size == @recipe.steps.size
  claim every slot in @tasks {
    if slot is some(task) { task.dish == @dish }
  }

fn Attempt.task(self, index: Size) -> read Task {
  @tasks[index] else panic("a step is placed after those that follow it")
}

fn Attempt.place(edit self, edit board: Board, index: Size, may_spoil: Bool = false)
    fails Misfit | Shortage {
  next = @flow.steps[index].next.min_by(later => @task(later).start)
  needed_by: Int = next.map(later => @task(later).start) else board.kitchen.van
  var deadline = min(needed_by, @latest_ends[index])
  if @hurried.get(index) is some(hurry) { deadline = min(deadline, hurry.latest_end) }
  usual_cook = next.map(later => @task(later).first_cook())
  found = board.latest_task(@dish, @recipe.steps[index], deadline, usual_cook)

  holdups: List<Holdup?> = [
    clash(board, index, @recipe.steps[index], deadline, found?.start),
    @moved_forward(index, needed_by - deadline),
    if next is some(later) { @worst[later] } else { none },
  ]
  worst = copy holdups.filter_map(holdup => holdup).max_by(holdup => holdup.minutes)

  task = found else fail Misfit.no_room(index, worst)
  if not may_spoil and @overstay(index, task, board.kitchen.van) is some(overstay) {
    fail Misfit.overstay(overstay, worst)
  }

  for tools in @flow.steps[index].handovers {
    kept = Kept { dish: @dish, tools, start: task.end(), end: @task(tools.step).start }
    if board.first_shortage(kept) is some(minute) { fail Shortage { keeper: index, kept, minute } }
    if @is_booking { board.keep(kept) }
  }

  if @is_booking { board.book(task) }
  @tasks[index] = task
  @worst[index] = worst
}

// Says what kept a step from ending at its deadline. `start` is none if it found no time at all.
fn clash(board: Board, index: Size, step: Step, deadline: Int, start: Int?) -> Holdup? {
  wanted = deadline - step.minutes
  minutes = wanted - (start else (board.earliest_start(step) - 1))
  if minutes <= 0 { return none }
  Holdup {
    minutes,
    clash: Clash { step: index, start: wanted, obstacles: board.obstacles(step, wanted) },
  }
}

fn Attempt.moved_forward(self, index: Size, minutes: Int) -> Holdup? {
  (overstay, cause) = try @brought_forward.get(index)
  if minutes > 0 { Holdup { minutes, clash: cause, spoiling: overstay } } else { none }
}

fn Attempt.overstay(self, index: Size, task: Task, van: Int) -> Overstay? {
  keeps = try task.step.keeps
  (until, user) = @flow.steps[index].end_of_wait(van, later => @task(later).start)
  waits = until - task.end()
  if waits > keeps { Overstay { step: index, user, waits, keeps } } else { none }
}

// A result can't be made any later, so the step that uses it has to come sooner.
fn Attempt.bring_forward(
  edit self,
  edit board: Board,
  user: Size,
  overstay: Overstay,
  cause: Clash?,
) {
  latest_end = @task(user).end() - (overstay.waits - overstay.keeps)
  first = copy @hurried.get(user)
    else @hurry_behind(edit board, overstay)
    else Hurry { latest_end, overstay, cause }
  @hurried[user] = Hurry { ..first, latest_end }
  if not @brought_forward.has(user) { @brought_forward[user] = (first.overstay, first.cause) }
}

// If food would spoil before the van only because of another holding time, that one has to be
// named, even where something else then cost more minutes.
fn Attempt.traced(edit self, edit board: Board, reason: Misfit) -> Misfit {
  :overstay(overstay, worst) = reason else return reason
  if worst?.spoiling is not none { return reason }
  first = @hurry_behind(edit board, overstay) else return reason
  minutes = overstay.waits - overstay.keeps
  :overstay(overstay, Holdup { minutes, clash: first.cause, spoiling: first.overstay })
}

// If the food waits too long only because its step, or one during its wait, moved earlier for
// another holding time, returns that move. It takes such moves back one after another, and places
// the steps again, so it may undo this round.
fn Attempt.hurry_behind(edit self, edit board: Board, overstay: Overstay) -> Hurry? {
  until: Int = overstay.user.map(user => @task(user).start) else board.kitchen.van
  moved = @hurried.keys().filter(index => {
    index == overstay.step or (@tasks[index] is some(task) and task.start < until)
  })

  if moved.is_empty() { return none }
  @undo(edit board)
  var trial = copy self
  for index in moved {
    hurry = trial.hurried.swap_remove(index)
    if trial.would_keep(edit board, overstay.step) { return hurry }
  }

  none
}

// Whether this step's food keeps, whatever becomes of the others'. It leaves the board as it was.
fn Attempt.would_keep(edit self, edit board: Board, step: Size) -> Bool {
  var keeps = false
  for index in copy @order {
    @place(edit board, index, may_spoil: index != step) catch _ { break }
    keeps = index == step
    if keeps { break }
  }

  @undo(edit board)
  keeps
}

// The step that keeps the tools can't end any later, so the one that they're kept for has to come
// sooner. But if a step beside the keeper has them, it's first tried with the keeper ahead of that.
fn Attempt.make_way(edit self, shortage: Shortage) {
  Shortage { keeper, kept, minute } = shortage
  own_rivals = @tasks.filter_map(slot => {
    task = try slot
    has_them = @is_booking and task.runs_at(minute) and task.step.count_of(kept.tools.kind) > 0
    if has_them { task.step.stage } else { none }
  })

  if own_rivals.has(@recipe.steps[keeper].stage) and not @promoted.has(keeper) {
    @promote(keeper)
    return
  }

  // It needs the tools too, so it has to end before other dishes take them. With its own dish's
  // steps it only has to start by then, since they may move.
  user = kept.tools.step
  @latest_ends[user] = minute + if own_rivals.is_empty() { 0 } else { @recipe.steps[user].minutes }
  if not @brought_forward.has(user) {
    @brought_forward[user] = (none, Clash { step: user, start: kept.end, obstacles: [:kept(kept)] })
  }
}

// Has the step placed as soon as all that follow it are.
fn Attempt.promote(edit self, step: Size) {
  var ahead = Set.of([step])
  for index in step..@flow.steps.size {
    if ahead.has(index) { ahead.extend(@flow.steps[index].next) }
  }

  @order.sort_by(index => not ahead.has(index))
  @promoted.add(step)
}

fn Attempt.undo(edit self, edit board: Board) {
  board.release_kept(@dish)
  for edit slot in @tasks {
    if slot.take() is some(task) and @is_booking { board.release(task) }
  }
}

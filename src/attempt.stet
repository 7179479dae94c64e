// Places one dish's steps on the board in a given order, each as late as it can go. Steps are named
// by their index.
import ./board { Board, Kept }
import ./equipment { count_of }
import ./flow { Flow }
import ./misfit { Overstay }
import ./plan { Task }
import ./recipe { Recipe }

// What stays the same from one round of placing to the next, and what the rounds have changed.
pub type Attempt {
  pub readonly dish: Size,
  pub readonly recipe: read Recipe,
  flow: read Flow,

  // If this is false, no step is booked, so each finds the board as the other dishes left it.
  steps_compete: Bool,
  order: List<Size>,
  promoted: Set<Size>,
  moves: List<List<Move>>,  // Each step's moves so far. The last of them is the earliest.
}

// A step was made to end by `latest_end`.
pub data Move { latest_end: Int, purpose: Purpose }

pub type Purpose = holding_time | kept_tools

pub fn Attempt.new(
  dish: Size,
  recipe: read Recipe,
  flow: read Flow,
  take order: List<Size>,
  steps_compete: Bool = true,
) -> Attempt {
  moves = recipe.steps.map(_ => List<Move>())
  Attempt { dish, recipe, flow, steps_compete, order, promoted: Set(), moves }
}

pub fn Attempt.move_earlier(edit self, step: Size, move: Move) { @moves[step].push(move) }

pub fn Attempt.take_back(edit self, step: Size, purpose: Purpose) {
  @moves[step].retain(move => move.purpose != purpose)
}

// Has the step placed as soon as all that follow it are.
pub fn Attempt.promote(edit self, step: Size) {
  var ahead = Set.of([step])
  for index in step..@flow.steps.size {
    if ahead.has(index) { ahead.extend(@flow.steps[index].next) }
  }

  @order.sort_by(index => not ahead.has(index))
  @promoted.add(step)
}

// One pass through the attempt's steps, and the tasks that it has given them so far.
pub type Round { pub readonly attempt: read Attempt, pub readonly tasks: List<Task?> }
  claim @tasks.size == @attempt.recipe.steps.size
  claim every slot in @tasks {
    if slot is some(task) { task.dish == @attempt.dish }
  }

// What stops a round.
pub type Setback = no_room(step: Size) | overstay(Overstay) | shortage(Shortage)

// The tools of step `keeper` can't be kept, because others have them at this minute.
pub data Shortage { keeper: Size, kept: Kept, minute: Int }

// Where a step's time was looked for, and the start that was found, if any was.
pub data Search {
  step: Size,
  next: Size?,     // Of the steps that follow it, the one that starts first.
  needed_by: Int,  // When that starts, or else when the van leaves.
  deadline: Int,   // The same, unless the step has been moved earlier.
  start: Int?,
}

pub fn Round.new(attempt: read Attempt) -> Round {
  Round { attempt, tasks: List.filled(attempt.recipe.steps.size, none) }
}

// Books every step, or those before the first setback. `watch` sees each search, with the board as
// the search found it.
pub fn Round.place_all(edit self, edit board: Board, watch: fn(Search, Board)) -> Setback? {
  for index in @attempt.order {
    (search, found) = @search(board, index)
    watch(search, board)
    task = take found else return :no_room(index)
    if @overstay(index, task, board.kitchen.van) is some(overstay) { return :overstay(overstay) }
    if @book(edit board, index, task) is some(shortage) { return :shortage(shortage) }
  }

  none
}

// Whether the step can be placed so that its food keeps, whatever becomes of the other steps' food.
// This books steps to find out, and releases them again.
pub fn Attempt.would_keep(self, edit board: Board, step: Size) -> Bool {
  var round = Round(self), keeps = false
  for index in @order {
    task = round.search(board, index).1 else break
    if index == step and round.overstay(index, task, board.kitchen.van) is not none { break }
    if round.book(edit board, index, task) is not none { break }
    keeps = index == step
    if keeps { break }
  }

  round.release(edit board)
  keeps
}

pub fn Round.task(self, index: Size) -> read Task {
  @tasks[index] else panic("a step is placed after those that follow it")
}

fn Round.search(self, board: Board, index: Size) -> (Search, Task?) {
  claim if result.1 is some(task) { task.dish == @attempt.dish }

  next = @attempt.flow.steps[index].next.min_by(later => @task(later).start)
  needed_by: Int = next.map(later => @task(later).start) else board.kitchen.van
  deadline = min(needed_by, @attempt.moves[index].last()?.latest_end else needed_by)
  usual_cook = next.map(later => @task(later).first_cook())
  found = board.latest_task(@attempt.dish, @attempt.recipe.steps[index], deadline, usual_cook)
  (Search { step: index, next, needed_by, deadline, start: found?.start }, found)
}

fn Round.overstay(self, index: Size, task: Task, van: Int) -> Overstay? {
  keeps = try task.step.keeps
  (until, user) = @attempt.flow.steps[index].end_of_wait(van, later => @task(later).start)
  waits = until - task.end()
  if waits > keeps { Overstay { step: index, user, waits, keeps } } else { none }
}

// Books the tools that the dish keeps after the step, and then the step, unless they're short.
fn Round.book(edit self, edit board: Board, index: Size, take task: Task) -> Shortage? {
  proved require task.dish == @attempt.dish

  for tools in @attempt.flow.steps[index].kept_tools {
    kept = Kept { dish: task.dish, tools, start: task.end(), end: @task(tools.step).start }
    if board.first_shortage(kept) is some(minute) {
      return Shortage { keeper: index, kept, minute }
    }

    if @attempt.steps_compete { board.keep(kept) }
  }

  if @attempt.steps_compete { board.book(task) }
  @tasks[index] = task
  none
}

// Takes all that the round booked off the board. The round still says where its steps were.
pub fn Round.release(self, edit board: Board) {
  if not @attempt.steps_compete { return }
  board.release_kept(@attempt.dish)
  for slot in @tasks {
    if slot is some(task) { board.release(task) }
  }
}

// A result can't be made any later, so the step that uses it has to come sooner.
pub fn Round.move_for_overstay(self, user: Size, overstay: Overstay) -> Move {
  Move { latest_end: @task(user).end() - overstay.excess(), purpose: :holding_time }
}

// The step that keeps the tools can't end any later, so the one that they're kept for has to come
// sooner. It needs the tools too, so it has to end before other dishes take them. With its own
// dish's steps it only has to start by then, since they may move.
pub fn Round.move_for_shortage(self, shortage: Shortage) -> Move {
  user = @attempt.recipe.steps[shortage.kept.tools.step]
  overlap = if @rival_stages(shortage).is_empty() { 0 } else { user.minutes }
  Move { latest_end: shortage.minute + overlap, purpose: :kept_tools }
}

// If a step beside the keeper has the tools, a move would only take them both along. So the keeper
// is first tried ahead of that step, once.
pub fn Round.should_promote(self, shortage: Shortage) -> Bool {
  not @attempt.promoted.has(shortage.keeper)
    and @rival_stages(shortage).has(@attempt.recipe.steps[shortage.keeper].stage)
}

// The stages of the dish's own steps that have the tools when they're short.
fn Round.rival_stages(self, shortage: Shortage) -> List<Int> {
  if not @attempt.steps_compete { return [] }
  @tasks.filter_map(slot => {
    task = try slot
    has_them =
      task.runs_at(shortage.minute) and count_of(task.step.tools, shortage.kept.tools.kind) > 0
    if has_them { task.step.stage } else { none }
  })
}

// Follows an attempt to fit a dish, so as to say what cost it most time if it fails. Nothing here
// decides where a step goes. Steps are named by their index.
import ./attempt { Attempt, Round, Search }
import ./board { Board, Kept }
import ./misfit { Cause, Clash, Holdup, Overstay }
import ./recipe { Recipe, Step }

pub type Blame {
  recipe: read Recipe,

  // Why each step was first moved for a holding time, and why for kept tools, in the order that
  // those moves were made.
  moved: List<Moved>,

  // The longest holdup of each step when it was last placed, or of those that set its deadline.
  worst: List<Holdup?>,
}

data Moved { step: Size, cause: Cause }

fn Moved.is_for_holding_time(self) -> Bool { @cause.spoiling is not none }

pub fn Blame.new(recipe: read Recipe) -> Blame {
  Blame { recipe, moved: [], worst: List.filled(recipe.steps.size, none) }
}

pub fn Blame.worst_holdup(self, step: Size) -> Holdup? { @worst[step] }

pub fn Blame.note_search(edit self, search: Search, board: Board) {
  var holdups: List<Holdup?> = [
    holdup_by_clash(search, @recipe.steps[search.step], board),
    @holdup_by_move(search),
    if search.next is some(later) { @worst[later] } else { none },
  ]
  longest = holdups.find_max_by(holdup => holdup?.minutes else 0) else panic("there are three")
  @worst[search.step] = holdups[longest].take()
}

// Says what kept the step from ending at its deadline.
fn holdup_by_clash(search: Search, step: Step, board: Board) -> Holdup? {
  wanted = search.deadline - step.minutes
  minutes = wanted - (search.start else (board.earliest_start(step) - 1))
  if minutes <= 0 { return none }
  clash = Clash { step: search.step, start: wanted, obstacles: board.obstacles(step, wanted) }
  Holdup { minutes, cause: Cause { clash } }
}

// Says why the deadline was sooner than the step was needed, by the first move that it was given.
fn Blame.holdup_by_move(self, search: Search) -> Holdup? {
  minutes = search.needed_by - search.deadline
  if minutes <= 0 { return none }
  Holdup { minutes, cause: (try @moved.first_where(moved => moved.step == search.step)).cause }
}

// The step that these tools are kept for is being moved.
pub fn Blame.note_shortage(edit self, kept: Kept) {
  step = kept.tools.step
  if @moved.any(moved => moved.step == step and not moved.is_for_holding_time()) { return }
  clash = Clash { step, start: kept.end, obstacles: [:kept(kept)] }
  @moved.push(Moved { step, cause: Cause { clash } })
}

// Step `user` is being moved, because of the overstay that stopped this round.
pub fn Blame.note_overstay(
  edit self,
  edit board: Board,
  round: Round,
  user: Size,
  overstay: Overstay,
) {
  if @moved.any(moved => moved.step == user and moved.is_for_holding_time()) { return }
  cause = @retrace(edit board, round, overstay)
    else Cause { clash: @worst[overstay.step]?.cause.clash, spoiling: overstay }
  @moved.push(Moved { step: user, cause })
}

// If food would spoil before the van only because of another holding time, that one has to be
// named, even where something else then cost more minutes.
pub fn Blame.retrace_from_van(
  self,
  edit board: Board,
  round: Round,
  overstay: Overstay,
) -> Holdup? {
  worst = @worst[overstay.step]
  if worst?.cause.spoiling is not none { return worst }
  cause = @retrace(edit board, round, overstay) else return worst
  Holdup { minutes: overstay.excess(), cause }
}

// If the food waits too long only because its step, or one during its wait, was moved for another
// holding time, returns that move's cause. It takes such moves back one after another, in a copy of
// the attempt, and places the steps again. So the round has to have been released from the board,
// which this leaves as it was.
fn Blame.retrace(self, edit board: Board, round: Round, overstay: Overstay) -> Cause? {
  until: Int = overstay.user.map(user => round.task(user).start) else board.kitchen.van
  suspects = @moved.filter(moved => {
    is_in_wait = round.tasks[moved.step] is some(task) and task.start < until
    moved.is_for_holding_time() and (moved.step == overstay.step or is_in_wait)
  })

  if suspects.is_empty() { return none }
  var trial: Attempt = copy round.attempt
  for moved in suspects {
    trial.take_back(moved.step, :holding_time)
    if trial.would_keep(edit board, overstay.step) { return moved.cause }
  }

  none
}

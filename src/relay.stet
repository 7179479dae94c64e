// Passes a step from cook to cook, where no one of them can do all of it.
part of board

// Whether the step can be finished if this cook does this stretch. They keep it for as long as
// they're there for the next one.
spec fn Board.can_go_on(self, step: Step, start: Int, stretch: Int, cook: Int) -> Bool {
  decreases step.work.size - stretch

  (some(worker), some(span)) = (@cooks.get(cook), step.work.get(stretch)) else return false
  if not worker.has_time_in(span, start) { return false }
  next = step.work.get(stretch + 1) else return true
  if worker.stays_for(next, start) { return @can_go_on(step, start, stretch + 1, cook) }
  any other in 0..@cooks.size { @can_go_on(step, start, stretch + 1, other) }
}

spec fn Board.can_begin(self, step: Step, start: Int) -> Bool {
  any cook in 0..@cooks.size { @can_go_on(step, start, 0, cook) }
}

// Returns a cook for each stretch, by the way with fewest hand-overs. Ties go to the cook who's
// listed first, stretch by stretch.
fn Board.relay(self, step: Step, start: Time) -> List<Size>? {
  proved require step.work.size > 0
  claim (result is not none) == @can_begin(step, start)

  var cooks = try @best_takers(step, start)
  for stretch in 1..step.work.size {
    if @cooks[cooks[stretch - 1]].is_there_for(step.work[stretch], start) {
      cooks[stretch] = cooks[stretch - 1]
    }
  }

  cooks
}

// For each stretch, the first of the cooks who'd leave fewest hand-overs if they took the step
// there.
fn Board.best_takers(self, step: Step, start: Time) -> List<Size>? {
  proved require step.work.size > 0
  claim (result is not none) == @can_begin(step, start)

  var takers = List.filled(step.work.size, Size(0)), fewest = 0

  // The hand-overs that follow if each cook does this stretch, or none if it can't be finished so.
  var to_come: List<Int?> = List.filled(@cooks.size, some(0))
  for stretch, span in reverse step.work {
    invariant every cook, count in to_come {
      (count is not none) == (stretch == step.work.size or @can_go_on(step, start, stretch, cook))
    }

    invariant stretch == step.work.size
      or any cook in 0..@cooks.size { @can_go_on(step, start, stretch, cook) }

    for number, worker in @cooks {
      if not worker.can_do(span, start) {
        to_come[number] = none
      } else if step.work.get(stretch + 1) is some(next) and not worker.is_there_for(next, start) {
        to_come[number] = fewest + 1
      }
    }

    proof every_stretch_has_a_cook(self, step, start, stretch)
    fewest = try to_come.filter_map(count => count).min()
    takers[stretch] = to_come.find(fewest) else panic("the least is one of them")
  }

  takers
}

// So the search can stop at the first stretch that nobody can go on from.
proof fn every_stretch_has_a_cook(board: Board, step: Step, start: Int, stretch: Int) {
  require 0 <= stretch < step.work.size
  claim if board.can_begin(step, start) {
    any cook in 0..board.cooks.size { board.can_go_on(step, start, stretch, cook) }
  }

  if stretch > 0 { every_stretch_has_a_cook(board, step, start, stretch - 1) }
}

// A cook who stays for all of a step can't hand it over.
proof fn stayers_finish(board: Board, step: Step, start: Int, stretch: Int) {
  require 0 <= stretch < step.work.size
  claim every cook, worker in board.cooks {
    if board.can_go_on(step, start, 0, cook)
        and every span in step.work { worker.stays_for(span, start) } {
      board.can_go_on(step, start, stretch, cook)
        and every done in 0..=stretch { worker.has_time_in(step.work[done], start) }
    }
  }

  if stretch > 0 { stayers_finish(board, step, start, stretch - 1) }
}

// Passes a step from cook to cook, where no one of them can do all of it.
part of board

// Whether the step can be finished if this cook does this stretch. They keep it for as long as
// they're there for the next one.
spec fn Board.can_go_on(self, step: Step, start: Int, stretch: Int, cook: Int) -> Bool {
  decreases step.work.size - stretch

  (some(worker), some(span)) = (@cooks.get(cook), step.work.get(stretch)) else return false
  if not worker.has_time_in(span, start) { return false }
  next = step.work.get(stretch + 1) else return true
  if worker.stays_for(next, start) { return @can_go_on(step, start, stretch + 1, cook) }
  any other in 0..@cooks.size { @can_go_on(step, start, stretch + 1, other) }
}

// Returns a cook for each stretch, by the way with fewest hand-overs. Ties go to the cook who's
// listed first, stretch by stretch.
fn Board.relay(self, step: Step, start: Time) -> List<Size>? {
  var cooks = try @best_takers(step, start)
  for stretch in 1..step.work.size {
    if @cooks[cooks[stretch - 1]].is_there_for(step.work[stretch], start) {
      cooks[stretch] = cooks[stretch - 1]
    }
  }

  cooks
}

// For each stretch, the first of the cooks who'd leave fewest hand-overs if they took the step
// there.
fn Board.best_takers(self, step: Step, start: Time) -> List<Size>? {
  var takers = List.filled(step.work.size, Size(0)), fewest = 0

  // The hand-overs that follow if each cook does this stretch, or none if it can't be finished so.
  var to_come: List<Int?> = List.filled(@cooks.size, some(0))
  for stretch, span in reverse step.work {
    for number, worker in @cooks {
      if not worker.can_do(span, start) {
        to_come[number] = none
      } else if step.work.get(stretch + 1) is some(next) and not worker.is_there_for(next, start) {
        to_come[number] = fewest + 1
      }
    }

    fewest = try to_come.filter_map(count => count).min()
    takers[stretch] = to_come.find(fewest) else panic("the least is one of them")
  }

  takers
}

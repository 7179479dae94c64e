// Who and what is taken in each minute of the day, while a plan is being made.
part relay

import ./cooks { Cook }
import ./equipment { Temperature, Tools, count_of }
import ./flow { KeptTools }
import ./kitchen { Kitchen }
import ./minutes { Time }
import ./plan { Task }
import ./recipe { Step }
import ./timing { Span }

// `dishes` counts the racks in use. `bookings` also counts the dishes that it's heating up for, and
// `heat` means nothing while that's 0.
data OvenMinute { dishes: Int = 0, bookings: Int = 0, heat: Int = 0 }

data Worker { cook: Cook, tasks_at: List<Int>, minutes_worked: Int = 0 }

// Tools that a dish keeps from `start`, when one of its steps ends, until another begins at `end`.
pub data Kept { dish: Size, tools: KeptTools, start: Time, end: Time }

pub type Board {
  pub readonly kitchen: Kitchen,
  pub readonly kept: List<Kept> = [],
  cooks: List<Worker>,
  free_tools: Map<Text, List<Int>>,
  ovens: List<List<OvenMinute>> = [],  // Only those that have been used.
}

pub fn Board.new(kitchen: Kitchen) -> Board {
  Board {
    kitchen,
    cooks: kitchen.cooks.map(cook => Worker { cook, tasks_at: List.filled(kitchen.van, 0) }),
    free_tools: Map.of(
      kitchen.tools,
      tools => (tools.kind, List.filled(kitchen.van, Int(tools.count))),
    ),
  }
}

// A step that needs the oven has to leave it time to heat up.
pub fn Board.earliest_start(self, step: Step) -> Int {
  @kitchen.opens + if step.oven is none { 0 } else { @kitchen.preheat }
}

spec fn Worker.stays_for(self, span: Span, start: Int) -> Bool {
  any shift in @cook.shifts {
    shift.from <= start + span.start and start + span.end <= shift.until
  }
}

spec fn Worker.has_time_in(self, span: Span, start: Int) -> Bool {
  @stays_for(span, start)
    and every minute in start + span.start..start + span.end { @tasks_at.get(minute) == 0 }
}

spec fn Worker.has_time_for(self, step: Step, start: Int) -> Bool {
  every span in step.work { @has_time_in(span, start) }
}

spec fn Board.has_tools_for(self, kind: Str, step: Step, start: Int) -> Bool {
  @free_tools.get(kind) is some(free) and every minute in start..start + step.minutes {
    free.get(minute) is some(count)
      and count >= step.tools.sum(needed => if needed.kind == kind { needed.count } else { 0 })
  }
}

spec fn Board.can_bake_in(
  self,
  oven: [OvenMinute],
  step: Step,
  temperature: Temperature,
  start: Int,
) -> Bool {
  every minute in start - @kitchen.preheat..start + step.minutes {
    needed = if step.turn is some(turn) and minute >= start + turn.minute {
      turn.temperature
    } else {
      temperature
    }

    oven.get(minute) is some(state)
      and (state.bookings <= 0 or state.heat == needed.tenths_of_fahrenheit())
      and (minute < start or state.dishes < @kitchen.racks)
  }
}

spec fn Board.has_oven_for(self, step: Step, temperature: Temperature, start: Int) -> Bool {
  @ovens.size < @kitchen.ovens
    or any oven in @ovens { @can_bake_in(oven, step, temperature, start) }
}

spec fn Board.has_cooks_for(self, step: Step, start: Int) -> Bool {
  (any cook in @cooks { cook.has_time_for(step, start) }) or @can_begin(step, start)
}

// Whether the board shows cooks, enough of each tool and some oven free for the step at this time.
pub spec fn Board.has_room(self, step: Step, start: Int) -> Bool {
  @has_cooks_for(step, start)
    and (every needed in step.tools { @has_tools_for(needed.kind, step, start) })
    and if step.oven is some(temperature) { @has_oven_for(step, temperature, start) } else { true }
}

// Finds the latest time at which the step has cooks and all that it needs, and ends by `deadline`.
pub fn Board.latest_task(self, dish: Size, step: Step, deadline: Int, usual_cook: Size?) -> Task? {
  require deadline <= @kitchen.van
  claim if result is some(task) {
    @earliest_start(step) <= task.start <= deadline - step.minutes and @has_room(step, task.start)
  }

  // If there's room, it's found, and no later time has any.
  claim every start in @earliest_start(step)..=deadline - step.minutes {
    if @has_room(step, start) { result is some(task) and start <= task.start }
  }

  for start in reverse @earliest_start(step)..deadline - step.minutes + 1 {
    cooks = @free_cooks(step, start, usual_cook) else continue
    if not step.tools.all(needed => @has_free(needed.kind, step, start)) { continue }
    var oven: Size? = none
    if step.oven is some(temperature) {
      oven = @free_oven(step, temperature, start)
      if oven is none { continue }
    }

    return Task { dish, step, start, cooks, oven }
  }

  none
}

// Returns the first minute in which too few of the tools are free to be kept.
pub fn Board.first_shortage(self, kept: Kept) -> Int? {
  free = @free_tools.get(kept.tools.kind) else panic("a dish only keeps the kitchen's tools")
  kept.start + (try free[kept.start..kept.end].find_where(count => count < kept.tools.count))
}

// The last is for tools that can't be kept until the step starts.
pub type Obstacle = cooks | oven | tool(Tools) | kept(Kept)

// Returns all that the step itself would lack if it started at this time.
pub fn Board.obstacles(self, step: Step, start: Time) -> List<Obstacle> {
  claim (result.size == 0) == @has_room(step, start)

  var found = List<Obstacle>()
  if step.oven is some(temperature) and @free_oven(step, temperature, start) is none {
    found.push(:oven)
  }

  for needed in step.tools {
    if not @has_free(needed.kind, step, start) { found.push_unique(:tool(needed)) }
  }

  if @free_cooks(step, start, none) is none { found.push(:cooks) }
  found
}

// Returns a cook for each stretch of the step's work.
fn Board.free_cooks(self, step: Step, start: Time, usual: Size?) -> List<Size>? {
  claim (result is not none) == @has_cooks_for(step, start)

  if @free_cook(step, start, usual) is some(cook) { return List.filled(step.work.size, cook) }

  // It takes a wait to hand a step over in, and a cook who leaves.
  if step.work.size == 1
      or @cooks.all(worker => worker.cook.is_there(start, start + step.minutes)) {
    proof if step.work.size > 0 { stayers_finish(self, step, start, step.work.size - 1) }
    return none
  }

  @relay(step, start)
}

// A dish stays with its usual cook if they're free, and otherwise goes to whoever has least to do.
fn Board.free_cook(self, step: Step, start: Time, usual: Size?) -> Size? {
  claim (result is not none) == any cook in @cooks { cook.has_time_for(step, start) }

  if usual is some(number) and @cooks[number].is_free(step, start) { return number }
  var best: Size? = none
  for number, cook in @cooks {
    if best is some(other) and @cooks[other].minutes_worked <= cook.minutes_worked { continue }
    if cook.is_free(step, start) { best = number }
  }

  best
}

fn Worker.is_free(self, step: Step, start: Time) -> Bool {
  claim result == @has_time_for(step, start)

  step.work.all(span => @can_do(span, start))
}

fn Worker.can_do(self, span: Span, start: Time) -> Bool {
  claim result == @has_time_in(span, start)

  @is_there_for(span, start)
    and @tasks_at[start + span.start..start + span.end].all(tasks => tasks == 0)
}

fn Worker.is_there_for(self, span: Span, start: Time) -> Bool {
  claim result == @stays_for(span, start)

  @cook.is_there(start + span.start, start + span.end)
}

fn Board.has_free(self, kind: Str, step: Step, start: Time) -> Bool {
  claim result == @has_tools_for(kind, step, start)

  free = @free_tools.get(kind) else return false
  needed = count_of(step.tools, kind)
  free[start..start + step.minutes].all(count => count >= needed)
}

fn OvenMinute.allows(self, heat: Int) -> Bool { @bookings <= 0 or @heat == heat }

// Prefers the oven that's already at the step's temperature for longest, to leave others free to
// differ.
fn Board.free_oven(self, step: Step, temperature: Temperature, start: Time) -> Size? {
  claim (result is not none) == @has_oven_for(step, temperature, start)

  first_heat = temperature.tenths_of_fahrenheit()
  last_heat = (step.turn?.temperature else temperature).tenths_of_fahrenheit()
  turned = @kitchen.preheat + step.first_heat_minutes()
  var best: Size? = none, most_shared = -1
  for number, oven in @ovens {
    invariant if best is none {
      most_shared == -1
        and every tried in 0..number { not @can_bake_in(@ovens[tried], step, temperature, start) }
    }

    booked = oven[start - @kitchen.preheat..start + step.minutes]
    if not booked[..turned].all(minute => minute.allows(first_heat)) { continue }
    if not booked[turned..].all(minute => minute.allows(last_heat)) { continue }
    if booked[@kitchen.preheat..].any(minute => minute.dishes >= @kitchen.racks) { continue }
    shared_minutes = booked.count(minute => minute.bookings > 0)
    if shared_minutes > most_shared {
      best = number
      most_shared = shared_minutes
    }
  }

  if best is none and @ovens.size < @kitchen.ovens { @ovens.size } else { best }
}

pub fn Board.book(edit self, task: Task) { @count(task, 1) }

// The task has to be one that was booked.
pub fn Board.release(edit self, task: Task) { @count(task, -1) }

pub fn Board.keep(edit self, kept: Kept) {
  @count_tools(kept.tools.kind, kept.start, kept.end, kept.tools.count)
  @kept.push(kept)
}

// The dish has to be the one that's being fitted, so that what it keeps was booked last.
pub fn Board.release_kept(edit self, dish: Size) {
  while @kept.last()?.dish == dish {
    kept = @kept.remove(@kept.size - 1)
    @count_tools(kept.tools.kind, kept.start, kept.end, -kept.tools.count)
  }
}

fn Board.count_tools(edit self, kind: Str, start: Int, end: Int, taken: Int) {
  edit free = @free_tools.get(kind) else panic("a dish only has the kitchen's tools")
  for minute in start..end { free[minute] -= taken }
}

fn Board.count(edit self, task: Task, change: Int) {
  for stretch, span in task.step.work {
    edit cook = @cooks[task.cooks[stretch]]
    for minute in span.start..span.end { cook.tasks_at[task.start + minute] += change }
    cook.minutes_worked += change * (span.end - span.start)
  }

  for needed in task.step.tools {
    @count_tools(needed.kind, task.start, task.end(), change * needed.count)
  }

  number = task.oven else return
  if number == @ovens.size { @ovens.push(List.filled(@kitchen.van, OvenMinute {})) }
  for minute in task.start - @kitchen.preheat..task.end() {
    edit oven = @ovens[number][minute]
    oven.bookings += change
    oven.heat = task.heat_at(minute) else panic("only a step that bakes is given an oven")
    if minute >= task.start { oven.dishes += change }
  }
}

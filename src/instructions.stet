// What each cook does, and when. There's an instruction for each stretch of hands-on work.
import ./minutes { Time, span_text, time_text }
import ./plan { Plan, Task }

// Setting an oven takes no time, so it ends when it starts.
pub data Instruction { cook: Size, start: Time, end: Time, heading: Text, details: List<Text> = [] }

// They're in order of time.
pub fn of(plan: Plan) -> List<Instruction> {
  var all = plan.tasks.flat_map(task => for_task(plan, task))
  all.append(oven_settings(plan, all))
  all.sort_by(instruction => (instruction.start, instruction.end))
  all
}

fn for_task(plan: Plan, task: Task) -> List<Instruction> {
  name = "{plan.recipes[task.dish].title}, step {task.step.number}"
  var found = List<Instruction>()
  for index, span in task.step.work {
    end = task.start + span.end
    var heading = name, details = List<Text>()
    if index == 0 {
      if task.oven is some(oven) { heading.add(", in oven {oven + 1}") }
      details.push(task.step.wording)
    } else {
      heading = "Back to {name} (see {time_text(task.start)})"
      if end == task.end() { details.push(finishing(task)) }
    }

    if task.step.work.get(index + 1) is some(next) {
      details.push("(Waiting. Come back at {time_text(task.start + next.start)}.)")
    } else if end < task.end() {
      details.push("(Waiting. It's done at {time_text(task.end())}.)")
    }

    found.push(Instruction {
      cook: task.cook,
      start: task.start + span.start,
      end,
      heading,
      details,
    })
  }

  found
}

fn finishing(task: Task) -> Text {
  var held = task.step.tools.map(tools => "the {tools.name}")
  if task.oven is some(oven) { held.push("oven {oven + 1}") }
  held.dedup()
  if held.is_empty() { "Finish it." } else { "Finish it, and clear {held.join(" and ")}." }
}

// An oven is set before its first dish, and again whenever the next dish needs another temperature.
fn oven_settings(plan: Plan, work: [Instruction]) -> List<Instruction> {
  var settings = List<Instruction>(), heats = Map<Size, Int>(), empty_from = Map<Size, Int>()
  for task in plan.tasks.sorted_by(task => task.start) {
    (some(oven), some(temperature)) = (task.oven, task.step.oven) else continue
    since = empty_from.get(oven) else plan.kitchen.opens
    if heats.get(oven) != temperature.tenths_of_fahrenheit() {
      (cook, time) = free_moment(plan, work, task, since)
      heading = "Set oven {oven + 1} to {temperature}"
      settings.push(Instruction { cook, start: time, end: time, heading })
    }

    heats[oven] = temperature.tenths_of_fahrenheit()
    empty_from[oven] = max(since, task.end())
  }

  settings
}

// Returns the last moment to set the oven for `task` at which a cook isn't in the middle of
// something, and that cook. It's no earlier than `since`, when the oven is first empty.
fn free_moment(plan: Plan, work: [Instruction], task: Task, since: Int) -> (Size, Time) {
  for time in reverse since..task.start - plan.kitchen.preheat + 1 {
    busy = Set.of(work.filter(doing => doing.start < time < doing.end).map(doing => doing.cook))
    if not busy.has(task.cook) { return (task.cook, time) }
    for cook in 0..plan.kitchen.cooks.size {
      if not busy.has(cook) { return (cook, time) }
    }
  }

  panic("a cook is free when the kitchen opens, and just after emptying an oven")
}

pub fn Instruction.when(self) -> Text {
  if @start == @end { time_text(@start) } else { span_text(@start, @end) }
}

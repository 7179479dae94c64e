// What the cooks' instructions have to say, stated for the prover. None of this runs.
import ./cooks { Cook }
import ./equipment { Temperature }
import ./instructions { Instruction, OvenSetting }
import ./kitchen { Kitchen }
import ./minutes { Time, time_text }
import ./plan { Plan, Task }
import ./rules { heat_needed, is_same_heat }

// What a cook is told who leaves a step to wait.
fn come_back_line(time: Time) -> Text { "(Waiting. Come back at {time_text(time)}.)" }

fn done_line(time: Time) -> Text { "(Waiting. It's done at {time_text(time)}.)" }

fn takes_over_at(time: Time) -> Text { " takes over at {time_text(time)}.)" }

spec fn is_hand_over_line(line: Text?, taker: Cook, time: Time) -> Bool {
  line is some(text)
    and text.bytes == "(Waiting. ".bytes + taker.name.bytes + takes_over_at(time).bytes
}

fn go_on_line(wait: Size) -> Text { "(Go on after wait {wait}.)" }

// The instruction gives one of the task's stretches of work to its cook, with just the lines that
// are due.
pub spec fn is_visit(plan: Plan, todo: Instruction, task: Task, stretch: Int) -> Bool {
  // So it has the two lines that an oven depends on.
  claim if result and turn_time(task) is some(time) and todo.start <= time <= todo.end {
    any place in 0..todo.details.size { is_turn_line(todo.details.get(place), task) }
  }

  claim if result
      and todo.end == task.start + task.step.minutes
      and is_still_needed(plan.kitchen, plan.tasks, task) {
    is_leave_line(todo.details.last(), task)
  }

  span = task.step.work.get(stretch) else return false
  due = lines_due(plan, task, stretch)
  todo.cook == task.cooks[stretch]
    and todo.start == task.start + span.start
    and todo.end == task.start + span.end
    and todo.details.size == due.size
    and every place, kind in due {
      is_line(todo.details.get(place), kind, plan.kitchen, task, stretch)
    }
}

spec type LineKind = wording | go_on | turn | waiting | finish | leave_on

spec fn only_if(is_due: Bool, kind: LineKind) -> [LineKind] {
  if is_due { [kind] } else { [] }
}

// The lines under a stretch's heading, in their order.
spec fn lines_due(plan: Plan, task: Task, stretch: Int) -> [LineKind] {
  span = task.step.work.get(stretch) else return []
  is_taken_over = stretch > 0 and task.cooks[stretch - 1] != task.cooks[stretch]
  has_turn = task.step.turn is some(turn) and span.start <= turn.minute <= span.end
  ends_step = span.end == task.step.minutes
  only_if(stretch == 0 or is_taken_over, :wording)
    + only_if(is_taken_over, :go_on)
    + only_if(has_turn, :turn)
    + only_if(not ends_step, :waiting)
    + only_if(ends_step and stretch > 0, :finish)
    + only_if(ends_step and is_still_needed(plan.kitchen, plan.tasks, task), :leave_on)
}

spec fn is_line(line: Text?, kind: LineKind, kitchen: Kitchen, task: Task, stretch: Int) -> Bool {
  match kind {
    :wording => line == task.step.wording
    :go_on => Size.of(stretch) is some(wait) and line == go_on_line(wait)
    :turn => is_turn_line(line, task)
    :waiting => is_waiting_line(line, kitchen, task, stretch)
    :finish => true  // Which tools it says to clear is only tested.
    :leave_on => is_leave_line(line, task)
  }
}

// When the task comes out of its oven, another stays in it or goes in less than a preheat later.
pub spec fn is_still_needed(kitchen: Kitchen, tasks: [Task], task: Task) -> Bool {
  out = task.start + task.step.minutes
  task.oven is not none and any other in tasks {
    other.oven == task.oven
      and (other.start < out < other.start + other.step.minutes
        or out <= other.start < out + kitchen.preheat)
  }
}

fn leave_line(oven: Size) -> Text { "(Leave oven {oven + 1} on.)" }

spec fn is_leave_line(line: Text?, task: Task) -> Bool {
  task.oven is some(oven) and line == leave_line(oven)
}

// The cook who takes the dish out is told to leave the oven on, as the last thing that they do.
pub spec fn is_told_to_leave_on(task: Task, todos: [Instruction]) -> Bool {
  any todo in todos {
    todo.end == task.start + task.step.minutes
      and rules.works_at(task, todo.cook, todo.end - 1)
      and is_leave_line(todo.details.last(), task)
  }
}

fn turn_line(time: Time, oven: Size, temperature: Temperature) -> Text {
  "(At {time_text(time)}, turn oven {oven + 1} to {temperature.degrees}°{if temperature.scale is :celsius { "C" } else { "F" }}.)"
}

// When the task's dial is turned, if it is.
pub spec fn turn_time(task: Task) -> Int? { task.start + (try task.step.turn).minute }

spec fn is_turn_line(line: Text?, task: Task) -> Bool {
  (some(turn), some(oven)) = (task.step.turn, task.oven) else return false
  Time.of(task.start + turn.minute) is some(time)
    and line == turn_line(time, oven, turn.temperature)
}

// No dish is left at its first temperature for want of a word. One of the step's cooks is at work
// on it at the turn, and that very instruction says when to turn the dial, and to what.
pub spec fn is_told_to_turn(task: Task, todos: [Instruction]) -> Bool {
  time = turn_time(task) else return true
  any todo in todos {
    todo.start <= time <= todo.end
      and (rules.works_at(task, todo.cook, time - 1) or rules.works_at(task, todo.cook, time))
      and any place in 0..todo.details.size { is_turn_line(todo.details.get(place), task) }
  }
}

// The line says when the next stretch begins, and who takes it if that's another cook, or else when
// the step's last wait is over.
spec fn is_waiting_line(line: Text?, kitchen: Kitchen, task: Task, stretch: Int) -> Bool {
  next = task.step.work.get(stretch + 1)
    else return Time.of(task.start + task.step.minutes) is some(end) and line == done_line(end)

  time = Time.of(task.start + next.start) else return false
  if task.cooks[stretch + 1] == task.cooks[stretch] { return line == come_back_line(time) }
  kitchen.cooks.get(task.cooks[stretch + 1]) is some(taker) and is_hand_over_line(line, taker, time)
}

pub spec fn all_work_is_listed(plan: Plan, tasks: [Task], todos: [Instruction]) -> Bool {
  every task in tasks {
    every stretch in 0..task.step.work.size {
      any todo in todos { is_visit(plan, todo, task, stretch) }
    }
  }
}

pub spec fn no_other_work_is_listed(plan: Plan, tasks: [Task], todos: [Instruction]) -> Bool {
  every todo in todos {
    (todo.oven_setting is not none and todo.start == todo.end) or any task in tasks {
      any stretch in 0..task.step.work.size { is_visit(plan, todo, task, stretch) }
    }
  }
}

// A cook who goes down their list has finished each thing by the time that the next begins.
pub spec fn lists_can_be_followed(todos: [Instruction]) -> Bool {
  every i, a in todos {
    every j, b in todos {
      if i < j and a.cook == b.cook { a.end <= b.start }
    }
  }
}

fn setting_line(setting: OvenSetting) -> Text {
  "Set oven {setting.oven + 1} to {setting.temperature.degrees}°{if setting.temperature.scale is :celsius { "C" } else { "F" }}"
}

pub spec fn says_its_setting(todo: Instruction) -> Bool {
  if todo.oven_setting is some(setting) { todo.heading == setting_line(setting) } else { true }
}

// The task's oven is set, or its dial is turned for one of `tasks`, after opening and in time for
// it to heat. From then until the dish comes out, that one included, every setting and every turn
// of the oven is for the temperature that the dish needs at that time, and it's left on whenever
// another dish comes out.
pub spec fn is_heated_for(
  kitchen: Kitchen,
  tasks: [Task],
  task: Task,
  todos: [Instruction],
) -> Bool {
  first = task.step.oven else return true
  any since in kitchen.opens..=task.start - kitchen.preheat {
    is_heated_since(kitchen, tasks, task, first, todos, since)
  }
}

pub spec fn is_heated_since(
  kitchen: Kitchen,
  tasks: [Task],
  task: Task,
  first: Temperature,
  todos: [Instruction],
  since: Int,
) -> Bool {
  is_dialed_at(tasks, task.oven, todos, since)
    and settings_suit(todos, task, first, since)
    and turns_suit(tasks, task, first, since)
    and stays_on(kitchen, tasks, task, since)
}

// A cook switches an oven off when a dish comes out, unless it's still needed, which they're told.
pub spec fn stays_on(kitchen: Kitchen, tasks: [Task], task: Task, since: Int) -> Bool {
  every other in tasks {
    if other.oven == task.oven
        and other.step.oven is not none
        and since < other.start + other.step.minutes < task.start + task.step.minutes {
      is_still_needed(kitchen, tasks, other)
    }
  }
}

pub spec fn is_dialed_at(tasks: [Task], oven: Size?, todos: [Instruction], time: Int) -> Bool {
  (any todo in todos {
    todo.oven_setting is some(setting) and oven == setting.oven and todo.start == time
  }) or any task in tasks { task.oven == oven and turn_time(task) == time }
}

pub spec fn settings_suit(
  todos: [Instruction],
  task: Task,
  first: Temperature,
  since: Int,
) -> Bool {
  every todo in todos {
    if todo.oven_setting is some(setting)
        and task.oven == setting.oven
        and since <= todo.start < task.start + task.step.minutes {
      is_same_heat(setting.temperature, heat_needed(task, first, todo.start))
    }
  }
}

pub spec fn turns_suit(tasks: [Task], task: Task, first: Temperature, since: Int) -> Bool {
  every other in tasks {
    if other.oven == task.oven
        and other.step.turn is some(turn)
        and since <= other.start + turn.minute < task.start + task.step.minutes {
      is_same_heat(turn.temperature, heat_needed(task, first, other.start + turn.minute))
    }
  }
}

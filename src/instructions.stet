// What each cook does, and when. There's an instruction for each stretch of hands-on work.
part proofs/instructions

import ./equipment { Temperature }
import ./kitchen { Kitchen }
import ./minutes { Time, reads_as, span_text, time_text }
import ./page_rules {
  all_work_is_listed, is_heated_for, is_heated_since, is_visit, no_other_work_is_listed,
}
import ./plan { Plan, Task }
import ./recipe { Step }
import ./rules
import ./step_rules
import ./timing { Span }

pub data OvenSetting { oven: Size, temperature: Temperature }

// A "Set oven" line has an `oven_setting`. It takes no time, so it ends when it starts.
pub data Instruction {
  cook: Size,
  start: Time,
  end: Time,
  heading: Text,
  details: List<Text> = [],
  oven_setting: OvenSetting? = none,
}

// They're in order of time.
pub fn of(plan: Plan) -> List<Instruction> {
  claim all_work_is_listed(plan, plan.tasks, result)
    and no_other_work_is_listed(plan, plan.tasks, result)
  claim page_rules.lists_can_be_followed(result)
  claim every task in plan.tasks { is_heated_for(plan.kitchen, plan.tasks, task, result) }
  claim every task in plan.tasks { page_rules.is_told_to_turn(task, result) }
  claim every task in plan.tasks {
    if task.step.oven is not none and page_rules.is_still_needed(plan.kitchen, plan.tasks, task) {
      page_rules.is_told_to_leave_on(task, result)
    }
  }

  claim every todo in result { page_rules.says_its_setting(todo) }
  claim every todo in result {
    rules.is_in_shift(plan.kitchen, todo.cook, todo.start, todo.end)
  }

  var all = visits(plan)
  all.append(oven_settings(plan, all))
  all.sort_by(instruction => (instruction.start, instruction.end))

  // A bake ends with work, so there's an instruction for the line about leaving its oven on.
  prove every task in plan.tasks {
    if task.step.oven is not none {
      any span in task.step.work { span.end == task.step.minutes }
    }
  } by {
    last_work_ends_at_its_mark(task.step, task.step.written.size)
  }

  all
}

fn visits(plan: Plan) -> List<Instruction> {
  claim all_work_is_listed(plan, plan.tasks, result)
    and no_other_work_is_listed(plan, plan.tasks, result)
  claim are_all_apart(result)
  claim every todo in result { todo.oven_setting is none and todo.start < todo.end }

  var found = List<Instruction>()
  for done, task in plan.tasks {
    invariant all_work_is_listed(plan, plan.tasks[..done], found)
      and no_other_work_is_listed(plan, plan.tasks[..done], found)

    // This stays true because the plan gives no cook two tasks in one minute.
    invariant are_all_apart(found)
    invariant every todo in found { todo.oven_setting is none and todo.start < todo.end }

    more = for_task(plan, task)
    prove every other in 0..done { work_is_apart_by_stretch(plan.tasks[other], task) } by {
      work_is_apart(plan.tasks, other, done)
    }

    prove every a in found {
      every b in more { are_apart(a, b) }
    }

    found.append(more)
  }

  found
}

fn for_task(plan: Plan, task: Task) -> List<Instruction> {
  claim result.size == task.step.work.size
  claim every stretch, todo in result {
    todo.oven_setting is none and is_visit(plan, todo, task, stretch)
  }

  // When the cook who has the step was given its wording.
  var told_at = task.start, found = List<Instruction>()
  for stretch, span in task.step.work {
    arrival = arrival_at(task, stretch)
    if arrival is :takes_over(_) { told_at = task.start + span.start }
    found.push(Instruction {
      cook: task.cooks[stretch],
      start: task.start + span.start,
      end: task.start + span.end,
      heading: visit_heading(plan, task, arrival, told_at),
      details: opening_lines(task, stretch, arrival)
        + turn_lines(task, span)
        + closing_lines(plan, task, stretch)
        + leave_on_lines(plan, task, span),
    })
  }

  found
}

// How a cook comes to a stretch of a step's work.
type Arrival = begins | takes_over(from: Size) | comes_back

fn arrival_at(task: Task, stretch: Size) -> Arrival {
  if stretch == 0 { return :begins }
  before = task.cooks[stretch - 1]
  if before == task.cooks[stretch] { :comes_back } else { :takes_over(before) }
}

fn visit_heading(plan: Plan, task: Task, arrival: Arrival, told_at: Time) -> Text {
  name = "{plan.recipes[task.dish].title}, step {task.step.number}"
  place = if task.oven is some(oven) { ", in oven {oven + 1}" } else { "" }
  match arrival {
    :begins => "{name}{place}"
    :takes_over(from) => "Take over {name}{place} (from {plan.kitchen.cooks[from].name})"
    :comes_back => "Back to {name} (see {time_text(told_at)})"
  }
}

fn opening_lines(task: Task, stretch: Size, arrival: Arrival) -> List<Text> {
  match arrival {
    :begins => [task.step.wording]
    // There's just one wait between each two stretches, and none before the first.
    :takes_over(_) => [task.step.wording, "(Go on after wait {stretch}.)"]
    :comes_back => []
  }
}

fn turn_lines(task: Task, span: Span) -> List<Text> {
  turn = task.step.turn else return []
  if not span.start <= turn.minute <= span.end { return [] }
  oven = task.oven else panic("a step that turns a dial has an oven")
  ["(At {time_text(task.start + turn.minute)}, turn oven {oven + 1} to {turn.temperature}.)"]
}

// Says what comes after the stretch, unless it's the whole step.
fn closing_lines(plan: Plan, task: Task, stretch: Size) -> List<Text> {
  if task.step.work.get(stretch + 1) is some(next) {
    (taker, time) = (task.cooks[stretch + 1], time_text(task.start + next.start))
    if taker == task.cooks[stretch] { return ["(Waiting. Come back at {time}.)"] }
    return ["(Waiting. {plan.kitchen.cooks[taker].name} takes over at {time}.)"]
  }

  if task.step.work[stretch].end < task.step.minutes {
    return ["(Waiting. It's done at {time_text(task.end())}.)"]
  }

  if stretch > 0 { [finishing(plan, task)] } else { [] }
}

fn finishing(plan: Plan, task: Task) -> Text {
  cleared = task.step.tools.filter(tools => not plan.keeps_all(task, tools.kind))
  var held = cleared.map(tools => "the {tools.name}")
  if task.oven is some(oven) { held.push("oven {oven + 1}") }
  held.dedup()
  if held.is_empty() { "Finish it." } else { "Finish it, and clear {held.join(" and ")}." }
}

fn leave_on_lines(plan: Plan, task: Task, span: Span) -> List<Text> {
  if span.end < task.step.minutes { return [] }
  oven = oven_left_on(plan, task) else return []
  ["(Leave oven {oven + 1} on.)"]
}

// Returns the task's oven, if it mustn't be switched off when the task comes out of it.
fn oven_left_on(plan: Plan, task: Task) -> Size? {
  claim result
    == if page_rules.is_still_needed(plan.kitchen, plan.tasks, task) { task.oven } else { none }

  oven = try task.oven
  is_needed = plan.tasks.any(other => {
    other.oven == oven and other.start - plan.kitchen.preheat < task.end() < other.end()
  })

  if is_needed { oven } else { none }
}

// An oven is set for each dish, unless it's on for an earlier one when it has to start heating. The
// plan has those two need the same temperature then.
fn oven_settings(plan: Plan, work: [Instruction]) -> List<Instruction> {
  claim every task in plan.tasks { is_heated_for(plan.kitchen, plan.tasks, task, result) }
  claim every todo in result { is_sound_setting(todo, plan.kitchen, work) }

  tasks = plan.tasks.sorted_by(task => task.start)

  // For each oven, which of the tasks so far comes out of it last.
  var settings = List<Instruction>(), last_out = Map<Size, Size>()
  for done, task in tasks {
    invariant every todo in settings { is_sound_setting(todo, plan.kitchen, work) }
    invariant every number, last in last_out {
      last < done and tasks[last].oven == number and tasks[last].step.oven is not none
    }

    invariant every todo in settings {
      todo.oven_setting is some(setting)
        and last_out.has(setting.oven)
        and todo.start <= tasks[last_out[setting.oven]].start - plan.kitchen.preheat
    }

    invariant every earlier in tasks[..done] { is_out_by(earlier, tasks, last_out) }
    invariant every earlier in tasks[..done] {
      is_heated_for(plan.kitchen, tasks, earlier, settings)
    }

    (some(number), some(temperature)) = (task.oven, task.step.oven) else continue
    var empty_from: Int = plan.kitchen.opens
    if last_out.get(number) is some(last) {
      empty_from = tasks[last].end()
      if task.start - plan.kitchen.preheat < empty_from {
        proof heat_carries_over(plan.kitchen, tasks, done, last, settings)
        if empty_from < task.end() { last_out[number] = done }
        continue
      }
    }

    (cook, time) = free_moment(plan, work, task, since: empty_from)
    spec before = settings
    heading = "Set oven {number + 1} to {temperature}"
    settings.push(Instruction {
      cook,
      start: time,
      end: time,
      heading,
      oven_setting: OvenSetting { oven: number, temperature },
    })

    // The new setting heats the oven for this dish, and comes after the earlier ones are out.
    proof turns_suit_while_booked(plan.kitchen, tasks, task, temperature)
    prove is_heated_since(plan.kitchen, tasks, task, temperature, settings, time)
    prove is_heated_for(plan.kitchen, tasks, task, settings)
    prove every earlier in tasks[..done] {
      is_heated_for(plan.kitchen, tasks, earlier, settings)
    } by {
      stays_heated(plan.kitchen, tasks, earlier, before, settings[settings.size - 1])
    }

    last_out[number] = done
  }

  prove every task in tasks { is_heated_for(plan.kitchen, plan.tasks, task, settings) } by {
    order_is_ignored(plan.kitchen, tasks, plan.tasks, task, settings)
  }

  settings
}

// Returns the last moment to set the oven for `task` at which a cook is there and isn't in the
// middle of something, and that cook. It's no earlier than `since`, when the oven is first empty.
fn free_moment(plan: Plan, work: [Instruction], task: Task, since: Int) -> (Size, Time) {
  claim rules.is_in_shift(plan.kitchen, result.0, result.1, result.1)
  claim since <= result.1 <= task.start - plan.kitchen.preheat
  claim every doing in work {
    not (doing.cook == result.0 and doing.start < result.1 < doing.end)
  }

  (cooks, owner) = (plan.kitchen.cooks, task.first_cook())
  for time in reverse since..task.start - plan.kitchen.preheat + 1 {
    busy = Set.of(work.filter(doing => doing.start < time < doing.end).map(doing => doing.cook))
    if not busy.has(owner) and cooks[owner].is_there(time, time) { return (owner, time) }
    for number, cook in cooks {
      if not busy.has(number) and cook.is_there(time, time) { return (number, time) }
    }
  }

  panic("a cook is there and free when the kitchen opens, and just after emptying an oven")
}

pub fn Instruction.when(self) -> Text {
  claim result.size == if @start == @end { 5 } else { 11 }
  claim reads_as(result.bytes[..5], @start) and reads_as(result.bytes[result.size - 5..], @end)

  if @start == @end { time_text(@start) } else { span_text(@start, @end) }
}

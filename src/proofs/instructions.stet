// Terms and lemmas that only the proofs in instructions.stet use.
part of instructions

spec fn are_apart(a: Instruction, b: Instruction) -> Bool {
  a.cook != b.cook or a.end <= b.start or b.end <= a.start
}

spec fn are_all_apart(todos: [Instruction]) -> Bool {
  every i, a in todos {
    every j, b in todos { i == j or are_apart(a, b) }
  }
}

spec fn spans_are_apart(a: Task, x: Span, b: Task, y: Span) -> Bool {
  a.start + x.end <= b.start + y.start or b.start + y.end <= a.start + x.start
}

spec fn work_is_apart_by_stretch(a: Task, b: Task) -> Bool {
  every i, x in a.step.work {
    every j, y in b.step.work { a.cooks[i] != b.cooks[j] or spans_are_apart(a, x, b, y) }
  }
}

// Two stretches that overlap would share the minute at which the later one begins.
proof fn work_is_apart(tasks: [Task], i: Int, j: Int) {
  require rules.no_cook_does_two_things(tasks), 0 <= i < j < tasks.size
  claim work_is_apart_by_stretch(tasks[i], tasks[j])

  prove every m, x in tasks[i].step.work {
    every n, y in tasks[j].step.work {
      minute = max(tasks[i].start + x.start, tasks[j].start + y.start)
      spans_are_apart(tasks[i], x, tasks[j], y)
        or (rules.works_at(tasks[i], tasks[i].cooks[m], minute)
          and rules.works_at(tasks[j], tasks[j].cooks[n], minute))
    }
  }
}

// So a cook is at work as a bake ends, whether that's written or is the minute for clearing it.
proof fn last_work_ends_at_its_mark(step: Step, mark: Int) {
  require 0 <= mark <= step.written.size
  claim if step_rules.follows_work(step.written, mark) {
    step_rules.is_worked(step.work, step_rules.minute_of(step.written, mark) - 1)
  }

  if mark > 0 { last_work_ends_at_its_mark(step, mark - 1) }
}

spec fn is_sound_setting(todo: Instruction, kitchen: Kitchen, work: [Instruction]) -> Bool {
  todo.oven_setting is not none
    and todo.start == todo.end
    and rules.is_in_shift(kitchen, todo.cook, todo.start, todo.end)
    and page_rules.says_its_setting(todo)
    and every doing in work { are_apart(todo, doing) }
}

spec fn is_out_by(task: Task, tasks: [Task], last_out: Map<Size, Size>) -> Bool {
  if task.oven is some(number) and task.step.oven is not none {
    last_out.get(number) is some(last)
      and tasks.get(last) is some(other)
      and task.start + task.step.minutes <= other.start + other.step.minutes
  } else {
    true
  }
}

// A dish needs no setting if the last one before it is still to come out when it has to start
// heating. It relies on that one's turn of the dial if that's past, and otherwise on whatever that
// one relied on.
proof fn heat_carries_over(
  kitchen: Kitchen,
  tasks: [Task],
  done: Int,
  last: Int,
  settings: [Instruction],
) {
  require 0 <= last < done < tasks.size, rules.ovens_have_one_temperature(kitchen, tasks)
  require tasks[last].start <= tasks[done].start, tasks[last].oven == tasks[done].oven
  require tasks[last].step.oven is not none and tasks[done].oven is not none
  require tasks[done].start - kitchen.preheat < tasks[last].end()
  require every other in tasks {
    if other.oven == tasks[done].oven and other.step.oven is not none {
      tasks[done].start <= other.start or other.end() <= tasks[last].end()
    }
  }

  require every todo in settings {
    if todo.oven_setting is some(setting) and tasks[done].oven == setting.oven {
      todo.start <= tasks[last].start - kitchen.preheat
    }
  }

  require is_heated_for(kitchen, tasks, tasks[last], settings)
  claim is_heated_for(kitchen, tasks, tasks[done], settings)

  (earlier, task) = (tasks[last], tasks[done])
  first = task.step.oven else return
  prove rules.need_one_temperature(kitchen, earlier, task, task.start - kitchen.preheat)
  turns_suit_while_booked(kitchen, tasks, task, first)
  if page_rules.turn_time(earlier) is some(time) and time <= task.start - kitchen.preheat {
    prove page_rules.turns_suit(tasks, task, first, time)
  }
}

// A dial is turned while its dish is in the oven, so then every dish that has the oven agrees.
proof fn turns_suit_while_booked(kitchen: Kitchen, tasks: [Task], task: Task, first: Temperature) {
  require task.step.oven == first
  require every other in tasks {
    if other.oven == task.oven {
      every minute: Int { rules.need_one_temperature(kitchen, other, task, minute) }
    }
  }

  claim page_rules.turns_suit(tasks, task, first, task.start - kitchen.preheat)
}

// A setting does nothing to a dish that's out by then, or in another oven.
proof fn stays_heated(
  kitchen: Kitchen,
  tasks: [Task],
  task: Task,
  settings: [Instruction],
  added: Instruction,
) {
  require is_heated_for(kitchen, tasks, task, settings)
  require task.step.oven is none
    or task.oven != added.oven_setting?.oven
    or task.end() <= added.start
  claim is_heated_for(kitchen, tasks, task, settings + [added])
}

// The settings are worked out from the tasks in order of time, and the claim is about the plan's.
proof fn order_is_ignored(
  kitchen: Kitchen,
  sorted: [Task],
  tasks: [Task],
  task: Task,
  settings: [Instruction],
) {
  require is_permutation(sorted, tasks), is_heated_for(kitchen, sorted, task, settings)
  claim is_heated_for(kitchen, tasks, task, settings)
}

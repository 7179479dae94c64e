// Terms and lemmas that only the proofs in instructions.stet use.
part of instructions

spec fn are_apart(a: Instruction, b: Instruction) -> Bool {
  a.cook != b.cook or a.end <= b.start or b.end <= a.start
}

spec fn are_all_apart(todos: [Instruction]) -> Bool {
  every i, a in todos {
    every j, b in todos { i == j or are_apart(a, b) }
  }
}

spec fn spans_are_apart(a: Task, x: Span, b: Task, y: Span) -> Bool {
  a.start + x.end <= b.start + y.start or b.start + y.end <= a.start + x.start
}

// Two stretches that overlap would share the minute at which the later one begins.
proof fn work_is_apart(tasks: [Task], i: Int, j: Int) {
  require rules.no_cook_does_two_things(tasks), 0 <= i < j < tasks.size
  claim every x in tasks[i].step.work {
    every y in tasks[j].step.work {
      tasks[i].cook != tasks[j].cook or spans_are_apart(tasks[i], x, tasks[j], y)
    }
  }

  prove every x in tasks[i].step.work {
    every y in tasks[j].step.work {
      minute = max(tasks[i].start + x.start, tasks[j].start + y.start)
      spans_are_apart(tasks[i], x, tasks[j], y)
        or (rules.is_active_at(tasks[i], minute) and rules.is_active_at(tasks[j], minute))
    }
  }
}

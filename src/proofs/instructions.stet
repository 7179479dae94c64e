// Terms and lemmas that only the proofs in instructions.stet use.
part of instructions

spec fn are_apart(a: Instruction, b: Instruction) -> Bool {
  a.cook != b.cook or a.end <= b.start or b.end <= a.start
}

spec fn are_all_apart(todos: [Instruction]) -> Bool {
  every i, a in todos {
    every j, b in todos { i == j or are_apart(a, b) }
  }
}

spec fn spans_are_apart(a: Task, x: Span, b: Task, y: Span) -> Bool {
  a.start + x.end <= b.start + y.start or b.start + y.end <= a.start + x.start
}

spec fn work_is_apart_by_stretch(a: Task, b: Task) -> Bool {
  every i, x in a.step.work {
    every j, y in b.step.work { a.cooks[i] != b.cooks[j] or spans_are_apart(a, x, b, y) }
  }
}

// Two stretches that overlap would share the minute at which the later one begins.
proof fn work_is_apart(tasks: [Task], i: Int, j: Int) {
  require rules.no_cook_does_two_things(tasks), 0 <= i < j < tasks.size
  claim work_is_apart_by_stretch(tasks[i], tasks[j])

  prove every m, x in tasks[i].step.work {
    every n, y in tasks[j].step.work {
      minute = max(tasks[i].start + x.start, tasks[j].start + y.start)
      spans_are_apart(tasks[i], x, tasks[j], y)
        or (rules.works_at(tasks[i], tasks[i].cooks[m], minute)
          and rules.works_at(tasks[j], tasks[j].cooks[n], minute))
    }
  }
}

spec fn is_sound_setting(setting: Instruction, kitchen: Kitchen, work: [Instruction]) -> Bool {
  setting.dial is not none
    and setting.start == setting.end
    and rules.is_in_shift(kitchen, setting.cook, setting.start, setting.end)
    and page_rules.says_its_dial(setting)
    and every doing in work { are_apart(setting, doing) }
}

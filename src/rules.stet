// The rules of NOTES.md, stated for the prover. None of this runs: plan.stet has the check that
// does, and is proved to let through only what's allowed here.
import ./equipment { Temperature }
import ./kitchen { Kitchen }
import ./plan { Task }
import ./recipe { Recipe }
import ./step_rules

spec fn end_of(task: Task) -> Int { task.start + task.step.minutes }

spec fn runs_at(task: Task, minute: Int) -> Bool { task.start <= minute < end_of(task) }

pub spec fn works_at(task: Task, cook: Int, minute: Int) -> Bool {
  any stretch, span in task.step.work {
    task.cooks[stretch] == cook and task.start + span.start <= minute < task.start + span.end
  }
}

pub spec fn no_cook_is_at_both(a: Task, b: Task) -> Bool {
  every cook: Int {
    every minute: Int {
      not (works_at(a, cook, minute) and works_at(b, cook, minute))
    }
  }
}

pub spec fn no_cook_does_two_things(tasks: [Task]) -> Bool {
  every i, a in tasks {
    every j, b in tasks { i == j or no_cook_is_at_both(a, b) }
  }
}

pub spec fn is_in_shift(kitchen: Kitchen, cook: Int, start: Int, end: Int) -> Bool {
  kitchen.cooks.get(cook) is some(who)
    and any shift in who.shifts { shift.from <= start and end <= shift.until }
}

pub spec fn work_is_within_shifts(kitchen: Kitchen, tasks: [Task]) -> Bool {
  every task in tasks {
    every stretch, span in task.step.work {
      is_in_shift(kitchen, task.cooks[stretch], task.start + span.start, task.start + span.end)
    }
  }
}

// A step changes hands only where its cook won't be there for all of the next stretch.
pub spec fn only_cooks_who_leave_hand_over(kitchen: Kitchen, tasks: [Task]) -> Bool {
  every task in tasks {
    every stretch, span in task.step.work {
      if stretch > 0 and task.cooks[stretch - 1] != task.cooks[stretch] {
        not is_in_shift(
          kitchen,
          task.cooks[stretch - 1],
          task.start + span.start,
          task.start + span.end,
        )
      }
    }
  }
}

// The time of day at which a task's cook comes to one of its work, wait, uses or heat marks.
spec fn time_of_mark(task: Task, mark: Int) -> Int {
  task.start + step_rules.minute_of(task.step.written, mark)
}

// At each mark, a cook spends the minute before it or the minute after it on that step alone.
pub spec fn every_mark_has_its_cook(tasks: [Task]) -> Bool {
  every index, task in tasks {
    every mark in 0..task.step.written.size {
      time = time_of_mark(task, mark)
      is_only_task_at(tasks, index, time - 1) or is_only_task_at(tasks, index, time)
    }
  }
}

pub spec fn is_only_task_at(tasks: [Task], index: Int, minute: Int) -> Bool {
  0 <= index < tasks.size and any cook in tasks[index].cooks {
    every other, task in tasks { works_at(task, cook, minute) == (other == index) }
  }
}

pub spec fn is_same_heat(a: Temperature, b: Temperature) -> Bool {
  match (a.scale, b.scale) {
    (:celsius, :fahrenheit) => 9 * a.degrees == 5 * (b.degrees - 32)
    (:fahrenheit, :celsius) => 9 * b.degrees == 5 * (a.degrees - 32)
    else => a.degrees == b.degrees
  }
}

// An oven is given over to a task's temperature from when it starts to heat.
pub spec fn has_oven_at(kitchen: Kitchen, task: Task, minute: Int) -> Bool {
  task.start - kitchen.preheat <= minute < end_of(task)
}

// A task needs its oven at its first temperature, and then at the new one from any turn of the
// dial.
pub spec fn heat_needed(task: Task, first: Temperature, minute: Int) -> Temperature {
  if task.step.turn is some(turn) and minute >= task.start + turn.minute {
    turn.temperature
  } else {
    first
  }
}

pub spec fn ovens_have_one_temperature(kitchen: Kitchen, tasks: [Task]) -> Bool {
  every a in tasks {
    every b in tasks {
      if a.oven == b.oven {
        every minute: Int { need_one_temperature(kitchen, a, b, minute) }
      }
    }
  }
}

pub spec fn need_one_temperature(kitchen: Kitchen, a: Task, b: Task, minute: Int) -> Bool {
  (some(a_heat), some(b_heat)) = (a.step.oven, b.step.oven) else return true
  if has_oven_at(kitchen, a, minute) and has_oven_at(kitchen, b, minute) {
    is_same_heat(heat_needed(a, a_heat, minute), heat_needed(b, b_heat, minute))
  }
}

spec fn feeds(maker: Task, user: Task) -> Bool {
  maker.dish == user.dish and any name in maker.step.makes { user.step.uses.has(name) }
}

pub spec fn steps_are_in_order(tasks: [Task]) -> Bool {
  every a in tasks {
    every b in tasks {
      if feeds(a, b) or (a.dish == b.dish and a.step.stage < b.step.stage) { end_of(a) <= b.start }
    }
  }
}

// A step's food goes to the van unless all of it is named, and used by other steps.
pub spec fn is_used_up(maker: Task, tasks: [Task]) -> Bool {
  maker.step.makes.size > 0 and every name in maker.step.makes {
    any user in tasks { user.dish == maker.dish and user.step.uses.has(name) }
  }
}

// Whatever `user` takes from `maker` has gone in by this minute.
pub spec fn is_added_by(maker: Task, user: Task, minute: Int) -> Bool {
  every name in maker.step.makes {
    if user.step.uses.has(name) { user.start + user.step.uses[name] <= minute }
  }
}

pub spec fn nothing_is_held_too_long(kitchen: Kitchen, tasks: [Task]) -> Bool {
  every maker in tasks {
    if maker.step.keeps is some(keeps) {
      (is_used_up(maker, tasks) or kitchen.van <= end_of(maker) + keeps) and every user in tasks {
        if user.dish == maker.dish { is_added_by(maker, user, end_of(maker) + keeps) }
      }
    }
  }
}

spec fn adds_result(maker: Task, user: Task, mark: Int) -> Bool {
  user.dish == maker.dish
    and user.step.written.get(mark) is some(:uses(name))
    and maker.step.makes.has(name)
}

// The same harm from the cook's side: wherever they read that a result goes in, it's still good.
pub spec fn no_mark_is_too_late(tasks: [Task]) -> Bool {
  every maker in tasks {
    every user in tasks {
      every mark in 0..user.step.written.size {
        if adds_result(maker, user, mark) {
          end_of(maker) <= time_of_mark(user, mark)
            and if maker.step.keeps is some(keeps) {
              time_of_mark(user, mark) <= end_of(maker) + keeps
            }
        }
      }
    }
  }
}

// The index of the dish's next step that may not overlap, which is the first of a later stage.
pub spec fn next_ordinary(task: Task, tasks: [Task]) -> Int? {
  tasks.find_where(other => other.dish == task.dish and other.step.stage > task.step.stage)
}

// The maker's food waits this many minutes: for the step with this number, or for the van if that's
// none. No result of its goes in later than that. Food with no holding time that isn't all used by
// name waits until the next ordinary step starts, unless some goes in later still.
pub spec fn is_true_wait(
  kitchen: Kitchen,
  tasks: [Task],
  maker: Task,
  minutes: Int,
  step: Int?,
) -> Bool {
  until = end_of(maker) + minutes
  (every user in tasks {
    every mark in 0..user.step.written.size {
      if adds_result(maker, user, mark) { time_of_mark(user, mark) <= until }
    }
  })
    and if is_used_up(maker, tasks) {
      is_taken_at(tasks, maker, until, step)
    } else if maker.step.keeps is none and next_ordinary(maker, tasks) is some(next) {
      (until == tasks[next].start and step == tasks[next].step.number)
        or (until > tasks[next].start and is_taken_at(tasks, maker, until, step))
    } else {
      step is none and until == kitchen.van
    }
}

// Some of the maker's food goes in at this minute, at a mark in the step with this number.
spec fn is_taken_at(tasks: [Task], maker: Task, minute: Int, step: Int?) -> Bool {
  any user in tasks {
    step == user.step.number and any mark in 0..user.step.written.size {
      adds_result(maker, user, mark) and time_of_mark(user, mark) == minute
    }
  }
}

pub spec fn is_within_hours(kitchen: Kitchen, tasks: [Task]) -> Bool {
  every task in tasks {
    kitchen.opens <= task.start
      and end_of(task) <= kitchen.van
      and if task.step.oven is not none { kitchen.opens <= task.start - kitchen.preheat }
  }
}

pub spec fn needs_only_what_exists(kitchen: Kitchen, tasks: [Task]) -> Bool {
  every task in tasks {
    (every cook in task.cooks { cook < kitchen.cooks.size })
      and (if task.step.oven is not none { task.oven is some(oven) and oven < kitchen.ovens })
      and (if task.oven is some(oven) { oven < kitchen.ovens })
      and every needed in task.step.tools {
        any owned in kitchen.tools { owned.kind == needed.kind }
      }
  }
}

pub spec fn tools_in_use(tasks: [Task], kind: Str, minute: Int) -> Int {
  tasks.sum(task => tools_held(task, tasks, kind, minute))
}

// A step has its tools while it runs. Its dish then keeps as many as the next ordinary step names
// too, until that starts, unless an earlier step of the same stage keeps them.
pub spec fn tools_held(task: Task, tasks: [Task], kind: Str, minute: Int) -> Int {
  if runs_at(task, minute) { return tools_of(task, kind) }
  next = next_ordinary(task, tasks) else return 0
  if end_of(task) <= minute < tasks[next].start and is_first_to_name(task, tasks, kind) {
    min(tools_of(task, kind), tools_of(tasks[next], kind))
  } else {
    0
  }
}

pub spec fn is_first_to_name(task: Task, tasks: [Task], kind: Str) -> Bool {
  every other in tasks {
    if other.dish == task.dish
        and other.step.stage == task.step.stage
        and other.step.number < task.step.number {
      tools_of(other, kind) == 0
    }
  }
}

pub spec fn tools_of(task: Task, kind: Str) -> Int {
  task.step.tools.sum(needed => if needed.kind == kind { needed.count } else { 0 })
}

pub spec fn has_enough_tools(kitchen: Kitchen, tasks: [Task]) -> Bool {
  every owned in kitchen.tools {
    every minute in kitchen.opens..kitchen.van {
      tools_in_use(tasks, owned.kind, minute) <= owned.count
    }
  }
}

pub spec fn has_enough_racks(kitchen: Kitchen, tasks: [Task]) -> Bool {
  every task in tasks {
    if task.oven is not none {
      every minute in task.start..end_of(task) {
        tasks.count(other => other.oven == task.oven and runs_at(other, minute)) <= kitchen.racks
      }
    }
  }
}

// The tasks hold copies of the steps, so this is also what ties the other rules to the recipes.
pub spec fn dishes_are_whole(recipes: [Recipe], tasks: [Task]) -> Bool {
  (every task in tasks { task.dish < recipes.size }) and every dish, recipe in recipes {
    steps = tasks.filter(task => task.dish == dish).map(task => task.step)
    steps.size == 0 or steps == recipe.steps
  }
}

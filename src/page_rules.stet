// What the cooks' instructions have to say, stated for the prover. None of this runs.
import ./cooks { Cook }
import ./instructions { Dial, Instruction }
import ./kitchen { Kitchen }
import ./minutes { Time, time_text }
import ./plan { Task }
import ./rules { is_same_heat }

// What a cook is told who leaves a step to wait.
fn come_back_line(time: Time) -> Text { "(Waiting. Come back at {time_text(time)}.)" }

fn done_line(time: Time) -> Text { "(Waiting. It's done at {time_text(time)}.)" }

fn takes_over_at(time: Time) -> Text { " takes over at {time_text(time)}.)" }

spec fn is_hand_over_line(line: Text?, taker: Cook, time: Time) -> Bool {
  line is some(text)
    and text.bytes == "(Waiting. ".bytes + taker.name.bytes + takes_over_at(time).bytes
}

fn go_on_line(wait: Size) -> Text { "(Go on after wait {wait}.)" }

// The instruction gives one of the task's stretches of work to its cook. Whoever begins the step or
// takes it over gets the recipe's words, and one who takes it over is told where to go on.
pub spec fn is_visit(kitchen: Kitchen, todo: Instruction, task: Task, stretch: Int) -> Bool {
  span = task.step.work.get(stretch) else return false
  is_taken_over = stretch > 0 and task.cooks[stretch - 1] != todo.cook
  todo.cook == task.cooks[stretch]
    and todo.start == task.start + span.start
    and todo.end == task.start + span.end
    and (if stretch == 0 or is_taken_over { todo.details.first() == task.step.wording })
    and (if is_taken_over {
      Size.of(stretch) is some(wait) and todo.details.get(1) == go_on_line(wait)
    })
    and says_what_follows(kitchen, todo.details.last(), task, stretch)
}

// A stretch's last line says when the next begins, and who takes it if that's another cook, or else
// when a last wait is over.
spec fn says_what_follows(kitchen: Kitchen, line: Text?, task: Task, stretch: Int) -> Bool {
  span = task.step.work.get(stretch) else return false
  if task.step.work.get(stretch + 1) is some(next) {
    time = Time.of(task.start + next.start) else return false
    if task.cooks[stretch + 1] == task.cooks[stretch] { return line == come_back_line(time) }
    kitchen.cooks.get(task.cooks[stretch + 1]) is some(taker)
      and is_hand_over_line(line, taker, time)
  } else if span.end < task.step.minutes {
    Time.of(task.start + task.step.minutes) is some(time) and line == done_line(time)
  } else {
    true
  }
}

pub spec fn all_work_is_listed(kitchen: Kitchen, tasks: [Task], todos: [Instruction]) -> Bool {
  every task in tasks {
    every stretch in 0..task.step.work.size {
      any todo in todos { is_visit(kitchen, todo, task, stretch) }
    }
  }
}

pub spec fn no_other_work_is_listed(kitchen: Kitchen, tasks: [Task], todos: [Instruction]) -> Bool {
  every todo in todos {
    (todo.dial is not none and todo.start == todo.end) or any task in tasks {
      any stretch in 0..task.step.work.size { is_visit(kitchen, todo, task, stretch) }
    }
  }
}

// A cook who goes down their list has finished each thing by the time that the next begins.
pub spec fn lists_can_be_followed(todos: [Instruction]) -> Bool {
  every i, a in todos {
    every j, b in todos {
      if i < j and a.cook == b.cook { a.end <= b.start }
    }
  }
}

fn dial_line(dial: Dial) -> Text {
  "Set oven {dial.oven + 1} to {dial.temperature.degrees}°{if dial.temperature.scale is :celsius { "C" } else { "F" }}"
}

pub spec fn says_its_dial(todo: Instruction) -> Bool {
  if todo.dial is some(dial) { todo.heading == dial_line(dial) } else { true }
}

// A cook is told to set the task's oven, after opening and in time for it to heat. From then until
// the dish comes out, that one included, every setting of the oven is for the dish's temperature.
pub spec fn is_heated_for(kitchen: Kitchen, task: Task, todos: [Instruction]) -> Bool {
  heat = task.step.oven else return true
  any setting in todos {
    setting.dial is some(dial)
      and task.oven == dial.oven
      and kitchen.opens <= setting.start <= task.start - kitchen.preheat
      and every todo in todos {
        if todo.dial is some(other)
            and other.oven == dial.oven
            and setting.start <= todo.start < task.start + task.step.minutes {
          is_same_heat(other.temperature, heat)
        }
      }
  }
}

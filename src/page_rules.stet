// What the cooks' instructions have to say, stated for the prover. None of this runs.
import ./instructions { Instruction }
import ./minutes { Time, time_text }
import ./plan { Task }

// What a cook is told who leaves a step to wait.
fn come_back_line(time: Time) -> Text { "(Waiting. Come back at {time_text(time)}.)" }

fn done_line(time: Time) -> Text { "(Waiting. It's done at {time_text(time)}.)" }

// The instruction gives the task's cook one of its stretches of work. The first has the recipe's
// words, and each ends by saying when the next begins, or else when a last wait is over.
pub spec fn is_visit(todo: Instruction, task: Task, stretch: Int) -> Bool {
  span = task.step.work.get(stretch) else return false
  last_line = todo.details.last()
  todo.cook == task.cook
    and todo.start == task.start + span.start
    and todo.end == task.start + span.end
    and (if stretch == 0 { todo.details.first() == task.step.wording })
    and if task.step.work.get(stretch + 1) is some(next) {
      Time.of(task.start + next.start) is some(time) and last_line == come_back_line(time)
    } else if span.end < task.step.minutes {
      Time.of(task.start + task.step.minutes) is some(time) and last_line == done_line(time)
    } else {
      true
    }
}

pub spec fn all_work_is_listed(tasks: [Task], todos: [Instruction]) -> Bool {
  every task in tasks {
    every stretch in 0..task.step.work.size {
      any todo in todos { is_visit(todo, task, stretch) }
    }
  }
}

// Setting an oven takes no time.
pub spec fn no_other_work_is_listed(tasks: [Task], todos: [Instruction]) -> Bool {
  every todo in todos {
    todo.start == todo.end or any task in tasks {
      any stretch in 0..task.step.work.size { is_visit(todo, task, stretch) }
    }
  }
}

// A cook who goes down their list has finished each thing by the time that the next begins.
pub spec fn lists_can_be_followed(todos: [Instruction]) -> Bool {
  every i, a in todos {
    every j, b in todos {
      if i < j and a.cook == b.cook { a.end <= b.start }
    }
  }
}

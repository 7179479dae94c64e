// How long a planned step's food waits, for the page to print.
import ./plan { Plan, Task, is_used_up, next_ordinary }
import ./rules

// `user` is the number of the step that the food waits for, or none for the van.
pub data Wait { minutes: Int, user: Int? }

pub fn after(plan: Plan, index: Size) -> Wait {
  require index < plan.tasks.size
  claim rules.is_true_wait(plan.kitchen, plan.tasks, plan.tasks[index], result.minutes, result.user)
  claim result.minutes >= 0
  claim if plan.tasks[index].step.keeps is some(keeps) { result.minutes <= keeps }

  maker = plan.tasks[index]
  if is_used_up(maker, plan.tasks) {
    return last_use(maker, plan.tasks) else panic("food that's used up has a user")
  }

  if maker.step.keeps is none and next_ordinary(maker, plan.tasks) is some(next) {
    minutes = plan.tasks[next].start - maker.end()
    if last_use(maker, plan.tasks) is some(use) and use.minutes > minutes { return use }
    return Wait { minutes, user: plan.tasks[next].step.number }
  }

  Wait { minutes: plan.kitchen.van - maker.end(), user: none }
}

spec fn is_use(wait: Wait, maker: Task, user: Task) -> Bool {
  user.dish == maker.dish and wait.user == user.step.number and any name in maker.step.makes {
    user.step.uses.has(name) and user.start + user.step.uses[name] == maker.end() + wait.minutes
  }
}

fn last_use(maker: Task, tasks: [Task]) -> Wait? {
  claim if result is some(wait) {
    any user in tasks { is_use(wait, maker, user) }
  }

  claim every user in tasks {
    if user.dish == maker.dish {
      if result is some(wait) {
        rules.is_added_by(maker, user, maker.end() + wait.minutes)
      } else {
        every name in maker.step.makes { not user.step.uses.has(name) }
      }
    }
  }

  uses = tasks.filter_map(user => {
    if user.dish != maker.dish { return none }
    delay = try maker.step.makes.filter_map(name => user.step.uses.get(name)).max()
    Wait { minutes: user.start + delay - maker.end(), user: user.step.number }
  })

  uses.max_by(wait => wait.minutes)
}

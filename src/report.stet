// The printed plan. What was left out comes first, so that nobody misses it.
import unicode
import unicode/wrapping
import ./cooks { Cook }
import ./instructions { Instruction }
import ./kitchen { Kitchen }
import ./minutes { Minutes, length_text, span_text, time_text }
import ./plan { Plan, Task }
import ./recipe { Step }
import ./remedies
import ./schedule { Schedule }
import ./waits { Wait }

const page_width = 80

// A wait of this many minutes is shown even if it has no holding time.
const long_wait = 15

pub fn text(schedule: Schedule) -> Text {
  proved require every dish in 0..schedule.plan.recipes.size {
    schedule.plan.has_dish(dish)
      or (schedule.left_out.get(dish) is some(sentences) and sentences.size > 0)
  }

  plan = schedule.plan
  var page = "{headline(schedule)}\n"
  if not schedule.left_out.is_empty() { page.add(left_out_list(schedule)) }
  if plan.tasks.is_empty() { return page }

  page.add("\nDISHES\n")
  for dish in 0..plan.recipes.size {
    if plan.has_dish(dish) { page.add(dish_summary(plan, dish)) }
  }

  todos = instructions.of(plan)
  for number, cook in plan.kitchen.cooks {
    page.add(
      cook_list(name_and_shifts(cook, plan.kitchen), todos.filter(todo => todo.cook == number))
    )
  }

  page
}

fn headline(schedule: Schedule) -> Text {
  van = time_text(schedule.plan.kitchen.van)
  total = schedule.plan.recipes.size
  fitted = total - schedule.left_out.size
  if fitted == 0 {
    return "NO PLAN for the van at {van}: no dish could be fitted."
  }

  if fitted < total {
    return "INCOMPLETE plan for the van at {van}: {fitted} of {total} dishes."
  }

  "Plan for the van at {van}: {total.with_noun("dish", "dishes")}."
}

fn left_out_list(schedule: Schedule) -> Text {
  changes = remedies.find(schedule.plan)
  var list = "\nLEFT OUT\n"
  for dish, recipe in schedule.plan.recipes {
    if schedule.plan.has_dish(dish) { continue }
    list.add(wrapped("  ", recipe.title))
    for sentence in schedule.left_out[dish] { list.add(wrapped("    ", sentence)) }
    if changes.get(dish) is some(options) {
      list.add(wrapped("    ", "It would fit with {options.join(", or with ")}."))
    }
  }

  list
}

fn dish_summary(plan: Plan, dish: Size) -> Text {
  tasks = plan.tasks.filter(task => task.dish == dish)
  start = tasks.map(task => task.start).min() else panic("the dish is in the plan")
  end = tasks.map(task => task.end()).max() else panic("the dish is in the plan")
  entry(span_text(start, end), plan.recipes[dish].title, wait_notes(plan, dish))
}

fn wait_notes(plan: Plan, dish: Size) -> List<Text> {
  var steps = List<(Step, Wait)>()
  for index, task in plan.tasks {
    if task.dish == dish { steps.push((task.step, waits.after(plan, index))) }
  }

  // Unless one of them has a holding time, the waits for the van share one last line.
  for_van = steps.filter(((_, wait)) => wait.user is none)
  share_a_line = for_van.all(((step, _)) => step.keeps is none)
  var notes = List<Text>()
  for (step, wait) in steps {
    is_in_last_line = share_a_line and wait.user is none
    if step.keeps is not none or (wait.minutes >= long_wait and not is_in_last_line) {
      notes.push("After step {step.number} it {wait_text(wait, step.keeps)}.")
    }
  }

  if share_a_line {
    longest = for_van.max_by(((_, wait)) => wait.minutes) else panic("no step uses the last one")
    notes.push("It {wait_text(longest.1, none)}.")
  }

  notes
}

fn wait_text(wait: Wait, keeps: Minutes?) -> Text {
  what = if wait.user is some(step) { "step {step}" } else { "the van" }
  limit = if keeps is some(minutes) {
    "and keeps {length_text(minutes)}"
  } else {
    "with no holding time stated"
  }

  "waits {length_text(wait.minutes)} for {what}, {limit}"
}

fn name_and_shifts(cook: Cook, kitchen: Kitchen) -> Text {
  if cook.is_there(kitchen.opens, kitchen.van) { return cook.name }
  shifts = cook.shifts.map(shift => shift.cut_to(kitchen.opens, kitchen.van))
  "{cook.name} ({shifts.map(shift => span_text(shift.from, shift.until)).join(", ")})"
}

fn cook_list(name: Str, todos: [Instruction]) -> Text {
  if todos.is_empty() { return "\nFOR {name}: nothing to do\n" }
  var list = "\nFOR {name}: {length_text(todos.sum(todo => todo.end - todo.start))} hands-on\n"
  for todo in todos { list.add(entry(todo.when(), todo.heading, todo.details)) }
  list
}

fn entry(when: Str, heading: Str, details: [Text]) -> Text {
  margin = "  {when.pad_end("00:00-00:00".size)}  "
  var lines = wrapped(margin, heading)
  for detail in details { lines.add(wrapped(" ".repeat(margin.size + 2), detail)) }
  lines
}

// The first line begins with `margin`, and the others with as many spaces.
fn wrapped(margin: Str, prose: Str) -> Text {
  rows = wrapping.at_spaces(
    prose,
    F64(page_width - margin.size),
    word => F64(unicode.display_width(word)),
  )
  "{margin}{rows.join("\n{" ".repeat(margin.size)}")}\n"
}

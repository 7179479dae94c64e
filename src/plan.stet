// A plan that keeps every rule. The scheduler only proposes tasks, and `Plan.of` decides.
import ./cooks { Cook }
import ./equipment { Tools, count_of }
import ./kitchen { Kitchen }
import ./minutes { Time }
import ./recipe { Recipe, Step }
import ./rules
import ./step_rules

// One step, with its time, its place and a cook for each stretch of its work. `dish`, `cooks` and
// `oven` count from 0.
pub data Task { dish: Size, step: Step, start: Time, cooks: List<Size>, oven: Size? }
  where cooks.size == step.work.size

// A step belongs to whoever begins it.
pub fn Task.first_cook(self) -> Size { @cooks[0] }

pub fn Task.end(self) -> Int { @start + @step.minutes }

pub fn Task.runs_at(self, minute: Int) -> Bool { @start <= minute < @end() }

// In tenths of a degree Fahrenheit, for comparing.
pub fn Task.heat_at(self, minute: Int) -> Int? {
  @step.heat_at(minute - @start)?.tenths_of_fahrenheit()
}

pub type Plan {
  pub readonly kitchen: Kitchen,
  pub readonly recipes: List<Recipe>,
  pub readonly tasks: List<Task>,
}
  claim rules.no_cook_does_two_things(@tasks)
  claim rules.work_is_within_shifts(@kitchen, @tasks)
  claim rules.only_cooks_who_leave_hand_over(@kitchen, @tasks)
  claim rules.every_mark_has_its_cook(@tasks)
  claim rules.ovens_have_one_temperature(@kitchen, @tasks)
  claim rules.steps_are_in_order(@tasks)
  claim rules.nothing_is_held_too_long(@kitchen, @tasks)
  claim rules.no_mark_is_too_late(@tasks)
  claim rules.is_within_hours(@kitchen, @tasks)
  claim rules.needs_only_what_exists(@kitchen, @tasks)
  claim rules.has_enough_tools(@kitchen, @tasks)
  claim rules.has_enough_racks(@kitchen, @tasks)
  claim rules.dishes_are_whole(@recipes, @tasks)

pub type BrokenRule =
  | whole_dishes
  | hours
  | missing
  | hands
  | shifts
  | handing_over
  | heat
  | order
  | holding
  | tools
  | racks

// Each dish's tasks have to be in the order of its steps.
pub fn Plan.of(take kitchen: Kitchen, take recipes: List<Recipe>, take tasks: List<Task>) -> Plan {
  claim if succeeds {
    result.kitchen == old kitchen and result.recipes == old recipes and result.tasks == old tasks
  }

  // A plan that keeps the rules is never refused.
  claim if fails {
    not (rules.dishes_are_whole(old recipes, old tasks)
      and rules.is_within_hours(old kitchen, old tasks)
      and rules.needs_only_what_exists(old kitchen, old tasks)
      and rules.no_cook_does_two_things(old tasks)
      and rules.work_is_within_shifts(old kitchen, old tasks)
      and rules.only_cooks_who_leave_hand_over(old kitchen, old tasks)
      and rules.ovens_have_one_temperature(old kitchen, old tasks)
      and rules.steps_are_in_order(old tasks)
      and rules.nothing_is_held_too_long(old kitchen, old tasks)
      and rules.has_enough_tools(old kitchen, old tasks)
      and rules.has_enough_racks(old kitchen, old tasks))
  }

  if not check_whole_dishes(recipes, tasks) { fail BrokenRule.whole_dishes }
  if not check_hours(kitchen, tasks) { fail BrokenRule.hours }
  if not check_nothing_is_missing(kitchen, tasks) { fail BrokenRule.missing }
  if not check_hands(tasks) { fail BrokenRule.hands }
  if not check_shifts(kitchen, tasks) { fail BrokenRule.shifts }
  if not check_handing_over(kitchen, tasks) { fail BrokenRule.handing_over }
  if not check_heat(kitchen, tasks) { fail BrokenRule.heat }
  if not check_order(tasks) { fail BrokenRule.order }
  if not check_holding(kitchen, tasks) { fail BrokenRule.holding }
  if not check_tools(kitchen, tasks) { fail BrokenRule.tools }
  if not check_racks(kitchen, tasks) { fail BrokenRule.racks }

  proof marks_have_their_cooks(tasks)
  Plan { kitchen, recipes, tasks }
}

// Each mark is beside a minute of work, and the cook of that stretch has nothing else to do in it.
proof fn marks_have_their_cooks(tasks: [Task]) {
  require rules.no_cook_does_two_things(tasks)
  claim rules.every_mark_has_its_cook(tasks)

  prove every index, task in tasks {
    every minute: Int {
      if step_rules.is_worked(task.step.work, minute) {
        rules.is_only_task_at(tasks, index, task.start + minute)
      }
    }
  }
}

pub fn Plan.has_dish(self, dish: Size) -> Bool { @tasks.any(task => task.dish == dish) }

fn check_whole_dishes(recipes: [Recipe], tasks: [Task]) -> Bool {
  claim result == rules.dishes_are_whole(recipes, tasks)

  if tasks.any(task => task.dish >= recipes.size) { return false }
  for dish, recipe in recipes {
    steps = tasks.filter(task => task.dish == dish).map(task => task.step)
    if not steps.is_empty() and steps != recipe.steps { return false }
  }

  true
}

fn check_hours(kitchen: Kitchen, tasks: [Task]) -> Bool {
  claim result == rules.is_within_hours(kitchen, tasks)

  tasks.all(task => {
    preheat = if task.step.oven is none { 0 } else { kitchen.preheat }
    kitchen.opens + preheat <= task.start and task.end() <= kitchen.van
  })
}

fn check_nothing_is_missing(kitchen: Kitchen, tasks: [Task]) -> Bool {
  claim result == rules.needs_only_what_exists(kitchen, tasks)

  tasks.all(task => {
    has_oven = if task.oven is some(oven) { oven < kitchen.ovens } else { task.step.oven is none }
    has_tools = task.step.tools.all(needed => kitchen.tools.any(owned => owned.kind == needed.kind))
    task.cooks.all(cook => cook < kitchen.cooks.size) and has_oven and has_tools
  })
}

fn check_hands(tasks: [Task]) -> Bool {
  claim result == rules.no_cook_does_two_things(tasks)

  every i, a in tasks {
    every j, b in tasks { i == j or work_is_apart(a, b) }
  }
}

fn work_is_apart(a: Task, b: Task) -> Bool {
  claim result == rules.no_cook_is_at_both(a, b)

  if a.end() <= b.start or b.end() <= a.start { return true }
  for i, x in a.step.work {
    if is_working(b, a.cooks[i], a.start + x.start, a.start + x.end) { return false }
  }

  true
}

fn is_working(task: Task, cook: Size, start: Int, end: Int) -> Bool {
  proved require start < end
  claim result == any minute in start..end { rules.works_at(task, cook, minute) }

  for j, y in task.step.work {
    if task.cooks[j] == cook and task.start + y.start < end and start < task.start + y.end {
      prove rules.works_at(task, cook, max(start, task.start + y.start))
      return true
    }
  }

  false
}

fn is_there_for(cook: Cook, task: Task, stretch: Size) -> Bool {
  span = task.step.work[stretch]
  cook.is_there(task.start + span.start, task.start + span.end)
}

fn check_shifts(kitchen: Kitchen, tasks: [Task]) -> Bool {
  claim result == rules.work_is_within_shifts(kitchen, tasks)

  tasks.all(task => every stretch, cook in task.cooks {
    is_there_for(kitchen.cooks[cook], task, stretch)
  })
}

fn check_handing_over(kitchen: Kitchen, tasks: [Task]) -> Bool {
  claim result == rules.only_cooks_who_leave_hand_over(kitchen, tasks)

  tasks.all(task => every stretch in 1..task.cooks.size {
    giver = task.cooks[stretch - 1]
    giver == task.cooks[stretch] or not is_there_for(kitchen.cooks[giver], task, stretch)
  })
}

fn check_heat(kitchen: Kitchen, tasks: [Task]) -> Bool {
  claim result == rules.ovens_have_one_temperature(kitchen, tasks)

  tasks.all(a => tasks.all(b => {
    a.oven != b.oven or a.step.oven is none or b.step.oven is none or agree_on_heat(kitchen, a, b)
  }))
}

// Two bakes that agree when both first have the oven can come to differ only where a dial is
// turned.
fn agree_on_heat(kitchen: Kitchen, a: Task, b: Task) -> Bool {
  proved require a.step.oven is not none and b.step.oven is not none
  claim result == every minute: Int { rules.need_one_temperature(kitchen, a, b, minute) }

  (from, until) = (max(a.start, b.start) - kitchen.preheat, min(a.end(), b.end()))
  minutes = [from, a.start + a.step.first_heat_minutes(), b.start + b.step.first_heat_minutes()]
  prove every minute in minutes {
    rules.need_one_temperature(kitchen, a, b, minute)
      == (not from <= minute < until or a.heat_at(minute) == b.heat_at(minute))
  }

  minutes.all(minute => not from <= minute < until or a.heat_at(minute) == b.heat_at(minute))
}

fn feeds(maker: Task, user: Task) -> Bool {
  maker.dish == user.dish and maker.step.makes.any(name => user.step.uses.has(name))
}

fn check_order(tasks: [Task]) -> Bool {
  claim result == rules.steps_are_in_order(tasks)

  tasks.all(a => tasks.all(b => {
    a.dish != b.dish or a.end() <= b.start or (a.step.stage >= b.step.stage and not feeds(a, b))
  }))
}

// Whether other steps take all of this one's food, so that none of it waits for the van.
pub fn is_used_up(maker: Task, tasks: [Task]) -> Bool {
  claim result == rules.is_used_up(maker, tasks)

  not maker.step.makes.is_empty() and maker.step.makes.all(name => {
    tasks.any(user => user.dish == maker.dish and user.step.uses.has(name))
  })
}

// The index of the dish's next step that may not overlap.
pub fn next_ordinary(task: Task, tasks: [Task]) -> Size? {
  claim result == rules.next_ordinary(task, tasks)

  tasks.find_where(other => other.dish == task.dish and other.step.stage > task.step.stage)
}

fn check_holding(kitchen: Kitchen, tasks: [Task]) -> Bool {
  claim result == rules.nothing_is_held_too_long(kitchen, tasks)

  tasks.all(maker => {
    keeps = maker.step.keeps else return true
    spoils = maker.end() + keeps
    (is_used_up(maker, tasks) or kitchen.van <= spoils) and tasks.all(user => {
      user.dish != maker.dish or maker.step.makes.all(name => {
        delay = user.step.uses.get(name) else return true
        user.start + delay <= spoils
      })
    })
  })
}

fn check_tools(kitchen: Kitchen, tasks: [Task]) -> Bool {
  claim result == rules.has_enough_tools(kitchen, tasks)

  kitchen.tools.all(owned => is_enough(owned, kitchen, tasks))
}

fn is_enough(owned: Tools, kitchen: Kitchen, tasks: [Task]) -> Bool {
  claim result == every minute in kitchen.opens..kitchen.van {
    rules.tools_in_use(tasks, owned.kind, minute) <= owned.count
  }

  holds = tasks.map(task => hold_of(task, tasks, owned.kind))
  for minute in kitchen.opens..kitchen.van {
    in_use = holds.sum(hold => hold.count_at(minute))
    prove in_use == rules.tools_in_use(tasks, owned.kind, minute)
    if in_use > owned.count { return false }
  }

  true
}

// Whether the dish keeps all of the step's tools of this kind, for its next ordinary step.
pub fn Plan.keeps_all(self, task: Task, kind: Str) -> Bool {
  hold = hold_of(task, @tasks, kind)
  hold.kept == hold.used
}

// A step has `used` of a tool from `start` to `end`, and then its dish keeps some for a while.
data Hold { start: Int, end: Int, used: Int, kept: Int = 0, kept_until: Int = 0 }

fn Hold.count_at(self, minute: Int) -> Int {
  if @start <= minute < @end { return @used }
  if @end <= minute < @kept_until { @kept } else { 0 }
}

fn hold_of(task: Task, tasks: [Task], kind: Str) -> Hold {
  claim every minute: Int {
    result.count_at(minute) == rules.tools_held(task, tasks, kind, minute)
  }

  hold = Hold { start: task.start, end: task.end(), used: count_of(task.step.tools, kind) }
  if hold.used == 0 or not is_first_to_name(task, tasks, kind) { return hold }
  next = tasks[next_ordinary(task, tasks) else return hold]
  Hold { ..hold, kept: min(hold.used, count_of(next.step.tools, kind)), kept_until: next.start }
}

fn is_first_to_name(task: Task, tasks: [Task], kind: Str) -> Bool {
  claim result == rules.is_first_to_name(task, tasks, kind)

  tasks.all(other => {
    other.dish != task.dish
      or other.step.stage != task.step.stage
      or other.step.number >= task.step.number
      or count_of(other.step.tools, kind) == 0
  })
}

fn check_racks(kitchen: Kitchen, tasks: [Task]) -> Bool {
  claim result == rules.has_enough_racks(kitchen, tasks)

  tasks.all(task => {
    task.oven is none or every minute in task.start..task.end() {
      tasks.count(other => other.oven == task.oven and other.runs_at(minute)) <= kitchen.racks
    }
  })
}

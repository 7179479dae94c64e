// Plans generated menus, and then acts each plan out a minute at a time. What's expected comes from
// the generated values, and not from what the program read, so a misread mark shows up too.
import random
import ./board { Board }
import ./instructions
import ./kitchen
import ./plan { Plan, Task }
import ./recipe
import ./schedule

const van = 180

// A step is some work, a wait and more work. Step i makes "part i" if it names its result.
data Draft {
  before: Int,
  wait: Int,
  after: Int,
  burners: Int,
  degrees: Int?,
  overlaps: Bool,
  names_result: Bool,
  uses: List<Int>,
  keeps: Int?,
}

data Room { opens: Int, cooks: Int, ovens: Int, racks: Int, burners: Int, preheat: Int }

fn draw_dish(edit rng: random.Rng) -> List<Draft> {
  var dish = List<Draft>()
  for _ in 0..1 + rng.below(5) {
    var uses = List<Int>()
    for index, earlier in dish {
      if earlier.names_result and rng.chance(0.5) { uses.push(index) }
    }

    dish.push(Draft {
      before: 1 + rng.below(10),
      wait: if rng.chance(0.5) { rng.below(30) } else { 0 },
      after: 1 + rng.below(3),
      burners: if rng.chance(0.3) { 1 + rng.below(2) } else { 0 },
      degrees: if rng.chance(0.3) { 350 + 50 * rng.below(2) } else { none },
      overlaps: rng.chance(0.4),
      names_result: rng.chance(0.7),
      uses,
      keeps: if rng.chance(0.3) { rng.below(60) } else { none },
    })
  }

  dish
}

fn recipe_text(dish: [Draft]) -> Text {
  var text = "Dish\n"
  for index, step in dish {
    text.add("\n{if step.overlaps { "Meanwhile" } else { "Next" }} [work: {step.before} min]")
    if step.wait > 0 { text.add(" [wait: {step.wait} min]") }
    text.add(" [work: {step.after} min]")
    if step.burners > 0 { text.add(" [tool: {step.burners} burners]") }
    if step.degrees is some(degrees) { text.add(" [tool: oven at {degrees}F]") }
    if step.names_result { text.add(" [makes: part {index}]") }
    for used in step.uses { text.add(" [uses: part {used}]") }
    if step.keeps is some(keeps) { text.add(" [keeps: {keeps} min]") }
    text.add("\n")
  }

  text
}

fn kitchen_text(room: Room) -> Text {
  cooks = List.filled_by(room.cooks, number => "Cook {number}").join(", ")
  "opens: 0:{room.opens.zero_pad(2)}\nvan: 3:00\ncooks: {cooks}\nracks: {room.racks}\n"
    + "preheat: {room.preheat} min\ntools: {room.ovens} ovens, {room.burners} burners"
}

fn Draft.minutes(self) -> Int { @before + @wait + @after }

fn expect_dish_in_order(dish: [Draft], tasks: [Task], opens: Int) {
  expect tasks.size == dish.size
  for index, step in dish {
    end = tasks[index].start + step.minutes()
    expect opens <= tasks[index].start and end <= van
    var is_used = false
    for later in index + 1..dish.size {
      uses_it = dish[later].uses.has(index)
      if uses_it or dish[index + 1..later + 1].any(between => not between.overlaps) {
        expect end <= tasks[later].start
      }

      if uses_it and step.keeps is some(keeps) { expect tasks[later].start - end <= keeps }
      if uses_it { is_used = true }
    }

    if not is_used and step.keeps is some(keeps) { expect van - end <= keeps }
  }
}

fn expect_room_for(minute: Int, tasks: [Task], dishes: [List<Draft>], room: Room) {
  var busy = List.filled(room.cooks, false), burners = 0
  var racks = List.filled(room.ovens, 0), dials = Map<Int, Int>()
  for task in tasks {
    step = dishes[task.dish][task.step.number - 1]
    elapsed = minute - task.start
    if step.degrees is some(degrees) and -room.preheat <= elapsed < step.minutes() {
      oven = task.oven else panic("the step has no oven")
      expect minute >= room.opens and dials.get_or_insert(oven, degrees) == degrees
      if elapsed >= 0 { racks[oven] += 1 }
    }

    if not 0 <= elapsed < step.minutes() { continue }
    burners += step.burners
    if not step.before <= elapsed < step.before + step.wait {
      expect not busy[task.cook]
      busy[task.cook] = true
    }
  }

  expect burners <= room.burners and racks.all(used => used <= room.racks)
}

// Following only the instructions, each cook does one thing at a time, no work is missed, and each
// oven is at a dish's temperature from its preheating to its end.
fn expect_sound_instructions(plan: Plan, dishes: [List<Draft>], room: Room) {
  todos = instructions.of(plan)
  var free_from = List.filled(room.cooks, room.opens)
  for todo in todos {
    expect free_from[todo.cook] <= todo.start
    free_from[todo.cook] = todo.end
  }

  var work = 0
  for task in plan.tasks {
    step = dishes[task.dish][task.step.number - 1]
    work += step.before + step.after
    expect todos.any(todo => {
      todo.cook == task.cook and todo.start == task.start and todo.details.has(task.step.wording)
    })

    (some(oven), some(degrees)) = (task.oven, step.degrees) else continue
    prefix = "Set oven {oven + 1} to "
    last = todos.last_where(todo => {
      todo.heading.starts_with(prefix) and todo.start < task.start + step.minutes()
    }) else panic("the oven is never set")

    expect last.heading == "{prefix}{degrees}°F" and last.start <= task.start - room.preheat
  }

  expect todos.sum(todo => todo.end - todo.start) == work
}

// Returns how many dishes were planned.
fn act_out(seed: Int) -> Int {
  var rng = random.new(seed)
  room = Room {
    opens: rng.below(60),
    cooks: 1 + rng.below(3),
    ovens: rng.below(3),
    racks: 1 + rng.below(2),
    burners: rng.below(4),
    preheat: rng.below(16),
  }

  dishes = List.filled_by(6, _ => draw_dish(edit rng))
  recipes = dishes.map(dish => recipe.parse(recipe_text(dish)))
  made = schedule.make(kitchen.parse(kitchen_text(room)), recipes)

  for index, dish in dishes {
    tasks = made.plan.tasks.filter(task => task.dish == index)
    if made.left_out.has(index) {
      expect tasks.is_empty()
    } else {
      expect_dish_in_order(dish, tasks, room.opens)
    }
  }

  for minute in 0..van { expect_room_for(minute, made.plan.tasks, dishes, room) }
  expect_sound_instructions(made.plan, dishes, room)
  dishes.size - made.left_out.size
}

test "any menu's plan can be acted out" (seed: Int) { _ = act_out(seed) }

test "the generated menus are hard enough that some dishes fit and some don't" {
  planned = List.filled_by(200, seed => act_out(seed)).sum()
  expect 400 < planned < 900
}

// Tries every start for step `index` and those before it, given the starts of the later ones.
fn search(
  edit board: Board,
  dish: [Draft],
  steps: [recipe.Step],
  index: Int,
  edit starts: List<Int>,
) -> Bool {
  if index < 0 { return true }
  var deadline = van, used_at = List<Int>()
  for later in index + 1..dish.size {
    if dish[later].uses.has(index) { used_at.push(starts[later]) }
    if dish[later].uses.has(index) or dish[index + 1..later + 1].any(step => not step.overlaps) {
      deadline = min(deadline, starts[later])
    }
  }

  while board.latest_task(0, steps[index], deadline, none) is some(task) {
    if dish[index].keeps is some(keeps) and (used_at.max() else van) - task.end() > keeps { break }
    starts[index] = task.start
    board.book(task)
    if search(edit board, dish, steps, index - 1, edit starts) { return true }
    board.release(task)
    deadline = task.end() - 1
  }

  false
}

// The priority rule isn't sure to find a plan, but on these it should do as well as a full search.
test "a lone dish of up to three steps fits just when a full search finds room" {
  for seed in 0..400 {
    var rng = random.new(seed)
    dish = copy draw_dish(edit rng).first_items(3)
    room = Room { opens: 59, cooks: 1, ovens: 1, racks: 2, burners: 2, preheat: 10 }
    (place, lone) = (kitchen.parse(kitchen_text(room)), recipe.parse(recipe_text(dish)))
    var board = Board.new(place), starts = List.filled(dish.size, 0)
    expect schedule.make(place, [lone]).left_out.is_empty()
      == search(edit board, dish, lone.steps, dish.size - 1, edit starts)
  }
}

// Plans generated menus, and then acts each plan out a minute at a time.
import random
import ./board { Board }
import ./instructions { Instruction }
import ./kitchen
import ./menus {
  Draft, Heat, Menu, Room, Tool, clock, draw_dish, draw_menu, follows, length, recipe_text, takings,
}
import ./plan { Plan, Task }
import ./recipe
import ./report
import ./schedule

fn expect_dish_in_order(dish: [Draft], tasks: [Task], room: Room) {
  expect tasks.size == dish.size
  for index, step in dish {
    end = tasks[index].start + step.minutes()
    expect room.opens <= tasks[index].start and end <= room.van
    for later in index + 1..dish.size {
      if follows(dish, index, later) { expect end <= tasks[later].start }
    }
  }
}

// No food is taken after it has spoiled, and the page says how long the last of it waits, and for
// what. This removes the dish's lines from the front of `printed`.
fn expect_true_waits(dish: [Draft], tasks: [Task], van: Int, edit printed: List<Text>) {
  for index, step in dish {
    keeps = step.keeps?.minutes else continue
    end = tasks[index].start + step.minutes()
    taken = takings(dish, index, tasks.map(task => Int(task.start)), van)
    expect taken.all(some_of_it => some_of_it.minute - end <= keeps)

    line = printed.remove(0)
    expect taken.any(last => {
      taken.all(other => other.minute <= last.minute)
        and line
          == "After step {index + 1} it waits {length(last.minute - end)} for {last.name()}, and keeps {length(keeps)}."
    })
  }
}

fn expect_room_for(minute: Int, tasks: [Task], dishes: [List<Draft>], room: Room) {
  var busy = List.filled(room.cooks, false), tools = Tool.all.map(_ => 0)
  var racks = List.filled(room.ovens, 0), dials = Map<Int, Int>()
  for task in tasks {
    step = dishes[task.dish][task.step.number - 1]
    elapsed = minute - task.start
    if step.heat?.fahrenheit is some(degrees) and -room.preheat <= elapsed < step.minutes() {
      oven = task.oven else panic("the step has no oven")
      expect minute >= room.opens and dials.get_or_insert(oven, degrees) == degrees
      if elapsed >= 0 { racks[oven] += 1 }
    }

    if not 0 <= elapsed < step.minutes() { continue }
    for need in step.needs { tools[Int(need.tool)] += need.count }
    if step.hands()[elapsed] {
      expect not busy[task.cook]
      busy[task.cook] = true
    }
  }

  expect Tool.all.all(tool => tools[Int(tool)] <= room.count_of(tool))
  expect racks.all(used => used <= room.racks)
}

// A cook reads through the step, and is at it only for the `visits` on their list. They're there
// for all of its work, to start each wait, and to add each result at the minute that its wait
// counts to.
fn expect_cook_is_there(step: Draft, visits: [Instruction]) {
  var left = visits, now = Int(visits[0].start)
  for place in 0..=step.times.size {
    if step.uses.any(use => use.place == place) {
      expect left.first() is some(visit) and visit.start <= now <= visit.end
      expect now == visits[0].start + step.hands_before(place).size
    }

    time = step.times.get(place) else break
    expect left.first() is some(visit) and visit.start <= now
    if time.is_work {
      now += time.minutes
      expect now <= left[0].end
    } else {
      now = left[0].end + time.minutes
      if left.get(1) is some(next) {
        expect next.start == now
        expect left[0].details.has("(Waiting. Come back at {clock(now)}.)")
      }

      left = left[1..]
    }
  }
}

// Following only the instructions, each cook does one thing at a time, no work is missed, and each
// oven is at a dish's temperature from its preheating to its end.
fn expect_sound_instructions(plan: Plan, dishes: [List<Draft>], room: Room) {
  todos = instructions.of(plan)
  var free_from = List.filled(room.cooks, room.opens)
  for todo in todos {
    expect free_from[todo.cook] <= todo.start
    free_from[todo.cook] = todo.end
  }

  var work = 0
  for task in plan.tasks {
    step = dishes[task.dish][task.step.number - 1]
    work += step.hands().count(is_busy => is_busy)
    expect todos.any(todo => {
      todo.cook == task.cook and todo.start == task.start and todo.details.has(task.step.wording)
    })

    name = "Dish {task.dish}, step {task.step.number}"
    visits = todos.filter(todo => todo.cook == task.cook and todo.heading.contains(name))
    expect_cook_is_there(step, visits)

    (some(oven), some(heat)) = (task.oven, step.heat) else continue
    prefix = "Set oven {oven + 1} to "
    last = todos.last_where(todo => {
      todo.heading.starts_with(prefix) and todo.start < task.start + step.minutes()
    }) else panic("the oven is never set")

    dial = Heat.all.first_where(known => last.heading == "{prefix}{known.printed}")
    expect dial?.fahrenheit == heat.fahrenheit and last.start <= task.start - room.preheat
  }

  expect todos.sum(todo => todo.end - todo.start) == work
}

// Returns how many dishes were planned.
fn act_out(seed: Int) -> Int {
  menu = draw_menu(seed)
  Menu { room, dishes } = menu
  made = menu.schedule()

  // A sentence may be wrapped over two lines.
  prose = report.text(made).words().list().join(" ")
  var waits = prose.split_text("After step ")
    .filter(rest => rest.contains(" it waits "))
    .map(rest => { "After step {rest.cut('.').0}." })

  for index, dish in dishes {
    tasks = made.plan.tasks.filter(task => task.dish == index)
    if made.left_out.has(index) {
      expect tasks.is_empty()
    } else {
      expect_dish_in_order(dish, tasks, room)
      expect_true_waits(dish, tasks, room.van, edit waits)
    }
  }

  expect waits.is_empty()
  for minute in room.opens - room.preheat..room.van {
    expect_room_for(minute, made.plan.tasks, dishes, room)
  }

  expect_sound_instructions(made.plan, dishes, room)
  dishes.size - made.left_out.size
}

test "any menu's plan can be acted out" (seed: Int) { _ = act_out(seed) }

// This asks nothing of the scheduler, so it also covers the steps of dishes that are left out.
test "any step's cook is busy for its work and its unwritten minutes, and no others" (seed: Int) {
  var rng = random.new(seed)
  dish = draw_dish(edit rng)
  for index, step in recipe.parse(recipe_text(dish)).steps {
    hands =
      List.filled_by(step.minutes, minute => step.work.any(span => span.start <= minute < span.end))
    expect hands == dish[index].hands()
  }
}

test "the generated menus are hard enough that some dishes fit and some don't" {
  planned = List.filled_by(200, seed => act_out(seed)).sum()
  expect 400 < planned < 900
}

const lone_room = Room {
  opens: 59,
  van: 180,
  cooks: 1,
  ovens: 1,
  racks: 2,
  tools: [2, 2, 2],
  preheat: 10,
}

// Tries every start for step `index` and those before it, given the starts of the later ones.
fn search(
  edit board: Board,
  dish: [Draft],
  steps: [recipe.Step],
  index: Int,
  edit starts: List<Int>,
) -> Bool {
  if index < 0 { return true }
  var deadline = lone_room.van
  for later in index + 1..dish.size {
    if follows(dish, index, later) { deadline = min(deadline, starts[later]) }
  }

  taken = takings(dish, index, starts, lone_room.van)
  while board.latest_task(0, steps[index], deadline, none) is some(task) {
    if dish[index].keeps?.minutes is some(keeps)
        and taken.any(it => it.minute - task.end() > keeps) {
      break
    }

    starts[index] = task.start
    board.book(task)
    if search(edit board, dish, steps, index - 1, edit starts) { return true }
    board.release(task)
    deadline = task.end() - 1
  }

  false
}

// The priority rule isn't sure to find a plan, but on these it should do as well as a full search.
test "a lone dish of up to three steps fits just when a full search finds room" {
  for seed in 0..400 {
    var rng = random.new(seed)
    dish = copy draw_dish(edit rng).first_items(3)
    (place, lone) = (kitchen.parse(lone_room.text()), recipe.parse(recipe_text(dish)))
    var board = Board.new(place), starts = List.filled(dish.size, 0)
    expect schedule.make(place, [lone]).left_out.is_empty()
      == search(edit board, dish, lone.steps, dish.size - 1, edit starts)
  }
}

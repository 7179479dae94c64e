// Plans generated menus, and then acts each plan out a minute at a time. What's expected comes from
// the generated values, and not from what the program read, so a misread mark shows up too.
import random
import ./board { Board }
import ./instructions { Instruction }
import ./kitchen
import ./minutes { time_text }
import ./plan { Plan, Task }
import ./recipe
import ./report
import ./schedule

const van = 180

// A mark for one of an earlier step's results. It's written after `place` of its own step's times.
data Use { step: Int, part: Int, place: Int }

// A work or a wait, as the recipe writes it.
data Stretch { is_work: Bool, minutes: Int }

// A step is work and waits in any order. Step i's results are "part i.0" and so on.
data Draft {
  times: List<Stretch>,
  burners: Int,
  degrees: Int?,
  overlaps: Bool,
  results: Int,
  uses: List<Use>,
  keeps: Int?,
}

data Room { opens: Int, cooks: Int, ovens: Int, racks: Int, burners: Int, preheat: Int }

fn draw_stretch(edit rng: random.Rng) -> Stretch {
  is_work = rng.chance(0.55)
  longest = if rng.chance(0.6) { 3 } else if is_work { 10 } else { 30 }
  Stretch { is_work, minutes: 1 + rng.below(longest) }
}

fn draw_dish(edit rng: random.Rng) -> List<Draft> {
  var dish = List<Draft>()
  for _ in 0..1 + rng.below(5) {
    count = 1 + rng.below(4)
    var step = Draft {
      times: List.filled_by(count, _ => draw_stretch(edit rng)),
      burners: if rng.chance(0.3) { 1 + rng.below(2) } else { 0 },
      degrees: if rng.chance(0.3) { 350 + 50 * rng.below(2) } else { none },
      overlaps: rng.chance(0.4),
      results: if rng.chance(0.3) { 0 } else if rng.chance(0.8) { 1 } else { 2 },
      uses: [],
      keeps: if rng.chance(0.3) { rng.below(60) } else { none },
    }

    places = step.times.size + 1
    for index, earlier in dish {
      for part in 0..earlier.results {
        while rng.chance(0.5) {
          step.uses.push(Use { step: index, part, place: rng.below(places) })
        }
      }
    }

    dish.push(step)
  }

  dish
}

fn Draft.marks_at(self, place: Int) -> Text {
  @uses.filter(use => use.place == place).map(use => " [uses: part {use.step}.{use.part}]").join("")
}

fn recipe_text(dish: [Draft], title: Str = "Dish") -> Text {
  var text = "{title}\n"
  for index, step in dish {
    text.add("\n{if step.overlaps { "Meanwhile" } else { "Next" }}{step.marks_at(0)}")
    for place, time in step.times {
      label = if time.is_work { "work" } else { "wait" }
      text.add(" [{label}: {time.minutes} min]{step.marks_at(place + 1)}")
    }

    if step.burners > 0 { text.add(" [tool: {step.burners} burners]") }
    if step.degrees is some(degrees) { text.add(" [tool: oven at {degrees}F]") }
    for part in 0..step.results { text.add(" [makes: part {index}.{part}]") }
    if step.keeps is some(keeps) { text.add(" [keeps: {keeps} min]") }
    text.add("\n")
  }

  text
}

fn kitchen_text(room: Room) -> Text {
  cooks = List.filled_by(room.cooks, number => "Cook {number}").join(", ")
  "opens: 0:{room.opens.zero_pad(2)}\nvan: 3:00\ncooks: {cooks}\nracks: {room.racks}\n"
    + "preheat: {room.preheat} min\ntools: {room.ovens} ovens, {room.burners} burners"
}

// Whether the cook gets a minute that isn't written, after `place` of the step's times.
fn Draft.has_minute_at(self, place: Int) -> Bool {
  if place == 0 { return not @times[0].is_work }
  if @times[place - 1].is_work { return false }
  if place < @times.size { return not @times[place].is_work }
  @burners > 0 or @degrees is not none or @uses.any(use => use.place == place)
}

// Whether the cook is busy, for each minute of the step that comes before a mark at this place.
fn Draft.hands_before(self, place: Int) -> List<Bool> {
  var hands = List<Bool>()
  for index, time in @times[..place] {
    if @has_minute_at(index) { hands.push(true) }
    hands.grow_by(time.minutes, time.is_work)
  }

  hands
}

fn Draft.hands(self) -> List<Bool> {
  var hands = @hands_before(@times.size)
  if @has_minute_at(@times.size) { hands.push(true) }
  hands
}

fn Draft.minutes(self) -> Int { @hands().size }

fn follows(dish: [Draft], index: Int, later: Int) -> Bool {
  dish[later].uses.any(use => use.step == index)
    or dish[index + 1..later + 1].any(between => not between.overlaps)
}

// A minute at which some food stops waiting, and the step that it goes into, or none for the van.
data Taken { minute: Int, user: Int? }

// Every time that any of this step's food is taken, if the steps start and the van leaves as given.
fn takings(dish: [Draft], index: Int, starts: [Int], leaves: Int) -> List<Taken> {
  var found = List<Taken>(), used = Set<Int>()
  for user, step in dish {
    for use in step.uses {
      if use.step != index { continue }
      used.add(use.part)
      found.push(Taken { minute: starts[user] + step.hands_before(use.place).size, user })
    }
  }

  if used.size < max(dish[index].results, 1) { found.push(Taken { minute: leaves, user: none }) }
  found
}

fn Taken.name(self) -> Text {
  if @user is some(user) { "step {user + 1}" } else { "the van" }
}

fn expect_dish_in_order(dish: [Draft], tasks: [Task], opens: Int) {
  expect tasks.size == dish.size
  for index, step in dish {
    end = tasks[index].start + step.minutes()
    expect opens <= tasks[index].start and end <= van
    for later in index + 1..dish.size {
      if follows(dish, index, later) { expect end <= tasks[later].start }
    }
  }
}

// No food is taken after it has spoiled, and the page says how long the last of it waits, and for
// what. This removes the dish's lines from the front of `printed`.
fn expect_true_waits(dish: [Draft], tasks: [Task], edit printed: List<Text>) {
  for index, step in dish {
    keeps = step.keeps else continue
    end = tasks[index].start + step.minutes()
    taken = takings(dish, index, tasks.map(task => Int(task.start)), van)
    expect taken.all(some_of_it => some_of_it.minute - end <= keeps)

    line = printed.remove(0)
    expect taken.any(last => {
      taken.all(other => other.minute <= last.minute)
        and line
          == "After step {index + 1} it waits {last.minute - end} min for {last.name()}, and keeps {keeps} min."
    })
  }
}

fn expect_room_for(minute: Int, tasks: [Task], dishes: [List<Draft>], room: Room) {
  var busy = List.filled(room.cooks, false), burners = 0
  var racks = List.filled(room.ovens, 0), dials = Map<Int, Int>()
  for task in tasks {
    step = dishes[task.dish][task.step.number - 1]
    elapsed = minute - task.start
    if step.degrees is some(degrees) and -room.preheat <= elapsed < step.minutes() {
      oven = task.oven else panic("the step has no oven")
      expect minute >= room.opens and dials.get_or_insert(oven, degrees) == degrees
      if elapsed >= 0 { racks[oven] += 1 }
    }

    if not 0 <= elapsed < step.minutes() { continue }
    burners += step.burners
    if step.hands()[elapsed] {
      expect not busy[task.cook]
      busy[task.cook] = true
    }
  }

  expect burners <= room.burners and racks.all(used => used <= room.racks)
}

// A cook reads through the step, and is at it only for the `visits` on their list. They're there
// for all of its work, to start each wait, and to add each result at the minute that its wait
// counts to.
fn expect_cook_is_there(step: Draft, visits: [Instruction]) {
  var left = visits, now = Int(visits[0].start)
  for place in 0..=step.times.size {
    if step.uses.any(use => use.place == place) {
      expect left.first() is some(visit) and visit.start <= now <= visit.end
      expect now == visits[0].start + step.hands_before(place).size
    }

    time = step.times.get(place) else break
    expect left.first() is some(visit) and visit.start <= now
    if time.is_work {
      now += time.minutes
      expect now <= left[0].end
    } else {
      now = left[0].end + time.minutes
      if left.get(1) is some(next) {
        expect next.start == now
        expect left[0].details.has("(Waiting. Come back at {time_text(now)}.)")
      }

      left = left[1..]
    }
  }
}

// Following only the instructions, each cook does one thing at a time, no work is missed, and each
// oven is at a dish's temperature from its preheating to its end.
fn expect_sound_instructions(plan: Plan, dishes: [List<Draft>], room: Room) {
  todos = instructions.of(plan)
  var free_from = List.filled(room.cooks, room.opens)
  for todo in todos {
    expect free_from[todo.cook] <= todo.start
    free_from[todo.cook] = todo.end
  }

  var work = 0
  for task in plan.tasks {
    step = dishes[task.dish][task.step.number - 1]
    work += step.hands().count(is_busy => is_busy)
    expect todos.any(todo => {
      todo.cook == task.cook and todo.start == task.start and todo.details.has(task.step.wording)
    })

    name = "Dish {task.dish}, step {task.step.number}"
    visits = todos.filter(todo => todo.cook == task.cook and todo.heading.contains(name))
    expect_cook_is_there(step, visits)

    (some(oven), some(degrees)) = (task.oven, step.degrees) else continue
    prefix = "Set oven {oven + 1} to "
    last = todos.last_where(todo => {
      todo.heading.starts_with(prefix) and todo.start < task.start + step.minutes()
    }) else panic("the oven is never set")

    expect last.heading == "{prefix}{degrees}°F" and last.start <= task.start - room.preheat
  }

  expect todos.sum(todo => todo.end - todo.start) == work
}

// Returns how many dishes were planned.
fn act_out(seed: Int) -> Int {
  var rng = random.new(seed)
  room = Room {
    opens: rng.below(60),
    cooks: 1 + rng.below(3),
    ovens: rng.below(3),
    racks: 1 + rng.below(2),
    burners: rng.below(4),
    preheat: rng.below(16),
  }

  dishes = List.filled_by(6, _ => draw_dish(edit rng))
  recipes =
    List.filled_by(dishes.size, dish => recipe.parse(recipe_text(dishes[dish], "Dish {dish}")))
  made = schedule.make(kitchen.parse(kitchen_text(room)), recipes)

  page = report.text(made)
  var waits = page.lines().filter(line => line.contains(" it waits ")).map(line => copy line.trim())
  for index, dish in dishes {
    tasks = made.plan.tasks.filter(task => task.dish == index)
    if made.left_out.has(index) {
      expect tasks.is_empty()
    } else {
      expect_dish_in_order(dish, tasks, room.opens)
      expect_true_waits(dish, tasks, edit waits)
    }
  }

  expect waits.is_empty()
  for minute in 0..van { expect_room_for(minute, made.plan.tasks, dishes, room) }
  expect_sound_instructions(made.plan, dishes, room)
  dishes.size - made.left_out.size
}

test "any menu's plan can be acted out" (seed: Int) { _ = act_out(seed) }

// This asks nothing of the scheduler, so it also covers the steps of dishes that are left out.
test "any step's cook is busy for its work and its unwritten minutes, and no others" (seed: Int) {
  var rng = random.new(seed)
  dish = draw_dish(edit rng)
  for index, step in recipe.parse(recipe_text(dish)).steps {
    hands =
      List.filled_by(step.minutes, minute => step.work.any(span => span.start <= minute < span.end))
    expect hands == dish[index].hands()
  }
}

test "the generated menus are hard enough that some dishes fit and some don't" {
  planned = List.filled_by(200, seed => act_out(seed)).sum()
  expect 400 < planned < 900
}

// Tries every start for step `index` and those before it, given the starts of the later ones.
fn search(
  edit board: Board,
  dish: [Draft],
  steps: [recipe.Step],
  index: Int,
  edit starts: List<Int>,
) -> Bool {
  if index < 0 { return true }
  var deadline = van
  for later in index + 1..dish.size {
    if follows(dish, index, later) { deadline = min(deadline, starts[later]) }
  }

  taken = takings(dish, index, starts, van)
  while board.latest_task(0, steps[index], deadline, none) is some(task) {
    if dish[index].keeps is some(keeps) and taken.any(it => it.minute - task.end() > keeps) {
      break
    }

    starts[index] = task.start
    board.book(task)
    if search(edit board, dish, steps, index - 1, edit starts) { return true }
    board.release(task)
    deadline = task.end() - 1
  }

  false
}

// The priority rule isn't sure to find a plan, but on these it should do as well as a full search.
test "a lone dish of up to three steps fits just when a full search finds room" {
  for seed in 0..400 {
    var rng = random.new(seed)
    dish = copy draw_dish(edit rng).first_items(3)
    room = Room { opens: 59, cooks: 1, ovens: 1, racks: 2, burners: 2, preheat: 10 }
    (place, lone) = (kitchen.parse(kitchen_text(room)), recipe.parse(recipe_text(dish)))
    var board = Board.new(place), starts = List.filled(dish.size, 0)
    expect schedule.make(place, [lone]).left_out.is_empty()
      == search(edit board, dish, lone.steps, dish.size - 1, edit starts)
  }
}

import ./samples { kitchen_with_shifts, recipes_of, small_kitchen }
import ./schedule

fn listing(cooks: Str, dishes: [Str]) -> List<Text> {
  plan = schedule.make(small_kitchen(cooks), recipes_of(dishes)).plan
  of(plan).map(
    todo => ([todo.when(), plan.kitchen.cooks[todo.cook].name, todo.heading] + todo.details).join(
      " | "
    )
  )
}

test "a cook is called back to a step after its waiting" {
  stew =
    "Simmer on a [tool: burner] for [wait: 9 min], stir for [work: 2 min], give it [wait: 7 min]."
  expect listing("Ana", ["{stew} / Cool for [wait: 9 min]."]) == [
    "01:30-01:31 | Ana | Dish 1, step 1 | Simmer on a burner for 9 min, stir for 2 min, give it 7 min. | (Waiting. Come back at 01:40.)",
    "01:40-01:42 | Ana | Back to Dish 1, step 1 (see 01:30) | (Waiting. Come back at 01:49.)",
    "01:49-01:50 | Ana | Back to Dish 1, step 1 (see 01:30) | Finish it, and clear the burner.",
    "01:50-01:51 | Ana | Dish 1, step 2 | Cool for 9 min. | (Waiting. It's done at 02:00.)",
  ]
}

test "the line for a turn comes last, but for one that says to wait or to finish" {
  (marks, entry) = each(
    (
      "[work: 2 min] [heat: 180C] [work: 3 min]",
      "01:55-02:00 | Ana | Dish 1, step 1, in oven 1 | oven at 425F 2 min 180C 3 min | (At 01:57, turn oven 1 to 180°C.)",
    ),
    (
      "[work: 2 min] [heat: 425F] [wait: 7 min]",
      "01:50-01:52 | Ana | Dish 1, step 1, in oven 1 | oven at 425F 2 min 425F 7 min | (At 01:52, turn oven 1 to 425°F.) | (Waiting. Come back at 01:59.)",
    ),
    (
      "[wait: 6 min] [heat: 180C] [work: 3 min]",
      "01:57-02:00 | Ana | Back to Dish 1, step 1 (see 01:50) | (At 01:57, turn oven 1 to 180°C.) | Finish it, and clear oven 1.",
    ),
  )
  lines = listing("Ana", ["[tool: oven at 425F] {marks}"])
  expect lines.filter(line => line.contains("turn oven")) == [entry]
}

test "a cook whose shift ends at the turn is still the one to turn the dial" {
  kitchen = kitchen_with_shifts("Ana, Ben", "Ana until 1:30, Ben from 1:30")
  roast = "[tool: oven at 425F] [work: 5 min] [heat: 350F] [wait: 29 min]"
  todos = of(schedule.make(kitchen, recipes_of([roast])).plan)
  expect todos[1].cook == 0
    and todos[1].details[1..]
      == ["(At 01:30, turn oven 1 to 350°F.)", "(Waiting. Ben takes over at 01:59.)"]
}

fn settings(cooks: Str, dishes: [Str]) -> List<Text> {
  listing(cooks, dishes).filter(line => line.contains("Set oven"))
}

test "an oven is set once for each run of dishes at one temperature" {
  dishes = [
    "[wait: 28 min] [tool: oven at 350F]",
    "[wait: 18 min] [tool: oven at 350F]",
    "[wait: 8 min] [tool: oven at 220C]",
  ]
  expect settings("Ana", dishes)
    == ["01:00 | Ana | Set oven 1 to 220°C", "01:20 | Ana | Set oven 1 to 350°F"]
}

test "an oven stays at what its dial was turned to, until it's empty for a preheat's time" {
  pie = "[wait: 9 min] [tool: oven at 425F] [heat: 200C] [wait: 8 min]"
  expect settings("Ana", ["{pie} / [work: 9 min] / [work: 10 min] [tool: oven at 392F]"])
    == ["01:11 | Ana | Set oven 1 to 425°F"]

  degrees = each(392, 425)
  expect settings("Ana", ["{pie} / [work: 30 min] / [work: 10 min] [tool: oven at {degrees}F]"])
    == ["00:50 | Ana | Set oven 1 to 425°F", "01:20 | Ana | Set oven 1 to {degrees}°F"]
}

// The lines for setting an oven and for leaving it on, each after the time that its entry ends.
fn oven_lines(kitchen: Kitchen, dishes: [Str]) -> List<Text> {
  of(schedule.make(kitchen, recipes_of(dishes)).plan).filter_map(todo => {
    line = todo.details.last() else todo.heading
    if todo.oven_setting is not none or line.starts_with("(Leave ") {
      "{time_text(todo.end)} {line}"
    } else {
      none
    }
  })
}

const short_bake = "[work: 10 min] [tool: oven at 350F]"

test "an oven is left on for less than a preheat's time, and otherwise set again" {
  expect oven_lines(small_kitchen("Ana"), ["{short_bake} / [work: 9 min] / {short_bake}"])
    == ["01:21 Set oven 1 to 350°F", "01:41 (Leave oven 1 on.)"]
  expect oven_lines(small_kitchen("Ana"), ["{short_bake} / [work: 10 min] / {short_bake}"])
    == ["01:20 Set oven 1 to 350°F", "01:40 Set oven 1 to 350°F"]
}

test "an oven that needs no preheat is set again for a dish that goes straight in" {
  expect oven_lines(Kitchen { ..small_kitchen("Ana"), preheat: 0 }, ["{short_bake} / {short_bake}"])
    == ["01:40 Set oven 1 to 350°F", "01:50 Set oven 1 to 350°F"]
}

test "an oven isn't left on for a dish that comes out in the same minute, or is in another" {
  expect oven_lines(small_kitchen("Ana, Ben"), [short_bake, short_bake])
    == ["01:40 Set oven 1 to 350°F"]
  expect oven_lines(small_kitchen("Ana", "2 ovens"), [
    "{short_bake} / [work: 10 min] [tool: oven at 400F]",
  ]) == ["01:30 Set oven 2 to 350°F", "01:40 Set oven 1 to 400°F"]
}

test "a dish that joins another, before its dial is turned or after, needs no setting" {
  pie = "[wait: 19 min] [tool: oven at 425F] [heat: 350F] [wait: 38 min]"
  others = ["425F", "350F"].map(heat => "[wait: 5 min] [tool: oven at {heat}]")
  expect settings("Ana", [pie, others[0], others[1]]) == ["00:50 | Ana | Set oven 1 to 425°F"]
}

test "nobody is interrupted to set an oven" {
  dish = "[work: 30 min] / [wait: 18 min] [tool: oven at 350F]"
  expect settings("Ana", [dish]) == ["01:10 | Ana | Set oven 1 to 350°F"]
  expect settings("Ana, Ben", [dish]) == ["01:30 | Ben | Set oven 1 to 350°F"]
}

test "an oven is set by its dish's cook, if they're free" {
  dishes = ["[work: 20 min] [keeps: 0 min]", "[wait: 18 min] [tool: oven at 350F]"]
  expect settings("Ana, Ben", dishes) == ["01:30 | Ben | Set oven 1 to 350°F"]
}

test "a tool is cleared unless the dish keeps as many as the step had" {
  (first, next, finish) = each(
    ("burner", "burner", "Finish it."),
    ("burner", "2 burners", "Finish it."),
    ("2 burners", "burner", "Finish it, and clear the burners."),
    ("oven at 350F", "oven at 350F", "Finish it, and clear oven 1. | (Leave oven 1 on.)"),
  )
  lines = listing("Ana", ["[wait: 9 min] [tool: {first}] / [work: 1 min] [tool: {next}]"])
  expect lines.has("01:58-01:59 | Ana | Back to Dish 1, step 1 (see 01:48) | {finish}")
}

test "an oven is set by a cook who's there, even at either end of their shift" {
  (shifts, setter) = each(
    ("Ana until 1:31, Ben from 1:30", "Ben"),
    ("Ana until 1:31, Ben from 1:31", "Ana"),
    ("Ana until 1:30, Ben from 1:31, Cy from 1:00 until 1:31", "Ana"),
    ("Ana until 1:29, Ben from 1:31, Cy from 1:00 until 1:31", "Cy"),
  )
  kitchen =
    kitchen_with_shifts(if shifts.contains("Cy") { "Ana, Ben, Cy" } else { "Ana, Ben" }, shifts)
  todos = of(schedule.make(kitchen, recipes_of(["[wait: 18 min] [tool: oven at 350F]"])).plan)
  expect todos[0].oven_setting is not none and todos[0].start == 90
  expect kitchen.cooks[todos[0].cook].name == setter
}

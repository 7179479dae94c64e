import random
import ./plan { Plan }
import ./samples { kitchen_with_shifts, recipes_of, small_kitchen }
import ./schedule

// Why the last dish is left out, or "" if it isn't.
fn why(cooks: Str, dishes: [Str], tools: Str = "1 oven, 2 burners") -> Text {
  made = schedule.make(small_kitchen(cooks, tools), recipes_of(dishes))
  made.left_out.get(dishes.size - 1)?.join(" ") else ""
}

test "a missing tool is named" {
  expect why("Ana", ["[work: 1 min] / [work: 1 min] [tool: wok]"])
    == "Step 2 needs \"wok\": it takes 1, and the kitchen has 0."
  expect why("Ana", ["[work: 1 min] [tool: burner] [tool: 2 burners]"])
    == "Step 1 needs \"burner\": it takes 3, and the kitchen has 2."
  expect why("Ana", ["[work: 1 min] [tool: oven at 180C]"], "1 burner")
    == "Step 1 needs an oven, and the kitchen has none."
}

test "a dish that's longer than the morning says by how much" {
  expect why("Ana", ["[work: 111 min] [tool: oven at 180C]"])
    == "It takes at least 2 h 1 min, and there's only 2 h from opening until the van."
  expect why("Ana", ["[work: 110 min] [tool: oven at 180C]"]) == ""
}

test "a recipe that can't meet its own holding time is blamed for it" {
  rest = "[work: 10 min] / Meanwhile [work: 4 min] / [uses: batter] [work: 3 min]"
  expect why("Ana, Ben", ["[work: 1 min] [makes: batter] [keeps: 10 min] / {rest}"]) == ""
  expect why("Ana, Ben", ["[work: 1 min] [makes: batter] [keeps: 9 min] / {rest}"])
    == "After step 1 it keeps only 9 min, but the steps between that and step 4 take 10 min."
      + " The recipe has to change."
  expect why("Ana", ["[work: 1 min] [keeps: 9 min] / [work: 4 min] / [work: 6 min]"])
    == "After step 1 it keeps only 9 min, but the steps between that and the van take 10 min."
      + " The recipe has to change."
}

test "a recipe is blamed for the time before a mark, only in the step where it goes in last" {
  batter = "[work: 1 min] [makes: batter] [keeps: 9 min]"
  late = "[work: 6 min] [uses: batter] [work: 1 min]"
  expect why("Ana", ["{batter} / [work: 3 min] / {late}"]) == ""
  expect why("Ana", ["{batter} / [work: 4 min] / {late}"])
    == "After step 1 it keeps only 9 min, but step 3 can't use it until 10 min later."
      + " The recipe has to change."
  expect why("Ana", ["{batter} / {late} / [work: 3 min] / [uses: batter] [work: 1 min]"])
    == "After step 1 it keeps only 9 min, but the steps between that and step 4 take 10 min."
      + " The recipe has to change."
  expect why("Ana", ["{batter} [makes: scraps] / [work: 4 min] / {late}"])
    == "After step 1 it keeps only 9 min, but the steps between that and the van take 11 min."
      + " The recipe has to change."
}

test "a wait that other work made too long counts until the result goes in" {
  whip = "[work: 5 min] [keeps: 7 min]"
  fold = "[work: 3 min] [uses: a] [uses: b]"
  expect why("Ana", ["{whip} [makes: a] / Meanwhile {whip} [makes: b] / {fold}"])
    == "There's no time for step 1 after the kitchen opens at 00:00."
      + " After step 1 it would wait 8 min for step 3, and it keeps only 7 min, so step 3 had to move earlier."
      + " Step 1 can't be done at 01:52-01:57, because no cook is free (busy with its other steps)."
      + " {not_every_way}"
}

test "a dish that would be held too long names the dish that has the oven" {
  pie = "[wait: 38 min] [tool: oven at 400F] [keeps: 5 min]"
  expect why("Ana, Ben", [pie, "[wait: 18 min] [tool: oven at 325F] [keeps: 49 min]"])
    == "After step 1 it would wait 50 min for the van, and it keeps only 49 min."
      + " Step 1 can't be done at 01:40-02:00, because no oven has a rack free at 325°F"
      + " (in use for Dish 1 at 400°F)."
}

test "the step that lost most time is blamed, and not just the one that ran out" {
  stew = "[wait: 58 min] [tool: 2 burners] [keeps: 0 min]"
  expect why("Ana", [stew, "[work: 55 min] / [work: 10 min] [tool: burner]"])
    == "There's no time for step 1 after the kitchen opens at 00:00."
      + " Step 2 can't be done at 01:50-02:00, because it can't get the burner (in use for Dish 1);"
      + " and no cook is free (busy with Dish 1)."
}

test "a dish can be in its own way" {
  expect why("Ana", ["[work: 70 min] / Meanwhile [work: 60 min]"])
    == "There's no time for step 2 after the kitchen opens at 00:00."
      + " Step 2 can't be done at 01:00-02:00, because no cook is free (busy with its other steps)."
      + " {not_every_way}"
}

test "its own steps are named too, if the other dishes leave a cook free" {
  expect why("Ana, Ben", [
    "[work: 120 min] [keeps: 0 min]",
    "[work: 70 min] / Meanwhile [work: 60 min]",
  ])
    == "There's no time for step 2 after the kitchen opens at 00:00."
      + " Step 2 can't be done at 01:00-02:00, because no cook is free (busy with Dish 1, its other steps)."
      + " {not_every_way}"
}

test "a holding time that used up the morning is named" {
  whip = "[work: 5 min] [keeps: 2 min]"
  dish = "{whip} [makes: a] / Meanwhile {whip} [makes: b] / [uses: a] [uses: b] [work: 1 min]"
  expect why("Ana, Ben", [dish]) == ""
  expect why("Ana", [dish])
    == "There's no time for step 1 after the kitchen opens at 00:00."
      + " After step 1 it would wait 5 min for step 3, and it keeps only 2 min, so step 3 had to move earlier."
      + " Step 1 can't be done at 01:54-01:59, because no cook is free (busy with its other steps)."
      + " {not_every_way}"
}

test "a dish that a cleverer plan would fit isn't said to be impossible" {
  dish = "[work: 1 min] [wait: 30 min] [wait: 2 min] [tool: oven at 400F]"
    + " / [wait: 28 min] [wait: 3 min] [work: 3 min] [wait: 2 min] [tool: oven at 400F] [keeps: 59 min]"
    + " / Meanwhile [work: 18 min] [tool: oven at 350F]"
  expect why("Ana", [dish])
    == "There's no time for step 1 after the kitchen opens at 00:00."
      + " Step 3 can't be done at 01:42-02:00, because no oven has a rack free at 350°F"
      + " (in use for its other steps); and no cook is free (busy with its other steps)."
      + " That's with its steps placed by the priority rule, which doesn't try every way."

  recipes = recipes_of([dish])
  tasks = recipes[0].steps.map(step => {
    Task {
      dish: 0,
      step,
      start: [18, 53, 102][step.number - 1],
      cooks: step.work.map(_ => Size(0)),
      oven: 0,
    }
  })

  expect Plan.of(small_kitchen("Ana"), recipes, tasks) succeeds
}

test "a dish that takes a tool only as the step ends isn't named" {
  dishes = [
    "[work: 10 min] [tool: burner] [keeps: 0 min]",
    "[work: 20 min] [tool: burner] [keeps: 10 min]",
    "[work: 5 min] [tool: burner] [keeps: 11 min] / [work: 10 min]",
  ]
  expect why("Ana, Ben", dishes, "1 burner")
    == "After step 1 it would wait 30 min for the van, and it keeps only 11 min."
      + " Step 1 can't be done at 01:45-01:50, because it can't get the burner (in use for Dish 2)."
}

test "a step that had to move because its tool couldn't be kept says who had the tool" {
  rolls = "[work: 10 min] [wait: 8 min] [work: 10 min] [wait: 32 min] [keeps: 5 min]"
  eggs = "[wait: 5 min] [tool: pot] / [wait: 41 min] [keeps: 20 min]"
  stew = "[work: 10 min] [tool: pot] / [wait: 30 min] [tool: pot] [keeps: 59 min]"
  expect why("Ana", [rolls, eggs, stew], "1 pot")
    == "After step 2 it would wait 1 h for the van, and it keeps only 59 min."
      + " Step 2 can't be done at 01:28-02:00, because it can't keep the pot from 01:00 until then"
      + " (in use for Dish 2)."
}

test "a step can't have the tool that its own dish is keeping" {
  pot = "[work: 10 min] [tool: pot]"
  dish = "{pot} [makes: beef] / Meanwhile [uses: beef] {pot} / {pot}"
  expect why("Ana", [dish], "2 pots") == ""
  expect why("Ana", [dish], "1 pot")
    == "There's no time for step 1 after the kitchen opens at 00:00."
      + " Step 3 can't be done at 01:50-02:00, because it can't keep the pot from 01:40 until then"
      + " (in use for its other steps). {not_every_way}"
}

test "the cooks who are away for some of the work are named, and an empty part is dropped" {
  kitchen = kitchen_with_shifts("Ana, Ben, Cy", "Cy until 1:50, Ben from 1:45, Ana from 1:41")
  (other, parts) = each(
    ("[work: 1 min] [keeps: 0 min]", "busy with Dish 1; away: Ana, Ben, Cy"),
    ("[work: 1 min] [keeps: 1 day]", "away: Ana, Ben, Cy"),
  )
  made = schedule.make(kitchen, recipes_of([other, "[work: 20 min] [keeps: 5 min]"]))
  expect made.left_out[1][1]
    == "Step 1 can't be done at 01:40-02:00, because no cook is free ({parts})."
}

test "later holding times that a dish could meet never change what's said of it" (seed: Int) {
  var rng = random.new(seed)

  // One cook can't finish both of the first two steps in time, wherever they're tried.
  work = 2 + rng.below(6)
  job = "[work: {work} min] [keeps: {rng.below(work)} min]"
  var steps = [
    "{job} [makes: a]",
    "Meanwhile {job} [makes: b]",
    "[uses: a] [uses: b] [work: 1 min]",
  ].map(step => copy step)
  var limited = copy steps
  for link in 0..1 + rng.below(4) {
    between = if rng.chance(0.3) { 1 + rng.below(5) } else { 0 }
    steps[steps.size - 1].add(" [makes: part {link}]")
    limited[steps.size - 1].add(" [makes: part {link}] [keeps: {between + rng.below(20)} min]")

    var more = List<Text>()
    if between > 0 { more.push("[work: {between} min]") }
    more.push("[uses: part {link}] [work: {1 + rng.below(5)} min]")
    steps.extend(more)
    limited.extend(more)
  }

  expect why("Ana", [steps.join(" / ")]).contains("so step 3 had to move earlier")
  expect why("Ana", [limited.join(" / ")]) == why("Ana", [steps.join(" / ")])
}

const fool = "[work: 6 min] [makes: fruit] [keeps: 5 min] / Meanwhile [work: 6 min] [makes: cream] [keeps: 5 min]"
  + " / [uses: fruit] [uses: cream] [work: 2 min]"

const fruit_is_blamed = "After step 1 it would wait 6 min for step 3, and it keeps only 5 min, so step 3 had to move earlier."

test "a short move is still the cause if it runs a step into another dish" {
  stock = "[work: 40 min] [wait: 30 min] [keeps: 0 min]"
  (ending, trouble) = each(
    (
      "[makes: fool] [keeps: 30 min] / [uses: fool] [work: 5 min]",
      "There's no time for step 1 after the kitchen opens at 00:00.",
    ),
    (
      "[keeps: 30 min]",
      "After step 3 it would wait 1 h 10 min for the van, and it keeps only 30 min.",
    ),
  )
  expect why("Ana", [stock, "{fool} {ending}"])
    .starts_with("{trouble} {fruit_is_blamed} Step 1 can't")
}

test "a holding time that's exceeded anyway is blamed, though a step in its wait moved for another" {
  stock = "[tool: 2 burners] [wait: 53 min] [wait: 4 min] [keeps: 0 min]"
  dish = "[work: 58 min] / [tool: burner] [work: 5 min] [makes: sauce] [keeps: 30 min]"
    + " / [work: 1 min] [makes: egg] [keeps: 0 min] / [uses: egg] [work: 3 min]"
    + " / [uses: sauce] [work: 1 min]"
  expect why("Ana", [stock, dish])
    == "There's no time for step 1 after the kitchen opens at 00:00."
      + " After step 2 it would wait 58 min for step 5, and it keeps only 30 min, so step 5 had to move earlier."
      + " Step 2 can't be done at 01:45-01:50, because it can't get the burner (in use for Dish 1)."
}

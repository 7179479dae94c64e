import ./samples { recipe_of }

test "a step that overlaps still waits for what it uses" {
  recipe = recipe_of(
    "[work: 9 min] [makes: a] / Meanwhile [work: 5 min] [makes: b] [makes: c]"
      + " / Meanwhile [work: 2 min] [uses: b] / [work: 1 min] [uses: a]"
  )
  flow = Flow.new(recipe, 0)
  expect flow.steps.map(links => links.next) == [[3], [2, 3], [3], []]
  expect flow.steps.map(links => links.users.map(user => user.step)) == [[3], [2], [], []]
  expect flow.steps.map(links => links.goes_to_van) == [false, true, true, true]
  expect flow.steps.map(links => links.earliest_end) == [9, 5, 7, 10] and flow.minutes() == 10
}

test "the oven heats up during the steps before it" {
  bake = "[work: 20 min] [tool: oven at 180C]"
  expect Flow.new(recipe_of("[work: 4 min] / {bake}"), 10).minutes() == 30
  expect Flow.new(recipe_of("[work: 14 min] / {bake}"), 10).minutes() == 34
}

test "the first step to name a tool keeps it for the next ordinary step, if that names it too" {
  steps = [
    "[tool: 3 pots] [tool: oven at 350F]",
    "Meanwhile [tool: pot] [tool: pan] [tool: pan] [tool: wok]",
    "[tool: 2 pots] [tool: 3 pans] [tool: oven at 350F]",
    "Meanwhile [tool: wok]",
    "Then",
    "[tool: pot]",
  ]
  flow = Flow.new(recipe_of(steps.map(step => "{step} [work: 1 min]").join(" / ")), 0)
  expect flow.steps.map(links => links.kept_tools) == [
    [KeptTools { step: 2, kind: "pot", name: "pots", count: 2 }],
    [KeptTools { step: 2, kind: "pan", name: "pan", count: 2 }],
    [],
    [],
    [],
    [],
  ]
}

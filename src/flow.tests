import ./samples { recipe_of }

test "a step that overlaps still waits for what it uses" {
  recipe = recipe_of(
    "[work: 9 min] [makes: a] / Meanwhile [work: 5 min] [makes: b] [makes: c]"
      + " / Meanwhile [work: 2 min] [uses: b] / [work: 1 min] [uses: a]"
  )
  flow = Flow.new(recipe, 0)
  expect flow.steps.map(links => links.next) == [[3], [2, 3], [3], []]
  expect flow.steps.map(links => links.users.map(user => user.step)) == [[3], [2], [], []]
  expect flow.steps.map(links => links.goes_to_van) == [false, true, true, true]
  expect flow.steps.map(links => links.earliest_end) == [9, 5, 7, 10] and flow.minutes() == 10
}

test "the oven heats up during the steps before it" {
  bake = "[work: 20 min] [tool: oven at 180C]"
  expect Flow.new(recipe_of("[work: 4 min] / {bake}"), 10).minutes() == 30
  expect Flow.new(recipe_of("[work: 14 min] / {bake}"), 10).minutes() == 34
}

import ./samples { kitchen_with_shifts, recipes_of, small_kitchen }

// The minute at which a step starts, its cook and its oven.
type Placed = (Int, Int, Int?)

fn check(dishes: [Str], placed: [Placed]) {
  check_in(small_kitchen("A, B, C", "2 ovens, 2 burners"), dishes, placed)
}

fn check_in(kitchen: Kitchen, dishes: [Str], placed: [Placed]) {
  recipes = recipes_of(dishes)
  var tasks = List<Task>()
  for dish, recipe in recipes {
    for step in recipe.steps {
      (start, cook, oven) = placed.get(tasks.size) else break
      tasks.push(Task {
        dish,
        step,
        start,
        cooks: step.work.map(_ => Size(cook)),
        oven: oven.map(number => Size(number)),
      })
    }
  }

  _ = Plan.of(kitchen, recipes, tasks)
}

test "a cook can work during a wait, but not during other work" {
  dishes = ["[work: 5 min] [wait: 10 min] [work: 5 min]", "[work: 10 min]"]
  check(dishes, [(0, 0, none), (5, 0, none)])
  check(dishes, [(0, 0, none), (0, 1, none)])
  expect check(dishes, [(0, 0, none), (each(4, 6), 0, none)]) fails :hands
}

test "an oven changes temperature only when it's empty, and that takes time" {
  dishes = ["[work: 10 min] [tool: oven at 200C]", "[work: 10 min] [tool: oven at 200F]"]
  check(dishes, [(10, 0, 0), (30, 1, 0)])
  check(dishes, [(10, 0, 0), (10, 1, 1)])
  expect check(dishes, [(10, 0, 0), (each(10, 20, 29), 1, 0)]) fails :heat
}

test "a dial is turned only where every dish in the oven needs it, or is out" {
  pie = "[work: 20 min] [tool: oven at 425F] [heat: 350F] [work: 40 min]"
  (other, good, bad) = each(
    ("[work: 10 min] [tool: oven at 425F]", 20, 21),
    ("[work: 10 min] [tool: oven at 425F]", 80, 79),
    ("[work: 10 min] [tool: oven at 350F]", 40, 39),
    ("[work: 10 min] [tool: oven at 425F] [heat: 350F] [work: 5 min]", 20, each(19, 21)),
  )
  check([pie, other], [(10, 0, 0), (good, 1, 0)])
  expect check([pie, other], [(10, 0, 0), (bad, 1, 0)]) fails :heat
}

test "dishes at one temperature share an oven while it has racks" {
  dishes = ["200C", "392F", "200C"].map(heat => "[work: 10 min] [tool: oven at {heat}]")
  check([dishes[0], dishes[1], dishes[2]], [(10, 0, 0), (10, 1, 0), (20, 2, 0)])
  expect check([dishes[0], dishes[1], dishes[2]], [(10, 0, 0), (10, 1, 0), (19, 2, 0)]) fails :racks
}

test "a step follows the one before, and under meanwhile only what it uses" {
  first = "[work: 10 min] [makes: stock]"
  second = each("[work: 1 min]", "Meanwhile [work: 1 min] [uses: stock]")
  check(["{first} / Meanwhile [work: 1 min]"], [(0, 0, none), (0, 1, none)])
  check(["{first} / {second}"], [(0, 0, none), (10, 1, none)])
  expect check(["{first} / {second}"], [(0, 0, none), (9, 1, none)]) fails :order
}

test "a holding time runs until the result is used" {
  dish = "[work: 10 min] [makes: batter] [keeps: 5 min] / [uses: batter] [work: 1 min]"
  check([dish], [(0, 0, none), (15, 0, none)])
  expect check([dish], [(0, 0, none), (16, 0, none)]) fails :holding
}

test "a holding time runs on into the using step, until the last of its results goes in" {
  user = each(
    "[work: 3 min] [uses: a] [uses: b] [work: 9 min]",
    "[uses: a] [wait: 2 min] [uses: b]",
    "[uses: b] [work: 3 min] [uses: a]",
  )
  dish = "[work: 10 min] [makes: a] [makes: b] [keeps: 5 min] / {user}"
  check([dish], [(0, 0, none), (12, 0, none)])
  expect check([dish], [(0, 0, none), (13, 0, none)]) fails :holding
}

test "a holding time runs until the van for whatever no step uses" {
  rest = each(" / ", "[makes: a] / ", "[makes: a] [makes: b] / [uses: a]")
  dish = "[work: 10 min] [keeps: 30 min] {rest} [work: 1 min]"
  check([dish], [(80, 0, none), (90, 0, none)])
  expect check([dish], [(79, 0, none), (90, 0, none)]) fails :holding
}

test "a result of the same name in another dish doesn't end a holding time" {
  dishes = [
    "[work: 1 min] [makes: a] [keeps: 9 min]",
    "[work: 1 min] [makes: a] / [work: 1 min] [uses: a]",
  ]
  expect check(dishes, [(0, 0, none), (1, 0, none), (2, 0, none)]) fails :holding
}

test "a tool is held through a step's waiting" {
  dishes = ["[wait: 8 min] [tool: burner]", "[work: 5 min] [tool: 2 burners]"]
  check(dishes, [(0, 0, none), (10, 1, none)])
  expect check(dishes, [(0, 0, none), (each(2, 9), 1, none)]) fails :tools
}

test "everything happens between opening and the van, preheating too" {
  check(["[work: 120 min]"], [(0, 0, none)])
  expect check(["[work: 120 min]"], [(1, 0, none)]) fails :hours
  expect check(["[work: 1 min] [tool: oven at 200C]"], [(9, 0, 0)]) fails :hours
}

test "a plan can't name a cook, an oven or a tool that isn't there" {
  expect check(["[work: 1 min]"], [(0, 3, none)]) fails :missing
  expect check(["[work: 1 min] [tool: wok]"], [(0, 0, none)]) fails :missing
  expect check(["[work: 1 min] [tool: oven at 200C]"], [(10, 0, 2)]) fails :missing
  expect check(["[work: 1 min] [tool: oven at 200C]"], [(10, 0, none)]) fails :missing
}

test "a dish is planned whole or not at all" {
  check(["[work: 1 min] / [work: 1 min]"], [])
  expect check(["[work: 1 min] / [work: 1 min]"], [(0, 0, none)]) fails :whole_dishes
}

test "a tool is kept between two steps that name it, by the smaller count" {
  (first, second) = each(("burner", "burner"), ("2 burners", "burner"), ("burner", "2 burners"))
  stew = "[work: 5 min] [tool: {first}] / [work: 5 min] [tool: {second}]"
  placed: List<Placed> = [(0, 0, none), (20, 0, none), (each(5, 19), 1, none)]
  check([stew, "[work: 1 min] [tool: burner]"], placed)
  expect check([stew, "[work: 1 min] [tool: 2 burners]"], placed) fails :tools
}

test "a cook can be away for a wait, but not for a minute of work" {
  kitchen = kitchen_with_shifts("A, B", "A from 0:10 until 0:15, A from 0:25 until 0:30")
  dishes = ["[work: 5 min] [wait: 10 min] [work: 5 min]"]
  check_in(kitchen, dishes, [(10, 0, none)])
  expect check_in(kitchen, dishes, [(each(9, 11, 25), 0, none)]) fails :shifts
}

test "a step changes hands only where its cook is leaving, and the other is there and free" {
  recipes = recipes_of(["[work: 5 min] [wait: 10 min] [work: 5 min]", "[work: 1 min]"])
  (shifts, other_start, broken) = each(
    ("A until 0:19", 14, none),
    ("A until 0:19", 15, some(BrokenRule.hands)),
    ("A until 0:20", 14, some(BrokenRule.handing_over)),
    ("A until 0:19, B until 0:15, B from 0:16", 14, some(BrokenRule.shifts)),
  )
  tasks: List<Task> = [
    Task { dish: 0, step: recipes[0].steps[0], start: 0, cooks: [0, 1], oven: none },
    Task { dish: 1, step: recipes[1].steps[0], start: other_start, cooks: [1], oven: none },
  ]
  kitchen = kitchen_with_shifts("A, B", shifts)
  _ = Plan.of(kitchen, recipes, tasks) catch rule {
    expect broken == rule
    return
  }

  expect broken is none
}

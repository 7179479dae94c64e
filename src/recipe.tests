import ./equipment { count_of }

const pie = """
  # Shepherd's pie
  > Serves 24. 3 kg potatoes, 2 kg lamb.

  1. Boil the potatoes on a [tool: burner] for [wait: 20 minutes], and
     crush them for [work: 5 minutes] to make the [makes: mash].
  2) Meanwhile, brown the [makes: lamb] on [tool: 2 burners] for [work: 10 min].

  Top the [uses: Lamb] with the [uses: mash] ([work: 4 min]), and bake in an [tool: oven at 400F]
  for [wait: 25-30 minutes]. It keeps for [keeps: 30-40 minutes].
  """

fn only_step(text: Str) -> Step { parse("Dish\n{text}").steps[0] }

// Returns what's said to be wrong with the step, or "" if it's read.
fn refusal(text: Str) -> Text {
  _ = only_step(text) catch mistake { return mistake.message }
  ""
}

fn work_of(text: Str) -> List<(Int, Int)> {
  only_step(text).work.map(span => (Int(span.start), Int(span.end)))
}

fn stages_of(openings: [Str]) -> List<Int> {
  steps = openings.map(opening => "{opening} for [work: 1 min].").join("\n\n")
  parse("Dish\n{steps}").steps.map(step => step.stage)
}

test "a recipe's marks are read, and its wording is kept" {
  recipe = parse(pie)
  expect recipe.title == "Shepherd's pie" and recipe.steps.map(step => step.number) == [1, 2, 3]
  expect recipe.steps[0].wording
    == "Boil the potatoes on a burner for 20 minutes, and crush them for 5 minutes to make the mash."
  expect count_of(recipe.steps[1].tools, "burner") == 2 and recipe.steps[1].makes == ["lamb"]

  bake = recipe.steps[2]
  expect bake.uses.keys() == ["lamb", "mash"]
    and bake.oven == Temperature { degrees: 400, scale: :fahrenheit }
  expect bake.minutes == 4 + 30 + 1 and bake.keeps == 30
}

test "work is kept apart from waiting, in the order written" {
  expect work_of("[work: 2 min] [work: 3 min] [wait: 10 min] [work: 1 min]") == [(0, 5), (15, 16)]
}

test "a wait takes a minute to start, and a minute to end if it holds a tool" {
  expect work_of("Cool for [wait: 10 min]") == [(0, 1)]
  expect only_step("Cool for [wait: 10 min]").minutes == 11
  expect work_of("[wait: 10 min] on a [tool: burner]") == [(0, 1), (11, 12)]
  expect work_of("[work: 2 min] [wait: 10 min] in an [tool: oven at 180C]") == [(0, 2), (12, 13)]
}

test "each two waits get a minute between them, unless there's work there" {
  between = each("", ", turn, ", "[makes: a]", "[meanwhile: then]", "[work: 1 min]")
  expect work_of("[wait: 10 min] {between} [wait: 5 min]") == [(0, 1), (11, 12)]
  expect work_of("[wait: 1 min] [wait: 1 min] [tool: burner] [wait: 1 min]")
    == [(0, 1), (2, 3), (4, 5), (6, 7)]
}

test "a last wait gets one closing minute if a result goes in after it" {
  (step, minutes) = each(
    ("[wait: 10 min] [uses: a]", 12),
    ("[wait: 10 min] [uses: a] [uses: b] [tool: burner]", 12),
    ("[uses: a] [wait: 10 min] [keeps: 5 min] [uses: a]", 12),
    ("[uses: a] [wait: 10 min] [makes: c]", 11),
    ("[wait: 10 min] [work: 2 min] [uses: a]", 13),
    ("[wait: 10 min] [uses: a] [wait: 5 min]", 17),
  )
  expect parse("Dish\n[work: 1 min] [makes: a] [makes: b]\n\n{step}").steps[1].minutes == minutes
}

test "a result goes in after the times that are written before its last mark" {
  (step, minutes) = each(
    ("[uses: a] [wait: 30 min] [work: 2 min]", 0),
    ("[work: 4 min] [uses: a] [work: 2 min]", 4),
    ("[wait: 30 min] [uses: a] [work: 2 min]", 31),
    ("[work: 4 min] [wait: 20-30 min] [uses: a] [work: 2 min]", 34),
    ("[wait: 30 min] [tool: burner] [uses: a]", 31),
    ("[wait: 30 min] [uses: a] [wait: 5 min]", 31),
    ("[wait: 30 min] [wait: 5 min] [uses: a]", 37),
    ("[uses: a] [work: 3 min] [uses: A] [work: 2 min]", 3),
  )
  expect parse("Dish\n[work: 1 min] [makes: a]\n\n{step}").steps[1].uses["a"] == minutes
}

test "the dial is turned when a result would go in, and that adds no work and no wait" {
  (marks, minute) = each(
    ("[wait: 15 min] HERE [wait: 40 min]", 16),
    ("[wait: 15 min] HERE [work: 2 min]", 16),
    ("[work: 4 min] HERE [wait: 40 min]", 4),
    ("[work: 4 min] HERE [work: 2 min]", 4),
    ("[wait: 9 min] [wait: 5 min] [uses: a] HERE [uses: a] [wait: 1 min] [uses: a]", 16),
  )
  [turned, plain] = ["[heat: 180 °c]", ""].map(mark => {
    step = "{marks.replace("HERE", mark)} [tool: oven at 425F]"
    parse("Dish\n[work: 1 min] [makes: a]\n\n{step}").steps[1]
  }) else panic("there are two")

  expect turned.turn == Turn { minute, temperature: Temperature { degrees: 180, scale: :celsius } }
  expect plain.turn is none and turned.oven == plain.oven
  expect (turned.minutes, turned.work, turned.uses) == (plain.minutes, plain.work, plain.uses)
}

test "a heat mark needs a temperature, an oven, no second, and a time on each side" {
  oven = "[tool: oven at 425F]"
  (step, words) = each(
    ("{oven} [wait: 9 min] [heat: low] [wait: 9 min]", "isn't a temperature"),
    ("{oven} [wait: 9 min] [heat: 350] [wait: 9 min]", "isn't a temperature"),
    ("{oven} [wait: 9 min] [heat: 70000F] [wait: 9 min]", "isn't a temperature"),
    ("{oven} [wait: 9 min] [heat: ] [wait: 9 min]", "isn't a mark"),
    ("[tool: Dutch oven] [wait: 9 min] [heat: 350F] [wait: 9 min]", "needs a [tool: oven"),
    ("{oven} [wait: 9 min] [heat: 350F] [heat: 350F] [wait: 9 min]", "only one"),
    ("{oven} [wait: 9 min] [heat: 350F] [wait: 9 min] [heat: 300F] [work: 1 min]", "only one"),
    ("{oven} [heat: 350F] [wait: 9 min]", "before it"),
    ("{oven} [uses: dough] [heat: 350F] [wait: 9 min]", "before it"),
    ("{oven} [wait: 9 min] [heat: 350F]", "after it"),
    ("{oven} [wait: 9 min]\n[heat: 350F] [uses: dough] [keeps: 9 min]", "after it"),
    ("{oven} [heat: 350F]", "needs a [work: ...]"),
  )
  _ = parse("Bread\nMix the [makes: dough] for [work: 5 min] {oven}.\n\n{step}") catch mistake {
    expect mistake.line == 4 and mistake.message.contains(words)
    return
  }

  panic("it was read")
}

test "each mark of a tool takes another one" {
  twice = only_step("[tool: burner], [tool: Burner at low heat] [work: 1 min]")
  expect count_of(twice.tools, "burner") == 2
}

test "a mark that ends in a temperature heats the oven to it, or is refused" {
  tool = each("oven", "Ovens", "1 oven", "convection oven", "Dutch oven", "2 fryers", "")
  joint = each(" at ", " AT ", " at", " ", ", ", "@", " set to ", " at about ", " at 350-", " (")
  (heat, has_scale) = each(
    ("400F", true),
    ("400 °f", true),
    ("400 degrees Fahrenheit", true),
    ("400C", true),
    ("400 Celsius", true),
    ("400°", false),
    ("400 Degrees", false),
    ("400ºF", false),
    ("400 deg. C", false),
    ("400℉", false),
    ("400F)", false),
  )

  step = "[work: 5 min] [tool: {tool}{joint}{heat}]"
  if tool is "oven" | "Ovens" | "1 oven" and joint == " at " and has_scale {
    expect only_step(step).oven?.degrees == 400 and only_step(step).tools == []
  } else {
    expect refusal(step).contains("[tool: oven at 375F]")
  }
}

test "a tool whose name only has a number in it isn't taken for an oven" {
  tool = each("Dutch oven", "9x13 pan", "burner at 4", "400F thermometer", "jug of 2 cups")
  expect only_step("[work: 5 min] [tool: {tool}]").tools.size == 1
}

test "only a step that says so may overlap the one before" {
  expect stages_of(["Bake", "Meanwhile, chop", "In the meantime, whip", "Top"]) == [0, 0, 0, 1]
  expect stages_of(["Bake", "[meanwhile: As it bakes], chop", "At the same time, whip"])
    == [0, 0, 0]
  expect stages_of(["Meanwhile, bake", "While still hot, glaze", "Cut, and meanwhile talk"])
    == [0, 1, 2]
}

fn wordings_of(steps: Str) -> List<Text> { parse("Dish\n{steps}").steps.map(step => step.wording) }

test "a wrapped line keeps its words, though it begins like a note" {
  expect wordings_of("1. Roast for [wait: 50 min], until it reads\n   >165°F.")
    == ["Roast for 50 min, until it reads >165°F."]
}

test "a number that plainly ends a sentence begins no step, even at the margin" {
  (above, below) = each(("(gas mark", "4) until set."), ("until it reads", "165."))
  expect wordings_of("1. Bake for [wait: 9 min] {above}\n{below}")
    == ["Bake for 9 min {above} {below}"]
}

test "a list without full stops still has its steps and its notes" {
  below = each("2. Fry", " 2. Fry", "2) Fry", "> Mind the fat\nFry")
  expect wordings_of("1. Chop for [work: 5 min] until fine\n{below} for [work: 2 min]")
    == ["Chop for 5 min until fine", "Fry for 2 min"]
}

test "a step begins at its number, with or without a space" {
  number = each("2.", "2)", "2.) ", "2.\n")
  expect wordings_of("1. Boil for [wait: 20 min].\n{number}Meanwhile, chop for [work: 9 min].")
    == ["Boil for 20 min.", "Meanwhile, chop for 9 min."]
}

test "a step that can't be planned as written is refused by its line" {
  step = each(
    "Stir well.",
    "It keeps for [keeps: 10 min].",
    "> Keeps [keeps: 10 min].",
    "[work: 0 min]",
    "[work: soon]",
    "[work: 5 min",
    "[work: 5 min]]",
    "[work: 5 min] [10 min]",
    "[work: 5 min] [keep: 10 min]",
    "[work: 5 min] [makes: ]",
    "[work: 5 min] [makes: Dough]",
    "[work: 5 min] [uses: sauce]",
    "[work: 5 min] [makes: sauce] [uses: sauce]",
    "[work: 5 min] [keeps: 5 min] [keeps: 9 min]",
    "[work: 5 min] [keeps: 5 min]\nThen [wait: 1 hour]",
    "Within [keeps: 5 min], [work: 5 min]",
    "[work: 5 min] [tool: oven]",
    "[work: 5 min] [tool: 0 pans]",
    "[work: 5 min] [tool: 2 ovens at 350F]",
    "[work: 5 min] [tool: oven at 425F] [tool: oven at 350F]",
    "[work: 4294967295 min] [wait: 1 min]",
    "[wait: 4294967294 min] [uses: dough]",
  )
  expect parse("Bread\nMix the [makes: dough] for [work: 5 min].\n\n{step}") fails Mistake {
    line: some(4),
    ..,
  }
}

test "a recipe needs a title and a step" {
  expect parse(each("", "Toast\n> Only a note")) fails Mistake { line: none, .. }
  expect parse(each("Stir for [work: 1 min].", "#\n[work: 1 min]")) fails Mistake {
    line: some(1),
    ..,
  }
}

test "a second recipe in the file is refused at its title" {
  rice = "# Rice\n1. Boil it for [wait: 20 min]. It keeps [keeps: 30 min].\n"
  soup = "# Soup\n> Serves 24\n\n1. Simmer it for [wait: 40 min].\n"
  expect parse(rice + soup) fails Mistake { line: some(3), .. }
  expect parse(rice + "#10 cans will hold it.").steps.size == 1
}

test "no two dishes end up with one title" {
  var recipes = ["Rice", "Rice (2)", "Rice", "Soup"].map(title => parse("{title}\n[work: 1 min]"))
  number_repeats(edit recipes)
  expect recipes.map(recipe => recipe.title) == ["Rice", "Rice (2)", "Rice (3)", "Soup"]
}

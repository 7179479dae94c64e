// What's refused in a kitchen file or a recipe, and the message for it.
import server/scenarios { CommandResult }
import ../main { expect_for_one_cook, expect_in_kitchen }

const salad = "Salad\nToss the leaves for [work: 5 minutes]."

test "a kitchen that would be empty is a mistake" with scenarios {
  room = """
    opens: 9:00
    van: 11:30
    cooks: Ana, Ben
    shifts: Ana until 10:00, Ben from 10:01 until 11:15
    """
  expected = "onekitchen: kitchen:4: nobody is there at 10:00, and ovens can't be left alone\n"
  expect_in_kitchen(room, [salad], CommandResult { exit_code: 2, stderr: expected })
}

test "an afternoon shift with no pm is a mistake, and doesn't start in the night" with scenarios {
  room = """
    opens: 9:00
    van: 2:00 pm
    cooks: Ana, Ben
    shifts: Ben from 1:00 until 2:00 pm
    """
  expected = "onekitchen: kitchen:4: \"1:00\" could be morning or afternoon, so write \"01:00\" or \"1:00 pm\"\n"
  expect_in_kitchen(room, [salad], CommandResult { exit_code: 2, stderr: expected })
}

test "a comment or a shift on the cooks line is a mistake, and gets no work" with scenarios {
  (cooks, name) = each(
    ("Ana  # Ben is sick, sorry", "Ana # Ben is sick"),
    ("Ana, Ben from 10:00", "Ben from 10:00"),
    ("Ana, Ben from 10am", "Ben from 10am"),
  )
  expected =
    "onekitchen: kitchen:3: \"{name}\" isn't a name: comments take their own line, and hours"
      + " go on the \"shifts:\" line\n"
  room = "opens: 8:30\nvan: 11:30\ncooks: {cooks}\n"
  expect_in_kitchen(room, [salad], CommandResult { exit_code: 2, stderr: expected })
}

test "a shift that's written backward isn't taken for a cook's name" with scenarios {
  room = "opens: 8:30\nvan: 11:30\ncooks: Ana, Cy\nshifts: Cy until 11:00 from 10:00\n"
  expected = "onekitchen: kitchen:4: \"Cy until 11:00 from 10:00\" isn't a shift such as Ben from"
    + " 10:00, or Cy from 9:00 until 10:30\n"
  expect_in_kitchen(room, [salad], CommandResult { exit_code: 2, stderr: expected })
}

test "a 12 quart pot isn't taken for twelve pots, in either file" with scenarios {
  beans = "# Beans\n1. Boil in the [tool: 12 quart pot] for [wait: 30 min]."
  message =
    "\"12 quart pot\" would be 12 of them, so write its size with a hyphen: \"12-quart pot\""
  expected = "onekitchen: kitchen:4: {message}\nonekitchen: dish0:2: {message}\n"
  expect_for_one_cook(
    [beans],
    CommandResult { exit_code: 2, stderr: expected },
    "1 oven, 12 quart pot",
  )
}

test "an oven's mark that would leave it cold is refused" with scenarios {
  mark = each("convection oven at 400F", "oven 350F")
  scones = "# Scones\n1. Bake in the [tool: {mark}] for [wait: 15 min]."
  expected = "onekitchen: dish0:2: \"{mark}\" ends in a temperature, which only an oven can have:"
    + " write it as in [tool: oven at 375F], or else put the temperature outside the mark\n"
  expect_for_one_cook(
    [scones],
    CommandResult { exit_code: 2, stderr: expected },
    "1 convection oven",
  )
}

test "a step that names its oven at two temperatures is pointed to the heat mark" with scenarios {
  roast =
    "# Roast\n1. [tool: oven at 450F] [wait: 20 min], then [tool: oven at 325F] [wait: 1 hour]."
  expected =
    "onekitchen: dish0:2: a step can use only one oven at one temperature, so split this one"
      + " (or to turn the dial partway, write [heat: 350F] there)\n"
  expect_for_one_cook([roast], CommandResult { exit_code: 2, stderr: expected })
}

test "a heat mark in a step with no oven is a mistake" with scenarios {
  stew = """
    # Stew
    1. Chop the onions ([work: 5 min]).
    2. Brown the beef ([work: 10 min]), lower it to [heat: 300F], and cook for [wait: 1 hour].
    """
  expected = "onekitchen: dish0:3: [heat: ...] turns an oven's dial, so its step needs a [tool: oven at 425F]\n"
  expect_for_one_cook([stew], CommandResult { exit_code: 2, stderr: expected }, "1 oven")
}

test "a heat mark with no time after it in its step is a mistake" with scenarios {
  split_pie = """
    # Pumpkin pie
    1. Bake in the [tool: oven at 425F] for [wait: 15 min], then lower it to [heat: 350F].
    2. Bake in the [tool: oven at 350F] for [wait: 40 min].
    """
  expected = "onekitchen: dish0:2: [heat: ...] needs a work or a wait before it in its step, and"
    + " another after it\n"
  expect_for_one_cook([split_pie], CommandResult { exit_code: 2, stderr: expected }, "1 oven")
}

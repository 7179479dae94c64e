// These tests run the real main on a simulated machine. Those here are about the command as a
// whole, and those in command/ are filed by subject.
import server/scenarios { CommandResult, run_command, start_command }

// Runs `scene` on a machine that has the tool and these files, each a name and its text.
pub fn with_files(files: [(Text, Text)], scene: fn()) {
  scenarios.run(main, autostart: false, files: files.map(file => (file.0[..], file.1.bytes)), scene)
}

// The files are named kitchen, dish0, dish1 and so on.
pub fn expect_in_kitchen(room: Str, recipes: [Str], expected: CommandResult) {
  var files: List<(Text, Text)> = [("kitchen", room)]
  for index, text in recipes { files.push(("dish{index}", text)) }
  with_files(files, () => {
    expect run_command(files.map(file => file.0).join(" ")) == expected
  })
}

pub fn expect_for_one_cook(
  recipes: [Str],
  expected: CommandResult,
  tools: Str = "1 oven, 4 burners",
) {
  expect_in_kitchen("opens: 9:00\nvan: 11:30\ncooks: Ana\ntools: {tools}\n", recipes, expected)
}

const kitchen_file = "opens: 10:00\nvan: 11:30\ncooks: Ana, Ben\ntools: 1 oven, 1 burner\n"

const pie = """
  # Fish pie
  > Serves 12.
  1. Poach the [makes: fish] on a [tool: burner] for [wait: 8-10 minutes]. Use it within
     [keeps: 15 minutes].
  2. Meanwhile, crush the potatoes to a [makes: mash] ([work: 9 min]).
  3. Cover the [uses: fish] with the [uses: mash] ([work: 4 min]), and bake in the
     [tool: oven at 200°C] for [wait: 25 minutes]. It keeps for [keeps: 1 hour].
  """

const salad = "Salad\nToss the leaves for [work: 5 minutes]."

const sample_files: List<(Text, Text)> = [
  ("kitchen", kitchen_file),
  ("pie", pie),
  ("salad", salad),
  ("brisket", "Brisket\nBraise in the [tool: oven at 150C] for [wait: 4 hours]."),
  ("typo", "Toast\n\nGrill for [wait: a bit]."),
]

test "the plan has each cook's steps in the recipe's words" with scenarios {
  expected = """
    Plan for the van at 11:30: 2 dishes.

    DISHES
      10:48-11:30  Fish pie
                     After step 1 it waits 0 min for step 3, and keeps 15 min.
                     After step 3 it waits 0 min for the van, and keeps 1 h.
      11:25-11:30  Salad
                     It waits 0 min for the van, with no holding time stated.

    FOR Ana: 7 min hands-on
      10:45        Set oven 1 to 200°C
      10:48-10:49  Fish pie, step 1
                     Poach the fish on a burner for 8-10 minutes. Use it within 15
                     minutes.
                     (Waiting. Come back at 10:59.)
      10:59-11:00  Back to Fish pie, step 1 (see 10:48)
                     Finish it, and clear the burner.
      11:00-11:04  Fish pie, step 3, in oven 1
                     Cover the fish with the mash (4 min), and bake in the oven at
                     200°C for 25 minutes. It keeps for 1 hour.
                     (Waiting. Come back at 11:29.)
      11:29-11:30  Back to Fish pie, step 3 (see 11:00)
                     Finish it, and clear oven 1.

    FOR Ben: 14 min hands-on
      10:51-11:00  Fish pie, step 2
                     Meanwhile, crush the potatoes to a mash (9 min).
      11:25-11:30  Salad, step 1
                     Toss the leaves for 5 minutes.

    """
  with_files(sample_files, () => {
    expect run_command("kitchen pie salad") == CommandResult { stdout: expected }
  })
}

test "a dish that doesn't fit is named first, and gets no instructions" with scenarios {
  expected = """
    INCOMPLETE plan for the van at 11:30: 1 of 2 dishes.

    LEFT OUT
      Brisket
        It takes at least 4 h 17 min, and there's only 1 h 30 min from opening until
        the van.
        It would fit with the kitchen open from 06:00.

    DISHES
      11:25-11:30  Salad
                     It waits 0 min for the van, with no holding time stated.

    FOR Ana: 5 min hands-on
      11:25-11:30  Salad, step 1
                     Toss the leaves for 5 minutes.

    FOR Ben: nothing to do

    """
  with_files(sample_files, () => {
    expect run_command("kitchen brisket salad") == CommandResult { exit_code: 1, stdout: expected }
    alone = run_command("kitchen brisket")
    expect alone.exit_code == 1 and alone.stdout.starts_with("NO PLAN for the van at 11:30")
  })
}

test "a mistake in any file means no plan, and each file's is reported" with scenarios {
  expected = """
    onekitchen: typo:3: "a bit" isn't a length such as 20-25 minutes or 1 hour 30 minutes
    onekitchen: gone: no such file or folder

    """
  with_files(sample_files, () => {
    expect run_command("kitchen typo pie gone") == CommandResult { exit_code: 2, stderr: expected }
    swapped = run_command("pie salad")
    expect swapped.exit_code == 2 and swapped.stdout == ""
    expect swapped.stderr.starts_with("onekitchen: pie:2: each line of a kitchen file begins with")
    expect run_command("kitchen").exit_code == 2
    expect run_command("--help").stdout.contains("usage")
  })
}

test "a reader that goes away ends the tool with 141" with scenarios {
  with_files(sample_files, () => {
    process = start_command("kitchen pie")
    process.close_output()
    expect process.wait_for_exit(1m) == 141
  })
}

test "a cake keeps its oven though its step wraps just before a number" with scenarios {
  cake = """
    # Cake
    1. Pour the batter into tins ([work: 5 min]) and put them in the [tool: oven at 350F] (gas mark
       4) for [wait: 40 minutes].
    """
  expected = """
    Plan for the van at 11:30: 1 dish.

    DISHES
      10:44-11:30  Cake
                     It waits 0 min for the van, with no holding time stated.

    FOR Ana: 6 min hands-on
      10:29        Set oven 1 to 350°F
      10:44-10:49  Cake, step 1, in oven 1
                     Pour the batter into tins (5 min) and put them in the oven at
                     350F (gas mark 4) for 40 minutes.
                     (Waiting. Come back at 11:29.)
      11:29-11:30  Back to Cake, step 1 (see 10:44)
                     Finish it, and clear oven 1.

    """
  expect_for_one_cook([cake], CommandResult { stdout: expected })
}

test "an oven's mark that would leave it cold is refused" with scenarios {
  mark = each("convection oven at 400F", "oven 350F")
  scones = "# Scones\n1. Bake in the [tool: {mark}] for [wait: 15 min]."
  expected = "onekitchen: dish0:2: \"{mark}\" ends in a temperature, which only an oven can have:"
    + " write it as in [tool: oven at 375F], or else put the temperature outside the mark\n"
  expect_for_one_cook(
    [scones],
    CommandResult { exit_code: 2, stderr: expected },
    "1 convection oven",
  )
}

test "a 12 quart pot isn't taken for twelve pots, in either file" with scenarios {
  beans = "# Beans\n1. Boil in the [tool: 12 quart pot] for [wait: 30 min]."
  message =
    "\"12 quart pot\" would be 12 of them, so write its size with a hyphen: \"12-quart pot\""
  expected = "onekitchen: kitchen:4: {message}\nonekitchen: dish0:2: {message}\n"
  expect_for_one_cook(
    [beans],
    CommandResult { exit_code: 2, stderr: expected },
    "1 oven, 12 quart pot",
  )
}

test "a kitchen that would be empty is a mistake" with scenarios {
  room = """
    opens: 9:00
    van: 11:30
    cooks: Ana, Ben
    shifts: Ana until 10:00, Ben from 10:01 until 11:15
    """
  expected = "onekitchen: kitchen:4: nobody is there at 10:00, and ovens can't be left alone\n"
  expect_in_kitchen(room, [salad], CommandResult { exit_code: 2, stderr: expected })
}

test "a heat mark in a step with no oven is a mistake" with scenarios {
  stew = """
    # Stew
    1. Chop the onions ([work: 5 min]).
    2. Brown the beef ([work: 10 min]), lower it to [heat: 300F], and cook for [wait: 1 hour].
    """
  expected = "onekitchen: dish0:3: [heat: ...] turns an oven's dial, so its step needs a [tool: oven at 425F]\n"
  expect_for_one_cook([stew], CommandResult { exit_code: 2, stderr: expected }, "1 oven")
}

test "a heat mark with no time after it in its step is a mistake" with scenarios {
  split_pie = """
    # Pumpkin pie
    1. Bake in the [tool: oven at 425F] for [wait: 15 min], then lower it to [heat: 350F].
    2. Bake in the [tool: oven at 350F] for [wait: 40 min].
    """
  expected = "onekitchen: dish0:2: [heat: ...] needs a work or a wait before it in its step, and"
    + " another after it\n"
  expect_for_one_cook([split_pie], CommandResult { exit_code: 2, stderr: expected }, "1 oven")
}

test "a step that names its oven at two temperatures is pointed to the heat mark" with scenarios {
  roast =
    "# Roast\n1. [tool: oven at 450F] [wait: 20 min], then [tool: oven at 325F] [wait: 1 hour]."
  expected =
    "onekitchen: dish0:2: a step can use only one oven at one temperature, so split this one"
      + " (or to turn the dial partway, write [heat: 350F] there)\n"
  expect_for_one_cook([roast], CommandResult { exit_code: 2, stderr: expected })
}

test "an afternoon shift with no pm is a mistake, and doesn't start in the night" with scenarios {
  room = """
    opens: 9:00
    van: 2:00 pm
    cooks: Ana, Ben
    shifts: Ben from 1:00 until 2:00 pm
    """
  expected = "onekitchen: kitchen:4: \"1:00\" could be morning or afternoon, so write \"01:00\" or \"1:00 pm\"\n"
  expect_in_kitchen(room, [salad], CommandResult { exit_code: 2, stderr: expected })
}

test "a comment or a shift on the cooks line is a mistake, and gets no work" with scenarios {
  (cooks, name) = each(
    ("Ana  # Ben is sick, sorry", "Ana # Ben is sick"),
    ("Ana, Ben from 10:00", "Ben from 10:00"),
    ("Ana, Ben from 10am", "Ben from 10am"),
  )
  expected =
    "onekitchen: kitchen:3: \"{name}\" isn't a name: comments take their own line, and hours"
      + " go on the \"shifts:\" line\n"
  room = "opens: 8:30\nvan: 11:30\ncooks: {cooks}\n"
  expect_in_kitchen(room, [salad], CommandResult { exit_code: 2, stderr: expected })
}

test "a shift that's written backward isn't taken for a cook's name" with scenarios {
  room = "opens: 8:30\nvan: 11:30\ncooks: Ana, Cy\nshifts: Cy until 11:00 from 10:00\n"
  expected = "onekitchen: kitchen:4: \"Cy until 11:00 from 10:00\" isn't a shift such as Ben from"
    + " 10:00, or Cy from 9:00 until 10:30\n"
  expect_in_kitchen(room, [salad], CommandResult { exit_code: 2, stderr: expected })
}

test "work and waits take the longer reading, and a holding time the shorter" with scenarios {
  room = """
    opens: 9:00
    van: 11:30
    cooks: Ana
    tools: 2 burners
    """
  rice = """
    # Rice
    > Serves 12.
    1. Rinse ([work: 90 seconds]), and simmer on a [tool: burner] for [wait: 15-18 minutes].
       It keeps [keeps: 30-40 minutes].
    """
  expected = """
    Plan for the van at 11:30: 2 dishes.

    DISHES
      11:09-11:30  Rice
                     After step 1 it waits 0 min for the van, and keeps 30 min.
      11:07-11:28  Rice (2)
                     After step 1 it waits 2 min for the van, and keeps 30 min.

    FOR Ana: 6 min hands-on
      11:07-11:09  Rice (2), step 1
                     Rinse (90 seconds), and simmer on a burner for 15-18 minutes.
                     It keeps 30-40 minutes.
                     (Waiting. Come back at 11:27.)
      11:09-11:11  Rice, step 1
                     Rinse (90 seconds), and simmer on a burner for 15-18 minutes.
                     It keeps 30-40 minutes.
                     (Waiting. Come back at 11:29.)
      11:27-11:28  Back to Rice (2), step 1 (see 11:07)
                     Finish it, and clear the burner.
      11:29-11:30  Back to Rice, step 1 (see 11:09)
                     Finish it, and clear the burner.

    """
  expect_in_kitchen(room, [rice, rice], CommandResult { stdout: expected })
}

test "a meanwhile mark and \"In the meantime\" overlap, and \"While\" doesn't" with scenarios {
  room = """
    opens: 9:00
    van: 11:30
    cooks: Ana
    """
  soup = """
    # Soup
    1. Simmer for [wait: 30 min].
    2. [meanwhile: As it simmers], chop the parsley ([work: 5 min]).
    3. While still hot, ladle it out ([work: 6 min]).
    4. Let it cool for [wait: 10 min].
    5. In the meantime, label the lids ([work: 4 min]).
    """
  expected = """
    Plan for the van at 11:30: 1 dish.

    DISHES
      10:42-11:30  Soup
                     It waits 0 min for the van, with no holding time stated.

    FOR Ana: 17 min hands-on
      10:42-10:43  Soup, step 1
                     Simmer for 30 min.
                     (Waiting. It's done at 11:13.)
      11:08-11:13  Soup, step 2
                     As it simmers, chop the parsley (5 min).
      11:13-11:19  Soup, step 3
                     While still hot, ladle it out (6 min).
      11:19-11:20  Soup, step 4
                     Let it cool for 10 min.
                     (Waiting. It's done at 11:30.)
      11:26-11:30  Soup, step 5
                     In the meantime, label the lids (4 min).

    """
  expect_in_kitchen(room, [soup], CommandResult { stdout: expected })
}

test "a \"#\" on the tools line is part of a tool's name" with scenarios {
  room = """
    opens: 9:00
    van: 11:30
    cooks: Ana, Ben
    tools: 1 oven, #10 can
    """
  beans = """
    # Beans
    1. Measure them with the [tool: #10 can] ([work: 10 min]).
    """
  corn = """
    # Corn
    1. Measure it with the [tool: #10 can] ([work: 5 min]).
    """
  expected = """
    Plan for the van at 11:30: 2 dishes.

    DISHES
      11:20-11:30  Beans
                     It waits 0 min for the van, with no holding time stated.
      11:15-11:20  Corn
                     It waits 10 min for the van, with no holding time stated.

    FOR Ana: 10 min hands-on
      11:20-11:30  Beans, step 1
                     Measure them with the #10 can (10 min).

    FOR Ben: 5 min hands-on
      11:15-11:20  Corn, step 1
                     Measure it with the #10 can (5 min).

    """
  expect_in_kitchen(room, [beans, corn], CommandResult { stdout: expected })
}

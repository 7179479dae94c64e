// These tests run the real main on a simulated machine. Those here are about the command as a
// whole, and those in command/ are filed by subject.
import server/scenarios { CommandResult, run_command, start_command }

// Runs `scene` on a machine that has the tool and these files, each a name and its text.
pub fn with_files(files: [(Text, Text)], scene: fn()) {
  scenarios.run(main, autostart: false, files: files.map(file => (file.0[..], file.1.bytes)), scene)
}

// The files are named kitchen, dish0, dish1 and so on.
pub fn expect_in_kitchen(room: Str, recipes: [Str], expected: CommandResult) {
  var files: List<(Text, Text)> = [("kitchen", room)]
  for index, text in recipes { files.push(("dish{index}", text)) }
  with_files(files, () => {
    expect run_command(files.map(file => file.0).join(" ")) == expected
  })
}

pub fn expect_for_one_cook(
  recipes: [Str],
  expected: CommandResult,
  tools: Str = "1 oven, 4 burners",
) {
  expect_in_kitchen("opens: 9:00\nvan: 11:30\ncooks: Ana\ntools: {tools}\n", recipes, expected)
}

const kitchen_file = "opens: 10:00\nvan: 11:30\ncooks: Ana, Ben\ntools: 1 oven, 1 burner\n"

const pie = """
  # Fish pie
  > Serves 12.
  1. Poach the [makes: fish] on a [tool: burner] for [wait: 8-10 minutes]. Use it within
     [keeps: 15 minutes].
  2. Meanwhile, crush the potatoes to a [makes: mash] ([work: 9 min]).
  3. Cover the [uses: fish] with the [uses: mash] ([work: 4 min]), and bake in the
     [tool: oven at 200°C] for [wait: 25 minutes]. It keeps for [keeps: 1 hour].
  """

const salad = "Salad\nToss the leaves for [work: 5 minutes]."

const sample_files: List<(Text, Text)> = [
  ("kitchen", kitchen_file),
  ("pie", pie),
  ("salad", salad),
  ("brisket", "Brisket\nBraise in the [tool: oven at 150C] for [wait: 4 hours]."),
  ("typo", "Toast\n\nGrill for [wait: a bit]."),
]

test "the plan has each cook's steps in the recipe's words" with scenarios {
  expected = """
    Plan for the van at 11:30: 2 dishes.

    DISHES
      10:48-11:30  Fish pie
                     After step 1 it waits 0 min for step 3, and keeps 15 min.
                     After step 3 it waits 0 min for the van, and keeps 1 h.
      11:25-11:30  Salad
                     It waits 0 min for the van, with no holding time stated.

    FOR Ana: 7 min hands-on
      10:45        Set oven 1 to 200°C
      10:48-10:49  Fish pie, step 1
                     Poach the fish on a burner for 8-10 minutes. Use it within 15
                     minutes.
                     (Waiting. Come back at 10:59.)
      10:59-11:00  Back to Fish pie, step 1 (see 10:48)
                     Finish it, and clear the burner.
      11:00-11:04  Fish pie, step 3, in oven 1
                     Cover the fish with the mash (4 min), and bake in the oven at
                     200°C for 25 minutes. It keeps for 1 hour.
                     (Waiting. Come back at 11:29.)
      11:29-11:30  Back to Fish pie, step 3 (see 11:00)
                     Finish it, and clear oven 1.

    FOR Ben: 14 min hands-on
      10:51-11:00  Fish pie, step 2
                     Meanwhile, crush the potatoes to a mash (9 min).
      11:25-11:30  Salad, step 1
                     Toss the leaves for 5 minutes.

    """
  with_files(sample_files, () => {
    expect run_command("kitchen pie salad") == CommandResult { stdout: expected }
  })
}

test "a dish that doesn't fit is named first, and gets no instructions" with scenarios {
  expected = """
    INCOMPLETE plan for the van at 11:30: 1 of 2 dishes.

    LEFT OUT
      Brisket
        It takes at least 4 h 17 min, and there's only 1 h 30 min from opening until
        the van.
        It would fit with the kitchen open from 06:00.

    DISHES
      11:25-11:30  Salad
                     It waits 0 min for the van, with no holding time stated.

    FOR Ana: 5 min hands-on
      11:25-11:30  Salad, step 1
                     Toss the leaves for 5 minutes.

    FOR Ben: nothing to do

    """
  with_files(sample_files, () => {
    expect run_command("kitchen brisket salad") == CommandResult { exit_code: 1, stdout: expected }
    alone = run_command("kitchen brisket")
    expect alone.exit_code == 1 and alone.stdout.starts_with("NO PLAN for the van at 11:30")
  })
}

test "a mistake in any file means no plan, and each file's is reported" with scenarios {
  expected = """
    onekitchen: typo:3: "a bit" isn't a length such as 20-25 minutes or 1 hour 30 minutes
    onekitchen: gone: no such file or folder

    """
  with_files(sample_files, () => {
    expect run_command("kitchen typo pie gone") == CommandResult { exit_code: 2, stderr: expected }
    swapped = run_command("pie salad")
    expect swapped.exit_code == 2 and swapped.stdout == ""
    expect swapped.stderr.starts_with("onekitchen: pie:2: each line of a kitchen file begins with")
    expect run_command("kitchen").exit_code == 2
    expect run_command("--help").stdout.contains("usage")
  })
}

test "a reader that goes away ends the tool with 141" with scenarios {
  with_files(sample_files, () => {
    process = start_command("kitchen pie")
    process.close_output()
    expect process.wait_for_exit(1m) == 141
  })
}

test "batches of one recipe are told apart, whether they fit or not" with scenarios {
  rice = "Rice\nFry it for [work: 60 minutes]."
  expected = """
    INCOMPLETE plan for the van at 11:30: 2 of 3 dishes.

    LEFT OUT
      Rice (3)
        There's no time for step 1 after the kitchen opens at 09:00.
        Step 1 can't be done at 10:30-11:30, because no cook is free (busy with
        Rice).
        It would fit with 1 more cook, or with the kitchen open from 08:30.

    DISHES
      10:30-11:30  Rice
                     It waits 0 min for the van, with no holding time stated.
      09:30-10:30  Rice (2)
                     It waits 1 h for the van, with no holding time stated.

    FOR Ana: 2 h hands-on
      09:30-10:30  Rice (2), step 1
                     Fry it for 60 minutes.
      10:30-11:30  Rice, step 1
                     Fry it for 60 minutes.

    """
  expect_for_one_cook([rice, rice, rice], CommandResult { exit_code: 1, stdout: expected })
}

test "a cake keeps its oven though its step wraps just before a number" with scenarios {
  cake = """
    # Cake
    1. Pour the batter into tins ([work: 5 min]) and put them in the [tool: oven at 350F] (gas mark
       4) for [wait: 40 minutes].
    """
  expected = """
    Plan for the van at 11:30: 1 dish.

    DISHES
      10:44-11:30  Cake
                     It waits 0 min for the van, with no holding time stated.

    FOR Ana: 6 min hands-on
      10:29        Set oven 1 to 350°F
      10:44-10:49  Cake, step 1, in oven 1
                     Pour the batter into tins (5 min) and put them in the oven at
                     350F (gas mark 4) for 40 minutes.
                     (Waiting. Come back at 11:29.)
      11:29-11:30  Back to Cake, step 1 (see 10:44)
                     Finish it, and clear oven 1.

    """
  expect_for_one_cook([cake], CommandResult { stdout: expected })
}

test "an oven's mark that would leave it cold is refused" with scenarios {
  mark = each("convection oven at 400F", "oven 350F")
  scones = "# Scones\n1. Bake in the [tool: {mark}] for [wait: 15 min]."
  expected = "onekitchen: dish0:2: \"{mark}\" ends in a temperature, which only an oven can have:"
    + " write it as in [tool: oven at 375F], or else put the temperature outside the mark\n"
  expect_for_one_cook(
    [scones],
    CommandResult { exit_code: 2, stderr: expected },
    "1 convection oven",
  )
}

test "a 12 quart pot isn't taken for twelve pots, in either file" with scenarios {
  beans = "# Beans\n1. Boil in the [tool: 12 quart pot] for [wait: 30 min]."
  message =
    "\"12 quart pot\" would be 12 of them, so write its size with a hyphen: \"12-quart pot\""
  expected = "onekitchen: kitchen:4: {message}\nonekitchen: dish0:2: {message}\n"
  expect_for_one_cook(
    [beans],
    CommandResult { exit_code: 2, stderr: expected },
    "1 oven, 12 quart pot",
  )
}

test "a kitchen that would be empty is a mistake" with scenarios {
  room = """
    opens: 9:00
    van: 11:30
    cooks: Ana, Ben
    shifts: Ana until 10:00, Ben from 10:01 until 11:15
    """
  expected = "onekitchen: kitchen:4: nobody is there at 10:00, and ovens can't be left alone\n"
  expect_in_kitchen(room, [salad], CommandResult { exit_code: 2, stderr: expected })
}

test "cooks work and set ovens only in their shifts, which their headings give" with scenarios {
  room = """
    opens: 9:00
    van: 11:30
    cooks: Ana, Ben, Cy, Di
    tools: 1 oven
    shifts: Ana until 10:00, ana FROM 10:00 until 11 am, Ben from 10:55 until 1:00 pm, Cy from 8:00 until 9:30, Cy from 9:45 until 10:05, Di from 9:00 until 9:20
    """
  scones = """
    # Scones
    1. Cut out the scones ([work: 10 min]).
    2. Bake in the [tool: oven at 400F] for [wait: 23 min]. They keep [keeps: 10 min].
    """
  coleslaw = """
    # Coleslaw
    1. Shred the cabbage ([work: 50 min]).
    """
  fruit = """
    # Fruit cups
    1. Dice the melon ([work: 15 min]), and chill for [wait: 20 min].
    """
  own_rolls = """
    # Rolls
    1. Butter the rolls ([work: 20 min]).
    """
  expected = """
    Plan for the van at 11:30: 4 dishes.

    DISHES
      10:55-11:30  Scones
                     After step 2 it waits 0 min for the van, and keeps 10 min.
      10:10-11:00  Coleslaw
                     It waits 30 min for the van, with no holding time stated.
      09:55-10:30  Fruit cups
                     It waits 1 h for the van, with no holding time stated.
      11:09-11:29  Rolls
                     It waits 1 min for the van, with no holding time stated.

    FOR Ana (09:00-11:00): 1 h 5 min hands-on
      09:55-10:10  Fruit cups, step 1
                     Dice the melon (15 min), and chill for 20 min.
                     (Waiting. It's done at 10:30.)
      10:10        Set oven 1 to 400°F
      10:10-11:00  Coleslaw, step 1
                     Shred the cabbage (50 min).

    FOR Ben (10:55-11:30): 32 min hands-on
      10:55-11:05  Scones, step 1
                     Cut out the scones (10 min).
      11:05-11:06  Scones, step 2, in oven 1
                     Bake in the oven at 400F for 23 min. They keep 10 min.
                     (Waiting. Come back at 11:29.)
      11:09-11:29  Rolls, step 1
                     Butter the rolls (20 min).
      11:29-11:30  Back to Scones, step 2 (see 11:05)
                     Finish it, and clear oven 1.

    FOR Cy (09:00-09:30, 09:45-10:05): nothing to do

    FOR Di (09:00-09:20): nothing to do

    """
  expect_in_kitchen(room, [scones, coleslaw, fruit, own_rolls], CommandResult { stdout: expected })
}

test "a step doesn't change hands because its cook is busy" with scenarios {
  room = """
    opens: 9:00
    van: 11:30
    cooks: Ana, Ben
    shifts: Ben from 11:00
    """
  buns = """
    # Buns
    1. Ice the buns ([work: 20 min]). They keep [keeps: 5 min].
    """
  own_rolls = """
    # Rolls
    1. Knead ([work: 10 min]), let rise for [wait: 40 min], and shape ([work: 10 min]).
    """
  expected = """
    Plan for the van at 11:30: 2 dishes.

    DISHES
      11:10-11:30  Buns
                     After step 1 it waits 0 min for the van, and keeps 5 min.
      10:10-11:10  Rolls
                     It waits 20 min for the van, with no holding time stated.

    FOR Ana: 40 min hands-on
      10:10-10:20  Rolls, step 1
                     Knead (10 min), let rise for 40 min, and shape (10 min).
                     (Waiting. Come back at 11:00.)
      11:00-11:10  Back to Rolls, step 1 (see 10:10)
                     Finish it.
      11:10-11:30  Buns, step 1
                     Ice the buns (20 min). They keep 5 min.

    FOR Ben (11:00-11:30): nothing to do

    """
  expect_in_kitchen(room, [buns, own_rolls], CommandResult { stdout: expected })
}

test "at a hand-over, both cooks are told" with scenarios {
  room = """
    opens: 9:00
    van: 11:30
    cooks: Ana, Ben
    tools: 1 oven
    shifts: Ana until 10:30, Ben from 10:30
    """
  meatloaf = """
    # Meatloaf
    1. Mix the [makes: glaze] ([work: 5 min]). Use it within [keeps: 1 hour].
    2. Bake in the [tool: oven at 350F] for [wait: 25 min], turn, bake for [wait: 25 min], brush on the [uses: glaze] ([work: 3 min]), and bake for [wait: 30 min].
    """
  expected = """
    Plan for the van at 11:30: 1 dish.

    DISHES
      09:59-11:30  Meatloaf
                     After step 1 it waits 52 min for step 2, and keeps 1 h.
                     It waits 0 min for the van, with no holding time stated.

    FOR Ana (09:00-10:30): 6 min hands-on
      09:49        Set oven 1 to 350°F
      09:59-10:04  Meatloaf, step 1
                     Mix the glaze (5 min). Use it within 1 hour.
      10:04-10:05  Meatloaf, step 2, in oven 1
                     Bake in the oven at 350F for 25 min, turn, bake for 25 min,
                     brush on the glaze (3 min), and bake for 30 min.
                     (Waiting. Ben takes over at 10:30.)

    FOR Ben (10:30-11:30): 5 min hands-on
      10:30-10:31  Take over Meatloaf, step 2, in oven 1 (from Ana)
                     Bake in the oven at 350F for 25 min, turn, bake for 25 min,
                     brush on the glaze (3 min), and bake for 30 min.
                     (Go on after wait 1.)
                     (Waiting. Come back at 10:56.)
      10:56-10:59  Back to Meatloaf, step 2 (see 10:30)
                     (Waiting. Come back at 11:29.)
      11:29-11:30  Back to Meatloaf, step 2 (see 10:30)
                     Finish it, and clear oven 1.

    """
  expect_in_kitchen(room, [meatloaf], CommandResult { stdout: expected })
}

test "a step goes to a cook who can finish it, and not to one who'd hand it on" with scenarios {
  room = """
    opens: 9:00
    van: 11:30
    cooks: Ana, Ben, Cy, Di
    tools: 1 burner
    shifts: Ana until 10:00, Ben from 10:00 until 11:00, Cy from 10:15, Di from 10:00
    """
  stock = """
    # Stock
    1. Simmer on a [tool: burner] for [wait: 60 min], skim ([work: 4 min]), and simmer for [wait: 54 min].
    """
  expected = """
    Plan for the van at 11:30: 1 dish.

    DISHES
      09:30-11:30  Stock
                     It waits 0 min for the van, with no holding time stated.

    FOR Ana (09:00-10:00): 1 min hands-on
      09:30-09:31  Stock, step 1
                     Simmer on a burner for 60 min, skim (4 min), and simmer for 54
                     min.
                     (Waiting. Cy takes over at 10:31.)

    FOR Ben (10:00-11:00): nothing to do

    FOR Cy (10:15-11:30): 5 min hands-on
      10:31-10:35  Take over Stock, step 1 (from Ana)
                     Simmer on a burner for 60 min, skim (4 min), and simmer for 54
                     min.
                     (Go on after wait 1.)
                     (Waiting. Come back at 11:29.)
      11:29-11:30  Back to Stock, step 1 (see 10:31)
                     Finish it, and clear the burner.

    FOR Di (10:00-11:30): nothing to do

    """
  expect_in_kitchen(room, [stock], CommandResult { stdout: expected })
}

test "a left-out dish names who's away, and is offered a longer shift first" with scenarios {
  room = """
    opens: 9:00
    van: 11:30
    cooks: Ana, Ben
    shifts: Ben until 10:50
    """
  own_salad = """
    # Salad
    1. Toss the salad ([work: 30 min]). It keeps [keeps: 10 min].
    """
  toast = """
    # Toast
    1. Butter the toast ([work: 20 min]). It keeps [keeps: 15 min].
    """
  expected = """
    INCOMPLETE plan for the van at 11:30: 1 of 2 dishes.

    LEFT OUT
      Toast
        After step 1 it would wait 30 min for the van, and it keeps only 15 min.
        Step 1 can't be done at 11:10-11:30, because no cook is free (busy with
        Salad; away: Ben).
        It would fit with Ben here until 11:20, or with 1 more cook.

    DISHES
      11:00-11:30  Salad
                     After step 1 it waits 0 min for the van, and keeps 10 min.

    FOR Ana: 30 min hands-on
      11:00-11:30  Salad, step 1
                     Toss the salad (30 min). It keeps 10 min.

    FOR Ben (09:00-10:50): nothing to do

    """
  expect_in_kitchen(room, [own_salad, toast], CommandResult { exit_code: 1, stdout: expected })
}

test "a stretch of work isn't split between two cooks' shifts" with scenarios {
  room = """
    opens: 9:00
    van: 11:30
    cooks: Ana, Ben
    shifts: Ana from 9:00 until 10:15, Ben from 10:15
    """
  dumplings = """
    # Dumplings
    1. Fill and fold the dumplings ([work: 80 min]).
    """
  expected = """
    NO PLAN for the van at 11:30: no dish could be fitted.

    LEFT OUT
      Dumplings
        There's no time for step 1 after the kitchen opens at 09:00.
        Step 1 can't be done at 10:10-11:30, because no cook is free (away: Ana,
        Ben).
        It would fit with Ana here until 10:30, or with Ben here from 10:00, or with
        1 more cook.

    """
  expect_in_kitchen(room, [dumplings], CommandResult { exit_code: 1, stdout: expected })
}

test "a heat mark in a step with no oven is a mistake" with scenarios {
  stew = """
    # Stew
    1. Chop the onions ([work: 5 min]).
    2. Brown the beef ([work: 10 min]), lower it to [heat: 300F], and cook for [wait: 1 hour].
    """
  expected = "onekitchen: dish0:3: [heat: ...] turns an oven's dial, so its step needs a [tool: oven at 425F]\n"
  expect_for_one_cook([stew], CommandResult { exit_code: 2, stderr: expected }, "1 oven")
}

test "a heat mark with no time after it in its step is a mistake" with scenarios {
  split_pie = """
    # Pumpkin pie
    1. Bake in the [tool: oven at 425F] for [wait: 15 min], then lower it to [heat: 350F].
    2. Bake in the [tool: oven at 350F] for [wait: 40 min].
    """
  expected = "onekitchen: dish0:2: [heat: ...] needs a work or a wait before it in its step, and"
    + " another after it\n"
  expect_for_one_cook([split_pie], CommandResult { exit_code: 2, stderr: expected }, "1 oven")
}

test "an explanation gives both of a step's temperatures" with scenarios {
  room = """
    opens: 9:00
    van: 11:30
    cooks: Ana, Ben
    tools: 1 oven
    """
  pumpkin_pie = """
    # Pumpkin pie
    1. Bake in the [tool: oven at 425F] for [wait: 15 min], lower it to [heat: 350F], and bake for
       [wait: 40 min]. Send it within [keeps: 10 min].
    """
  pork = """
    # Roast pork
    1. Roast in the [tool: oven at 450F] for [wait: 20 min], turn it down to [heat: 325F], and
       roast for [wait: 30 min]. It keeps [keeps: 30 min].
    """
  expected = """
    INCOMPLETE plan for the van at 11:30: 1 of 2 dishes.

    LEFT OUT
      Roast pork
        After step 1 it would wait 1 h 13 min for the van, and it keeps only 30 min.
        Step 1 can't be done at 10:37-11:30, because no oven has a rack free at
        450°F then 325°F (in use for Pumpkin pie at 425°F then 350°F).
        It would fit with 1 more oven.

    DISHES
      10:32-11:30  Pumpkin pie
                     After step 1 it waits 0 min for the van, and keeps 10 min.

    FOR Ana: 3 min hands-on
      10:17        Set oven 1 to 425°F
      10:32-10:33  Pumpkin pie, step 1, in oven 1
                     Bake in the oven at 425F for 15 min, lower it to 350F, and bake
                     for 40 min. Send it within 10 min.
                     (Waiting. Come back at 10:48.)
      10:48-10:49  Back to Pumpkin pie, step 1 (see 10:32)
                     (At 10:48, turn oven 1 to 350°F.)
                     (Waiting. Come back at 11:29.)
      11:29-11:30  Back to Pumpkin pie, step 1 (see 10:32)
                     Finish it, and clear oven 1.

    FOR Ben: nothing to do

    """
  expect_in_kitchen(room, [pumpkin_pie, pork], CommandResult { exit_code: 1, stdout: expected })
}

test "a step that names its oven at two temperatures is pointed to the heat mark" with scenarios {
  roast =
    "# Roast\n1. [tool: oven at 450F] [wait: 20 min], then [tool: oven at 325F] [wait: 1 hour]."
  expected =
    "onekitchen: dish0:2: a step can use only one oven at one temperature, so split this one"
      + " (or to turn the dial partway, write [heat: 350F] there)\n"
  expect_for_one_cook([roast], CommandResult { exit_code: 2, stderr: expected })
}

test "an afternoon shift with no pm is a mistake, and doesn't start in the night" with scenarios {
  room = """
    opens: 9:00
    van: 2:00 pm
    cooks: Ana, Ben
    shifts: Ben from 1:00 until 2:00 pm
    """
  expected = "onekitchen: kitchen:4: \"1:00\" could be morning or afternoon, so write \"01:00\" or \"1:00 pm\"\n"
  expect_in_kitchen(room, [salad], CommandResult { exit_code: 2, stderr: expected })
}

test "a comment or a shift on the cooks line is a mistake, and gets no work" with scenarios {
  (cooks, name) = each(
    ("Ana  # Ben is sick, sorry", "Ana # Ben is sick"),
    ("Ana, Ben from 10:00", "Ben from 10:00"),
    ("Ana, Ben from 10am", "Ben from 10am"),
  )
  expected =
    "onekitchen: kitchen:3: \"{name}\" isn't a name: comments take their own line, and hours"
      + " go on the \"shifts:\" line\n"
  room = "opens: 8:30\nvan: 11:30\ncooks: {cooks}\n"
  expect_in_kitchen(room, [salad], CommandResult { exit_code: 2, stderr: expected })
}

test "a shift that's written backward isn't taken for a cook's name" with scenarios {
  room = "opens: 8:30\nvan: 11:30\ncooks: Ana, Cy\nshifts: Cy until 11:00 from 10:00\n"
  expected = "onekitchen: kitchen:4: \"Cy until 11:00 from 10:00\" isn't a shift such as Ben from"
    + " 10:00, or Cy from 9:00 until 10:30\n"
  expect_in_kitchen(room, [salad], CommandResult { exit_code: 2, stderr: expected })
}

test "the holding time that started the trouble is blamed, and not a later one" with scenarios {
  room = """
    opens: 8:30
    van: 11:30
    cooks: Ana
    """
  fool = """
    # Fool
    1. Puree the [makes: fruit] ([work: 6 min]). Use it within [keeps: 5 min].
    2. Meanwhile, whip the [makes: cream] ([work: 6 min]). Use it within [keeps: 5 min].
    3. Fold the [uses: fruit] and [uses: cream] into a [makes: fool] ([work: 2 min]). It keeps [keeps: 30 min].
    4. Spoon the [uses: fool] into cups ([work: 5 min]).
    """
  expected = """
    NO PLAN for the van at 11:30: no dish could be fitted.

    LEFT OUT
      Fool
        There's no time for step 1 after the kitchen opens at 08:30.
        After step 1 it would wait 6 min for step 3, and it keeps only 5 min, so
        step 3 had to move earlier.
        Step 1 can't be done at 11:17-11:23, because no cook is free (busy with its
        other steps).
        That's with its steps placed by the priority rule, which doesn't try every
        way.
        It would fit with 1 more cook.

    """
  expect_in_kitchen(room, [fool], CommandResult { exit_code: 1, stdout: expected })
}

test "a cook with two shifts is offered the whole shift that they'd have, and only once"
    with scenarios {
  room = """
    opens: 8:30
    van: 11:30
    cooks: Ana, Cy
    shifts: Cy until 9:30, Cy from 10:40
    """
  long_pie = """
    # Pie
    1. Make it ([work: 180 min]).
    """
  long_rolls = """
    # Rolls
    1. Shape them ([work: 160 min]).
    """
  buns = """
    # Buns
    1. Ice them ([work: 70 min]).
    """
  expected = """
    INCOMPLETE plan for the van at 11:30: 1 of 3 dishes.

    LEFT OUT
      Rolls
        There's no time for step 1 after the kitchen opens at 08:30.
        Step 1 can't be done at 08:50-11:30, because no cook is free (busy with Pie;
        away: Cy).
        It would fit with Cy here from 08:30 until 11:30, or with 1 more cook, or
        with the kitchen open from 06:30.
      Buns
        There's no time for step 1 after the kitchen opens at 08:30.
        Step 1 can't be done at 10:20-11:30, because no cook is free (busy with Pie;
        away: Cy).
        It would fit with Cy here from 08:30 until 09:45, or with Cy here from 10:10
        until 11:30, or with the kitchen open from 08:15.

    DISHES
      08:30-11:30  Pie
                     It waits 0 min for the van, with no holding time stated.

    FOR Ana: 3 h hands-on
      08:30-11:30  Pie, step 1
                     Make it (180 min).

    FOR Cy (08:30-09:30, 10:40-11:30): nothing to do

    """
  expect_in_kitchen(room, [long_pie, long_rolls, buns], CommandResult {
    exit_code: 1,
    stdout: expected,
  })
}

test "an offer that swallows a cook's break says so, and fits the dish" with scenarios {
  room = "opens: 8:30\nvan: 11:30\ncooks: Ana, Cy\nshifts: Cy until 9:30, Cy from 10:15 until 11:00"
  files: List<(Text, Text)> = [
    ("kitchen", room),
    ("longer", "{room}, Cy from 08:30 until 11:30"),
    ("pie", "Pie\n[work: 3 hours]"),
    ("rolls", "Rolls\n[work: 160 min]"),
  ]
  with_files(files, () => {
    expect run_command("kitchen pie rolls").stdout
      .contains("It would fit with Cy here from 08:30 until 11:30, or with 1 more cook")
    expect run_command("longer pie rolls").exit_code == 0
  })
}

test "work and waits take the longer reading, and a holding time the shorter" with scenarios {
  room = """
    opens: 9:00
    van: 11:30
    cooks: Ana
    tools: 2 burners
    """
  rice = """
    # Rice
    > Serves 12.
    1. Rinse ([work: 90 seconds]), and simmer on a [tool: burner] for [wait: 15-18 minutes].
       It keeps [keeps: 30-40 minutes].
    """
  expected = """
    Plan for the van at 11:30: 2 dishes.

    DISHES
      11:09-11:30  Rice
                     After step 1 it waits 0 min for the van, and keeps 30 min.
      11:07-11:28  Rice (2)
                     After step 1 it waits 2 min for the van, and keeps 30 min.

    FOR Ana: 6 min hands-on
      11:07-11:09  Rice (2), step 1
                     Rinse (90 seconds), and simmer on a burner for 15-18 minutes.
                     It keeps 30-40 minutes.
                     (Waiting. Come back at 11:27.)
      11:09-11:11  Rice, step 1
                     Rinse (90 seconds), and simmer on a burner for 15-18 minutes.
                     It keeps 30-40 minutes.
                     (Waiting. Come back at 11:29.)
      11:27-11:28  Back to Rice (2), step 1 (see 11:07)
                     Finish it, and clear the burner.
      11:29-11:30  Back to Rice, step 1 (see 11:09)
                     Finish it, and clear the burner.

    """
  expect_in_kitchen(room, [rice, rice], CommandResult { stdout: expected })
}

test "dishes that no plan could have each get their own reason" with scenarios {
  room = """
    opens: 9:00
    van: 11:30
    cooks: Ana
    tools: 1 burner
    """
  bread = """
    # Bread
    1. Bake in the [tool: oven at 400F] for [wait: 30 min].
    """
  pasta = """
    # Pasta
    1. Boil on [tool: 2 burners] for [wait: 10 min].
    """
  mousse = """
    # Mousse
    1. Whisk it ([work: 5 min]), and send it out within [keeps: 10 min].
    2. Label the lids ([work: 12 min]).
    """
  expected = """
    NO PLAN for the van at 11:30: no dish could be fitted.

    LEFT OUT
      Bread
        Step 1 needs an oven, and the kitchen has none.
        It would fit with 1 more oven.
      Pasta
        Step 1 needs "burners": it takes 2, and the kitchen has 1.
        It would fit with 1 more of the burners.
      Mousse
        After step 1 it keeps only 10 min, but the steps between that and the van
        take 12 min. The recipe has to change.

    """
  expect_in_kitchen(room, [bread, pasta, mousse], CommandResult { exit_code: 1, stdout: expected })
}

test "a meanwhile mark and \"In the meantime\" overlap, and \"While\" doesn't" with scenarios {
  room = """
    opens: 9:00
    van: 11:30
    cooks: Ana
    """
  soup = """
    # Soup
    1. Simmer for [wait: 30 min].
    2. [meanwhile: As it simmers], chop the parsley ([work: 5 min]).
    3. While still hot, ladle it out ([work: 6 min]).
    4. Let it cool for [wait: 10 min].
    5. In the meantime, label the lids ([work: 4 min]).
    """
  expected = """
    Plan for the van at 11:30: 1 dish.

    DISHES
      10:42-11:30  Soup
                     It waits 0 min for the van, with no holding time stated.

    FOR Ana: 17 min hands-on
      10:42-10:43  Soup, step 1
                     Simmer for 30 min.
                     (Waiting. It's done at 11:13.)
      11:08-11:13  Soup, step 2
                     As it simmers, chop the parsley (5 min).
      11:13-11:19  Soup, step 3
                     While still hot, ladle it out (6 min).
      11:19-11:20  Soup, step 4
                     Let it cool for 10 min.
                     (Waiting. It's done at 11:30.)
      11:26-11:30  Soup, step 5
                     In the meantime, label the lids (4 min).

    """
  expect_in_kitchen(room, [soup], CommandResult { stdout: expected })
}

test "a chain of holding times that ends at the van is traced to its first" with scenarios {
  room = """
    opens: 9:00
    van: 11:30
    cooks: Ana
    """
  fool = """
    # Fool
    1. Puree the [makes: fruit] ([work: 6 min]). Use it within [keeps: 5 min].
    2. Meanwhile, whip the [makes: cream] ([work: 6 min]). Use it within [keeps: 5 min].
    3. Fold the [uses: fruit] and [uses: cream] into a [makes: fool] ([work: 2 min]). It keeps [keeps: 10 min].
    4. Spoon the [uses: fool] into cups ([work: 5 min]). They keep [keeps: 20 min].
    """
  expected = """
    NO PLAN for the van at 11:30: no dish could be fitted.

    LEFT OUT
      Fool
        After step 4 it would wait 21 min for the van, and it keeps only 20 min.
        After step 1 it would wait 6 min for step 3, and it keeps only 5 min, so
        step 3 had to move earlier.
        Step 1 can't be done at 11:17-11:23, because no cook is free (busy with its
        other steps).
        That's with its steps placed by the priority rule, which doesn't try every
        way.
        It would fit with 1 more cook.

    """
  expect_in_kitchen(room, [fool], CommandResult { exit_code: 1, stdout: expected })
}

test "a \"#\" on the tools line is part of a tool's name" with scenarios {
  room = """
    opens: 9:00
    van: 11:30
    cooks: Ana, Ben
    tools: 1 oven, #10 can
    """
  beans = """
    # Beans
    1. Measure them with the [tool: #10 can] ([work: 10 min]).
    """
  corn = """
    # Corn
    1. Measure it with the [tool: #10 can] ([work: 5 min]).
    """
  expected = """
    Plan for the van at 11:30: 2 dishes.

    DISHES
      11:20-11:30  Beans
                     It waits 0 min for the van, with no holding time stated.
      11:15-11:20  Corn
                     It waits 10 min for the van, with no holding time stated.

    FOR Ana: 10 min hands-on
      11:20-11:30  Beans, step 1
                     Measure them with the #10 can (10 min).

    FOR Ben: 5 min hands-on
      11:15-11:20  Corn, step 1
                     Measure it with the #10 can (5 min).

    """
  expect_in_kitchen(room, [beans, corn], CommandResult { stdout: expected })
}

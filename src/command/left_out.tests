// What's said of a dish that's left out, and the changes on offer.
import server/scenarios { CommandResult, run_command }
import ../main { expect_for_one_cook, expect_in_kitchen, with_files }

test "dishes that no plan could have each get their own reason" with scenarios {
  room = """
    opens: 9:00
    van: 11:30
    cooks: Ana
    tools: 1 burner
    """
  bread = """
    # Bread
    1. Bake in the [tool: oven at 400F] for [wait: 30 min].
    """
  pasta = """
    # Pasta
    1. Boil on [tool: 2 burners] for [wait: 10 min].
    """
  mousse = """
    # Mousse
    1. Whisk it ([work: 5 min]), and send it out within [keeps: 10 min].
    2. Label the lids ([work: 12 min]).
    """
  expected = """
    NO PLAN for the van at 11:30: no dish could be fitted.

    LEFT OUT
      Bread
        Step 1 needs an oven, and the kitchen has none.
        It would fit with 1 more oven.
      Pasta
        Step 1 needs "burners": it takes 2, and the kitchen has 1.
        It would fit with 1 more of the burners.
      Mousse
        After step 1 it keeps only 10 min, but the steps between that and the van
        take 12 min. The recipe has to change.

    """
  expect_in_kitchen(room, [bread, pasta, mousse], CommandResult { exit_code: 1, stdout: expected })
}

test "batches of one recipe are told apart, whether they fit or not" with scenarios {
  rice = "Rice\nFry it for [work: 60 minutes]."
  expected = """
    INCOMPLETE plan for the van at 11:30: 2 of 3 dishes.

    LEFT OUT
      Rice (3)
        There's no time for step 1 after the kitchen opens at 09:00.
        Step 1 can't be done at 10:30-11:30, because no cook is free (busy with
        Rice).
        It would fit with 1 more cook, or with the kitchen open from 08:30.

    DISHES
      10:30-11:30  Rice
                     It waits 0 min for the van, with no holding time stated.
      09:30-10:30  Rice (2)
                     It waits 1 h for the van, with no holding time stated.

    FOR Ana: 2 h hands-on
      09:30-10:30  Rice (2), step 1
                     Fry it for 60 minutes.
      10:30-11:30  Rice, step 1
                     Fry it for 60 minutes.

    """
  expect_for_one_cook([rice, rice, rice], CommandResult { exit_code: 1, stdout: expected })
}

test "an explanation gives both of a step's temperatures" with scenarios {
  room = """
    opens: 9:00
    van: 11:30
    cooks: Ana, Ben
    tools: 1 oven
    """
  pumpkin_pie = """
    # Pumpkin pie
    1. Bake in the [tool: oven at 425F] for [wait: 15 min], lower it to [heat: 350F], and bake for
       [wait: 40 min]. Send it within [keeps: 10 min].
    """
  pork = """
    # Roast pork
    1. Roast in the [tool: oven at 450F] for [wait: 20 min], turn it down to [heat: 325F], and
       roast for [wait: 30 min]. It keeps [keeps: 30 min].
    """
  expected = """
    INCOMPLETE plan for the van at 11:30: 1 of 2 dishes.

    LEFT OUT
      Roast pork
        After step 1 it would wait 1 h 13 min for the van, and it keeps only 30 min.
        Step 1 can't be done at 10:37-11:30, because no oven has a rack free at
        450°F then 325°F (in use for Pumpkin pie at 425°F then 350°F).
        It would fit with 1 more oven.

    DISHES
      10:32-11:30  Pumpkin pie
                     After step 1 it waits 0 min for the van, and keeps 10 min.

    FOR Ana: 3 min hands-on
      10:17        Set oven 1 to 425°F
      10:32-10:33  Pumpkin pie, step 1, in oven 1
                     Bake in the oven at 425F for 15 min, lower it to 350F, and bake
                     for 40 min. Send it within 10 min.
                     (Waiting. Come back at 10:48.)
      10:48-10:49  Back to Pumpkin pie, step 1 (see 10:32)
                     (At 10:48, turn oven 1 to 350°F.)
                     (Waiting. Come back at 11:29.)
      11:29-11:30  Back to Pumpkin pie, step 1 (see 10:32)
                     Finish it, and clear oven 1.

    FOR Ben: nothing to do

    """
  expect_in_kitchen(room, [pumpkin_pie, pork], CommandResult { exit_code: 1, stdout: expected })
}

test "the holding time that started the trouble is blamed, and not a later one" with scenarios {
  room = """
    opens: 8:30
    van: 11:30
    cooks: Ana
    """
  fool = """
    # Fool
    1. Puree the [makes: fruit] ([work: 6 min]). Use it within [keeps: 5 min].
    2. Meanwhile, whip the [makes: cream] ([work: 6 min]). Use it within [keeps: 5 min].
    3. Fold the [uses: fruit] and [uses: cream] into a [makes: fool] ([work: 2 min]). It keeps [keeps: 30 min].
    4. Spoon the [uses: fool] into cups ([work: 5 min]).
    """
  expected = """
    NO PLAN for the van at 11:30: no dish could be fitted.

    LEFT OUT
      Fool
        There's no time for step 1 after the kitchen opens at 08:30.
        After step 1 it would wait 6 min for step 3, and it keeps only 5 min, so
        step 3 had to move earlier.
        Step 1 can't be done at 11:17-11:23, because no cook is free (busy with its
        other steps).
        That's with its steps placed by the priority rule, which doesn't try every
        way.
        It would fit with 1 more cook.

    """
  expect_in_kitchen(room, [fool], CommandResult { exit_code: 1, stdout: expected })
}

test "a chain of holding times that ends at the van is traced to its first" with scenarios {
  room = """
    opens: 9:00
    van: 11:30
    cooks: Ana
    """
  fool = """
    # Fool
    1. Puree the [makes: fruit] ([work: 6 min]). Use it within [keeps: 5 min].
    2. Meanwhile, whip the [makes: cream] ([work: 6 min]). Use it within [keeps: 5 min].
    3. Fold the [uses: fruit] and [uses: cream] into a [makes: fool] ([work: 2 min]). It keeps [keeps: 10 min].
    4. Spoon the [uses: fool] into cups ([work: 5 min]). They keep [keeps: 20 min].
    """
  expected = """
    NO PLAN for the van at 11:30: no dish could be fitted.

    LEFT OUT
      Fool
        After step 4 it would wait 21 min for the van, and it keeps only 20 min.
        After step 1 it would wait 6 min for step 3, and it keeps only 5 min, so
        step 3 had to move earlier.
        Step 1 can't be done at 11:17-11:23, because no cook is free (busy with its
        other steps).
        That's with its steps placed by the priority rule, which doesn't try every
        way.
        It would fit with 1 more cook.

    """
  expect_in_kitchen(room, [fool], CommandResult { exit_code: 1, stdout: expected })
}

test "a stretch of work isn't split between two cooks' shifts" with scenarios {
  room = """
    opens: 9:00
    van: 11:30
    cooks: Ana, Ben
    shifts: Ana from 9:00 until 10:15, Ben from 10:15
    """
  dumplings = """
    # Dumplings
    1. Fill and fold the dumplings ([work: 80 min]).
    """
  expected = """
    NO PLAN for the van at 11:30: no dish could be fitted.

    LEFT OUT
      Dumplings
        There's no time for step 1 after the kitchen opens at 09:00.
        Step 1 can't be done at 10:10-11:30, because no cook is free (away: Ana,
        Ben).
        It would fit with Ana here until 10:30, or with Ben here from 10:00, or with
        1 more cook.

    """
  expect_in_kitchen(room, [dumplings], CommandResult { exit_code: 1, stdout: expected })
}

test "a left-out dish names who's away, and is offered a longer shift first" with scenarios {
  room = """
    opens: 9:00
    van: 11:30
    cooks: Ana, Ben
    shifts: Ben until 10:50
    """
  salad = """
    # Salad
    1. Toss the salad ([work: 30 min]). It keeps [keeps: 10 min].
    """
  toast = """
    # Toast
    1. Butter the toast ([work: 20 min]). It keeps [keeps: 15 min].
    """
  expected = """
    INCOMPLETE plan for the van at 11:30: 1 of 2 dishes.

    LEFT OUT
      Toast
        After step 1 it would wait 30 min for the van, and it keeps only 15 min.
        Step 1 can't be done at 11:10-11:30, because no cook is free (busy with
        Salad; away: Ben).
        It would fit with Ben here until 11:20, or with 1 more cook.

    DISHES
      11:00-11:30  Salad
                     After step 1 it waits 0 min for the van, and keeps 10 min.

    FOR Ana: 30 min hands-on
      11:00-11:30  Salad, step 1
                     Toss the salad (30 min). It keeps 10 min.

    FOR Ben (09:00-10:50): nothing to do

    """
  expect_in_kitchen(room, [salad, toast], CommandResult { exit_code: 1, stdout: expected })
}

test "a cook with two shifts is offered the whole shift that they'd have, and only once"
    with scenarios {
  room = """
    opens: 8:30
    van: 11:30
    cooks: Ana, Cy
    shifts: Cy until 9:30, Cy from 10:40
    """
  long_pie = """
    # Pie
    1. Make it ([work: 180 min]).
    """
  long_rolls = """
    # Rolls
    1. Shape them ([work: 160 min]).
    """
  buns = """
    # Buns
    1. Ice them ([work: 70 min]).
    """
  expected = """
    INCOMPLETE plan for the van at 11:30: 1 of 3 dishes.

    LEFT OUT
      Rolls
        There's no time for step 1 after the kitchen opens at 08:30.
        Step 1 can't be done at 08:50-11:30, because no cook is free (busy with Pie;
        away: Cy).
        It would fit with Cy here from 08:30 until 11:30, or with 1 more cook, or
        with the kitchen open from 06:30.
      Buns
        There's no time for step 1 after the kitchen opens at 08:30.
        Step 1 can't be done at 10:20-11:30, because no cook is free (busy with Pie;
        away: Cy).
        It would fit with Cy here from 08:30 until 09:45, or with Cy here from 10:10
        until 11:30, or with the kitchen open from 08:15.

    DISHES
      08:30-11:30  Pie
                     It waits 0 min for the van, with no holding time stated.

    FOR Ana: 3 h hands-on
      08:30-11:30  Pie, step 1
                     Make it (180 min).

    FOR Cy (08:30-09:30, 10:40-11:30): nothing to do

    """
  expect_in_kitchen(room, [long_pie, long_rolls, buns], CommandResult {
    exit_code: 1,
    stdout: expected,
  })
}

test "an offer that swallows a cook's break says so, and fits the dish" with scenarios {
  room = "opens: 8:30\nvan: 11:30\ncooks: Ana, Cy\nshifts: Cy until 9:30, Cy from 10:15 until 11:00"
  files: List<(Text, Text)> = [
    ("kitchen", room),
    ("longer", "{room}, Cy from 08:30 until 11:30"),
    ("pie", "Pie\n[work: 3 hours]"),
    ("rolls", "Rolls\n[work: 160 min]"),
  ]
  with_files(files, () => {
    expect run_command("kitchen pie rolls").stdout
      .contains("It would fit with Cy here from 08:30 until 11:30, or with 1 more cook")
    expect run_command("longer pie rolls").exit_code == 0
  })
}

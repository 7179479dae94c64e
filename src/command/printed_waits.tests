// The lines under DISHES that say how long food waits.
import server/scenarios { CommandResult }
import ../main { expect_for_one_cook }

const chicken_salad = """
  # Chicken salad
  1. Roast the chicken in the [tool: oven at 400F] for [wait: 40 min].
  2. Meanwhile, toss the salad ([work: 5 min]).
  """

const slow_buns = """
  # Buns
  1. Ice the buns ([work: 80 min]), and let them set for [wait: 5 min]. They keep [keeps: 10 min].
  """

test "a wait counts the work before the mark, in a dish that works around another" with scenarios {
  buns = """
    # Buns
    1. Ice the buns ([work: 15 min]) and let them set for [wait: 12 min]. They keep [keeps: 5 min].
    """
  fool = """
    # Fool
    1. Whip the [makes: cream] ([work: 5 min]). It holds for [keeps: 20 min].
    2. Crush the fruit ([work: 10 min]), then add the [uses: cream] ([work: 2 min]).
    """
  expected = """
    Plan for the van at 11:30: 2 dishes.

    DISHES
      11:03-11:30  Buns
                     After step 1 it waits 0 min for the van, and keeps 5 min.
      10:46-11:03  Fool
                     After step 1 it waits 10 min for step 2, and keeps 20 min.
                     It waits 27 min for the van, with no holding time stated.

    FOR Ana: 32 min hands-on
      10:46-10:51  Fool, step 1
                     Whip the cream (5 min). It holds for 20 min.
      10:51-11:03  Fool, step 2
                     Crush the fruit (10 min), then add the cream (2 min).
      11:03-11:18  Buns, step 1
                     Ice the buns (15 min) and let them set for 12 min. They keep 5
                     min.
                     (Waiting. It's done at 11:30.)

    """
  expect_for_one_cook([buns, fool], CommandResult { stdout: expected })
}

test "a wait names the step where the result goes in last, and not the last to start"
    with scenarios {
  tarts = """
    # Tarts
    1. Whip the [makes: cream] ([work: 5 min]). It holds for [keeps: 30 min].
    2. Glaze ([work: 2 min]), cool for [wait: 20 min], add [uses: cream] ([work: 2 min]).
    3. Meanwhile, put some [uses: cream] in pots ([work: 8 min]).
    """
  expected = """
    Plan for the van at 11:30: 1 dish.

    DISHES
      11:01-11:30  Tarts
                     After step 1 it waits 22 min for step 2, and keeps 30 min.
                     It waits 2 min for the van, with no holding time stated.

    FOR Ana: 17 min hands-on
      11:01-11:06  Tarts, step 1
                     Whip the cream (5 min). It holds for 30 min.
      11:06-11:08  Tarts, step 2
                     Glaze (2 min), cool for 20 min, add cream (2 min).
                     (Waiting. Come back at 11:28.)
      11:20-11:28  Tarts, step 3
                     Meanwhile, put some cream in pots (8 min).
      11:28-11:30  Back to Tarts, step 2 (see 11:06)
                     Finish it.

    """
  expect_for_one_cook([tarts], CommandResult { stdout: expected })
}

test "a dish's wait for the van is that of the part that's ready first" with scenarios {
  expected = """
    Plan for the van at 11:30: 2 dishes.

    DISHES
      09:23-11:30  Chicken salad
                     It waits 1 h 25 min for the van, with no holding time stated.
      10:05-11:30  Buns
                     After step 1 it waits 0 min for the van, and keeps 10 min.

    FOR Ana: 1 h 27 min hands-on
      09:08        Set oven 1 to 400°F
      09:23-09:24  Chicken salad, step 1, in oven 1
                     Roast the chicken in the oven at 400F for 40 min.
                     (Waiting. Come back at 10:04.)
      10:04-10:05  Back to Chicken salad, step 1 (see 09:23)
                     Finish it, and clear oven 1.
      10:05-11:25  Buns, step 1
                     Ice the buns (80 min), and let them set for 5 min. They keep 10
                     min.
                     (Waiting. It's done at 11:30.)
      11:25-11:30  Chicken salad, step 2
                     Meanwhile, toss the salad (5 min).

    """
  expect_for_one_cook([chicken_salad, slow_buns], CommandResult { stdout: expected })
}

test "a long wait for the van is shown though another step has a holding time" with scenarios {
  expected = """
    Plan for the van at 11:30: 2 dishes.

    DISHES
      09:23-11:30  Chicken salad
                     After step 1 it waits 1 h 25 min for the van, with no holding
                     time stated.
                     After step 2 it waits 0 min for the van, and keeps 20 min.
      10:05-11:30  Buns
                     After step 1 it waits 0 min for the van, and keeps 10 min.

    FOR Ana: 1 h 27 min hands-on
      09:08        Set oven 1 to 400°F
      09:23-09:24  Chicken salad, step 1, in oven 1
                     Roast the chicken in the oven at 400F for 40 min.
                     (Waiting. Come back at 10:04.)
      10:04-10:05  Back to Chicken salad, step 1 (see 09:23)
                     Finish it, and clear oven 1.
      10:05-11:25  Buns, step 1
                     Ice the buns (80 min), and let them set for 5 min. They keep 10
                     min.
                     (Waiting. It's done at 11:30.)
      11:25-11:30  Chicken salad, step 2
                     Meanwhile, toss the salad (5 min). It keeps 20 min.

    """
  expect_for_one_cook(["{chicken_salad} It keeps [keeps: 20 min].", slow_buns], CommandResult {
    stdout: expected,
  })
}

test "a wait of 15 minutes between steps gets a line, and one of 14 doesn't" with scenarios {
  sundae = """
    # Sundae
    1. Crush the [makes: biscuits] ([work: 5 min]).
    2. Chop the [makes: nuts] ([work: 1 min]).
    3. Slice the peaches ([work: 14 min]).
    4. Top with the [uses: biscuits] and the [uses: nuts] ([work: 2 min]).
    """
  expected = """
    Plan for the van at 11:30: 1 dish.

    DISHES
      11:08-11:30  Sundae
                     After step 1 it waits 15 min for step 4, with no holding time
                     stated.
                     It waits 0 min for the van, with no holding time stated.

    FOR Ana: 22 min hands-on
      11:08-11:13  Sundae, step 1
                     Crush the biscuits (5 min).
      11:13-11:14  Sundae, step 2
                     Chop the nuts (1 min).
      11:14-11:28  Sundae, step 3
                     Slice the peaches (14 min).
      11:28-11:30  Sundae, step 4
                     Top with the biscuits and the nuts (2 min).

    """
  expect_for_one_cook([sundae], CommandResult { stdout: expected })
}

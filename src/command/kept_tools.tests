// The tools that a dish keeps from one step until the next.
import server/scenarios { CommandResult }
import ../main { expect_for_one_cook, expect_in_kitchen }

const rolls = """
  # Rolls
  1. Knead ([work: 10 min]), rest for [wait: 8 min], shape ([work: 10 min]), and let rise for
     [wait: 32 min]. They keep [keeps: 5 min].
  """

const beef_stew = """
  # Stew
  1. Brown the beef in the [tool: pot] ([work: 10 min]).
  2. Simmer it in the [tool: pot] for [wait: 30 min].
  """

const boiled_eggs = "# Eggs\n1. Boil in the [tool: pot] for [wait: 6 min]."
const one_pot = "1 oven, 1 pot"

test "the eggs don't get the pot that the stew is in" with scenarios {
  expected = """
    Plan for the van at 11:30: 3 dishes.

    DISHES
      10:30-11:30  Rolls
                     After step 1 it waits 0 min for the van, and keeps 5 min.
      10:20-11:30  Stew
                     After step 1 it waits 28 min for step 2, with no holding time
                     stated.
                     It waits 0 min for the van, with no holding time stated.
      10:12-10:20  Eggs
                     It waits 1 h 10 min for the van, with no holding time stated.

    FOR Ana: 34 min hands-on
      10:12-10:13  Eggs, step 1
                     Boil in the pot for 6 min.
                     (Waiting. Come back at 10:19.)
      10:19-10:20  Back to Eggs, step 1 (see 10:12)
                     Finish it, and clear the pot.
      10:20-10:30  Stew, step 1
                     Brown the beef in the pot (10 min).
      10:30-10:40  Rolls, step 1
                     Knead (10 min), rest for 8 min, shape (10 min), and let rise
                     for 32 min. They keep 5 min.
                     (Waiting. Come back at 10:48.)
      10:48-10:58  Back to Rolls, step 1 (see 10:30)
                     (Waiting. It's done at 11:30.)
      10:58-10:59  Stew, step 2
                     Simmer it in the pot for 30 min.
                     (Waiting. Come back at 11:29.)
      11:29-11:30  Back to Stew, step 2 (see 10:58)
                     Finish it, and clear the pot.

    """
  expect_for_one_cook([rolls, beef_stew, boiled_eggs], CommandResult { stdout: expected }, one_pot)
}

test "the stew is simmered earlier if the eggs already have the pot between its steps"
    with scenarios {
  eggs = """
    # Eggs
    1. Boil in the [tool: pot] for [wait: 5 min].
    2. Chill for [wait: 41 min]. They keep [keeps: 1 hour].
    """
  expected = """
    Plan for the van at 11:30: 3 dishes.

    DISHES
      10:30-11:30  Rolls
                     After step 1 it waits 0 min for the van, and keeps 5 min.
      09:48-10:30  Stew
                     It waits 1 h for the van, with no holding time stated.
      10:40-11:29  Eggs
                     After step 2 it waits 1 min for the van, and keeps 1 h.

    FOR Ana: 35 min hands-on
      09:48-09:58  Stew, step 1
                     Brown the beef in the pot (10 min).
      09:58-09:59  Stew, step 2
                     Simmer it in the pot for 30 min.
                     (Waiting. Come back at 10:29.)
      10:29-10:30  Back to Stew, step 2 (see 09:58)
                     Finish it, and clear the pot.
      10:30-10:40  Rolls, step 1
                     Knead (10 min), rest for 8 min, shape (10 min), and let rise
                     for 32 min. They keep 5 min.
                     (Waiting. Come back at 10:48.)
      10:40-10:41  Eggs, step 1
                     Boil in the pot for 5 min.
                     (Waiting. Come back at 10:46.)
      10:46-10:47  Back to Eggs, step 1 (see 10:40)
                     Finish it, and clear the pot.
      10:47-10:48  Eggs, step 2
                     Chill for 41 min. They keep 1 hour.
                     (Waiting. It's done at 11:29.)
      10:48-10:58  Back to Rolls, step 1 (see 10:30)
                     (Waiting. It's done at 11:30.)

    """
  expect_for_one_cook([rolls, beef_stew, eggs], CommandResult { stdout: expected }, one_pot)
}

test "the yolks' wait is shown, and the pot that's kept isn't cleared" with scenarios {
  room = """
    opens: 9:00
    van: 11:30
    cooks: Ana
    tools: 1 pot, 1 burner
    """
  pudding = """
    # Rice pudding
    1. Separate the eggs into [makes: yolks] and [makes: whites] ([work: 4 min]).
    2. Simmer the rice in the [tool: pot] on a [tool: burner] for [wait: 40 min].
    3. Beat the [uses: yolks] into the [tool: pot] ([work: 3 min]).
    """
  expected = """
    Plan for the van at 11:30: 1 dish.

    DISHES
      10:41-11:30  Rice pudding
                     After step 1 it waits 42 min for step 3, with no holding time
                     stated.
                     It waits 0 min for the van, with no holding time stated.

    FOR Ana: 9 min hands-on
      10:41-10:45  Rice pudding, step 1
                     Separate the eggs into yolks and whites (4 min).
      10:45-10:46  Rice pudding, step 2
                     Simmer the rice in the pot on a burner for 40 min.
                     (Waiting. Come back at 11:26.)
      11:26-11:27  Back to Rice pudding, step 2 (see 10:45)
                     Finish it, and clear the burner.
      11:27-11:30  Rice pudding, step 3
                     Beat the yolks into the pot (3 min).

    """
  expect_in_kitchen(room, [pudding], CommandResult { stdout: expected })
}

test "an explanation counts a kept pot as in use" with scenarios {
  recipes: List<Str> = [
    rolls,
    "{beef_stew} It keeps [keeps: 30 min].",
    "{boiled_eggs} They keep [keeps: 50 min].",
  ]
  expected = """
    INCOMPLETE plan for the van at 11:30: 2 of 3 dishes.

    LEFT OUT
      Eggs
        After step 1 it would wait 1 h 10 min for the van, and it keeps only 50 min.
        Step 1 can't be done at 11:22-11:30, because it can't get the pot (in use
        for Stew); and no cook is free (busy with Stew).
        It would fit with 1 more cook, or with 1 more pot.

    DISHES
      10:30-11:30  Rolls
                     After step 1 it waits 0 min for the van, and keeps 5 min.
      10:20-11:30  Stew
                     After step 1 it waits 28 min for step 2, with no holding time
                     stated.
                     After step 2 it waits 0 min for the van, and keeps 30 min.

    FOR Ana: 32 min hands-on
      10:20-10:30  Stew, step 1
                     Brown the beef in the pot (10 min).
      10:30-10:40  Rolls, step 1
                     Knead (10 min), rest for 8 min, shape (10 min), and let rise
                     for 32 min. They keep 5 min.
                     (Waiting. Come back at 10:48.)
      10:48-10:58  Back to Rolls, step 1 (see 10:30)
                     (Waiting. It's done at 11:30.)
      10:58-10:59  Stew, step 2
                     Simmer it in the pot for 30 min. It keeps 30 min.
                     (Waiting. Come back at 11:29.)
      11:29-11:30  Back to Stew, step 2 (see 10:58)
                     Finish it, and clear the pot.

    """
  expect_for_one_cook(recipes, CommandResult { exit_code: 1, stdout: expected }, one_pot)
}

test "a dish is left out if it can't keep its pot and still be fresh for the van" with scenarios {
  room = """
    opens: 9:00
    van: 11:30
    cooks: Ana
    tools: 1 pot
    """
  eggs = """
    # Eggs
    1. Boil in the [tool: pot] for [wait: 8 min].
    2. Cool for [wait: 19 min]. They keep [keeps: 10 min].
    """
  stew = """
    # Stew
    1. Brown the beef in the [tool: pot] ([work: 10 min]).
    2. Simmer it in the [tool: pot] for [wait: 13 min]. It keeps [keeps: 20 min].
    """
  expected = """
    INCOMPLETE plan for the van at 11:30: 1 of 2 dishes.

    LEFT OUT
      Stew
        After step 2 it would wait 30 min for the van, and it keeps only 20 min.
        Step 2 can't be done at 11:15-11:30, because it can't keep the pot from
        11:00 until then (in use for Eggs).
        It would fit with 1 more pot.

    DISHES
      11:00-11:30  Eggs
                     After step 2 it waits 0 min for the van, and keeps 10 min.

    FOR Ana: 3 min hands-on
      11:00-11:01  Eggs, step 1
                     Boil in the pot for 8 min.
                     (Waiting. Come back at 11:09.)
      11:09-11:10  Back to Eggs, step 1 (see 11:00)
                     Finish it, and clear the pot.
      11:10-11:11  Eggs, step 2
                     Cool for 19 min. They keep 10 min.
                     (Waiting. It's done at 11:30.)

    """
  expect_in_kitchen(room, [eggs, stew], CommandResult { exit_code: 1, stdout: expected })
}

// When a result goes in, and whether it keeps until then.
import server/scenarios { CommandResult }
import ../main { expect_for_one_cook }

fn fish_in_sauce(keeps: Int) -> Text {
  """
    # Fish in sauce
    1. Poach the [makes: fish] on a [tool: burner] for [wait: 10 minutes]. Use it within
       [keeps: {keeps} minutes].
    2. Simmer the sauce on a [tool: burner] for [wait: 30 minutes], then fold in the [uses: fish]
       ([work: 2 minutes]).
    """
}

test "a dish is left out if a result spoils before its place in the next step" with scenarios {
  expected = """
    NO PLAN for the van at 11:30: no dish could be fitted.

    LEFT OUT
      Fish in sauce
        After step 1 it keeps only 15 min, but step 2 can't use it until 31 min
        later. The recipe has to change.

    """
  expect_for_one_cook([fish_in_sauce(keeps: 15)], CommandResult { exit_code: 1, stdout: expected })
}

test "a printed wait runs until the result goes in" with scenarios {
  expected = """
    Plan for the van at 11:30: 1 dish.

    DISHES
      10:45-11:30  Fish in sauce
                     After step 1 it waits 31 min for step 2, and keeps 31 min.
                     It waits 0 min for the van, with no holding time stated.

    FOR Ana: 5 min hands-on
      10:45-10:46  Fish in sauce, step 1
                     Poach the fish on a burner for 10 minutes. Use it within 31
                     minutes.
                     (Waiting. Come back at 10:56.)
      10:56-10:57  Back to Fish in sauce, step 1 (see 10:45)
                     Finish it.
      10:57-10:58  Fish in sauce, step 2
                     Simmer the sauce on a burner for 30 minutes, then fold in the
                     fish (2 minutes).
                     (Waiting. Come back at 11:28.)
      11:28-11:30  Back to Fish in sauce, step 2 (see 10:57)
                     Finish it, and clear the burner.

    """
  expect_for_one_cook([fish_in_sauce(keeps: 31)], CommandResult { stdout: expected })
}

test "the minute that starts a wait can be the one too many" with scenarios {
  leaves = "# Salad\n1. Toss the leaves ([work: 10 minutes])."
  expected = """
    INCOMPLETE plan for the van at 11:30: 1 of 2 dishes.

    LEFT OUT
      Fish in sauce
        After step 1 it keeps only 30 min, but step 2 can't use it until 31 min
        later. The recipe has to change.

    DISHES
      11:20-11:30  Salad
                     It waits 0 min for the van, with no holding time stated.

    FOR Ana: 10 min hands-on
      11:20-11:30  Salad, step 1
                     Toss the leaves (10 minutes).

    """
  expect_for_one_cook([fish_in_sauce(keeps: 30), leaves], CommandResult {
    exit_code: 1,
    stdout: expected,
  })
}

test "a result has to keep through the steps between, and until its last mark" with scenarios {
  trifle = """
    # Trifle
    1. Whip the [makes: cream] ([work: 5 min]). It holds for [keeps: 20 min].
    2. Slice the sponge ([work: 6 min]).
    3. Spread half the [uses: cream] ([work: 3 min]), chill for [wait: 15 min], and pipe on the rest of the [uses: cream] ([work: 4 min]).
    """
  expected = """
    NO PLAN for the van at 11:30: no dish could be fitted.

    LEFT OUT
      Trifle
        After step 1 it keeps only 20 min, but step 3 can't use it until 24 min
        later. The recipe has to change.

    """
  expect_for_one_cook([trifle], CommandResult { exit_code: 1, stdout: expected })
}

test "a result that's marked before its step's times goes in at the start" with scenarios {
  bake = """
    # Fish bake
    1. Flake the [makes: fish] ([work: 5 min]). Use it within [keeps: 5 min].
    2. Bake the [uses: fish] in the [tool: oven at 400F] for [wait: 30 min].
    """
  expected = """
    Plan for the van at 11:30: 1 dish.

    DISHES
      10:53-11:30  Fish bake
                     After step 1 it waits 0 min for step 2, and keeps 5 min.
                     It waits 0 min for the van, with no holding time stated.

    FOR Ana: 7 min hands-on
      10:43        Set oven 1 to 400°F
      10:53-10:58  Fish bake, step 1
                     Flake the fish (5 min). Use it within 5 min.
      10:58-10:59  Fish bake, step 2, in oven 1
                     Bake the fish in the oven at 400F for 30 min.
                     (Waiting. Come back at 11:29.)
      11:29-11:30  Back to Fish bake, step 2 (see 10:58)
                     Finish it, and clear oven 1.

    """
  expect_for_one_cook([bake], CommandResult { stdout: expected })
}

// The minutes of work that call a cook back to a step.
import server/scenarios { CommandResult }
import ../main { expect_for_one_cook }

const slaw = "# Coleslaw\n1. Shred the cabbage and carrots ([work: 25 minutes])."

fn chowder(keeps: Int) -> Text {
  """
    # Chowder
    1. Shell the [makes: clams] ([work: 6 min]). Cook them within [keeps: {keeps} min].
    2. Simmer on a [tool: burner] for [wait: 10 min], stir, simmer for [wait: 15 min], add the
       [uses: clams], and simmer for [wait: 4 min].
    """
}

test "the cook is called back to add a result between two waits" with scenarios {
  stew = """
    # Fish stew
    1. Skin and cube the [makes: fish] ([work: 8 minutes]). Cook it within [keeps: 25 minutes].
    2. Simmer the potatoes on a [tool: burner] for [wait: 20 minutes], add the [uses: fish], and
       simmer for [wait: 10 minutes] more.
    """
  expected = """
    Plan for the van at 11:30: 2 dishes.

    DISHES
      10:49-11:30  Fish stew
                     After step 1 it waits 21 min for step 2, and keeps 25 min.
                     It waits 0 min for the van, with no holding time stated.
      10:24-10:49  Coleslaw
                     It waits 41 min for the van, with no holding time stated.

    FOR Ana: 36 min hands-on
      10:24-10:49  Coleslaw, step 1
                     Shred the cabbage and carrots (25 minutes).
      10:49-10:57  Fish stew, step 1
                     Skin and cube the fish (8 minutes). Cook it within 25 minutes.
      10:57-10:58  Fish stew, step 2
                     Simmer the potatoes on a burner for 20 minutes, add the fish,
                     and simmer for 10 minutes more.
                     (Waiting. Come back at 11:18.)
      11:18-11:19  Back to Fish stew, step 2 (see 10:57)
                     (Waiting. Come back at 11:29.)
      11:29-11:30  Back to Fish stew, step 2 (see 10:57)
                     Finish it, and clear the burner.

    """
  expect_for_one_cook([stew, slaw], CommandResult { stdout: expected })
}

test "the cook is called back between two waits that have only words between" with scenarios {
  chicken = """
    # Chicken
    1. Roast in the [tool: oven at 400F] for [wait: 20 minutes], turn, and roast for
       [wait: 15 minutes] more.
    """
  expected = """
    Plan for the van at 11:30: 1 dish.

    DISHES
      10:52-11:30  Chicken
                     It waits 0 min for the van, with no holding time stated.

    FOR Ana: 3 min hands-on
      10:37        Set oven 1 to 400°F
      10:52-10:53  Chicken, step 1, in oven 1
                     Roast in the oven at 400F for 20 minutes, turn, and roast for
                     15 minutes more.
                     (Waiting. Come back at 11:13.)
      11:13-11:14  Back to Chicken, step 1 (see 10:52)
                     (Waiting. Come back at 11:29.)
      11:29-11:30  Back to Chicken, step 1 (see 10:52)
                     Finish it, and clear oven 1.

    """
  expect_for_one_cook([chicken], CommandResult { stdout: expected })
}

test "the cook is called back to add a result after the last wait" with scenarios {
  jelly = """
    # Jelly
    1. Whip the [makes: cream] ([work: 5 minutes]). It keeps [keeps: 40 minutes].
    2. Chill the jelly for [wait: 30 minutes], then top with the [uses: cream].
    """
  expected = """
    Plan for the van at 11:30: 2 dishes.

    DISHES
      10:53-11:30  Jelly
                     After step 1 it waits 31 min for step 2, and keeps 40 min.
                     It waits 0 min for the van, with no holding time stated.
      11:04-11:29  Coleslaw
                     It waits 1 min for the van, with no holding time stated.

    FOR Ana: 32 min hands-on
      10:53-10:58  Jelly, step 1
                     Whip the cream (5 minutes). It keeps 40 minutes.
      10:58-10:59  Jelly, step 2
                     Chill the jelly for 30 minutes, then top with the cream.
                     (Waiting. Come back at 11:29.)
      11:04-11:29  Coleslaw, step 1
                     Shred the cabbage and carrots (25 minutes).
      11:29-11:30  Back to Jelly, step 2 (see 10:58)
                     Finish it.

    """
  expect_for_one_cook([jelly, slaw], CommandResult { stdout: expected })
}

test "a result's wait counts the earlier returns to its step, and not its own" with scenarios {
  expected = """
    Plan for the van at 11:30: 1 dish.

    DISHES
      10:51-11:30  Chowder
                     After step 1 it waits 27 min for step 2, and keeps 27 min.
                     It waits 0 min for the van, with no holding time stated.

    FOR Ana: 10 min hands-on
      10:51-10:57  Chowder, step 1
                     Shell the clams (6 min). Cook them within 27 min.
      10:57-10:58  Chowder, step 2
                     Simmer on a burner for 10 min, stir, simmer for 15 min, add the
                     clams, and simmer for 4 min.
                     (Waiting. Come back at 11:08.)
      11:08-11:09  Back to Chowder, step 2 (see 10:57)
                     (Waiting. Come back at 11:24.)
      11:24-11:25  Back to Chowder, step 2 (see 10:57)
                     (Waiting. Come back at 11:29.)
      11:29-11:30  Back to Chowder, step 2 (see 10:57)
                     Finish it, and clear the burner.

    """
  expect_for_one_cook([chowder(keeps: 27)], CommandResult { stdout: expected })
}

test "the minute between two waits can be the one too many for a result" with scenarios {
  expected = """
    NO PLAN for the van at 11:30: no dish could be fitted.

    LEFT OUT
      Chowder
        After step 1 it keeps only 26 min, but step 2 can't use it until 27 min
        later. The recipe has to change.

    """
  expect_for_one_cook([chowder(keeps: 26)], CommandResult { exit_code: 1, stdout: expected })
}

test "the minute between two waits can make a dish too long" with scenarios {
  dough = """
    # Dough
    1. Let it rise for [wait: 90 min], fold it, and let it rise for [wait: 59 min].
    """
  expected = """
    NO PLAN for the van at 11:30: no dish could be fitted.

    LEFT OUT
      Dough
        It takes at least 2 h 31 min, and there's only 2 h 30 min from opening until
        the van.
        It would fit with the kitchen open from 08:45.

    """
  expect_for_one_cook([dough], CommandResult { exit_code: 1, stdout: expected })
}

test "no minute is added where a result already has work beside it" with scenarios {
  pudding = """
    # Pudding
    1. Beat the [makes: eggs] ([work: 3 min]). Use them within [keeps: 20 min].
    2. Soak the bread for [wait: 15 min], stir in the [uses: eggs] ([work: 2 min]), and chill for
       [wait: 30 min].
    """
  expected = """
    Plan for the van at 11:30: 1 dish.

    DISHES
      10:39-11:30  Pudding
                     After step 1 it waits 16 min for step 2, and keeps 20 min.
                     It waits 0 min for the van, with no holding time stated.

    FOR Ana: 6 min hands-on
      10:39-10:42  Pudding, step 1
                     Beat the eggs (3 min). Use them within 20 min.
      10:42-10:43  Pudding, step 2
                     Soak the bread for 15 min, stir in the eggs (2 min), and chill
                     for 30 min.
                     (Waiting. Come back at 10:58.)
      10:58-11:00  Back to Pudding, step 2 (see 10:42)
                     (Waiting. It's done at 11:30.)

    """
  expect_for_one_cook([pudding], CommandResult { stdout: expected })
}

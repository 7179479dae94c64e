// What the words in a kitchen file or a recipe are taken to mean.
import server/scenarios { CommandResult }
import ../main { expect_for_one_cook, expect_in_kitchen }

test "a cake keeps its oven though its step wraps just before a number" with scenarios {
  cake = """
    # Cake
    1. Pour the batter into tins ([work: 5 min]) and put them in the [tool: oven at 350F] (gas mark
       4) for [wait: 40 minutes].
    """
  expected = """
    Plan for the van at 11:30: 1 dish.

    DISHES
      10:44-11:30  Cake
                     It waits 0 min for the van, with no holding time stated.

    FOR Ana: 6 min hands-on
      10:29        Set oven 1 to 350°F
      10:44-10:49  Cake, step 1, in oven 1
                     Pour the batter into tins (5 min) and put them in the oven at
                     350F (gas mark 4) for 40 minutes.
                     (Waiting. Come back at 11:29.)
      11:29-11:30  Back to Cake, step 1 (see 10:44)
                     Finish it, and clear oven 1.

    """
  expect_for_one_cook([cake], CommandResult { stdout: expected })
}

test "work and waits take the longer reading, and a holding time the shorter" with scenarios {
  room = """
    opens: 9:00
    van: 11:30
    cooks: Ana
    tools: 2 burners
    """
  rice = """
    # Rice
    > Serves 12.
    1. Rinse ([work: 90 seconds]), and simmer on a [tool: burner] for [wait: 15-18 minutes].
       It keeps [keeps: 30-40 minutes].
    """
  expected = """
    Plan for the van at 11:30: 2 dishes.

    DISHES
      11:09-11:30  Rice
                     After step 1 it waits 0 min for the van, and keeps 30 min.
      11:07-11:28  Rice (2)
                     After step 1 it waits 2 min for the van, and keeps 30 min.

    FOR Ana: 6 min hands-on
      11:07-11:09  Rice (2), step 1
                     Rinse (90 seconds), and simmer on a burner for 15-18 minutes.
                     It keeps 30-40 minutes.
                     (Waiting. Come back at 11:27.)
      11:09-11:11  Rice, step 1
                     Rinse (90 seconds), and simmer on a burner for 15-18 minutes.
                     It keeps 30-40 minutes.
                     (Waiting. Come back at 11:29.)
      11:27-11:28  Back to Rice (2), step 1 (see 11:07)
                     Finish it, and clear the burner.
      11:29-11:30  Back to Rice, step 1 (see 11:09)
                     Finish it, and clear the burner.

    """
  expect_in_kitchen(room, [rice, rice], CommandResult { stdout: expected })
}

test "a meanwhile mark and \"In the meantime\" overlap, and \"While\" doesn't" with scenarios {
  room = """
    opens: 9:00
    van: 11:30
    cooks: Ana
    """
  soup = """
    # Soup
    1. Simmer for [wait: 30 min].
    2. [meanwhile: As it simmers], chop the parsley ([work: 5 min]).
    3. While still hot, ladle it out ([work: 6 min]).
    4. Let it cool for [wait: 10 min].
    5. In the meantime, label the lids ([work: 4 min]).
    """
  expected = """
    Plan for the van at 11:30: 1 dish.

    DISHES
      10:42-11:30  Soup
                     It waits 0 min for the van, with no holding time stated.

    FOR Ana: 17 min hands-on
      10:42-10:43  Soup, step 1
                     Simmer for 30 min.
                     (Waiting. It's done at 11:13.)
      11:08-11:13  Soup, step 2
                     As it simmers, chop the parsley (5 min).
      11:13-11:19  Soup, step 3
                     While still hot, ladle it out (6 min).
      11:19-11:20  Soup, step 4
                     Let it cool for 10 min.
                     (Waiting. It's done at 11:30.)
      11:26-11:30  Soup, step 5
                     In the meantime, label the lids (4 min).

    """
  expect_in_kitchen(room, [soup], CommandResult { stdout: expected })
}

test "a \"#\" on the tools line is part of a tool's name" with scenarios {
  room = """
    opens: 9:00
    van: 11:30
    cooks: Ana, Ben
    tools: 1 oven, #10 can
    """
  beans = """
    # Beans
    1. Measure them with the [tool: #10 can] ([work: 10 min]).
    """
  corn = """
    # Corn
    1. Measure it with the [tool: #10 can] ([work: 5 min]).
    """
  expected = """
    Plan for the van at 11:30: 2 dishes.

    DISHES
      11:20-11:30  Beans
                     It waits 0 min for the van, with no holding time stated.
      11:15-11:20  Corn
                     It waits 10 min for the van, with no holding time stated.

    FOR Ana: 10 min hands-on
      11:20-11:30  Beans, step 1
                     Measure them with the #10 can (10 min).

    FOR Ben: 5 min hands-on
      11:15-11:20  Corn, step 1
                     Measure it with the #10 can (5 min).

    """
  expect_in_kitchen(room, [beans, corn], CommandResult { stdout: expected })
}

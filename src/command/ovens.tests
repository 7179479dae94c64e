// Sharing an oven, setting it and leaving it on.
import server/scenarios { CommandResult }
import ../main { expect_in_kitchen }

test "an oven with one rack takes one dish, so a second oven is set" with scenarios {
  room = """
    opens: 9:00
    van: 11:30
    cooks: Ana
    tools: 2 ovens
    racks: 1
    preheat: 10 minutes
    """
  bread = """
    # Bread
    1. Bake in the [tool: oven at 400F] for [wait: 30 min].
    """
  scones = """
    # Scones
    1. Bake in the [tool: oven at 400F] for [wait: 20 min].
    """
  expected = """
    Plan for the van at 11:30: 2 dishes.

    DISHES
      10:58-11:30  Bread
                     It waits 0 min for the van, with no holding time stated.
      11:07-11:29  Scones
                     It waits 1 min for the van, with no holding time stated.

    FOR Ana: 4 min hands-on
      10:48        Set oven 1 to 400°F
      10:57        Set oven 2 to 400°F
      10:58-10:59  Bread, step 1, in oven 1
                     Bake in the oven at 400F for 30 min.
                     (Waiting. Come back at 11:29.)
      11:07-11:08  Scones, step 1, in oven 2
                     Bake in the oven at 400F for 20 min.
                     (Waiting. Come back at 11:28.)
      11:28-11:29  Back to Scones, step 1 (see 11:07)
                     Finish it, and clear oven 2.
      11:29-11:30  Back to Bread, step 1 (see 10:58)
                     Finish it, and clear oven 1.

    """
  expect_in_kitchen(room, [bread, scones], CommandResult { stdout: expected })
}

test "dishes share an oven at 200C and 392F, but not at 400F" with scenarios {
  room = """
    opens: 9:00
    van: 11:30
    cooks: Ana
    tools: 1 oven
    racks: 3
    """
  gratin = """
    # Gratin
    1. Bake in the [tool: oven at 200C] for [wait: 30 min].
    """
  leeks = """
    # Leeks
    1. Bake in the [tool: oven at 392F] for [wait: 20 min].
    """
  rolls = """
    # Rolls
    1. Bake in the [tool: oven at 400F] for [wait: 10 min].
    """
  expected = """
    Plan for the van at 11:30: 3 dishes.

    DISHES
      10:58-11:30  Gratin
                     It waits 0 min for the van, with no holding time stated.
      11:07-11:29  Leeks
                     It waits 1 min for the van, with no holding time stated.
      10:31-10:43  Rolls
                     It waits 47 min for the van, with no holding time stated.

    FOR Ana: 6 min hands-on
      10:16        Set oven 1 to 400°F
      10:31-10:32  Rolls, step 1, in oven 1
                     Bake in the oven at 400F for 10 min.
                     (Waiting. Come back at 10:42.)
      10:42-10:43  Back to Rolls, step 1 (see 10:31)
                     Finish it, and clear oven 1.
      10:43        Set oven 1 to 200°C
      10:58-10:59  Gratin, step 1, in oven 1
                     Bake in the oven at 200C for 30 min.
                     (Waiting. Come back at 11:29.)
      11:07-11:08  Leeks, step 1, in oven 1
                     Bake in the oven at 392F for 20 min.
                     (Waiting. Come back at 11:28.)
      11:28-11:29  Back to Leeks, step 1 (see 11:07)
                     Finish it, and clear oven 1.
                     (Leave oven 1 on.)
      11:29-11:30  Back to Gratin, step 1 (see 10:58)
                     Finish it, and clear oven 1.

    """
  expect_in_kitchen(room, [gratin, leeks, rolls], CommandResult { stdout: expected })
}

test "an oven that was cleared hours ago is set again" with scenarios {
  room = """
    opens: 9:00
    van: 13:00
    cooks: Ana, Ben
    tools: 1 oven
    shifts: Ana until 10:00, Ben from 10:00
    """
  custard = """
    # Custard
    1. Bake in the [tool: oven at 350F] for [wait: 30 min].
    2. Cool for [wait: 180 min].
    """
  chicken = """
    # Chicken
    1. Bake in the [tool: oven at 350F] for [wait: 40 min].
    """
  expected = """
    Plan for the van at 13:00: 2 dishes.

    DISHES
      09:27-13:00  Custard
                     It waits 0 min for the van, with no holding time stated.
      12:18-13:00  Chicken
                     It waits 0 min for the van, with no holding time stated.

    FOR Ana (09:00-10:00): 3 min hands-on
      09:12        Set oven 1 to 350°F
      09:27-09:28  Custard, step 1, in oven 1
                     Bake in the oven at 350F for 30 min.
                     (Waiting. Come back at 09:58.)
      09:58-09:59  Back to Custard, step 1 (see 09:27)
                     Finish it, and clear oven 1.
      09:59-10:00  Custard, step 2
                     Cool for 180 min.
                     (Waiting. It's done at 13:00.)

    FOR Ben (10:00-13:00): 2 min hands-on
      12:03        Set oven 1 to 350°F
      12:18-12:19  Chicken, step 1, in oven 1
                     Bake in the oven at 350F for 40 min.
                     (Waiting. Come back at 12:59.)
      12:59-13:00  Back to Chicken, step 1 (see 12:18)
                     Finish it, and clear oven 1.

    """
  expect_in_kitchen(room, [custard, chicken], CommandResult { stdout: expected })
}

test "an oven is left on for a dish that's in it, or due in less than a preheat" with scenarios {
  room = """
    opens: 01:00
    van: 2:00 pm
    cooks: Ana from Leeds
    tools: 1 oven
    """
  flan = """
    # Flan
    1. Bake in the [tool: oven at 350F] for [wait: 20 min].
    2. Cool for [wait: 112 min].
    """
  cake = """
    # Cake
    1. Bake in the [tool: oven at 350F] for [wait: 20 min].
    2. Cool for [wait: 76 min].
    """
  chicken = """
    # Chicken
    1. Bake in the [tool: oven at 350F] for [wait: 60 min].
    """
  custard = """
    # Custard
    1. Bake in the [tool: oven at 350F] for [wait: 20 min].
    2. Cool for [wait: 25 min].
    """
  expected = """
    Plan for the van at 14:00: 4 dishes.

    DISHES
      11:45-14:00  Flan
                     It waits 0 min for the van, with no holding time stated.
      12:21-14:00  Cake
                     It waits 0 min for the van, with no holding time stated.
      12:58-14:00  Chicken
                     It waits 0 min for the van, with no holding time stated.
      13:12-14:00  Custard
                     It waits 0 min for the van, with no holding time stated.

    FOR Ana from Leeds: 11 min hands-on
      11:30        Set oven 1 to 350°F
      11:45-11:46  Flan, step 1, in oven 1
                     Bake in the oven at 350F for 20 min.
                     (Waiting. Come back at 12:06.)
      12:06-12:07  Back to Flan, step 1 (see 11:45)
                     Finish it, and clear oven 1.
                     (Leave oven 1 on.)
      12:07-12:08  Flan, step 2
                     Cool for 112 min.
                     (Waiting. It's done at 14:00.)
      12:21-12:22  Cake, step 1, in oven 1
                     Bake in the oven at 350F for 20 min.
                     (Waiting. Come back at 12:42.)
      12:42-12:43  Back to Cake, step 1 (see 12:21)
                     Finish it, and clear oven 1.
      12:43        Set oven 1 to 350°F
      12:43-12:44  Cake, step 2
                     Cool for 76 min.
                     (Waiting. It's done at 14:00.)
      12:58-12:59  Chicken, step 1, in oven 1
                     Bake in the oven at 350F for 60 min.
                     (Waiting. Come back at 13:59.)
      13:12-13:13  Custard, step 1, in oven 1
                     Bake in the oven at 350F for 20 min.
                     (Waiting. Come back at 13:33.)
      13:33-13:34  Back to Custard, step 1 (see 13:12)
                     Finish it, and clear oven 1.
                     (Leave oven 1 on.)
      13:34-13:35  Custard, step 2
                     Cool for 25 min.
                     (Waiting. It's done at 14:00.)
      13:59-14:00  Back to Chicken, step 1 (see 12:58)
                     Finish it, and clear oven 1.

    """
  expect_in_kitchen(room, [flan, cake, chicken, custard], CommandResult { stdout: expected })
}

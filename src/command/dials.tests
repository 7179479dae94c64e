// Turning an oven's dial with the dish still in it.
import server/scenarios { CommandResult }
import ../main { expect_for_one_cook, expect_in_kitchen }

const cooling_pie = """
  # Pumpkin pie
  1. Bake in the [tool: oven at 425F] for [wait: 15 min], lower it to [heat: 350F], and bake for
     [wait: 40 min].
  2. Cool on a rack for [wait: 45 min].
  """

test "the cook turns the oven down, and the pie stays in" with scenarios {
  pumpkin_pie = """
    # Pumpkin pie
    1. Bake in the [tool: oven at 425F] for [wait: 15 min], lower it to [heat: 350F], and bake for
       [wait: 40 min].
    """
  expected = """
    Plan for the van at 11:30: 1 dish.

    DISHES
      10:32-11:30  Pumpkin pie
                     It waits 0 min for the van, with no holding time stated.

    FOR Ana: 3 min hands-on
      10:17        Set oven 1 to 425°F
      10:32-10:33  Pumpkin pie, step 1, in oven 1
                     Bake in the oven at 425F for 15 min, lower it to 350F, and bake
                     for 40 min.
                     (Waiting. Come back at 10:48.)
      10:48-10:49  Back to Pumpkin pie, step 1 (see 10:32)
                     (At 10:48, turn oven 1 to 350°F.)
                     (Waiting. Come back at 11:29.)
      11:29-11:30  Back to Pumpkin pie, step 1 (see 10:32)
                     Finish it, and clear oven 1.

    """
  expect_for_one_cook([pumpkin_pie], CommandResult { stdout: expected }, "1 oven")
}

test "a dial is turned up as the work before its mark ends" with scenarios {
  gratin = """
    # Gratin
    1. Bake covered in the [tool: oven at 160C] for [wait: 45 min], scatter the cheese on
       ([work: 3 min]), raise it to [heat: 220C], and brown for [wait: 10 min]. It keeps
       [keeps: 30 min].
    2. Portion it ([work: 8 min]).
    """
  expected = """
    Plan for the van at 11:30: 1 dish.

    DISHES
      10:22-11:30  Gratin
                     After step 1 it waits 8 min for the van, and keeps 30 min.

    FOR Ana: 13 min hands-on
      10:07        Set oven 1 to 160°C
      10:22-10:23  Gratin, step 1, in oven 1
                     Bake covered in the oven at 160C for 45 min, scatter the cheese
                     on (3 min), raise it to 220C, and brown for 10 min. It keeps 30
                     min.
                     (Waiting. Come back at 11:08.)
      11:08-11:11  Back to Gratin, step 1 (see 10:22)
                     (At 11:11, turn oven 1 to 220°C.)
                     (Waiting. Come back at 11:21.)
      11:21-11:22  Back to Gratin, step 1 (see 10:22)
                     Finish it, and clear oven 1.
      11:22-11:30  Gratin, step 2
                     Portion it (8 min).

    """
  expect_for_one_cook([gratin], CommandResult { stdout: expected }, "1 oven")
}

test "the cook who takes a step over is told to turn the dial" with scenarios {
  room = """
    opens: 9:00
    van: 11:30
    cooks: Ana, Ben
    tools: 1 oven
    shifts: Ana until 10:00, Ben from 10:00
    """
  pork = """
    # Roast pork
    1. Roast in the [tool: oven at 450F] for [wait: 30 min], baste ([work: 2 min]), turn it down to
       [heat: 160C], cover with foil ([work: 1 min]), and roast for [wait: 70 min].
    """
  expected = """
    Plan for the van at 11:30: 1 dish.

    DISHES
      09:45-11:30  Roast pork
                     It waits 0 min for the van, with no holding time stated.

    FOR Ana (09:00-10:00): 1 min hands-on
      09:30        Set oven 1 to 450°F
      09:45-09:46  Roast pork, step 1, in oven 1
                     Roast in the oven at 450F for 30 min, baste (2 min), turn it
                     down to 160C, cover with foil (1 min), and roast for 70 min.
                     (Waiting. Ben takes over at 10:16.)

    FOR Ben (10:00-11:30): 4 min hands-on
      10:16-10:19  Take over Roast pork, step 1, in oven 1 (from Ana)
                     Roast in the oven at 450F for 30 min, baste (2 min), turn it
                     down to 160C, cover with foil (1 min), and roast for 70 min.
                     (Go on after wait 1.)
                     (At 10:18, turn oven 1 to 160°C.)
                     (Waiting. Come back at 11:29.)
      11:29-11:30  Back to Roast pork, step 1 (see 10:16)
                     Finish it, and clear oven 1.

    """
  expect_in_kitchen(room, [pork], CommandResult { stdout: expected })
}

test "a dish that comes long after the pie has the oven set, even to the new temperature"
    with scenarios {
  cookies = """
    # Cookies
    1. Bake in the [tool: oven at 350F] for [wait: 12 min].
    """
  expected = """
    Plan for the van at 11:30: 2 dishes.

    DISHES
      09:46-11:30  Pumpkin pie
                     It waits 0 min for the van, with no holding time stated.
      11:16-11:30  Cookies
                     It waits 0 min for the van, with no holding time stated.

    FOR Ana: 6 min hands-on
      09:31        Set oven 1 to 425°F
      09:46-09:47  Pumpkin pie, step 1, in oven 1
                     Bake in the oven at 425F for 15 min, lower it to 350F, and bake
                     for 40 min.
                     (Waiting. Come back at 10:02.)
      10:02-10:03  Back to Pumpkin pie, step 1 (see 09:46)
                     (At 10:02, turn oven 1 to 350°F.)
                     (Waiting. Come back at 10:43.)
      10:43-10:44  Back to Pumpkin pie, step 1 (see 09:46)
                     Finish it, and clear oven 1.
      10:44-10:45  Pumpkin pie, step 2
                     Cool on a rack for 45 min.
                     (Waiting. It's done at 11:30.)
      11:01        Set oven 1 to 350°F
      11:16-11:17  Cookies, step 1, in oven 1
                     Bake in the oven at 350F for 12 min.
                     (Waiting. Come back at 11:29.)
      11:29-11:30  Back to Cookies, step 1 (see 11:16)
                     Finish it, and clear oven 1.

    """
  expect_for_one_cook([cooling_pie, cookies], CommandResult { stdout: expected }, "1 oven")
}

test "a later dish at the first temperature has the oven set again" with scenarios {
  hot_rolls = """
    # Rolls
    1. Bake in the [tool: oven at 425F] for [wait: 12 min].
    """
  expected = """
    Plan for the van at 11:30: 2 dishes.

    DISHES
      09:46-11:30  Pumpkin pie
                     It waits 0 min for the van, with no holding time stated.
      11:16-11:30  Rolls
                     It waits 0 min for the van, with no holding time stated.

    FOR Ana: 6 min hands-on
      09:31        Set oven 1 to 425°F
      09:46-09:47  Pumpkin pie, step 1, in oven 1
                     Bake in the oven at 425F for 15 min, lower it to 350F, and bake
                     for 40 min.
                     (Waiting. Come back at 10:02.)
      10:02-10:03  Back to Pumpkin pie, step 1 (see 09:46)
                     (At 10:02, turn oven 1 to 350°F.)
                     (Waiting. Come back at 10:43.)
      10:43-10:44  Back to Pumpkin pie, step 1 (see 09:46)
                     Finish it, and clear oven 1.
      10:44-10:45  Pumpkin pie, step 2
                     Cool on a rack for 45 min.
                     (Waiting. It's done at 11:30.)
      11:01        Set oven 1 to 425°F
      11:16-11:17  Rolls, step 1, in oven 1
                     Bake in the oven at 425F for 12 min.
                     (Waiting. Come back at 11:29.)
      11:29-11:30  Back to Rolls, step 1 (see 11:16)
                     Finish it, and clear oven 1.

    """
  expect_for_one_cook([cooling_pie, hot_rolls], CommandResult { stdout: expected }, "1 oven")
}

// Cooks who come late or leave early, and steps that change hands.
import server/scenarios { CommandResult }
import ../main { expect_in_kitchen }

test "cooks work and set ovens only in their shifts, which their headings give" with scenarios {
  room = """
    opens: 9:00
    van: 11:30
    cooks: Ana, Ben, Cy, Di
    tools: 1 oven
    shifts: Ana until 10:00, ana FROM 10:00 until 11 am, Ben from 10:55 until 1:00 pm, Cy from 8:00 until 9:30, Cy from 9:45 until 10:05, Di from 9:00 until 9:20
    """
  scones = """
    # Scones
    1. Cut out the scones ([work: 10 min]).
    2. Bake in the [tool: oven at 400F] for [wait: 23 min]. They keep [keeps: 10 min].
    """
  coleslaw = """
    # Coleslaw
    1. Shred the cabbage ([work: 50 min]).
    """
  fruit = """
    # Fruit cups
    1. Dice the melon ([work: 15 min]), and chill for [wait: 20 min].
    """
  rolls = """
    # Rolls
    1. Butter the rolls ([work: 20 min]).
    """
  expected = """
    Plan for the van at 11:30: 4 dishes.

    DISHES
      10:55-11:30  Scones
                     After step 2 it waits 0 min for the van, and keeps 10 min.
      10:10-11:00  Coleslaw
                     It waits 30 min for the van, with no holding time stated.
      09:55-10:30  Fruit cups
                     It waits 1 h for the van, with no holding time stated.
      11:09-11:29  Rolls
                     It waits 1 min for the van, with no holding time stated.

    FOR Ana (09:00-11:00): 1 h 5 min hands-on
      09:55-10:10  Fruit cups, step 1
                     Dice the melon (15 min), and chill for 20 min.
                     (Waiting. It's done at 10:30.)
      10:10        Set oven 1 to 400°F
      10:10-11:00  Coleslaw, step 1
                     Shred the cabbage (50 min).

    FOR Ben (10:55-11:30): 32 min hands-on
      10:55-11:05  Scones, step 1
                     Cut out the scones (10 min).
      11:05-11:06  Scones, step 2, in oven 1
                     Bake in the oven at 400F for 23 min. They keep 10 min.
                     (Waiting. Come back at 11:29.)
      11:09-11:29  Rolls, step 1
                     Butter the rolls (20 min).
      11:29-11:30  Back to Scones, step 2 (see 11:05)
                     Finish it, and clear oven 1.

    FOR Cy (09:00-09:30, 09:45-10:05): nothing to do

    FOR Di (09:00-09:20): nothing to do

    """
  expect_in_kitchen(room, [scones, coleslaw, fruit, rolls], CommandResult { stdout: expected })
}

test "a step doesn't change hands because its cook is busy" with scenarios {
  room = """
    opens: 9:00
    van: 11:30
    cooks: Ana, Ben
    shifts: Ben from 11:00
    """
  buns = """
    # Buns
    1. Ice the buns ([work: 20 min]). They keep [keeps: 5 min].
    """
  rolls = """
    # Rolls
    1. Knead ([work: 10 min]), let rise for [wait: 40 min], and shape ([work: 10 min]).
    """
  expected = """
    Plan for the van at 11:30: 2 dishes.

    DISHES
      11:10-11:30  Buns
                     After step 1 it waits 0 min for the van, and keeps 5 min.
      10:10-11:10  Rolls
                     It waits 20 min for the van, with no holding time stated.

    FOR Ana: 40 min hands-on
      10:10-10:20  Rolls, step 1
                     Knead (10 min), let rise for 40 min, and shape (10 min).
                     (Waiting. Come back at 11:00.)
      11:00-11:10  Back to Rolls, step 1 (see 10:10)
                     Finish it.
      11:10-11:30  Buns, step 1
                     Ice the buns (20 min). They keep 5 min.

    FOR Ben (11:00-11:30): nothing to do

    """
  expect_in_kitchen(room, [buns, rolls], CommandResult { stdout: expected })
}

test "at a hand-over, both cooks are told" with scenarios {
  room = """
    opens: 9:00
    van: 11:30
    cooks: Ana, Ben
    tools: 1 oven
    shifts: Ana until 10:30, Ben from 10:30
    """
  meatloaf = """
    # Meatloaf
    1. Mix the [makes: glaze] ([work: 5 min]). Use it within [keeps: 1 hour].
    2. Bake in the [tool: oven at 350F] for [wait: 25 min], turn, bake for [wait: 25 min], brush on the [uses: glaze] ([work: 3 min]), and bake for [wait: 30 min].
    """
  expected = """
    Plan for the van at 11:30: 1 dish.

    DISHES
      09:59-11:30  Meatloaf
                     After step 1 it waits 52 min for step 2, and keeps 1 h.
                     It waits 0 min for the van, with no holding time stated.

    FOR Ana (09:00-10:30): 6 min hands-on
      09:49        Set oven 1 to 350°F
      09:59-10:04  Meatloaf, step 1
                     Mix the glaze (5 min). Use it within 1 hour.
      10:04-10:05  Meatloaf, step 2, in oven 1
                     Bake in the oven at 350F for 25 min, turn, bake for 25 min,
                     brush on the glaze (3 min), and bake for 30 min.
                     (Waiting. Ben takes over at 10:30.)

    FOR Ben (10:30-11:30): 5 min hands-on
      10:30-10:31  Take over Meatloaf, step 2, in oven 1 (from Ana)
                     Bake in the oven at 350F for 25 min, turn, bake for 25 min,
                     brush on the glaze (3 min), and bake for 30 min.
                     (Go on after wait 1.)
                     (Waiting. Come back at 10:56.)
      10:56-10:59  Back to Meatloaf, step 2 (see 10:30)
                     (Waiting. Come back at 11:29.)
      11:29-11:30  Back to Meatloaf, step 2 (see 10:30)
                     Finish it, and clear oven 1.

    """
  expect_in_kitchen(room, [meatloaf], CommandResult { stdout: expected })
}

test "a step goes to a cook who can finish it, and not to one who'd hand it on" with scenarios {
  room = """
    opens: 9:00
    van: 11:30
    cooks: Ana, Ben, Cy, Di
    tools: 1 burner
    shifts: Ana until 10:00, Ben from 10:00 until 11:00, Cy from 10:15, Di from 10:00
    """
  stock = """
    # Stock
    1. Simmer on a [tool: burner] for [wait: 60 min], skim ([work: 4 min]), and simmer for [wait: 54 min].
    """
  expected = """
    Plan for the van at 11:30: 1 dish.

    DISHES
      09:30-11:30  Stock
                     It waits 0 min for the van, with no holding time stated.

    FOR Ana (09:00-10:00): 1 min hands-on
      09:30-09:31  Stock, step 1
                     Simmer on a burner for 60 min, skim (4 min), and simmer for 54
                     min.
                     (Waiting. Cy takes over at 10:31.)

    FOR Ben (10:00-11:00): nothing to do

    FOR Cy (10:15-11:30): 5 min hands-on
      10:31-10:35  Take over Stock, step 1 (from Ana)
                     Simmer on a burner for 60 min, skim (4 min), and simmer for 54
                     min.
                     (Go on after wait 1.)
                     (Waiting. Come back at 11:29.)
      11:29-11:30  Back to Stock, step 1 (see 10:31)
                     Finish it, and clear the burner.

    FOR Di (10:00-11:30): nothing to do

    """
  expect_in_kitchen(room, [stock], CommandResult { stdout: expected })
}

// These tests run the real main on a simulated machine. Those here are about the command as a
// whole, and those in command/ are filed by subject.
import server/scenarios { CommandResult, run_command, start_command }

// Runs `scene` on a machine that has the tool and these files, each a name and its text.
pub fn with_files(files: [(Text, Text)], scene: fn()) {
  scenarios.run(main, autostart: false, files: files.map(file => (file.0[..], file.1.bytes)), scene)
}

// The files are named kitchen, dish0, dish1 and so on.
pub fn expect_in_kitchen(room: Str, recipes: [Str], expected: CommandResult) {
  var files: List<(Text, Text)> = [("kitchen", room)]
  for index, text in recipes { files.push(("dish{index}", text)) }
  with_files(files, () => {
    expect run_command(files.map(file => file.0).join(" ")) == expected
  })
}

pub fn expect_for_one_cook(
  recipes: [Str],
  expected: CommandResult,
  tools: Str = "1 oven, 4 burners",
) {
  expect_in_kitchen("opens: 9:00\nvan: 11:30\ncooks: Ana\ntools: {tools}\n", recipes, expected)
}

const kitchen_file = "opens: 10:00\nvan: 11:30\ncooks: Ana, Ben\ntools: 1 oven, 1 burner\n"

const pie = """
  # Fish pie
  > Serves 12.
  1. Poach the [makes: fish] on a [tool: burner] for [wait: 8-10 minutes]. Use it within
     [keeps: 15 minutes].
  2. Meanwhile, crush the potatoes to a [makes: mash] ([work: 9 min]).
  3. Cover the [uses: fish] with the [uses: mash] ([work: 4 min]), and bake in the
     [tool: oven at 200°C] for [wait: 25 minutes]. It keeps for [keeps: 1 hour].
  """

const salad = "Salad\nToss the leaves for [work: 5 minutes]."

const sample_files: List<(Text, Text)> = [
  ("kitchen", kitchen_file),
  ("pie", pie),
  ("salad", salad),
  ("brisket", "Brisket\nBraise in the [tool: oven at 150C] for [wait: 4 hours]."),
  ("typo", "Toast\n\nGrill for [wait: a bit]."),
]

test "the plan has each cook's steps in the recipe's words" with scenarios {
  expected = """
    Plan for the van at 11:30: 2 dishes.

    DISHES
      10:48-11:30  Fish pie
                     After step 1 it waits 0 min for step 3, and keeps 15 min.
                     After step 3 it waits 0 min for the van, and keeps 1 h.
      11:25-11:30  Salad
                     It waits 0 min for the van, with no holding time stated.

    FOR Ana: 7 min hands-on
      10:45        Set oven 1 to 200°C
      10:48-10:49  Fish pie, step 1
                     Poach the fish on a burner for 8-10 minutes. Use it within 15
                     minutes.
                     (Waiting. Come back at 10:59.)
      10:59-11:00  Back to Fish pie, step 1 (see 10:48)
                     Finish it, and clear the burner.
      11:00-11:04  Fish pie, step 3, in oven 1
                     Cover the fish with the mash (4 min), and bake in the oven at
                     200°C for 25 minutes. It keeps for 1 hour.
                     (Waiting. Come back at 11:29.)
      11:29-11:30  Back to Fish pie, step 3 (see 11:00)
                     Finish it, and clear oven 1.

    FOR Ben: 14 min hands-on
      10:51-11:00  Fish pie, step 2
                     Meanwhile, crush the potatoes to a mash (9 min).
      11:25-11:30  Salad, step 1
                     Toss the leaves for 5 minutes.

    """
  with_files(sample_files, () => {
    expect run_command("kitchen pie salad") == CommandResult { stdout: expected }
  })
}

test "a dish that doesn't fit is named first, and gets no instructions" with scenarios {
  expected = """
    INCOMPLETE plan for the van at 11:30: 1 of 2 dishes.

    LEFT OUT
      Brisket
        It takes at least 4 h 17 min, and there's only 1 h 30 min from opening until
        the van.
        It would fit with the kitchen open from 06:00.

    DISHES
      11:25-11:30  Salad
                     It waits 0 min for the van, with no holding time stated.

    FOR Ana: 5 min hands-on
      11:25-11:30  Salad, step 1
                     Toss the leaves for 5 minutes.

    FOR Ben: nothing to do

    """
  with_files(sample_files, () => {
    expect run_command("kitchen brisket salad") == CommandResult { exit_code: 1, stdout: expected }
    alone = run_command("kitchen brisket")
    expect alone.exit_code == 1 and alone.stdout.starts_with("NO PLAN for the van at 11:30")
  })
}

test "a mistake in any file means no plan, and each file's is reported" with scenarios {
  expected = """
    onekitchen: typo:3: "a bit" isn't a length such as 20-25 minutes or 1 hour 30 minutes
    onekitchen: gone: no such file or folder

    """
  with_files(sample_files, () => {
    expect run_command("kitchen typo pie gone") == CommandResult { exit_code: 2, stderr: expected }
    swapped = run_command("pie salad")
    expect swapped.exit_code == 2 and swapped.stdout == ""
    expect swapped.stderr.starts_with("onekitchen: pie:2: each line of a kitchen file begins with")
    expect run_command("kitchen").exit_code == 2
    expect run_command("--help").stdout.contains("usage")
  })
}

test "a reader that goes away ends the tool with 141" with scenarios {
  with_files(sample_files, () => {
    process = start_command("kitchen pie")
    process.close_output()
    expect process.wait_for_exit(1m) == 141
  })
}

#!/usr/bin/env python3
"""Runs the built program, $PROGRAM, on menus far larger and more awkward than a real one."""
import os
import random
import subprocess
import time


def clock(minute):
    return f"{minute // 60:02}:{minute % 60:02}"


def plan(label, cooks, tools, recipes, exit_code, shifts=()):
    """Plans a whole day, and returns what was printed. A shift is a cook, a start and an end."""
    names = ", ".join(f"Cook {number}" for number in range(cooks))
    with open("kitchen", "w") as file:
        file.write(f"opens: 0:00\nvan: 23:59\ncooks: {names}\ntools: {tools}\n")
        if shifts:
            entries = (f"Cook {cook} from {clock(a)} until {clock(b)}" for cook, a, b in shifts)
            file.write(f"shifts: {', '.join(entries)}\n")
    for number, steps in enumerate(recipes):
        with open(f"dish{number}", "w") as file:
            file.write("\n\n".join([f"Dish {number}"] + steps))
    files = [f"dish{number}" for number in range(len(recipes))]
    started = time.monotonic()
    run = subprocess.run(
        [os.environ["PROGRAM"], "kitchen"] + files, capture_output=True, text=True, timeout=60
    )
    print(f"{label}: {time.monotonic() - started:.1f} s: {run.stdout.splitlines()[:1]}")
    assert (run.returncode, run.stderr) == (exit_code, ""), (run.returncode, run.stderr)
    return run.stdout


def ordinary_dish(rng):
    return [
        f"Chop for [work: {rng.randint(5, 15)} min].",
        f"Simmer the [makes: base] on a [tool: burner] for [wait: {rng.randint(10, 30)} min],"
        f" and use it within [keeps: {rng.randint(5, 60)} min].",
        f"Meanwhile, mix the [makes: top] for [work: {rng.randint(2, 9)} min].",
        f"Bake the [uses: base] and [uses: top] in the [tool: oven at {rng.choice([325, 400])}F]"
        f" for [wait: {rng.randint(20, 45)} min]. It keeps [keeps: {rng.randint(1, 24)} hours].",
    ]


rng = random.Random(1)
menu = [ordinary_dish(rng) for _ in range(500)]
out = plan("room for 500 dishes", 40, "20 ovens, 40 burners", menu, 0)
assert out.count("Chop for") == 500

out = plan("500 dishes in a small kitchen", 4, "2 ovens, 4 burners", menu, 1)
left_out = out[out.index("\nLEFT OUT\n"):out.index("\nDISHES\n")]
assert out.count("Chop for") > 50 and out.count("Chop for") + left_out.count("\n  Dish ") == 500

out = plan("a step for each minute", 1, "1 oven", [["Stir [work: 1 min] [keeps: 1 day]"] * 1439], 0)
assert "00:00-23:59  Dish 0" in out

# Two such steps fill one cook's day, each in the other's waits.
turning = ["Turn it after [wait: 1 min]. " * 719]
out = plan("a return every other minute", 1, "1 oven", [turning] * 20, 1)
assert "2 of 20 dishes" in out and out.count("Back to") == 2 * 718

# One cook can't finish both at once, which is found out a minute at a time, all the way to opening.
both = [
    "[work: 1 min] [makes: a] [keeps: 0 min]",
    "Meanwhile [work: 1 min] [makes: b] [keeps: 0 min]",
    "[uses: a] [uses: b] [work: 1 min]",
]
out = plan("hopeless holding times", 1, "1 oven", [both + ["[work: 1 min]"] * 50] * 20, 1)
assert out.startswith("NO PLAN") and out.count("There's no time for step") == 20

# Each later holding time is exceeded in its turn, and has to be traced back to the first two.
links = [f"[uses: p{n}] [work: 1 min] [makes: p{n + 1}] [keeps: 1 min]" for n in range(50)]
chain = both[:2] + [both[2] + " [makes: p0] [keeps: 1 min]"] + links + ["[uses: p50] [work: 1 min]"]
out = plan("a chain of 50 holding times", 1, "1 oven", [chain], 1)
assert "After step 1 it would wait 1 min for step 3" in out

# The first dish has the pot now and then all day, so the stew has to move ahead of it again and
# again, a step at a time, until it finds the one stretch that's long enough.
now_and_then = ["[work: 1 min] [tool: pot] [keeps: 1 day]", "[wait: 198 min]"] * 6
stew = ["Stir it in the [tool: pot] for [work: 1 min]"] * 220
out = plan("a pot that's kept through 220 steps", 2, "1 pot", [now_and_then, stew], 0)
assert "00:19-03:59  Dish 1" in out

# Its second step needs the pot that the first is keeping, at whatever time of day.
in_the_way = [
    "[work: 1 min] [tool: pot] [makes: a]",
    "Meanwhile [uses: a] [work: 1 min] [tool: pot]",
    "[work: 1 min] [tool: pot]",
]
out = plan("a hopeless pot", 1, "1 pot", [in_the_way + ["[work: 1 min] [tool: pot]"] * 50] * 20, 1)
assert out.startswith("NO PLAN") and out.count("it can't keep the pot") == 20

# Two cooks are there at a time. The whole plan is made again for each longer shift that's tried.
rota = [(cook, max(cook * 180 - 180, 0), min(cook * 180 + 180, 1439)) for cook in range(9)]
out = plan("500 dishes for 9 part-timers", 9, "20 ovens, 40 burners", menu, 1, rota)
assert out.count("takes over at") == out.count("Take over") > 0 and "away:" in out

# The cooks take turns of two minutes, so the step changes hands at every wait.
turns = [(start // 2 % 2, start, min(start + 2, 1439)) for start in range(0, 1439, 2)]
out = plan("a hand-over every other minute", 2, "1 oven", [turning], 0, turns)
assert out.count("Take over") == 718 and "(Go on after wait 718.)" in out

# Both ends of all 720 shifts are tried for the dish that's left out, and only one more cook helps.
out = plan("offers for 720 shifts", 2, "1 oven", [["[work: 10 hours]"]], 1, turns)
assert "(away: Cook 0, Cook 1)" in " ".join(out.split()) and "It would fit with 1 more cook." in out

turned = [steps[:3] + [steps[3].replace(". It", ", go to [heat: 160C] for [wait: 20 min]. It")]
          for steps in menu]
out = plan("500 dishes that turn a dial", 40, "20 ovens, 40 burners", turned, 0)
assert out.count(", turn oven ") == 500

out = plan("the same in a small kitchen", 4, "2 ovens, 4 burners", turned, 1)
assert out.count(", turn oven ") == out.count("Chop for") > 30 and "°F then 160°C" in out

# The step changes hands at every wait, and only the cook who has it at the turn is told.
roast = ["[tool: oven at 425F]" + "[wait: 1 min] " * 350 + "[heat: 350F]" + "[wait: 1 min] " * 350]
out = plan("a turn after 350 hand-overs", 2, "1 oven", [roast], 0, turns)
assert out.count("turn oven") == 1
assert "(Go on after wait 350.) (At 12:18, turn oven 1 to 350°F.)" in " ".join(out.split())

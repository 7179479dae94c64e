# Reviews

## 2027-01-09, at bb88679: no bug found

### What was tried
- 50,000 drawn menus through the built program, with up to 6 dishes, 12 steps a dish, shifts, kept
  tools, "Meanwhile" steps, holding times and heat marks. A separate checker read each page back and
  acted it out: hands, shifts, order, holding times, printed waits, tools, racks, each oven's
  temperature in each minute, every "turn oven" line, and needless "Set oven" lines. About 9,000
  offered changes were tried by planning again. Nothing was wrong, and nothing panicked.
- By hand: a turn at a hand-over, three of the same pie, a third temperature, odd ways to write a
  temperature, marks wrapped over CR LF lines, bullets, "Step 1:", other scripts, two recipes in one
  file, a file cut short, swapped arguments, the plan fed back in, a full disk, and huge numbers.
- Size: 60 dishes of 15 steps among 24 cooks with shifts, most of them left out, took 1.3 s.

### For the owner to decide
Each of these follows README.md or NOTES.md, so none is counted as a bug. But each gives a plan that
could hurt, with exit code 0 and no warning. The first two aren't under README.md's limits.

1. **An afternoon shift with no "pm" starts in the night.** With `opens: 9:00`, `van: 2:00 pm`,
   `cooks: Ana, Ben` and `shifts: Ben from 1:00 until 2:00 pm` (or `Ben from 1:00`), Ben is taken to
   be there all day. Two dishes of `[work: 2 hours]` give him 12:00-14:00, an hour before he comes,
   and his heading shows no shift. Likewise `opens: 1:00` with `van: 2:30 pm` has work start at
   12:30. Should such a time be refused?
2. **A heat mark written after its own time turns the dial late.** "Bake in the `[tool: oven at
   425F]` for `[wait: 15 min]`, then for `[wait: 40 min]` at `[heat: 350F]`, and glaze (`[work: 2
   min]`)" calls the cook back at 10:47 with nothing to do, and says to turn the dial at 11:28. So the
   pie has all 55 minutes at 425°F. Without the glazing, the step is refused.
3. **A holding time stops at any use.** Eggs that keep 10 minutes, and are then boxed by a step that
   `uses` them, wait 1 hour for the van behind a 60-minute salad. The page shows the hour, "with no
   holding time stated".
4. **A holding time starts only when its step ends.** "Poach the `[makes: fish]` for `[wait: 10 min]`,
   then make the sauce (`[work: 40 min]`). The fish keeps `[keeps: 10 min]`" has the fish sit for 40
   minutes, and the page says that it "waits 0 min".
5. **Prose with no mark isn't seen.** Eggs to "send out within 10 minutes" wait 1 hour. After "lower
   it to 350F" at 10:48, rolls that need 425°F go into that oven at 11:15.
6. **"Meanwhile, baste it" can be over before the roast goes in:** 25 minutes of it at 10:43-11:08,
   for a roast that starts at 11:08.
7. **A kept burner isn't cleared,** as the owner chose. A sauce that's warmed for 5 minutes gets only
   "Finish it." and has its burner for 40 more. Nothing says to turn it off.
8. **A pot is lent out while it's full,** if a step in between doesn't name it. Rice boils in the
   only pot at 10:41-10:58, between browning the beef in it and stewing it.
9. **A size can be read as a count.** A kitchen's one "12 quarts pot" is given to two stocks at once,
   if each asks for a `[tool: 5 quarts pot]`.
10. **`[tool: convection oven at 400F with fan]` is never heated,** since it gets no "Set oven" line.
11. **A second recipe with no "#" and no blank line joins the first.** "Salad" ends up in the stew's
    last step, and the plan counts one dish.

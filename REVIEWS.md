# Reviews

## 2027-01-09, at bb88679: no bug found

### What was tried
- 50,000 drawn menus through the built program, with up to 6 dishes, 12 steps a dish, shifts, kept
  tools, "Meanwhile" steps, holding times and heat marks. A separate checker read each page back and
  acted it out: hands, shifts, order, holding times, printed waits, tools, racks, each oven's
  temperature in each minute, every "turn oven" line, and needless "Set oven" lines. About 9,000
  offered changes were tried by planning again. Nothing was wrong, and nothing panicked.
- By hand: a turn at a hand-over, three of the same pie, a third temperature, odd ways to write a
  temperature, marks wrapped over CR LF lines, bullets, "Step 1:", other scripts, two recipes in one
  file, a file cut short, swapped arguments, the plan fed back in, a full disk, and huge numbers.
- Size: 60 dishes of 15 steps among 24 cooks with shifts, most of them left out, took 1.3 s.

### For the owner to decide
Each of these follows README.md or NOTES.md, so none is counted as a bug. But each gives a plan that
could hurt, with exit code 0 and no warning. The first two aren't under README.md's limits.

1. **An afternoon shift with no "pm" starts in the night.** With `opens: 9:00`, `van: 2:00 pm`,
   `cooks: Ana, Ben` and `shifts: Ben from 1:00 until 2:00 pm` (or `Ben from 1:00`), Ben is taken to
   be there all day. Two dishes of `[work: 2 hours]` give him 12:00-14:00, an hour before he comes,
   and his heading shows no shift. Likewise `opens: 1:00` with `van: 2:30 pm` has work start at
   12:30. Should such a time be refused?
2. **A heat mark written after its own time turns the dial late.** "Bake in the `[tool: oven at
   425F]` for `[wait: 15 min]`, then for `[wait: 40 min]` at `[heat: 350F]`, and glaze (`[work: 2
   min]`)" calls the cook back at 10:47 with nothing to do, and says to turn the dial at 11:28. So the
   pie has all 55 minutes at 425°F. Without the glazing, the step is refused.
3. **A holding time stops at any use.** Eggs that keep 10 minutes, and are then boxed by a step that
   `uses` them, wait 1 hour for the van behind a 60-minute salad. The page shows the hour, "with no
   holding time stated".
4. **A holding time starts only when its step ends.** "Poach the `[makes: fish]` for `[wait: 10 min]`,
   then make the sauce (`[work: 40 min]`). The fish keeps `[keeps: 10 min]`" has the fish sit for 40
   minutes, and the page says that it "waits 0 min".
5. **Prose with no mark isn't seen.** Eggs to "send out within 10 minutes" wait 1 hour. After "lower
   it to 350F" at 10:48, rolls that need 425°F go into that oven at 11:15.
6. **"Meanwhile, baste it" can be over before the roast goes in:** 25 minutes of it at 10:43-11:08,
   for a roast that starts at 11:08.
7. **A kept burner isn't cleared,** as the owner chose. A sauce that's warmed for 5 minutes gets only
   "Finish it." and has its burner for 40 more. Nothing says to turn it off.
8. **A pot is lent out while it's full,** if a step in between doesn't name it. Rice boils in the
   only pot at 10:41-10:58, between browning the beef in it and stewing it.
9. **A size can be read as a count.** A kitchen's one "12 quarts pot" is given to two stocks at once,
   if each asks for a `[tool: 5 quarts pot]`.
10. **`[tool: convection oven at 400F with fan]` is never heated,** since it gets no "Set oven" line.
11. **A second recipe with no "#" and no blank line joins the first.** "Salad" ends up in the stew's
    last step, and the plan counts one dish.

## 2027-01-09, at a29facc: two bugs, both in what's said of a left-out dish

No printed plan was found to break a rule. Both bugs come with exit code 1.

### What was tried
The review above acted out the plans, so this one looked at the explanations and at older promises.
- Rules 12 and 14 of NOTES.md, against builds of 5538b5f and e123568. 15,000 drawn menus with no heat
  mark got the same page as before, and the 7,558 with no shifts got the same times and cooks.
- Their 549 offers of a longer shift, taken as a reader would: by moving the cook's nearest shift to
  the printed time. 7 didn't fit the dish, all for cooks with two shifts (bug 2).
- The given cases. All match, but for old case 2, which turns.jsonl replaces.
- Speed, where dishes are in their own way and shifts are retried: 600 menus of up to 15 dishes and
  20 cooks each took under 1 s. The worst made by hand, 16 steps among 13 cooks, took 3.7 s.
- By hand: Windows-1252, UTF-16, CR-only lines, pipes, a link, a folder, a closed output, numbered
  sub-steps, clashing titles, and lengths such as "1-1/2 hours" and "1 hour 30-45 min".

### Bugs
**1. An explanation blames a holding time that isn't the trouble, and omits the one that is.**
With `opens: 8:30`, `van: 11:30` and `cooks: Ana`:

    # Fool
    1. Puree the [makes: fruit] ([work: 6 min]). Use it within [keeps: 5 min].
    2. Meanwhile, whip the [makes: cream] ([work: 6 min]). Use it within [keeps: 5 min].
    3. Fold the [uses: fruit] and [uses: cream] into a [makes: fool] ([work: 2 min]). It keeps [keeps: 30 min].
    4. Spoon the [uses: fool] into cups ([work: 5 min]).

- *Right answer:* the dish is left out because the fruit or the cream would wait 6 minutes, and keeps
  only 5. The program says just that if step 3's `keeps` is deleted. If step 1 keeps 6 minutes, the
  dish fits, even if step 3 keeps 0. So step 3's holding time plays no part, and SPEC.md asks for
  an explanation of why the dish didn't fit.
- *What it did:* "After step 3 it would wait 31 min for step 4, and it keeps only 30 min, so step 4
  had to move earlier." Neither 5-minute limit is mentioned. The reader is led to stretch a
  food-safety limit by a minute, in vain: with 31 it "would wait 32 min", and with 60 it "would wait
  1 h 1 min". The page does add that not every way was tried, but no way would fit this dish, and
  that doesn't tell the reader that the wrong limit was named.

**2. For a cook with two shifts, an offer can fail when it's followed, be true already, or repeat.**
With `opens: 8:30`, `van: 11:30` and `cooks: Ana, Cy`, a Pie of `[work: 3 hours]`, and Rolls of
`[work: 160 min]`:

| `shifts:` | "It would fit with ..." | What's wrong |
|-|-|-|
| `Cy until 9:30, Cy from 10:15 until 11:00`, as in README.md | Cy here until 11:30 | Change 11:00 to 11:30, and the Rolls are still left out. |
| `Cy until 9:30, Cy from 10:40` | Cy here until 11:30, or with Cy here from 08:40 | Cy already comes at 08:30 and leaves at 11:30. |
| `Cy from 9:15 until 9:30, Cy from 9:45 until 10:30`, with Rolls of 100 min | Cy here until 11:30, or with Cy here from 08:45, or with Cy here until 11:30 | One offer is made twice. |

- *Right answer:* a reader can tell what to ask of Cy, and asking it fits the dish. NOTES.md says
  that a change is offered "only if planning again with it fits that dish". In the first two rows
  Cy would have to give up the break as well, which the page doesn't say.
- *What it did:* it printed the offers above. They're true if "until 11:30" is read as "and with no
  break". But with the first row's shifts and Rolls of 70 min, the same words are printed where
  staying on from 11:00 is all that it takes, so a reader can't tell which is meant. The ticket for
  shifts gave this wording and these distances, but didn't mention an end that passes another shift.

### For the owner to decide
These go on from the list above, and aren't counted as bugs.

12. **Anything between commas on the `cooks:` line is a cook.** `cooks: Ana  # Ben is sick, sorry`
    gives 2 h 20 min of work to a cook called "sorry", and exits with 0. `cooks: Ana, Ben from 10:00`
    gives "Ben from 10:00" work at 09:10. Should a "#", or a name that ends in a shift, be refused?
13. **An oven is taken to stay on, and nobody is told to leave it on.** Ana is told "Finish it, and
    clear oven 1" at 09:58, and goes home at 10:00. At 12:18 Ben puts a chicken in at the same 350°F,
    and his list has no "Set oven" line. If Ana switched it off, the chicken goes into a cold oven.
14. **"Clear oven 1" is said while another dish is still in it:** at 11:03 for a custard, beside a
    chicken that has until 11:29.
15. **A recipe's notes never reach the page.** "> No nuts: Mrs Lee is allergic" is seen by no cook
    who works from the plan, and nor are quantities that are written as notes.
16. **The priority rule can lose a dish that fits in the other order, and not say so.** One cook has
    toast (10 min of work, keeps 24) and a stew that keeps 25, of which portioning takes 20. The stew
    is left out, with only "1 more cook" on offer. If it's said to keep 23, both fit.

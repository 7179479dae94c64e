# Notes

## Open questions about the spec
- Should a "#" on the `tools:` line be refused, as it is in a cook's name? For now it's part of a
  tool's name, as in "#10 can", so a tool that's listed after a comma in a comment there is counted.

## Rules that must always hold
1. No cook does two active tasks at once.
2. Dishes share an oven only at the same temperature, in every minute. Turning the dial for one dish
   never changes it for another that's in the oven, or that the oven is heating for, unless that
   one's recipe turns it the same way in the same minute.
3. Every step follows those that make its ingredients, and the steps written before it, unless the
   recipe lets them overlap.
4. A plan that exceeds a recipe's stated holding time is never presented as workable. A cook who
   follows the printed times adds nothing after its holding time has run out.
5. The plan never needs more cooks, ovens, racks, burners or other tools than the kitchen has,
   counting the tools that dishes keep between steps.
6. Nothing starts before the kitchen opens, and everything is done when the van leaves.
7. No dish is lost: each one is either planned whole, or left out with an explanation.
8. The wait that a plan prints is the wait that the food really has.
9. Whenever a result goes in, or one wait leads into another, the cook who has the step is there and
   is doing nothing else.
10. Nobody is given anything to do while they're away. Each stretch of work lies wholly within a
    shift of its cook's, and so does a "Set oven" line, which may fall at either end.
11. When a step changes hands, both cooks are told, and none of its work is dropped or done twice.
12. In a kitchen with no shifts line, each step gets the times and cooks that it got before there
    were shifts.
13. Whoever has a step at its turn of the dial is told when to turn it, and to what, after a
    hand-over too.
14. In a menu with no heat mark, each step gets the times and cooks that it got before there were
    heat marks.
15. If cooks switch an oven off whenever a dish comes out, unless they're told not to, every dish
    still gets its full preheat and bake.
16. Taking up an offered shift, as it's printed, fits the dish.

## Other rules that a user would notice
- A result that's marked just after some work goes in as that work ends, with no minute of its own.
  Its cook's next task can start then.
- Where other work would make a result wait too long, the step that uses it moves earlier. Where the
  recipe itself would, the dish is left out, and the explanation says that the recipe has to change.
- No holding time is assumed where none is stated, so showing a long wait changes no times.
- A step with no holding time, and a result that no step uses, waits until the next ordinary step
  starts or its last used result goes in, whichever is later. On a tie, it's the next ordinary step.
- If one cook can do all of a step at its latest time, one does. A dish stays with one cook when
  they're free, and otherwise a step goes to the free cook with least to do.
- Otherwise a step may change hands in a wait, but only where its cook won't be there for all of the
  next stretch. It takes the way with fewest hand-overs, and ties go to the cook listed first,
  stretch by stretch.
- For keeping a dish with one cook, and for setting its oven, a step belongs to whoever begins it.
  Each stretch counts as the work of the cook who does it.
- Opening and the van are on the same day. A cook with no shift is there from one until the other.
- Shifts are cut to the kitchen's hours, and a cook's are joined where they touch or overlap. These
  are refused: an unreadable or empty entry, "until" before "from", a name that isn't a cook's, a
  shift with no minute in those hours, and a minute of them in which nobody is there.
- An entry "isn't a shift" if what comes before its times couldn't be a cook's name, as in "Cy until
  11:00 from 10:00".
- A cook's heading stays on one line, however many shifts it has.
- A kept tool is kept from the dish's own steps too. If there's no other, a "Meanwhile" step that
  names it goes before the step that keeps it, or after the step that it's kept for. If it can't, the
  dish is left out.
- Explanations count a kept tool as in use for its dish. If keeping its own is what cost a left-out
  dish most time, they say "it can't keep the pot from 10:30 until then", and who has it.
- "Finish it, and clear ..." leaves out a tool if the dish keeps as many as the step had, even if
  the next step starts at once. A burner is no exception.
- Each `[tool: ...]` in a step takes another one. Tools match whatever their case or plural ending,
  and results whatever their case.
- A step has at most one oven, heat mark and holding time. A heat mark needs an oven in its step,
  before or after it, and a work or a wait somewhere on each side.
- The dial is turned when a result marked at that place would go in, which adds no work and no wait.
  The step's entry that starts at, ends at or spans that time gets "(At 10:48, turn oven 1 to
  350°F.)", last but for a "Waiting", "Finish it" or "Leave oven" line.
- An oven counts as set to the new temperature from the turn on. Another dish at the first
  temperature has to be out by the turn. One at the new temperature can go in a preheat's time after
  it, with no "Set oven" line so long as the oven has been left on.
- A dish comes out when its step ends. Its own next bake counts as another dish for leaving the oven
  on, and one that comes out in the same minute doesn't. With no preheat, a dish that goes into an
  oven just as it's emptied gets a "Set oven" line. A setting at the time that a dish comes out is
  taken to follow the switching off, even if another cook makes it.
- Two steps that turn the dial the same way in the same minute can share an oven, and each gets its
  line. A heat mark may repeat the oven's temperature, and still gets its line.
- Explanations give the temperature of a step with a heat mark as "425°F then 350°F".
- Only "oven" is an oven, so a Dutch oven is a plain tool. A plain tool's mark is refused if it ends
  in a number with a scale or degrees, such as "400F", "(400F)" or "400 degrees", but not "400".
- Temperatures are the same only if they convert exactly: 200C is 392F, and isn't 400F.
- Setting an oven isn't counted as work, and is given to a cook who is there and between tasks.
- Lengths are whole numbers of seconds, minutes, hours or days. Work and waits take the top of a
  range and round up to a minute. Holding times take the bottom and round down. "1 to 2 hours 30
  minutes" runs from one hour, and a length with two ranges is refused.
- "While" doesn't allow overlap, since "While still hot" means the opposite. Nor does a "meanwhile"
  in the middle of a step.
- These are refused, so that nothing is silently left unplanned: brackets that aren't a mark, a mark
  in a note or a title, a step without a time, a time after a holding time in the same step, and a
  "#" heading after the title, which may be a second recipe.
- A result has to be made by an earlier step of the same recipe, and by only one. Recipes don't
  share results.
- A step's number is digits and then "." or ")", with or without a space. After a line that doesn't
  end in ".", "!" or "?", a line goes on with the step whatever it begins with, if it's indented at
  least two spaces further than the step, closes a parenthesis, or is only a number. Any other line
  that begins with "4." or ">" begins a step or a note, even in mid-sentence.
- A second recipe whose title has no "#" and no blank line before it is read as more steps.
- Steps are numbered by their order, whatever numbers the file gives them.
- A second recipe with the same title is another batch, shown as "Rice (2)".
- Dishes are ranked by their holding time as it's stated, and not by the time that they can spare. So
  a stew that keeps 25 minutes, of which portioning takes 20, comes after toast that keeps 24.
- A dish that's crowded out is explained by the times that the priority rule tried, around the dishes
  planned before it. "Its other steps" are named when those dishes alone wouldn't stop the step. If
  it would have fitted but for its own steps, the explanation says that not every way was tried,
  and the wait that it quotes is only that of the way that was.
- Where a holding time is exceeded only because its step, or one during its wait, moved earlier for
  another, "had to move earlier" gives the first in that chain, with its obstacle. One that runs
  until the van is still given as what went wrong, in the sentence before. A step that moved for
  several reasons is explained by the first, so curing that one may only show the next.
- "No cook is free" names the dishes with work at the same time as the step's, and then the cooks who
  aren't there for all of its work. A part with no names is dropped.
- For a left-out dish, it tries a longer shift, one more cook, oven or tool, or opening up to 8 hours
  earlier. It offers a change only if planning again with it fits that dish and loses no other.
- Each end of each joined shift is tried 15, 30, 60 and 120 minutes further out, within the kitchen's
  hours, and the least that works is offered. These go first: by cook, by shift, and "from" first.
  A dish gets each offer once, in its first place.
- "1 more cook" is there throughout. An earlier opening leaves the shifts line as written, and isn't
  offered if the kitchen would then be empty.

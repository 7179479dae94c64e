# Notes

## Rules that must always hold
1. No cook does two active tasks at once. Whenever a result goes in, a dial is turned, or one wait
   leads into another, the cook who has the step is there and is doing nothing else.
2. Dishes share an oven only at the same temperature, in every minute that they're in it or that
   it's heating for them. So a dial is turned on another dish only if that one's recipe turns it the
   same way in the same minute.
3. Every step follows those that make its ingredients, and the steps written before it, unless the
   recipe lets them overlap.
4. A plan that exceeds a recipe's stated holding time is never presented as workable. A cook who
   follows the printed times adds nothing after its holding time has run out.
5. The plan never needs more cooks, ovens, racks, burners or other tools than the kitchen has,
   counting the tools that dishes keep between steps.
6. Nothing starts before the kitchen opens, everything is done when the van leaves, and nobody is
   given anything to do while they're away. Each stretch of work lies wholly within a shift of its
   cook's, and so does a "Set oven" line, which may fall at either end.
7. No dish is lost: each one is either planned whole, or left out with an explanation.
8. The wait that a plan prints is the wait that the food really has.
9. When a step changes hands, both cooks are told, and none of its work is dropped or done twice.
10. Cooks are told all that an oven needs. Whoever has a step at its turn of the dial is told when
    to turn it, and to what. If cooks switch an oven off whenever a dish comes out, unless they're
    told not to, every dish still gets its full preheat and bake.
11. A change is offered only if taking it up, as it's printed, fits the dish and loses no other.

## Other rules that a user would notice

### The kitchen file
- Opening and the van are on the same day.
- A shifts entry is refused if it's empty or unreadable, names someone who isn't a cook, or has no
  minute in the kitchen's hours. It "isn't a shift" if what comes before its times couldn't be a
  cook's name, as in "Cy until 11:00 from 10:00".

### Recipes
- A step's number is digits and then "." or ")", with or without a space. Steps are numbered by
  their order, whatever numbers the file gives them.
- After a line that doesn't end in ".", "!" or "?", a line goes on with the step whatever it begins
  with, if it's indented at least two spaces further than the step, closes a parenthesis, or is only
  a number. Any other line that begins with "4." or ">" begins a step or a note, even in
  mid-sentence.
- These are refused, so that nothing is silently left unplanned: brackets that aren't a mark, a mark
  in a note or a title, a time after a holding time in the same step, and a "#" heading after the
  title, which may be a second recipe. One whose title has no "#" and no blank line before it is
  read as more steps.
- A second recipe with the same title is another batch, shown as "Rice (2)".
- A step has at most one oven and one holding time. Its oven may be named before or after its heat
  mark.
- A result has to be made by an earlier step of the same recipe, and by only one. Recipes don't
  share results.
- Lengths are whole numbers of seconds, minutes, hours or days. Work and waits take the top of a
  range and round up to a minute. Holding times take the bottom and round down. "1 to 2 hours 30
  minutes" runs from one hour, and a length with two ranges is refused.
- "While" doesn't allow overlap, since "While still hot" means the opposite. Nor does a "meanwhile"
  in the middle of a step.
- Each `[tool: ...]` in a step takes another one. Tools match whatever their case or plural ending,
  and results whatever their case.
- Only "oven" is an oven, so a Dutch oven is a plain tool. A plain tool's mark ends in a temperature
  if it ends in a number with a scale or degrees, such as "400F", "(400F)" or "400 degrees", but not
  "400".

### Times and cooks
- Dishes are ranked by their holding time as it's stated, and not by the time that they can spare. So
  a stew that keeps 25 minutes, of which portioning takes 20, comes after toast that keeps 24.
- Where other work would make a result wait too long, the step that uses it moves earlier. Where the
  recipe itself would, the dish is left out, and the explanation says that the recipe has to change.
- If there's no tool to spare, a "Meanwhile" step that names a kept one goes before the step that
  keeps it, or after the step that it's kept for. If it can't, the dish is left out.
- A dish stays with one cook when they're free, and otherwise a step goes to the free cook with least
  to do. Ties between ways of handing a step over are settled stretch by stretch.
- For keeping a dish with one cook, and for setting its oven, a step belongs to whoever begins it.
  Each stretch counts as the work of the cook who does it.
- A cook's heading stays on one line, however many shifts it has.

### Ovens
- Temperatures are the same only if they convert exactly: 200C is 392F, and isn't 400F.
- Setting an oven isn't counted as work, and is given to a cook who is between tasks.
- The line for a turn of the dial comes last in its entry, but for a "Waiting", "Finish it" or "Leave
  oven" line. Each heat mark gets its line, even if it repeats the oven's temperature, or another
  step makes the same turn in the same minute.
- A dish comes out when its step ends. Its own next bake counts as another dish for leaving the oven
  on, and one that comes out in the same minute doesn't. With no preheat, a dish that goes into an
  oven just as it's emptied gets a "Set oven" line. A setting at the time that a dish comes out is
  taken to follow the switching off, even if another cook makes it.

### Dishes that are left out
- A dish that's crowded out is explained by the times that the priority rule tried, around the dishes
  planned before it. "Its other steps" are named when those dishes alone wouldn't stop the step. If
  it would have fitted but for its own steps, the wait that's quoted is only that of the way that was
  tried.
- Where a holding time is exceeded only because its step, or one during its wait, moved earlier for
  another, "had to move earlier" gives the first in that chain, with its obstacle. One that runs
  until the van is still given as what went wrong, in the sentence before. A step that moved for
  several reasons is explained by the first, so curing that one may only show the next.
- A kept tool counts as in use for its dish. If keeping its own is what cost a left-out dish most
  time, the explanation says "it can't keep the pot from 10:30 until then", and who has it.
- "No cook is free" names the dishes with work at the same time as the step's, and then the cooks who
  aren't there for all of its work. A part with no names is dropped.
- Each end of each joined shift is tried 15, 30, 60 and 120 minutes further out, within the kitchen's
  hours, and the least that works is offered: by cook, by shift, and "from" first. A dish gets each
  offer once, in its first place.
- The other changes that are tried are one more cook, who is there throughout, one more oven or tool,
  and opening up to 8 hours earlier. An earlier opening leaves the shifts line as written, and isn't
  offered if the kitchen would then be empty.

# Notes

## Open questions about the spec
Each has what happens today, and then the alternative. Those that could spoil food come first.
1. **Should a holding time that isn't marked be refused?** "Send it out within 15 minutes" without
   `[keeps: ...]` is only prose, so that fish can wait 2 hours, "with no holding time stated". Any
   length outside a mark could be refused, though that would catch "stir every 5 minutes" too.
2. **Should a holding time outlast the step that uses its result?** Soup that keeps 30 minutes is
   used by "Ladle the `[uses: soup]` into cups", and the cups can then wait 2 hours. The limit could
   carry on to the van, though not through a step that cooks it again.
4. **Should a holding time start where its result is marked?** It starts when the step ends, so cream
   that's whipped before an hour's baking in the same step counts as fresh after that hour.
5. **Should a dish keep its oven between steps?** "Lower the oven to 325F" has a roast out of the oven
   for the preheating time.
6. **Must a "Meanwhile" step wait for the one above to begin?** "Meanwhile, baste it" can be planned
   before the roast goes in. Forbidding that would leave out dishes that rely on the freedom.
9. **Should recipe files have a stricter layout?** A line at the margin that begins with "4." or ">"
   begins a step or a note, even in mid-sentence. A second recipe whose title has no "#" and no blank
   line before it is read as more steps. Requiring steps numbered in order would catch most of this.
10. **Is the simple priority rule enough?** It leaves out about 1 in 600 drawn lone dishes of three to
    six steps that could fit, and says that it didn't try every way. The wait that it then quotes is
    only that of the way it tried. It also ranks a stew that keeps 25 minutes, of which portioning
    takes 20, behind toast that keeps 24. A search, or ranking by time to spare, would change plans.

## Rules that must always hold
1. No cook does two active tasks at once.
2. Dishes share an oven only at the same temperature.
3. Every step follows those that make its ingredients, and the steps written before it, unless the
   recipe lets them overlap.
4. A plan that exceeds a recipe's stated holding time is never presented as workable. A cook who
   follows the printed times adds nothing after its holding time has run out.
5. The plan never needs more cooks, ovens, racks, burners or other tools than the kitchen has,
   counting the tools that dishes keep between steps.
6. Nothing starts before the kitchen opens, and everything is done when the van leaves.
7. No dish is lost: each one is either planned whole, or left out with an explanation.
8. The wait that a plan prints is the wait that the food really has.
9. Whenever a result goes in, or one wait leads into another, the step's cook is there and is doing
   nothing else.

## Other rules that a user would notice
- A result that's marked just after some work goes in as that work ends, with no minute of its own.
  Its cook's next task can start then.
- Where other work would make a result wait too long, the step that uses it moves earlier. Where the
  recipe itself would, the dish is left out, and the explanation says that the recipe has to change.
- No holding time is assumed where none is stated, so showing a long wait changes no times.
- One cook does all the work of a step. A dish stays with one cook when they're free, and otherwise
  a step goes to the free cook with least to do.
- Every cook is there from opening until the van, and both are on the same day.
- A kept tool is kept from the dish's own steps too. If there's no other, a "Meanwhile" step that
  names it goes before the step that keeps it, or after the step that it's kept for. If it can't, the
  dish is left out.
- Explanations count a kept tool as in use for its dish. If a step had to move so that its tool could
  be kept, they say "it can't keep the pot from 10:30 until then", and who has it.
- A cook is told to "clear the pot" at the end of a step even if the dish is keeping it.
- Each `[tool: ...]` in a step takes another one. Tools match whatever their case or plural ending,
  and results whatever their case.
- A step has at most one oven, temperature and holding time. To change temperature, start a new
  step. The dish then waits while an oven reaches it.
- Only "oven" is an oven, so a Dutch oven is a plain tool. A plain tool's mark is refused if it ends
  in a number with a scale or degrees, such as "400F", "(400F)" or "400 degrees", but not "400".
- Temperatures are the same only if they convert exactly: 200C is 392F, and isn't 400F.
- Setting an oven isn't counted as work, and is given to a cook who is between tasks.
- Lengths are whole numbers of seconds, minutes, hours or days. Work and waits take the top of a
  range and round up to a minute. Holding times take the bottom and round down. "1 to 2 hours 30
  minutes" runs from one hour, and a length with two ranges is refused.
- "While" doesn't allow overlap, since "While still hot" means the opposite. Nor does a "meanwhile"
  in the middle of a step.
- These are refused, so that nothing is silently left unplanned: brackets that aren't a mark, a mark
  in a note or a title, a step without a time, a time after a holding time in the same step, and a
  "#" heading after the title, which may be a second recipe.
- A result has to be made by an earlier step of the same recipe, and by only one. Recipes don't
  share results.
- A step's number is digits and then "." or ")", with or without a space. After a line that doesn't
  end in ".", "!" or "?", a line goes on with the step whatever it begins with, if it's indented at
  least two spaces further than the step, closes a parenthesis, or is only a number.
- Steps are numbered by their order, whatever numbers the file gives them.
- A second recipe with the same title is another batch, shown as "Rice (2)".
- A dish that's crowded out is explained by the times that the priority rule tried, around the dishes
  planned before it. "Its other steps" are named when those dishes alone wouldn't stop the step. If
  it would have fitted but for its own steps, the explanation says that not every way was tried.
- For a left-out dish, it tries one more cook, oven or tool, or opening up to 8 hours earlier. It
  offers a change only if planning again with it fits that dish and loses no other.

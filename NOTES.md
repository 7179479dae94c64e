# Notes

## Open questions about the spec
- **What does a holding time run until?** The spec doesn't say. It runs from the end of the step
  that states it, to the start of each step that uses what it makes. If the step names no result,
  or one that no step uses, it runs until the van leaves, which is the stricter reading.
- **What if a recipe states no holding time?** Then none is enforced, and none is made up. The plan
  says how long the dish waits, and that its recipe gives no limit.
- **Can one recipe use what another makes?** No. Each recipe stands alone, so that leaving one dish
  out never breaks another.

## Rules that must always hold
1. No cook does two active tasks at once.
2. Dishes share an oven only at the same temperature.
3. Every step follows those that make its ingredients, and the steps written before it, unless the
   recipe lets them overlap.
4. A plan that exceeds a recipe's stated holding time is never presented as workable.
5. The plan never needs more cooks, ovens, racks, burners or other tools than the kitchen has.
6. Nothing starts before the kitchen opens, and everything is done when the van leaves.
7. No dish is lost: each one is either planned whole, or left out with an explanation.

# Roast carrots
> Serves 24: 3 kg carrots, oil, honey

1. Scrub and slice the carrots, and toss with oil and honey ([work: 12 minutes]).
2. Roast in the [tool: oven at 400F] for [wait: 25 minutes]. They keep warm for
   [keeps: 40 minutes].

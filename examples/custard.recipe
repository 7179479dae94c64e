# Baked custard
> Serves 24: 18 eggs, 3 litres milk, sugar, nutmeg

1. Whisk the eggs, milk and sugar into a [makes: custard] ([work: 8 minutes]).
2. Bake the [uses: custard] in the [tool: oven at 325F] for [wait: 40 minutes]. Send it out
   within [keeps: 45 minutes].

# Leek soup
> Serves 24: 10 leeks, 1 kg potatoes, 5 litres stock

1. Slice the leeks and soften them on a [tool: burner] for [work: 15 minutes], then add the
   stock and simmer for [wait: 30 minutes].
2. Purée in the [tool: blender] and fill the flasks ([work: 10 minutes]). They hold their heat
   for [keeps: 1 hour 30 minutes].

# Shepherd's pie
> Serves 24: 4 kg potatoes, 3 kg minced lamb, 4 onions, butter, stock

1. Peel and quarter the potatoes ([work: 15 minutes]).
2. Boil them on a [tool: burner] for [wait: 20 minutes], then drain and crush with butter
   for [work: 5 minutes]. Use the [makes: mash] within [keeps: 20 minutes].
3. Meanwhile, brown the lamb and onions on [tool: 2 burners] for [work: 12 minutes] to make
   the [makes: filling].
4. Spread the [uses: mash] over the [uses: filling] ([work: 5 minutes]) and bake in the
   [tool: oven at 400F] for [wait: 25-30 minutes]. It stays hot for [keeps: 30 minutes].
5. Portion into trays ([work: 10 minutes]).

import ./samples { kitchen_with_shifts, morning, recipes_of, small_kitchen }

// The changes that would bring back each dish, with the kitchen open from `opens`.
fn changes(cooks: Str, dishes: [Str], opens: Time = 0) -> List<Text> {
  kitchen = Kitchen { ..small_kitchen(cooks), opens }
  found = find(schedule.make(kitchen, recipes_of(dishes)).plan)
  List.filled_by(dishes.size, dish => found.get(dish)?.join("; ") else "")
}

test "only the changes that work are offered" {
  hot = "[work: 20 min] [keeps: 5 min]"
  expect changes("Ana", [hot, hot]) == ["", "1 more cook"]
  expect changes("Ana, Ben", ["{hot} [tool: oven at 300F]", "{hot} [tool: oven at 400F]"])
    == ["", "1 more oven"]
  expect changes("Ana, Ben", ["{hot} [tool: 2 burners]", "{hot} [tool: burner]"])
    == ["", "1 more burner"]
  expect changes("Ana", ["{hot} [tool: wok]"]) == ["1 more wok"]
  expect changes("Ana", ["{hot} [tool: 3 burners]"]) == ["1 more of the burners"]
  expect changes("Ana", [hot, "{hot} [tool: wok]"]) == ["", ""]
}

test "an earlier opening is offered once, and not before midnight" {
  expect changes("Ana", ["[work: 50 min]", "[work: 35 min]"], opens: 60)
    == ["", "1 more cook; the kitchen open from 00:30"]
  expect changes("Ana", ["[work: 120 min]"], opens: 50) == ["the kitchen open from 00:00"]
  expect changes("Ana", ["[work: 121 min]"], opens: 50) == [""]
}

test "a change isn't offered if it would cost a dish that's planned now" {
  expect changes("Ana", [
    "[work: 20 min] [keeps: 5 min]",
    "[work: 20 min] [keeps: 0 min] [tool: wok]",
  ]) == ["", ""]
}

test "opening is tried up to 8 hours earlier" {
  kitchen = Kitchen { ..small_kitchen("Ana"), opens: 600, van: 660 }
  found =
    find(schedule.make(kitchen, recipes_of(["[work: 9 hours]", "[work: 9 hours 1 min]"])).plan)
  expect found == Map.of_pairs([(0, ["the kitchen open from 02:00"])])
}

// The changes that would bring back a lone dish, in a kitchen that's open from 9:00 until 11:30.
fn changes_with(shifts: Str, dish: Str) -> List<Text> {
  kitchen = kitchen_with_shifts("Ana, Ben", shifts, morning)
  find(schedule.make(kitchen, recipes_of([dish])).plan).get(0) else []
}

test "longer shifts come first: by cook, by shift, and from before until" {
  shifts = "Ben from 9:30 until 10:30, Ana from 10:30, Ana until 9:30"
  expect changes_with(shifts, "[work: 75 min]") == [
    "Ana here from 09:00 until 11:30",
    "Ana here from 10:15 until 11:30",
    "Ben here from 09:15",
    "Ben here until 10:45",
    "1 more cook",
    "the kitchen open from 08:00",
  ]
}

test "a longer shift is cut to the kitchen's hours, joins the next one, and is offered once" {
  shifts = "Ana until 10:00, Ana from 10:10, Ben from 9:50 until 10:10"
  expect changes_with(shifts, "[work: 150 min]")
    == ["Ana here from 09:00 until 11:30", "1 more cook", "the kitchen open from 07:00"]
  expect changes_with("Ana from 9:10, Ben from 9:00 until 11:20", "[work: 150 min]")
    == ["Ana here from 09:00", "Ben here until 11:30", "1 more cook"]
}

test "a shift is tried up to 2 hours longer" {
  shifts = "Ana from 9:00 until 9:10, Ana from 11:15, Ben from 9:10 until 11:15"
  expect changes_with(shifts, "[work: 130 min]").has("Ana here from 09:00 until 11:10")
  expect changes_with(shifts, "[work: 131 min]")
    .all(change => not change.starts_with("Ana here from 09:00"))
}

test "a cook whose entries join into one shift is offered just its new end" {
  shifts = "Ana until 9:30, Ana from 9:30 until 11:00, Ben from 11:00"
  expect changes_with(shifts, "[work: 130 min]")[0] == "Ana here until 11:15"
}

test "an earlier opening leaves the shifts as written, and can't leave the kitchen empty" {
  dish = "[work: 170 min]"
  opened: List<Text> = ["the kitchen open from 08:30"]
  expect changes_with("Ben from 9:00", dish) == opened
  expect changes_with("Ana from 8:30, Ben from 9:00", dish) == opened
  expect changes_with("Ana from 8:31, Ben from 9:00", dish) == []
  expect changes_with("Ana from 9:00, Ben until 10:00", dish) == ["the kitchen open from 07:00"]
}

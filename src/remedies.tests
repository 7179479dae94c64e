import ./minutes { Time }
import ./samples { recipes_of, small_kitchen }

// The changes that would bring back each dish, with the kitchen open from `opens`.
fn changes(cooks: Str, dishes: [Str], opens: Time = 0) -> List<Text> {
  kitchen = Kitchen { ..small_kitchen(cooks), opens }
  found = find(schedule.make(kitchen, recipes_of(dishes)).plan)
  List.filled_by(dishes.size, dish => found.get(dish)?.join("; ") else "")
}

test "only the changes that work are offered" {
  hot = "[work: 20 min] [keeps: 5 min]"
  expect changes("Ana", [hot, hot]) == ["", "1 more cook"]
  expect changes("Ana, Ben", ["{hot} [tool: oven at 300F]", "{hot} [tool: oven at 400F]"])
    == ["", "1 more oven"]
  expect changes("Ana, Ben", ["{hot} [tool: 2 burners]", "{hot} [tool: burner]"])
    == ["", "1 more burner"]
  expect changes("Ana", ["{hot} [tool: wok]"]) == ["1 more wok"]
  expect changes("Ana", ["{hot} [tool: 3 burners]"]) == ["1 more of the burners"]
  expect changes("Ana", [hot, "{hot} [tool: wok]"]) == ["", ""]
}

test "an earlier opening is offered once, and not before midnight" {
  expect changes("Ana", ["[work: 50 min]", "[work: 35 min]"], opens: 60)
    == ["", "1 more cook; the kitchen open from 00:30"]
  expect changes("Ana", ["[work: 120 min]"], opens: 50) == ["the kitchen open from 00:00"]
  expect changes("Ana", ["[work: 121 min]"], opens: 50) == [""]
}

test "a change isn't offered if it would cost a dish that's planned now" {
  expect changes("Ana", [
    "[work: 20 min] [keeps: 5 min]",
    "[work: 20 min] [keeps: 0 min] [tool: wok]",
  ]) == ["", ""]
}

test "opening is tried up to 8 hours earlier" {
  kitchen = Kitchen { ..small_kitchen("Ana"), opens: 600, van: 660 }
  found =
    find(schedule.make(kitchen, recipes_of(["[work: 9 hours]", "[work: 9 hours 1 min]"])).plan)
  expect found == Map.of_pairs([(0, ["the kitchen open from 02:00"])])
}

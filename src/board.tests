import ./samples { kitchen_with_shifts, recipe_of, small_kitchen }

fn Board.add(edit self, step: Str, deadline: Int = 120, usual_cook: Size? = none) -> Task? {
  task = try @latest_task(0, recipe_of(step).steps[0], deadline, usual_cook)
  @book(task)
  task
}

test "work fits into another step's waiting" {
  var board = Board.new(small_kitchen("Ana"))
  expect board.add("[work: 5 min] [wait: 20 min] [work: 5 min]")?.start == 90
  expect board.add("[work: 20 min]")?.start == 95
  expect board.add("[work: 90 min]")?.start == 0
  expect board.add("[work: 1 min]") is none
}

test "a step goes to its usual cook, or else to the one with least to do" {
  var board = Board.new(small_kitchen("Ana, Ben, Cy"))
  expect board.add("[work: 10 min]")?.first_cook() == 0
  expect board.add("[work: 10 min]", 110, 0)?.first_cook() == 0
  expect board.add("[work: 5 min]", 110, 0)?.first_cook() == 1
  expect board.add("[work: 5 min]", 50)?.first_cook() == 2
}

test "a step waits its turn for a tool" {
  var board = Board.new(small_kitchen("Ana, Ben, Cy"))
  expect board.add("[work: 10 min] [tool: burner]")?.start == 110
  expect board.add("[work: 10 min] [tool: 2 burners]")?.start == 100
  expect board.add("[work: 10 min] [tool: burner]")?.start == 110
  expect board.add("[work: 10 min] [tool: {each("wok", "3 burners")}]") is none
}

test "an oven is shared at one temperature, up to its racks" {
  var board = Board.new(small_kitchen("Ana, Ben, Cy"))
  starts = ["350F", "350F", "350F", "425F"].map(heat => {
    board.add("[work: 20 min] [tool: oven at {heat}]")?.start
  })

  expect starts == [100, 100, 80, 50]
  expect board.add("[work: 31 min] [tool: oven at 200F]") is none
}

// It's in the oven from minute 60 until 120, and its dial is turned at 80.
const pie = "[work: 1 min] [tool: oven at 425F] [wait: 19 min] [heat: 350F] [wait: 38 min]"

test "a dish shares with one whose dial is turned, until the turn or from a preheat after it" {
  (heat, minutes, start) =
    each(("425F", 5, 75), ("350F", 30, 90), ("350F", 31, 19), ("300F", 5, 45))
  var board = Board.new(small_kitchen("Ana, Ben"))
  expect board.add(pie)?.start == 60
  expect board.add("[work: {minutes} min] [tool: oven at {heat}]")?.start == start
}

test "a dial isn't turned on a dish that's in the oven, or that it's heating for" {
  (heat, minutes, start) = each(("350F", 30, 60), ("350F", 31, 59), ("425F", 30, 20))
  var board = Board.new(small_kitchen("Ana, Ben"))
  expect board.add("[work: {minutes} min] [tool: oven at {heat}]") is not none
  expect board.add(pie)?.start == start
}

test "two steps share an oven if they turn its dial the same way in the same minute" {
  var board = Board.new(small_kitchen("Ana, Ben, Cy"))
  expect List.filled_by(3, _ => board.add(pie)?.start) == [60, 60, none]
}

test "a second oven is used when the first is at another temperature" {
  var board = Board.new(small_kitchen("Ana, Ben, Cy", "4000000000 ovens"))
  ovens =
    ["350F", "425F", "425F"].map(heat => board.add("[work: 20 min] [tool: oven at {heat}]")?.oven)
  expect ovens == [0, 1, 1]
}

test "releasing a task frees all that it took" {
  var board = Board.new(small_kitchen("Ana"))
  task = board.add("[work: 110 min] [tool: oven at 350F] [tool: 2 burners]") else panic("it fits")
  board.release(task)
  expect board.add("[work: 110 min] [tool: oven at 200F] [tool: 2 burners]")?.start == 10
}

test "an oven takes as many dishes as it has racks" {
  var board = Board.new(Kitchen { ..small_kitchen("Ana, Ben, Cy, Di"), racks: 3 })
  starts = List.filled_by(4, _ => board.add("[work: 20 min] [tool: oven at 350F]")?.start)
  expect starts == [100, 100, 100, 80]
}

test "a dish joins the oven that's already at its temperature, and leaves an idle one free" {
  var board = Board.new(small_kitchen("Ana, Ben, Cy", "2 ovens"))
  expect board.add("[work: 20 min] [tool: oven at 425F]")?.oven == 0
  expect board.add("[work: 90 min] [tool: oven at 350F]")?.oven == 1
  expect board.add("[work: 20 min] [tool: oven at 350F]", 60)?.oven == 1
}

test "a task that's released no longer counts as its cook's work" {
  var board = Board.new(small_kitchen("Ana, Ben"))
  task = board.add("[work: 30 min]") else panic("it fits")
  board.release(task)
  expect board.add("[work: 1 min]")?.cooks == task.cooks
}

test "a stretch of work lies wholly within a shift" {
  var board = Board.new(kitchen_with_shifts("Ana, Ben", "Ana until 1:30, Ben from 1:30"))
  tasks = [31, 30, 60].map(minutes => board.add("[work: {minutes} min]", usual_cook: 1))
  expect tasks.map(task => (task?.start, task?.first_cook())) == [(59, 0), (90, 1), (none, none)]
}

// Its stretches are at 0:00, 0:40, 1:20 and 1:59, so it has only the one time.
const all_morning = "[work: 5 min] [wait: 35 min] [work: 5 min] [wait: 35 min] [work: 5 min] [wait: 34 min] [work: 1 min]"

fn relay_in(shifts: Str) -> List<Size>? {
  var board = Board.new(kitchen_with_shifts("A, B, C", shifts))
  board.add(all_morning)?.cooks
}

test "a step takes the way with fewest hand-overs, and then the cook listed first" {
  expect relay_in("A until 0:30, B until 1:00, C from 0:40") == [0, 2, 2, 2]
  expect relay_in("A until 0:30, B until 1:00, C from 1:00") == [1, 1, 2, 2]
  expect relay_in("A from 0:10, B from 0:10, C until 1:22") == [2, 2, 0, 0]
  expect relay_in("A until 0:10, A from 1:50, B from 0:10 until 1:50, C from 0:10 until 1:50")
    == [0, 1, 1, 0]
}

test "a step doesn't change hands in a stretch, or if one cook can do it all" {
  expect relay_in("A until 0:42, B from 0:42, C from 0:41") is none
  expect relay_in("A until 1:00, B from 1:00, C until 0:45, C from 1:20") == [2, 2, 2, 2]
}

test "a cook who's there but busy doesn't hand a step over" {
  var board = Board.new(kitchen_with_shifts("A, B", "A until 1:00, B from 0:30"))
  expect board.add("[work: 5 min]", 45)?.cooks == [0]
  expect board.add(all_morning) is none
}

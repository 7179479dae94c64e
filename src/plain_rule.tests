// A slow, plain model of the priority rule, on a generated menu's values.
import ./menus { Draft, Menu, Room, Tool }
import ./pages { Placed, clock, length }
import ./plain_menu {
  Taken, duration, follows, hands_of, heat_at, heat_words, kept_after, least_minutes, next_ordinary,
  runs, stays, takings,
}

// One minute of a step. Before its start, its oven is heating and it holds nothing else.
data Held { at: Placed, step: Draft, has_started: Bool, has_cook: Bool }

// What some steps hold in each minute of the day. `users` names a dish once for each of a tool that
// it's using or keeping.
pub type Day {
  room: Room,
  minutes: Map<Int, List<Held>> = Map(),
  users: Map<(Int, Tool), List<Int>> = Map(),
}

pub fn Day.new(menu: Menu, placed: [Placed]) -> Day {
  var day = Day { room: menu.room }
  for at in placed {
    dish = menu.dishes[at.dish]
    step = dish[at.step]
    hands = hands_of(step)
    for elapsed in -menu.room.preheat..hands.size {
      held = Held { at, step, has_started: elapsed >= 0, has_cook: hands.get(elapsed) == true }
      day.minutes.get_or_insert(at.start + elapsed, []).push(held)
    }

    end = at.start + hands.size
    next = placed.first_where(
      other => other.dish == at.dish and other.step == next_ordinary(dish, at.step)
    )
    for tool in Tool.all.filter(tool => step.count_of(tool) > 0) {
      for minute in at.start..(next?.start else end) {
        count = if minute < end { step.count_of(tool) } else { kept_after(dish, at.step, tool) }
        day.users.get_or_insert((minute, tool), []).grow_by(count, at.dish)
      }
    }
  }

  day
}

// The dish that can wait least for the van, then the longer dish, then the one named first.
fn priority(menu: Menu, number: Int) -> (Int, Int, Int) {
  dish = menu.dishes[number]
  var keeps = Int.max_value()
  for index, step in dish {
    if takings(dish, index, dish.map(_ => 0), 0).any(taken => taken.user is none) {
      keeps = min(keeps, step.keeps?.minutes else keeps)
    }
  }

  (keeps, -least_minutes(dish, menu.room.preheat), number)
}

// The day as this dish finds it, with only the dishes that come before it.
pub fn day_before(menu: Menu, placed: [Placed], dish: Int) -> Day {
  Day(menu, placed.filter(at => priority(menu, at.dish) < priority(menu, dish)))
}

fn Day.at(self, minute: Int) -> [Held] { @minutes.get(minute) else [] }

// Whether a step can't have something, and the names of all that compete with it for that.
pub data Contest { is_lost: Bool, rivals: Set<Text> }

pub fn Day.for_cooks(self, step: Draft, start: Int) -> Contest {
  var rivals = Set<Text>()
  for elapsed, is_work in hands_of(step) {
    for held in @at(start + elapsed) {
      if is_work and held.has_cook { rivals.add("Dish {held.at.dish}") }
    }
  }

  Contest { is_lost: @ways(step, start).is_empty(), rivals }
}

// Every way to give each of the step's stretches a cook who's there and free, where none hands it
// on who'd be there for all of the next.
pub fn Day.ways(self, step: Draft, start: Int) -> List<List<Int>> {
  var ways: List<List<Int>> = [[]]
  for (from, until) in runs(hands_of(step), start) {
    able = List.filled_by(@room.cooks, cook => cook).filter(cook => {
      stays(@room, cook, from, until) and every minute in from..until {
        not @at(minute).any(held => held.has_cook and held.at.cook_at(minute) == cook)
      }
    })

    ways = ways.flat_map(way => {
      staying = if way.last() is some(last) and stays(@room, last, from, until) {
        last
      } else {
        none
      }

      able.filter(cook => staying is none or staying == cook).map(cook => way + [cook])
    })
  }

  ways
}

// The way that the rules choose. `worked` has the minutes that each cook has been given so far.
pub fn best_way(ways: [List<Int>], usual: Int?, worked: [Int]) -> List<Int>? {
  alone = ways.filter(way => hand_overs(way) == 0)
  alone.min_by(way => (usual != way[0], worked[way[0]], way[0]))
    else ways.sorted().min_by(way => hand_overs(way))
}

pub fn hand_overs(way: [Int]) -> Int {
  List.filled_by(way.size - 1, index => way[index] != way[index + 1]).count(differs => differs)
}

pub fn Day.minutes_worked(self, cook: Int) -> Int {
  @minutes
    .map((minute, all) => all.count(held => held.has_cook and held.at.cook_at(minute) == cook))
    .sum()
}

pub fn Day.for_tool(self, step: Draft, start: Int, tool: Tool) -> Contest {
  @for_tools(step.count_of(tool), tool, start, start + duration(step))
}

pub fn Day.for_tools(self, count: Int, tool: Tool, start: Int, end: Int) -> Contest {
  var most = 0, rivals = Set<Text>()
  for minute in start..end {
    users = @users.get((minute, tool)) else continue
    for dish in users { rivals.add("Dish {dish}") }
    most = max(most, users.size)
  }

  Contest { is_lost: most + count > @room.count_of(tool), rivals }
}

// Whether the dish can keep its tools from the end of step `index` until the next ordinary step.
pub fn Day.can_keep_tools(self, dish: [Draft], index: Int, starts: [Int]) -> Bool {
  next = next_ordinary(dish, index) else return true
  end = starts[index] + duration(dish[index])
  not Tool.all.any(
    tool => @for_tools(kept_after(dish, index, tool), tool, end, starts[next]).is_lost
  )
}

pub fn Day.for_ovens(self, step: Draft, start: Int) -> Contest {
  var closed = Set<Int>(), rivals = Set<Text>()
  for minute in start - @room.preheat..start + duration(step) {
    for held in @at(minute) {
      (some(oven), some(other)) =
        (held.at.oven, heat_at(held.step, minute - held.at.start)) else continue
      rivals.add("Dish {held.at.dish} at {heat_words(held.step)}")
      inside = @at(minute).count(each => each.at.oven == oven and each.has_started)
      if other.fahrenheit != heat_at(step, minute - start)?.fahrenheit
          or (minute >= start and inside >= @room.racks) {
        closed.add(oven)
      }
    }
  }

  Contest { is_lost: closed.size == @room.ovens, rivals }
}

pub fn Day.has_room(self, step: Draft, start: Int) -> Bool {
  first = @room.opens + if step.heat is none { 0 } else { @room.preheat }
  first <= start
    and not @for_cooks(step, start).is_lost
    and not step.needs.any(need => @for_tool(step, start, need.tool).is_lost)
    and not (step.heat is not none and @for_ovens(step, start).is_lost)
}

// Steps that follow one another are never in each other's way, unless they bake at more than one
// temperature, or one names a tool that's being kept for a later one.
pub fn is_simple(dish: [Draft]) -> Bool {
  heats = dish.filter_map(step => step.heat) + dish.filter_map(step => step.turn?.heat)
  (dish.count(step => step.heat is not none) == 1
      or Set.of(heats.map(heat => heat.fahrenheit)).size <= 1)
    and (every later in 1..dish.size { follows(dish, later - 1, later) })
    and every index, step in dish {
      not step.needs.any(need => is_kept_past(dish, index, need.tool))
    }
}

// Whether an earlier step keeps the tool for one that's written after this.
pub fn is_kept_past(dish: [Draft], index: Int, tool: Tool) -> Bool {
  any earlier in 0..index {
    next_ordinary(dish, earlier) == next_ordinary(dish, index)
      and kept_after(dish, earlier, tool) > 0
  }
}

// `starts` is none if the dish doesn't fit, and then the last of `troubles` says why. The others
// are the results that made a step move earlier, but for those that spoiled only because their own
// step had moved for another. They're in the page's words. `is_knock_on` says if the last is one of
// those.
pub data Outcome { starts: List<Int>?, troubles: List<Text>, is_knock_on: Bool = false }

// Whether a simple dish's step would keep until it's taken, if neither it nor the steps between had
// moved for a holding time. `for_tools` has the starts that steps were moved to for a kept tool.
fn Day.keeps_unmoved(
  self,
  dish: [Draft],
  index: Int,
  taken: Taken,
  take starts: List<Int>,
  for_tools: Map<Int, Int>,
) -> Bool {
  for step in reverse index..(taken.user else dish.size) {
    latest = (starts.get(step + 1) else @room.van) - duration(dish[step])
    var start = min(latest, for_tools.get(step) else latest)
    while start > starts[step] and not @has_room(dish[step], start) { start -= 1 }
    starts[step] = start
    if not @can_keep_tools(dish, step, starts) { return false }
  }

  waits = taken.minute - starts[index] - duration(dish[index])
  dish[index].keeps?.minutes is some(keeps) and waits <= keeps
}

// Puts each step as late as it can go in the day, as if the dish's other steps held nothing.
pub fn Day.place(self, dish: [Draft]) -> Outcome {
  var starts = dish.map(step => @room.van - duration(step)), troubles = List<Text>()
  var index = dish.size - 1, for_tools = Map<Int, Int>()
  while index >= 0 {
    step = dish[index]
    for later in index + 1..dish.size {
      if follows(dish, index, later) {
        starts[index] = min(starts[index], starts[later] - duration(step))
      }
    }

    while not @has_room(step, starts[index]) {
      if starts[index] < @room.opens {
        troubles.push(
          "There's no time for step {index + 1} after the kitchen opens at {clock(@room.opens)}"
        )
        return Outcome { starts: none, troubles }
      }

      starts[index] -= 1
    }

    taken = takings(dish, index, starts, @room.van)
    last = taken.max_by(it => (it.minute, it.user is none)) else panic("all food is taken")
    waits = last.minute - starts[index] - duration(step)
    if step.keeps?.minutes is not some(keeps) or waits <= keeps {
      if @can_keep_tools(dish, index, starts) {
        index -= 1
        continue
      }

      next = next_ordinary(dish, index) else panic("tools are kept for a step")
      while not @can_keep_tools(dish, index, starts) { starts[next] -= 1 }
      for_tools[next] = starts[next]
      index = next
      continue
    }

    trouble = "After step {index + 1} it would wait {length(waits)} for {last.name()}, and it keeps only {length(keeps)}"
    is_knock_on = is_simple(dish) and @keeps_unmoved(dish, index, last, starts, for_tools)
    user = last.user
      else return Outcome { starts: none, troubles: troubles + [trouble], is_knock_on }
    if not is_knock_on {
      troubles.push("{trouble}, so {last.name()} had to move earlier")
    }

    starts[user] -= waits - keeps
    index = user
  }

  Outcome { starts, troubles }
}

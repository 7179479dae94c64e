// A slow, plain model of the priority rule, on a generated menu's values.
import ./menus { Draft, Heat, Menu, Room, Tool, least_minutes, takings }
import ./pages { Placed }

// One minute of a step. Before its start, its oven is heating and it holds nothing else.
data Held { at: Placed, step: Draft, has_started: Bool, has_cook: Bool }

// What some steps hold in each minute of the day.
pub type Day { room: Room, minutes: Map<Int, List<Held>> = Map() }

pub fn Day.new(menu: Menu, placed: [Placed]) -> Day {
  var day = Day { room: menu.room }
  for at in placed {
    step = menu.dishes[at.dish][at.step]
    hands = step.hands()
    for elapsed in -menu.room.preheat..hands.size {
      held = Held { at, step, has_started: elapsed >= 0, has_cook: hands.get(elapsed) == true }
      day.minutes.get_or_insert(at.start + elapsed, []).push(held)
    }
  }

  day
}

// The dish that can wait least for the van, then the longer dish, then the one named first.
fn priority(menu: Menu, number: Int) -> (Int, Int, Int) {
  dish = menu.dishes[number]
  var keeps = Int.max_value()
  for index, step in dish {
    if takings(dish, index, dish.map(_ => 0), 0).any(taken => taken.user is none) {
      keeps = min(keeps, step.keeps?.minutes else keeps)
    }
  }

  (keeps, -least_minutes(dish, menu.room.preheat), number)
}

// The day as this dish finds it, with only the dishes that come before it.
pub fn day_before(menu: Menu, placed: [Placed], dish: Int) -> Day {
  Day(menu, placed.filter(at => priority(menu, at.dish) < priority(menu, dish)))
}

fn Day.at(self, minute: Int) -> [Held] { @minutes.get(minute) else [] }

// Whether a step can't have something, and the names of all that compete with it for that.
pub data Contest { is_lost: Bool, rivals: Set<Text> }

pub fn Day.for_cooks(self, step: Draft, start: Int) -> Contest {
  var busy = Set<Int>(), rivals = Set<Text>()
  for elapsed, is_work in step.hands() {
    for held in @at(start + elapsed) {
      if not (is_work and held.has_cook) { continue }
      busy.add(held.at.cook)
      rivals.add("Dish {held.at.dish}")
    }
  }

  Contest { is_lost: busy.size == @room.cooks, rivals }
}

pub fn Day.for_tool(self, step: Draft, start: Int, tool: Tool) -> Contest {
  var most = 0, rivals = Set<Text>()
  for minute in start..start + step.minutes() {
    var used = 0
    for held in @at(minute) {
      if not held.has_started or held.step.count_of(tool) == 0 { continue }
      used += held.step.count_of(tool)
      rivals.add("Dish {held.at.dish}")
    }

    most = max(most, used)
  }

  Contest { is_lost: most + step.count_of(tool) > @room.count_of(tool), rivals }
}

pub fn Day.for_ovens(self, step: Draft, start: Int, heat: Heat) -> Contest {
  var closed = Set<Int>(), rivals = Set<Text>()
  for minute in start - @room.preheat..start + step.minutes() {
    for held in @at(minute) {
      (some(oven), some(other)) = (held.at.oven, held.step.heat) else continue
      rivals.add("Dish {held.at.dish} at {other.printed}")
      inside = @at(minute).count(each => each.at.oven == oven and each.has_started)
      if other.fahrenheit != heat.fahrenheit or (minute >= start and inside >= @room.racks) {
        closed.add(oven)
      }
    }
  }

  Contest { is_lost: closed.size == @room.ovens, rivals }
}

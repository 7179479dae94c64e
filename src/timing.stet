// When in a step its cook is busy, its results go in and its oven's dial is turned, worked out from
// the order of its marks.
import ./equipment { Temperature }
import ./minutes { Minutes }
import ./step_rules {
  follows_work, has_cook_at, is_busy_as_written, stretches_are_in_order, is_worked, minute_of,
}

pub type Lasting = Minutes where it > 0

// A mark whose place in its step matters.
pub type Part = work(Lasting) | wait(Lasting) | uses(Text) | heat(Temperature)

pub fn Part.takes_time(self) -> Bool { self is :work(_) | :wait(_) }

// Minutes from the start of a step. The minute that begins at `end` isn't part of it.
pub data Span { start: Minutes, end: Minutes } where start < end

// The oven is set to a new temperature, this many minutes after the step's start.
pub data Turn { minute: Minutes, temperature: Temperature }

pub data Timing {
  minutes: Minutes = 0,
  work: List<Span> = [],
  uses: Map<Text, Minutes> = Map(),
  turn: Turn? = none,
}

pub type TooLong {}

// Nothing puts itself in the oven, turns itself over, or takes itself off the heat.
const handling_minutes = 1

pub fn of(written: [Part], holds_tool: Bool) -> Timing {
  proved require step_rules.has_heat_in_place(written)
  claim if succeeds {
    step_rules.is_timed_as_written(written, holds_tool, result.minutes, result.work, result.uses)
  }

  claim if succeeds {
    step_rules.turns_at_its_mark(written, written.size, result.turn)
  }

  claim if succeeds and result.turn is some(turn) { 0 < turn.minute < result.minutes }
  claim if succeeds and written.any(part => part.takes_time()) { result.minutes > 0 }
  claim if fails { minute_of(written, written.size) >= 0xffff_ffff }

  var timing = Timing {}
  for index, part in written {
    // Adding work relies on this, since it looks only at the last stretch.
    invariant stretches_are_in_order(timing.work, timing.minutes)
    invariant timing.minutes == minute_of(written, index)
    invariant is_worked(timing.work, timing.minutes - 1) == follows_work(written, index)
    invariant every mark in 0..index { is_busy_as_written(written, mark, timing.work) }
    invariant every mark in 0..index {
      has_cook_at(timing.work, minute_of(written, mark))
        or (minute_of(written, mark) == timing.minutes and not written[index - 1].takes_time())
    }

    invariant step_rules.results_go_in_at_last_marks(written, index, timing.uses)

    proof minutes_only_grow(written, index)
    match part {
      :work(minutes) => timing.add_work(minutes)
      :wait(minutes) => {
        timing.call_cook()
        timing.minutes = timing.after(minutes)
      }
      // If it's marked twice, the last mark counts.
      :uses(name) => timing.uses[name] = timing.minutes
      :heat(temperature) => timing.turn = Turn { minute: timing.minutes, temperature }
    }
  }

  proof times_take_minutes(written, written.size)
  if holds_tool or written.last() is some(:uses(_)) { timing.call_cook() }
  timing
}

proof fn minutes_only_grow(written: [Part], last: Int) {
  require 0 <= last <= written.size
  claim every mark in 0..=last { minute_of(written, mark) <= minute_of(written, last) }
}

// So a turn with a time on each side of its mark is inside its step.
proof fn times_take_minutes(written: [Part], last: Int) {
  require 0 <= last <= written.size
  claim every mark in 0..last {
    if written[mark].takes_time() {
      every later in mark + 1..=last { minute_of(written, later) > 0 }
    }
  }

  claim every timed in 0..last {
    if written[timed].takes_time() {
      every mark in 0..=timed { minute_of(written, mark) < minute_of(written, last) }
    }
  }

  if last > 0 { times_take_minutes(written, last - 1) }
}

fn Timing.after(self, more: Lasting) -> Minutes { Minutes.of(@minutes + more) else fail TooLong {} }

fn Timing.add_work(edit self, more: Lasting) {
  proved require stretches_are_in_order(@work, @minutes)
  claim fails == (old @minutes + more > 0xffff_ffff)
  claim if succeeds {
    @minutes == old @minutes + more
      and stretches_are_in_order(@work, @minutes)
      and identical(@uses, old @uses)
      and @turn == old @turn
  }

  claim if succeeds {
    every minute: Int {
      is_worked(@work, minute)
        == (is_worked(old @work, minute) or old @minutes <= minute < @minutes)
    }
  }

  end = @after(more)
  if @work.last()?.end == @minutes {
    @work[@work.size - 1].end = end
  } else {
    @work.push(Span { start: @minutes, end })
  }

  @minutes = end
}

// Adds a minute of work, unless the step so far ends with work and so has its cook there already.
fn Timing.call_cook(edit self) {
  proved require stretches_are_in_order(@work, @minutes)

  if @work.last()?.end != @minutes { @add_work(handling_minutes) }
}

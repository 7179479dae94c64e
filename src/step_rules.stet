// How a step's marks decide its minutes, as README.md gives it, stated for the prover. None of this
// runs: timing.stet is proved to follow it. Minutes count from the step's start.
import ./minutes { Minutes }
import ./timing { Part, Span, Turn }

pub spec fn is_worked(work: [Span], minute: Int) -> Bool {
  any span in work { span.start <= minute < span.end }
}

// Whether the last time that's written before mark number `mark` is work.
pub spec fn follows_work(written: [Part], mark: Int) -> Bool {
  if not 0 < mark <= written.size { return false }
  match written[mark - 1] {
    :work(_) => true
    :wait(_) => false
    :uses(_) | :heat(_) => follows_work(written, mark - 1)
  }
}

// The minute at which a cook who reads through the step comes to this mark. A wait that doesn't
// follow work has a minute added before it.
pub spec fn minute_of(written: [Part], mark: Int) -> Int {
  claim result >= 0

  if not 0 < mark <= written.size { return 0 }
  minute_of(written, mark - 1) + match written[mark - 1] {
    :work(minutes) => minutes
    :wait(minutes) => if follows_work(written, mark - 1) { minutes } else { 1 + minutes }
    :uses(_) | :heat(_) => 0
  }
}

// The cook is busy for all of the written work and the added minutes, and free for all of each
// wait.
pub spec fn is_busy_as_written(written: [Part], mark: Int, work: [Span]) -> Bool {
  end = minute_of(written, mark + 1)
  waited = if written.get(mark) is some(:wait(minutes)) { minutes } else { 0 }
  every minute in minute_of(written, mark)..end {
    is_worked(work, minute) == (minute < end - waited)
  }
}

// A result that goes in just as some work ends is the last thing that the cook does in it.
pub spec fn has_cook_at(work: [Span], minute: Int) -> Bool {
  is_worked(work, minute - 1) or is_worked(work, minute)
}

// The cook is there at every mark: to begin each work or wait, even as the wait before it ends, and
// to add each result, however often it's marked, and to turn the dial.
pub spec fn has_cook_at_every_mark(written: [Part], work: [Span]) -> Bool {
  every mark in 0..written.size { has_cook_at(work, minute_of(written, mark)) }
}

// The minute that's recorded for a result is that of one of its marks, and none of them is later.
pub spec fn results_go_in_at_last_marks(
  written: [Part],
  marks: Int,
  uses: Map<Text, Minutes>,
) -> Bool {
  (every mark, part in written {
    if mark < marks and part is :uses(name) {
      uses.has(name) and minute_of(written, mark) <= uses[name]
    }
  })
    and every name, minute in uses {
      any mark, part in written {
        part is :uses(marked) and marked == name and minute == minute_of(written, mark)
      }
    }
}

// The dial is turned just if there's a heat mark, to that temperature, and at the minute when a
// result marked there would go in.
pub spec fn turns_at_its_mark(written: [Part], marks: Int, turn: Turn?) -> Bool {
  if turn is some(found) {
    any mark, part in written {
      part is :heat(marked)
        and marked == found.temperature
        and found.minute == minute_of(written, mark)
    }
  } else {
    every mark, part in written { mark >= marks or part is not :heat(_) }
  }
}

// There's one heat mark at most, with some work or a wait on each side of it.
pub spec fn has_heat_in_place(written: [Part]) -> Bool {
  every mark, part in written {
    if part is :heat(_) {
      (every other, rival in written { other == mark or rival is not :heat(_) })
        and (any earlier in 0..mark { written[earlier] is :work(_) | :wait(_) })
        and any later in mark + 1..written.size { written[later] is :work(_) | :wait(_) }
    }
  }
}

// A last wait gets a closing minute of work, if a tool has to be cleared or a result goes in.
pub spec fn ends_as_written(written: [Part], holds_tool: Bool, work: [Span], minutes: Int) -> Bool {
  end = minute_of(written, written.size)
  is_called_back = holds_tool or written.last() is some(:uses(_))
  if is_called_back and not follows_work(written, written.size) {
    minutes == end + 1 and is_worked(work, end)
  } else {
    minutes == end
  }
}

// The stretches of work are inside the step and in order, with a wait between each two.
pub spec fn stretches_are_in_order(work: [Span], minutes: Int) -> Bool {
  every i, a in work {
    a.end <= minutes and every j, b in work {
      if i < j { a.end < b.start }
    }
  }
}

pub spec fn is_timed_as_written(
  written: [Part],
  holds_tool: Bool,
  minutes: Int,
  work: [Span],
  uses: Map<Text, Minutes>,
) -> Bool {
  stretches_are_in_order(work, minutes)
    and (every mark in 0..written.size { is_busy_as_written(written, mark, work) })
    and has_cook_at_every_mark(written, work)
    and results_go_in_at_last_marks(written, written.size, uses)
    and ends_as_written(written, holds_tool, work, minutes)
}

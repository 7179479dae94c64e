// The cooks, and when each of them is in the kitchen.
import ./minutes { Time }

const whole_day = 24 * 60

// The minute that begins at `until` isn't part of it.
pub data Shift { from: Int = 0, until: Int = whole_day }

// The shifts are in order, and joined where they touch or overlap. They aren't cut to the kitchen's
// hours, so that they still say what was written if it opens earlier.
pub data Cook { name: Text, shifts: List<Shift> = [Shift {}] }

// Whether one shift holds all of this time. If it takes no time, it may be at either end.
pub fn Cook.is_there(self, start: Int, end: Int) -> Bool {
  @shifts.any(shift => shift.from <= start and end <= shift.until)
}

spec fn has_minute(shifts: [Shift], minute: Int) -> Bool {
  any shift in shifts { shift.from <= minute < shift.until }
}

pub fn Cook.add_shift(edit self, added: Shift) {
  // Joining never has a cook there for a minute that they didn't offer, and loses none that they
  // did.
  claim every minute: Int {
    has_minute(@shifts, minute)
      == (has_minute(old @shifts, minute) or added.from <= minute < added.until)
  }

  var joined = added, apart = List<Shift>()
  for shift in @shifts {
    invariant joined.from <= added.from and added.until <= joined.until

    if shift.until < added.from or added.until < shift.from {
      apart.push(shift)
    } else {
      joined = Shift { from: min(joined.from, shift.from), until: max(joined.until, shift.until) }
    }
  }

  apart.push(joined)
  @shifts = apart.sorted_by(shift => shift.from)
}

pub fn Shift.cut_to(self, opens: Time, van: Time) -> Shift {
  Shift { from: max(@from, opens), until: min(@until, van) }
}

pub fn first_empty_minute(cooks: [Cook], opens: Time, van: Time) -> Time? {
  for minute in opens..van {
    if not cooks.any(cook => cook.is_there(minute, minute + 1)) { return minute }
  }

  none
}

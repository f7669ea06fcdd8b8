// The ways to change a template. Each keeps its visits, and only alters their times.
part of template

// A change names bookings by value and not by position, so it keeps its meaning after other
// changes.
pub type Change =
  | shift(Booking, to: TimeOfDay)
  | swap(Booking, Booking)
  | slide(Slide)
  | both(Change, Change)  // one and then the other

// Shifts every booking from `first` to `last` together. That can make room in the middle of a
// session, where moving any one of them would only crowd its neighbor. A patient who can't come at
// the new time stays put.
pub data Slide { first: TimeOfDay, last: TimeOfDay, is_later: Bool }

// How far the change moves a booking.
pub fn Change.distance(self, hours: Hours) -> Int {
  match self {
    :shift(booking, to) => (to - booking.start).abs()
    :swap(first, second) => (first.start - second.start).abs()
    :slide(_) => hours.grid
    :both(first, second) => first.distance(hours) + second.distance(hours)
  }
}

// Returns the template after a change, or none if the change is to a booking that isn't there, or
// would leave the grid, or needs a patient to come when they can't.
pub fn Template.changed(self, change: Change) -> Template? {
  claim if result is some(after) { same_visits(after, self) and after.hours == @hours }
  claim if change is :swap(first, second)
      and first != second
      and @bookings.has(first)
      and @bookings.has(second)
      and first.allows(second.start)
      and second.allows(first.start) {
    result is some(after) and is_swap(after, self, first, second)
  }

  claim if change is :shift(booking, to) {
    (result is not none) == (@bookings.has(booking) and @hours.is_slot(to) and booking.allows(to))
  }

  claim if change is :shift(booking, to) and result is some(after) {
    is_shift(after, self, booking, to)
  }

  var bookings = copy @bookings
  match change {
    :shift(booking, to) => {
      if not @hours.is_slot(to) or not booking.allows(to) { return none }
      bookings[try @bookings.find(booking)].start = to
    }
    :swap(first, second) => {
      if not can_swap(first, second) { return none }
      bookings[try @bookings.find(first)].start = second.start
      bookings[try @bookings.find(second)].start = first.start
    }
    :slide(slide) => {
      minutes = if slide.is_later { @hours.grid } else { -@hours.grid }
      for edit booking in bookings {
        if slide.first <= booking.start <= slide.last {
          if not @hours.is_slot(booking.start + minutes) { return none }
          if booking.allows(booking.start + minutes) { booking.start += minutes }
        }
      }
    }
    :both(first, second) => return (try @changed(first)).changed(second)
  }

  put_in_order(edit bookings)
  Template { hours: @hours, bookings }
}

// Whether the only difference is that this one booking has gone to `to`.
pub spec fn is_shift(after: Template, before: Template, moved: Booking, to: TimeOfDay) -> Bool {
  every booking: Booking {
    after.bookings.count(other => other == booking)
      == before.bookings.count(other => other == booking)
        - Int(moved == booking)
        + Int(Booking { ..moved, start: to } == booking)
  }
}

// Whether the only difference is that these two bookings have traded times.
pub spec fn is_swap(after: Template, before: Template, first: Booking, second: Booking) -> Bool {
  every booking: Booking {
    after.bookings.count(other => other == booking)
      == before.bookings.count(other => other == booking)
        - Int(first == booking)
        + Int(Booking { ..first, start: second.start } == booking)
        - Int(second == booking)
        + Int(Booking { ..second, start: first.start } == booking)
  }
}

pub fn can_swap(first: Booking, second: Booking) -> Bool {
  first.allows(second.start) and second.allows(first.start)
}

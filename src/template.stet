// A day's bookings. The file has a line such as "09:30 checkup" for each.
import ./clock { TimeOfDay }
import ./lines { Mistake }
import ./office { Hours, Office }

// `visit_type` is a position in the office's `visit_types`.
pub data Booking { start: TimeOfDay, visit_type: Size }

// The bookings are in order of time, and then of type. That's also the order in which patients are
// served, so the order of a file's lines makes no difference.
pub type Template { pub readonly hours: Hours, pub readonly bookings: List<Booking> }
  // Every booking is on the grid.
  claim every booking in @bookings { @hours.is_slot(booking.start) }

fn put_in_order(edit bookings: List<Booking>) {
  bookings.sort_by(booking => (booking.start, booking.visit_type))
}

pub fn parse(clinic: Office, text: Str) -> Template {
  claim if succeeds { result.hours == clinic.hours }

  var bookings = List<Booking>()
  var all_lines = lines.split(text)
  for edit line in all_lines {
    start = line.time()
    name = line.word("a type of visit")
    line.finish()

    visit_type = clinic.visit_types.find_where(visit => visit.name == name)
      else fail line.mistake("the office has no visit called \"{name}\"")
    if not clinic.hours.is_slot(start) { fail line.mistake(why_not_a_slot(clinic.hours, start)) }
    bookings.push(Booking { start, visit_type })
  }

  if bookings.is_empty() {
    fail Mistake { line: none, message: "there are no bookings" }
  }

  put_in_order(edit bookings)
  Template { hours: clinic.hours, bookings }
}

fn why_not_a_slot(hours: Hours, time: TimeOfDay) -> Text {
  reason = if time < hours.opens or time >= hours.closes {
    "is outside opening hours"
  } else if hours.lunch_starts <= time < hours.lunch_ends {
    "is during lunch"
  } else {
    "isn't on the {hours.grid}-minute grid"
  }

  "{clock.format(time)} {reason}"
}

// Writes the template in the form that `parse` reads.
pub fn Template.file_text(self, clinic: Office) -> Text {
  var text = ""
  for booking in @bookings {
    text.add("{clock.format(booking.start)} {clinic.visit_types[booking.visit_type].name}\n")
  }

  text
}

// Whether the two have just as many visits of each type.
pub spec fn same_visits(a: Template, b: Template) -> Bool {
  every visit_type: Int {
    a.bookings.count(booking => booking.visit_type == visit_type)
      == b.bookings.count(booking => booking.visit_type == visit_type)
  }
}

// A change names bookings by value and not by position, so it keeps its meaning after other
// changes.
pub type Change = shift(Booking, to: TimeOfDay) | swap(Booking, Booking) | slide(Slide)

// Shifts every booking from `first` to `last` together. That can make room in the middle of a
// session, where moving any one of them would only crowd its neighbor.
pub data Slide { first: TimeOfDay, last: TimeOfDay, is_later: Bool }

// How far the change moves a booking.
pub fn Change.distance(self, hours: Hours) -> Int {
  match self {
    :shift(booking, to) => (to - booking.start).abs()
    :swap(first, second) => (first.start - second.start).abs()
    :slide(_) => hours.grid
  }
}

// Returns the template after a change, or none if the change is to a booking that isn't there, or
// would leave the grid.
pub fn Template.changed(self, change: Change) -> Template? {
  claim if result is some(after) { same_visits(after, self) and after.hours == @hours }

  var bookings = @bookings
  match change {
    :shift(booking, to) => {
      if not @hours.is_slot(to) { return none }
      bookings[try @bookings.find(booking)].start = to
    }
    :swap(first, second) => {
      bookings[try @bookings.find(first)].start = second.start
      bookings[try @bookings.find(second)].start = first.start
    }
    :slide(slide) => {
      minutes = if slide.is_later { @hours.grid } else { -@hours.grid }
      for edit booking in bookings {
        if slide.first <= booking.start <= slide.last {
          if not @hours.is_slot(booking.start + minutes) { return none }
          booking.start += minutes
        }
      }
    }
  }

  put_in_order(edit bookings)
  Template { hours: @hours, bookings }
}

// Returns the changes that are worth trying: slides, every swap that makes a difference, and each
// booking's shifts by 1, 2, 4, 8 or more slots either way. A shift may cross lunch. A morning
// booking whose shifts all miss the afternoon is offered the first slot after lunch.
pub fn Template.possible_changes(self) -> List<Change> {
  slots = @hours.slots()
  var distinct = @bookings
  distinct.dedup()

  var changes = List<Change>()
  for at, booking in distinct {
    slot = slots.find(booking.start) else panic("every booking is on the grid")
    var distance = 1, latest = booking.start
    while distance < slots.size {
      if slots.get(slot - distance) is some(earlier) { changes.push(:shift(booking, earlier)) }
      if slots.get(slot + distance) is some(later) {
        changes.push(:shift(booking, later))
        latest = later
      }

      distance *= 2
    }

    if latest < @hours.lunch_ends { changes.push(:shift(booking, @hours.lunch_ends)) }

    for other in distinct[at + 1..] {
      if other.start != booking.start and other.visit_type != booking.visit_type {
        changes.push(:swap(booking, other))
      }
    }
  }

  changes + @possible_slides().map(slide => Change.slide(slide))
}

// Returns each way to move two or more booked times in a row by one slot, within their session.
fn Template.possible_slides(self) -> List<Slide> {
  var times = @bookings.map(booking => booking.start)
  times.dedup()

  var slides = List<Slide>()
  for at, first in times {
    for last in times[at + 1..] {
      if first < @hours.lunch_starts <= last { break }
      if @hours.is_slot(first - @hours.grid) { slides.push(Slide { first, last, is_later: false }) }
      if @hours.is_slot(last + @hours.grid) { slides.push(Slide { first, last, is_later: true }) }
    }
  }

  slides
}

// Returns, for each booking, the time that it had in a draft with the same visits. Visits of one
// type are interchangeable, so as many as possible count as unmoved, and the rest are paired in
// order.
pub fn Template.times_in(self, draft: Template) -> List<TimeOfDay> {
  var unclaimed = draft.bookings
  var is_unmoved = List<Bool>()
  for booking in @bookings {
    found = unclaimed.find(booking)
    if found is some(at) { _ = unclaimed.remove(at) }
    is_unmoved.push(found is not none)
  }

  List.filled_by(@bookings.size, visit => {
    booking = @bookings[visit]
    if is_unmoved[visit] { return booking.start }
    at = unclaimed.find_where(other => other.visit_type == booking.visit_type)
      else panic("the draft has the same visits")
    unclaimed.remove(at).start
  })
}

// The lists of changes that the search chooses from.
import ./clock { TimeOfDay }
import ./moves { Allowance }
import ./office { Hours }
import ./template { Booking, Change, Slide, Template }

// Which slots a booking may be shifted to in one change.
pub type Reach = doubling_steps | every_slot

// Returns the changes that are worth trying, and that the patients can come for: shifts, slides and
// every swap that makes a difference.
pub fn list(plan: Template, reach: Reach) -> List<Change> {
  claim if reach is :every_slot { has_every_shift(plan, result) }

  var distinct = plan.bookings
  distinct.dedup()

  var changes = List<Change>()
  for at, booking in distinct {
    invariant if reach is :every_slot {
      every done in distinct[..at] { has_every_shift_of(plan, changes, done) }
    }

    changes.append(shifts_of(plan, booking, reach))

    for other in distinct[at + 1..] {
      differs = other.start != booking.start and other.visit_type != booking.visit_type
      if differs and template.can_swap(booking, other) { changes.push(:swap(booking, other)) }
    }
  }

  changes + possible_slides(plan).map(slide => Change.slide(slide))
}

// Whether the changes take each booking to each other slot that its line allows.
pub spec fn has_every_shift(plan: Template, changes: [Change]) -> Bool {
  every booking in plan.bookings { has_every_shift_of(plan, changes, booking) }
}

spec fn has_every_shift_of(plan: Template, changes: [Change], booking: Booking) -> Bool {
  every to: TimeOfDay {
    if to != booking.start and plan.hours.is_slot(to) and booking.allows(to) {
      changes.has(:shift(booking, to))
    }
  }
}

fn shifts_of(plan: Template, booking: Booking, reach: Reach) -> List<Change> {
  claim if reach is :every_slot { has_every_shift_of(plan, result, booking) }

  slots = plan.hours.slots()
  times = match reach {
    :doubling_steps => doubling_steps(plan.hours, slots, booking.start)
    :every_slot => slots.filter(slot => slot != booking.start)
  }

  times.filter(to => booking.allows(to)).map(to => Change.shift(copy booking, to))
}

// Returns the slots that are 1, 2, 4, 8 or more from `start`, either way and even across lunch. If
// they all miss the afternoon, it adds the first slot after lunch.
fn doubling_steps(hours: Hours, slots: [TimeOfDay], start: TimeOfDay) -> List<TimeOfDay> {
  slot = slots.find(start) else panic("every booking is on the grid")
  var times = List<TimeOfDay>(), distance = 1, latest = start
  while distance < slots.size {
    if slots.get(slot - distance) is some(earlier) { times.push(earlier) }
    if slots.get(slot + distance) is some(later) {
      times.push(later)
      latest = later
    }

    distance *= 2
  }

  if latest < hours.lunch_ends { times.push(hours.lunch_ends) }
  times
}

// Returns each way to move two or more booked times in a row by one slot, within their session.
fn possible_slides(plan: Template) -> List<Slide> {
  var times = plan.bookings.map(booking => booking.start)
  times.dedup()

  var slides = List<Slide>()
  for at, first in times {
    for last in times[at + 1..] {
      if first < plan.hours.lunch_starts <= last { break }
      if plan.hours.is_slot(first - plan.hours.grid) {
        slides.push(Slide { first, last, is_later: false })
      }

      if plan.hours.is_slot(last + plan.hours.grid) {
        slides.push(Slide { first, last, is_later: true })
      }
    }
  }

  slides
}

// Returns each shift of one of the draft's bookings that's allowed, with the shortest first.
pub fn single_shifts(allowance: Allowance) -> List<Change> {
  claim if allowance.max_moves != 0 { has_every_shift(allowance.draft, result) }

  claim every change in result {
    if allowance.draft.changed(change) is some(shifted) { allowance.admits(shifted) }
  } by {
    if change is :shift(booked, to) and allowance.draft.changed(change) is some(shifted) {
      moves.a_shift_is_one_move(allowance.draft, shifted, booked, to)
    }
  }

  if allowance.max_moves == 0 { return [] }
  var shifts = list(allowance.draft, :every_slot).filter(change => change is :shift(_, _))
  shifts.sort_by(change => change.distance(allowance.draft.hours))
  shifts
}

// Returns each way to put one booking back at its draft time, and use its move for something else.
// There are none until the moves are running out.
pub fn exchanges(allowance: Allowance, plan: Template) -> List<Change> {
  most = allowance.max_moves else return []
  has_room_for_a_swap = most - moves.count(allowance.draft, plan) >= 2

  // Exchanging an only move gives another single shift, and the search ends by trying them all.
  if has_room_for_a_swap or most == 1 { return [] }

  var changes = List<Change>()
  for move in moves.list(allowance.draft, plan) {
    booking = plan.bookings[move.visit]
    put_back = Change.shift(booking, move.was)
    restored = plan.changed(put_back) else panic("a booking can go back to its draft time")
    for change in take list(restored, :every_slot) {
      is_plain_shift =
        change is :shift(again, _) and again.start == move.was and again.is_same_visit(booking)
      if not is_plain_shift { changes.push(:both(copy put_back, change)) }
    }
  }

  changes
}

// Returns a shift back to their draft time for each named patient who's moved.
pub fn put_backs(draft: Template, plan: Template) -> List<Change> {
  claim every change in result {
    moves.is_put_back(draft, change) and change is :shift(booking, _) and plan.bookings.has(booking)
  }

  claim every booked in draft.bookings {
    every booking in plan.bookings {
      if moves.is_moved_patient(booking, booked) { result.has(:shift(booking, booked.start)) }
    }
  }

  var changes = List<Change>()
  pairings = moves.all_pairings(draft, plan)
  for at, move in pairings {
    invariant every done in pairings[..at] {
      if plan.bookings.get(done.visit) is some(moved) and moved.patient is not none {
        changes.has(:shift(moved, done.was))
      }
    }

    booking = plan.bookings[move.visit]
    if booking.patient is not none { changes.push(:shift(booking, move.was)) }
  }

  changes
}

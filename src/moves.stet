// Which bookings a revision moves. Each move is a phone call, so they're counted and kept few.
import ./template { Booking, Change, Reach, Template }

pub type MaxMoves = Int where it >= 0

// How far a revision may stray from its draft.
pub data Allowance { draft: Template, max_moves: MaxMoves? }

pub fn Allowance.is_limited(self) -> Bool { @max_moves is not none }

// Doubling steps are quicker, but could jump over the only times that a patient can come, or the
// best use of a scarce move.
pub fn Allowance.reach(self) -> Reach {
  if @draft.has_names() or @is_limited() { :every_slot } else { :doubling_steps }
}

// How many of the allowed moves the template uses up. With no limit, moves are free.
pub fn Allowance.spent(self, plan: Template) -> Int {
  if @is_limited() { count(@draft, plan) } else { 0 }
}

// Returns the template after a change and any trades that spare a call. It returns none if the
// change can't be made, or would leave too many bookings moved.
pub fn Allowance.apply(self, plan: Template, change: Change) -> Template? {
  after = without_needless_moves(@draft, try plan.changed(change))
  if @max_moves is some(most) and count(@draft, after) > most { return none }
  after
}

// Returns the changes that a round of the search looks at first.
pub fn Allowance.first_changes(self, plan: Template) -> List<Change> {
  plan.possible_changes(if @is_limited() { :every_slot } else { :doubling_steps })
}

// Returns a longer list, for when none of those helps.
pub fn Allowance.further_changes(self, plan: Template) -> List<Change> {
  if @max_moves is some(most) {
    has_room_for_a_swap = most - @spent(plan) >= 2
    return if has_room_for_a_swap { [] } else { exchanges(@draft, plan) }
  }

  if @draft.has_names() { plan.possible_changes(:every_slot) } else { [] }
}

// Returns each way to put one booking back at its draft time, and use its move for something else.
fn exchanges(draft: Template, plan: Template) -> List<Change> {
  var changes = List<Change>()
  for visit, was in plan.times_in(draft) {
    booking = plan.bookings[visit]
    if booking.start == was { continue }

    put_back = Change.shift(booking, was)
    restored = plan.changed(put_back) else panic("a booking can go back to its draft time")
    for change in take restored.possible_changes(:every_slot) {
      is_plain_shift =
        change is :shift(again, _) and again.start == was and again.is_same_visit(booking)
      if not is_plain_shift { changes.push(:both(copy put_back, change)) }
    }
  }

  changes
}

// How many bookings are away from their draft times. `plan` has to have the draft's visits.
pub fn count(draft: Template, plan: Template) -> Int {
  var moved = 0
  for at, booking in draft.bookings {
    // Only unnamed bookings can be alike, and as many of those as possible count as unmoved.
    alike_before = draft.bookings[..at].count(other => other == booking)
    if plan.bookings.count(other => other == booking) <= alike_before { moved += 1 }
  }

  moved
}

// Has visits of one type trade times, for as long as that moves fewer bookings. Only the names
// change places, so the days go just the same.
fn without_needless_moves(draft: Template, take plan: Template) -> Template {
  while after_a_helpful_trade(draft, plan) is some(traded) { plan = traded }
  plan
}

fn after_a_helpful_trade(draft: Template, plan: Template) -> Template? {
  if not plan.has_names() { return none }
  for trade in trades_back(draft, plan) {
    traded = plan.changed(trade) else continue
    if count(draft, traded) < count(draft, plan) { return traded }
  }

  none
}

// Returns each swap between visits of one type that would put the first back at its draft time.
fn trades_back(draft: Template, plan: Template) -> List<Change> {
  var trades = List<Change>()
  for booked in draft.bookings {
    for first in plan.bookings {
      if first.start == booked.start or not first.is_same_visit(booked) { continue }
      for second in plan.bookings {
        is_in_its_place = second.start == booked.start and second.visit_type == booked.visit_type
        if is_in_its_place and second.patient != first.patient { trades.push(:swap(first, second)) }
      }
    }
  }

  trades
}

// Which bookings a revision moves. Each move is a phone call, so they're counted and kept few.
// Wherever there's a draft and a plan, the plan has to have the draft's visits.
part proofs/moves

import ./clock { TimeOfDay }
import ./template { Booking, Change, Template, same_visits }

pub type MaxMoves = Int where it >= 0

// How far a revision may stray from its draft.
pub data Allowance { draft: Template, max_moves: MaxMoves? }

pub spec fn Allowance.has_room_for(self, plan: Template) -> Bool {
  if @max_moves is some(most) { missing_from(@draft, plan) <= most }
}

// Whether the template could be handed back as a revision, as far as its moves go.
pub spec fn Allowance.admits(self, plan: Template) -> Bool {
  same_visits(plan, @draft)
    and plan.hours == @draft.hours
    and @has_room_for(plan)
    and has_no_needless_move(@draft, plan)
}

// Returns the template after a change and any trades that spare a call. It returns none if the
// change can't be made, or would leave too many bookings moved.
pub fn Allowance.apply(self, plan: Template, change: Change) -> Template? {
  claim if result is some(after) {
    same_visits(after, plan)
      and after.hours == plan.hours
      and @has_room_for(after)
      and has_no_needless_move(@draft, after)
  }

  claim if plan.changed(change) is some(after) and @has_room_for(after) { result is not none }

  // With no names there's nothing to trade, so the change is made just as it is.
  claim if not plan.has_names() and result is some(after) { plan.changed(change) == after }

  after = without_needless_moves(@draft, try plan.changed(change))
  if @max_moves is some(most) and count(@draft, after) > most { return none }
  after
}

// Whether this is the visit that's `booked` in the draft, but at another time.
pub spec fn is_away_from(booking: Booking, booked: Booking) -> Bool {
  booking.is_same_visit(booked) and booking.start != booked.start
}

pub spec fn is_moved_patient(booking: Booking, booked: Booking) -> Bool {
  booked.patient is not none and is_away_from(booking, booked)
}

// How many of the draft's lines are left after crossing off one for each line of the plan that's
// the same.
pub spec fn missing_from(draft: Template, plan: Template) -> Int {
  uncrossed(draft.bookings, plan.bookings)
}

spec fn uncrossed(lines: [Booking], others: [Booking]) -> Int {
  claim result >= lines.count(line => not others.has(line))

  last = lines.last() else return 0
  is_left = lines.count(line => line == last) > others.count(line => line == last)
  uncrossed(lines[..lines.size - 1], others) + Int(is_left)
}

// Returns the positions of the lines that are left, after crossing off one for each of `others`
// that's the same. Only unnamed bookings can be alike, and the first of those are crossed off
// first.
fn left_over(lines: [Booking], others: [Booking]) -> List<Size> {
  claim result.size == uncrossed(lines, others)

  var positions = List<Size>()
  for at, line in lines {
    alike_before = lines[..at].count(other => other == line)
    if alike_before == 0 and others.has(line) { continue }  // Most lines need no full count.
    if others.count(other => other == line) <= alike_before { positions.push(at) }
  }

  positions
}

// How many bookings are away from their draft times.
pub fn count(draft: Template, plan: Template) -> Int {
  claim result == missing_from(draft, plan)

  left_over(draft.bookings, plan.bookings).size
}

// `visit` is a position in the plan's bookings, and `was` is another time, which it has in the
// draft.
pub data Move { visit: Size, was: TimeOfDay }

// Returns the bookings that are away from their draft times. Unnamed visits of one type are
// interchangeable, so as many as possible count as unmoved, and the rest are paired in order.
pub fn list(draft: Template, plan: Template) -> List<Move> {
  var vacated = left_over(draft.bookings, plan.bookings)
  left_over(plan.bookings, draft.bookings).map(visit => {
    at = vacated.find_where(line => draft.bookings[line].is_same_visit(plan.bookings[visit]))
      else panic("the draft has the same visits")
    Move { visit, was: draft.bookings[vacated.remove(at)].start }
  })
}

// Returns every way to see a booking as moved, in the draft's order. For a named patient, that's
// just their move in `list`. An unnamed visit could have come from any unnamed line of its type.
pub fn all_pairings(draft: Template, plan: Template) -> List<Move> {
  claim every move in result {
    plan.bookings.get(move.visit) is some(booking) and any booked in draft.bookings {
      is_away_from(booking, booked) and move.was == booked.start
    }
  }

  claim every booked in draft.bookings {
    every visit, booking in plan.bookings {
      if is_away_from(booking, booked) { result.has(Move { visit, was: booked.start }) }
    }
  }

  var pairings = List<Move>()
  for booked in draft.bookings {
    for visit, booking in plan.bookings {
      if booking.is_same_visit(booked) and booking.start != booked.start {
        pairings.push(Move { visit, was: booked.start })
      }
    }
  }

  pairings
}

// Whether these two visits are of one type, and each could come at the other's time.
spec fn can_trade(first: Booking, second: Booking) -> Bool {
  first.visit_type == second.visit_type
    and first.allows(second.start)
    and second.allows(first.start)
}

spec fn trade_is_no_help(draft: Template, plan: Template, first: Booking, second: Booking) -> Bool {
  every traded: Template {
    if template.is_swap(traded, plan, first, second) {
      missing_from(draft, traded) >= missing_from(draft, plan)
    }
  }
}

// Whether no two visits could trade times, and leave fewer bookings moved.
pub spec fn has_no_needless_move(draft: Template, plan: Template) -> Bool {
  every first in plan.bookings {
    every second in plan.bookings {
      if can_trade(first, second) { trade_is_no_help(draft, plan, first, second) }
    }
  }
}

// Has visits of one type trade times, for as long as that moves fewer bookings. Only the names
// change places, so the days go just the same.
fn without_needless_moves(draft: Template, take plan: Template) -> Template {
  claim same_visits(result, old plan) and result.hours == (old plan).hours
  claim has_no_needless_move(draft, result)
  claim missing_from(draft, result) <= missing_from(draft, old plan)
  claim if not (old plan).has_names() { result == old plan }

  while after_a_helpful_trade(draft, plan) is some(traded) { plan = traded }
  plan
}

fn after_a_helpful_trade(draft: Template, plan: Template) -> Template? {
  claim if not plan.has_names() { result is none }
  claim if result is some(traded) {
    same_visits(traded, plan)
      and traded.hours == plan.hours
      and missing_from(draft, traded) < missing_from(draft, plan)
  }

  claim if result is none {
    every first in plan.bookings {
      every second in plan.bookings {
        if can_trade(first, second) { trade_is_no_help(draft, plan, first, second) }
      }
    }
  } by {
    only_a_trade_back_helps(draft, plan, first, second)
  }

  trades = trades_back(draft, plan)
  for at, (first, second) in trades {
    invariant every (one, other) in trades[..at] {
      if can_trade(one, other) {
        trade_is_no_help(draft, plan, one, other) and trade_is_no_help(draft, plan, other, one)
      }
    }

    traded = plan.changed(:swap(copy first, copy second)) else continue
    if count(draft, traded) < count(draft, plan) { return traded }
    prove if can_trade(first, second) {
      trade_is_no_help(draft, plan, first, second) and trade_is_no_help(draft, plan, second, first)
    } by {
      one_try_settles_a_trade(draft, plan, traded, first, second)
    }
  }

  none
}

// Returns each two visits of one type whose trade would put the first back at its draft time.
fn trades_back(draft: Template, plan: Template) -> List<(Booking, Booking)> {
  claim if not plan.has_names() { result.is_empty() }
  claim every (first, second) in result {
    first != second and plan.bookings.has(first) and plan.bookings.has(second)
  }

  claim every booked in draft.bookings {
    every first in plan.bookings {
      every second in plan.bookings {
        if brings_back(booked, first, second) { result.has((first, second)) }
      }
    }
  }

  var trades = List<(Booking, Booking)>()
  if not plan.has_names() { return trades }
  pairings = all_pairings(draft, plan)
  for at, move in pairings {
    invariant every done in pairings[..at] {
      every other in plan.bookings {
        if plan.bookings.get(done.visit) is some(moved)
            and brings_back(Booking { ..moved, start: done.was }, moved, other) {
          trades.has((moved, other))
        }
      }
    }

    first = plan.bookings[move.visit]
    for second in plan.bookings {
      is_in_its_place = second.start == move.was and second.visit_type == first.visit_type
      if is_in_its_place and second.patient != first.patient { trades.push((first, second)) }
    }
  }

  trades
}

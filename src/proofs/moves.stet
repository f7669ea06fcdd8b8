// The lemmas behind the claims in moves.stet.
part of moves

pub proof fn nothing_is_missing_from_itself(draft: Template) {
  claim missing_from(draft, draft) == 0 and has_no_needless_move(draft, draft)
  prove every size in 0..=draft.bookings.size {
    uncrossed(draft.bookings[..size], draft.bookings) == 0
  }
}

proof fn fewer_cross_off_fewer(lines: [Booking], fewer: [Booking], more: [Booking]) {
  require every booking in lines {
    fewer.count(line => line == booking) <= more.count(line => line == booking)
  }

  claim uncrossed(lines, fewer) >= uncrossed(lines, more)

  if lines.size > 0 { fewer_cross_off_fewer(lines[..lines.size - 1], fewer, more) }
}

spec fn brings_back(booked: Booking, first: Booking, second: Booking) -> Bool {
  first.start != second.start
    and first.patient != second.patient
    and first.visit_type == second.visit_type
    and booked == Booking { ..first, start: second.start }
}

proof fn only_a_trade_back_helps(draft: Template, plan: Template, first: Booking, second: Booking) {
  spec brings_nobody_back = every booked in draft.bookings {
    not brings_back(booked, first, second) and not brings_back(booked, second, first)
  }

  claim if can_trade(first, second) and brings_nobody_back {
    trade_is_no_help(draft, plan, first, second)
  }
}

proof fn one_try_settles_a_trade(
  draft: Template,
  plan: Template,
  tried: Template,
  first: Booking,
  second: Booking,
) {
  require template.is_swap(tried, plan, first, second),
    missing_from(draft, tried) >= missing_from(draft, plan)
  claim trade_is_no_help(draft, plan, first, second)
    and trade_is_no_help(draft, plan, second, first)

  prove every traded: Template {
    if template.is_swap(traded, plan, first, second)
        or template.is_swap(traded, plan, second, first) {
      missing_from(draft, traded) >= missing_from(draft, tried)
    }
  } by {
    fewer_cross_off_fewer(draft.bookings, traded.bookings, tried.bookings)
  }
}

// A shift changes the times that its type of visit has, and a trade doesn't, so none can undo it.
pub proof fn a_shift_is_one_move(
  draft: Template,
  shifted: Template,
  booked: Booking,
  to: TimeOfDay,
) {
  require template.is_shift(shifted, draft, booked, to), draft.bookings.has(booked)
  claim missing_from(draft, shifted) <= 1 and has_no_needless_move(draft, shifted)

  prove every size in 0..=draft.bookings.size {
    uncrossed(draft.bookings[..size], shifted.bookings) == max(
      draft.bookings[..size].count(line => line == booked)
        - shifted.bookings.count(line => line == booked),
      0,
    )
  }

  prove missing_from(draft, shifted) == Int(to != booked.start)
  prove every first in shifted.bookings {
    every second in shifted.bookings {
      every traded: Template {
        if to != booked.start
            and can_trade(first, second)
            and template.is_swap(traded, shifted, first, second) {
          missing_from(draft, traded) >= 1
        }
      }
    }
  } by {
    a_shortfall_is_left(draft.bookings, traded.bookings, booked)
    a_shortfall_is_left(draft.bookings, traded.bookings, first)
    a_shortfall_is_left(draft.bookings, traded.bookings, second)
  }
}

proof fn a_shortfall_is_left(lines: [Booking], others: [Booking], booking: Booking) {
  claim uncrossed(lines, others)
    >= lines.count(line => line == booking) - others.count(line => line == booking)

  if lines.size > 0 {
    a_shortfall_is_left(lines[..lines.size - 1], others, booking)
  }
}

pub spec fn is_put_back(draft: Template, change: Change) -> Bool {
  change is :shift(booking, to)
    and any booked in draft.bookings { is_moved_patient(booking, booked) and to == booked.start }
}

pub proof fn going_back_needs_no_room(draft: Template, plan: Template, change: Change) {
  require is_put_back(draft, change)
  claim if change is :shift(booking, to) {
    draft.hours.is_slot(to) and booking.allows(to) and every restored: Template {
      if template.is_shift(restored, plan, booking, to) {
        missing_from(draft, restored) <= missing_from(draft, plan)
      }
    }
  }

  :shift(booking, to) = change else return
  prove every booked in draft.bookings {
    if is_moved_patient(booking, booked) { not draft.bookings.has(booking) }
  } by {
    both_lines_count(draft.bookings, booking, booked, booking.patient?.plain_name else "")
  }

  prove every restored: Template {
    if template.is_shift(restored, plan, booking, to) {
      missing_from(draft, restored) <= missing_from(draft, plan)
    }
  } by {
    // The line that they leave isn't in the draft, so it crossed nothing off.
    fewer_cross_off_fewer(draft.bookings, plan.bookings, restored.bookings)
  }
}

proof fn both_lines_count(lines: [Booking], first: Booking, second: Booking, name: Text) {
  claim if first != second and first.is_for(name) and second.is_for(name) {
    Int(lines.has(first)) + Int(lines.has(second)) <= lines.count(line => line.is_for(name))
  }

  if lines.size > 0 {
    both_lines_count(lines[..lines.size - 1], first, second, name)
  }
}

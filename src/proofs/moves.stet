// The lemmas behind the claims in moves.stet.
part of moves

pub proof fn nothing_is_missing_from_itself(draft: Template) {
  claim missing_from(draft, draft) == 0 and has_no_needless_move(draft, draft)
  prove every size in 0..=draft.bookings.size {
    uncrossed(draft.bookings[..size], draft.bookings) == 0
  }
}

proof fn fewer_cross_off_fewer(lines: [Booking], fewer: [Booking], more: [Booking]) {
  require every booking in lines {
    fewer.count(line => line == booking) <= more.count(line => line == booking)
  }

  claim uncrossed(lines, fewer) >= uncrossed(lines, more)

  if lines.size > 0 { fewer_cross_off_fewer(lines[..lines.size - 1], fewer, more) }
}

spec fn brings_back(booked: Booking, first: Booking, second: Booking) -> Bool {
  first.start != second.start
    and first.patient != second.patient
    and first.visit_type == second.visit_type
    and booked == Booking { ..first, start: second.start }
}

proof fn only_a_trade_back_helps(draft: Template, plan: Template, first: Booking, second: Booking) {
  spec brings_nobody_back = every booked in draft.bookings {
    not brings_back(booked, first, second) and not brings_back(booked, second, first)
  }

  claim if can_trade(first, second) and brings_nobody_back {
    trade_is_no_help(draft, plan, first, second)
  }
}

proof fn one_try_settles_a_trade(
  draft: Template,
  plan: Template,
  tried: Template,
  first: Booking,
  second: Booking,
) {
  require template.is_swap(tried, plan, first, second),
    missing_from(draft, tried) >= missing_from(draft, plan)
  claim trade_is_no_help(draft, plan, first, second)
    and trade_is_no_help(draft, plan, second, first)

  prove every traded: Template {
    if template.is_swap(traded, plan, first, second)
        or template.is_swap(traded, plan, second, first) {
      missing_from(draft, traded) >= missing_from(draft, tried)
    }
  } by {
    fewer_cross_off_fewer(draft.bookings, traded.bookings, tried.bookings)
  }
}

// The terms that the promises of `revise` are written in. None of them is used by the code, which
// has its own tests and constants, so that one slip can't change both.
part of search

// Whether a lunch limit that was kept before is still kept, with a score that's no higher.
spec fn is_no_worse(clinic: Office, before: [Outcome], after: [Outcome]) -> Bool {
  if score.keeps_lunch(clinic.lunch_limit, before) {
    score.keeps_lunch(clinic.lunch_limit, after)
      and score.cost(clinic, after) <= score.cost(clinic, before)
  }
}

// Whether a change keeps the lunch limit, and saves at least a tenth of a minute a day.
spec fn is_clear_gain(clinic: Office, before: [Outcome], after: [Outcome]) -> Bool {
  saving = score.cost(clinic, before) - score.cost(clinic, after)
  score.keeps_lunch(clinic.lunch_limit, after) and saving > 0 and saving * 10 >= before.size
}

// Whether a change keeps the lunch limit, and adds nothing to the score or to patients' total time
// in lunch and after closing.
spec fn is_free(clinic: Office, before: [Outcome], after: [Outcome]) -> Bool {
  score.keeps_lunch(clinic.lunch_limit, after)
    and score.cost(clinic, after) <= score.cost(clinic, before)
    and after.sum(outcome => outcome.stayed_into_lunch + outcome.stayed_after_closing)
      <= before.sum(outcome => outcome.stayed_into_lunch + outcome.stayed_after_closing)
}

spec fn is_plain(allowance: Allowance) -> Bool {
  not allowance.draft.has_names() and allowance.max_moves is none
}

// Which shifts the search has to have tried before it stops.
spec fn promised_reach(allowance: Allowance) -> Reach {
  if is_plain(allowance) { :doubling_steps } else { :every_slot }
}

// Whether none of these changes to the plan is both allowed and a clear gain. With no names and no
// limit, that's said of the changed template itself, whatever `apply` does.
spec fn no_clear_gain_is_left(
  clinic: Office,
  days: [Luck],
  allowance: Allowance,
  plan: Template,
  changes: [Change],
) -> Bool {
  every change in changes {
    changed = if is_plain(allowance) { plan.changed(change) } else { allowance.apply(plan, change) }
    if changed is some(candidate)
        and score.outcomes(clinic, plan, days) returns before
        and score.outcomes(clinic, candidate, days) returns after {
      not is_clear_gain(clinic, before, after)
    }
  }
}

// Whether each named patient who's moved is allowed back to their draft time, but only at a cost.
spec fn nobody_could_go_back(
  clinic: Office,
  days: [Luck],
  allowance: Allowance,
  plan: Template,
) -> Bool {
  every booked in allowance.draft.bookings {
    every booking in plan.bookings {
      if moves.is_moved_patient(booking, booked) {
        is_allowed_at_a_cost(clinic, days, allowance, plan, :shift(booking, booked.start))
      }
    }
  }
}

spec fn is_allowed_at_a_cost(
  clinic: Office,
  days: [Luck],
  allowance: Allowance,
  plan: Template,
  change: Change,
) -> Bool {
  allowance.apply(plan, change) is some(changed)
    and not is_free(
      clinic,
      score.outcomes(clinic, plan, days),
      score.outcomes(clinic, changed, days),
    )
}

// Whether the days go as `holds` asks, whichever one of the draft's bookings is shifted, to
// whichever other slot its line allows.
spec fn after_every_shift(
  clinic: Office,
  days: [Luck],
  draft: Template,
  holds: fn([Outcome]) -> Bool,
) -> Bool {
  every booked in draft.bookings {
    every to: TimeOfDay {
      if to != booked.start
          and draft.changed(:shift(booked, to)) is some(shifted)
          and score.outcomes(clinic, shifted, days) returns after {
        holds(after)
      }
    }
  }
}

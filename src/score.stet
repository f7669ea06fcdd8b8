// How a template is judged: by its waiting, its late finishes and the lunch limit.
import parallel
import ./day { Day, Stay }
import ./luck { Luck }
import ./office { LunchLimit, Office }
import ./template { Template }

// One day's totals, in minutes.
pub data Outcome {
  waiting: Int = 0,
  lunch_overrun: Int = 0,
  overtime: Int = 0,

  // These add up every patient who stays late, where the two above only see the last to leave.
  stayed_into_lunch: Int = 0,
  stayed_after_closing: Int = 0,
}

// Whether `overrun` is how long after `time` the last of these patients left, or 0 if all had gone.
pub spec fn is_overrun(overrun: Int, time: Int, stays: [Stay]) -> Bool {
  overrun >= 0
    and (every stay in stays { stay.left <= time + overrun })
    and (overrun == 0 or any stay in stays { stay.left == time + overrun })
}

// The stays of the patients who were booked before lunch, whenever they came. The code has its own
// test for that, so that one slip can't change both.
pub spec fn morning_stays(plan: Template, record: Day) -> [Stay] {
  record.stays.filter(stay => {
    plan.bookings.get(stay.visit) is some(booking) and booking.start < plan.hours.lunch_starts
  })
}

// Whether these are exactly the day's waiting and late finishes.
pub spec fn is_outcome_of(outcome: Outcome, plan: Template, record: Day) -> Bool {
  outcome.waiting == record.waits.sum(wait => wait.until - wait.from)
    and is_overrun(outcome.lunch_overrun, plan.hours.lunch_starts, morning_stays(plan, record))
    and is_overrun(outcome.overtime, plan.hours.closes, record.stays)
    and outcome.stayed_into_lunch
      == morning_stays(plan, record).sum(stay => max(stay.left - plan.hours.lunch_starts, 0))
    and outcome.stayed_after_closing
      == record.stays.sum(stay => max(stay.left - plan.hours.closes, 0))
}

pub fn Outcome.of(plan: Template, record: Day) -> Outcome {
  claim is_outcome_of(result, plan, record)

  var outcome = Outcome { waiting: record.waits.sum(wait => wait.until - wait.from) }
  for stay in record.stays {
    into_lunch = if is_morning(plan, stay) {
      max(stay.left - plan.hours.lunch_starts, 0)
    } else {
      0
    }

    outcome.lunch_overrun = max(outcome.lunch_overrun, into_lunch)
    outcome.stayed_into_lunch += into_lunch

    after_closing = max(stay.left - plan.hours.closes, 0)
    outcome.overtime = max(outcome.overtime, after_closing)
    outcome.stayed_after_closing += after_closing
  }

  outcome
}

fn is_morning(plan: Template, stay: Stay) -> Bool {
  plan.bookings[stay.visit].start < plan.hours.lunch_starts
}

// Replays the template on each of the days.
pub fn outcomes(clinic: Office, plan: Template, days: [Luck]) -> List<Outcome> {
  // Each day is counted once, by its own replay of this template.
  claim result.size == days.size
  claim every at, luck in days {
    if day.replay(clinic, plan, luck) returns record { is_outcome_of(result[at], plan, record) }
  }

  parallel.map(days, luck => Outcome.of(plan, day.replay(clinic, plan, luck)))
}

// Returns the template's outcomes if it keeps the lunch limit. It gives up as soon as too many days
// have run over, so it's quickest if `order` begins with the positions of the likeliest.
pub fn outcomes_within_limit(
  clinic: Office,
  plan: Template,
  days: [Luck],
  order: [Int],
) -> List<Outcome>? {
  proved require is_permutation(order, range_list(0, days.size))
  claim if outcomes(clinic, plan, days) returns all {
    if keeps_lunch(clinic.lunch_limit, all) { result == all } else { result is none }
  }

  limit = clinic.lunch_limit
  var found = List.filled(days.size, Outcome {}), days_over = 0
  for done, at in order {
    invariant found.size == days.size and every seen in order[..done] {
      found[seen] == Outcome.of(plan, day.replay(clinic, plan, days[seen]))
    }

    invariant every unseen in order[done..] { found[unseen] == Outcome {} }
    invariant days_over == found.count(outcome => outcome.lunch_overrun > limit.minutes)
    invariant days_over * 100 <= (100 - limit.share) * days.size

    found[at] = Outcome.of(plan, day.replay(clinic, plan, days[at]))
    if found[at].lunch_overrun > limit.minutes { days_over += 1 }
    if days_over * 100 > (100 - limit.share) * days.size {
      prove if outcomes(clinic, plan, days) returns all { not keeps_lunch(limit, all) } by {
        if outcomes(clinic, plan, days) returns all { more_days_run_over(limit, found, all) }
      }

      return none
    }
  }

  prove if outcomes(clinic, plan, days) returns all {
    every at in 0..days.size { found[at] == all[at] }
  }

  found
}

proof fn more_days_run_over(limit: LunchLimit, so_far: [Outcome], all: [Outcome]) {
  require so_far.size == all.size,
    every at, outcome in so_far { outcome == all[at] or outcome == Outcome {} }
  claim so_far.count(outcome => outcome.lunch_overrun > limit.minutes)
    <= all.count(outcome => outcome.lunch_overrun > limit.minutes)

  if all.size > 0 {
    more_days_run_over(limit, so_far[..all.size - 1], all[..all.size - 1])
  }
}

pub fn days_within(limit: LunchLimit, days: [Outcome]) -> Int {
  days.count(outcome => outcome.lunch_overrun <= limit.minutes)
}

pub fn keeps_lunch(limit: LunchLimit, days: [Outcome]) -> Bool {
  // No more days run over than the manager allows, however the share would round.
  claim result
    == (days.count(outcome => outcome.lunch_overrun > limit.minutes) * 100
      <= (100 - limit.share) * days.size)

  days_within(limit, days) * 100 >= limit.share * days.size
}

// The total that the search tries to lower. Running into lunch is a late finish too.
pub fn cost(clinic: Office, days: [Outcome]) -> Int {
  // Every minute of waiting counts once, and every minute of a late finish by the office's weight.
  claim result
    == days.sum(outcome => outcome.waiting)
      + clinic.overtime_weight * days.sum(outcome => outcome.lunch_overrun)
      + clinic.overtime_weight * days.sum(outcome => outcome.overtime)

  days.sum(outcome => {
    outcome.waiting + clinic.overtime_weight * (outcome.lunch_overrun + outcome.overtime)
  })
}

// Patients' total time in lunch.
pub fn stayed_into_lunch(days: [Outcome]) -> Int { days.sum(outcome => outcome.stayed_into_lunch) }

// Patients' total time in lunch and after closing.
pub fn stayed_late(days: [Outcome]) -> Int {
  days.sum(outcome => outcome.stayed_into_lunch + outcome.stayed_after_closing)
}

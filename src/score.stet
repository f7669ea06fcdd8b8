// How a template is judged: by its waiting, its late finishes and the lunch limit.
import parallel
import ./day { Day, Stay }
import ./luck { Luck }
import ./office { LunchLimit, Office }
import ./template { Template }

// One day's totals, in minutes.
pub data Outcome {
  waiting: Int = 0,
  lunch_overrun: Int = 0,
  overtime: Int = 0,

  // These add up every patient who stays late, where the two above only see the last to leave.
  stayed_into_lunch: Int = 0,
  stayed_after_closing: Int = 0,
}

pub fn Outcome.of(plan: Template, record: Day) -> Outcome {
  // No morning patient is there for longer into lunch than the overrun says.
  claim every stay in record.stays {
    if is_morning(plan, stay) { stay.left <= plan.hours.lunch_starts + result.lunch_overrun }
  }

  claim every stay in record.stays { stay.left <= plan.hours.closes + result.overtime }

  var outcome = Outcome { waiting: record.waits.sum(wait => wait.until - wait.from) }
  for stay in record.stays {
    into_lunch = if is_morning(plan, stay) {
      max(stay.left - plan.hours.lunch_starts, 0)
    } else {
      0
    }

    outcome.lunch_overrun = max(outcome.lunch_overrun, into_lunch)
    outcome.stayed_into_lunch += into_lunch

    after_closing = max(stay.left - plan.hours.closes, 0)
    outcome.overtime = max(outcome.overtime, after_closing)
    outcome.stayed_after_closing += after_closing
  }

  outcome
}

fn is_morning(plan: Template, stay: Stay) -> Bool {
  plan.bookings[stay.visit].start < plan.hours.lunch_starts
}

// Replays the template on each of the days.
pub fn outcomes(clinic: Office, plan: Template, days: [Luck]) -> List<Outcome> {
  parallel.map(days, luck => Outcome.of(plan, day.replay(clinic, plan, luck)))
}

pub fn days_within(limit: LunchLimit, days: [Outcome]) -> Int {
  days.count(outcome => outcome.lunch_overrun <= limit.minutes)
}

pub fn keeps_lunch(limit: LunchLimit, days: [Outcome]) -> Bool {
  // No more days run over than the manager allows, however the share would round.
  claim result
    == (days.count(outcome => outcome.lunch_overrun > limit.minutes) * 100
      <= (100 - limit.share) * days.size)

  days_within(limit, days) * 100 >= limit.share * days.size
}

// The total that the search tries to lower. Running into lunch is a late finish too.
pub fn cost(clinic: Office, days: [Outcome]) -> Int {
  days.sum(outcome => {
    outcome.waiting + clinic.overtime_weight * (outcome.lunch_overrun + outcome.overtime)
  })
}

// How a template is judged: by its waiting, its late finishes and the lunch limit.
import parallel
import ./day { Day, Stay }
import ./luck { Luck }
import ./office { LunchLimit, Office }
import ./template { Template }

// One day's totals, in minutes.
pub data Outcome { waiting: Int, lunch_overrun: Int, overtime: Int }

pub fn Outcome.of(plan: Template, record: Day) -> Outcome {
  // No morning patient is there for longer into lunch than the overrun says.
  claim every stay in record.stays {
    if is_morning(plan, stay) { stay.left <= plan.hours.lunch_starts + result.lunch_overrun }
  }

  claim every stay in record.stays { stay.left <= plan.hours.closes + result.overtime }

  var lunch_overrun = 0, overtime = 0
  for stay in record.stays {
    if is_morning(plan, stay) {
      lunch_overrun = max(lunch_overrun, stay.left - plan.hours.lunch_starts)
    }

    overtime = max(overtime, stay.left - plan.hours.closes)
  }

  Outcome { waiting: record.waits.sum(wait => wait.until - wait.from), lunch_overrun, overtime }
}

fn is_morning(plan: Template, stay: Stay) -> Bool {
  plan.bookings[stay.visit].start < plan.hours.lunch_starts
}

// Replays the template on each of the days.
pub fn outcomes(clinic: Office, plan: Template, days: [Luck]) -> List<Outcome> {
  parallel.map(days, luck => Outcome.of(plan, day.replay(clinic, plan, luck)))
}

pub fn days_within(limit: LunchLimit, days: [Outcome]) -> Int {
  days.count(outcome => outcome.lunch_overrun <= limit.minutes)
}

pub fn keeps_lunch(limit: LunchLimit, days: [Outcome]) -> Bool {
  // No more days run over than the manager allows, however the share would round.
  claim result
    == (days.count(outcome => outcome.lunch_overrun > limit.minutes) * 100
      <= (100 - limit.share) * days.size)

  days_within(limit, days) * 100 >= limit.share * days.size
}

// The total that the search tries to lower. Running into lunch is a late finish too.
pub fn cost(clinic: Office, days: [Outcome]) -> Int {
  days.sum(outcome => {
    outcome.waiting + clinic.overtime_weight * (outcome.lunch_overrun + outcome.overtime)
  })
}

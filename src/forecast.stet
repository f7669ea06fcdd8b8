// What to expect of a template, totaled over many rehearsed days.
import ./day { Cause, Day }
import ./luck { Luck }
import ./office { Office }
import ./score { Outcome }
import ./template { Template }

// A patient who waits longer than this in all, in the lobby and in the chair, has had a long wait.
pub const long_wait_minutes = 15

// The waiting of some patients.
pub data Waiting {
  patients: Int = 0,
  long_waits: Int = 0,
  minutes_by_cause: Map<Cause, Int> = Map(),
}

pub fn Waiting.minutes(self) -> Int { @minutes_by_cause.values().sum() }

pub fn Waiting.minutes_for(self, cause: Cause) -> Int { @minutes_by_cause.get(cause) else 0 }

// Returns none if nobody waited.
pub fn Waiting.main_cause(self) -> Cause? {
  @minutes_by_cause.entry_list().max_by(entry => entry.value)?.key
}

pub data Forecast {
  outcomes: List<Outcome>,  // one for each day
  everyone: Waiting,
  by_booking: List<Waiting>,
}

pub fn rehearse(clinic: Office, plan: Template, days: [Luck]) -> Forecast {
  var forecast = Forecast {
    outcomes: [],
    everyone: Waiting {},
    by_booking: List.filled(plan.bookings.size, Waiting {}),
  }

  for luck in days { forecast.add_day(plan, day.replay(clinic, plan, luck)) }

  forecast
}

fn Forecast.add_day(edit self, plan: Template, record: Day) {
  @outcomes.push(Outcome.of(plan, record))

  var waited = List.filled(plan.bookings.size, 0)
  for wait in record.waits {
    minutes = wait.until - wait.from
    waited[wait.visit] += minutes
    @everyone.add_wait(wait.cause, minutes)
    @by_booking[wait.visit].add_wait(wait.cause, minutes)
  }

  for stay in record.stays {
    @everyone.add_patient(waited[stay.visit])
    @by_booking[stay.visit].add_patient(waited[stay.visit])
  }
}

fn Waiting.add_wait(edit self, cause: Cause, minutes: Int) {
  @minutes_by_cause.get_or_insert(cause, 0) += minutes
}

fn Waiting.add_patient(edit self, minutes_waited: Int) {
  @patients += 1
  if minutes_waited > long_wait_minutes { @long_waits += 1 }
}

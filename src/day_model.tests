// Checks the replay on invented offices, against a slow model and against the rules themselves.
import ./day { Cause, Day, Treatment }
import ./luck { Luck, PatientLuck }
import ./office { Office, SetKind, VisitType }
import ./pool { Pool }
import ./samples
import ./template { Template }

// The model goes minute by minute. It has no pools and no events, and works out what's free by
// looking at what every patient has done so far.
type ModelPatient {
  visit_type: VisitType,
  luck: PatientLuck,
  arrival: Int,
  seated_at: Int? = none,
  chair: Int = 0,
  steps: List<ModelStep> = [],      // those that have begun
  waited: List<(Int, Cause)> = [],  // each minute of waiting
}

// The staff are called at `called`, and work from `from`.
data ModelStep { called: Int, from: Int, until: Int }

// Whether the patient has sat down, and it's not yet `extra` minutes after the end of this step.
fn ModelPatient.holds_through(self, step: Int, extra: Int, now: Int) -> Bool {
  @seated_at is not none and (step >= @steps.size or now < @steps[step].until + extra)
}

// Whether the patient has a set for this step, or it's being sterilized, or no round has come
// since.
fn ModelPatient.has_set_out(self, step: Int, kind: SetKind, opens: Int, now: Int) -> Bool {
  if @holds_through(step, kind.sterilizing, now) { return true }
  if @seated_at is none { return false }
  interval = kind.restock else return false
  ended = @steps[step].until
  for round in opens..=now by interval {
    if round > ended and round >= ended + kind.sterilizing { return false }
  }

  true
}

fn ModelPatient.step_at(self, now: Int) -> Int? {
  @steps.find_where(step => step.called <= now < step.until)
}

fn free_chair(clinic: Office, patients: [ModelPatient], now: Int) -> Int? {
  for chair in 0..clinic.chairs {
    is_taken = patients.any(other => {
      other.chair == chair
        and other.holds_through(other.visit_type.steps.size - 1, clinic.turnover, now)
    })

    if not is_taken { return chair }
  }

  none
}

fn obstacle(clinic: Office, patients: [ModelPatient], patient: ModelPatient, now: Int) -> Cause? {
  if patient.seated_at is none {
    if free_chair(clinic, patients, now) is none { return :chair }
    for wanted in patient.visit_type.tray {
      kind = clinic.set_kinds[wanted.kind]
      out = patients.count(other => other.visit_type.tray.any(set => {
        set.kind == wanted.kind and other.has_set_out(set.last_step, kind, clinic.hours.opens, now)
      }))

      if out == kind.count { return :set(wanted.kind) }
    }

    return none
  }

  busy =
    patients.filter_map(other => other.step_at(now).map(at => other.visit_type.steps[at].staff))
  staff = patient.visit_type.steps[patient.steps.size].staff
  if staff is :dentist | :both and busy.any(each => each is :dentist | :both) { return :dentist }
  hygienists_busy = busy.count(each => each is :hygienist | :both)
  if staff is :hygienist | :both and hygienists_busy == clinic.hygienists { return :hygienist }
  none
}

fn ModelPatient.is_idle(self, now: Int) -> Bool {
  @luck.comes and @arrival <= now and @steps.size < @visit_type.steps.size and @step_at(now) is none
}

fn model(clinic: Office, plan: Template, drawn: Luck) -> List<ModelPatient> {
  var patients = List<ModelPatient>()
  for visit, booking in plan.bookings {
    nth = plan.bookings[..visit].count(other => other.visit_type == booking.visit_type)
    own = drawn.by_type[booking.visit_type][nth]
    visit_type = clinic.visit_types[booking.visit_type]
    patients.push(ModelPatient { visit_type, luck: own, arrival: booking.start + own.lateness })
  }

  var now = 0, dentist_chair = -1
  while patients.any(each => each.luck.comes and each.steps.size < each.visit_type.steps.size) {
    for at in 0..patients.size {
      while patients[at].is_idle(now) and obstacle(clinic, patients, patients[at], now) is none {
        chair = free_chair(clinic, patients, now)
        edit patient = patients[at]
        if patient.seated_at is none {
          patient.seated_at = now
          patient.chair = chair else panic("nothing was in the way")
          continue
        }

        var from = now
        if patient.visit_type.steps[patient.steps.size].staff is :dentist | :both {
          if dentist_chair != patient.chair { from += clinic.walk }
          dentist_chair = patient.chair
        }

        for minute in now..from { patient.waited.push((minute, :dentist_walking)) }
        until = from + patient.luck.lengths[patient.steps.size]
        patient.steps.push(ModelStep { called: now, from, until })
      }
    }

    for at in 0..patients.size {
      if patients[at].is_idle(now)
          and obstacle(clinic, patients, patients[at], now) is some(cause) {
        patients[at].waited.push((now, cause))
      }
    }

    now += 1
  }

  patients
}

fn minutes_waited(record: Day, visit: Size) -> List<(Int, Cause)> {
  own = record.waits.filter(wait => wait.visit == visit)
  own.flat_map(wait => List.filled_by(wait.until - wait.from, i => (wait.from + i, wait.cause)))
}

test "the replay agrees with the model about every step and every minute of waiting" (seed: u32) {
  (clinic, plan) = samples.invented(seed)
  drawn = luck.draw(clinic, plan, seed, 1)
  record = day.replay(clinic, plan, drawn)
  for visit, patient in model(clinic, plan, drawn) {
    steps = record.treatments.filter(step => step.visit == visit)
    expect steps.map(step => (step.from, step.until))
      == patient.steps.map(step => (step.from, step.until))
    expect minutes_waited(record, visit) == patient.waited
    expect record.stays.filter(stay => stay.visit == visit).map(stay => (stay.arrived, stay.left))
      == patient.steps.last_items(1).map(last => (patient.arrival, last.until))
  }
}

fn is_covered(lender: Pool, step: Treatment) -> Bool {
  lender.loans.any(loan => {
    loan.visit == step.visit and loan.from <= step.from and step.until <= loan.until
  })
}

// The pools are proved never to double-book a loan. This shows that no work is done without one.
test "every step is done with its own chair, staff and sterile sets" (seed: u32) {
  (clinic, plan) = samples.invented(seed)
  record = day.replay(clinic, plan, luck.draw(clinic, plan, seed, 1))
  expect record.dentist.units.size == 1 and record.hygienists.units.size == clinic.hygienists
  expect record.chairs.units.size == clinic.chairs and record.chairs.cleaning == clinic.turnover
  for at, kind in clinic.set_kinds {
    expect record.sets[at].units.size == kind.count and record.sets[at].cleaning == kind.sterilizing
  }

  for step in record.treatments {
    visit_type = clinic.visit_types[plan.bookings[step.visit].visit_type]
    staff = visit_type.steps[step.step].staff
    expect is_covered(record.chairs, step)
    if staff is :dentist | :both { expect is_covered(record.dentist, step) }
    if staff is :hygienist | :both { expect is_covered(record.hygienists, step) }
    for set in visit_type.tray {
      if step.step <= set.last_step { expect is_covered(record.sets[set.kind], step) }
    }
  }
}

test "each minute of a stay is spent in one step or in one wait" (seed: u32) {
  (clinic, plan) = samples.invented(seed)
  record = day.replay(clinic, plan, luck.draw(clinic, plan, seed, 1))
  for stay in record.stays {
    steps = record.treatments.filter(step => step.visit == stay.visit)
    waits = record.waits.filter(wait => wait.visit == stay.visit)
    expect steps.size == clinic.visit_types[plan.bookings[stay.visit].visit_type].steps.size
    for minute in stay.arrived..stay.left {
      in_steps = steps.count(step => step.from <= minute < step.until)
      expect in_steps + waits.count(wait => wait.from <= minute < wait.until) == 1
    }
  }
}

// What holds partway through a day's replay, which is how its claims are proved.
part of day

spec data Roster { clinic: Office, plan: Template, luck: Luck }

spec fn Roster.get(self, visit: Size) -> Appointment? { appointment(@clinic, @plan, @luck, visit) }

spec fn Patient.appointment(self) -> Appointment {
  Appointment { visit_type: @visit_type, arrival: @arrival, lengths: @luck.lengths }
}

spec fn Patient.is_in(self, roster: Roster) -> Bool { roster.get(@visit) == @appointment() }

spec fn Patient.is_new(self) -> Bool { @stage is :in_lobby and @step == 0 and @waiting is none }

// Whether the history has all that has happened to a patient who has arrived.
spec fn Patient.agrees_with(self, history: History, now: Int) -> Bool {
  if @stage is :gone { return history.is_whole(@appointment()) and @waiting is none }
  if not history.stays.is_empty() { return false }
  if @stage is :treated(until) {
    return @waiting is none
      and @step < @visit_type.steps.size
      and history.has_steps(@step + 1, @luck.lengths)
      and history.treatments[@step].until == until
      and history.fills(@arrival, until)
      and @arrival <= now <= until
  }

  idle_since = if @waiting is some((_, since)) { since } else { now }
  history.has_steps(@step, @luck.lengths)
    and (@stage is :seated or @step == 0)
    and (@step == 0 or history.treatments[@step - 1].until <= now)
    and history.fills(@arrival, idle_since)
    and @arrival <= idle_since <= now
}

spec fn Replay.is_on_track(self, patient: Patient) -> Bool {
  patient.agrees_with(@day.history(patient.visit), @now)
}

// Whether one patient has moved on, with no change for anyone else.
spec fn Replay.has_advanced(self, patient: Patient, before: Replay, was: Patient) -> Bool {
  @now == before.now
    and patient.visit == was.visit
    and patient.appointment() == was.appointment()
    and @is_on_track(patient)
    and every other: Size {
      other == patient.visit or @day.history(other) == before.day.history(other)
    }
}

// Whether the clock can go on to `time`, or to any time if that's none, and miss nothing.
spec fn Patient.can_rest_until(self, time: Int?) -> Bool {
  match @stage {
    :treated(until) => time is some(next) and next <= until
    :in_lobby | :seated => @waiting is not none
    :gone => true
  }
}

spec fn has_visit(patients: [Patient], visit: Size) -> Bool {
  any patient in patients { patient.visit == visit }
}

spec fn are_distinct(patients: [Patient]) -> Bool {
  every first, one in patients {
    every second, other in patients { first == second or one.visit != other.visit }
  }
}

// Whether these are patients who are yet to come, with the first to arrive at the end.
spec fn are_expected(roster: Roster, patients: [Patient]) -> Bool {
  are_distinct(patients)
    and (every patient in patients { patient.is_in(roster) and patient.is_new() })
    and every later, patient in patients {
      every earlier in later..patients.size { patients[earlier].arrival <= patient.arrival }
    }
}

// Whether everyone who comes is yet to arrive, is on their way through, or has been seen in full.
spec fn is_sound(
  roster: Roster,
  day: Day,
  now: Int,
  expected: [Patient],
  present: [Patient],
) -> Bool {
  are_expected(roster, expected)
    and (every patient in expected {
      now <= patient.arrival
        and day.history(patient.visit).is_blank()
        and not has_visit(present, patient.visit)
    })
    and are_distinct(present)
    and (every patient in present {
      patient.is_in(roster) and patient.agrees_with(day.history(patient.visit), now)
    })
    and every visit: Size {
      has_visit(expected, visit)
        or has_visit(present, visit)
        or day.history(visit).is_whole(roster.get(visit))
    }
}

proof fn after_arrival(
  roster: Roster,
  day: Day,
  now: Int,
  expected: [Patient],
  present: [Patient],
  at: Int,
) {
  require is_sound(roster, day, now, expected, present), 0 <= at <= present.size
  require expected.last()?.arrival == now

  spec last = expected.size - 1
  claim is_sound(
    roster,
    day,
    now,
    expected[..last],
    present[..at] + [expected[last]] + present[at..],
  )
}

proof fn after_advance(
  roster: Roster,
  before: Replay,
  after: Replay,
  expected: [Patient],
  present: [Patient],
  at: Int,
  patient: Patient,
) {
  require is_sound(roster, before.day, before.now, expected, present), 0 <= at < present.size
  require after.has_advanced(patient, before, present[at])
  claim is_sound(roster, after.day, after.now, expected, present.with_item_at(at, patient))
}

proof fn after_leaving(
  roster: Roster,
  day: Day,
  now: Int,
  expected: [Patient],
  present: [Patient],
) {
  require is_sound(roster, day, now, expected, present)
  claim is_sound(roster, day, now, expected, present.filter(patient => patient.stage is not :gone))
}

proof fn after_resting(
  roster: Roster,
  day: Day,
  now: Int,
  expected: [Patient],
  present: [Patient],
  next: Int?,
) {
  require is_sound(roster, day, now, expected, present)
  require every patient in present { patient.can_rest_until(next) }
  require if next is some(time) {
    now <= time and every patient in expected { time <= patient.arrival }
  }

  claim is_sound(roster, day, next else now, expected, present)
}

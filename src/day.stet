// Replays one day of a template, from event to event.
//
// A patient is seated once a chair and every set on their tray are ready, all together, so nobody
// holds one thing while waiting for another that a seated patient needs. Whenever something comes
// free, it goes to the earliest booking that can use it at once.
part day_rules, proofs/day

import ./clock { Minutes }
import ./luck { Luck, PatientLuck }
import ./office { Office, TraySet, VisitType }
import ./pool { Borrowing, Loan, Pool, Rounds }
import ./template { Template }

// What a patient is waiting for. `set` holds a position in the office's `set_kinds`.
pub type Cause = chair | set(Size) | dentist | hygienist | dentist_walking

// Completes the words "waiting for".
pub fn Cause.describe(self, clinic: Office) -> Text {
  match self {
    :chair => "a chair"
    :set(kind) => "a sterile {clinic.set_kinds[kind].name} set"
    :dentist => "the dentist"
    :hygienist => "a hygienist"
    :dentist_walking => "the dentist to walk over"
  }
}

// In these records, `visit` is a position in the template's bookings.
pub data Treatment { visit: Size, step: Size, from: Int, until: Int }
pub data Wait { visit: Size, cause: Cause, from: Int, until: Int }
pub data Stay { visit: Size, arrived: Int, left: Int }

// All that happened in a day. A patient who missed their visit is in none of it.
pub data Day {
  dentist: Pool,
  hygienists: Pool,
  chairs: Pool,
  sets: List<Pool>,
  treatments: List<Treatment> = [],
  waits: List<Wait> = [],
  stays: List<Stay> = [],
}

type Stage = in_lobby | seated | treated(until: Int) | gone

type PatientState {
  visit: Size,
  visit_type: read VisitType,
  luck: read PatientLuck,
  arrival: Int,
  stage: Stage = :in_lobby,
  step: Size = 0,                 // the step that's under way, or else the next one
  waiting: (Cause, Int)? = none,  // for what, and since when
}

type Replay { day: Day, walk: Minutes, now: Int = 0, dentist_chair: Size? = none }

// `luck` has to be drawn for a template with the same visits.
pub fn replay(clinic: Office, plan: Template, luck: Luck) -> Day {
  // A pool never double-books, cuts cleaning short or brings a set back between rounds, and these
  // have the office's own numbers.
  claim result.has_pools_of(clinic)

  // Everyone who comes gets every step, with the chair, staff and sets that it needs, and spends
  // each other minute of their stay in one wait. Nothing is recorded of anyone else.
  claim every visit: Size {
    result.history(visit).is_whole(appointment(clinic, plan, luck, visit))
  }

  // No minute needs more dentists, hygienists, chairs or sets than the office has. A used set is
  // out until it's sterile, and until a round has brought it back if its kind has rounds.
  claim every resource: Resource {
    every minute: Int {
      result.demand(clinic, plan, resource, minute) <= supply(clinic, resource).0
    }
  } by {
    demand_is_met(Roster { clinic, plan, luck }, result, resource, minute)
  }

  spec roster = Roster { clinic, plan, luck }
  var run = Replay { day: empty_day(clinic), walk: clinic.walk }
  var expected = arrivals(clinic, plan, luck)
  var present = List<PatientState>()  // in order of booking
  var next_event = expected.last()?.arrival
  while next_event is some(now) {
    invariant is_sound(roster, run.day, next_event else run.now, expected, present)
    invariant if next_event is none {
      expected.is_empty() and every patient in present { patient.is_blocked(run.day, run.now) }
    }

    run.now = now
    while expected.last()?.arrival == now and expected.pop() is some(patient) {
      invariant is_sound(roster, run.day, now, expected, present)

      at = present.partition_point(other => other.visit < patient.visit)
      proof after_arrival(roster, run.day, now, expected + [patient], present, at)
      present.insert(at, patient)
    }

    for at, edit patient in present {
      invariant run.now == now and is_sound(roster, run.day, now, expected, present)

      spec before = run
      spec were = present
      run.finish_step(edit patient)
      proof after_advance(roster, before, run, expected, were, at, patient)
    }

    proof after_leaving(roster, run.day, now, expected, present)
    present.retain(patient => patient.stage is not :gone)
    for at, edit patient in present {
      invariant run.now == now and is_sound(roster, run.day, now, expected, present)

      spec before = run
      spec were = present
      run.serve(edit patient)
      proof after_advance(roster, before, run, expected, were, at, patient)
    }

    next_event = expected.last()?.arrival
    for at, edit patient in present {
      invariant run.now == now and is_sound(roster, run.day, now, expected, present)
      invariant every other in present[..at] { other.can_rest_until(next_event) }
      invariant if next_event is some(next) {
        next >= now
      } else {
        every other in present[..at] { other.is_blocked(run.day, now) }
      }

      spec before = run
      spec were = present
      if run.settle(edit patient) is some(time) { next_event = min(time, next_event else time) }
      proof after_advance(roster, before, run, expected, were, at, patient)
    }

    proof after_resting(roster, run.day, now, expected, present, next_event)
  }

  proof not_all_are_blocked(roster, run.day, run.now, present)
  take run.day
}

fn empty_day(clinic: Office) -> Day {
  Day {
    dentist: Pool.new(1, 0),
    hygienists: Pool.new(clinic.hygienists, 0),
    chairs: Pool.new(clinic.chairs, clinic.turnover),
    sets: clinic.set_kinds.map(kind => {
      rounds = kind.restock.map(interval => Rounds { opens: clinic.hours.opens, interval })
      Pool.new(kind.count, kind.sterilizing, rounds)
    }),
  }
}

// Returns the patients who come, with the first to arrive at the end.
fn arrivals(clinic: Office, plan: Template, luck: Luck) -> List<PatientState> {
  claim are_expected(Roster { clinic, plan, luck }, result)
  claim every visit: Size {
    appointment(clinic, plan, luck, visit) is none or has_visit(result, visit)
  }

  var patients = List<PatientState>()
  var seen_of_type = List.filled(clinic.visit_types.size, 0)
  for visit, booking in plan.bookings {
    invariant every visit_type, seen in seen_of_type {
      seen == plan.bookings[..visit].count(other => other.visit_type == visit_type)
    }

    invariant every patient in patients {
      patient.visit < visit and patient.is_new() and patient.is_in(Roster { clinic, plan, luck })
    }

    invariant are_distinct(patients)

    own_luck = luck.by_type[booking.visit_type][seen_of_type[booking.visit_type]]
    seen_of_type[booking.visit_type] += 1
    if own_luck.comes {
      patients.push(PatientState {
        visit,
        visit_type: clinic.visit_types[booking.visit_type],
        luck: own_luck,
        arrival: booking.start + own_luck.lateness,
      })
    }
  }

  patients.sort_by(patient => patient.arrival)
  patients.reverse()
  patients
}

// If the patient's step ends now, frees all that they're done with.
fn Replay.finish_step(edit self, edit patient: PatientState) {
  proved require @is_on_track(patient)
  claim @has_advanced(patient, old self, old patient)

  if patient.stage != :treated(@now) { return }

  staff = patient.visit_type.steps[patient.step].staff
  if staff.needs_dentist { @day.dentist.take_back(patient.visit, @now) }
  if staff.needs_hygienist { @day.hygienists.take_back(patient.visit, @now) }
  take_back_sets(edit @day.sets, patient.visit_type.tray, patient.step, patient.visit, @now)

  spec history = @day.history(patient.visit)
  prove every treatment in history.treatments { treatment.until <= @now }
  prove history.is_equipped(patient.visit_type)
  prove PatientState { ..patient, stage: :seated, step: patient.step + 1 }.has_just_its_own(
    history, @now,
  )
  patient.step += 1
  if patient.step < patient.visit_type.steps.size {
    patient.stage = :seated
  } else {
    patient.stage = :gone
    spec seated = @day.history(patient.visit)
    @day.chairs.take_back(patient.visit, @now)
    prove @day.history(patient.visit).sets == seated.sets
    prove @day.history(patient.visit).holds_nothing()
    prove every treatment in seated.treatments {
      covers(@day.history(patient.visit).chairs, treatment)
    }

    @day.stays.push(Stay { visit: patient.visit, arrived: patient.arrival, left: @now })
  }
}

// Sends the sets whose last step this was to be sterilized.
fn take_back_sets(edit sets: List<Pool>, tray: [TraySet], step: Size, visit: Size, now: Int) {
  proved require has_distinct_kinds(tray)
  claim took_back_sets(sets, old sets, tray, step, visit, now)

  for set in tray {
    if set.last_step == step { sets[set.kind].take_back(visit, now) }
  }
}

// Takes the patient as far as they can go now.
fn Replay.serve(edit self, edit patient: PatientState) {
  proved require @is_on_track(patient)
  claim @has_advanced(patient, old self, old patient)
  claim patient.stage is not :gone or old patient.stage is :gone

  if patient.stage is :in_lobby and @lacking_for_seat(patient) is none { @seat(edit patient) }
  if patient.stage is :seated and @lacking_for_step(patient) is none { @start_step(edit patient) }
}

fn Replay.lacking_for_seat(self, patient: PatientState) -> Cause? {
  if not @day.chairs.has_ready(@now) { return :chair }
  for set in patient.visit_type.tray {
    if not @day.sets[set.kind].has_ready(@now) { return :set(set.kind) }
  }

  none
}

fn Replay.lacking_for_step(self, patient: PatientState) -> Cause? {
  staff = patient.visit_type.steps[patient.step].staff
  if staff.needs_dentist and not @day.dentist.has_ready(@now) { return :dentist }
  if staff.needs_hygienist and not @day.hygienists.has_ready(@now) { return :hygienist }
  none
}

fn Replay.seat(edit self, edit patient: PatientState) {
  proved require @is_on_track(patient) and patient.stage is :in_lobby
  claim @has_advanced(patient, old self, old patient)

  lend_ready(edit @day.chairs, patient.visit, @now)
  lend_sets(edit @day.sets, patient.visit_type.tray, patient.visit, @now)
  patient.stage = :seated
}

fn lend_sets(edit sets: List<Pool>, tray: [TraySet], visit: Size, now: Int) {
  proved require has_distinct_kinds(tray)
  claim lent_sets(sets, old sets, tray, visit, now)

  for set in tray { lend_ready(edit sets[set.kind], visit, now) }
}

fn Replay.start_step(edit self, edit patient: PatientState) {
  proved require @is_on_track(patient) and patient.stage is :seated
  claim @has_advanced(patient, old self, old patient)

  @end_wait(edit patient)
  staff = patient.visit_type.steps[patient.step].staff
  if staff.needs_hygienist { lend_ready(edit @day.hygienists, patient.visit, @now) }

  from = if staff.needs_dentist { @call_dentist(patient.visit) } else { @now }
  prove @day.history(patient.visit).fills(patient.arrival, from)
  prove @day.history(patient.visit).has_steps(patient.step, patient.luck.lengths)
  until = from + patient.luck.lengths[patient.step]
  @day.treatments.push(Treatment { visit: patient.visit, step: patient.step, from, until })
  prove @day.history(patient.visit).fills(patient.arrival, until)
  prove @day.history(patient.visit).has_steps(patient.step + 1, patient.luck.lengths)
  patient.stage = :treated(until)
}

// Sends the dentist to the visit's chair, and returns the time of getting there.
fn Replay.call_dentist(edit self, visit: Size) -> Int {
  claim @now == old @now and result >= @now
  claim @day.dentist.lent(visit, @now, old @day.dentist)
  claim @day == Day { ..old @day, dentist: @day.dentist, waits: @day.waits }
  claim @day.waits
    == if result == @now {
      old @day.waits
    } else {
      old @day.waits + [Wait { visit, cause: :dentist_walking, from: @now, until: result }]
    }

  lend_ready(edit @day.dentist, visit, @now)
  chair = @day.chairs.unit_of(visit) else panic("a seated patient has a chair")
  if @dentist_chair == chair or @walk == 0 { return @now }

  @dentist_chair = chair
  @day.waits.push(Wait { visit, cause: :dentist_walking, from: @now, until: @now + @walk })
  @now + @walk
}

fn lend_ready(edit from: Pool, visit: Size, now: Int) {
  claim from.lent(visit, now, old from)

  _ = from.lend(visit, now) else panic("the pool was found to have a unit ready")
}

// Notes what the patient is left waiting for, once everyone has been served. Returns when that next
// changes by itself, or none if it takes the end of someone else's step.
fn Replay.settle(edit self, edit patient: PatientState) -> Int? {
  proved require @is_on_track(patient)
  claim @has_advanced(patient, old self, old patient)
  claim if result is some(time) { time >= @now }
  claim patient.can_rest_until(result)
  claim patient.stage == old patient.stage and @day == Day { ..old @day, waits: @day.waits }
  claim result is not none or patient.stage is :gone or patient.is_blocked(@day, @now)

  lacking = match patient.stage {
    :treated(until) => return until
    :in_lobby => @lacking_for_seat(patient)
    :seated => @lacking_for_step(patient)
    :gone => return none
  }

  cause = lacking else panic("a patient who lacks nothing has been served")

  if patient.waiting is not some((earlier, _)) or earlier != cause {
    @end_wait(edit patient)
    patient.waiting = (cause, @now)
  }

  match cause {
    :chair => @day.chairs.ready_at()
    :set(kind) => @day.sets[kind].ready_at()
    :dentist | :hygienist | :dentist_walking => none
  }
}

fn Replay.end_wait(edit self, edit patient: PatientState) {
  proved require @is_on_track(patient)
  claim @has_advanced(patient, old self, old patient)
  claim patient.waiting is none and patient.stage == old patient.stage

  if patient.waiting.take() is some((cause, from)) {
    @day.waits.push(Wait { visit: patient.visit, cause, from, until: @now })
  }
}

// Replays one day of a template, from event to event.
//
// A patient is seated once a chair and every set on their tray are ready, all together, so nobody
// holds one thing while waiting for another that a seated patient needs. Whenever something comes
// free, it goes to the earliest booking that can use it at once.
import ./luck { Luck, PatientLuck }
import ./office { Office, VisitType }
import ./pool { Pool }
import ./template { Template }

// What a patient is waiting for. `set` holds a position in the office's `set_kinds`.
pub type Cause = chair | set(Size) | dentist | hygienist | dentist_walking

// Completes the words "waiting for".
pub fn Cause.describe(self, clinic: Office) -> Text {
  match self {
    :chair => "a chair"
    :set(kind) => "a sterile {clinic.set_kinds[kind].name} set"
    :dentist => "the dentist"
    :hygienist => "a hygienist"
    :dentist_walking => "the dentist to walk over"
  }
}

// In these records, `visit` is a position in the template's bookings.
pub data Treatment { visit: Size, step: Size, from: Int, until: Int }
pub data Wait { visit: Size, cause: Cause, from: Int, until: Int }
pub data Stay { visit: Size, arrived: Int, left: Int }

// All that happened in a day. A patient who missed their visit is in none of it.
pub data Day {
  dentist: Pool,
  hygienists: Pool,
  chairs: Pool,
  sets: List<Pool>,
  treatments: List<Treatment> = [],
  waits: List<Wait> = [],
  stays: List<Stay> = [],
}

type Stage = in_lobby | seated | treated(until: Int) | gone

type Patient {
  visit: Size,
  visit_type: read VisitType,
  luck: read PatientLuck,
  arrival: Int,
  stage: Stage = :in_lobby,
  step: Size = 0,                 // the step that's under way, or else the next one
  waiting: (Cause, Int)? = none,  // for what, and since when
}

type Replay { day: Day, walk: Int, now: Int = 0, dentist_chair: Size? = none }

// `luck` has to be drawn for a template with the same visits.
pub fn replay(clinic: Office, plan: Template, luck: Luck) -> Day {
  var run = Replay { day: empty_day(clinic), walk: clinic.walk }
  var expected = arrivals(clinic, plan, luck)
  var present = List<Patient>()  // in order of booking
  var next_event = expected.last()?.arrival
  while next_event is some(now) {
    run.now = now
    while expected.last()?.arrival == now and expected.pop() is some(patient) {
      present.insert(present.partition_point(other => other.visit < patient.visit), patient)
    }

    for edit patient in present { run.finish_step(edit patient) }
    present.retain(patient => patient.stage is not :gone)
    for edit patient in present { run.serve(edit patient) }

    next_event = expected.last()?.arrival
    for edit patient in present {
      if run.settle(edit patient) is some(time) { next_event = min(time, next_event else time) }
    }
  }

  if not present.is_empty() { panic("the office has everything that its visits need") }
  take run.day
}

fn empty_day(clinic: Office) -> Day {
  Day {
    dentist: Pool.new(1, 0),
    hygienists: Pool.new(clinic.hygienists, 0),
    chairs: Pool.new(clinic.chairs, clinic.turnover),
    sets: clinic.set_kinds.map(kind => Pool.new(kind.count, kind.sterilizing)),
  }
}

// Returns the patients who come, with the first to arrive at the end.
fn arrivals(clinic: Office, plan: Template, luck: Luck) -> List<Patient> {
  var patients = List<Patient>()
  var seen_of_type = List.filled(clinic.visit_types.size, 0)
  for visit, booking in plan.bookings {
    own_luck = luck.by_type[booking.visit_type][seen_of_type[booking.visit_type]]
    seen_of_type[booking.visit_type] += 1
    if own_luck.comes {
      patients.push(Patient {
        visit,
        visit_type: clinic.visit_types[booking.visit_type],
        luck: own_luck,
        arrival: booking.start + own_luck.lateness,
      })
    }
  }

  patients.sort_by(patient => patient.arrival)
  patients.reverse()
  patients
}

// If the patient's step ends now, frees all that they're done with.
fn Replay.finish_step(edit self, edit patient: Patient) {
  if patient.stage != :treated(@now) { return }

  staff = patient.visit_type.steps[patient.step].staff
  if staff.needs_dentist { @day.dentist.take_back(patient.visit, @now) }
  if staff.needs_hygienist { @day.hygienists.take_back(patient.visit, @now) }
  for set in patient.visit_type.tray {
    if set.last_step == patient.step { @day.sets[set.kind].take_back(patient.visit, @now) }
  }

  patient.step += 1
  if patient.step < patient.visit_type.steps.size {
    patient.stage = :seated
  } else {
    patient.stage = :gone
    @day.chairs.take_back(patient.visit, @now)
    @day.stays.push(Stay { visit: patient.visit, arrived: patient.arrival, left: @now })
  }
}

// Takes the patient as far as they can go now.
fn Replay.serve(edit self, edit patient: Patient) {
  if patient.stage is :in_lobby and @lacking_for_seat(patient) is none { @seat(edit patient) }
  if patient.stage is :seated and @lacking_for_step(patient) is none { @start_step(edit patient) }
}

fn Replay.lacking_for_seat(self, patient: Patient) -> Cause? {
  if not @day.chairs.has_ready(@now) { return :chair }
  for set in patient.visit_type.tray {
    if not @day.sets[set.kind].has_ready(@now) { return :set(set.kind) }
  }

  none
}

fn Replay.lacking_for_step(self, patient: Patient) -> Cause? {
  staff = patient.visit_type.steps[patient.step].staff
  if staff.needs_dentist and not @day.dentist.has_ready(@now) { return :dentist }
  if staff.needs_hygienist and not @day.hygienists.has_ready(@now) { return :hygienist }
  none
}

fn Replay.seat(edit self, edit patient: Patient) {
  lend_ready(edit @day.chairs, patient.visit, @now)
  for set in patient.visit_type.tray { lend_ready(edit @day.sets[set.kind], patient.visit, @now) }
  patient.stage = :seated
}

fn Replay.start_step(edit self, edit patient: Patient) {
  @end_wait(edit patient)
  staff = patient.visit_type.steps[patient.step].staff
  if staff.needs_hygienist { lend_ready(edit @day.hygienists, patient.visit, @now) }

  from = if staff.needs_dentist { @call_dentist(patient.visit) } else { @now }
  until = from + patient.luck.lengths[patient.step]
  @day.treatments.push(Treatment { visit: patient.visit, step: patient.step, from, until })
  patient.stage = :treated(until)
}

// Sends the dentist to the visit's chair, and returns the time of getting there.
fn Replay.call_dentist(edit self, visit: Size) -> Int {
  lend_ready(edit @day.dentist, visit, @now)
  chair = @day.chairs.unit_of(visit) else panic("a seated patient has a chair")
  if @dentist_chair == chair or @walk == 0 { return @now }

  @dentist_chair = chair
  @day.waits.push(Wait { visit, cause: :dentist_walking, from: @now, until: @now + @walk })
  @now + @walk
}

fn lend_ready(edit from: Pool, visit: Size, now: Int) {
  _ = from.lend(visit, now) else panic("the pool was found to have a unit ready")
}

// Notes what the patient is left waiting for, once everyone has been served. Returns when that next
// changes by itself, or none if it takes the end of someone else's step.
fn Replay.settle(edit self, edit patient: Patient) -> Int? {
  lacking = match patient.stage {
    :treated(until) => return until
    :in_lobby => @lacking_for_seat(patient)
    :seated => @lacking_for_step(patient)
    :gone => return none
  }

  cause = lacking else panic("a patient who lacks nothing has been served")

  if patient.waiting is not some((earlier, _)) or earlier != cause {
    @end_wait(edit patient)
    patient.waiting = (cause, @now)
  }

  match cause {
    :chair => @day.chairs.ready_at()
    :set(kind) => @day.sets[kind].ready_at()
    :dentist | :hygienist | :dentist_walking => none
  }
}

fn Replay.end_wait(edit self, edit patient: Patient) {
  if patient.waiting.take() is some((cause, from)) {
    @day.waits.push(Wait { visit: patient.visit, cause, from, until: @now })
  }
}

// What holds partway through a day's replay, which is how its claims are proved.
part of day

spec data Roster { clinic: Office, plan: Template, luck: Luck }

spec fn Roster.get(self, visit: Size) -> Appointment? { appointment(@clinic, @plan, @luck, visit) }

spec fn PatientState.appointment(self) -> Appointment {
  Appointment { visit_type: @visit_type, arrival: @arrival, lengths: @luck.lengths }
}

spec fn PatientState.is_in(self, roster: Roster) -> Bool { roster.get(@visit) == @appointment() }

spec fn PatientState.is_new(self) -> Bool {
  @stage is :in_lobby and @step == 0 and @waiting is none
}

spec fn holds_if(is_needed: Bool, borrowing: Borrowing, now: Int) -> Bool {
  if is_needed {
    borrowing.held.size == 1 and borrowing.held[0].since <= now
  } else {
    borrowing.held.is_empty()
  }
}

// Whether the patient holds one of each thing that they need at this stage, and nothing else.
spec fn PatientState.has_just_its_own(self, history: History, now: Int) -> Bool {
  staff: office.Staff = if @stage is :treated(_) and @visit_type.steps.get(@step) is some(step) {
    step.staff
  } else {
    :nobody
  }

  has_seat = @stage is :seated | :treated(_)
  holds_if(staff is :dentist | :both, history.dentist, now)
    and holds_if(staff is :hygienist | :both, history.hygienists, now)
    and holds_if(has_seat, history.chairs, now)
    and (if has_seat {
      every set in @visit_type.tray { set.kind < history.sets.size }
    })
    and every kind, borrowing in history.sets {
      is_needed = has_seat
        and any set in @visit_type.tray { set.kind == kind and @step <= set.last_step }
      holds_if(is_needed, borrowing, now)
    }
}

spec fn has_distinct_kinds(tray: [TraySet]) -> Bool {
  every at, set in tray {
    every earlier in 0..at { tray[earlier].kind != set.kind }
  }
}

spec fn lent_sets(sets: [Pool], before: [Pool], tray: [TraySet], visit: Size, now: Int) -> Bool {
  sets.size == before.size
    and (every set in tray { set.kind < sets.size })
    and every kind, lender in sets {
      if any set in tray { set.kind == kind } {
        lender.lent(visit, now, before[kind])
      } else {
        lender == before[kind]
      }
    }
}

spec fn took_back_sets(
  sets: [Pool],
  before: [Pool],
  tray: [TraySet],
  step: Size,
  visit: Size,
  now: Int,
) -> Bool {
  sets.size == before.size and every kind, lender in sets {
    if any set in tray { set.kind == kind and set.last_step == step } {
      lender.took_back(visit, now, before[kind])
    } else {
      lender == before[kind]
    }
  }
}

// Whether only one visit's part of the day has changed.
spec fn Day.changed_only_for(self, visit: Size, before: Day) -> Bool {
  @dentist.changed_only_for(visit, before.dentist)
    and @hygienists.changed_only_for(visit, before.hygienists)
    and @chairs.changed_only_for(visit, before.chairs)
    and @sets.size == before.sets.size
    and (every kind, lender in @sets { lender.changed_only_for(visit, before.sets[kind]) })
    and every other: Size {
      if other != visit {
        @history(other).treatments == before.history(other).treatments
          and @history(other).waits == before.history(other).waits
          and @history(other).stays == before.history(other).stays
      }
    }
}

proof fn others_are_untouched(day: Day, before: Day, visit: Size) {
  require day.changed_only_for(visit, before)
  claim every other: Size {
    other == visit or day.history(other) == before.history(other)
  }
}

// Whether the history has all that has happened to a patient who has arrived.
spec fn PatientState.agrees_with(self, history: History, now: Int) -> Bool {
  if @stage is :gone { return history.is_whole(@appointment()) and @waiting is none }
  if not history.stays.is_empty() or not @visit_type.has_sound_tray() { return false }
  if not history.is_equipped(@visit_type) or not @has_just_its_own(history, now) { return false }
  if @stage is :treated(until) {
    return @waiting is none
      and @step < @visit_type.steps.size
      and history.has_steps(@step + 1, @luck.lengths)
      and history.treatments[@step].until == until
      and history.fills(@arrival, until)
      and @arrival <= now <= until
  }

  idle_since = if @waiting is some((_, since)) { since } else { now }
  history.has_steps(@step, @luck.lengths)
    and (@stage is :seated or @step == 0)
    and (@step == 0 or history.treatments[@step - 1].until <= now)
    and history.fills(@arrival, idle_since)
    and @arrival <= idle_since <= now
}

spec fn Day.has_staff_up_to(self, now: Int) -> Bool {
  @dentist.is_up_to(now) and @hygienists.is_up_to(now)
}

spec fn Replay.is_on_track(self, patient: PatientState) -> Bool {
  patient.agrees_with(@day.history(patient.visit), @now) and @day.has_staff_up_to(@now)
}

// Whether one patient has moved on, with no change for anyone else.
spec fn Replay.has_advanced(
  self,
  patient: PatientState,
  before: Replay,
  was: PatientState,
) -> Bool {
  @now == before.now
    and patient.visit == was.visit
    and patient.appointment() == was.appointment()
    and @is_on_track(patient)
    and @day.changed_only_for(patient.visit, before.day)
}

// Whether the clock can go on to `time`, or to any time if that's none, and miss nothing.
spec fn PatientState.can_rest_until(self, time: Int?) -> Bool {
  match @stage {
    :treated(until) => time is some(next) and next <= until
    :in_lobby | :seated => @waiting is not none
    :gone => true
  }
}

spec fn has_visit(patients: [PatientState], visit: Size) -> Bool {
  any patient in patients { patient.visit == visit }
}

spec fn are_distinct(patients: [PatientState]) -> Bool {
  every first, one in patients {
    every second, other in patients { first == second or one.visit != other.visit }
  }
}

// Whether these are patients who are yet to come, with the first to arrive at the end.
spec fn are_expected(roster: Roster, patients: [PatientState]) -> Bool {
  are_distinct(patients)
    and (every patient in patients { patient.is_in(roster) and patient.is_new() })
    and every later, patient in patients {
      every earlier in later..patients.size { patients[earlier].arrival <= patient.arrival }
    }
}

// Whether everyone who comes is yet to arrive, is on their way through, or has been seen in full.
spec fn is_sound(
  roster: Roster,
  day: Day,
  now: Int,
  expected: [PatientState],
  present: [PatientState],
) -> Bool {
  day.has_pools_of(roster.clinic)
    and day.has_staff_up_to(now)
    and are_expected(roster, expected)
    and (every patient in expected {
      now <= patient.arrival
        and day.history(patient.visit).is_blank()
        and not has_visit(present, patient.visit)
    })
    and are_distinct(present)
    and (every patient in present {
      patient.is_in(roster) and patient.agrees_with(day.history(patient.visit), now)
    })
    and every visit: Size {
      has_visit(expected, visit)
        or has_visit(present, visit)
        or day.history(visit).is_whole(roster.get(visit))
    }
}

proof fn after_arrival(
  roster: Roster,
  day: Day,
  now: Int,
  expected: [PatientState],
  present: [PatientState],
  at: Int,
) {
  require is_sound(roster, day, now, expected, present), 0 <= at <= present.size
  require expected.last()?.arrival == now

  spec last = expected.size - 1
  claim is_sound(
    roster,
    day,
    now,
    expected[..last],
    present[..at] + [expected[last]] + present[at..],
  )
}

proof fn after_advance(
  roster: Roster,
  before: Replay,
  after: Replay,
  expected: [PatientState],
  present: [PatientState],
  at: Int,
  patient: PatientState,
) {
  require is_sound(roster, before.day, before.now, expected, present), 0 <= at < present.size
  require after.has_advanced(patient, before, present[at])
  claim is_sound(roster, after.day, after.now, expected, present.with_item_at(at, patient))

  others_are_untouched(after.day, before.day, patient.visit)
}

proof fn after_leaving(
  roster: Roster,
  day: Day,
  now: Int,
  expected: [PatientState],
  present: [PatientState],
) {
  require is_sound(roster, day, now, expected, present)
  claim is_sound(roster, day, now, expected, present.filter(patient => patient.stage is not :gone))
}

proof fn after_resting(
  roster: Roster,
  day: Day,
  now: Int,
  expected: [PatientState],
  present: [PatientState],
  next: Int?,
) {
  require is_sound(roster, day, now, expected, present)
  require every patient in present { patient.can_rest_until(next) }
  require if next is some(time) {
    now <= time and every patient in expected { time <= patient.arrival }
  }

  claim is_sound(roster, day, next else now, expected, present)
}

// A step that's over stays covered when its unit is given back.
proof fn after_giving_back(lender: Pool, before: Pool, visit: Size, now: Int, step: Treatment) {
  about lender.took_back(visit, now, before), covers(before.borrowing(visit), step)
  claim if lender.took_back(visit, now, before)
      and before.borrowing(visit).held.size == 1
      and step.until <= now
      and covers(before.borrowing(visit), step) {
    covers(lender.borrowing(visit), step)
  }
}

// The loan that has a unit serving the visit in this minute, or not yet back after it.
spec fn loan_at(lender: Pool, visit: Int, minute: Int) -> Loan? {
  lender.loans.first_where(loan => {
    loan.visit == visit
      and loan.from <= minute
      and not pool.is_back(lender.cleaning, lender.rounds, loan.until, minute)
  })
}

// Different visits have different units, so there can't be more of them than there are units.
proof fn visits_fit_in_pool(lender: Pool, visits: [Int], minute: Int) {
  require visits.all_distinct(visit => visit)
  require every visit in visits { loan_at(lender, visit, minute) is not none }
  claim visits.size <= lender.units.size

  pigeonhole_in_range(
    visits,
    visit => loan_at(lender, visit, minute)?.unit else 0,
    0,
    lender.units.size,
  )
}

spec fn Day.pool_of(self, resource: Resource) -> Pool? {
  match resource {
    :dentist => @dentist
    :hygienist => @hygienists
    :chair => @chairs
    :set(kind) => @sets.get(kind)
  }
}

proof fn what_is_tied_up_is_on_loan(
  roster: Roster,
  day: Day,
  visit: Size,
  resource: Resource,
  minute: Int,
) {
  require day.has_pools_of(roster.clinic), day.history(visit).is_whole(roster.get(visit))
  require day.ties_up(roster.clinic, roster.plan, visit, resource, minute)
  claim day.pool_of(resource) is some(lender) and loan_at(lender, visit, minute) is not none

  // What the pool has back is back by the office's file too, so the loan is still out.
  prove day.pool_of(resource) is some(lender) and every ended: Int {
    if pool.is_back(lender.cleaning, lender.rounds, ended, minute) {
      ended + supply(roster.clinic, resource).1 <= minute and every earlier: Int {
        if earlier <= ended { not awaits_round(roster.clinic, resource, earlier, minute) }
      }
    }
  }
}

proof fn demand_is_met(roster: Roster, day: Day, resource: Resource, minute: Int) {
  require day.has_pools_of(roster.clinic)
  require every visit: Size { day.history(visit).is_whole(roster.get(visit)) }
  claim day.demand(roster.clinic, roster.plan, resource, minute)
    <= supply(roster.clinic, resource).0

  visits = range_list(0, roster.plan.bookings.size)
    .filter(visit => day.ties_up(roster.clinic, roster.plan, visit, resource, minute))
  prove every visit in visits {
    day.pool_of(resource) is some(lender) and loan_at(lender, visit, minute) is not none
  } by {
    what_is_tied_up_is_on_loan(roster, day, visit, resource, minute)
  }

  if day.pool_of(resource) is some(lender) { visits_fit_in_pool(lender, visits, minute) }
}

spec fn is_all_in_use(lender: Pool) -> Bool {
  every unit in lender.units { unit.holder is not none }
}

// Whether the patient is waiting for something that only the end of someone's step can free.
spec fn PatientState.is_blocked(self, day: Day, now: Int) -> Bool {
  match @stage {
    :in_lobby => is_all_in_use(day.chairs) or any lender in day.sets { is_all_in_use(lender) }
    :seated => not day.dentist.has_ready(now)
      or (@visit_type.needs_hygienist() and not day.hygienists.has_ready(now))
    :treated(_) | :gone => false
  }
}

// Whatever is in use is held by a patient who's here, and at a stage that needs it.
proof fn holder_is_present(
  roster: Roster,
  day: Day,
  now: Int,
  present: [PatientState],
  visit: Size,
) {
  require is_sound(roster, day, now, [], present)

  spec history = day.history(visit)
  claim history.holds_nothing() or any patient in present { patient.stage is :seated | :treated(_) }
  claim (history.dentist.held.is_empty() and history.hygienists.held.is_empty())
    or any patient in present { patient.stage is :treated(_) }
}

// Someone in the lobby waits for someone in a chair, who waits for someone who's being treated.
proof fn not_all_are_blocked(roster: Roster, day: Day, now: Int, present: [PatientState]) {
  require is_sound(roster, day, now, [], present)
  require every patient in present { patient.is_blocked(day, now) }
  claim present.is_empty()

  prove every visit: Size {
    day.history(visit).dentist.held.is_empty() and day.history(visit).hygienists.held.is_empty()
  } by {
    holder_is_present(roster, day, now, present, visit)
  }

  prove day.dentist.units[0].holder is none by {
    if day.dentist.units[0].holder is some(visit) {
      prove not day.history(visit).dentist.held.is_empty()
    }
  }

  prove if day.hygienists.units.size > 0 { day.hygienists.units[0].holder is none } by {
    if day.hygienists.units[0].holder is some(visit) {
      prove not day.history(visit).hygienists.held.is_empty()
    }
  }

  prove every patient in present { patient.stage is :in_lobby }
  prove every visit: Size { day.history(visit).holds_nothing() } by {
    holder_is_present(roster, day, now, present, visit)
  }

  prove day.chairs.units[0].holder is none by {
    if day.chairs.units[0].holder is some(visit) {
      prove not day.history(visit).chairs.held.is_empty()
    }
  }

  prove every kind, lender in day.sets { lender.units[0].holder is none } by {
    if lender.units[0].holder is some(visit) {
      prove not day.history(visit).sets[kind].held.is_empty()
    }
  }
}

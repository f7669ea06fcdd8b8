// The terms in which `replay` states the rules of a day. Only claims use them.
part of day

// A patient who comes: what for, when, and how long each step will take.
pub spec data Appointment { visit_type: VisitType, arrival: Int, lengths: [Minutes] }

// Returns none if the visit is missed, or isn't in the template.
pub spec fn appointment(clinic: Office, plan: Template, luck: Luck, visit: Size) -> Appointment? {
  booking = try plan.bookings.get(visit)
  nth = plan.bookings[..visit].count(other => other.visit_type == booking.visit_type)
  own = try (try luck.by_type.get(booking.visit_type)).get(nth)
  if not own.comes { return none }
  Appointment {
    visit_type: try clinic.visit_types.get(booking.visit_type),
    arrival: booking.start + own.lateness,
    lengths: own.lengths,
  }
}

// Whether there's one dentist, and the other counts, cleaning times and rounds are the office's
// own.
pub spec fn Day.has_pools_of(self, clinic: Office) -> Bool {
  @dentist.has_terms(1, 0, none)
    and @hygienists.has_terms(clinic.hygienists, 0, none)
    and @chairs.has_terms(clinic.chairs, clinic.turnover, none)
    and @sets.size == clinic.set_kinds.size
    and every at, kind in clinic.set_kinds {
      rounds: Rounds? = if kind.restock is some(interval) {
        Rounds { opens: clinic.hours.opens, interval }
      } else {
        none
      }

      @sets[at].has_terms(kind.count, kind.sterilizing, rounds)
    }
}

// One visit's part of a day.
pub spec data History {
  treatments: [Treatment],
  waits: [Wait],
  stays: [Stay],
  dentist: Borrowing,
  hygienists: Borrowing,
  chairs: Borrowing,
  sets: [Borrowing],
}

pub spec fn Day.history(self, visit: Size) -> History {
  History {
    treatments: @treatments.filter(treatment => treatment.visit == visit),
    waits: @waits.filter(wait => wait.visit == visit),
    stays: @stays.filter(stay => stay.visit == visit),
    dentist: @dentist.borrowing(visit),
    hygienists: @hygienists.borrowing(visit),
    chairs: @chairs.borrowing(visit),
    sets: @sets.map(kind => kind.borrowing(visit)),
  }
}

pub spec fn History.holds_nothing(self) -> Bool {
  @dentist.held.is_empty()
    and @hygienists.held.is_empty()
    and @chairs.held.is_empty()
    and every kind in @sets { kind.held.is_empty() }
}

pub spec fn History.is_blank(self) -> Bool {
  @treatments.is_empty()
    and @waits.is_empty()
    and @stays.is_empty()
    and @holds_nothing()
    and @dentist.loans.is_empty()
    and @hygienists.loans.is_empty()
    and @chairs.loans.is_empty()
    and every kind in @sets { kind.loans.is_empty() }
}

// Whether one unit was the visit's from the start of the step to its end, or still is.
pub spec fn covers(borrowing: Borrowing, step: Treatment) -> Bool {
  (any loan in borrowing.loans { loan.from <= step.from and step.until <= loan.until })
    or any unit in borrowing.held { unit.since <= step.from }
}

// Whether each step was done with a chair, the staff that it calls for, and every set that it or a
// later step names.
pub spec fn History.is_equipped(self, visit_type: VisitType) -> Bool {
  every step, treatment in @treatments {
    step < visit_type.steps.size
      and covers(@chairs, treatment)
      and (if visit_type.steps[step].staff is :dentist | :both { covers(@dentist, treatment) })
      and (if visit_type.steps[step].staff is :hygienist | :both { covers(@hygienists, treatment) })
      and every set in visit_type.tray {
        if step <= set.last_step { set.kind < @sets.size and covers(@sets[set.kind], treatment) }
      }
  }
}

// Whether the visit's first `count` steps were done once each, in order and at their full lengths.
pub spec fn History.has_steps(self, count: Int, lengths: [Minutes]) -> Bool {
  @treatments.size == count
    and count <= lengths.size
    and (every step, treatment in @treatments {
      treatment.step == step and treatment.until == treatment.from + lengths[step]
    })
    and every step, treatment in @treatments {
      every earlier in 0..step { @treatments[earlier].until <= treatment.from }
    }
}

// How many steps and waits the patient is in at once.
pub spec fn History.activities_at(self, minute: Int) -> Int {
  @treatments.count(treatment => treatment.from <= minute < treatment.until)
    + @waits.count(wait => wait.from <= minute < wait.until)
}

// Whether each minute of the period is in one step or in one wait, and no other minute is in any.
pub spec fn History.fills(self, from: Int, until: Int) -> Bool {
  (every minute: Int {
    @activities_at(minute) == if from <= minute < until { 1 } else { 0 }
  })
    and @waits.sum(wait => wait.until - wait.from)
      == until - from - @treatments.sum(treatment => treatment.until - treatment.from)
}

// Whether a patient who came got every step with all that it needs, gave everything back, and left
// when the last step ended, with every minute accounted for. If nobody came, nothing happened.
pub spec fn History.is_whole(self, expected: Appointment?) -> Bool {
  patient = expected else return @is_blank()
  @has_steps(patient.visit_type.steps.size, patient.lengths)
    and @stays is [stay]
    and stay.arrived == patient.arrival
    and @treatments.last()?.until == stay.left
    and @fills(stay.arrived, stay.left)
    and @is_equipped(patient.visit_type)
    and @holds_nothing()
}

// The rest says what must never happen, by the steps and the office's file alone. It doesn't look
// at the pools, so it would be false if they were wrong.

pub spec type Resource = dentist | hygienist | chair | set(Size)

// How many the office has, and for how many minutes one is out of use after a step.
pub spec fn supply(clinic: Office, resource: Resource) -> (Int, Int) {
  match resource {
    :dentist => (1, 0)
    :hygienist => (clinic.hygienists, 0)
    :chair => (clinic.chairs, clinic.turnover)
    :set(at) => if clinic.set_kinds.get(at) is some(kind) {
      (kind.count, kind.sterilizing)
    } else {
      (0, 0)
    }
  }
}

pub spec fn needs(visit_type: VisitType, step: Size, resource: Resource) -> Bool {
  match resource {
    :dentist => visit_type.steps.get(step)?.staff is some(:dentist | :both)
    :hygienist => visit_type.steps.get(step)?.staff is some(:hygienist | :both)
    :chair => true
    :set(kind) => any set in visit_type.tray { set.kind == kind and step <= set.last_step }
  }
}

// Whether this is a set with `restock`, and no round up to this minute has come after the step's
// end and found it sterile.
pub spec fn awaits_round(clinic: Office, resource: Resource, ended: Int, minute: Int) -> Bool {
  :set(at) = resource else return false
  kind = clinic.set_kinds.get(at) else return false
  interval = kind.restock else return false
  every round: Int {
    if (round - clinic.hours.opens) % interval == 0 and round <= minute {
      round <= ended or round < ended + kind.sterilizing
    }
  }
}

// Whether, in this minute, the visit is using one of these, or one that it used is being cleaned or
// is waiting for a round.
pub spec fn Day.ties_up(
  self,
  clinic: Office,
  plan: Template,
  visit: Int,
  resource: Resource,
  minute: Int,
) -> Bool {
  booking = plan.bookings.get(visit) else return false
  visit_type = clinic.visit_types.get(booking.visit_type) else return false
  (_, cleaning) = supply(clinic, resource)
  any treatment in @treatments {
    treatment.visit == visit
      and needs(visit_type, treatment.step, resource)
      and treatment.from <= minute
      and (minute < treatment.until + cleaning
        or awaits_round(clinic, resource, treatment.until, minute))
  }
}

pub spec fn Day.demand(
  self,
  clinic: Office,
  plan: Template,
  resource: Resource,
  minute: Int,
) -> Int {
  range_list(0, plan.bookings.size).count(visit => @ties_up(clinic, plan, visit, resource, minute))
}

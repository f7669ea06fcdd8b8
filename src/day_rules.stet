// The terms in which `replay` states the rules of a day. Only claims use them.
part of day

// A patient who comes: what for, when, and how long each step will take.
pub spec data Appointment { visit_type: VisitType, arrival: Int, lengths: [Minutes] }

// Returns none if the visit is missed, or isn't in the template.
pub spec fn appointment(clinic: Office, plan: Template, luck: Luck, visit: Size) -> Appointment? {
  booking = try plan.bookings.get(visit)
  nth = plan.bookings[..visit].count(other => other.visit_type == booking.visit_type)
  own = try (try luck.by_type.get(booking.visit_type)).get(nth)
  if not own.comes { return none }
  Appointment {
    visit_type: try clinic.visit_types.get(booking.visit_type),
    arrival: booking.start + own.lateness,
    lengths: own.lengths,
  }
}

// One visit's part of a day.
pub spec data History { treatments: [Treatment], waits: [Wait], stays: [Stay] }

pub spec fn Day.history(self, visit: Size) -> History {
  History {
    treatments: @treatments.filter(treatment => treatment.visit == visit),
    waits: @waits.filter(wait => wait.visit == visit),
    stays: @stays.filter(stay => stay.visit == visit),
  }
}

pub spec fn History.is_blank(self) -> Bool {
  @treatments.is_empty() and @waits.is_empty() and @stays.is_empty()
}

// Whether the visit's first `count` steps were done once each, in order and at their full lengths.
pub spec fn History.has_steps(self, count: Int, lengths: [Minutes]) -> Bool {
  @treatments.size == count
    and count <= lengths.size
    and (every step, treatment in @treatments {
      treatment.step == step and treatment.until == treatment.from + lengths[step]
    })
    and every step in 1..count { @treatments[step - 1].until <= @treatments[step].from }
}

// How many steps and waits the patient is in at once.
pub spec fn History.activities_at(self, minute: Int) -> Int {
  @treatments.count(treatment => treatment.from <= minute < treatment.until)
    + @waits.count(wait => wait.from <= minute < wait.until)
}

// Whether each minute of the period is in one step or in one wait, and no other minute is in any.
pub spec fn History.fills(self, from: Int, until: Int) -> Bool {
  (every minute: Int {
    @activities_at(minute) == if from <= minute < until { 1 } else { 0 }
  })
    and @waits.sum(wait => wait.until - wait.from)
      == until - from - @treatments.sum(treatment => treatment.until - treatment.from)
}

// Whether a patient who came got every step, and left when the last one ended, with every minute
// accounted for. If nobody came, nothing happened.
pub spec fn History.is_whole(self, expected: Appointment?) -> Bool {
  patient = expected else return @is_blank()
  @has_steps(patient.visit_type.steps.size, patient.lengths)
    and @stays is [stay]
    and stay.arrived == patient.arrival
    and @treatments.last()?.until == stay.left
    and @fills(stay.arrived, stay.left)
}

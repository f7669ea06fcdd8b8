// A day's bookings, and the rules that they always keep.
part template_changes

import ./clock { TimeOfDay }
import ./office { Hours }
import ./patients { Patient }

// `visit_type` is a position in the office's `visit_types`.
pub data Booking { start: TimeOfDay, visit_type: Size, patient: Patient? = none }

// It's empty for an unnamed booking.
pub fn Booking.name(self) -> Str {
  if @patient is some(patient) { patient.name } else { "" }
}

fn Booking.plain_name(self) -> Str {
  if @patient is some(patient) { patient.plain_name } else { "" }
}

pub fn Booking.allows(self, time: Int) -> Bool {
  // Only `fixed` or `window` rules a time out, and never a time that's in a range or at its end.
  claim result
    or (@patient is some(patient) and match patient.availability {
      :any_time => false
      :fixed(booked) => time != booked
      :window(ranges) => every range in ranges { time < range.first or time > range.last }
    })

  if @patient is some(patient) { patient.can_come_at(time) } else { true }
}

pub spec fn Booking.is_for(self, plain_name: Text) -> Bool {
  @patient is some(patient) and patient.plain_name == plain_name
}

// Whether the two differ in nothing but their times.
pub fn Booking.is_same_visit(self, other: Booking) -> Bool {
  @visit_type == other.visit_type and @patient == other.patient
}

// The bookings are in order of time, then of type, and then of name. That's also the order in which
// patients are served, so the order of a file's lines makes no difference.
pub type Template { pub readonly hours: Hours, pub readonly bookings: List<Booking> }
  // Every booking is on the grid.
  claim every booking in @bookings { @hours.is_slot(booking.start) }
  // Every patient can come at their time.
  claim every booking in @bookings { booking.allows(booking.start) }
  // Nobody is booked twice.
  claim every name: Text { @bookings.count(booking => booking.is_for(name)) <= 1 }

pub fn Template.new(hours: Hours, take bookings: List<Booking>) -> Template {
  proved require every booking in bookings {
    hours.is_slot(booking.start) and booking.allows(booking.start)
  }

  proved require every name: Text { bookings.count(booking => booking.is_for(name)) <= 1 }

  put_in_order(edit bookings)
  Template { hours, bookings }
}

pub fn Template.has_names(self) -> Bool { @bookings.any(booking => booking.patient is not none) }

fn put_in_order(edit bookings: List<Booking>) {
  bookings.sort_by(booking => (booking.start, booking.visit_type, booking.plain_name()))
}

// Whether the two have just as many visits of each type, and the same patients on the same terms.
pub spec fn same_visits(a: Template, b: Template) -> Bool {
  every visit_type: Int {
    a.bookings.count(booking => booking.visit_type == visit_type)
      == b.bookings.count(booking => booking.visit_type == visit_type)
  }
    and every visit: Booking {
      a.bookings.count(booking => booking.is_same_visit(visit))
        == b.bookings.count(booking => booking.is_same_visit(visit))
    }
}

pub proof fn no_name_appears(draft: Template, plan: Template) {
  require same_visits(plan, draft)
  claim if not draft.has_names() { not plan.has_names() }
}

// Whether the plan does right by the patient, if any, who has this booking in the draft. The code
// has its own test of when they can come, so that one slip can't change both.
pub spec fn keeps_appointment(plan: Template, booked: Booking) -> Bool {
  patient = booked.patient else return true
  plan.bookings.count(booking => booking.is_for(patient.plain_name)) == 1
    and any booking in plan.bookings {
      booking.is_for(patient.plain_name)
        and booking.visit_type == booked.visit_type
        and match patient.availability {
          :any_time => true
          :fixed(_) => booking.start == booked.start
          :window(ranges) => any range in ranges { range.first <= booking.start <= range.last }
        }
    }
}

pub proof fn appointment_is_kept(draft: Template, plan: Template, booked: Booking) {
  require same_visits(plan, draft), draft.bookings.has(booked)
  claim keeps_appointment(plan, booked)
}
